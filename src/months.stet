// The monthly cycle. A month is open for requests, then allocated while agencies collect, and then
// closed. month_steps.stet moves it from one to the next.
import error
import json { Json }
import sql { Row }
import time { YearMonth }
import server/db { Page, Tx }
import server/http { Created, SignedIn }
import server/verbs { Verbs }
import ./access { Director, Member, Months, Warehouse, Writable }
import ./inputs { NoFields, Paging }

pub fn add_routes(edit router: http.Router<access.Credential>) {
  router.read("GET /months", list_months)
  router.change("POST /months", open_month)
  router.change("DELETE /months/:month", delete_month)
}

pub type Status = open | allocated | closed
pub Status is Json
pub Status is Row

pub data Month { month: YearMonth, status: Status }
pub Month is Json
pub Month is Row

// Allocating a month locks out every month before it, so this limits what a mistyped year can cost.
const max_months_ahead = 12

fn list_months(_: Member, paging: Paging) -> Page<Month> {
  db.page<Month>(access.all_months_to_read(), "month desc", paging.page())
}

data NewMonth is Json { month: YearMonth }

fn open_month(director: Director, edit tx: Tx, new: NewMonth) -> Created<Month> {
  if time.date(Clock.now()).year_month().months_until(new.month) > max_months_ahead {
    fail error.bad_request(
      "That's more than {max_months_ahead} months away.",
      code: "too_far_ahead",
    )
  }

  if last_allocated(edit tx) is some(last) and last.months_until(new.month) < 0 {
    fail error.conflict("A later month has already been allocated.", code: "out_of_order")
  }

  Created(
    tx.execute_one<Month>("""
      insert into {access.all_months_to_write(director)} (month, status)
      values ({new.month}, 'open')
      on conflict (month) do nothing returning *
      """)
      else fail error.conflict("That month already exists.", code: "month_exists")
  )
}

fn delete_month(director: Director, edit tx: Tx, month: YearMonth, _: NoFields) {
  require_status(edit tx, month, :open)
  lines = access.all_request_lines_to_read(Warehouse.of_director(director))
  if tx.one<Int>("select agency_id from {lines} where month = {month} limit 1") is not none {
    fail error.conflict("That month has requests.", code: "has_requests")
  }

  tx.must_change("delete from {access.all_months_to_write(director)} where month = {month}")
}

// The latest month that has been allocated, even if it has since closed.
pub fn last_allocated(edit tx: Tx) -> YearMonth? {
  tx.one<YearMonth>("""
    select month from {access.all_months_to_read()}
    where status <> 'open' order by month desc limit 1
    """)
}

pub fn status_of(edit tx: Tx, month: YearMonth) -> Status {
  error.found(
    tx.one<Status>("select status from {access.all_months_to_read()} where month = {month}")
  )
}

// Fails with 404 if the month was never opened.
pub fn require_known(edit tx: Tx, month: YearMonth) { _ = status_of(edit tx, month) }

pub fn require_status(edit tx: Tx, month: YearMonth, wanted: Status) {
  status_of(edit tx, month).must_be(wanted)
}

pub fn Status.must_be(self, wanted: Status) {
  if self != wanted {
    fail error.conflict("That month is {self}, and has to be {wanted}.", code: "wrong_status")
  }
}

// Months are allocated in order, since each starts from what the one before it left.
pub fn require_earlier_closed(edit tx: Tx, month: YearMonth) {
  unfinished = tx.one<YearMonth>("""
    select month from {access.all_months_to_read()}
    where month < {month} and status <> 'closed' limit 1
    """)
  if unfinished is not none {
    fail error.conflict("An earlier month hasn't been closed.", code: "out_of_order")
  }
}

pub fn set_status(edit tx: Tx, director: Director, month: YearMonth, status: Status) -> Month {
  tx.must_change(
    "update {access.all_months_to_write(director)} set status = {status} where month = {month}"
  )
  Month { month, status }
}

// Has Postgres check an allocated month's weights and needs as the transaction commits. It does
// that whenever the month's row is updated, so an allocation, which sets the status, needn't call
// this.
pub fn check_needs(edit tx: Tx, rows: Writable<Months>, month: YearMonth) {
  tx.must_change("update {rows} set status = status where month = {month}")
}
