// A director gives back some of an agency's waiting packs, or releases one that won't come again
// this month, so that others can have them.
import json { Json }
import time { YearMonth }
import server/db { Tx }
import server/http
import server/verbs { Verbs }
import ./access { AtAgency }
import ./inputs { OptionalBody }
import ./months
import ./reservations { PacksOfSize, Receipt }

pub fn add_routes(edit router: http.Router<access.Credential>) {
  router.change("POST /months/:month/agencies/:agency_id/release", release)
}

// A null is refused, since it would release the agency.
data Release { lines: List<PacksOfSize>? = none }
Release is Json { null_is_none = false }

fn release(
  caller: AtAgency,
  edit tx: Tx,
  month: YearMonth,
  body: OptionalBody<Release>,
) -> Receipt {
  caller.require_director()
  match body.fields.lines {
    some(lines) => give_back(edit tx, caller, month, lines)
    none => release_agency(edit tx, caller, month)
  }

  reservations.receipt(edit tx, caller, month)
}

// If any line is refused, none is saved.
fn give_back(edit tx: Tx, caller: AtAgency, month: YearMonth, lines: [PacksOfSize]) {
  reservations.require_valid(lines)
  months.require_status(edit tx, month, :allocated)
  for line in lines {
    reservations.take_waiting(edit tx, caller, month, line, :returned)
  }
}

// It can be repeated, since voiding a pickup makes packs wait again.
fn release_agency(edit tx: Tx, caller: AtAgency, month: YearMonth) {
  months.require_status(edit tx, month, :allocated)

  tx.execute("""
    insert into {access.agency_releases_to_write(caller)} (month, agency_id)
    values ({month}, {caller.agency_id})
    on conflict (month, agency_id) do nothing
    """)
  tx.execute("""
    update {access.agency_reservations_to_write(caller)} set returned = returned + waiting
    where month = {month} and waiting > 0
    """)
}

pub fn is_released(edit tx: Tx, caller: AtAgency, month: YearMonth) -> Bool {
  tx.one<Int>(
    "select agency_id from {access.agency_releases_to_read(caller)} where month = {month}"
  ) is not none
}
