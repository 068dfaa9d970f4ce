// The steps by which a director moves a month on. It's allocated, may be topped up or reopened, and
// is then closed.
import error
import json { Json }
import time { YearMonth }
import server/db { Tx }
import server/http
import server/verbs { Verbs }
import ./access { Director, Warehouse }
import ./awards
import ./inputs { NoFields }
import ./months { Month }
import ./needs
import ./planning { Plan }
import ./request_lines
import ./reservations
import ./sizes { DiaperSize }
import ./stock

pub fn add_routes(edit router: http.Router<access.Credential>) {
  // With the most agencies, these can pass the usual CPU limit on a slow machine.
  router.with(http.Options { cpu: 2s }, group => {
    group.change("POST /months/:month/allocate", allocate_month)
    group.change("POST /months/:month/top-up", top_up_month)
  })

  router.change("POST /months/:month/reopen", reopen_month)
  router.change("POST /months/:month/close", close_month)
}

fn allocate_month(director: Director, edit tx: Tx, month: YearMonth, _: NoFields) -> Month {
  months.require_status(edit tx, month, :open)
  months.require_earlier_closed(edit tx, month)

  warehouse = Warehouse.of_director(director)
  lines = request_lines.of_month(edit tx, warehouse, month)
  carried = needs.outstanding(edit tx, director)
  plan = planning.plan_month(lines, carried, stock.pool(edit tx, warehouse))
  save(edit tx, director, month, plan)
  months.set_status(edit tx, director, month, :allocated)
}

data Added is Json { agency_id: Int, size: DiaperSize, packs: Size }
data TopUp is Json { added: List<Added> }

fn top_up_month(director: Director, edit tx: Tx, month: YearMonth, _: NoFields) -> TopUp {
  months.require_status(edit tx, month, :allocated)

  held = awards.held_by_unreleased(edit tx, director, month)
  unmet = needs.outstanding(edit tx, director)
  plan = planning.plan_top_up(held, unmet, stock.pool(edit tx, Warehouse.of_director(director)))
  save(edit tx, director, month, plan)
  months.check_needs(edit tx, access.all_months_to_write(director), month)

  added = plan.reserved.map(((agency_id, size), packs) => Added { agency_id, size, packs })
  TopUp { added: added.sorted_by(each => (each.agency_id, Int(each.size))) }
}

fn save(edit tx: Tx, director: Director, month: YearMonth, plan: Plan) {
  awards.add(edit tx, director, month, plan.added)
  reservations.reserve(edit tx, director, month, plan)
  needs.save(edit tx, director, month, plan.unmet)
}

// Undoes an allocation that was made too soon, along with its top-ups and releases.
fn reopen_month(director: Director, edit tx: Tx, month: YearMonth, _: NoFields) -> Month {
  months.require_status(edit tx, month, :allocated)
  pickups = access.all_pickups_to_read(Warehouse.of_director(director))
  if tx.one<Int>("select id from {pickups} where month = {month} limit 1") is not none {
    fail error.conflict("Agencies have already begun to collect.", code: "has_pickups")
  }

  tx.execute("delete from {access.all_reservations_to_write(director)} where month = {month}")
  tx.execute("delete from {access.all_awards_to_write(director)} where month = {month}")
  tx.execute("delete from {access.all_unmet_needs_to_write(director)} where month = {month}")
  tx.execute("delete from {access.all_releases_to_write(director)} where month = {month}")
  months.set_status(edit tx, director, month, :open)
}

// Uncollected packs never left the warehouse, so ending their reservation returns them to the pool.
fn close_month(director: Director, edit tx: Tx, month: YearMonth, _: NoFields) -> Month {
  months.require_status(edit tx, month, :allocated)
  rows = access.all_reservations_to_write(director)
  tx.execute(
    "update {rows} set returned = returned + waiting where month = {month} and waiting > 0"
  )
  months.set_status(edit tx, director, month, :closed)
}
