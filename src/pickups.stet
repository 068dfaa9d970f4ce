// Volunteers record what an agency takes away on each visit.
import error
import json { Json }
import sql { Row }
import time { YearMonth }
import server/db { Page, Tx }
import server/http { Created }
import server/verbs { Verbs }
import ./access { AtAgency }
import ./inputs { NoFields, Paging }
import ./months
import ./reservations { PacksOfSize, Receipt }
import ./sizes { DiaperSize }

pub fn add_routes(edit router: http.Router<access.Credential>) {
  router.query("GET /months/:month/agencies/:agency_id/pickups", list_pickups)
  router.change("POST /months/:month/agencies/:agency_id/pickups", record_pickup)
  router.change("POST /months/:month/agencies/:agency_id/pickups/:pickup_id/void", void_pickup)
}

data Pickup is Json, Row {
  id: Int,
  size: DiaperSize,
  packs: Size,
  recorded_by: Int,
  recorded_at: Moment,
  voided: Bool,
  voided_by: Int?,
}

fn of_agency(caller: AtAgency, month: YearMonth) -> sql.Rows<Pickup> {
  pickups = access.agency_pickups_to_read(caller)
  "select *, voided_by is not null as voided from {pickups} where month = {month}"
}

fn list_pickups(caller: AtAgency, edit tx: Tx, month: YearMonth, paging: Paging) -> Page<Pickup> {
  months.require_known(edit tx, month)
  tx.page<Pickup>(of_agency(caller, month), "id", paging.page())
}

data Visit is Json { lines: List<PacksOfSize> }

// If any line is refused, none is saved.
fn record_pickup(
  caller: AtAgency,
  edit tx: Tx,
  month: YearMonth,
  visit: Visit,
) -> Created<Receipt> {
  (warehouse, agency_id) = (caller.as_warehouse(), caller.agency_id)
  reservations.require_valid(visit.lines)
  months.require_status(edit tx, month, :allocated)

  for line in visit.lines {
    reservations.take_waiting(edit tx, caller, month, line, :collected)
    PacksOfSize { size, packs } = line
    tx.must_change("""
      update {access.all_stock_to_write(warehouse)} set on_hand = on_hand - {packs}
      where size = {size}
      """)
    tx.execute("""
      insert into {access.all_pickups_to_write(warehouse)}
        (month, agency_id, size, packs, recorded_by)
      values ({month}, {agency_id}, {size}, {packs}, {warehouse.account_id})
      """)
  }

  Created(reservations.receipt(edit tx, caller, month))
}

fn void_pickup(
  caller: AtAgency,
  edit tx: Tx,
  month: YearMonth,
  pickup_id: Int,
  _: NoFields,
) -> Receipt {
  warehouse = caller.as_warehouse()
  Pickup { size, packs, voided, .. } =
    error.found(tx.find<Pickup>(of_agency(caller, month), pickup_id))
  months.require_status(edit tx, month, :allocated)
  if voided {
    fail error.conflict("That pickup is already void.", code: "already_void")
  }

  tx.must_change("""
    update {access.all_pickups_to_write(warehouse)} set voided_by = {warehouse.account_id}
    where id = {pickup_id}
    """)
  tx.must_change("""
    update {access.agency_reservations_to_write(caller)} set collected = collected - {packs}
    where month = {month} and size = {size}
    """)
  tx.must_change("""
    update {access.all_stock_to_write(warehouse)} set on_hand = on_hand + {packs}
    where size = {size}
    """)
  reservations.receipt(edit tx, caller, month)
}
