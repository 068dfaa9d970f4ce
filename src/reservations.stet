// The packs that are set aside for each agency, until they're collected, lost or released, or the
// month closes.
import error
import json { Json }
import sql { Row }
import time { YearMonth }
import server/db { Page, Tx }
import server/http
import server/verbs { Verbs }
import ./access { AtAgency, Director, Reservations, Warehouse }
import ./inputs { Paging }
import ./months
import ./planning { Plan }
import ./sizes { DiaperSize }

pub fn add_routes(edit router: http.Router<access.Credential>) {
  router.query("GET /months/:month/reservations", list_reservations)
}

pub data Reservation {
  agency_id: Int,
  size: DiaperSize,
  allocated: Size,
  collected: Size,
  returned: Size,
  lost: Size,
  waiting: Size,
}

pub Reservation is Json
pub Reservation is Row

fn list_reservations(
  caller: Warehouse,
  edit tx: Tx,
  month: YearMonth,
  paging: Paging,
) -> Page<Reservation> {
  months.require_known(edit tx, month)
  rows = access.all_reservations_to_read(caller).where("month = {month}")
  tx.page<Reservation>(rows, "agency_id, size", paging.page())
}

pub fn of_agency(edit tx: Tx, caller: AtAgency, month: YearMonth) -> List<Reservation> {
  tx.all<Reservation>(
    "select * from {access.agency_reservations_to_read(caller)} where month = {month} order by size"
  )
}

data NewReservation is Row { month: YearMonth, agency_id: Int, size: DiaperSize, allocated: Int }

pub fn reserve(edit tx: Tx, director: Director, month: YearMonth, plan: Plan) {
  rows = plan.reserved.map(((agency_id, size), allocated) => NewReservation {
    month,
    agency_id,
    size,
    allocated,
  })

  _ = tx.insert_all(
    access.all_reservations_to_write(director),
    rows,
    "(month, agency_id, size) do update set allocated = reservation.allocated + excluded.allocated",
  )
}

// ## What pickups, losses and releases share

pub type SomePacks = Int where it >= 1
pub data PacksOfSize { size: DiaperSize, packs: SomePacks }
pub PacksOfSize is Json

pub fn require_valid(lines: [PacksOfSize]) {
  if lines.is_empty() { fail error.bad_request("List at least one size.") }
  inputs.require_distinct(lines.map(line => line.size))
}

// What becomes of a pack that stops waiting.
pub type Outcome = collected | lost | returned

fn Outcome.add(self, packs: SomePacks) -> sql.Assign<Reservations, sql.Everyone> {
  match self {
    :collected => "collected = collected + {packs}"
    :lost => "lost = lost + {packs}"
    :returned => "returned = returned + {packs}"
  }
}

// Takes a line's packs from those that are waiting for the agency, or fails with 409 if there are
// too few. A volunteer may only hand them over.
pub fn take_waiting(
  edit tx: Tx,
  caller: AtAgency,
  month: YearMonth,
  line: PacksOfSize,
  outcome: Outcome,
) {
  if outcome is not :collected { caller.require_director() }

  PacksOfSize { size, packs } = line
  changed = tx.execute_and_count("""
    update {access.agency_reservations_to_write(caller)} set {outcome.add(packs)}
    where month = {month} and size = {size} and waiting >= {packs}
    """)
  if changed == 0 {
    fail error.conflict("That's more of {size} than is waiting for them.", code: "not_reserved")
  }
}

pub data Receipt { reservations: List<Reservation> }
pub Receipt is Json

pub fn receipt(edit tx: Tx, caller: AtAgency, month: YearMonth) -> Receipt {
  Receipt { reservations: of_agency(edit tx, caller, month) }
}
