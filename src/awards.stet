// Saves the packs that each line of a request has been awarded, and shows them.
import json { Json }
import sql { Row }
import time { YearMonth }
import server/db { Page, Tx }
import server/http
import server/verbs { Verbs }
import ./access { AtAgency, Awards, Director, RequestLines, Warehouse }
import ./allocation { Portion, WeighedLine }
import ./inputs { Paging }
import ./months
import ./needs { SizeNeed }
import ./releases
import ./reservations { Reservation }
import ./sharing { Packs }
import ./sizes { DiaperSize }

pub fn add_routes(edit router: http.Router<access.Credential>) {
  router.query("GET /months/:month/awards", list_awards)
  router.query("GET /months/:month/agencies/:agency_id/allocation", show_allocation)
}

// Unlike a `Portion`, this counts every pack that was ever awarded, so its three counts together
// may pass the request by `lost`.
data SavedAward is Row {
  month: YearMonth,
  agency_id: Int,
  size: DiaperSize,
  requested: Packs,
  past_shortfall: Size,
  ever_exact: Size,
  ever_larger: Size,
  ever_smaller: Size,
  lost: Size,
}

SavedAward is Json {
  ever_exact as "exact"
  ever_larger as "larger"
  ever_smaller as "smaller"
}

fn as_shown(awards: sql.Rows<Awards>, month: YearMonth) -> sql.Rows<SavedAward> {
  """
    select *, exact as ever_exact, larger as ever_larger, smaller as ever_smaller,
      lost_exact + lost_larger + lost_smaller as lost
    from {awards} where month = {month}
    """
}

fn of_agency(edit tx: Tx, caller: AtAgency, month: YearMonth) -> List<SavedAward> {
  tx.all<SavedAward>(
    "select * from {as_shown(access.agency_awards_to_read(caller), month)} order by size"
  )
}

// The sizes of the agency's lines that have lost packs, from the smallest.
pub fn sizes_with_losses(edit tx: Tx, caller: AtAgency, month: YearMonth) -> List<DiaperSize> {
  of_agency(edit tx, caller, month).filter(award => award.lost > 0).map(award => award.size)
}

// What each line holds: all that it has been awarded, less what it has lost.
fn as_held(
  awards: sql.Rows<Awards>,
  lines: sql.Rows<RequestLines>,
  month: YearMonth,
) -> sql.Rows<Portion> {
  // This isn't a join, since until Postgres has analyzed a new month it expects a single row, and
  // would compare every award with every line.
  """
    select agency_id, size, requested as packs, past_shortfall,
      exact - lost_exact as exact, larger - lost_larger as larger, smaller - lost_smaller as smaller,
      (select request_line.substitute from {lines}
        where request_line.month = award.month and request_line.agency_id = award.agency_id
          and request_line.size = award.size) as substitute
    from {awards} where month = {month}
    """
}

pub fn held_by(edit tx: Tx, caller: AtAgency, month: YearMonth) -> List<Portion> {
  held = as_held(
    access.agency_awards_to_read(caller),
    access.agency_request_lines_to_read(caller),
    month,
  )
  tx.all<Portion>("select * from {held} order by size")
}

// Leaves out the agencies that have been released.
pub fn held_by_unreleased(edit tx: Tx, director: Director, month: YearMonth) -> List<Portion> {
  warehouse = Warehouse.of_director(director)
  held = as_held(
    access.all_awards_to_read(warehouse),
    access.all_request_lines_to_read(warehouse),
    month,
  )
  tx.all<Portion>("""
    select * from {held}
    where agency_id not in (
      select released_agency.agency_id from {access.all_releases_to_read(director)}
      where released_agency.month = {month})
    order by agency_id, size
    """)
}

data NewAward is Row {
  month: YearMonth,
  agency_id: Int,
  size: DiaperSize,
  requested: Packs,
  past_shortfall: Size,
  exact: Packs,
  larger: Packs,
  smaller: Packs,
}

fn NewAward.new(month: YearMonth, added: Portion) -> NewAward {
  Portion { line, exact, larger, smaller } = added
  NewAward {
    month,
    agency_id: line.agency_id,
    size: line.size,
    requested: line.packs,
    past_shortfall: line.past_shortfall,
    exact,
    larger,
    smaller,
  }
}

// Adds these packs to each line's award, and makes the award if the line has none.
pub fn add(edit tx: Tx, director: Director, month: YearMonth, added: [Portion]) {
  _ = tx.insert_all(
    access.all_awards_to_write(director),
    added.map(portion => NewAward(month, portion)),
    """
      (month, agency_id, size) do update set exact = award.exact + excluded.exact,
        larger = award.larger + excluded.larger, smaller = award.smaller + excluded.smaller
      """,
  )
}

// Leaves the agency with one award for each of these lines. It writes no packs, so an award keeps
// those that it has, and a new one has none.
pub fn follow_request(edit tx: Tx, caller: AtAgency, month: YearMonth, lines: [WeighedLine]) {
  (rows, kept) = (access.agency_awards_to_write(caller), lines.map(line => line.size))
  tx.execute("delete from {rows} where month = {month} and size <> all({kept})")
  _ = tx.insert_all(
    rows,
    lines.map(line => NewAward(month, Portion { line })),
    "(month, agency_id, size) do update set requested = excluded.requested",
  )
}

fn list_awards(
  caller: Warehouse,
  edit tx: Tx,
  month: YearMonth,
  paging: Paging,
) -> Page<SavedAward> {
  months.require_known(edit tx, month)
  tx.page<SavedAward>(
    as_shown(access.all_awards_to_read(caller), month),
    "agency_id, size",
    paging.page(),
  )
}

// `awards` and `unmet` go by the size that was asked for, and `reservations` by the size that's
// handed over.
data Allocation is Json {
  awards: List<SavedAward>,
  reservations: List<Reservation>,
  unmet: List<SizeNeed>,
  released: Bool,
}

fn show_allocation(caller: AtAgency, edit tx: Tx, month: YearMonth) -> Allocation {
  months.require_known(edit tx, month)
  Allocation {
    awards: of_agency(edit tx, caller, month),
    reservations: reservations.of_agency(edit tx, caller, month),
    unmet: needs.of_agency(edit tx, caller, month),
    released: releases.is_released(edit tx, caller, month),
  }
}
