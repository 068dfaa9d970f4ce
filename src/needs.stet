// Saves the need that's unmet after each month's allocation. A month's rows include all that it
// carried over, so they replace the month before's, and must never be added to them.
import json { Json }
import sql { Row }
import time { YearMonth }
import server/db { Tx }
import ./access { AtAgency, Director, UnmetNeeds, Writable }
import ./carryover { NeedKey, Needs }
import ./months
import ./sharing { Packs }
import ./sizes { DiaperSize }

data SavedNeed is Row { month: YearMonth, agency_id: Int, size: DiaperSize, packs: Packs }

// What's unmet in the last month that was allocated.
pub fn outstanding(edit tx: Tx, director: Director) -> Needs {
  month = months.last_allocated(edit tx) else return Needs()
  saved = access.all_unmet_needs_to_read(director)
  by_key(tx.all<SavedNeed>("select * from {saved} where month = {month}"))
}

// What an agency brought into a month that has been allocated.
pub fn carried_into(edit tx: Tx, caller: AtAgency, month: YearMonth) -> Needs {
  by_key(tx.all<SavedNeed>("""
    select * from {access.agency_unmet_needs_to_read(caller)}
    where month = (
      select max(cycle.month) from {access.all_months_to_read()} where cycle.month < {month})
    """))
}

fn by_key(rows: [SavedNeed]) -> Needs {
  Map.of(rows, need => (NeedKey { agency_id: need.agency_id, size: need.size }, need.packs))
}

// Replaces any that the month already has.
pub fn save(edit tx: Tx, director: Director, month: YearMonth, unmet: Needs) {
  replace_in(edit tx, access.all_unmet_needs_to_write(director), month, unmet)
}

// Replaces that agency's, and no other's.
pub fn save_for_agency(edit tx: Tx, caller: AtAgency, month: YearMonth, unmet: Needs) {
  replace_in(edit tx, access.agency_unmet_needs_to_write(caller), month, unmet)
}

fn replace_in(edit tx: Tx, saved: Writable<UnmetNeeds>, month: YearMonth, unmet: Needs) {
  tx.execute("delete from {saved} where month = {month}")
  rows =
    unmet.map((key, packs) => SavedNeed { month, agency_id: key.agency_id, size: key.size, packs })
  _ = tx.insert_all(saved, rows)
}

pub data SizeNeed { size: DiaperSize, packs: Size }
pub SizeNeed is Json
pub SizeNeed is Row

pub fn of_agency(edit tx: Tx, caller: AtAgency, month: YearMonth) -> List<SizeNeed> {
  tx.all<SizeNeed>(
    "select * from {access.agency_unmet_needs_to_read(caller)} where month = {month} order by size"
  )
}
