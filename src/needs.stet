// Saves the need that's unmet after each month's allocation. A month's rows include all that it
// carried over, so they replace the month before's, and must never be added to them.
import json { Json }
import sql { Row }
import time { YearMonth }
import server/db { Tx }
import ./access { AtAgency, Director }
import ./carryover { NeedKey, Needs }
import ./months
import ./sharing { Packs }
import ./sizes { DiaperSize }

data SavedNeed is Row { month: YearMonth, agency_id: Int, size: DiaperSize, packs: Packs }

// What's unmet in the last month that was allocated.
pub fn outstanding(edit tx: Tx, director: Director) -> Needs {
  month = months.last_allocated(edit tx) else return Needs()
  rows = tx.all<SavedNeed>("select * from {access.all_unmet_needs(director)} where month = {month}")
  Map.of(rows, need => (NeedKey { agency_id: need.agency_id, size: need.size }, need.packs))
}

// Replaces any that the month already has.
pub fn save(edit tx: Tx, director: Director, month: YearMonth, unmet: Needs) {
  tx.execute("delete from {access.all_unmet_needs(director)} where month = {month}")
  rows =
    unmet.map((key, packs) => SavedNeed { month, agency_id: key.agency_id, size: key.size, packs })
  _ = tx.insert_all(access.all_unmet_needs(director), rows)
}

pub data SizeNeed { size: DiaperSize, packs: Size }
pub SizeNeed is Json
pub SizeNeed is Row

pub fn of_agency(edit tx: Tx, caller: AtAgency, month: YearMonth) -> List<SizeNeed> {
  tx.all<SizeNeed>("select * from {access.unmet_needs(caller)} where month = {month} order by size")
}
