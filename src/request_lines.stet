// Loads and saves the lines of each agency's request.
import time { YearMonth }
import server/db { Tx }
import ./access { AtAgency, Warehouse }
import ./planning { RequestLine }

pub fn of_month(edit tx: Tx, caller: Warehouse, month: YearMonth) -> List<RequestLine> {
  rows = access.all_request_lines_to_read(caller)
  tx.all<RequestLine>("select * from {rows} where month = {month} order by agency_id, size")
}

pub fn of_agency(edit tx: Tx, caller: AtAgency, month: YearMonth) -> List<RequestLine> {
  rows = access.agency_request_lines_to_read(caller)
  tx.all<RequestLine>("select * from {rows} where month = {month} order by size")
}

// Replaces any that the agency already has in that month.
pub fn save(edit tx: Tx, caller: AtAgency, month: YearMonth, lines: [RequestLine]) {
  rows = access.agency_request_lines_to_write(caller)
  tx.execute("delete from {rows} where month = {month}")
  for line in lines {
    tx.execute("""
      insert into {rows} (month, agency_id, size, packs, substitute, withdraws_carried)
      values (
        {month}, {line.agency_id}, {line.size}, {line.packs}, {line.substitute},
        {line.withdraws_carried else false})
      """)
  }
}
