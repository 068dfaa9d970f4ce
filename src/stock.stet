// The packs in the warehouse, and the donations and write-offs that explain them.
import error
import json { Json }
import sql { Row }
import server/db { Page, Tx }
import server/http { Created }
import server/row
import server/row_ids { Id }
import server/verbs { Verbs }
import ./access { StockEntries, Warehouse }
import ./inputs { Paging }
import ./sizes { DiaperSize, Tally }

pub fn add_routes(edit router: http.Router<access.Credential>) {
  router.query("GET /stock", show_stock)
  router.read("GET /stock/entries", list_entries)
  router.change("POST /stock/entries", add_entry)
}

// `reserved` packs are waiting for an agency to collect them, and the rest are `available`.
data Shelf is Json, Row { size: DiaperSize, on_hand: Size, reserved: Size, available: Size }
data Shelves is Json { sizes: List<Shelf> }

fn shelves(edit tx: Tx, caller: Warehouse) -> List<Shelf> {
  tx.all<Shelf>("""
    select size, on_hand, reserved, on_hand - reserved as available
    from {access.all_stock_to_read(caller)}, lateral (
      select coalesce(sum(waiting), 0)::bigint as reserved
      from {access.all_reservations_to_read(caller)}
      where reservation.size = stock.size and waiting > 0) total
    order by size
    """)
}

// The packs that are free to allocate.
pub fn pool(edit tx: Tx, caller: Warehouse) -> Tally {
  var available = Tally()
  for shelf in shelves(edit tx, caller) { available.add(shelf.size, shelf.available) }
  available
}

fn show_stock(caller: Warehouse, edit tx: Tx) -> Shelves {
  Shelves { sizes: shelves(edit tx, caller) }
}

pub type PackChange = Int
  where -1_000_000 <= it <= 1_000_000 and it != 0, "must be 1 to 1000000, or the negative of that"

pub type Note = Text where it.char_count() <= 500

// `packs` is positive for a donation, and negative for a write-off.
pub data NewEntry is Json { size: DiaperSize, packs: PackChange, note: Note = "" }

data Entry is Json, Row {
  id: Id<StockEntries>,
  size: DiaperSize,
  packs: Int,
  note: Text,
  recorded_by: Int,
  recorded_at: Moment,
}

fn list_entries(caller: Warehouse, paging: Paging) -> Page<Entry> {
  db.page<Entry>(access.all_stock_entries_to_read(caller), "id desc", paging.page())
}

pub fn add_entry(caller: Warehouse, edit tx: Tx, new: NewEntry) -> Created<Entry> {
  if new.packs < 0 and pool(edit tx, caller).packs_of(new.size) < -new.packs {
    fail error.conflict("There aren't that many unreserved packs.", code: "not_available")
  }

  tx.must_change("""
    update {access.all_stock_to_write(caller)} set on_hand = on_hand + {new.packs}
    where size = {new.size}
    """)

  Created(row.required(tx.execute_one<Entry>("""
    insert into {access.all_stock_entries_to_write(caller)} (size, packs, note, recorded_by)
    values ({new.size}, {new.packs}, {new.note}, {caller.account_id}) returning *
    """)))
}
