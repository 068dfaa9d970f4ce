// A director writes off packs that were lost while they waited for an agency, which then lacks
// them.
import json { Json }
import sql
import time { YearMonth }
import server/db { Tx }
import server/http { Created }
import server/verbs { Verbs }
import ./access { AtAgency, Awards }
import ./allocation { Portion, handed_out }
import ./awards { held_by }
import ./months
import ./needs { SizeNeed }
import ./reservations { PacksOfSize, Receipt }
import ./sizes { DiaperSize }
import ./stock { NewEntry, Note }

pub fn add_routes(edit router: http.Router<access.Credential>) {
  router.change("POST /months/:month/agencies/:agency_id/losses", record_loss)
}

data Loss is Json { lines: List<PacksOfSize>, note: Note = "" }

// If any line is refused, none is saved.
fn record_loss(caller: AtAgency, edit tx: Tx, month: YearMonth, loss: Loss) -> Created<Receipt> {
  caller.require_director()
  reservations.require_valid(loss.lines)
  months.require_status(edit tx, month, :allocated)

  // Each line of the loss is of another size, so none changes what the next one falls on.
  held = held_by(edit tx, caller, month)
  warehouse = caller.as_warehouse()
  for line in loss.lines {
    reservations.take_waiting(edit tx, caller, month, line, :lost)
    PacksOfSize { size, packs } = line
    _ = stock.add_entry(warehouse, edit tx, NewEntry { size, packs: -packs, note: loss.note })
    for need in added_needs(held, size, packs) {
      tx.must_change("""
        update {access.agency_awards_to_write(caller)} set {mark_lost(size, need)}
        where month = {month} and size = {need.size}
        """)
      tx.execute("""
        insert into {access.agency_unmet_needs_to_write(caller)} (month, agency_id, size, packs)
        values ({month}, {caller.agency_id}, {need.size}, {need.packs})
        on conflict (month, agency_id, size) do update set packs = unmet_need.packs + excluded.packs
        """)
    }
  }

  Created(reservations.receipt(edit tx, caller, month))
}

fn mark_lost(size: DiaperSize, need: SizeNeed) -> sql.Assign<Awards, sql.Everyone> {
  match size.steps_above(need.size) {
    0 => "lost_exact = lost_exact + {need.packs}"
    1 => "lost_larger = lost_larger + {need.packs}"
    -1 => "lost_smaller = lost_smaller + {need.packs}"
    else => panic("a line only holds its own size and the two beside it")
  }
}

// What an agency newly lacks, by the size that it asked for, when it loses packs of `size`.
// `held` is what its lines held until then, so an earlier loss stays where it fell.
fn added_needs(held: [Portion], size: DiaperSize, lost: Size) -> List<SizeNeed> {
  require lost <= held.sum(portion => portion.packs_of(size))

  // Each lost pack counts once.
  claim result.sum(need => need.packs) == lost

  // Each line gets its part of the loss.
  claim every asked: DiaperSize {
    result.sum(need => if need.size == asked { need.packs } else { 0 })
      == lost_by(asked, held, size, lost)
  }

  added =
    DiaperSize.all.map(asked => SizeNeed { size: asked, packs: lost_by(asked, held, size, lost) })

  prove every asked: DiaperSize {
    added[Int(asked)].size == asked and added[Int(asked)].packs == lost_by(asked, held, size, lost)
  }

  prove held_for(held, -1, size) == 0 and held_for(held, 8, size) == 0
  prove added.sum(need => need.packs) == lost
  added.filter(need => need.packs > 0)
}

// How many of an agency's `lost` packs of `size` fall on its line for the size `asked`.
fn lost_by(asked: DiaperSize, held: [Portion], size: DiaperSize, lost: Size) -> Size {
  proved require lost <= handed_out(held, size)

  // No line loses more than it holds of that size.
  claim result <= held_for(held, Int(asked), size)

  // They fall first on the line that got a size down, then a size up, and last on its own size.
  spec as_size_down = held_for(held, Int(size) + 1, size)
  spec as_size_up = held_for(held, Int(size) - 1, size)
  claim if Int(asked) == Int(size) + 1 { result == min(lost, as_size_down) }
  claim if Int(asked) == Int(size) - 1 { result == min(max(lost - as_size_down, 0), as_size_up) }
  claim if asked == size { result == max(lost - as_size_down - as_size_up, 0) }

  smaller = min(lost, held_as(held, size, steps_up: -1))
  larger = min(lost - smaller, held_as(held, size, steps_up: 1))
  match size.steps_above(asked) {
    -1 => smaller
    1 => larger
    0 => lost - smaller - larger
    else => 0
  }
}

// The packs of `size` that are held as a size up (1) or a size down (-1).
fn held_as(held: [Portion], size: DiaperSize, steps_up: Int) -> Size {
  held.sum(portion => {
    if size.steps_above(portion.line.size) == steps_up { portion.packs_of(size) } else { 0 }
  })
}

// The packs of `size` that are held by lines for the size numbered `asked`, counting from newborn.
spec fn held_for(held: [Portion], asked: Int, size: DiaperSize) -> Int {
  held.sum(portion => if Int(portion.line.size) == asked { portion.packs_of(size) } else { 0 })
}
