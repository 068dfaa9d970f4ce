// Works out all that an allocation, a top-up or a changed request saves, from the rows that it
// loads. So these claims state the rules of what's stored: the request lines, the need that was
// carried over, and the stock.
import sql { Row }
import ./allocation { Portion, WeighedLine, Substitute, are_alike, handed_out, is_as_requested }
import ./carryover { NeedKey, Needs, added_for, counts_once, key_of, shortfall_of }
import ./sharing { Packs }
import ./sizes { DiaperSize, Tally }

// What one agency asks for in one size. Its request is all of its lines for the month.
pub data RequestLine {
  agency_id: Int,
  size: DiaperSize,
  packs: Packs,
  substitute: Substitute,
  // It's none if a change doesn't say.
  withdraws_carried: Bool?,
}

pub RequestLine is Row

fn RequestLine.key(self) -> NeedKey {
  claim result.agency_id == @agency_id and result.size == @size

  NeedKey { agency_id: @agency_id, size: @size }
}

// The packs that each agency may collect, by its id and the size that's handed over.
pub type Reserved = Map<(Int, DiaperSize), Size>

// The packs to add to a month's awards and reservations, and all the need that's then unmet. Other
// modules can only get one from `plan_month` or `plan_top_up`, and can't change it.
pub type Plan {
  pub readonly added: List<Portion>,
  pub readonly reserved: Reserved,
  pub readonly unmet: Needs,
}

pub fn plan_month(lines: [RequestLine], carried: Needs, pool: Tally) -> Plan {
  // Every line gets a portion, and nothing else does.
  claim result.added.size == lines.size
  claim every line in lines {
    any portion in result.added { is_for(portion.line, line) }
  }

  claim every portion in result.added {
    any line in lines { is_for(portion.line, line) }
  }

  // No agency gets more than it asked for, and no size goes beyond the stock.
  claim every portion in result.added { is_as_requested(portion) }
  claim every size: DiaperSize { handed_out(result.added, size) <= pool.packs_of(size) }

  // The rest of `allocate`'s claims hold too, so a plan can't keep the rules by giving nothing.
  claim result.added == allocation.allocate(weigh(lines, carried), pool)

  // An agency may collect just what it was awarded, which in all is no more than it asked for.
  claim every agency_id: Int {
    every size: DiaperSize {
      (result.reserved.get((agency_id, size)) else 0) == awarded_to(result.added, agency_id, size)
    }
  }

  claim every agency_id: Int {
    reserved_for(result.reserved, agency_id) <= asked_by(lines, agency_id)
  }

  // A line is weighed by all that its agency went without, even a need that it now withdraws.
  claim every portion in result.added {
    portion.line.past_shortfall == shortfall_of(carried, portion.line.agency_id)
  }

  // Between otherwise equal lines, the agency that went without more never gets less.
  claim every a in result.added {
    every b in result.added {
      if are_alike(a.line, b.line)
          and shortfall_of(carried, a.line.agency_id) > shortfall_of(carried, b.line.agency_id) {
        a.total() >= b.total()
      }
    }
  }

  // A need that's requested again counts once, and one that's withdrawn doesn't count.
  claim if has_one_line_per_key(lines) {
    every line in lines {
      every portion in result.added {
        if is_for(portion.line, line) {
          counts_once(
            portion.total() + (result.unmet.get(line.key()) else 0),
            if line.withdraws_carried == true { 0 } else { carried.get(line.key()) else 0 },
            line.packs,
          )
        }
      }
    }
  }

  // A need only changes by its own agency's line for its own size.
  claim every key: NeedKey {
    if not lines.any(line => line.key() == key) { result.unmet.get(key) == carried.get(key) }
  }

  weighed = weigh(lines, carried)
  portions = allocation.allocate(weighed, pool)
  proof keys_stay_distinct(lines, weighed, portions)
  prove every agency_id: Int {
    total_awarded_to(portions, agency_id) <= asked_by(lines, agency_id)
  } by {
    total_is_within_request(lines, weighed, portions, agency_id)
  }

  unmet = carryover.unmet_after(without_withdrawn(carried, lines), portions)
  Plan { added: portions, reserved: reserve(portions), unmet }
}

// `held` is what each line holds, for the agencies that take part, and `unmet` is everyone's need.
pub fn plan_top_up(held: [Portion], unmet: Needs, pool: Tally) -> Plan {
  // It adds all that `top_up` gives and nothing else, so that function's claims hold of it.
  claim result.added
    == allocation.top_up(held, pool).map(gain => gain.added).filter(portion => portion.total() > 0)

  // The packs that it reserves are just those, and so is the fall in each need.
  claim every agency_id: Int {
    every size: DiaperSize {
      (result.reserved.get((agency_id, size)) else 0) == awarded_to(result.added, agency_id, size)
    }
  }

  claim every key: NeedKey {
    (result.unmet.get(key) else 0) == (unmet.get(key) else 0) - added_for(result.added, key)
  }

  portions =
    allocation.top_up(held, pool).map(gain => gain.added).filter(portion => portion.total() > 0)
  Plan {
    added: portions,
    reserved: reserve(portions),
    unmet: carryover.unmet_after_top_up(unmet, portions),
  }
}

// What an agency's new lines hold, and all the need that it then has unmet.
pub type Revision { pub readonly held: List<Portion>, pub readonly unmet: Needs }

// Why a change of request is refused, and in which size. If several apply, the first here is given.
pub type Refusal =
  // The need is withdrawn, and the new lines don't say whether it stays so.
  | has_withdrawal(DiaperSize)
  // The line holds more packs than the new lines ask for.
  | already_held(DiaperSize)
  // The line is left out, but it has lost packs, and a loss stays on its line.
  | has_losses(DiaperSize)

// Replaces an agency's `earlier` lines after the allocation. `held` is what those hold,
// `with_losses` has the size of each that has lost packs, and `carried` is the need that the agency
// brought into the month.
pub fn plan_revision(
  lines: [RequestLine],
  earlier: [RequestLine],
  held: [Portion],
  with_losses: [DiaperSize],
  carried: Needs,
) -> Revision {
  // It's refused just if a line holds more packs than the new lines ask for, whatever their sizes,
  // they don't say what becomes of a withdrawn need, or they leave out a line that has lost packs.
  claim if has_one_line_per_key(lines) and carryover.has_one_portion_per_key(held) {
    succeeds
      == (covers_all(lines, held)
        and answers_withdrawals(lines, earlier, carried)
        and lists_sizes(lines, with_losses))
  }

  // Where a need was withdrawn, the agency lacks no more than it now asks for, unless a line says
  // outright that the need is back.
  claim if succeeds and has_one_line_per_key(lines) {
    every withdrawal in earlier {
      lacked = result.unmet.get(withdrawal.key()) else 0
      if withdrawal.withdraws_carried == true and lacked > 0 {
        any line in lines {
          line.key() == withdrawal.key()
            and (lacked <= line.packs or line.withdraws_carried == false)
        }
      }
    }
  }

  // Every line gets a portion, which is weighed by all that its agency brought into the month.
  claim if succeeds {
    result.held.size == lines.size and every at, line in lines {
      is_for(result.held[at].line, line)
        and result.held[at].line.past_shortfall == shortfall_of(carried, line.agency_id)
    }
  }

  // No line holds more than it now asks for.
  claim if succeeds {
    every portion in result.held {
      portion.exact + portion.larger + portion.smaller <= portion.line.packs
    }
  }

  // No pack leaves a line, and none joins one.
  claim if succeeds and carryover.has_one_portion_per_key(held) {
    has_packs_of(result.held, held) and has_packs_of(held, result.held)
  }

  // A need that's requested again counts once, and one that's withdrawn doesn't count.
  claim if succeeds and has_one_line_per_key(lines) {
    every at, line in lines {
      counts_once(
        result.held[at].total() + (result.unmet.get(line.key()) else 0),
        if line.withdraws_carried == true { 0 } else { carried.get(line.key()) else 0 },
        line.packs,
      )
    }
  }

  // In a size that has no line, the need is just what was carried over.
  claim if succeeds {
    every key: NeedKey {
      if not lines.any(line => line.key() == key) { result.unmet.get(key) == carried.get(key) }
    }
  }

  for line in earlier {
    is_withdrawal = line.withdraws_carried == true and (carried.get(line.key()) else 0) > 0
    is_answered = lines.any(new => new.key() == line.key() and new.withdraws_carried is not none)
    if is_withdrawal and not is_answered { fail Refusal.has_withdrawal(line.size) }
  }

  for portion in held {
    if portion.total() > 0 and not lines.any(line => line.key() == key_of(portion)) {
      fail Refusal.already_held(portion.line.size)
    }
  }

  portions = weigh(lines, carried).map(line => with_held_packs(line, held))
  for portion in portions {
    if portion.total() > portion.line.packs { fail Refusal.already_held(portion.line.size) }
  }

  for size in with_losses {
    if not lines.any(line => line.size == size) { fail Refusal.has_losses(size) }
  }

  prove every at, line in lines {
    is_for(portions[at].line, line) and key_of(portions[at]) == line.key()
  }

  prove if carryover.has_one_portion_per_key(held) {
    every portion in held {
      every at, line in lines {
        if line.key() == key_of(portion) {
          portions[at] == Portion { ..portion, line: portions[at].line }
        }
      }
    }
  }

  prove if carryover.has_one_portion_per_key(held) { covers_all(lines, held) }

  unmet = carryover.unmet_after(without_withdrawn(carried, lines), portions)
  prove answers_withdrawals(lines, earlier, carried)
  prove if has_one_line_per_key(lines) { carryover.has_one_portion_per_key(portions) }
  prove every key: NeedKey {
    if not lines.any(line => line.key() == key) { unmet.get(key) == carried.get(key) }
  }

  prove if has_one_line_per_key(lines) {
    every line in lines {
      if line.withdraws_carried == true or (carried.get(line.key()) else 0) == 0 {
        (unmet.get(line.key()) else 0) <= line.packs
      }
    }
  }

  Revision { held: portions, unmet }
}

fn with_held_packs(line: WeighedLine, held: [Portion]) -> Portion {
  claim result.line == line
  claim if carryover.has_one_portion_per_key(held) {
    every portion in held {
      if key_of(portion) == key_of(result) { result == Portion { ..portion, line } }
    }
  }

  empty = Portion { line }
  earlier = held.first_where(portion => key_of(portion) == key_of(empty)) else return empty
  Portion { ..earlier, line }
}

fn weigh(lines: [RequestLine], carried: Needs) -> List<WeighedLine> {
  claim result.size == lines.size and every at, line in lines { is_for(result[at], line) }
  claim every line in result { line.past_shortfall == shortfall_of(carried, line.agency_id) }

  shortfalls = carryover.shortfall_by_agency(carried)
  lines.map(line => WeighedLine {
    agency_id: line.agency_id,
    size: line.size,
    packs: line.packs,
    substitute: line.substitute,
    past_shortfall: shortfalls.get(line.agency_id) else 0,
  })
}

fn without_withdrawn(carried: Needs, lines: [RequestLine]) -> Needs {
  claim every key: NeedKey {
    result.get(key) == if is_withdrawn(key, lines) { none } else { carried.get(key) }
  }

  var kept = copy carried
  for line in lines {
    if line.withdraws_carried == true { _ = kept.swap_remove(line.key()) }
  }

  kept
}

// With substitutes, up to three of an agency's portions can draw on the same size.
fn reserve(portions: [Portion]) -> Reserved {
  claim every agency_id: Int {
    every size: DiaperSize {
      (result.get((agency_id, size)) else 0) == awarded_to(portions, agency_id, size)
    }
  }

  // The table has no row for no packs.
  claim every _, packs in result { packs > 0 }

  var reserved = Reserved()
  for at, portion in portions {
    invariant every agency_id: Int {
      every size: DiaperSize {
        (reserved.get((agency_id, size)) else 0) == awarded_to(portions[..at], agency_id, size)
      }
    }

    for done, size in DiaperSize.all {
      invariant every agency_id: Int {
        every each: DiaperSize {
          is_added = agency_id == portion.line.agency_id and Int(each) < done
          (reserved.get((agency_id, each)) else 0)
            == awarded_to(portions[..at], agency_id, each)
              + if is_added { portion.packs_of(each) } else { 0 }
        }
      }

      packs = portion.packs_of(size)
      if packs > 0 {
        reserved.get_or_insert((portion.line.agency_id, size), 0) += packs
      }
    }
  }

  reserved
}

// ## The terms that the claims use

pub spec fn awarded_to(portions: [Portion], agency_id: Int, size: DiaperSize) -> Int {
  portions.sum(portion => if portion.line.agency_id == agency_id {
    portion.packs_of(size)
  } else {
    0
  })
}

pub spec fn reserved_for(reserved: Reserved, agency_id: Int) -> Int {
  DiaperSize.all.sum(size => reserved.get((agency_id, size)) else 0)
}

pub spec fn asked_by(lines: [RequestLine], agency_id: Int) -> Int {
  lines.sum(line => if line.agency_id == agency_id { line.packs } else { 0 })
}

spec fn is_withdrawn(key: NeedKey, lines: [RequestLine]) -> Bool {
  any line in lines { line.withdraws_carried == true and line.key() == key }
}

pub spec fn is_for(weighed: WeighedLine, line: RequestLine) -> Bool {
  WeighedLine { agency_id, size, packs, substitute, .. } = weighed
  agency_id == line.agency_id
    and size == line.size
    and packs == line.packs
    and substitute == line.substitute
}

spec fn answers_withdrawals(lines: [RequestLine], earlier: [RequestLine], carried: Needs) -> Bool {
  every withdrawal in earlier {
    if withdrawal.withdraws_carried == true and (carried.get(withdrawal.key()) else 0) > 0 {
      any line in lines {
        line.key() == withdrawal.key() and line.withdraws_carried is not none
      }
    }
  }
}

spec fn lists_sizes(lines: [RequestLine], sizes: [DiaperSize]) -> Bool {
  every size in sizes {
    any line in lines { line.size == size }
  }
}

spec fn covers_all(lines: [RequestLine], held: [Portion]) -> Bool {
  every portion in held {
    portion.total() == 0 or any line in lines { covers(line, portion) }
  }
}

spec fn covers(line: RequestLine, held: Portion) -> Bool {
  line.agency_id == held.line.agency_id
    and line.size == held.line.size
    and line.packs >= held.exact + held.larger + held.smaller
}

// Each of `others` that holds any packs has the same ones in `portions`, on the same line.
spec fn has_packs_of(portions: [Portion], others: [Portion]) -> Bool {
  every other in others {
    other.total() == 0 or any portion in portions {
      portion.line.agency_id == other.line.agency_id
        and portion.line.size == other.line.size
        and (portion.exact, portion.larger, portion.smaller)
          == (other.exact, other.larger, other.smaller)
    }
  }
}

// The primary key of the requests' table sees to this.
pub spec fn has_one_line_per_key(lines: [RequestLine]) -> Bool {
  every j in 0..lines.size {
    every i in 0..j { lines[i].key() != lines[j].key() }
  }
}

// ## Lemmas

proof fn keys_stay_distinct(lines: [RequestLine], weighed: [WeighedLine], portions: [Portion]) {
  require weighed.size == lines.size and every at, line in lines { is_for(weighed[at], line) }
  require is_permutation(portions.map(portion => portion.line), weighed)
  claim if has_one_line_per_key(lines) { carryover.has_one_portion_per_key(portions) }
}

spec fn total_awarded_to(portions: [Portion], agency_id: Int) -> Int {
  DiaperSize.all.sum(size => awarded_to(portions, agency_id, size))
}

proof fn sizes_add_up(portions: [Portion], agency_id: Int) {
  require every portion in portions { is_as_requested(portion) }
  claim total_awarded_to(portions, agency_id)
    <= portions.sum(portion => if portion.line.agency_id == agency_id {
      portion.line.packs
    } else {
      0
    })
}

proof fn total_is_within_request(
  lines: [RequestLine],
  weighed: [WeighedLine],
  portions: [Portion],
  agency_id: Int,
) {
  require weighed.size == lines.size and every at, line in lines { is_for(weighed[at], line) }
  require is_permutation(portions.map(portion => portion.line), weighed)
  require every portion in portions { is_as_requested(portion) }
  claim total_awarded_to(portions, agency_id) <= asked_by(lines, agency_id)

  sizes_add_up(portions, agency_id)
  permutation_sum(
    portions.map(portion => portion.line),
    weighed,
    line => if line.agency_id == agency_id { line.packs } else { 0 },
  )
}
