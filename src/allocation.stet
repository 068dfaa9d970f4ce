// Decides who gets which packs in one month.
//
// There are three rounds. Each size goes first to those who asked for it. What's left is offered to
// those who will take it as a size up, and then as a size down, since a loose diaper is more use
// than a tight one.
import json { Json }
import sql { Row }
import ./sharing { Claimant, Packs }
import ./sizes { DiaperSize, Tally }

// The neighboring sizes that an agency will take if its own runs out.
pub type Substitute = neither | larger | smaller | either
pub Substitute is Json
pub Substitute is Row

// What one agency asks for in one size, with the shortfall that adds to its weight.
pub data WeighedLine {
  agency_id: Int,
  size: DiaperSize,
  packs: Packs,
  substitute: Substitute = :neither,
  past_shortfall: Size = 0,
}

// Some packs for one line, of its own size and of the sizes on either side. The field or parameter
// says which packs, such as `held` or `added`. A lost pack is never among them.
pub data Portion { line: WeighedLine, exact: Packs = 0, larger: Packs = 0, smaller: Packs = 0 }
pub Portion is Row

table Round | steps_up: Int {
  exact     | 0
  larger    | 1
  smaller   | -1
}

table allows(substitute: Substitute, round: Round) -> Bool {
  _                   | :exact   => true
  :larger or :either  | :larger  => true
  :smaller or :either | :smaller => true
  _                   | _        => false
}

fn WeighedLine.takes(self, size: DiaperSize, round: Round) -> Bool {
  allows(@substitute, round) and size.steps_above(@size) == round.steps_up
}

pub fn Portion.total(self) -> Size {
  // Every pack that's counted for the agency is counted against the stock.
  claim if is_as_requested(self) { result == DiaperSize.all.sum(size => @packs_of(size)) }

  @exact + @larger + @smaller
}

pub fn Portion.packs_of(self, size: DiaperSize) -> Packs {
  // The claims about stock count packs with this, so it has claims of its own.
  claim if size == @line.size { result == @exact }
  claim if Int(size) == Int(@line.size) + 1 { result == @larger }
  claim if Int(size) == Int(@line.size) - 1 { result == @smaller }
  claim if (Int(size) - Int(@line.size)).abs() > 1 { result == 0 }

  match size.steps_above(@line.size) {
    0 => @exact
    1 => @larger
    -1 => @smaller
    else => 0
  }
}

// Returns a portion for each line. A tie goes to the agency that was shorted more, and then to
// the earlier line.
pub fn allocate(lines: [WeighedLine], pool: Tally) -> List<Portion> {
  claim is_permutation(result.map(portion => portion.line), lines)

  // No agency gets more than it asked for, or a size that it didn't allow.
  claim every portion in result { is_as_requested(portion) }

  // Allocations never exceed the packs on hand.
  claim every size: DiaperSize { handed_out(result, size) <= pool.packs_of(size) }

  // Between otherwise equal lines, the agency that was shorted more never gets less, either in
  // all or of the size that they asked for.
  claim every a in result {
    every b in result {
      if are_alike(a.line, b.line) and a.line.past_shortfall > b.line.past_shortfall {
        a.total() >= b.total() and a.exact >= b.exact
      }
    }
  }

  // A line only goes short if every size that it would take has run out.
  claim every portion in result {
    every size: DiaperSize {
      if portion.total() < portion.line.packs and would_take(portion.line, size) {
        handed_out(result, size) == pool.packs_of(size)
      }
    }
  }

  // While a line lacks any of its own size, all of that size goes to those who asked for it.
  claim every short in result {
    if short.exact < short.line.packs {
      handed_out(result, short.line.size) == pool.packs_of(short.line.size)
        and every other in result {
          other.line.size == short.line.size or other.packs_of(short.line.size) == 0
        }
    }
  }

  // Nobody gets a size down while a size up that they would take is left.
  claim every portion in result {
    every size: DiaperSize {
      if portion.smaller > 0
          and Int(size) > Int(portion.line.size)
          and would_take(portion.line, size) {
        handed_out(result, size) == pool.packs_of(size)
      }
    }
  }

  var ranked = copy lines
  ranked.sort_by_int(line => -line.past_shortfall)

  portions = run_rounds(ranked.map(line => Portion { line }), pool)

  // Without this step, the first claim takes a long search.
  prove portions.map(portion => portion.line) == ranked
  portions
}

// What a line held before a top-up, and what that adds.
pub data Gain { held: Portion, added: Portion }

// Goes on with an allocation, from what each line holds. Ties go as they do in `allocate`.
pub fn top_up(held: [Portion], available: Tally) -> List<Gain> {
  require held.all(portion => portion.total() <= portion.line.packs)

  // Every line is considered, and keeps what it held.
  claim is_permutation(result.map(gain => gain.held), held)
  claim every gain in result { gain.added.line == gain.held.line }

  // None ends up with more than it asked for, or gains a size that it doesn't allow.
  claim every gain in result {
    is_as_requested(gain.added) and now_held(gain) <= gain.held.line.packs
  }

  // No more is added than is available.
  claim every size: DiaperSize { added_in(result, size) <= available.packs_of(size) }

  // Between otherwise equal lines, the agency that was shorted more doesn't fall behind.
  claim every a in result {
    every b in result {
      if are_alike(a.held.line, b.held.line)
          and a.held.line.past_shortfall > b.held.line.past_shortfall
          and a.held.total() >= b.held.total() {
        now_held(a) >= now_held(b)
      }
    }
  }

  // A line only stays short if every size that it would take has run out.
  claim every gain in result {
    every size: DiaperSize {
      if now_held(gain) < gain.held.line.packs and would_take(gain.held.line, size) {
        added_in(result, size) == available.packs_of(size)
      }
    }
  }

  // While a line stays short, nobody gains its size as a substitute.
  claim every short in result {
    if now_held(short) < short.held.line.packs {
      every other in result {
        other.held.line.size == short.held.line.size
          or other.added.packs_of(short.held.line.size) == 0
      }
    }
  }

  // Nobody gains a size down while a size up that they would take is left.
  claim every gain in result {
    every size: DiaperSize {
      if gain.added.smaller > 0
          and Int(size) > Int(gain.held.line.size)
          and would_take(gain.held.line, size) {
        added_in(result, size) == available.packs_of(size)
      }
    }
  }

  var ranked = copy held
  ranked.sort_by_int(portion => -portion.line.past_shortfall)

  // The rounds count what's already held against their pool.
  var pool = available
  for size in DiaperSize.all {
    pool.add(size, ranked.sum(portion => portion.packs_of(size)))
  }

  prove every size: DiaperSize {
    pool.packs_of(size) == available.packs_of(size) + handed_out(ranked, size)
  }

  gains = gains_between(ranked, run_rounds(ranked, pool))
  prove gains.map(gain => gain.held) == ranked
  gains
}

fn gains_between(earlier: [Portion], later: [Portion]) -> List<Gain> {
  proved require later.size == earlier.size
  proved require every at in 0..later.size { includes(later[at], earlier[at]) }
  claim result.size == earlier.size
  claim every at, gain in result {
    gain.held == earlier[at] and gain.added == later[at].minus(earlier[at])
  }

  claim every size: DiaperSize {
    added_in(result, size) == handed_out(later, size) - handed_out(earlier, size)
  }

  var gains = List<Gain>()
  for at, held in earlier { gains.push(Gain { held, added: later[at].minus(held) }) }

  gains
}

fn run_rounds(earlier: [Portion], pool: Tally) -> List<Portion> {
  proved require is_sound(earlier, pool)
  claim is_sound(result, pool) and builds_on(result, earlier)
  claim every at in 0..result.size { includes(result[at], earlier[at]) }
  claim every portion in result {
    every size: DiaperSize {
      if portion.total() < portion.line.packs and would_take(portion.line, size) {
        handed_out(result, size) == pool.packs_of(size)
      }
    }
  }

  // The first round keeps like lines in order by itself.
  claim every j in 0..result.size {
    every i in 0..j {
      if are_alike(earlier[i].line, earlier[j].line)
          and earlier[i].line.past_shortfall >= earlier[j].line.past_shortfall
          and earlier[i].total() == 0
          and earlier[j].total() == 0 {
        result[i].exact >= result[j].exact
      }
    }
  }

  // A line that isn't filled from its own size leaves none of that size for substitutes.
  claim every i, short in result {
    if short.exact + earlier[i].larger + earlier[i].smaller < short.line.packs {
      handed_out(result, short.line.size) == pool.packs_of(short.line.size)
        and every j, other in result {
          other.line.size == short.line.size
            or other.packs_of(short.line.size) == earlier[j].packs_of(short.line.size)
        }
    }
  }

  claim every at, portion in result {
    every size: DiaperSize {
      if portion.smaller > earlier[at].smaller
          and Int(size) > Int(portion.line.size)
          and would_take(portion.line, size) {
        handed_out(result, size) == pool.packs_of(size)
      }
    }
  }

  var portions = run_round(earlier, pool, :exact)
  portions = run_round(portions, pool, :larger)
  run_round(portions, pool, :smaller)
}

fn run_round(earlier: [Portion], pool: Tally, round: Round) -> List<Portion> {
  proved require is_sound(earlier, pool)
  claim is_sound(result, pool) and builds_on(result, earlier)
  claim keeps_other_rounds(result, earlier, round) and keeps_spent_sizes(result, earlier, pool)
  claim every size: DiaperSize { was_offered(result, pool, size, round) }

  var portions = copy earlier
  for at, size in DiaperSize.all {
    invariant every done: DiaperSize {
      if Int(done) < at { was_offered(portions, pool, done, round) }
    }

    portions = offer(portions, pool, size, round)
  }

  portions
}

// Divides what's left of one size among the lines that take it in this round.
fn offer(portions: [Portion], pool: Tally, size: DiaperSize, round: Round) -> List<Portion> {
  proved require is_sound(portions, pool)
  claim is_sound(result, pool) and builds_on(result, portions)
  claim keeps_other_rounds(result, portions, round) and keeps_spent_sizes(result, portions, pool)
  claim was_offered(result, pool, size, round)

  left = pool.packs_of(size) - portions.sum(portion => portion.packs_of(size))
  claimants = portions.map(portion => portion.claimant(size, round))
  shares = sharing.divide(left, claimants)
  prove every at, portion in portions { portion.line.takes(size, round) or shares[at] == 0 }
  add_shares(portions, shares, size, round)
}

fn Portion.claimant(self, size: DiaperSize, round: Round) -> Claimant {
  if not @line.takes(size, round) { return Claimant { wanted: 0 } }
  Claimant { wanted: @line.packs, held: @total(), past_shortfall: @line.past_shortfall }
}

fn add_shares(
  portions: [Portion],
  shares: [Packs],
  size: DiaperSize,
  round: Round,
) -> List<Portion> {
  proved require shares.size == portions.size
  proved require every at, portion in portions {
    portion.total() + shares[at] <= portion.line.packs
  }

  proved require every at, portion in portions {
    portion.line.takes(size, round) or shares[at] == 0
  }

  claim result.size == portions.size
  claim every at, portion in portions { result[at] == portion.plus(shares[at], round) }
  claim every each: DiaperSize {
    handed_out(result, each)
      == handed_out(portions, each) + if each == size { shares.sum() } else { 0 }
  }

  var raised = List<Portion>()
  for at, portion in portions { raised.push(portion.plus(shares[at], round)) }

  raised
}

fn Portion.plus(self, packs: Packs, round: Round) -> Portion {
  match round {
    :exact => Portion { ..self, exact: @exact + packs }
    :larger => Portion { ..self, larger: @larger + packs }
    :smaller => Portion { ..self, smaller: @smaller + packs }
  }
}

fn Portion.minus(self, earlier: Portion) -> Portion {
  Portion {
    line: @line,
    exact: @exact - earlier.exact,
    larger: @larger - earlier.larger,
    smaller: @smaller - earlier.smaller,
  }
}

// ## The terms that the claims use

pub spec fn would_take(line: WeighedLine, size: DiaperSize) -> Bool {
  size == line.size
    or (Int(size) == Int(line.size) + 1 and line.substitute is :larger | :either)
    or (Int(size) == Int(line.size) - 1 and line.substitute is :smaller | :either)
}

pub spec fn is_as_requested(portion: Portion) -> Bool {
  line = portion.line
  portion.exact + portion.larger + portion.smaller <= line.packs
    and (portion.larger == 0 or (line.size != :size_7 and line.substitute is :larger | :either))
    and (portion.smaller == 0 or (line.size != :newborn and line.substitute is :smaller | :either))
}

pub spec fn handed_out(portions: [Portion], size: DiaperSize) -> Int {
  portions.sum(portion => portion.packs_of(size))
}

pub spec fn are_alike(a: WeighedLine, b: WeighedLine) -> Bool {
  a.size == b.size and a.packs == b.packs and a.substitute == b.substitute
}

pub spec fn now_held(gain: Gain) -> Int { gain.held.total() + gain.added.total() }

pub spec fn added_in(gains: [Gain], size: DiaperSize) -> Int {
  gains.sum(gain => gain.added.packs_of(size))
}

// ## What holds from one offer to the next

spec fn is_sound(portions: [Portion], pool: Tally) -> Bool {
  (every portion in portions { portion.total() <= portion.line.packs })
    and every size: DiaperSize { handed_out(portions, size) <= pool.packs_of(size) }
}

// Nothing that was awarded is taken back, nothing is added in a size that isn't allowed, and no
// line is overtaken by a like one of lower rank.
spec fn builds_on(later: [Portion], earlier: [Portion]) -> Bool {
  later.size == earlier.size
    and (every at in 0..later.size {
      later[at].line == earlier[at].line
        and later[at].total() >= earlier[at].total()
        and gains_only_allowed(later[at], earlier[at])
    })
    and (every size: DiaperSize { handed_out(later, size) >= handed_out(earlier, size) })
    and every j in 0..later.size {
      every i in 0..j {
        if are_alike(earlier[i].line, earlier[j].line)
            and earlier[i].line.past_shortfall >= earlier[j].line.past_shortfall
            and earlier[i].total() >= earlier[j].total() {
          later[i].total() >= later[j].total()
        }
      }
    }
}

spec fn gains_only_allowed(later: Portion, earlier: Portion) -> Bool {
  WeighedLine { size, substitute, .. } = earlier.line
  (later.larger == earlier.larger or (size != :size_7 and substitute is :larger | :either))
    and (later.smaller == earlier.smaller
      or (size != :newborn and substitute is :smaller | :either))
}

spec fn includes(later: Portion, earlier: Portion) -> Bool {
  later.line == earlier.line
    and later.exact >= earlier.exact
    and later.larger >= earlier.larger
    and later.smaller >= earlier.smaller
}

// A round only adds to its own part of each portion.
spec fn keeps_other_rounds(later: [Portion], earlier: [Portion], round: Round) -> Bool {
  later.size == earlier.size and every at in 0..later.size {
    (round is :exact or later[at].exact == earlier[at].exact)
      and (round is :larger or later[at].larger == earlier[at].larger)
      and (round is :smaller or later[at].smaller == earlier[at].smaller)
  }
}

// Once a size has run out, everyone's share of it is settled.
spec fn keeps_spent_sizes(later: [Portion], earlier: [Portion], pool: Tally) -> Bool {
  later.size == earlier.size and every size: DiaperSize {
    if handed_out(earlier, size) == pool.packs_of(size) {
      every at in 0..later.size { later[at].packs_of(size) == earlier[at].packs_of(size) }
    }
  }
}

spec fn was_offered(portions: [Portion], pool: Tally, size: DiaperSize, round: Round) -> Bool {
  handed_out(portions, size) == pool.packs_of(size) or every portion in portions {
    if portion.line.takes(size, round) { portion.total() == portion.line.packs }
  }
}
