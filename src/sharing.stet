// Divides one pile of packs among those who want them, in proportion to their weights.
//
// Picture a level that rises from zero. At each level, a claimant is due that fraction of its
// weight, rounded up to a whole pack, but never more than it wants. The level stops where the pile
// runs out. Rounding up means that everyone gets a first pack before anyone gets a second.

pub const max_packs = 100_000

// As many packs as one agency may want of one size in one month.
pub type Packs = Int where 0 <= it <= max_packs

// `held` is what it has already been given from other piles, which counts toward its share.
pub data Claimant { wanted: Packs, held: Packs = 0, past_shortfall: Size = 0 } where held <= wanted

const max_weight = 2 * max_packs

// At this level everyone is due all that they want. It's so high that two packs only fall due in
// the same step if they tie exactly.
const full_level = max_weight * max_weight

type Level = Int where 0 <= it <= full_level

// Each pack that an agency went without adds to its weight, up to double.
fn Claimant.weight(self) -> Int {
  claim if @past_shortfall > 0 and @wanted > 0 {
    @wanted < result <= 2 * @wanted
  } else {
    result == @wanted
  }

  @wanted + min(@past_shortfall, @wanted)
}

// The packs that it's due from this pile.
fn Claimant.due_at(self, level: Level) -> Packs {
  (@weight() * level).ceil_div(full_level).clamp(@held, @wanted) - @held
}

// Finds the highest level that the supply covers, short of the full one.
fn covered_level(supply: Size, claimants: [Claimant]) -> Level {
  claim result < full_level
  claim claimants.sum(each => each.due_at(result)) <= supply
  claim result + 1 == full_level or claimants.sum(each => each.due_at(result + 1)) > supply

  var low: Level = 0, high: Level = full_level
  while low + 1 < high {
    middle: Level = (low + high) / 2
    if claimants.sum(each => each.due_at(middle)) <= supply { low = middle } else { high = middle }
  }

  low
}

// Returns the packs that each claimant gets. If several tie for the last packs, the earlier win.
pub fn divide(supply: Size, claimants: [Claimant]) -> List<Packs> {
  claim result.size == claimants.size
  claim every at, claimant in claimants { claimant.held + result[at] <= claimant.wanted }
  claim result.sum() <= supply

  // Packs are only left over if everyone has all that they want.
  claim result.sum() == supply
    or every at, claimant in claimants { claimant.held + result[at] == claimant.wanted }

  claim keeps_rank(claimants, result)

  // No pack goes to one claimant while another, who wants more, has fewer for its weight.
  claim every j, winner in claimants {
    every i, other in claimants { is_in_turn(winner, result[j], other, result[i]) }
  }

  level = covered_level(supply, claimants)
  var spare = supply - claimants.sum(each => each.due_at(level))
  var shares = List<Packs>()
  for at, claimant in claimants {
    invariant shares.size == at and spare >= 0
    invariant shares.sum() + spare + claimants[at..].sum(each => each.due_at(level)) == supply
    invariant spare == 0 or shares.sum() == claimants[..at].sum(each => each.due_at(level + 1))
    invariant spare == 0 or every i in 0..at { shares[i] == claimants[i].due_at(level + 1) }
    invariant every i in 0..at {
      claimants[i].due_at(level) <= shares[i] <= claimants[i].due_at(level + 1)
    }

    // A claimant only gets an extra pack once every earlier one has reached the next level.
    invariant keeps_rank(claimants, shares)

    extra = min(spare, claimant.due_at(level + 1) - claimant.due_at(level))
    shares.push(claimant.due_at(level) + extra)
    spare -= extra
  }

  prove every j, winner in claimants {
    every i, other in claimants { is_in_turn(winner, shares[j], other, shares[i]) }
  } by {
    one_step_keeps_turns(winner, shares[j], other, shares[i], level)
  }

  shares
}

pub spec fn is_in_turn(winner: Claimant, won: Packs, other: Claimant, got: Packs) -> Bool {
  won == 0
    or other.held + got == other.wanted
    or (winner.held + won - 1) * other.weight() <= (other.held + got) * winner.weight()
}

pub spec fn ranks_no_lower(a: Claimant, b: Claimant) -> Bool {
  a.wanted == b.wanted and a.past_shortfall >= b.past_shortfall and a.held >= b.held
}

// No claimant ends up with less than a later one that it matches or outranks.
pub spec fn keeps_rank(claimants: [Claimant], shares: [Packs]) -> Bool {
  shares.size <= claimants.size and every j in 0..shares.size {
    every i in 0..j {
      if ranks_no_lower(claimants[i], claimants[j]) {
        claimants[i].held + shares[i] >= claimants[j].held + shares[j]
      }
    }
  }
}

proof fn one_step_keeps_turns(
  winner: Claimant,
  won: Packs,
  other: Claimant,
  got: Packs,
  level: Level,
) {
  require level < full_level and won <= winner.due_at(level + 1)
  require other.due_at(level) <= got <= other.wanted - other.held
  claim is_in_turn(winner, won, other, got)

  if won > 0 and other.held + got < other.wanted {
    cross_multiply(winner.held + won - 1, winner.weight(), other.held + got, other.weight(), level)
  }
}

// Two fractions that differ are at least one step of the level apart.
proof fn cross_multiply(a: Int, a_weight: Int, b: Int, b_weight: Int, level: Level) {
  require 0 <= a_weight <= max_weight and 0 < b_weight <= max_weight
  require a * full_level < a_weight * (level + 1) and b_weight * level <= b * full_level
  claim a * b_weight <= b * a_weight

  prove a * full_level * b_weight < a_weight * (level + 1) * b_weight
}
