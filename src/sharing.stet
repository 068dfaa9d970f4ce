// Divides one pile of packs among those who want them, in proportion to their weights.
//
// Picture a level that rises from zero. At each level, a claimant is due that fraction of its
// weight, rounded up to a whole pack, but never more than it wants. The level stops where the pile
// runs out. Rounding up means that everyone gets a first pack before anyone gets a second.

pub const max_packs = 100_000

// As many packs as one agency may want of one size in one month.
pub type Packs = Int where 0 <= it <= max_packs

// `held` is what it has already been given from other piles, which counts toward its share.
pub data Claimant { wanted: Packs, held: Packs = 0, past_shortfall: Size = 0 } where held <= wanted

// At this level everyone is due all that they want. It's above every weight, so that one step up
// adds at most one pack to a share.
const full_level = 10 * max_packs

type Level = Int where 0 <= it <= full_level

// Each pack that an agency went without adds to its weight, up to double.
fn Claimant.weight(self) -> Int {
  claim if @past_shortfall > 0 and @wanted > 0 {
    @wanted < result <= 2 * @wanted
  } else {
    result == @wanted
  }

  @wanted + min(@past_shortfall, @wanted)
}

// The packs that it's due from this pile.
fn Claimant.due_at(self, level: Level) -> Packs {
  (@weight() * level).ceil_div(full_level).clamp(@held, @wanted) - @held
}

// Finds the highest level that the supply covers, short of the full one.
fn covered_level(supply: Size, claimants: [Claimant]) -> Level {
  claim result < full_level
  claim claimants.sum(each => each.due_at(result)) <= supply
  claim result + 1 == full_level or claimants.sum(each => each.due_at(result + 1)) > supply

  var low: Level = 0, high: Level = full_level
  while low + 1 < high {
    middle: Level = (low + high) / 2
    if claimants.sum(each => each.due_at(middle)) <= supply { low = middle } else { high = middle }
  }

  low
}

// Returns the packs that each claimant gets. If several tie for the last packs, the earlier win.
pub fn divide(supply: Size, claimants: [Claimant]) -> List<Packs> {
  claim result.size == claimants.size
  claim every at, claimant in claimants { claimant.held + result[at] <= claimant.wanted }
  claim result.sum() <= supply

  // Packs are only left over if everyone has all that they want.
  claim result.sum() == supply
    or every at, claimant in claimants { claimant.held + result[at] == claimant.wanted }

  claim keeps_rank(claimants, result)

  // No pack goes to one claimant while another, who wants more, has fewer for its weight.
  claim every j, winner in claimants {
    every i, other in claimants {
      if result[j] > 0 and other.held + result[i] < other.wanted {
        (winner.held + result[j] - 1) * other.weight() <= (other.held + result[i]) * winner.weight()
      }
    }
  }

  level = covered_level(supply, claimants)
  var spare = supply - claimants.sum(each => each.due_at(level))
  var shares = List<Packs>()
  for at, claimant in claimants {
    invariant shares.size == at and spare >= 0
    invariant shares.sum() + spare + claimants[at..].sum(each => each.due_at(level)) == supply
    invariant spare == 0 or shares.sum() == claimants[..at].sum(each => each.due_at(level + 1))
    invariant spare == 0 or every i in 0..at { shares[i] == claimants[i].due_at(level + 1) }
    invariant every i in 0..at {
      claimants[i].due_at(level) <= shares[i] <= claimants[i].wanted - claimants[i].held
    }

    // A claimant only gets an extra pack once every earlier one has reached the next level.
    invariant keeps_rank(claimants, shares)

    extra = min(spare, claimant.due_at(level + 1) - claimant.due_at(level))
    shares.push(claimant.due_at(level) + extra)
    spare -= extra
  }

  shares
}

pub spec fn ranks_no_lower(a: Claimant, b: Claimant) -> Bool {
  a.wanted == b.wanted and a.past_shortfall >= b.past_shortfall and a.held >= b.held
}

// No claimant ends up with less than a later one that it matches or outranks.
pub spec fn keeps_rank(claimants: [Claimant], shares: [Packs]) -> Bool {
  shares.size <= claimants.size and every j in 0..shares.size {
    every i in 0..j {
      if ranks_no_lower(claimants[i], claimants[j]) {
        claimants[i].held + shares[i] >= claimants[j].held + shares[j]
      }
    }
  }
}
