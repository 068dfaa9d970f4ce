fn wants(wanted: Packs, past_shortfall: Size = 0, held: Packs = 0) -> Claimant {
  Claimant { wanted, held, past_shortfall }
}

test "everyone is filled if there's enough" {
  expect divide(100, [wants(30), wants(0), wants(20, past_shortfall: 50)]) == [30, 0, 20]
  expect divide(100, []).is_empty()
}

test "a scarce pile is divided in proportion to what was asked" {
  expect divide(30, [wants(40), wants(20)]) == [20, 10]
  expect divide(0, [wants(40), wants(20)]) == [0, 0]
}

test "a shortfall adds weight, up to double" {
  expect divide(25, [wants(20, past_shortfall: 10), wants(20)]) == [15, 10]
  expect divide(24, [wants(20, past_shortfall: 20), wants(20)]) == [16, 8]
  expect divide(24, [wants(20, past_shortfall: 9_000), wants(20)]) == [16, 8]
}

test "what a filled claimant can't take goes to the others" {
  expect divide(36, [wants(20, past_shortfall: 20), wants(20)]) == [20, 16]
}

test "everyone gets a first pack before anyone gets a second" {
  expect divide(3, [wants(max_packs, past_shortfall: max_packs), wants(1), wants(2)]) == [1, 1, 1]
}

test "the earlier claimants win a tie" {
  expect divide(5, [wants(9), wants(9), wants(9)]) == [2, 2, 1]
}

test "packs from another pile count toward a share" {
  expect divide(6, [wants(10, held: 4), wants(10)]) == [1, 5]
}

type Few = Int where 0 <= it <= 40

// Hands out one pack at a time, to whoever has the fewest for their weight.
fn divide_slowly(supply: Size, claimants: [Claimant]) -> List<Int> {
  weights = claimants.map(each => min(each.wanted + each.past_shortfall, 2 * each.wanted))
  var totals: List<Int> = claimants.map(each => Int(each.held))
  for _ in 0..supply {
    var next: Int? = none
    for at, claimant in claimants {
      if totals[at] == claimant.wanted { continue }
      if next is some(best) and totals[best] * weights[at] <= totals[at] * weights[best] {
        continue
      }

      next = at
    }

    winner = next else break
    totals[winner] += 1
  }

  List.filled_by(claimants.size, at => totals[at] - claimants[at].held)
}

test "matches handing out one pack at a time" (supply: u8, drawn: List<(Few, Few, Few)>) {
  claimants = drawn.map(((missing, held, shortfall)) => wants(missing + held, shortfall, held))
  expect divide(supply, claimants).map(packs => Int(packs)) == divide_slowly(supply, claimants)
}

test "a slightly larger request doesn't get fewer packs, however large they both are" {
  expect divide(3, [wants(2_001), wants(2_002)]) == [1, 2]
  expect divide(3, [wants(max_packs, max_packs - 1), wants(max_packs, max_packs)]) == [1, 2]
}

test "matches it for large requests that nearly tie" (
  supply: u8,
  most: Packs,
  drawn: List<(Few, Few)>,
) {
  claimants = drawn.map(((fewer, shortfall)) => wants(max(most - fewer, 0), shortfall))
  expect divide(supply, claimants).map(packs => Int(packs)) == divide_slowly(supply, claimants)
}
