fn pool_of(piles: [(DiaperSize, Size)]) -> Tally {
  var pool = Tally()
  for (size, packs) in piles { pool.add(size, packs) }
  pool
}

fn asks(
  agency_id: Int,
  size: DiaperSize,
  packs: Packs,
  substitute: Substitute = :neither,
  past_shortfall: Size = 0,
) -> WeighedLine {
  WeighedLine { agency_id, size, packs, substitute, past_shortfall }
}

// Each agency's (exact, larger, smaller) packs, in order of id.
fn outcome(lines: [WeighedLine], piles: [(DiaperSize, Size)]) -> List<(Packs, Packs, Packs)> {
  allocate(lines, pool_of(piles))
    .sorted_by(portion => portion.line.agency_id)
    .map(portion => (portion.exact, portion.larger, portion.smaller))
}

test "each size is shared among those who asked for it" {
  lines = [asks(1, :size_5, 20), asks(2, :size_5, 10), asks(3, :size_2, 4)]
  expect outcome(lines, [(:size_5, 15), (:size_2, 50)]) == [(10, 0, 0), (5, 0, 0), (4, 0, 0)]
  expect outcome(lines, []) == [(0, 0, 0), (0, 0, 0), (0, 0, 0)]
  expect outcome([], [(:size_5, 15)]).is_empty()
}

test "the last pack goes to the agency that was shorted more, and then to the earlier request" {
  lines = [asks(1, :size_6, 1), asks(2, :size_6, 1), asks(3, :size_6, 1, past_shortfall: 1)]
  expect outcome(lines, [(:size_6, 1)]) == [(0, 0, 0), (0, 0, 0), (1, 0, 0)]
  expect outcome(lines, [(:size_6, 2)]) == [(1, 0, 0), (0, 0, 0), (1, 0, 0)]
}

test "only the neighbors that an agency allows fill its gap" {
  piles: List<(DiaperSize, Size)> = [
    (:size_2, 9),
    (:size_3, 3),
    (:size_4, 1),
    (:size_5, 2),
    (:size_6, 9),
  ]
  expect outcome([asks(1, :size_4, 10, :neither)], piles) == [(1, 0, 0)]
  expect outcome([asks(1, :size_4, 10, :larger)], piles) == [(1, 2, 0)]
  expect outcome([asks(1, :size_4, 10, :smaller)], piles) == [(1, 0, 3)]
  expect outcome([asks(1, :size_4, 10, :either)], piles) == [(1, 2, 3)]
}

test "a size up is offered before a size down" {
  expect outcome([asks(1, :size_4, 5, :either)], [(:size_3, 9), (:size_5, 9)]) == [(0, 5, 0)]
}

test "nobody loses their own size to a substitute" {
  lines = [asks(1, :size_4, 10, :larger, past_shortfall: 500), asks(2, :size_5, 8)]
  expect outcome(lines, [(:size_5, 9)]) == [(0, 1, 0), (8, 0, 0)]
}

test "the smallest and the largest size aren't neighbors" {
  expect outcome([asks(1, :size_7, 5, :either)], [(:newborn, 9)]) == [(0, 0, 0)]
  expect outcome([asks(1, :newborn, 5, :either)], [(:size_7, 9)]) == [(0, 0, 0)]
}

test "a spare size goes to those who take it as a size up, before those who take it as a size down" {
  lines = [asks(1, :size_6, 5, :smaller, past_shortfall: 500), asks(2, :size_4, 5, :larger)]
  expect outcome(lines, [(:size_5, 7)]) == [(0, 0, 2), (0, 5, 0)]
}

// ## Top-ups

// The (exact, larger, smaller) packs that each agency gains, in order of id.
fn gained(held: [Portion], piles: [(DiaperSize, Size)]) -> List<(Packs, Packs, Packs)> {
  top_up(held, pool_of(piles))
    .sorted_by(gain => gain.held.line.agency_id)
    .map(gain => (gain.added.exact, gain.added.larger, gain.added.smaller))
}

test "what a request holds in any size counts toward its share of a top-up" {
  held = [
    Portion { line: asks(1, :size_5, 10, :either), larger: 3, smaller: 1 },
    Portion { line: asks(2, :size_5, 10) },
  ]
  expect gained(held, [(:size_5, 6)]) == [(1, 0, 0), (5, 0, 0)]
  expect gained(held, [(:size_5, 99)]) == [(6, 0, 0), (10, 0, 0)]
  expect gained(held, []) == [(0, 0, 0), (0, 0, 0)]
  expect gained([], [(:size_5, 6)]).is_empty()
}

test "a request that's filled by substitutes leaves its own size to others" {
  held = [
    Portion { line: asks(1, :size_5, 4, :larger), larger: 4 },
    Portion { line: asks(2, :size_6, 9, :smaller), exact: 1 },
    Portion { line: asks(3, :size_4, 3, :larger), exact: 1 },
  ]
  expect gained(held, [(:size_5, 5)]) == [(0, 0, 0), (0, 0, 3), (0, 2, 0)]
}

test "a request gains only the sizes that it now allows, whichever it holds" {
  piles: List<(DiaperSize, Size)> = [(:size_4, 2), (:size_5, 1), (:size_6, 2)]
  (substitute, added): (Substitute, (Packs, Packs, Packs)) = each(
    (Substitute.neither, (1, 0, 0)),
    (Substitute.larger, (1, 2, 0)),
    (Substitute.smaller, (1, 0, 2)),
  )
  held = Portion { line: asks(1, :size_5, 10, substitute), larger: 2, smaller: 2 }
  expect gained([held], piles) == [added]
}

type Few = Int where 0 <= it <= 12

fn expect_same_in_parts(lines: [WeighedLine], first: Size, later: [Size]) {
  var portions = allocate(lines, pool_of([(:size_5, first)]))
  for packs in later {
    portions = top_up(
      portions.sorted_by(portion => portion.line.agency_id),
      pool_of([(:size_5, packs)]),
    ).map(gain => gain.held.plus(gain.added.exact, :exact))
  }

  expect portions == allocate(lines, pool_of([(:size_5, first + later.sum())]))
}

test "it doesn't matter when a donation comes" (drawn: List<(Few, Few)>, piles: [Few; 4]) {
  lines = List.filled_by(drawn.size, at => asks(at, :size_5, drawn[at].0, :neither, drawn[at].1))
  expect_same_in_parts(lines, piles[0], [piles[1], piles[2], piles[3]])
}

test "nor does it for large requests that nearly tie" (
  most: Packs,
  drawn: List<(Few, Packs)>,
  piles: [Packs; 3],
) {
  lines = List.filled_by(drawn.size, at => {
    asks(at, :size_5, max(most - drawn[at].0, 0), past_shortfall: drawn[at].1)
  })

  expect_same_in_parts(lines, piles[0], [piles[1], piles[2]])
}
