import ./allocation { WeighedLine }

fn needs_of(entries: [(Int, DiaperSize, Packs)]) -> Needs {
  Map.of(entries, ((agency_id, size, packs)) => (NeedKey { agency_id, size }, packs))
}

fn size_5_portion(asked: Packs, exact: Packs, larger: Packs = 0) -> Portion {
  Portion { line: WeighedLine { agency_id: 1, size: :size_5, packs: asked }, exact, larger }
}

test "a need that's requested again counts once" {
  carried = needs_of([(1, :size_5, 10)])
  expect unmet_after(carried, [size_5_portion(10, 0)]) == carried
  expect unmet_after(carried, [size_5_portion(25, 5)]) == needs_of([(1, :size_5, 20)])
  expect unmet_after(carried, [size_5_portion(25, 25)]).is_empty()
}

test "a smaller request pays off only what it gets" {
  expect unmet_after(needs_of([(1, :size_5, 10)]), [size_5_portion(4, 3)])
    == needs_of([(1, :size_5, 7)])
}

test "a substitute meets the need of the size that was asked for, and no other" {
  others = needs_of([(1, :size_6, 3), (2, :size_5, 8)])
  expect unmet_after(others, [size_5_portion(10, 4, larger: 6)]) == others
}

test "an agency's shortfall adds up its sizes" {
  totals = shortfall_by_agency(needs_of([(1, :size_5, 10), (2, :size_5, 1), (1, :size_6, 3)]))
  expect totals.size == 2 and totals.get(1) == 13 and totals.get(2) == 1
}
