fn lacks(neighborhood: Str, size: DiaperSize, packs: Packs) -> LocalNeed {
  LocalNeed { neighborhood, neighborhood_key: unicode.name_key(neighborhood), size, packs }
}

test "unsorted needs are listed from the smallest size, and from the neediest neighborhood" {
  report = summarize([
    lacks("Osborn", :size_7, 4),
    lacks(" Delray", :size_5, 2),
    lacks("Corktown", :newborn, 4),
    lacks("DELRAY", :size_7, 3),
  ])
  expect report.sizes.map(need => need.size) == [:newborn, :size_5, :size_7]
  expect report.neighborhoods.map(each => "{each.name} {each.packs}").join(", ")
    == "Delray 5, Osborn 4, Corktown 4"
}

test "with no unmet need, there's nothing to report or to buy" {
  expect summarize([]) == UnmetNeed { packs: 0, sizes: [], neighborhoods: [] }
  expect items_to_buy([], Tally()).is_empty()
}
