import keys
import server/scenarios
import ./helpers {
  add_account, add_partner, agency_json, april, close, director, donate, january, line, march,
  open_month, run_month, server_keys, usual_month, with_server,
}

with scenarios
with Keys, keys.KeyChecks = server_keys()

fn lacks(neighborhood: Str, size: DiaperSize, packs: Packs) -> LocalNeed {
  LocalNeed { neighborhood, neighborhood_key: unicode.name_key(neighborhood), size, packs }
}

test "unsorted needs are listed from the smallest size, and from the neediest neighborhood" {
  report = summarize([
    lacks("Osborn", :size_7, 4),
    lacks(" Delray", :size_5, 2),
    lacks("Corktown", :newborn, 4),
    lacks("DELRAY", :size_7, 3),
  ])
  expect report.sizes.map(need => need.size) == [:newborn, :size_5, :size_7]
  expect report.neighborhoods.map(each => "{each.name} {each.packs}").join(", ")
    == "Delray 5, Osborn 4, Corktown 4"
}

test "with no unmet need, there's nothing to report or to buy" {
  expect summarize([]) == UnmetNeed { packs: 0, sizes: [], neighborhoods: [] }
  expect items_to_buy([], Tally()).is_empty()
}

// ## Through the server

test "the director sees unmet need by size and by neighborhood, however that's typed" {
  with_server(() => {
    (haven, manna) = (add_partner("Haven", "Delray"), add_partner("Manna", "Corktown"))
    oasis = add_partner("Oasis", "corktown ")
    donate("5", 10)
    run_month(march, [(haven, [line("5", 10)]), (manna, [line("5", 10)]), (oasis, [line("6", 3)])])

    report = director().get("/months/{march}/unmet-need")
    expect report.int_at("packs") == 13 and report.int_at("neighborhoods.size") == 2
    expect report.json_at("sizes") == `[{"size":"5","packs":10},{"size":"6","packs":3}]`
    expect report.json_at("neighborhoods.0")
      == `{"name":"Corktown","packs":8,"sizes":[{"size":"5","packs":5},{"size":"6","packs":3}]}`
    expect report.json_at("neighborhoods.1")
      == `{"name":"Delray","packs":5,"sizes":[{"size":"5","packs":5}]}`

    expect add_account("vi", :volunteer).get("/months/{march}/unmet-need").status() == 403
    open_month(april)
    expect director().get("/months/{april}/unmet-need").text_at("code") == "wrong_status"
  })
}

test "a closed month's report goes by where each agency is now" {
  with_server(() => {
    (_, manna, _) = usual_month()
    close(january)
    expect director().put("/agencies/{manna.id}", agency_json("Manna", "Delray")).status() == 200

    report = director().get("/months/{january}/unmet-need")
    expect report.int_at("packs") == 8
    expect report.json_at("neighborhoods")
      == `[{"name":"Osborn","packs":4,"sizes":[{"size":"5","packs":4}]},`
        + `{"name":"Delray","packs":4,"sizes":[{"size":"5","packs":4}]}]`
  })
}

test "the shopping list is the latest unmet need, less what's on the shelf" {
  with_server(() => {
    haven = add_partner("Haven")
    expect director().get("/shopping-list").body == `{"items":[]}`
    run_month(march, [(haven, [line("6", 10)])])
    close(march)
    run_month(april, [(haven, [line("6", 12)])])

    donate("6", 5)
    expect director().get("/shopping-list").body
      == `{"month":"2027-04","items":[{"size":"6","unmet":12,"available":5,"to_buy":7}]}`
    donate("6", 7)
    expect director().get("/shopping-list").int_at("items.size") == 0
    expect director().get("/months/{march}/unmet-need").int_at("packs") == 10
  })
}
