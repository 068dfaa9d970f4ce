import keys
import server/scenarios
import ./helpers {
  add_account, add_partner, director, donate, enter_stock, entry_json, in_stock, server_keys,
  with_server,
}

with scenarios
with Keys, keys.KeyChecks = server_keys()

test "donations add to the stock, and write-offs can't take it below zero" {
  with_server(() => {
    donate("5", 10)
    donate("5", 4)
    expect enter_stock("5", -15).text_at("code") == "not_available"
    expect enter_stock("5", -3).status() == 201
    expect in_stock("5", "on_hand") == 11 and in_stock("4", "on_hand") == 0

    entries = director().get("/stock/entries")
    expect entries.int_at("items.size") == 3 and entries.int_at("items.0.packs") == -3
  })
}

test "only the warehouse enters stock, in whole packs of a real size" {
  with_server(() => {
    expect add_account("vi", :volunteer).post("/stock/entries", entry_json("newborn", 1)).status()
      == 201
    expect add_partner("Haven").client.post("/stock/entries", entry_json("5", 1)).status() == 403
    for body in [entry_json("8", 1), entry_json("5", 0), entry_json("5", 1_000_001)] {
      expect director().post("/stock/entries", body).status() == 400
    }

    expect director().post("/stock/entries", `{"size":"5","packs":1.5}`).status() == 400
  })
}
