// revisions.tests has the changes that are made after the allocation.
import keys
import tasks
import server/scenarios
import server/test_db
import ./helpers {
  add_account, add_partner, april, director, february, january, line, lines_json, march, open_month,
  server_keys, usual_month, with_key, with_server,
}

with scenarios
with Keys, keys.KeyChecks = server_keys()

test "a new request replaces the month's last one" {
  with_server(() => {
    haven = add_partner("Haven")
    open_month(march)
    open_month(april)
    haven.ask(april, [line("1", 7)])
    haven.ask(march, [line("5", 10), line("4", 3)])

    revised = `{"lines":[{"size":"5","packs":12,"substitute":"larger","withdraws_carried":true}]}`
    expect haven.send_request(march, [line("5", 12, "larger", withdraws: true)]).body == revised
    expect haven.client.get(haven.path(march, "request")).body == revised
    expect director().get("/months/{march}/requests").int_at("items.0.packs") == 12

    haven.ask(march, [])
    expect director().get("/months/{march}/requests").int_at("items.size") == 0
    expect director().get("/months/{april}/requests").int_at("items.size") == 1
  })
}

test "a request needs a known month, and a sensible line for each size" {
  with_server(() => {
    haven = add_partner("Haven")
    open_month(march)
    expect haven.send_request(april, [line("5", 1)]).status() == 404
    expect haven.send_request(march, [line("5", -1)]).status() == 400
    expect haven.send_request(march, [line("5", 100_001)]).status() == 400
    expect haven.send_request(march, [line("5", 1), line("5", 2)]).text_at("code")
      == "repeated_size"
  })
}

test "an agency's request is changed by itself or a director, and hidden from other agencies" {
  with_server(() => {
    (haven, manna, vi) = (add_partner("Haven"), add_partner("Manna"), add_account("vi", :volunteer))
    open_month(march)
    (path, body) = (haven.path(march, "request"), lines_json([line("5", 1)]))
    expect director().put(path, body).status() == 200
    expect vi.get(path).status() == 200 and vi.put(path, body).status() == 403
    expect manna.client.get(path).status() == 404 and manna.client.put(path, body).status() == 404
    expect manna.client.put(path, body + " ".repeat(100_000)).status() == 404
    expect manna.client.get("/months/{march}/requests").status() == 403

    manna.ask(march, [])
    expect haven.client.get(path).int_at("lines.size") == 1
  })
}

// ## Idempotency keys

test "an agency's own request keeps no idempotency key, so it can't fill the database with them" {
  with_server(() => {
    haven = add_partner("Haven")
    open_month(march)
    for key in 0..3 {
      keyed = with_key(haven.client, "try {key}")
      expect keyed.put(haven.path(march, "request"), lines_json([line("5", 1)])).status() == 200
    }

    expect test_db.rows("select 1 from acted_once").size == 0
  })
}

test "a late retry of a director's request doesn't undo its correction" {
  with_server(() => {
    (haven, _, _) = usual_month()
    open_month(february)
    for month in [january, february] {
      path = haven.path(month, "request")
      first = with_key(director(), "k1 of {month}")
      second = with_key(director(), "k2 of {month}")
      expect first.put(path, lines_json([line("5", 20)])).status() == 200
      expect second.put(path, lines_json([line("5", 8)])).status() == 200

      retried = first.put(path, lines_json([line("5", 20)]))
      expect retried.status() == 200
        and retried.body == lines_json([line("5", 20, "neither", withdraws: false)])
      expect first.put(path, lines_json([line("5", 9)])).status() == 409
      expect director().get(path).body == lines_json([line("5", 8, "neither", withdraws: false)])
    }

    expect haven.lacks(january, "5") == 2

    (own, path) = (with_key(haven.client, "k"), haven.path(february, "request"))
    for packs in [5, 6] {
      expect own.put(path, lines_json([line("5", packs)])).status() == 200
    }

    expect director().get(path).body == lines_json([line("5", 6, "neither", withdraws: false)])
  })
}

test "a request that's sent twice at once under its key is saved once" {
  set_time_limit(5m)
  with_server(() => {
    (haven, _, _) = usual_month()
    keyed = with_key(director(), "k1")

    // One sender goes on to correct it, and the other's call may come after that.
    _ = simulate(only: [], () => tasks.map_index(2, i => {
      expect keyed.put(haven.path(january, "request"), lines_json([line("5", 20)])).body
        == lines_json([line("5", 20, "neither", withdraws: false)])
      if i == 0 { haven.change(january, [line("5", 8)]) }
    }))

    expect haven.awards(january, "requested") == [8] and haven.lacks(january, "5") == 2
  })
}
