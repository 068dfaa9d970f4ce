import keys
import tasks
import server/scenarios { Reply }
import ./helpers {
  add_account, add_partner, allocate, april, close, director, february, january, line, march,
  month_json, run_month, server_keys, usual_month, with_server,
}

with scenarios
with Keys, keys.KeyChecks = server_keys()

// ## Opening a month

test "a director opens each month once, up to a year ahead" {
  with_server(() => {
    helpers.open_month(march)
    helpers.open_month("2028-03")
    expect director().post("/months", month_json(march)).text_at("code") == "month_exists"
    expect director().post("/months", month_json("2028-04")).text_at("code") == "too_far_ahead"
    expect director().post("/months", month_json("2027-13")).status() == 400
    expect add_account("vi", :volunteer).post("/months", month_json(april)).status() == 403

    listed = add_partner("Haven").client.get("/months")
    expect listed.int_at("items.size") == 2
    expect listed.json_at("items.1") == `{"month":"2027-03","status":"open"}`
  })
}

// ## Deleting a month

test "a mistyped month is deleted once it has no request lines, and no longer holds up the rest" {
  with_server(() => {
    (haven, vi) = (add_partner("Haven"), add_account("vi", :volunteer))
    helpers.open_month("2026-01")
    helpers.open_month(january)
    for packs in [3, 0] {
      haven.ask("2026-01", [line("5", packs)])
      expect helpers.delete_month("2026-01").status() == 409
    }

    haven.ask("2026-01", [])
    expect vi.delete("/months/2026-01").status() == 403
    expect helpers.delete_month("2026-01").status() == 204
    expect helpers.delete_month("2026-01").status() == 404
    expect director().get("/months").json_at("items") == `[{"month":"2027-01","status":"open"}]`

    allocate(january)
    expect helpers.delete_month(january).status() == 409
    close(january)
    expect helpers.delete_month(january).status() == 409
  })
}

test "a deleted month can be opened again, and other months keep their requests" {
  with_server(() => {
    haven = add_partner("Haven")
    helpers.open_month(march)
    helpers.open_month(april)
    haven.ask(april, [line("5", 1)])
    expect helpers.delete_month(march).status() == 204
    helpers.open_month(march)
    expect director().get("/months/{april}/requests").int_at("items.size") == 1
  })
}

test "of a request and its month's deletion at once, exactly one is saved" {
  set_time_limit(5m)
  with_server(() => {
    haven = add_partner("Haven")
    helpers.open_month(march)
    statuses = simulate(only: [], () => tasks.map_index(2, i => match i {
      0 => helpers.delete_month(march).status()
      else => haven.send_request(march, [line("5", 1)]).status()
    }))

    expect statuses == [204, 404] or statuses == [409, 200]
  })
}

// ## Reading a month

// Each item's agency and size.
fn listed_lines(page: Reply) -> List<(Int, Text)> {
  List.filled_by(
    page.int_at("items.size"),
    at => (page.int_at("items.{at}.agency_id"), page.text_at("items.{at}.size")),
  )
}

test "a month's requests and awards are paged by agency and size, up to 200 at a time" {
  with_server(() => {
    (haven, manna) = (add_partner("Haven"), add_partner("Manna"))
    run_month(january, [(haven, [line("7", 1), line("newborn", 2)]), (manna, [line("5", 3)])])
    for leaf in ["requests", "awards"] {
      path = "/months/{january}/{leaf}"
      first = director().get("{path}?limit=2")
      expect listed_lines(first) == [(haven.id, "newborn"), (haven.id, "7")]
      last = director().get("{path}?limit=2&after={first.text_at("next")}")
      expect listed_lines(last) == [(manna.id, "5")] and not last.body.contains("next")
      expect [0, 200, 201].map(limit => director().get("{path}?limit={limit}").status())
        == [400, 200, 400]
    }
  })
}

test "a month that was never opened isn't found by any route that reads one" {
  with_server(() => {
    (haven, _, _) = usual_month()
    for leaf in ["requests", "awards", "reservations", "unmet-need"] {
      expect director().get("/months/{february}/{leaf}").status() == 404
    }

    for leaf in ["request", "allocation", "pickups"] {
      expect director().get(haven.path(february, leaf)).status() == 404
    }
  })
}
