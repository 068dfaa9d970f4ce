import tasks
import server/access_test { Customer }
import server/request_search
import server/scenarios { Reply, TestClient, anonymous }
import server/test_db
import server/two_worlds
import ./helpers {
  act_on, add_account, add_partner, agency_json, allocate, call_slowly, close, delete_month,
  director, donate, enter_stock, entry_json, january, line, lines_json, march, month_json,
  open_month, pick_up, run_month, server_keys, top_up, usual_month, void, with_december_open,
  with_key, with_server,
}

with scenarios
with Keys, keys.KeyChecks = server_keys()

// ## Calls that take no fields

test "a void, a closing or a top-up that's sent fields is refused" {
  with_server(() => {
    (haven, _, _) = usual_month()
    expect pick_up(director(), haven, january, [line("5", 5)]).status() == 201
    voiding = haven.path(january, "pickups/{haven.last_pickup(january)}/void")

    expect director().post(voiding, `{"packs": 2}`).status() == 400
    expect director().post("/months/{january}/close", `{"dry_run": true}`).status() == 400
    expect director().post("/months/{january}/top-up", `{oops`).status() == 400
    expect director().get("/months").text_at("items.0.status") == "allocated"
    expect haven.allocation(january).int_at("reservations.0.collected") == 5

    expect director().post(voiding, `{}`).int_at("reservations.0.collected") == 0
  })
}

// ## Rules that cover every route

test "an agency sees none of another's allocation or pickups" {
  with_server(() => {
    (haven, manna) = (add_partner("Haven"), add_partner("Manna"))
    donate("5", 5)
    run_month(march, [(haven, [line("5", 10)])])
    expect pick_up(director(), haven, march, [line("5", 1)]).status() == 201
    expect pick_up(director(), manna, march, [line("5", 1)]).text_at("code") == "not_reserved"

    expect manna.allocation(march).body
      == `{"awards":[],"reservations":[],"unmet":[],"released":false}`
    expect manna.pickups(march).int_at("items.size") == 0
    expect manna.client.get(manna.path(march, "request")).int_at("lines.size") == 0
    for leaf in ["allocation", "pickups"] {
      expect manna.client.get(haven.path(march, leaf)).status() == 404
    }
  })
}

// Once a month is allocated, each share depends on what the others asked for.
test "while a month is open, no reply to an agency depends on another's request" {
  set_time_limit(5m)
  two_worlds.run(with_server, worlds => {
    (haven, manna) = (add_partner("Haven"), add_partner("Manna"))
    donate("5", 10)
    open_month(march)
    manna.ask(march, [line("5", 4)])
    _ = worlds.secretly(
      owner: haven.client,
      outsiders: [manna.client, anonymous()],
      () => haven.send_request(march, [line("5", 37), line("6", 2)]),
    )
    expect manna.client.get(haven.path(march, "request")).status() == 404
    expect manna.client.put(haven.path(march, "request"), lines_json([])).status() == 404
    manna.ask(march, [line("5", 6)])
  })
}

data Change { method: Text, pattern: Text, body: Text }

// A director's call to each route that changes something, in an order in which they all succeed.
fn every_change() -> List<Change> {
  (month, agency) = ("/months/:month", "/months/:month/agencies/:agency_id")
  one_pack = lines_json([line("5", 1)])
  listed: List<(Text, Text, Text)> = [
    ("POST", "/agencies", agency_json("Haven", "Delray")),
    ("PUT", "/agencies/:id", agency_json("Haven", "Osborn")),
    ("POST", "/accounts", `{"name":"vi","role":"volunteer"}`),
    ("POST", "/accounts/:id/token", `{}`),
    ("DELETE", "/accounts/:id/token", `{}`),
    ("POST", "/stock/entries", entry_json("5", 12)),
    ("POST", "/months", month_json(january)),
    ("DELETE", month, `{}`),
    ("POST", "/months", month_json(january)),
    ("PUT", "{agency}/request", lines_json([line("5", 5)])),
    ("POST", "{month}/allocate", `{}`),
    ("POST", "{month}/reopen", `{}`),
    ("POST", "{month}/allocate", `{}`),
    ("PUT", "{agency}/request", lines_json([line("5", 8)])),
    ("POST", "{month}/top-up", `{}`),
    ("POST", "{agency}/pickups", one_pack),
    ("POST", "{agency}/pickups/:pickup_id/void", `{}`),
    ("POST", "{agency}/losses", one_pack),
    ("POST", "{agency}/release", one_pack),
    ("POST", "{agency}/release", `{}`),
    ("POST", "{month}/close", `{}`),
  ]

  // So a route that's added later has to be listed.
  expect Set.of(listed.map(((method, pattern, _)) => (method, pattern)))
    == Set.of(scenarios.served_routes().filter(((method, _)) => method != "GET"))
  listed.map(((method, pattern, body)) => Change { method, pattern, body })
}

fn Change.send(self, client: TestClient, body: Str) -> Reply {
  var path = @pattern.replace(":month", january).replace("/accounts/:id", "/accounts/2")
  for name in [":id", ":agency_id", ":pickup_id"] { path = path.replace(name, "1") }
  client.call(@method, path, body)
}

// The body with an unknown field in each of its objects in turn, and bodies that aren't one object.
fn spoiled(body: Str) -> List<Text> {
  var bodies: List<Text> = ["{body}{body}", "[{body}]", "[]", "null", "2", `{oops`, " "]
  for at, byte in body.bytes {
    if byte != '{' { continue }
    comma = if body[at + 1] == '}' { "" } else { "," }
    bodies.push(body[..at + 1] + `"x":1` + comma + body[at + 1..])
  }

  bodies
}

fn all_rows() -> List<List<Text?>> {
  test_db.rows("""
    select query_to_xml(format('select t::text from %I t order by 1', tablename), false, false, '')
    from pg_tables where schemaname = current_schema() order by tablename
    """)
}

test "no call that changes something ignores part of its body" {
  with_server(() => {
    for change in every_change() {
      before = all_rows()
      for body in spoiled(change.body) {
        expect (change.pattern, body, change.send(director(), body).status())
          == (change.pattern, body, 400)
      }

      expect all_rows() == before
      expect change.send(director(), change.body).status() is 200 | 201 | 204
      expect all_rows() != before
    }
  })
}

test "however late a director's call is retried under its key, it changes nothing more" {
  with_server(() => {
    var sent = List<(Change, TestClient, Reply)>()
    for at, change in every_change() {
      keyed = with_key(director(), "call {at}")
      reply = change.send(keyed, change.body)
      expect reply.status() is 200 | 201 | 204

      // A token isn't stored, so a retry has to be given a new one.
      if change.method == "POST" and change.pattern == "/accounts/:id/token" { continue }

      sent.push((change, keyed, reply))
      before = all_rows()
      for (earlier, client, first) in sent {
        retried = earlier.send(client, earlier.body)
        expect (retried.status(), retried.body) == (first.status(), first.body)
      }

      expect all_rows() == before

      // A key is for one call, on whichever route.
      if at > 0 {
        expect change.send(sent[0].1, change.body).text_at("code") == "key_reused"
      }
    }
  })
}

// There's a route here for each kind of caller in access.stet.
test "a request is refused if its token ends before it runs, and otherwise isn't" {
  (role, method, path, body) = each(
    (Role.agency, "GET", "/me", `{}`),
    (Role.agency, "PUT", "/months/2027-12/agencies/1/request", lines_json([])),
    (Role.volunteer, "POST", "/stock/entries", entry_json("5", 1)),
    (Role.director, "POST", "/accounts", `{"name":"al","role":"director"}`),
  )
  (ending, is_own_token) = (each("DELETE", "POST"), each(true, false))
  with_december_open(() => {
    haven = add_partner("Haven")
    caller = add_account("caller", role, if role is :agency { haven.id } else { none })
    ended = (if is_own_token { caller } else { haven.client }).get("/me").int_at("id")
    reply = call_slowly(caller, method, path, body, () => {
      _ = director().call(ending, "/accounts/{ended}/token", "")
    })

    expect reply.status() == if is_own_token { 401 } else if method == "POST" { 201 } else { 200 }
  })
}

// No constraint keeps this rule, so it shows that changes take turns.
test "of two directors who dismiss each other at once, exactly one succeeds" {
  with_server(() => {
    deputies = ["di", "ed"].map(name => add_account(name, :director))

    // Their transactions only overlap if each finds a connection open.
    scenarios.set_peer("sql", :slow(20ms))
    _ = tasks.map_index(8, _ => enter_stock("5", 1))
    statuses = tasks.map_index(2, i => deputies[i].delete("/accounts/{3 - i}/token").status())
    expect statuses.sorted() == [204, 401]
  })
}

test "a caller who sends slowly doesn't hold up another's change" {
  with_december_open(() => {
    haven = add_partner("Haven")
    (path, body) = (haven.path("2027-12", "request"), lines_json([line("5", 1)]))
    reply = call_slowly(haven.client, "PUT", path, body, () => allocate("2027-12"))
    expect reply.text_at("code") == "wrong_status"
  })
}

// Leaves an agency with an award, pickups, a loss and an unmet need in a month of its own, and a
// request in an open month.
fn set_up_agency(name: Str) -> Customer {
  (partner, volunteer) = (add_partner(name, "near {name}"), add_account("volunteer", :volunteer))
  own_month = "2027-0{partner.id}"
  open_month(own_month)
  expect delete_month(own_month).status() == 204
  donate("5", 5)
  run_month(own_month, [(partner, [line("5", 20)])])
  expect act_on(own_month, "reopen").status() == 200
  allocate(own_month)
  expect pick_up(director(), partner, own_month, [line("5", 1)]).status() == 201
  expect void(director(), partner, own_month, partner.last_pickup(own_month)).status() == 200
  expect pick_up(director(), partner, own_month, [line("5", 2)]).status() == 201
  expect partner.lose(own_month, [line("5", 1)]).status() == 201
  donate("5", 2)
  expect top_up(own_month) == [(partner.id, "5", 2)]
  expect partner.give_back(own_month, [line("5", 1)]).status() == 200
  partner.change(own_month, [line("5", 15)])
  expect partner.release(own_month).status() == 200
  close(own_month)
  partner.ask("2027-12", [line("6", 3)])
  for leaf in ["request", "allocation", "pickups"] {
    expect partner.client.get(partner.path(own_month, leaf)).status() == 200
  }

  Customer {
    people: [partner.client],
    staff: [director(), add_account("deputy", :director), volunteer],
    staff_only: [
      "/accounts/*",
      "/agencies/*",
      "/stock/*",
      "/shopping-list",
      "POST /months",
      "DELETE /months/:month",
      "/months/:month/allocate",
      "/months/:month/top-up",
      "/months/:month/reopen",
      "/months/:month/close",
      "/months/:month/requests",
      "/months/:month/awards",
      "/months/:month/reservations",
      "/months/:month/unmet-need",
      "POST /months/:month/agencies/:agency_id/pickups",
      "/months/:month/agencies/:agency_id/pickups/:pickup_id/void",
      "/months/:month/agencies/:agency_id/losses",
      "/months/:month/agencies/:agency_id/release",
    ],
    refused: [
      (
        volunteer,
        "POST PUT DELETE /* except /stock/entries /months/:month/agencies/:agency_id/pickups"
          + " /months/:month/agencies/:agency_id/pickups/:pickup_id/void",
      ),
      (volunteer, "GET /accounts"),
      (volunteer, "GET /shopping-list"),
      (volunteer, "GET /months/:month/unmet-need"),
    ],
  }
}

// This finds each route by itself, including any that's added later.
test "each route keeps agencies apart, and each role to its own work" {
  set_time_limit(5m)
  access_test.run(with_december_open, set_up_agency, [
    // Every agency has the same months.
    :shared_reply("GET /months"),
    :shared_input("/months/*", "month"),
  ])
}

// A request that the database's rules have to stop gets 500, so its route is missing a refusal.
test "no generated request breaks a rule or gets 500" (seed: request_search.Seed) {
  set_time_limit(5m)
  request_search.run(with_december_open, seed, set_up_agency, requests: 200)
}
