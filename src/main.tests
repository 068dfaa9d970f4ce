// The rules that cover every route. Each subject's own tests are in the file that's named for it.
import server/access_test { Customer }
import server/request_search
import server/scenarios { Reply, TestClient }
import server/test_db
import ./helpers {
  act_on, add_account, add_partner, agency_json, allocate, close, delete_month, director, donate,
  entry_json, january, line, lines_json, month_json, open_month, pick_up, run_month, server_keys,
  top_up, usual_month, void, with_december_open, with_key, with_server,
}

with scenarios
with Keys, keys.KeyChecks = server_keys()

// ## Bodies and retries

data Change { method: Text, pattern: Text, body: Text }

// A director's call to each route that changes something, in an order in which they all succeed.
fn every_change() -> List<Change> {
  (month, agency) = ("/months/:month", "/months/:month/agencies/:agency_id")
  one_pack = lines_json([line("5", 1)])
  listed: List<(Text, Text, Text)> = [
    ("POST", "/agencies", agency_json("Haven", "Delray")),
    ("PUT", "/agencies/:id", agency_json("Haven", "Osborn")),
    ("POST", "/accounts", `{"name":"vi","role":"volunteer"}`),
    ("POST", "/accounts/:id/token", `{}`),
    ("DELETE", "/accounts/:id/token", `{}`),
    ("POST", "/stock/entries", entry_json("5", 12)),
    ("POST", "/months", month_json(january)),
    ("DELETE", month, `{}`),
    ("POST", "/months", month_json(january)),
    ("PUT", "{agency}/request", lines_json([line("5", 5)])),
    ("POST", "{month}/allocate", `{}`),
    ("POST", "{month}/reopen", `{}`),
    ("POST", "{month}/allocate", `{}`),
    ("PUT", "{agency}/request", lines_json([line("5", 8)])),
    ("POST", "{month}/top-up", `{}`),
    ("POST", "{agency}/pickups", one_pack),
    ("POST", "{agency}/pickups/:pickup_id/void", `{}`),
    ("POST", "{agency}/losses", one_pack),
    ("POST", "{agency}/release", one_pack),
    ("POST", "{agency}/release", `{}`),
    ("POST", "{month}/close", `{}`),
  ]

  // So a route that's added later has to be listed.
  expect Set.of(listed.map(((method, pattern, _)) => (method, pattern)))
    == Set.of(scenarios.served_routes().filter(((method, _)) => method != "GET"))
  listed.map(((method, pattern, body)) => Change { method, pattern, body })
}

fn Change.send(self, client: TestClient, body: Str) -> Reply {
  var path = @pattern.replace(":month", january).replace("/accounts/:id", "/accounts/2")
  for name in [":id", ":agency_id", ":pickup_id"] { path = path.replace(name, "1") }
  client.call(@method, path, body)
}

// The body with an unknown field in each of its objects in turn, and bodies that aren't one object.
fn spoiled(body: Str) -> List<Text> {
  var bodies: List<Text> = ["{body}{body}", "[{body}]", "[]", "null", "2", `{oops`, " "]
  for at, byte in body.bytes {
    if byte != '{' { continue }
    comma = if body[at + 1] == '}' { "" } else { "," }
    bodies.push(body[..at + 1] + `"x":1` + comma + body[at + 1..])
  }

  bodies
}

fn all_rows() -> List<List<Text?>> {
  test_db.rows("""
    select query_to_xml(format('select t::text from %I t order by 1', tablename), false, false, '')
    from pg_tables where schemaname = current_schema() order by tablename
    """)
}

test "no call that changes something ignores part of its body" {
  with_server(() => {
    for change in every_change() {
      before = all_rows()
      for body in spoiled(change.body) {
        expect (change.pattern, body, change.send(director(), body).status())
          == (change.pattern, body, 400)
      }

      expect all_rows() == before
      expect change.send(director(), change.body).status() is 200 | 201 | 204
      expect all_rows() != before
    }
  })
}

test "a void, a closing or a top-up that's sent fields is refused" {
  with_server(() => {
    (haven, _, _) = usual_month()
    expect pick_up(director(), haven, january, [line("5", 5)]).status() == 201
    voiding = haven.path(january, "pickups/{haven.last_pickup(january)}/void")

    expect director().post(voiding, `{"packs": 2}`).status() == 400
    expect director().post("/months/{january}/close", `{"dry_run": true}`).status() == 400
    expect director().post("/months/{january}/top-up", `{oops`).status() == 400
    expect director().get("/months").text_at("items.0.status") == "allocated"
    expect haven.allocation(january).int_at("reservations.0.collected") == 5

    expect director().post(voiding, `{}`).int_at("reservations.0.collected") == 0
  })
}

test "however late a director's call is retried under its key, it changes nothing more" {
  with_server(() => {
    var sent = List<(Change, TestClient, Reply)>()
    for at, change in every_change() {
      keyed = with_key(director(), "call {at}")
      reply = change.send(keyed, change.body)
      expect reply.status() is 200 | 201 | 204

      // A token isn't stored, so a retry has to be given a new one.
      if change.method == "POST" and change.pattern == "/accounts/:id/token" { continue }

      sent.push((change, keyed, reply))
      before = all_rows()
      for (earlier, client, first) in sent {
        retried = earlier.send(client, earlier.body)
        expect (retried.status(), retried.body) == (first.status(), first.body)
      }

      expect all_rows() == before

      // A key is for one call, on whichever route.
      if at > 0 {
        expect change.send(sent[0].1, change.body).text_at("code") == "key_reused"
      }
    }
  })
}

// ## Roles, and generated requests

// Leaves an agency with an award, pickups, a loss and an unmet need in a month of its own, and a
// request in an open month.
fn set_up_agency(name: Str) -> Customer {
  (partner, volunteer) = (add_partner(name, "near {name}"), add_account("volunteer", :volunteer))
  own_month = "2027-0{partner.id}"
  open_month(own_month)
  expect delete_month(own_month).status() == 204
  donate("5", 5)
  run_month(own_month, [(partner, [line("5", 20)])])
  expect act_on(own_month, "reopen").status() == 200
  allocate(own_month)
  expect pick_up(director(), partner, own_month, [line("5", 1)]).status() == 201
  expect void(director(), partner, own_month, partner.last_pickup(own_month)).status() == 200
  expect pick_up(director(), partner, own_month, [line("5", 2)]).status() == 201
  expect partner.lose(own_month, [line("5", 1)]).status() == 201
  donate("5", 2)
  expect top_up(own_month) == [(partner.id, "5", 2)]
  expect partner.give_back(own_month, [line("5", 1)]).status() == 200
  partner.change(own_month, [line("5", 15)])
  expect partner.release(own_month).status() == 200
  close(own_month)
  partner.ask("2027-12", [line("6", 3)])
  for leaf in ["request", "allocation", "pickups"] {
    expect partner.client.get(partner.path(own_month, leaf)).status() == 200
  }

  Customer {
    people: [partner.client],
    staff: [director(), add_account("deputy", :director), volunteer],
    staff_only: [
      "/accounts/*",
      "/agencies/*",
      "/stock/*",
      "/shopping-list",
      "POST /months",
      "DELETE /months/:month",
      "/months/:month/allocate",
      "/months/:month/top-up",
      "/months/:month/reopen",
      "/months/:month/close",
      "/months/:month/requests",
      "/months/:month/awards",
      "/months/:month/reservations",
      "/months/:month/unmet-need",
      "POST /months/:month/agencies/:agency_id/pickups",
      "/months/:month/agencies/:agency_id/pickups/:pickup_id/void",
      "/months/:month/agencies/:agency_id/losses",
      "/months/:month/agencies/:agency_id/release",
    ],
    refused: [
      (
        volunteer,
        "POST PUT DELETE /* except /stock/entries /months/:month/agencies/:agency_id/pickups"
          + " /months/:month/agencies/:agency_id/pickups/:pickup_id/void",
      ),
      (volunteer, "GET /accounts"),
      (volunteer, "GET /shopping-list"),
      (volunteer, "GET /months/:month/unmet-need"),
    ],
  }
}

// This finds each route by itself, including any that's added later.
test "each route keeps agencies apart, and each role to its own work" {
  set_time_limit(5m)
  access_test.run(with_december_open, set_up_agency, [
    // Every agency has the same months.
    :shared_reply("GET /months"),
    :shared_input("/months/*", "month"),
  ])
}

// A request that the database's rules have to stop gets 500, so its route is missing a refusal.
test "no generated request breaks a rule or gets 500" (seed: request_search.Seed) {
  set_time_limit(5m)
  request_search.run(with_december_open, seed, set_up_agency, requests: 200)
}
