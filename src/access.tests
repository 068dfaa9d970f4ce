// main.tests tries every route in every role.
import keys
import tasks
import server/scenarios { anonymous }
import server/two_worlds
import ./helpers {
  add_account, add_partner, allocate, call_slowly, close, director, donate, enter_stock, entry_json,
  january, line, lines_json, march, open_month, pick_up, run_month, server_keys, usual_month,
  with_december_open, with_server,
}

with scenarios
with Keys, keys.KeyChecks = server_keys()

// ## Keeping agencies apart

test "an agency sees none of another's allocation or pickups" {
  with_server(() => {
    (haven, manna) = (add_partner("Haven"), add_partner("Manna"))
    donate("5", 5)
    run_month(march, [(haven, [line("5", 10)])])
    expect pick_up(director(), haven, march, [line("5", 1)]).status() == 201
    expect pick_up(director(), manna, march, [line("5", 1)]).text_at("code") == "not_reserved"

    expect manna.allocation(march).body
      == `{"awards":[],"reservations":[],"unmet":[],"released":false}`
    expect manna.pickups(march).int_at("items.size") == 0
    expect manna.client.get(manna.path(march, "request")).int_at("lines.size") == 0
    for leaf in ["allocation", "pickups"] {
      expect manna.client.get(haven.path(march, leaf)).status() == 404
    }
  })
}

// Once a month is allocated, each share depends on what the others asked for.
test "while a month is open, no reply to an agency depends on another's request" {
  set_time_limit(5m)
  two_worlds.run(with_server, worlds => {
    (haven, manna) = (add_partner("Haven"), add_partner("Manna"))
    donate("5", 10)
    open_month(march)
    manna.ask(march, [line("5", 4)])
    _ = worlds.secretly(
      owner: haven.client,
      outsiders: [manna.client, anonymous()],
      () => haven.send_request(march, [line("5", 37), line("6", 2)]),
    )
    expect manna.client.get(haven.path(march, "request")).status() == 404
    expect manna.client.put(haven.path(march, "request"), lines_json([])).status() == 404
    manna.ask(march, [line("5", 6)])
  })
}

// ## The order of refusals

test "a pickup, a loss and a release look at the role, then the lines, and then the month" {
  (leaf, from_volunteer) = each(("pickups", 400), ("losses", 403), ("release", 403))
  with_server(() => {
    ((haven, _, _), vi) = (usual_month(), add_account("vi", :volunteer))
    close(january)
    path = haven.path(january, leaf)
    callers = [haven.client, vi, director()]
    expect callers.map(caller => caller.post(path, lines_json([])).status())
      == [403, from_volunteer, 400]

    repeated = director().post(path, lines_json([line("5", 1), line("5", 1)]))
    expect repeated.status() == 400 and repeated.text_at("code") == "repeated_size"
    too_many = director().post(path, lines_json([line("5", 99)]))
    expect too_many.status() == 409 and too_many.text_at("code") == "wrong_status"

    // A body that can't be read is refused before any of those.
    expect callers.all(caller => caller.post(path, lines_json([line("5", 0)])).status() == 400)
  })
}

// ## Tokens that end

// There's a route here for each kind of caller in access.stet.
test "a request is refused if its token ends before it runs, and otherwise isn't" {
  (role, method, path, body) = each(
    (Role.agency, "GET", "/me", `{}`),
    (Role.agency, "PUT", "/months/2027-12/agencies/1/request", lines_json([])),
    (Role.volunteer, "POST", "/stock/entries", entry_json("5", 1)),
    (Role.director, "POST", "/accounts", `{"name":"al","role":"director"}`),
  )
  (ending, is_own_token) = (each("DELETE", "POST"), each(true, false))
  with_december_open(() => {
    haven = add_partner("Haven")
    caller = add_account("caller", role, if role is :agency { haven.id } else { none })
    ended = (if is_own_token { caller } else { haven.client }).get("/me").int_at("id")
    reply = call_slowly(caller, method, path, body, () => {
      _ = director().call(ending, "/accounts/{ended}/token", "")
    })

    expect reply.status() == if is_own_token { 401 } else if method == "POST" { 201 } else { 200 }
  })
}

// ## Changes take turns

// No constraint keeps this rule, so it shows that changes take turns.
test "of two directors who dismiss each other at once, exactly one succeeds" {
  with_server(() => {
    deputies = ["di", "ed"].map(name => add_account(name, :director))

    // Their transactions only overlap if each finds a connection open.
    scenarios.set_peer("sql", :slow(20ms))
    _ = tasks.map_index(8, _ => enter_stock("5", 1))
    statuses = tasks.map_index(2, i => deputies[i].delete("/accounts/{3 - i}/token").status())
    expect statuses.sorted() == [204, 401]
  })
}

test "a caller who sends slowly doesn't hold up another's change" {
  with_december_open(() => {
    haven = add_partner("Haven")
    (path, body) = (haven.path("2027-12", "request"), lines_json([line("5", 1)]))
    reply = call_slowly(haven.client, "PUT", path, body, () => allocate("2027-12"))
    expect reply.text_at("code") == "wrong_status"
  })
}
