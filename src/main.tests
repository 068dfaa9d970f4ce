import random { Rng }
import sql
import tasks
import server/access_test { Customer }
import server/request_search
import server/scenarios { Reply, TestClient, anonymous }
import server/test_db
import server/two_worlds
import ./helpers {
  Partner, SentLine, act_on, add_account, add_partner, agency_json, allocate, april, call_slowly,
  close, delete_month, director, donate, enter_stock, entry_json, for_size, in_stock, is_refused,
  january, line, lines_json, march, month_json, open_month, partner_with_packs_waiting, pick_up,
  requests_and_needs, run_month, server_keys, top_up, usual_month, void, with_december_open,
  with_key, with_server,
}
import ./ledger { Ledger }

with scenarios
with Keys, keys.KeyChecks = server_keys()

// ## Calls that take no fields

test "a void, a closing or a top-up that's sent fields is refused" {
  with_server(() => {
    (haven, _, _) = usual_month()
    expect pick_up(director(), haven, january, [line("5", 5)]).status() == 201
    voiding = haven.path(january, "pickups/{haven.last_pickup(january)}/void")

    expect director().post(voiding, `{"packs": 2}`).status() == 400
    expect director().post("/months/{january}/close", `{"dry_run": true}`).status() == 400
    expect director().post("/months/{january}/top-up", `{oops`).status() == 400
    expect director().get("/months").text_at("items.0.status") == "allocated"
    expect haven.allocation(january).int_at("reservations.0.collected") == 5

    expect director().post(voiding, `{}`).int_at("reservations.0.collected") == 0
  })
}

// ## The server against a plain ledger

// Neighbors, so that substitutes compete for them.
const drawn_sizes = [5, 6, 7]

fn enter_drawn_stock(edit model: Ledger, edit rng: Rng, most: Int = 14) {
  for size in drawn_sizes {
    packs = if rng.below(3) == 0 { -1 - rng.below(3) } else { 1 + rng.below(most) }
    is_saved = model.enter_stock(size, packs)
    expect enter_stock("{size}", packs).status() == if is_saved { 201 } else { 409 }
  }
}

fn Partner.draw_lines(self, edit rng: Rng) -> List<ledger.Line> {
  var lines = List<ledger.Line>()
  for size in drawn_sizes {
    if rng.below(4) == 0 { continue }
    lines.push(ledger.Line {
      agency: @id,
      size,
      packs: rng.below(9),
      substitute: ["neither", "larger", "smaller", "either"][rng.below(4)],
      withdraws: [some(true), some(false), none, none][rng.below(4)],
    })
  }

  lines
}

fn as_sent(drawn: [ledger.Line]) -> List<SentLine> {
  drawn.map(each => line("{each.size}", each.packs, each.substitute, each.withdraws))
}

fn Partner.send_drawn_request(self, month: Str, edit rng: Rng) -> List<ledger.Line> {
  lines = @draw_lines(edit rng)
  @ask(month, as_sent(lines))
  lines
}

// `asked` has every agency's lines. Some are sent again as they were, or few changes would be
// saved.
fn Partner.send_drawn_change(
  self,
  month: Str,
  edit asked: List<ledger.Line>,
  edit model: Ledger,
  edit rng: Rng,
) {
  redrawn = [drawn_sizes[rng.below(3)], drawn_sizes[rng.below(3)]]
  lines = @draw_lines(edit rng).filter(line => redrawn.has(line.size))
    + asked.filter(line => line.agency == @id and not redrawn.has(line.size))
  is_saved = model.change_request(@id, lines)
  expect @send_change(month, as_sent(lines)).status() == if is_saved { 200 } else { 409 }
  if is_saved { asked = asked.filter(line => line.agency != @id) + lines }
}

fn expect_award_for_each(asked: [ledger.Line], model: Ledger, month: Str, partners: [Partner]) {
  for partner in partners {
    lines = asked.filter(line => line.agency == partner.id).sorted_by(line => line.size)
    saved = lines.map(line => ledger.Line { ..line, withdraws: line.withdraws else false })
    expect partner.client.get(partner.path(month, "request")).body == lines_json(as_sent(saved))
    got = partner.allocation(month)
    expect got.int_at("awards.size") == lines.size
    for line in lines {
      expect for_size(got, "awards", "{line.size}", "requested") == line.packs
      expect for_size(got, "awards", "{line.size}", "past_shortfall") == model.shortfall(partner.id)
    }
  }
}

fn Partner.void_drawn_pickup(self, month: Str, edit model: Ledger, edit rng: Rng) {
  listed = @pickups(month)
  count = listed.int_at("items.size")
  if count == 0 { return }
  at = rng.below(count)
  is_saved = model.void(@id, at)
  expect void(director(), self, month, listed.int_at("items.{at}.id")).status()
    == if is_saved { 200 } else { 409 }
}

fn Partner.lose_drawn_packs(self, month: Str, edit model: Ledger, edit rng: Rng) {
  (size, packs) = (drawn_sizes[rng.below(3)], 1 + rng.below(4))
  is_saved = model.lose(@id, size, packs)
  expect @lose(month, [line("{size}", packs)]).status() == if is_saved { 201 } else { 409 }
}

fn Partner.release_too(self, month: Str, edit model: Ledger) {
  model.release(@id)
  expect @release(month).status() == 200
}

fn Partner.give_back_drawn_packs(self, month: Str, edit model: Ledger, edit rng: Rng) {
  var shuffled: List<Int> = copy drawn_sizes[..]
  rng.shuffle(edit shuffled)
  lines = shuffled[..1 + rng.below(2)].map(size => (size, 1 + rng.below(3)))
  is_saved = model.give_back(@id, lines)
  sent = lines.map(((size, packs)) => line("{size}", packs))
  expect @give_back(month, sent).status() == if is_saved { 200 } else { 409 }
  expect @is_released(month) == model.is_released(@id)
}

fn top_up_drawn_stock(month: Str, edit model: Ledger, edit rng: Rng) {
  enter_drawn_stock(edit model, edit rng, most: 4)
  added = model.top_up().map(((agency, size), packs) => (agency, "{size}", packs))
  expect top_up(month) == added.sorted()
}

fn expect_same_as(model: Ledger, month: Str, partners: [Partner]) {
  allocations = partners.map(partner => partner.allocation(month))
  report = director().get("/months/{month}/unmet-need")
  (shelves, shopping) = (director().get("/stock"), director().get("/shopping-list"))
  for size in drawn_sizes {
    name = "{size}"
    for at, partner in partners {
      expect for_size(allocations[at], "reservations", name, "waiting")
        == model.waiting(partner.id, size)
      expect for_size(allocations[at], "unmet", name, "packs") == model.lacks(partner.id, size)
      expect for_size(allocations[at], "awards", name, "lost") == model.lost_by(partner.id, size)
      for (field, steps_up) in [("exact", 0), ("larger", 1), ("smaller", -1)] {
        expect for_size(allocations[at], "awards", name, field)
          == model.awarded_for(partner.id, size, size + steps_up)
      }
    }

    waiting = partners.sum(partner => model.waiting(partner.id, size))
    expect for_size(shelves, "sizes", name, "available") == model.available(size)
    expect for_size(shelves, "sizes", name, "on_hand") == model.available(size) + waiting

    unmet = partners.sum(partner => model.lacks(partner.id, size))
    expect for_size(report, "sizes", name, "packs") == unmet
    expect for_size(shopping, "items", name, "to_buy") == max(unmet - model.available(size), 0)
  }
}

test "over several months, the server agrees with a plain ledger" (seed: u64) {
  set_time_limit(5m)
  with_server(() => {
    var rng = random.new(seed), model = Ledger()
    partners = ["Haven", "Manna", "Oasis"].map(name => add_partner(name))
    schedule = [march, april, "2027-12", "2028-01"]

    // Every month's requests are in first, so that an allocation has others to confuse its own
    // with.
    var asked = List<List<ledger.Line>>()
    for month in schedule {
      open_month(month)
      asked.push(partners.flat_map(partner => partner.send_drawn_request(month, edit rng)))
    }

    for at, month in schedule {
      if rng.below(3) == 0 {
        allocate(month)
        model.allocate(asked[at])
        for partner in partners { partner.lose_drawn_packs(month, edit model, edit rng) }
        partners[rng.below(3)].give_back_drawn_packs(month, edit model, edit rng)
        partners[rng.below(3)].release_too(month, edit model)
        partners[rng.below(3)].send_drawn_change(month, edit asked[at], edit model, edit rng)
        top_up_drawn_stock(month, edit model, edit rng)
        expect act_on(month, "reopen").status() == 200
        model.reopen()
      }

      enter_drawn_stock(edit model, edit rng)
      allocate(month)
      model.allocate(asked[at])
      if rng.below(3) == 0 { enter_drawn_stock(edit model, edit rng) }
      for _ in 0..10 {
        (partner, size, packs) =
          (partners[rng.below(3)], drawn_sizes[rng.below(3)], 1 + rng.below(4))
        is_saved = model.pick_up(partner.id, size, packs)
        expect pick_up(director(), partner, month, [line("{size}", packs)]).status()
          == if is_saved { 201 } else { 409 }
        if rng.below(3) == 0 { partner.void_drawn_pickup(month, edit model, edit rng) }
        if rng.below(2) == 0 { partner.lose_drawn_packs(month, edit model, edit rng) }
        if rng.below(3) == 0 { partner.give_back_drawn_packs(month, edit model, edit rng) }
        if rng.below(10) == 0 { partner.release_too(month, edit model) }
        if rng.below(2) == 0 {
          partner.send_drawn_change(month, edit asked[at], edit model, edit rng)
        }

        if rng.below(5) == 0 { top_up_drawn_stock(month, edit model, edit rng) }
      }

      expect_award_for_each(asked[at], model, month, partners)
      expect_same_as(model, month, partners)
      close(month)
      model.close()
      expect_same_as(model, month, partners)
    }
  })
}

// ## Rules that cover every route

test "an agency sees none of another's allocation or pickups" {
  with_server(() => {
    (haven, manna) = (add_partner("Haven"), add_partner("Manna"))
    donate("5", 5)
    run_month(march, [(haven, [line("5", 10)])])
    expect pick_up(director(), haven, march, [line("5", 1)]).status() == 201
    expect pick_up(director(), manna, march, [line("5", 1)]).text_at("code") == "not_reserved"

    expect manna.allocation(march).body
      == `{"awards":[],"reservations":[],"unmet":[],"released":false}`
    expect manna.pickups(march).int_at("items.size") == 0
    expect manna.client.get(manna.path(march, "request")).int_at("lines.size") == 0
    for leaf in ["allocation", "pickups"] {
      expect manna.client.get(haven.path(march, leaf)).status() == 404
    }
  })
}

// Once a month is allocated, each share depends on what the others asked for.
test "while a month is open, no reply to an agency depends on another's request" {
  set_time_limit(5m)
  two_worlds.run(with_server, worlds => {
    (haven, manna) = (add_partner("Haven"), add_partner("Manna"))
    donate("5", 10)
    open_month(march)
    manna.ask(march, [line("5", 4)])
    _ = worlds.secretly(
      owner: haven.client,
      outsiders: [manna.client, anonymous()],
      () => haven.send_request(march, [line("5", 37), line("6", 2)]),
    )
    expect manna.client.get(haven.path(march, "request")).status() == 404
    expect manna.client.put(haven.path(march, "request"), lines_json([])).status() == 404
    manna.ask(march, [line("5", 6)])
  })
}

data Change { method: Text, pattern: Text, body: Text }

// A director's call to each route that changes something, in an order in which they all succeed.
fn every_change() -> List<Change> {
  (month, agency) = ("/months/:month", "/months/:month/agencies/:agency_id")
  one_pack = lines_json([line("5", 1)])
  listed: List<(Text, Text, Text)> = [
    ("POST", "/agencies", agency_json("Haven", "Delray")),
    ("PUT", "/agencies/:id", agency_json("Haven", "Osborn")),
    ("POST", "/accounts", `{"name":"vi","role":"volunteer"}`),
    ("POST", "/accounts/:id/token", `{}`),
    ("DELETE", "/accounts/:id/token", `{}`),
    ("POST", "/stock/entries", entry_json("5", 12)),
    ("POST", "/months", month_json(january)),
    ("DELETE", month, `{}`),
    ("POST", "/months", month_json(january)),
    ("PUT", "{agency}/request", lines_json([line("5", 5)])),
    ("POST", "{month}/allocate", `{}`),
    ("POST", "{month}/reopen", `{}`),
    ("POST", "{month}/allocate", `{}`),
    ("PUT", "{agency}/request", lines_json([line("5", 8)])),
    ("POST", "{month}/top-up", `{}`),
    ("POST", "{agency}/pickups", one_pack),
    ("POST", "{agency}/pickups/:pickup_id/void", `{}`),
    ("POST", "{agency}/losses", one_pack),
    ("POST", "{agency}/release", one_pack),
    ("POST", "{agency}/release", `{}`),
    ("POST", "{month}/close", `{}`),
  ]

  // So a route that's added later has to be listed.
  expect Set.of(listed.map(((method, pattern, _)) => (method, pattern)))
    == Set.of(scenarios.served_routes().filter(((method, _)) => method != "GET"))
  listed.map(((method, pattern, body)) => Change { method, pattern, body })
}

fn Change.send(self, client: TestClient, body: Str) -> Reply {
  var path = @pattern.replace(":month", january).replace("/accounts/:id", "/accounts/2")
  for name in [":id", ":agency_id", ":pickup_id"] { path = path.replace(name, "1") }
  client.call(@method, path, body)
}

// The body with an unknown field in each of its objects in turn, and bodies that aren't one object.
fn spoiled(body: Str) -> List<Text> {
  var bodies: List<Text> = ["{body}{body}", "[{body}]", "[]", "null", "2", `{oops`, " "]
  for at, byte in body.bytes {
    if byte != '{' { continue }
    comma = if body[at + 1] == '}' { "" } else { "," }
    bodies.push(body[..at + 1] + `"x":1` + comma + body[at + 1..])
  }

  bodies
}

fn all_rows() -> List<List<Text?>> {
  test_db.rows("""
    select query_to_xml(format('select t::text from %I t order by 1', tablename), false, false, '')
    from pg_tables where schemaname = current_schema() order by tablename
    """)
}

test "no call that changes something ignores part of its body" {
  with_server(() => {
    for change in every_change() {
      before = all_rows()
      for body in spoiled(change.body) {
        expect (change.pattern, body, change.send(director(), body).status())
          == (change.pattern, body, 400)
      }

      expect all_rows() == before
      expect change.send(director(), change.body).status() is 200 | 201 | 204
      expect all_rows() != before
    }
  })
}

test "however late a director's call is retried under its key, it changes nothing more" {
  with_server(() => {
    var sent = List<(Change, TestClient, Reply)>()
    for at, change in every_change() {
      keyed = with_key(director(), "call {at}")
      reply = change.send(keyed, change.body)
      expect reply.status() is 200 | 201 | 204

      // A token isn't stored, so a retry has to be given a new one.
      if change.method == "POST" and change.pattern == "/accounts/:id/token" { continue }

      sent.push((change, keyed, reply))
      before = all_rows()
      for (earlier, client, first) in sent {
        retried = earlier.send(client, earlier.body)
        expect (retried.status(), retried.body) == (first.status(), first.body)
      }

      expect all_rows() == before

      // A key is for one call, on whichever route.
      if at > 0 {
        expect change.send(sent[0].1, change.body).text_at("code") == "key_reused"
      }
    }
  })
}

// There's a route here for each kind of caller in access.stet.
test "a request is refused if its token ends before it runs, and otherwise isn't" {
  (role, method, path, body) = each(
    (Role.agency, "GET", "/me", `{}`),
    (Role.agency, "PUT", "/months/2027-12/agencies/1/request", lines_json([])),
    (Role.volunteer, "POST", "/stock/entries", entry_json("5", 1)),
    (Role.director, "POST", "/accounts", `{"name":"al","role":"director"}`),
  )
  (ending, is_own_token) = (each("DELETE", "POST"), each(true, false))
  with_december_open(() => {
    haven = add_partner("Haven")
    caller = add_account("caller", role, if role is :agency { haven.id } else { none })
    ended = (if is_own_token { caller } else { haven.client }).get("/me").int_at("id")
    reply = call_slowly(caller, method, path, body, () => {
      _ = director().call(ending, "/accounts/{ended}/token", "")
    })

    expect reply.status() == if is_own_token { 401 } else if method == "POST" { 201 } else { 200 }
  })
}

// No constraint keeps this rule, so it shows that changes take turns.
test "of two directors who dismiss each other at once, exactly one succeeds" {
  with_server(() => {
    deputies = ["di", "ed"].map(name => add_account(name, :director))

    // Their transactions only overlap if each finds a connection open.
    scenarios.set_peer("sql", :slow(20ms))
    _ = tasks.map_index(8, _ => enter_stock("5", 1))
    statuses = tasks.map_index(2, i => deputies[i].delete("/accounts/{3 - i}/token").status())
    expect statuses.sorted() == [204, 401]
  })
}

test "a caller who sends slowly doesn't hold up another's change" {
  with_december_open(() => {
    haven = add_partner("Haven")
    (path, body) = (haven.path("2027-12", "request"), lines_json([line("5", 1)]))
    reply = call_slowly(haven.client, "PUT", path, body, () => allocate("2027-12"))
    expect reply.text_at("code") == "wrong_status"
  })
}

test "the database itself refuses to promise or hand over too much" {
  with_server(() => {
    _ = partner_with_packs_waiting()
    expect is_refused("update award set larger = 1", "award_within_request")
    expect is_refused("update award set larger = 2, lost_exact = 1", "award_within_request")
    expect is_refused("update award set lost_larger = 1", "lost_within_award")
    expect is_refused("update request_line set packs = 1", "award_has_request")
    expect is_refused("update reservation set allocated = 11", "reservations_match_awards")
    expect is_refused(
      """
        with moved as (update award set exact = 3, larger = 1 where size = 'size_4')
        update reservation set allocated = case size when 'size_5' then 11 else 3 end
        """,
      "waiting_packs_are_on_hand",
    )
    expect is_refused("update stock set on_hand = 9", "on_hand_adds_up")
    expect is_refused(
      """
        with taken as (update stock set on_hand = 9 where size = 'size_5')
        insert into stock_entry (size, packs, note, recorded_by) values ('size_5', -1, '', 1)
        """,
      "waiting_packs_are_on_hand",
    )
    expect is_refused(
      "update reservation set collected = allocated, returned = 1",
      "packs_leave_once",
    )
    expect is_refused("update reservation set returned = allocated, lost = 1", "packs_leave_once")
  })
}

test "the database refuses a reservation that isn't what the agency was awarded" {
  with_server(() => {
    (_, _) = (partner_with_packs_waiting(), add_partner("Manna"))
    rule = "reservations_match_awards"
    expect is_refused("update reservation set allocated = 5 where size = 'size_4'", rule)
    expect is_refused("update reservation set allocated = 3 where size = 'size_4'", rule)
    expect is_refused("update reservation set agency_id = 2", rule)
    expect is_refused("insert into reservation values ('2027-03', 2, 'size_4', 1)", rule)
    expect is_refused("update award set exact = 0, larger = exact where size = 'size_4'", rule)
    expect is_refused("delete from reservation", rule)
    expect is_refused("delete from award", rule)
  })
}

test "the database refuses totals that differ from the stock entries and the pickups" {
  with_server(() => {
    expect pick_up(director(), partner_with_packs_waiting(), march, [line("4", 3)]).status() == 201
    expect is_refused("update stock set on_hand = on_hand + 1", "on_hand_adds_up")
    expect is_refused("update stock set on_hand = 16 where size = 'size_4'", "on_hand_adds_up")
    expect is_refused(
      "insert into stock_entry (size, packs, note, recorded_by) values ('size_1', 1, '', 1)",
      "on_hand_adds_up",
    )

    rule = "collected_adds_up"
    expect is_refused("update reservation set collected = 0", rule)
    expect is_refused("update reservation set collected = 4", rule)
    expect is_refused(
      """
        with taken as (update stock set on_hand = on_hand - 1 where size = 'size_4')
        insert into pickup (month, agency_id, size, packs, recorded_by)
        values ('2027-03', 1, 'size_4', 1, 1)
        """,
      rule,
    )
  })
}

test "the database refuses a void pickup whose packs aren't both on hand and waiting" {
  with_server(() => {
    expect pick_up(director(), partner_with_packs_waiting(), march, [line("4", 3)]).status() == 201
    expect is_refused(
      "with undone as (update reservation set collected = 0) update pickup set voided_by = 1",
      "on_hand_adds_up",
    )
    expect is_refused(
      """
        with undone as (update stock set on_hand = 20 where size = 'size_4')
        update pickup set voided_by = 1
        """,
      "collected_adds_up",
    )
  })
}

test "the database refuses to leave packs waiting in a month that's closed or reopened" {
  with_server(() => {
    _ = partner_with_packs_waiting()
    rule = "packs_wait_only_in_allocated_month"
    expect is_refused("update cycle set status = 'closed'", rule)
    expect is_refused("update cycle set status = 'open'", rule)
    close(march)
    expect is_refused("update reservation set returned = returned - 1", rule)
  })
}

test "the database refuses to change a request in a closed month" {
  with_server(() => {
    run_month(march, [(add_partner("Haven"), [line("5", 10)])])
    close(march)
    expect is_refused(
      "insert into request_line values ('2027-03', 1, 'size_1', 1, 'neither')",
      "closed_month_gains_no_line",
    )
    expect is_refused(
      "update request_line set substitute = 'either'",
      "closed_month_changes_no_line",
    )
    expect is_refused(
      "with gone as (delete from award) delete from request_line",
      "closed_month_loses_no_line",
    )
  })
}

const mark_april_allocated: Sql = "update cycle set status = 'allocated' where month = '2027-04'"

test "the database refuses an allocation that gets last month's need wrong" {
  with_server(() => {
    (haven, manna) = (add_partner("Haven"), add_partner("Manna"))
    run_month(march, [(haven, [line("5", 10)]), (manna, [line("6", 3)])])
    close(march)
    run_month(april, [(haven, [line("5", 4)])])

    for wrong in [0, 11] {
      expect is_refused(
        "with slip as (update award set past_shortfall = {wrong}) {mark_april_allocated}",
        "shortfall_is_unmet_need",
      )
    }

    for wrong in [4, 14] {
      expect is_refused(
        """
          with slip as (
            update unmet_need set packs = {wrong} where month = '2027-04' and size = 'size_5')
          {mark_april_allocated}
          """,
        "held_and_unmet_add_up",
      )
    }

    expect is_refused(
      """
        with slip as (delete from unmet_need where month = '2027-04' and size = 'size_6')
        {mark_april_allocated}
        """,
      "held_and_unmet_add_up",
    )
  })
}

test "the database refuses a loss that doesn't add just its packs to the agency's need" {
  with_server(() => {
    haven = add_partner("Haven")
    donate("5", 10)
    run_month(march, [(haven, [line("5", 12)])])
    for wrong in [0, 6] {
      expect is_refused(
        """
          with slip as (update unmet_need set packs = packs + {wrong})
          update reservation set lost = 3
          """,
        "lost_pack_counts_once",
      )
    }
  })
}

test "the database refuses lost packs that aren't on an award of that size" {
  with_server(() => {
    expect partner_with_packs_waiting().lose(march, [line("5", 3)]).status() == 201
    rule = "lost_packs_match_awards"
    expect is_refused("update award set lost_exact = 4 where size = 'size_5'", rule)
    expect is_refused("update award set lost_exact = 2 where size = 'size_5'", rule)
    expect is_refused("update award set lost_exact = 3 - lost_exact", rule)
  })
}

test "a top-up isn't saved if it would leave a need miscounted" {
  with_server(() => {
    (haven, _, _) = usual_month(asking: 3)
    expect not is_refused("update unmet_need set packs = 7 where agency_id = 1", "any rule")
    donate("5", 3)
    expect act_on(january, "top-up").status() == 500
    expect haven.awards(january, "exact") == [4] and in_stock("5", "available") == 3
  })
}

test "a change of request isn't saved if it would leave a need miscounted" {
  with_server(() => {
    (_, manna, _) = usual_month(asking: 3)
    expect not is_refused("update unmet_need set packs = 7 where agency_id = 1", "any rule")
    before = requests_and_needs(january)
    expect manna.send_change(january, [line("5", 20)]).status() == 500
    expect requests_and_needs(january) == before
  })
}

// Leaves an agency with an award, pickups, a loss and an unmet need in a month of its own, and a
// request in an open month.
fn set_up_agency(name: Str) -> Customer {
  (partner, volunteer) = (add_partner(name, "near {name}"), add_account("volunteer", :volunteer))
  own_month = "2027-0{partner.id}"
  open_month(own_month)
  expect delete_month(own_month).status() == 204
  donate("5", 5)
  run_month(own_month, [(partner, [line("5", 20)])])
  expect act_on(own_month, "reopen").status() == 200
  allocate(own_month)
  expect pick_up(director(), partner, own_month, [line("5", 1)]).status() == 201
  expect void(director(), partner, own_month, partner.last_pickup(own_month)).status() == 200
  expect pick_up(director(), partner, own_month, [line("5", 2)]).status() == 201
  expect partner.lose(own_month, [line("5", 1)]).status() == 201
  donate("5", 2)
  expect top_up(own_month) == [(partner.id, "5", 2)]
  expect partner.give_back(own_month, [line("5", 1)]).status() == 200
  partner.change(own_month, [line("5", 15)])
  expect partner.release(own_month).status() == 200
  close(own_month)
  partner.ask("2027-12", [line("6", 3)])
  for leaf in ["request", "allocation", "pickups"] {
    expect partner.client.get(partner.path(own_month, leaf)).status() == 200
  }

  Customer {
    people: [partner.client],
    staff: [director(), add_account("deputy", :director), volunteer],
    staff_only: [
      "/accounts/*",
      "/agencies/*",
      "/stock/*",
      "/shopping-list",
      "POST /months",
      "DELETE /months/:month",
      "/months/:month/allocate",
      "/months/:month/top-up",
      "/months/:month/reopen",
      "/months/:month/close",
      "/months/:month/requests",
      "/months/:month/awards",
      "/months/:month/reservations",
      "/months/:month/unmet-need",
      "POST /months/:month/agencies/:agency_id/pickups",
      "/months/:month/agencies/:agency_id/pickups/:pickup_id/void",
      "/months/:month/agencies/:agency_id/losses",
      "/months/:month/agencies/:agency_id/release",
    ],
    refused: [
      (
        volunteer,
        "POST PUT DELETE /* except /stock/entries /months/:month/agencies/:agency_id/pickups"
          + " /months/:month/agencies/:agency_id/pickups/:pickup_id/void",
      ),
      (volunteer, "GET /accounts"),
      (volunteer, "GET /shopping-list"),
      (volunteer, "GET /months/:month/unmet-need"),
    ],
  }
}

// This finds each route by itself, including any that's added later.
test "each route keeps agencies apart, and each role to its own work" {
  set_time_limit(5m)
  access_test.run(with_december_open, set_up_agency, [
    // Every agency has the same months.
    :shared_reply("GET /months"),
    :shared_input("/months/*", "month"),
  ])
}

// A request that the database's rules have to stop gets 500, so its route is missing a refusal.
test "no generated request breaks a rule or gets 500" (seed: request_search.Seed) {
  set_time_limit(5m)
  request_search.run(with_december_open, seed, set_up_agency, requests: 200)
}
