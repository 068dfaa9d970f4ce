import random { Rng }
import sql
import tasks
import server/access_test { Customer }
import server/request_search
import server/scenarios { Reply, TestClient, anonymous }
import server/test_db
import server/two_worlds
import ./helpers {
  Partner, SentLine, act_on, add_account, add_partner, agency_json, allocate, april, call_slowly,
  close, delete_month, director, donate, enter_stock, entry_json, february, for_size, in_stock,
  is_refused, january, line, lines_json, march, month_json, open_month, partner_with_packs_waiting,
  pick_up, requests_and_needs, run_month, seen_at, server_keys, top_up, usual_month, void,
  with_december_open, with_key, with_server,
}
import ./ledger { Ledger }

with scenarios
with Keys, keys.KeyChecks = server_keys()

// ## Changing a request after the allocation

test "a latecomer's need counts at once, and the next top-up serves it in its turn" {
  with_server(() => {
    (haven, manna, oasis) = usual_month()
    expect pick_up(director(), haven, january, [line("5", 2)]).status() == 201
    reply = oasis.send_change(january, [line("5", 10)])
    expect reply.status() == 200
      and reply.body == lines_json([line("5", 10, "neither", withdraws: false)])
    expect oasis.awards(january, "requested") == [10] and oasis.awards(january, "exact") == [0]
    expect oasis.allocation(january).json_at("reservations") == "[]"
    expect [haven, manna, oasis].map(partner => partner.lacks(january, "5")) == [4, 4, 10]
    expect director().get("/months/{january}/unmet-need").int_at("packs") == 18
    expect director().get("/shopping-list").int_at("items.0.to_buy") == 18

    donate("5", 9)
    expect top_up(january) == [(1, "5", 1), (2, "5", 1), (3, "5", 7)]
  })
}

test "a raised request keeps its packs, and weighs more in the next top-up" {
  with_server(() => {
    (haven, _, _) = usual_month()
    haven.change(january, [line("5", 20)])
    expect haven.awards(january, "requested") == [20] and haven.awards(january, "exact") == [6]
    expect haven.allocation(january).int_at("reservations.0.waiting") == 6
    expect haven.lacks(january, "5") == 14

    donate("5", 9)
    expect top_up(january) == [(1, "5", 8), (2, "5", 1)]
  })
}

test "a lowered request is only topped up to what it now asks for" {
  with_server(() => {
    (_, manna, _) = usual_month()
    manna.change(january, [line("5", 8)])
    expect manna.lacks(january, "5") == 2

    donate("5", 20)
    expect top_up(january) == [(1, "5", 4), (2, "5", 2)] and in_stock("5", "available") == 14
    expect director().get("/shopping-list").int_at("items.size") == 0
  })
}

test "a substitute that's newly allowed waits for a top-up" {
  with_server(() => {
    (haven, _, _) = usual_month()
    donate("6", 5)
    expect top_up(january).is_empty()
    haven.change(january, [line("5", 10, "larger")])
    expect in_stock("6", "available") == 5
    expect top_up(january) == [(1, "6", 4)]
    expect haven.awards(january, "exact") == [6] and haven.awards(january, "larger") == [4]
  })
}

// Allocates January to one agency, which asked for 10 of size 5 and gets these packs of size 6.
fn partner_with_substitutes(packs: Int) -> Partner {
  haven = add_partner("Haven")
  donate("6", packs)
  run_month(january, [(haven, [line("5", 10, "larger")])])
  haven
}

test "substitutes can be stopped, and those that a line holds still count toward it" {
  with_server(() => {
    haven = partner_with_substitutes(2)
    expect pick_up(director(), haven, january, [line("6", 2)]).status() == 201
    haven.change(january, [line("5", 10, "neither")])
    expect haven.awards(january, "larger") == [2]

    donate("6", 8)
    expect top_up(january).is_empty()
    expect director().get("/shopping-list").json_at("items")
      == `[{"size":"5","unmet":8,"available":0,"to_buy":8}]`

    donate("5", 20)
    expect top_up(january) == [(1, "5", 8)]
    expect haven.awards(january, "exact") == [8] and haven.awards(january, "larger") == [2]
    expect haven.send_change(january, [line("5", 9)]).status() == 409
  })
}

test "a lost substitute is only made up in the sizes that its line now allows" {
  with_server(() => {
    haven = partner_with_substitutes(4)
    haven.change(january, [line("5", 10, "smaller")])
    expect haven.allocation(january).int_at("reservations.0.waiting") == 4
    expect haven.lose(january, [line("6", 3)]).status() == 201 and haven.lacks(january, "5") == 9

    for size in ["6", "4"] { donate(size, 5) }
    expect top_up(january) == [(1, "4", 5)] and haven.lacks(january, "5") == 4
    expect ["larger", "smaller", "lost"].flat_map(field => haven.awards(january, field))
      == [4, 5, 3]
  })
}

test "a line that holds nothing can be dropped, along with its award and its need" {
  with_server(() => {
    haven = add_partner("Haven")
    donate("5", 12)
    run_month(january, [(haven, [line("5", 10), line("7", 3)])])

    haven.change(january, [line("5", 10), line("6", 2)])
    got = haven.allocation(january)
    expect got.int_at("awards.size") == 2
    expect got.text_at("awards.0.size") == "5" and got.text_at("awards.1.size") == "6"
    expect got.int_at("reservations.0.waiting") == 10
    expect got.json_at("unmet") == `[{"size":"6","packs":2}]`
  })
}

test "a latecomer is weighed by the shortfall that it brought into the month" {
  with_server(() => {
    (haven, _, oasis) = (add_partner("Haven"), add_partner("Manna"), add_partner("Oasis"))
    run_month(january, [(oasis, [line("7", 10)])])
    close(january)
    donate("5", 4)
    run_month(february, [(haven, [line("5", 10)])])

    oasis.change(february, [line("5", 10)])
    expect oasis.awards(february, "past_shortfall") == [10]
    donate("5", 11)
    expect top_up(february) == [(1, "5", 1), (3, "5", 10)]
  })
}

test "a change leaves an agency released, and outlasts a reopening" {
  with_server(() => {
    (haven, manna, _) = usual_month()
    expect manna.release(january).status() == 200
    manna.change(january, [line("5", 20)])
    expect manna.is_released(january)
    expect top_up(january) == [(1, "5", 4)] and in_stock("5", "available") == 2

    expect act_on(january, "reopen").status() == 200
    allocate(january)
    expect haven.awards(january, "exact") == [4] and manna.awards(january, "exact") == [8]
  })
}

test "after the allocation only a director changes a request, and after closing nobody does" {
  with_server(() => {
    ((haven, manna, _), vi) = (usual_month(), add_account("vi", :volunteer))
    before = requests_and_needs(january)
    (path, raised) = (haven.path(january, "request"), lines_json([line("5", 20)]))
    callers = [haven.client, manna.client, vi]
    expect callers.map(caller => caller.put(path, raised).status()) == [409, 404, 403]
    expect director().put(path, lines_json([line("5", 20), line("5", 20)])).status() == 400
    expect requests_and_needs(january) == before

    close(january)
    expect callers.map(caller => caller.put(path, raised).status()) == [409, 404, 403]
    expect director().put(path, raised).status() == 409
    expect requests_and_needs(january) == before
    expect director().get(path).body == lines_json([line("5", 10, "neither", withdraws: false)])
      and haven.lacks(january, "5") == 4
  })
}

test "a change has to cover what a line holds, whether that's waiting, collected or returned" {
  with_server(() => {
    haven = add_partner("Haven")
    for size in ["4", "5", "6"] { donate(size, 2) }
    run_month(january, [(haven, [line("5", 10, "either")])])

    haven.expect_to_keep_six_packs()
    expect pick_up(director(), haven, january, [line("4", 1), line("5", 2)]).status() == 201
    haven.expect_to_keep_six_packs()
    expect haven.release(january).status() == 200
    haven.expect_to_keep_six_packs()

    haven.change(january, [line("5", 6, "either")])
    expect haven.unmet(january) == "[]"
  })
}

// Its line for size 5 holds two packs each of sizes 4, 5 and 6.
fn Partner.expect_to_keep_six_packs(self) {
  before = requests_and_needs(january)
  too_few: List<List<SentLine>> = [
    [line("5", 5, "either")],
    [line("5", 5, "larger")],
    [line("5", 5, "smaller")],
    [line("4", 10), line("5", 2), line("6", 10)],
    [],
  ]
  for lines in too_few {
    reply = @send_change(january, lines)
    expect reply.status() == 409 and reply.text_at("code") == "already_held"
    expect reply.text_at("error").contains("size 5")
  }

  expect requests_and_needs(january) == before
}

test "a line needn't ask for the packs that it lost, but it stays, and so does its loss" {
  with_server(() => {
    (haven, _, _) = usual_month()
    haven.change(january, [line("5", 10, "larger")])
    donate("6", 1)
    expect top_up(january) == [(1, "6", 1)]
    expect haven.lose(january, [line("5", 2), line("6", 1)]).status() == 201

    haven.change(january, [line("5", 10)])
    expect haven.lacks(january, "5") == 6
    expect haven.send_change(january, [line("5", 3)]).text_at("code") == "already_held"
    haven.change(january, [line("5", 4)])
    expect haven.unmet(january) == "[]" and haven.awards(january, "lost") == [3]

    expect haven.lose(january, [line("5", 4)]).status() == 201 and haven.lacks(january, "5") == 4
    before = requests_and_needs(january)
    dropped = haven.send_change(january, [line("6", 1)])
    expect dropped.status() == 409 and dropped.text_at("code") == "has_losses"
    expect requests_and_needs(january) == before

    haven.change(january, [line("5", 0)])
    expect haven.unmet(january) == "[]" and haven.awards(january, "lost") == [7]
    donate("5", 9)
    expect top_up(january) == [(2, "5", 4)]
  })
}

test "a carried-over need counts once through every change, and comes back unless it's withdrawn" {
  with_server(() => {
    haven = add_partner("Haven")
    run_month(january, [(haven, [line("5", 10)])])
    close(january)
    run_month(march, [])
    changes: List<(List<SentLine>, Int)> = [
      ([line("5", 15, "neither", withdraws: false)], 15),
      ([line("5", 4, "neither", withdraws: false)], 10),
      ([line("5", 4, "neither", withdraws: true)], 4),
      ([line("5", 4, "neither", withdraws: false)], 10),
      ([line("5", 0, "neither", withdraws: true)], 0),
      ([line("5", 0, "neither", withdraws: false)], 10),
      ([], 10),
      ([line("5", 12, "neither", withdraws: false)], 12),
    ]
    for (lines, unmet) in changes {
      expect haven.send_change(march, lines).body == lines_json(lines)
      expect haven.lacks(march, "5") == unmet
      expect haven.awards(march, "past_shortfall").all(packs => packs == 10)
    }

    close(march)
    run_month(april, [(haven, [line("5", 1)])])
    expect haven.awards(april, "past_shortfall") == [12] and haven.lacks(january, "5") == 10
  })
}

test "a change has to say outright whether a withdrawn need stays withdrawn" {
  with_server(() => {
    (haven, manna) = (add_partner("Haven"), add_partner("Manna"))
    run_month(january, [(haven, [line("7", 10)])])
    close(january)
    open_month(february)
    withdrawal = line("7", 0, withdraws: true)
    for partner in [haven, manna] {
      // While the month is open, a withdrawal is replaced like any other line.
      partner.change(february, [withdrawal])
      partner.change(february, [])
      partner.change(february, [withdrawal])
    }

    allocate(february)
    before = requests_and_needs(february)
    for lines in [[line("5", 3)], [line("7", 2)]] {
      refused = haven.send_change(february, lines)
      expect refused.status() == 409 and refused.text_at("code") == "has_withdrawal"
      expect refused.text_at("error").contains("size 7")
    }

    with_null = lines_json([line("5", 3), withdrawal]).replace("true", "null")
    expect director().put(haven.path(february, "request"), with_null).status() == 400
    expect requests_and_needs(february) == before

    size_5 = `{"size":"5","unmet":3,"available":0,"to_buy":3}`
    size_7 = `{"size":"7","unmet":10,"available":0,"to_buy":10}`
    haven.change(february, [line("5", 3), withdrawal])
    expect director().get("/shopping-list").json_at("items") == "[{size_5}]"
    haven.change(february, [line("5", 3), line("7", 0, withdraws: false)])
    expect director().get("/shopping-list").json_at("items") == "[{size_5},{size_7}]"

    // It carried nothing over, so its line withdrew nothing.
    manna.change(february, [])
  })
}

test "a need that's withdrawn after the allocation stays so, unless the month is reopened" {
  is_reopened = each(false, true)
  with_server(() => {
    haven = add_partner("Haven")
    run_month(january, [(haven, [line("5", 10)])])
    close(january)
    run_month(february, [])
    haven.change(february, [line("5", 0, withdraws: true)])
    expect haven.send_change(february, []).text_at("code") == "has_withdrawal"

    if is_reopened {
      expect act_on(february, "reopen").status() == 200
      haven.change(february, [])
      allocate(february)
    }

    close(february)
    run_month(march, [])
    expect haven.lacks(march, "5") == if is_reopened { 10 } else { 0 }
  })
}

test "a change moves no packs, and leaves other agencies and months as they were" {
  with_server(() => {
    (haven, manna, oasis) = usual_month()
    close(january)
    run_month(february, [
      (haven, [line("5", 10)]),
      (manna, [line("5", 10)]),
      (oasis, [line("6", 3)]),
    ])
    open_month(march)
    haven.ask(march, [line("4", 1)])
    for size in ["5", "6"] { donate(size, 5) }

    var views: List<Text> = ["/stock", "/months/{february}/reservations"]
    for (partner, month) in [
      (manna, february),
      (oasis, february),
      (haven, january),
      (haven, march),
    ] {
      for leaf in ["request", "allocation"] { views.push(partner.path(month, leaf)) }
    }

    before = seen_at(views)
    haven.change(february, [line("5", 20), line("6", 5)])
    expect seen_at(views) == before
    haven.change(february, [line("5", 6)])
    expect seen_at(views) == before
  })
}

test "a request that's lowered at the moment of a top-up never holds more than it asks for" {
  set_time_limit(5m)
  with_server(() => {
    (haven, _, _) = usual_month()
    donate("5", 8)
    statuses = simulate(only: [], () => tasks.map_index(2, i => match i {
      0 => haven.send_change(january, [line("5", 7)]).status()
      else => act_on(january, "top-up").status()
    }))

    expect statuses is [200, 200] | [409, 200]
    packs = if statuses[0] == 200 { 7 } else { 10 }
    expect haven.awards(january, "requested") == [packs]
      and haven.awards(january, "exact") == [packs]
    expect haven.unmet(january) == "[]" and in_stock("5", "available") == 10 - packs
  })
}

test "a change at the moment of closing is either counted or refused" {
  set_time_limit(5m)
  with_server(() => {
    (haven, _, _) = usual_month()
    statuses = simulate(only: [], () => tasks.map_index(2, i => match i {
      0 => haven.send_change(january, [line("5", 20)]).status()
      else => act_on(january, "close").status()
    }))

    expect statuses is [200, 200] | [409, 200]
    expect haven.lacks(january, "5") == if statuses[0] == 200 { 14 } else { 4 }
  })
}

test "a change is saved whole or not at all, whatever fails" {
  set_time_limit(5m)
  with_server(() => {
    (haven, _, _) = usual_month()
    reply = simulate(() => haven.send_change(january, [line("5", 20)]))

    state = (
      haven.client.get(haven.path(january, "request")).int_at("lines.0.packs"),
      haven.awards(january, "requested")[0],
      haven.lacks(january, "5"),
    )
    expect state == (20, 20, 14) or (state == (10, 10, 4) and reply.end is not :status(200))
  })
}

// ## Calls that take no fields

test "a void, a closing or a top-up that's sent fields is refused" {
  with_server(() => {
    (haven, _, _) = usual_month()
    expect pick_up(director(), haven, january, [line("5", 5)]).status() == 201
    voiding = haven.path(january, "pickups/{haven.last_pickup(january)}/void")

    expect director().post(voiding, `{"packs": 2}`).status() == 400
    expect director().post("/months/{january}/close", `{"dry_run": true}`).status() == 400
    expect director().post("/months/{january}/top-up", `{oops`).status() == 400
    expect director().get("/months").text_at("items.0.status") == "allocated"
    expect haven.allocation(january).int_at("reservations.0.collected") == 5

    expect director().post(voiding, `{}`).int_at("reservations.0.collected") == 0
  })
}

// ## The server against a plain ledger

// Neighbors, so that substitutes compete for them.
const drawn_sizes = [5, 6, 7]

fn enter_drawn_stock(edit model: Ledger, edit rng: Rng, most: Int = 14) {
  for size in drawn_sizes {
    packs = if rng.below(3) == 0 { -1 - rng.below(3) } else { 1 + rng.below(most) }
    is_saved = model.enter_stock(size, packs)
    expect enter_stock("{size}", packs).status() == if is_saved { 201 } else { 409 }
  }
}

fn Partner.draw_lines(self, edit rng: Rng) -> List<ledger.Line> {
  var lines = List<ledger.Line>()
  for size in drawn_sizes {
    if rng.below(4) == 0 { continue }
    lines.push(ledger.Line {
      agency: @id,
      size,
      packs: rng.below(9),
      substitute: ["neither", "larger", "smaller", "either"][rng.below(4)],
      withdraws: [some(true), some(false), none, none][rng.below(4)],
    })
  }

  lines
}

fn as_sent(drawn: [ledger.Line]) -> List<SentLine> {
  drawn.map(each => line("{each.size}", each.packs, each.substitute, each.withdraws))
}

fn Partner.send_drawn_request(self, month: Str, edit rng: Rng) -> List<ledger.Line> {
  lines = @draw_lines(edit rng)
  @ask(month, as_sent(lines))
  lines
}

// `asked` has every agency's lines. Some are sent again as they were, or few changes would be
// saved.
fn Partner.send_drawn_change(
  self,
  month: Str,
  edit asked: List<ledger.Line>,
  edit model: Ledger,
  edit rng: Rng,
) {
  redrawn = [drawn_sizes[rng.below(3)], drawn_sizes[rng.below(3)]]
  lines = @draw_lines(edit rng).filter(line => redrawn.has(line.size))
    + asked.filter(line => line.agency == @id and not redrawn.has(line.size))
  is_saved = model.change_request(@id, lines)
  expect @send_change(month, as_sent(lines)).status() == if is_saved { 200 } else { 409 }
  if is_saved { asked = asked.filter(line => line.agency != @id) + lines }
}

fn expect_award_for_each(asked: [ledger.Line], model: Ledger, month: Str, partners: [Partner]) {
  for partner in partners {
    lines = asked.filter(line => line.agency == partner.id).sorted_by(line => line.size)
    saved = lines.map(line => ledger.Line { ..line, withdraws: line.withdraws else false })
    expect partner.client.get(partner.path(month, "request")).body == lines_json(as_sent(saved))
    got = partner.allocation(month)
    expect got.int_at("awards.size") == lines.size
    for line in lines {
      expect for_size(got, "awards", "{line.size}", "requested") == line.packs
      expect for_size(got, "awards", "{line.size}", "past_shortfall") == model.shortfall(partner.id)
    }
  }
}

fn Partner.void_drawn_pickup(self, month: Str, edit model: Ledger, edit rng: Rng) {
  listed = @pickups(month)
  count = listed.int_at("items.size")
  if count == 0 { return }
  at = rng.below(count)
  is_saved = model.void(@id, at)
  expect void(director(), self, month, listed.int_at("items.{at}.id")).status()
    == if is_saved { 200 } else { 409 }
}

fn Partner.lose_drawn_packs(self, month: Str, edit model: Ledger, edit rng: Rng) {
  (size, packs) = (drawn_sizes[rng.below(3)], 1 + rng.below(4))
  is_saved = model.lose(@id, size, packs)
  expect @lose(month, [line("{size}", packs)]).status() == if is_saved { 201 } else { 409 }
}

fn Partner.release_too(self, month: Str, edit model: Ledger) {
  model.release(@id)
  expect @release(month).status() == 200
}

fn Partner.give_back_drawn_packs(self, month: Str, edit model: Ledger, edit rng: Rng) {
  var shuffled: List<Int> = copy drawn_sizes[..]
  rng.shuffle(edit shuffled)
  lines = shuffled[..1 + rng.below(2)].map(size => (size, 1 + rng.below(3)))
  is_saved = model.give_back(@id, lines)
  sent = lines.map(((size, packs)) => line("{size}", packs))
  expect @give_back(month, sent).status() == if is_saved { 200 } else { 409 }
  expect @is_released(month) == model.is_released(@id)
}

fn top_up_drawn_stock(month: Str, edit model: Ledger, edit rng: Rng) {
  enter_drawn_stock(edit model, edit rng, most: 4)
  added = model.top_up().map(((agency, size), packs) => (agency, "{size}", packs))
  expect top_up(month) == added.sorted()
}

fn expect_same_as(model: Ledger, month: Str, partners: [Partner]) {
  allocations = partners.map(partner => partner.allocation(month))
  report = director().get("/months/{month}/unmet-need")
  (shelves, shopping) = (director().get("/stock"), director().get("/shopping-list"))
  for size in drawn_sizes {
    name = "{size}"
    for at, partner in partners {
      expect for_size(allocations[at], "reservations", name, "waiting")
        == model.waiting(partner.id, size)
      expect for_size(allocations[at], "unmet", name, "packs") == model.lacks(partner.id, size)
      expect for_size(allocations[at], "awards", name, "lost") == model.lost_by(partner.id, size)
      for (field, steps_up) in [("exact", 0), ("larger", 1), ("smaller", -1)] {
        expect for_size(allocations[at], "awards", name, field)
          == model.awarded_for(partner.id, size, size + steps_up)
      }
    }

    waiting = partners.sum(partner => model.waiting(partner.id, size))
    expect for_size(shelves, "sizes", name, "available") == model.available(size)
    expect for_size(shelves, "sizes", name, "on_hand") == model.available(size) + waiting

    unmet = partners.sum(partner => model.lacks(partner.id, size))
    expect for_size(report, "sizes", name, "packs") == unmet
    expect for_size(shopping, "items", name, "to_buy") == max(unmet - model.available(size), 0)
  }
}

test "over several months, the server agrees with a plain ledger" (seed: u64) {
  set_time_limit(5m)
  with_server(() => {
    var rng = random.new(seed), model = Ledger()
    partners = ["Haven", "Manna", "Oasis"].map(name => add_partner(name))
    schedule = [march, april, "2027-12", "2028-01"]

    // Every month's requests are in first, so that an allocation has others to confuse its own
    // with.
    var asked = List<List<ledger.Line>>()
    for month in schedule {
      open_month(month)
      asked.push(partners.flat_map(partner => partner.send_drawn_request(month, edit rng)))
    }

    for at, month in schedule {
      if rng.below(3) == 0 {
        allocate(month)
        model.allocate(asked[at])
        for partner in partners { partner.lose_drawn_packs(month, edit model, edit rng) }
        partners[rng.below(3)].give_back_drawn_packs(month, edit model, edit rng)
        partners[rng.below(3)].release_too(month, edit model)
        partners[rng.below(3)].send_drawn_change(month, edit asked[at], edit model, edit rng)
        top_up_drawn_stock(month, edit model, edit rng)
        expect act_on(month, "reopen").status() == 200
        model.reopen()
      }

      enter_drawn_stock(edit model, edit rng)
      allocate(month)
      model.allocate(asked[at])
      if rng.below(3) == 0 { enter_drawn_stock(edit model, edit rng) }
      for _ in 0..10 {
        (partner, size, packs) =
          (partners[rng.below(3)], drawn_sizes[rng.below(3)], 1 + rng.below(4))
        is_saved = model.pick_up(partner.id, size, packs)
        expect pick_up(director(), partner, month, [line("{size}", packs)]).status()
          == if is_saved { 201 } else { 409 }
        if rng.below(3) == 0 { partner.void_drawn_pickup(month, edit model, edit rng) }
        if rng.below(2) == 0 { partner.lose_drawn_packs(month, edit model, edit rng) }
        if rng.below(3) == 0 { partner.give_back_drawn_packs(month, edit model, edit rng) }
        if rng.below(10) == 0 { partner.release_too(month, edit model) }
        if rng.below(2) == 0 {
          partner.send_drawn_change(month, edit asked[at], edit model, edit rng)
        }

        if rng.below(5) == 0 { top_up_drawn_stock(month, edit model, edit rng) }
      }

      expect_award_for_each(asked[at], model, month, partners)
      expect_same_as(model, month, partners)
      close(month)
      model.close()
      expect_same_as(model, month, partners)
    }
  })
}

// ## Rules that cover every route

test "an agency sees none of another's allocation or pickups" {
  with_server(() => {
    (haven, manna) = (add_partner("Haven"), add_partner("Manna"))
    donate("5", 5)
    run_month(march, [(haven, [line("5", 10)])])
    expect pick_up(director(), haven, march, [line("5", 1)]).status() == 201
    expect pick_up(director(), manna, march, [line("5", 1)]).text_at("code") == "not_reserved"

    expect manna.allocation(march).body
      == `{"awards":[],"reservations":[],"unmet":[],"released":false}`
    expect manna.pickups(march).int_at("items.size") == 0
    expect manna.client.get(manna.path(march, "request")).int_at("lines.size") == 0
    for leaf in ["allocation", "pickups"] {
      expect manna.client.get(haven.path(march, leaf)).status() == 404
    }
  })
}

// Once a month is allocated, each share depends on what the others asked for.
test "while a month is open, no reply to an agency depends on another's request" {
  set_time_limit(5m)
  two_worlds.run(with_server, worlds => {
    (haven, manna) = (add_partner("Haven"), add_partner("Manna"))
    donate("5", 10)
    open_month(march)
    manna.ask(march, [line("5", 4)])
    _ = worlds.secretly(
      owner: haven.client,
      outsiders: [manna.client, anonymous()],
      () => haven.send_request(march, [line("5", 37), line("6", 2)]),
    )
    expect manna.client.get(haven.path(march, "request")).status() == 404
    expect manna.client.put(haven.path(march, "request"), lines_json([])).status() == 404
    manna.ask(march, [line("5", 6)])
  })
}

data Change { method: Text, pattern: Text, body: Text }

// A director's call to each route that changes something, in an order in which they all succeed.
fn every_change() -> List<Change> {
  (month, agency) = ("/months/:month", "/months/:month/agencies/:agency_id")
  one_pack = lines_json([line("5", 1)])
  listed: List<(Text, Text, Text)> = [
    ("POST", "/agencies", agency_json("Haven", "Delray")),
    ("PUT", "/agencies/:id", agency_json("Haven", "Osborn")),
    ("POST", "/accounts", `{"name":"vi","role":"volunteer"}`),
    ("POST", "/accounts/:id/token", `{}`),
    ("DELETE", "/accounts/:id/token", `{}`),
    ("POST", "/stock/entries", entry_json("5", 12)),
    ("POST", "/months", month_json(january)),
    ("DELETE", month, `{}`),
    ("POST", "/months", month_json(january)),
    ("PUT", "{agency}/request", lines_json([line("5", 5)])),
    ("POST", "{month}/allocate", `{}`),
    ("POST", "{month}/reopen", `{}`),
    ("POST", "{month}/allocate", `{}`),
    ("PUT", "{agency}/request", lines_json([line("5", 8)])),
    ("POST", "{month}/top-up", `{}`),
    ("POST", "{agency}/pickups", one_pack),
    ("POST", "{agency}/pickups/:pickup_id/void", `{}`),
    ("POST", "{agency}/losses", one_pack),
    ("POST", "{agency}/release", one_pack),
    ("POST", "{agency}/release", `{}`),
    ("POST", "{month}/close", `{}`),
  ]

  // So a route that's added later has to be listed.
  expect Set.of(listed.map(((method, pattern, _)) => (method, pattern)))
    == Set.of(scenarios.served_routes().filter(((method, _)) => method != "GET"))
  listed.map(((method, pattern, body)) => Change { method, pattern, body })
}

fn Change.send(self, client: TestClient, body: Str) -> Reply {
  var path = @pattern.replace(":month", january).replace("/accounts/:id", "/accounts/2")
  for name in [":id", ":agency_id", ":pickup_id"] { path = path.replace(name, "1") }
  client.call(@method, path, body)
}

// The body with an unknown field in each of its objects in turn, and bodies that aren't one object.
fn spoiled(body: Str) -> List<Text> {
  var bodies: List<Text> = ["{body}{body}", "[{body}]", "[]", "null", "2", `{oops`, " "]
  for at, byte in body.bytes {
    if byte != '{' { continue }
    comma = if body[at + 1] == '}' { "" } else { "," }
    bodies.push(body[..at + 1] + `"x":1` + comma + body[at + 1..])
  }

  bodies
}

fn all_rows() -> List<List<Text?>> {
  test_db.rows("""
    select query_to_xml(format('select t::text from %I t order by 1', tablename), false, false, '')
    from pg_tables where schemaname = current_schema() order by tablename
    """)
}

test "no call that changes something ignores part of its body" {
  with_server(() => {
    for change in every_change() {
      before = all_rows()
      for body in spoiled(change.body) {
        expect (change.pattern, body, change.send(director(), body).status())
          == (change.pattern, body, 400)
      }

      expect all_rows() == before
      expect change.send(director(), change.body).status() is 200 | 201 | 204
      expect all_rows() != before
    }
  })
}

test "however late a director's call is retried under its key, it changes nothing more" {
  with_server(() => {
    var sent = List<(Change, TestClient, Reply)>()
    for at, change in every_change() {
      keyed = with_key(director(), "call {at}")
      reply = change.send(keyed, change.body)
      expect reply.status() is 200 | 201 | 204

      // A token isn't stored, so a retry has to be given a new one.
      if change.method == "POST" and change.pattern == "/accounts/:id/token" { continue }

      sent.push((change, keyed, reply))
      before = all_rows()
      for (earlier, client, first) in sent {
        retried = earlier.send(client, earlier.body)
        expect (retried.status(), retried.body) == (first.status(), first.body)
      }

      expect all_rows() == before

      // A key is for one call, on whichever route.
      if at > 0 {
        expect change.send(sent[0].1, change.body).text_at("code") == "key_reused"
      }
    }
  })
}

// There's a route here for each kind of caller in access.stet.
test "a request is refused if its token ends before it runs, and otherwise isn't" {
  (role, method, path, body) = each(
    (Role.agency, "GET", "/me", `{}`),
    (Role.agency, "PUT", "/months/2027-12/agencies/1/request", lines_json([])),
    (Role.volunteer, "POST", "/stock/entries", entry_json("5", 1)),
    (Role.director, "POST", "/accounts", `{"name":"al","role":"director"}`),
  )
  (ending, is_own_token) = (each("DELETE", "POST"), each(true, false))
  with_december_open(() => {
    haven = add_partner("Haven")
    caller = add_account("caller", role, if role is :agency { haven.id } else { none })
    ended = (if is_own_token { caller } else { haven.client }).get("/me").int_at("id")
    reply = call_slowly(caller, method, path, body, () => {
      _ = director().call(ending, "/accounts/{ended}/token", "")
    })

    expect reply.status() == if is_own_token { 401 } else if method == "POST" { 201 } else { 200 }
  })
}

// No constraint keeps this rule, so it shows that changes take turns.
test "of two directors who dismiss each other at once, exactly one succeeds" {
  with_server(() => {
    deputies = ["di", "ed"].map(name => add_account(name, :director))

    // Their transactions only overlap if each finds a connection open.
    scenarios.set_peer("sql", :slow(20ms))
    _ = tasks.map_index(8, _ => enter_stock("5", 1))
    statuses = tasks.map_index(2, i => deputies[i].delete("/accounts/{3 - i}/token").status())
    expect statuses.sorted() == [204, 401]
  })
}

test "a caller who sends slowly doesn't hold up another's change" {
  with_december_open(() => {
    haven = add_partner("Haven")
    (path, body) = (haven.path("2027-12", "request"), lines_json([line("5", 1)]))
    reply = call_slowly(haven.client, "PUT", path, body, () => allocate("2027-12"))
    expect reply.text_at("code") == "wrong_status"
  })
}

test "the database itself refuses to promise or hand over too much" {
  with_server(() => {
    _ = partner_with_packs_waiting()
    expect is_refused("update award set larger = 1", "award_within_request")
    expect is_refused("update award set larger = 2, lost_exact = 1", "award_within_request")
    expect is_refused("update award set lost_larger = 1", "lost_within_award")
    expect is_refused("update request_line set packs = 1", "award_has_request")
    expect is_refused("update reservation set allocated = 11", "reservations_match_awards")
    expect is_refused(
      """
        with moved as (update award set exact = 3, larger = 1 where size = 'size_4')
        update reservation set allocated = case size when 'size_5' then 11 else 3 end
        """,
      "waiting_packs_are_on_hand",
    )
    expect is_refused("update stock set on_hand = 9", "on_hand_adds_up")
    expect is_refused(
      """
        with taken as (update stock set on_hand = 9 where size = 'size_5')
        insert into stock_entry (size, packs, note, recorded_by) values ('size_5', -1, '', 1)
        """,
      "waiting_packs_are_on_hand",
    )
    expect is_refused(
      "update reservation set collected = allocated, returned = 1",
      "packs_leave_once",
    )
    expect is_refused("update reservation set returned = allocated, lost = 1", "packs_leave_once")
  })
}

test "the database refuses a reservation that isn't what the agency was awarded" {
  with_server(() => {
    (_, _) = (partner_with_packs_waiting(), add_partner("Manna"))
    rule = "reservations_match_awards"
    expect is_refused("update reservation set allocated = 5 where size = 'size_4'", rule)
    expect is_refused("update reservation set allocated = 3 where size = 'size_4'", rule)
    expect is_refused("update reservation set agency_id = 2", rule)
    expect is_refused("insert into reservation values ('2027-03', 2, 'size_4', 1)", rule)
    expect is_refused("update award set exact = 0, larger = exact where size = 'size_4'", rule)
    expect is_refused("delete from reservation", rule)
    expect is_refused("delete from award", rule)
  })
}

test "the database refuses totals that differ from the stock entries and the pickups" {
  with_server(() => {
    expect pick_up(director(), partner_with_packs_waiting(), march, [line("4", 3)]).status() == 201
    expect is_refused("update stock set on_hand = on_hand + 1", "on_hand_adds_up")
    expect is_refused("update stock set on_hand = 16 where size = 'size_4'", "on_hand_adds_up")
    expect is_refused(
      "insert into stock_entry (size, packs, note, recorded_by) values ('size_1', 1, '', 1)",
      "on_hand_adds_up",
    )

    rule = "collected_adds_up"
    expect is_refused("update reservation set collected = 0", rule)
    expect is_refused("update reservation set collected = 4", rule)
    expect is_refused(
      """
        with taken as (update stock set on_hand = on_hand - 1 where size = 'size_4')
        insert into pickup (month, agency_id, size, packs, recorded_by)
        values ('2027-03', 1, 'size_4', 1, 1)
        """,
      rule,
    )
  })
}

test "the database refuses a void pickup whose packs aren't both on hand and waiting" {
  with_server(() => {
    expect pick_up(director(), partner_with_packs_waiting(), march, [line("4", 3)]).status() == 201
    expect is_refused(
      "with undone as (update reservation set collected = 0) update pickup set voided_by = 1",
      "on_hand_adds_up",
    )
    expect is_refused(
      """
        with undone as (update stock set on_hand = 20 where size = 'size_4')
        update pickup set voided_by = 1
        """,
      "collected_adds_up",
    )
  })
}

test "the database refuses to leave packs waiting in a month that's closed or reopened" {
  with_server(() => {
    _ = partner_with_packs_waiting()
    rule = "packs_wait_only_in_allocated_month"
    expect is_refused("update cycle set status = 'closed'", rule)
    expect is_refused("update cycle set status = 'open'", rule)
    close(march)
    expect is_refused("update reservation set returned = returned - 1", rule)
  })
}

test "the database refuses to change a request in a closed month" {
  with_server(() => {
    run_month(march, [(add_partner("Haven"), [line("5", 10)])])
    close(march)
    expect is_refused(
      "insert into request_line values ('2027-03', 1, 'size_1', 1, 'neither')",
      "closed_month_gains_no_line",
    )
    expect is_refused(
      "update request_line set substitute = 'either'",
      "closed_month_changes_no_line",
    )
    expect is_refused(
      "with gone as (delete from award) delete from request_line",
      "closed_month_loses_no_line",
    )
  })
}

const mark_april_allocated: Sql = "update cycle set status = 'allocated' where month = '2027-04'"

test "the database refuses an allocation that gets last month's need wrong" {
  with_server(() => {
    (haven, manna) = (add_partner("Haven"), add_partner("Manna"))
    run_month(march, [(haven, [line("5", 10)]), (manna, [line("6", 3)])])
    close(march)
    run_month(april, [(haven, [line("5", 4)])])

    for wrong in [0, 11] {
      expect is_refused(
        "with slip as (update award set past_shortfall = {wrong}) {mark_april_allocated}",
        "shortfall_is_unmet_need",
      )
    }

    for wrong in [4, 14] {
      expect is_refused(
        """
          with slip as (
            update unmet_need set packs = {wrong} where month = '2027-04' and size = 'size_5')
          {mark_april_allocated}
          """,
        "held_and_unmet_add_up",
      )
    }

    expect is_refused(
      """
        with slip as (delete from unmet_need where month = '2027-04' and size = 'size_6')
        {mark_april_allocated}
        """,
      "held_and_unmet_add_up",
    )
  })
}

test "the database refuses a loss that doesn't add just its packs to the agency's need" {
  with_server(() => {
    haven = add_partner("Haven")
    donate("5", 10)
    run_month(march, [(haven, [line("5", 12)])])
    for wrong in [0, 6] {
      expect is_refused(
        """
          with slip as (update unmet_need set packs = packs + {wrong})
          update reservation set lost = 3
          """,
        "lost_pack_counts_once",
      )
    }
  })
}

test "the database refuses lost packs that aren't on an award of that size" {
  with_server(() => {
    expect partner_with_packs_waiting().lose(march, [line("5", 3)]).status() == 201
    rule = "lost_packs_match_awards"
    expect is_refused("update award set lost_exact = 4 where size = 'size_5'", rule)
    expect is_refused("update award set lost_exact = 2 where size = 'size_5'", rule)
    expect is_refused("update award set lost_exact = 3 - lost_exact", rule)
  })
}

test "a top-up isn't saved if it would leave a need miscounted" {
  with_server(() => {
    (haven, _, _) = usual_month(asking: 3)
    expect not is_refused("update unmet_need set packs = 7 where agency_id = 1", "any rule")
    donate("5", 3)
    expect act_on(january, "top-up").status() == 500
    expect haven.awards(january, "exact") == [4] and in_stock("5", "available") == 3
  })
}

test "a change of request isn't saved if it would leave a need miscounted" {
  with_server(() => {
    (_, manna, _) = usual_month(asking: 3)
    expect not is_refused("update unmet_need set packs = 7 where agency_id = 1", "any rule")
    before = requests_and_needs(january)
    expect manna.send_change(january, [line("5", 20)]).status() == 500
    expect requests_and_needs(january) == before
  })
}

// Leaves an agency with an award, pickups, a loss and an unmet need in a month of its own, and a
// request in an open month.
fn set_up_agency(name: Str) -> Customer {
  (partner, volunteer) = (add_partner(name, "near {name}"), add_account("volunteer", :volunteer))
  own_month = "2027-0{partner.id}"
  open_month(own_month)
  expect delete_month(own_month).status() == 204
  donate("5", 5)
  run_month(own_month, [(partner, [line("5", 20)])])
  expect act_on(own_month, "reopen").status() == 200
  allocate(own_month)
  expect pick_up(director(), partner, own_month, [line("5", 1)]).status() == 201
  expect void(director(), partner, own_month, partner.last_pickup(own_month)).status() == 200
  expect pick_up(director(), partner, own_month, [line("5", 2)]).status() == 201
  expect partner.lose(own_month, [line("5", 1)]).status() == 201
  donate("5", 2)
  expect top_up(own_month) == [(partner.id, "5", 2)]
  expect partner.give_back(own_month, [line("5", 1)]).status() == 200
  partner.change(own_month, [line("5", 15)])
  expect partner.release(own_month).status() == 200
  close(own_month)
  partner.ask("2027-12", [line("6", 3)])
  for leaf in ["request", "allocation", "pickups"] {
    expect partner.client.get(partner.path(own_month, leaf)).status() == 200
  }

  Customer {
    people: [partner.client],
    staff: [director(), add_account("deputy", :director), volunteer],
    staff_only: [
      "/accounts/*",
      "/agencies/*",
      "/stock/*",
      "/shopping-list",
      "POST /months",
      "DELETE /months/:month",
      "/months/:month/allocate",
      "/months/:month/top-up",
      "/months/:month/reopen",
      "/months/:month/close",
      "/months/:month/requests",
      "/months/:month/awards",
      "/months/:month/reservations",
      "/months/:month/unmet-need",
      "POST /months/:month/agencies/:agency_id/pickups",
      "/months/:month/agencies/:agency_id/pickups/:pickup_id/void",
      "/months/:month/agencies/:agency_id/losses",
      "/months/:month/agencies/:agency_id/release",
    ],
    refused: [
      (
        volunteer,
        "POST PUT DELETE /* except /stock/entries /months/:month/agencies/:agency_id/pickups"
          + " /months/:month/agencies/:agency_id/pickups/:pickup_id/void",
      ),
      (volunteer, "GET /accounts"),
      (volunteer, "GET /shopping-list"),
      (volunteer, "GET /months/:month/unmet-need"),
    ],
  }
}

// This finds each route by itself, including any that's added later.
test "each route keeps agencies apart, and each role to its own work" {
  set_time_limit(5m)
  access_test.run(with_december_open, set_up_agency, [
    // Every agency has the same months.
    :shared_reply("GET /months"),
    :shared_input("/months/*", "month"),
  ])
}

// A request that the database's rules have to stop gets 500, so its route is missing a refusal.
test "no generated request breaks a rule or gets 500" (seed: request_search.Seed) {
  set_time_limit(5m)
  request_search.run(with_december_open, seed, set_up_agency, requests: 200)
}
