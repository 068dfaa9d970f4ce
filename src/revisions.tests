import keys
import tasks
import server/scenarios
import ./helpers {
  Partner, SentLine, act_on, add_account, add_partner, allocate, april, close, director, donate,
  february, in_stock, january, line, lines_json, march, open_month, pick_up, requests_and_needs,
  run_month, seen_at, server_keys, top_up, usual_month, with_server,
}

with scenarios
with Keys, keys.KeyChecks = server_keys()

// ## What a change does

test "a latecomer's need counts at once, and the next top-up serves it in its turn" {
  with_server(() => {
    (haven, manna, oasis) = usual_month()
    expect pick_up(director(), haven, january, [line("5", 2)]).status() == 201
    reply = oasis.send_change(january, [line("5", 10)])
    expect reply.status() == 200
      and reply.body == lines_json([line("5", 10, "neither", withdraws: false)])
    expect oasis.awards(january, "requested") == [10] and oasis.awards(january, "exact") == [0]
    expect oasis.allocation(january).json_at("reservations") == "[]"
    expect [haven, manna, oasis].map(partner => partner.lacks(january, "5")) == [4, 4, 10]
    expect director().get("/months/{january}/unmet-need").int_at("packs") == 18
    expect director().get("/shopping-list").int_at("items.0.to_buy") == 18

    donate("5", 9)
    expect top_up(january) == [(1, "5", 1), (2, "5", 1), (3, "5", 7)]
  })
}

test "a raised request keeps its packs, and weighs more in the next top-up" {
  with_server(() => {
    (haven, _, _) = usual_month()
    haven.change(january, [line("5", 20)])
    expect haven.awards(january, "requested") == [20] and haven.awards(january, "exact") == [6]
    expect haven.allocation(january).int_at("reservations.0.waiting") == 6
    expect haven.lacks(january, "5") == 14

    donate("5", 9)
    expect top_up(january) == [(1, "5", 8), (2, "5", 1)]
  })
}

test "a lowered request is only topped up to what it now asks for" {
  with_server(() => {
    (_, manna, _) = usual_month()
    manna.change(january, [line("5", 8)])
    expect manna.lacks(january, "5") == 2

    donate("5", 20)
    expect top_up(january) == [(1, "5", 4), (2, "5", 2)] and in_stock("5", "available") == 14
    expect director().get("/shopping-list").int_at("items.size") == 0
  })
}

test "a line that holds nothing can be dropped, along with its award and its need" {
  with_server(() => {
    haven = add_partner("Haven")
    donate("5", 12)
    run_month(january, [(haven, [line("5", 10), line("7", 3)])])

    haven.change(january, [line("5", 10), line("6", 2)])
    got = haven.allocation(january)
    expect got.int_at("awards.size") == 2
    expect got.text_at("awards.0.size") == "5" and got.text_at("awards.1.size") == "6"
    expect got.int_at("reservations.0.waiting") == 10
    expect got.json_at("unmet") == `[{"size":"6","packs":2}]`
  })
}

test "a change leaves an agency released, and outlasts a reopening" {
  with_server(() => {
    (haven, manna, _) = usual_month()
    expect manna.release(january).status() == 200
    manna.change(january, [line("5", 20)])
    expect manna.is_released(january)
    expect top_up(january) == [(1, "5", 4)] and in_stock("5", "available") == 2

    expect act_on(january, "reopen").status() == 200
    allocate(january)
    expect haven.awards(january, "exact") == [4] and manna.awards(january, "exact") == [8]
  })
}

test "a change moves no packs, and leaves other agencies and months as they were" {
  with_server(() => {
    (haven, manna, oasis) = usual_month()
    close(january)
    run_month(february, [
      (haven, [line("5", 10)]),
      (manna, [line("5", 10)]),
      (oasis, [line("6", 3)]),
    ])
    open_month(march)
    haven.ask(march, [line("4", 1)])
    for size in ["5", "6"] { donate(size, 5) }

    var views: List<Text> = ["/stock", "/months/{february}/reservations"]
    for (partner, month) in [
      (manna, february),
      (oasis, february),
      (haven, january),
      (haven, march),
    ] {
      for leaf in ["request", "allocation"] { views.push(partner.path(month, leaf)) }
    }

    before = seen_at(views)
    haven.change(february, [line("5", 20), line("6", 5)])
    expect seen_at(views) == before
    haven.change(february, [line("5", 6)])
    expect seen_at(views) == before
  })
}

// ## Substitutes

test "a substitute that's newly allowed waits for a top-up" {
  with_server(() => {
    (haven, _, _) = usual_month()
    donate("6", 5)
    expect top_up(january).is_empty()
    haven.change(january, [line("5", 10, "larger")])
    expect in_stock("6", "available") == 5
    expect top_up(january) == [(1, "6", 4)]
    expect haven.awards(january, "exact") == [6] and haven.awards(january, "larger") == [4]
  })
}

// Allocates January to one agency, which asked for 10 of size 5 and gets these packs of size 6.
fn partner_with_substitutes(packs: Int) -> Partner {
  haven = add_partner("Haven")
  donate("6", packs)
  run_month(january, [(haven, [line("5", 10, "larger")])])
  haven
}

test "substitutes can be stopped, and those that a line holds still count toward it" {
  with_server(() => {
    haven = partner_with_substitutes(2)
    expect pick_up(director(), haven, january, [line("6", 2)]).status() == 201
    haven.change(january, [line("5", 10, "neither")])
    expect haven.awards(january, "larger") == [2]

    donate("6", 8)
    expect top_up(january).is_empty()
    expect director().get("/shopping-list").json_at("items")
      == `[{"size":"5","unmet":8,"available":0,"to_buy":8}]`

    donate("5", 20)
    expect top_up(january) == [(1, "5", 8)]
    expect haven.awards(january, "exact") == [8] and haven.awards(january, "larger") == [2]
    expect haven.send_change(january, [line("5", 9)]).status() == 409
  })
}

test "a lost substitute is only made up in the sizes that its line now allows" {
  with_server(() => {
    haven = partner_with_substitutes(4)
    haven.change(january, [line("5", 10, "smaller")])
    expect haven.allocation(january).int_at("reservations.0.waiting") == 4
    expect haven.lose(january, [line("6", 3)]).status() == 201 and haven.lacks(january, "5") == 9

    for size in ["6", "4"] { donate(size, 5) }
    expect top_up(january) == [(1, "4", 5)] and haven.lacks(january, "5") == 4
    expect ["larger", "smaller", "lost"].flat_map(field => haven.awards(january, field))
      == [4, 5, 3]
  })
}

// ## Refusals

test "after the allocation only a director changes a request, and after closing nobody does" {
  with_server(() => {
    ((haven, manna, _), vi) = (usual_month(), add_account("vi", :volunteer))
    before = requests_and_needs(january)
    (path, raised) = (haven.path(january, "request"), lines_json([line("5", 20)]))
    callers = [haven.client, manna.client, vi]
    expect callers.map(caller => caller.put(path, raised).status()) == [409, 404, 403]
    expect director().put(path, lines_json([line("5", 20), line("5", 20)])).status() == 400
    expect requests_and_needs(january) == before

    close(january)
    expect callers.map(caller => caller.put(path, raised).status()) == [409, 404, 403]
    expect director().put(path, raised).status() == 409
    expect requests_and_needs(january) == before
    expect director().get(path).body == lines_json([line("5", 10, "neither", withdraws: false)])
      and haven.lacks(january, "5") == 4
  })
}

// Its line for size 5 holds two packs each of sizes 4, 5 and 6.
fn Partner.expect_to_keep_six_packs(self) {
  before = requests_and_needs(january)
  too_few: List<List<SentLine>> = [
    [line("5", 5, "either")],
    [line("5", 5, "larger")],
    [line("5", 5, "smaller")],
    [line("4", 10), line("5", 2), line("6", 10)],
    [],
  ]
  for lines in too_few {
    reply = @send_change(january, lines)
    expect reply.status() == 409 and reply.text_at("code") == "already_held"
    expect reply.text_at("error").contains("size 5")
  }

  expect requests_and_needs(january) == before
}

test "a change has to cover what a line holds, whether that's waiting, collected or returned" {
  with_server(() => {
    haven = add_partner("Haven")
    for size in ["4", "5", "6"] { donate(size, 2) }
    run_month(january, [(haven, [line("5", 10, "either")])])

    haven.expect_to_keep_six_packs()
    expect pick_up(director(), haven, january, [line("4", 1), line("5", 2)]).status() == 201
    haven.expect_to_keep_six_packs()
    expect haven.release(january).status() == 200
    haven.expect_to_keep_six_packs()

    haven.change(january, [line("5", 6, "either")])
    expect haven.unmet(january) == "[]"
  })
}

test "a line needn't ask for the packs that it lost, but it stays, and so does its loss" {
  with_server(() => {
    (haven, _, _) = usual_month()
    haven.change(january, [line("5", 10, "larger")])
    donate("6", 1)
    expect top_up(january) == [(1, "6", 1)]
    expect haven.lose(january, [line("5", 2), line("6", 1)]).status() == 201

    haven.change(january, [line("5", 10)])
    expect haven.lacks(january, "5") == 6
    expect haven.send_change(january, [line("5", 3)]).text_at("code") == "already_held"
    haven.change(january, [line("5", 4)])
    expect haven.unmet(january) == "[]" and haven.awards(january, "lost") == [3]

    expect haven.lose(january, [line("5", 4)]).status() == 201 and haven.lacks(january, "5") == 4
    before = requests_and_needs(january)
    dropped = haven.send_change(january, [line("6", 1)])
    expect dropped.status() == 409 and dropped.text_at("code") == "has_losses"
    expect requests_and_needs(january) == before

    haven.change(january, [line("5", 0)])
    expect haven.unmet(january) == "[]" and haven.awards(january, "lost") == [7]
    donate("5", 9)
    expect top_up(january) == [(2, "5", 4)]
  })
}

test "a change with several faults is refused for a withdrawal, then for held packs, then for a loss" {
  with_server(() => {
    haven = add_partner("Haven")
    run_month(january, [(haven, [line("7", 10)])])
    close(january)
    donate("4", 3)
    donate("5", 6)
    withdrawal = line("7", 0, withdraws: true)
    run_month(february, [(haven, [line("4", 3), line("5", 6), withdrawal])])
    expect haven.awards(february, "exact") == [3, 6, 0]
    expect haven.lose(february, [line("4", 3)]).status() == 201

    refusals: List<(List<SentLine>, Text, Text)> = [
      ([], "has_withdrawal", "size 7"),
      ([withdrawal], "already_held", "size 5"),
      ([withdrawal, line("5", 5)], "already_held", "size 5"),
      ([withdrawal, line("5", 6)], "has_losses", "size 4"),
    ]
    for (lines, code, size) in refusals {
      refused = haven.send_change(february, lines)
      expect refused.status() == 409 and refused.text_at("code") == code
      expect refused.text_at("error").contains(size)
    }

    haven.change(february, [withdrawal, line("5", 6), line("4", 0)])
    expect haven.unmet(february) == "[]"
  })
}

// ## Need that was carried over

test "a latecomer is weighed by the shortfall that it brought into the month" {
  with_server(() => {
    (haven, _, oasis) = (add_partner("Haven"), add_partner("Manna"), add_partner("Oasis"))
    run_month(january, [(oasis, [line("7", 10)])])
    close(january)
    donate("5", 4)
    run_month(february, [(haven, [line("5", 10)])])

    oasis.change(february, [line("5", 10)])
    expect oasis.awards(february, "past_shortfall") == [10]
    donate("5", 11)
    expect top_up(february) == [(1, "5", 1), (3, "5", 10)]
  })
}

test "a carried-over need counts once through every change, and comes back unless it's withdrawn" {
  with_server(() => {
    haven = add_partner("Haven")
    run_month(january, [(haven, [line("5", 10)])])
    close(january)
    run_month(march, [])
    changes: List<(List<SentLine>, Int)> = [
      ([line("5", 15, "neither", withdraws: false)], 15),
      ([line("5", 4, "neither", withdraws: false)], 10),
      ([line("5", 4, "neither", withdraws: true)], 4),
      ([line("5", 4, "neither", withdraws: false)], 10),
      ([line("5", 0, "neither", withdraws: true)], 0),
      ([line("5", 0, "neither", withdraws: false)], 10),
      ([], 10),
      ([line("5", 12, "neither", withdraws: false)], 12),
    ]
    for (lines, unmet) in changes {
      expect haven.send_change(march, lines).body == lines_json(lines)
      expect haven.lacks(march, "5") == unmet
      expect haven.awards(march, "past_shortfall").all(packs => packs == 10)
    }

    close(march)
    run_month(april, [(haven, [line("5", 1)])])
    expect haven.awards(april, "past_shortfall") == [12] and haven.lacks(january, "5") == 10
  })
}

test "a change has to say outright whether a withdrawn need stays withdrawn" {
  with_server(() => {
    (haven, manna) = (add_partner("Haven"), add_partner("Manna"))
    run_month(january, [(haven, [line("7", 10)])])
    close(january)
    open_month(february)
    withdrawal = line("7", 0, withdraws: true)
    for partner in [haven, manna] {
      // While the month is open, a withdrawal is replaced like any other line.
      partner.change(february, [withdrawal])
      partner.change(february, [])
      partner.change(february, [withdrawal])
    }

    allocate(february)
    before = requests_and_needs(february)
    for lines in [[line("5", 3)], [line("7", 2)]] {
      refused = haven.send_change(february, lines)
      expect refused.status() == 409 and refused.text_at("code") == "has_withdrawal"
      expect refused.text_at("error").contains("size 7")
    }

    with_null = lines_json([line("5", 3), withdrawal]).replace("true", "null")
    expect director().put(haven.path(february, "request"), with_null).status() == 400
    expect requests_and_needs(february) == before

    size_5 = `{"size":"5","unmet":3,"available":0,"to_buy":3}`
    size_7 = `{"size":"7","unmet":10,"available":0,"to_buy":10}`
    haven.change(february, [line("5", 3), withdrawal])
    expect director().get("/shopping-list").json_at("items") == "[{size_5}]"
    haven.change(february, [line("5", 3), line("7", 0, withdraws: false)])
    expect director().get("/shopping-list").json_at("items") == "[{size_5},{size_7}]"

    // It carried nothing over, so its line withdrew nothing.
    manna.change(february, [])
  })
}

test "a need that's withdrawn after the allocation stays so, unless the month is reopened" {
  is_reopened = each(false, true)
  with_server(() => {
    haven = add_partner("Haven")
    run_month(january, [(haven, [line("5", 10)])])
    close(january)
    run_month(february, [])
    haven.change(february, [line("5", 0, withdraws: true)])
    expect haven.send_change(february, []).text_at("code") == "has_withdrawal"

    if is_reopened {
      expect act_on(february, "reopen").status() == 200
      haven.change(february, [])
      allocate(february)
    }

    close(february)
    run_month(march, [])
    expect haven.lacks(march, "5") == if is_reopened { 10 } else { 0 }
  })
}

// ## Races and failures

test "a request that's lowered at the moment of a top-up never holds more than it asks for" {
  set_time_limit(5m)
  with_server(() => {
    (haven, _, _) = usual_month()
    donate("5", 8)
    statuses = simulate(only: [], () => tasks.map_index(2, i => match i {
      0 => haven.send_change(january, [line("5", 7)]).status()
      else => act_on(january, "top-up").status()
    }))

    expect statuses is [200, 200] | [409, 200]
    packs = if statuses[0] == 200 { 7 } else { 10 }
    expect haven.awards(january, "requested") == [packs]
      and haven.awards(january, "exact") == [packs]
    expect haven.unmet(january) == "[]" and in_stock("5", "available") == 10 - packs
  })
}

test "a change at the moment of closing is either counted or refused" {
  set_time_limit(5m)
  with_server(() => {
    (haven, _, _) = usual_month()
    statuses = simulate(only: [], () => tasks.map_index(2, i => match i {
      0 => haven.send_change(january, [line("5", 20)]).status()
      else => act_on(january, "close").status()
    }))

    expect statuses is [200, 200] | [409, 200]
    expect haven.lacks(january, "5") == if statuses[0] == 200 { 14 } else { 4 }
  })
}

test "a change is saved whole or not at all, whatever fails" {
  set_time_limit(5m)
  with_server(() => {
    (haven, _, _) = usual_month()
    reply = simulate(() => haven.send_change(january, [line("5", 20)]))

    state = (
      haven.client.get(haven.path(january, "request")).int_at("lines.0.packs"),
      haven.awards(january, "requested")[0],
      haven.lacks(january, "5"),
    )
    expect state == (20, 20, 14) or (state == (10, 10, 4) and reply.end is not :status(200))
  })
}
