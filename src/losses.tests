import keys
import tasks
import server/scenarios
import ./helpers {
  act_on, add_account, add_partner, allocate, april, close, director, donate, february, in_stock,
  january, line, lines_json, march, open_month, partner_with_packs_waiting, pick_up, run_month,
  seen_at, server_keys, usual_month, with_key, with_server,
}

with scenarios
with Keys, keys.KeyChecks = server_keys()

test "lost packs are written off, bought again and remembered once" {
  with_server(() => {
    (haven, manna, _) = usual_month(on_hand: 20)
    expect pick_up(director(), haven, january, [line("5", 10)]).status() == 201
    reply = manna.lose(january, [line("5", 4)])
    expect reply.status() == 201
    expect reply.json_at("reservations.0")
      == `{"agency_id":2,"size":"5","allocated":10,"collected":0,"returned":0,"lost":4,"waiting":6}`
    expect director().get("/stock").json_at("sizes.5")
      == `{"size":"5","on_hand":6,"reserved":6,"available":0}`
    expect director().get("/stock/entries").int_at("items.0.packs") == -4

    expect pick_up(director(), manna, january, [line("5", 6)]).status() == 201
    close(january)
    got = manna.allocation(january)
    expect got.int_at("reservations.0.returned") == 0 and got.int_at("awards.0.exact") == 10
    expect manna.unmet(january) == `[{"size":"5","packs":4}]` and haven.unmet(january) == "[]"
    expect director().get("/shopping-list").int_at("items.0.to_buy") == 4

    donate("5", 12)
    run_month(february, [(haven, [line("5", 10)]), (manna, [line("5", 10)])])
    awards = director().get("/months/{february}/awards")
    expect awards.int_at("items.1.past_shortfall") == 4
    expect awards.int_at("items.0.exact") == 5 and awards.int_at("items.1.exact") == 7
    expect haven.unmet(february) == `[{"size":"5","packs":5}]`
    expect manna.unmet(february) == `[{"size":"5","packs":3}]`
  })
}

test "packs that are lost again after being requested again still count once" {
  (withdraws, left) = each((false, 7), (true, 4))
  with_server(() => {
    (haven, _, _) = usual_month(on_hand: 20)
    expect haven.lose(january, [line("5", 7)]).status() == 201
    close(january)

    run_month(march, [(haven, [line("5", 4, withdraws: withdraws)])])
    expect haven.lose(march, [line("5", 4)]).status() == 201
    expect haven.allocation(march).int_at("unmet.0.packs") == left
  })
}

test "losses fall on a size down, then a size up, and last on the size itself" {
  collected = each(0, 4)
  with_server(() => {
    haven = add_partner("Haven")
    donate("5", 12)
    run_month(january, [(haven, [line("4", 4, "larger"), line("5", 5), line("6", 3, "smaller")])])
    if collected > 0 {
      expect pick_up(director(), haven, january, [line("5", collected)]).status() == 201
    }

    expect haven.lose(january, [line("5", 2)]).status() == 201
    expect haven.unmet(january) == `[{"size":"6","packs":2}]`
    expect haven.awards(january, "lost") == [0, 0, 2]
    expect haven.lose(january, [line("5", 6)]).int_at("reservations.0.waiting") == 4 - collected
    expect haven.unmet(january)
      == `[{"size":"4","packs":4},{"size":"5","packs":1},{"size":"6","packs":3}]`
    expect haven.awards(january, "lost") == [4, 1, 3]
    expect director().get("/months/{january}/awards").int_at("items.0.lost") == 4
  })
}

test "only a director records a loss, of packs that are waiting, and a refusal changes nothing" {
  with_server(() => {
    ((haven, manna, _), vi) = (usual_month(on_hand: 20), add_account("vi", :volunteer))
    open_month(march)
    views: List<Text> = ["/stock", "/stock/entries", manna.path(january, "allocation")]
    before = seen_at(views)

    for packs in [11, Int.max_value()] {
      expect manna.lose(january, [line("5", packs)]).status() == 409
    }

    partly_waiting = manna.lose(january, [line("5", 1), line("7", 1)])
    expect partly_waiting.status() == 409 and partly_waiting.text_at("error").contains("size 7")
    expect manna.lose(january, [line("5", 0)]).status() == 400
    expect manna.lose(january, []).status() == 400
    expect manna.lose(january, [line("5", 1), line("5", 1)]).text_at("code") == "repeated_size"
    expect manna.lose(march, [line("5", 1)]).text_at("code") == "wrong_status"
    expect manna.lose(april, [line("5", 1)]).status() == 404
    for (caller, status) in [(vi, 403), (manna.client, 403), (haven.client, 404)] {
      expect caller.post(manna.path(january, "losses"), lines_json([line("5", 1)])).status()
        == status
    }

    expect seen_at(views) == before
    close(january)
    expect manna.lose(january, [line("5", 1)]).text_at("code") == "wrong_status"
  })
}

test "a loss that's sent twice at once under its key makes one stock entry for each line" {
  with_server(() => {
    haven = partner_with_packs_waiting()
    keyed = with_key(director(), "the leak")
    body = lines_json([line("4", 1), line("5", 3)], note: "Roof leak")
    expect tasks.map_index(2, _ => keyed.post(haven.path(march, "losses"), body).status())
      == [201, 201]

    entries = director().get("/stock/entries")
    expect entries.int_at("items.size") == 4
    expect entries.int_at("items.0.packs") == -3 and entries.text_at("items.0.note") == "Roof leak"
    expect entries.int_at("items.1.packs") == -1 and entries.text_at("items.1.note") == "Roof leak"
    expect haven.unmet(march) == `[{"size":"4","packs":1},{"size":"5","packs":3}]`
  })
}

test "reopening a month leaves its lost packs written off, and works out its needs afresh" {
  with_server(() => {
    (haven, manna, _) = usual_month(on_hand: 20)
    expect manna.lose(january, [line("5", 4)]).status() == 201
    expect act_on(january, "reopen").status() == 200
    expect in_stock("5", "on_hand") == 16 and in_stock("5", "available") == 16

    allocate(january)
    for partner in [haven, manna] {
      got = partner.allocation(january)
      expect got.int_at("reservations.0.waiting") == 8 and got.int_at("reservations.0.lost") == 0
      expect got.json_at("unmet") == `[{"size":"5","packs":2}]`
    }
  })
}

test "of a pickup and a loss of the same packs at once, exactly one is saved" {
  set_time_limit(5m)
  with_server(() => {
    haven = partner_with_packs_waiting()
    statuses = simulate(only: [], () => tasks.map_index(2, i => match i {
      0 => haven.lose(march, [line("5", 6)]).status()
      else => pick_up(director(), haven, march, [line("5", 6)]).status()
    }))

    expect statuses.sorted() == [201, 409]
    expect haven.unmet(march) == if statuses[0] == 201 { `[{"size":"5","packs":6}]` } else { "[]" }
    close(march)
    expect haven.allocation(march).int_at("reservations.1.returned") == 4
    expect in_stock("5", "on_hand") == 4
  })
}
