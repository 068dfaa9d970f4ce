// Top-ups, through the server.
import keys
import tasks
import server/scenarios
import ./helpers {
  act_on, add_account, add_partner, allocate, close, director, donate, enter_stock, february,
  in_stock, january, line, march, open_month, pick_up, run_month, seen_at, server_keys, top_up,
  usual_month, void, with_server,
}

with scenarios
with Keys, keys.KeyChecks = server_keys()

test "late donations are shared out as they come, even after a pickup" {
  with_server(() => {
    (haven, manna) = (add_partner("Haven"), add_partner("Manna"))
    donate("5", 12)
    run_month(january, [(haven, [line("5", 10)]), (manna, [line("5", 20)])])
    expect haven.awards(january, "exact") == [4] and manna.awards(january, "exact") == [8]
    expect pick_up(director(), haven, january, [line("5", 4)]).status() == 201

    donate("5", 9)
    expect act_on(january, "top-up").body
      == `{"added":[{"agency_id":1,"size":"5","packs":3},{"agency_id":2,"size":"5","packs":6}]}`
    expect haven.allocation(january).json_at("reservations")
      == `[{"agency_id":1,"size":"5","allocated":7,"collected":4,"returned":0,"lost":0,"waiting":3}]`
    expect haven.lacks(january, "5") == 3 and manna.lacks(january, "5") == 6
    expect director().get("/shopping-list").int_at("items.0.to_buy") == 9
    expect act_on(january, "top-up").body == `{"added":[]}`

    donate("5", 20)
    expect top_up(january) == [(1, "5", 3), (2, "5", 6)] and in_stock("5", "available") == 11
    expect director().get("/shopping-list").int_at("items.size") == 0
  })
}

test "a top-up keeps the allocation's weights, and gives nothing beyond a request" {
  with_server(() => {
    (haven, manna) = (add_partner("Haven"), add_partner("Manna"))
    run_month(january, [(manna, [line("5", 14)])])
    close(january)
    donate("5", 6)
    run_month(february, [(haven, [line("5", 10)]), (manna, [line("5", 10)])])
    expect haven.awards(february, "exact") == [2] and manna.awards(february, "exact") == [4]

    donate("5", 7)
    expect top_up(february) == [(1, "5", 2), (2, "5", 5)]
    expect manna.awards(february, "past_shortfall") == [14]
    donate("5", 20)
    expect top_up(february) == [(1, "5", 6), (2, "5", 1)]
    expect manna.lacks(february, "5") == 4 and in_stock("5", "available") == 13
    expect manna.lacks(january, "5") == 14
  })
}

test "top-ups pass over a released agency, for that month only" {
  with_server(() => {
    (haven, _, _) = usual_month(asking: 3)
    expect pick_up(director(), haven, january, [line("5", 1)]).status() == 201
    expect haven.release(january).int_at("reservations.0.returned") == 3
    expect top_up(january) == [(2, "5", 2), (3, "5", 1)]
    expect pick_up(director(), haven, january, [line("5", 1)]).status() == 409

    voided = void(director(), haven, january, haven.last_pickup(january))
    expect voided.int_at("reservations.0.waiting") == 1 and haven.is_released(january)
    donate("5", 20)
    expect top_up(january) == [(2, "5", 4), (3, "5", 5)]
    expect haven.release(january).int_at("reservations.0.returned") == 4
    expect in_stock("5", "available") == 12

    close(january)
    run_month(february, [(haven, [line("5", 10)])])
    expect haven.awards(february, "past_shortfall") == [6]
      and haven.awards(february, "exact") == [10]
    expect haven.allocation(february).json_at("released") == "false"
    expect haven.lose(february, [line("5", 1)]).status() == 201
    expect top_up(february) == [(1, "5", 1)]
  })
}

test "a top-up offers substitutes, and never swaps them for a better size" {
  with_server(() => {
    (haven, manna) = (add_partner("Haven"), add_partner("Manna"))
    donate("5", 2)
    run_month(january, [(haven, [line("4", 6, "larger")]), (manna, [line("5", 4)])])
    expect manna.awards(january, "exact") == [2]

    donate("5", 5)
    expect top_up(january) == [(1, "5", 3), (2, "5", 2)]
    expect haven.unmet(january) == `[{"size":"4","packs":3}]`
    donate("4", 10)
    expect top_up(january) == [(1, "4", 3)] and in_stock("4", "available") == 7
    expect haven.awards(january, "exact") == [3] and haven.awards(january, "larger") == [3]
  })
}

test "a top-up makes up lost packs in their turn" {
  with_server(() => {
    (haven, manna, oasis) = usual_month(asking: 3)
    expect manna.lose(january, [line("5", 3)]).status() == 201
    donate("5", 4)
    expect top_up(january) == [(1, "5", 1), (2, "5", 3)]
    expect [haven, manna, oasis].map(partner => partner.lacks(january, "5")) == [5, 6, 6]

    donate("5", 20)
    expect top_up(january) == [(1, "5", 5), (2, "5", 6), (3, "5", 6)]
    expect ["requested", "exact", "lost"].flat_map(field => manna.awards(january, field))
      == [10, 13, 3]
    expect manna.allocation(january).json_at("reservations")
      == `[{"agency_id":2,"size":"5","allocated":13,"collected":0,"returned":0,"lost":3,"waiting":10}]`
    expect director().get("/months/{january}/unmet-need").int_at("packs") == 0
    expect in_stock("5", "available") == 3
  })
}

test "a loss stays where it fell, and a later one falls on the packs that aren't yet lost" {
  with_server(() => {
    haven = add_partner("Haven")
    donate("5", 5)
    run_month(january, [(haven, [line("5", 5), line("6", 3, "smaller")])])
    expect haven.lose(january, [line("5", 2)]).int_at("reservations.0.allocated") == 5

    donate("5", 4)
    expect top_up(january) == [(1, "5", 4)]
    expect haven.awards(january, "exact") == [7, 0] and haven.awards(january, "smaller") == [0, 2]
    expect haven.awards(january, "lost") == [2, 0]
    expect haven.unmet(january) == `[{"size":"6","packs":1}]`

    expect haven.lose(january, [line("5", 3)]).int_at("reservations.0.waiting") == 4
    expect haven.awards(january, "lost") == [3, 2]
    expect haven.unmet(january) == `[{"size":"5","packs":1},{"size":"6","packs":3}]`
  })
}

test "the largest request can be lost and made up again and again" {
  with_server(() => {
    haven = add_partner("Haven")
    donate("5", 400_000)
    run_month(january, [(haven, [line("5", 100_000)])])
    for _ in 0..2 {
      expect haven.lose(january, [line("5", 100_000)]).status() == 201
      expect top_up(january) == [(1, "5", 100_000)]
    }

    expect haven.awards(january, "exact") == [300_000]
      and haven.awards(january, "lost") == [200_000]
    expect director().get("/months/{january}/awards").int_at("items.0.exact") == 300_000
    expect top_up(january).is_empty()
  })
}

test "reopening undoes top-ups and releases" {
  with_server(() => {
    (haven, manna, oasis) = usual_month(asking: 3)
    expect haven.release(january).status() == 200
    donate("5", 3)
    expect top_up(january) == [(2, "5", 4), (3, "5", 3)]
    expect act_on(january, "reopen").status() == 200 and in_stock("5", "available") == 15

    allocate(january)
    for partner in [haven, manna, oasis] {
      got = partner.allocation(january)
      expect got.int_at("reservations.0.waiting") == 5
        and got.int_at("reservations.0.returned") == 0
      expect got.json_at("released") == "false"
    }
  })
}

test "only a director tops up or releases, in an allocated month, and a refusal changes nothing" {
  with_server(() => {
    ((haven, manna, _), vi) = (usual_month(asking: 3), add_account("vi", :volunteer))
    open_month(february)
    donate("5", 3)
    views: List<Text> = [
      "/stock",
      haven.path(january, "allocation"),
      haven.path(february, "allocation"),
    ]
    before = seen_at(views)

    actions = ["top-up", "agencies/1/release"]
    for action in actions {
      for caller in [vi, haven.client] {
        expect caller.post("/months/{january}/{action}", "").status() == 403
      }

      expect act_on(march, action).status() == 404 and act_on(february, action).status() == 409
    }

    expect act_on(january, "agencies/99/release").status() == 404
    expect manna.client.post(haven.path(january, "release"), "").status() == 404
    expect seen_at(views) == before

    close(january)
    for action in actions { expect act_on(january, action).status() == 409 }
  })
}

test "two top-ups and a write-off at once promise each pack once" {
  set_time_limit(5m)
  with_server(() => {
    _ = usual_month(asking: 3)
    donate("5", 6)
    replies = simulate(only: [], () => tasks.map_index(3, i => match i {
      0 => enter_stock("5", -3)
      else => act_on(january, "top-up")
    }))

    expect replies[0].status() is 201 | 409
    expect replies[1..].map(reply => reply.int_at("added.size")).sorted() == [0, 3]
    on_hand = if replies[0].status() == 201 { 15 } else { 18 }
    expect in_stock("5", "on_hand") == on_hand and in_stock("5", "reserved") == on_hand
    expect director().get("/months/{january}/unmet-need").int_at("packs") == 30 - on_hand
  })
}

test "a top-up at the moment of a release leaves nothing waiting for that agency" {
  set_time_limit(5m)
  with_server(() => {
    (haven, manna, _) = usual_month(asking: 3)
    donate("5", 6)
    statuses = simulate(only: [], () => tasks.map_index(2, i => match i {
      0 => haven.release(january).status()
      else => act_on(january, "top-up").status()
    }))

    expect statuses == [200, 200]
      and haven.allocation(january).int_at("reservations.0.waiting") == 0
    got = (haven.awards(january, "exact")[0], manna.awards(january, "exact")[0])
    expect (got, in_stock("5", "available")) is ((4, 9), 0) | ((6, 6), 6)
  })
}

test "a release and a top-up are each saved whole or not at all, whatever fails" {
  set_time_limit(5m)
  is_release = each(true, false)
  with_server(() => {
    (haven, _, _) = usual_month(asking: 3)
    donate("5", 6)
    _ = simulate(() => if is_release { haven.release(january) } else { act_on(january, "top-up") })

    state = (
      haven.is_released(january),
      haven.awards(january, "exact")[0],
      haven.lacks(january, "5"),
      in_stock("5", "available"),
    )
    expect state == (false, 4, 6, 6)
      or state == if is_release { (true, 4, 6, 10) } else { (false, 6, 4, 0) }
  })
}
