// top_ups.tests has what a top-up then does with a released agency.
import keys
import tasks
import server/scenarios
import ./helpers {
  act_on, add_account, add_partner, close, delete_month, director, donate, february, in_stock,
  january, line, lines_json, march, open_month, partner_with_packs_waiting, pick_up, run_month,
  seen_at, server_keys, top_up, usual_month, with_key, with_server,
}

with scenarios
with Keys, keys.KeyChecks = server_keys()

// ## Releasing an agency

test "a released agency's waiting packs are available at once, and nothing else changes" {
  with_server(() => {
    (haven, manna, _) = usual_month(asking: 3)
    expect pick_up(director(), haven, january, [line("5", 1)]).status() == 201
    (others, awards) = (manna.allocation(january).body, haven.allocation(january).json_at("awards"))

    reply = haven.release(january)
    expect reply.status() == 200
    expect reply.json_at("reservations")
      == `[{"agency_id":1,"size":"5","allocated":4,"collected":1,"returned":3,"lost":0,"waiting":0}]`
    expect haven.is_released(january) and in_stock("5", "available") == 3
    expect haven.allocation(january).json_at("awards") == awards
    expect haven.unmet(january) == `[{"size":"5","packs":6}]`
    expect manna.allocation(january).body == others

    close(january)
    expect haven.is_released(january)
  })
}

test "an agency that asked for nothing can be released, until its month is reopened and deleted" {
  with_server(() => {
    haven = add_partner("Haven")
    run_month(january, [])
    expect haven.release(january).body == `{"reservations":[]}` and haven.is_released(january)
    expect act_on(january, "reopen").status() == 200 and not haven.is_released(january)
    expect delete_month(january).status() == 204
  })
}

test "a pickup at the moment of a release is either collected or returned" {
  set_time_limit(5m)
  with_server(() => {
    haven = partner_with_packs_waiting()
    statuses = simulate(only: [], () => tasks.map_index(2, i => match i {
      0 => haven.release(march).status()
      else => pick_up(director(), haven, march, [line("5", 3)]).status()
    }))

    expect statuses is [200, 201] | [200, 409]
    left = if statuses[1] == 201 { 7 } else { 10 }
    expect haven.allocation(march).int_at("reservations.1.returned") == left
    expect in_stock("5", "available") == left and in_stock("4", "available") == 20
  })
}

// ## Giving back some packs

test "a release with lines returns just those packs, once for its key" {
  with_server(() => {
    haven = add_partner("Haven")
    for size in ["5", "6"] { donate(size, 10) }
    run_month(january, [(haven, [line("5", 10), line("6", 10)])])
    expect pick_up(director(), haven, january, [line("5", 1)]).status() == 201

    keyed = with_key(director(), "two too many")
    for _ in 0..2 {
      reply = keyed.post(haven.path(january, "release"), lines_json([line("6", 2)]))
      expect reply.status() == 200
      expect reply.json_at("reservations")
        == `[{"agency_id":1,"size":"5","allocated":10,"collected":1,"returned":0,"lost":0,"waiting":9},`
          + `{"agency_id":1,"size":"6","allocated":10,"collected":0,"returned":2,"lost":0,"waiting":8}]`
    }

    expect haven.unmet(january) == "[]" and not haven.is_released(january)
    expect haven.awards(january, "exact") == [10, 10]
    expect in_stock("6", "available") == 2 and top_up(january).is_empty()

    rest = director().post(haven.path(january, "release"), `{}`)
    expect rest.int_at("reservations.0.returned") == 9
    expect rest.int_at("reservations.1.returned") == 10 and haven.is_released(january)
  })
}

test "two directors who use the same key each give back their packs once" {
  with_server(() => {
    (haven, _, _) = usual_month()
    directors = [director(), add_account("deputy", :director)].map(each => with_key(each, "k1"))
    for caller in directors + directors {
      expect caller.post(haven.path(january, "release"), lines_json([line("5", 2)])).status() == 200
    }

    got = haven.allocation(january)
    expect got.int_at("reservations.0.returned") == 4 and got.int_at("reservations.0.waiting") == 2
    expect in_stock("5", "available") == 4
  })
}

test "a mistyped request is lowered to what it holds, and the rest is given back and shared" {
  with_server(() => {
    (haven, manna) = (add_partner("Haven"), add_partner("Manna"))
    donate("5", 22)
    run_month(january, [(haven, [line("5", 100)]), (manna, [line("5", 10)])])
    expect haven.awards(january, "exact") == [20] and manna.awards(january, "exact") == [2]
    expect pick_up(director(), manna, january, [line("5", 1)]).status() == 201

    expect haven.send_change(january, [line("5", 10)]).status() == 409
    haven.change(january, [line("5", 20)])
    expect haven.give_back(january, [line("5", 10)]).status() == 200
    expect top_up(january) == [(2, "5", 8)] and in_stock("5", "available") == 2
    expect haven.allocation(january).int_at("reservations.0.waiting") == 10
    expect haven.unmet(january) == "[]" and manna.unmet(january) == "[]"
  })
}

test "only a director gives back packs that are waiting, and a short line is still topped up" {
  with_server(() => {
    ((haven, manna, _), vi) = (usual_month(), add_account("vi", :volunteer))
    open_month(february)
    views: List<Text> = ["/stock", haven.path(january, "allocation")]
    before = seen_at(views)

    for packs in [7, Int.max_value()] {
      refused = haven.give_back(january, [line("5", packs)])
      expect refused.status() == 409 and refused.text_at("code") == "not_reserved"
    }

    partly_waiting = haven.give_back(january, [line("5", 1), line("7", 1)])
    expect partly_waiting.status() == 409 and partly_waiting.text_at("error").contains("size 7")
    expect haven.give_back(february, [line("5", 1)]).text_at("code") == "wrong_status"
    expect haven.give_back(march, [line("5", 1)]).status() == 404

    release = haven.path(january, "release")
    for body in [
      lines_json([]),
      `{"lines":null}`,
      lines_json([line("5", 0)]),
      lines_json([line("5", 1), line("5", 1)]),
      `{"line":[{"size":"5","packs":2}]}`,
    ] {
      expect director().post(release, body).status() == 400
    }

    for (caller, status) in [(vi, 403), (haven.client, 403), (manna.client, 404)] {
      expect caller.post(release, lines_json([line("5", 2)])).status() == status
    }

    expect seen_at(views) == before

    expect haven.give_back(january, [line("5", 2)]).status() == 200
    donate("5", 20)
    expect top_up(january) == [(1, "5", 4), (2, "5", 4)] and in_stock("5", "available") == 14
    expect haven.allocation(january).json_at("reservations")
      == `[{"agency_id":1,"size":"5","allocated":10,"collected":0,"returned":2,"lost":0,"waiting":8}]`
  })
}

test "of a pickup and a release of the same packs at once, exactly one is saved" {
  set_time_limit(5m)
  with_server(() => {
    haven = partner_with_packs_waiting()
    statuses = simulate(only: [], () => tasks.map_index(2, i => match i {
      0 => haven.give_back(march, [line("5", 6)]).status()
      else => pick_up(director(), haven, march, [line("5", 6)]).status()
    }))

    expect statuses is [200, 409] | [409, 201]
    expect in_stock("5", "reserved") == 4
    expect in_stock("5", "available") == if statuses[0] == 200 { 6 } else { 0 }
  })
}
