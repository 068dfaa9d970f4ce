import keys
import tasks
import server/scenarios
import ./helpers {
  act_on, add_account, allocate, april, close, director, donate, in_stock, january, line, march,
  open_month, partner_with_packs_waiting, pick_up, run_month, server_keys, top_up, usual_month,
  void, with_key, with_server,
}

with scenarios
with Keys, keys.KeyChecks = server_keys()

// ## Recording a pickup

test "an agency collects its packs over several visits, and no more than those" {
  with_server(() => {
    (haven, vi) = (partner_with_packs_waiting(), add_account("vi", :volunteer))
    expect pick_up(vi, haven, march, [line("5", 6)]).int_at("reservations.1.waiting") == 4
    expect in_stock("5", "on_hand") == 4 and in_stock("5", "reserved") == 4

    expect pick_up(vi, haven, march, [line("5", 1), line("4", 5)]).text_at("code") == "not_reserved"
    expect pick_up(vi, haven, march, [line("3", 1)]).text_at("code") == "not_reserved"
    expect pick_up(vi, haven, march, [line("5", Int.max_value())]).text_at("code") == "not_reserved"
    expect pick_up(vi, haven, march, [line("5", 0)]).status() == 400
    expect pick_up(vi, haven, march, []).status() == 400
    expect pick_up(haven.client, haven, march, [line("5", 1)]).status() == 403

    expect pick_up(vi, haven, march, [line("5", 4), line("4", 4)]).status() == 201
    expect in_stock("5", "on_hand") == 0 and in_stock("4", "on_hand") == 16

    history = haven.pickups(march)
    expect history.int_at("items.size") == 3
    expect history.int_at("items.0.recorded_by") == vi.get("/me").int_at("id")
  })
}

test "a refused pickup names its size as people do" {
  with_server(() => {
    expect pick_up(director(), partner_with_packs_waiting(), march, [line("7", 1)]).text_at("error")
      == "That's more of size 7 than is waiting for them."
  })
}

test "volunteers who record pickups at once can't hand over the same packs" {
  with_server(() => {
    haven = partner_with_packs_waiting()
    volunteers = ["vi", "wes", "xia"].map(name => add_account(name, :volunteer))
    statuses =
      tasks.map_index(3, i => pick_up(volunteers[i], haven, march, [line("5", 4)]).status())
    expect statuses.sorted() == [201, 201, 409]
    expect in_stock("5", "on_hand") == 2 and in_stock("5", "reserved") == 2
  })
}

test "a pickup that's retried under its key counts once, whatever failed the first time" {
  set_time_limit(5m)
  with_server(() => {
    haven = partner_with_packs_waiting()
    vi = with_key(add_account("vi", :volunteer), "first visit")
    _ = simulate(() => pick_up(vi, haven, march, [line("5", 3)]))
    expect pick_up(vi, haven, march, [line("5", 3)]).int_at("reservations.1.collected") == 3
    expect in_stock("5", "on_hand") == 7 and in_stock("5", "reserved") == 7
  })
}

test "a pickup that's sent twice at once under its key counts once" {
  with_server(() => {
    haven = partner_with_packs_waiting()
    vi = with_key(add_account("vi", :volunteer), "first visit")
    expect tasks.map_index(2, _ => pick_up(vi, haven, march, [line("5", 3)]).status()) == [201, 201]
    expect in_stock("5", "on_hand") == 7
  })
}

test "a pickup that was refused can be sent again under its key, and then counts once" {
  with_server(() => {
    ((haven, _, _), keyed) = (usual_month(), with_key(director(), "k1"))
    refused = pick_up(keyed, haven, january, [line("5", 8)])
    expect refused.status() == 409 and refused.text_at("code") == "not_reserved"

    donate("5", 8)
    _ = top_up(january)
    for _ in 0..2 {
      expect pick_up(keyed, haven, january, [line("5", 8)]).status() == 201
    }

    got = haven.allocation(january)
    expect got.int_at("reservations.0.collected") == 8 and got.int_at("reservations.0.waiting") == 2
  })
}

// ## Voiding a pickup

test "a void pickup stays listed, and its packs are waiting again" {
  with_server(() => {
    ((haven, manna, _), vi) = (usual_month(on_hand: 20), add_account("vi", :volunteer))
    expect pick_up(vi, haven, january, [line("5", 10)]).status() == 201
    mistyped = haven.last_pickup(january)
    expect void(vi, manna, january, mistyped).status() == 404
    expect void(haven.client, haven, january, mistyped).status() == 403

    reply = void(vi, haven, january, mistyped)
    expect reply.status() == 200 and reply.int_at("reservations.0.collected") == 0
    expect reply.int_at("reservations.0.waiting") == 10 and in_stock("5", "on_hand") == 20
    expect void(vi, haven, january, mistyped).status() == 409
    expect act_on(january, "reopen").status() == 409

    expect pick_up(vi, haven, january, [line("5", 1)]).status() == 201
    expect in_stock("5", "on_hand") == 19
    listed = haven.pickups(january)
    expect listed.int_at("items.size") == 2 and listed.int_at("items.0.packs") == 10
    expect listed.json_at("items.0.voided") == "true"
      and listed.json_at("items.1.voided") == "false"
    expect not listed.json_at("items.1").contains("voided_by")

    close(january)
    expect void(vi, haven, january, haven.last_pickup(january)).status() == 409
  })
}

test "one line of a visit is voided by itself, and shows who voided it" {
  with_server(() => {
    (haven, vi) = (partner_with_packs_waiting(), add_account("vi", :volunteer))
    expect pick_up(director(), haven, march, [line("4", 3), line("5", 6)]).status() == 201
    reply = void(vi, haven, march, haven.last_pickup(march))
    expect reply.int_at("reservations.0.collected") == 3 and in_stock("4", "on_hand") == 17
    expect reply.int_at("reservations.1.collected") == 0 and in_stock("5", "on_hand") == 10
    expect haven.pickups(march).int_at("items.1.voided_by") == vi.get("/me").int_at("id")
  })
}

test "a pickup isn't found under another month, whatever that month's status" {
  with_server(() => {
    (haven, _, _) = usual_month(on_hand: 20)
    close(january)
    run_month(march, [(haven, [line("5", 10)])])
    open_month(april)
    expect pick_up(director(), haven, march, [line("5", 1)]).status() == 201
    id = haven.last_pickup(march)
    for month in [january, "2027-02", april] {
      expect void(director(), haven, month, id).status() == 404
    }

    close(march)
    haven.ask(april, [line("5", 10)])
    allocate(april)
    expect void(director(), haven, april, id).status() == 404
  })
}

test "a pickup that's voided twice as its month closes gives its packs back at most once" {
  set_time_limit(5m)
  with_server(() => {
    haven = partner_with_packs_waiting()
    for _ in 0..2 {
      expect pick_up(director(), haven, march, [line("5", 3)]).status() == 201
    }

    id = haven.last_pickup(march)
    statuses = simulate(only: [], () => tasks.map_index(3, i => match i {
      2 => act_on(march, "close").status()
      else => void(director(), haven, march, id).status()
    }))

    expect statuses is [200, 409, 200] | [409, 200, 200] | [409, 409, 200]
    left = if statuses[..2].has(200) { 7 } else { 4 }
    expect haven.allocation(march).int_at("reservations.1.returned") == left
    expect in_stock("5", "on_hand") == left and in_stock("5", "available") == left
  })
}
