// top_ups.tests has the tests of top-ups.
import keys
import tasks
import server/scenarios
import ./helpers {
  act_on, add_account, add_partner, allocate, april, close, director, donate, enter_stock, in_stock,
  line, march, month_json, open_month, partner_with_packs_waiting, pick_up, run_month, server_keys,
  with_server,
}

with scenarios
with Keys, keys.KeyChecks = server_keys()

// ## Allocating

test "a scarce size is shared, a neighbor fills a gap, and the packs are reserved" {
  with_server(() => {
    (haven, manna) = (add_partner("Haven"), add_partner("Manna"))
    donate("5", 15)
    donate("6", 20)
    run_month(march, [(manna, [line("5", 10)]), (haven, [line("5", 20, "larger"), line("6", 3)])])

    got = haven.allocation(march)
    expect got.int_at("awards.0.exact") == 10 and got.int_at("awards.0.larger") == 10
    expect got.int_at("reservations.size") == 2 and got.int_at("reservations.1.waiting") == 13
    expect manna.allocation(march).json_at("reservations")
      == `[{"agency_id":2,"size":"5","allocated":5,"collected":0,"returned":0,"lost":0,"waiting":5}]`

    expect director().get("/months/{march}/awards").int_at("items.size") == 3
    expect director().get("/months/{march}/reservations").int_at("items.size") == 3
    expect in_stock("6", "reserved") == 13 and in_stock("6", "available") == 7
    expect enter_stock("6", -8).text_at("code") == "not_available"
    expect enter_stock("6", -7).status() == 201
  })
}

test "months are allocated once and in order, which fixes their requests" {
  with_server(() => {
    haven = add_partner("Haven")
    open_month(march)
    open_month(april)
    expect act_on(april, "allocate").text_at("code") == "out_of_order"
    expect add_account("vi", :volunteer).post("/months/{march}/allocate", "").status() == 403
    allocate(march)
    expect act_on(march, "allocate").text_at("error")
      == "That month is allocated, and has to be open."
    expect act_on(april, "allocate").text_at("code") == "out_of_order"
    expect director().post("/months", month_json("2027-02")).text_at("code") == "out_of_order"
    expect haven.send_request(march, [line("5", 1)]).text_at("code") == "wrong_status"
  })
}

test "two allocations, a write-off and a smaller request at once promise nothing extra" {
  with_server(() => {
    haven = add_partner("Haven")
    donate("5", 10)
    open_month(march)
    haven.ask(march, [line("5", 10)])
    statuses = tasks.map_index(4, i => match i {
      0 => enter_stock("5", -4).status()
      1 => haven.send_request(march, [line("5", 8)]).status()
      else => act_on(march, "allocate").status()
    })

    expect statuses[0] is 201 | 409 and statuses[1] is 200 | 409
    expect statuses[2..].sorted() == [200, 409]
    on_hand = if statuses[0] == 201 { 6 } else { 10 }
    asked = if statuses[1] == 200 { 8 } else { 10 }
    expect in_stock("5", "on_hand") == on_hand and in_stock("5", "reserved") == min(on_hand, asked)
  })
}

// ## Closing and reopening

test "uncollected packs return to the pool, and go out again next month" {
  with_server(() => {
    (haven, manna) = (partner_with_packs_waiting(), add_partner("Manna"))
    expect pick_up(director(), haven, march, [line("5", 3)]).status() == 201
    close(march)
    expect haven.allocation(march).int_at("reservations.1.returned") == 7
    expect in_stock("5", "available") == 7 and in_stock("4", "available") == 20
    expect pick_up(director(), haven, march, [line("5", 1)]).text_at("code") == "wrong_status"
    expect act_on(march, "close").text_at("code") == "wrong_status"

    open_month(april)
    expect act_on(april, "close").text_at("code") == "wrong_status"
    manna.ask(april, [line("5", 9)])
    allocate(april)
    expect manna.allocation(april).int_at("awards.0.exact") == 7
  })
}

test "a pickup at the moment of closing is either collected or returned" {
  with_server(() => {
    haven = partner_with_packs_waiting()
    statuses = tasks.map_index(2, i => match i {
      0 => act_on(march, "close").status()
      else => pick_up(director(), haven, march, [line("5", 3)]).status()
    })

    expect statuses[0] == 200 and statuses[1] is 201 | 409
    left = if statuses[1] == 201 { 7 } else { 10 }
    expect haven.allocation(march).int_at("reservations.1.returned") == left
    expect in_stock("5", "on_hand") == left and in_stock("5", "available") == left
  })
}

test "a month can be reopened and allocated again, until its first pickup" {
  with_server(() => {
    (haven, manna) = (partner_with_packs_waiting(), add_partner("Manna"))
    expect act_on(march, "reopen").text_at("status") == "open"
    expect haven.allocation(march).int_at("awards.size") == 0 and in_stock("5", "available") == 10

    manna.ask(march, [line("5", 10)])
    allocate(march)
    expect haven.allocation(march).int_at("reservations.1.waiting") == 5

    // The shortfall of an allocation that was undone isn't remembered.
    expect act_on(march, "reopen").status() == 200
    donate("5", 10)
    allocate(march)
    expect manna.allocation(march).int_at("awards.0.past_shortfall") == 0
    expect manna.allocation(march).int_at("unmet.size") == 0

    expect pick_up(director(), manna, march, [line("5", 1)]).status() == 201
    expect act_on(march, "reopen").text_at("code") == "has_pickups"
    close(march)
    expect act_on(march, "reopen").text_at("code") == "wrong_status"
  })
}

test "of a pickup and a reopening at once, exactly one is saved" {
  set_time_limit(5m)
  with_server(() => {
    haven = partner_with_packs_waiting()
    statuses = simulate(only: [], () => tasks.map_index(2, i => match i {
      0 => act_on(march, "reopen").status()
      else => pick_up(director(), haven, march, [line("5", 3)]).status()
    }))

    expect statuses == [200, 409] or statuses == [409, 201]
    shelf = (in_stock("5", "on_hand"), in_stock("5", "reserved"))
    expect shelf == if statuses[0] == 200 { (10, 0) } else { (7, 7) }
  })
}
