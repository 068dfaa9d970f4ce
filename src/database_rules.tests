// Each of Postgres's rules is sent a write that breaks it.
import keys
import sql
import server/scenarios
import ./helpers {
  act_on, add_partner, april, close, director, donate, in_stock, is_refused, january, line, march,
  partner_with_packs_waiting, pick_up, requests_and_needs, run_month, server_keys, usual_month,
  with_server,
}

with scenarios
with Keys, keys.KeyChecks = server_keys()

// ## Packs and requests

test "the database itself refuses to promise or hand over too much" {
  with_server(() => {
    _ = partner_with_packs_waiting()
    expect is_refused("update award set larger = 1", "award_within_request")
    expect is_refused("update award set larger = 2, lost_exact = 1", "award_within_request")
    expect is_refused("update award set lost_larger = 1", "lost_within_award")
    expect is_refused("update request_line set packs = 1", "award_has_request")
    expect is_refused("update reservation set allocated = 11", "reservations_match_awards")
    expect is_refused(
      """
        with moved as (update award set exact = 3, larger = 1 where size = 'size_4')
        update reservation set allocated = case size when 'size_5' then 11 else 3 end
        """,
      "waiting_packs_are_on_hand",
    )
    expect is_refused("update stock set on_hand = 9", "on_hand_adds_up")
    expect is_refused(
      """
        with taken as (update stock set on_hand = 9 where size = 'size_5')
        insert into stock_entry (size, packs, note, recorded_by) values ('size_5', -1, '', 1)
        """,
      "waiting_packs_are_on_hand",
    )
    expect is_refused(
      "update reservation set collected = allocated, returned = 1",
      "packs_leave_once",
    )
    expect is_refused("update reservation set returned = allocated, lost = 1", "packs_leave_once")
  })
}

test "the database refuses a reservation that isn't what the agency was awarded" {
  with_server(() => {
    (_, _) = (partner_with_packs_waiting(), add_partner("Manna"))
    rule = "reservations_match_awards"
    expect is_refused("update reservation set allocated = 5 where size = 'size_4'", rule)
    expect is_refused("update reservation set allocated = 3 where size = 'size_4'", rule)
    expect is_refused("update reservation set agency_id = 2", rule)
    expect is_refused("insert into reservation values ('2027-03', 2, 'size_4', 1)", rule)
    expect is_refused("update award set exact = 0, larger = exact where size = 'size_4'", rule)
    expect is_refused("delete from reservation", rule)
    expect is_refused("delete from award", rule)
  })
}

test "the database refuses totals that differ from the stock entries and the pickups" {
  with_server(() => {
    expect pick_up(director(), partner_with_packs_waiting(), march, [line("4", 3)]).status() == 201
    expect is_refused("update stock set on_hand = on_hand + 1", "on_hand_adds_up")
    expect is_refused("update stock set on_hand = 16 where size = 'size_4'", "on_hand_adds_up")
    expect is_refused(
      "insert into stock_entry (size, packs, note, recorded_by) values ('size_1', 1, '', 1)",
      "on_hand_adds_up",
    )

    rule = "collected_adds_up"
    expect is_refused("update reservation set collected = 0", rule)
    expect is_refused("update reservation set collected = 4", rule)
    expect is_refused(
      """
        with taken as (update stock set on_hand = on_hand - 1 where size = 'size_4')
        insert into pickup (month, agency_id, size, packs, recorded_by)
        values ('2027-03', 1, 'size_4', 1, 1)
        """,
      rule,
    )
  })
}

test "the database refuses a void pickup whose packs aren't both on hand and waiting" {
  with_server(() => {
    expect pick_up(director(), partner_with_packs_waiting(), march, [line("4", 3)]).status() == 201
    expect is_refused(
      "with undone as (update reservation set collected = 0) update pickup set voided_by = 1",
      "on_hand_adds_up",
    )
    expect is_refused(
      """
        with undone as (update stock set on_hand = 20 where size = 'size_4')
        update pickup set voided_by = 1
        """,
      "collected_adds_up",
    )
  })
}

test "the database refuses to leave packs waiting in a month that's closed or reopened" {
  with_server(() => {
    _ = partner_with_packs_waiting()
    rule = "packs_wait_only_in_allocated_month"
    expect is_refused("update cycle set status = 'closed'", rule)
    expect is_refused("update cycle set status = 'open'", rule)
    close(march)
    expect is_refused("update reservation set returned = returned - 1", rule)
  })
}

test "the database refuses lost packs that aren't on an award of that size" {
  with_server(() => {
    expect partner_with_packs_waiting().lose(march, [line("5", 3)]).status() == 201
    rule = "lost_packs_match_awards"
    expect is_refused("update award set lost_exact = 4 where size = 'size_5'", rule)
    expect is_refused("update award set lost_exact = 2 where size = 'size_5'", rule)
    expect is_refused("update award set lost_exact = 3 - lost_exact", rule)
  })
}

test "the database refuses to change a request in a closed month" {
  with_server(() => {
    run_month(march, [(add_partner("Haven"), [line("5", 10)])])
    close(march)
    expect is_refused(
      "insert into request_line values ('2027-03', 1, 'size_1', 1, 'neither')",
      "closed_month_gains_no_line",
    )
    expect is_refused(
      "update request_line set substitute = 'either'",
      "closed_month_changes_no_line",
    )
    expect is_refused(
      "with gone as (delete from award) delete from request_line",
      "closed_month_loses_no_line",
    )
  })
}

// ## Needs

const mark_april_allocated: Sql = "update cycle set status = 'allocated' where month = '2027-04'"

test "the database refuses an allocation that gets last month's need wrong" {
  with_server(() => {
    (haven, manna) = (add_partner("Haven"), add_partner("Manna"))
    run_month(march, [(haven, [line("5", 10)]), (manna, [line("6", 3)])])
    close(march)
    run_month(april, [(haven, [line("5", 4)])])

    for wrong in [0, 11] {
      expect is_refused(
        "with slip as (update award set past_shortfall = {wrong}) {mark_april_allocated}",
        "shortfall_is_unmet_need",
      )
    }

    for wrong in [4, 14] {
      expect is_refused(
        """
          with slip as (
            update unmet_need set packs = {wrong} where month = '2027-04' and size = 'size_5')
          {mark_april_allocated}
          """,
        "held_and_unmet_add_up",
      )
    }

    expect is_refused(
      """
        with slip as (delete from unmet_need where month = '2027-04' and size = 'size_6')
        {mark_april_allocated}
        """,
      "held_and_unmet_add_up",
    )
  })
}

test "the database refuses a loss that doesn't add just its packs to the agency's need" {
  with_server(() => {
    haven = add_partner("Haven")
    donate("5", 10)
    run_month(march, [(haven, [line("5", 12)])])
    for wrong in [0, 6] {
      expect is_refused(
        """
          with slip as (update unmet_need set packs = packs + {wrong})
          update reservation set lost = 3
          """,
        "lost_pack_counts_once",
      )
    }
  })
}

test "a top-up isn't saved if it would leave a need miscounted" {
  with_server(() => {
    (haven, _, _) = usual_month(asking: 3)
    expect not is_refused("update unmet_need set packs = 7 where agency_id = 1", "any rule")
    donate("5", 3)
    expect act_on(january, "top-up").status() == 500
    expect haven.awards(january, "exact") == [4] and in_stock("5", "available") == 3
  })
}

test "a change of request isn't saved if it would leave a need miscounted" {
  with_server(() => {
    (_, manna, _) = usual_month(asking: 3)
    expect not is_refused("update unmet_need set packs = 7 where agency_id = 1", "any rule")
    before = requests_and_needs(january)
    expect manna.send_change(january, [line("5", 20)]).status() == 500
    expect requests_and_needs(january) == before
  })
}
