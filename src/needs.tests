import keys
import server/scenarios
import ./helpers {
  add_partner, april, close, donate, line, march, partner_with_packs_waiting, run_month,
  server_keys, with_server,
}

with scenarios
with Keys, keys.KeyChecks = server_keys()

test "an agency that went short in one size gets extra weight in the next" {
  with_server(() => {
    (haven, manna) = (add_partner("Haven"), add_partner("Manna"))
    run_month(march, [(manna, [line("4", 10)])])
    close(march)

    donate("5", 25)
    run_month(april, [(haven, [line("5", 20)]), (manna, [line("5", 20)])])
    expect haven.allocation(april).int_at("awards.0.exact") == 10
    expect manna.allocation(april).int_at("awards.0.exact") == 15
    expect manna.allocation(april).int_at("awards.0.past_shortfall") == 10
  })
}

test "a need counts once however often it's requested, and gets no packs unless it is" {
  with_server(() => {
    haven = add_partner("Haven")
    for month in [march, april, "2027-05"] {
      run_month(month, [(haven, [line("6", 10)])])
      expect haven.unmet(month) == `[{"size":"6","packs":10}]`
      close(month)
    }

    donate("6", 50)
    run_month("2027-12", [])
    expect haven.allocation("2027-12").body
      == `{"awards":[],"reservations":[],"unmet":[{"size":"6","packs":10}],"released":false}`
    close("2027-12")

    run_month("2028-01", [(haven, [line("6", 10)])])
    filled = haven.allocation("2028-01")
    expect filled.int_at("awards.0.past_shortfall") == 10 and filled.int_at("awards.0.exact") == 10
    expect filled.int_at("unmet.size") == 0
  })
}

test "packs that weren't collected aren't a shortfall" {
  with_server(() => {
    haven = partner_with_packs_waiting()
    close(march)
    run_month(april, [(haven, [line("5", 1)])])
    expect haven.allocation(april).int_at("awards.0.past_shortfall") == 0
  })
}

test "a need is dropped when the agency withdraws it, and not just by asking for none" {
  with_server(() => {
    haven = add_partner("Haven")
    run_month(march, [(haven, [line("3", 2), line("4", 10)])])
    close(march)

    run_month(april, [(haven, [line("3", 0), line("4", 0, withdraws: true)])])
    expect haven.unmet(april) == `[{"size":"3","packs":2}]`
    expect haven.allocation(april).int_at("awards.0.past_shortfall") == 12
  })
}
