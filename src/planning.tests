fn line(agency_id: Int, size: DiaperSize, packs: Packs, withdraws_carried: Bool = false) -> Line {
  Line { agency_id, size, packs, substitute: :either, withdraws_carried }
}

fn need(agency_id: Int, size: DiaperSize, packs: Packs) -> (NeedKey, Packs) {
  (NeedKey { agency_id, size }, packs)
}

fn only_size_5(packs: Size) -> Tally {
  var pool = Tally()
  pool.add(:size_5, packs)
  pool
}

test "a withdrawn need wins the last pack once more, and leaves only what's asked for now" {
  carried = Map.of_pairs([need(2, :size_5, 9), need(1, :size_5, 8)])
  lines = [line(1, :size_5, 3), line(2, :size_5, 3, withdraws_carried: true)]
  expect plan_month(lines, carried, only_size_5(1)).unmet
    == Map.of_pairs([need(1, :size_5, 8), need(2, :size_5, 2)])
}

test "a month with no requests passes every need on" {
  carried = Map.of_pairs([need(1, :size_5, 8)])
  plan = plan_month([], carried, only_size_5(20))
  expect plan.awards.is_empty() and plan.unmet == carried
}

test "three awards that draw on one size make one reservation" {
  lines = [line(1, :size_4, 1), line(1, :size_5, 2), line(1, :size_6, 4), line(2, :size_1, 8)]
  expect plan_month(lines, Needs(), only_size_5(20)).reserved.map((key, packs) => (key, packs))
    == [((1, :size_5), 7)]
}
