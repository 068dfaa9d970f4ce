fn line(
  agency_id: Int,
  size: DiaperSize,
  packs: Packs,
  withdraws_carried: Bool = false,
) -> RequestLine {
  RequestLine { agency_id, size, packs, substitute: :either, withdraws_carried }
}

fn need(agency_id: Int, size: DiaperSize, packs: Packs) -> (NeedKey, Packs) {
  (NeedKey { agency_id, size }, packs)
}

fn only_size_5(packs: Size) -> Tally {
  var pool = Tally()
  pool.add(:size_5, packs)
  pool
}

test "a withdrawn need wins the last pack once more, and leaves only what's asked for now" {
  carried = Map.of_pairs([need(2, :size_5, 9), need(1, :size_5, 8)])
  lines = [line(1, :size_5, 3), line(2, :size_5, 3, withdraws_carried: true)]
  expect plan_month(lines, carried, only_size_5(1)).unmet
    == Map.of_pairs([need(1, :size_5, 8), need(2, :size_5, 2)])
}

test "a month with no requests passes every need on" {
  carried = Map.of_pairs([need(1, :size_5, 8)])
  plan = plan_month([], carried, only_size_5(20))
  expect plan.added.is_empty() and plan.unmet == carried
}

test "three awards that draw on one size make one reservation" {
  lines = [line(1, :size_4, 1), line(1, :size_5, 2), line(1, :size_6, 4), line(2, :size_1, 8)]
  expect plan_month(lines, Needs(), only_size_5(20)).reserved.map((key, packs) => (key, packs))
    == [((1, :size_5), 7)]
}

// It holds 4 packs of size 5 and 2 of size 6.
const six_held = Portion {
  line: WeighedLine { agency_id: 1, size: :size_5, packs: 10, substitute: :larger },
  exact: 4,
  larger: 2,
}

test "a revised line keeps its packs, and a new one starts with none" {
  carried = Map.of_pairs([need(1, :size_5, 8), need(1, :size_7, 1)])
  revision = plan_revision([line(1, :size_4, 3), line(1, :size_5, 6)], [], [six_held], [], carried)
  expect revision.held.map(portion => (portion.line.packs, portion.exact, portion.larger))
    == [(3, 0, 0), (6, 4, 2)]
  expect revision.held.all(portion => portion.line.past_shortfall == 9)
  expect revision.unmet
    == Map.of_pairs([need(1, :size_4, 3), need(1, :size_5, 2), need(1, :size_7, 1)])
}

test "a revision has to ask for every pack that's held, on the line that holds it" {
  revised = each(line(1, :size_5, 5), line(1, :size_6, 10))
  expect plan_revision([revised], [], [six_held], [], Needs()) fails :already_held(:size_5)
}

test "a revised line keeps its packs, whatever substitutes it now allows" {
  revised = RequestLine { ..line(1, :size_5, 6), substitute: each(Substitute.all) }
  expect plan_revision([revised], [], [six_held], [], Needs()).held.map(portion => portion.larger)
    == [2]
}

test "a line that holds nothing can be left out, unless it has lost packs" {
  empty = Portion { line: six_held.line }
  revision = plan_revision([], [], [empty], [], Needs())
  expect revision.held.is_empty() and revision.unmet.is_empty()
  expect plan_revision([], [], [empty], [:size_5], Needs()) fails :has_losses(:size_5)
}
