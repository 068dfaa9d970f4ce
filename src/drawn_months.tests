// Runs several months of drawn calls on the server and on the plain ledger, and compares them.
import keys
import random { Rng }
import server/scenarios
import ./helpers {
  Partner, SentLine, act_on, add_partner, allocate, april, close, director, enter_stock, for_size,
  line, lines_json, march, open_month, pick_up, server_keys, top_up, void, with_server,
}
import ./ledger { Ledger }

with scenarios
with Keys, keys.KeyChecks = server_keys()

// Neighbors, so that substitutes compete for them.
const drawn_sizes = [5, 6, 7]

fn enter_drawn_stock(edit model: Ledger, edit rng: Rng, most: Int = 14) {
  for size in drawn_sizes {
    packs = if rng.below(3) == 0 { -1 - rng.below(3) } else { 1 + rng.below(most) }
    is_saved = model.enter_stock(size, packs)
    expect enter_stock("{size}", packs).status() == if is_saved { 201 } else { 409 }
  }
}

fn Partner.draw_lines(self, edit rng: Rng) -> List<ledger.Line> {
  var lines = List<ledger.Line>()
  for size in drawn_sizes {
    if rng.below(4) == 0 { continue }
    lines.push(ledger.Line {
      agency: @id,
      size,
      packs: rng.below(9),
      substitute: ["neither", "larger", "smaller", "either"][rng.below(4)],
      withdraws: [some(true), some(false), none, none][rng.below(4)],
    })
  }

  lines
}

fn as_sent(drawn: [ledger.Line]) -> List<SentLine> {
  drawn.map(each => line("{each.size}", each.packs, each.substitute, each.withdraws))
}

fn Partner.send_drawn_request(self, month: Str, edit rng: Rng) -> List<ledger.Line> {
  lines = @draw_lines(edit rng)
  @ask(month, as_sent(lines))
  lines
}

// `asked` has every agency's lines. Some are sent again as they were, or few changes would be
// saved.
fn Partner.send_drawn_change(
  self,
  month: Str,
  edit asked: List<ledger.Line>,
  edit model: Ledger,
  edit rng: Rng,
) {
  redrawn = [drawn_sizes[rng.below(3)], drawn_sizes[rng.below(3)]]
  lines = @draw_lines(edit rng).filter(line => redrawn.has(line.size))
    + asked.filter(line => line.agency == @id and not redrawn.has(line.size))
  is_saved = model.change_request(@id, lines)
  expect @send_change(month, as_sent(lines)).status() == if is_saved { 200 } else { 409 }
  if is_saved { asked = asked.filter(line => line.agency != @id) + lines }
}

fn expect_award_for_each(asked: [ledger.Line], model: Ledger, month: Str, partners: [Partner]) {
  for partner in partners {
    lines = asked.filter(line => line.agency == partner.id).sorted_by(line => line.size)
    saved = lines.map(line => ledger.Line { ..line, withdraws: line.withdraws else false })
    expect partner.client.get(partner.path(month, "request")).body == lines_json(as_sent(saved))
    got = partner.allocation(month)
    expect got.int_at("awards.size") == lines.size
    for line in lines {
      expect for_size(got, "awards", "{line.size}", "requested") == line.packs
      expect for_size(got, "awards", "{line.size}", "past_shortfall") == model.shortfall(partner.id)
    }
  }
}

fn Partner.void_drawn_pickup(self, month: Str, edit model: Ledger, edit rng: Rng) {
  listed = @pickups(month)
  count = listed.int_at("items.size")
  if count == 0 { return }
  at = rng.below(count)
  is_saved = model.void(@id, at)
  expect void(director(), self, month, listed.int_at("items.{at}.id")).status()
    == if is_saved { 200 } else { 409 }
}

fn Partner.lose_drawn_packs(self, month: Str, edit model: Ledger, edit rng: Rng) {
  (size, packs) = (drawn_sizes[rng.below(3)], 1 + rng.below(4))
  is_saved = model.lose(@id, size, packs)
  expect @lose(month, [line("{size}", packs)]).status() == if is_saved { 201 } else { 409 }
}

fn Partner.release_too(self, month: Str, edit model: Ledger) {
  model.release(@id)
  expect @release(month).status() == 200
}

fn Partner.give_back_drawn_packs(self, month: Str, edit model: Ledger, edit rng: Rng) {
  var shuffled: List<Int> = copy drawn_sizes[..]
  rng.shuffle(edit shuffled)
  lines = shuffled[..1 + rng.below(2)].map(size => (size, 1 + rng.below(3)))
  is_saved = model.give_back(@id, lines)
  sent = lines.map(((size, packs)) => line("{size}", packs))
  expect @give_back(month, sent).status() == if is_saved { 200 } else { 409 }
  expect @is_released(month) == model.is_released(@id)
}

fn top_up_drawn_stock(month: Str, edit model: Ledger, edit rng: Rng) {
  enter_drawn_stock(edit model, edit rng, most: 4)
  added = model.top_up().map(((agency, size), packs) => (agency, "{size}", packs))
  expect top_up(month) == added.sorted()
}

fn expect_same_as(model: Ledger, month: Str, partners: [Partner]) {
  allocations = partners.map(partner => partner.allocation(month))
  report = director().get("/months/{month}/unmet-need")
  (shelves, shopping) = (director().get("/stock"), director().get("/shopping-list"))
  for size in drawn_sizes {
    name = "{size}"
    for at, partner in partners {
      expect for_size(allocations[at], "reservations", name, "waiting")
        == model.waiting(partner.id, size)
      expect for_size(allocations[at], "unmet", name, "packs") == model.lacks(partner.id, size)
      expect for_size(allocations[at], "awards", name, "lost") == model.lost_by(partner.id, size)
      for (field, steps_up) in [("exact", 0), ("larger", 1), ("smaller", -1)] {
        expect for_size(allocations[at], "awards", name, field)
          == model.awarded_for(partner.id, size, size + steps_up)
      }
    }

    waiting = partners.sum(partner => model.waiting(partner.id, size))
    expect for_size(shelves, "sizes", name, "available") == model.available(size)
    expect for_size(shelves, "sizes", name, "on_hand") == model.available(size) + waiting

    unmet = partners.sum(partner => model.lacks(partner.id, size))
    expect for_size(report, "sizes", name, "packs") == unmet
    expect for_size(shopping, "items", name, "to_buy") == max(unmet - model.available(size), 0)
  }
}

test "over several months, the server agrees with a plain ledger" (seed: u64) {
  set_time_limit(5m)
  with_server(() => {
    var rng = random.new(seed), model = Ledger()
    partners = ["Haven", "Manna", "Oasis"].map(name => add_partner(name))
    schedule = [march, april, "2027-12", "2028-01"]

    // Every month's requests are in first, so that an allocation has others to confuse its own
    // with.
    var asked = List<List<ledger.Line>>()
    for month in schedule {
      open_month(month)
      asked.push(partners.flat_map(partner => partner.send_drawn_request(month, edit rng)))
    }

    for at, month in schedule {
      if rng.below(3) == 0 {
        allocate(month)
        model.allocate(asked[at])
        for partner in partners { partner.lose_drawn_packs(month, edit model, edit rng) }
        partners[rng.below(3)].give_back_drawn_packs(month, edit model, edit rng)
        partners[rng.below(3)].release_too(month, edit model)
        partners[rng.below(3)].send_drawn_change(month, edit asked[at], edit model, edit rng)
        top_up_drawn_stock(month, edit model, edit rng)
        expect act_on(month, "reopen").status() == 200
        model.reopen()
      }

      enter_drawn_stock(edit model, edit rng)
      allocate(month)
      model.allocate(asked[at])
      if rng.below(3) == 0 { enter_drawn_stock(edit model, edit rng) }
      for _ in 0..10 {
        (partner, size, packs) =
          (partners[rng.below(3)], drawn_sizes[rng.below(3)], 1 + rng.below(4))
        is_saved = model.pick_up(partner.id, size, packs)
        expect pick_up(director(), partner, month, [line("{size}", packs)]).status()
          == if is_saved { 201 } else { 409 }
        if rng.below(3) == 0 { partner.void_drawn_pickup(month, edit model, edit rng) }
        if rng.below(2) == 0 { partner.lose_drawn_packs(month, edit model, edit rng) }
        if rng.below(3) == 0 { partner.give_back_drawn_packs(month, edit model, edit rng) }
        if rng.below(10) == 0 { partner.release_too(month, edit model) }
        if rng.below(2) == 0 {
          partner.send_drawn_change(month, edit asked[at], edit model, edit rng)
        }

        if rng.below(5) == 0 { top_up_drawn_stock(month, edit model, edit rng) }
      }

      expect_award_for_each(asked[at], model, month, partners)
      expect_same_as(model, month, partners)
      close(month)
      model.close()
      expect_same_as(model, month, partners)
    }
  })
}
