// A slow, plain diaper bank for drawn_months.tests to compare the server with. It's written from
// README.md, and mustn't import any of the server's code. Agencies and sizes are numbers.

// `withdraws` is none if it was left out.
pub data Line { agency: Int, size: Int, packs: Int, substitute: Text, withdraws: Bool? }

fn Line.allows(self, steps_up: Int) -> Bool {
  steps_up == 0
    or @substitute == "either"
    or @substitute == if steps_up == 1 { "larger" } else { "smaller" }
}

// One pack that was awarded to the line at this position.
data Pack { line: Int, size: Int, is_lost: Bool = false }
data Pickup { agency: Int, size: Int, packs: Int, is_void: Bool = false }

pub type Ledger {
  shelves: Map<Int, Int> = Map(),
  unmet: Map<(Int, Int), Int> = Map(),
  unmet_last_month: Map<(Int, Int), Int> = Map(),
  lines: List<Line> = [],
  awarded: List<Pack> = [],
  pickups: List<Pickup> = [],
  released: Set<Int> = Set(),
  // By agency and size.
  returned: Map<(Int, Int), Int> = Map(),
}

pub fn Ledger.new() -> Ledger { Ledger {} }

pub fn Ledger.available(self, size: Int) -> Int { @shelves.get(size) else 0 }

pub fn Ledger.lacks(self, agency: Int, size: Int) -> Int { @unmet.get((agency, size)) else 0 }

pub fn Ledger.waiting(self, agency: Int, size: Int) -> Int {
  taken = @pickups.filter(each => each.agency == agency and each.size == size and not each.is_void)
  @awarded.count(pack => @is_theirs(pack, agency, size))
    - taken.sum(pickup => pickup.packs)
    - (@returned.get((agency, size)) else 0)
}

// The packs of `size` that the agency's line for the size `asked` has been awarded, lost or not.
pub fn Ledger.awarded_for(self, agency: Int, asked: Int, size: Int) -> Int {
  @awarded.count(pack => @is_for(pack, agency, asked) and pack.size == size)
}

pub fn Ledger.lost_by(self, agency: Int, asked: Int) -> Int {
  @awarded.count(pack => @is_for(pack, agency, asked) and pack.is_lost)
}

fn Ledger.is_for(self, pack: Pack, agency: Int, asked: Int) -> Bool {
  @lines[pack.line].agency == agency and @lines[pack.line].size == asked
}

fn Ledger.is_theirs(self, pack: Pack, agency: Int, size: Int) -> Bool {
  @lines[pack.line].agency == agency and pack.size == size and not pack.is_lost
}

pub fn Ledger.shortfall(self, agency: Int) -> Int {
  @unmet_last_month.map(((whose, _), packs) => if whose == agency { packs } else { 0 }).sum()
}

fn Ledger.packs_for(self, line: Int) -> Int {
  @awarded.count(pack => pack.line == line and not pack.is_lost)
}

// Returns false if it's refused, as `pick_up` does.
pub fn Ledger.enter_stock(edit self, size: Int, packs: Int) -> Bool {
  if @available(size) + packs < 0 { return false }
  @shelves[size] = @available(size) + packs
  true
}

pub fn Ledger.pick_up(edit self, agency: Int, size: Int, packs: Int) -> Bool {
  if packs > @waiting(agency, size) { return false }
  @pickups.push(Pickup { agency, size, packs })
  true
}

// Voids the agency's pickup at this position in its own list.
pub fn Ledger.void(edit self, agency: Int, position: Int) -> Bool {
  var seen = 0
  for edit pickup in @pickups {
    if pickup.agency != agency { continue }
    if seen == position { return not replace(edit pickup.is_void, true) }
    seen += 1
  }

  panic("it has no such pickup")
}

pub fn Ledger.lose(edit self, agency: Int, size: Int, packs: Int) -> Bool {
  if packs > @waiting(agency, size) { return false }
  for _ in 0..packs {
    candidates = [size + 1, size - 1, size].filter_map(asked => {
      @awarded.find_where(
        pack => @is_theirs(pack, agency, size) and @lines[pack.line].size == asked
      )
    })

    at = candidates[0]
    @awarded[at].is_lost = true
    @unmet[(agency, @lines[@awarded[at].line].size)] += 1
  }

  true
}

// `lines` has each size and its packs.
pub fn Ledger.give_back(edit self, agency: Int, lines: [(Int, Int)]) -> Bool {
  if lines.any(((size, packs)) => packs > @waiting(agency, size)) { return false }
  for (size, packs) in lines {
    @returned.get_or_insert((agency, size), 0) += packs
    @shelves[size] += packs
  }

  true
}

pub fn Ledger.release(edit self, agency: Int) {
  @released.add(agency)
  _ = @give_back(agency, @shelves.keys().map(size => (size, @waiting(agency, size))))
}

pub fn Ledger.is_released(self, agency: Int) -> Bool { @released.has(agency) }

pub fn Ledger.allocate(edit self, take lines: List<Line>) {
  @lines = lines
  @unmet_last_month = @unmet
  @awarded.clear()
  @pickups.clear()
  @released.clear()
  @returned.clear()
  for line in copy @lines {
    carried = if line.withdraws == true { 0 } else { @lacks(line.agency, line.size) }
    @unmet[(line.agency, line.size)] = max(carried, line.packs)
  }

  _ = @top_up()
}

// A line that's left out stays in its position, and asks for nothing.
pub fn Ledger.change_request(edit self, agency: Int, lines: [Line]) -> Bool {
  for pack in @awarded {
    earlier = @lines[pack.line]
    if earlier.agency != agency { continue }
    line = lines.first_where(each => each.size == earlier.size) else return false
    if @packs_for(pack.line) > line.packs { return false }
  }

  for earlier in @lines {
    if earlier.agency != agency or earlier.withdraws != true { continue }
    if (@unmet_last_month.get((agency, earlier.size)) else 0) == 0 { continue }
    line = lines.first_where(each => each.size == earlier.size) else return false
    if line.withdraws is none { return false }
  }

  for size in 0..=7 {
    line = lines.first_where(each => each.size == size)
      else Line { agency, size, packs: 0, substitute: "neither", withdraws: false }
    at = @lines.find_where(each => each.agency == agency and each.size == size) else @lines.size
    if at == @lines.size { @lines.push(line) } else { @lines[at] = line }
    carried = if line.withdraws == true { 0 } else { @unmet_last_month.get((agency, size)) else 0 }
    @unmet[(agency, size)] = max(carried, line.packs) - @packs_for(at)
  }

  true
}

// Returns the packs that were added, by agency and size.
pub fn Ledger.top_up(edit self) -> Map<(Int, Int), Int> {
  var added = Map<(Int, Int), Int>()
  for steps_up in [0, 1, -1] {
    for size in @shelves.keys() {
      while @available(size) > 0 {
        line = @next_in_turn(size, steps_up) else break
        @awarded.push(Pack { line, size })
        @shelves[size] -= 1
        @unmet[(@lines[line].agency, @lines[line].size)] -= 1
        added.increment((@lines[line].agency, size))
      }
    }
  }

  added
}

// The next pack goes to whoever has the fewest for their weight.
fn Ledger.next_in_turn(self, size: Int, steps_up: Int) -> Int? {
  var takers = List<Int>()
  for at, line in @lines {
    if @released.has(line.agency) { continue }
    if line.allows(steps_up) and line.size + steps_up == size and @packs_for(at) < line.packs {
      takers.push(at)
    }
  }

  takers.min_by(at => {
    Line { agency, packs, .. } = @lines[at]
    weight = min(packs + @shortfall(agency), 2 * packs)
    (F64(@packs_for(at)) / F64(weight), -@shortfall(agency), agency)
  })
}

pub fn Ledger.close(edit self) {
  for line in copy @lines { @release(line.agency) }
}

pub fn Ledger.reopen(edit self) {
  @close()
  @unmet = @unmet_last_month
}
