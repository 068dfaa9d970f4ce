// The sizes that the bank stocks.
import json { Json }
import sql { Row }

// From smallest to largest. The stored names sort in that order too, which queries rely on.
pub type DiaperSize = newborn | size_1 | size_2 | size_3 | size_4 | size_5 | size_6 | size_7
pub DiaperSize is Row

pub DiaperSize is Json {
  size_1 as "1"
  size_2 as "2"
  size_3 as "3"
  size_4 as "4"
  size_5 as "5"
  size_6 as "6"
  size_7 as "7"
}

pub DiaperSize is Shown {
  fn text(self) -> LogLine {
    if self is :newborn { "newborn" } else { "size {Int(self)}" }
  }
}

// 1 if this is the next size up from `other`, and -1 if it's the next size down.
pub fn DiaperSize.steps_above(self, other: DiaperSize) -> Int { Int(self) - Int(other) }

// A number of packs of each size.
pub type Tally { packs: [Size; 8] }

pub fn Tally.new() -> Tally {
  claim every size: DiaperSize { result.packs_of(size) == 0 }

  Tally { packs: [0; 8] }
}

pub fn Tally.packs_of(self, size: DiaperSize) -> Size { @packs[Int(size)] }

pub fn Tally.add(edit self, size: DiaperSize, packs: Size) {
  // The claims about stock read the pool with `packs_of`, so this also says what that returns.
  claim every each: DiaperSize {
    @packs_of(each) == (old self).packs_of(each) + if each == size { packs } else { 0 }
  }

  @packs[Int(size)] += packs
}
