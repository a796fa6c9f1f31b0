// Blocks of recipes. A block has 16 corners, and cuts into 16 parts, so there's one of each for
// every lane.

import ./press { InkIndex, InkLimit, Percent, Press, Recipe }
import ./rows { Lane, Row, width, zeros }

// The recipes whose amounts are all from `low` to `high`. A corner's number has a bit for each ink
// that's high, and so does that of the part around it. No corner is between 0 and an ink's floor.
pub data Block { low: [Percent; 4], high: [Percent; 4] }

// The parts of a block in which every ink is low, and in which every ink is high.
pub data Halves { lower: Block, upper: Block }

pub inline fn is_high(corner: Lane, ink: Int) -> Bool { ((corner >> ink) & 1) == 1 }

pub inline fn Block.whole(ink_limit: InkLimit, floors: [Percent; 4]) -> Block {
  var high: [Percent; 4] = [0; 4]
  for ink in 0..4 {
    if floors[ink] <= ink_limit { high[ink] = min(ink_limit, 100) }
  }

  Block { low: [0; 4], high }
}

inline fn Block.amount(self, corner: Lane, ink: Int) -> Percent {
  if is_high(corner, ink) { @high[ink] } else { @low[ink] }
}

pub inline fn Block.recipe_at(self, corner: Lane) -> Recipe {
  Recipe {
    cyan: @amount(corner, 0),
    magenta: @amount(corner, 1),
    yellow: @amount(corner, 2),
    black: @amount(corner, 3),
  }
}

// Each lane gets, for each ink, the value of its amount at the corner with that lane's number.
pub inline fn by_lane(
  low: [Percent; 4],
  high: [Percent; 4],
  value: fn(InkIndex, Percent) -> F32,
) -> [Row; 4] {
  var values = [zeros; 4]
  for ink in 0..4 {
    (less, more) = (value(ink, low[ink]), value(ink, high[ink]))
    for lane in 0..width {
      values[ink][lane] = if is_high(lane, ink) { more } else { less }
    }
  }

  values
}

pub inline fn percents_by_lane(press: Press, low: [Percent; 4], high: [Percent; 4]) -> [Row; 4] {
  by_lane(low, high, (ink, amount) => F32(press.curves[ink].percents[amount]))
}

// Whether any of its recipes covers differently from all of its corners.
pub inline fn Block.has_inside(self, press: Press) -> Bool {
  for ink in 0..4 {
    if @high[ink] > 0 and press.curves[ink].thinnest[@high[ink] - 1] > @low[ink] { return true }
  }

  false
}

// Cutting by coverage leaves a leap in a curve between the halves, where no part has to span it.
pub inline fn Block.halves(self, press: Press) -> Halves {
  var lower = self, upper = self
  for ink in 0..4 {
    ends = @low[ink] + @high[ink]
    (lower.high[ink], upper.low[ink]) = if press.guide.is_straight {
      (ends / 2, (ends + 1) / 2)
    } else {
      press.curves[ink].around_middle(@low[ink], @high[ink])
    }
  }

  Halves { lower, upper }
}

// Leaves the amounts under each ink's floor out of both halves.
pub inline fn Halves.skip_gaps(edit self, floors: [Percent; 4]) {
  for ink in 0..4 {
    if @lower.high[ink] < floors[ink] { @lower.high[ink] = 0 }
    if 0 < @upper.low[ink] < floors[ink] { @upper.low[ink] = floors[ink] }
  }
}

pub inline fn Halves.part(self, corner: Lane) -> Block {
  var part = @lower
  for ink in 0..4 {
    part.low[ink] = if is_high(corner, ink) { @upper.low[ink] } else { @lower.low[ink] }
    part.high[ink] = if is_high(corner, ink) { @upper.high[ink] } else { @lower.high[ink] }
  }

  part
}

// A side with only one coverage has the same halves, and the second needn't be searched.
pub inline fn Halves.repeated_inks(self) -> Int {
  var inks = 0
  for ink in 0..4 { inks |= Int(@upper.low[ink] == @lower.low[ink]) << ink }
  inks
}
