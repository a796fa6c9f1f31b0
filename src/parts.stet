// Cuts a list of colors into small parts of space, so that alike colors share a part.
//
// Each color is a *resident* of one part, and a *guest* of the others that it could reach into. A
// part's colors stay in the list's order.

import masks

import ./reach as reaches { Reach, Rough }
import ./rows { Lane, Mask, Row, mask_of, packed, picks, row_at, width, zeros }

// A color's position shares a u32 with this bit, which marks a guest.
pub const guest: u32 = 1 << 31

// Sixteen colors that are next to each other in the list.
pub data Block { l: Row, a: Row, b: Row }

// The lightness of a lane that holds no color, which is out of every color's reach.
pub const nowhere: F32 = 1e6

// Sixteen colors of a finished part. `root` is the square root of the chroma.
pub data Group { l: Row, a: Row, b: Row, chroma: Row, root: Row, at: [u32; width], residents: u16 }

pub inline fn Group.color(self, lane: Lane) -> Rough {
  Rough { l: @l[lane], a: @a[lane], b: @b[lane], chroma: @chroma[lane], root: @root[lane] }
}

// The colors of the parts that aren't finished, one part after another.
type Columns { l: List<F32>, a: List<F32>, b: List<F32>, at: List<u32> }

// `has_shrunk` is false if the last cut left the part as large as it was, so cutting always ends.
type Part { start: Size, size: Size, has_shrunk: Bool }

type Axis = l | a | b
type Cut { axis: Axis, at: F32 }

// Calls `visit` with each part of the slab whose lightness is at least `low` and under `high`.
pub inline fn each_part(blocks: [Block], low: F32, high: F32, reach: Reach, visit: fn([Group])) {
  var columns = Columns { l: [], a: [], b: [], at: [] }, groups = List<Group>()
  count = count_between(blocks, low - reach.outer, high + reach.outer)
  columns.make_room(3 * count)
  columns.load(blocks, low, high, reach)

  var parts: List<Part> = [Part { start: 0, size: count, has_shrunk: true }]
  while parts.pop() is some(part) {
    if columns.best_cut(part, reach) is some(cut) {
      parts.extend(columns.divide(part, cut, reach))
    } else {
      columns.finish(part, edit groups)
      visit(groups)
    }
  }
}

simd fn count_between(blocks: [Block], low: F32, high: F32) -> Size {
  var count: Size = 0
  for block in blocks {
    count += masks.bitmask_x16(lane => (low <= block.l[lane]) & (block.l[lane] < high)).count_ones()
  }

  count
}

// Leaves a row to spare, since whole rows are read and written past a part's end.
fn Columns.make_room(edit self, end: Size) {
  if @l.size >= end + width { return }
  size = end + end / 4 + width
  @l.grow_to(size, 0.0)
  @a.grow_to(size, 0.0)
  @b.grow_to(size, 0.0)
  @at.grow_to(size, 0)
}

simd fn Columns.load(edit self, blocks: [Block], low: F32, high: F32, reach: Reach) {
  (from, to) = (low - reach.outer, high + reach.outer)
  var count: Size = 0
  for number, block in blocks {
    inside = masks.bitmask_x16(lane => (from <= block.l[lane]) & (block.l[lane] < to))
    for half in 0..2 {
      mask = Int(inside >> (8 * half)) & 255
      var at = copy picks[mask]
      for lane in 0..8 { at[lane] = at[lane] +% u32.wrap(width * number + 8 * half) }
      @at[count..count + 8].copy_from(at)
      count += mask.count_ones()
    }
  }

  for i in 0..count {
    (block, lane) = (blocks[@at[i] / width], @at[i] % width)
    (@l[i], @a[i], @b[i]) = (block.l[lane], block.a[lane], block.b[lane])
  }

  edit positions = @at[..count]
  for i, l in @l[..count] {
    positions[i] |= if (low <= l) & (l < high) { 0 } else { guest }
  }
}

// A cut pays if a part's size times its residents is at least `least_work`, and their standard
// deviation is at least `least_width` times their reach.
const least_size = 48
const least_work: F32 = 8000.0
const least_width: F32 = 0.8

// The cut through the middle of a part's residents, across the axis that they're most spread along.
// Which cuts are made only affects speed.
simd fn Columns.best_cut(self, part: Part, reach: Reach) -> Cut? {
  if part.size < least_size or not part.has_shrunk { return none }

  // Sums are taken around one of the colors, so that they keep their precision.
  var middle = [@l[part.start], @a[part.start], @b[part.start]]
  var counts = zeros, sums = [zeros; 3], squares = [zeros; 3]
  for from in part.start..=part.start + part.size - width by width {
    at: [u32; width] = row_at(@at, from)
    colors: [Row; 3] = [row_at(@l, from), row_at(@a, from), row_at(@b, from)]
    var weight = zeros
    for lane in 0..width {
      weight[lane] = if at[lane] < guest { 1.0 } else { 0.0 }
      counts[lane] += weight[lane]
    }

    for axis in 0..3 {
      for lane in 0..width {
        x = (colors[axis][lane] - middle[axis]) * weight[lane]
        sums[axis][lane] += x
        squares[axis][lane] = x.mul_add(x, squares[axis][lane])
      }
    }
  }

  residents = total(counts)
  if residents * F32(part.size) < least_work { return none }

  var variance = [F32(0); 3]
  for axis in 0..3 {
    mean = total(sums[axis]) / residents
    middle[axis] += mean
    variance[axis] = total(squares[axis]) / residents - mean * mean
  }

  sideways = reach.sideways(middle[1], middle[2])
  var best: Cut? = none, widest = least_width * least_width
  for axis in Axis.all {
    radius = if axis is :l { reach.outer } else { sideways }
    wideness = variance[Int(axis)] / (radius * radius)
    if wideness > widest {
      (best, widest) = (Cut { axis, at: middle[Int(axis)] }, wideness)
    }
  }

  best
}

inline fn total(row: Row) -> F32 {
  var half = [F32(0); 8], quarter = [F32(0); 4]
  for lane in 0..8 { half[lane] = row[lane] + row[lane + 8] }
  for lane in 0..4 { quarter[lane] = half[lane] + half[lane + 4] }
  (quarter[0] + quarter[2]) + (quarter[1] + quarter[3])
}

// Cuts the last part in two. The lower one takes its place, and the upper one comes after it.
simd fn Columns.divide(edit self, part: Part, cut: Cut, reach: Reach) -> [Part; 2] {
  end = part.start + part.size
  starts = [part.start, end + 8]
  @make_room(starts[1] + part.size)

  var ends = copy starts
  for from in part.start..end by 8 {
    colors: [[F32; 8]; 3] = [row_at(@l, from), row_at(@a, from), row_at(@b, from)]
    at: [u32; 8] = row_at(@at, from)
    var past = [F32(0); 8], radius = [reach.outer; 8]
    if cut.axis is :l {
      for lane in 0..8 { past[lane] = colors[0][lane] - cut.at }
    } else {
      is_a = cut.axis is :a
      for lane in 0..8 {
        past[lane] = (if is_a { colors[1][lane] } else { colors[2][lane] }) - cut.at
        radius[lane] = reach.sideways(colors[1][lane], colors[2][lane])
      }
    }

    var lower_at = copy at, upper_at = copy at
    for lane in 0..8 {
      lower_at[lane] |= if past[lane] < 0.0 { 0 } else { guest }
      upper_at[lane] |= if past[lane] < 0.0 { guest } else { 0 }
    }

    used = (1 << min(end - from, 8)) - 1
    ends[0] = @put(ends[0], mask_of(lane => past[lane] < radius[lane]) & used, colors, lower_at)
    ends[1] = @put(ends[1], mask_of(lane => -past[lane] < radius[lane]) & used, colors, upper_at)
  }

  (lower, upper) = (ends[0] - starts[0], ends[1] - starts[1])
  [
    Part { start: starts[0], size: lower, has_shrunk: lower < part.size },
    Part { start: starts[1], size: upper, has_shrunk: upper < part.size },
  ]
}

// Stores the picked lanes from `end` on, and returns where they end.
inline fn Columns.put(
  edit self,
  end: Size,
  mask: Mask,
  colors: [[F32; 8]; 3],
  at: [u32; 8],
) -> Size {
  @l[end..end + 8].copy_from(packed(colors[0], mask))
  @a[end..end + 8].copy_from(packed(colors[1], mask))
  @b[end..end + 8].copy_from(packed(colors[2], mask))
  @at[end..end + 8].copy_from(packed(at, mask))
  end + mask.count_ones()
}

// Replaces `groups` with the last part's colors.
simd fn Columns.finish(edit self, part: Part, edit groups: List<Group>) {
  end = part.start + part.size
  @l[end..end + width].copy_from([nowhere; width])
  @at[end..end + width].copy_from([guest; width])
  groups.clear()
  for from in part.start..end by width {
    [l, a, b]: [Row; 3] = [row_at(@l, from), row_at(@a, from), row_at(@b, from)]
    var chroma = zeros, root = zeros
    for lane in 0..width {
      rough = Rough.new(l[lane], a[lane], b[lane])
      (chroma[lane], root[lane]) = (rough.chroma, rough.root)
    }

    var at: [u32; width] = row_at(@at, from)
    residents = masks.bitmask_x16(lane => at[lane] < guest)
    for lane in 0..width { at[lane] &= ~guest }
    groups.push(Group { l, a, b, chroma, root, at, residents })
  }
}
