// Cuts a list of colors into small parts of space, so that alike colors share a part.
//
// Each color is a *resident* of one part, and a *guest* of the others that it could reach into. A
// part's colors stay in the list's order.

part proofs/parts

import masks

import ./color { Shade }
import ./reach as reaches { Reach, Rough }
import ./rows { Lane, Mask, Row, mask_of, packed, row_at, width, zeros }
import ./scene as scenes { Scene }

// A color's position shares a u32 with this bit, which marks a guest.
pub const guest: u32 = 1 << 31

// Up to sixteen colors of a finished part. `root` is the square root of the chroma, and `used` has
// a bit for each lane that holds a color.
pub data Group {
  l: Row,
  a: Row,
  b: Row,
  chroma: Row,
  root: Row,
  at: [u32; width],
  used: u16,
  residents: u16,
}

pub inline fn Group.color(self, lane: Lane) -> Rough {
  Rough { l: @l[lane], a: @a[lane], b: @b[lane], chroma: @chroma[lane], root: @root[lane] }
}

// The colors of the parts that aren't finished, one part after another.
type Columns { l: List<F32>, a: List<F32>, b: List<F32>, at: List<u32> }
  claim @l.size == @a.size == @b.size == @at.size

// `has_shrunk` is false if the last cut left the part as large as it was, so cutting always ends.
type Part { start: Size, size: Size, has_shrunk: Bool, members: ProofOnly<List<u32>> }

type Axis = l | a | b
type Cut { axis: Axis, at: F32 }

// Gives out the parts of a slab, one at a time. `groups` has the latest one's colors.
pub type Cutter {
  columns: Columns,
  parts: List<Part>,
  pub readonly groups: List<Group> = [],
  pub readonly members: ProofOnly<List<u32>> = proof_only([]),
}

// Past every color, on any axis.
pub const edge: F32 = 2000.0

pub inline fn can_cut_at(at: F32) -> Bool { -edge <= at <= edge }

pub inline fn is_in_slab(l: F32, low: F32, high: F32) -> Bool {
  (not (l - low < 0.0)) & (l - high < 0.0)
}

inline fn reaches_slab(l: F32, low: F32, high: F32, radius: F32) -> Bool {
  (-(l - low) < radius) & (l - high < radius)
}

// Starts on the slab whose lightness is at least `low` and under `high`.
pub fn Cutter.new(scene: Scene, low: F32, high: F32) -> Cutter {
  proved require can_cut_at(low), can_cut_at(high)
  claim never panics
  claim terminates
  claim result.is_sound(scene)
  claim every at, shade in scene.shades {
    if is_in_slab(F32(shade.l), low, high) { result.owes(u32(at)) }
  }

  spec sieve = slab_sieve(scene, low, high)
  var columns = Columns { l: [], a: [], b: [], at: [] }
  count = count_between(scene, low, high)
  columns.make_room(3 * count)
  proof everyone_is_a_part(scene)
  proof sieve_makes_a_part(sieve)
  list_between(edit columns.at, scene, low, high)
  columns.load(scene, low, high, count)
  prove every at, shade in scene.shades {
    if is_in_slab(F32(shade.l), low, high) { sieve.all().has(everyone(scene)[at]) }
  }

  Cutter {
    columns,
    parts: [Part { start: 0, size: count, has_shrunk: true, members: proof_only(sieve.all()) }],
  }
}

// Moves on to the next part, or returns false if there's none.
pub fn Cutter.advance(edit self, scene: Scene) -> Bool {
  proved require @is_sound(scene)
  claim never panics
  claim terminates
  claim @is_sound(scene)
  claim if result {
    are_groups(@groups, scene, @members) and @work() < (old self).work()
  }

  claim every color: u32 {
    if color < guest and (old self).owes(color) { result and (@owes(color) or @members.has(color)) }
  }

  while @parts.pop() is some(part) {
    invariant are_stacked(@parts, @columns, scene, @columns.room()), @work() <= (old self).work()
    invariant every color: u32 {
      if color < guest and (old self).owes(color) { @owes(color) }
    }

    decreases @work()

    spec before = @columns
    cut = @columns.best_cut(part, scene.reach) else {
      @columns.finish(part, edit @groups, proof_only(scene))
      @members = part.members
      return true
    }

    (lower, upper) = @columns.divide(part, cut, scene)
    proof stay_stacked(@parts, before, @columns, scene, part.start)
    proof tripled_grows(lower.size + 1, part.size)
    proof tripled_grows(upper.size + 1, part.size)
    @parts.push(lower)
    @parts.push(upper)
  }

  false
}

// Has a bit for each of a block's colors that reaches into a slab.
inline fn inside_slab(scene: Scene, number: Int, low: F32, high: F32) -> u16 {
  require 0 <= number < scene.blocks.size
  claim slab_sieve(scene, low, high).has_mask(width * number, Int(result) & 255)
  claim slab_sieve(scene, low, high).has_mask(width * number + 8, Int(result >> 8))

  (l, radius) = (scene.blocks[number].l, scene.reach.outer)
  inside = masks.bitmask_x16(lane => reaches_slab(l[lane], low, high, radius))
  prove every lane in 0..width {
    has_bit(inside, lane) == slab_sieve(scene, low, high).keeps(width * number + lane)
  } by {
    scenes.is_prepared(scene, width * number + lane)
  }

  inside
}

simd fn count_between(scene: Scene, low: F32, high: F32) -> Size {
  spec sieve = slab_sieve(scene, low, high)
  claim result == sieve.all().size

  var count: Size = 0
  for number in 0..scene.blocks.size {
    invariant count == sieve.kept(width * number).size

    inside = inside_slab(scene, number, low, high)
    proof kept_from_row(sieve, width * number, Int(inside) & 255, 8)
    proof kept_from_row(sieve, width * number + 8, Int(inside >> 8), 8)
    count += inside.count_ones()
  }

  proof kept_grows(sieve, scene.shades.size, width * scene.blocks.size)
  count
}

// Leaves a row to spare, since whole rows are read and written past a part's end.
fn Columns.make_room(edit self, end: Size) {
  claim @room() >= end + width, @agree(old self, 0, (old self).room())

  if @l.size >= end + width { return }
  size = end + end / 4 + width
  @l.grow_to(size, 0.0)
  @a.grow_to(size, 0.0)
  @b.grow_to(size, 0.0)
  @at.grow_to(size, 0)
}

// Lists the positions of the colors that reach into a slab.
simd fn list_between(edit positions: [u32], scene: Scene, low: F32, high: F32) {
  spec sieve = slab_sieve(scene, low, high)
  proved require positions.size >= sieve.all().size + width
  claim every i, member in sieve.all() { positions[i] == position(member) }

  proof kept_grows(sieve, scene.shades.size, width * scene.blocks.size)
  var count: Size = 0
  for number in 0..scene.blocks.size {
    invariant count == sieve.kept(width * number).size <= sieve.all().size

    inside = inside_slab(scene, number, low, high)
    for half in 0..2 {
      invariant count == sieve.kept(width * number + 8 * half).size <= sieve.all().size
      invariant every i, member in sieve.kept(width * number + 8 * half) {
        positions[i] == position(member)
      }

      from = width * number + 8 * half
      mask = if half == 0 { Int(inside) & 255 } else { Int(inside >> 8) }
      proof kept_from_row(sieve, from, mask, 8)
      proof kept_grows(sieve, from + 8, width * scene.blocks.size)
      positions[count..count + 8].copy_from(rows.picked_from(u32(from), mask))
      count += mask.count_ones()
    }
  }
}

// Fills in the colors at the positions that have been listed, and marks the guests.
simd fn Columns.load(edit self, scene: Scene, low: F32, high: F32, count: Size) {
  spec sieve = slab_sieve(scene, low, high)
  spec members = sieve.all()
  proved require count == members.size,
    @room() >= count + width,
    is_part(scene, members),
    sieve.region.is_sound()
  proved require every i, member in members { @at[i] == position(member) }
  claim @hold(scene, 0, members, 0)

  for i in 0..count {
    (block, lane) = (scene.blocks[@at[i] / width], @at[i] % width)
    (@l[i], @a[i], @b[i]) = (block.l[lane], block.a[lane], block.b[lane])
  }

  spec loaded = self
  edit positions = @at[..count]
  for i, l in @l[..count] {
    invariant every j in 0..count {
      positions[j] == if j < i { members[j] } else { loaded.at[j] }
    }

    proof slab_member(scene, low, high, i)
    positions[i] = marked(positions[i], is_guest: not is_in_slab(l, low, high))
  }
}

// A cut pays if a part's size times its residents is at least `least_work`, and their standard
// deviation is at least `least_width` times their reach.
const least_size = 48
const least_work: F32 = 8000.0
const least_width: F32 = 0.8

// The cut through the middle of a part's residents, across the axis that they're most spread along.
// Which cuts are made only affects speed.
simd fn Columns.best_cut(self, part: Part, reach: Reach) -> Cut? {
  proved require part.start + part.size <= @room()
  claim if result is some(cut) { part.has_shrunk and can_cut_at(cut.at) }

  if part.size < least_size or not part.has_shrunk { return none }

  // Sums are taken around one of the colors, so that they keep their precision.
  var middle = [@l[part.start], @a[part.start], @b[part.start]]
  var counts = zeros, sums = [zeros; 3], squares = [zeros; 3]
  for from in part.start..=part.start + part.size - width by width {
    at: [u32; width] = row_at(@at, from)
    colors: [Row; 3] = [row_at(@l, from), row_at(@a, from), row_at(@b, from)]
    var weight = zeros
    for lane in 0..width {
      weight[lane] = if at[lane] < guest { 1.0 } else { 0.0 }
      counts[lane] += weight[lane]
    }

    for axis in 0..3 {
      for lane in 0..width {
        x = (colors[axis][lane] - middle[axis]) * weight[lane]
        sums[axis][lane] += x
        squares[axis][lane] = x.mul_add(x, squares[axis][lane])
      }
    }
  }

  residents = total(counts)
  if residents * F32(part.size) < least_work { return none }

  var variance = [F32(0); 3]
  for axis in 0..3 {
    mean = total(sums[axis]) / residents
    middle[axis] += mean
    variance[axis] = total(squares[axis]) / residents - mean * mean
  }

  sideways = reach.sideways(middle[1], middle[2])
  var best: Cut? = none, widest = least_width * least_width
  for axis in Axis.all {
    radius = if axis is :l { reach.outer } else { sideways }
    wideness = variance[Int(axis)] / (radius * radius)
    if wideness > widest and can_cut_at(middle[Int(axis)]) {
      (best, widest) = (Cut { axis, at: middle[Int(axis)] }, wideness)
    }
  }

  best
}

inline fn total(row: Row) -> F32 {
  var half = [F32(0); 8], quarter = [F32(0); 4]
  for lane in 0..8 { half[lane] = row[lane] + row[lane + 8] }
  for lane in 0..4 { quarter[lane] = half[lane] + half[lane + 4] }
  (quarter[0] + quarter[2]) + (quarter[1] + quarter[3])
}

// Cuts the last part in two. The lower one takes its place, and the upper one comes after it.
simd fn Columns.divide(edit self, part: Part, cut: Cut, scene: Scene) -> (Part, Part) {
  proved require @have(scene, part), can_cut_at(cut.at)
  claim @agree(old self, 0, part.start), @have(scene, result.0), @have(scene, result.1)
  claim result.0.start == part.start, part.start + result.0.size <= result.1.start
  claim result.0.has_shrunk == (result.0.size < part.size),
    result.1.has_shrunk == (result.1.size < part.size)
  claim every member in part.members {
    if member < guest { result.0.members.has(member) or result.1.members.has(member) }
  }

  spec below = Sieve { scene, region: :below(cut), members: part.members }
  spec above = Sieve { scene, region: :above(cut), members: part.members }
  (start, upper_start, reach) = (part.start, part.start + part.size + 8, copy scene.reach)
  @make_room(upper_start + part.size)

  var lower: Size = 0, upper: Size = 0, from: Size = 0
  while from < part.size {
    invariant lower == below.kept(from).size, upper == above.kept(from).size
    invariant @hold(scene, start, part.members, from)
    invariant @hold(scene, upper_start, above.kept(from), 0)

    (colors, at) = @rows_at(start + from)
    sides = sides_of(colors, at, min(part.size - from, 8), cut, reach)
    proof sides_are_sieved(sides, colors, at, cut, scene, part.members, from)
    spec first = self
    lower += @put(start + lower, colors, sides.0, proof_only(below), proof_only(from))
    spec second = self

    // Writing the lower side's colors leaves the upper side's where they are.
    proof stays_held(
      first,
      second,
      scene,
      upper_start,
      above.kept(from),
      0,
      start + below.kept(from).size,
    )
    upper += @put(upper_start + upper, colors, sides.1, proof_only(above), proof_only(from))
    from += 8
  }

  proof {
    kept_grows(below, part.size, from)
    kept_grows(above, part.size, from)
    sieve_makes_a_part(below)
    sieve_makes_a_part(above)
  }

  (
    Part { start, size: lower, has_shrunk: lower < part.size, members: proof_only(below.all()) },
    Part {
      start: upper_start,
      size: upper,
      has_shrunk: upper < part.size,
      members: proof_only(above.all()),
    },
  )
}

inline fn Columns.rows_at(self, from: Size) -> ([[F32; 8]; 3], [u32; 8]) {
  proved require from + 8 <= @room()
  claim every lane in 0..8 {
    identical(slot_in(result.0, result.1, lane), @slot(from + lane))
  }

  ([row_at(@l, from), row_at(@a, from), row_at(@b, from)], row_at(@at, from))
}

// Which of eight colors reach one side of a cut, and their positions with its guests marked.
type Side { mask: Mask, at: [u32; 8] }

// The lower side and the upper one, for the first `count` lanes.
inline fn sides_of(
  colors: [[F32; 8]; 3],
  at: [u32; 8],
  count: Int,
  cut: Cut,
  reach: Reach,
) -> (Side, Side) {
  require 0 <= count <= 8
  claim every lane in 0..8 {
    are_sides(result, slot_in(colors, at, lane), lane, count, cut, reach)
  }

  var past = [F32(0); 8], radius = [reach.outer; 8]
  if cut.axis is :l {
    for lane in 0..8 { past[lane] = colors[0][lane] - cut.at }
  } else {
    is_a = cut.axis is :a
    for lane in 0..8 {
      past[lane] = (if is_a { colors[1][lane] } else { colors[2][lane] }) - cut.at
      radius[lane] = reach.sideways(colors[1][lane], colors[2][lane])
    }
  }

  prove every lane in 0..8 {
    identical(past[lane], cut.past(slot_in(colors, at, lane)))
      and identical(radius[lane], cut.radius(slot_in(colors, at, lane), reach))
  }

  var lower_at = copy at, upper_at = copy at
  for lane in 0..8 {
    lower_at[lane] = marked(at[lane], is_guest: not (past[lane] < 0.0))
    upper_at[lane] = marked(at[lane], is_guest: past[lane] < 0.0)
  }

  (
    Side {
      mask: rows.first_lanes(mask_of(lane => past[lane] < radius[lane]), count),
      at: lower_at,
    },
    Side {
      mask: rows.first_lanes(mask_of(lane => -past[lane] < radius[lane]), count),
      at: upper_at,
    },
  )
}

inline fn marked(member: u32, is_guest: Bool) -> u32 {
  claim result == if is_guest and member < guest { Int(member) + Int(guest) } else { Int(member) }

  member | if is_guest { guest } else { 0 }
}

// Stores a side's colors from `end` on, and returns how many there are.
inline fn Columns.put(
  edit self,
  end: Size,
  colors: [[F32; 8]; 3],
  side: Side,
  sieve: ProofOnly<Sieve>,
  from: ProofOnly<Int>,
) -> Size {
  spec start = end - sieve.kept(from).size
  proved require sieve.has_mask(from, side.mask), sieve.has_rows(from, colors, side.at)
  proved require @hold(sieve.scene, start, sieve.kept(from), 0),
    start + sieve.members.size + width <= @room()
  claim result == sieve.kept(from + 8).size - sieve.kept(from).size
  claim @hold(sieve.scene, start, sieve.kept(from + 8), 0), @only_changed(old self, end)

  @store(
    end,
    [packed(colors[0], side.mask), packed(colors[1], side.mask), packed(colors[2], side.mask)],
    packed(side.at, side.mask),
  )

  proof kept_from_row(sieve, from, side.mask, 8)
  side.mask.count_ones()
}

inline fn Columns.store(edit self, end: Size, colors: [[F32; 8]; 3], at: [u32; 8]) {
  proved require end + 8 <= @room()
  claim @only_changed(old self, end)
  claim every i in end..end + 8 { identical(@slot(i), slot_in(colors, at, i - end)) }

  @l[end..end + 8].copy_from(colors[0])
  @a[end..end + 8].copy_from(colors[1])
  @b[end..end + 8].copy_from(colors[2])
  @at[end..end + 8].copy_from(at)
}

// Replaces `groups` with the last part's colors.
simd fn Columns.finish(self, part: Part, edit groups: List<Group>, scene: ProofOnly<Scene>) {
  proved require @have(scene, part)
  claim are_groups(groups, scene, part.members)

  groups.clear()
  for number in 0..part.size.ceil_div(width) {
    invariant groups.size == number,
      every k, group in groups { group.holds(scene, part.members, k) }

    group = @group_at(part.start + number * width, min(part.size - number * width, width))
    proof group_is_right(group, self, scene, part.start, part.members, number)
    groups.push(group)
  }
}

inline fn Columns.group_at(self, from: Size, count: Int) -> Group {
  require 0 <= count <= width
  proved require from + width <= @room()
  claim every lane in 0..width { result.has_slot(lane, @slot(from + lane), lane < count) }

  [l, a, b]: [Row; 3] = [row_at(@l, from), row_at(@a, from), row_at(@b, from)]
  var chroma = zeros, root = zeros, at = [u32(0); width]
  for lane in 0..width {
    rough = Rough.new(l[lane], a[lane], b[lane])
    (chroma[lane], root[lane]) = (rough.chroma, rough.root)
  }

  members: [u32; width] = row_at(@at, from)
  for lane in 0..width { at[lane] = members[lane] % guest }
  (used, residents) = (u16((1 << count) - 1), masks.bitmask_x16(lane => members[lane] < guest))
  Group { l, a, b, chroma, root, at, used, residents: residents & used }
}
