// However space is cut, each color stays a resident of some part, along with all of its partners.
//
// A part is described by its *members*: each color's position, with the guest bit if it's a guest.

part of parts

pub spec fn position(member: u32) -> Int {
  if member < guest { member } else { Int(member) - Int(guest) }
}

// A color's partners among the first few members.
pub spec fn partners_among(scene: Scene, first: Int, members: [u32], count: Int) -> [Int] {
  if count <= 0 { return [] }
  earlier = partners_among(scene, first, members, count - 1)
  if is_partner_at(scene, first, members, count - 1) {
    earlier + [position(members[count - 1])]
  } else {
    earlier
  }
}

pub spec fn is_partner_at(scene: Scene, first: Int, members: [u32], at: Int) -> Bool {
  0 <= at < members.size and scene.is_partner(first, position(members[at]))
}

pub spec fn are_in_order(scene: Scene, members: [u32]) -> Bool {
  members.size <= scene.shades.size
    and (every member in members { position(member) < scene.shades.size })
    and every j in 0..members.size {
      every i in 0..j { position(members[i]) < position(members[j]) }
    }
}

pub spec fn has_partners(scene: Scene, members: [u32], first: Int) -> Bool {
  partners_among(scene, first, members, members.size) == scene.partners(first)
}

pub spec fn is_part(scene: Scene, members: [u32]) -> Bool {
  opaque

  claim if result { members.size <= scene.shades.size }
  claim if result {
    every member in members { position(member) < scene.shades.size }
  }

  are_in_order(scene, members) and every member in members {
    if member < guest { has_partners(scene, members, member) }
  }
}

// The whole list, with every color a resident.
spec fn everyone(scene: Scene) -> [u32] {
  opaque

  claim result.size == scene.shades.size, every at, member in result { member == at }

  range_list(0, scene.shades.size).map(at => u32.wrap(at))
}

proof fn everyone_is_a_part(scene: Scene) {
  claim is_part(scene, everyone(scene))

  prove every member in everyone(scene) { has_partners(scene, everyone(scene), member) } by {
    among_everyone(scene, member, scene.shades.size)
  }
}

proof fn among_everyone(scene: Scene, first: Int, count: Int) {
  require 0 <= count <= scene.shades.size
  decreases count
  claim partners_among(scene, first, everyone(scene), count) == scene.partners_before(first, count)

  if count > 0 { among_everyone(scene, first, count - 1) }
}

spec type Region = slab(F32, F32) | below(Cut) | above(Cut)

spec fn Region.is_sound(self) -> Bool {
  match self {
    :slab(low, high) => can_cut_at(low) and can_cut_at(high)
    :below(cut) | :above(cut) => can_cut_at(cut.at)
  }
}

spec fn Cut.past(self, x: Slot) -> F32 {
  match @axis {
    :l => x.l - @at
    :a => x.a - @at
    :b => x.b - @at
  }
}

spec fn Cut.radius(self, x: Slot, reach: Reach) -> F32 {
  if @axis is :l { reach.outer } else { reach.sideways(x.a, x.b) }
}

spec fn Region.owns(self, scene: Scene, at: Int) -> Bool {
  opaque

  shade = scene.shades.get(at) else return false
  x = Slot.of(shade, 0)
  match self {
    :slab(low, high) => is_in_slab(x.l, low, high)
    :below(cut) => cut.past(x) < 0.0
    :above(cut) => not (cut.past(x) < 0.0)
  }
}

spec fn Region.keeps(self, scene: Scene, at: Int) -> Bool {
  opaque

  shade = scene.shades.get(at) else return false
  x = Slot.of(shade, 0)
  match self {
    :slab(low, high) => reaches_slab(x.l, low, high, scene.reach.outer)
    :below(cut) => cut.past(x) < cut.radius(x, scene.reach)
    :above(cut) => -cut.past(x) < cut.radius(x, scene.reach)
  }
}

proof fn keeps_its_own(region: Region, scene: Scene, first: Int, second: Int) {
  require region.is_sound(), region.owns(scene, first)
  claim if second == first or scene.is_partner(first, second) { region.keeps(scene, second) }

  if scene.is_partner(first, second) {
    reaches.alike_stay_together(scene.reach, scene.shades[first], scene.shades[second])
  } else {
    reaches.stays_with_itself(scene.reach, scene.shades[first])
  }
}

// Picks a region's members out of a larger part's.
spec data Sieve { scene: Scene, region: Region, members: List<u32> }

spec fn Sieve.keeps(self, at: Int) -> Bool {
  0 <= at < @members.size and @region.keeps(@scene, position(@members[at]))
}

spec fn Sieve.marked(self, member: u32) -> u32 {
  claim position(result) == position(member)

  if member >= guest or @region.owns(@scene, member) {
    member
  } else {
    u32(Int(member) + Int(guest))
  }
}

// What's kept of the first few members.
spec fn Sieve.kept(self, count: Int) -> [u32] {
  claim result.size <= max(count, 0), result.size <= @members.size

  if count <= 0 { return [] }
  if @keeps(count - 1) {
    @kept(count - 1) + [@marked(@members[count - 1])]
  } else {
    @kept(count - 1)
  }
}

spec fn Sieve.all(self) -> [u32] { @kept(@members.size) }

proof fn kept_grows(sieve: Sieve, fewer: Int, more: Int) {
  require 0 <= fewer <= more
  decreases more
  claim sieve.kept(fewer).size <= sieve.kept(more).size
  claim if fewer >= sieve.members.size { sieve.kept(more) == sieve.kept(fewer) }

  if fewer < more { kept_grows(sieve, fewer, more - 1) }
}

proof fn kept_is_in_order(sieve: Sieve, count: Int) {
  require are_in_order(sieve.scene, sieve.members), 0 <= count <= sieve.members.size
  decreases count
  claim are_in_order(sieve.scene, sieve.kept(count))
  claim if count > 0 {
    every member in sieve.kept(count) { position(member) <= position(sieve.members[count - 1]) }
  }

  if count > 0 { kept_is_in_order(sieve, count - 1) }
}

proof fn kept_residents(sieve: Sieve, resident: u32, count: Int) {
  require resident < guest, sieve.region.is_sound(), 0 <= count <= sieve.members.size
  decreases count
  claim sieve.kept(count).has(resident)
    == (sieve.members[..count].has(resident) and sieve.region.owns(sieve.scene, resident))

  if count > 0 { kept_residents(sieve, resident, count - 1) }
  if sieve.region.owns(sieve.scene, resident) {
    keeps_its_own(sieve.region, sieve.scene, resident, resident)
  }
}

proof fn among_a_prefix(scene: Scene, first: Int, members: [u32], last: u32, count: Int) {
  require 0 <= count <= members.size
  decreases count
  claim partners_among(scene, first, members + [last], count)
    == partners_among(scene, first, members, count)

  if count > 0 { among_a_prefix(scene, first, members, last, count - 1) }
}

proof fn kept_partners(sieve: Sieve, first: Int, count: Int) {
  require sieve.region.is_sound(),
    sieve.region.owns(sieve.scene, first),
    0 <= count <= sieve.members.size
  decreases count

  spec kept = sieve.kept(count)
  claim partners_among(sieve.scene, first, kept, kept.size)
    == partners_among(sieve.scene, first, sieve.members, count)

  if count == 0 { return }
  (earlier, last) = (sieve.kept(count - 1), sieve.members[count - 1])
  kept_partners(sieve, first, count - 1)
  keeps_its_own(sieve.region, sieve.scene, first, position(last))
  among_a_prefix(sieve.scene, first, earlier, sieve.marked(last), earlier.size)
}

proof fn sieve_makes_a_part(sieve: Sieve) {
  require sieve.region.is_sound(), is_part(sieve.scene, sieve.members)
  claim is_part(sieve.scene, sieve.all())
  claim every member in sieve.members {
    if member < guest and sieve.region.owns(sieve.scene, member) { sieve.all().has(member) }
  } by {
    kept_residents(sieve, member, sieve.members.size)
  }

  kept_is_in_order(sieve, sieve.members.size)
  prove every member in sieve.all() {
    if member < guest { has_partners(sieve.scene, sieve.all(), member) }
  } by {
    kept_residents(sieve, member, sieve.members.size)
    kept_partners(sieve, member, sieve.members.size)
  }
}

spec fn Sieve.has_mask(self, from: Int, mask: Mask) -> Bool {
  from >= 0 and every lane in 0..8 { has_bit(u64(mask), lane) == @keeps(from + lane) }
}

// Packing a row's lanes by their mask gives what's kept of them.
proof fn kept_from_row(sieve: Sieve, from: Int, mask: Mask, lanes: Int) {
  require sieve.has_mask(from, mask), 0 <= lanes <= 8
  decreases lanes

  spec before = sieve.kept(from)
  spec after = sieve.kept(from + lanes)
  claim after.size == before.size + count_ones(u64(mask), lanes)
  claim every i, member in before { after.get(i) == member }
  claim every i in before.size..after.size {
    at = from + rows.pick(mask, i - before.size)
    at < sieve.members.size and after[i] == sieve.marked(sieve.members[at])
  }

  if lanes == 0 { return }
  kept_from_row(sieve, from, mask, lanes - 1)
  rows.picks_in_order(mask, lanes - 1)
}

spec fn slab_sieve(scene: Scene, low: F32, high: F32) -> Sieve {
  Sieve { scene, region: :slab(low, high), members: everyone(scene) }
}

// A slot of the columns, with a color and its member.
spec data Slot { l: F32, a: F32, b: F32, member: u32 }

spec fn Slot.of(x: Shade, member: u32) -> Slot {
  Slot { l: F32(x.l), a: F32(x.a), b: F32(x.b), member }
}

spec fn Columns.room(self) -> Int { min(min(@l.size, @a.size), min(@b.size, @at.size)) }

spec fn Columns.slot(self, i: Int) -> Slot {
  require 0 <= i < @room()

  Slot { l: @l[i], a: @a[i], b: @b[i], member: @at[i] }
}

spec fn is_slot_for(slot: Slot, scene: Scene, member: u32) -> Bool {
  opaque

  claim if result {
    slot.member == member and position(member) < scene.shades.size
  }

  scene.shades.get(position(member)) is some(shade) and identical(slot, Slot.of(shade, member))
}

// The members from `skip` on are in their slots, counting from `start`.
spec fn Columns.hold(self, scene: Scene, start: Int, members: [u32], skip: Int) -> Bool {
  0 <= start
    and 0 <= skip
    and start + members.size + width <= @room()
    and every i in start + skip..start + members.size {
      is_slot_for(@slot(i), scene, members[i - start])
    }
}

spec fn Columns.agree(self, before: Columns, from: Int, to: Int) -> Bool {
  @room() >= before.room()
    and every i in max(from, 0)..min(to, before.room()) { identical(@slot(i), before.slot(i)) }
}

spec fn Columns.have(self, scene: Scene, part: Part) -> Bool {
  part.size == part.members.size
    and is_part(scene, part.members)
    and @hold(scene, part.start, part.members, 0)
}

// The eight members from `from` on are in these rows, marked as the sieve would.
spec fn Sieve.has_rows(self, from: Int, colors: [[F32; 8]; 3], at: [u32; 8]) -> Bool {
  from >= 0 and every lane in 0..min(8, @members.size - from) {
    is_slot_for(slot_in(colors, at, lane), @scene, @marked(@members[from + lane]))
  }
}

spec fn slot_in(colors: [[F32; 8]; 3], at: [u32; 8], lane: Int) -> Slot {
  require 0 <= lane < 8

  Slot { l: colors[0][lane], a: colors[1][lane], b: colors[2][lane], member: at[lane] }
}

// Only the eight slots from `at` on have changed.
spec fn Columns.only_changed(self, before: Columns, at: Int) -> Bool {
  @room() == before.room() and @agree(before, 0, at) and @agree(before, at + 8, @room())
}

proof fn stays_held(
  before: Columns,
  after: Columns,
  scene: Scene,
  start: Int,
  members: [u32],
  skip: Int,
  at: Int,
) {
  require before.hold(scene, start, members, skip), after.only_changed(before, at)
  require at + 8 <= start + skip or start + members.size <= at
  claim after.hold(scene, start, members, skip)
}

spec fn are_sides(
  sides: (Side, Side),
  slot: Slot,
  lane: rows.HalfLane,
  count: Int,
  cut: Cut,
  reach: Reach,
) -> Bool {
  (past, radius) = (cut.past(slot), cut.radius(slot, reach))
  has_bit(u64(sides.0.mask), lane) == (lane < count and past < radius)
    and has_bit(u64(sides.1.mask), lane) == (lane < count and -past < radius)
    and sides.0.at[lane] == marked(slot.member, not (past < 0.0))
    and sides.1.at[lane] == marked(slot.member, past < 0.0)
}

proof fn sides_are_sieved(
  sides: (Side, Side),
  colors: [[F32; 8]; 3],
  at: [u32; 8],
  cut: Cut,
  scene: Scene,
  members: [u32],
  from: Int,
) {
  require 0 <= from < members.size

  spec count = min(members.size - from, 8)
  spec below = Sieve { scene, region: :below(cut), members }
  spec above = Sieve { scene, region: :above(cut), members }

  require every lane in 0..count {
    is_slot_for(slot_in(colors, at, lane), scene, members[from + lane])
  }

  require every lane in 0..8 {
    are_sides(sides, slot_in(colors, at, lane), lane, count, cut, scene.reach)
  }

  claim below.has_mask(from, sides.0.mask), below.has_rows(from, colors, sides.0.at)
  claim above.has_mask(from, sides.1.mask), above.has_rows(from, colors, sides.1.at)

  prove every lane in 0..count {
    has_bit(u64(sides.0.mask), lane) == below.keeps(from + lane)
      and has_bit(u64(sides.1.mask), lane) == above.keeps(from + lane)
  } by {
    prove is_slot_for(slot_in(colors, at, lane), scene, members[from + lane])
  }
}

proof fn slab_member(scene: Scene, low: F32, high: F32, i: Int) {
  spec sieve = slab_sieve(scene, low, high)

  require 0 <= i < sieve.all().size, is_part(scene, sieve.all())

  claim (sieve.all()[i] < guest)
    == is_in_slab(F32(scene.shades[position(sieve.all()[i])].l), low, high)

  marks_by_owner(sieve, scene.shades.size)
}

proof fn marks_by_owner(sieve: Sieve, count: Int) {
  require 0 <= count, every member in sieve.members { member < guest }
  decreases count
  claim every member in sieve.kept(count) {
    (member < guest) == sieve.region.owns(sieve.scene, position(member))
  }

  if count > 0 { marks_by_owner(sieve, count - 1) }
}

spec fn Group.has_slot(self, lane: Lane, slot: Slot, is_used: Bool) -> Bool {
  identical(@color(lane), Rough.new(slot.l, slot.a, slot.b))
    and @at[lane] == position(slot.member)
    and has_bit(@used, lane) == is_used
    and has_bit(@residents, lane) == (is_used and slot.member < guest)
}

proof fn group_is_right(
  group: Group,
  columns: Columns,
  scene: Scene,
  start: Int,
  members: [u32],
  number: Int,
) {
  require columns.hold(scene, start, members, 0), 0 <= number * width < members.size
  require every lane in 0..width {
    group.has_slot(
      lane,
      columns.slot(start + number * width + lane),
      number * width + lane < members.size,
    )
  }

  claim group.holds(scene, members, number)
}

pub spec fn Group.holds(self, scene: Scene, members: [u32], number: Int) -> Bool {
  number >= 0 and every lane in 0..width {
    at = number * width + lane
    if at < members.size {
      has_bit(@used, lane)
        and @at[lane] == position(members[at])
        and @at[lane] < scene.shades.size
        and identical(@color(lane), Rough.of(scene.shades[@at[lane]]))
        and has_bit(@residents, lane) == (members[at] < guest)
    } else {
      not has_bit(@used, lane) and not has_bit(@residents, lane)
    }
  }
}

pub spec fn are_groups(groups: [Group], scene: Scene, members: [u32]) -> Bool {
  opaque

  claim if result {
    groups.size == members.size.ceil_div(width) and is_part(scene, members)
  }

  is_part(scene, members)
    and groups.size == members.size.ceil_div(width)
    and every number, group in groups { group.holds(scene, members, number) }
}

pub spec fn Cutter.is_sound(self, scene: Scene) -> Bool {
  opaque

  are_stacked(@parts, @columns, scene, @columns.room())
}

// The parts lie one after another, before `end`.
spec fn are_stacked(parts: [Part], columns: Columns, scene: Scene, end: Int) -> Bool {
  last = parts.last() else return true
  last.start + last.size <= end
    and columns.have(scene, last)
    and are_stacked(parts[..parts.size - 1], columns, scene, last.start)
}

proof fn stay_stacked(parts: [Part], before: Columns, after: Columns, scene: Scene, end: Int) {
  require are_stacked(parts, before, scene, end), after.agree(before, 0, end)
  claim are_stacked(parts, after, scene, end)

  if parts.last() is some(last) {
    stay_stacked(parts[..parts.size - 1], before, after, scene, last.start)
  }
}

// The color is a resident of a part that's still to come.
pub spec fn Cutter.owes(self, color: u32) -> Bool {
  any part in @parts { part.members.has(color) }
}

// This falls with every cut, and with every part that's finished.
pub spec fn Cutter.work(self) -> Int { work_of(@parts) }

spec fn work_of(parts: [Part]) -> Int {
  claim result >= 0

  last = parts.last() else return 0
  work_of(parts[..parts.size - 1]) + last.work()
}

spec fn Part.work(self) -> Int {
  if @has_shrunk { tripled(@size + 1) } else { 1 }
}

spec fn tripled(times: Int) -> Int {
  claim result >= 1

  if times <= 0 { 1 } else { 3 * tripled(times - 1) }
}

proof fn tripled_grows(fewer: Int, more: Int) {
  claim if fewer <= more { tripled(fewer) <= tripled(more) }
  decreases max(more, 0)

  if fewer < more and more > 0 { tripled_grows(fewer, more - 1) }
}
