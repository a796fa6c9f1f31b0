// Rows are small arrays that a `simd fn` keeps in vector registers.

pub const width = 16

pub type Lane = Int where 0 <= it < width

// One number for each color. Every `for lane in 0..width` becomes vector instructions.
pub type Row = [F32; width]

pub const zeros: Row = [0.0; width]

// The items from `at` on, as a row.
pub inline fn row_at<T: Plain, n>(items: [T], at: Int) -> [T; n] {
  require 0 <= at, at + n <= items.size
  claim every lane in 0..n { identical(result[lane], items[at + lane]) }

  var row = [items[at]; n]
  row.copy_from(items[at..at + n])
  row
}

// In these two, the second number wins if the first is a NaN.
pub inline fn larger(x: F32, y: F32) -> F32 {
  if x > y { x } else { y }
}

pub inline fn smaller(x: F32, y: F32) -> F32 {
  if x < y { x } else { y }
}

pub inline fn lowest(row: Row) -> F32 {
  var of_two = [F32(0); 8], of_four = [F32(0); 8], of_eight = [F32(0); 8]
  for i in 0..8 { of_two[i] = smaller(row[i], row[i + 8]) }
  for i in 0..8 { of_four[i] = smaller(of_two[i], of_two[i ^ 4]) }
  for i in 0..8 { of_eight[i] = smaller(of_four[i], of_four[i ^ 2]) }
  smaller(of_eight[0], of_eight[1])
}

pub type HalfLane = Int where 0 <= it < 8

// A choice of lanes from a row of 8, with a bit for each.
pub type Mask = Int where 0 <= it < 256

pub inline fn mask_of(is_picked: fn(HalfLane) -> Bool) -> Mask {
  claim every lane in 0..8 { has_bit(u64(result), lane) == is_picked(lane) }

  var mask: u32 = 0
  for lane in 0..8 {
    mask |= if is_picked(lane) { u32(1) << lane } else { 0 }
  }

  Int(mask & 255)
}

// For each mask, the lanes that it picks, in order, and then zeros.
const picks: [[u32; 8]; 256] = all_picks()

fn all_picks() -> [[u32; 8]; 256] {
  var all = [[u32(0); 8]; 256]
  for mask in 0..256 {
    for lane in 0..8 {
      earlier = (mask & ((1 << lane) - 1)).count_ones()
      if ((mask >> lane) & 1) == 1 { all[mask][earlier] = u32(lane) }
    }
  }

  all
}

// Moves the picked lanes to the front of a row, with one shuffle. The rest are of no use.
pub inline fn packed<T: Plain>(row: [T; 8], mask: Mask) -> [T; 8] {
  claim every lane in 0..8 { identical(result[lane], row[pick(mask, lane)]) }

  var front = row
  for lane in 0..8 { front[lane] = row[Int(picks[mask][lane] & 7)] }
  front
}

// The picked lanes of a row that counts up from `first`.
pub inline fn picked_from(first: u32, mask: Mask) -> [u32; 8] {
  claim if first < 1 << 31 {
    every lane in 0..8 { result[lane] == first + pick(mask, lane) }
  }

  var row = [u32(0); 8]
  for lane in 0..8 { row[lane] = (picks[mask][lane] & 7) +% first }
  row
}

pub inline fn first_lanes(mask: Mask, count: Int) -> Mask {
  require 0 <= count <= 8
  claim every lane in 0..8 {
    has_bit(u64(result), lane) == (lane < count and has_bit(u64(mask), lane))
  }

  mask & ((1 << count) - 1)
}

// The lane that packing moves to this place.
pub spec fn pick(mask: Mask, place: Int) -> HalfLane {
  opaque

  if 0 <= place < 8 { Int(picks[mask][place] & 7) } else { 0 }
}

const are_picks_in_order: Bool = check_picks(picks)

fn check_picks(all: [[u32; 8]; 256]) -> Bool {
  every mask in 0..256 {
    every lane in 0..8 {
      ((mask >> lane) & 1) == 0 or all[mask][(mask & ((1 << lane) - 1)).count_ones() % 8] == lane
    }
  }
}

pub proof fn picks_in_order(mask: Mask, lane: HalfLane) {
  claim if has_bit(u64(mask), lane) { pick(mask, count_ones(u64(mask), lane)) == lane }

  prove are_picks_in_order
  prove check_picks(picks)
  prove count_ones(u64(mask), lane) == (mask & ((1 << lane) - 1)).count_ones() by { cases lane }
}

pub proof fn counts_eight(mask: Mask) { claim mask.count_ones() == count_ones(u64(mask), 8) }

pub proof fn counts_sixteen(bits: u16) { claim bits.count_ones() == count_ones(bits, 16) }

pub proof fn halves_of(bits: u16) {
  spec low = Int(bits) & 255
  spec high = Int(bits >> 8)
  claim every lane in 0..8 { has_bit(u64(low), lane) == has_bit(bits, lane) }
  claim every lane in 0..8 { has_bit(u64(high), lane) == has_bit(bits, lane + 8) }
  claim bits.count_ones() == count_ones(u64(low), 8) + count_ones(u64(high), 8)
}

test "packing keeps the picked lanes in order" {
  mask = each(0..256)
  row = [0, 1, 2, 3, 4, 5, 6, 7]
  expect packed(row, mask)[..mask.count_ones()] == row.filter(lane => ((mask >> lane) & 1) == 1)
}
