// Rows are small arrays that a `simd fn` keeps in vector registers.

pub const width = 16

pub type Lane = Int where 0 <= it < width

// One number for each color. Every `for lane in 0..width` becomes vector instructions.
pub type Row = [F32; width]

pub const zeros: Row = [0.0; width]

// The items from `at` on, as a row.
pub inline fn row_at<T: Plain, n>(items: [T], at: Int) -> [T; n] {
  require 0 <= at, at + n <= items.size
  claim every lane in 0..n { identical(result[lane], items[at + lane]) }

  var row = [items[at]; n]
  row.copy_from(items[at..at + n])
  row
}

// A choice of lanes from a row of 8, with a bit for each.
pub type Mask = Int where 0 <= it < 256

pub inline fn mask_of(is_picked: fn(Int) -> Bool) -> Mask {
  var mask: u32 = 0
  for lane in 0..8 {
    mask |= if is_picked(lane) { u32(1) << lane } else { 0 }
  }

  Int(mask & 255)
}

// For each mask, the lanes that it picks, in order, and then zeros.
pub const picks: [[u32; 8]; 256] = all_picks()

fn all_picks() -> [[u32; 8]; 256] {
  var all = [[u32(0); 8]; 256]
  for mask in 0..256 {
    for lane in 0..8 {
      earlier = (mask & ((1 << lane) - 1)).count_ones()
      if ((mask >> lane) & 1) == 1 { all[mask][earlier] = u32(lane) }
    }
  }

  all
}

// Moves the picked lanes to the front of a row, with one shuffle. The rest are of no use.
pub inline fn packed<T: Plain>(row: [T; 8], mask: Mask) -> [T; 8] {
  var front = row
  for lane in 0..8 { front[lane] = row[Int(picks[mask][lane] & 7)] }
  front
}

test "packing keeps the picked lanes in order" {
  mask = each(0..256)
  row = [0, 1, 2, 3, 4, 5, 6, 7]
  expect packed(row, mask)[..mask.count_ones()] == row.filter(lane => ((mask >> lane) & 1) == 1)
}
