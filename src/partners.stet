// Finds each color's partners: the later colors in the list that are within a tolerance of it.
//
// A resident of a part is compared with the colors after it, 16 at a time, so its partners come out
// in order. That's done in F32, and the few comparisons that rounding could decide are made again
// exactly.

import masks

import ./color { Shade }
import ./parts { Block, Group, Reach, guest }
import ./rows { packed, row_at, width, zeros }

// The partners of the color at `first` are listed from `start` to the start of the next run.
pub data Run { first: u32, start: Size }

// Each run has a partner at least. `seconds` lists `total` of them, and then has a row to spare.
pub data Partners { runs: List<Run>, seconds: List<u32>, total: Size }

// The lanes of the group `others` that may be partners of `first`, and those that certainly are.
type Hit { first: u32, others: u32, near: u16, sure: u16 }

// The partners of the colors whose lightness is at least `low` and under `high`.
pub fn of_slab(low: F32, high: F32, blocks: [Block], shades: [Shade], reach: Reach) -> Partners {
  var found = Partners { runs: [], seconds: [], total: 0 }, hits = List<Hit>()
  parts.each_part(blocks, low, high, reach, groups => {
    hits.grow_to(width * groups.size, Hit { first: 0, others: 0, near: 0, sure: 0 })
    for number in 0..groups.size {
      count = compare(groups[number..], reach, edit hits)
      if count > 0 {
        found.add(groups[number..], hits[..count], shades, reach.within)
      }
    }
  })

  found
}

// Compares the first group's residents with the colors after them, and returns the number of hits.
// It only gets a version for AVX-512 while it has nothing in it but whole rows.
simd fn compare(groups: [Group], reach: Reach, edit hits: [Hit]) -> Size {
  require groups.size > 0

  (inner, outer) = (reach.inner_squared, reach.outer * reach.outer)
  home = groups[0]
  var residents = u64(masks.bitmask_x16(lane => home.at[lane] < guest)), count: Size = 0
  while residents != 0 {
    own = masks.first_set_bit(residents)
    residents = masks.clear_first_set_bit(residents)
    (first, l, a, b, chroma) =
      (home.at[own], home.l[own], home.a[own], home.b[own], home.chroma[own])
    (chroma_rate, hue_rate) = (0.045 * home.root[own], 0.015 * home.root[own])
    var later = u16.wrap(0xfffe << own)
    for number, others in groups {
      // The square of CIE94 is `size / scale`.
      var size = zeros, scale = zeros
      for lane in 0..width {
        (off_l, off_a, off_b) = (l - others.l[lane], a - others.a[lane], b - others.b[lane])
        off_chroma = chroma - others.chroma[lane]
        chroma_scale = others.root[lane].mul_add(chroma_rate, 1.0)
        hue_scale = others.root[lane].mul_add(hue_rate, 1.0)
        (by_chroma, by_hue) = (chroma_scale * chroma_scale, hue_scale * hue_scale)
        chroma_squared = off_chroma * off_chroma
        hue_squared = off_a.mul_add(off_a, off_b.mul_add(off_b, -chroma_squared))
        rest = (off_l * off_l).mul_add(by_hue, hue_squared)
        size[lane] = rest.mul_add(by_chroma, chroma_squared * by_hue)
        scale[lane] = by_chroma * by_hue
      }

      near = masks.bitmask_x16(lane => size[lane] < outer * scale[lane]) & later
      sure = masks.bitmask_x16(lane => size[lane] < inner * scale[lane])
      hits[count] = Hit { first, others: u32.wrap(number), near, sure }
      count += Int(near != 0)
      later = 0xffff
    }
  }

  count
}

// Lists the partners that one call of `compare` hit.
simd fn Partners.add(edit self, groups: [Group], hits: [Hit], shades: [Shade], within: F64) {
  var end = @total, last = @runs.size - 1
  @seconds.grow_to(end + (hits.size + 1) * width, 0)
  @runs.grow_by(width, Run { first: 0, start: 0 })
  edit seconds = @seconds[..]
  edit runs = @runs[..]

  var previous = guest, start = end
  for hit in hits {
    others = groups[hit.others].at
    var near = hit.near
    if (near & ~hit.sure) != 0 {
      near ^= too_far(near & ~hit.sure, shades[hit.first], others, shades, within)
      if near == 0 { continue }
    }

    is_new = hit.first != previous
    previous = hit.first
    last += Int(is_new)
    start = if is_new { end } else { start }
    runs[last] = Run { first: hit.first, start }
    for half in 0..2 {
      mask = Int(near >> (8 * half)) & 255
      var at = packed<u32>(row_at(others, 8 * half), mask)
      for lane in 0..8 { at[lane] &= ~guest }
      seconds[end..end + 8].copy_from(at)
      end += mask.count_ones()
    }
  }

  @runs.truncate(last + 1)
  @total = end
}

// Those of the doubtful lanes whose exact difference is over the tolerance.
inline fn too_far(
  doubtful: u16,
  first: Shade,
  at: [u32; width],
  shades: [Shade],
  within: F64,
) -> u16 {
  var left = u64(doubtful), far: u16 = 0
  while left != 0 {
    lane = masks.first_set_bit(left)
    left = masks.clear_first_set_bit(left)
    if first.difference(shades[at[lane] & ~guest]) > within { far |= 1 << lane }
  }

  far
}
