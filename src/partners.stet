// Finds each color's partners: the later colors in the list that are within a tolerance of it.
//
// A resident of a part is compared with the colors after it, 16 at a time, so its partners come out
// in order. That's done in F32, and the few comparisons that rounding could decide are made again
// exactly.

import masks

import ./color { Shade }
import ./parts { Cutter, Group }
import ./reach as reaches { Reach }
import ./rows { packed, row_at, width, zeros }
import ./scene as scenes { Scene }

// The color at `first` has `count` partners.
pub data Run { first: u32, count: u32 }

// `words` has each run's partners in turn, which are `total` in all. Then come two words for each
// run, and at least a row can be read from any partner on.
pub type Page { pub readonly words: List<u32>, pub readonly total: Size, pub readonly runs: Size }

pub fn Page.run(self, number: Int) -> Run {
  Run { first: @words[@total + 2 * number], count: @words[@total + 2 * number + 1] }
}

// A page is one block of 8 KB, unless a single run needs more. The runtime is slow to reuse a
// larger block that one core has made and another has freed, and many smaller ones take long to
// free.
const page_words = 2048

// A large part is searched a few groups at a time, which keeps the scratch lists short.
const group_pairs_at_once = 96

// The partners of the colors whose lightness is at least `low` and under `high`.
pub fn of_slab(scene: Scene, low: F32, high: F32) -> List<Page> {
  proved require parts.can_cut_at(low), parts.can_cut_at(high)

  var finder = Finder {}, cutter = Cutter.new(scene, low, high)
  while cutter.advance(scene) {
    invariant cutter.is_sound(scene)

    groups = cutter.groups
    var from = 0
    while from < groups.size {
      rest = groups[from..]
      homes = (group_pairs_at_once / rest.size).clamp(1, rest.size)
      finder.search(rest, homes, scene.shades, scene.reach)
      from += homes
    }
  }

  finder.fill_pages(is_last: true)
  take finder.pages
}

// The lanes of the group `others` that may be a resident's partners, and those that certainly are.
// Once they're listed, `others` is reused for where they end in the list.
type Hit { others: u32, near: u16, sure: u16 }

// A resident that has hits, and where they end.
type Mark { first: u32, end: u32 }

// `runs` and the first `total` of `seconds` aren't on a page yet. `hits` and `marks` are scratch.
type Finder {
  pages: List<Page> = [],
  runs: List<Run> = [],
  seconds: List<u32> = [],
  total: Size = 0,
  hits: List<Hit> = [],
  marks: List<Mark> = [],
}

// Finds the partners of the residents of the first `homes` groups.
fn Finder.search(edit self, groups: [Group], homes: Size, shades: [Shade], reach: Reach) {
  var comparisons = 0
  for number, home in groups[..homes] {
    comparisons += home.residents.count_ones() * (groups.size - number)
  }

  @hits.grow_to(comparisons, Hit { others: 0, near: 0, sure: 0 })
  @marks.grow_to(homes * width, Mark { first: 0, end: 0 })
  (marked, most) = compare(groups, homes, reach, edit @hits, edit @marks)
  if marked == 0 { return }

  (marks, hit_count) = (@marks[..marked], Int(@marks[marked - 1].end))
  edit hits = @hits[..hit_count]
  @seconds.grow_to(@total + most + width, 0)
  list_partners(groups, marks, edit hits, shades, reach.within, edit @seconds[@total..])

  var start: u32 = 0
  for mark in marks {
    end = hits[mark.end - 1].others
    if end > start { @runs.push(Run { first: mark.first, count: end - start }) }
    start = end
  }

  @total += start
  if @total >= page_words { @fill_pages(is_last: false) }
}

// Moves runs to pages. Those that wouldn't fill one stay behind, unless there are no more to come.
fn Finder.fill_pages(edit self, is_last: Bool) {
  var from = 0, start = 0
  while from < @runs.size {
    var to = from + 1, total = Int(@runs[from].count)
    while to < @runs.size and total + @runs[to].count + 2 * (to - from) + width <= page_words {
      total += @runs[to].count
      to += 1
    }

    if to == @runs.size and not is_last { break }
    var words = List<u32>()
    words.reserve_exact(max(total + width, page_words))
    words.extend(@seconds[start..start + total])
    for run in @runs[from..to] { words.extend([run.first, run.count]) }
    words.grow_to(total + width, 0)
    @pages.push(Page { words, total, runs: to - from })
    (from, start) = (to, start + total)
  }

  @runs.remove_range(0, from)
  @seconds.copy_items(start, 0, @total - start)
  @total -= start
}

// Compares the first `homes` groups' residents with the colors after them, and returns the number
// of marks and the most partners that there can be. This only gets a version for AVX-512 while it
// has nothing in it but whole rows.
simd fn compare(
  groups: [Group],
  homes: Size,
  reach: Reach,
  edit hits: [Hit],
  edit marks: [Mark],
) -> (Size, Size) {
  var count: Size = 0, marked: Size = 0, most: Size = 0
  for home_number, home in groups[..homes] {
    var residents = u64(home.residents)
    while residents != 0 {
      own = masks.first_set_bit(residents)
      residents = masks.clear_first_set_bit(residents)
      (x, before) = (home.color(own), count)
      var later = u16.wrap(0xfffe << own)
      for number in home_number..groups.size {
        others = groups[number]
        var slack = zeros, doubt = zeros
        for lane in 0..width {
          verdict = reach.compare(x, others.color(lane))
          (slack[lane], doubt[lane]) = (verdict.slack, verdict.doubt)
        }

        near = masks.bitmask_x16(lane => slack[lane] > 0.0) & later
        sure = masks.bitmask_x16(lane => slack[lane] > doubt[lane])
        hits[count] = Hit { others: u32(number), near, sure }
        count += Int(near != 0)
        most += near.count_ones()
        later = 0xffff
      }

      marks[marked] = Mark { first: home.at[own], end: u32(count) }
      marked += Int(count > before)
    }
  }

  (marked, most)
}

// Writes each hit's partners to `seconds`, which needs a row to spare.
simd fn list_partners(
  groups: [Group],
  marks: [Mark],
  edit hits: [Hit],
  shades: [Shade],
  within: F64,
  edit seconds: [u32],
) {
  var end: Size = 0
  for number, edit hit in hits {
    others = groups[hit.others].at
    var near = hit.near
    if (near & ~hit.sure) != 0 {
      first = marks[marks.partition_point(mark => mark.end <= number)].first
      near ^= too_far(near & ~hit.sure, shades[first], others, shades, within)
    }

    edit room = seconds[end..end + width]
    (low, high) = (Int(near) & 255, Int(near >> 8))
    room[..8].copy_from(packed<u32>(row_at(others, 0), low))
    room[low.count_ones()..][..8].copy_from(packed<u32>(row_at(others, 8), high))
    end += near.count_ones()
    hit.others = u32(end)
  }
}

// Those of the doubtful lanes whose exact difference is over the tolerance.
inline fn too_far(
  doubtful: u16,
  first: Shade,
  at: [u32; width],
  shades: [Shade],
  within: F64,
) -> u16 {
  var left = u64(doubtful), far: u16 = 0
  while left != 0 {
    lane = masks.first_set_bit(left)
    left = masks.clear_first_set_bit(left)
    if first.difference(shades[at[lane]]) > within { far |= 1 << lane }
  }

  far
}
