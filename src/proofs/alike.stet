// The pairs are each color's partners, one color after another.

part of alike

// The positions in each pair whose first color is before `end`.
spec fn pairs_before(scene: Scene, end: Int) -> [(Int, Int)] {
  claim every pair in result { scene.is_partner(pair.0, pair.1) }

  if end <= 0 { return [] }
  pairs_before(scene, end - 1) + paired(end - 1, scene.partners(end - 1))
}

spec fn paired(first: Int, seconds: [Int]) -> [(Int, Int)] {
  seconds.map(second => (first, second))
}

spec fn all_pairs(scene: Scene) -> [(Int, Int)] { pairs_before(scene, scene.shades.size) }

// Where a color's pairs begin.
spec fn place_of(scene: Scene, color: Int) -> Int {
  claim result == pairs_before(scene, color).size, result <= max(color, 0) * scenes.most_colors

  if color <= 0 { 0 } else { place_of(scene, color - 1) + scene.partners(color - 1).size }
}

proof fn pairs_of_one(scene: Scene, color: Int, end: Int) {
  require 0 <= color < end
  decreases end

  spec place = place_of(scene, color)
  claim place_of(scene, color + 1) <= place_of(scene, end)
  claim every at in place..place_of(scene, color + 1) {
    pairs_before(scene, end).get(at) == (color, scene.partners(color)[at - place])
  }

  if color + 1 < end { pairs_of_one(scene, color, end - 1) }
}

spec fn Pair.is_at(self, scene: Scene, at: (Int, Int)) -> Bool {
  @first == at.0
    and @second == at.1
    and @second < scene.shades.size
    and identical(@difference, scene.shades[@first].difference(scene.shades[@second]))
}

spec fn are_at(pairs: [Pair], scene: Scene, positions: [(Int, Int)]) -> Bool {
  pairs.size == positions.size and every k, pair in pairs { pair.is_at(scene, positions[k]) }
}

spec fn is_scene_of(scene: Scene, colors: [Lab], within: F64) -> Bool {
  identical(scene.reach.within, within)
    and scene.shades.size == colors.size
    and every at, shade in scene.shades { identical(shade, color.shade_of(colors[at])) }
}

proof fn partners_are_all(scene: Scene, first: Int, end: Int) {
  require end >= 0
  decreases end

  spec seconds = scene.partners_before(first, end)
  claim every second in seconds { second < end }
  claim every j in 0..seconds.size {
    every i in 0..j { seconds[i] < seconds[j] }
  }

  claim every second in 0..end {
    if scene.is_partner(first, second) { seconds.has(second) }
  }

  if end > 0 { partners_are_all(scene, first, end - 1) }
}

proof fn pairs_ascend(scene: Scene, end: Int) {
  require end >= 0
  decreases end

  spec all = pairs_before(scene, end)
  claim every pair in all { pair.0 < end }
  claim every j in 0..all.size {
    every i in 0..j {
      all[i].0 < all[j].0 or (all[i].0 == all[j].0 and all[i].1 < all[j].1)
    }
  }

  if end == 0 { return }
  pairs_ascend(scene, end - 1)
  partners_are_all(scene, end - 1, scene.shades.size)
}

proof fn partner_is_paired(found: [Pair], scene: Scene, first: Int, second: Int) {
  require are_at(found, scene, all_pairs(scene)), scene.is_partner(first, second)
  claim has_pair(found, first, second)

  partners_are_all(scene, first, scene.shades.size)
  pairs_of_one(scene, first, scene.shades.size)
}

proof fn pairs_are_right(found: [Pair], scene: Scene, colors: [Lab], within: F64) {
  require are_at(found, scene, all_pairs(scene)), is_scene_of(scene, colors, within)
  claim every pair in found { is_alike(pair, colors, within) }
  claim every first in 0..colors.size { misses_none(found, colors, within, first, colors.size) }
  claim are_in_order(found)

  pairs_ascend(scene, scene.shades.size)
  prove every first in 0..colors.size {
    every second in first + 1..colors.size {
      if mutual_difference(colors[first], colors[second]) <= within {
        has_pair(found, first, second)
      }
    }
  } by {
    partner_is_paired(found, scene, first, second)
  }
}

// The slab that a lightness is in, among the first few.
spec fn slab_of(bounds: [F32], l: F32, count: Int) -> Int {
  require 0 < count < bounds.size
  claim 0 <= result < count
  claim if parts.is_in_slab(l, bounds[0], bounds[count]) {
    parts.is_in_slab(l, bounds[result], bounds[result + 1])
  }

  if count > 1 and l - bounds[count - 1] < 0.0 { slab_of(bounds, l, count - 1) } else { count - 1 }
}

spec fn covers_slab(pages: [Page], scene: Scene, bounds: [F32], turn: Int) -> Bool {
  require 0 <= turn < bounds.size - 1 <= most_slabs

  k = slab_on(turn, bounds.size - 1)
  are_sound(pages, scene) and every at, shade in scene.shades {
    if parts.is_in_slab(F32(shade.l), bounds[k], bounds[k + 1]) { is_listed(pages, scene, at) }
  }
}

spec fn are_sound(pages: [Page], scene: Scene) -> Bool {
  every page in pages { page.is_sound(scene) }
}

proof fn some_slab_has(slabs: [List<Page>], scene: Scene, bounds: [F32], color: Int) {
  require 0 < slabs.size <= most_slabs,
    bounds.size == slabs.size + 1,
    identical(bounds[0], -edge),
    identical(bounds[slabs.size], edge)
  require 0 <= color < scene.shades.size,
    every turn, slab in slabs { covers_slab(slab, scene, bounds, turn) }
  claim any slab in slabs { is_listed(slab, scene, color) }

  (l, count) = (F32(scene.shades[color].l), slabs.size)
  reaches.stays_with_itself(scene.reach, scene.shades[color])
  k = slab_of(bounds, l, count)
  turn = if 2 * k < count { 2 * k } else { 2 * (count - 1 - k) + 1 }
  prove slab_on(turn, count) == k
}

// A color with no partners has the start of the first page.
spec fn Spot.is_for(self, pages: [Page], scene: Scene, color: Int) -> Bool {
  opaque

  claim if result { @count == scene.partners(color).size }

  page = pages.get(@page) else return pages.size == 0 and @count == 0 == scene.partners(color).size
  @count == scene.partners(color).size
    and @start + @count + width <= page.words.size
    and every i, second in scene.partners(color) { page.words[@start + i] == second }
}

spec fn are_spots(spots: [Spot], pages: [Page], scene: Scene) -> Bool {
  spots.size == scene.shades.size
    and every color, spot in spots { spot.is_for(pages, scene, color) }
}

proof fn run_makes_a_spot(pages: [Page], scene: Scene, spot: Spot, k: Int) {
  require spot.page < pages.size

  spec page = pages[spot.page]

  require page.is_sound(scene), 0 <= k < page.runs
  require spot.start == listed(scene, page.all_runs[..k]).size, spot.count == page.all_runs[k].count

  claim spot.is_for(pages, scene, page.all_runs[k].first)
  claim spot.start + spot.count == listed(scene, page.all_runs[..k + 1]).size <= scenes.most_colors
}

spec fn Cursor.is_at(self, scene: Scene, place: Int) -> Bool {
  @first < scene.shades.size
    and @skip < scene.partners(@first).size
    and place_of(scene, @first) + @skip == place
}

spec fn Positions.has(self, scene: Scene, place: Int, count: Int) -> Bool {
  0 <= place
    and 0 <= count <= pairs_at_once
    and place + count <= all_pairs(scene).size
    and every at in 0..count {
      all_pairs(scene)[place + at] == (Int(@firsts[at]), Int(@seconds[at]))
    }
}

spec fn Positions.at(self, at: Int) -> (Int, Int) {
  require 0 <= at < pairs_at_once

  (Int(@firsts[at]), Int(@seconds[at]))
}
