// Lists the colors that are close to each other, without comparing every two.

part proofs/alike

import parallel

import ./color { Lab, Shade, Tolerance, mutual_difference }
import ./partners { Page, has_run, is_listed, listed }
import ./parts { can_cut_at, edge }
import ./reach as reaches
import ./rows { HalfLane, row_at, width }
import ./scene as scenes { Scene }

// Two positions in a list, and how far apart their colors are.
pub data Pair { first: Int, second: Int, difference: F64 } where 0 <= first < second

pub spec fn is_alike(pair: Pair, shades: [Lab], within: F64) -> Bool {
  pair.second < shades.size
    and pair.difference <= within
    and identical(pair.difference, mutual_difference(shades[pair.first], shades[pair.second]))
}

// Pairs are in order of their first position and then their second, so none is there twice.
pub spec fn are_in_order(pairs: [Pair]) -> Bool {
  every j in 0..pairs.size {
    every i in 0..j { pairs[i].is_before(pairs[j].first, pairs[j].second) }
  }
}

spec fn Pair.is_before(self, first: Int, second: Int) -> Bool {
  @first < first or (@first == first and @second < second)
}

// Each alike color between `first` and `end` is paired with it.
spec fn misses_none(pairs: [Pair], colors: [Lab], within: F64, first: Int, end: Int) -> Bool {
  require 0 <= first, end <= colors.size

  every second in first + 1..end {
    if mutual_difference(colors[first], colors[second]) <= within { has_pair(pairs, first, second) }
  }
}

pub spec fn has_pair(pairs: [Pair], first: Int, second: Int) -> Bool {
  any pair in pairs { pair.first == first and pair.second == second }
}

// Compares every two colors.
pub fn plain_pairs(colors: [Lab], within: Tolerance) -> List<Pair> {
  claim never panics
  claim terminates
  claim every pair in result { is_alike(pair, colors, within) }
  claim every first in 0..colors.size { misses_none(result, colors, within, first, colors.size) }
  claim are_in_order(result)
  claim every scene: Scene {
    if is_scene_of(scene, colors, within) { are_at(result, scene, all_pairs(scene)) }
  }

  var found = List<Pair>()
  for first in 0..colors.size {
    invariant every scene: Scene {
      if is_scene_of(scene, colors, within) { are_at(found, scene, pairs_before(scene, first)) }
    }

    for second in first + 1..colors.size {
      invariant are_in_order(found),
        every pair in found {
          is_alike(pair, colors, within) and pair.is_before(first, second)
        }

      invariant every earlier in 0..first {
        misses_none(found, colors, within, earlier, colors.size)
      }

      invariant misses_none(found, colors, within, first, second)
      invariant every scene: Scene {
        so_far = pairs_before(scene, first) + paired(first, scene.partners_before(first, second))
        if is_scene_of(scene, colors, within) { are_at(found, scene, so_far) }
      }

      difference = mutual_difference(colors[first], colors[second])
      if difference <= within { found.push(Pair { first, second, difference }) }
    }
  }

  found
}

// The same as `plain_pairs` of the items' colors.
pub fn pairs<T: Plain>(items: [T], color_of: pure fn(T) -> Lab, within: Tolerance) -> List<Pair> {
  spec colors = items.map(item => color_of(item))
  claim if plain_pairs(colors, within) returns plain { identical(result, plain) }
  claim every pair in result { is_alike(pair, colors, within) }
  claim every first in 0..colors.size { misses_none(result, colors, within, first, colors.size) }
  claim are_in_order(result)

  if items.size > few and Scene.of(items, color_of, within) is some(scene) {
    found = pairs_in(scene)
    proof pairs_are_right(found, scene, colors, within)
    return found
  }

  plain_pairs(items.map(item => color_of(item)), within)
}

fn pairs_in(scene: Scene) -> List<Pair> {
  claim never panics
  claim terminates
  claim are_at(result, scene, all_pairs(scene))

  var found = List<Pair>(), spots = List<Spot>()
  spots.reserve_exact(scene.shades.size)

  // Only one core can make the result's list, so it makes most of it while the others search.
  (_, pages) = parallel.both_complete(
    () => {
      resize(edit found, low_guess(scene))
      spots.grow_to(scene.shades.size, no_partners)
    },
    () => all_partners(scene),
  )

  likely = count_on(pages).to_int_clamped(0, 1 << 48)
  found.reserve_exact(max(likely - found.size, 0))
  source: ProofOnly<Scene> = proof_only(scene)
  ((cursors, total), _) = parallel.both_complete(
    () => {
      locate(pages, edit spots, source)
      cursors_for(spots, source)
    },
    () => resize(edit found, likely),
  )

  resize(edit found, total)
  found.parallel_chunks(pairs_at_once, (place, edit chunk) => {
    invariant every k in 0..min(place, total) { found[k].is_at(scene, all_pairs(scene)[k]) }

    write(edit chunk, place, cursors, spots, pages, scene)
  })

  found
}

// Up to this many colors, it's quickest to compare every two.
const few = 12

// How much a core takes on at a time.
const pairs_at_once = 2048

// New pairs are placeholders.
fn resize(edit found: List<Pair>, size: Int) {
  require size >= 0
  claim found.size == size

  found.truncate(size)
  found.reserve_exact(size - found.size)
  found.grow_to(size, Pair { first: 0, second: 1, difference: 0.0 })
}

// The number of partners on some pages, as a float for estimates.
fn count_on(pages: [Page]) -> F64 {
  var count = 0.0
  for page in pages { count += F64(page.total) }
  count
}

const sample_size = 512

// Usually a little under the number of pairs. It only affects speed, and is kept in proportion to
// the input, since a sample can mislead.
fn low_guess(scene: Scene) -> Size {
  shades = scene.shades
  if shades.size < 16 * sample_size { return 0 }
  picked = List.filled_by(sample_size, i => shades[i * shades.size / sample_size])
  sample = Scene.of(picked, x => Lab { l: x.l, a: x.a, b: x.b }, scene.reach.within) else return 0
  seen = count_on(partners.of_slab(sample, -edge, edge))
  scale = F64(shades.size) / F64(sample_size)
  ((seen - seen.sqrt()) * scale * scale).to_int_clamped(0, 16 * shades.size)
}

fn all_partners(scene: Scene) -> List<Page> {
  claim are_sound(result, scene),
    every color in 0..scene.shades.size { is_listed(result, scene, color) }

  bounds = slab_bounds(scene)
  count = bounds.size - 1
  var slabs = List.filled_by(count, _ => List<Page>()), pages = List<Page>()
  slabs.parallel_each((turn, edit slab) => {
    k = slab_on(turn, count)
    slab = partners.of_slab(scene, bounds[k], bounds[k + 1])
  })

  prove every color in 0..scene.shades.size {
    any slab in slabs { is_listed(slab, scene, color) }
  } by {
    some_slab_has(slabs, scene, bounds, color)
  }

  spec all = slabs
  for _turn, slab in take slabs {
    invariant every done in 0.._turn {
      every color in 0..scene.shades.size {
        if is_listed(all[done], scene, color) { is_listed(pages, scene, color) }
      }
    }

    pages.append(slab)
  }

  pages
}

// Colors that can't be printed pile up at the dark and light ends, so those slabs go first.
fn slab_on(turn: Int, count: Int) -> Int {
  require 0 <= turn < count
  claim 0 <= result < count

  if turn % 2 == 0 { turn / 2 } else { count - 1 - turn / 2 }
}

const most_slabs = 12

// The lightnesses that divide the colors into slabs of about the same size, for the cores to share.
fn slab_bounds(scene: Scene) -> List<F32> {
  claim 2 <= result.size <= most_slabs + 1,
    identical(result[0], -edge),
    identical(result[result.size - 1], edge)
  claim every bound in result { can_cut_at(bound) }

  (shades, within) = (scene.shades, scene.reach.within)
  prove every at, shade in shades { can_cut_at(F32(shade.l)) } by { scenes.is_prepared(scene, at) }

  count = (shades.size / 1000).clamp(1, most_slabs)
  var sample = List.filled_by(8 * count, i => F32(shades[i * shades.size / (8 * count)].l))
  sample.sort()

  // A slab that's thinner than the tolerance would be mostly guests.
  var bounds: List<F32> = [-edge], last = sample[0]
  for k in 1..count {
    if F64(sample[8 * k] - last) <= within { continue }
    last = sample[8 * k]
    bounds.push(last)
  }

  bounds.push(edge)
  bounds
}

// Where a color's partners are listed.
type Spot { page: Size, start: u32, count: u32 }

const no_partners = Spot { page: 0, start: 0, count: 0 }

// A place in the result: the pairs of the color at `first`, after the first `skip` of them.
type Cursor { first: Size, skip: Size }

// Fills in the spot of each color that has partners.
fn locate(pages: [Page], edit spots: [Spot], scene: ProofOnly<Scene>) {
  proved require are_sound(pages, scene), spots.size == scene.shades.size
  proved require every color, spot in spots {
    spot == no_partners and is_listed(pages, scene, color)
  }

  claim are_spots(spots, pages, scene)

  for number, page in pages {
    invariant every color, spot in spots {
      spot.is_for(pages, scene, color)
        or any later in number..pages.size { has_run(pages[later].all_runs, color) }
    }

    // Other cores wrote the pages, so they're slow to arrive.
    if pages.get(number + 3) is some(next) {
      for k in 0..4 { next.words.prefetch(next.total + 16 * k) }
    }

    var start: u32 = 0
    for k in 0..page.runs {
      invariant start == listed(scene, page.all_runs[..k]).size
      invariant every color, spot in spots {
        spot.is_for(pages, scene, color)
          or (any j in k..page.runs { page.all_runs[j].first == color })
          or any later in number + 1..pages.size { has_run(pages[later].all_runs, color) }
      }

      run = page.run(k)
      spot = Spot { page: number, start, count: run.count }
      prove run == page.all_runs[k], run.first < spots.size
      proof run_makes_a_spot(pages, scene, spot, k)
      spots[run.first] = spot
      start += run.count
    }
  }
}

// Where each chunk of the result begins, and how many pairs there are.
fn cursors_for(spots: [Spot], scene: ProofOnly<Scene>) -> (List<Cursor>, Int) {
  proved require spots.size == scene.shades.size,
    every color, spot in spots { spot.count == scene.partners(color).size }
  claim result.1 == all_pairs(scene).size <= result.0.size * pairs_at_once
  claim every k, cursor in result.0 { cursor.is_at(scene, k * pairs_at_once) }

  // The next chunk begins `ahead` pairs after this color's first.
  var cursors = List<Cursor>(), ahead = 0
  for first, spot in spots {
    invariant 0 <= ahead < pairs_at_once,
      place_of(scene, first) + ahead == cursors.size * pairs_at_once
    invariant every k, cursor in cursors { cursor.is_at(scene, k * pairs_at_once) }

    while ahead < spot.count {
      invariant 0 <= ahead < spot.count + pairs_at_once,
        place_of(scene, first) + ahead == cursors.size * pairs_at_once

      cursors.push(Cursor { first, skip: ahead })
      ahead += pairs_at_once
    }

    ahead -= spot.count
  }

  total = cursors.size * pairs_at_once - ahead
  (cursors, total)
}

// The positions in a chunk's pairs, with a row to spare.
type Positions { firsts: [u32; pairs_at_once + width], seconds: [u32; pairs_at_once + width] }

// Fills in the chunk of the result that begins at `place`.
simd fn write(
  edit out: [Pair],
  place: Size,
  cursors: [Cursor],
  spots: [Spot],
  pages: [Page],
  scene: Scene,
) {
  require out.size <= pairs_at_once
  proved require are_spots(spots, pages, scene), place + out.size <= all_pairs(scene).size
  proved require cursors.get(place / pairs_at_once) is some(cursor) and cursor.is_at(scene, place)
  claim every k, pair in out { pair.is_at(scene, all_pairs(scene)[place + k]) }

  var found = Positions { firsts: [0; pairs_at_once + width], seconds: [0; pairs_at_once + width] }
  found.list(
    out.size,
    cursors[place / pairs_at_once],
    spots,
    pages,
    proof_only(scene),
    proof_only(place),
  )

  for row in 0..out.size / 8 {
    invariant every k in 0..8 * row { out[k].is_at(scene, found.at(k)) }

    at = 8 * row
    for k in 0..8 {
      scene.shades.prefetch(found.seconds[min(at + 48, pairs_at_once) + k])
    }

    differences = found.differences(at, scene.shades)
    for lane in 0..8 {
      out[at + lane] = Pair {
        first: found.firsts[at + lane],
        second: found.seconds[at + lane],
        difference: differences[lane],
      }
    }
  }

  for at in out.size / 8 * 8..out.size {
    (first, second) = (found.firsts[at], found.seconds[at])
    out[at] = Pair {
      first,
      second,
      difference: scene.shades[first].difference(scene.shades[second]),
    }
  }
}

// Lists the positions in `count` pairs, from a cursor on.
inline fn Positions.list(
  edit self,
  count: Size,
  from: Cursor,
  spots: [Spot],
  pages: [Page],
  scene: ProofOnly<Scene>,
  place: ProofOnly<Int>,
) {
  require count <= pairs_at_once
  proved require are_spots(spots, pages, scene),
    from.is_at(scene, place),
    place + count <= all_pairs(scene).size
  claim @has(scene, place, count)

  var color: Size = from.first, skip: Size = from.skip, done: Size = 0
  while done < count {
    invariant done == count or place_of(scene, color) + skip == place + done
    decreases spots.size - color

    spot = spots[color]
    if spots.get(color + 12) is some(next) { pages[next.page].words.prefetch(next.start) }

    prove spot.is_for(pages, scene, color), spot.page < pages.size
    end = min(done + spot.count - skip, count)
    proof pairs_of_one(scene, color, spots.size)
    @add(done, end, u32(color), pages[spot.page].words[spot.start + skip..])
    (color, skip, done) = (color + 1, 0, end)
  }
}

// Whole rows are copied, and the next color overwrites what's past this one's partners.
inline fn Positions.add(edit self, from: Size, to: Size, first: u32, seconds: [u32]) {
  proved require from <= to <= pairs_at_once, to - from + width <= seconds.size
  claim every k in 0..from { @at(k) == (old self).at(k) }
  claim every k in from..to { @firsts[k] == first and @seconds[k] == seconds[k - from] }

  var at = from
  loop {
    decreases to - at

    @firsts[at..at + width].copy_from([first; width])
    @seconds[at..at + width].copy_from(row_at<u32, width>(seconds, at - from))
    at += width
    if at >= to { break }
  }
}

// The differences in eight pairs, from `at` on.
inline fn Positions.differences(self, at: Size, shades: [Shade]) -> [F64; 8] {
  require at + 8 <= pairs_at_once
  proved require every k in at..at + 8 { @firsts[k] < shades.size and @seconds[k] < shades.size }
  claim every lane in 0..8 {
    identical(result[lane], shades[@firsts[at + lane]].difference(shades[@seconds[at + lane]]))
  }

  var x = [[0.0; 8]; 4], y = [[0.0; 8]; 4], differences = [0.0; 8]
  for lane in 0..8 {
    invariant every j in 0..lane {
      identical(shade_in(x, j), shades[@firsts[at + j]])
        and identical(shade_in(y, j), shades[@seconds[at + j]])
    }

    (p, q) = (shades[@firsts[at + lane]], shades[@seconds[at + lane]])
    (x[0][lane], x[1][lane], x[2][lane], x[3][lane]) = (p.l, p.a, p.b, p.chroma)
    (y[0][lane], y[1][lane], y[2][lane], y[3][lane]) = (q.l, q.a, q.b, q.chroma)
  }

  for lane in 0..8 {
    differences[lane] = shade_in(x, lane).difference(shade_in(y, lane))
  }

  differences
}

inline fn shade_in(rows: [[F64; 8]; 4], lane: HalfLane) -> Shade {
  Shade { l: rows[0][lane], a: rows[1][lane], b: rows[2][lane], chroma: rows[3][lane] }
}
