// Lists the colors that are close to each other, without comparing every two.

import parallel

import ./color { Lab, Shade, Tolerance, mutual_difference }
import ./partners { Page }
import ./parts { can_cut_at, edge }
import ./reach as reaches
import ./rows { row_at, width }
import ./scene as scenes { Scene }

// Two positions in a list, and how far apart their colors are.
pub data Pair { first: Int, second: Int, difference: F64 } where 0 <= first < second

pub spec fn is_alike(pair: Pair, shades: [Lab], within: F64) -> Bool {
  pair.second < shades.size
    and pair.difference <= within
    and identical(pair.difference, mutual_difference(shades[pair.first], shades[pair.second]))
}

// Compares every two colors.
pub fn plain_pairs(colors: [Lab], within: Tolerance) -> List<Pair> {
  var found = List<Pair>()
  for first in 0..colors.size {
    for second in first + 1..colors.size {
      difference = mutual_difference(colors[first], colors[second])
      if difference <= within { found.push(Pair { first, second, difference }) }
    }
  }

  found
}

// The same as `plain_pairs` of the items' colors.
pub fn pairs<T: Plain>(items: [T], color_of: pure fn(T) -> Lab, within: Tolerance) -> List<Pair> {
  tested claim identical(result, plain_pairs(items.map(item => color_of(item)), within))

  if items.size > few and Scene.of(items, color_of, within) is some(scene) {
    return pairs_in(scene)
  }

  plain_pairs(items.map(item => color_of(item)), within)
}

fn pairs_in(scene: Scene) -> List<Pair> {
  shades = scene.shades
  var found = List<Pair>(), spots = List<Spot>()
  spots.reserve_exact(shades.size)

  // Only one core can make the result's list, so it makes most of it while the others search.
  (_, pages) = parallel.both_complete(
    () => {
      resize(edit found, low_guess(scene))
      spots.grow_to(shades.size, Spot { page: 0, start: 0, count: 0 })
    },
    () => all_partners(scene),
  )

  total = pages.sum(page => page.total)
  found.reserve_exact(max(total - found.size, 0))
  (cursors, _) =
    parallel.both_complete(() => locate(pages, edit spots), () => resize(edit found, total))
  found.parallel_chunks(pairs_at_once, (place, edit chunk) => {
    write(edit chunk, cursors[place / pairs_at_once], spots, pages, shades)
  })

  found
}

// Up to this many colors, it's quickest to compare every two.
const few = 12

// How much a core takes on at a time.
const pairs_at_once = 2048

// New pairs are placeholders.
fn resize(edit found: List<Pair>, size: Size) {
  found.truncate(size)
  found.reserve_exact(size - found.size)
  found.grow_to(size, Pair { first: 0, second: 1, difference: 0.0 })
}

const sample_size = 512

// Usually a little under the number of pairs. It only affects speed, and is kept in proportion to
// the input, since a sample can mislead.
fn low_guess(scene: Scene) -> Size {
  shades = scene.shades
  if shades.size < 16 * sample_size { return 0 }
  picked = List.filled_by(sample_size, i => shades[i * shades.size / sample_size])
  sample = Scene.of(picked, x => Lab { l: x.l, a: x.a, b: x.b }, scene.reach.within) else return 0
  seen = F64(partners.of_slab(sample, -edge, edge).sum(page => page.total))
  scale = F64(shades.size) / F64(sample_size)
  ((seen - seen.sqrt()) * scale * scale).to_int_clamped(0, 16 * shades.size)
}

fn all_partners(scene: Scene) -> List<Page> {
  bounds = slab_bounds(scene)
  count = bounds.size - 1
  var slabs = List.filled_by(count, _ => List<Page>()), pages = List<Page>()

  // Colors that can't be printed pile up at the dark and light ends, so those slabs go first.
  slabs.threaded_each((turn, edit slab) => {
    k = if turn % 2 == 0 { turn / 2 } else { count - 1 - turn / 2 }
    slab = partners.of_slab(scene, bounds[k], bounds[k + 1])
  })

  for slab in take slabs { pages.append(slab) }
  pages
}

// The lightnesses that divide the colors into slabs of about the same size, for the cores to share.
fn slab_bounds(scene: Scene) -> List<F32> {
  claim result.size >= 2, identical(result[0], -edge), identical(result[result.size - 1], edge)
  claim every bound in result { can_cut_at(bound) }

  (shades, within) = (scene.shades, scene.reach.within)
  prove every at, shade in shades { can_cut_at(F32(shade.l)) } by {
    scenes.is_prepared(scene, at)
    reaches.stays_with_itself(scene.reach, shade)
  }

  count = (shades.size / 1000).clamp(1, 12)
  var sample = List.filled_by(8 * count, i => F32(shades[i * shades.size / (8 * count)].l))
  sample.sort()

  // A slab that's thinner than the tolerance would be mostly guests.
  var bounds: List<F32> = [-edge], last = sample[0]
  for k in 1..count {
    if F64(sample[8 * k] - last) <= within { continue }
    last = sample[8 * k]
    bounds.push(last)
  }

  bounds.push(edge)
  bounds
}

// Where a color's partners are listed.
type Spot { page: u32, start: u32, count: u32 }

// A place in the result: the pairs of the color at `first`, after the first `skip` of them.
type Cursor { first: Size, skip: Size }

// Fills in each color's spot, and returns where each chunk of the result begins.
fn locate(pages: [Page], edit spots: [Spot]) -> List<Cursor> {
  for number, page in pages {
    // Other cores wrote the pages, so they're slow to arrive.
    if pages.get(number + 3) is some(next) {
      for k in 0..4 { next.words.prefetch(next.total + 16 * k) }
    }

    var start: u32 = 0
    for k in 0..page.runs {
      run = page.run(k)
      spots[run.first] = Spot { page: u32(number), start, count: run.count }
      start += run.count
    }
  }

  // The next chunk begins `ahead` pairs after this color's first.
  var cursors = List<Cursor>(), ahead = 0
  for first, spot in spots {
    while ahead < spot.count {
      cursors.push(Cursor { first, skip: ahead })
      ahead += pairs_at_once
    }

    ahead -= spot.count
  }

  cursors
}

// Fills in the pairs from a cursor on.
simd fn write(edit out: [Pair], from: Cursor, spots: [Spot], pages: [Page], shades: [Shade]) {
  require out.size <= pairs_at_once

  // Whole rows are copied, and the next color overwrites what's past this one's partners.
  var firsts = [u32(0); pairs_at_once + width], seconds = [u32(0); pairs_at_once + width]
  var color = from.first, skip = from.skip, done = 0
  while done < out.size {
    spot = spots[color]
    if spots.get(color + 12) is some(next) { pages[next.page].words.prefetch(next.start) }
    end = min(done + spot.count - skip, out.size)
    source = pages[spot.page].words[spot.start + skip..]
    var at = done
    loop {
      firsts[at..at + width].copy_from([u32(color); width])
      seconds[at..at + width].copy_from(row_at<u32, width>(source, at - done))
      at += width
      if at >= end { break }
    }

    (color, skip, done) = (color + 1, 0, end)
  }

  for at in 0..out.size - 7 by 8 {
    var x = [[0.0; 8]; 4], y = [[0.0; 8]; 4], differences = [0.0; 8]
    for k in 0..8 { shades.prefetch(seconds[min(at + 48, pairs_at_once) + k]) }
    for lane in 0..8 {
      (p, q) = (shades[firsts[at + lane]], shades[seconds[at + lane]])
      (x[0][lane], x[1][lane], x[2][lane], x[3][lane]) = (p.l, p.a, p.b, p.chroma)
      (y[0][lane], y[1][lane], y[2][lane], y[3][lane]) = (q.l, q.a, q.b, q.chroma)
    }

    for lane in 0..8 {
      p = Shade { l: x[0][lane], a: x[1][lane], b: x[2][lane], chroma: x[3][lane] }
      q = Shade { l: y[0][lane], a: y[1][lane], b: y[2][lane], chroma: y[3][lane] }
      differences[lane] = p.difference(q)
    }

    for lane in 0..8 {
      out[at + lane] = Pair {
        first: firsts[at + lane],
        second: seconds[at + lane],
        difference: differences[lane],
      }
    }
  }

  for at in out.size - out.size % 8..out.size {
    (first, second) = (firsts[at], seconds[at])
    out[at] = Pair { first, second, difference: shades[first].difference(shades[second]) }
  }
}
