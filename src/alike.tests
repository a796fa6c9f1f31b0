import random

import ./samples { lab, random_color, random_colors, season_color }

fn pairs_of(colors: [Lab], within: F64) -> List<Pair> { pairs(colors, shade => shade, within) }

fn agree(colors: [Lab], within: F64) -> Bool {
  pairs_of(colors, within) == plain_pairs(colors, within)
}

// Enough colors for the fast search, of which the new ones are far from all others.
fn padded(colors: [Lab]) -> List<Lab> {
  colors.list() + List.filled_by(few, i => lab(300.0 + 50.0 * F64(i), 0.0, 0.0))
}

// Colors around one center, spread so that many pairs fall on each side of a tolerance of 1.
fn crowd(seed: Int) -> List<Lab> {
  var rng = random.new(seed)
  center = random_color(edit rng)
  spread = 2.0 + 0.1 * center.chroma()
  List.filled_by(50, _ => {
    lab(
      center.l + 2.0 * rng.float(),
      center.a + spread * rng.float(),
      center.b + spread * rng.float(),
    )
  })
}

test "a crowd's pairs are those that comparing every two finds" (seed: Int) {
  within = each(0.4, 1.0, 2.0)
  expect agree(crowd(seed), within)
}

test "so are those of scattered colors, however wide the tolerance" (seed: Int) {
  within = each(0.0, 10.0, 40.0, 1e9, F64.infinity())
  shades = random_colors(seed, 25)
  expect agree(shades, within)
}

test "a pair that's exactly at the limit is found, and one just past it isn't" (seed: Int) {
  var rng = random.new(seed)
  x = random_color(edit rng)
  y = each(lab(x.l + 3.0 * rng.float(), x.a, x.b), lab(x.l, 1.05 * x.a, 1.05 * x.b))
  limit = mutual_difference(x, y)
  expect pairs_of([x, y], limit).size == 1
  expect pairs_of(padded([x, y]), limit) == [Pair { first: 0, second: 1, difference: limit }]
  expect limit == 0.0 or pairs_of(padded([x, y]), limit.nextafter(0.0)).is_empty()
}

test "equal colors are paired once each, even at the edge of what can be measured" {
  shade = each(lab(0.0, 0.0, 0.0), lab(200.0, 500.0, -500.0))
  found = pairs_of(each([shade, shade, shade].list(), padded([shade; 3])), each(0.0, 1.0))
  expect found.map(pair => (pair.first, pair.second)) == [(0, 1), (0, 2), (1, 2)]
}

test "a list that's long enough to be cut into parts has the same pairs" (seed: Int) {
  var rng = random.new(seed)
  (step, within) = each((0.5, 1.0), (1.0, 1.0), (1.0, 0.0), (1e-7, 0.0), (1e-7, 1e-7), (9.0, 39.0))

  // On a lattice, many colors are equal, on a cut, or exactly the tolerance apart.
  center = each(lab(50.0, 0.0, 0.0), random_color(edit rng))
  colors = List.filled_by(150, _ => {
    [l, a, b] = [rng.below(12), rng.below(12), rng.below(3)]
    lab(center.l + step * F64(l), center.a + step * F64(a), center.b + step * F64(b))
  })

  expect agree(colors, within)
}

test "so does one that's shared among the cores" {
  set_time_limit(120s)
  var rng = random.new(1)
  expect agree(List.filled_by(2100, _ => season_color(edit rng)), 2.0)
}

test "a crowd that can't be cut is all paired, though a color's partners fill more than a page" {
  set_time_limit(120s)
  var rng = random.new(2)
  colors = List.filled_by(2100, _ => lab(50.0 + 0.6 * rng.float(), 0.6 * rng.float(), 0.0))
  found = pairs_of(colors, 1.0)
  expect found.size == 2100 * 2099 / 2

  var place = 0
  for first in 0..colors.size {
    for second in first + 1..colors.size {
      if found[place].first != first or found[place].second != second { panic("out of order") }
      place += 1
    }
  }
}

test "colors that no press could print have the pairs that comparing every two finds" {
  odd = each(F64.nan(), F64.infinity(), 1e30, -999.0)
  stray = each(lab(odd, 0.0, 0.0), lab(50.0, 0.0, odd))
  expect agree(crowd(1) + [stray, stray] + crowd(2), each(1.0, F64.infinity()))
}

expect pairs_of([], 1.0).is_empty() and pairs_of([lab(50.0, 0.0, 0.0)], 1.0).is_empty()
