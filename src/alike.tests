import random

import ./samples { lab, random_color, random_colors }

fn plain_pairs(shades: [Lab], within: F64) -> List<Pair> {
  var found = List<Pair>()
  for first in 0..shades.size {
    for second in first + 1..shades.size {
      difference = mutual_difference(shades[first], shades[second])
      if difference <= within { found.push(Pair { first, second, difference }) }
    }
  }

  found
}

// Colors around one center, spread so that many pairs fall on each side of a tolerance of 1.
fn crowd(seed: Int) -> List<Lab> {
  var rng = random.new(seed)
  center = random_color(edit rng)
  spread = 2.0 + 0.1 * center.chroma()
  List.filled_by(50, _ => {
    lab(
      center.l + 2.0 * rng.float(),
      center.a + spread * rng.float(),
      center.b + spread * rng.float(),
    )
  })
}

test "a crowd's pairs are those that comparing every two finds" (seed: Int) {
  within = each(0.4, 1.0, 2.0)
  expect pairs(crowd(seed), within) == plain_pairs(crowd(seed), within)
}

test "so are those of scattered colors, however wide the tolerance" (seed: Int) {
  within = each(0.0, 10.0, 40.0, 1e9, F64.infinity())
  shades = random_colors(seed, 25)
  expect pairs(shades, within) == plain_pairs(shades, within)
}

test "a pair that's exactly at the limit is found" (seed: Int) {
  var rng = random.new(seed)
  x = random_color(edit rng)
  y = each(lab(x.l + 3.0 * rng.float(), x.a, x.b), lab(x.l, 1.05 * x.a, 1.05 * x.b))
  expect pairs([x, y], mutual_difference(x, y)).size == 1
}

test "equal colors are paired once each, even at the edge of what can be measured" {
  shade = each(lab(0.0, 0.0, 0.0), lab(200.0, 500.0, -500.0))
  found = pairs([shade, shade, shade], each(0.0, 1.0))
  expect found.map(pair => (pair.first, pair.second)) == [(0, 1), (0, 2), (1, 2)]
}

expect pairs([], 1.0).is_empty() and pairs([lab(50.0, 0.0, 0.0)], 1.0).is_empty()
