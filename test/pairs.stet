// Checks that a built program, on all its cores, finds the pairs that comparing every two does.

import parallel
import random

import ../src/alike
import ../src/color { Lab }
import ../src/samples { lab, random_colors, season_color }

fn main() {
  var rng = random.new(5)
  season = List.filled_by(5000, _ => season_color(edit rng))
  lists: List<List<Lab>> = [
    season,
    season.sorted_by(shade => shade.l),
    season.map(shade => lab(40.0, shade.a, shade.b)),
    season.map(shade => lab(shade.l.round(), shade.a.round(), shade.b.round())),
    season.map(shade => lab(190.0 + shade.l / 10.0, 450.0 + shade.a / 2.0, 5.0 * shade.b)),
    season
      .map(shade => lab(50.0 + shade.l * 1e-6, 30.0 + shade.a * 1e-6, shade.b * 1e-6))[..1500]
      .list(),
    random_colors(1, 4001),
  ]

  for colors in lists {
    tolerances = [0.0, 1e-5, 0.3, 1.0, 4.0, 39.0, 45.0]
    sizes = tolerances.map(within => if within > 10.0 { 1100 } else { colors.size })
    plain =
      parallel.filled_by(sizes.size, k => alike.plain_pairs(colors[..sizes[k]], tolerances[k]))
    for k, within in tolerances {
      if alike.pairs(colors[..sizes[k]], shade => shade, within) != plain[k] {
        panic("the pairs aren't those of comparing every two")
      }
    }
  }

  // A list this long is sampled to guess at the number of pairs. The guess is low for the first of
  // these, and too high for the second, whose sampled colors are all equal.
  long = List.filled_by(12_288, _ => season_color(edit rng))
  for colors in [long, List.filled_by(long.size, at => long[if at % 24 == 0 { 0 } else { at }])] {
    if alike.pairs(colors, shade => shade, 0.5) != alike.plain_pairs(colors, 0.5) {
      panic("a long list's pairs aren't those of comparing every two")
    }
  }
}
