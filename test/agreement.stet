// Checks that the lanes give the plain solver's recipes in a built program. The other tests run
// vector code a lane at a time.

import parallel

import inkmatch { Fabric, Lab, Press }

import ../src/choice
import ../src/lanes
import ../src/plain
import ../src/samples { Paper, odd_press, press_for, random_colors }
import ../src/tuning

fn main() { compare_all(1500) }

pub fn compare_all(count: Size) {
  for limit in [0, 100, 150, 240, 300, 400] {
    colors = random_colors(limit, count)
    for paper in Paper.all { compare(press_for(paper, limit), colors) }

    // On these the two searches can end far apart, so skipping the second one shows.
    for seed in 12..18 { compare(odd_press(seed, limit), colors[..count / 3]) }
  }
}

pub fn compare(press: Press, colors: [Lab]) {
  for weight in [tuning.hue_weight, 1.0] {
    if lanes.best_recipes(press, colors, weight) != plain.best_recipes(press, colors, weight) {
      panic("the lanes disagree with the plain solver")
    }
  }

  fabrics = colors.map(color => Fabric { color })
  for allowed in [0.3, 2.0, 6.0] {
    expected = parallel.map(colors, color => choice.recipe_for(press, color, allowed))
    matches = inkmatch.match_fabrics(press, fabrics, allowed)
    if matches.map(found => found.recipe) != expected {
      panic("match_fabrics disagrees with the plain solver")
    }
  }
}
