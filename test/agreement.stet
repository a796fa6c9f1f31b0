// Checks that the lanes give the plain solver's recipes in a built program. The other tests run
// vector code a lane at a time.

import parallel

import inkmatch { Fabric }

import ../src/lanes
import ../src/plain
import ../src/samples { Paper, press_for, random_colors }
import ../src/tuning

fn main() {
  for paper in Paper.all {
    for limit in [0, 100, 150, 240, 300, 400] {
      press = press_for(paper, limit)
      colors = random_colors(limit, 3000)
      for weight in [tuning.hue_weight, 1.0] {
        if lanes.best_recipes(press, colors, weight) != plain.best_recipes(press, colors, weight) {
          panic("the lanes disagree with the plain solver")
        }
      }

      fabrics = colors.map(color => Fabric { color })
      for allowed in [0.3, 2.0, 6.0] {
        expected = parallel.map(colors, color => plain.recipe_for(press, color, allowed))
        matches = inkmatch.match_fabrics(press, fabrics, allowed)
        if matches.map(found => found.recipe) != expected {
          panic("match_fabrics disagrees with the plain solver")
        }
      }
    }
  }
}
