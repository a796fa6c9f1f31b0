// Holds the fast solver against the plain one, and panics if they disagree.

import parallel

import inkmatch { Lab, Press }

import ../../src/choice
import ../../src/lanes
import ../../src/plain
import ../../src/test_helpers { matches_for }
import ../../src/tuning

pub fn compare_solvers(press: Press, cloths: [Lab]) {
  for weight in [tuning.hue_weight, 1.0] {
    if lanes.best_recipes(press, cloths, weight) != plain.best_recipes(press, cloths, weight) {
      panic("the lanes disagree with the plain solver")
    }
  }

  for allowed in [0.3, 2.0, 6.0] {
    expected = parallel.map(cloths, cloth => choice.recipe_for(press, cloth, allowed))
    if matches_for(press, cloths, allowed).map(found => found.recipe) != expected {
      panic("match_fabrics disagrees with the plain solver")
    }
  }
}
