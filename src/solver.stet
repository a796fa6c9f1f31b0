// Chooses each color's recipe: the one that favors hue, unless that alone would get it flagged.

import ./color { Lab, Tolerance, difference }
import ./lanes
import ./press { Press, Recipe }
import ./tuning

pub fn recipes_for(press: Press, targets: [Lab], allowed: Tolerance) -> List<Recipe> {
  claim result.size == targets.size
  claim every recipe in result { recipe.total() <= press.ink_limit }

  var recipes = lanes.best_recipes(press, targets, tuning.hue_weight)

  // Holding on to the hue can leave a color outside the allowed difference when a slightly
  // different hue would be inside. It multiplies the error by `hue_weight` at most, so a color
  // that's further out than that, with 1 to spare for rounding, isn't worth another search.
  hopeless = F64(tuning.hue_weight) * allowed + 1.0
  var near_misses = List<Int>()
  for at, target in targets {
    error = difference(target, press.predict(recipes[at]))
    if allowed < error <= hopeless { near_misses.push(at) }
  }

  closest = lanes.best_recipes(press, near_misses.map(at => targets[at]), 1.0)
  for i, at in near_misses {
    if difference(targets[at], press.predict(closest[i])) <= allowed { recipes[at] = closest[i] }
  }

  recipes
}
