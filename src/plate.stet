// Chooses a fabric's usual recipe again, from the recipes that have no dots that are too small for
// the plate. Both solvers call this, for one color at a time.

import ./all_recipes { Goal }
import ./color { Lab, Tolerance, hue_angle }
import ./drain
import ./lanes { Model }
import ./press { Press, Recipe }
import ./print { Print }
import ./tuning

// The refit that favors hue, unless that would be flagged and should give way to the closest one.
// `start` is the fabric's usual recipe on a plate that holds every dot.
pub fn without_small_dots(
  press: Press,
  model: Model,
  cloth: Lab,
  allowed: Tolerance,
  start: Recipe,
) -> Print {
  claim if start.total() <= press.ink_limit and press.wastes_no_ink(start) {
    press.accepts(result.recipe)
  }

  claim identical(result, Print.of(result.recipe, press, cloth))

  // It may be only the rescue of this recipe that had small dots.
  dot = press.smallest_dot
  if not start.has_dots_under(dot) { return Print.of(start, press, cloth) }

  var favored =
    Print.of(lanes.refitted(press, model, cloth, tuning.hue_weight, start), press, cloth)
  if favored.error <= min(allowed, tuning.refit_near_error) { return favored }

  // A color that was flagged with every dot to choose from is out of reach with fewer.
  was_reached = Print.of(start, press, cloth).error <= allowed
  if not was_reached and hue_angle(cloth, favored.color) < tuning.refit_near_degrees {
    return favored
  }

  closest = Print.of(lanes.refitted(press, model, cloth, 1.0, start), press, cloth)
  if may_be_beaten(favored, closest, cloth) {
    as_true = Goal.as_true_as(cloth, favored.color)
    if all_recipes.well_under(press, cloth, as_true, favored.error, dot) is some(recipe) {
      favored = Print.of(recipe, press, cloth)
    }
  }

  if favored.error <= allowed { return favored }
  if closest.error <= allowed { return closest }

  // The gap under the smallest dot can hide an unflagged recipe from the refits.
  if was_reached and all_recipes.unflagged(press, cloth, allowed, dot) is some(recipe) {
    return Print.of(recipe, press, cloth)
  }

  if drain.is_drained(cloth, favored.color, closest.color) { closest } else { favored }
}

// A dull print is near the line of any hue. So when the amounts that had the hue are too small,
// favoring it can pick a dull one, although another is clearly closer and as true in hue.
fn may_be_beaten(favored: Print, closest: Print, cloth: Lab) -> Bool {
  favored.error - closest.error > tuning.refit_error_gap
    or (favored.error > tuning.refit_far_error and drain.has_lost_hue(cloth, favored.color))
}
