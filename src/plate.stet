// Replaces a recipe that has dots that are too small for the plate, by one that's chosen in the
// same way from the recipes that have none. Both solvers call this, for one color at a time.

import ./color { Lab, Tolerance, hue_angle }
import ./lanes { Model }
import ./plain
import ./press { Press, Recipe }
import ./print { Print }
import ./rescue
import ./tuning

// `start` is the fabric's usual recipe on a plate that holds every dot.
pub fn recipe_for(
  press: Press,
  model: Model,
  cloth: Lab,
  allowed: Tolerance,
  start: Recipe,
) -> Recipe {
  claim if start.total() <= press.ink_limit and press.wastes_no_ink(start) { press.accepts(result) }
  claim rescue.is_usual_or_kept(
    result,
    usual_recipe(press, model, cloth, allowed, start),
    press,
    cloth,
    allowed,
  )

  usual = usual_print(press, model, cloth, allowed, start)
  if usual.error <= allowed { return usual.recipe }
  rescue.recipe_for(press, cloth, usual.color, press.smallest_dot) else usual.recipe
}

// What `recipe_for` returns unless it keeps a color that would be washed out.
pub fn usual_recipe(
  press: Press,
  model: Model,
  cloth: Lab,
  allowed: Tolerance,
  start: Recipe,
) -> Recipe {
  usual_print(press, model, cloth, allowed, start).recipe
}

// The recipe that favors hue, unless that would be flagged and should give way to the closest one.
fn usual_print(press: Press, model: Model, cloth: Lab, allowed: Tolerance, start: Recipe) -> Print {
  claim if start.total() <= press.ink_limit and press.wastes_no_ink(start) {
    press.accepts(result.recipe)
  }

  claim identical(result, Print.of(result.recipe, press, cloth))

  dot = press.smallest_dot
  if not start.has_dots_under(dot) { return Print.of(start, press, cloth) }
  var favored =
    Print.of(lanes.refitted(press, model, cloth, tuning.hue_weight, start), press, cloth)
  if favored.error <= min(allowed, tuning.refit_near_error) { return favored }

  // A color that was flagged with every dot to choose from is out of reach with fewer.
  was_reached = Print.of(start, press, cloth).error <= allowed
  if not was_reached and hue_angle(cloth, favored.color) < tuning.refit_near_degrees {
    return favored
  }

  closest = Print.of(lanes.refitted(press, model, cloth, 1.0, start), press, cloth)
  if may_be_beaten(favored, closest, cloth)
      and rescue.closer(press, cloth, favored.color, dot) is some(recipe) {
    favored = Print.of(recipe, press, cloth)
  }

  if favored.error <= allowed { return favored }
  if closest.error <= allowed { return closest }
  if was_reached and rescue.within(press, cloth, allowed, dot) is some(recipe) {
    return Print.of(recipe, press, cloth)
  }

  if plain.is_drained(cloth, favored.color, closest.color) { closest } else { favored }
}

// A dull print is near the line of any hue. So when the amounts that had the hue are too small,
// favoring it can pick a dull one, although another is clearly closer and as true in hue.
fn may_be_beaten(favored: Print, closest: Print, cloth: Lab) -> Bool {
  favored.error - closest.error > tuning.refit_error_gap
    or (favored.error > tuning.refit_far_error and plain.has_lost_hue(cloth, favored.color))
}
