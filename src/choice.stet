// How a fabric's recipe is chosen, stage by stage. This is the plain solver, which takes one fabric
// at a time and no shortcut. The package runs solver.stet, which is proved to give the same
// answers.

part proofs/choice

import ./all_recipes
import ./color { Lab, Tolerance, difference }
import ./drain { is_drained }
import ./fair { Draft }
import ./plain
import ./plate
import ./press { Press, Recipe, SmallestDot }
import ./print { Print }
import ./rescue
import ./tuning

// A fabric's recipe after each stage. Only the answer reaches a caller, and the others are kept for
// claims and tests.
pub data Stages {
  usual: Recipe,
  rescued: Recipe,
  refitted: Recipe,
  draft: Recipe,
  traded: Recipe,
  answer: Recipe,
}

pub fn recipe_for(press: Press, cloth: Lab, allowed: Tolerance) -> Recipe {
  claim press.accepts(result)

  stages_for(press, cloth, allowed).answer
}

pub fn stages_for(press: Press, cloth: Lab, allowed: Tolerance) -> Stages {
  claim result.follow_in_order(press, cloth, allowed)
  claim press.accepts(result.draft), press.accepts(result.answer)
  claim rescue.is_usual_or_kept(result.rescued, result.usual, press, cloth, allowed)
  claim rescue.is_usual_or_kept(result.draft, result.refitted, press, cloth, allowed)

  dot = press.smallest_dot

  // 1. The usual recipe comes from the local search, as if the plate held every dot.
  usual = usual_recipe(press, cloth, allowed)

  // 2. It's rescued if it's flagged and washed out.
  rescued = after_rescue(press, cloth, allowed, usual, 1)

  // 3. If that has small dots, the usual recipe is refitted without any, and has its own rescue.
  // Either way, the recipe so far is the draft.
  var refitted = usual, draft = rescued
  if rescued.has_dots_under(dot) {
    refitted = plate.without_small_dots(press, plain.model_of(press), cloth, allowed, usual).recipe
    draft = after_rescue(press, cloth, allowed, refitted, dot)
  }

  // 4. The recipe from stage 2 is traded if it's flagged and breaks a rule. This is the answer that
  // a plate with every dot would get.
  with_every_dot = Draft { print: Print.of(rescued, press, cloth), is_rescued: rescued != usual }
  traded = fair.trade(press, cloth, allowed, with_every_dot, 1)

  // 5. A draft that isn't flagged is the answer, since users have saved those. Next comes stage 4's
  // recipe, if this plate holds it. Failing that, the draft has a trade of its own.
  on_plate = Draft { print: Print.of(draft, press, cloth) }
  answer = if on_plate.print.error <= allowed {
    draft
  } else if not traded.has_dots_under(dot) {
    traded
  } else {
    fair.trade(press, cloth, allowed, on_plate, dot)
  }

  Stages { usual, rescued, refitted, draft, traded, answer }
}

// The recipe that favors hue, unless that would be flagged and should give way to the closest one.
pub fn usual_recipe(press: Press, cloth: Lab, allowed: Tolerance) -> Recipe {
  favored = plain.best_recipes(press, [cloth], tuning.hue_weight)[0]
  if difference(cloth, press.predict(favored)) <= allowed { return favored }
  closest = closest_recipe(press, cloth, allowed)
  if difference(cloth, press.predict(closest)) <= allowed { return closest }
  if is_drained(cloth, press.predict(favored), press.predict(closest)) { closest } else { favored }
}

// The recipe that doesn't favor hue, unless that would be flagged and another needn't be.
pub fn closest_recipe(press: Press, cloth: Lab, allowed: Tolerance) -> Recipe {
  found = plain.best_recipes(press, [cloth], 1.0)[0]
  if difference(cloth, press.predict(found)) <= allowed { return found }

  // Only tints call for more. They can hide a recipe from the local search, since the way to it can
  // cost ink and gain nothing until the end.
  if press.guide.is_straight { return found }
  all_recipes.unflagged(press, cloth, allowed, 1) else found
}

// The same recipe, unless it would be flagged and washed out, and one with no dots under `dot`
// keeps the color for a little more error.
pub fn after_rescue(
  press: Press,
  cloth: Lab,
  allowed: Tolerance,
  recipe: Recipe,
  dot: SmallestDot,
) -> Recipe {
  claim rescue.is_usual_or_kept(result, recipe, press, cloth, allowed)
  claim if dot == press.smallest_dot and press.accepts(recipe) { press.accepts(result) }

  printed = press.predict(recipe)
  if difference(cloth, printed) <= allowed { return recipe }
  rescue.color_keeper(press, cloth, printed, dot) else recipe
}
