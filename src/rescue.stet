// Rescues a flagged fabric from being washed out, if its color can be kept for a little more error.
// Both solvers call this, for one color at a time.

import ./all_recipes
import ./color { Lab, Tolerance, difference, keeps_color }
import ./press { Press, Recipe, SmallestDot }
import ./rules
import ./tuning

// The recipe that replaces a flagged fabric's usual one, whose color is `printed`, if there is one.
pub fn color_keeper(press: Press, cloth: Lab, printed: Lab, dot: SmallestDot) -> Recipe? {
  if cloth.chroma() >= rules.rescue_chroma and not keeps_color(cloth, printed) {
    most_error = difference(cloth, printed) + tuning.rescue_price
    all_recipes.well_under(press, cloth, :kept_color, most_error, dot)
  } else {
    none
  }
}

// The recipe is the usual one, or one that may replace it to keep a washed-out color.
pub spec fn is_usual_or_kept(
  recipe: Recipe,
  usual: Recipe,
  press: Press,
  cloth: Lab,
  allowed: Tolerance,
) -> Bool {
  (before, after) = (press.predict(usual), press.predict(recipe))
  recipe == usual
    or (not (difference(cloth, before) <= allowed)
      and cloth.chroma() >= rules.rescue_chroma
      and not keeps_color(cloth, before)
      and keeps_color(cloth, after)
      and difference(cloth, after) < difference(cloth, before) + tuning.rescue_price)
}
