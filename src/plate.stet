// Replaces a recipe that has dots that are too small for the plate.

import ./color { Lab, Tolerance, difference }
import ./press { Press, Recipe }
import ./rescue

// `usual` is the fabric's usual recipe on a plate that holds every dot.
pub fn recipe_for(press: Press, cloth: Lab, allowed: Tolerance, usual: Recipe) -> Recipe {
  fitted = usual_recipe(press, cloth, allowed, usual)
  printed = press.predict(fitted)
  if difference(cloth, printed) <= allowed { return fitted }
  rescue.recipe_for(press, cloth, printed, press.smallest_dot) else fitted
}

pub fn usual_recipe(press: Press, cloth: Lab, allowed: Tolerance, usual: Recipe) -> Recipe {
  cleared = usual.cleared(press.smallest_dot)
  if difference(cloth, press.predict(cleared)) <= allowed { return cleared }
  rescue.within(press, cloth, allowed, press.smallest_dot) else cleared
}
