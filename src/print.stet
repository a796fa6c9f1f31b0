// A recipe, with what it does for one fabric.

import ./color { Lab, difference }
import ./press { Press, Recipe }

pub data Print { recipe: Recipe, color: Lab, error: F64 }

pub inline fn Print.of(recipe: Recipe, press: Press, cloth: Lab) -> Print {
  printed = press.predict(recipe)
  Print { recipe, color: printed, error: difference(cloth, printed) }
}
