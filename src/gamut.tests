import random

import ./color { Lab, difference }
import ./press { InkLimit, Recipe }
import ./samples { Dots, Paper, lab, odd_press, press_for, random_colors, recipe, tinted_press }
import ./test_helpers { in_every_lane }

fn is_out(press: Press, cloth: Lab, printed: Lab, allowed: Tolerance) -> Bool {
  (out_of_reach(press, in_every_lane(cloth), in_every_lane(printed), [allowed; width]) & 1) == 1
}

// Most amounts are 0 or 100, since those recipes print the colors at the edge of a press's reach.
fn edge_recipe(edit rng: random.Rng) -> Recipe {
  [c, m, y, k] = [0; 4].map(_ => [0, 100, rng.below(101)][rng.below(3)]) else panic("four inks")
  recipe(c, m, y, k)
}

test "a color is never ruled out if a recipe is exactly the allowed difference from it" (
  paper: Paper,
  seed: Int,
) {
  var rng = random.new(seed)
  inks = edge_recipe(edit rng)
  press = each(press_for(paper, inks.total()), odd_press(seed, inks.total()))
  printed = press.predict(inks)
  away = each(0.001, 3.0, 40.0)
  [l, a, b] = [0; 3].map(_ => away * (2.0 * rng.float() - 1.0)) else panic("three axes")
  cloth = each(lab(printed.l + l, printed.a + a, printed.b + b), lab(printed.l + l, 0.0, 0.0))
  expect not is_out(press, cloth, printed, difference(cloth, printed))
}

test "a color that tints bring within the limit isn't ruled out" (
  paper: Paper,
  dots: Dots,
  inks: Recipe,
  seed: Int,
) {
  for own in [inks, Recipe { ..inks, magenta: 0, black: 0 }, recipe(0, 0, 0, inks.black)] {
    press = tinted_press(paper, own.total(), dots, seed)
    expect not is_out(press, press.predict(own), press.predict(recipe(0, 0, 0, 0)), 0.0)
  }
}

test "where the search starts can't make it wrong" (paper: Paper, inks: Recipe, seed: Int) {
  press = press_for(paper, inks.total())
  [cloth, start] = random_colors(seed, 2) else panic("two colors")
  expect not is_out(press, cloth, each(start, cloth), difference(cloth, press.predict(inks)))
}

test "a color that's well outside is ruled out" {
  press = press_for(:coated, 300)
  expect is_out(press, lab(92.0, -75.0, 85.0), press.predict(recipe(25, 0, 90, 0)), 2.0)
  expect is_out(press, lab(98.0, 0.0, -2.0), press.predict(recipe(0, 0, 0, 0)), 2.0)
}

test "the ink limit counts" {
  (black, printed) = (lab(16.0, 0.0, 0.0), press_for(:coated, 90).predict(recipe(0, 0, 0, 90)))
  limit: InkLimit = each(90, 100)
  expect is_out(press_for(:coated, limit), black, printed, 2.0) == (limit == 90)
}

test "each lane has its own allowed difference" {
  (press, white) = (press_for(:coated, 300), lab(102.5, 0.0, -2.0))
  var allowed: Tolerances = [0.0; width]
  for lane in 0..width { allowed[lane] = F64(lane) }
  expect out_of_reach(press, in_every_lane(white), in_every_lane(press.swatches[0]), allowed)
    == 0xFF
}
