import ./press { InkLimit }
import ./samples {
  Paper, degrees_between, lab, press_for, random_colors, recipe, swatches_for, tint, tinted_press,
}
import ./test_helpers { error_of }

fn best_for(press: Press, cloth: Lab, hue_weight: F32 = tuning.hue_weight) -> Recipe {
  best_recipes(press, [cloth], hue_weight)[0]
}

test "the paper, a solid or a two-color overprint gets just its own inks" {
  press = press_for(each(Paper.all), 300)
  inks = each(
    recipe(0, 0, 0, 0),
    recipe(100, 0, 0, 0),
    recipe(0, 100, 0, 0),
    recipe(0, 0, 100, 0),
    recipe(0, 0, 0, 100),
    recipe(0, 100, 100, 0),
    recipe(100, 0, 100, 0),
  )
  expect best_for(press, press.predict(inks)) == inks
}

test "a gray that three inks can print gets black, which takes less" {
  press = press_for(:coated, 300)
  found = best_for(press, press.predict(recipe(50, 40, 40, 0)))
  expect found.black > 40 and found.total() < 65
}

test "a color that can be printed is matched, even with no ink to spare" (paper: Paper, r: Recipe) {
  press = press_for(paper, each(r.total(), 400))
  cloth = press.predict(r)
  expect error_of(press, cloth, best_for(press, cloth)) < 1.0
}

test "a color that smooth tints print is matched, even with no ink to spare" (
  paper: Paper,
  r: Recipe,
  seed: Int,
) {
  press = tinted_press(paper, each(r.total(), 400), :gaining, seed)
  cloth = press.predict(r)
  expect error_of(press, cloth, best_for(press, cloth)) < 1.5
}

test "a color that needs just more than the dots that vanish is matched" {
  press = Press.with_tints(swatches_for(:coated), 400, [
    tint(:cyan, 8, 95.0, 0.0, -2.0),
    tint(:cyan, 50, 72.1, -19.6, -29.1),
    tint(:black, 6, 95.0, 0.0, -2.0),
    tint(:black, 50, 50.0, 0.0, -1.0),
  ])
  cloth = press.predict(recipe(each(0, 10, 14), 10, 10, each(8, 40)))
  expect error_of(press, cloth, best_for(press, cloth)) < 0.9
}

test "no recipe is over the limit" (paper: Paper, limit: InkLimit, seed: Int) {
  found = best_recipes(press_for(paper, limit), random_colors(seed, 8), tuning.hue_weight)
  expect found.all(r => r.cyan + r.magenta + r.yellow + r.black <= limit)
}

test "a deep violet under a tight limit isn't left on the side of black" {
  found = best_for(press_for(:coated, 150), lab(28.0, 56.0, -45.0))
  expect found.black == 0 and found.total() == 150
}

test "favoring hue gets closer to the hue of a color that can't be printed" {
  press = press_for(:coated, 300)
  cloth = each(lab(70.0, 50.0, 85.0), lab(30.0, 60.0, -85.0), lab(85.0, -70.0, 70.0))
  favored = press.predict(best_for(press, cloth))
  even = press.predict(best_for(press, cloth, 1.0))
  expect degrees_between(cloth, favored) < degrees_between(cloth, even)
  expect degrees_between(cloth, favored) < 3.0
}

test "a color too dark to print doesn't get the opposite hue" {
  (paper, cloth) =
    each((Paper.lightweight, lab(1.12, -57.56, 65.68)), (Paper.newsprint, lab(8.12, 1.04, 94.56)))
  press = press_for(paper, 240)
  printed = press.predict(best_for(press, cloth))
  expect printed.chroma() < 1.0 or degrees_between(cloth, printed) < 15.0
}

// Ink can only cancel the paper's yellow by darkening it, so some of the yellow stays.
test "a violet that's lighter than the paper gets ink against the paper's yellow" {
  press = press_for(:newsprint, 240)
  paper = press.predict(recipe(0, 0, 0, 0))
  expect press.predict(best_for(press, lab(91.29, 16.33, -63.93))).b < paper.b - 1.0
}

test "a slope is the change that one more of an ink makes" (terms: [i8; 16]) {
  polynomial = mapped(terms, term => F32(term))
  ink = each(0..4)
  amounts: [F32; 4] = [2.0, 3.0, 5.0, 7.0]
  var more = copy amounts
  more[ink] += 1.0
  expect slope_at(polynomial, amounts, ink)
    == value_at(polynomial, more) - value_at(polynomial, amounts)
}
