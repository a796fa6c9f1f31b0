import ./press { InkLimit, SmallestDot }
import ./samples { Dots, Paper, lab, odd_press, press_for, random_colors, recipe, tinted_press }
import ./test_helpers { error_of, unlocked }

fn recipes_for(press: Press, cloths: [Lab], allowed: F64) -> List<Recipe> {
  var matches = List.filled(cloths.size, blank)
  solve(press, unlocked(cloths), allowed, edit matches)
  matches.map(found => found.recipe)
}

test "recipes are the plain solver's" (paper: Paper, limit: InkLimit, seed: Int) {
  press = each(press_for(paper, limit), odd_press(seed ^ 1, limit))
  allowed = each(0.3, 2.0, 6.0)
  cloths = random_colors(seed, 18)
  expect recipes_for(press, cloths, allowed)
    == cloths.map(x => choice.recipe_for(press, x, allowed))
}

test "with tints, recipes are the plain solver's" (
  paper: Paper,
  limit: InkLimit,
  dots: Dots,
  seed: Int,
) {
  press = tinted_press(paper, limit, dots, seed)
  allowed = each(2.0, 6.0)
  cloths = random_colors(seed, 9)
  expect recipes_for(press, cloths, allowed)
    == cloths.map(x => choice.recipe_for(press, x, allowed))
}

test "with a smallest dot, recipes are the plain solver's" (
  paper: Paper,
  limit: InkLimit,
  dot: SmallestDot,
  dots: Dots,
  seed: Int,
) {
  press = each(
    press_for(paper, limit, dot),
    odd_press(seed ^ 1, limit, dot),
    tinted_press(paper, limit, dots, seed, dot),
  )
  cloths = random_colors(seed, 5)
  recipes = recipes_for(press, cloths, 2.0)
  expect recipes == cloths.map(x => choice.recipe_for(press, x, 2.0))
  for inks in recipes { expect press.thinned(inks) == inks }
}

test "a hue that was held gives way only to bring a color within the allowed difference" {
  press = press_for(:coated, 300)
  lemon = lab(89.0, -9.0, 93.0)
  favored = lanes.best_recipes(press, [lemon], tuning.hue_weight)[0]
  expect error_of(press, lemon, favored) > 2.0
  expect error_of(press, lemon, recipes_for(press, [lemon], 2.0)[0]) <= 2.0
  expect recipes_for(press, [lemon], 0.5)[0] == favored
}

test "hue doesn't give way if it was held, or to a much worse one, or to a wrong one" {
  (paper, cloth) = each(
    (Paper.lightweight, lab(92.0, -15.0, 75.0)),
    (Paper.lightweight, lab(97.0, -22.0, 94.0)),
    (Paper.newsprint, lab(96.0, 3.0, -13.0)),
  )
  press = press_for(paper, 240)
  [favored, closest] = [tuning.hue_weight, 1.0].map(
    weight => lanes.best_recipes(press, [cloth], weight)[0]
  ) else panic("two weights")
  expect error_of(press, cloth, closest) < error_of(press, cloth, favored)
  var matches = [blank]
  solve_as_usual(press, [Fabric { color: cloth }], 2.0, edit matches)
  expect matches[0].recipe == favored
}

test "a washed-out fabric is only rescued if it's flagged and has a chroma of 8" {
  (chroma, allowed, is_rescued) = each((8.0, 2.0, true), (7.99, 2.0, false), (8.0, 13.0, false))
  (press, pink) = (press_for(:lightweight, 240), lab(97.0, chroma, 0.0))
  usual = choice.usual_recipe(press, pink, allowed)
  found = recipes_for(press, [pink], allowed)[0]
  expect not samples.keeps_color(pink, press.predict(usual))
  expect if is_rescued { samples.keeps_color(pink, press.predict(found)) } else { found == usual }
}

test "a rescue that brings a fabric within the allowed difference takes its flag away" {
  (press, cloth) = (press_for(:newsprint, 100), lab(39.0, 49.0, -11.0))
  var matches = [blank]
  solve_as_usual(press, [Fabric { color: cloth }], 17.0, edit matches)
  expect matches[0].is_flagged
  solve(press, [Fabric { color: cloth }], 17.0, edit matches)
  expect not matches[0].is_flagged
}

test "a color that the first search misses by a long way still gets the second" {
  press = odd_press(16, 160)
  mauve = lab(40.0, 20.0, 0.0)
  teal = lab(42.76267722598496, -20.645972230393646, -2.085340344648637)
  expect error_of(press, mauve, lanes.best_recipes(press, [mauve], tuning.hue_weight)[0]) > 20.0
  expect recipes_for(press, [mauve, teal], 0.3) == [recipe(0, 20, 93, 16), recipe(87, 53, 0, 18)]
}

// A limit of 12 leaves only 1,820 recipes, so all of them can be tried.
test "a color is brought within the allowed difference if any recipe is well within it" (
  seed: Int,
) {
  press = press_for(:coated, 12)
  shade = random_colors(seed, 1)[0]
  cloth = lab(86.0 + shade.l / 10.0, shade.a / 12.0, shade.b / 12.0)

  var least = F64.infinity()
  for c in 0..=12 {
    for m in 0..=12 - c {
      for y in 0..=12 - c - m {
        for k in 0..=12 - c - m - y {
          least = min(least, error_of(press, cloth, recipe(c, m, y, k)))
        }
      }
    }
  }

  allowed = least + 0.5
  expect error_of(press, cloth, recipes_for(press, [cloth], allowed)[0]) <= allowed
}
