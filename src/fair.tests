import ./referee
import ./samples {
  Dots, Paper, degrees_between, fits_plate, lab, odd_press, press_for, random_colors, recipe,
  tinted_press,
}

fn traded(press: Press, cloth: Lab, draft: Recipe) -> Print {
  start = Draft { print: Print.of(draft, press, cloth) }
  Print.of(trade(press, cloth, 2.0, start, press.smallest_dot), press, cloth)
}

test "however poor a draft is, the referee finds no fault in its trade" (
  paper: Paper,
  dots: Dots,
  drawn: Recipe,
  dot: SmallestDot,
  seed: Int,
) {
  limit = drawn.total()
  press = each(odd_press(seed ^ 1, limit, dot), tinted_press(paper, limit, dots, seed, dot))
  cloth = random_colors(seed, 1)[0]
  found = traded(press, cloth, press.thinned(drawn).cleared(dot))
  expect fits_plate(press, found.recipe) and found.recipe.total() <= limit
  if found.error > 2.0 { expect referee.fault_in(press, cloth, found.recipe) is none }
}

test "a draft that paid too much for its hue still pays a little for one" {
  (press, cream) = (press_for(:coated, 300, smallest_dot: 10), lab(93.0, 3.0, 8.0))
  (found, closer) =
    (traded(press, cream, recipe(10, 20, 30, 0)), Print.of(recipe(0, 0, 15, 0), press, cream))
  expect closer.error < found.error - 0.5 and 20.0 < degrees_between(cream, closer.color) <= 25.0
  expect degrees_between(cream, found.color) <= 10.0
}

test "a pure gray gives up its draft for a clearly closer recipe of any hue" {
  (press, gray) = (press_for(:coated, 300), lab(100.0, 0.0, 0.0))
  expect traded(press, gray, recipe(0, 0, 0, 1)).recipe == recipe(0, 0, 0, 1)
  expect traded(press, gray, recipe(0, 0, 0, 3)).error < 5.8
}

test "a tint of the same hue beats a draft, whichever way rounding takes their hues" {
  (press, blue) = (press_for(:coated, 30), lab(99.0, 0.2, -2.0))
  expect referee.fault_in(press, blue, traded(press, blue, recipe(0, 0, 0, each(2..30))).recipe)
    is none
}
