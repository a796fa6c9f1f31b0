import ./press { SmallestDot }
import ./samples { Dots, Paper, odd_press, press_for, random_colors, tinted_press }

test "a rival is found even if it's only just as wanted" (
  paper: Paper,
  dots: Dots,
  drawn: Recipe,
  dot: SmallestDot,
  seed: Int,
) {
  limit = drawn.total()
  press = each(odd_press(seed ^ 1, limit, dot), tinted_press(paper, limit, dots, seed, dot))
  (printed, shade) = (press.predict(press.thinned(drawn).cleared(dot)), random_colors(seed, 1)[0])
  cloth = lab(printed.l + shade.l / 10.0, printed.a + shade.a / 4.0, printed.b + shade.b / 4.0)
  wanted = Wanted {
    error: difference(cloth, printed),
    degrees: hue_off(cloth, printed),
    keeps_color: keeps_color(cloth, printed),
  }

  inks = rival(press, cloth, wanted) else panic("no rival was found")
  expect inks.total() <= limit and samples.fits_plate(press, inks)
}

test "no rival has a small dot, or too much ink" {
  (limit, dot, is_found) = each((5, 5, true), (4, 5, false), (400, 6, false))
  press = press_for(:coated, limit, dot)
  cloth = press.predict(recipe(5, 0, 0, 0))
  expect (rival(press, cloth, Wanted { error: 0.1 }) is not none) == is_found
}

test "a solid black that's a pure gray isn't a rival for a reddish fabric's hue" {
  (press, cloth) = (press_for(:coated, 100), lab(16.0, 0.1, 0.0))
  expect rival(press, cloth, Wanted { error: 0.2 }) == recipe(0, 0, 0, 100)
  expect rival(press, cloth, Wanted { error: 0.2, degrees: 25.0 }) is none
}
