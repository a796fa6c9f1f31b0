import ./samples {
  Dots, Paper, fits_plate, lab, odd_press, press_for, random_colors, recipe, tinted_press,
}
import ./test_helpers { error_of }

// The least error of any recipe that keeps the color, by trying them all. An amount that covers no
// more than a dot that's too small may not be used.
fn least_kept_error(press: Press, cloth: Lab) -> F64 {
  var least = F64.infinity()
  for c in 0..=press.ink_limit {
    for m in 0..=press.ink_limit - c {
      for y in 0..=press.ink_limit - c - m {
        for k in 0..=press.ink_limit - c - m - y {
          if not fits_plate(press, press.thinned(recipe(c, m, y, k))) { continue }
          printed = press.predict(recipe(c, m, y, k))
          if samples.keeps_color(cloth, printed) { least = min(least, difference(cloth, printed)) }
        }
      }
    }
  }

  least
}

type TightLimit = Int where 0 <= it <= 9

test "under a tight limit, a close recipe is found exactly if any keeps the color" (
  paper: Paper,
  limit: TightLimit,
  smallest: SmallestDot,
  dots: Dots,
  seed: Int,
) {
  dot = each(1, smallest)
  press = each(
    press_for(paper, limit, dot),
    odd_press(seed ^ 1, limit, dot),
    tinted_press(paper, limit, dots, seed, dot),
  )

  // Around three times the paper's chroma, some recipes keep the color and some don't.
  (bare, shade) = (press.swatches[0], random_colors(seed, 1)[0])
  cloth = lab(shade.l, 3.0 * bare.a + shade.a / 4.0, 3.0 * bare.b + shade.b / 4.0)
  least = least_kept_error(press, cloth)
  found = well_under(press, cloth, :kept_color, 1000.0, dot)
  expect (found is none) == (least == F64.infinity())
  if found is some(inks) {
    expect fits_plate(press, inks)
    expect inks.total() <= limit and samples.keeps_color(cloth, press.predict(inks))
    expect error_of(press, cloth, inks) < least + 1.5 and press.thinned(inks) == inks
  }
}

test "no recipe that keeps the color clearly beats the one that's found" (
  paper: Paper,
  rival: Recipe,
  lighter: i8,
  dots: Dots,
  seed: Int,
) {
  limit = rival.total()
  press =
    each(press_for(paper, limit), odd_press(seed, 400), tinted_press(paper, limit, dots, seed))
  printed = press.predict(rival)
  if printed.chroma() < 0.01 { return }  // A pure gray has no hue to keep.

  // The rival only just keeps this color, in both hue and chroma.
  (chroma, hue) = (2.99 * printed.chroma(), printed.b.atan2(printed.a) + F64(24.9).to_radians())
  cloth = lab(printed.l + F64(lighter) / 8.0, chroma * hue.cos(), chroma * hue.sin())
  expect well_under(press, cloth, :kept_color, error_of(press, cloth, rival) + 1.5, 1) is not none
}

test "a recipe is only taken if it's off by less than the most that's allowed" {
  (press, pink) = (press_for(:lightweight, 240), lab(97.0, 9.0, 0.0))
  expect well_under(press, pink, :kept_color, 11.8, 1) is none
  expect well_under(press, pink, :kept_color, 13.4, 1) is not none
}

test "bare paper keeps a color of exactly three times its chroma, and of no more" {
  press = press_for(:lightweight, 0)
  expect well_under(press, lab(95.0, 0.0, 9.0), :kept_color, 100.0, 1) == recipe(0, 0, 0, 0)
  expect well_under(press, lab(95.0, 0.0, 9.0001), :kept_color, 100.0, 1) is none
}

test "a color is reached if any recipe is three quarters inside the allowed difference" (
  paper: Paper,
  dots: Dots,
  rival: Recipe,
  seed: Int,
) {
  press = tinted_press(paper, rival.total(), dots, seed)
  (printed, shade) = (press.predict(rival), random_colors(seed, 1)[0])
  cloth = each(
    printed,
    lab(printed.l, 0.0, 0.0),
    lab(printed.l + 2.0, printed.a + shade.a / 8.0, printed.b + shade.b / 8.0),
  )
  allowed = error_of(press, cloth, rival) + 0.75
  inks = unflagged(press, cloth, allowed, 1) else panic("no recipe was found")
  expect error_of(press, cloth, inks) <= allowed and inks.total() <= press.ink_limit
}

test "so it is with a smallest dot, by a recipe that has no small dots" (
  paper: Paper,
  dots: Dots,
  drawn: Recipe,
  dot: SmallestDot,
  seed: Int,
) {
  limit = drawn.total()
  press = each(press_for(paper, limit, dot), tinted_press(paper, limit, dots, seed, dot))
  rival = press.thinned(drawn).cleared(dot)
  cloth = press.predict(drawn)
  allowed = error_of(press, cloth, rival) + 0.75
  inks = unflagged(press, cloth, allowed, dot) else panic("no recipe was found")
  expect error_of(press, cloth, inks) <= allowed
    and inks.total() <= limit
    and fits_plate(press, inks)
}

test "a trade finds a recipe that only just meets its goal, and about the closest" (
  paper: Paper,
  dots: Dots,
  drawn: Recipe,
  dot: SmallestDot,
  seed: Int,
) {
  limit = drawn.total()
  press = each(press_for(paper, limit, dot), tinted_press(paper, limit, dots, seed, dot))
  (printed, shade) = (press.predict(press.thinned(drawn).cleared(dot)), random_colors(seed, 1)[0])
  cloth = lab(printed.l + shade.l / 20.0, printed.a + shade.a / 8.0, printed.b + shade.b / 8.0)
  (error, degrees) = (difference(cloth, printed), hue_angle(cloth, printed))
  goal = if degrees <= kept_hue { Goal.as_true_as(cloth, printed) } else { Goal.any_color }
  inks =
    closest_under(press, cloth, goal, error + each(1e-9, 3.0), dot) else panic("none was found")
  expect error_of(press, cloth, inks) < error + 0.41 and fits_plate(press, inks)
  expect hue_angle(cloth, press.predict(inks)) <= degrees or degrees > kept_hue
}
