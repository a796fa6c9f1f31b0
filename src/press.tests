import random

import ./samples {
  Dots, Paper, coated_with, lab, press_for, recipe, strip, swatches_for, tint, tinted_press,
}
import ./tints { TintFault }

fn is_near(x: Lab, y: Lab) -> Bool {
  x.l.is_near(y.l, 1e-9) and x.a.is_near(y.a, 1e-9) and x.b.is_near(y.b, 1e-9)
}

fn between(x: Lab, y: Lab, amount: Percent) -> Lab {
  t = F64(amount) / 100.0
  lab(x.l + t * (y.l - x.l), x.a + t * (y.a - x.a), x.b + t * (y.b - x.b))
}

test "solids and overprints print exactly as they were measured" {
  measured = swatches_for(:coated)
  (solids, swatch) = each(
    (recipe(0, 0, 0, 0), measured.paper),
    (recipe(100, 0, 0, 0), measured.c),
    (recipe(0, 100, 0, 0), measured.m),
    (recipe(0, 0, 100, 0), measured.y),
    (recipe(0, 0, 0, 100), measured.k),
    (recipe(100, 100, 0, 0), measured.cm),
    (recipe(100, 0, 100, 0), measured.cy),
    (recipe(0, 100, 100, 0), measured.my),
    (recipe(100, 0, 0, 100), measured.ck),
    (recipe(0, 100, 0, 100), measured.mk),
    (recipe(0, 0, 100, 100), measured.yk),
    (recipe(100, 100, 100, 0), measured.cmy),
    (recipe(100, 100, 0, 100), measured.cmk),
    (recipe(100, 0, 100, 100), measured.cyk),
    (recipe(0, 100, 100, 100), measured.myk),
    (recipe(100, 100, 100, 100), measured.cmyk),
  )
  expect press_for(:coated, 400).predict(solids) == swatch
}

test "a tint lies between the colors without that ink and with all of it" (
  paper: Paper,
  r: Recipe,
) {
  press = press_for(paper, 400)
  (without, solid, amount) = each(
    (Recipe { ..r, cyan: 0 }, Recipe { ..r, cyan: 100 }, r.cyan),
    (Recipe { ..r, magenta: 0 }, Recipe { ..r, magenta: 100 }, r.magenta),
    (Recipe { ..r, yellow: 0 }, Recipe { ..r, yellow: 100 }, r.yellow),
    (Recipe { ..r, black: 0 }, Recipe { ..r, black: 100 }, r.black),
  )
  expect is_near(press.predict(r), between(press.predict(without), press.predict(solid), amount))
}

test "a swatch that isn't a color is refused by name" {
  good = swatches_for(:coated)
  bad = lab(F64.nan(), 0.0, 0.0)
  (measured, name) = each(
    (Swatches { ..good, paper: bad }, "paper"),
    (Swatches { ..good, c: bad }, "c"),
    (Swatches { ..good, m: bad }, "m"),
    (Swatches { ..good, y: bad }, "y"),
    (Swatches { ..good, k: bad }, "k"),
    (Swatches { ..good, cm: bad }, "cm"),
    (Swatches { ..good, cy: bad }, "cy"),
    (Swatches { ..good, my: bad }, "my"),
    (Swatches { ..good, ck: bad }, "ck"),
    (Swatches { ..good, mk: bad }, "mk"),
    (Swatches { ..good, yk: bad }, "yk"),
    (Swatches { ..good, cmy: bad }, "cmy"),
    (Swatches { ..good, cmk: bad }, "cmk"),
    (Swatches { ..good, cyk: bad }, "cyk"),
    (Swatches { ..good, myk: bad }, "myk"),
    (Swatches { ..good, cmyk: bad }, "cmyk"),
  )
  expect Press.new(measured, 300) fails BadSwatch { name }
}

expect "{recipe(5, 100, 80, 0)}" == "C5 M100 Y80 K0"

test "an empty list of tints describes the same press as none" {
  expect coated_with([]) == press_for(:coated, 300)
}

test "without tints, the shares of the paper are exactly those of a division" {
  (press, amount) = (press_for(:coated, 300), each(0..=100))
  for ink in Ink.all { expect press.coverage(ink, amount) == F64(amount) / 100.0 }
  for areas in press.areas(recipe(amount, amount, amount, amount)) {
    expect areas == [F64(100 - amount) / 100.0, F64(amount) / 100.0]
  }
}

test "each ink follows its own tints, in any order" (seed: Int) {
  var shuffled = copy strip, rng = random.new(seed)
  rng.shuffle(edit shuffled)
  press = coated_with(shuffled)
  expect press == coated_with(strip)
  for ink in Ink.all {
    expect press.coverage(ink, 50).is_near([0.5579, 0.5289, 0.5182, 0.5481][Int(ink)], 0.00005)
  }
}

test "the swatches are mixed by coverage" {
  press = coated_with([tint(:black, 50, 62.0, 0.0, -1.0)])
  expect press.coverage(:black, 50).is_near(0.4178, 0.00005) and press.coverage(:cyan, 50) == 0.5
  (cyan, expected) = each((0, lab(62.0, 0.0, -1.16)), (50, lab(49.37, -12.57, -17.27)))
  Lab { l, a, b } = press.predict(recipe(cyan, 0, 0, 50))
  expect l.is_near(expected.l, 0.005) and a.is_near(expected.a, 0.005)
  expect b.is_near(expected.b, 0.005)
}

test "a color lies between those without an ink and with all of it, by that ink's coverage" (
  paper: Paper,
  dots: Dots,
  seed: Int,
  r: Recipe,
) {
  press = tinted_press(paper, 400, dots, seed)
  for (without, solid, t) in [
    (Recipe { ..r, cyan: 0 }, Recipe { ..r, cyan: 100 }, press.coverage(:cyan, r.cyan)),
    (Recipe { ..r, magenta: 0 }, Recipe { ..r, magenta: 100 }, press.coverage(:magenta, r.magenta)),
    (Recipe { ..r, yellow: 0 }, Recipe { ..r, yellow: 100 }, press.coverage(:yellow, r.yellow)),
    (Recipe { ..r, black: 0 }, Recipe { ..r, black: 100 }, press.coverage(:black, r.black)),
  ] {
    (x, y) = (press.predict(without), press.predict(solid))
    mean = lab(x.l + t * (y.l - x.l), x.a + t * (y.a - x.a), x.b + t * (y.b - x.b))
    expect is_near(press.predict(r), mean)
  }
}

test "a bad tint is refused by its ink, its amount and the reason" {
  (solid_yellow, magenta_patch) =
    (tint(:yellow, 100, 89.0, -5.0, 93.0), tint(:cyan, 50, 69.3, 38.6, -2.5))
  (gray, unreal) = (tint(:black, 50, 62.0, 0.0, -1.0), tint(:black, 50, -1.0, 0.0, 0.0))
  (tints, ink, amount, reason): (List<Tint>, Ink, Int, TintFault) = each(
    ([solid_yellow], Ink.yellow, 100, TintFault.bad_amount),
    ([gray, gray], Ink.black, 50, TintFault.bad_amount),
    ([unreal], Ink.black, 50, TintFault.unmeasurable),
    ([magenta_patch], Ink.cyan, 50, TintFault.unlike_ink),
    ([solid_yellow, magenta_patch], Ink.cyan, 50, TintFault.unlike_ink),
    (
      [Tint { ..unreal, ink: :magenta, amount: 1 }, magenta_patch],
      Ink.cyan,
      50,
      TintFault.unlike_ink,
    ),
    (
      [solid_yellow, Tint { ..solid_yellow, ink: :magenta }],
      Ink.magenta,
      100,
      TintFault.bad_amount,
    ),
    ([unreal, solid_yellow], Ink.yellow, 100, TintFault.bad_amount),
  )
  expect coated_with(tints) fails BadTint { ink, amount, reason }
}

test "a tint of a solid that's too like the paper is refused, but a bad swatch comes first" {
  faint = Swatches { ..swatches_for(:coated), y: lab(95.0, 0.0, -1.5) }
  tints = [tint(:yellow, 50, 95.0, 0.0, -2.0)]
  expect Press.with_tints(faint, 300, tints) fails BadTint {
    ink: :yellow,
    amount: 50,
    reason: :faint_solid,
  }

  expect Press.with_tints(
    Swatches { ..faint, cmyk: lab(-1.0, 0.0, 0.0) },
    300,
    tints,
  ) fails BadSwatch { name: "cmyk" }
}
