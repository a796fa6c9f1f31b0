import ./samples { Paper, lab, press_for, recipe, swatches_for }

fn is_near(x: Lab, y: Lab) -> Bool {
  x.l.is_near(y.l, 1e-9) and x.a.is_near(y.a, 1e-9) and x.b.is_near(y.b, 1e-9)
}

fn between(x: Lab, y: Lab, amount: Percent) -> Lab {
  t = F64(amount) / 100.0
  lab(x.l + t * (y.l - x.l), x.a + t * (y.a - x.a), x.b + t * (y.b - x.b))
}

test "solids and overprints print exactly as they were measured" {
  measured = swatches_for(:coated)
  (solids, swatch) = each(
    (recipe(0, 0, 0, 0), measured.paper),
    (recipe(100, 0, 0, 0), measured.c),
    (recipe(0, 100, 0, 0), measured.m),
    (recipe(0, 0, 100, 0), measured.y),
    (recipe(0, 0, 0, 100), measured.k),
    (recipe(100, 100, 0, 0), measured.cm),
    (recipe(100, 0, 100, 0), measured.cy),
    (recipe(0, 100, 100, 0), measured.my),
    (recipe(100, 0, 0, 100), measured.ck),
    (recipe(0, 100, 0, 100), measured.mk),
    (recipe(0, 0, 100, 100), measured.yk),
    (recipe(100, 100, 100, 0), measured.cmy),
    (recipe(100, 100, 0, 100), measured.cmk),
    (recipe(100, 0, 100, 100), measured.cyk),
    (recipe(0, 100, 100, 100), measured.myk),
    (recipe(100, 100, 100, 100), measured.cmyk),
  )
  expect press_for(:coated, 400).predict(solids) == swatch
}

test "a tint lies between the colors without that ink and with all of it" (
  paper: Paper,
  r: Recipe,
) {
  press = press_for(paper, 400)
  (without, solid, amount) = each(
    (Recipe { ..r, cyan: 0 }, Recipe { ..r, cyan: 100 }, r.cyan),
    (Recipe { ..r, magenta: 0 }, Recipe { ..r, magenta: 100 }, r.magenta),
    (Recipe { ..r, yellow: 0 }, Recipe { ..r, yellow: 100 }, r.yellow),
    (Recipe { ..r, black: 0 }, Recipe { ..r, black: 100 }, r.black),
  )
  expect is_near(press.predict(r), between(press.predict(without), press.predict(solid), amount))
}

test "a swatch that isn't a color is refused by name" {
  good = swatches_for(:coated)
  bad = lab(F64.nan(), 0.0, 0.0)
  (measured, name) = each(
    (Swatches { ..good, paper: bad }, "paper"),
    (Swatches { ..good, c: bad }, "c"),
    (Swatches { ..good, m: bad }, "m"),
    (Swatches { ..good, y: bad }, "y"),
    (Swatches { ..good, k: bad }, "k"),
    (Swatches { ..good, cm: bad }, "cm"),
    (Swatches { ..good, cy: bad }, "cy"),
    (Swatches { ..good, my: bad }, "my"),
    (Swatches { ..good, ck: bad }, "ck"),
    (Swatches { ..good, mk: bad }, "mk"),
    (Swatches { ..good, yk: bad }, "yk"),
    (Swatches { ..good, cmy: bad }, "cmy"),
    (Swatches { ..good, cmk: bad }, "cmk"),
    (Swatches { ..good, cyk: bad }, "cyk"),
    (Swatches { ..good, myk: bad }, "myk"),
    (Swatches { ..good, cmyk: bad }, "cmyk"),
  )
  expect Press.new(measured, 300) fails BadSwatch { name }
}

expect "{recipe(5, 100, 80, 0)}" == "C5 M100 Y80 K0"

test "hundredths are exactly those of a division" {
  percent = F64(each(0..=100))
  expect hundredths(percent).bits() == (percent / 100.0).bits()
}
