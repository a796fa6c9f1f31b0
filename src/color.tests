import ./samples { lab }

test "differences agree with CIE94's values for well-known pairs" {
  (standard, sample, expected) = each(
    (lab(50.0, 2.6772, -79.7751), lab(50.0, 0.0, -82.7485), 1.3950),
    (lab(50.0, 0.0, 0.0), lab(50.0, -1.0, 2.0), 2.2361),
    (lab(50.0, -1.0, 2.0), lab(50.0, 0.0, 0.0), 2.0316),
    (lab(50.0, 2.5, 0.0), lab(73.0, 25.0, -18.0), 34.6892),
    (lab(60.2574, -34.0099, 36.2677), lab(60.4626, -34.1751, 39.4387), 1.3910),
  )
  expect difference(standard, sample).is_near(expected, 0.0001)
}

test "a duller color of the same hue differs only in chroma" (a: i8, b: i8) {
  vivid = lab(50.0, F64(a), F64(b))
  dull = lab(50.0, 0.7 * F64(a), 0.7 * F64(b))
  chroma = F64(a).hypot(F64(b))
  expect difference(vivid, vivid) == 0.0
  expect difference(vivid, dull).is_near(0.3 * chroma / (1.0 + 0.045 * chroma), 1e-9)
}

test "a mutual difference is the same both ways, and between the two one-way ones" (n: [i8; 4]) {
  x = lab(40.0, F64(n[0]), F64(n[1]))
  y = lab(43.0, F64(n[2]), F64(n[3]))
  (there, back) = (difference(x, y), difference(y, x))
  expect mutual_difference(x, y) == mutual_difference(y, x)
  expect min(there, back) - 1e-9 <= mutual_difference(x, y) <= max(there, back) + 1e-9
}

// The chromas are 10 and 40, whose geometric mean is 20.
expect mutual_difference(lab(50.0, 10.0, 0.0), lab(50.0, 40.0, 0.0)).is_near(30.0 / 1.9, 1e-9)

test "the angle between hues goes the short way round, whatever the chromas" {
  (x, y, degrees) = each(
    (lab(50.0, 10.0, 0.0), lab(20.0, 70.0, 0.0), 0.0),
    (lab(50.0, 10.0, 0.0), lab(50.0, 3.0, -3.0), 45.0),
    (lab(50.0, -5.0, 5.0), lab(50.0, -5.0, -5.0), 90.0),
    (lab(50.0, 0.0, 9.0), lab(50.0, 0.0, -1.0), 180.0),
    (lab(50.0, -9.0, -9.0), lab(50.0, 0.0, 0.0), 90.0),
  )
  expect hue_angle(x, y).is_near(degrees, 1e-9) and hue_angle(y, x).is_near(degrees, 1e-9)
}

test "neon cloth can be measured, and nonsense can't" {
  expect lab(108.0, -35.0, 118.0).is_measurable()
  expect lab(0.0, 0.0, 0.0).is_measurable()
  expect not lab(-0.1, 0.0, 0.0).is_measurable()

  bad = each(F64.nan(), F64.infinity(), -F64.infinity(), 501.0)
  expect not each(lab(bad, 0.0, 0.0), lab(50.0, bad, 0.0), lab(50.0, 0.0, bad)).is_measurable()
}

test "what's measurable ends exactly at an L of 200, and at 500 either way in a and b" {
  edge = each(-500.0, 500.0)
  expect lab(each(0.0, 200.0), edge, each(-500.0, 500.0)).is_measurable()

  past = edge.nextafter(2.0 * edge)
  expect not each(lab(200.001, 0.0, 0.0), lab(50.0, past, 0.0), lab(50.0, 0.0, past))
    .is_measurable()
}

test "a print keeps a color up to 25 degrees from its hue, and down to a third of its chroma" {
  (chroma, degrees, is_kept) = each(
    (10.01, 24.99, true),
    (10.01, -24.99, true),
    (90.0, 0.0, true),
    (9.99, 0.0, false),
    (30.0, 25.01, false),
    (30.0, -25.01, false),
    (30.0, 180.0, false),
    (0.0, 0.0, false),
  )
  hue = F64(180.0 + degrees).to_radians()
  printed = lab(20.0, chroma * hue.cos(), chroma * hue.sin())
  expect keeps_color(lab(50.0, -30.0, 0.0), printed) == is_kept
}
