import ./src/referee
import ./src/samples {
  Dots, Paper, coated_with, degrees_between, fits_plate, keeps_color, lab, press_for, press_of,
  random_colors, recipe, shaded_press, strip, swatches_for, tint, tinted_press,
}
import ./src/test_helpers { error_of, match_for, unlocked }

const camel = lab(64.0, 10.0, 28.0)
const ivory = lab(93.6, 2.1, 7.5)
const mint = lab(89.9, -33.6, -4.1)
const neon_green = lab(92.0, -75.0, 85.0)
const pale_gray = lab(87.6, 0.2, 0.2)
const pale_pink = lab(97.0, 9.0, 0.0)
const vivid_pink = lab(85.5, 35.2, -18.4)

const clipped_black: List<Tint> = [
  tint(:black, 3, 95.2, 0.0, -2.0),
  tint(:black, 50, 50.0, 0.0, -1.0),
  tint(:black, 95, 15.8, 0.0, 0.0),
]

type Locks = List<Recipe?> where it.size <= 40

fn is_beaten_by(rival: Recipe, press: Press, cloth: Lab, found: Match) -> Bool {
  printed = press.predict(rival)
  difference(cloth, printed) < found.error - 1.5
    and degrees_between(cloth, printed) <= degrees_between(cloth, found.printed)
}

// ## Errors and flags

test "a color that the press can't reach is flagged, and one that it can isn't" {
  matches = match_fabrics(press_for(:coated, 300), unlocked([camel, neon_green]))
  expect matches[0].error < 0.5 and not matches[0].is_flagged
  expect matches[1].error > 10.0 and matches[1].is_flagged
}

test "the error is that of the rounded recipe" {
  // Some black between 40% and 41% would be a perfect match, and a whole amount can't be.
  press = press_for(:coated, 41)
  gray = lab(95.0 - 79.0 * 0.404, 0.0, -2.0 * (1.0 - 0.404))
  found = match_for(press, gray, allowed: 0.1)
  expect found.recipe == recipe(0, 0, 0, 40)
  expect found.error.is_near(79.0 * 0.004, 0.001) and found.is_flagged
}

test "an error of exactly the allowed difference passes, and any more is flagged" {
  press = press_for(:coated, 300)
  fabric = Fabric { color: lab(93.0, 0.0, -2.0), locked: recipe(0, 0, 0, 0) }
  expect not match_fabrics(press, [fabric], allowed: 2.0)[0].is_flagged
  expect match_fabrics(press, [fabric], allowed: 1.999999)[0].is_flagged
}

test "at an allowed difference of 0, only an exact print goes unflagged" {
  fabrics = unlocked([lab(55.0, -37.0, -50.0), camel])
  [exact, near] =
    match_fabrics(press_for(:coated, 300), fabrics, allowed: 0.0) else panic("two fabrics")
  expect exact.recipe == recipe(100, 0, 0, 0) and exact.error == 0.0 and not exact.is_flagged
  expect near.recipe == recipe(0, 21, 45, 28) and near.error.is_near(0.2, 0.005) and near.is_flagged
}

expect Tolerance.of(F64.nan()) is none and Tolerance.of(-1.0) is none

// ## Needless flags

test "a fabric that can be printed without small dots isn't flagged" {
  (given, dot, cloth, before, rival, off): (List<Tint>, Int, Lab, Recipe, Recipe, F64) = each(
    (List<Tint>(), 3, lab(84.1, 13.3, 7.2), recipe(0, 19, 11, 2), recipe(3, 20, 12, 0), 0.47),
    (List<Tint>(), 5, pale_gray, recipe(1, 1, 3, 8), recipe(10, 6, 8, 0), 0.34),
    (strip, 5, lab(84.4, 0.6, 0.5), recipe(0, 1, 3, 11), recipe(6, 5, 6, 6), 0.29),
  )
  press = coated_with(given, smallest_dot: dot)
  expect match_for(coated_with(given), cloth).recipe == before
  expect error_of(press, cloth, rival).is_near(off, 0.005)
  found = match_for(press, cloth)
  expect fits_plate(press, found.recipe) and not found.is_flagged
}

test "a fabric isn't flagged if a recipe is 0.75 inside even a large allowed difference" {
  (press, pink) = (press_for(:newsprint, 19, smallest_dot: each(9, 1)), lab(62.8, 40.4, -4.9))
  expect error_of(press, pink, recipe(0, 19, 0, 0)).is_near(18.4, 0.005)
  found = match_for(press, pink, allowed: 19.2)
  expect not found.is_flagged and fits_plate(press, found.recipe)
}

// ## The ink limit

test "a limit of 0 leaves the paper bare" (seed: Int) {
  for found in match_fabrics(press_for(:coated, 0), unlocked(random_colors(seed, 5))) {
    expect found.recipe == recipe(0, 0, 0, 0)
  }
}

test "the ink limit is on amounts, though they cover more" {
  (press, violet) = (coated_with(strip, 100), lab(52.5, 14.1, -27.8))
  expect (press.coverage(:cyan, 50) + press.coverage(:magenta, 50)).is_near(1.087, 0.0005)
  fabrics = [Fabric { color: violet }, Fabric { color: violet, locked: recipe(50, 50, 0, 0) }]
  [free, locked] = match_fabrics(press, fabrics) else panic("two fabrics")
  expect not free.is_flagged and free.recipe.total() <= 100
  expect locked.error.is_near(0.06, 0.005)
}

test "the ink limit is on amounts, though they cover less" {
  press = coated_with([tint(:black, 50, 62.0, 0.0, -1.0)], 50)
  expect press.coverage(:black, 51).is_near(0.43, 0.005)
  expect match_fabrics(press, [
    Fabric { color: camel, locked: recipe(0, 0, 0, 51) },
  ]) fails :locked_over_limit(0)
}

test "a limit under the smallest dot leaves the paper bare, unless the recipe is locked" {
  (limit, locked, expected, error, is_flagged): (Int, Recipe?, Recipe, F64, Bool) = each(
    (4, none, recipe(0, 0, 0, 0), 4.0, true),
    (4, some(recipe(0, 0, 0, 4)), recipe(0, 0, 0, 4), 0.84, false),
    (5, none, recipe(0, 0, 0, 5), 0.1, false),
  )
  gray = Fabric { color: lab(91.0, 0.0, -2.0), locked }
  found = match_fabrics(press_for(:coated, limit, smallest_dot: 5), [gray])[0]
  expect found.recipe == expected and found.error.is_near(error, 0.005)
  expect found.is_flagged == is_flagged
}

test "a black that has filled in is printed, under a limit that a solid would pass" {
  found = match_for(coated_with(clipped_black, 95), lab(16.0, 0.0, 0.0))
  expect found.recipe == recipe(0, 0, 0, 95) and not found.is_flagged
}

// ## Wasted ink

test "no unlocked fabric gets black dots that vanish, or more black than fills in" {
  grays = List.filled_by(200, at => lab(F64(at) / 2.0, 0.0, -1.0))
  for found in match_fabrics(coated_with(clipped_black), unlocked(grays + random_colors(4, 200))) {
    expect found.recipe.black is 0 | 4..=95
  }
}

test "with any tints, no recipe is over the limit or has ink that covers nothing more" (
  paper: Paper,
  limit: InkLimit,
  dots: Dots,
  seed: Int,
) {
  press = tinted_press(paper, limit, dots, seed)
  for found in match_fabrics(press, unlocked(random_colors(seed, 8))) {
    Recipe { cyan, magenta, yellow, black } = found.recipe
    expect cyan + magenta + yellow + black <= limit
    for ink in Ink.all {
      amount = [cyan, magenta, yellow, black][Int(ink)]
      expect amount == 0 or press.coverage(ink, amount - 1) < press.coverage(ink, amount)
    }
  }
}

// ## Locked recipes

test "a locked recipe is kept and flagged, though a better one exists" {
  brand = recipe(0, 100, 100, 0)
  found = match_fabrics(press_for(:coated, 200), [Fabric { color: camel, locked: brand }])[0]
  expect found.recipe == brand and found.printed == lab(47.0, 68.0, 48.0) and found.is_flagged
}

test "a locked recipe is kept even if it washes the color out" {
  fabric = Fabric { color: pale_pink, locked: recipe(5, 3, 0, 0) }
  found = match_fabrics(press_for(:lightweight, 240), [fabric])[0]
  expect found.recipe == recipe(5, 3, 0, 0) and found.error.is_near(12.62, 0.005)
  expect found.is_flagged
}

test "a locked recipe is kept, though another keeps the color and is far closer" {
  fabric = Fabric { color: ivory, locked: recipe(10, 10, 17, 0) }
  found = match_fabrics(press_for(:coated, 300, smallest_dot: 10), [fabric])[0]
  expect found.recipe == recipe(10, 10, 17, 0) and found.error.is_near(8.08, 0.005)
}

test "a locked recipe keeps its small dots" {
  fabric = Fabric { color: pale_gray, locked: recipe(1, 1, 3, 8) }
  found = match_fabrics(press_for(:coated, 300, smallest_dot: 5), [fabric])[0]
  expect found.recipe == recipe(1, 1, 3, 8) and not found.is_flagged
}

test "a recipe that was chosen without tints keeps its amounts if it's locked, and is then flagged" {
  brand = recipe(0, 21, 45, 28)
  fabrics = [Fabric { color: camel, locked: brand }, Fabric { color: camel }]
  [locked, free] = match_fabrics(coated_with(strip), fabrics) else panic("two fabrics")
  expect locked.recipe == brand and locked.error.is_near(3.08, 0.005) and locked.is_flagged
  expect locked.printed.l.is_near(60.95, 0.005) and locked.printed.a.is_near(10.28, 0.005)
  expect locked.printed.b.is_near(27.31, 0.005)
  expect free.error <= 1.0 and not free.is_flagged

  untinted = match_for(coated_with([]), camel)
  expect untinted.recipe == brand and untinted.error.is_near(0.2, 0.005)
}

test "locked recipes that waste ink are kept, and print alike" {
  fabrics = [96, 100].map(black => Fabric { color: camel, locked: recipe(0, 0, 0, black) })
  matches = match_fabrics(coated_with(clipped_black), fabrics)
  expect matches.map(found => found.recipe.black) == [96, 100]
  expect alike_pairs(matches) == [Pair { first: 0, second: 1, difference: 0.0 }]
}

test "locked fabrics don't disturb the ones around them" (paper: Paper, locks: Locks, seed: Int) {
  press = press_for(paper, 400)
  colors = random_colors(seed, locks.size)
  fabrics = List.filled_by(locks.size, at => Fabric { color: colors[at], locked: locks[at] })
  free = match_fabrics(press, unlocked(colors))
  for at, found in match_fabrics(press, fabrics) {
    expect found.recipe == (locks[at] else free[at].recipe)
  }
}

// ## Lists of fabrics

test "no fabrics get no matches" { expect match_fabrics(press_for(:coated, 300), []).is_empty() }

test "a list of several chunks gets the plain solver's recipes, in order" {
  press = press_for(:lightweight, 240)
  colors = random_colors(3, 2 * chunk_size(170) + 10)
  brand = recipe(10, 20, 30, 40)
  fabrics = List.filled_by(colors.size, at => {
    Fabric { color: colors[at], locked: if at % 7 == 0 { brand } else { none } }
  })

  for at, found in match_fabrics(press, fabrics) {
    expect found.recipe == (fabrics[at].locked else choice.recipe_for(press, colors[at], 2.0))
  }
}

// ## Refusals

test "a locked recipe over the limit is refused, and neither printed nor changed" {
  fabrics = [Fabric { color: camel }, Fabric { color: camel, locked: recipe(80, 70, 70, 81) }]
  expect match_fabrics(press_for(:coated, 300), fabrics) fails :locked_over_limit(1)
  expect match_fabrics(press_for(:coated, 301), fabrics) succeeds
}

test "a fabric that isn't a color is refused" {
  fabrics = unlocked([camel, camel, lab(50.0, F64.nan(), 0.0)])
  expect match_fabrics(press_for(:coated, 300), fabrics) fails :unmeasurable(2)
}

test "of bad fabrics in different chunks, the first is the one that's reported" {
  var fabrics = List.filled(250, Fabric { color: camel })
  fabrics[100].locked = recipe(100, 100, 100, 100)
  fabrics[101].color.l = -1.0
  fabrics[249].color.l = -1.0
  expect match_fabrics(press_for(:coated, 300), fabrics) fails :locked_over_limit(100)
  expect match_fabrics(press_for(:coated, 400), fabrics) fails :unmeasurable(101)
}

test "a fabric that's bad in both ways is unmeasurable, at either end of any chunk" {
  size = chunk_size(170)
  var fabrics = List.filled(170, Fabric { color: camel, locked: recipe(0, 0, 0, 0) })
  at = each(0, size - 1, size, 169)
  fabrics[at] = Fabric { color: lab(-1.0, 0.0, 0.0), locked: recipe(100, 100, 100, 100) }
  expect match_fabrics(press_for(:coated, 300), fabrics) fails :unmeasurable(at)
}

test "a refusal says which fabric or swatch is wrong, and how" {
  expect "{BadFabric.unmeasurable(3)}" == "the fabric at index 3 isn't a measurable Lab color"
  expect "{BadFabric.locked_over_limit(4)}"
    == "the fabric at index 4 has a locked recipe over the ink limit"
  expect "{BadSwatch { name: "cy" }}" == "the swatch cy isn't a measurable Lab color"
}

// ## Saved recipes

test "a fabric that's nearly gray, keeps its color or isn't flagged gets its usual recipe" {
  colors = [lab(95.0, 0.0, -3.0), lab(100.0, -35.0, 100.0)]
  [white, yellow] =
    match_fabrics(press_for(:lightweight, 240), unlocked(colors)) else panic("two fabrics")
  expect white.recipe == recipe(4, 1, 0, 0) and white.is_flagged
  expect yellow.recipe == recipe(0, 0, 58, 0) and yellow.is_flagged

  found = match_for(press_for(:coated, 300), camel)
  expect found.recipe == recipe(0, 21, 45, 28) and found.error.is_near(0.2, 0.005)
  expect not found.is_flagged
}

test "a fabric that isn't flagged keeps its recipe, though another is clearly closer" {
  (press, near_gray) = (coated_with(strip, smallest_dot: 10), lab(72.3, -3.8, -7.7))
  found = match_for(press, near_gray)
  expect error_of(press, near_gray, recipe(32, 16, 14, 0)).is_near(0.43, 0.005)
  expect found.recipe == recipe(24, 11, 10, 10) and not found.is_flagged
}

test "a washed-out recipe stands if it isn't flagged" {
  press = press_for(:coated, 300)
  flagged = match_for(press, mint)
  expect flagged.recipe == recipe(28, 0, 16, 0) and flagged.error.is_near(11.08, 0.005)
  expect flagged.is_flagged

  found = match_for(press, mint, allowed: each(11.2, F64.infinity()))
  expect found.recipe == recipe(21, 0, 12, 0) and found.error.is_near(10.62, 0.005)
  expect not found.is_flagged and not keeps_color(mint, found.printed)
}

test "a fabric that's unflagged without its small dots keeps that recipe" {
  fabrics = unlocked([lab(94.8, -1.3, -12.1)])
  [any_dots, found] = [1, 7].map(
    dot => match_fabrics(press_for(:lightweight, 240, dot), fabrics, allowed: 12.0)[0]
  ) else panic("two presses")
  expect any_dots.recipe == recipe(15, 7, 0, 0) and any_dots.is_flagged
  expect found.recipe == recipe(7, 0, 0, 0) and not found.is_flagged
}

// ## Favoring hue

test "a deep blue that can't be printed gets cyan and magenta, and not mostly black" {
  (paper, limit, blue, rival) = each(
    (Paper.coated, 200, lab(16.3, 26.8, -59.5), recipe(100, 99, 0, 1)),
    (Paper.lightweight, 240, lab(12.4, 15.6, -38.3), recipe(100, 100, 0, 40)),
  )
  press = press_for(paper, limit)
  found = match_for(press, blue)
  expect found.error < error_of(press, blue, rival) + 0.5
}

test "a neon yellow is printed yellow, and not left as nearly bare paper" {
  (paper, limit, neon) = each(
    (Paper.lightweight, 240, lab(100.0, -35.0, 100.0)),
    (Paper.coated, 300, lab(108.0, -35.0, 118.0)),
  )
  found = match_for(press_for(paper, limit), neon)
  expect found.recipe.yellow > 50 and found.is_flagged
}

test "a flagged fabric keeps its hue, though a worse hue is a little closer" {
  (press, neon_orange) = (press_for(:coated, 300), lab(75.0, 55.0, 75.0))
  found = match_for(press, neon_orange)
  expect error_of(press, neon_orange, recipe(0, 44, 67, 0)) < found.error
  expect found.is_flagged and degrees_between(neon_orange, found.printed) <= 2.0
}

// ## Keeping a color

test "a colorful fabric that can't be printed keeps its color, if that costs little" {
  (paper, limit, cloth, most_error) = each(
    (Paper.lightweight, 240, pale_pink, 13.9),
    (Paper.lightweight, 240, neon_green, 22.8),
    (Paper.newsprint, 100, lab(39.0, 49.0, -11.0), 17.9),
    (Paper.lightweight, 240, lab(91.0, 8.0, -11.0), 14.1),
  )
  press = press_for(paper, limit)
  found = match_for(press, cloth)
  expect keeps_color(cloth, found.printed) and found.error <= most_error
  expect found.error == difference(cloth, press.predict(found.recipe)) and found.is_flagged
}

test "a flagged fabric keeps its color by the tints" {
  press = Press.with_tints(swatches_for(:lightweight), 240, [tint(:magenta, 25, 74.0, 25.0, 0.5)])
  expect press.coverage(:magenta, 25).is_near(0.3534, 0.00005)
  expect error_of(press, pale_pink, recipe(1, 5, 0, 0)).is_near(11.89, 0.005)
  found = match_for(press, pale_pink)
  expect found.is_flagged and keeps_color(pale_pink, found.printed) and found.error <= 13.89
}

test "a flagged fabric keeps its color without small dots" {
  press = press_for(:lightweight, 240, smallest_dot: each(3, 5, 10))
  found = match_for(press, pale_pink)
  expect fits_plate(press, found.recipe)
    and keeps_color(pale_pink, found.printed)
    and found.is_flagged
}

test "a fabric stays washed out if keeping its color would cost too much" {
  cloth = lab(90.0, 40.0, -70.0)
  found = match_for(press_for(:lightweight, 240), cloth)
  expect found.recipe == recipe(6, 3, 0, 0) and found.error.is_near(18.17, 0.005)
  expect not keeps_color(cloth, found.printed) and found.is_flagged
}

// ## Fair trades

test "a flagged fabric doesn't pay over 3 for its hue" {
  (paper, limit, dot, cloth, most_error) = each(
    (Paper.lightweight, 240, 10, lab(74.17, -17.15, -21.89), 5.3),
    (Paper.coated, 300, 10, ivory, 5.46),
    (Paper.coated, 300, 5, lab(90.9, -7.3, -8.8), 5.22),
  )
  press = press_for(paper, limit, dot)
  found = match_for(press, cloth)
  expect found.error <= most_error and keeps_color(cloth, found.printed)
  expect found.is_flagged and fits_plate(press, found.recipe)
}

test "a flagged fabric gets a true hue if that costs next to nothing" {
  (cloth, most_error) = each((mint, 12.84), (vivid_pink, 11.62))
  found = match_for(press_for(:coated, 300), cloth)
  expect degrees_between(cloth, found.printed) <= 10.0 and keeps_color(cloth, found.printed)
  expect found.error <= most_error and found.is_flagged
}

test "on warm paper, a pale pink isn't printed gray" {
  (a, b, pink, rival, most_error) = each(
    (10.0, 12.0, lab(92.0, 13.0, 4.0), recipe(0, 16, 0, 0), 18.96),
    (0.0, 3.0, lab(89.0, 8.0, 2.0), recipe(0, 17, 0, 0), 14.0),
  )
  press = shaded_press(:newsprint, a, b, 300)
  found = match_for(press, pink)
  expect not is_beaten_by(rival, press, pink, found)
  expect referee.fault_in(press, pink, found.recipe) is none
  expect found.is_flagged and keeps_color(pink, found.printed) and found.error <= most_error
}

test "with tints and a large smallest dot, a deep color isn't clearly beaten" {
  (press, teal) = (coated_with(strip, smallest_dot: 10), lab(40.0, -32.4, -47.2))
  found = match_for(press, teal)
  expect not is_beaten_by(recipe(100, 18, 10, 17), press, teal, found)
  expect referee.fault_in(press, teal, found.recipe) is none
  expect found.is_flagged and fits_plate(press, found.recipe)
}

test "where small dots vanish, a light violet is washed out, but doesn't get the opposite hue" {
  press = Press.with_tints(swatches_for(:lightweight), 300, [
    tint(:cyan, 4, 89.0, 0.0, 3.0),
    tint(:magenta, 4, 89.0, 0.0, 3.0),
    tint(:cyan, 50, 69.2, -22.2, -24.0),
    tint(:magenta, 50, 63.8, 42.6, -1.2),
  ])
  violet = lab(95.0, 90.0, -90.0)
  found = match_for(press, violet)
  expect found.recipe == recipe(9, 7, 0, 0) and found.error.is_near(21.25, 0.005)
  expect found.is_flagged and not keeps_color(violet, found.printed)
}

// ## The smallest dot

test "the smallest dot is 1 unless another is given" {
  press =
    each(Press.new(swatches_for(:coated), 300), Press.with_tints(swatches_for(:coated), 300, []))
  expect press == Press.new(swatches_for(:coated), 300, smallest_dot: 1)
  expect match_for(press, pale_gray).recipe == recipe(1, 1, 3, 8)
}

expect SmallestDot.of(0) is none and SmallestDot.of(11) is none and SmallestDot.of(10) == 10

test "a smallest dot doesn't change what small dots cover or print" {
  press = press_for(:coated, 300, smallest_dot: 10)
  printed = press.predict(recipe(0, 0, 0, 1))
  expect press.coverage(:black, 1) == 0.01
  expect printed.l.is_near(94.21, 1e-9) and printed.a == 0.0 and printed.b.is_near(-1.98, 1e-9)
}

test "a dot's size goes by its amount, and not by its coverage" {
  press = coated_with([tint(:black, 50, 62.0, 0.0, -1.0)], smallest_dot: 5)
  expect press.coverage(:black, 5).is_near(0.0418, 0.00005)
  expect match_for(press, lab(76.4, 19.4, 29.3)).recipe == recipe(0, 30, 40, 5)
}

test "a recipe with no small dots is kept" {
  press = press_for(:coated, 300, smallest_dot: 3)
  expect match_for(press, camel).recipe == recipe(0, 21, 45, 28)
  expect match_for(press, lab(77.2, 19.6, 29.6)).recipe == recipe(0, 30, 40, 3)
}

test "a flagged fabric keeps its trade, unless that has a small dot" {
  (dot, expected, error) = each(
    (1, recipe(9, 22, 0, 0), 10.04),
    (5, recipe(9, 22, 0, 0), 10.04),
    (10, recipe(10, 25, 0, 0), 10.34),
  )
  found = match_for(press_for(:coated, 300, dot), vivid_pink)
  expect found.recipe == expected and found.error.is_near(error, 0.005) and found.is_flagged
}

test "only a recipe with small dots is changed, and it's left with none" (
  paper: Paper,
  limit: InkLimit,
  dot: SmallestDot,
  dots: Dots,
  seed: Int,
) {
  (before, press) = each(
    (press_for(paper, limit), press_for(paper, limit, dot)),
    (tinted_press(paper, limit, dots, seed), tinted_press(paper, limit, dots, seed, dot)),
  )
  fabrics = unlocked(random_colors(seed, 5))
  firsts = match_fabrics(before, fabrics)
  for at, found in match_fabrics(press, fabrics) {
    expect fits_plate(press, found.recipe) and found.recipe.total() <= limit
    if not fits_plate(press, firsts[at].recipe) { continue }

    // Only a draft that lost its small dots, and isn't flagged, outranks the trade with every dot.
    cloth = fabrics[at].color
    expect found == firsts[at]
      or (not found.is_flagged
        and found.recipe == choice.stages_for(press, cloth, 2.0).draft
        and not fits_plate(press, choice.stages_for(before, cloth, 2.0).draft))
  }
}

test "an amount that covers no more than a dot that's too small isn't used either" {
  // From 3% on, this black stays flat, up to 7% or all the way.
  (last, lightness) = each((7, 91.0), (99, 16.0))
  flat = [3, last].map(amount => tint(:black, amount, lightness, 0.0, -1.0))
  press = coated_with(flat, smallest_dot: 5)
  cloth = press.predict(recipe(0, 0, 0, 5))
  expect match_for(coated_with(flat), cloth).recipe.black == 3
  found = match_for(press, cloth)
  expect fits_plate(press, found.recipe) and (found.recipe.black == 0 or found.recipe.black > last)
}

test "a fabric in the gap under the smallest dot gets the closer side of it" {
  (press, gray) = (press_for(:coated, 300, smallest_dot: 10), lab(91.0, 0.0, -2.0))
  white = match_for(press, lab(95.0, 0.0, -2.0))
  expect white.recipe == recipe(0, 0, 0, 0) and not white.is_flagged
  expect match_for(press_for(:coated, 300), gray).recipe == recipe(0, 0, 0, 5)
  found = match_for(press, gray)
  expect fits_plate(press, found.recipe) and found.is_flagged and found.error.is_near(3.95, 0.051)
}

test "other inks move to make up for a small dot, even if clearing it wouldn't be flagged" {
  (press, blush) = (press_for(:coated, 300, smallest_dot: 3), lab(84.1, 13.3, 7.2))
  expect 1.0 < error_of(press, blush, recipe(0, 19, 11, 0)) <= 2.0
  expect match_for(press, blush).error < 1.0
}

test "a fabric that loses its small dots isn't left dull when that gains it no hue" {
  (paper, dot, cloth, rival) = each(
    (Paper.coated, 10, lab(92.7, -4.8, -3.9), recipe(10, 0, 0, 0)),
    (Paper.coated, 10, lab(92.3, 1.1, 3.5), recipe(0, 0, 10, 0)),
    (Paper.lightweight, 5, lab(95.9, 40.2, -46.1), recipe(7, 5, 0, 0)),
  )
  press = press_for(paper, 240, dot)
  expect match_for(press, cloth).error < error_of(press, cloth, rival) + 1.5
}

// ## Pairs

test "two vivid yellows that look different collapse into one printed color" {
  cloth = [lab(89.0, -5.4, 100.0), camel, lab(89.0, -7.3, 135.0), lab(89.0, -5.4, 100.0)]
  expect difference(cloth[0], cloth[2]) > 5.0
  pairs = alike_pairs(match_fabrics(press_for(:coated, 300), unlocked(cloth)))
  expect pairs.map(pair => (pair.first, pair.second)) == [(0, 2), (0, 3), (2, 3)]
}

test "a locked fabric is paired by what it prints, and not by its cloth" {
  red = lab(47.0, 68.0, 48.0)
  brand = Fabric { color: camel, locked: recipe(0, 100, 100, 0) }
  matches = match_fabrics(press_for(:coated, 300), [brand] + unlocked([camel, red]))
  expect alike_pairs(matches) == [Pair { first: 0, second: 2, difference: 0.0 }]
}

test "a fabric is paired by its recipe after a trade, and not by its draft" {
  locks = [recipe(25, 0, 9, 0), recipe(28, 0, 16, 0)]
  fabrics = unlocked([mint]) + locks.map(locked => Fabric { color: mint, locked })
  matches = match_fabrics(press_for(:coated, 300), fabrics)
  expect alike_pairs(matches, within: 1.0) == [Pair { first: 0, second: 2, difference: 0.0 }]
}

test "unless told otherwise, fabrics print alike up to a difference of 1" {
  // On this press, each percent of black takes `step` off the lightness.
  step = each(1.0, 1.001)
  press =
    press_of(List.filled_by(16, at => lab(if at == 4 { 0.0 } else { 100.0 * step }, 0.0, 0.0)), 300)
  grays = [0, 1].map(black => Fabric { color: camel, locked: recipe(0, 0, 0, black) })
  expect alike_pairs(match_fabrics(press, grays)).size == Int(step == 1.0)
}
