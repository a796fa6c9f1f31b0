// Judges a flagged fabric's recipe by the owner's rules, against every recipe that the press
// allows. This is for the tests, and shares nothing with the package's searches. It halves one
// ink's amounts at a time, and skips a range of recipes if the box around its corners' colors can't
// hold a rival.

import ./color { Lab, difference }
import ./press { Percent, Press, Recipe }
import ./samples { degrees_between, keeps_color, lab, recipe }
import ./tints { Ink }

// A rival is off by no more than `error`, and is no more than `degrees` out in hue.
pub data Wanted { error: F64, degrees: F64 = 180.0, keeps_color: Bool = false }

// Says how a flagged fabric's recipe breaks a rule, if it does.
pub fn fault_in(press: Press, cloth: Lab, inks: Recipe, allowed: F64 = 2.0) -> Text? {
  if rival(press, cloth, Wanted { error: allowed - 0.75 }) is some(other) {
    return "{cloth} is flagged at {allowed}, though {other} is well within that"
  }

  printed = press.predict(inks)
  (error, degrees) = (difference(cloth, printed), hue_off(cloth, printed))
  if rival(press, cloth, Wanted { error: error - 3.0, keeps_color: true }) is some(other) {
    return "{cloth} gets {inks}, though {other} keeps its color and is over 3 closer"
  }

  true_hue = Wanted { error: error + 0.5, degrees: 5.0, keeps_color: true }
  if cloth.chroma() >= 8.0 and degrees > 10.0 and rival(press, cloth, true_hue) is some(other) {
    return "{cloth} gets {inks}, though {other} has its hue for next to nothing"
  }

  as_true = Wanted {
    error: error - 1.5,
    degrees: min(degrees, 25.0),
    keeps_color: keeps_color(cloth, printed),
  }

  if rival(press, cloth, as_true) is some(other) {
    return "{cloth} gets {inks}, though {other} is clearly closer and as true in hue"
  }

  none
}

// The positions of each ink's first and last amount. A corner's number has a bit for each ink
// that's at its last, and its color is turned so that the fabric's hue lies along a.
type Range { first: [Int; 4], last: [Int; 4], corners: [Lab; 16] }

// A recipe that's as wanted, if the press allows any.
pub fn rival(press: Press, cloth: Lab, wanted: Wanted) -> Recipe? {
  amounts = Ink.all.map(ink => usable_amounts(press, ink))
  var ranges: List<Range> = [Range.whole(press, cloth, amounts)]
  while ranges.pop() is some(range) {
    thinnest = recipe_at(amounts, range.first)
    if thinnest.total() > press.ink_limit or not range.may_hold(cloth, wanted) { continue }
    if range.first == range.last {
      if wanted.is_met(cloth, press.predict(thinnest)) { return thinnest }
    } else {
      ranges.extend(range.halves(press, amounts))
    }
  }

  none
}

pub fn Wanted.is_met(self, cloth: Lab, printed: Lab) -> Bool {
  difference(cloth, printed) <= @error
    and hue_off(cloth, printed) <= @degrees
    and (keeps_color(cloth, printed) or not @keeps_color)
}

// A print that's a pure gray has no hue, and so not that of a red.
fn hue_off(cloth: Lab, printed: Lab) -> F64 {
  if printed.a == 0.0 and printed.b == 0.0 { 90.0 } else { degrees_between(cloth, printed) }
}

// An amount that covers no more than a smaller one is left out, as it is if it's too small a dot.
fn usable_amounts(press: Press, ink: Ink) -> List<Percent> {
  var amounts: List<Percent> = [0]
  for amount in press.smallest_dot..=100 {
    if press.coverage(ink, amount) > press.coverage(ink, amount - 1) { amounts.push(amount) }
  }

  amounts
}

fn recipe_at(amounts: [List<Percent>], at: [Int; 4]) -> Recipe {
  recipe(amounts[0][at[0]], amounts[1][at[1]], amounts[2][at[2]], amounts[3][at[3]])
}

fn Range.whole(press: Press, cloth: Lab, amounts: [List<Percent>]) -> Range {
  hue = cloth.b.atan2(cloth.a)
  var last = [0; 4], corners = [cloth; 16]
  for ink in 0..4 { last[ink] = amounts[ink].size - 1 }
  for corner in 0..16 {
    var at = [0; 4]
    for ink in 0..4 { at[ink] = last[ink] * ((corner >> ink) & 1) }
    x = press.predict(recipe_at(amounts, at))
    corners[corner] = lab(x.l, x.a * hue.cos() + x.b * hue.sin(), x.b * hue.cos() - x.a * hue.sin())
  }

  Range { first: [0; 4], last, corners }
}

// Cuts the ink that has the most amounts. A color moves in a straight line with one ink's coverage.
fn Range.halves(self, press: Press, amounts: [List<Percent>]) -> [Range; 2] {
  ink = [0, 1, 2, 3].find_max_by(at => @last[at] - @first[at]) else panic("there are four inks")
  middle = (@first[ink] + @last[ink]) / 2
  (from, to) = (cover(press, amounts, ink, @first[ink]), cover(press, amounts, ink, @last[ink]))
  (below, above) = (cover(press, amounts, ink, middle), cover(press, amounts, ink, middle + 1))
  var lower = self, upper = self
  (lower.last[ink], upper.first[ink]) = (middle, middle + 1)
  for low in 0..16 {
    high = low | (1 << ink)
    if high == low { continue }
    lower.corners[high] = between(@corners[low], @corners[high], (below - from) / (to - from))
    upper.corners[low] = between(@corners[low], @corners[high], (above - from) / (to - from))
  }

  [lower, upper]
}

fn cover(press: Press, amounts: [List<Percent>], ink: Int, at: Int) -> F64 {
  press.coverage(Ink.all[ink], amounts[ink][at])
}

fn between(x: Lab, y: Lab, t: F64) -> Lab {
  lab(x.l + t * (y.l - x.l), x.a + t * (y.a - x.a), x.b + t * (y.b - x.b))
}

fn Range.may_hold(self, cloth: Lab, wanted: Wanted) -> Bool {
  // The box is a hair wider than its corners, for what rounding has done to them.
  var low = @corners[0], high = @corners[0]
  for x in @corners {
    low = lab(min(low.l, x.l - 1e-9), min(low.a, x.a - 1e-9), min(low.b, x.b - 1e-9))
    high = lab(max(high.l, x.l + 1e-9), max(high.a, x.a + 1e-9), max(high.b, x.b + 1e-9))
  }

  (chroma, across) = (cloth.chroma(), gap(0.0, low.b, high.b))
  dullest = lab(0.0, gap(0.0, low.a, high.a), across).chroma()
  strongest = lab(0.0, max(-low.a, high.a), max(-low.b, high.b)).chroma()
  degrees = if wanted.keeps_color { min(wanted.degrees, 25.0) } else { wanted.degrees }
  if wanted.keeps_color and 3.0 * strongest < chroma { return false }
  if degrees < 90.0 and across > high.a * degrees.to_radians().tan() { return false }

  // These are the least that each of CIE94's three squares can be.
  by_lightness = gap(cloth.l, low.l, high.l).powi(2)
  by_chroma = (gap(chroma, dullest, strongest) / (1.0 + 0.045 * chroma)).powi(2)
  by_hue =
    2.0 * chroma * (lab(0.0, high.a, across).chroma() - high.a) / (1.0 + 0.015 * chroma).powi(2)
  (by_lightness + by_chroma + by_hue).sqrt() <= wanted.error + 1e-6
}

// How far a number is from a range.
fn gap(x: F64, low: F64, high: F64) -> F64 { max(max(low - x, x - high), 0.0) }
