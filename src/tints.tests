import random

import ./curve as curves
import ./samples { lab, swatches_for }

fn black(amount: Percent, color: Lab) -> Tint { Tint { ink: :black, amount, color } }

fn black_curve(tints: [Tint]) -> Curve {
  curve_for(:black, swatches_for(:coated).paper, swatches_for(:coated).k, tints)
}

// The color of a black that covers this much of the coated paper.
fn gray(coverage: F64) -> Lab { lab(95.0 - 79.0 * coverage, 0.0, -2.0 + 2.0 * coverage) }

fn covers(curve: Curve, amount: Percent, coverage: F64) -> Bool {
  curve.coverage(amount).is_near(coverage, 0.00005)
}

test "an ink with no tints of its own covers its amount over 100" {
  curve = black_curve([Tint { ink: :cyan, amount: 50, color: lab(72.1, -19.6, -29.1) }])
  amount = each(0..=100)
  expect curve.coverage(amount) == F64(amount) / 100.0
  expect curve.thinnest[amount] == amount and curve.most_gain == 0
}

test "coverage runs in a straight line between known amounts" {
  curve = black_curve([black(50, lab(62.0, 0.0, -1.0))])
  expect covers(curve, 25, 0.2089) and covers(curve, 50, 0.4178) and covers(curve, 75, 0.7089)
  expect curve.coverage(0) == 0.0 and curve.coverage(100) == 1.0
}

test "small dots can vanish, and shadows can fill in" {
  curve = black_curve([
    black(95, lab(15.8, 0.0, 0.0)),
    black(3, lab(95.2, 0.0, -2.0)),
    black(50, lab(50.0, 0.0, -1.0)),
  ])
  expect covers(curve, 50, 0.5696) and curve.most_gain == 7
  for amount in 0..=100 {
    expect (curve.coverage(amount) == 0.0) == (amount <= 3)
    expect (curve.coverage(amount) == 1.0) == (amount >= 95)
    expect curve.thinnest[amount] == if amount <= 3 { 0 } else { min(amount, 95) }
  }
}

test "a tint that falls a little short takes the coverage of a smaller one" {
  forty = black(40, lab(60.0, 0.0, -1.0))
  curve = black_curve([forty, black(45, lab(61.0, 0.0, -1.0))])
  for amount in 40..=45 {
    expect covers(curve, amount, 0.4431) and curve.thinnest[amount] == 40
  }

  expect black_curve([forty, black(45, lab(62.0, 0.0, -1.0))]) fails BadTint {
    ink: :black,
    amount: 45,
    reason: :falls_short,
  }
}

test "a shortfall is from the highest smaller tint, and not from the last" {
  expect black_curve([
    black(40, gray(0.5)),
    black(41, gray(0.485)),
    black(42, gray(0.47)),
  ]) fails BadTint { ink: :black, amount: 42, reason: :falls_short }
}

test "a tint may fall short by exactly 0.02, and no more" {
  high = F64(each(3..=100)) / 100.0
  expect black_curve([black(40, gray(high)), black(45, gray(high - 0.02))]) succeeds
  expect black_curve([black(40, gray(high)), black(45, gray(high - 0.020001))]) fails BadTint {
    reason: :falls_short,
    ..,
  }
}

test "a solid may be exactly 1 from the paper, and nearer if its ink has no tints" {
  paper = lab(95.0, 0.0, -2.0)
  expect curve_for(:black, paper, lab(95.0, 0.0, -1.0), [black(50, paper)]) succeeds
  expect curve_for(:black, paper, lab(95.0, 0.0, -1.001), [black(50, paper)]) fails BadTint {
    reason: :faint_solid,
    ..,
  }

  expect curve_for(:black, paper, paper, []) succeeds
}

test "a tint may be 8 from its predicted color, with the tint as the standard" {
  expect black_curve([black(5, lab(103.0, 0.0, -2.0))]) succeeds
  expect black_curve([black(5, lab(103.001, 0.0, -2.0))]) fails BadTint { reason: :unlike_ink, .. }

  // These are 7.9 and 8.1 from the solid, which is over 12 from each of them.
  expect black_curve([black(95, lab(16.0, 12.3, 0.0))]) succeeds
  expect black_curve([black(95, lab(16.0, 12.7, 0.0))]) fails BadTint { reason: :unlike_ink, .. }
}

test "a tint that's raised is compared with the color of its raised coverage" {
  reddish = black(99, lab(17.0, 12.45, -0.03))
  expect black_curve([reddish]) succeeds
  expect black_curve([black(98, gray(1.0)), reddish]) fails BadTint { reason: :unlike_ink, .. }
}

test "of an ink's bad tints, the smallest is reported, for its first reason" {
  (nan, red, fine) = (lab(F64.nan(), 0.0, 0.0), lab(90.0, 60.0, 0.0), black(30, gray(0.3)))
  (tints, amount, reason) = each(
    ([black(100, nan), black(0, nan), fine], 0, TintFault.bad_amount),
    ([black(50, nan), fine, black(50, gray(0.5))], 50, TintFault.bad_amount),
    ([black(100, nan), black(50, nan), fine], 50, TintFault.unmeasurable),
    ([black(60, nan), black(50, red), fine], 50, TintFault.falls_short),
    ([fine, fine, black(20, red)], 20, TintFault.unlike_ink),
  )
  expect black_curve(tints) fails BadTint { ink: :black, amount, reason }
  expect curve_for(:black, red, red, [black(50, nan)]) fails BadTint { reason: :unmeasurable, .. }
}

expect "{BadTint { ink: :black, amount: 45, reason: :falls_short }}"
  == "the tint black 45 covers clearly less than a smaller tint"

test "a curve is halved at the middle of its coverage, by the thinnest amounts" {
  expect curves.straight.around_middle(0, 100) == (50, 50)
  expect curves.straight.around_middle(0, 25) == (12, 13)

  leap = black_curve([black(10, gray(0.1)), black(20, gray(0.1)), black(21, gray(0.9))])
  expect leap.around_middle(0, 100) == (10, 21) and leap.around_middle(10, 10) == (10, 10)
}

// How far a color is along the line from the coated paper to its black, in the owner's words.
fn measured_coverage(x: Lab) -> F64 {
  (((x.l - 95.0) * -79.0 + (x.b + 2.0) * 2.0) / (79.0 * 79.0 + 2.0 * 2.0)).clamp(0.0, 1.0)
}

// The most that any tint up to this amount covers.
fn highest_to(amount: Int, tints: [Tint]) -> F64 {
  if amount == 100 { return 1.0 }
  tints.filter(tint => tint.amount <= amount).map(tint => measured_coverage(tint.color)).max()
    else 0.0
}

fn slow_fault(tint: Tint, tints: [Tint]) -> TintFault? {
  amount = tint.amount
  if amount is 0 | 100 or tints.count(other => other.amount == amount) > 1 { return :bad_amount }
  if not tint.color.is_measurable() { return :unmeasurable }
  if measured_coverage(tint.color) < highest_to(amount - 1, tints) - 0.02 { return :falls_short }
  if difference(tint.color, gray(highest_to(amount, tints))) > 8.0 { :unlike_ink } else { none }
}

fn slow_coverage(amount: Int, tints: [Tint]) -> F64 {
  known = tints.map(tint => Int(tint.amount)) + [0, 100]
  from = known.filter(other => other <= amount).max() else panic("0 is known")
  to = known.filter(other => other >= amount).min() else panic("100 is known")
  (low, high) = (highest_to(from, tints), highest_to(to, tints))
  if from == to { low } else { low + (high - low) * F64(amount - from) / F64(to - from) }
}

test "noisy tints get the coverages or the refusal of a slow model" (seed: Int) {
  var rng = random.new(seed)
  tints = List.filled_by(rng.below(12), _ => {
    amount = rng.below(101)
    near = gray(F64(amount) / 100.0 + 0.12 * (rng.float() - 0.5))
    black(amount, lab(if rng.below(60) == 0 { -1.0 } else { near.l }, 13.0 * rng.float(), near.b))
  })

  for tint in tints.sorted_by(tint => tint.amount) {
    if slow_fault(tint, tints) is some(reason) {
      expect black_curve(tints) fails BadTint { ink: :black, amount: tint.amount, reason }
      return
    }
  }

  curve = black_curve(tints)
  for amount in 0..=100 {
    expect curve.coverage(amount).is_near(slow_coverage(amount, tints), 1e-12)
  }
}
