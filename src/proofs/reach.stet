// The margins cover all that rounding to F32 can do.

part of reach

pub spec fn Reach.is_sound(self) -> Bool {
  opaque

  100.0 <= @size <= 1001.0 and identical(self, Reach.new(@within, @size))
}

pub spec fn Reach.covers(self, x: Shade) -> Bool {
  opaque

  fits(x, @size)
}

pub spec fn fits(x: Shade, size: F64) -> Bool {
  100.0 <= size <= 1001.0
    and x.is_sound(size)
    and identical(x.chroma, (x.a * x.a + x.b * x.b).sqrt())
}

pub spec fn Rough.of(x: Shade) -> Rough { Rough.new(F32(x.l), F32(x.a), F32(x.b)) }

// Wherever an axis is cut, `other` is less than its radius from the side that `own` is on.
pub spec fn stays_with(own: F32, other: F32, radius: F32) -> Bool {
  every cut: F32 {
    if -2000.0 <= cut <= 2000.0 {
      if own - cut < 0.0 { other - cut < radius } else { -(other - cut) < radius }
    }
  }
}

// No cut parts two alike colors.
pub proof fn alike_stay_together(reach: Reach, x: Shade, y: Shade) {
  require reach.is_sound(), reach.covers(x), reach.covers(y), x.difference(y) <= reach.within
  claim stays_with(F32(x.l), F32(y.l), reach.outer)
  claim stays_with(F32(x.a), F32(y.a), reach.sideways(F32(y.a), F32(y.b)))
  claim stays_with(F32(x.b), F32(y.b), reach.sideways(F32(y.a), F32(y.b)))

  (limit, size, scale) =
    (min(reach.within, everywhere), reach.size, chroma_scale(mean_chroma(x, y)))
  offsets_are_bounded(x, y, size)
  lightness_stays(x.l, y.l, x.difference(y), limit, size)
  rough_scale_is_enough(y, size)
  mean_is_near(x.chroma, y.chroma)
  rough = rough_scale(F32(y.a), F32(y.b))
  stretch_is_bounded(x.chroma, y.chroma, mean_chroma(x, y), x.difference(y), limit, size, rough)
  sideways_stays(x.a, y.a, x.difference(y), scale, limit, size, rough)
  sideways_stays(x.b, y.b, x.difference(y), scale, limit, size, rough)
}

pub proof fn stays_with_itself(reach: Reach, x: Shade) {
  require reach.is_sound(), reach.covers(x)

  spec radius = reach.sideways(F32(x.a), F32(x.b))
  claim -1002.0 <= F32(x.l) <= 1002.0, stays_with(F32(x.l), F32(x.l), reach.outer)
  claim stays_with(F32(x.a), F32(x.a), radius), stays_with(F32(x.b), F32(x.b), radius)

  (limit, size, rough) =
    (min(reach.within, everywhere), reach.size, rough_scale(F32(x.a), F32(x.b)))
  prove 0.0 <= limit <= everywhere
  rough_scale_is_enough(x, size)
  rounds_by_little(x.l, size)
  lightness_stays(x.l, x.l, 0.0, limit, size)
  stretch_is_bounded(x.chroma, x.chroma, 0.0, 0.0, limit, size, rough)
  sideways_stays(x.a, x.a, 0.0, chroma_scale(0.0), limit, size, rough)
  sideways_stays(x.b, x.b, 0.0, chroma_scale(0.0), limit, size, rough)
}

// No alike pair is ruled out, and no other is taken as certain.
pub proof fn verdict_is_safe(reach: Reach, x: Shade, y: Shade) {
  require reach.is_sound(), reach.covers(x), reach.covers(y)

  spec verdict = reach.compare(Rough.of(x), Rough.of(y))
  claim if x.difference(y) <= reach.within { verdict.slack > 0.0 }
  claim if verdict.slack > verdict.doubt { x.difference(y) <= reach.within }

  (limit, size, mean) = (min(reach.within, everywhere), reach.size, mean_chroma(x, y))
  (p, q, weights) = (Rough.of(x), Rough.of(y), Weights.at(mean))
  (by_chroma, by_hue) = (scale_squared(0.045, p.root, q.root), scale_squared(0.015, p.root, q.root))
  offsets: [F32; 4] = [p.l - q.l, p.a - q.a, p.b - q.b, p.chroma - q.chroma]
  offsets_are_bounded(x, y, size)
  color.weights_are_ordered(mean)
  offsets_are_close(x, y, size)
  scales_are_close(x, y, size)
  limits_are_close(limit, size)
  squares_are_close(x, y, size, offsets)
  slack_is_close(reach.outer * reach.outer, offsets, by_chroma, by_hue, weights)
  doubt_is_close(reach.band, by_chroma, by_hue, weights, verdict.slack)
  margins_suffice(
    limit,
    size,
    x.difference(y),
    unscaled(verdict.slack, weights),
    signed_sum(offsets, weights),
    whole_sum(offsets, weights),
  )
}

spec fn mean_chroma(x: Shade, y: Shade) -> F64 { (x.chroma * y.chroma).sqrt() }

proof fn mean_is_near(x: F64, y: F64) {
  require 0.0 <= x <= 1001.0, 0.0 <= y <= 1001.0
  claim 0.0 <= (x * y).sqrt() <= 1002.0, (x * y).sqrt() <= (x + y) / 2.0 + 1e-6
}

proof fn offsets_are_bounded(x: Shade, y: Shade, size: F64) {
  require fits(x, size), fits(y, size)

  spec most = x.difference(y) + 2e-7
  spec scale = chroma_scale(mean_chroma(x, y))
  claim x.is_sound(1001.0), y.is_sound(1001.0)
  claim 0.0 <= mean_chroma(x, y) <= 1002.0, 0.0 <= x.difference(y) <= 3900.0
  claim (x.l - y.l).abs() <= most, (x.chroma - y.chroma).abs() <= most * scale
  claim (x.a - y.a).abs() <= most * scale, (x.b - y.b).abs() <= most * scale

  mean = mean_chroma(x, y)
  color.cie94_squared(x, y, mean)
  color.cie94_bounds_chroma(x, y, mean, x.difference(y))
  color.weights_are_ordered(mean)
  plane_is_less(x, y, Weights.at(mean))
  offset_is_less(x.a - y.a, chroma_scale(mean), Weights.at(mean).sum(x, y), x.difference(y))
  offset_is_less(x.b - y.b, chroma_scale(mean), Weights.at(mean).sum(x, y), x.difference(y))
}

proof fn fits_the_largest(x: Shade, size: F64) {
  require fits(x, size)
  claim x.is_sound(1001.0)
}

proof fn plane_is_less(x: Shade, y: Shade, weights: Weights) {
  require x.is_sound(1001.0), y.is_sound(1001.0), weights.are_ordered()

  spec most = weights.sum(x, y) * (1.0 + 4e-11) + 1e-20
  claim 0.0 <= weights.sum(x, y) <= 1e8
  claim squared(x.a - y.a) * weights.chroma <= most, squared(x.b - y.b) * weights.chroma <= most

  squares_are_less(
    squared(x.l - y.l),
    squared(x.a - y.a),
    squared(x.b - y.b),
    squared(x.chroma - y.chroma),
    weights,
  )
}

proof fn squares_are_less(l: F64, a: F64, b: F64, chroma: F64, weights: Weights) {
  require 0.0 <= l <= 5e6,
    0.0 <= a <= 5e6,
    0.0 <= b <= 5e6,
    0.0 <= chroma <= 5e6,
    weights.are_ordered()

  spec hue = max(a + b - chroma, 0.0)
  spec sum = l + chroma * weights.chroma + hue * weights.hue
  claim 0.0 <= sum <= 1e8
  claim a * weights.chroma <= sum * (1.0 + 4e-11) + 1e-20,
    b * weights.chroma <= sum * (1.0 + 4e-11) + 1e-20

  square_is_less(l, a, chroma, hue, weights)
}

proof fn square_is_less(l: F64, a: F64, chroma: F64, hue: F64, weights: Weights) {
  require 0.0 <= l <= 5e6,
    0.0 <= a <= 5e6,
    0.0 <= hue <= 2e7,
    0.0 <= chroma <= 5e6,
    weights.are_ordered()
  require a <= (chroma + hue) * (1.0 + 1e-12) + 1e-30

  spec sum = l + chroma * weights.chroma + hue * weights.hue
  claim 0.0 <= sum <= 1e8, a * weights.chroma <= sum * (1.0 + 4e-11) + 1e-20
}

proof fn offset_is_less(offset: F64, scale: F64, sum: F64, root: F64) {
  require offset.abs() <= 2003.0, 0.9999 <= scale <= 47.0, 0.0 <= sum <= 1e8, 0.0 <= root <= 3900.0
  require squared(offset) * (1.0 / squared(scale)) <= sum * (1.0 + 4e-11) + 1e-20
  require near(squared(root), sum, 1e-14 * squared(root) + 1e-20)
  claim offset.abs() <= (root + 2e-7) * scale

  color.root_is_less(offset / scale, root + 1e-7)
}

// What rounding to F32 leaves of the gap between two numbers.
proof fn gap_stays(own: F64, other: F64, gap: F64, size: F64, radius: F32) {
  require 100.0 <= size <= 1001.0,
    own.abs() <= size + 0.01,
    other.abs() <= size + 0.01,
    0.0 <= gap <= 1e6,
    0.0 <= radius <= 1e6
  require (own - other).abs() <= gap, gap + 1e-6 * size <= 0.99999 * F64(radius)
  claim stays_with(F32(own), F32(other), radius)
}

proof fn rounds_by_little(x: F64, size: F64) {
  require 100.0 <= size <= 1001.0, x.abs() <= size + 0.01
  claim F32(x).abs() <= 1002.0, near(F64(F32(x)), x, 6.1e-8 * size)
}

proof fn lightness_stays(own: F64, other: F64, error: F64, limit: F64, size: F64) {
  require 100.0 <= size <= 1001.0,
    own.abs() <= size,
    other.abs() <= size,
    0.0 <= error <= limit <= everywhere
  require (own - other).abs() <= error + 2e-7
  claim stays_with(F32(own), F32(other), F32(limit + margin_for(limit, size)))
}

proof fn rough_scale_is_enough(x: Shade, size: F64) {
  require fits(x, size)

  spec rough = rough_scale(F32(x.a), F32(x.b))
  claim 0.999 <= rough <= 70.0, chroma_scale(x.chroma) <= 1.00001 * F64(rough)

  (a, b) = (F32(x.a).abs(), F32(x.b).abs())
  prove 0.0 <= a <= 1002.0, 0.0 <= b <= 1002.0
  prove x.a * x.a + x.b * x.b
    <= 1.000001 * (squared(F64(F32(x.a))) + squared(F64(F32(x.b)))) + 1e-20
  prove x.a * x.a + x.b * x.b <= 1.000002 * (squared(F64(a)) + squared(F64(b))) + 1e-19
  if a > b {
    octagon_is_outside(a, b, x.chroma)
  } else {
    octagon_is_outside(b, if a < b { a } else { b }, x.chroma)
  }
}

proof fn octagon_is_outside(larger: F32, smaller: F32, chroma: F64) {
  require 0.0 <= smaller <= larger <= 1002.0, 0.0 <= chroma <= 1001.0
  require squared(chroma) <= 1.000003 * (squared(F64(larger)) + squared(F64(smaller))) + 2e-9
  claim 0.999 <= octagon(larger, smaller) <= 70.0,
    chroma_scale(chroma) <= 1.00001 * F64(octagon(larger, smaller))

  side = F64(larger) + 0.4145 * F64(smaller)
  color.root_is_less(chroma, 1.000002 * side + 5e-5)
}

proof fn stretch_is_bounded(
  own: F64,
  other: F64,
  mean: F64,
  error: F64,
  limit: F64,
  size: F64,
  rough: F32,
) {
  require 0.0 <= own <= 1001.0,
    0.0 <= other <= 1001.0,
    0.0 <= mean <= 1002.0,
    mean <= (own + other) / 2.0 + 1e-6
  require 100.0 <= size <= 1001.0, 0.0 <= error <= limit <= everywhere
  require (own - other).abs() <= (error + 2e-7) * chroma_scale(mean)
  require 0.999 <= rough <= 70.0, chroma_scale(other) <= 1.00001 * F64(rough)
  claim 0.9999 <= chroma_scale(mean) <= 47.0
  claim chroma_scale(mean) * (1.0 - 0.0225 * (limit + margin_for(limit, size)))
    <= 1.00002 * F64(rough)
}

proof fn sideways_stays(
  own: F64,
  other: F64,
  error: F64,
  scale: F64,
  limit: F64,
  size: F64,
  rough: F32,
) {
  spec outer = limit + margin_for(limit, size)

  require 100.0 <= size <= 1001.0,
    own.abs() <= size + 0.01,
    other.abs() <= size + 0.01,
    0.0 <= error <= limit <= everywhere
  require 0.9999 <= scale <= 47.0,
    0.999 <= rough <= 70.0,
    (own - other).abs() <= (error + 2e-7) * scale
  require scale * (1.0 - 0.0225 * outer) <= 1.00002 * F64(rough)

  claim stays_with(F32(own), F32(other), F32(spread_for(outer)) * rough)

  if outer < 40.0 {
    gap_stays(own, other, (error + 2e-7) * scale, size, F32(spread_for(outer)) * rough)
  }
}

spec fn are_close(offsets: [F32; 4], x: Shade, y: Shade, size: F64) -> Bool {
  are_small(offsets)
    and near(F64(offsets[0]), x.l - y.l, 2.5e-7 * size)
    and near(F64(offsets[1]), x.a - y.a, 2.5e-7 * size)
    and near(F64(offsets[2]), x.b - y.b, 2.5e-7 * size)
    and near(F64(offsets[3]), x.chroma - y.chroma, 5e-7 * size)
}

spec fn are_small(x: [F32; 4]) -> Bool {
  x[0].abs() <= 2010.0 and x[1].abs() <= 2010.0 and x[2].abs() <= 2010.0 and x[3].abs() <= 2010.0
}

proof fn chroma_is_close(x: Shade, size: F64) {
  require fits(x, size)
  claim 0.0 <= Rough.of(x).chroma <= 1002.0,
    near(F64(Rough.of(x).chroma), x.chroma, 2e-7 * x.chroma + 1e-18)

  root_is_close(x.a, x.b)
}

proof fn root_is_close(a: F64, b: F64) {
  require a.abs() <= 1002.0, b.abs() <= 1002.0

  spec rough = F32(a).mul_add(F32(a), F32(b) * F32(b)).sqrt()
  spec chroma = (a * a + b * b).sqrt()
  claim 0.0 <= rough <= 2000.0, near(F64(rough), chroma, 2e-7 * chroma + 1e-18)
}

proof fn offsets_are_close(x: Shade, y: Shade, size: F64) {
  require fits(x, size), fits(y, size)

  spec p = Rough.of(x)
  spec q = Rough.of(y)
  claim are_close([p.l - q.l, p.a - q.a, p.b - q.b, p.chroma - q.chroma], x, y, size)

  offset_is_close(x.l, y.l, size)
  offset_is_close(x.a, y.a, size)
  offset_is_close(x.b, y.b, size)
  chroma_is_close(x, size)
  chroma_is_close(y, size)
  chromas_are_close(x.chroma, y.chroma, p.chroma, q.chroma, size)
}

proof fn offset_is_close(x: F64, y: F64, size: F64) {
  require 100.0 <= size <= 1001.0, x.abs() <= size + 0.01, y.abs() <= size + 0.01
  claim (F32(x) - F32(y)).abs() <= 2010.0, near(F64(F32(x) - F32(y)), x - y, 2.5e-7 * size)
}

proof fn chromas_are_close(x: F64, y: F64, p: F32, q: F32, size: F64) {
  require 100.0 <= size <= 1001.0,
    0.0 <= x <= size,
    0.0 <= y <= size,
    0.0 <= p <= 1002.0,
    0.0 <= q <= 1002.0
  require near(F64(p), x, 2e-7 * x + 1e-18), near(F64(q), y, 2e-7 * y + 1e-18)
  claim (p - q).abs() <= 2010.0, near(F64(p - q), x - y, 5e-7 * size)

  prove near(F64(p - q), F64(p) - F64(q), 8e-8 * size) by { cases p >= q }
}

spec fn undoes(square: F32, weight: F64) -> Bool {
  0.99 <= square <= 2300.0 and near(F64(square) * weight, 1.0, 2e-6)
}

proof fn scales_are_close(x: Shade, y: Shade, size: F64) {
  require fits(x, size), fits(y, size)

  spec p = Rough.of(x)
  spec q = Rough.of(y)
  claim undoes(scale_squared(0.045, p.root, q.root), Weights.at(mean_chroma(x, y)).chroma)
  claim undoes(scale_squared(0.015, p.root, q.root), Weights.at(mean_chroma(x, y)).hue)

  chroma_is_close(x, size)
  chroma_is_close(y, size)
  fourth_root_is_close(x.chroma, p.chroma)
  fourth_root_is_close(y.chroma, q.chroma)
  roots_multiply(x.chroma, y.chroma)
  product_is_close(x.chroma.sqrt(), y.chroma.sqrt(), p.root, q.root, mean_chroma(x, y))
  both_scales_are_close(p.root, q.root, mean_chroma(x, y))
}

proof fn fourth_root_is_close(x: F64, rough: F32) {
  require 0.0 <= x <= 1001.0, 0.0 <= rough <= 1002.0, near(F64(rough), x, 2e-7 * x + 1e-18)
  claim 0.0 <= x.sqrt() <= 32.0,
    0.0 <= rough.sqrt() <= 32.0,
    near(F64(rough.sqrt()), x.sqrt(), 2e-7 * x.sqrt() + 2e-9)
}

proof fn roots_multiply(x: F64, y: F64) {
  require 0.0 <= x <= 1001.0, 0.0 <= y <= 1001.0
  claim 0.0 <= (x * y).sqrt() <= 1002.0, near((x * y).sqrt(), x.sqrt() * y.sqrt(), 2e-8)
}

proof fn product_is_close(x: F64, y: F64, p: F32, q: F32, mean: F64) {
  require 0.0 <= x <= 32.0,
    0.0 <= y <= 32.0,
    0.0 <= p <= 32.0,
    0.0 <= q <= 32.0,
    0.0 <= mean <= 1002.0
  require near(F64(p), x, 2e-7 * x + 2e-9),
    near(F64(q), y, 2e-7 * y + 2e-9),
    near(mean, x * y, 2e-8)
  claim near(F64(p) * F64(q), mean, 4.1e-7 * mean + 1e-6)
}

proof fn both_scales_are_close(p: F32, q: F32, mean: F64) {
  require 0.0 <= p <= 32.0,
    0.0 <= q <= 32.0,
    0.0 <= mean <= 1002.0,
    near(F64(p) * F64(q), mean, 4.1e-7 * mean + 1e-6)
  claim undoes(scale_squared(0.045, p, q), Weights.at(mean).chroma),
    undoes(scale_squared(0.015, p, q), Weights.at(mean).hue)
}

// CIE94's square for these offsets in L, a, b and chroma.
spec fn signed_sum(x: [F32; 4], weights: Weights) -> F64 {
  term(x[0], 1.0)
    + term(x[1], weights.hue)
    + term(x[2], weights.hue)
    - term(x[3], weights.hue)
    + term(x[3], weights.chroma)
}

// The same with nothing subtracted, which is what the arithmetic's errors are in proportion to.
spec fn whole_sum(x: [F32; 4], weights: Weights) -> F64 {
  term(x[0], 1.0)
    + term(x[1], weights.hue)
    + term(x[2], weights.hue)
    + term(x[3], weights.hue)
    + term(x[3], weights.chroma)
}

spec fn term(offset: F32, weight: F64) -> F64 { squared(F64(offset)) * weight }

// The most that rounding the colors can move the square of a difference.
spec fn drift(error: F64, size: F64) -> F64 { 4.2e-6 * size * error + 1e-12 * size * size }

spec fn are_sums_close(signed: F64, whole: F64, error: F64, size: F64) -> Bool {
  signed.abs() <= 1e8
    and 0.0 <= whole <= 1e8
    and signed <= 1.000001 * squared(error) + drift(error, size) + 5e-8
    and signed >= 0.999999 * squared(error) - drift(error, size) - 1e-6
    and whole <= 30.0 * squared(error) + 3.0 * drift(error, size) + 1e-6
}

proof fn squares_are_close(x: Shade, y: Shade, size: F64, offsets: [F32; 4]) {
  require fits(x, size), fits(y, size), are_close(offsets, x, y, size)

  spec weights = Weights.at(mean_chroma(x, y))
  claim are_sums_close(
    signed_sum(offsets, weights),
    whole_sum(offsets, weights),
    x.difference(y),
    size,
  )

  (mean, error) = (mean_chroma(x, y), x.difference(y))
  (scale, l, a, b, chroma) =
    (chroma_scale(mean), x.l - y.l, x.a - y.a, x.b - y.b, x.chroma - y.chroma)
  offsets_are_bounded(x, y, size)
  color.weights_are_ordered(mean)
  color.cie94_squared(x, y, mean)
  weights_tame_scale(mean)
  sum_is_unclamped(x, y, weights, size)
  term_is_close(l, offsets[0], 1.0, 1.0, error, 2.5e-7 * size)
  term_is_close(a, offsets[1], weights.hue, scale, error, 2.5e-7 * size)
  term_is_close(b, offsets[2], weights.hue, scale, error, 2.5e-7 * size)
  term_is_close(chroma, offsets[3], weights.hue, scale, error, 5e-7 * size)
  term_is_close(chroma, offsets[3], weights.chroma, scale, error, 5e-7 * size)
  terms_add_up(
    [
      term(offsets[0], 1.0),
      term(offsets[1], weights.hue),
      term(offsets[2], weights.hue),
      term(offsets[3], weights.hue),
      term(offsets[3], weights.chroma),
    ],
    exact_terms(x, y, weights),
    weights.sum(x, y),
    error,
    size,
  )
}

spec fn exact_terms(x: Shade, y: Shade, weights: Weights) -> [F64; 5] {
  (l, a, b, chroma) =
    (squared(x.l - y.l), squared(x.a - y.a), squared(x.b - y.b), squared(x.chroma - y.chroma))
  [l * 1.0, a * weights.hue, b * weights.hue, chroma * weights.hue, chroma * weights.chroma]
}

spec fn make_up(terms: [F64; 5], sum: F64) -> Bool {
  0.0 <= sum <= 1e8
    and sum - 5e-7 <= terms[0] + terms[1] + terms[2] - terms[3] + terms[4] <= sum + 3e-8
}

// Rounding takes the squared difference of hue only just below zero, so clamping it changes little.
proof fn sum_is_unclamped(x: Shade, y: Shade, weights: Weights, size: F64) {
  require fits(x, size), fits(y, size), weights.are_ordered()
  claim make_up(exact_terms(x, y, weights), weights.sum(x, y))

  fits_the_largest(x, size)
  fits_the_largest(y, size)
  product_is_less(x.a, x.b, y.a, y.b)
  clamp_is_small(
    squared(x.l - y.l),
    squared(x.a - y.a),
    squared(x.b - y.b),
    squared(x.chroma - y.chroma),
    weights,
  )
}

proof fn product_is_less(a: F64, b: F64, c: F64, d: F64) {
  require a.abs() <= 1002.0, b.abs() <= 1002.0, c.abs() <= 1002.0, d.abs() <= 1002.0

  spec product = (a * a + b * b).sqrt() * (c * c + d * d).sqrt()
  claim a * c + b * d <= product + 1e-7

  product_of_roots(a * c + b * d, a * a + b * b, c * c + d * d)
}

proof fn product_of_roots(x: F64, p: F64, q: F64) {
  require x.abs() <= 3e6,
    0.0 <= p <= 2.1e6,
    0.0 <= q <= 2.1e6,
    x * x <= p * q * (1.0 + 1e-14) + 1e-20
  claim x <= p.sqrt() * q.sqrt() + 1e-7
}

proof fn clamp_is_small(l: F64, a: F64, b: F64, chroma: F64, weights: Weights) {
  require 0.0 <= l <= 4.1e6,
    0.0 <= a <= 4.1e6,
    0.0 <= b <= 4.1e6,
    0.0 <= chroma <= 4.1e6,
    weights.are_ordered(),
    a + b - chroma >= -3e-7
  claim make_up(
    [l * 1.0, a * weights.hue, b * weights.hue, chroma * weights.hue, chroma * weights.chroma],
    l + chroma * weights.chroma + max(a + b - chroma, 0.0) * weights.hue,
  )
}

spec fn tames(weight: F64, scale: F64) -> Bool {
  0.0 <= weight <= 1.00001
    and 0.9999 <= scale <= 47.0
    and weight * scale <= 1.14
    and weight * scale * scale <= 9.0
}

proof fn weights_tame_scale(chroma: F64) {
  require 0.0 <= chroma <= 1002.0
  claim tames(Weights.at(chroma).chroma, chroma_scale(chroma)),
    tames(Weights.at(chroma).hue, chroma_scale(chroma))

  prove squared(0.015 * chroma - 0.32) >= 0.0
}

spec fn is_term_close(rough: F64, exact: F64, error: F64, gap: F64) -> Bool {
  0.0 <= rough <= 5e6
    and 0.0 <= exact <= 5e6
    and exact <= 9.1 * squared(error) + 1e-9
    and near(rough, exact, 2.3 * error * gap + 1.1 * gap * gap)
}

proof fn term_is_close(offset: F64, rough: F32, weight: F64, scale: F64, error: F64, gap: F64) {
  require rough.abs() <= 2010.0,
    offset.abs() <= 2003.0,
    0.0 <= error <= 3900.0,
    2e-5 <= gap <= 1e-3,
    tames(weight, scale)
  require offset.abs() <= (error + 2e-7) * scale, near(F64(rough), offset, gap)
  claim is_term_close(term(rough, weight), squared(offset) * weight, error, gap)

  offset_is_tamed(offset.abs(), weight, scale, error + 2e-7)
  prove 9.03 * squared(error + 2e-7) <= 9.1 * squared(error) + 1e-9
  square_moves(offset, F64(rough), weight, error, gap)
}

proof fn offset_is_tamed(offset: F64, weight: F64, scale: F64, most: F64) {
  require 1e-7 <= most <= 3901.0, tames(weight, scale), 0.0 <= offset <= most * scale
  claim offset * weight <= 1.141 * most, offset * offset * weight <= 9.01 * most * most

  prove offset * offset * weight <= 1.0002 * (most * most) * (weight * scale * scale) + 1e-30
}

proof fn square_moves(x: F64, rough: F64, weight: F64, error: F64, gap: F64) {
  require rough.abs() <= 2010.0,
    x.abs() <= 2003.0,
    0.0 <= error <= 3900.0,
    2e-5 <= gap <= 1e-3,
    0.0 <= weight <= 1.00001
  require x.abs() * weight <= 1.141 * (error + 2e-7), near(rough, x, gap)
  claim near(rough * rough * weight, x * x * weight, 2.3 * error * gap + 1.1 * gap * gap)

  prove near(rough * rough, x * x, 2.001 * x.abs() * gap + 1.001 * gap * gap) by { cases x >= 0.0 }
  prove near(
    rough * rough * weight,
    x * x * weight,
    2.002 * (x.abs() * weight) * gap + 1.002 * gap * gap,
  )
}

proof fn terms_add_up(rough: [F64; 5], exact: [F64; 5], sum: F64, error: F64, size: F64) {
  require 100.0 <= size <= 1001.0,
    0.0 <= error <= 3900.0,
    make_up(exact, sum),
    near(squared(error), sum, 1e-14 * squared(error) + 1e-20)
  require is_term_close(rough[0], exact[0], error, 2.5e-7 * size)
  require is_term_close(rough[1], exact[1], error, 2.5e-7 * size)
  require is_term_close(rough[2], exact[2], error, 2.5e-7 * size)
  require is_term_close(rough[3], exact[3], error, 5e-7 * size)
  require is_term_close(rough[4], exact[4], error, 5e-7 * size)
  claim are_sums_close(
    rough[0] + rough[1] + rough[2] - rough[3] + rough[4],
    rough[0] + rough[1] + rough[2] + rough[3] + rough[4],
    error,
    size,
  )
}

spec fn unscaled(x: F32, weights: Weights) -> F64 { F64(x) * weights.chroma * weights.hue }

proof fn slack_is_close(
  limit: F32,
  offsets: [F32; 4],
  by_chroma: F32,
  by_hue: F32,
  weights: Weights,
) {
  require 1e-7 <= limit <= 2e7,
    are_small(offsets),
    weights.are_ordered(),
    undoes(by_chroma, weights.chroma),
    undoes(by_hue, weights.hue)

  spec slack = slack_of(limit, offsets, by_chroma, by_hue)
  claim slack.abs() <= 1e15
  claim near(
    unscaled(slack, weights),
    F64(limit) - signed_sum(offsets, weights),
    5e-6 * (F64(limit) + whole_sum(offsets, weights)),
  )

  [l, a, b, chroma] = offsets
  (w, square) = (weights.hue, chroma * chroma)
  after_l = (-l).mul_add(l, limit).mul_add(by_hue, square)
  after_b = (-b).mul_add(b, after_l)
  after_a = (-a).mul_add(a, after_b)
  (t, u, v, x, y) =
    (term(l, 1.0), term(a, w), term(b, w), term(chroma, w), term(chroma, weights.chroma))
  first_terms(limit, l, chroma, by_hue, w)
  next_term(after_l, b, w, F64(limit) - t + x, F64(limit) + t + x, 2.3e-6)
  next_term(after_b, a, w, F64(limit) - t + x - v, F64(limit) + t + x + v, 2.3e-6 + 1e-7)
  last_term(
    after_a,
    chroma,
    by_chroma,
    by_hue,
    weights,
    F64(limit) - t + x - v - u,
    F64(limit) + t + x + v + u,
  )
  same_terms(unscaled(slack, weights), F64(limit), [t, u, v, x, y])
}

proof fn first_terms(limit: F32, l: F32, chroma: F32, by_hue: F32, weight: F64) {
  require 1e-7 <= limit <= 2e7,
    l.abs() <= 2010.0,
    chroma.abs() <= 2010.0,
    3e-4 <= weight <= 1.00001,
    undoes(by_hue, weight)

  spec sum = (-l).mul_add(l, limit).mul_add(by_hue, chroma * chroma)
  spec whole = F64(limit) + term(l, 1.0) + term(chroma, weight)
  claim 0.0 <= term(l, 1.0) <= 5e6, 0.0 <= term(chroma, weight) <= 5e6, whole <= 4e7
  claim is_partial(sum, weight, F64(limit) - term(l, 1.0) + term(chroma, weight), whole, 2.3e-6)
}

// A sum that stands for `signed` once it's weighted, with an error in proportion to its terms.
spec fn is_partial(sum: F32, weight: F64, signed: F64, whole: F64, share: F64) -> Bool {
  sum.abs() <= 1e15
    and 9e-8 <= whole <= 1e8
    and signed.abs() <= (1.0 + 100.0 * share) * whole
    and near(F64(sum) * weight, signed, share * whole)
}

proof fn next_term(sum: F32, x: F32, weight: F64, signed: F64, whole: F64, share: F64) {
  require x.abs() <= 2010.0,
    3e-4 <= weight <= 1.00001,
    0.0 <= share <= 1e-5,
    whole <= 9e7,
    is_partial(sum, weight, signed, whole, share)
  claim 0.0 <= term(x, weight) <= 5e6
  claim is_partial(
    (-x).mul_add(x, sum),
    weight,
    signed - term(x, weight),
    whole + term(x, weight),
    share + 1e-7,
  )

  prove 0.0 <= term(x, weight) <= 5e6
  prove F64(sum).abs() * weight <= 1.01 * whole
  prove sum.abs() <= 1e12
  prove near(
    F64((-x).mul_add(x, sum)) * weight,
    F64(sum) * weight - term(x, weight),
    6.1e-8 * (F64(sum).abs() * weight + term(x, weight)) + 1e-30,
  )
}

// Multiplying by a scale's square and adding a term, where `undo` is the weight that undoes it.
proof fn scaled_sum(
  sum: F32,
  square: F32,
  more: F32,
  weight: F64,
  undo: F64,
  signed: F64,
  whole: F64,
  added: F64,
  share: F64,
) {
  require 3e-4 <= weight <= 1.00001,
    3e-4 <= undo <= 1.00001,
    undoes(square, undo),
    0.0 <= share <= 1e-5,
    whole <= 9e7
  require is_partial(sum, weight, signed, whole, share)
  require more.abs() <= 1e11,
    added.abs() <= 5e6,
    near(F64(more) * (undo * weight), added, 2.2e-6 * added.abs() + 1e-29)
  claim sum.mul_add(square, more).abs() <= 1e15
  claim near(
    F64(sum.mul_add(square, more)) * undo * weight,
    signed + added,
    (share + 2.1e-6) * whole + 2.28e-6 * added.abs(),
  )

  (own, ratio, extra) = (F64(sum) * weight, F64(square) * undo, F64(more) * (undo * weight))
  fused_rounds(sum, square, more, weight, undo)
  errors_add_up(
    F64(sum.mul_add(square, more)) * undo * weight,
    own,
    ratio,
    extra,
    signed,
    whole,
    added,
    share,
  )
}

proof fn fused_rounds(sum: F32, square: F32, more: F32, weight: F64, undo: F64) {
  require 3e-4 <= weight <= 1.00001,
    3e-4 <= undo <= 1.00001,
    0.99 <= square <= 2300.0,
    sum.abs() <= 4e11,
    more.abs() <= 1e11

  spec product = F64(sum) * weight * (F64(square) * undo)
  spec extra = F64(more) * (undo * weight)
  claim sum.mul_add(square, more).abs() <= 1e15
  claim near(
    F64(sum.mul_add(square, more)) * undo * weight,
    product + extra,
    6.1e-8 * (product.abs() + extra.abs()) + 1e-30,
  ) by {
    cases sum >= 0.0, more >= 0.0
  }
}

proof fn errors_add_up(
  total: F64,
  own: F64,
  ratio: F64,
  extra: F64,
  signed: F64,
  whole: F64,
  added: F64,
  share: F64,
) {
  require 9e-8 <= whole <= 1e8,
    signed.abs() <= (1.0 + 100.0 * share) * whole,
    own.abs() <= 1.01 * whole,
    0.0 <= share <= 1e-5,
    added.abs() <= 5e6
  require near(own, signed, share * whole),
    near(ratio, 1.0, 2e-6),
    near(extra, added, 2.2e-6 * added.abs() + 1e-29)
  require near(total, own * ratio + extra, 6.1e-8 * ((own * ratio).abs() + extra.abs()) + 1e-30)
  claim near(total, signed + added, (share + 2.1e-6) * whole + 2.28e-6 * added.abs())

  prove near(own * ratio, own, 2.03e-6 * whole)
  prove (own * ratio).abs() <= 1.02 * whole, extra.abs() <= 1.01 * added.abs() + 2e-29
}

proof fn last_term(
  sum: F32,
  chroma: F32,
  by_chroma: F32,
  by_hue: F32,
  weights: Weights,
  signed: F64,
  whole: F64,
) {
  require chroma.abs() <= 2010.0,
    weights.are_ordered(),
    undoes(by_chroma, weights.chroma),
    undoes(by_hue, weights.hue)
  require whole <= 9e7, is_partial(sum, weights.hue, signed, whole, 2.3e-6 + 1e-7 + 1e-7)

  spec slack = sum.mul_add(by_chroma, -(chroma * chroma * by_hue))
  spec last = term(chroma, weights.chroma)
  claim slack.abs() <= 1e15,
    0.0 <= last <= 5e6,
    near(unscaled(slack, weights), signed - last, 4.8e-6 * (whole + last))

  last_product(chroma, by_hue, weights)
  scaled_sum(
    sum,
    by_chroma,
    -(chroma * chroma * by_hue),
    weights.hue,
    weights.chroma,
    signed,
    whole,
    -last,
    2.3e-6 + 1e-7 + 1e-7,
  )
  last_error(unscaled(slack, weights), signed, whole, last, 2.3e-6 + 1e-7 + 1e-7)
}

proof fn last_error(x: F64, signed: F64, whole: F64, last: F64, share: F64) {
  require 9e-8 <= whole <= 1e8,
    signed.abs() <= 1.01 * whole,
    0.0 <= last <= 5e6,
    0.0 <= share <= 2.6e-6
  require near(x, signed + -last, (share + 2.1e-6) * whole + 2.28e-6 * (-last).abs())
  claim near(x, signed - last, 4.8e-6 * (whole + last))
}

proof fn last_product(chroma: F32, by_hue: F32, weights: Weights) {
  require chroma.abs() <= 2010.0, weights.are_ordered(), undoes(by_hue, weights.hue)

  spec last = term(chroma, weights.chroma)
  spec product = -(chroma * chroma * by_hue)
  claim 0.0 <= last <= 5e6, product.abs() <= 1e11
  claim near(F64(product) * (weights.chroma * weights.hue), -last, 2.2e-6 * (-last).abs() + 1e-29)
}

proof fn same_terms(x: F64, limit: F64, t: [F64; 5]) {
  require 9e-8 <= limit <= 2e7,
    0.0 <= t[0] <= 5e6,
    0.0 <= t[1] <= 5e6,
    0.0 <= t[2] <= 5e6,
    0.0 <= t[3] <= 5e6,
    0.0 <= t[4] <= 5e6
  require near(
    x,
    limit - t[0] + t[3] - t[2] - t[1] - t[4],
    4.8e-6 * (limit + t[0] + t[3] + t[2] + t[1] + t[4]),
  )
  claim near(
    x,
    limit - (t[0] + t[1] + t[2] - t[3] + t[4]),
    5e-6 * (limit + (t[0] + t[1] + t[2] + t[3] + t[4])),
  )
}

proof fn limits_are_close(limit: F64, size: F64) {
  require 0.0 <= limit <= everywhere, 100.0 <= size <= 1001.0

  spec margin = margin_for(limit, size)
  spec outer = F32(limit + margin)
  claim 1e-7 <= outer * outer <= 2e7,
    near(F64(outer * outer), squared(limit + margin), 1e-6 * squared(limit + margin))
  claim 1e-6 <= F32(band_for(limit, margin)) <= 1e5,
    F64(F32(band_for(limit, margin))) >= 0.999 * band_for(limit, margin)
}

proof fn doubt_is_close(band: F32, by_chroma: F32, by_hue: F32, weights: Weights, slack: F32) {
  require 1e-6 <= band <= 1e5,
    slack.abs() <= 1e15,
    weights.are_ordered(),
    undoes(by_chroma, weights.chroma),
    undoes(by_hue, weights.hue)
  claim unscaled(slack, weights).abs() <= 2e15
  claim if unscaled(slack, weights) >= 1e-9 { slack > 0.0 }
  claim if slack > band * by_hue * by_chroma { unscaled(slack, weights) >= 0.999 * F64(band) }

  prove 9e-7 <= band * by_hue <= 1e9
  prove F64(band * by_hue) * weights.hue >= 0.9999 * F64(band)
  prove F64(band * by_hue * by_chroma) * weights.chroma >= 0.9999 * F64(band * by_hue)
  prove if slack > band * by_hue * by_chroma {
    F64(slack) * weights.chroma >= 0.9998 * F64(band * by_hue)
  }
}

proof fn margins_suffice(limit: F64, size: F64, error: F64, slack: F64, signed: F64, whole: F64) {
  spec margin = margin_for(limit, size)
  spec outer = F32(limit + margin)

  require 0.0 <= limit <= everywhere,
    100.0 <= size <= 1001.0,
    0.0 <= error <= 3900.0,
    slack.abs() <= 2e15
  require are_sums_close(signed, whole, error, size)
  require near(slack, F64(outer * outer) - signed, 5e-6 * (F64(outer * outer) + whole))

  claim if error <= limit { slack >= 1e-9 }
  claim if slack >= 0.999 * F64(F32(band_for(limit, margin))) { error <= limit }

  (square, band) = (F64(outer * outer), F64(F32(band_for(limit, margin))))
  if error <= limit {
    outer_is_enough(limit, size, error, slack, square)
  } else {
    band_is_enough(limit, size, error, slack, square, band)
  }
}

spec fn least_slack(square: F64, error: F64, size: F64) -> F64 {
  0.999994 * square - 1.00016 * squared(error) - 1.01 * drift(error, size) - 6e-8
}

spec fn most_slack(square: F64, error: F64, size: F64) -> F64 {
  1.000006 * square - 0.99984 * squared(error) + 1.01 * drift(error, size) + 2e-6
}

proof fn outer_is_enough(limit: F64, size: F64, error: F64, slack: F64, square: F64) {
  spec exact = squared(limit + margin_for(limit, size))

  require 0.0 <= error <= limit <= everywhere,
    100.0 <= size <= 1001.0,
    0.0 <= square <= 2e7,
    near(square, exact, 1e-6 * exact)
  require least_slack(square, error, size) <= slack <= 2e15

  claim slack >= 1e-9
}

proof fn band_is_enough(limit: F64, size: F64, error: F64, slack: F64, square: F64, band: F64) {
  spec exact = squared(limit + margin_for(limit, size))

  require 0.0 <= limit <= error <= 3900.0,
    100.0 <= size <= 1001.0,
    0.0 <= square <= 2e7,
    near(square, exact, 1e-6 * exact)
  require 0.999 * band_for(limit, margin_for(limit, size)) <= band <= 1e5
  require -2e15 <= slack <= most_slack(square, error, size)

  claim slack < 0.999 * band

  prove squared(error - limit - 2.2e-6 * size) >= 0.0
}
