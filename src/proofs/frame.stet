// A color that's within the allowed difference of a cloth is that near it in the cloth's frame,
// though the frame is worked out in F32.

part of gamut

// Along a direction in the frame, no such color is further from the cloth than this.
proof fn alike_is_low(cloth: Lab, x: Lab, allowed: F64, direction: [F32; 3]) {
  require cloth.is_measurable(), x.is_within(501.0), 0.0 <= allowed <= 1e4, is_short(direction)
  require color.difference(cloth, x) <= allowed

  spec slope = slope_for(cloth, allowed, direction)
  claim slope.dot(x) - slope.dot(cloth) <= allowed * 1.0005 + 0.014

  axes = axes_of(cloth, allowed)
  (cos, sin) = hue_of(cloth)
  (u, v) = turned(x.a - cloth.a, x.b - cloth.b, cos, sin)
  axes_are_close(cloth, allowed)
  turning_keeps_length(x.a - cloth.a, x.b - cloth.b, cos, sin)
  frame_shrinks(cloth, x, allowed)
  placed = Lab { l: x.l - cloth.l, a: F64(axes.by_chroma) * u, b: F64(axes.sideways) * v }
  shadow_is_shorter(exact(direction), placed, allowed * 1.0003 + 0.004)
  slope_is_close(axes, direction, cos, sin)
  same_height(slope, exact(direction), F64(axes.by_chroma), F64(axes.sideways), cos, sin, x, cloth)
  errors_add_up(slope.dot(x) - slope.dot(cloth), exact(direction).dot(placed), allowed)
}

proof fn errors_add_up(height: F64, shadow: F64, allowed: F64) {
  require 0.0 <= allowed <= 1e4,
    -1e4 <= shadow <= (allowed * 1.0003 + 0.004) * 1.0001 + 1e-4,
    height <= shadow + 0.007
  claim height <= allowed * 1.0005 + 0.014
}

spec fn exact(x: [F32; 3]) -> Lab { Lab { l: F64(x[0]), a: F64(x[1]), b: F64(x[2]) } }

spec fn dot32(x: [F32; 3], y: [F32; 3]) -> F32 {
  x[2].mul_add(y[2], x[1].mul_add(y[1], x[0] * y[0]))
}

spec fn is_short(direction: [F32; 3]) -> Bool {
  exact(direction).is_within(1.0001) and exact(direction).dot(exact(direction)) <= 1.0001
}

spec fn axes_of(cloth: Lab, allowed: F64) -> Axes {
  Axes.around(F32(cloth.a), F32(cloth.b), F32(allowed))
}

spec fn Axes.gradient(self, direction: [F32; 3]) -> [F32; 3] {
  [
    direction[0],
    direction[1].mul_add(@by_chroma * @cos, direction[2] * (-@sideways * @sin)),
    direction[1].mul_add(@by_chroma * @sin, direction[2] * (@sideways * @cos)),
  ]
}

spec fn slope_for(cloth: Lab, allowed: F64, direction: [F32; 3]) -> Lab {
  exact(axes_of(cloth, allowed).gradient(direction))
}

spec fn chroma32(x: Lab) -> F32 { (F32(x.a) * F32(x.a) + F32(x.b) * F32(x.b)).sqrt() }

spec fn hue_of(x: Lab) -> (F64, F64) {
  if chroma32(x) < 0.001 { (1.0, 0.0) } else { (x.a / x.chroma(), x.b / x.chroma()) }
}

spec fn is_angle(cos: F64, sin: F64) -> Bool {
  cos.abs() <= 1.001 and sin.abs() <= 1.001 and near(cos * cos + sin * sin, 1.0, 4e-15)
}

spec fn turned(a: F64, b: F64, cos: F64, sin: F64) -> (F64, F64) {
  (a * cos + b * sin, b * cos - a * sin)
}

spec fn Axes.are_close(self, cos: F64, sin: F64) -> Bool {
  is_angle(cos, sin)
    and near(F64(@cos), cos, 1e-6)
    and near(F64(@sin), sin, 1e-6)
    and 0.0 <= @by_chroma <= 1.001
    and 0.0 <= @sideways <= 1.001
}

proof fn chroma_is_close(x: Lab) {
  require x.is_within(501.0)
  claim 0.0 <= x.chroma() <= 710.0, 0.0 <= chroma32(x) <= 710.0
  claim near(F64(chroma32(x)), x.chroma(), 4e-7 * x.chroma() + 1e-12)
  claim near(squared(x.chroma()), x.a * x.a + x.b * x.b, 1e-15 * squared(x.chroma()) + 1e-30)
}

proof fn hue_is_angle(a: F64, b: F64, chroma: F64) {
  require a.abs() <= 501.0, b.abs() <= 501.0, 0.0009 <= chroma <= 710.0
  require near(squared(chroma), a * a + b * b, 1e-15 * squared(chroma) + 1e-30)
  claim is_angle(a / chroma, b / chroma)
  claim near(a, chroma * (a / chroma), 1e-12), near(b, chroma * (b / chroma), 1e-12)

  prove near(squared(a / chroma) + squared(b / chroma), 1.0, 4e-15)
}

proof fn cosine_is_close(a: F64, chroma: F64, rough: F32) {
  require a.abs() <= 501.0,
    0.0009 <= chroma <= 710.0,
    0.0009 <= rough <= 710.0,
    (a / chroma).abs() <= 1.001
  require near(F64(rough), chroma, 4e-7 * chroma + 1e-12)
  claim near(F64(F32(a) / rough), a / chroma, 1e-6)

  quotient_rounds(a, rough)
}

proof fn quotient_rounds(a: F64, divisor: F32) {
  require a.abs() <= 501.0, 0.0009 <= divisor <= 710.0, (a / F64(divisor)).abs() <= 1.002
  claim near(F64(F32(a) / divisor), a / F64(divisor), 3e-7)

  prove a.abs() <= 1.003 * F64(divisor)
}

proof fn axes_are_close(cloth: Lab, allowed: F64) {
  require cloth.is_measurable(), 0.0 <= allowed <= 1e4
  claim axes_of(cloth, allowed).are_close(hue_of(cloth).0, hue_of(cloth).1)

  chroma_is_close(cloth)
  scales_are_low(cloth, allowed)
  if chroma32(cloth) < 0.001 { return }
  hue_is_angle(cloth.a, cloth.b, cloth.chroma())
  cosine_is_close(cloth.a, cloth.chroma(), chroma32(cloth))
  cosine_is_close(cloth.b, cloth.chroma(), chroma32(cloth))
}

proof fn turning_keeps_length(a: F64, b: F64, cos: F64, sin: F64) {
  require a.abs() <= 1002.0, b.abs() <= 1002.0, is_angle(cos, sin)

  spec u = turned(a, b, cos, sin).0
  spec v = turned(a, b, cos, sin).1
  claim u.abs() <= 2010.0, v.abs() <= 2010.0
  claim near(u * u + v * v, a * a + b * b, 1e-7)
}

// The most chroma that a color within the allowed difference can have.
spec fn most_chroma(chroma: F64, allowed: F64) -> F64 {
  chroma + allowed * chroma_scale(chroma) + 0.001
}

// How much of a color's squared distance across the cloth's hue is sure to be a difference of hue.
spec fn hue_share(cloth: Lab, allowed: F64) -> F64 {
  if chroma32(cloth) < 0.001 { 0.0 } else { cloth.chroma() / most_chroma(cloth.chroma(), allowed) }
}

spec fn blend(from: F64, to: F64, share: F64) -> F64 { from + (to - from) * share }

proof fn scales_are_low(cloth: Lab, allowed: F64) {
  require cloth.is_measurable(), 0.0 <= allowed <= 1e4

  spec axes = axes_of(cloth, allowed)
  spec weights = Weights.at(cloth.chroma())
  claim 0.0 <= axes.by_chroma <= 1.001,
    0.0 <= axes.sideways <= 1.001,
    0.0 <= hue_share(cloth, allowed) <= 1.0
  claim squared(F64(axes.by_chroma)) <= 1.0002 * weights.chroma
  claim squared(F64(axes.sideways))
    <= 1.0002 * blend(weights.chroma, weights.hue, hue_share(cloth, allowed))

  rough = chroma32(cloth)
  chroma_is_close(cloth)
  color.weights_are_ordered(cloth.chroma())
  weights_are_close(cloth.chroma(), rough)
  share_is_close(cloth.chroma(), rough, allowed)
  blend_is_close(
    weights,
    1.0 / (1.0 + 0.045 * rough),
    1.0 / (1.0 + 0.015 * rough),
    hue_share(cloth, allowed),
    share32(rough, allowed),
  )
}

spec fn share32(chroma: F32, allowed: F64) -> F32 {
  chroma / (chroma + F32(allowed) * (1.0 + 0.045 * chroma) + 0.001)
}

spec fn is_root(root: F32, weight: F64) -> Bool {
  0.01 <= root <= 1.001 and near(squared(F64(root)), weight, 3e-6 * weight)
}

proof fn weights_are_close(chroma: F64, rough: F32) {
  require 0.0 <= chroma <= 710.0,
    0.0 <= rough <= 710.0,
    near(F64(rough), chroma, 4e-7 * chroma + 1e-12)
  claim is_root(1.0 / (1.0 + 0.045 * rough), Weights.at(chroma).chroma)
  claim is_root(1.0 / (1.0 + 0.015 * rough), Weights.at(chroma).hue)
  claim if rough < 0.001 { Weights.at(chroma).hue <= 1.0001 * Weights.at(chroma).chroma }
}

proof fn share_is_close(chroma: F64, rough: F32, allowed: F64) {
  require 0.0 <= chroma <= 710.0,
    0.0 <= rough <= 710.0,
    near(F64(rough), chroma, 4e-7 * chroma + 1e-12),
    0.0 <= allowed <= 1e4

  spec share = chroma / most_chroma(chroma, allowed)
  claim 0.0 <= share <= 1.0,
    0.0 <= share32(rough, allowed),
    F64(share32(rough, allowed)) <= share + 5e-6
}

proof fn blend_is_close(
  weights: Weights,
  by_chroma: F32,
  by_hue: F32,
  share: F64,
  rough_share: F32,
) {
  require weights.are_ordered(), is_root(by_chroma, weights.chroma), is_root(by_hue, weights.hue)
  require 0.0 <= share <= 1.0, 0.0 <= rough_share <= 1.00001
  require F64(rough_share) <= share + 5e-6 or weights.hue <= 1.0001 * weights.chroma

  spec gap = by_hue * by_hue - by_chroma * by_chroma
  spec sum = by_chroma * by_chroma + gap * rough_share
  claim 0.0 <= sum.sqrt() <= 1.001
  claim squared(F64(sum.sqrt())) <= 1.0002 * blend(weights.chroma, weights.hue, share)

  prove near(F64(by_chroma * by_chroma), weights.chroma, 4e-6 * weights.chroma)
  prove near(F64(by_hue * by_hue), weights.hue, 4e-5 * weights.chroma)
  sum_is_close(weights, by_chroma * by_chroma, by_hue * by_hue, rough_share)
  prove blend(weights.chroma, weights.hue, F64(rough_share))
    <= blend(weights.chroma, weights.hue, share) + 1.1e-4 * weights.chroma
  prove 0.999 * weights.chroma <= blend(weights.chroma, weights.hue, share) <= 1.0001
  prove F64(sum) <= 1.00018 * blend(weights.chroma, weights.hue, share)
}

proof fn sum_is_close(weights: Weights, from: F32, to: F32, share: F32) {
  require weights.are_ordered(), 0.0 <= share <= 1.00001
  require near(F64(from), weights.chroma, 4e-6 * weights.chroma),
    near(F64(to), weights.hue, 4e-5 * weights.chroma)

  spec sum = from + (to - from) * share
  claim sum >= 1e-4,
    F64(sum) <= blend(weights.chroma, weights.hue, F64(share)) + 6e-5 * weights.chroma

  prove near(F64(to - from), weights.hue - weights.chroma, 4.6e-5 * weights.chroma)
  prove near(
    F64((to - from) * share),
    (weights.hue - weights.chroma) * F64(share),
    4.8e-5 * weights.chroma,
  )
}

// The squared difference of hue is at least the square of the distance across the cloth's hue,
// times the cloth's chroma over the color's.
proof fn across_is_hue(t: Shade, x: Shade, cos: F64, sin: F64) {
  require t.is_sound(710.0), x.is_sound(710.0), is_angle(cos, sin)
  require near(t.a, t.chroma * cos, 1e-12), near(t.b, t.chroma * sin, 1e-12)

  spec v = turned(x.a - t.a, x.b - t.b, cos, sin).1
  claim v * v * t.chroma <= t.hue_squared(x) * x.chroma + 1e-6 * (t.chroma + x.chroma) + 1e-20

  (along, across) = turned(x.a, x.b, cos, sin)
  turning_keeps_length(x.a, x.b, cos, sin)
  same_across(t, x, cos, sin)
  prove near(x.a * t.a + x.b * t.b, t.chroma * along, 1e-8)
  color.hue_by_product(t, x)
  chord_is_longer(t.chroma, x.chroma, along, across, v, t.hue_squared(x))
}

proof fn same_across(t: Shade, x: Shade, cos: F64, sin: F64) {
  require t.is_sound(710.0), x.is_sound(710.0), cos.abs() <= 1.001, sin.abs() <= 1.001
  require near(t.a, t.chroma * cos, 1e-12), near(t.b, t.chroma * sin, 1e-12)
  claim near(turned(x.a - t.a, x.b - t.b, cos, sin).1, turned(x.a, x.b, cos, sin).1, 1e-11)

  product_is_near(t.a, t.chroma * cos, 1e-12, sin)
}

proof fn product_is_near(x: F64, y: F64, gap: F64, factor: F64) {
  require y.abs() <= 720.0, 0.0 <= gap <= 1.0, near(x, y, gap), factor.abs() <= 1.01
  claim near(x * factor, y * factor, 1.02 * gap + 1e-12) by { cases factor >= 0.0 }
}

proof fn chord_is_longer(inner: F64, outer: F64, along: F64, across: F64, v: F64, hue: F64) {
  require 0.0 <= inner <= 710.0,
    0.0 <= outer <= 710.0,
    along.abs() <= 2010.0,
    across.abs() <= 2010.0,
    0.0 <= hue <= 1e7
  require near(v, across, 1e-11), along * along + across * across <= outer * outer + 2e-7
  require hue >= 2.0 * inner * (outer - along) - 2e-7
  claim v * v * inner <= hue * outer + 1e-6 * (inner + outer) + 1e-20

  prove v * v <= 2.0 * outer * (outer - along) + 5e-7
}

proof fn share_is_hue(across: F64, hue: F64, inner: F64, outer: F64, most: F64) {
  require 0.0 <= across <= 1e7,
    0.0 <= hue <= 1e7,
    0.0 <= inner <= most,
    0.0 <= outer <= most,
    0.0009 <= most <= 1e6
  require across * inner <= hue * outer + 1e-6 * (inner + outer) + 1e-20
  claim across * (inner / most) <= hue + 3e-6
}

proof fn frame_shrinks(cloth: Lab, x: Lab, allowed: F64) {
  require cloth.is_measurable(), x.is_within(501.0), 0.0 <= allowed <= 1e4
  require color.difference(cloth, x) <= allowed

  spec axes = axes_of(cloth, allowed)
  spec u = turned(x.a - cloth.a, x.b - cloth.b, hue_of(cloth).0, hue_of(cloth).1).0
  spec v = turned(x.a - cloth.a, x.b - cloth.b, hue_of(cloth).0, hue_of(cloth).1).1
  claim squared(x.l - cloth.l) + squared(F64(axes.by_chroma) * u) + squared(F64(axes.sideways) * v)
    <= squared(allowed * 1.0003 + 0.004)

  (t, y, (cos, sin)) = (shade_of(cloth), shade_of(x), hue_of(cloth))
  chroma_is_close(cloth)
  chroma_is_close(x)
  color.shade_is_sound(cloth, 710.0)
  color.shade_is_sound(x, 710.0)
  color.cie94_squared(t, y, t.chroma)
  color.cie94_bounds_chroma(t, y, t.chroma, allowed)
  color.weights_are_ordered(t.chroma)
  axes_are_close(cloth, allowed)
  scales_are_low(cloth, allowed)
  turning_keeps_length(x.a - cloth.a, x.b - cloth.b, cos, sin)
  if not (chroma32(cloth) < 0.001) {
    hue_is_angle(t.a, t.b, t.chroma)
    across_is_hue(t, y, cos, sin)
    share_is_hue(v * v, t.hue_squared(y), t.chroma, y.chroma, most_chroma(t.chroma, allowed))
  }

  (weights, share) = (Weights.at(t.chroma), hue_share(cloth, allowed))
  parts_are_less(t, y, weights, u, v, share)
  prove weights.sum(t, y) <= squared(color.difference(cloth, x)) + 2e-7 by {
    sum_is_near(weights.sum(t, y), color.difference(cloth, x))
  }

  scaled_is_less(
    weights.sum(t, y),
    Lab { l: x.l - cloth.l, a: u, b: v },
    axes,
    weights.chroma,
    blend(weights.chroma, weights.hue, share),
    color.difference(cloth, x),
    allowed,
  )
}

proof fn parts_are_less(t: Shade, x: Shade, weights: Weights, u: F64, v: F64, share: F64) {
  require t.is_sound(710.0),
    x.is_sound(710.0),
    weights.are_ordered(),
    u.abs() <= 2010.0,
    v.abs() <= 2010.0,
    0.0 <= share <= 1.0
  require near(u * u + v * v, squared(x.a - t.a) + squared(x.b - t.b), 1e-7)
  require v * v * share <= t.hue_squared(x) + 3e-6
  claim 0.0 <= blend(weights.chroma, weights.hue, share) <= 2.0, weights.sum(t, x).abs() <= 1e8
  claim squared(x.l - t.l)
      + u * u * weights.chroma
      + v * v * blend(weights.chroma, weights.hue, share)
    <= weights.sum(t, x) + 5e-6

  prove u * u + v * v <= squared(t.chroma - x.chroma) + t.hue_squared(x) + 3e-7

  weighed_is_less(weights, u * u, v * v, squared(t.chroma - x.chroma), t.hue_squared(x), share)
}

proof fn weighed_is_less(
  weights: Weights,
  along: F64,
  across: F64,
  chroma: F64,
  hue: F64,
  share: F64,
) {
  require weights.are_ordered(),
    0.0 <= along <= 1e7,
    0.0 <= across <= 1e7,
    0.0 <= chroma <= 1e7,
    0.0 <= hue <= 1e7,
    0.0 <= share <= 1.0
  require along + across <= chroma + hue + 3e-7, across * share <= hue + 3e-6
  claim 0.0 <= blend(weights.chroma, weights.hue, share) <= 2.0
  claim along * weights.chroma + across * blend(weights.chroma, weights.hue, share)
    <= chroma * weights.chroma + hue * weights.hue + 4e-6

  gap = weights.hue - weights.chroma + 2e-14
  prove gap >= 0.0
  prove (along + across) * weights.chroma <= (chroma + hue) * weights.chroma + 3.3e-7
  prove across * share * gap <= hue * gap + 3.1e-6
}

proof fn sum_is_near(sum: F64, root: F64) {
  require 0.0 <= root <= 3900.0,
    near(root * root, sum, 1e-14 * (root * root) + 1e-20),
    sum.abs() <= 1e8
  claim sum <= root * root + 2e-7
}

proof fn scaled_is_less(
  sum: F64,
  offset: Lab,
  axes: Axes,
  along: F64,
  across: F64,
  error: F64,
  allowed: F64,
) {
  require offset.is_within(2010.0), 0.0 <= axes.by_chroma <= 1.001, 0.0 <= axes.sideways <= 1.001
  require 0.0 <= along <= 2.0, 0.0 <= across <= 2.0, 0.0 <= error <= allowed <= 1e4
  require squared(F64(axes.by_chroma)) <= 1.0002 * along,
    squared(F64(axes.sideways)) <= 1.0002 * across
  require squared(offset.l) + squared(offset.a) * along + squared(offset.b) * across <= sum + 5e-6
  require sum.abs() <= 1e8, sum <= error * error + 2e-7
  claim squared(offset.l)
      + squared(F64(axes.by_chroma) * offset.a)
      + squared(F64(axes.sideways) * offset.b)
    <= squared(allowed * 1.0003 + 0.004)
}

// The Cauchy-Schwarz inequality.
proof fn shadow_is_shorter(direction: Lab, x: Lab, length: F64) {
  require direction.is_within(1.0001),
    direction.dot(direction) <= 1.0001,
    x.is_within(2100.0),
    0.003 <= length <= 2e4
  require x.dot(x) <= length * length
  claim -1e4 <= direction.dot(x) <= length * 1.0001 + 1e-4

  gap = Lab {
    l: x.l - length * direction.l,
    a: x.a - length * direction.a,
    b: x.b - length * direction.b,
  }

  prove gap.dot(gap) >= 0.0
}

proof fn slope_is_close(axes: Axes, direction: [F32; 3], cos: F64, sin: F64) {
  require axes.are_close(cos, sin), exact(direction).is_within(1.0001)

  spec slope = exact(axes.gradient(direction))
  spec along = F64(direction[1]) * F64(axes.by_chroma)
  spec across = F64(direction[2]) * F64(axes.sideways)
  claim slope.is_within(2.1)
  claim near(slope.a, along * cos - across * sin, 3e-6)
  claim near(slope.b, along * sin + across * cos, 3e-6)

  products_are_close(
    direction[1],
    direction[2],
    axes.by_chroma,
    -axes.sideways,
    (axes.cos, axes.sin),
    (cos, sin),
  )
  products_are_close(
    direction[1],
    direction[2],
    axes.by_chroma,
    axes.sideways,
    (axes.sin, axes.cos),
    (sin, cos),
  )
}

proof fn products_are_close(x: F32, y: F32, p: F32, q: F32, rough: (F32, F32), fine: (F64, F64)) {
  require x.abs() <= 1.002,
    y.abs() <= 1.002,
    p.abs() <= 1.002,
    q.abs() <= 1.002,
    fine.0.abs() <= 1.001,
    fine.1.abs() <= 1.001
  require near(F64(rough.0), fine.0, 1e-6), near(F64(rough.1), fine.1, 1e-6)

  spec sum = F64(x.mul_add(p * rough.0, y * (q * rough.1)))
  claim sum.abs() <= 2.1, near(sum, F64(x) * F64(p) * fine.0 + F64(y) * F64(q) * fine.1, 2.8e-6)

  product_is_near(F64(rough.0), fine.0, 1e-6, F64(x) * F64(p))
  product_is_near(F64(rough.1), fine.1, 1e-6, F64(y) * F64(q))
  products_round(x, y, p, q, rough.0, rough.1)
}

proof fn products_round(x: F32, y: F32, p: F32, q: F32, r: F32, s: F32) {
  require x.abs() <= 1.002,
    y.abs() <= 1.002,
    p.abs() <= 1.002,
    q.abs() <= 1.002,
    r.abs() <= 1.002,
    s.abs() <= 1.002

  spec sum = F64(x.mul_add(p * r, y * (q * s)))
  claim sum.abs() <= 2.1, near(sum, F64(r) * (F64(x) * F64(p)) + F64(s) * (F64(y) * F64(q)), 7e-7)
}

proof fn same_height(
  slope: Lab,
  direction: Lab,
  along: F64,
  across: F64,
  cos: F64,
  sin: F64,
  x: Lab,
  cloth: Lab,
) {
  require slope.is_within(2.1),
    direction.is_within(1.0001),
    x.is_within(501.0),
    cloth.is_within(501.0)
  require 0.0 <= along <= 1.002,
    0.0 <= across <= 1.002,
    cos.abs() <= 1.001,
    sin.abs() <= 1.001,
    slope.l == direction.l
  require near(slope.a, direction.a * along * cos - direction.b * across * sin, 3e-6)
  require near(slope.b, direction.a * along * sin + direction.b * across * cos, 3e-6)

  spec offset = turned(x.a - cloth.a, x.b - cloth.b, cos, sin)
  claim slope.dot(x) - slope.dot(cloth)
    <= direction.dot(Lab { l: x.l - cloth.l, a: along * offset.0, b: across * offset.1 }) + 0.007
}
