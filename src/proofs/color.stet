// Words and facts for reasoning about colors, with rounding allowed for.

part of color

pub spec fn near(x: F64, y: F64, gap: F64) -> Bool { y - gap <= x <= y + gap }

pub spec fn squared(x: F64) -> F64 { x * x }

pub spec fn Lab.is_within(self, most: F64) -> Bool {
  @l.abs() <= most and @a.abs() <= most and @b.abs() <= most
}

pub spec fn Lab.dot(self, other: Lab) -> F64 { @l * other.l + @a * other.a + @b * other.b }

// None of its numbers is much over `size`, and its chroma is that of its a and b.
pub spec fn Shade.is_sound(self, size: F64) -> Bool {
  @l.abs() <= size
    and 0.0 <= @chroma <= size
    and @a.abs() <= size + 0.01
    and @b.abs() <= size + 0.01
    and near(squared(@chroma), @a * @a + @b * @b, 1e-9)
}

pub spec fn Shade.has_own_chroma(self) -> Bool { identical(@chroma, (@a * @a + @b * @b).sqrt()) }

pub proof fn shade_is_sound(x: Lab, size: F64) {
  require x.l.abs() <= size, x.chroma() <= size, 1.0 <= size <= 1001.0
  claim shade_of(x).is_sound(size)

  prove x.a.abs() <= 2000.0, x.b.abs() <= 2000.0
  prove near(squared(x.chroma()), x.a * x.a + x.b * x.b, 1e-9)

  root_is_less(x.a, size + 0.01)
  root_is_less(x.b, size + 0.01)
}

pub proof fn difference_is_bounded(standard: Lab, sample: Lab) {
  require standard.is_within(501.0), sample.is_within(501.0)
  claim 0.0 <= difference(standard, sample) <= 1e4
}

pub proof fn root_is_less(x: F64, most: F64) {
  require x.abs() <= 1e7, 1e-9 <= most <= 1e7
  claim if x * x <= most * most * (1.0 - 1e-14) { x.abs() <= most }
}

pub spec fn Shade.hue_squared(self, other: Shade) -> F64 {
  max(squared(@a - other.a) + squared(@b - other.b) - squared(@chroma - other.chroma), 0.0)
}

// What CIE94 multiplies the squared differences of chroma and hue by.
pub spec data Weights { chroma: F64, hue: F64 }

pub spec fn Weights.at(chroma: F64) -> Weights {
  Weights { chroma: 1.0 / squared(chroma_scale(chroma)), hue: 1.0 / squared(hue_scale(chroma)) }
}

pub spec fn Weights.are_ordered(self) -> Bool {
  4e-4 <= @chroma <= 1.00001 and @chroma - 1e-14 <= @hue <= 1.00001 and @hue <= 9.0 * @chroma
}

pub spec fn Weights.sum(self, x: Shade, y: Shade) -> F64 {
  squared(x.l - y.l) + squared(x.chroma - y.chroma) * @chroma + x.hue_squared(y) * @hue
}

pub proof fn weights_are_ordered(chroma: F64) {
  require 0.0 <= chroma <= 1002.0
  claim Weights.at(chroma).are_ordered()
}

pub proof fn hue_by_product(x: Shade, y: Shade) {
  require x.is_sound(1001.0), y.is_sound(1001.0)
  claim 0.0 <= x.hue_squared(y) <= 1e7
  claim x.hue_squared(y) >= 2.0 * (x.chroma * y.chroma - (y.a * x.a + y.b * x.b)) - 1e-7
}

pub proof fn cie94_squared(x: Shade, y: Shade, chroma: F64) {
  require x.is_sound(1001.0), y.is_sound(1001.0), 0.0 <= chroma <= 1002.0
  claim 0.0 <= x.hue_squared(y) <= 1e7
  claim 0.0 <= cie94(x, y, chroma) <= 3900.0
  claim near(
    squared(cie94(x, y, chroma)),
    Weights.at(chroma).sum(x, y),
    1e-14 * squared(cie94(x, y, chroma)) + 1e-20,
  )

  root_of_sum(
    x.l - y.l,
    x.chroma - y.chroma,
    x.hue_squared(y),
    chroma_scale(chroma),
    hue_scale(chroma),
  )
}

proof fn root_of_sum(l: F64, chroma: F64, hue: F64, by_chroma: F64, by_hue: F64) {
  require l.abs() <= 2003.0,
    chroma.abs() <= 1002.0,
    0.0 <= hue <= 1e7,
    0.9999 <= by_chroma <= 47.0,
    0.9999 <= by_hue <= 47.0

  spec root = (l * l + squared(chroma / by_chroma) + hue / squared(by_hue)).sqrt()
  claim 0.0 <= root <= 3900.0
  claim near(
    root * root,
    l * l + squared(chroma) * (1.0 / squared(by_chroma)) + hue * (1.0 / squared(by_hue)),
    1e-14 * (root * root) + 1e-20,
  )
  claim (chroma / by_chroma).abs() <= root + 1e-7, l.abs() <= root + 1e-7
}

pub proof fn cie94_bounds_chroma(x: Shade, y: Shade, chroma: F64, most: F64) {
  require x.is_sound(1001.0),
    y.is_sound(1001.0),
    0.0 <= chroma <= 1002.0,
    cie94(x, y, chroma) <= most <= 1e4
  claim (x.l - y.l).abs() <= most + 2e-7
  claim (x.chroma - y.chroma).abs() <= (most + 2e-7) * chroma_scale(chroma)

  hue_by_product(x, y)
  root_of_sum(
    x.l - y.l,
    x.chroma - y.chroma,
    x.hue_squared(y),
    chroma_scale(chroma),
    hue_scale(chroma),
  )
  under_the_most((x.l - y.l).abs(), cie94(x, y, chroma), most)
  times_divisor(x.chroma - y.chroma, chroma_scale(chroma), cie94(x, y, chroma), most)
}

pub proof fn times_divisor(x: F64, divisor: F64, root: F64, most: F64) {
  require x.abs() <= 2003.0,
    0.9999 <= divisor <= 47.0,
    0.0 <= root <= most <= 1e4,
    (x / divisor).abs() <= root + 1e-7
  claim x.abs() <= (most + 2e-7) * divisor
}

proof fn under_the_most(x: F64, root: F64, most: F64) {
  require 0.0 <= root <= most <= 1e4, 0.0 <= x <= root + 1e-7
  claim x <= most + 2e-7
}
