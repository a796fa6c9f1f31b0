// Colors, and how different two of them look.

part proofs/color

// A CIELAB color: lightness, green to red, and blue to yellow. All of a job's colors have to be
// measured under the same light, which in printing is usually D50. Throughout the package, `cloth`
// is a fabric's measured color, and `printed` is a recipe's.
pub data Lab { l: F64, a: F64, b: F64 }

// Whether an instrument could have reported this color. The range leaves room for fluorescent
// cloth, which can be lighter than white. A NaN is outside it.
pub fn Lab.is_measurable(self) -> Bool {
  0.0 <= @l <= 200.0 and @a.abs() <= 500.0 and @b.abs() <= 500.0
}

// The distance from gray.
pub fn Lab.chroma(self) -> F64 { (@a * @a + @b * @b).sqrt() }

// Whether it has too little chroma for a hue to be worked out.
pub fn Lab.is_gray(self) -> Bool { @chroma() < 1e-100 }

// How many degrees apart two hues are. A pure gray's hue is neither right nor opposite.
pub fn hue_angle(x: Lab, y: Lab) -> F64 {
  (along, across) = (x.a * y.a + x.b * y.b, x.a * y.b - x.b * y.a)
  if along == 0.0 and across == 0.0 { 90.0 } else { across.abs().atan2(along).to_degrees() }
}

// A print keeps a fabric's color if it's within this many degrees of its hue, and has a third of
// its chroma. Otherwise it's washed out.
pub const kept_hue = 25.0

pub fn kept_chroma(cloth: Lab) -> F64 { cloth.chroma() / 3.0 }

pub fn keeps_color(cloth: Lab, printed: Lab) -> Bool {
  printed.chroma() >= kept_chroma(cloth) and hue_angle(cloth, printed) <= kept_hue
}

// The largest difference that's acceptable. A NaN isn't one.
pub type Tolerance = F64 where it >= 0.0

// The eye forgives more in a vivid color. These say by how much, for chroma and for hue.
pub fn chroma_scale(chroma: F64) -> F64 { 1.0 + 0.045 * chroma }
pub fn hue_scale(chroma: F64) -> F64 { 1.0 + 0.015 * chroma }

// How far a sample looks from its standard, by CIE94. About 1 is just visible.
pub inline fn difference(standard: Lab, sample: Lab) -> F64 {
  shade = shade_of(standard)
  cie94(shade, shade_of(sample), shade.chroma)
}

// CIE94 for two colors of which neither is the standard, so that their order doesn't matter.
pub fn mutual_difference(x: Lab, y: Lab) -> F64 { shade_of(x).difference(shade_of(y)) }

// A color with its chroma worked out, for comparing it many times.
pub data Shade { l: F64, a: F64, b: F64, chroma: F64 }

pub inline fn shade_of(x: Lab) -> Shade { Shade { l: x.l, a: x.a, b: x.b, chroma: x.chroma() } }

// The mutual difference.
pub inline fn Shade.difference(self, other: Shade) -> F64 {
  cie94(self, other, (@chroma * other.chroma).sqrt())
}

pub inline fn cie94(x: Shade, y: Shade, scaling_chroma: F64) -> F64 {
  (l, a, b, chroma) = (x.l - y.l, x.a - y.a, x.b - y.b, x.chroma - y.chroma)

  // Rounding can take this just below zero when the hues are equal.
  hue_squared = max(a * a + b * b - chroma * chroma, 0.0)
  scaled_chroma = chroma / chroma_scale(scaling_chroma)
  scale = hue_scale(scaling_chroma)
  (l * l + scaled_chroma * scaled_chroma + hue_squared / (scale * scale)).sqrt()
}
