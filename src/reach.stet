// Compares colors in F32, with margins for its rounding. proofs/reach.stet shows that they're wide
// enough.

part proofs/reach

import ./color { Shade, Tolerance, Weights, chroma_scale, hue_scale, near, squared }

// The most that a color's lightness or chroma can be. It's past any measurable color.
pub const largest_size = 1000.0

// No two colors are this far apart, and a much larger tolerance would overflow when squared.
const everywhere = 4000.0

// A tolerance, with margins. A difference that comes out as `outer` or more is certainly over it,
// and one whose square is more than `band` under that is certainly within it. Alike colors are less
// than `outer` apart in lightness, and less than `spread` times either's chroma scale in a and b.
pub data Reach { within: Tolerance, size: F64, outer: F32, band: F32, spread: F32 }

// No color's lightness or chroma may be over `size`, which is at least 100.
pub fn Reach.new(within: Tolerance, size: F64) -> Reach {
  limit = min(within, everywhere)
  margin = margin_for(limit, size)
  outer = limit + margin
  Reach {
    within,
    size,
    outer: F32(outer),
    band: F32(band_for(limit, margin)),
    spread: F32(spread_for(outer)),
  }
}

// One part is for rounding the colors, and the other for the arithmetic.
fn margin_for(limit: F64, size: F64) -> F64 { 4e-6 * size + 1e-4 * limit }

// From the square of a margin over the limit, to somewhat less than that of a margin under it.
fn band_for(limit: F64, margin: F64) -> F64 { 4.0 * limit * margin + 4.0 * margin * margin + 1e-5 }

// A color at a distance d raises the pair's mean chroma by d / 2 at most, which stretches the
// tolerance in turn. From about 44 on, that has no end.
fn spread_for(outer: F64) -> F64 {
  if outer < 40.0 { outer / (1.0 - 0.0225 * outer) } else { everywhere }
}

// How far a color can be from an alike one, in a or in b.
pub inline fn Reach.sideways(self, a: F32, b: F32) -> F32 { @spread * rough_scale(a, b) }

// At least a color's chroma scale, without a square root.
inline fn rough_scale(a: F32, b: F32) -> F32 {
  (x, y) = (a.abs(), b.abs())
  octagon(if x > y { x } else { y }, if x < y { x } else { y })
}

inline fn octagon(larger: F32, smaller: F32) -> F32 {
  larger.mul_add(0.045, smaller.mul_add(0.045 * 0.415, 1.0))
}

// A color in F32. `root` is the square root of the chroma.
pub data Rough { l: F32, a: F32, b: F32, chroma: F32, root: F32 }

pub inline fn Rough.new(l: F32, a: F32, b: F32) -> Rough {
  chroma = a.mul_add(a, b * b).sqrt()
  Rough { l, a, b, chroma, root: chroma.sqrt() }
}

// Two colors may be alike if `slack` is over zero, and certainly are if it's over `doubt`.
pub data Verdict { slack: F32, doubt: F32 }

pub inline fn Reach.compare(self, x: Rough, y: Rough) -> Verdict {
  (by_chroma, by_hue) = (scale_squared(0.045, x.root, y.root), scale_squared(0.015, x.root, y.root))
  offsets = [x.l - y.l, x.a - y.a, x.b - y.b, x.chroma - y.chroma]
  Verdict {
    slack: slack_of(@outer * @outer, offsets, by_chroma, by_hue),
    doubt: @band * by_hue * by_chroma,
  }
}

inline fn scale_squared(rate: F32, root: F32, other_root: F32) -> F32 {
  scale = other_root.mul_add(rate * root, 1.0)
  scale * scale
}

// How far CIE94's square is under the limit, times the squares of both scales.
inline fn slack_of(limit: F32, offsets: [F32; 4], by_chroma: F32, by_hue: F32) -> F32 {
  [l, a, b, chroma] = offsets
  after_l = (-l).mul_add(l, limit).mul_add(by_hue, chroma * chroma)
  after_hue = (-a).mul_add(a, (-b).mul_add(b, after_l))
  after_hue.mul_add(by_chroma, -(chroma * chroma * by_hue))
}
