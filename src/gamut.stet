// Shows that no recipe prints within a tolerance of a color, far more cheaply than a search.
//
// A recipe prints a weighted mean of the swatches, whose mean number of inks is the sum of its
// coverages. So a color is out of reach if a plane divides all such means from all the colors that
// are near it. The plane is looked for by Gilbert's algorithm. Not finding one shows nothing.

part proofs/frame, proofs/gamut

import masks

import ./color { Lab, Shade, Tolerance, Weights, chroma_scale, hue_scale, near, shade_of, squared }
import ./press as presses { InkLimit, Press, Recipe, ink_count }
import ./rows { Lane, Row, width, zeros }

// For each lane, a color's L, a and b.
pub type Colors = [Row; 3]

// For each lane, how near its color counts as reaching it.
pub type Tolerances = [Tolerance; width]

// On a magazine's presses, this many planes rule out four fifths of the near misses.
const tries = 4

// No two measurable colors are this far apart.
const widest = 1e4

// Has a bit for each lane whose cloth is certainly more than its `allowed` from every recipe's
// color. `printed` is where to start looking, and is best if it's a printable color near the
// cloth.
pub simd fn out_of_reach(
  press: Press,
  cloths: Colors,
  printed: Colors,
  allowed: Tolerances,
) -> u16 {
  claim every lane in 0..width {
    if has_bit(result, lane) { rules_out(press, cloths, lane, allowed[lane]) }
  }

  if allowed.any(own => own > widest) { return 0 }
  frame = Frame.around(cloths, allowed)
  var nearest = frame.place(printed), is_out: u16 = 0
  for _ in 0..tries {
    // Any one plane is enough, however its direction was chosen.
    invariant every lane in 0..width {
      if has_bit(is_out, lane) { rules_out(press, cloths, lane, allowed[lane]) }
    }

    (lowest, is_divided) = frame.try_plane(press, unit(nearest), allowed)

    is_out |= is_divided

    // Move to the point between here and the corner that's nearest the cloth.
    corner = frame.place(lowest)
    (length, height) = (dot(nearest, nearest), dot(nearest, corner))
    var way = [zeros; 3]
    for axis in 0..3 {
      for lane in 0..width { way[axis][lane] = corner[axis][lane] - nearest[axis][lane] }
    }

    span = dot(way, way)
    for axis in 0..3 {
      for lane in 0..width {
        share = (length[lane] - height[lane]) / span[lane]
        nearest[axis][lane] += (if share < 1.0 { share } else { 1.0 }) * way[axis][lane]
      }
    }
  }

  is_out
}

// Returns the printable color that's lowest along a direction, and a bit for each lane where that's
// higher than any color near the cloth.
inline fn Frame.try_plane(
  self,
  press: Press,
  direction: [Row; 3],
  allowed: Tolerances,
) -> (Colors, u16) {
  proved require every lane in 0..width { is_clamped(three(direction, lane)) }
  proved require every lane in 0..width {
    allowed[lane] <= widest and @has_axes(lane, F32(allowed[lane]))
  }

  claim every lane in 0..width {
    if has_bit(result.1, lane) { rules_out(press, @origin, lane, allowed[lane]) }
  }

  gradient = @gradient(direction)
  lowest = lowest_mean(press, press.coverage_limit(), gradient)
  (length, floor, height) = (dot(direction, direction), lowest[3], dot(@origin, gradient))
  prove every lane in 0..width {
    every cloth: Lab {
      if cloth.is_measurable()
          and holds(@origin, lane, cloth)
          and is_clear(length[lane], floor[lane], height[lane], F32(allowed[lane])) {
        is_unreachable(press, cloth, allowed[lane])
      }
    }
  } by {
    prove identical(
      three(gradient, lane),
      axes_of(cloth, allowed[lane]).gradient(three(direction, lane)),
    )
    plane_divides(press, cloth, allowed[lane], three(direction, lane), floor[lane])
  }

  is_divided =
    masks.bitmask_x16(lane => is_clear(length[lane], floor[lane], height[lane], F32(allowed[lane])))
  ([lowest[0], lowest[1], lowest[2]], is_divided)
}

// Whether the floor is more than `allowed` above the cloth's height, along a direction with this
// squared length. The proofs show that the margins cover all that rounding can do.
inline fn is_clear(length: F32, floor: F32, height: F32, allowed: F32) -> Bool {
  (length <= 1.00001) & (floor > height + (allowed * 1.001 + 0.02))
}

inline fn unit(x: [Row; 3]) -> [Row; 3] {
  claim every lane in 0..width { is_clamped(three(result, lane)) }

  var scale = dot(x, x), scaled = [zeros; 3]
  for lane in 0..width { scale[lane] = 1.0 / scale[lane].sqrt() }
  for axis in 0..3 {
    for lane in 0..width { scaled[axis][lane] = clamped(x[axis][lane] * scale[lane]) }
  }

  scaled
}

// A NaN becomes 1.
inline fn clamped(x: F32) -> F32 {
  claim -1.0 <= result <= 1.0

  low = if x < 1.0 { x } else { 1.0 }
  if low > -1.0 { low } else { -1.0 }
}

// Axes with a cloth at their origin: lightness, along its hue and across it. They're scaled so
// that a color within the allowed difference is no further than that from the origin.
type Frame { origin: Colors, along: [Row; 2], across: [Row; 2] }

// The hue of one cloth, and how much its frame shrinks a distance along that and across it.
type Axes { cos: F32, sin: F32, by_chroma: F32, sideways: F32 }

// If a color is u along the hue and v across it, then the square of CIE94 is
//   dL² + (u² + v²) / chroma_scale² + dH² * (1 / hue_scale² - 1 / chroma_scale²)
// and dH² is at least v² times the cloth's chroma over the color's.
inline fn Axes.around(a: F32, b: F32, allowed: F32) -> Axes {
  chroma = (a * a + b * b).sqrt()
  cos = if chroma < 0.001 { F32(1) } else { a / chroma }
  sin = if chroma < 0.001 { F32(0) } else { b / chroma }
  (by_chroma, by_hue) = (1.0 / (1.0 + 0.045 * chroma), 1.0 / (1.0 + 0.015 * chroma))
  most = chroma + allowed * (1.0 + 0.045 * chroma) + 0.001
  extra = (by_hue * by_hue - by_chroma * by_chroma) * (chroma / most)
  Axes { cos, sin, by_chroma, sideways: (by_chroma * by_chroma + extra).sqrt() }
}

inline fn Frame.around(cloths: Colors, allowed: Tolerances) -> Frame {
  claim identical(result.origin, cloths),
    every lane in 0..width { result.has_axes(lane, F32(allowed[lane])) }

  var along = [zeros; 2], across = [zeros; 2]
  for lane in 0..width {
    Axes { cos, sin, by_chroma, sideways } =
      Axes.around(cloths[1][lane], cloths[2][lane], F32(allowed[lane]))
    (along[0][lane], along[1][lane]) = (by_chroma * cos, by_chroma * sin)
    (across[0][lane], across[1][lane]) = (-sideways * sin, sideways * cos)
  }

  Frame { origin: [cloths[0], cloths[1], cloths[2]], along, across }
}

inline fn Frame.place(self, colors: Colors) -> [Row; 3] {
  var point = [zeros; 3]
  for lane in 0..width {
    (a, b) = (colors[1][lane] - @origin[1][lane], colors[2][lane] - @origin[2][lane])
    point[0][lane] = colors[0][lane] - @origin[0][lane]
    point[1][lane] = a.mul_add(@along[0][lane], b * @along[1][lane])
    point[2][lane] = a.mul_add(@across[0][lane], b * @across[1][lane])
  }

  point
}

// How fast a color moves in a direction of the frame, for each unit of L, a and b.
inline fn Frame.gradient(self, direction: [Row; 3]) -> [Row; 3] {
  claim identical(result[0], direction[0])
  claim every axis in 0..2 {
    every lane in 0..width {
      identical(
        result[axis + 1][lane],
        direction[1][lane].mul_add(@along[axis][lane], direction[2][lane] * @across[axis][lane]),
      )
    }
  }

  var rates = [direction[0], zeros, zeros]
  for axis in 0..2 {
    for lane in 0..width {
      sideways = direction[2][lane] * @across[axis][lane]
      rates[axis + 1][lane] = direction[1][lane].mul_add(@along[axis][lane], sideways)
    }
  }

  rates
}

// A color's L, a and b, and then its height along a gradient.
type Corner = [Row; 4]

// The mean of swatches, within the limit on coverage, that's lowest along a gradient. It's either
// one swatch, or a mean of two that's right at the limit.
inline fn lowest_mean(press: Press, limit: InkLimit, gradient: [Row; 3]) -> Corner {
  proved require limit == press.coverage_limit()
  claim every lane in 0..width { prints_above(press, three(gradient, lane), result[3][lane]) }

  lowest = lowest_swatches(press, gradient)
  var best = [lowest[0][0], lowest[0][1], lowest[0][2], lowest[0][3]]
  for fewer in 0..5 {
    invariant every lane in 0..width {
      is_floor(best[3][lane], heights_in(lowest, lane), limit, fewer, (fewer, 0))
    }

    if 100 * fewer > limit { continue }
    best = lower(best, lowest[fewer])
    for more in 0..5 {
      invariant every lane in 0..width {
        is_floor(best[3][lane], heights_in(lowest, lane), limit, fewer + 1, (fewer, more))
      }

      if more <= fewer or 100 * more <= limit { continue }
      share = F32(limit - 100 * fewer) / F32(100 * (more - fewer))
      best = lower(best, mean_of(lowest[fewer], lowest[more], share))
    }
  }

  prove every lane in 0..width { prints_above(press, three(gradient, lane), best[3][lane]) } by {
    floor_holds(press, three(gradient, lane), heights_in(lowest, lane), best[3][lane])
  }

  best
}

// The lowest swatch with each number of inks.
inline fn lowest_swatches(press: Press, gradient: [Row; 3]) -> [Corner; 5] {
  claim every lane in 0..width {
    are_lowest(heights_in(result, lane), press, three(gradient, lane), 16)
  }

  var lowest = [[[F32.infinity(); width]; 4]; 5]
  for inks in 0..16 {
    invariant every lane in 0..width {
      are_lowest(heights_in(lowest, lane), press, three(gradient, lane), inks)
    }

    swatch = press.swatches[inks]
    own = [[F32(swatch.l); width], [F32(swatch.a); width], [F32(swatch.b); width]]
    (count, height) = (inks % 2 + inks / 2 % 2 + inks / 4 % 2 + inks / 8, dot(own, gradient))
    spec before = lowest
    lowest[count] = lower(lowest[count], [own[0], own[1], own[2], height])
    prove every lane in 0..width {
      are_lowest(heights_in(lowest, lane), press, three(gradient, lane), inks + 1)
    } by {
      one_more_swatch(
        heights_in(before, lane),
        heights_in(lowest, lane),
        press,
        three(gradient, lane),
        inks,
      )
    }
  }

  lowest
}

inline fn mean_of(from: Corner, to: Corner, share: F32) -> Corner {
  claim every lane in 0..width {
    identical(result[3][lane], (to[3][lane] - from[3][lane]).mul_add(share, from[3][lane]))
  }

  var mean = [zeros; 4]
  for part in 0..4 {
    for lane in 0..width {
      mean[part][lane] = (to[part][lane] - from[part][lane]).mul_add(share, from[part][lane])
    }
  }

  mean
}

inline fn lower(x: Corner, y: Corner) -> Corner {
  claim every lane in 0..width {
    identical(result[3][lane], if y[3][lane] < x[3][lane] { y[3][lane] } else { x[3][lane] })
  }

  var low = [zeros; 4]
  for part in 0..4 {
    for lane in 0..width {
      low[part][lane] = if y[3][lane] < x[3][lane] { y[part][lane] } else { x[part][lane] }
    }
  }

  low
}

inline fn dot(x: [Row; 3], y: [Row; 3]) -> Row {
  claim every lane in 0..width {
    identical(result[lane], dot32(three(x, lane), three(y, lane)))
  }

  var total = zeros
  for lane in 0..width {
    total[lane] =
      x[2][lane].mul_add(y[2][lane], x[1][lane].mul_add(y[1][lane], x[0][lane] * y[0][lane]))
  }

  total
}
