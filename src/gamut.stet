// Shows that no recipe prints within a tolerance of a color, far more cheaply than a search.
//
// A recipe prints a weighted mean of the swatches, whose mean number of inks is its total over 100.
// So a color is out of reach if a plane divides all such means from all the colors that are near
// it. The plane is looked for by Gilbert's algorithm. Not finding one shows nothing.

import masks

import ./color { Tolerance }
import ./press { Press }
import ./rows { Row, width, zeros }

// For each lane, a color's L, a and b.
pub type Colors = [Row; 3]

// On a magazine's presses, this many planes rule out four fifths of the near misses.
const tries = 4

// Has a bit for each lane whose target is certainly more than `allowed` from every recipe's color.
// `printed` is where to start looking, and is best if it's a printable color near the target.
pub simd fn out_of_reach(
  press: Press,
  targets: Colors,
  printed: Colors,
  allowed: Tolerance,
) -> u16 {
  frame = Frame.around(targets, F32(allowed))
  var nearest = frame.place(printed), is_out: u16 = 0
  for _ in 0..tries {
    corner = frame.place(lowest_mean(press, frame.gradient(nearest)))
    (length, height) = (dot(nearest, nearest), dot(nearest, corner))

    // The margins are ten times what rounding can do to colors that are measurable.
    radius = F32(allowed) * 1.001 + 0.02
    is_out |= masks.bitmask_x16(lane => height[lane] > radius * length[lane].sqrt() + 1e-6)

    // Move to the point between here and the corner that's nearest the target.
    var way = [zeros; 3]
    for axis in 0..3 {
      for lane in 0..width { way[axis][lane] = corner[axis][lane] - nearest[axis][lane] }
    }

    span = dot(way, way)
    for axis in 0..3 {
      for lane in 0..width {
        share = (length[lane] - height[lane]) / span[lane]
        nearest[axis][lane] += (if share < 1.0 { share } else { 1.0 }) * way[axis][lane]
      }
    }
  }

  is_out
}

// Axes with a target at their origin: lightness, along its hue and across it. They're scaled so
// that a color within the allowed difference is no further than that from the origin.
type Frame { origin: Colors, along: [Row; 2], across: [Row; 2] }

// If a color is u along the hue and v across it, then the square of CIE94 is
//   dL² + (u² + v²) / chroma_scale² + dH² * (1 / hue_scale² - 1 / chroma_scale²)
// and dH² is at least v² times the target's chroma over the color's.
inline fn Frame.around(targets: Colors, allowed: F32) -> Frame {
  var along = [zeros; 2], across = [zeros; 2]
  for lane in 0..width {
    (a, b) = (targets[1][lane], targets[2][lane])
    chroma = (a * a + b * b).sqrt()
    cos = if chroma < 0.001 { F32(1) } else { a / chroma }
    sin = if chroma < 0.001 { F32(0) } else { b / chroma }
    (by_chroma, by_hue) = (1.0 / (1.0 + 0.045 * chroma), 1.0 / (1.0 + 0.015 * chroma))
    most_chroma = chroma + allowed * (1.0 + 0.045 * chroma) + 0.001
    extra = (by_hue * by_hue - by_chroma * by_chroma) * (chroma / most_chroma)
    sideways = (by_chroma * by_chroma + extra).sqrt()
    (along[0][lane], along[1][lane]) = (by_chroma * cos, by_chroma * sin)
    (across[0][lane], across[1][lane]) = (-sideways * sin, sideways * cos)
  }

  Frame { origin: [targets[0], targets[1], targets[2]], along, across }
}

inline fn Frame.place(self, colors: Colors) -> [Row; 3] {
  var point = [zeros; 3]
  for lane in 0..width {
    (a, b) = (colors[1][lane] - @origin[1][lane], colors[2][lane] - @origin[2][lane])
    point[0][lane] = colors[0][lane] - @origin[0][lane]
    point[1][lane] = a.mul_add(@along[0][lane], b * @along[1][lane])
    point[2][lane] = a.mul_add(@across[0][lane], b * @across[1][lane])
  }

  point
}

// How fast a color moves in a direction of the frame, for each unit of L, a and b.
inline fn Frame.gradient(self, direction: [Row; 3]) -> [Row; 3] {
  var rates = [direction[0], zeros, zeros]
  for axis in 0..2 {
    for lane in 0..width {
      sideways = direction[2][lane] * @across[axis][lane]
      rates[axis + 1][lane] = direction[1][lane].mul_add(@along[axis][lane], sideways)
    }
  }

  rates
}

// A color's L, a and b, and then its height along a gradient.
type Corner = [Row; 4]

// The mean of swatches, within the ink limit, that's lowest along a gradient. It's either one
// swatch, or a mean of two that's right at the limit.
inline fn lowest_mean(press: Press, gradient: [Row; 3]) -> Colors {
  // The lowest swatch with each number of inks.
  var lowest = [[[F32.infinity(); width]; 4]; 5]
  for inks in 0..16 {
    swatch = press.swatches[inks]
    color = [[F32(swatch.l); width], [F32(swatch.a); width], [F32(swatch.b); width]]
    count = inks % 2 + inks / 2 % 2 + inks / 4 % 2 + inks / 8
    lowest[count] = lower(lowest[count], [color[0], color[1], color[2], dot(color, gradient)])
  }

  var best = [lowest[0][0], lowest[0][1], lowest[0][2], lowest[0][3]]
  for fewer in 0..5 {
    if 100 * fewer > press.ink_limit { continue }
    best = lower(best, lowest[fewer])
    for more in 0..5 {
      if more <= fewer or 100 * more <= press.ink_limit { continue }
      share = F32(press.ink_limit - 100 * fewer) / F32(100 * (more - fewer))
      var mean = [zeros; 4]
      for part in 0..4 {
        for lane in 0..width {
          from = lowest[fewer][part][lane]
          mean[part][lane] = (lowest[more][part][lane] - from).mul_add(share, from)
        }
      }

      best = lower(best, mean)
    }
  }

  [best[0], best[1], best[2]]
}

inline fn lower(x: Corner, y: Corner) -> Corner {
  var low = [zeros; 4]
  for part in 0..4 {
    for lane in 0..width {
      low[part][lane] = if y[3][lane] < x[3][lane] { y[part][lane] } else { x[part][lane] }
    }
  }

  low
}

inline fn dot(x: [Row; 3], y: [Row; 3]) -> Row {
  var total = zeros
  for lane in 0..width {
    total[lane] =
      x[2][lane].mul_add(y[2][lane], x[1][lane].mul_add(y[1][lane], x[0][lane] * y[0][lane]))
  }

  total
}
