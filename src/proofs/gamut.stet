// A plane that's found in F32 does divide every recipe's color from those near the cloth.

part of gamut

// No recipe within the ink limit prints within the allowed difference of this color.
pub spec fn is_unreachable(press: Press, cloth: Lab, allowed: F64) -> Bool {
  opaque

  every recipe: Recipe {
    if recipe.total() <= press.ink_limit {
      not (color.difference(cloth, press.predict(recipe)) <= allowed)
    }
  }
}

pub spec fn holds(colors: Colors, lane: Lane, x: Lab) -> Bool {
  identical(three(colors, lane), rounded(x))
}

spec fn rules_out(press: Press, cloths: Colors, lane: Lane, allowed: F64) -> Bool {
  every cloth: Lab {
    if cloth.is_measurable() and holds(cloths, lane, cloth) {
      is_unreachable(press, cloth, allowed)
    }
  }
}

spec fn three(rows: [Row; 3], lane: Lane) -> [F32; 3] {
  [rows[0][lane], rows[1][lane], rows[2][lane]]
}

spec fn rounded(x: Lab) -> [F32; 3] { [F32(x.l), F32(x.a), F32(x.b)] }

spec fn Frame.has_axes(self, lane: Lane, allowed: F32) -> Bool {
  Axes { cos, sin, by_chroma, sideways } = Axes.around(@origin[1][lane], @origin[2][lane], allowed)
  identical((@along[0][lane], @along[1][lane]), (by_chroma * cos, by_chroma * sin))
    and identical((@across[0][lane], @across[1][lane]), (-sideways * sin, sideways * cos))
}

spec fn heights_in(corners: [Corner; 5], lane: Lane) -> [F32; 5] {
  opaque

  claim every inks in 0..5 { identical(result[inks], corners[inks][3][lane]) }

  [
    corners[0][3][lane],
    corners[1][3][lane],
    corners[2][3][lane],
    corners[3][3][lane],
    corners[4][3][lane],
  ]
}

// None of the first few swatches is lower than the height for its number of inks.
spec fn are_lowest(heights: [F32; 5], press: Press, gradient: [F32; 3], swatches: Int) -> Bool {
  require swatches <= 16

  if exact(gradient).is_within(2.1) {
    (every inks in 0..5 { heights[inks] >= -3200.0 }) and every i in 0..swatches {
      heights[ink_count(i)] <= dot32(rounded(press.swatches[i]), gradient)
    }
  }
}

// The height of a mean of two swatches that's right at the limit.
spec fn mean_at(limit: InkLimit, fewer: Int, more: Int, from: F32, to: F32) -> F32 {
  require 0 <= fewer < more < 5

  (to - from).mul_add(F32(limit - 100 * fewer) / F32(100 * (more - fewer)), from)
}

// Of the means within the limit, none that has been tried is under `floor`.
spec fn is_floor(
  floor: F32,
  heights: [F32; 5],
  limit: InkLimit,
  singles: Int,
  pairs: (Int, Int),
) -> Bool {
  (every fewer in 0..5 {
    if fewer < singles and 100 * fewer <= limit { not (heights[fewer] < floor) }
  })
    and every fewer in 0..5 {
      every more in 0..5 {
        is_tried = fewer < pairs.0 or (fewer == pairs.0 and more < pairs.1)
        if is_tried and 100 * fewer <= limit < 100 * more {
          not (mean_at(limit, fewer, more, heights[fewer], heights[more]) < floor)
        }
      }
    }
}

// Every recipe within the limit prints at least this high along the gradient, or very nearly.
spec fn prints_above(press: Press, gradient: [F32; 3], floor: F32) -> Bool {
  opaque

  if exact(gradient).is_within(2.1) and floor >= -4000.0 {
    floor <= 3200.0 and every recipe: Recipe {
      if recipe.total() <= press.ink_limit {
        exact(gradient).dot(press.predict(recipe)) >= F64(floor) - 0.0035
      }
    }
  }
}

proof fn height_is_close(x: Lab, gradient: [F32; 3]) {
  require x.is_measurable()

  spec height = dot32(rounded(x), gradient)
  claim if exact(gradient).is_within(2.1) {
    -3200.0 <= height <= 3200.0 and near(F64(height), exact(gradient).dot(x), 0.0006)
  }
}

proof fn one_more_swatch(
  before: [F32; 5],
  after: [F32; 5],
  press: Press,
  gradient: [F32; 3],
  swatch: Int,
) {
  require 0 <= swatch < 16, are_lowest(before, press, gradient, swatch)

  spec height = dot32(rounded(press.swatches[swatch]), gradient)

  require every inks in 0..5 {
    identical(
      after[inks],
      if inks == ink_count(swatch) and height < before[inks] { height } else { before[inks] },
    )
  }

  claim are_lowest(after, press, gradient, swatch + 1)
}

// What a percent of ink has to be worth, for a swatch that's over the limit to reach the floor.
spec fn bonus_for(floor: F64, height: F32, excess: Int) -> F64 {
  (floor - F64(height)) / F64(excess)
}

spec fn most_bonus(floor: F64, heights: [F32; 5], limit: InkLimit, count: Int) -> F64 {
  require 0 <= count <= 5
  claim result >= 0.0
  claim every more in 0..count {
    if limit < 100 * more {
      not (bonus_for(floor, heights[more], 100 * more - limit) > result)
    }
  }

  claim identical(result, 0.0) or any more in 0..count {
    limit < 100 * more and identical(result, bonus_for(floor, heights[more], 100 * more - limit))
  }

  if count == 0 { return 0.0 }
  (more, earlier) = (count - 1, most_bonus(floor, heights, limit, count - 1))
  own = bonus_for(floor, heights[more], 100 * more - limit)
  if limit < 100 * more and own > earlier { own } else { earlier }
}

spec fn is_lifted(height: F32, inks: Int, bonus: F64, floor: F64, limit: InkLimit) -> Bool {
  require 0 <= inks < 5

  F64(height) + bonus * F64(100 * inks) >= floor + bonus * F64(limit) - 1e-6
}

proof fn heavy_is_lifted(height: F32, inks: Int, bonus: F64, floor: F64, limit: InkLimit) {
  require -3200.0 <= height <= 3200.0, floor.abs() <= 4001.0, inks < 5, limit < 100 * inks

  spec least = bonus_for(floor, height, 100 * inks - limit)
  claim least.abs() <= 1e4
  claim if least <= bonus <= 1e4 { is_lifted(height, inks, bonus, floor, limit) }
}

proof fn light_is_lifted(from: F32, to: F32, fewer: Int, more: Int, floor: F32, limit: InkLimit) {
  require -3200.0 <= from <= 3200.0, -3200.0 <= to <= 3200.0, -4000.0 <= floor <= 3200.0
  require 0 <= fewer, more < 5, 100 * fewer <= limit < 100 * more
  require not (mean_at(limit, fewer, more, from, to) < floor)

  spec low = F64(floor) - 0.0017
  claim is_lifted(from, fewer, bonus_for(low, to, 100 * more - limit), low, limit)

  (spare, excess, span) = (limit - 100 * fewer, 100 * more - limit, 100 * (more - fewer))
  mean_is_close(from, to, spare, span)
  blend_is_above(from, to, F64(spare) / F64(span), mean_at(limit, fewer, more, from, to), floor)
  lever(F64(from), F64(to), F64(spare), F64(excess), F64(span), low)
  spare_ink_lifts(from, fewer, bonus_for(low, to, excess), low, limit)
}

proof fn blend_is_above(from: F32, to: F32, share: F64, mean: F32, floor: F32) {
  require -3200.0 <= from <= 3200.0,
    -3200.0 <= to <= 3200.0,
    -4000.0 <= floor <= 3200.0,
    0.0 <= share <= 5.0
  require mean.abs() <= 3e4,
    not (mean < floor),
    near(F64(mean), blend(F64(from), F64(to), share), 0.0016)
  claim blend(F64(from), F64(to), share) >= F64(floor) - 0.0017
}

proof fn spare_ink_lifts(height: F32, inks: Int, bonus: F64, floor: F64, limit: InkLimit) {
  require -3200.0 <= height <= 3200.0,
    0 <= 100 * inks <= limit,
    bonus.abs() <= 1e4,
    floor.abs() <= 4001.0
  require F64(height) - bonus * F64(limit - 100 * inks) >= floor - 1e-7
  claim is_lifted(height, inks, bonus, floor, limit)
}

proof fn mean_is_close(from: F32, to: F32, part: Int, whole: Int) {
  require -3200.0 <= from <= 3200.0,
    -3200.0 <= to <= 3200.0,
    0 <= part <= whole,
    100 <= whole <= 400

  spec mean = (to - from).mul_add(F32(part) / F32(whole), from)
  claim mean.abs() <= 3e4,
    near(F64(mean), blend(F64(from), F64(to), F64(part) / F64(whole)), 0.0016)

  whole_is_exact(part)
}

proof fn whole_is_exact(n: Int) {
  require 0 <= n <= 400
  claim F64(F32(n)) == F64(n)
}

proof fn lever(from: F64, to: F64, spare: F64, excess: F64, span: F64, floor: F64) {
  require from.abs() <= 3200.0, to.abs() <= 3200.0, floor.abs() <= 4001.0
  require 0.0 <= spare <= 400.0,
    1.0 <= excess <= 400.0,
    100.0 <= span <= 400.0,
    near(spare + excess, span, 1e-12)
  require blend(from, to, spare / span) >= floor
  claim ((floor - to) / excess).abs() <= 1e4
  claim from - (floor - to) / excess * spare >= floor - 1e-7
}

// With the right bonus for ink, no swatch is under the floor, and so no mean of them is.
proof fn floor_holds(press: Press, gradient: [F32; 3], heights: [F32; 5], floor: F32) {
  require are_lowest(heights, press, gradient, 16),
    is_floor(floor, heights, press.coverage_limit(), 5, (5, 0))
  claim prints_above(press, gradient, floor)

  if not (exact(gradient).is_within(2.1) and floor >= -4000.0) { return }
  prove every inks in 0..5 { -3200.0 <= heights[inks] <= 3200.0 } by {
    swatch = [0, 1, 3, 7, 15][inks]
    prove ink_count(swatch) == inks
    height_is_close(press.swatches[swatch], gradient)
  }

  prove not (heights[0] < floor)
  (limit, low, slope) = (press.coverage_limit(), F64(floor) - 0.0017, exact(gradient))
  bonus = most_bonus(low, heights, limit, 5)
  all_are_lifted(heights, floor, limit)
  level = low + bonus * F64(limit) - 0.0007
  prove every i in 0..16 {
    slope.dot(press.swatches[i]) + bonus * F64(100 * ink_count(i)) >= level
  } by {
    swatch_is_lifted(
      press.swatches[i],
      ink_count(i),
      gradient,
      heights[ink_count(i)],
      bonus,
      low,
      limit,
    )
  }

  prove every recipe: Recipe {
    if recipe.total() <= press.ink_limit { slope.dot(press.predict(recipe)) >= F64(floor) - 0.0035 }
  } by {
    presses.print_is_above(press, recipe, slope, bonus, level)
    presses.print_is_bounded(press, recipe)
    less_ink_earns_less(
      slope.dot(press.predict(recipe)),
      bonus,
      press.most_coverage(recipe.total()),
      limit,
      floor,
    )
  }
}

proof fn all_are_lifted(heights: [F32; 5], floor: F32, limit: InkLimit) {
  require every inks in 0..5 { -3200.0 <= heights[inks] <= 3200.0 }
  require -4000.0 <= floor <= 3200.0, is_floor(floor, heights, limit, 5, (5, 0))

  spec low = F64(floor) - 0.0017
  spec bonus = most_bonus(low, heights, limit, 5)
  claim 0.0 <= bonus <= 1e4
  claim every inks in 0..5 { is_lifted(heights[inks], inks, bonus, low, limit) }

  prove low.abs() <= 4001.0
  prove every more in 0..5 {
    if limit < 100 * more {
      -1e4 <= bonus_for(low, heights[more], 100 * more - limit) <= 1e4
    }
  } by {
    heavy_is_lifted(heights[more], more, bonus, low, limit)
  }

  prove bonus <= 1e4
  prove every more in 0..5 {
    if limit < 100 * more { is_lifted(heights[more], more, bonus, low, limit) }
  } by {
    heavy_is_lifted(heights[more], more, bonus, low, limit)
  }

  prove every fewer in 0..5 {
    if 100 * fewer <= limit { is_lifted(heights[fewer], fewer, bonus, low, limit) }
  } by {
    prove is_lifted(heights[fewer], fewer, 0.0, low, limit)
    prove every more in 0..5 {
      if limit < 100 * more {
        is_lifted(
          heights[fewer],
          fewer,
          bonus_for(low, heights[more], 100 * more - limit),
          low,
          limit,
        )
      }
    } by {
      light_is_lifted(heights[fewer], heights[more], fewer, more, floor, limit)
    }
  }
}

proof fn swatch_is_lifted(
  swatch: Lab,
  inks: Int,
  gradient: [F32; 3],
  height: F32,
  bonus: F64,
  floor: F64,
  limit: InkLimit,
) {
  require swatch.is_measurable(),
    0 <= inks < 5,
    exact(gradient).is_within(2.1),
    0.0 <= bonus <= 1e4,
    floor.abs() <= 4001.0
  require -3200.0 <= height <= dot32(rounded(swatch), gradient),
    is_lifted(height, inks, bonus, floor, limit)
  claim exact(gradient).dot(swatch) + bonus * F64(100 * inks) >= floor + bonus * F64(limit) - 0.0007

  height_is_close(swatch, gradient)
}

proof fn less_ink_earns_less(height: F64, bonus: F64, total: Int, limit: InkLimit, floor: F32) {
  require height.abs() <= 1e4, 0.0 <= bonus <= 1e4, 0 <= total <= limit, -4000.0 <= floor <= 3200.0
  require height + bonus * F64(total) >= F64(floor) - 0.0017 + bonus * F64(limit) - 0.0007 - 1e-3
  claim height >= F64(floor) - 0.0035
}

proof fn plane_divides(
  press: Press,
  cloth: Lab,
  allowed: Tolerance,
  direction: [F32; 3],
  floor: F32,
) {
  spec gradient = axes_of(cloth, allowed).gradient(direction)

  require cloth.is_measurable(),
    allowed <= widest,
    is_clamped(direction),
    prints_above(press, gradient, floor)
  require is_clear(
    dot32(direction, direction),
    floor,
    dot32(rounded(cloth), gradient),
    F32(allowed),
  )

  claim is_unreachable(press, cloth, allowed)

  unit_is_short(direction)
  axes_are_close(cloth, allowed)
  slope_is_close(axes_of(cloth, allowed), direction, hue_of(cloth).0, hue_of(cloth).1)
  height_is_close(cloth, gradient)
  gap_is_wide(dot32(direction, direction), floor, dot32(rounded(cloth), gradient), allowed)
  prove every recipe: Recipe {
    if recipe.total() <= press.ink_limit {
      not (color.difference(cloth, press.predict(recipe)) <= allowed)
    }
  } by {
    presses.print_is_bounded(press, recipe)
    high_is_unlike(
      cloth,
      press.predict(recipe),
      allowed,
      direction,
      floor,
      dot32(rounded(cloth), gradient),
    )
  }
}

proof fn high_is_unlike(
  cloth: Lab,
  x: Lab,
  allowed: F64,
  direction: [F32; 3],
  floor: F32,
  height: F32,
) {
  spec slope = slope_for(cloth, allowed, direction)

  require cloth.is_measurable(),
    x.is_within(501.0),
    0.0 <= allowed <= widest,
    is_short(direction),
    slope.is_within(2.1)
  require -4000.0 <= floor <= 3200.0,
    -3200.0 <= height <= 3200.0,
    near(F64(height), slope.dot(cloth), 0.0006)
  require F64(floor) - F64(height) >= allowed * 1.0009 + 0.019, slope.dot(x) >= F64(floor) - 0.0035

  claim not (color.difference(cloth, x) <= allowed)

  margins_add_up(slope, cloth, x, allowed, floor, height)
  if color.difference(cloth, x) <= allowed { alike_is_low(cloth, x, allowed, direction) }
}

proof fn margins_add_up(slope: Lab, cloth: Lab, x: Lab, allowed: F64, floor: F32, height: F32) {
  require cloth.is_measurable(), x.is_within(501.0), 0.0 <= allowed <= widest, slope.is_within(2.1)
  require -4000.0 <= floor <= 3200.0,
    -3200.0 <= height <= 3200.0,
    near(F64(height), slope.dot(cloth), 0.0006)
  require F64(floor) - F64(height) >= allowed * 1.0009 + 0.019, slope.dot(x) >= F64(floor) - 0.0035
  claim slope.dot(x) - slope.dot(cloth) > allowed * 1.0005 + 0.014
}

spec fn is_clamped(x: [F32; 3]) -> Bool {
  -1.0 <= x[0] <= 1.0 and -1.0 <= x[1] <= 1.0 and -1.0 <= x[2] <= 1.0
}

proof fn unit_is_short(direction: [F32; 3]) {
  require is_clamped(direction), dot32(direction, direction) <= 1.00001
  claim is_short(direction)
}

proof fn gap_is_wide(length: F32, floor: F32, height: F32, allowed: F64) {
  require 0.0 <= allowed <= widest,
    -3200.0 <= height <= 3200.0,
    is_clear(length, floor, height, F32(allowed))
  claim floor >= -4000.0
  claim if floor <= 3200.0 { F64(floor) - F64(height) >= allowed * 1.0009 + 0.019 }
}
