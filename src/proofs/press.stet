// A recipe prints a weighted mean of the swatches, to within rounding.

part of press

// How many inks a swatch has.
pub spec fn ink_count(swatch: Int) -> Int {
  require 0 <= swatch < 16
  claim 0 <= result <= 4

  swatch % 2 + swatch / 2 % 2 + swatch / 4 % 2 + swatch / 8
}

// If every swatch is above a plane, once each percent of its coverage has earned it `bonus`, then
// so is every recipe's color.
pub proof fn print_is_above(press: Press, recipe: Recipe, slope: Lab, bonus: F64, floor: F64) {
  require slope.is_within(3.0), 0.0 <= bonus <= 2e4, floor.abs() <= 1e7
  require every i in 0..16 {
    slope.dot(press.swatches[i]) + bonus * F64(100 * ink_count(i)) >= floor
  }

  claim slope.dot(press.predict(recipe)) + bonus * F64(press.most_coverage(recipe.total()))
    >= floor - 1e-3

  cover = press.cover(recipe)
  sums_are_above(press, cover, slope, bonus, floor, 16)
  shares_add_up(cover)
  prints_the_sum(press, recipe)
  cover_is_limited(press, recipe)
  mean_is_above(
    slope.dot(press.predict(recipe)),
    area_sum(cover, 16),
    ink_sum(cover, 16),
    F64(press.most_coverage(recipe.total())),
    bonus,
    floor,
  )
}

pub proof fn print_is_bounded(press: Press, recipe: Recipe) {
  claim press.predict(recipe).is_within(501.0)

  prints_the_sum(press, recipe)
  print_is_above(press, recipe, Lab { l: 1.0, a: 0.0, b: 0.0 }, 0.0, -500.5)
  print_is_above(press, recipe, Lab { l: -1.0, a: 0.0, b: 0.0 }, 0.0, -500.5)
  print_is_above(press, recipe, Lab { l: 0.0, a: 1.0, b: 0.0 }, 0.0, -500.5)
  print_is_above(press, recipe, Lab { l: 0.0, a: -1.0, b: 0.0 }, 0.0, -500.5)
  print_is_above(press, recipe, Lab { l: 0.0, a: 0.0, b: 1.0 }, 0.0, -500.5)
  print_is_above(press, recipe, Lab { l: 0.0, a: 0.0, b: -1.0 }, 0.0, -500.5)
  inside_six_planes(press.predict(recipe), press.most_coverage(recipe.total()))
}

pub proof fn error_is_bounded(press: Press, recipe: Recipe, cloth: Lab) {
  require cloth.is_measurable()
  claim 0.0 <= color.difference(cloth, press.predict(recipe)) <= 1e4

  print_is_bounded(press, recipe)
  color.difference_is_bounded(cloth, press.predict(recipe))
}

proof fn inside_six_planes(x: Lab, ink: InkLimit) {
  require x.is_within(9600.0)
  require Lab { l: 1.0, a: 0.0, b: 0.0 }.dot(x) + 0.0 * F64(ink) >= -500.5 - 1e-3
  require Lab { l: -1.0, a: 0.0, b: 0.0 }.dot(x) + 0.0 * F64(ink) >= -500.5 - 1e-3
  require Lab { l: 0.0, a: 1.0, b: 0.0 }.dot(x) + 0.0 * F64(ink) >= -500.5 - 1e-3
  require Lab { l: 0.0, a: -1.0, b: 0.0 }.dot(x) + 0.0 * F64(ink) >= -500.5 - 1e-3
  require Lab { l: 0.0, a: 0.0, b: 1.0 }.dot(x) + 0.0 * F64(ink) >= -500.5 - 1e-3
  require Lab { l: 0.0, a: 0.0, b: -1.0 }.dot(x) + 0.0 * F64(ink) >= -500.5 - 1e-3
  claim x.is_within(501.0)
}

type Share = F64 where 0.0 <= it <= 100.0

// The percentage of the paper that each ink covers.
spec data Cover { cyan: Share, magenta: Share, yellow: Share, black: Share }

spec fn Cover.total(self) -> F64 { (@cyan + @magenta) + (@yellow + @black) }

spec fn Press.cover(self, recipe: Recipe) -> Cover {
  Cover {
    cyan: @curves[0].percents[recipe.cyan],
    magenta: @curves[1].percents[recipe.magenta],
    yellow: @curves[2].percents[recipe.yellow],
    black: @curves[3].percents[recipe.black],
  }
}

proof fn cover_is_limited(press: Press, recipe: Recipe) {
  claim press.cover(recipe).total() <= F64(press.most_coverage(recipe.total())) + 1e-10

  cover = press.cover(recipe)
  four_bounds(cover, [
    recipe.cyan + press.curves[0].most_gain,
    recipe.magenta + press.curves[1].most_gain,
    recipe.yellow + press.curves[2].most_gain,
    recipe.black + press.curves[3].most_gain,
  ])
}

proof fn four_bounds(cover: Cover, most: [Int; 4]) {
  require 0 <= most[0] <= 200, 0 <= most[1] <= 200, 0 <= most[2] <= 200, 0 <= most[3] <= 200
  require 0.0 <= cover.cyan <= F64(most[0]), 0.0 <= cover.magenta <= F64(most[1])
  require 0.0 <= cover.yellow <= F64(most[2]), 0.0 <= cover.black <= F64(most[3])
  claim cover.total() <= F64(most[0] + most[1] + most[2] + most[3]) + 1e-10
  claim cover.total() <= 400.0 + 1e-10
}

spec fn share_of(cover: Cover, swatch: Int) -> F64 {
  opaque

  require 0 <= swatch < 16
  claim 0.0 <= result <= 1.1

  area(cover.cyan, swatch % 2) * area(cover.magenta, swatch / 2 % 2)
    * area(cover.yellow, swatch / 4 % 2) * area(cover.black, swatch / 8)
}

spec fn area(percent: F64, is_inked: Int) -> F64 {
  opaque

  require 0.0 <= percent <= 100.0, 0 <= is_inked <= 1
  claim 0.0 <= result <= 1.001
  claim near(result, if is_inked == 1 { percent / 100.0 } else { 1.0 - percent / 100.0 }, 2e-15)

  areas_for(percent)[is_inked]
}

// These three add up the first few swatches' shares of the paper, their ink and their color.
spec fn area_sum(cover: Cover, count: Int) -> F64 {
  require 0 <= count <= 16
  claim 0.0 <= result <= 2.0 * F64(count)

  if count == 0 { 0.0 } else { area_sum(cover, count - 1) + share_of(cover, count - 1) }
}

spec fn ink_sum(cover: Cover, count: Int) -> F64 {
  require 0 <= count <= 16
  claim 0.0 <= result <= 500.0 * F64(count)

  if count == 0 { return 0.0 }
  ink_sum(cover, count - 1) + share_of(cover, count - 1) * F64(100 * ink_count(count - 1))
}

spec fn color_sum(press: Press, cover: Cover, count: Int) -> Lab {
  require 0 <= count <= 16
  claim result.is_within(600.0 * F64(count))

  if count == 0 { return Lab { l: 0.0, a: 0.0, b: 0.0 } }
  proof added_is_bounded(
    color_sum(press, cover, count - 1),
    share_of(cover, count - 1),
    press.swatches[count - 1],
    count,
  )
  added(color_sum(press, cover, count - 1), share_of(cover, count - 1), press.swatches[count - 1])
}

spec fn added(sum: Lab, share: F64, swatch: Lab) -> Lab {
  Lab { l: sum.l + share * swatch.l, a: sum.a + share * swatch.a, b: sum.b + share * swatch.b }
}

proof fn added_is_bounded(sum: Lab, share: F64, swatch: Lab, count: Int) {
  require 1 <= count <= 16,
    sum.is_within(600.0 * F64(count - 1)),
    0.0 <= share <= 1.1,
    swatch.is_measurable()
  claim added(sum, share, swatch).is_within(600.0 * F64(count))
}

proof fn prints_the_sum(press: Press, recipe: Recipe) {
  claim identical(press.predict(recipe), color_sum(press, press.cover(recipe), 16))

  mixes_the_sum(press, press.cover(recipe))
}

proof fn mixes_the_sum(press: Press, cover: Cover) {
  spec c = areas_for(cover.cyan)
  spec m = areas_for(cover.magenta)
  spec y = areas_for(cover.yellow)
  spec k = areas_for(cover.black)
  claim identical(mix(press.swatches, c, m, y, k), color_sum(press, cover, 16))
}

proof fn shares_add_up(cover: Cover) {
  claim near(area_sum(cover, 16), 1.0, 2e-12)
  claim near(ink_sum(cover, 16), cover.total(), 6e-10)

  four_shares(cover, 0, 0)
  four_shares(cover, 1, 0)
  four_shares(cover, 0, 1)
  four_shares(cover, 1, 1)
  (y, k) =
    ((area(cover.yellow, 0), area(cover.yellow, 1)), (area(cover.black, 0), area(cover.black, 1)))
  shares: [F64; 4] = [y.0 * k.0, y.1 * k.0, y.0 * k.1, y.1 * k.1]
  (first_two, last_two) = (cover.cyan + cover.magenta, cover.yellow + cover.black)
  two_inks_share(y, k, cover.yellow, cover.black)
  four_areas(
    [area_sum(cover, 4), area_sum(cover, 8), area_sum(cover, 12), area_sum(cover, 16)],
    shares,
    last_two,
  )
  four_inks(
    [ink_sum(cover, 4), ink_sum(cover, 8), ink_sum(cover, 12), ink_sum(cover, 16)],
    shares,
    first_two,
    last_two,
  )
}

proof fn two_inks_share(y: (F64, F64), k: (F64, F64), yellow: F64, black: F64) {
  require 0.0 <= y.0 <= 1.001, 0.0 <= y.1 <= 1.001, 0.0 <= k.0 <= 1.001, 0.0 <= k.1 <= 1.001
  require 0.0 <= yellow <= 100.0,
    near(y.0, 1.0 - yellow / 100.0, 2e-15),
    near(y.1, yellow / 100.0, 2e-15)
  require 0.0 <= black <= 100.0,
    near(k.0, 1.0 - black / 100.0, 2e-15),
    near(k.1, black / 100.0, 2e-15)
  claim are_shares([y.0 * k.0, y.1 * k.0, y.0 * k.1, y.1 * k.1], 1.0, yellow + black, 2e-14)
}

proof fn four_areas(sums: [F64; 4], s: [F64; 4], ink: F64) {
  require are_shares(s, 1.0, ink, 2e-14)
  require 0.0 <= sums[0] <= 40.0,
    0.0 <= sums[1] <= 40.0,
    0.0 <= sums[2] <= 40.0,
    0.0 <= sums[3] <= 40.0
  require near(sums[0], 0.0 + s[0], 2e-13), near(sums[1], sums[0] + s[1], 2e-13)
  require near(sums[2], sums[1] + s[2], 2e-13), near(sums[3], sums[2] + s[3], 2e-13)
  claim near(sums[3], 1.0, 2e-12)
}

proof fn four_inks(sums: [F64; 4], s: [F64; 4], base: F64, ink: F64) {
  require are_shares(s, 1.0, ink, 2e-14), 0.0 <= base <= 201.0
  require 0.0 <= sums[0] <= 1e4, 0.0 <= sums[1] <= 1e4, 0.0 <= sums[2] <= 1e4, 0.0 <= sums[3] <= 1e4
  require near(sums[0], 0.0 + s[0] * (base + 0.0), 1e-10)
  require near(sums[1], sums[0] + s[1] * (base + 100.0), 1e-10)
  require near(sums[2], sums[1] + s[2] * (base + 100.0), 1e-10)
  require near(sums[3], sums[2] + s[3] * (base + 200.0), 1e-10)
  claim near(sums[3], base + ink, 6e-10)
}

// What's added by the four swatches that have the same yellow and black.
proof fn four_shares(cover: Cover, y: Int, k: Int) {
  require 0 <= y <= 1, 0 <= k <= 1

  spec from = 4 * y + 8 * k
  spec both = area(cover.yellow, y) * area(cover.black, k)
  claim near(area_sum(cover, from + 4), area_sum(cover, from) + both, 2e-13)
  claim near(
    ink_sum(cover, from + 4),
    ink_sum(cover, from) + both * (cover.cyan + cover.magenta + F64(100 * (y + k))),
    1e-10,
  )

  (yellow, black) = (area(cover.yellow, y), area(cover.black, k))
  bare = area(cover.cyan, 0) * area(cover.magenta, 0) * yellow * black
  cyan = area(cover.cyan, 1) * area(cover.magenta, 0) * yellow * black
  magenta = area(cover.cyan, 0) * area(cover.magenta, 1) * yellow * black
  blue = area(cover.cyan, 1) * area(cover.magenta, 1) * yellow * black
  prove identical(share_of(cover, from), bare), identical(share_of(cover, from + 1), cyan)
  prove identical(share_of(cover, from + 2), magenta), identical(share_of(cover, from + 3), blue)
  prove ink_count(from) == y + k,
    ink_count(from + 1) == y + k + 1,
    ink_count(from + 2) == y + k + 1,
    ink_count(from + 3) == y + k + 2
  prove identical(
    area_sum(cover, from + 4),
    area_sum(cover, from) + bare + cyan + magenta + blue,
  ) by {
    unfold area_sum(cover, from + 4) 4
  }

  (none_more, one_more, two_more) =
    (F64(100 * (y + k)), F64(100 * (y + k + 1)), F64(100 * (y + k + 2)))
  prove identical(
    ink_sum(cover, from + 4),
    ink_sum(cover, from)
      + bare * none_more
      + cyan * one_more
      + magenta * one_more
      + blue * two_more,
  ) by {
    unfold ink_sum(cover, from + 4) 4
  }

  (c, m) =
    ((area(cover.cyan, 0), area(cover.cyan, 1)), (area(cover.magenta, 0), area(cover.magenta, 1)))
  four_products(c, m, cover.cyan, cover.magenta, yellow, black)
  four_terms(
    area_sum(cover, from),
    ink_sum(cover, from),
    [bare, cyan, magenta, blue],
    both,
    cover.cyan + cover.magenta,
    y + k,
  )
}

proof fn four_products(c: (F64, F64), m: (F64, F64), cyan: F64, magenta: F64, y: F64, k: F64) {
  require 0.0 <= c.0 <= 1.001,
    0.0 <= c.1 <= 1.001,
    0.0 <= m.0 <= 1.001,
    0.0 <= m.1 <= 1.001,
    0.0 <= y <= 1.001,
    0.0 <= k <= 1.001
  require 0.0 <= cyan <= 100.0, near(c.0, 1.0 - cyan / 100.0, 2e-15), near(c.1, cyan / 100.0, 2e-15)
  require 0.0 <= magenta <= 100.0,
    near(m.0, 1.0 - magenta / 100.0, 2e-15),
    near(m.1, magenta / 100.0, 2e-15)
  claim are_shares(
    [c.0 * m.0 * y * k, c.1 * m.0 * y * k, c.0 * m.1 * y * k, c.1 * m.1 * y * k],
    y * k,
    cyan + magenta,
    4e-14,
  )

  scaled_shares([c.0 * m.0, c.1 * m.0, c.0 * m.1, c.1 * m.1], cyan + magenta, y, k)
}

// Shares with neither ink, each ink and both make up an area, with that much ink on average.
spec fn are_shares(s: [F64; 4], area: F64, ink: F64, gap: F64) -> Bool {
  0.0 <= s[0] <= 1.1
    and 0.0 <= s[1] <= 1.1
    and 0.0 <= s[2] <= 1.1
    and 0.0 <= s[3] <= 1.1
    and 0.0 <= area <= 1.1
    and 0.0 <= ink <= 201.0
    and near(s[0] + s[1] + s[2] + s[3], area, gap)
    and near(s[1] + s[2] + 2.0 * s[3], area * ink / 100.0, gap)
}

proof fn scaled_shares(s: [F64; 4], ink: F64, y: F64, k: F64) {
  require are_shares(s, 1.0, ink, 2e-14), 0.0 <= y <= 1.001, 0.0 <= k <= 1.001
  claim are_shares([s[0] * y * k, s[1] * y * k, s[2] * y * k, s[3] * y * k], y * k, ink, 4e-14)
}

proof fn four_terms(areas: F64, inks: F64, s: [F64; 4], area: F64, ink: F64, solids: Int) {
  require 0.0 <= areas <= 40.0,
    0.0 <= inks <= 1e4,
    are_shares(s, area, ink, 4e-14),
    0 <= solids <= 2
  claim near(areas + s[0] + s[1] + s[2] + s[3], areas + area, 2e-13)
  claim near(
    inks
      + s[0] * F64(100 * solids)
      + s[1] * F64(100 * (solids + 1))
      + s[2] * F64(100 * (solids + 1))
      + s[3] * F64(100 * (solids + 2)),
    inks + area * (ink + F64(100 * solids)),
    1e-10,
  )
}

proof fn sums_are_above(
  press: Press,
  cover: Cover,
  slope: Lab,
  bonus: F64,
  floor: F64,
  count: Int,
) {
  require slope.is_within(3.0), 0.0 <= bonus <= 2e4, floor.abs() <= 1e7, 0 <= count <= 16
  require every i in 0..16 {
    slope.dot(press.swatches[i]) + bonus * F64(100 * ink_count(i)) >= floor
  }

  decreases count
  claim slope.dot(color_sum(press, cover, count)) + bonus * ink_sum(cover, count)
    >= floor * area_sum(cover, count) - 2e-5 * F64(count + 1)

  if count == 0 { return }
  last = count - 1
  sums_are_above(press, cover, slope, bonus, floor, last)
  stays_above(
    slope,
    bonus,
    floor,
    (color_sum(press, cover, last), ink_sum(cover, last), area_sum(cover, last)),
    (press.swatches[last], F64(100 * ink_count(last)), share_of(cover, last)),
    count,
  )
}

// `sums` and `next` each have a color, its ink and its share of the paper.
proof fn stays_above(
  slope: Lab,
  bonus: F64,
  floor: F64,
  sums: (Lab, F64, F64),
  next: (Lab, F64, F64),
  count: Int,
) {
  require slope.is_within(3.0), 0.0 <= bonus <= 2e4, floor.abs() <= 1e7, 0 <= count <= 16
  require sums.0.is_within(1e4), 0.0 <= sums.1 <= 1e4, 0.0 <= sums.2 <= 40.0
  require next.0.is_within(500.0), 0.0 <= next.1 <= 400.0, 0.0 <= next.2 <= 1.1
  require slope.dot(sums.0) + bonus * sums.1 >= floor * sums.2 - 2e-5 * F64(count)
  require slope.dot(next.0) + bonus * next.1 >= floor
  claim slope.dot(added(sums.0, next.2, next.0)) + bonus * (sums.1 + next.2 * next.1)
    >= floor * (sums.2 + next.2) - 2e-5 * F64(count + 1)
}

proof fn mean_is_above(height: F64, area: F64, ink: F64, total: F64, bonus: F64, floor: F64) {
  require height.abs() <= 1e5, 0.0 <= bonus <= 2e4, floor.abs() <= 1e7, 0.0 <= total <= 400.0
  require near(area, 1.0, 2e-12), 0.0 <= ink <= total + 1e-9
  require height + bonus * ink >= floor * area - 5e-4
  claim height + bonus * total >= floor - 1e-3
}
