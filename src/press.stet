// A press, and the mixing model that says what color a recipe prints on it.

part proofs/press

import ./color { Lab, near }
import ./curve { Areas, Curve, areas_for }
import ./guide { Guide }
import ./tints { BadTint, Ink, Tint, curve_for }

pub type Percent = Int where 0 <= it <= 100

// An ink's place among the four, in the order of `Ink`.
pub type InkIndex = Int where 0 <= it < 4

// The most ink that one spot may carry. 400 allows all four solids.
pub type InkLimit = Int where 0 <= it <= 400

// The least amount of an ink, other than none, that the plate holds evenly.
pub type SmallestDot = Int where 1 <= it <= 10

pub data Recipe { cyan: Percent, magenta: Percent, yellow: Percent, black: Percent }

pub fn Recipe.total(self) -> Int { @cyan + @magenta + @yellow + @black }

Recipe is Shown {
  fn text(self) -> Text { "C{@cyan} M{@magenta} Y{@yellow} K{@black}" }
}

// The measured colors of the bare paper, of each solid ink, and of each overprint of solids.
pub data Swatches {
  paper: Lab,
  c: Lab,
  m: Lab,
  y: Lab,
  k: Lab,
  cm: Lab,
  cy: Lab,
  my: Lab,
  ck: Lab,
  mk: Lab,
  yk: Lab,
  cmy: Lab,
  cmk: Lab,
  cyk: Lab,
  myk: Lab,
  cmyk: Lab,
}

// The index of a swatch has a bit for each ink: 1 for cyan, 2 magenta, 4 yellow and 8 black.
// The curves are in that order too.
pub type Press {
  pub readonly swatches: [Lab; 16],
  pub readonly ink_limit: InkLimit,
  pub readonly smallest_dot: SmallestDot,
  internal readonly curves: [Curve; 4],
  internal readonly guide: Guide,
}
  claim every swatch in @swatches { swatch.is_measurable() }

Press is Equal

const swatch_names: List<Text> =
  "paper c m cm y cy my cmy k ck mk cmk yk cyk myk cmyk".words().map(name => "{name}")

// A swatch isn't a color that an instrument could report. The name is its field in Swatches.
pub data BadSwatch { name: Text }

BadSwatch is Shown {
  fn text(self) -> Text { "the swatch {@name} isn't a measurable Lab color" }
}

pub fn Press.new(measured: Swatches, ink_limit: InkLimit, smallest_dot: SmallestDot = 1) -> Press
    fails BadSwatch {
  claim fails == not are_measurable(measured)
  claim if succeeds {
    result.ink_limit == ink_limit and result.smallest_dot == smallest_dot
  }

  Swatches { paper, c, m, y, k, cm, cy, my, ck, mk, yk, cmy, cmk, cyk, myk, cmyk } = measured
  swatches = [paper, c, m, cm, y, cy, my, cmy, k, ck, mk, cmk, yk, cyk, myk, cmyk]
  if swatches.find_where(swatch => not swatch.is_measurable()) is some(at) {
    fail BadSwatch { name: swatch_names[at] }
  }

  Press { swatches, ink_limit, smallest_dot, curves: [curve.straight; 4], guide: guide.straight }
}

// Describes a press by its tints too, which may be in any order. An ink needn't have any.
pub fn Press.with_tints(
  measured: Swatches,
  ink_limit: InkLimit,
  tints: [Tint],
  smallest_dot: SmallestDot = 1,
) -> Press fails BadSwatch | BadTint {
  claim never panics
  claim terminates
  claim if succeeds {
    result.ink_limit == ink_limit and result.smallest_dot == smallest_dot
  }

  solids = Press.new(measured, ink_limit, smallest_dot)
  curves = [
    curve_for(:cyan, measured.paper, measured.c, tints),
    curve_for(:magenta, measured.paper, measured.m, tints),
    curve_for(:yellow, measured.paper, measured.y, tints),
    curve_for(:black, measured.paper, measured.k, tints),
  ]

  Press { ..solids, curves, guide: Guide.of(curves) }
}

spec fn are_measurable(s: Swatches) -> Bool {
  [s.paper, s.c, s.m, s.y, s.k, s.cm, s.cy, s.my].all(swatch => swatch.is_measurable())
    and [s.ck, s.mk, s.yk, s.cmy, s.cmk, s.cyk, s.myk, s.cmyk].all(swatch => swatch.is_measurable())
}

// How much of the paper an amount of an ink hides, from 0 to 1.
pub fn Press.coverage(self, ink: Ink, amount: Percent) -> F64 {
  claim 0.0 <= result <= 1.0
  claim if amount == 0 { result == 0.0 }
  claim if amount == 100 { result == 1.0 }

  @curves[Int(ink)].coverage(amount)
}

pub proof fn more_never_covers_less(press: Press, ink: Ink, less: Percent, more: Percent) {
  claim if less <= more { press.coverage(ink, less) <= press.coverage(ink, more) }
}

internal inline fn Press.areas(self, recipe: Recipe) -> [Areas; 4] {
  [
    @curves[0].areas[recipe.cyan],
    @curves[1].areas[recipe.magenta],
    @curves[2].areas[recipe.yellow],
    @curves[3].areas[recipe.black],
  ]
}

// The recipe that covers the same with the least of each ink.
internal inline fn Press.thinned(self, recipe: Recipe) -> Recipe {
  claim result.total() <= recipe.total(), @wastes_no_ink(result)

  Recipe {
    cyan: @curves[0].thinnest[recipe.cyan],
    magenta: @curves[1].thinnest[recipe.magenta],
    yellow: @curves[2].thinnest[recipe.yellow],
    black: @curves[3].thinnest[recipe.black],
  }
}

// No smaller amount of any of its inks covers as much.
pub spec fn Press.wastes_no_ink(self, recipe: Recipe) -> Bool {
  opaque

  @needs(:cyan, recipe.cyan)
    and @needs(:magenta, recipe.magenta)
    and @needs(:yellow, recipe.yellow)
    and @needs(:black, recipe.black)
}

// What the press asks of every unlocked recipe.
internal spec fn Press.accepts(self, recipe: Recipe) -> Bool {
  recipe.total() <= @ink_limit
    and @wastes_no_ink(recipe)
    and not recipe.has_dots_under(@smallest_dot)
}

spec fn Press.needs(self, ink: Ink, amount: Percent) -> Bool {
  every less in 0..amount { @coverage(ink, less) < @coverage(ink, amount) }
}

// The recipe without its amounts that are under `dot`.
internal inline fn Recipe.cleared(self, dot: SmallestDot) -> Recipe {
  Recipe {
    cyan: if @cyan < dot { 0 } else { @cyan },
    magenta: if @magenta < dot { 0 } else { @magenta },
    yellow: if @yellow < dot { 0 } else { @yellow },
    black: if @black < dot { 0 } else { @black },
  }
}

internal inline fn Recipe.has_dots_under(self, dot: SmallestDot) -> Bool { @cleared(dot) != self }

// The least of each ink, other than none, that a recipe can use with no dots under `dot`.
internal inline fn Press.floors(self, dot: SmallestDot) -> [Percent; 4] {
  [
    @curves[0].floor_for(dot),
    @curves[1].floor_for(dot),
    @curves[2].floor_for(dot),
    @curves[3].floor_for(dot),
  ]
}

// No recipe within the ink limit has percentages of coverage that add up to more than this.
internal fn Press.coverage_limit(self) -> InkLimit { @most_coverage(@ink_limit) }

internal fn Press.most_coverage(self, ink: InkLimit) -> InkLimit {
  gain = @curves[0].most_gain + @curves[1].most_gain + @curves[2].most_gain + @curves[3].most_gain
  min(ink + gain, 400)
}

// The color that a recipe prints, by Neugebauer's model: halftone dots overlap at random, and each
// swatch counts by the share of the paper that has just its inks. Mixing in Lab, which is a cube
// root of reflectance, amounts to the Yule-Nielsen correction with n = 3.
pub fn Press.predict(self, recipe: Recipe) -> Lab {
  [c, m, y, k] = @areas(recipe)
  mix(@swatches, c, m, y, k)
}

// The same for areas that have been looked up, in a form that vector code can use.
pub inline fn mix(
  swatches: [Lab; 16],
  cyan: Areas,
  magenta: Areas,
  yellow: Areas,
  black: Areas,
) -> Lab {
  var l = 0.0, a = 0.0, b = 0.0
  for inks in 0..16 {
    share = cyan[inks % 2] * magenta[inks / 2 % 2] * yellow[inks / 4 % 2] * black[inks / 8]
    l += share * swatches[inks].l
    a += share * swatches[inks].a
    b += share * swatches[inks].b
  }

  Lab { l, a, b }
}
