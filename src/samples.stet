// Presses and colors for the tests and the benchmark. The swatches are typical of their papers, and
// aren't the measurements of any one press.

import random

import ./color { Lab }
import ./press { InkLimit, Percent, Press, Recipe, SmallestDot, Swatches }
import ./tints { Ink, Tint }

pub type Paper = coated | lightweight | newsprint

pub fn lab(l: F64, a: F64, b: F64) -> Lab { Lab { l, a, b } }

pub fn recipe(cyan: Int, magenta: Int, yellow: Int, black: Int) -> Recipe {
  Recipe { cyan, magenta, yellow, black }
}

pub fn press_for(paper: Paper, ink_limit: InkLimit, smallest_dot: SmallestDot = 1) -> Press {
  Press.new(swatches_for(paper), ink_limit, smallest_dot) catch _ {
    panic("a sample swatch is mistyped")
  }
}

// A sample press on a paper of another shade, which adds `a` and `b` to all of its swatches.
pub fn shaded_press(
  paper: Paper,
  a: F64,
  b: F64,
  ink_limit: InkLimit,
  smallest_dot: SmallestDot = 1,
) -> Press {
  Swatches { paper: bare, c, m, y, k, cm, cy, my, ck, mk, yk, cmy, cmk, cyk, myk, cmyk } =
    swatches_for(paper)
  swatches = [bare, c, m, y, k, cm, cy, my, ck, mk, yk, cmy, cmk, cyk, myk, cmyk]
  press_of(swatches.map(x => lab(x.l, x.a + a, x.b + b)), ink_limit, smallest_dot)
}

pub fn tint(ink: Ink, amount: Percent, l: F64, a: F64, b: F64) -> Tint {
  Tint { ink, amount, color: lab(l, a, b) }
}

// The tints on a control strip, for the coated paper.
pub const strip: List<Tint> = [
  tint(:cyan, 25, 82.9, -9.9, -16.1),
  tint(:cyan, 50, 72.1, -19.6, -29.1),
  tint(:cyan, 75, 62.7, -28.7, -40.5),
  tint(:magenta, 25, 81.7, 19.5, -2.2),
  tint(:magenta, 50, 69.3, 38.6, -2.5),
  tint(:magenta, 75, 58.0, 56.9, -2.7),
  tint(:yellow, 25, 93.2, -1.5, 23.0),
  tint(:yellow, 50, 91.6, -2.8, 47.2),
  tint(:yellow, 75, 90.2, -4.0, 70.6),
  tint(:black, 25, 72.6, 0.0, -1.5),
  tint(:black, 50, 51.7, 0.0, -1.0),
  tint(:black, 75, 32.6, 0.0, -0.5),
]

pub fn coated_with(
  tints: [Tint],
  ink_limit: InkLimit = 300,
  smallest_dot: SmallestDot = 1,
) -> Press {
  Press.with_tints(swatches_for(:coated), ink_limit, tints, smallest_dot)
}

// How a press's dots spread:
// - gaining: smoothly, from 10 points of loss at 50% to 25 of gain.
// - clipped: with some gain, but small dots vanish and shadows fill in.
// - noisy: with some gain, and measured at every amount, to within a point.
// - stepped: like no real ones, in long flats and steep climbs.
// - jumpy: the same, and one more percent can add any coverage. In the others it adds 0.02 at most.
pub type Dots = gaining | clipped | noisy | stepped | jumpy

// A sample press with drawn tints.
pub fn tinted_press(
  paper: Paper,
  ink_limit: InkLimit,
  dots: Dots,
  seed: Int,
  smallest_dot: SmallestDot = 1,
) -> Press {
  var rng = random.new(seed), drawn = List<Tint>()
  s = swatches_for(paper)
  for ink in Ink.all {
    (bare, solid) = (s.paper, [s.c, s.m, s.y, s.k][Int(ink)])
    var (last, covered) = (0, 0.0)
    for (amount, wanted) in drawn_points(dots, edit rng) {
      steepest = if dots is :jumpy { 100.0 } else { 1.999 }
      least = max(covered, 100.0 - steepest * F64(100 - amount))
      covered = max(min(wanted, min(covered + steepest * F64(amount - last), 100.0)), least)
      last = amount
      t = covered / 100.0
      (l, a, b) = (solid.l - bare.l, solid.a - bare.a, solid.b - bare.b)
      drawn.push(tint(ink, amount, bare.l + t * l, bare.a + t * a, bare.b + t * b))
    }
  }

  Press.with_tints(s, ink_limit, drawn, smallest_dot) catch _ { panic("a drawn tint is refused") }
}

// Rising amounts, each with a percentage of the paper for it to cover.
fn drawn_points(dots: Dots, edit rng: random.Rng) -> List<(Int, F64)> {
  gain = if dots is :gaining { 35.0 * rng.float() - 10.0 } else { 15.0 * rng.float() }
  quarters = [25, 50, 75].map(amount => (amount, gained(amount, gain)))
  match dots {
    :gaining => quarters
    :clipped => [(1 + rng.below(6), 0.0)] + quarters + [(88 + rng.below(12), 100.0)]
    :noisy => List.filled_by(99, at => (at + 1, gained(at + 1, gain) + scatter(edit rng)))
    :stepped | :jumpy => {
      amounts = List.filled_by(6, _ => 1 + rng.below(99))
      Set.of(amounts)
        .keys()
        .sorted()
        .map(amount => (amount, F64(amount) + 90.0 * scatter(edit rng)))
    }
  }
}

fn gained(amount: Int, gain: F64) -> F64 {
  F64(amount) + gain * F64(amount * (100 - amount)) / 2500.0
}

// A press whose inks mix like no real ones.
pub fn odd_press(seed: Int, ink_limit: InkLimit, smallest_dot: SmallestDot = 1) -> Press {
  press_of(random_colors(seed, 16), ink_limit, smallest_dot)
}

pub fn press_of(s: [Lab], limit: InkLimit, smallest_dot: SmallestDot = 1) -> Press {
  swatches = Swatches {
    paper: s[0],
    c: s[1],
    m: s[2],
    y: s[3],
    k: s[4],
    cm: s[5],
    cy: s[6],
    my: s[7],
    ck: s[8],
    mk: s[9],
    yk: s[10],
    cmy: s[11],
    cmk: s[12],
    cyk: s[13],
    myk: s[14],
    cmyk: s[15],
  }

  Press.new(swatches, limit, smallest_dot) catch _ { panic("a sample swatch is mistyped") }
}

// A color of any lightness and hue. Most are muted, as cloth is, and about half can't be printed.
pub fn random_color(edit rng: random.Rng) -> Lab {
  lightness = 100.0 * rng.float()
  chroma = 110.0 * rng.float().powi(2)
  hue = (360.0 * rng.float()).to_radians()
  lab(lightness, chroma * hue.cos(), chroma * hue.sin())
}

pub fn random_colors(seed: Int, count: Size) -> List<Lab> {
  var rng = random.new(seed)
  List.filled_by(count, _ => random_color(edit rng))
}

// A color from a season's library. A fifth of them crowd around black, navy and off-white. The rest
// are of every hue and mostly muted, and about a quarter of all can't be printed in a magazine.
pub fn season_color(edit rng: random.Rng) -> Lab {
  if rng.below(5) == 0 {
    center = [lab(15.0, 0.5, -1.0), lab(21.0, 4.0, -18.0), lab(90.0, 0.5, 5.0)][rng.below(3)]
    return lab(
      center.l + 6.0 * scatter(edit rng),
      center.a + 3.0 * scatter(edit rng),
      center.b + 4.0 * scatter(edit rng),
    )
  }

  lightness = 18.0 + 72.0 * rng.float()
  chroma = 2.0 + 62.0 * rng.float().powi(2)
  hue = (360.0 * rng.float()).to_radians()
  lab(lightness, chroma * hue.cos(), chroma * hue.sin())
}

// A recipe within the limit, in which many amounts are 0, small or 100. A full one has no ink to
// spare.
pub fn drawn_recipe(edit rng: random.Rng, limit: Int, is_full: Bool) -> Recipe {
  var amounts = [0; 4], order = [0, 1, 2, 3], left = limit
  rng.shuffle(edit order)
  for ink in order {
    amounts[ink] = min([0, rng.below(12), rng.below(101), rng.below(101), 100][rng.below(5)], left)
    left -= amounts[ink]
  }

  rng.shuffle(edit order)
  for ink in order {
    more = if is_full { min(left, 100 - amounts[ink]) } else { 0 }
    amounts[ink] += more
    left -= more
  }

  recipe(amounts[0], amounts[1], amounts[2], amounts[3])
}

// A number from -1 to 1, most often near 0.
fn scatter(edit rng: random.Rng) -> F64 { rng.float() - rng.float() }

// The owner's words for a print that isn't washed out. This and `degrees_between` are written apart
// from the package's own, so that the tests don't share a slip in those.
pub fn keeps_color(cloth: Lab, printed: Lab) -> Bool {
  3.0 * printed.a.hypot(printed.b) >= cloth.a.hypot(cloth.b)
    and degrees_between(cloth, printed) <= 25.0
}

// Whether every ink is used either not at all, or at the press's smallest dot or more.
pub fn fits_plate(press: Press, inks: Recipe) -> Bool {
  [inks.cyan, inks.magenta, inks.yellow, inks.black].all(n => n == 0 or n >= press.smallest_dot)
}

pub fn degrees_between(x: Lab, y: Lab) -> F64 {
  turn = (x.b.atan2(x.a) - y.b.atan2(y.a)).abs().to_degrees()
  min(turn, 360.0 - turn)
}

pub fn swatches_for(paper: Paper) -> Swatches {
  match paper {
    :coated => Swatches {
      paper: lab(95.0, 0.0, -2.0),
      c: lab(55.0, -37.0, -50.0),
      m: lab(48.0, 74.0, -3.0),
      y: lab(89.0, -5.0, 93.0),
      k: lab(16.0, 0.0, 0.0),
      cm: lab(24.0, 22.0, -46.0),
      cy: lab(50.0, -65.0, 27.0),
      my: lab(47.0, 68.0, 48.0),
      ck: lab(11.3, -8.6, -10.2),
      mk: lab(11.7, 13.9, 1.3),
      yk: lab(15.7, -3.1, 11.7),
      cmy: lab(23.0, 0.0, 0.0),
      cmk: lab(7.9, 5.8, -5.9),
      cyk: lab(11.9, -12.5, 4.2),
      myk: lab(12.6, 9.7, 7.1),
      cmyk: lab(8.7, -0.1, 2.1),
    }
    :lightweight => Swatches {
      paper: lab(89.0, 0.0, 3.0),
      c: lab(56.0, -37.0, -42.0),
      m: lab(47.0, 71.0, -4.0),
      y: lab(84.0, -1.0, 88.0),
      k: lab(20.0, 1.0, 2.0),
      cm: lab(27.0, 17.0, -44.0),
      cy: lab(49.0, -59.0, 27.0),
      my: lab(46.0, 65.0, 46.0),
      ck: lab(14.0, -7.0, -7.0),
      mk: lab(14.0, 12.0, 2.0),
      yk: lab(19.0, -2.0, 12.0),
      cmy: lab(27.0, -2.0, -1.0),
      cmk: lab(11.0, 3.0, -5.0),
      cyk: lab(15.0, -10.0, 5.0),
      myk: lab(15.0, 9.0, 7.0),
      cmyk: lab(11.0, 0.0, 1.0),
    }
    :newsprint => Swatches {
      paper: lab(82.0, 0.0, 3.0),
      c: lab(57.0, -23.0, -27.0),
      m: lab(54.0, 44.0, -2.0),
      y: lab(78.0, -3.0, 58.0),
      k: lab(36.0, 1.0, 4.0),
      cm: lab(41.0, 7.0, -22.0),
      cy: lab(53.0, -34.0, 17.0),
      my: lab(52.0, 41.0, 25.0),
      ck: lab(33.0, -5.0, -3.0),
      mk: lab(33.0, 8.0, 2.0),
      yk: lab(35.0, 0.0, 10.0),
      cmy: lab(40.0, 0.0, 1.0),
      cmk: lab(31.0, 2.0, -2.0),
      cyk: lab(33.0, -7.0, 5.0),
      myk: lab(33.0, 7.0, 6.0),
      cmyk: lab(30.0, 0.0, 2.0),
    }
  }
}
