// Checks the flags against a search of every recipe that the limit allows. Each color is given an
// allowed difference a little over the least that any recipe reaches, and mustn't then be flagged.

import parallel

import inkmatch { Fabric, Lab, Press }

import ../src/samples { Paper, lab, press_for, random_colors, recipe }

// Rounding accounts for the 0.75. The search measures hue as a straight distance, and CIE94 as an
// angle, and the two drift apart for a color that's missed by more than 10.
fn slack(least: F64) -> F64 { max(0.75, 0.075 * least) }

// The model is a straight line in cyan, so only its ends are predicted. Lightness is part of the
// difference, so a recipe whose lightness alone is too far off needn't be measured.
fn least_error(press: Press, target: Lab) -> F64 {
  var least = F64.infinity()
  for k in 0..=100 {
    for y in 0..=100 {
      for m in 0..=min(100, press.ink_limit - k - y) {
        (from, to) = (press.predict(recipe(0, m, y, k)), press.predict(recipe(100, m, y, k)))
        for c in 0..=min(100, press.ink_limit - k - y - m) {
          t = F64(c) / 100.0
          l = from.l + t * (to.l - from.l)
          if (l - target.l).abs() >= least { continue }
          printed = lab(l, from.a + t * (to.a - from.a), from.b + t * (to.b - from.b))
          least = min(least, inkmatch.difference(target, printed))
        }
      }
    }
  }

  least
}

fn main() -> u8 {
  var missed = 0
  for paper in Paper.all {
    for limit in [150, 240, 300] {
      press = press_for(paper, limit)
      colors = random_colors(limit + Int(paper), 200)
      leasts = parallel.map(colors, target => least_error(press, target))
      var worst = 0.0
      for at, target in colors {
        allowed = leasts[at] + slack(leasts[at])
        found = inkmatch.match_fabrics(press, [Fabric { color: target }], allowed)[0]
        worst = max(worst, found.error - leasts[at])
        if found.is_flagged {
          missed += 1
          Console.print(
            "  {target}: {found.recipe} is off by {found.error}, and the best by {leasts[at]}"
          )
        }
      }

      Console.print("{paper} at {limit}%: at most {worst.to_fixed(2)} worse than the best recipe")
    }
  }

  if missed == 0 { 0 } else { 1 }
}
