// Turns an ink's measured tints into its curve, or says which tint is wrong.

import ./color { Lab, difference }
import ./curve { Curve, Percents, rises_to }
import ./press { Percent }

pub type Ink = cyan | magenta | yellow | black

// The measured color of one ink, alone on the paper.
pub data Tint { ink: Ink, amount: Percent, color: Lab }

// If several apply to a tint, the first is the one that's reported.
pub table TintFault | wording: Str {
  bad_amount        | "is 0 or 100, or is given twice"
  unmeasurable      | "isn't a measurable Lab color"
  faint_solid       | "is of an ink whose solid is too like the paper"
  falls_short       | "covers clearly less than a smaller tint"
  unlike_ink        | "is too far from the color that's predicted for it"
}

pub data BadTint { ink: Ink, amount: Percent, reason: TintFault }

BadTint is Shown {
  fn text(self) -> Text { "the tint {@ink.name} {@amount} {@reason.wording}" }
}

// A solid has to be this far from the paper, for a tint to be placed between them.
const least_contrast = 1.0

// Noise may leave a tint this many points of coverage under a smaller one. The last digit keeps
// rounding from refusing a tint that falls short by exactly 2.
const most_shortfall = 2.000_000_001

// A tint may be this far from the color that's predicted for it.
const most_error = 8.0

// The tints of other inks are passed over.
pub fn curve_for(ink: Ink, paper: Lab, solid: Lab, tints: [Tint]) -> Curve fails BadTint {
  require paper.is_measurable(), solid.is_measurable()

  var own = tints.filter(tint => tint.ink == ink)
  own.sort_by_int(tint => tint.amount)

  var percents = [0.0; 101], known: Percent = 0
  for at, tint in own {
    is_repeated = at + 1 < own.size and own[at + 1].amount == tint.amount
    if is_repeated or not (known < tint.amount < 100) { fail tint.refused(:bad_amount) }
    draw_line(edit percents, known, tint.amount, tint.percent(paper, solid, percents[known]))
    known = tint.amount
  }

  draw_line(edit percents, known, 100, 100.0)
  Curve.of(percents)
}

// The percentage of the paper that a tint covers, if the smaller tints cover up to `floor`.
fn Tint.percent(self, paper: Lab, solid: Lab, floor: F64) -> F64 fails BadTint {
  proved require paper.is_measurable(), solid.is_measurable(), 0.0 <= floor <= 100.0
  claim if succeeds { floor <= result <= 100.0 }

  if not @color.is_measurable() { fail @refused(:unmeasurable) }

  (line, offset) = (minus(solid, paper), minus(@color, paper))
  if dot(line, line).sqrt() < least_contrast { fail @refused(:faint_solid) }

  measured = 100.0 * (dot(offset, line) / dot(line, line)).clamp(0.0, 1.0)
  if floor - measured > most_shortfall { fail @refused(:falls_short) }

  percent = max(measured, floor)
  predicted = moved(paper, line, percent / 100.0)
  if difference(@color, predicted) > most_error { fail @refused(:unlike_ink) }
  percent
}

fn Tint.refused(self, reason: TintFault) -> BadTint {
  BadTint { ink: @ink, amount: @amount, reason }
}

// Runs the percentages in a straight line, from that of one amount to `top` at another.
fn draw_line(edit percents: Percents, from: Percent, to: Percent, top: F64) {
  proved require from < to, rises_to(percents, from), percents[from] <= top <= 100.0
  claim rises_to(percents, to), identical(percents[to], top)

  bottom = percents[from]
  for amount in from + 1..to {
    invariant rises_to(percents, amount - 1), percents[amount - 1] <= top

    // Rounding mustn't make a nearly flat line fall.
    on_line = bottom + (top - bottom) * F64(amount - from) / F64(to - from)
    percents[amount] = on_line.clamp(percents[amount - 1], top)
  }

  percents[to] = top
}

fn minus(x: Lab, y: Lab) -> Lab { Lab { l: x.l - y.l, a: x.a - y.a, b: x.b - y.b } }

fn dot(x: Lab, y: Lab) -> F64 { x.l * y.l + x.a * y.a + x.b * y.b }

fn moved(from: Lab, way: Lab, far: F64) -> Lab {
  Lab { l: from.l + far * way.l, a: from.a + far * way.a, b: from.b + far * way.b }
}
