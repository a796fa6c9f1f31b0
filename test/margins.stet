// Tries the F32 margins in a built program, on colors that are as near a limit as an F64 can be.
// Random colors are almost never near enough for a margin to matter.

import random

import ../src/alike
import ../src/color { Lab, difference, mutual_difference }
import ../src/gamut
import ../src/press { Press }
import ../src/reach { Reach }
import ../src/rows { width }
import ../src/samples { Dots, Paper, lab, press_for, press_of, recipe, tinted_press }
import ../src/test_helpers { in_every_lane }

// Each has the largest lightness, and the largest a and b.
const ranges = [(95.0, 0.0), (95.0, 60.0), (200.0, 500.0)]
const tolerances = [1e-6, 1e-3, 0.1, 1.0, 10.0, 39.0, 90.0]

fn main() {
  var rng = random.new(8)
  for (l, ab) in ranges {
    for within in tolerances {
      colors = List.filled_by(400, _ => any_color(edit rng, l, ab))
      edges = colors.map(x => edge_from(x, any_direction(x, edit rng), within))
      check_pairs(colors + edges.map(edge => edge.0) + edges.map(edge => edge.1), within)
      for at, x in colors {
        check_cuts(x, edges[at].0, within)
        check_cuts(edges[at].0, x, within)
      }
    }
  }

  for _ in 0..20_000 { check_gamut(edit rng, dots: none) }
  for at in 0..5000 { check_gamut(edit rng, Dots.all[at % Dots.all.size]) }
}

fn signed(edit rng: random.Rng) -> F64 { 2.0 * rng.float() - 1.0 }

fn any_color(edit rng: random.Rng, l: F64, ab: F64) -> Lab {
  lab(l * rng.float(), ab * signed(edit rng), ab * signed(edit rng))
}

// Straight along an axis, or toward gray or away, a color gets furthest for its difference.
fn any_direction(from: Lab, edit rng: random.Rng) -> Lab {
  (l, a, b) = (signed(edit rng), signed(edit rng), signed(edit rng))
  match rng.below(5) {
    0 => lab(l, 0.0, 0.0)
    1 => lab(0.0, a, 0.0)
    2 => lab(0.0, 0.0, b)
    3 if from.chroma() > 0.0 => lab(0.0, a * from.a / from.chroma(), a * from.b / from.chroma())
    else => lab(l, a, b)
  }
}

fn moved(from: Lab, way: Lab, far: F64) -> Lab {
  lab(from.l + far * way.l, from.a + far * way.a, from.b + far * way.b)
}

// The last color in a direction that's alike, and the first that isn't. It goes 250 at most, which
// keeps every color within what the fast search takes.
fn edge_from(x: Lab, way: Lab, within: F64) -> (Lab, Lab) {
  var near = 0.0, far = 250.0 / max(way.chroma(), 1.0)
  for _ in 0..80 {
    middle = (near + far) / 2.0
    if mutual_difference(x, moved(x, way, middle)) <= within { near = middle } else { far = middle }
  }

  (moved(x, way, near), moved(x, way, far))
}

fn check_pairs(colors: [Lab], within: F64) {
  if alike.pairs(colors, x => x, within) != alike.plain_pairs(colors, within) {
    panic("a pair at the limit was decided wrongly")
  }
}

// A cut seldom falls just where it could part two colors, so this asks how far one may reach.
fn check_cuts(x: Lab, y: Lab, within: F64) {
  size = [100.0, x.l.abs(), y.l.abs(), x.chroma(), y.chroma()].max() else panic("there are five")
  margins = Reach.new(within, size)
  sideways = max((F32(x.a) - F32(y.a)).abs(), (F32(x.b) - F32(y.b)).abs())
  if (F32(x.l) - F32(y.l)).abs() >= margins.outer
      or sideways >= margins.sideways(F32(y.a), F32(y.b)) {
    panic("a cut could part two alike colors")
  }
}

// The solids and their overprints are the corners of what a press can print, so for many cloths
// one of them is the very nearest color.
fn check_gamut(edit rng: random.Rng, dots: Dots?) {
  [c, m, y, k] =
    [0; 4].map(_ => [0, 100, 0, 100, rng.below(101)][rng.below(5)]) else panic("four inks")
  inks = recipe(c, m, y, k)
  machine = if dots is some(kind) {
    tinted_press(Paper.all[rng.below(3)], inks.total(), kind, rng.below(1_000_000))
  } else {
    any_press(edit rng, inks.total())
  }

  printed = machine.predict(inks)
  for far in [1e-5, 1e-3, 0.1, 3.0, 40.0, 200.0] {
    cloth = moved(printed, any_direction(printed, edit rng), far)
    if not cloth.is_measurable() { continue }
    if gamut.out_of_reach(
      machine,
      in_every_lane(cloth),
      in_every_lane(printed),
      [difference(cloth, printed); width],
    ) != 0 {
      panic("a color that a recipe reaches was ruled out")
    }
  }
}

fn any_press(edit rng: random.Rng, limit: Int) -> Press {
  if rng.below(2) == 0 { return press_for(Paper.all[rng.below(3)], limit) }
  press_of(List.filled_by(16, _ => any_color(edit rng, 200.0, 500.0)), limit)
}
