// Has the referee judge the recipes of drawn fabrics that are flagged, on drawn presses. An
// argument gives the number of presses of each kind, for a longer run.

import parallel
import random

import inkmatch { Lab, Press }

import ../src/referee
import ../src/samples {
  Dots, Paper, lab, odd_press, press_for, random_color, season_color, shaded_press, tinted_press,
}
import ../src/test_helpers { match_for }

type Kind = sample | shaded | tinted | odd

fn main() -> u8 {
  presses = Env.args().get(0)?.to_int() else 400
  var problems = List<Text>()
  for kind in Kind.all {
    found = parallel.filled_by(presses, seed => problems_on(kind, seed)).flat_map(own => own)
    Console.print("{kind}: {found.size} of {100 * presses} went wrong")
    problems.extend(found.first_items(3))
  }

  for problem in problems { Console.print(problem) }
  if problems.is_empty() { 0 } else { 1 }
}

fn problems_on(kind: Kind, seed: Int) -> List<Text> {
  var rng = random.new(seed)
  press = drawn_press(kind, seed, edit rng)
  var problems = List<Text>()
  for at in 0..100 {
    // A flag is most in doubt if the allowed difference is a little under the fabric's usual error.
    cloth = drawn_color(edit rng)
    allowed = if at % 4 == 0 {
      max(match_for(press, cloth, 2.0).error - 1.5 * rng.float(), 0.0)
    } else {
      2.0
    }

    found = match_for(press, cloth, allowed)
    if found.is_flagged and referee.fault_in(press, cloth, found.recipe, allowed) is some(fault) {
      problems.push("{kind} press {seed}: {fault}")
    }
  }

  problems
}

// Half have a limit like a real press's, and a third hold every dot.
fn drawn_press(kind: Kind, seed: Int, edit rng: random.Rng) -> Press {
  paper = Paper.all[rng.below(3)]
  limit = if rng.below(2) == 0 { 200 + rng.below(141) } else { rng.below(401) }
  dot = [1, 10, 2 + rng.below(8)][rng.below(3)]
  match kind {
    :sample => press_for(paper, limit, dot)
    :shaded => shaded_press(paper, 16.0 * rng.float() - 4.0, 26.0 * rng.float() - 6.0, limit, dot)
    :tinted => tinted_press(paper, limit, Dots.all[rng.below(5)], seed, dot)
    :odd => odd_press(seed, limit, dot)
  }
}

// Any color, a season's, a pale one, a deep one, a neon, or a gray that's pure or nearly so.
fn drawn_color(edit rng: random.Rng) -> Lab {
  x = random_color(edit rng)
  match rng.below(7) {
    0 => x
    1 | 2 => season_color(edit rng)
    3 => lab(75.0 + x.l / 5.0, x.a / 4.0, x.b / 4.0)
    4 => lab(20.0 + x.l / 4.0, x.a, x.b)
    5 => lab(85.0 + x.l / 4.0, x.a, x.b)
    else => lab(x.l, (x.a / 10.0).round(), (x.b / 10.0).round())
  }
}
