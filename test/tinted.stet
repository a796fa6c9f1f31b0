// Checks that a color which some recipe prints exactly isn't flagged, on presses with drawn tints.

import parallel
import random

import inkmatch { Fabric, Recipe }

import ../src/samples { Dots, Paper, recipe, tinted_press }

fn main() -> u8 {
  var flagged = 0
  for dots in Dots.all {
    errors = parallel.filled_by(1500, seed => errors_on(dots, seed)).flat_map(own => own)
    (poor, missed) = (errors.count(error => error > 1.0), errors.count(error => error > 2.0))
    Console.print("{dots}: of {errors.size}, {poor} are off by over 1, and {missed} by over 2")
    flagged += missed
  }

  if flagged == 0 { 0 } else { 1 }
}

// Half of the recipes have no ink to spare, since those are the hardest to find.
fn errors_on(dots: Dots, seed: Int) -> List<F64> {
  var rng = random.new(seed)
  limit = 1 + rng.below(400)
  press = tinted_press(Paper.all[seed % 3], limit, dots, seed)
  fabrics = List.filled_by(200, at => {
    Fabric { color: press.predict(drawn_recipe(edit rng, limit, is_full: at % 2 == 0)) }
  })

  matches = inkmatch.match_fabrics(press, fabrics) catch _ { panic("a print isn't measurable") }
  matches.map(found => found.error)
}

// Many amounts are 0, small or 100.
pub fn drawn_recipe(edit rng: random.Rng, limit: Int, is_full: Bool) -> Recipe {
  var amounts = [0; 4], order = [0, 1, 2, 3], left = limit
  rng.shuffle(edit order)
  for ink in order {
    amounts[ink] = min([0, rng.below(12), rng.below(101), rng.below(101), 100][rng.below(5)], left)
    left -= amounts[ink]
  }

  rng.shuffle(edit order)
  for ink in order {
    more = if is_full { min(left, 100 - amounts[ink]) } else { 0 }
    amounts[ink] += more
    left -= more
  }

  recipe(amounts[0], amounts[1], amounts[2], amounts[3])
}
