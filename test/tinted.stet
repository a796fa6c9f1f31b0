// Checks that a color which some recipe prints exactly isn't flagged, on presses with drawn tints.

import parallel
import random

import ../src/samples { Dots, Paper, drawn_recipe, tinted_press }
import ../src/test_helpers { matches_for }

fn main() -> u8 {
  var flagged = 0
  for dots in Dots.all {
    errors = parallel.filled_by(1500, seed => errors_on(dots, seed)).flat_map(own => own)
    (poor, missed) = (errors.count(error => error > 1.0), errors.count(error => error > 2.0))
    Console.print("{dots}: of {errors.size}, {poor} are off by over 1, and {missed} by over 2")
    flagged += missed
  }

  if flagged == 0 { 0 } else { 1 }
}

// Half of the recipes have no ink to spare, since those are the hardest to find.
fn errors_on(dots: Dots, seed: Int) -> List<F64> {
  var rng = random.new(seed)
  limit = 1 + rng.below(400)
  press = tinted_press(Paper.all[seed % 3], limit, dots, seed)
  cloths =
    List.filled_by(200, at => press.predict(drawn_recipe(edit rng, limit, is_full: at % 2 == 0)))
  matches_for(press, cloths).map(found => found.error)
}
