// Checks that a fabric isn't flagged if a recipe without small dots prints it within 1.25. An
// argument gives the number of presses of each kind, for a longer run.

import parallel
import random

import inkmatch { Lab, difference }

import ../src/samples { Dots, Paper, drawn_recipe, fits_plate, lab, press_for, tinted_press }
import ../src/test_helpers { matches_for, usable }

fn main() -> u8 {
  presses = Env.args().get(0)?.to_int() else 1500
  var problems = List<Text>()
  for dots in [none] + Dots.all.map(kind => some(kind)) {
    found = parallel.filled_by(presses, seed => problems_on(dots, seed)).flat_map(own => own)
    Console.print("{dots?.name else "no tints"}: {found.size} of {200 * presses} went wrong")
    problems.extend(found.first_items(3))
  }

  for problem in problems { Console.print(problem) }
  if problems.is_empty() { 0 } else { 1 }
}

fn problems_on(dots: Dots?, seed: Int) -> List<Text> {
  var rng = random.new(seed)
  (paper, limit, dot) = (Paper.all[seed % 3], 1 + rng.below(400), 2 + rng.below(9))
  press = if dots is some(kind) {
    tinted_press(paper, limit, kind, seed, dot)
  } else {
    press_for(paper, limit, dot)
  }

  rivals = List.filled_by(200, at => {
    inks = drawn_recipe(
      edit rng,
      if at % 4 == 1 { min(limit, 1 + rng.below(60)) } else { limit },
      is_full: at % 2 == 0,
    )
    usable(press, inks)
  })

  cloths = rivals.map(inks => just_within(press.predict(inks), edit rng))
  var problems = List<Text>()
  for at, found in matches_for(press, cloths) {
    if found.is_flagged or not fits_plate(press, found.recipe) {
      problems.push(
        "{paper} at {limit}%, seed {seed}, dot {dot}: {cloths[at]} gets {found.recipe}, and not {rivals[at]}"
      )
    }
  }

  problems
}

// A color in any direction from this one, which it misses by almost 1.25.
fn just_within(printed: Lab, edit rng: random.Rng) -> Lab {
  var (l, a, b) = (4.0 * rng.float() - 2.0, 12.0 * rng.float() - 6.0, 12.0 * rng.float() - 6.0)
  loop {
    cloth = lab(printed.l + l, printed.a + a, printed.b + b)
    if difference(cloth, printed) <= 1.25 { return cloth }
    (l, a, b) = (0.98 * l, 0.98 * a, 0.98 * b)
  }
}
