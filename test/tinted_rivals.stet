// Compares the two solvers, and holds recipes against a grid of rivals, on presses with drawn
// tints.

import ../src/samples { Dots, Paper, random_colors, tinted_press }
import ./support/grid {
  fabric_colors, poor_choices, poor_rescues, report, rivals_on, short_searches, washed_out,
}
import ./support/solvers { compare_solvers }

fn main() -> u8 {
  var problems = List<Text>()
  for dots in Dots.all {
    for at, limit in [0, 100, 150, 240, 300, 400] {
      press = tinted_press(Paper.all[at % 3], limit, dots, limit)
      compare_solvers(press, random_colors(limit, 500))
    }

    for paper in Paper.all {
      for limit in [100, 240] { problems.append(problems_on(paper, limit, dots)) }
    }
  }

  report(problems)
}

// Colors have to be kept with any tints. The local search can end short under a tight limit, or
// with curves like no real ones, as README.md says.
fn problems_on(paper: Paper, limit: Int, dots: Dots) -> List<Text> {
  press = tinted_press(paper, limit, dots, limit + Int(paper))
  grid = rivals_on(press, step: 10)
  cloths = fabric_colors(limit)[..1500]
  with_pale = grid + rivals_on(press, step: 2)
  var found = washed_out(press, with_pale, cloths) + poor_rescues(press, with_pale, cloths)
  if dots is :gaining | :clipped | :noisy {
    found.append(poor_choices(press, grid, cloths))
    if limit >= 175 { found.append(short_searches(press, grid, cloths)) }
  }

  found.map(problem => "{paper} at {limit}% with {dots} dots: {problem}")
}
