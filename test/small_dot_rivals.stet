// Compares the two solvers on presses with a smallest dot, and holds their recipes against the
// rivals that have no small dots. It also checks that hue is still favored.

import inkmatch { Lab, Press }

import ../src/choice
import ../src/samples {
  Dots, Paper, degrees_between, fits_plate, lab, press_for, random_colors, tinted_press,
}
import ../src/test_helpers { matches_for, usable }
import ./support/grid {
  Rival, fabric_colors, poor_choices, poor_rescues, report, rivals_from, rivals_on, washed_out,
}
import ./support/solvers { compare_solvers }

fn main() -> u8 {
  var problems = List<Text>()
  for paper in Paper.all {
    for dot in [3, 5, 10] {
      for limit in [100, 240] {
        dots = [Dots.gaining, Dots.clipped, Dots.noisy][(Int(paper) + dot) % 3]
        var found = problems_on(press_for(paper, limit), press_for(paper, limit, dot))
        found.append(
          problems_on(
            tinted_press(paper, limit, dots, dot),
            tinted_press(paper, limit, dots, dot, dot),
          )
        )
        problems.append(found.map(problem => "{paper} at {limit}%, dot {dot}: {problem}"))
      }
    }
  }

  report(problems)
}

// `before` is the same press with a smallest dot of 1.
fn problems_on(before: Press, press: Press) -> List<Text> {
  dot = press.smallest_dot
  compare_solvers(press, random_colors(dot, 200))

  // Pale colors are the ones that miss small dots most.
  drawn = fabric_colors(dot)[..1200]
    + random_colors(dot, 600).map(x => lab(70.0 + x.l / 4.0, x.a / 8.0, x.b / 8.0))
  (firsts, matches) = (matches_for(before, drawn), matches_for(press, drawn))
  var cloths = List<Lab>(), problems = List<Text>()
  for at, first in firsts {
    if not fits_plate(press, first.recipe) {
      cloths.push(drawn[at])
    } else if matches[at] != first {
      problems.push("{drawn[at]} gives up {first.recipe} for {matches[at].recipe}")
    }
  }

  pale = rivals_from(press, [0] + List.filled_by(10, n => dot + 2 * n))
  all = (rivals_on(press, step: 10) + pale).filter(rival => usable(press, rival.inks) == rival.inks)
  problems.append(washed_out(press, all, cloths) + poor_rescues(press, all, cloths))
  problems.append(poor_choices(press, all, cloths) + lost_hues(press, all, cloths))
  problems
}

// A colorful fabric that's flagged mustn't be over 5 degrees off in hue, if a rival is within 1
// degree for no more than 0.5 of added error. A rescue only has to keep the color, as it does on
// any plate, so `poor_rescues` judges those.
fn lost_hues(press: Press, all: [Rival], cloths: [Lab]) -> List<Text> {
  var problems = List<Text>()
  for at, found in matches_for(press, cloths) {
    cloth = cloths[at]
    if not found.is_flagged
        or cloth.chroma() < 20.0
        or degrees_between(cloth, found.printed) <= 5.0
        or found.recipe != choice.stages_for(press, cloth, 2.0).refitted {
      continue
    }

    if all.first_where(
      rival => inkmatch.difference(cloth, rival.printed) <= found.error + 0.5
        and degrees_between(cloth, rival.printed) <= 1.0
        and samples.keeps_color(cloth, rival.printed)
    ) is some(rival) {
      problems.push("{cloth} gets {found.recipe}, though {rival.inks} has its hue")
    }
  }

  problems
}
