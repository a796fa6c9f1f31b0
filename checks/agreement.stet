// Checks that the lanes give the plain solver's recipes in a built program. Tests in .tests files
// run vector code a lane at a time.

import ../src/samples { Paper, odd_press, press_for, random_colors }
import ../test/support/solvers { compare_solvers }

fn main() {
  for limit in [0, 100, 150, 240, 300, 400] {
    cloths = random_colors(limit, 3000)
    for paper in Paper.all { compare_solvers(press_for(paper, limit), cloths) }

    // On these the two searches can end far apart, so skipping the second one shows.
    for seed in 12..18 { compare_solvers(odd_press(seed, limit), cloths[..1000]) }
  }
}
