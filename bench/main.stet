// Times the package on random fabrics, about half of which can't be printed.

import extra/timing

import ../inkmatch { Fabric }
import ../src/lanes
import ../src/plain
import ../src/samples { press_for, random_colors }
import ../src/tuning { hue_weight }

const count = 10_000

fn main() {
  colors = random_colors(1, count)
  fabrics = colors.map(shade => Fabric { color: shade })
  matches = inkmatch.match_fabrics(press_for(:coated, 300), fabrics)
  presses = timing.inputs([press_for(:coated, 300)])
  report = timing.run(timing.Options { rounds: 20 }, (edit bench) => {
    bench.time("plain search", presses, press => plain.best_recipes(press, colors, hue_weight))
    bench.time("lanes search", presses, press => lanes.best_recipes(press, colors, hue_weight))
    bench.time("match_fabrics", presses, press => inkmatch.match_fabrics(press, fabrics))
    bench.time("alike_pairs", timing.inputs([1.0]), within => inkmatch.alike_pairs(matches, within))
  })

  Console.print("{count} fabrics")
  Console.print(report.text())
}
