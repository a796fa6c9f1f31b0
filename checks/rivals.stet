// Checks the recipes for colors that a press can't print, against every recipe in steps of 10%, and
// every pale one in steps of 2%.

import ../src/samples { Paper, press_for }
import ../test/support/grid {
  fabric_colors, poor_choices, poor_rescues, report, rivals_on, short_searches, washed_out,
}

fn main() -> u8 {
  var problems = List<Text>()
  for paper in Paper.all {
    for limit in [100, 150, 200, 220, 240, 300, 400] {
      press = press_for(paper, limit)
      rivals = rivals_on(press, step: 10)
      cloths = fabric_colors(limit)
      var found = short_searches(press, rivals, cloths)
      with_pale = rivals + rivals_on(press, step: 2)
      found.append(washed_out(press, with_pale, cloths))
      found.append(poor_rescues(press, with_pale, cloths))
      found.append(poor_choices(press, rivals, cloths))
      problems.append(found.map(problem => "{paper} at {limit}%: {problem}"))
    }
  }

  report(problems)
}
