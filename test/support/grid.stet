// Holds the package's recipes against a grid of rival ones. Each check returns a line for every
// fabric that fails it.

import parallel

import inkmatch { Lab, Press, Recipe, difference }

import ../../src/choice
import ../../src/lanes
import ../../src/plain
import ../../src/samples { degrees_between, keeps_color, lab, random_colors, recipe }
import ../../src/test_helpers { matches_for }
import ../../src/tuning

pub data Rival { inks: Recipe, printed: Lab }

// A third are dark, which is where the ink limit matters, and a third are as light as neon cloth.
// Few drawn ones are like the last, a dark magenta that a tight limit can turn gray.
pub fn fabric_colors(seed: Int) -> List<Lab> {
  drawn = random_colors(seed, 2000)
    .flat_map(x => [x, lab(0.4 * x.l, x.a, x.b), lab(85.0 + 0.25 * x.l, x.a, x.b)])
  drawn + [lab(39.0, 49.0, -11.0)]
}

pub fn rivals_on(press: Press, step: Int) -> List<Rival> {
  rivals_from(press, List.filled_by(11, n => step * n))
}

// Every recipe that's made of these 11 amounts.
pub fn rivals_from(press: Press, amounts: [Int]) -> List<Rival> {
  List
    .filled_by(11.pow(4), n => [n % 11, n / 11 % 11, n / 121 % 11, n / 1331])
    .map(([c, m, y, k]) => recipe(amounts[c], amounts[m], amounts[y], amounts[k]))
    .filter(inks => inks.total() <= press.ink_limit)
    .map(inks => Rival { inks, printed: press.predict(inks) })
}

// By a search's own measure, no rival may be visibly better than what it finds.
pub fn short_searches(press: Press, rivals: [Rival], cloths: [Lab]) -> List<Text> {
  model = plain.model_of(press)
  [tuning.hue_weight, 1.0].flat_map(weight => {
    recipes = lanes.best_recipes(press, cloths, weight)
    parallel
      .filled_by(cloths.size, at => {
        (cloth, miss) = (cloths[at], plain.miss_from(model, cloths[at], weight))
        to_beat = size_of(miss, press, recipes[at]) - 1.0
        rivals
          .first_where(rival => {
            is_in_running(rival, cloth, F64(to_beat)) and size_of(miss, press, rival.inks) < to_beat
          })
          .map(rival => "the search for {cloth} ends at {recipes[at]}, short of {rival.inks}")
      })
      .filter_map(problem => problem)
  })
}

fn size_of(miss: plain.Miss, press: Press, inks: Recipe) -> F32 {
  error = miss.errors([
    F32(100.0 * press.coverage(:cyan, inks.cyan)),
    F32(100.0 * press.coverage(:magenta, inks.magenta)),
    F32(100.0 * press.coverage(:yellow, inks.yellow)),
    F32(100.0 * press.coverage(:black, inks.black)),
  ])
  plain.dot(error, error).sqrt()
}

// Hue may cost some error, but a rival mustn't be clearly closer if its hue is just as true. A
// rival that's over 25 degrees off doesn't count, since a gray may rightly be chosen over a wrong
// tint. Nor does a washed-out one count against a recipe that keeps the color.
pub fn poor_choices(press: Press, rivals: [Rival], cloths: [Lab]) -> List<Text> {
  matches = matches_for(press, cloths)
  parallel
    .filled_by(cloths.size, at => {
      (cloth, found) = (cloths[at], matches[at])
      (to_beat, own_hue) = (found.error - 1.5, degrees_between(cloth, found.printed))
      rivals
        .first_where(rival => {
          is_in_running(rival, cloth, to_beat)
            and difference(cloth, rival.printed) < to_beat
            and degrees_between(cloth, rival.printed) <= min(own_hue, 25.0)
            and (keeps_color(cloth, rival.printed) or not keeps_color(cloth, found.printed))
        })
        .map(
          rival => "{cloth} gets {found.recipe}, though {rival.inks} is closer and as true in hue"
        )
    })
    .filter_map(problem => problem)
}

// A colorful fabric that's flagged mustn't be washed out if a rival keeps its color for at most 3
// more error.
pub fn washed_out(press: Press, rivals: [Rival], cloths: [Lab]) -> List<Text> {
  matches = matches_for(press, cloths)
  parallel
    .filled_by(cloths.size, at => {
      (cloth, found) = (cloths[at], matches[at])
      if not found.is_flagged or cloth.chroma() < 8.0 or keeps_color(cloth, found.printed) {
        return none
      }

      keeper_within(rivals, cloth, found.error + 3.0)
        .map(inks => "{cloth} is washed out by {found.recipe}, though {inks} keeps its color")
    })
    .filter_map(problem => problem)
}

// A recipe that replaces the usual one has to keep the color for at most 5 more error, and be
// within 2 of any rival that keeps it. A trade that follows no rescue is for fair_trades.stet.
pub fn poor_rescues(press: Press, rivals: [Rival], cloths: [Lab]) -> List<Text> {
  matches = matches_for(press, cloths)
  parallel
    .filled_by(cloths.size, at => {
      (cloth, found, stages) = (cloths[at], matches[at], choice.stages_for(press, cloths[at], 2.0))
      usual = stages.refitted
      if found.recipe == usual or stages.draft == usual { return none }
      cost = found.error - difference(cloth, press.predict(usual))
      if cost > 5.0 or not keeps_color(cloth, found.printed) {
        return "{cloth} gives up {usual} for {found.recipe}, which is washed out or costs too much"
      }

      keeper_within(rivals, cloth, found.error - 2.0)
        .map(inks => "{cloth} gets {found.recipe}, though {inks} keeps its color and is far closer")
    })
    .filter_map(problem => problem)
}

fn keeper_within(rivals: [Rival], cloth: Lab, most_error: F64) -> Recipe? {
  rivals
    .first_where(rival => {
      is_in_running(rival, cloth, most_error)
        and difference(cloth, rival.printed) <= most_error
        and keeps_color(cloth, rival.printed)
    })
    .map(rival => rival.inks)
}

// Lightness is part of every measure, so this saves working out the rest for most rivals.
fn is_in_running(rival: Rival, cloth: Lab, to_beat: F64) -> Bool {
  (rival.printed.l - cloth.l).abs() < to_beat
}

// Prints the first few problems, and returns the script's exit code.
pub fn report(problems: [Text]) -> u8 {
  for problem in problems.first_items(10) { Console.print(problem) }
  Console.print("{problems.size} recipes were beaten")
  if problems.is_empty() { 0 } else { 1 }
}
