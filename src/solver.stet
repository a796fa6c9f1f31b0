// The fast solver, which takes a list of fabrics through the stages in choice.stet. It finds their
// usual recipes together, in lanes, and skips the searches that gamut.stet shows would find
// nothing.

part proofs/solver

import ./all_recipes
import ./choice
import ./color { Lab, Tolerance, difference }
import ./curve { Areas }
import ./drain
import ./fair { Draft }
import ./gamut { Tolerances }
import ./lanes { Model }
import ./plain
import ./plate
import ./press { Press, Recipe, SmallestDot, mix }
import ./print { Print }
import ./rescue
import ./rows { HalfLane, width, zeros }
import ./tuning

pub data Fabric { color: Lab, locked: Recipe? = none }

pub type Match {
  pub readonly recipe: Recipe,
  pub readonly printed: Lab,
  pub readonly error: F64,
  pub readonly is_flagged: Bool,
}

// Stands in a list for a match that hasn't been found yet.
pub const blank = Match {
  recipe: Recipe { cyan: 0, magenta: 0, yellow: 0, black: 0 },
  printed: Lab { l: 0.0, a: 0.0, b: 0.0 },
  error: 0.0,
  is_flagged: false,
}

const no_floor = -F64.infinity()

pub spec fn is_answer(found: Match, press: Press, fabric: Fabric, allowed: Tolerance) -> Bool {
  opaque

  is_chosen(found.recipe, press, fabric, allowed)
    and is_measured(found, press, fabric.color, allowed)
}

// The recipe is the brand's, or else the plain solver's.
spec fn is_chosen(recipe: Recipe, press: Press, fabric: Fabric, allowed: Tolerance) -> Bool {
  recipe == (fabric.locked else choice.recipe_for(press, fabric.color, allowed))
}

// The color, the error and the flag are those of the recipe.
spec fn is_measured(found: Match, press: Press, cloth: Lab, allowed: Tolerance) -> Bool {
  identical(found.printed, press.predict(found.recipe))
    and identical(found.error, difference(cloth, found.printed))
    and found.is_flagged == not (found.error <= allowed)
}

// Fills in each fabric's match.
pub fn solve(press: Press, fabrics: [Fabric], allowed: Tolerance, edit matches: [Match]) {
  require matches.size == fabrics.size
  proved require every fabric in fabrics { fabric.color.is_measurable() }
  claim never panics
  claim terminates
  claim every at, found in matches { is_answer(found, press, fabrics[at], allowed) }

  solve_as_usual(press, fabrics, allowed, edit matches)
  model = lanes.model_of(press)
  floors = floors_under(press, fabrics, matches, allowed)
  for at, fabric in fabrics {
    finish(edit matches[at], press, model, fabric, allowed, floors[at])
  }
}

// Takes one fabric from its usual recipe to its answer. The stages have their numbers in
// choice.stet. No recipe's error is under `floor`.
inline fn finish(
  edit found: Match,
  press: Press,
  model: Model,
  fabric: Fabric,
  allowed: Tolerance,
  floor: F64,
) {
  proved require is_usual(found, press, fabric, allowed)
  proved require is_floor(floor, press, fabric.color)
  proved require identical(model, plain.model_of(press))
  claim is_answer(found, press, fabric, allowed)

  if fabric.locked is not none { return }
  (cloth, dot, usual) = (fabric.color, press.smallest_dot, found.recipe)
  spec stages = choice.stages_for(press, cloth, allowed)
  prove usual == stages.usual

  // Stage 2 is the rescue.
  rescue_if_needed(edit found, press, cloth, allowed, 1)
  with_every_dot = Draft { print: found.print(), is_rescued: found.recipe != usual }

  // Stage 3 takes small dots out, which leaves the draft.
  if dot > 1 and found.recipe.has_dots_under(dot) {
    found = Match.of(plate.without_small_dots(press, model, cloth, allowed, usual), allowed)
    rescue_if_needed(edit found, press, cloth, allowed, dot)
  }

  prove found.recipe == stages.draft
  if not found.is_flagged { return }

  // Stages 4 and 5 each trade. A fabric keeps the answer that a plate with every dot would get, if
  // this plate holds it, and only that plate's trade can say what that is. If it has small dots,
  // the draft is traded among the recipes that have none.
  var answer = quick_trade(press, cloth, allowed, with_every_dot, 1, floor)
  prove answer == stages.traded
  if answer.has_dots_under(dot) {
    answer = quick_trade(press, cloth, allowed, Draft { print: found.print() }, dot, floor)
  }

  prove answer == stages.answer
  if answer == found.recipe { return }
  found.recipe = answer
  found.measure(press, cloth, allowed)
}

// Skips the first of a trade's searches, if the floor shows that it would find nothing.
inline fn quick_trade(
  press: Press,
  cloth: Lab,
  allowed: Tolerance,
  draft: Draft,
  dot: SmallestDot,
  floor: F64,
) -> Recipe {
  proved require is_floor(floor, press, cloth)
  claim result == fair.trade(press, cloth, allowed, draft, dot)

  if draft.print.error > allowed and draft.bar(allowed) <= floor {
    fair.with_true_hue(press, cloth, draft.print, dot).recipe
  } else {
    fair.trade(press, cloth, allowed, draft, dot)
  }
}

inline fn rescue_if_needed(
  edit found: Match,
  press: Press,
  cloth: Lab,
  allowed: Tolerance,
  dot: SmallestDot,
) {
  proved require is_measured(found, press, cloth, allowed)
  claim found.recipe == choice.after_rescue(press, cloth, allowed, old found.recipe, dot)
  claim is_measured(found, press, cloth, allowed)

  if not found.is_flagged { return }
  found.recipe = rescue.color_keeper(press, cloth, found.printed, dot) else return
  found.measure(press, cloth, allowed)
}

// Stage 1, which gives each unlocked fabric its usual recipe.
fn solve_as_usual(press: Press, fabrics: [Fabric], allowed: Tolerance, edit matches: [Match]) {
  require matches.size == fabrics.size
  proved require every fabric in fabrics { fabric.color.is_measurable() }
  claim every at, found in matches { is_usual(found, press, fabrics[at], allowed) }

  var cloths = List<Lab>()
  cloths.reserve(fabrics.size)
  for at, fabric in fabrics {
    invariant cloths.size == unlocked_before(fabrics, at)
    invariant every i in 0..at {
      if fabrics[i].locked is none {
        unlocked_before(fabrics, i) < cloths.size
          and identical(cloths[unlocked_before(fabrics, i)], fabrics[i].color)
      }
    }

    if fabric.locked is none { cloths.push(fabric.color) }
  }

  favored = lanes.best_recipes(press, cloths, tuning.hue_weight)
  var used = 0
  for at, fabric in fabrics {
    invariant used == unlocked_before(fabrics, at)

    matches[at].recipe = fabric.locked else favored[used]
    if fabric.locked is none { used += 1 }
  }

  measure(press, fabrics, allowed, edit matches)

  near_misses = worth_retrying(press, fabrics, matches, allowed)
  missed = fabrics_at(fabrics, near_misses)
  closest = lanes.best_recipes(press, missed.map(fabric => fabric.color), 1.0)
  var retries = closest.map(recipe => Match { ..blank, recipe })
  measure(press, missed, allowed, edit retries)
  for at, fabric in missed {
    reach_if_needed(edit retries[at], press, fabric.color, allowed)
  }

  spec firsts = matches
  prove every k, found in matches {
    near_misses.has(k) or is_usual(found, press, fabrics[k], allowed)
  } by {
    first_stands(found, press, fabrics[k], allowed)
  }

  prove every i, at in near_misses {
    is_usual(
      if is_better(retries[i], firsts[at], fabrics[at]) { retries[i] } else { firsts[at] },
      press,
      fabrics[at],
      allowed,
    )
  } by {
    retry_decides(firsts[at], retries[i], press, fabrics[at], allowed)
  }

  for i, at in near_misses {
    invariant every k, found in matches {
      is_usual(found, press, fabrics[k], allowed)
        or (identical(found, firsts[k]) and near_misses[i..].has(k))
    }

    if is_better(retries[i], matches[at], fabrics[at]) { matches[at] = retries[i] }
  }
}

// With tints, a retry that's still flagged gets a search of all the recipes.
inline fn reach_if_needed(edit retry: Match, press: Press, cloth: Lab, allowed: Tolerance) {
  proved require retry.recipe == plain.best_for(press, cloth, 1.0)
  proved require is_measured(retry, press, cloth, allowed)
  claim retry.recipe == choice.closest_recipe(press, cloth, allowed)
  claim is_measured(retry, press, cloth, allowed)

  if not retry.is_flagged or press.guide.is_straight { return }
  retry.recipe = all_recipes.unflagged(press, cloth, allowed, 1) else return
  retry.measure(press, cloth, allowed)
}

fn is_better(retry: Match, first: Match, fabric: Fabric) -> Bool {
  not retry.is_flagged or drain.is_drained(fabric.color, first.printed, retry.printed)
}

// With a closure in place of this loop, a program that adds the package couldn't prove that it
// never panics.
fn fabrics_at(fabrics: [Fabric], positions: [Int]) -> List<Fabric> {
  proved require every at in positions { 0 <= at < fabrics.size }
  claim result.size == positions.size,
    every i, at in positions { identical(result[i], fabrics[at]) }

  var picked = List<Fabric>()
  picked.reserve(positions.size)
  for at in positions { picked.push(fabrics[at]) }
  picked
}

// Holding on to the hue can leave a color outside the allowed difference when a slightly different
// hue would be inside, or drain the color. Returns the positions of the fabrics where either may
// have happened.
fn worth_retrying(
  press: Press,
  fabrics: [Fabric],
  matches: [Match],
  allowed: Tolerance,
) -> List<Int> {
  require matches.size == fabrics.size
  claim every at in result { 0 <= at < fabrics.size and is_miss(matches[at], fabrics[at]) }
  claim every at, found in matches {
    if is_miss(found, fabrics[at]) {
      result.has(at) or is_hopeless(found, press, fabrics[at], allowed)
    }
  }

  // A large error doesn't show that a color is hopeless, since the first search may have ended far
  // from the best recipe.
  var misses = misses_in(fabrics, matches)
  count = misses.size
  spec all = misses

  // A color that no recipe reaches isn't worth another search, if it has its hue.
  var kept = 0
  for from in 0..count by width {
    spec done = min(from, count)

    invariant 0 <= kept <= done, every i in done..count { misses[i] == all[i] }

    lanes_used = min(width, count - from)
    is_out =
      out_of_reach(press, fabrics, matches, misses[from..from + lanes_used], [allowed; width])
    for lane in 0..lanes_used {
      invariant 0 <= kept <= from + lane, every i in from + lane..count { misses[i] == all[i] }
      invariant every i in 0..from + lane {
        misses[..kept].has(all[i]) or is_hopeless(matches[all[i]], press, fabrics[all[i]], allowed)
      }

      at = misses[from + lane]
      misses[kept] = at
      kept += Int(
        (((is_out >> lane) & 1) == 0) | drain.has_lost_hue(fabrics[at].color, matches[at].printed)
      )
    }
  }

  misses.truncate(kept)
  misses
}

// For each fabric, an error that no recipe gets under. For most flagged ones that's the bar for a
// trade, and for the rest it's a useless one.
fn floors_under(
  press: Press,
  fabrics: [Fabric],
  matches: [Match],
  allowed: Tolerance,
) -> List<F64> {
  require matches.size == fabrics.size
  proved require every fabric in fabrics { fabric.color.is_measurable() }
  claim result.size == fabrics.size
  claim every at, floor in result { is_floor(floor, press, fabrics[at].color) }

  misses = misses_in(fabrics, matches)
  var floors = List.filled(fabrics.size, no_floor)
  for from in 0..misses.size by width {
    group = misses[from..min(from + width, misses.size)]
    var bars: Tolerances = [0.0; width]
    for lane, at in group {
      bar = Draft { print: matches[at].print() }.bar(allowed)
      if bar > 0.0 { bars[lane] = bar }
    }

    is_out = out_of_reach(press, fabrics, matches, group, bars)
    for lane, at in group {
      floors[at] = if ((is_out >> lane) & 1) == 1 { bars[lane] } else { no_floor }
    }
  }

  floors
}

// The positions of the unlocked fabrics that are flagged.
inline fn misses_in(fabrics: [Fabric], matches: [Match]) -> List<Int> {
  require matches.size == fabrics.size
  claim result == range_list(0, fabrics.size).filter(i => is_miss(matches[i], fabrics[i]))
  claim every at in result { 0 <= at < fabrics.size and is_miss(matches[at], fabrics[at]) }

  var misses = List.filled(fabrics.size, 0), count = 0
  for at, found in matches {
    // The misses so far are at the front, and the next slot is written whether or not it's kept.
    invariant misses[..count] == range_list(0, at).filter(i => is_miss(matches[i], fabrics[i]))

    misses[count] = at
    count += Int(is_miss(found, fabrics[at]))
  }

  misses.truncate(count)
  misses
}

// Has a bit for each of the fabrics at these positions that no recipe brings within its tolerance.
inline fn out_of_reach(
  press: Press,
  fabrics: [Fabric],
  matches: [Match],
  group: [Int],
  tolerances: Tolerances,
) -> u16 {
  proved require matches.size == fabrics.size, group.size <= width
  proved require every at in group { 0 <= at < fabrics.size }
  claim every lane, at in group {
    if has_bit(result, lane) and fabrics[at].color.is_measurable() {
      gamut.is_unreachable(press, fabrics[at].color, tolerances[lane])
    }
  }

  var cloth = [zeros; 3], printed = [zeros; 3]
  for lane, at in group {
    invariant every j in 0..lane { gamut.holds(cloth, j, fabrics[group[j]].color) }

    (x, y) = (fabrics[at].color, matches[at].printed)
    (cloth[0][lane], cloth[1][lane], cloth[2][lane]) = (F32(x.l), F32(x.a), F32(x.b))
    (printed[0][lane], printed[1][lane], printed[2][lane]) = (F32(y.l), F32(y.a), F32(y.b))
  }

  gamut.out_of_reach(press, cloth, printed, tolerances)
}

inline fn is_miss(found: Match, fabric: Fabric) -> Bool {
  found.is_flagged & (fabric.locked is none)
}

// Fills in the rest of each match from its recipe, for eight at a time.
simd fn measure(press: Press, fabrics: [Fabric], allowed: Tolerance, edit matches: [Match]) {
  require matches.size == fabrics.size
  claim every at, found in matches { found.recipe == (old matches)[at].recipe }
  claim every at, found in matches { is_measured(found, press, fabrics[at].color, allowed) }

  for from in 0..fabrics.size - 7 by 8 {
    invariant every i in 0..from { is_measured(matches[i], press, fabrics[i].color, allowed) }

    var inks = [[[0.0; 8]; 2]; 4], cloth = [[0.0; 8]; 3], printed = [[0.0; 8]; 3], errors = [0.0; 8]
    for lane in 0..8 {
      invariant every j in 0..lane {
        identical(areas_in(inks, j), press.areas(matches[from + j].recipe))
          and identical(lab_in(cloth, j), fabrics[from + j].color)
      }

      ([c, m, y, k], color) = (press.areas(matches[from + lane].recipe), fabrics[from + lane].color)
      (inks[0][0][lane], inks[1][0][lane], inks[2][0][lane], inks[3][0][lane]) =
        (c[0], m[0], y[0], k[0])
      (inks[0][1][lane], inks[1][1][lane], inks[2][1][lane], inks[3][1][lane]) =
        (c[1], m[1], y[1], k[1])
      (cloth[0][lane], cloth[1][lane], cloth[2][lane]) = (color.l, color.a, color.b)
    }

    for lane in 0..8 {
      invariant every j in 0..lane {
        identical(lab_in(printed, j), press.predict(matches[from + j].recipe))
          and identical(errors[j], difference(fabrics[from + j].color, lab_in(printed, j)))
      }

      [c, m, y, k] = areas_in(inks, lane)
      color = mix(press.swatches, c, m, y, k)
      (printed[0][lane], printed[1][lane], printed[2][lane]) = (color.l, color.a, color.b)
      errors[lane] =
        difference(Lab { l: cloth[0][lane], a: cloth[1][lane], b: cloth[2][lane] }, color)
    }

    for lane in 0..8 {
      edit found = matches[from + lane]
      found.printed = Lab { l: printed[0][lane], a: printed[1][lane], b: printed[2][lane] }
      (found.error, found.is_flagged) = (errors[lane], not (errors[lane] <= allowed))
    }
  }

  for at in fabrics.size - fabrics.size % 8..fabrics.size {
    matches[at].measure(press, fabrics[at].color, allowed)
  }
}

inline fn areas_in(inks: [[[F64; 8]; 2]; 4], lane: HalfLane) -> [Areas; 4] {
  [
    [inks[0][0][lane], inks[0][1][lane]],
    [inks[1][0][lane], inks[1][1][lane]],
    [inks[2][0][lane], inks[2][1][lane]],
    [inks[3][0][lane], inks[3][1][lane]],
  ]
}

inline fn Match.measure(edit self, press: Press, cloth: Lab, allowed: Tolerance) {
  @printed = press.predict(@recipe)
  @error = difference(cloth, @printed)
  @is_flagged = not (@error <= allowed)
}

inline fn Match.of(own: Print, allowed: Tolerance) -> Match {
  Match {
    recipe: own.recipe,
    printed: own.color,
    error: own.error,
    is_flagged: not (own.error <= allowed),
  }
}

inline fn Match.print(self) -> Print { Print { recipe: @recipe, color: @printed, error: @error } }
