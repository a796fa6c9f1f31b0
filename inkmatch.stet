// Finds the cyan, magenta, yellow and black that print most like a fabric.

pub module

part src/proofs/inkmatch

import parallel

import ./src/alike
import ./src/choice
import ./src/color
import ./src/fair
import ./src/press as presses
import ./src/print { Print }
import ./src/rescue
import ./src/solver
import ./src/tints
import ./src/tuning

pub type Lab = color.Lab
pub type Tolerance = color.Tolerance
pub type Percent = presses.Percent
pub type InkLimit = presses.InkLimit
pub type SmallestDot = presses.SmallestDot
pub type Recipe = presses.Recipe
pub type Swatches = presses.Swatches
pub type Press = presses.Press
pub type BadSwatch = presses.BadSwatch
pub type Ink = tints.Ink
pub type Tint = tints.Tint
pub type BadTint = tints.BadTint
pub type TintFault = tints.TintFault
pub type Pair = alike.Pair

// How far a sample looks from its standard, by CIE94. About 1 is just visible.
pub fn difference(standard: Lab, sample: Lab) -> F64 { color.difference(standard, sample) }

// A fabric's measured color, and its brand's recipe if it has to be printed with that.
pub type Fabric = solver.Fabric

// A fabric's `recipe`, the color that's `printed` by it, and the `error`, which is that color's
// difference from the fabric. It `is_flagged` if that's over the allowed difference.
pub type Match = solver.Match

// Each case holds the fabric's position in the list.
pub type BadFabric = unmeasurable(Int) | locked_over_limit(Int)

BadFabric is Shown {
  fn text(self) -> Text {
    match self {
      :unmeasurable(at) => "the fabric at index {at} isn't a measurable Lab color"
      :locked_over_limit(at) => "the fabric at index {at} has a locked recipe over the ink limit"
    }
  }
}

// Finds a recipe for each fabric, in order, and flags those that print more than `allowed` from it.
pub fn match_fabrics(press: Press, fabrics: [Fabric], allowed: Tolerance = 2.0) -> List<Match>
    fails BadFabric {
  claim never panics
  claim terminates

  // Only a bad fabric stops the job, and otherwise each fabric gets an answer.
  claim fails == any fabric in fabrics { is_bad(fabric, press.ink_limit) }
  claim if succeeds { result.size == fabrics.size }

  // A failure says which fabric is the first bad one, and what's wrong with it.
  claim if fails problem { is_first_problem(problem, fabrics, press.ink_limit) }

  // The press never gets more ink than it allows.
  claim if succeeds {
    every found in result { ink_in(found.recipe) <= press.ink_limit }
  }

  // Unless it's locked, a recipe never has an amount whose coverage a smaller one gives.
  claim if succeeds {
    every at, fabric in fabrics {
      if fabric.locked is none { press.wastes_no_ink(result[at].recipe) }
    }
  }

  // Unless it's locked, a recipe never has a dot that's too small for the plate.
  claim if succeeds {
    every at, fabric in fabrics {
      if fabric.locked is none { has_no_small_dots(result[at].recipe, press.smallest_dot) }
    }
  }

  // A fabric only gives up the recipe that a plate with every dot would give it for a small dot.
  // That may be in its draft, if it has lost those and isn't flagged.
  claim if succeeds {
    every at, fabric in fabrics {
      stages = choice.stages_for(press, fabric.color, allowed)
      if fabric.locked is none and has_no_small_dots(stages.traded, press.smallest_dot) {
        result[at].recipe == stages.traded
          or not (result[at].is_flagged or has_no_small_dots(stages.rescued, press.smallest_dot))
      }
    }
  }

  // A locked recipe is never changed.
  claim if succeeds {
    every at, fabric in fabrics {
      if fabric.locked is some(brand) { result[at].recipe == brand }
    }
  }

  // Any other fabric gets the plain solver's recipe, whatever else is in the list.
  claim if succeeds {
    every at, fabric in fabrics {
      if fabric.locked is none {
        result[at].recipe == choice.recipe_for(press, fabric.color, allowed)
      }
    }
  }

  // A draft that isn't flagged stands, even if another recipe is closer.
  claim if succeeds {
    every at, fabric in fabrics {
      draft = choice.stages_for(press, fabric.color, allowed).draft
      if fabric.locked is none and difference(fabric.color, press.predict(draft)) <= allowed {
        result[at].recipe == draft
      }
    }
  }

  // Whether or not it has to lose small dots, a fabric's usual recipe only gives way to a rescue,
  // or to a trade. Between them, they add at most 5 to the error.
  claim if succeeds {
    every at, fabric in fabrics {
      if fabric.locked is none {
        comes_from_usual(result[at].recipe, press, fabric.color, allowed)
      }
    }
  } by {
    choice_comes_from_usual(press, fabric.color, allowed)
  }

  // The color and the error are those of the rounded recipe.
  claim if succeeds {
    every at, found in result {
      identical(found.printed, press.predict(found.recipe))
        and identical(found.error, difference(fabrics[at].color, found.printed))
    }
  }

  // A color goes unflagged only if it's within the allowed difference, and always if it is.
  claim if succeeds {
    every found in result { found.is_flagged == not (found.error <= allowed) }
  }

  size = chunk_size(fabrics.size)
  var matches = List.filled(fabrics.size, solver.blank)
  var is_solved = List.filled(fabrics.size.ceil_div(size), false)
  parallel.each_index(is_solved.size, k => {
    spec done = min(k * size, fabrics.size)
    spec all_solved = every j in 0..k { is_solved[j] }

    invariant all_solved == every at in 0..done { not is_bad(fabrics[at], press.ink_limit) }
    invariant if all_solved {
      every at in 0..done { solver.is_answer(matches[at], press, fabrics[at], allowed) }
    }

    own = fabrics.chunk_up_to(k, size)
    is_solved[k] = first_problem(own, press.ink_limit) is none
    if is_solved[k] {
      solver.solve(press, own, allowed, edit matches.chunk_up_to(k, size))
    }
  })

  // Looking again from the start finds the same fabric, whichever core met a bad one first.
  if is_solved.has(false) and first_problem(fabrics, press.ink_limit) is some(problem) {
    fail problem
  }

  matches
}

fn first_problem(fabrics: [Fabric], ink_limit: InkLimit) -> BadFabric? {
  claim (result is not none) == any fabric in fabrics { is_bad(fabric, ink_limit) }
  claim if result is some(problem) { is_first_problem(problem, fabrics, ink_limit) }

  for at, fabric in fabrics {
    if not fabric.color.is_measurable() { return :unmeasurable(at) }
    if fabric.locked is some(brand) and brand.total() > ink_limit { return :locked_over_limit(at) }
  }

  none
}

// How many fabrics a core takes on at a time. Small chunks share the work more evenly, and large
// ones leave fewer lanes idle.
fn chunk_size(fabrics: Size) -> Int {
  claim result > 0

  (fabrics / 64).clamp(5, 40) * 16
}

// Finds every two fabrics whose printed colors are no more than `within` apart, in order of their
// positions. A group of n fabrics that all print alike makes n * (n - 1) / 2 pairs.
pub fn alike_pairs(matches: [Match], within: Tolerance = 1.0) -> List<Pair> {
  spec printed = matches.map(found => found.printed)

  claim never panics
  claim terminates

  // No pair is a false alarm, and each has its true difference.
  claim every pair in result { alike.is_alike(pair, printed, within) }

  // No pair is missed.
  claim every second in 0..matches.size {
    every first in 0..second {
      if color.mutual_difference(printed[first], printed[second]) <= within {
        alike.has_pair(result, first, second)
      }
    }
  }

  // They're in order, and none is listed twice.
  claim alike.are_in_order(result)

  alike.pairs(matches, found => found.printed, within)
}

spec fn ink_in(recipe: Recipe) -> Int {
  recipe.cyan + recipe.magenta + recipe.yellow + recipe.black
}

spec fn has_no_small_dots(recipe: Recipe, smallest_dot: Int) -> Bool {
  [recipe.cyan, recipe.magenta, recipe.yellow, recipe.black].all(
    amount => amount == 0 or amount >= smallest_dot
  )
}

spec fn comes_from_usual(recipe: Recipe, press: Press, cloth: Lab, allowed: Tolerance) -> Bool {
  opaque

  stages = choice.stages_for(press, cloth, allowed)
  follows(recipe, stages.rescued, stages.usual, press, cloth, allowed)
    or follows(recipe, stages.draft, stages.refitted, press, cloth, allowed)
}

spec fn follows(
  recipe: Recipe,
  draft: Recipe,
  usual: Recipe,
  press: Press,
  cloth: Lab,
  allowed: Tolerance,
) -> Bool {
  opaque

  is_usual_or_rescued(draft, usual, press, cloth, allowed)
    and is_draft_or_traded(recipe, draft, press, cloth, allowed)
    and difference(cloth, press.predict(recipe)) <= difference(cloth, press.predict(usual)) + 5.0
}

// Only a flagged fabric loses its draft. It's then at most 0.5 further off, and isn't washed out by
// that unless it's no longer flagged.
spec fn is_draft_or_traded(
  recipe: Recipe,
  draft: Recipe,
  press: Press,
  cloth: Lab,
  allowed: Tolerance,
) -> Bool {
  (before, after) = (press.predict(draft), press.predict(recipe))
  recipe == draft
    or (not (difference(cloth, before) <= allowed)
      and difference(cloth, after) <= difference(cloth, before) + 0.5
      and (color.keeps_color(cloth, after)
        or not color.keeps_color(cloth, before)
        or cloth.is_gray()
        or difference(cloth, after) <= allowed))
}

// Only a flagged, colorful and washed-out fabric is rescued, and then it keeps its color.
spec fn is_usual_or_rescued(
  recipe: Recipe,
  usual: Recipe,
  press: Press,
  cloth: Lab,
  allowed: Tolerance,
) -> Bool {
  (before, after) = (press.predict(usual), press.predict(recipe))
  recipe == usual
    or (not (difference(cloth, before) <= allowed)
      and cloth.chroma() >= 8.0
      and not color.keeps_color(cloth, before)
      and color.keeps_color(cloth, after))
}

spec fn is_bad(fabric: Fabric, ink_limit: Int) -> Bool {
  not fabric.color.is_measurable() or (fabric.locked is some(brand) and ink_in(brand) > ink_limit)
}

// A fabric that's bad in both ways counts as unmeasurable.
spec fn is_first_problem(problem: BadFabric, fabrics: [Fabric], ink_limit: Int) -> Bool {
  at = match problem {
    :unmeasurable(index) | :locked_over_limit(index) => index
  }

  0 <= at < fabrics.size
    and is_bad(fabrics[at], ink_limit)
    and (every earlier in 0..at { not is_bad(fabrics[earlier], ink_limit) })
    and (problem is :unmeasurable(_)) == not fabrics[at].color.is_measurable()
}
