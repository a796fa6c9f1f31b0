// Finds the cyan, magenta, yellow and black that print most like a fabric.

pub module

import ./src/alike
import ./src/color
import ./src/press as presses
import ./src/solver

pub type Lab = color.Lab
pub type Tolerance = color.Tolerance
pub type Percent = presses.Percent
pub type InkLimit = presses.InkLimit
pub type Recipe = presses.Recipe
pub type Swatches = presses.Swatches
pub type Press = presses.Press
pub type BadSwatch = presses.BadSwatch
pub type Pair = alike.Pair

// How far a sample looks from its standard, by CIE94. About 1 is just visible.
pub fn difference(standard: Lab, sample: Lab) -> F64 { color.difference(standard, sample) }

// A fabric's measured color, and its brand's recipe if it has to be printed with that.
pub data Fabric { color: Lab, locked: Recipe? = none }

// `printed` is the color that the recipe prints, and `error` is its difference from the fabric.
pub type Match {
  pub readonly recipe: Recipe,
  pub readonly printed: Lab,
  pub readonly error: F64,
  pub readonly is_flagged: Bool,
}

// Each case holds the fabric's position in the list.
pub type BadFabric = unmeasurable(Int) | locked_over_limit(Int)

BadFabric is Shown {
  fn text(self) -> Text {
    match self {
      :unmeasurable(at) => "the fabric at index {at} isn't a measurable Lab color"
      :locked_over_limit(at) => "the fabric at index {at} has a locked recipe over the ink limit"
    }
  }
}

// Finds a recipe for each fabric, in order, and flags those that print more than `allowed` from it.
pub fn match_fabrics(press: Press, fabrics: [Fabric], allowed: Tolerance = 2.0) -> List<Match>
    fails BadFabric {
  claim never panics
  claim terminates

  // Only a bad fabric stops the job, and otherwise each fabric gets an answer.
  claim fails == any fabric in fabrics { is_bad(fabric, press.ink_limit) }
  claim if succeeds { result.size == fabrics.size }

  // The press never gets more ink than it allows.
  claim if succeeds {
    every found in result { ink_in(found.recipe) <= press.ink_limit }
  }

  // A locked recipe is never changed.
  claim if succeeds {
    every at, fabric in fabrics {
      if fabric.locked is some(brand) { result[at].recipe == brand }
    }
  }

  // The color and the error are those of the rounded recipe.
  claim if succeeds {
    every at, found in result {
      identical(found.printed, press.predict(found.recipe))
        and identical(found.error, difference(fabrics[at].color, found.printed))
    }
  }

  // A color goes unflagged only if it's within the allowed difference, and always if it is.
  claim if succeeds {
    every found in result { found.is_flagged == not (found.error <= allowed) }
  }

  for at, fabric in fabrics {
    if not fabric.color.is_measurable() { fail :unmeasurable(at) }
    if fabric.locked is some(brand) and brand.total() > press.ink_limit {
      fail :locked_over_limit(at)
    }
  }

  targets = fabrics.filter(fabric => fabric.locked is none).map(fabric => fabric.color)
  solved = solver.recipes_for(press, targets, allowed)

  var matches = List<Match>(), used = 0
  for at, fabric in fabrics {
    invariant used == fabrics[..at].count(earlier => earlier.locked is none)

    recipe = fabric.locked else solved[used]
    if fabric.locked is none { used += 1 }
    printed = press.predict(recipe)
    error = difference(fabric.color, printed)
    matches.push(Match { recipe, printed, error, is_flagged: not (error <= allowed) })
  }

  matches
}

// Finds every two fabrics whose printed colors are no more than `within` apart, in order of their
// positions. A group of n fabrics that all print alike makes n * (n - 1) / 2 pairs.
pub fn alike_pairs(matches: [Match], within: Tolerance = 1.0) -> List<Pair> {
  // No pair is a false alarm.
  tested claim every pair in result {
    alike.is_alike(pair, matches.map(found => found.printed), within)
  }

  alike.pairs(matches, found => found.printed, within)
}

spec fn ink_in(recipe: Recipe) -> Int {
  recipe.cyan + recipe.magenta + recipe.yellow + recipe.black
}

spec fn is_bad(fabric: Fabric, ink_limit: Int) -> Bool {
  not fabric.color.is_measurable() or (fabric.locked is some(brand) and ink_in(brand) > ink_limit)
}
