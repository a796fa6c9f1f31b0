// Finds the cyan, magenta, yellow and black that print most like a fabric.

pub module

import ./src/alike
import ./src/color
import ./src/press as presses
import ./src/solver

pub type Lab = color.Lab
pub type Tolerance = color.Tolerance
pub type Percent = presses.Percent
pub type InkLimit = presses.InkLimit
pub type Recipe = presses.Recipe
pub type Swatches = presses.Swatches
pub type Press = presses.Press
pub type BadSwatch = presses.BadSwatch
pub type Pair = alike.Pair

// How far a sample looks from its standard, by CIE94. About 1 is just visible.
pub fn difference(standard: Lab, sample: Lab) -> F64 { color.difference(standard, sample) }

// A fabric's measured color, and its brand's recipe if it has to be printed with that.
pub type Fabric = solver.Fabric

// A fabric's `recipe`, the color that's `printed` by it, and the `error`, which is that color's
// difference from the fabric. It `is_flagged` if that's over the allowed difference.
pub type Match = solver.Match

// Each case holds the fabric's position in the list.
pub type BadFabric = unmeasurable(Int) | locked_over_limit(Int)

BadFabric is Shown {
  fn text(self) -> Text {
    match self {
      :unmeasurable(at) => "the fabric at index {at} isn't a measurable Lab color"
      :locked_over_limit(at) => "the fabric at index {at} has a locked recipe over the ink limit"
    }
  }
}

// Finds a recipe for each fabric, in order, and flags those that print more than `allowed` from it.
pub fn match_fabrics(press: Press, fabrics: [Fabric], allowed: Tolerance = 2.0) -> List<Match>
    fails BadFabric {
  tested claim never panics

  // Only a bad fabric stops the job, and otherwise each fabric gets an answer.
  tested claim fails == any fabric in fabrics { is_bad(fabric, press.ink_limit) }
  claim if succeeds { result.size == fabrics.size }

  // The press never gets more ink than it allows.
  tested claim if succeeds {
    every found in result { ink_in(found.recipe) <= press.ink_limit }
  }

  // A locked recipe is never changed.
  tested claim if succeeds {
    every at, fabric in fabrics {
      if fabric.locked is some(brand) { result[at].recipe == brand }
    }
  }

  // The color and the error are those of the rounded recipe.
  tested claim if succeeds {
    every at, found in result {
      identical(found.printed, press.predict(found.recipe))
        and identical(found.error, difference(fabrics[at].color, found.printed))
    }
  }

  // A color goes unflagged only if it's within the allowed difference, and always if it is.
  tested claim if succeeds {
    every found in result { found.is_flagged == not (found.error <= allowed) }
  }

  var matches = List.filled(fabrics.size, solver.blank)
  matches.parallel_chunks(chunk_size(fabrics.size), (start, edit chunk) => {
    own = fabrics[start..start + chunk.size]
    for at, fabric in own {
      if not fabric.color.is_measurable() { fail BadFabric.unmeasurable(start + at) }
      if fabric.locked is some(brand) and brand.total() > press.ink_limit {
        fail BadFabric.locked_over_limit(start + at)
      }
    }

    solver.solve(press, own, allowed, edit chunk)
  })

  matches
}

// How many fabrics a core takes on at a time. Small chunks share the work more evenly, and large
// ones leave fewer lanes idle.
fn chunk_size(fabrics: Size) -> Int {
  claim result > 0

  (fabrics / 64).clamp(5, 40) * 16
}

// Finds every two fabrics whose printed colors are no more than `within` apart, in order of their
// positions. A group of n fabrics that all print alike makes n * (n - 1) / 2 pairs.
pub fn alike_pairs(matches: [Match], within: Tolerance = 1.0) -> List<Pair> {
  // No pair is a false alarm.
  tested claim every pair in result {
    alike.is_alike(pair, matches.map(found => found.printed), within)
  }

  alike.pairs(matches, found => found.printed, within)
}

spec fn ink_in(recipe: Recipe) -> Int {
  recipe.cyan + recipe.magenta + recipe.yellow + recipe.black
}

spec fn is_bad(fabric: Fabric, ink_limit: Int) -> Bool {
  not fabric.color.is_measurable() or (fabric.locked is some(brand) and ink_in(brand) > ink_limit)
}
