#!/bin/sh
# Checks that a separate project which adds the package can prove its own claims about it. That
# project doesn't get proofs/found/, so this fails if a lemma has come to need a long search.
set -eu

package=$(cd "$(dirname "$0")/.." && pwd)
scratch=$(mktemp -d)
trap 'rm -rf "$scratch"' EXIT

cd "$scratch"
stet new caller tool empty
cd caller
stet add "$package" art/inkmatch
cat > src/main.stet <<'END'
import art/inkmatch { Fabric, Lab, Match, Press, Recipe, Swatches }

fn first_recipe(press: Press, fabrics: [Fabric]) -> Recipe? {
  claim never panics
  claim terminates
  claim if result is some(recipe) { recipe.total() <= press.ink_limit }

  matches = inkmatch.match_fabrics(press, fabrics) catch _ { return none }
  if fabrics.is_empty() { none } else { matches[0].recipe }
}

fn first_twin(matches: [Match]) -> Match? {
  claim never panics
  claim terminates

  pairs = inkmatch.alike_pairs(matches)
  matches[(try pairs.first()).second]
}

fn main() {
  x = Lab { l: 50.0, a: 0.0, b: 0.0 }
  swatches = Swatches {
    paper: x, c: x, m: x, y: x, k: x, cm: x, cy: x, my: x,
    ck: x, mk: x, yk: x, cmy: x, cmk: x, cyk: x, myk: x, cmyk: x,
  }

  (press, fabrics) = (Press.new(swatches, 300), [Fabric { color: x }])
  _ = first_recipe(press, fabrics)
  _ = first_twin(inkmatch.match_fabrics(press, fabrics))
}
END

stet prove --fix --fresh
