// Shows that a program which imports the package can prove that its own use of it never panics and
// always ends. `stet prove` checks that, and running this checks that it has an answer.

import inkmatch { BadSwatch, Fabric, Match, Press, Swatches, Tolerance }

import ../src/samples { lab, press_for, swatches_for }

fn first_flagged(press: Press, fabrics: [Fabric], allowed: Tolerance) -> Fabric? {
  claim never panics
  claim terminates

  matches = inkmatch.match_fabrics(press, fabrics, allowed) catch problem {
    return match problem {
      :unmeasurable(at) | :locked_over_limit(at) => fabrics[at]
    }
  }

  fabrics[try matches.find_where(found => found.is_flagged)]
}

fn first_twins(matches: [Match], within: Tolerance) -> (Match, Match)? {
  claim never panics
  claim terminates

  pairs = inkmatch.alike_pairs(matches, within)
  pair = try pairs.first()
  (matches[pair.first], matches[pair.second])
}

// A program that gives no tints needn't know how one can fail.
fn untinted(swatches: Swatches) -> Press fails BadSwatch { Press.new(swatches, 300) }

fn main() {
  if untinted(swatches_for(:coated)) != press_for(:coated, 300) { panic("equal presses differ") }

  (camel, neon) =
    (Fabric { color: lab(64.0, 10.0, 28.0) }, Fabric { color: lab(92.0, -75.0, 85.0) })
  if first_flagged(press_for(:coated, 300), [camel, neon], 2.0) != neon {
    panic("the neon isn't flagged")
  }

  matches = inkmatch.match_fabrics(press_for(:coated, 300), [camel, neon, camel])
  if first_twins(matches, 1.0) is none { panic("the camels aren't paired") }
}
