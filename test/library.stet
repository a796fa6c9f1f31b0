// Runs a whole mill's library of 100,000 colors through the package, and checks each answer against
// the rules.

import inkmatch { Fabric, Press }

import ../src/samples { fits_plate, press_for, random_colors, recipe, strip, swatches_for }

fn main() {
  check(press_for(:coated, 280))
  check(Press.with_tints(swatches_for(:coated), 280, strip))
  check(Press.with_tints(swatches_for(:coated), 280, strip, smallest_dot: 5))
}

fn check(press: Press) {
  brand = recipe(10, 100, 90, 20)
  colors = random_colors(2027, 100_000)
  fabrics = List.filled_by(colors.size, at => {
    Fabric { color: colors[at], locked: if at % 1000 == 0 { brand } else { none } }
  })

  matches = inkmatch.match_fabrics(press, fabrics)
  if matches.size != fabrics.size { panic("a fabric has no match") }
  for at, found in matches {
    inks = found.recipe
    if inks.cyan + inks.magenta + inks.yellow + inks.black > 280 {
      panic("a recipe is over the limit")
    }

    if at % 1000 == 0 and inks != brand { panic("a locked recipe was changed") }
    if not fits_plate(press, inks) { panic("a dot is too small for the plate") }
    error = inkmatch.difference(colors[at], press.predict(inks))
    if found.error != error or found.is_flagged != (error > 2.0) { panic("a miss is misreported") }
  }

  // The cores meet these bad fabrics in any order, and the first has to be the one that's reported.
  var spoiled = copy fabrics
  for at in 24_999..spoiled.size by 5000 { spoiled[at].color.l = -1.0 }
  refused = (inkmatch.match_fabrics(press, spoiled).size) catch e {
    if e is :unmeasurable(at) { at } else { -1 }
  }

  if refused != 24_999 { panic("the wrong fabric was refused") }

  // What the press has printed once, it can print again.
  reprints = inkmatch.match_fabrics(press, matches.map(found => Fabric { color: found.printed }))
  worst = reprints.map(found => found.error).max() else panic("there are no reprints")
  if worst >= 1.0 { panic("a printable color was missed by 1 or more") }

  pairs = inkmatch.alike_pairs(matches)
  locked_pairs = pairs.count(pair => pair.first % 1000 == 0 and pair.second % 1000 == 0)
  if locked_pairs != 100 * 99 / 2 { panic("fabrics with one locked recipe aren't all paired") }
  Console.print("{pairs.size} pairs, and the worst reprint is off by {worst.to_fixed(2)}")
}
