// Shorthands that the tests and the scripts share. Their presses and colors are in samples.stet.

import ../inkmatch { Fabric, Ink, Lab, Match, Press, Recipe, Tolerance, difference }
import ./gamut { Colors }
import ./rows { width }
import ./samples { recipe }

pub fn unlocked(cloths: [Lab]) -> List<Fabric> { cloths.map(cloth => Fabric { color: cloth }) }

pub fn matches_for(press: Press, cloths: [Lab], allowed: Tolerance = 2.0) -> List<Match> {
  inkmatch.match_fabrics(press, unlocked(cloths), allowed) catch _ {
    panic("a sample color isn't measurable")
  }
}

pub fn match_for(press: Press, cloth: Lab, allowed: Tolerance = 2.0) -> Match {
  matches_for(press, [cloth], allowed)[0]
}

pub fn error_of(press: Press, cloth: Lab, inks: Recipe) -> F64 {
  difference(cloth, press.predict(inks))
}

pub fn in_every_lane(x: Lab) -> Colors { [[F32(x.l); width], [F32(x.a); width], [F32(x.b); width]] }

// Clears each amount that's too small, or that covers no more than one that is.
pub fn usable(press: Press, inks: Recipe) -> Recipe {
  var amounts = [inks.cyan, inks.magenta, inks.yellow, inks.black]
  for at, ink in Ink.all {
    if press.coverage(ink, amounts[at]) <= press.coverage(ink, press.smallest_dot - 1) {
      amounts[at] = 0
    }
  }

  recipe(amounts[0], amounts[1], amounts[2], amounts[3])
}
