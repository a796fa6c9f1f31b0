// Skipping a search never changes the plain solver's choice.

part of solver

import ../drain

// The match as it is before any rescue.
spec fn is_usual(found: Match, press: Press, fabric: Fabric, allowed: Tolerance) -> Bool {
  opaque

  found.recipe == (fabric.locked else choice.usual_recipe(press, fabric.color, allowed))
    and is_measured(found, press, fabric.color, allowed)
}

spec fn first_choice(press: Press, fabric: Fabric) -> Recipe {
  fabric.locked else plain.best_for(press, fabric.color, tuning.hue_weight)
}

spec fn lab_in(colors: [[F64; 8]; 3], lane: Int) -> Lab {
  require 0 <= lane < 8

  Lab { l: colors[0][lane], a: colors[1][lane], b: colors[2][lane] }
}

spec fn unlocked_before(fabrics: [Fabric], at: Int) -> Int {
  require 0 <= at <= fabrics.size
  claim 0 <= result <= at

  if at == 0 {
    0
  } else {
    unlocked_before(fabrics, at - 1) + Int(fabrics[at - 1].locked is none)
  }
}

spec fn is_hopeless(first: Match, press: Press, fabric: Fabric, allowed: Tolerance) -> Bool {
  not drain.has_lost_hue(fabric.color, first.printed)
    and if fabric.color.is_measurable() { gamut.is_unreachable(press, fabric.color, allowed) }
}

spec fn is_floor(floor: F64, press: Press, cloth: Lab) -> Bool {
  floor == no_floor or gamut.is_unreachable(press, cloth, floor)
}

proof fn first_stands(first: Match, press: Press, fabric: Fabric, allowed: Tolerance) {
  require fabric.color.is_measurable()
  require first.recipe == first_choice(press, fabric),
    is_measured(first, press, fabric.color, allowed)
  claim if not is_miss(first, fabric) or is_hopeless(first, press, fabric, allowed) {
    is_usual(first, press, fabric, allowed)
  }
}

proof fn retry_decides(
  first: Match,
  retry: Match,
  press: Press,
  fabric: Fabric,
  allowed: Tolerance,
) {
  require is_miss(first, fabric)
  require first.recipe == first_choice(press, fabric),
    is_measured(first, press, fabric.color, allowed)
  require retry.recipe == choice.closest_recipe(press, fabric.color, allowed),
    is_measured(retry, press, fabric.color, allowed)
  claim is_usual(
    if is_better(retry, first, fabric) { retry } else { first },
    press,
    fabric,
    allowed,
  )
}
