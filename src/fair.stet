// Gives a flagged fabric a fair trade between hue and closeness. Both solvers call this last, for
// one color at a time.
//
// A draft comes from searches that are local, and that put no limit on the price of hue. So a
// flagged draft is held against all the recipes that have no dots under `dot`, and is replaced if
// one of them shows it to be poor. A draft that isn't flagged always stands, since users have saved
// those.

part proofs/fair

import ./all_recipes { Goal }
import ./color { Lab, Tolerance, hue_angle, keeps_color }
import ./plain
import ./press { Press, Recipe, SmallestDot }
import ./print { Print }
import ./rules
import ./tuning

pub data Draft { print: Print, is_rescued: Bool = false }

// Only a recipe that's off by less than this can count against the draft, unless it's for a true
// hue. A rescue has already made sure that none which keeps the color is clearly closer.
pub fn Draft.bar(self, allowed: Tolerance) -> F64 {
  unflagging = allowed - tuning.reach_slack
  if @is_rescued { unflagging } else { max(unflagging, @print.error - rules.clear_gain) }
}

pub fn trade(
  press: Press,
  cloth: Lab,
  allowed: Tolerance,
  draft: Draft,
  dot: SmallestDot,
) -> Recipe {
  claim result == draft.print.recipe
    or (not (draft.print.error <= allowed)
      and is_traded(result, draft.print, press, cloth, allowed, dot))

  if draft.print.error <= allowed { return draft.print.recipe }

  // For most drafts, one short search shows that there's no call for the others.
  if not all_recipes.has_any_under(press, cloth, draft.bar(allowed), dot) {
    return with_true_hue(press, cloth, draft.print, dot).recipe
  }

  if closest_print(press, cloth, :any_color, allowed - tuning.reach_slack, dot) is some(unflagged) {
    prove unflagged.error <= allowed
    return unflagged.recipe
  }

  // A true hue adds to the error, so it comes before the price of hue is checked.
  traded = with_true_hue(press, cloth, draft.print, dot)
  closer = far_closer(press, cloth, traded, dot)
    else clearly_closer(press, cloth, traded, dot)
    else return traded.recipe
  proof true_hue_is_repaid(closer.error, traded.error, draft.print.error)
  with_true_hue(press, cloth, closer, dot).recipe
}

// Replaces a print that's well out in hue, if a true hue costs next to nothing.
pub fn with_true_hue(press: Press, cloth: Lab, own: Print, dot: SmallestDot) -> Print {
  claim is_same_or_kept(result, own, rules.good_hue_price, press, cloth, dot)

  if cloth.chroma() < rules.rescue_chroma or hue_angle(cloth, own.color) <= rules.poor_hue {
    return own
  }

  closest_print(press, cloth, :kept_within(rules.good_hue), own.error + rules.good_hue_price, dot)
    else own
}

// A recipe that keeps the color, if that's too much closer for this one's hue to be worth it.
fn far_closer(press: Press, cloth: Lab, own: Print, dot: SmallestDot) -> Print? {
  claim if result is some(closer) { improves_on(closer, own, press, cloth, dot) }

  if cloth.is_gray() { return none }
  most_error = own.error - rules.most_hue_price
  keeper = try closest_print(press, cloth, :kept_color, most_error, dot)
  proof favoring_is_fair(keeper.error, own.error)
  favored(press, cloth, keeper, dot)
}

// A recipe that's clearly closer, and about as true in hue. Any is, for a gray.
fn clearly_closer(press: Press, cloth: Lab, own: Print, dot: SmallestDot) -> Print? {
  claim if result is some(closer) { improves_on(closer, own, press, cloth, dot) }

  goal = if cloth.is_gray() {
    Goal.any_color
  } else {
    Goal.as_true_as(cloth, own.color, tuning.hue_leeway)
  }

  proof gain_is_clear(own.error)
  closest_print(press, cloth, goal, own.error - rules.clear_gain, dot)
}

// Favors hue again, at a price that's fair. It takes the closest recipe within each of a few
// angles, and chooses among those by the usual search's measure.
fn favored(press: Press, cloth: Lab, keeper: Print, dot: SmallestDot) -> Print {
  claim is_same_or_kept(result, keeper, tuning.favored_price, press, cloth, dot)

  miss = plain.miss_from(plain.model_of(press), cloth, tuning.hue_weight)
  most_error = keeper.error + tuning.favored_price
  var best = keeper, latest = keeper
  for degrees in tuning.favored_hues {
    invariant is_same_or_kept(best, keeper, tuning.favored_price, press, cloth, dot)

    if hue_angle(cloth, latest.color) <= degrees { continue }
    latest = closest_print(press, cloth, :kept_within(degrees), most_error, dot) else break
    if plain.cost_of(miss, press.guide, latest.recipe)
        < plain.cost_of(miss, press.guide, best.recipe) {
      best = latest
    }
  }

  best
}

// About the closest recipe that meets the goal and is off by less than `most_error`.
fn closest_print(
  press: Press,
  cloth: Lab,
  goal: Goal,
  most_error: F64,
  dot: SmallestDot,
) -> Print? {
  claim if result is some(found) {
    is_sound(found, press, cloth, dot)
      and goal.is_met(cloth, found.color)
      and found.error < most_error
  }

  Print.of(try all_recipes.closest_under(press, cloth, goal, most_error, dot), press, cloth)
}
