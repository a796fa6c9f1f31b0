// Says when a recipe that favors hue should give way to the closest one, though both are flagged.
// Both solvers go by this, and so does a refit.

import ./color { Lab, difference, hue_angle }
import ./tuning

// Every color near gray is near the line of the cloth's hue. So if a press can't print that hue,
// favoring it can drain the color out, and gain little or no hue on the closest recipe.
pub fn is_drained(cloth: Lab, favored: Lab, closest: Lab) -> Bool {
  has_lost_hue(cloth, favored)
    and difference(cloth, closest) < difference(cloth, favored)
    and hue_angle(cloth, closest)
      < min(hue_angle(cloth, favored) + tuning.hue_slack, tuning.wrong_hue)
}

pub fn has_lost_hue(cloth: Lab, printed: Lab) -> Bool {
  cloth.chroma() >= F64(tuning.colorful) and hue_angle(cloth, printed) > tuning.hue_slack
}
