// Replaces a recipe that has dots that are too small for the plate.

import ./press { Press, Recipe }

pub fn recipe_for(press: Press, usual: Recipe) -> Recipe { usual.cleared(press.smallest_dot) }
