// How the plain solver's choice follows from its usual recipe and its draft.

part of inkmatch

proof fn choice_comes_from_usual(press: Press, cloth: Lab, allowed: Tolerance) {
  claim if cloth.is_measurable() {
    comes_from_usual(choice.recipe_for(press, cloth, allowed), press, cloth, allowed)
  }

  if cloth.is_measurable() {
    stages = choice.stages_for(press, cloth, allowed)
    stages_add_up(stages.answer, stages.rescued, stages.usual, press, cloth, allowed, 1)
    stages_add_up(
      stages.answer, stages.draft, stages.refitted, press, cloth, allowed, press.smallest_dot,
    )
  }
}

proof fn stages_add_up(
  recipe: Recipe,
  draft: Recipe,
  usual: Recipe,
  press: Press,
  cloth: Lab,
  allowed: Tolerance,
  dot: SmallestDot,
) {
  require cloth.is_measurable(), rescue.is_usual_or_kept(draft, usual, press, cloth, allowed)

  spec before = Print.of(draft, press, cloth)
  claim if recipe == draft
      or (not (before.error <= allowed)
        and fair.is_traded(recipe, before, press, cloth, allowed, dot)) {
    follows(recipe, draft, usual, press, cloth, allowed)
  }

  presses.error_is_bounded(press, draft, cloth)
  prices_add_up(
    Print.of(recipe, press, cloth).error,
    before.error,
    Print.of(usual, press, cloth).error,
  )
}

proof fn prices_add_up(traded: F64, draft: F64, usual: F64) {
  require 0.0 <= draft <= 1e4, 0.0 <= usual <= 1e4
  require draft == usual or draft < usual + tuning.rescue_price
  claim if traded <= draft + 0.5 { traded <= usual + 5.0 }
  claim draft <= draft + 0.5
}
