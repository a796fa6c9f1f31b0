// How each stage follows from those before it. With its helpers, `stages_for` is too large for a
// caller's proof to read, so it claims this.

part of choice

spec fn Stages.follow_in_order(self, press: Press, cloth: Lab, allowed: Tolerance) -> Bool {
  dot = press.smallest_dot
  refit = plate.without_small_dots(press, plain.model_of(press), cloth, allowed, @usual)
  with_every_dot = Draft { print: Print.of(@rescued, press, cloth), is_rescued: @rescued != @usual }
  on_plate = Draft { print: Print.of(@draft, press, cloth) }
  @usual == usual_recipe(press, cloth, allowed)
    and @rescued == after_rescue(press, cloth, allowed, @usual, 1)
    and (if @rescued.has_dots_under(dot) {
      @refitted == refit.recipe and @draft == after_rescue(press, cloth, allowed, @refitted, dot)
    } else {
      @refitted == @usual and @draft == @rescued
    })
    and @traded == fair.trade(press, cloth, allowed, with_every_dot, 1)
    and (if on_plate.print.error <= allowed {
      @answer == @draft
    } else if not @traded.has_dots_under(dot) {
      @answer == @traded
    } else {
      @answer == fair.trade(press, cloth, allowed, on_plate, dot)
    })
}
