// What a trade may do to a draft.

part of fair

// It adds next to nothing to the error, and only washes a color out to take its flag away. No
// measurable fabric's error is over 1e4, which keeps rounding small.
pub spec fn is_traded(
  recipe: Recipe,
  draft: Print,
  press: Press,
  cloth: Lab,
  allowed: Tolerance,
  dot: SmallestDot,
) -> Bool {
  after = Print.of(recipe, press, cloth)
  is_sound(after, press, cloth, dot)
    and (after.error <= allowed
      or (loses_no_color(after, draft, cloth)
        and if draft.error <= 1e4 { after.error <= draft.error + rules.good_hue_price }))
}

// The plate can print it, and its color and error are its recipe's.
spec fn is_sound(own: Print, press: Press, cloth: Lab, dot: SmallestDot) -> Bool {
  identical(own, Print.of(own.recipe, press, cloth))
    and own.error >= 0.0
    and own.recipe.total() <= press.ink_limit
    and press.wastes_no_ink(own.recipe)
    and not own.recipe.has_dots_under(dot)
}

spec fn loses_no_color(after: Print, before: Print, cloth: Lab) -> Bool {
  keeps_color(cloth, after.color) or not keeps_color(cloth, before.color) or cloth.is_gray()
}

// It's closer by more than a true hue can have added.
spec fn improves_on(
  after: Print,
  before: Print,
  press: Press,
  cloth: Lab,
  dot: SmallestDot,
) -> Bool {
  is_sound(after, press, cloth, dot)
    and loses_no_color(after, before, cloth)
    and if before.error <= 2e4 { after.error <= before.error - 0.9 }
}

// It's the other print, or one that keeps the color for less than this much more error.
spec fn is_same_or_kept(
  after: Print,
  before: Print,
  price: F64,
  press: Press,
  cloth: Lab,
  dot: SmallestDot,
) -> Bool {
  identical(after, before)
    or (is_sound(after, press, cloth, dot)
      and keeps_color(cloth, after.color)
      and after.error < before.error + price)
}

proof fn gain_is_clear(own: F64) {
  claim every closer: F64 {
    if own <= 2e4 and 0.0 <= closer < own - rules.clear_gain { closer <= own - 0.9 }
  }
}

proof fn favoring_is_fair(keeper: F64, own: F64) {
  claim if own <= 2e4 and 0.0 <= keeper < own - rules.most_hue_price {
    keeper <= keeper + tuning.favored_price <= own - 0.9
  }
}

proof fn true_hue_is_repaid(closer: F64, traded: F64, draft: F64) {
  spec most = draft + rules.good_hue_price
  claim if draft <= 1e4 and (identical(traded, draft) or traded < most) {
    traded <= 2e4
      and if 0.0 <= closer <= traded - 0.9 { closer <= closer + rules.good_hue_price <= most }
  }
}
