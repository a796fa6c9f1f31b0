// Searches all the recipes that a press allows, for one fabric at a time. A rescue, a refit and a
// trade use this, and so does the last try at taking a flag away. Each search only counts the
// recipes that have no dots under `dot`.
//
// The recipes that will do can be few and far apart, so a search that slides downhill misses some.
// This one halves each ink's coverage, which cuts a block of recipes into 16 parts, one for each
// lane. It drops the parts that can't hold a clearly better recipe than it has, and cuts up the
// others in turn. A recipe prints a weighted mean of its part's corners, since more ink never
// covers less, so those are enough to judge a part by.

import masks
import cpu/simd512

import ./blocks { Block, Halves, by_lane, is_high, percents_by_lane }
import ./color {
  Lab, Tolerance, chroma_scale, difference, hue_angle, hue_scale, keeps_color, kept_chroma,
  kept_hue,
}
import ./press { Press, Recipe, SmallestDot }
import ./rows { Lane, Row, larger, lowest, smaller, width, zeros }
import ./tuning

// Parts are judged in F32s, and get the benefit of this much doubt. A recipe is only taken once it
// has been measured in F64s.
const doubt: F32 = 0.002

const kept_cos = F32(kept_hue.to_radians().cos())
const kept_tan = F32(kept_hue.to_radians().tan())

// No recipe in a part meets the goal with less than that part's least error. It's infinite for a
// part that's ruled out, or has been searched.
type Cut { halves: Halves, least_errors: Row }

// The press as seen from one fabric. The polynomials in the four coverages give l, u and v: how
// much lighter than the fabric a recipe prints, and how far from gray along its hue and across it.
// The weights are those of a squared miss in CIE94.
type View {
  polynomials: [[F32; 16]; 3],
  ink_limit: F32,
  takes_any_color: Bool,
  to_beat: F32,
  chroma: F32,
  least_chroma: F32,
  hue_cos: F32,
  hue_tan: F32,
  chroma_weight: F32,
  hue_weight: F32,
}

// What a recipe has to do, besides being close. The last two hold a number of degrees of hue, and
// the last of them lets the print be dull.
pub type Goal = kept_color | any_color | kept_within(F64) | hue_within(F64)

// One that's washed out doesn't count against one that keeps the color, and nor does one whose hue
// is too far off to keep it.
pub fn Goal.as_true_as(cloth: Lab, printed: Lab, leeway: F64 = 0.0) -> Goal {
  degrees = min(hue_angle(cloth, printed) + leeway, kept_hue)
  if keeps_color(cloth, printed) { :kept_within(degrees) } else { :hue_within(degrees) }
}

// A search only looks for recipes that are this much closer than it has to beat: at first the most
// error that it was given, and later that of its best recipe.
type Slack { at_first: F64, later: F64 }

type Best { recipe: Recipe?, error: F64 }

// The next four functions are one search with different slack. More slack takes fewer steps.

// A recipe that meets the goal and is off by less than `most_error`. It may miss one that's within
// the rough slack of that, and its answer may be as far behind the closest.
pub fn well_under(
  press: Press,
  cloth: Lab,
  goal: Goal,
  most_error: F64,
  dot: SmallestDot,
) -> Recipe? {
  slack = Slack { at_first: tuning.rough_slack, later: tuning.rough_slack }
  search(press, cloth, goal, most_error, dot, slack)
}

// The same, but it doesn't miss a recipe that's only just under `most_error`, and its answer is
// within a trade's slack of the closest.
pub fn closest_under(
  press: Press,
  cloth: Lab,
  goal: Goal,
  most_error: F64,
  dot: SmallestDot,
) -> Recipe? {
  slack = Slack { at_first: -tuning.trade_doubt, later: tuning.trade_slack }
  search(press, cloth, goal, most_error, dot, slack)
}

// Whether a recipe of any color is off by less than `most_error`. It misses no more than
// `closest_under` does, but stops at the first that it finds.
pub fn has_any_under(press: Press, cloth: Lab, most_error: F64, dot: SmallestDot) -> Bool {
  slack = Slack { at_first: -tuning.trade_doubt, later: F64.infinity() }
  search(press, cloth, :any_color, most_error, dot, slack) is not none
}

// A recipe of any color that wouldn't be flagged. It may miss one that's within the reach slack of
// the allowed difference.
pub fn unflagged(press: Press, cloth: Lab, allowed: Tolerance, dot: SmallestDot) -> Recipe? {
  slack = Slack { at_first: tuning.reach_slack, later: tuning.reach_slack }
  search(press, cloth, :any_color, allowed, dot, slack)
}

// Finds a recipe that meets the goal and is off by less than `most_error`. Unless it runs out of
// steps, no other that meets the goal beats the answer, or else `most_error`, by over the slack.
// For its color to be kept, the cloth has to have a hue.
simd fn search(
  press: Press,
  cloth: Lab,
  goal: Goal,
  most_error: F64,
  dot: SmallestDot,
  slack: Slack,
) -> Recipe? {
  claim never panics
  claim terminates
  claim if result is some(recipe) { is_wanted(recipe, press, cloth, goal, most_error, dot) }

  simd512.enable()
  var to_beat = F32(most_error - slack.at_first)
  view = View.of(press, cloth, goal, to_beat)
  var best = Best { recipe: none, error: most_error }, cuts = List<Cut>()
  floors = press.floors(dot)
  var next: Block? = Block.whole(press.ink_limit, floors)
  cuts.reserve(8)
  for _ in 0..tuning.all_recipes_steps {
    invariant best.is_no_worse(Best { recipe: none, error: most_error }, press, cloth, goal, dot)

    if next is some(block) {
      best.try_corners(
        block,
        view.hopeful_corners(press, block, larger(F32(best.error), to_beat)),
        press,
        cloth,
        goal,
        dot,
      )
      if best.recipe is not none { to_beat = F32(best.error - slack.later) }
      if block.has_inside(press) {
        var halves = block.halves(press)
        if dot > 1 { halves.skip_gaps(floors) }
        cuts.push(Cut { halves, least_errors: view.least_errors(press, halves) })
      }
    }

    if cuts.is_empty() { break }
    next = cuts[cuts.size - 1].take_part(to_beat)
    if next is none { cuts.pop() }
  }

  best.recipe
}

spec fn is_wanted(
  recipe: Recipe,
  press: Press,
  cloth: Lab,
  goal: Goal,
  most_error: F64,
  dot: SmallestDot,
) -> Bool {
  recipe.total() <= press.ink_limit
    and press.wastes_no_ink(recipe)
    and not recipe.has_dots_under(dot)
    and goal.is_met(cloth, press.predict(recipe))
    and difference(cloth, press.predict(recipe)) < most_error
}

spec fn Best.is_no_worse(
  self,
  before: Best,
  press: Press,
  cloth: Lab,
  goal: Goal,
  dot: SmallestDot,
) -> Bool {
  identical(self, before)
    or (@error < before.error
      and @recipe is some(recipe)
      and is_wanted(recipe, press, cloth, goal, before.error, dot))
}

pub inline fn Goal.is_met(self, cloth: Lab, printed: Lab) -> Bool {
  match self {
    :kept_color => keeps_color(cloth, printed)
    :any_color => true
    :kept_within(degrees) => hue_angle(cloth, printed) <= degrees and keeps_color(cloth, printed)
    :hue_within(degrees) => hue_angle(cloth, printed) <= degrees
  }
}

inline fn Best.try_corners(
  edit self,
  block: Block,
  corners: u16,
  press: Press,
  cloth: Lab,
  goal: Goal,
  dot: SmallestDot,
) {
  claim @is_no_worse(old self, press, cloth, goal, dot)

  var left = u64(corners)
  while left != 0 {
    recipe = press.thinned(block.recipe_at(masks.first_set_bit(left))).cleared(dot)
    left = masks.clear_first_set_bit(left)
    printed = press.predict(recipe)
    error = difference(cloth, printed)
    if error < @error and recipe.total() <= press.ink_limit and goal.is_met(cloth, printed) {
      (@recipe, @error) = (recipe, error)
    }
  }
}

// Hands out the most promising part, if its least error is under `to_beat`.
inline fn Cut.take_part(edit self, to_beat: F32) -> Block? {
  errors = @least_errors
  least = lowest(errors)
  part = Lane.of(masks.first_set_bit(masks.bitmask_x16(lane => errors[lane] == least)))
  if least < to_beat and part is some(taken) {
    for lane in 0..width {
      @least_errors[lane] = if lane == taken { F32.infinity() } else { errors[lane] }
    }

    return @halves.part(taken)
  }

  none
}

inline fn View.of(press: Press, cloth: Lab, goal: Goal, to_beat: F32) -> View {
  chroma = cloth.chroma()

  // A gray has no hue, so any direction will do.
  (cos, sin) = if cloth.is_gray() { (1.0, 0.0) } else { (cloth.a / chroma, cloth.b / chroma) }
  var polynomials = [[F32(0); 16]; 3]
  for inks, swatch in press.swatches {
    polynomials[0][inks] = F32(swatch.l - cloth.l)
    polynomials[1][inks] = F32(swatch.a * cos + swatch.b * sin)
    polynomials[2][inks] = F32(swatch.b * cos - swatch.a * sin)
  }

  for edit terms in polynomials {
    for ink in [1, 2, 4, 8] {
      for term in 0..16 {
        if (term & ink) != 0 { terms[term] = 0.01 * (terms[term] - terms[term - ink]) }
      }
    }
  }

  var least_chroma = kept_chroma(cloth), hue_cos = kept_cos, hue_tan = kept_tan
  if goal is :kept_within(degrees) | :hue_within(degrees) {
    widest = degrees.to_radians()
    (hue_cos, hue_tan) = (F32(widest.cos()), F32(widest.tan()))
    if goal is :hue_within(_) { least_chroma = 0.0 }
  }

  View {
    polynomials,
    ink_limit: F32(press.ink_limit),
    takes_any_color: goal is :any_color,
    to_beat,
    chroma: F32(chroma),
    least_chroma: F32(least_chroma) - doubt,
    hue_cos,
    hue_tan,
    chroma_weight: F32(1.0 / (chroma_scale(chroma) * chroma_scale(chroma))),
    hue_weight: F32(1.0 / (hue_scale(chroma) * hue_scale(chroma))),
  }
}

// Has a bit for each corner that seems to meet the goal, with less error than `to_beat`.
inline fn View.hopeful_corners(self, press: Press, block: Block, to_beat: F32) -> u16 {
  amounts = by_lane(block.low, block.high, (_, amount) => F32(amount))
  prints = @prints(percents_by_lane(press, block.low, block.high))
  masks.bitmask_x16(lane => {
    (l, u, v) = (prints[0][lane], prints[1][lane], prints[2][lane])
    chroma = (u * u + v * v).sqrt()
    (duller, hue_squared) = (@chroma - chroma, 2.0 * @chroma * (chroma - u))
    (l * l + @chroma_weight * duller * duller + @hue_weight * hue_squared < to_beat * to_beat)
      & (@takes_any_color | ((chroma >= @least_chroma) & (v.abs() <= u * @hue_tan + doubt)))
      & @is_within_limit(amounts, lane)
  })
}

// Within a part, a plane is lowest at some corner, and each sign of color is strongest at one.
inline fn View.least_errors(self, press: Press, halves: Halves) -> Row {
  Halves { lower, upper } = halves
  low = percents_by_lane(press, lower.low, upper.low)
  high = percents_by_lane(press, lower.high, upper.high)
  (slopes, offset) = @plane_under_error(low, high)

  // The signs are the squared chroma, u, and the room inside the hue's limit on either side.
  var floor = [F32.infinity(); width], most = [[-F32.infinity(); width]; 4]
  for corner in 0..16 {
    // Black changes fastest, so that corners in a row share most of their polynomials' steps.
    var percents = [zeros; 4]
    for ink in 0..4 {
      percents[ink] = if is_high(corner, 3 - ink) { high[ink] } else { low[ink] }
    }

    prints = @prints(percents)
    for lane in 0..width {
      (l, u, v) = (prints[0][lane], prints[1][lane], prints[2][lane])
      height = l.mul_add(slopes[0][lane], u.mul_add(slopes[1][lane], v * slopes[2][lane]))
      floor[lane] = smaller(floor[lane], height)
      most[0][lane] = larger(most[0][lane], u.mul_add(u, v * v))
      most[1][lane] = larger(most[1][lane], u)
      most[2][lane] = larger(most[2][lane], u.mul_add(@hue_tan, v))
      most[3][lane] = larger(most[3][lane], u.mul_add(@hue_tan, -v))
    }
  }

  least_ink = by_lane(lower.low, upper.low, (_, amount) => F32(amount))
  repeated = u32.wrap(halves.repeated_inks())
  var least_errors = zeros
  for lane in 0..width {
    may_keep_color = (most[0][lane] >= @least_chroma * @least_chroma)
      & (most[1][lane] >= @least_chroma * @hue_cos)
      & (most[2][lane] >= -doubt)
      & (most[3][lane] >= -doubt)
    may_do = (@takes_any_color | may_keep_color)
      & @is_within_limit(least_ink, lane)
      & ((u32(lane) & repeated) == 0)
    least = larger(floor[lane] + offset[lane], 0.0).sqrt()
    least_errors[lane] = if may_do { least } else { F32.infinity() }
  }

  least_errors
}

// The square of CIE94 is convex in l, u and v, so any plane that touches it stays under it. This
// one touches it at each part's middle, moved to where that rules most out: in to the error that
// has to be beaten if any color will do, or else out from gray if it's too dull to keep the color.
inline fn View.plane_under_error(self, low: [Row; 4], high: [Row; 4]) -> ([Row; 3], Row) {
  var middle = [zeros; 4], slopes = [zeros; 3], offset = zeros
  for ink in 0..4 {
    for lane in 0..width { middle[ink][lane] = 0.5 * (low[ink][lane] + high[ink][lane]) }
  }

  prints = @prints(middle)
  for lane in 0..width {
    var l = prints[0][lane], u = prints[1][lane], v = prints[2][lane]
    if @takes_any_color {
      along = u - @chroma
      far = (l * l + @chroma_weight * along * along + @hue_weight * v * v).sqrt()
      share = smaller(@to_beat / far, 1.0)
      (l, u, v) = (share * l, share.mul_add(along, @chroma), share * v)
    } else {
      u = larger(u, @least_chroma)
    }

    squared = larger(u * u + v * v, 1e-12)  // A gray would be divided by 0.
    outward = 2.0 * (@chroma_weight + @chroma * (@hue_weight - @chroma_weight) / squared.sqrt())
    slopes[0][lane] = 2.0 * l
    slopes[1][lane] = outward * u - 2.0 * @chroma * @hue_weight
    slopes[2][lane] = outward * v
    offset[lane] = @chroma_weight * (@chroma * @chroma - squared) - l * l
  }

  (slopes, offset)
}

inline fn View.is_within_limit(self, amounts: [Row; 4], lane: Lane) -> Bool {
  amounts[0][lane] + amounts[1][lane] + amounts[2][lane] + amounts[3][lane] <= @ink_limit
}

// The l, u and v that each lane's percentages of coverage print.
inline fn View.prints(self, percents: [Row; 4]) -> [Row; 3] {
  var prints = [zeros; 3]
  for axis in 0..3 {
    terms = @polynomials[axis]
    for lane in 0..width {
      (c, m, y, k) = (percents[0][lane], percents[1][lane], percents[2][lane], percents[3][lane])
      without_black = with_cm(terms, 4, c, m).mul_add(y, with_cm(terms, 0, c, m))
      per_black = with_cm(terms, 12, c, m).mul_add(y, with_cm(terms, 8, c, m))
      prints[axis][lane] = per_black.mul_add(k, without_black)
    }
  }

  prints
}

// The four terms from `at` on, which differ only in cyan and magenta, for this much of those.
inline fn with_cm(terms: [F32; 16], at: Int, c: F32, m: F32) -> F32 {
  terms[at + 3].mul_add(c, terms[at + 2]).mul_add(m, terms[at + 1].mul_add(c, terms[at]))
}
