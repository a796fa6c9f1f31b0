// Moves one fabric's recipe to a close one that has no small dots. Both solvers call this.
//
// Each ink is either left out, or used from its floor up. That makes 16 choices, one for each lane.
// Every lane takes a few Gauss-Newton steps from the recipe, and the best lane is rounded. The
// start is near the answer and often on a wall, so here a wall doesn't push from afar. It only
// holds an amount that's on it and is being pulled through.

part of lanes

// Each lane's least and most of each ink. Both are 0 for an ink that the lane leaves out.
type Bounds { low: [Row; 4], high: [Row; 4] }

// An error of hue counts `hue_weight` times as much as it does in CIE94.
pub simd fn refitted(
  press: Press,
  model: Model,
  cloth: Lab,
  hue_weight: F32,
  start: Recipe,
) -> Recipe {
  claim never panics
  claim terminates
  claim if start.total() <= press.ink_limit { result.total() <= press.ink_limit }
  claim press.wastes_no_ink(result), not result.has_dots_under(press.smallest_dot)

  simd.enable_gathers()
  (guide, limit, bounds) = (press.guide, F32(press.ink_limit), Bounds.of(press))
  var batch = Batch.blank()
  (l, a, b) = ([F32(cloth.l); width], [F32(cloth.a); width], [F32(cloth.b); width])
  aim(edit batch.miss, model, l, a, b, hue_weight)

  // A step can overshoot, so each lane remembers its best amounts that round to within the limit.
  var amounts = bounds.held(spread([start.cyan, start.magenta, start.yellow, start.black]))
  var best = copy amounts, least_costs = [F32.infinity(); width]
  for step in 0..=tuning.refit_steps {
    misses = batch.set_equations_at(amounts, bounds, limit, model, guide)
    var costs = zeros
    for lane in 0..width {
      total = total_in(amounts, lane)
      costs[lane] = if total < limit + 0.5 { misses[lane] } else { F32.infinity() }
      cost = total.mul_add(tuning.ink_cost, costs[lane])
      is_better = cost < least_costs[lane]
      least_costs[lane] = if is_better { cost } else { least_costs[lane] }
      for ink in 0..4 {
        best[ink][lane] = if is_better { amounts[ink][lane] } else { best[ink][lane] }
      }
    }

    is_close = masks.bitmask_x16(lane => costs[lane] <= tuning.refit_enough) != 0
    if is_close or step == tuning.refit_steps { break }
    batch.eliminate()
    batch.substitute()
    for ink in 0..4 {
      for lane in 0..width { amounts[ink][lane] += batch.change[ink][lane] }
    }

    amounts = bounds.held(amounts)
  }

  found = if cheapest(least_costs) is some(lane) {
    rounded_lane(batch.miss, model, press, best, bounds, lane)
  } else {
    none
  }

  press.thinned(found else start).cleared(press.smallest_dot)
}

inline fn Bounds.of(press: Press) -> Bounds {
  floors = press.floors(press.smallest_dot)
  var low = [zeros; 4], high = [zeros; 4]
  for ink in 0..4 {
    // An ink that has filled in under its floor can't be used.
    ceiling = press.guide.ceilings[ink]
    (least, most) = if F32(floors[ink]) <= ceiling {
      (F32(floors[ink]), ceiling)
    } else {
      (F32(0), F32(0))
    }

    for lane in 0..width {
      low[ink][lane] = if blocks.is_high(lane, ink) { least } else { 0.0 }
      high[ink][lane] = if blocks.is_high(lane, ink) { most } else { 0.0 }
    }
  }

  Bounds { low, high }
}

inline fn Bounds.held(self, amounts: [Row; 4]) -> [Row; 4] {
  var held = [zeros; 4]
  for ink in 0..4 {
    for lane in 0..width {
      held[ink][lane] = between(amounts[ink][lane], @low[ink][lane], @high[ink][lane])
    }
  }

  held
}

// Sets the equations for a step, as `set_equations` does, and returns each lane's squared miss.
inline fn Batch.set_equations_at(
  edit self,
  amounts: [Row; 4],
  bounds: Bounds,
  limit: F32,
  model: Model,
  guide: Guide,
) -> Row {
  var percents = [zeros; 4], rates = [zeros; 4], error = [zeros; 4], slopes = [[zeros; 4]; 4]
  for ink in 0..4 {
    (percents[ink], rates[ink]) =
      (percents_for(guide, ink, amounts[ink]), rates_at(guide, ink, amounts[ink]))
  }

  for part in 0..3 {
    (value, slope) = value_and_slopes(@miss.terms(model, part), percents)
    error[part] = value
    for ink in 0..4 { slopes[ink][part] = times(slope[ink], rates[ink]) }
  }

  error[3] = past_gray(@miss, error[1])
  for ink in 0..4 {
    slopes[ink][3] = past_gray_slope(@miss, error[3], slopes[ink][1])
  }

  // The pull on an ink grows with the miss, and so do the walls' stiffness and the damping.
  costs = dot(error, error)
  var size = zeros, push_back = zeros
  for lane in 0..width {
    size[lane] = 1.0 + costs[lane].sqrt()
    over = total_in(amounts, lane) - limit
    (@walls.force[8][lane], @nearness[8][lane]) =
      (if over >= 0.0 { tuning.refit_stiffness } else { 0.0 }, size[lane])
    push_back[lane] = @stiffness(8, lane) * over
  }

  for ink in 0..4 {
    for other in 0..4 {
      if other >= ink { @curvature[ink][other] = dot(slopes[ink], slopes[other]) }
    }

    gradient = dot(error, slopes[ink])
    for lane in 0..width {
      (amount, low, high) = (amounts[ink][lane], bounds.low[ink][lane], bounds.high[ink][lane])
      pull = -(gradient[lane] + push_back[lane])
      is_held = ((amount <= low) & (pull < tuning.least_pull))
        | ((amount >= high) & (pull > -tuning.least_pull))
      stiffness = if is_held { tuning.refit_stiffness * size[lane] } else { 0.0 }
      @curvature[ink][ink][lane] += size[lane].mul_add(tuning.refit_damping, stiffness)
      @change[ink][lane] = pull
    }
  }

  costs
}

// The best way to round one lane's amounts that the limit allows. Here each lane tries a way.
inline fn rounded_lane(
  miss: Miss,
  model: Model,
  press: Press,
  amounts: [Row; 4],
  bounds: Bounds,
  chosen: Lane,
) -> Recipe? {
  var down: [Percent; 4] = [0; 4], up: [Percent; 4] = [0; 4]
  for ink in 0..4 {
    (low, high) = (bounds.low[ink][chosen], bounds.high[ink][chosen])
    down[ink] = between(amounts[ink][chosen], low, high).to_int_clamped(0, 100)
    up[ink] = between(amounts[ink][chosen] + 1.0, low, high).to_int_clamped(0, 100)
  }

  (ways, percents) =
    (blocks.by_lane(down, up, (_, amount) => F32(amount)), blocks.percents_by_lane(press, down, up))
  var parts = [zeros; 3]
  for part in 0..3 {
    parts[part] = value_and_slopes(miss.terms(model, part), percents).0
  }

  var costs = squared_miss(miss, parts)
  for lane in 0..width {
    costs[lane] = if total_in(ways, lane) <= F32(press.ink_limit) {
      costs[lane]
    } else {
      F32.infinity()
    }
  }

  recipe = blocks.Block { low: down, high: up }.recipe_at(try cheapest(costs))
  if recipe.total() <= press.ink_limit { recipe } else { none }
}

inline fn cheapest(costs: Row) -> Lane? {
  least = lowest(costs)
  Lane.of(masks.first_set_bit(masks.bitmask_x16(lane => costs[lane] == least)))
}

inline fn spread(amounts: [Percent; 4]) -> [Row; 4] {
  var rows = [zeros; 4]
  for ink in 0..4 { rows[ink] = [F32(amounts[ink]); width] }
  rows
}

inline fn total_in(amounts: [Row; 4], lane: Lane) -> F32 {
  (amounts[0][lane] + amounts[1][lane]) + (amounts[2][lane] + amounts[3][lane])
}

// A NaN becomes `low`.
inline fn between(x: F32, low: F32, high: F32) -> F32 {
  raised = larger(x, low)
  if raised < high { raised } else { high }
}
