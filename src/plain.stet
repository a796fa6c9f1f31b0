// The plain solver's local search, which finds a recipe for one color at a time. choice.stet says
// what becomes of that recipe.
//
// It's a primal-dual interior-point search with Gauss-Newton steps. The amounts start well inside
// nine walls: no ink under 0, no ink over what covers the paper, and the ink limit. Each step moves
// them toward the fabric's color while the walls push back, less hard each time. At the end, each
// amount is rounded down or up, in whichever combination prints best.
//
// The walls are in amounts, and colors go by coverage. The press's guide turns one into the other.
//
// The steps are public so that lanes.stet can claim that each of its own gives the same answer.

part proofs/plain

import ./color { Lab }
import ./guide { Guide, straight }
import ./press { InkIndex, InkLimit, Press, Recipe }
import ./tuning

// A polynomial in the four percentages of coverage. As with a swatch, a term's index has a bit for
// each of its inks.
pub type Polynomial = [F32; 16]

// How far a recipe prints from the fabric: in lightness, along the fabric's hue, and across it. A
// color that goes along the hue to gray and out the other side has the opposite hue, which is a
// fourth error. That one is `along * past_gray_scale + past_gray_offset`, where that's negative.
pub data Miss { parts: [Polynomial; 3], past_gray_scale: F32, past_gray_offset: F32 }

// For each wall, the room that's left and how hard it pushes. Walls 0 to 3 are the inks' floors, so
// their rooms are the amounts. Walls 4 to 7 are the ceilings, and wall 8 is the ink limit.
pub data Walls { room: [F32; 9], force: [F32; 9] }

// Four equations with a symmetric matrix, of which only the upper half is read.
pub data Equations { matrix: [[F32; 4]; 4], right_side: [F32; 4] }

// One run of the search. Steps in amounts cross a flat in an ink's curve slowly. So a press with
// tints gets a third attempt, which steps in coverage as if it had none, and then looks up the
// amounts. Those can be over the limit, which is why that isn't the only attempt.
pub data Attempt { start: [F32; 4], is_by_coverage: Bool }

pub const attempts: [Attempt; 3] = [
  Attempt { start: tuning.black_start, is_by_coverage: false },
  Attempt { start: tuning.color_start, is_by_coverage: false },
  Attempt { start: tuning.black_start, is_by_coverage: true },
]

pub fn attempt_count(guide: Guide) -> Int {
  if guide.is_straight { 2 } else { 3 }
}

// An error of hue counts `hue_weight` times as much as it does in CIE94.
pub fn best_recipes(press: Press, cloths: [Lab], hue_weight: F32) -> List<Recipe> {
  claim never panics
  claim terminates
  claim result.size == cloths.size
  claim every at, cloth in cloths { result[at] == best_for(press, cloth, hue_weight) }

  model = model_of(press)
  cloths.map(cloth => {
    press.thinned(best_recipe(miss_from(model, cloth, hue_weight), press.guide, press.ink_limit))
  })
}

pub fn model_of(press: Press) -> [Polynomial; 3] {
  [
    polynomial(press.swatches.map(swatch => swatch.l)),
    polynomial(press.swatches.map(swatch => swatch.a)),
    polynomial(press.swatches.map(swatch => swatch.b)),
  ]
}

pub fn best_recipe(miss: Miss, guide: Guide, limit: InkLimit) -> Recipe {
  claim result == best_after(miss, guide, limit, attempt_count(guide)).0

  var best = search(miss, guide, attempts[0], limit)
  for done in 1..attempt_count(guide) {
    invariant identical(best, best_after(miss, guide, limit, done))

    if best.1 <= tuning.good_enough { continue }
    found = search(miss, guide, attempts[done], limit)
    if found.1 < best.1 { best = found }
  }

  best.0
}

// The recipe that's found in one attempt, and its squared miss.
pub fn search(miss: Miss, guide: Guide, attempt: Attempt, limit: Int) -> (Recipe, F32) {
  path = if attempt.is_by_coverage { straight } else { guide }
  end = descend(miss, path, walls_around(path.amounts_at(attempt.start), path.ceilings, limit))
  rounded(miss, guide, if attempt.is_by_coverage { amounts_for(guide, end) } else { end }, limit)
}

pub fn amounts_for(guide: Guide, percents: [F32; 4]) -> [F32; 4] {
  [c, m, y, k] = percents
  [guide.amount_for(0, c), guide.amount_for(1, m), guide.amount_for(2, y), guide.amount_for(3, k)]
}

// The polynomial that has these values at the 16 swatches.
fn polynomial(values: [F64]) -> Polynomial {
  require values.size == 16
  claim every term in 0..16 { identical(result[term], F32(term_after(values, 4, term))) }

  var terms = [0.0; 16]
  terms.copy_from(values)
  for _done, ink in [1, 2, 4, 8] {
    invariant has_terms(terms, values, _done, 0)

    for term in 0..16 {
      if (term & ink) != 0 { terms[term] = (terms[term] - terms[term - ink]) / 100.0 }
    }
  }

  mapped(terms, term => F32(term))
}

pub fn miss_from(model: [Polynomial; 3], cloth: Lab, hue_weight: F32) -> Miss {
  claim is_aimed(result.parts, model, cloth, hue_weight, 16)
  claim identical(
    (result.past_gray_scale, result.past_gray_offset),
    past_gray_for(F32(cloth.a), F32(cloth.b), hue_weight),
  )

  (l, a, b) = (F32(cloth.l), F32(cloth.a), F32(cloth.b))
  chroma = (a * a + b * b).sqrt()

  // A gray has no hue, so any direction will do.
  (cos, sin) = if chroma < 0.001 { (F32(1), F32(0)) } else { (a / chroma, b / chroma) }
  favor = 1.0 + (hue_weight - 1.0) * min(chroma / tuning.colorful, 1.0)
  along = 1.0 / (1.0 + 0.045 * chroma)
  across = favor / (1.0 + 0.015 * chroma)

  var offset = model
  offset[0][0] -= l
  offset[1][0] -= a
  offset[2][0] -= b

  var parts = offset
  for term in 0..16 {
    parts[1][term] = offset[1][term].mul_add(along * cos, offset[2][term] * (along * sin))
    parts[2][term] = offset[2][term].mul_add(across * cos, -offset[1][term] * (across * sin))
  }

  // Past gray, this brings the weight along the hue up to the weight across it.
  extra = (across * across - along * along).sqrt()
  Miss { parts, past_gray_scale: extra / along, past_gray_offset: extra * chroma }
}

pub fn Miss.errors(self, percents: [F32; 4]) -> [F32; 4] {
  @with_past_gray(mapped(@parts, part => value_at(part, percents)))
}

fn Miss.with_past_gray(self, parts: [F32; 3]) -> [F32; 4] {
  [lightness, along, across] = parts
  past_gray = along.mul_add(@past_gray_scale, @past_gray_offset)
  [lightness, along, across, if past_gray < 0.0 { past_gray } else { 0.0 }]
}

// How each error changes with the amount of one ink.
pub fn Miss.slopes(
  self,
  guide: Guide,
  amounts: [F32; 4],
  ink: InkIndex,
  is_past_gray: Bool,
) -> [F32; 4] {
  (percents, rate) = (guide.percents_for(amounts), guide.rate(ink, amounts[ink]))
  [lightness, along, across] = mapped(@parts, part => slope_at(part, percents, ink) * rate)
  [lightness, along, across, if is_past_gray { along * @past_gray_scale } else { 0.0 }]
}

pub fn value_at(polynomial: Polynomial, amounts: [F32; 4]) -> F32 {
  var terms = polynomial
  for ink in reverse 0..4 {
    bit = 1 << ink
    for term in 0..bit {
      terms[term] = terms[term + bit].mul_add(amounts[ink], terms[term])
    }
  }

  terms[0]
}

// The same steps, except that one ink's keeps the terms that it multiplies.
pub fn slope_at(polynomial: Polynomial, amounts: [F32; 4], varied: Int) -> F32 {
  claim identical(result, slope_term(polynomial, amounts, varied, 0, 0))

  var terms = polynomial
  for ink in reverse 0..4 {
    invariant every t in 0..1 << ink {
      identical(terms[t], slope_term(polynomial, amounts, varied, ink, t))
    }

    bit = 1 << ink
    for term in 0..bit {
      with_ink = terms[term + bit]
      terms[term] = if ink == varied {
        with_ink
      } else {
        with_ink.mul_add(amounts[ink], terms[term])
      }
    }
  }

  terms[0]
}

pub fn dot(x: [F32; 4], y: [F32; 4]) -> F32 {
  var total = x[0] * y[0]
  for i in 1..4 { total = x[i].mul_add(y[i], total) }
  total
}

fn sum(x: [F32; 4]) -> F32 { (x[0] + x[1]) + (x[2] + x[3]) }

pub fn Walls.amounts(self) -> [F32; 4] { [@room[0], @room[1], @room[2], @room[3]] }

pub fn Walls.nearness(self, wall: Int) -> F32 { 1.0 / @room[wall] }

pub fn Walls.stiffness(self, wall: Int) -> F32 { @force[wall] * @nearness(wall) }

pub fn walls_around(start: [F32; 4], ceilings: [F32; 4], limit: Int) -> Walls {
  allowed = F32(limit) + tuning.limit_margin
  scale = min(tuning.start_share * allowed / sum(start), 1.0)

  var room = [F32(0); 9]
  for ink in 0..4 {
    room[ink] = scale * start[ink]
    room[ink + 4] = ceilings[ink] - room[ink]
  }

  room[8] = allowed - scale * sum(start)

  Walls { room, force: mapped(room, left => tuning.first_barrier / left) }
}

// The amounts that print closest, before rounding.
pub fn descend(miss: Miss, guide: Guide, start: Walls) -> [F32; 4] {
  claim identical(result, walls_after(miss, guide, start, tuning.steps).amounts())

  var walls = start, barrier = tuning.first_barrier
  for _step in 0..tuning.steps {
    invariant identical(walls, walls_after(miss, guide, start, _step)),
      identical(barrier, barrier_after(_step))

    walls = stepped(miss, guide, walls, barrier)
    barrier *= tuning.barrier_decay
  }

  walls.amounts()
}

pub fn stepped(miss: Miss, guide: Guide, walls: Walls, barrier: F32) -> Walls {
  advanced(walls, change_for(equations(miss, guide, walls, barrier), walls.stiffness(8)), barrier)
}

// The miss's curvature, and the pull on each ink.
pub fn equations(miss: Miss, guide: Guide, walls: Walls, barrier: F32) -> Equations {
  claim are_equations(
    result,
    miss.errors(guide.percents_for(walls.amounts())),
    miss.all_slopes(guide, walls.amounts()),
    walls,
    barrier,
  )

  amounts = walls.amounts()
  error = miss.errors(guide.percents_for(amounts))
  var slopes = [[F32(0); 4]; 4]
  for ink in 0..4 {
    slopes[ink] = miss.slopes(guide, amounts, ink, error[3] < 0.0)
  }

  prove identical(slopes, miss.all_slopes(guide, amounts))
  var matrix = [[F32(0); 4]; 4], right_side = [F32(0); 4]
  for ink in 0..4 {
    for other in 0..4 {
      matrix[ink][other] = curvature(ink, other, error, slopes, walls)
    }

    right_side[ink] = pull_on(ink, error, slopes[ink], walls, barrier)
  }

  Equations { matrix, right_side }
}

pub fn curvature(
  ink: InkIndex,
  other: InkIndex,
  error: [F32; 4],
  slopes: [[F32; 4]; 4],
  walls: Walls,
) -> F32 {
  if other < ink { return 0.0 }
  product = dot(slopes[ink], slopes[other])
  if other > ink { return product }
  product + (damping_for(error) + (walls.stiffness(ink) + walls.stiffness(ink + 4)))
}

pub fn damping_for(error: [F32; 4]) -> F32 {
  dot(error, error).sqrt().mul_add(tuning.damping_per_miss, tuning.least_damping)
}

pub fn pull_on(
  ink: InkIndex,
  error: [F32; 4],
  slopes: [F32; 4],
  walls: Walls,
  barrier: F32,
) -> F32 {
  push = barrier * (walls.nearness(ink) - walls.nearness(ink + 4) - walls.nearness(8))
  push - (dot(error, slopes) + tuning.ink_cost)
}

// How much a full step would widen each wall's room.
pub fn change_for(system: Equations, limit_stiffness: F32) -> [F32; 9] {
  // The ink limit's stiffness belongs in every cell of the matrix, where it would swamp the rest in
  // an F32. So it's applied afterward, by the Sherman-Morrison formula.
  free = substituted(eliminated(system))
  give = substituted(eliminated(Equations { ..system, right_side: [1.0; 4] }))
  added = sum(free) / limit_stiffness.mul_add(sum(give), 1.0)

  var change = [F32(0); 9]
  for ink in 0..4 {
    change[ink] = (-give[ink]).mul_add(limit_stiffness * added, free[ink])
    change[ink + 4] = -change[ink]
  }

  change[8] = -added
  change
}

// Takes as much of the change as stays inside the walls, and updates their forces.
pub fn advanced(walls: Walls, change: [F32; 9], barrier: F32) -> Walls {
  claim every wall in 0..9 { result.has_moved(walls, change, barrier, wall) }

  stride = stride_for(walls, change)
  var next = walls
  for wall in 0..9 {
    force = (-walls.stiffness(wall)).mul_add(change[wall], barrier * walls.nearness(wall))
    least = tuning.force_kept * walls.force[wall]
    next.force[wall] = if force > least { force } else { least }
    next.room[wall] = change[wall].mul_add(stride, walls.room[wall])
  }

  next
}

pub fn stride_for(walls: Walls, change: [F32; 9]) -> F32 {
  claim every most: F32 {
    if is_overreach(most, shares_of(walls, change), 0, 9, 9) {
      identical(result, tuning.boldness / most)
    }
  }

  var overreach = tuning.boldness
  for wall in 0..9 {
    invariant is_overreach(overreach, shares_of(walls, change), 0, wall, 9)

    share = -change[wall] * walls.nearness(wall)
    if share > overreach { overreach = share }
  }

  tuning.boldness / overreach
}

// Gaussian elimination, which leaves a triangle.
pub fn eliminated(system: Equations) -> Equations {
  claim every row in 0..4 { identical(result.right_side[row], system.cell(row, row, 4)) }
  claim every row in 0..4 {
    every column in row..4 {
      identical(result.matrix[row][column], system.cell(row, row, column))
    }
  }

  var m = system.matrix, x = system.right_side
  for pivot in 0..4 {
    for row in pivot + 1..4 {
      factor = -m[pivot][row] * (1.0 / m[pivot][pivot])
      for column in row..4 {
        // The cells before this one have had this pivot, and the rest haven't.
        invariant system.became(m, x, (pivot, row, column))

        m[row][column] = factor.mul_add(m[pivot][column], m[row][column])
      }

      x[row] = factor.mul_add(x[pivot], x[row])
    }
  }

  Equations { matrix: m, right_side: x }
}

// Solves a triangle from the bottom up.
pub fn substituted(triangle: Equations) -> [F32; 4] {
  m = triangle.matrix
  var x = triangle.right_side
  for row in reverse 0..4 {
    for column in reverse row + 1..4 { x[row] = (-m[row][column]).mul_add(x[column], x[row]) }
    x[row] *= 1.0 / m[row][row]
  }

  x
}

// The best of the 16 ways to round that the limit allows, and its squared miss.
pub fn rounded(miss: Miss, guide: Guide, amounts: [F32; 4], limit: Int) -> (Recipe, F32) {
  claim identical(
    result,
    outcome_of(miss, guide, amounts, best_way(miss, guide, amounts, limit, 16)),
  )

  // Bare paper is within every limit, so it stands until something beats it.
  var best = Recipe { cyan: 0, magenta: 0, yellow: 0, black: 0 }, best_cost = paper_cost(miss)
  for way in 0..16 {
    invariant identical(
      (best, best_cost),
      outcome_of(miss, guide, amounts, best_way(miss, guide, amounts, limit, way)),
    )

    recipe = rounded_by(amounts, way)
    cost = cost_of(miss, guide, recipe)
    if recipe.total() <= limit and cost < best_cost { (best, best_cost) = (recipe, cost) }
  }

  (best, best_cost)
}

// A way has a bit for each ink that's rounded up.
pub fn rounded_by(amounts: [F32; 4], way: Int) -> Recipe {
  require 0 <= way < 16

  Recipe {
    cyan: down(amounts[0]) + way % 2,
    magenta: down(amounts[1]) + way / 2 % 2,
    yellow: down(amounts[2]) + way / 4 % 2,
    black: down(amounts[3]) + way / 8,
  }
}

// The lower of the two whole amounts to try.
pub fn down(amount: F32) -> Int { amount.to_int_clamped(0, 99) }

pub fn cost_of(miss: Miss, guide: Guide, recipe: Recipe) -> F32 {
  amounts = [F32(recipe.cyan), F32(recipe.magenta), F32(recipe.yellow), F32(recipe.black)]
  error = miss.errors(guide.percents_for(amounts))
  dot(error, error)
}

// With no ink, only the constant terms are left.
pub fn paper_cost(miss: Miss) -> F32 {
  error = miss.with_past_gray(mapped(miss.parts, part => part[0]))
  dot(error, error)
}

fn mapped<T, n>(items: [T; n], f: fn(T) -> F32) -> [F32; n] {
  var results = [F32(0); n]
  for i in 0..n { results[i] = f(items[i]) }
  results
}
