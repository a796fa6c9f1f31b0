// The fast solver's local search, which takes the steps that plain.stet explains for 16 colors at
// once, one in each SIMD lane. It does the same float operations in the same order, so it finds the
// same recipes.
//
// Most of a step is one long chain of operations that wait for each other. So a step is split into
// short stages, and each stage runs for several batches in a row, which the processor overlaps.

part proofs/lanes, refit

import masks
import cpu/simd

import ./blocks
import ./color { Lab }
import ./guide { Guide, straight }
import ./plain { Equations }
import ./press { InkIndex, InkLimit, Percent, Press, Recipe }
import ./rows { Lane, Row, larger, lowest, row_at, width, zeros }
import ./tuning

// This many batches fit in the nearest cache together.
const most_batches = 4
const group_size = most_batches * width

// The L, a and b of the colors that are searched for together.
type Colors = [[F32; group_size]; 3]

// A whole number for each color.
type Wholes = [i32; width]

// The press's L, a and b, as polynomials in the four percentages of coverage.
pub type Model = [[F32; 16]; 3]

// Each lane's miss in lightness, along its hue and across it, as polynomials like those, and what
// turns the second of them into the error of having gone past gray. The lanes only differ in
// lightness by the constant term, so the other terms are read from the model.
type Miss { lightness: Row, sideways: [[Row; 16]; 2], past_gray_scale: Row, past_gray_offset: Row }

type Walls { room: [Row; 9], force: [Row; 9] }

// The search for 16 colors. The fields after `walls` pass from one stage of a step to the next.
type Batch {
  miss: Miss,
  walls: Walls,
  nearness: [Row; 9],
  curvature: [[Row; 4]; 4],
  change: [Row; 4],
  give: [Row; 4],
  added: Row,
}

inline fn Batch.blank() -> Batch {
  Batch {
    miss: Miss {
      lightness: zeros,
      sideways: [[zeros; 16]; 2],
      past_gray_scale: zeros,
      past_gray_offset: zeros,
    },
    walls: Walls { room: [zeros; 9], force: [zeros; 9] },
    nearness: [zeros; 9],
    curvature: [[zeros; 4]; 4],
    change: [zeros; 4],
    give: [zeros; 4],
    added: zeros,
  }
}

// An error of hue counts `hue_weight` times as much as it does in CIE94.
pub simd fn best_recipes(press: Press, cloths: [Lab], hue_weight: F32) -> List<Recipe> {
  claim result.size == cloths.size
  claim never panics
  claim terminates
  claim every recipe in result { recipe.total() <= press.ink_limit }
  claim every at, cloth in cloths { result[at] == plain.best_for(press, cloth, hue_weight) }
  claim same as plain.best_recipes

  if cloths.is_empty() { return [] }
  simd.enable_gathers()
  model = model_of(press)
  guide = press.guide
  var recipes = List.filled(cloths.size, Recipe { cyan: 0, magenta: 0, yellow: 0, black: 0 })
  var costs = List.filled(cloths.size, F32(0)), pending = List.filled_by(cloths.size, at => at)
  var batches = [Batch.blank(); most_batches], colors = [[F32(0); group_size]; 3]
  for done in 0..plain.attempt_count(guide) {
    invariant every at in pending { 0 <= at < cloths.size }
    invariant every at in 0..cloths.size { pending.has(at) == (done == 0 or is_poor(costs[at])) }
    invariant every at, cloth in cloths {
      miss = plain.miss_from(model, cloth, hue_weight)
      done == 0
        or identical((recipes[at], costs[at]), plain.best_after(miss, guide, press.ink_limit, done))
    }

    attempt = plain.attempts[done]
    path = if attempt.is_by_coverage { straight } else { guide }
    walls = walls_around(path.amounts_at(attempt.start), path.ceilings, press.ink_limit)
    spec round = Round {
      recipes,
      costs,
      found: outcomes(model, guide, cloths, hue_weight, attempt, press.ink_limit),
      is_first: done == 0,
    }

    for from in 0..pending.size by group_size {
      // The colors in earlier groups have the better of this attempt and those before it.
      invariant round.has_kept(recipes, costs, pending[..min(from, pending.size)])

      group = pending[from..min(from + group_size, pending.size)]
      gather(edit colors, cloths, group)
      edit busy = batches[..group.size.ceil_div(width)]
      begin(edit busy, model, colors, hue_weight, walls)
      descend(edit busy, model, path)
      if attempt.is_by_coverage { look_up_amounts(edit busy, guide) }
      prove every i, at in group {
        identical(
          busy[i / width].outcome(model, guide, press.ink_limit, i % width),
          round.found[at],
        )
      }

      keep_better(
        edit recipes,
        edit costs,
        group,
        busy,
        model,
        guide,
        press.ink_limit,
        done == 0,
        proof_only(round),
        proof_only(pending[..from]),
      )
    }

    // The colors that need another attempt are packed together, so that no lane idles.
    list_poor(edit pending, costs)
  }

  for edit recipe in recipes { recipe = press.thinned(recipe) }
  recipes
}

// Turns the percentages of coverage that each lane has ended at into amounts.
inline fn look_up_amounts(edit batches: [Batch], guide: Guide) {
  claim every k, batch in batches { batch.has_amounts_for((old batches)[k], guide) }

  for edit batch in batches { batch.look_up_amounts(guide) }
}

inline fn Batch.look_up_amounts(edit self, guide: Guide) {
  claim @has_amounts_for(old self, guide)

  for ink in 0..4 { @walls.room[ink] = amounts_for(guide, ink, @walls.room[ink]) }
}

inline fn amounts_for(guide: Guide, ink: InkIndex, percents: Row) -> Row {
  claim every lane in 0..width {
    identical(result[lane], guide.amount_for(ink, percents[lane]))
  }

  var amounts = zeros
  for lane in 0..width { amounts[lane] = guide.amount_for(ink, percents[lane]) }
  amounts
}

// Rounds each lane's amounts, and keeps that recipe if it's the first or the best so far.
inline fn keep_better(
  edit recipes: [Recipe],
  edit costs: [F32],
  group: [Int],
  batches: [Batch],
  model: Model,
  guide: Guide,
  limit: InkLimit,
  is_first: Bool,
  round: ProofOnly<Round>,
  done: ProofOnly<List<Int>>,
) {
  require batches.size == group.size.ceil_div(width)
  proved require is_first == round.is_first, round.has_kept(recipes, costs, done)
  proved require every i, at in group {
    0 <= at < round.found.size
      and identical(batches[i / width].outcome(model, guide, limit, i % width), round.found[at])
  }

  claim round.has_kept(recipes, costs, done + group)

  for k, batch in batches {
    invariant round.has_kept(recipes, costs, done + group[..min(k * width, group.size)])

    (amounts, cost) = rounded(batch.miss, model, guide, batch.walls, limit)
    for lane, at in group.chunk_up_to(k, width) {
      invariant round.has_kept(recipes, costs, done + group[..k * width + lane])

      if not is_first and not (cost[lane] < costs[at]) { continue }
      costs[at] = cost[lane]
      recipes[at] = Recipe {
        cyan: amounts[0][lane],
        magenta: amounts[1][lane],
        yellow: amounts[2][lane],
        black: amounts[3][lane],
      }
    }
  }
}

inline fn is_poor(cost: F32) -> Bool { not (cost <= tuning.good_enough) }

inline fn list_poor(edit positions: List<Int>, costs: [F32]) {
  claim every at in positions { 0 <= at < costs.size }
  claim every at, cost in costs { positions.has(at) == is_poor(cost) }

  positions.grow_to(costs.size, 0)
  var poor = 0
  for at, cost in costs {
    positions[poor] = at
    poor += Int(is_poor(cost))
  }

  positions.truncate(poor)
}

// Lanes past the end of a short group keep an earlier color, and their answers are dropped.
inline fn gather(edit colors: Colors, cloths: [Lab], group: [Int]) {
  require group.size <= group_size
  proved require every at in group { 0 <= at < cloths.size }
  claim every i, at in group { has_color(colors, i, cloths[at]) }

  for i, at in group {
    cloth = cloths[at]
    (colors[0][i], colors[1][i], colors[2][i]) = (F32(cloth.l), F32(cloth.a), F32(cloth.b))
  }
}

// Starts each lane's search for its color.
inline fn begin(
  edit batches: [Batch],
  model: Model,
  colors: Colors,
  hue_weight: F32,
  walls: Walls,
) {
  require batches.size <= most_batches
  claim every k, batch in batches {
    identical(batch.walls, walls) and batch.miss.aims_at(model, colors, k, hue_weight)
  }

  for k, edit batch in batches {
    at = k * width
    (l, a, b): (Row, Row, Row) =
      (row_at(colors[0], at), row_at(colors[1], at), row_at(colors[2], at))
    aim(edit batch.miss, model, l, a, b, hue_weight)
    for wall in 0..9 {
      (batch.walls.room[wall], batch.walls.force[wall]) = (walls.room[wall], walls.force[wall])
    }
  }
}

pub fn model_of(press: Press) -> Model {
  claim identical(result, plain.model_of(press))

  var exact = [[0.0; 16]; 3]
  for inks, swatch in press.swatches {
    (exact[0][inks], exact[1][inks], exact[2][inks]) = (swatch.l, swatch.a, swatch.b)
  }

  prove identical(exact[0][..], press.swatches.map(swatch => swatch.l))
  prove identical(exact[1][..], press.swatches.map(swatch => swatch.a))
  prove identical(exact[2][..], press.swatches.map(swatch => swatch.b))
  [polynomial(exact[0]), polynomial(exact[1]), polynomial(exact[2])]
}

inline fn polynomial(values: [F64; 16]) -> [F32; 16] {
  claim every term in 0..16 {
    identical(result[term], F32(plain.term_after(values, 4, term)))
  }

  var exact = copy values, terms = [F32(0); 16]
  for _done, bit in [1, 2, 4, 8] {
    invariant plain.has_terms(exact, values, _done, 0)

    for block in 0..16 by 2 * bit {
      for low in block..block + bit { exact[low + bit] = (exact[low + bit] - exact[low]) / 100.0 }
    }
  }

  for term in 0..16 { terms[term] = F32(exact[term]) }
  terms
}

simd fn descend(edit batches: [Batch], model: Model, guide: Guide) {
  claim every k, batch in batches { identical(batch.miss, (old batches)[k].miss) }
  claim every k, batch in batches {
    every lane in 0..width {
      identical(
        batch.walls.in_lane(lane).amounts(),
        plain.descend(batch.miss.in_lane(model, lane), guide, (old batches)[k].walls.in_lane(lane)),
      )
    }
  }

  simd.enable_gathers()
  var barrier = tuning.first_barrier
  for step in 0..tuning.steps {
    invariant identical(barrier, plain.barrier_after(step))
    invariant every k, batch in batches { batch.is_after((old batches)[k], model, guide, step) }

    take_step(edit batches, model, guide, barrier, is_last: step + 1 == tuning.steps)

    barrier *= tuning.barrier_decay
  }
}

inline fn take_step(
  edit batches: [Batch],
  model: Model,
  guide: Guide,
  barrier: F32,
  is_last: Bool,
) {
  claim every k, batch in batches {
    batch.has_stepped((old batches)[k], model, guide, barrier, is_last)
  }

  spec step = Step { before: batches, model, guide, barrier, is_last }
  for _k, edit batch in batches {
    invariant step.has_reached(batches, 0, _k)

    batch.set_equations(model, guide, barrier)
  }

  for _k, edit batch in batches {
    invariant step.has_reached(batches, 1, _k)

    batch.eliminate()
  }

  for _k, edit batch in batches {
    invariant step.has_reached(batches, 2, _k)

    batch.substitute()
  }

  // Only the amounts are needed from the last step.
  if is_last {
    for _k, edit batch in batches {
      invariant step.has_reached(batches, 3, _k)

      batch.advance(barrier, is_last: true)
    }
  } else {
    for _k, edit batch in batches {
      invariant step.has_reached(batches, 3, _k)

      batch.advance(barrier, is_last: false)
    }
  }
}

inline fn walls_around(start: [F32; 4], ceilings: [F32; 4], limit: InkLimit) -> Walls {
  claim every lane in 0..width {
    identical(result.in_lane(lane), plain.walls_around(start, ceilings, limit))
  }

  allowed = F32(limit) + tuning.limit_margin
  total = (start[0] + start[1]) + (start[2] + start[3])
  scale = min(tuning.start_share * allowed / total, 1.0)

  var room = [[allowed - scale * total; width]; 9], force = [zeros; 9]
  for ink in 0..4 {
    room[ink] = [scale * start[ink]; width]
    room[ink + 4] = [ceilings[ink] - scale * start[ink]; width]
  }

  for wall in 0..9 {
    for lane in 0..width { force[wall][lane] = tuning.first_barrier / room[wall][lane] }
  }

  Walls { room, force }
}

// Moves and turns the model so that each lane's cloth is at zero, with its hue along an axis.
inline fn aim(edit miss: Miss, model: Model, l: Row, a: Row, b: Row, hue_weight: F32) {
  claim every lane in 0..width {
    every cloth: Lab {
      if identical((l[lane], a[lane], b[lane]), (F32(cloth.l), F32(cloth.a), F32(cloth.b))) {
        identical(miss.in_lane(model, lane), plain.miss_from(model, cloth, hue_weight))
      }
    }
  }

  var turn = [zeros; 4]
  for lane in 0..width {
    chroma = (a[lane] * a[lane] + b[lane] * b[lane]).sqrt()
    cos = if chroma < 0.001 { F32(1) } else { a[lane] / chroma }
    sin = if chroma < 0.001 { F32(0) } else { b[lane] / chroma }
    vividness = chroma / tuning.colorful
    favor = 1.0 + (hue_weight - 1.0) * if vividness > 1.0 { 1.0 } else { vividness }
    along = 1.0 / (1.0 + 0.045 * chroma)
    across = favor / (1.0 + 0.015 * chroma)
    (turn[0][lane], turn[1][lane]) = (along * cos, along * sin)
    (turn[2][lane], turn[3][lane]) = (across * cos, across * sin)
    extra = (across * across - along * along).sqrt()
    (miss.past_gray_scale[lane], miss.past_gray_offset[lane]) = (extra / along, extra * chroma)
  }

  prove every lane in 0..width {
    identical(four(turn, lane), plain.turn_for(a[lane], b[lane], hue_weight))
  }

  for lane in 0..width { miss.lightness[lane] = model[0][0] - l[lane] }
  for term in 0..16 {
    for lane in 0..width {
      invariant every t in 0..term {
        every j in 0..width { miss.is_turned(model, a, b, turn, t, j) }
      }

      invariant every j in 0..lane { miss.is_turned(model, a, b, turn, term, j) }

      off_a = if term == 0 { model[1][0] - a[lane] } else { model[1][term] }
      off_b = if term == 0 { model[2][0] - b[lane] } else { model[2][term] }
      miss.sideways[0][term][lane] = off_a.mul_add(turn[0][lane], off_b * turn[1][lane])
      miss.sideways[1][term][lane] = off_b.mul_add(turn[2][lane], -off_a * turn[3][lane])
    }
  }

  prove every lane in 0..width {
    every cloth: Lab {
      every part in 0..3 {
        every term in 0..16 {
          if identical((l[lane], a[lane], b[lane]), (F32(cloth.l), F32(cloth.a), F32(cloth.b))) {
            identical(
              miss.term(model, part, term, lane),
              plain.miss_from(model, cloth, hue_weight).parts[part][term],
            )
          }
        }
      }
    }
  }
}

// The polynomial for the miss in lightness (0), along the hue (1) or across it (2).
inline fn Miss.terms(self, model: Model, part: Int) -> [Row; 16] {
  require 0 <= part < 3
  claim every lane in 0..width {
    identical(in_lane(result, lane), @polynomial(model, part, lane))
  }

  var terms = [zeros; 16]
  for term in 0..16 {
    terms[term] = if part > 0 {
      @sideways[part - 1][term]
    } else if term == 0 {
      @lightness
    } else {
      [model[0][term]; width]
    }
  }

  terms
}

// Sets the upper half of the matrix, and puts the pull on each ink in `change`.
inline fn Batch.set_equations(edit self, model: Model, guide: Guide, barrier: F32) {
  claim @is_measured()
  claim every lane in 0..width {
    identical(
      @equations_in(lane),
      plain.equations(@miss.in_lane(model, lane), guide, @walls.in_lane(lane), barrier),
    )
  }

  var percents = [zeros; 4], rates = [zeros; 4]
  for ink in 0..4 {
    percents[ink] = percents_for(guide, ink, @walls.room[ink])
    rates[ink] = rates_at(guide, ink, @walls.room[ink])
  }

  prove every lane in 0..width {
    identical(four(percents, lane), guide.percents_for(@walls.in_lane(lane).amounts()))
  }

  prove every ink in 0..4 {
    every lane in 0..width {
      identical(rates[ink][lane], guide.rate(ink, @walls.in_lane(lane).amounts()[ink]))
    }
  }

  // A division is slow but runs beside other work, so the walls' are spread out.
  var error = [zeros; 4], slopes = [[zeros; 4]; 4]
  for wall in 0..5 { @measure(wall) }
  for part in 0..3 {
    invariant every done in 0..part {
      every lane in 0..width {
        @has_slopes(model, percents, rates, error, slopes, done, lane)
      }
    }

    (value, slope) = value_and_slopes(@miss.terms(model, part), percents)
    error[part] = value
    for ink in 0..4 { slopes[ink][part] = times(slope[ink], rates[ink]) }
  }

  error[3] = past_gray(@miss, error[1])
  var damping = dot(error, error)
  for lane in 0..width {
    damping[lane] = damping[lane].sqrt().mul_add(tuning.damping_per_miss, tuning.least_damping)
  }

  for wall in 5..9 { @measure(wall) }
  for ink in 0..4 {
    slopes[ink][3] = past_gray_slope(@miss, error[3], slopes[ink][1])
  }

  prove every lane in 0..width {
    identical(four(error, lane), @miss.in_lane(model, lane).errors(four(percents, lane)))
  }

  prove every lane in 0..width {
    every ink in 0..4 {
      identical(
        four(slopes[ink], lane),
        @miss.in_lane(model, lane)
          .slopes(guide, @walls.in_lane(lane).amounts(), ink, error[3][lane] < 0.0),
      )
    }
  } by {
    slopes_agree(
      four(slopes[ink], lane),
      @miss.in_lane(model, lane),
      guide,
      @walls.in_lane(lane).amounts(),
      ink,
      (four(percents, lane), rates[ink][lane]),
      error[3][lane] < 0.0,
    )
  }

  @fill_equations(error, slopes, damping, barrier)
  prove every lane in 0..width {
    identical(
      @equations_in(lane),
      plain.equations(@miss.in_lane(model, lane), guide, @walls.in_lane(lane), barrier),
    )
  } by {
    equations_agree(
      @equations_in(lane),
      @miss.in_lane(model, lane),
      guide,
      @walls.in_lane(lane),
      barrier,
      four(error, lane),
      square(slopes, lane),
    )
  }
}

inline fn percents_for(guide: Guide, ink: InkIndex, amounts: Row) -> Row {
  claim every lane in 0..width { identical(result[lane], guide.percent(ink, amounts[lane])) }

  if guide.is_straight { return amounts }
  var percents = zeros
  for lane in 0..width { percents[lane] = guide.percent(ink, amounts[lane]) }
  percents
}

inline fn rates_at(guide: Guide, ink: InkIndex, amounts: Row) -> Row {
  claim every lane in 0..width { identical(result[lane], guide.rate(ink, amounts[lane])) }

  if guide.is_straight { return [1.0; width] }
  var rates = zeros
  for lane in 0..width { rates[lane] = guide.rate(ink, amounts[lane]) }
  rates
}

inline fn Batch.fill_equations(
  edit self,
  error: [Row; 4],
  slopes: [[Row; 4]; 4],
  damping: Row,
  barrier: F32,
) {
  proved require @is_measured()
  proved require every lane in 0..width {
    identical(damping[lane], plain.damping_for(four(error, lane)))
  }

  claim every lane in 0..width {
    plain.are_equations(
      @equations_in(lane),
      four(error, lane),
      square(slopes, lane),
      @walls.in_lane(lane),
      barrier,
    )
  }

  for ink in 0..4 {
    invariant @has_products(slopes, ink, 0)

    for other in 0..4 {
      invariant @has_products(slopes, ink, other)

      if other > ink { @curvature[ink][other] = dot(slopes[ink], slopes[other]) }
    }
  }

  for ink in 0..4 {
    invariant @has_products(slopes, 4, 0)
    invariant every i in 0..ink {
      every j in 0..width { @has_row(error, slopes, barrier, i, j) }
    }

    (own, gradient) = (dot(slopes[ink], slopes[ink]), dot(error, slopes[ink]))
    for lane in 0..width {
      invariant every j in 0..lane { @has_row(error, slopes, barrier, ink, j) }

      stiffness = @stiffness(ink, lane) + @stiffness(ink + 4, lane)
      @curvature[ink][ink][lane] = own[lane] + (damping[lane] + stiffness)
      push = barrier * (@nearness[ink][lane] - @nearness[ink + 4][lane] - @nearness[8][lane])
      @change[ink][lane] = push - (gradient[lane] + tuning.ink_cost)
    }
  }
}

inline fn Batch.measure(edit self, wall: Int) {
  for lane in 0..width { @nearness[wall][lane] = 1.0 / @walls.room[wall][lane] }
}

// Working this out twice is quicker than storing it.
inline fn Batch.stiffness(self, wall: Int, lane: Int) -> F32 {
  @walls.force[wall][lane] * @nearness[wall][lane]
}

// One elimination serves two right sides: the pull in `change`, and a 1 for each ink in `give`. It
// leaves each pivot's inverse in the pivot's place.
inline fn Batch.eliminate(edit self) {
  claim every lane in 0..width { @has_eliminated(lane, (old self).equations_in(lane)) }

  spec start = self
  prove every lane in 0..width {
    every pivots in 0..4 {
      every row in pivots..4 {
        every column in row..4 {
          identical(
            start.equations_in(lane).cell(pivots, row, column),
            with_ones(start.equations_in(lane)).cell(pivots, row, column),
          )
        }
      }
    }
  } by {
    plain.matrix_ignores_right_side(
      start.equations_in(lane),
      with_ones(start.equations_in(lane)),
      pivots,
    )
  }

  var m = [[zeros; 4]; 4], x = loaded(@change), y = [[F32(1); width]; 4]
  for row in 0..4 { m[row] = loaded(@curvature[row]) }
  for pivot in 0..4 {
    invariant start.matrix_became(m, (pivot, 0, 0), pivot), start.sides_became(x, y, (pivot, 0, 0))
    invariant every r in 0..pivot { identical(@change[r], x[r]) and identical(@give[r], y[r]) }
    invariant every r in 0..pivot {
      every c in r..4 { identical(@curvature[r][c], m[r][c]) }
    }

    m[pivot][pivot] = inverse(m[pivot][pivot])
    clear_below(edit m, edit x, edit y, pivot)
    for column in 0..4 {
      invariant every r in 0..pivot {
        every c in r..4 { identical(@curvature[r][c], m[r][c]) }
      }

      invariant every c in pivot..column { identical(@curvature[pivot][c], m[pivot][c]) }

      if column >= pivot { @curvature[pivot][column] = m[pivot][column] }
    }

    (@change[pivot], @give[pivot]) = (x[pivot], y[pivot])
  }
}

// Takes a multiple of the pivot's row from each row below it.
inline fn clear_below(edit m: [[Row; 4]; 4], edit x: [Row; 4], edit y: [Row; 4], pivot: Int) {
  require 0 <= pivot < 4
  claim is_cleared(m, old m, pivot, 4, 0)
  claim is_side_cleared(x, old x, old m, pivot, 4), is_side_cleared(y, old y, old m, pivot, 4)

  for row in 0..4 {
    if row <= pivot { continue }
    factor = times(m[pivot][row], m[pivot][pivot])
    for column in 0..4 {
      invariant is_cleared(m, old m, pivot, row, column)

      if column >= row {
        m[row][column] = less(m[row][column], factor, m[pivot][column])
      }
    }

    x[row] = less(x[row], factor, x[pivot])
    y[row] = less(y[row], factor, y[pivot])
  }
}

// Finishes both solutions, and combines them into the change in each ink and in their total.
inline fn Batch.substitute(edit self) {
  claim every lane in 0..width {
    every system: Equations {
      if (old self).has_eliminated(lane, system) {
        identical(@change_in(lane), plain.change_for(system, @stiffness(8, lane)))
      }
    }
  } by {
    // The plain solver combines its two solutions in the same way. The proof is slow without this.
    change_is(system, @stiffness(8, lane))
  }

  var free = loaded(@change), give = loaded(@give)
  for column in reverse 0..4 {
    free[column] = times(free[column], @curvature[column][column])
    give[column] = times(give[column], @curvature[column][column])
    for row in 0..4 {
      if row >= column { continue }
      free[row] = less(free[row], @curvature[row][column], free[column])
      give[row] = less(give[row], @curvature[row][column], give[column])
    }
  }

  prove every lane in 0..width { @is_solution(free, @change, lane) }
  prove every lane in 0..width { @is_solution(give, @give, lane) }

  var push_back = zeros
  for lane in 0..width {
    invariant every j in 0..lane {
      identical(@added[j], added_by(four(free, j), four(give, j), @stiffness(8, j)))
    }

    invariant every j in 0..lane { identical(push_back[j], @stiffness(8, j) * @added[j]) }

    all_free = (free[0][lane] + free[1][lane]) + (free[2][lane] + free[3][lane])
    all_give = (give[0][lane] + give[1][lane]) + (give[2][lane] + give[3][lane])
    @added[lane] = all_free / @stiffness(8, lane).mul_add(all_give, 1.0)
    push_back[lane] = @stiffness(8, lane) * @added[lane]
  }

  for ink in 0..4 { @change[ink] = less(free[ink], give[ink], push_back) }
  prove every lane in 0..width {
    every system: Equations {
      if (old self).has_eliminated(lane, system) {
        identical(four(free, lane), plain.substituted(plain.eliminated(system)))
          and identical(four(give, lane), plain.substituted(plain.eliminated(with_ones(system))))
      }
    }
  } by {
    solves_triangle(old self, free, old @change, lane, plain.eliminated(system))
    solves_triangle(old self, give, @give, lane, plain.eliminated(with_ones(system)))
  }
}

// Takes as much of the change as stays inside the walls, and updates their forces.
inline fn Batch.advance(edit self, barrier: F32, is_last: Bool) {
  proved require @is_measured()
  claim every lane in 0..width {
    next = plain.advanced((old @walls).in_lane(lane), @change_in(lane), barrier)
    if is_last {
      identical(@walls.in_lane(lane).amounts(), next.amounts())
    } else {
      identical(@walls.in_lane(lane), next)
    }
  }

  change = loaded(@change)

  stride = @stride(change)
  for wall in 0..9 {
    if is_last and wall >= 4 { continue }
    for lane in 0..width {
      invariant @has_advanced(old self, barrier, is_last, wall, lane)

      wider = if wall < 4 {
        change[wall][lane]
      } else if wall < 8 {
        -change[wall - 4][lane]
      } else {
        -@added[lane]
      }

      if not is_last {
        force = (-@stiffness(wall, lane)).mul_add(wider, barrier * @nearness[wall][lane])
        @walls.force[wall][lane] = larger(force, tuning.force_kept * @walls.force[wall][lane])
      }

      @walls.room[wall][lane] = wider.mul_add(stride[lane], @walls.room[wall][lane])
    }
  }
}

inline fn Batch.stride(self, change: [Row; 4]) -> Row {
  proved require @is_measured(), identical(change, @change)
  claim every lane in 0..width {
    identical(result[lane], plain.stride_for(@walls.in_lane(lane), @change_in(lane)))
  }

  // The floors' shares are kept apart and negative, which saves negating each.
  var stride = zeros
  for lane in 0..width {
    invariant every j in 0..lane {
      identical(stride[j], plain.stride_for(@walls.in_lane(j), @change_in(j)))
    }

    var down = -tuning.boldness, up = larger(@added[lane] * @nearness[8][lane], tuning.boldness)
    spec shares = plain.shares_of(@walls.in_lane(lane), @change_in(lane))
    for ink in 0..4 {
      invariant plain.is_overreach(-down, shares, 0, ink, 9),
        plain.is_overreach(up, shares, 4, 4 + ink, 8)

      share = change[ink][lane] * @nearness[ink][lane]
      proof negated_product(change[ink][lane], @nearness[ink][lane])
      prove identical(shares[ink], -share)
      prove identical(shares[ink + 4], change[ink][lane] * @nearness[ink + 4][lane])
      down = if share < down { share } else { down }
      up = larger(change[ink][lane] * @nearness[ink + 4][lane], up)
    }

    proof stride_is(@walls.in_lane(lane), @change_in(lane), larger(-down, up))
    stride[lane] = tuning.boldness / larger(-down, up)
  }

  stride
}

// A copy that stays in registers, which a `copy` of the whole array doesn't always.
inline fn loaded(rows: [Row; 4]) -> [Row; 4] {
  claim identical(result, rows)

  [rows[0], rows[1], rows[2], rows[3]]
}

inline fn inverse(x: Row) -> Row {
  claim every lane in 0..width { identical(result[lane], 1.0 / x[lane]) }

  var inverses = zeros
  for lane in 0..width { inverses[lane] = 1.0 / x[lane] }
  inverses
}

inline fn times(x: Row, y: Row) -> Row {
  claim every lane in 0..width { identical(result[lane], x[lane] * y[lane]) }

  var product = zeros
  for lane in 0..width { product[lane] = x[lane] * y[lane] }
  product
}

// `total` less `x` times `y`, rounded once.
inline fn less(total: Row, x: Row, y: Row) -> Row {
  claim every lane in 0..width {
    identical(result[lane], (-x[lane]).mul_add(y[lane], total[lane]))
  }

  var rest = zeros
  for lane in 0..width { rest[lane] = (-x[lane]).mul_add(y[lane], total[lane]) }
  rest
}

// Horner's rule, an ink at a time. The terms that an ink multiplies are also the slope for that
// ink.
inline fn value_and_slopes(terms: [Row; 16], percents: [Row; 4]) -> (Row, [Row; 4]) {
  claim every lane in 0..width {
    identical(result.0[lane], plain.value_at(in_lane(terms, lane), four(percents, lane)))
  }

  claim every lane in 0..width {
    every ink in 0..4 {
      identical(
        result.1[ink][lane],
        plain.slope_at(in_lane(terms, lane), four(percents, lane), ink),
      )
    }
  } by {
    slopes_by_horner(in_lane(terms, lane), four(percents, lane))
    cases ink
  }

  (cyan, magenta, yellow, black) = (percents[0], percents[1], percents[2], percents[3])
  cmy = fix<16, 8>(terms, black)
  cm = fix<8, 4>(cmy, yellow)
  c = fix<4, 2>(cm, magenta)

  by_black = fix<4, 2>(fix<8, 4>(upper<16, 8>(terms), yellow), magenta)
  by_yellow = fix<4, 2>(upper<8, 4>(cmy), magenta)
  by_magenta = upper<4, 2>(cm)
  (line(c, cyan), [c[1], line(by_magenta, cyan), line(by_yellow, cyan), line(by_black, cyan)])
}

// Fixes the amount of a polynomial's last ink, which leaves half as many terms.
inline fn fix<n, half>(terms: [Row; n], amount: Row) -> [Row; half] {
  require n == 2 * half
  claim every term in 0..half {
    every lane in 0..width {
      identical(
        result[term][lane],
        terms[term + half][lane].mul_add(amount[lane], terms[term][lane]),
      )
    }
  }

  var rest = [zeros; half]
  for term in 0..half { rest[term] = line([terms[term], terms[term + half]], amount) }
  rest
}

// The terms that have a polynomial's last ink.
inline fn upper<n, half>(terms: [Row; n]) -> [Row; half] {
  require n == 2 * half
  claim every term in 0..half { identical(result[term], terms[term + half]) }

  var rest = [zeros; half]
  for term in 0..half { rest[term] = terms[term + half] }
  rest
}

inline fn line(terms: [Row; 2], amount: Row) -> Row {
  claim every lane in 0..width {
    identical(result[lane], terms[1][lane].mul_add(amount[lane], terms[0][lane]))
  }

  var value = zeros
  for lane in 0..width {
    value[lane] = terms[1][lane].mul_add(amount[lane], terms[0][lane])
  }

  value
}

inline fn past_gray(miss: Miss, along: Row) -> Row {
  claim every lane in 0..width {
    past = along[lane].mul_add(miss.past_gray_scale[lane], miss.past_gray_offset[lane])
    identical(result[lane], if past < 0.0 { past } else { 0.0 })
  }

  var error = line([miss.past_gray_offset, miss.past_gray_scale], along)
  for lane in 0..width {
    error[lane] = if error[lane] < 0.0 { error[lane] } else { 0.0 }
  }

  error
}

inline fn past_gray_slope(miss: Miss, error: Row, along: Row) -> Row {
  claim every lane in 0..width {
    identical(
      result[lane],
      if error[lane] < 0.0 { along[lane] * miss.past_gray_scale[lane] } else { 0.0 },
    )
  }

  var slope = times(along, miss.past_gray_scale)
  for lane in 0..width {
    slope[lane] = if error[lane] < 0.0 { slope[lane] } else { 0.0 }
  }

  slope
}

inline fn squared_miss(miss: Miss, parts: [Row; 3]) -> Row {
  claim every lane in 0..width {
    error = four([parts[0], parts[1], parts[2], past_gray(miss, parts[1])], lane)
    identical(result[lane], plain.dot(error, error))
  }

  error = [parts[0], parts[1], parts[2], past_gray(miss, parts[1])]
  dot(error, error)
}

inline fn dot(x: [Row; 4], y: [Row; 4]) -> Row {
  claim every lane in 0..width {
    identical(result[lane], plain.dot(four(x, lane), four(y, lane)))
  }

  var total = zeros
  for lane in 0..width {
    two = x[1][lane].mul_add(y[1][lane], x[0][lane] * y[0][lane])
    total[lane] = x[3][lane].mul_add(y[3][lane], x[2][lane].mul_add(y[2][lane], two))
  }

  total
}

// Each lane's best of the 16 ways to round that the limit allows, and its squared miss.
inline fn rounded(
  miss: Miss,
  model: Model,
  guide: Guide,
  walls: Walls,
  limit: InkLimit,
) -> ([Wholes; 4], Row) {
  claim every lane in 0..width {
    (recipe, cost) =
      plain.rounded(miss.in_lane(model, lane), guide, walls.in_lane(lane).amounts(), limit)
    has_recipe(result.0, lane, recipe) and identical(result.1[lane], cost)
  }

  var low = [[i32(0); width]; 4], choices = [[zeros; 2]; 4], spare = [i32(0); width]
  for ink in 0..4 {
    invariant every i in 0..ink { are_neighbors(guide, i, low[i], choices[i], walls.room[i]) }

    (low[ink], choices[ink]) = neighbors(guide, ink, walls.room[ink])
  }

  for lane in 0..width {
    spare[lane] = i32(limit) - low[0][lane] - low[1][lane] - low[2][lane] - low[3][lane]
  }

  // A way has a bit for each ink that's rounded up. Bare paper, which is -1, is within every limit,
  // so it stands until something beats it.
  spec job = Rounding { miss, model, guide, walls, limit }
  paper = [miss.lightness, miss.sideways[0][0], miss.sideways[1][0]]
  var best = [i32(-1); width], best_cost = squared_miss(miss, paper)
  prove job.has_spare(spare)
  for k in 0..2 {
    invariant job.has_best(best, best_cost, 8 * k)

    var cm = [[[zeros; 4]; 3]; 2]
    for part in 0..3 {
      invariant every p in 0..part {
        every y in 0..2 {
          identical(
            cm[y][p],
            fix<8, 4>(fix<16, 8>(miss.terms(model, p), choices[3][k]), choices[2][y]),
          )
        }
      }

      cmy = fix<16, 8>(miss.terms(model, part), choices[3][k])
      for y in 0..2 { cm[y][part] = fix<8, 4>(cmy, choices[2][y]) }
    }

    for y in 0..2 {
      invariant job.has_best(best, best_cost, 8 * k + 4 * y)

      for m in 0..2 {
        invariant job.has_best(best, best_cost, 8 * k + 4 * y + 2 * m)

        var c = [[zeros; 2]; 3]
        for part in 0..3 { c[part] = fix<4, 2>(cm[y][part], choices[1][m]) }
        for up in 0..2 {
          invariant job.has_best(best, best_cost, 8 * k + 4 * y + 2 * m + up)

          (way, cyan) = (8 * k + 4 * y + 2 * m + up, choices[0][up])
          cost = squared_miss(miss, [line(c[0], cyan), line(c[1], cyan), line(c[2], cyan)])
          spec tried: [Row; 4] = [cyan, choices[1][m], choices[2][y], choices[3][k]]
          prove every part in 0..3 {
            identical(line(c[part], cyan), value_at(miss.terms(model, part), tried))
          }

          proof one_more_way(job, low, choices, spare, best, best_cost, cost, tried, [up, m, y, k])
          (best, best_cost) = better(best, best_cost, i32(way), cost, i32(k + y + m + up), spare)
        }
      }
    }
  }

  amounts = amounts_by(best, low)
  prove every lane in 0..width { has_recipe(amounts, lane, job.outcome(lane, best[lane]).0) }
  (amounts, best_cost)
}

// Each amount rounded down, and then what it covers when rounded down and up.
inline fn neighbors(guide: Guide, ink: InkIndex, amounts: Row) -> (Wholes, [Row; 2]) {
  claim are_neighbors(guide, ink, result.0, result.1, amounts)

  var low = [i32(0); width], down = zeros, up = zeros
  for lane in 0..width {
    low[lane] = i32(amounts[lane].to_int_clamped(0, 99))
    proof small_wholes_are_exact(low[lane])
    down[lane] = F32(low[lane])
    up[lane] = down[lane] + 1.0
  }

  (low, [percents_for(guide, ink, down), percents_for(guide, ink, up)])
}

// Takes `way` in the lanes where it costs less, if its `extra` ink can be spared.
inline fn better(
  best: Wholes,
  best_cost: Row,
  way: i32,
  cost: Row,
  extra: i32,
  spare: Wholes,
) -> (Wholes, Row) {
  claim every lane in 0..width {
    is_better = extra <= spare[lane] and cost[lane] < best_cost[lane]
    identical(
      (result.0[lane], result.1[lane]),
      if is_better { (way, cost[lane]) } else { (best[lane], best_cost[lane]) },
    )
  }

  var ways = [i32(0); width], costs = zeros
  for lane in 0..width {
    is_better = (extra <= spare[lane]) & (cost[lane] < best_cost[lane])
    ways[lane] = if is_better { way } else { best[lane] }
    costs[lane] = if is_better { cost[lane] } else { best_cost[lane] }
  }

  (ways, costs)
}

inline fn amounts_by(ways: Wholes, low: [Wholes; 4]) -> [Wholes; 4] {
  proved require every ink in 0..4 {
    every lane in 0..width { 0 <= low[ink][lane] <= 99 }
  }

  claim every ink in 0..4 {
    every lane in 0..width {
      result[ink][lane] == amount_by(ways[lane], low[ink][lane], ink)
    }
  }

  var amounts = [[i32(0); width]; 4]
  for ink in 0..4 {
    for lane in 0..width {
      amounts[ink][lane] = if ways[lane] < 0 {
        0
      } else {
        low[ink][lane] + ((ways[lane] >> ink) & 1)
      }
    }
  }

  amounts
}
