// What the plain solver's loops have worked out partway through.

part of plain

// A polynomial's term, once its first few inks have been turned from values into differences.
pub spec fn term_after(values: [F64], inks: Int, term: Int) -> F64 {
  require values.size == 16, 0 <= inks <= 4, 0 <= term < 16
  decreases inks

  if inks == 0 { return values[term] }
  bit = [1, 2, 4, 8][inks - 1]
  own = term_after(values, inks - 1, term)
  if (term & bit) == 0 { own } else { (own - term_after(values, inks - 1, term - bit)) / 100.0 }
}

// That many inks are done, and the next one is done for the terms before `next`.
pub spec fn has_terms(terms: [F64; 16], values: [F64], inks: Int, next: Int) -> Bool {
  require values.size == 16, 0 <= inks <= 4 - Int(next > 0)

  every term in 0..16 {
    identical(terms[term], term_after(values, inks + Int(term < next), term))
  }
}

// A cell of the equations after some pivots. Column 4 is the right side.
pub spec fn Equations.cell(self, pivots: Int, row: Int, column: Int) -> F32 {
  require 0 <= pivots <= row < 4, row <= column <= 4
  decreases pivots

  if pivots == 0 {
    return if column < 4 { @matrix[row][column] } else { @right_side[row] }
  }

  last = pivots - 1
  factor = @cell(last, last, row) * (1.0 / @cell(last, last, last))
  (-factor).mul_add(@cell(last, last, column), @cell(last, row, column))
}

// How many pivots a cell has had, when the elimination is at a pivot, a row and a column.
pub spec fn pivots_had(row: Int, column: Int, at: (Int, Int, Int)) -> Int {
  min(at.0 + Int(row < at.1 or (row == at.1 and column < at.2)), row)
}

spec fn Equations.became(self, m: [[F32; 4]; 4], x: [F32; 4], at: (Int, Int, Int)) -> Bool {
  require at.0 >= 0

  (every row in 0..4 { identical(x[row], @cell(pivots_had(row, 4, at), row, 4)) })
    and every row in 0..4 {
      every column in row..4 {
        identical(m[row][column], @cell(pivots_had(row, column, at), row, column))
      }
    }
}

pub proof fn matrix_ignores_right_side(a: Equations, b: Equations, pivots: Int) {
  require identical(a.matrix, b.matrix), 0 <= pivots < 4
  decreases pivots
  claim every row in pivots..4 {
    every column in row..4 {
      identical(a.cell(pivots, row, column), b.cell(pivots, row, column))
    }
  }

  if pivots > 0 { matrix_ignores_right_side(a, b, pivots - 1) }
}

// The share of each wall's room that a full step would use up.
pub spec fn shares_of(walls: Walls, change: [F32; 9]) -> [F32; 9] {
  opaque

  claim every wall in 0..9 {
    identical(result[wall], -change[wall] * walls.nearness(wall))
  }

  var shares = [F32(0); 9]
  for wall in 0..9 { shares[wall] = -change[wall] * walls.nearness(wall) }
  shares
}

// `most` is the largest of the boldness, the shares in `from..to`, and those from `rest` on.
pub spec fn is_overreach(most: F32, shares: [F32; 9], from: Int, to: Int, rest: Int) -> Bool {
  most >= tuning.boldness
    and (every wall in 0..9 {
      if from <= wall < to or wall >= rest { not (shares[wall] > most) }
    })
    and (identical(most, tuning.boldness) or any wall in 0..9 { identical(most, shares[wall]) })
}

pub spec fn Miss.all_slopes(self, guide: Guide, amounts: [F32; 4]) -> [[F32; 4]; 4] {
  opaque

  claim every ink in 0..4 {
    identical(
      result[ink],
      @slopes(guide, amounts, ink, @errors(guide.percents_for(amounts))[3] < 0.0),
    )
  }

  var slopes = [[F32(0); 4]; 4]
  for ink in 0..4 {
    slopes[ink] = @slopes(guide, amounts, ink, @errors(guide.percents_for(amounts))[3] < 0.0)
  }

  slopes
}

pub spec fn are_equations(
  system: Equations,
  error: [F32; 4],
  slopes: [[F32; 4]; 4],
  walls: Walls,
  barrier: F32,
) -> Bool {
  every ink in 0..4 {
    identical(system.right_side[ink], pull_on(ink, error, slopes[ink], walls, barrier))
      and every other in 0..4 {
        identical(system.matrix[ink][other], curvature(ink, other, error, slopes, walls))
      }
  }
}

pub spec fn barrier_after(steps: Int) -> F32 {
  if steps <= 0 { tuning.first_barrier } else { barrier_after(steps - 1) * tuning.barrier_decay }
}

pub spec fn walls_after(miss: Miss, guide: Guide, start: Walls, steps: Int) -> Walls {
  if steps <= 0 { return start }
  stepped(miss, guide, walls_after(miss, guide, start, steps - 1), barrier_after(steps - 1))
}

// The best of the first few ways to round, or -1 for bare paper.
pub spec fn best_way(miss: Miss, guide: Guide, amounts: [F32; 4], limit: Int, ways: Int) -> Int {
  require 0 <= ways <= 16
  claim -1 <= result < ways
  claim result < 0 or rounded_by(amounts, result).total() <= limit

  if ways == 0 { return -1 }
  earlier = best_way(miss, guide, amounts, limit, ways - 1)
  (recipe, cost) = outcome_of(miss, guide, amounts, ways - 1)
  if recipe.total() <= limit and cost < outcome_of(miss, guide, amounts, earlier).1 {
    ways - 1
  } else {
    earlier
  }
}

pub spec fn outcome_of(miss: Miss, guide: Guide, amounts: [F32; 4], way: Int) -> (Recipe, F32) {
  require way < 16

  if way < 0 {
    return (Recipe { cyan: 0, magenta: 0, yellow: 0, black: 0 }, paper_cost(miss))
  }

  (rounded_by(amounts, way), cost_of(miss, guide, rounded_by(amounts, way)))
}

// The best recipe of the first few attempts, and its squared miss.
pub spec fn best_after(miss: Miss, guide: Guide, limit: InkLimit, count: Int) -> (Recipe, F32) {
  require 1 <= count <= 3
  claim result.0.total() <= limit

  found = search(miss, guide, attempts[count - 1], limit)
  if count == 1 { return found }
  earlier = best_after(miss, guide, limit, count - 1)
  if not (earlier.1 <= tuning.good_enough) and found.1 < earlier.1 { found } else { earlier }
}

// What `best_recipes` gives one color.
pub spec fn best_for(press: Press, cloth: Lab, hue_weight: F32) -> Recipe {
  opaque

  claim result.total() <= press.ink_limit, press.wastes_no_ink(result)

  miss = miss_from(model_of(press), cloth, hue_weight)
  press.thinned(best_recipe(miss, press.guide, press.ink_limit))
}

// What a miss is multiplied by, along the hue and across it.
spec fn scales_for(chroma: F32, hue_weight: F32) -> (F32, F32) {
  favor = 1.0 + (hue_weight - 1.0) * min(chroma / tuning.colorful, 1.0)
  (1.0 / (1.0 + 0.045 * chroma), favor / (1.0 + 0.015 * chroma))
}

spec fn past_gray_for(a: F32, b: F32, hue_weight: F32) -> (F32, F32) {
  chroma = (a * a + b * b).sqrt()
  (along, across) = scales_for(chroma, hue_weight)
  extra = (across * across - along * along).sqrt()
  (extra / along, extra * chroma)
}

pub spec fn turn_for(a: F32, b: F32, hue_weight: F32) -> [F32; 4] {
  chroma = (a * a + b * b).sqrt()
  (cos, sin) = if chroma < 0.001 { (F32(1), F32(0)) } else { (a / chroma, b / chroma) }
  (along, across) = scales_for(chroma, hue_weight)
  [along * cos, along * sin, across * cos, across * sin]
}

pub spec fn turned(
  model: [Polynomial; 3],
  a: F32,
  b: F32,
  turn: [F32; 4],
  term: Int,
) -> (F32, F32) {
  require 0 <= term < 16

  off_a = if term == 0 { model[1][0] - a } else { model[1][term] }
  off_b = if term == 0 { model[2][0] - b } else { model[2][term] }
  (off_a.mul_add(turn[0], off_b * turn[1]), off_b.mul_add(turn[2], -off_a * turn[3]))
}

// A term of a slope, once the inks from `ink` on have been taken out.
pub spec fn slope_term(
  polynomial: Polynomial,
  amounts: [F32; 4],
  varied: Int,
  ink: Int,
  term: Int,
) -> F32 {
  require 0 <= ink <= 4, 0 <= term < 1 << ink
  decreases 4 - ink

  if ink == 4 { return polynomial[term] }
  with_ink = slope_term(polynomial, amounts, varied, ink + 1, term + (1 << ink))
  if ink == varied { return with_ink }
  with_ink.mul_add(amounts[ink], slope_term(polynomial, amounts, varied, ink + 1, term))
}

spec fn Walls.has_moved(self, before: Walls, change: [F32; 9], barrier: F32, wall: Int) -> Bool {
  require 0 <= wall < 9

  force = (-before.stiffness(wall)).mul_add(change[wall], barrier * before.nearness(wall))
  least = tuning.force_kept * before.force[wall]
  identical(@force[wall], if force > least { force } else { least })
    and identical(@room[wall], change[wall].mul_add(stride_for(before, change), before.room[wall]))
}

spec fn is_aimed(
  parts: [Polynomial; 3],
  model: [Polynomial; 3],
  cloth: Lab,
  hue_weight: F32,
  terms: Int,
) -> Bool {
  require terms <= 16

  (l, a, b) = (F32(cloth.l), F32(cloth.a), F32(cloth.b))
  (every term in 0..16 {
    identical(parts[0][term], if term == 0 { model[0][0] - l } else { model[0][term] })
  })
    and every term in 0..terms {
      identical(
        (parts[1][term], parts[2][term]),
        turned(model, a, b, turn_for(a, b, hue_weight), term),
      )
    }
}
