// What one lane holds, in the plain solver's terms.

part of lanes

spec fn four(rows: [Row; 4], lane: Lane) -> [F32; 4] {
  [rows[0][lane], rows[1][lane], rows[2][lane], rows[3][lane]]
}

spec fn in_lane<n>(rows: [Row; n], lane: Lane) -> [F32; n] {
  opaque

  claim every i in 0..n { identical(result[i], rows[i][lane]) }

  var own = [F32(0); n]
  for i in 0..n { own[i] = rows[i][lane] }
  own
}

spec fn Miss.polynomial(self, model: Model, part: Int, lane: Lane) -> plain.Polynomial {
  opaque

  require 0 <= part < 3
  claim every term in 0..16 { identical(result[term], @term(model, part, term, lane)) }

  var terms = [F32(0); 16]
  for term in 0..16 { terms[term] = @term(model, part, term, lane) }
  terms
}

spec fn Miss.term(self, model: Model, part: Int, term: Int, lane: Lane) -> F32 {
  require 0 <= part < 3, 0 <= term < 16

  if part > 0 {
    @sideways[part - 1][term][lane]
  } else if term == 0 {
    @lightness[lane]
  } else {
    model[0][term]
  }
}

spec fn Miss.in_lane(self, model: Model, lane: Lane) -> plain.Miss {
  plain.Miss {
    parts: [@polynomial(model, 0, lane), @polynomial(model, 1, lane), @polynomial(model, 2, lane)],
    past_gray_scale: @past_gray_scale[lane],
    past_gray_offset: @past_gray_offset[lane],
  }
}

spec fn Walls.in_lane(self, lane: Lane) -> plain.Walls {
  plain.Walls { room: in_lane(@room, lane), force: in_lane(@force, lane) }
}

spec fn Batch.is_measured(self) -> Bool {
  every wall in 0..9 {
    every lane in 0..width {
      identical(@nearness[wall][lane], 1.0 / @walls.room[wall][lane])
    }
  }
}

spec fn Batch.equations_in(self, lane: Lane) -> Equations {
  opaque

  claim every row in 0..4 { identical(result.right_side[row], @change[row][lane]) }
  claim every row in 0..4 {
    every column in 0..4 {
      identical(
        result.matrix[row][column],
        if column < row { 0.0 } else { @curvature[row][column][lane] },
      )
    }
  }

  m = @curvature
  matrix: [[F32; 4]; 4] = [
    four(m[0], lane),
    [0.0, m[1][1][lane], m[1][2][lane], m[1][3][lane]],
    [0.0, 0.0, m[2][2][lane], m[2][3][lane]],
    [0.0, 0.0, 0.0, m[3][3][lane]],
  ]

  Equations { matrix, right_side: four(@change, lane) }
}

spec fn Batch.has_eliminated(self, lane: Lane, system: Equations) -> Bool {
  @has_triangle(lane, @change, plain.eliminated(system))
    and @has_triangle(lane, @give, plain.eliminated(with_ones(system)))
}

spec fn Batch.has_triangle(self, lane: Lane, right_side: [Row; 4], triangle: Equations) -> Bool {
  every row in 0..4 {
    identical(right_side[row][lane], triangle.right_side[row])
      and identical(@curvature[row][row][lane], 1.0 / triangle.matrix[row][row])
      and every column in row + 1..4 {
        identical(@curvature[row][column][lane], triangle.matrix[row][column])
      }
  }
}

spec fn Batch.change_in(self, lane: Lane) -> [F32; 9] {
  change_of(four(@change, lane), @added[lane])
}

spec fn change_of(inks: [F32; 4], added: F32) -> [F32; 9] {
  opaque

  claim every wall in 0..9 {
    identical(
      result[wall],
      if wall < 4 { inks[wall] } else if wall < 8 { -inks[wall - 4] } else { -added },
    )
  } by {
    cases wall
  }

  [c, m, y, k] = inks
  [c, m, y, k, -c, -m, -y, -k, -added]
}

spec fn Batch.is_solution(self, solution: [Row; 4], right_side: [Row; 4], lane: Lane) -> Bool {
  (x, r) = (four(solution, lane), four(right_side, lane))
  (a, b, c, d) = (
    four(@curvature[0], lane),
    four(@curvature[1], lane),
    four(@curvature[2], lane),
    four(@curvature[3], lane),
  )
  identical(x[3], r[3] * d[3])
    and identical(x[2], (-c[3]).mul_add(x[3], r[2]) * c[2])
    and identical(x[1], (-b[2]).mul_add(x[2], (-b[3]).mul_add(x[3], r[1])) * b[1])
    and identical(
      x[0],
      (-a[1]).mul_add(x[1], (-a[2]).mul_add(x[2], (-a[3]).mul_add(x[3], r[0]))) * a[0],
    )
}

proof fn solves_triangle(
  batch: Batch,
  solution: [Row; 4],
  right_side: [Row; 4],
  lane: Lane,
  triangle: Equations,
) {
  claim if batch.has_triangle(lane, right_side, triangle)
      and batch.is_solution(solution, right_side, lane) {
    identical(four(solution, lane), plain.substituted(triangle))
  }

  substitution_steps(triangle)
}

proof fn substitution_steps(triangle: Equations) {
  spec x = plain.substituted(triangle)
  spec m = triangle.matrix
  spec r = triangle.right_side
  claim identical(x[3], r[3] * (1.0 / m[3][3]))
  claim identical(x[2], (-m[2][3]).mul_add(x[3], r[2]) * (1.0 / m[2][2]))
  claim identical(x[1], (-m[1][2]).mul_add(x[2], (-m[1][3]).mul_add(x[3], r[1])) * (1.0 / m[1][1]))
  claim identical(
    x[0],
    (-m[0][1]).mul_add(x[1], (-m[0][2]).mul_add(x[2], (-m[0][3]).mul_add(x[3], r[0])))
      * (1.0 / m[0][0]),
  )
}

spec fn with_ones(system: Equations) -> Equations { Equations { ..system, right_side: [1.0; 4] } }

spec fn Batch.matrix_became(self, m: [[Row; 4]; 4], at: (Int, Int, Int), inverted: Int) -> Bool {
  require at.0 >= 0

  every lane in 0..width {
    every row in 0..4 {
      every column in row..4 {
        cell = @equations_in(lane).cell(plain.pivots_had(row, column, at), row, column)
        identical(
          m[row][column][lane],
          if column == row and row < inverted { 1.0 / cell } else { cell },
        )
      }
    }
  }
}

spec fn Batch.sides_became(self, x: [Row; 4], y: [Row; 4], at: (Int, Int, Int)) -> Bool {
  require at.0 >= 0

  every lane in 0..width {
    every row in 0..4 {
      pivots = plain.pivots_had(row, 4, at)
      identical(x[row][lane], @equations_in(lane).cell(pivots, row, 4))
        and identical(y[row][lane], with_ones(@equations_in(lane)).cell(pivots, row, 4))
    }
  }
}

spec fn is_cleared(
  m: [[Row; 4]; 4],
  was: [[Row; 4]; 4],
  pivot: Int,
  row: Int,
  column: Int,
) -> Bool {
  require 0 <= pivot < 4

  every r in 0..4 {
    every c in 0..4 {
      is_done = pivot < r <= c and (r < row or (r == row and c < column))
      identical(
        m[r][c],
        if is_done {
          less(was[r][c], times(was[pivot][r], was[pivot][pivot]), was[pivot][c])
        } else {
          was[r][c]
        },
      )
    }
  }
}

spec fn is_side_cleared(
  x: [Row; 4],
  was: [Row; 4],
  m: [[Row; 4]; 4],
  pivot: Int,
  row: Int,
) -> Bool {
  require 0 <= pivot < 4

  every r in 0..4 {
    identical(
      x[r],
      if pivot < r < row {
        less(was[r], times(m[pivot][r], m[pivot][pivot]), was[pivot])
      } else {
        was[r]
      },
    )
  }
}

spec fn added_by(free: [F32; 4], give: [F32; 4], stiffness: F32) -> F32 {
  ((free[0] + free[1]) + (free[2] + free[3]))
    / stiffness.mul_add((give[0] + give[1]) + (give[2] + give[3]), 1.0)
}

proof fn change_is(system: Equations, stiffness: F32) {
  spec free = plain.substituted(plain.eliminated(system))
  spec give = plain.substituted(plain.eliminated(with_ones(system)))
  spec added = added_by(free, give, stiffness)
  spec change = plain.change_for(system, stiffness)
  claim identical(change[8], -added)
  claim every ink in 0..4 {
    identical(change[ink], (-give[ink]).mul_add(stiffness * added, free[ink]))
      and identical(change[ink + 4], -change[ink])
  }
}

spec fn square(rows: [[Row; 4]; 4], lane: Lane) -> [[F32; 4]; 4] {
  claim every i in 0..4 { identical(result[i], four(rows[i], lane)) }

  [four(rows[0], lane), four(rows[1], lane), four(rows[2], lane), four(rows[3], lane)]
}

spec fn Batch.has_slopes(
  self,
  model: Model,
  percents: [Row; 4],
  rates: [Row; 4],
  error: [Row; 4],
  slopes: [[Row; 4]; 4],
  part: Int,
  lane: Lane,
) -> Bool {
  require 0 <= part < 3

  (terms, own) = (@miss.polynomial(model, part, lane), four(percents, lane))
  identical(error[part][lane], plain.value_at(terms, own)) and every ink in 0..4 {
    identical(slopes[ink][part][lane], plain.slope_at(terms, own, ink) * rates[ink][lane])
  }
}

proof fn slopes_agree(
  slopes: [F32; 4],
  miss: plain.Miss,
  guide: Guide,
  amounts: [F32; 4],
  ink: InkIndex,
  looked_up: ([F32; 4], F32),
  is_past_gray: Bool,
) {
  require identical(looked_up, (guide.percents_for(amounts), guide.rate(ink, amounts[ink])))
  require every part in 0..3 {
    identical(slopes[part], plain.slope_at(miss.parts[part], looked_up.0, ink) * looked_up.1)
  }

  require identical(slopes[3], if is_past_gray { slopes[1] * miss.past_gray_scale } else { 0.0 })
  claim identical(slopes, miss.slopes(guide, amounts, ink, is_past_gray))
}

proof fn equations_agree(
  system: Equations,
  miss: plain.Miss,
  guide: Guide,
  walls: plain.Walls,
  barrier: F32,
  error: [F32; 4],
  slopes: [[F32; 4]; 4],
) {
  require identical(error, miss.errors(guide.percents_for(walls.amounts())))
  require every ink in 0..4 {
    identical(slopes[ink], miss.slopes(guide, walls.amounts(), ink, error[3] < 0.0))
  }

  require plain.are_equations(system, error, slopes, walls, barrier)
  claim identical(system, plain.equations(miss, guide, walls, barrier))
}

spec fn Batch.has_products(self, slopes: [[Row; 4]; 4], row: Int, column: Int) -> Bool {
  every r in 0..4 {
    every c in r + 1..4 {
      if r < row or (r == row and c < column) {
        identical(@curvature[r][c], dot(slopes[r], slopes[c]))
      }
    }
  }
}

spec fn Batch.has_row(
  self,
  error: [Row; 4],
  slopes: [[Row; 4]; 4],
  barrier: F32,
  ink: Int,
  lane: Lane,
) -> Bool {
  require 0 <= ink < 4

  (own, slope, walls) = (four(error, lane), four(slopes[ink], lane), @walls.in_lane(lane))
  identical(@curvature[ink][ink][lane], plain.curvature(ink, ink, own, square(slopes, lane), walls))
    and identical(@change[ink][lane], plain.pull_on(ink, own, slope, walls, barrier))
}

spec fn Miss.is_turned(
  self,
  model: Model,
  a: Row,
  b: Row,
  turn: [Row; 4],
  term: Int,
  lane: Lane,
) -> Bool {
  require 0 <= term < 16

  identical(
    (@sideways[0][term][lane], @sideways[1][term][lane]),
    plain.turned(model, a[lane], b[lane], four(turn, lane), term),
  )
}

proof fn stride_is(walls: plain.Walls, change: [F32; 9], most: F32) {
  require plain.is_overreach(most, plain.shares_of(walls, change), 0, 9, 9)
  claim identical(plain.stride_for(walls, change), tuning.boldness / most)
}

spec fn Batch.has_advanced(
  self,
  was: Batch,
  barrier: F32,
  is_last: Bool,
  wall: Int,
  lane: Int,
) -> Bool {
  every w in 0..9 {
    every j in 0..width {
      next = plain.advanced(was.walls.in_lane(j), was.change_in(j), barrier)
      if w < wall or (w == wall and j < lane) {
        (identical(@walls.room[w][j], next.room[w]) or (is_last and w >= 4))
          and (identical(@walls.force[w][j], next.force[w]) or is_last)
      } else {
        identical(@walls.room[w][j], was.walls.room[w][j])
          and identical(@walls.force[w][j], was.walls.force[w][j])
      }
    }
  }
}

proof fn value_by_horner(p: plain.Polynomial, x: [F32; 4]) {
  claim identical(plain.value_at(p, x), with_ymk(p, x, 1).mul_add(x[0], with_ymk(p, x, 0)))
}

proof fn slopes_by_horner(p: plain.Polynomial, x: [F32; 4]) {
  claim identical(plain.slope_at(p, x, 0), with_ymk(p, x, 1))
  claim identical(plain.slope_at(p, x, 1), with_yk(p, x, 3).mul_add(x[0], with_yk(p, x, 2)))
  claim identical(
    plain.slope_at(p, x, 2),
    with_k(p, x, 7)
      .mul_add(x[1], with_k(p, x, 5))
      .mul_add(x[0], with_k(p, x, 6).mul_add(x[1], with_k(p, x, 4))),
  )
  claim identical(plain.slope_at(p, x, 3), with_ym(p, x, 9).mul_add(x[0], with_ym(p, x, 8)))
}

// A term of a polynomial, once the amounts of some inks are fixed.
spec fn with_k(p: plain.Polynomial, x: [F32; 4], term: Int) -> F32 {
  require 0 <= term < 8

  p[term + 8].mul_add(x[3], p[term])
}

spec fn with_yk(p: plain.Polynomial, x: [F32; 4], term: Int) -> F32 {
  require 0 <= term < 4

  with_k(p, x, term + 4).mul_add(x[2], with_k(p, x, term))
}

spec fn with_ymk(p: plain.Polynomial, x: [F32; 4], term: Int) -> F32 {
  require 0 <= term < 2

  with_yk(p, x, term + 2).mul_add(x[1], with_yk(p, x, term))
}

spec fn with_ym(p: plain.Polynomial, x: [F32; 4], term: Int) -> F32 {
  require 8 <= term < 10

  p[term + 6].mul_add(x[2], p[term + 2]).mul_add(x[1], p[term + 4].mul_add(x[2], p[term]))
}

proof fn negated_product(x: F32, y: F32) { claim identical(-x * y, -(x * y)), identical(-(-x), x) }

spec fn has_color(colors: Colors, i: Int, cloth: Lab) -> Bool {
  0 <= i < group_size
    and identical(
      (colors[0][i], colors[1][i], colors[2][i]),
      (F32(cloth.l), F32(cloth.a), F32(cloth.b)),
    )
}

spec fn Miss.aims_at(self, model: Model, colors: Colors, batch: Int, hue_weight: F32) -> Bool {
  every lane in 0..width {
    every cloth: Lab {
      if has_color(colors, batch * width + lane, cloth) {
        identical(@in_lane(model, lane), plain.miss_from(model, cloth, hue_weight))
      }
    }
  }
}

// What the plain search finds for each cloth, in one attempt.
spec fn outcomes(
  model: Model,
  guide: Guide,
  cloths: [Lab],
  hue_weight: F32,
  attempt: plain.Attempt,
  limit: InkLimit,
) -> [(Recipe, F32)] {
  cloths.map(
    cloth => plain.search(plain.miss_from(model, cloth, hue_weight), guide, attempt, limit)
  )
}

spec fn Batch.has_amounts_for(self, before: Batch, guide: Guide) -> Bool {
  identical(@miss, before.miss) and every lane in 0..width {
    identical(
      @walls.in_lane(lane).amounts(),
      plain.amounts_for(guide, before.walls.in_lane(lane).amounts()),
    )
  }
}

spec fn Batch.outcome(
  self,
  model: Model,
  guide: Guide,
  limit: InkLimit,
  lane: Lane,
) -> (Recipe, F32) {
  plain.rounded(@miss.in_lane(model, lane), guide, @walls.in_lane(lane).amounts(), limit)
}

// One attempt: the recipes and costs before it, and what it finds.
spec data Round {
  recipes: List<Recipe>,
  costs: List<F32>,
  found: List<(Recipe, F32)>,
  is_first: Bool,
}

spec fn Round.has_kept(self, recipes: [Recipe], costs: [F32], done: [Int]) -> Bool {
  recipes.size == costs.size == @recipes.size == @costs.size == @found.size
    and every at in 0..recipes.size {
      is_new = done.has(at) and (@is_first or @found[at].1 < @costs[at])
      identical(
        (recipes[at], costs[at]),
        if is_new { @found[at] } else { (@recipes[at], @costs[at]) },
      )
    }
}

// The last step only keeps the amounts.
spec fn Walls.agree(self, lane: Lane, walls: plain.Walls, is_last: Bool) -> Bool {
  if is_last {
    identical(@in_lane(lane).amounts(), walls.amounts())
  } else {
    identical(@in_lane(lane), walls)
  }
}

spec fn Batch.is_after(self, start: Batch, model: Model, guide: Guide, steps: Int) -> Bool {
  identical(@miss, start.miss) and every lane in 0..width {
    walls = plain.walls_after(@miss.in_lane(model, lane), guide, start.walls.in_lane(lane), steps)
    @walls.agree(lane, walls, steps == tuning.steps)
  }
}

spec fn Batch.has_stepped(
  self,
  before: Batch,
  model: Model,
  guide: Guide,
  barrier: F32,
  is_last: Bool,
) -> Bool {
  identical(@miss, before.miss) and every lane in 0..width {
    @walls.agree(
      lane,
      plain.stepped(@miss.in_lane(model, lane), guide, before.walls.in_lane(lane), barrier),
      is_last,
    )
  }
}

spec data Step { before: List<Batch>, model: Model, guide: Guide, barrier: F32, is_last: Bool }

// Every batch has had that many of the step's four stages, and those before `next` one more.
spec fn Step.has_reached(self, batches: [Batch], stages: Int, next: Int) -> Bool {
  batches.size == @before.size
    and (every k, batch in batches {
      if k < next { @has_had(batch, @before[k], stages + 1) }
    })
    and every k, batch in batches {
      if k >= next { @has_had(batch, @before[k], stages) }
    }
}

spec fn Step.has_had(self, batch: Batch, before: Batch, stages: Int) -> Bool {
  if stages == 0 { return identical(batch, before) }
  if stages == 4 {
    return batch.has_stepped(before, @model, @guide, @barrier, @is_last)
  }

  identical(batch.miss, before.miss)
    and identical(batch.walls, before.walls)
    and batch.is_measured()
    and every lane in 0..width {
      walls = before.walls.in_lane(lane)
      system = plain.equations(before.miss.in_lane(@model, lane), @guide, walls, @barrier)
      match stages {
        1 => identical(batch.equations_in(lane), system)
        2 => batch.has_eliminated(lane, system)
        else => identical(batch.change_in(lane), plain.change_for(system, walls.stiffness(8)))
      }
    }
}

spec data Rounding { miss: Miss, model: Model, guide: Guide, walls: Walls, limit: InkLimit }

spec fn Rounding.outcome(self, lane: Lane, way: Int) -> (Recipe, F32) {
  require way < 16

  plain.outcome_of(@miss.in_lane(@model, lane), @guide, @walls.in_lane(lane).amounts(), way)
}

spec fn Rounding.has_best(self, best: Wholes, cost: Row, ways: Int) -> Bool {
  opaque

  require 0 <= ways <= 16

  every lane in 0..width {
    best[lane] == plain.best_way(
      @miss.in_lane(@model, lane),
      @guide,
      @walls.in_lane(lane).amounts(),
      @limit,
      ways,
    ) and identical(cost[lane], @outcome(lane, best[lane]).1)
  }
}

spec fn Rounding.has_spare(self, spare: Wholes) -> Bool {
  every lane in 0..width {
    spare[lane] == @limit - plain.rounded_by(@walls.in_lane(lane).amounts(), 0).total()
  }
}

spec fn are_neighbors(
  guide: Guide,
  ink: InkIndex,
  low: Wholes,
  choices: [Row; 2],
  amounts: Row,
) -> Bool {
  every lane in 0..width {
    down = plain.down(amounts[lane])
    low[lane] == down
      and identical(choices[0][lane], guide.percent(ink, F32(down)))
      and identical(choices[1][lane], guide.percent(ink, F32(down + 1)))
  }
}

spec fn has_recipe(amounts: [Wholes; 4], lane: Lane, recipe: Recipe) -> Bool {
  amounts[0][lane] == recipe.cyan
    and amounts[1][lane] == recipe.magenta
    and amounts[2][lane] == recipe.yellow
    and amounts[3][lane] == recipe.black
}

spec fn amount_by(way: i32, low: i32, ink: InkIndex) -> Int {
  if way < 0 { 0 } else { low + ((way >> ink) & 1) }
}

spec fn value_at(terms: [Row; 16], amounts: [Row; 4]) -> Row {
  claim every lane in 0..width {
    identical(result[lane], plain.value_at(in_lane(terms, lane), four(amounts, lane)))
  } by {
    value_by_horner(in_lane(terms, lane), four(amounts, lane))
  }

  line(fix<4, 2>(fix<8, 4>(fix<16, 8>(terms, amounts[3]), amounts[2]), amounts[1]), amounts[0])
}

proof fn cost_in_lane(
  miss: Miss,
  model: Model,
  guide: Guide,
  tried: [Row; 4],
  lane: Lane,
  recipe: Recipe,
) {
  require identical(
    four(tried, lane),
    guide.percents_for([
      F32(recipe.cyan),
      F32(recipe.magenta),
      F32(recipe.yellow),
      F32(recipe.black),
    ]),
  )
  claim identical(
    cost_at(miss, model, tried)[lane],
    plain.cost_of(miss.in_lane(model, lane), guide, recipe),
  )
}

spec fn cost_at(miss: Miss, model: Model, amounts: [Row; 4]) -> Row {
  squared_miss(miss, [
    value_at(miss.terms(model, 0), amounts),
    value_at(miss.terms(model, 1), amounts),
    value_at(miss.terms(model, 2), amounts),
  ])
}

proof fn one_more_way(
  job: Rounding,
  low: [Wholes; 4],
  choices: [[Row; 2]; 4],
  spare: Wholes,
  best: Wholes,
  best_cost: Row,
  cost: Row,
  tried: [Row; 4],
  ups: [Int; 4],
) {
  require every up in ups { 0 <= up <= 1 }

  spec way = 8 * ups[3] + 4 * ups[2] + 2 * ups[1] + ups[0]
  spec extra = ups[3] + ups[2] + ups[1] + ups[0]
  spec next = better(best, best_cost, i32(way), cost, i32(extra), spare)

  require every ink in 0..4 {
    are_neighbors(job.guide, ink, low[ink], choices[ink], job.walls.room[ink])
  }

  require job.has_spare(spare), job.has_best(best, best_cost, way)
  require every ink in 0..4 { identical(tried[ink], choices[ink][ups[ink]]) }
  require identical(cost, cost_at(job.miss, job.model, tried))

  claim job.has_best(next.0, next.1, way + 1)

  prove way % 2 == ups[0], way / 2 % 2 == ups[1], way / 4 % 2 == ups[2], way / 8 == ups[3]
  prove every lane in 0..width {
    every ink in 0..4 {
      identical(
        choices[ink][ups[ink]][lane],
        job.guide.percent(ink, F32(plain.down(job.walls.room[ink][lane]) + ups[ink])),
      )
    }
  }

  prove every lane in 0..width { identical(cost[lane], job.outcome(lane, way).1) } by {
    cost_in_lane(job.miss, job.model, job.guide, tried, lane, job.outcome(lane, way).0)
  }

  prove every lane in 0..width {
    (extra <= spare[lane]) == (job.outcome(lane, way).0.total() <= job.limit)
  }
}

proof fn small_wholes_are_exact(n: Int) {
  require 0 <= n <= 99
  claim identical(F32(i32(n)), F32(n))
  claim identical(F32(n) + 1.0, F32(n + 1))
}
