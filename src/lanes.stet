// The fast solver, which takes the steps that plain.stet explains for 16 colors at once, one in
// each SIMD lane. It does the same float operations in the same order, so it finds the same
// recipes.

import ./color { Lab }
import ./plain
import ./press { InkLimit, Press, Recipe }
import ./tuning

const width = 16

// One number for each color. Every `for lane in 0..width` becomes vector instructions.
type Row = [F32; width]

const zeros: Row = [0.0; width]

// The press's L, a and b, as polynomials in the four amounts.
type Model = [[F32; 16]; 3]

// Each lane's miss in lightness, along its hue and across it, as polynomials in the four amounts,
// and what turns the second of those into the error of having gone past gray.
type Miss { parts: [[Row; 16]; 3], past_gray_scale: Row, past_gray_offset: Row }

type Walls { room: [Row; 9], force: [Row; 9] }

// A recipe, and its squared miss.
type Found { recipe: Recipe, cost: F32 }

// An error of hue counts `hue_weight` times as much as it does in CIE94.
pub fn best_recipes(press: Press, targets: [Lab], hue_weight: F32) -> List<Recipe> {
  claim result.size == targets.size
  claim every recipe in result { recipe.total() <= press.ink_limit }
  tested claim same as plain.best_recipes

  model = model_of(press)
  var found = search(model, press.ink_limit, targets, hue_weight, tuning.black_start)

  // The colors that need the second start are packed together, so that no lane idles.
  var poor = List<Int>()
  for at, first in found {
    if not (first.cost <= tuning.good_enough) { poor.push(at) }
  }

  again =
    search(model, press.ink_limit, poor.map(at => targets[at]), hue_weight, tuning.color_start)
  for i, at in poor {
    if again[i].cost < found[at].cost { found[at] = again[i] }
  }

  found.map(best => best.recipe)
}

fn model_of(press: Press) -> Model {
  var exact = [[0.0; 16]; 3], model = [[F32(0); 16]; 3]
  for inks, swatch in press.swatches {
    (exact[0][inks], exact[1][inks], exact[2][inks]) = (swatch.l, swatch.a, swatch.b)
  }

  for part in 0..3 {
    for bit in [1, 2, 4, 8] {
      for block in 0..16 by 2 * bit {
        for low in block..block + bit {
          exact[part][low + bit] = (exact[part][low + bit] - exact[part][low]) / 100.0
        }
      }
    }

    for term in 0..16 { model[part][term] = F32(exact[part][term]) }
  }

  model
}

// Searches for every target from one start.
simd fn search(
  model: Model,
  limit: InkLimit,
  targets: [Lab],
  hue_weight: F32,
  start: [F32; 4],
) -> List<Found> {
  claim result.size == targets.size
  claim every best in result { best.recipe.total() <= limit }

  var found = List<Found>()
  var miss = Miss { parts: [[zeros; 16]; 3], past_gray_scale: zeros, past_gray_offset: zeros }
  found.reserve(targets.size)
  first_walls = walls_around(start, limit)
  while found.size < targets.size {
    batch = targets[found.size..].first_items(width)
    aim(edit miss, model, batch, hue_weight)

    var walls = copy first_walls, barrier = tuning.first_barrier
    for _ in 0..tuning.steps {
      step(miss, edit walls, barrier)
      barrier *= tuning.barrier_decay
    }

    (amounts, costs) = rounded(miss, walls, limit)
    for lane in 0..batch.size {
      recipe = Recipe {
        cyan: amounts[0][lane],
        magenta: amounts[1][lane],
        yellow: amounts[2][lane],
        black: amounts[3][lane],
      }

      found.push(Found { recipe, cost: costs[lane] })
    }
  }

  found
}

inline fn walls_around(start: [F32; 4], limit: InkLimit) -> Walls {
  allowed = F32(limit) + tuning.limit_margin
  total = (start[0] + start[1]) + (start[2] + start[3])
  scale = min(tuning.start_share * allowed / total, 1.0)

  var room = [[allowed - scale * total; width]; 9], force = [zeros; 9]
  for ink in 0..4 {
    room[ink] = [scale * start[ink]; width]
    room[ink + 4] = [100.0 - scale * start[ink]; width]
  }

  for wall in 0..9 {
    for lane in 0..width { force[wall][lane] = tuning.first_barrier / room[wall][lane] }
  }

  Walls { room, force }
}

// Moves and turns the model so that each lane's target is at zero, with its hue along an axis.
// Lanes past the end of a short batch aim at black, and their answers are dropped.
inline fn aim(edit miss: Miss, model: Model, batch: [Lab], hue_weight: F32) {
  require batch.size <= width

  var l = zeros, a = zeros, b = zeros
  for lane, target in batch {
    (l[lane], a[lane], b[lane]) = (F32(target.l), F32(target.a), F32(target.b))
  }

  var turn = [zeros; 4]
  for lane in 0..width {
    chroma = (a[lane] * a[lane] + b[lane] * b[lane]).sqrt()
    cos = if chroma < 0.001 { F32(1) } else { a[lane] / chroma }
    sin = if chroma < 0.001 { F32(0) } else { b[lane] / chroma }
    vividness = chroma / tuning.colorful
    favor = 1.0 + (hue_weight - 1.0) * if vividness > 1.0 { 1.0 } else { vividness }
    along = 1.0 / (1.0 + 0.045 * chroma)
    across = favor / (1.0 + 0.015 * chroma)
    (turn[0][lane], turn[1][lane]) = (along * cos, along * sin)
    (turn[2][lane], turn[3][lane]) = (across * cos, across * sin)
    extra = (across * across - along * along).sqrt()
    (miss.past_gray_scale[lane], miss.past_gray_offset[lane]) = (extra / along, extra * chroma)
  }

  for term in 0..16 {
    for lane in 0..width {
      off_a = if term == 0 { model[1][0] - a[lane] } else { model[1][term] }
      off_b = if term == 0 { model[2][0] - b[lane] } else { model[2][term] }
      miss.parts[0][term][lane] = if term == 0 { model[0][0] - l[lane] } else { model[0][term] }
      miss.parts[1][term][lane] = off_a.mul_add(turn[0][lane], off_b * turn[1][lane])
      miss.parts[2][term][lane] = off_b.mul_add(turn[2][lane], -off_a * turn[3][lane])
    }
  }
}

inline fn step(miss: Miss, edit walls: Walls, barrier: F32) {
  var error = [zeros; 4], slopes = [[zeros; 4]; 4]
  for part in 0..3 {
    (value, slope) = value_and_slopes(miss.parts[part], walls)
    error[part] = value
    for ink in 0..4 { slopes[ink][part] = slope[ink] }
  }

  error[3] = past_gray(miss, error[1])
  for ink in 0..4 {
    for lane in 0..width {
      slope = slopes[ink][1][lane] * miss.past_gray_scale[lane]
      slopes[ink][3][lane] = if error[3][lane] < 0.0 { slope } else { 0.0 }
    }
  }

  var nearness = [zeros; 9], stiffness = [zeros; 9]
  for wall in 0..9 {
    for lane in 0..width {
      nearness[wall][lane] = 1.0 / walls.room[wall][lane]
      stiffness[wall][lane] = walls.force[wall][lane] * nearness[wall][lane]
    }
  }

  var damping = dot(error, error)
  for lane in 0..width {
    damping[lane] = damping[lane].sqrt().mul_add(tuning.damping_per_miss, tuning.least_damping)
  }

  var curvature = [[zeros; 4]; 4], free = [zeros; 4]
  for ink in 0..4 {
    for other in 0..4 {
      if other >= ink { curvature[ink][other] = dot(slopes[ink], slopes[other]) }
    }

    gradient = dot(error, slopes[ink])
    for lane in 0..width {
      curvature[ink][ink][lane] += damping[lane] + (stiffness[ink][lane] + stiffness[ink + 4][lane])
      push = barrier * (nearness[ink][lane] - nearness[ink + 4][lane] - nearness[8][lane])
      free[ink][lane] = push - (gradient[lane] + tuning.ink_cost)
    }
  }

  var give = [[F32(1); width]; 4]
  solve_both(edit curvature, edit free, edit give)

  var change = [zeros; 9]
  for lane in 0..width {
    all_free = (free[0][lane] + free[1][lane]) + (free[2][lane] + free[3][lane])
    all_give = (give[0][lane] + give[1][lane]) + (give[2][lane] + give[3][lane])
    change[8][lane] = -(all_free / stiffness[8][lane].mul_add(all_give, 1.0))
  }

  for ink in 0..4 {
    for lane in 0..width {
      push_back = stiffness[8][lane] * change[8][lane]
      change[ink][lane] = give[ink][lane].mul_add(push_back, free[ink][lane])
      change[ink + 4][lane] = -change[ink][lane]
    }
  }

  advance(edit walls, change, nearness, stiffness, barrier)
}

// Takes as much of the change as stays inside the walls, and updates their forces.
inline fn advance(
  edit walls: Walls,
  change: [Row; 9],
  nearness: [Row; 9],
  stiffness: [Row; 9],
  barrier: F32,
) {
  var overreach = [tuning.boldness; width], stride = zeros
  for wall in 0..9 {
    for lane in 0..width {
      share = -change[wall][lane] * nearness[wall][lane]
      overreach[lane] = if share > overreach[lane] { share } else { overreach[lane] }
    }
  }

  for lane in 0..width { stride[lane] = tuning.boldness / overreach[lane] }
  for wall in 0..9 {
    for lane in 0..width {
      force = (-stiffness[wall][lane]).mul_add(change[wall][lane], barrier * nearness[wall][lane])
      least = tuning.force_kept * walls.force[wall][lane]
      walls.force[wall][lane] = if force > least { force } else { least }
      walls.room[wall][lane] = change[wall][lane].mul_add(stride[lane], walls.room[wall][lane])
    }
  }
}

// Horner's rule, an ink at a time. The terms that an ink multiplies are also the slope for that
// ink.
inline fn value_and_slopes(terms: [Row; 16], walls: Walls) -> (Row, [Row; 4]) {
  (cyan, magenta, yellow, black) = (walls.room[0], walls.room[1], walls.room[2], walls.room[3])
  cmy = fix<16, 8>(terms, black)
  cm = fix<8, 4>(cmy, yellow)
  c = fix<4, 2>(cm, magenta)

  by_black = fix<4, 2>(fix<8, 4>(upper<16, 8>(terms), yellow), magenta)
  by_yellow = fix<4, 2>(upper<8, 4>(cmy), magenta)
  by_magenta = upper<4, 2>(cm)
  (line(c, cyan), [c[1], line(by_magenta, cyan), line(by_yellow, cyan), line(by_black, cyan)])
}

// Fixes the amount of a polynomial's last ink, which leaves half as many terms.
inline fn fix<n, half>(terms: [Row; n], amount: Row) -> [Row; half] {
  var rest = [zeros; half]
  for term in 0..half { rest[term] = line([terms[term], terms[term + half]], amount) }
  rest
}

// The terms that have a polynomial's last ink.
inline fn upper<n, half>(terms: [Row; n]) -> [Row; half] {
  var rest = [zeros; half]
  for term in 0..half { rest[term] = terms[term + half] }
  rest
}

inline fn line(terms: [Row; 2], amount: Row) -> Row {
  var value = zeros
  for lane in 0..width {
    value[lane] = terms[1][lane].mul_add(amount[lane], terms[0][lane])
  }

  value
}

inline fn past_gray(miss: Miss, along: Row) -> Row {
  var error = line([miss.past_gray_offset, miss.past_gray_scale], along)
  for lane in 0..width {
    error[lane] = if error[lane] < 0.0 { error[lane] } else { 0.0 }
  }

  error
}

inline fn squared_miss(miss: Miss, parts: [Row; 3]) -> Row {
  error = [parts[0], parts[1], parts[2], past_gray(miss, parts[1])]
  dot(error, error)
}

inline fn dot(x: [Row; 4], y: [Row; 4]) -> Row {
  var total = zeros
  for lane in 0..width {
    two = x[1][lane].mul_add(y[1][lane], x[0][lane] * y[0][lane])
    total[lane] = x[3][lane].mul_add(y[3][lane], x[2][lane].mul_add(y[2][lane], two))
  }

  total
}

// Replaces two right sides with their solutions, by one elimination of the matrix's upper half.
inline fn solve_both(edit m: [[Row; 4]; 4], edit x: [Row; 4], edit y: [Row; 4]) {
  var inverse = [zeros; 4]
  for pivot in 0..4 {
    for lane in 0..width { inverse[pivot][lane] = 1.0 / m[pivot][pivot][lane] }
    for row in 0..4 {
      if row <= pivot { continue }
      var factor = zeros
      for lane in 0..width { factor[lane] = -m[pivot][row][lane] * inverse[pivot][lane] }
      for column in 0..4 {
        if column >= row {
          m[row][column] = line([m[row][column], m[pivot][column]], factor)
        }
      }

      x[row] = line([x[row], x[pivot]], factor)
      y[row] = line([y[row], y[pivot]], factor)
    }
  }

  for column in reverse 0..4 {
    for lane in 0..width {
      x[column][lane] *= inverse[column][lane]
      y[column][lane] *= inverse[column][lane]
    }

    for row in 0..4 {
      if row >= column { continue }
      for lane in 0..width {
        x[row][lane] = (-m[row][column][lane]).mul_add(x[column][lane], x[row][lane])
        y[row][lane] = (-m[row][column][lane]).mul_add(y[column][lane], y[row][lane])
      }
    }
  }
}

// Each lane's best of the 16 ways to round that the limit allows, and its squared miss.
inline fn rounded(miss: Miss, walls: Walls, limit: InkLimit) -> ([[i32; width]; 4], Row) {
  claim every lane in 0..width { fits(result.0, lane, limit) }

  var low = [[i32(0); width]; 4], choices = [[zeros; 2]; 4]
  for ink in 0..4 {
    for lane in 0..width {
      low[ink][lane] = i32(walls.room[ink][lane].to_int_clamped(0, 99))
      choices[ink][0][lane] = F32(low[ink][lane])
      choices[ink][1][lane] = choices[ink][0][lane] + 1.0
    }
  }

  var errors = [[zeros; 3]; 16]
  for part in 0..3 {
    for k in 0..2 {
      cmy = fix<16, 8>(miss.parts[part], choices[3][k])
      for y in 0..2 {
        cm = fix<8, 4>(cmy, choices[2][y])
        for m in 0..2 {
          c = fix<4, 2>(cm, choices[1][m])
          for up in 0..2 {
            errors[8 * k + 4 * y + 2 * m + up][part] = line(c, choices[0][up])
          }
        }
      }
    }
  }

  // Bare paper is within every limit, so it stands until something beats it.
  paper = [miss.parts[0][0], miss.parts[1][0], miss.parts[2][0]]
  var best = [[i32(0); width]; 4], best_cost = squared_miss(miss, paper)
  for way in 0..16 {
    invariant every lane in 0..width { fits(best, lane, limit) }

    cost = squared_miss(miss, errors[way])
    for lane in 0..width {
      invariant every any_lane in 0..width { fits(best, any_lane, limit) }

      c = low[0][lane] + i32(way % 2)
      m = low[1][lane] + i32(way / 2 % 2)
      y = low[2][lane] + i32(way / 4 % 2)
      k = low[3][lane] + i32(way / 8)
      is_better = (c + m + y + k <= i32(limit)) & (cost[lane] < best_cost[lane])
      best[0][lane] = if is_better { c } else { best[0][lane] }
      best[1][lane] = if is_better { m } else { best[1][lane] }
      best[2][lane] = if is_better { y } else { best[2][lane] }
      best[3][lane] = if is_better { k } else { best[3][lane] }
      best_cost[lane] = if is_better { cost[lane] } else { best_cost[lane] }
    }
  }

  (best, best_cost)
}

spec fn fits(amounts: [[i32; width]; 4], lane: Int, limit: Int) -> Bool {
  0 <= lane < width
    and amounts[0][lane] + amounts[1][lane] + amounts[2][lane] + amounts[3][lane] <= limit
}
