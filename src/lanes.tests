import ./samples { Dots, Paper, lab, odd_press, press_for, press_of, random_colors, tinted_press }

fn agree(press: Press, cloths: [Lab], hue_weight: F32 = tuning.hue_weight) -> Bool {
  best_recipes(press, cloths, hue_weight) == plain.best_recipes(press, cloths, hue_weight)
}

test "full and short batches get the plain solver's recipes" {
  count = each(0, 1, 15, 16, 17, 33, 64, 65, 150)
  expect agree(press_for(:coated, 300), random_colors(count, count))
}

test "any paper and limit get the plain solver's recipes" (
  paper: Paper,
  limit: InkLimit,
  seed: Int,
) {
  expect agree(press_for(paper, limit), random_colors(seed, 20), each(tuning.hue_weight, 1.0))
}

test "any tints get the plain solver's recipes" (
  paper: Paper,
  limit: InkLimit,
  dots: Dots,
  seed: Int,
) {
  expect agree(tinted_press(paper, limit, dots, seed), random_colors(seed, 20))
}

test "grays and the most extreme colors get the plain solver's recipes" {
  var cloths = List<Lab>()
  for l in [0.0, 50.0, 200.0] {
    for a in [-500.0, 0.0, 1e-30, 500.0] {
      for b in [-500.0, 0.0, 0.001, 500.0] { cloths.push(lab(l, a, b)) }
    }
  }

  expect agree(press_for(:coated, each(0, 1, 300, 400)), cloths)
}

test "a color's recipe doesn't depend on its lane or its neighbors" (seed: Int) {
  press = press_for(:lightweight, 260)
  cloths = random_colors(seed, 19)
  together = best_recipes(press, cloths, tuning.hue_weight)
  expect best_recipes(press, cloths.reversed(), tuning.hue_weight) == together.reversed()
  expect best_recipes(press, cloths[18..], tuning.hue_weight)[0] == together[18]
}

test "inks that mix like no real ones still keep to the limit" (limit: InkLimit, seed: Int) {
  press = odd_press(seed, limit)
  cloths = random_colors(seed ^ 1, 16)
  expect agree(press, cloths)
  for r in best_recipes(press, cloths, tuning.hue_weight) {
    expect r.cyan + r.magenta + r.yellow + r.black <= limit
  }
}

test "inks that change nothing aren't used" {
  press = press_of(List.filled(16, lab(90.0, 0.0, 0.0)), 300)
  expect best_recipes(press, random_colors(1, 16), tuning.hue_weight).all(r => r.total() == 0)
}
