// Checks the flags against a search of every recipe that the press allows. Each color is given an
// allowed difference 0.75 over the least that any recipe reaches, and mustn't then be flagged.
// It also checks that washed-out colors are kept, against every recipe that keeps them.

import parallel

import inkmatch { Fabric, Lab, Press }

import ../src/choice
import ../src/samples {
  Dots, Paper, degrees_between, fits_plate, keeps_color, lab, press_for, random_colors, recipe,
  tinted_press,
}

// The model is a straight line in cyan's coverage, so only its ends are predicted. Lightness is
// part of the difference, so a recipe whose lightness alone is too far off needn't be measured.
// Given `kept_under`, it only counts recipes that keep the color, and returns no more than that.
fn least_error(press: Press, cloth: Lab, kept_under: F64? = none) -> F64 {
  var least = kept_under else F64.infinity()
  for k in 0..=100 {
    for y in 0..=100 {
      for m in 0..=min(100, press.ink_limit - k - y) {
        if not fits_plate(press, recipe(0, m, y, k)) { continue }
        (from, to) = (press.predict(recipe(0, m, y, k)), press.predict(recipe(100, m, y, k)))
        for c in 0..=min(100, press.ink_limit - k - y - m) {
          if 0 < c < press.smallest_dot { continue }
          t = press.coverage(:cyan, c)
          l = from.l + t * (to.l - from.l)
          if (l - cloth.l).abs() >= least { continue }
          printed = lab(l, from.a + t * (to.a - from.a), from.b + t * (to.b - from.b))
          error = inkmatch.difference(cloth, printed)
          if error < least and (kept_under is none or keeps_color(cloth, printed)) { least = error }
        }
      }
    }
  }

  least
}

// Counts the colors that are left washed out needlessly, or get a recipe that's over 1.5 further
// off than the closest one that keeps the color. A true hue may add 0.5 to that.
fn poor_rescues(name: Str, press: Press, colors: [Lab]) -> Int {
  washed_out = colors
    .flat_map(x => [x, lab(0.4 * x.l, x.a, x.b), lab(85.0 + 0.25 * x.l, x.a, x.b)])
    .map(cloth => (cloth, press.predict(choice.stages_for(press, cloth, 2.0).refitted)))
    .filter(((cloth, usual)) => {
      inkmatch.difference(cloth, usual) > 2.0
        and cloth.chroma() >= 8.0
        and not keeps_color(cloth, usual)
    })

  leasts = parallel.map(washed_out, ((cloth, usual)) => {
    least_error(press, cloth, kept_under: inkmatch.difference(cloth, usual) + 5.0)
  })

  var poor = 0
  for at, (cloth, usual) in washed_out {
    found = inkmatch.match_fabrics(press, [Fabric { color: cloth }])[0]
    is_poor = if keeps_color(cloth, found.printed) {
      found.error
        > leasts[at] + (if degrees_between(cloth, found.printed) <= 5.0 { 2.0 } else { 1.5 })
    } else {
      leasts[at] <= inkmatch.difference(cloth, usual) + 3.0
    }

    if is_poor {
      poor += 1
      Console.print("  {cloth} gets {found.recipe}, and can be kept with an error of {leasts[at]}")
    }
  }

  Console.print("{name}: {poor} of {washed_out.size} washed-out colors fared badly")
  poor
}

// Counts the colors that are flagged though a recipe is well inside the allowed difference.
fn needless_flags(name: Str, press: Press, colors: [Lab]) -> Int {
  leasts = parallel.map(colors, cloth => least_error(press, cloth))
  var worst = 0.0, missed = 0
  for at, cloth in colors {
    allowed = leasts[at] + 0.75
    found = inkmatch.match_fabrics(press, [Fabric { color: cloth }], allowed)[0]
    worst = max(worst, found.error - leasts[at])
    if found.is_flagged {
      missed += 1
      Console.print(
        "  {cloth}: {found.recipe} is off by {found.error}, and the best by {leasts[at]}"
      )
    }
  }

  Console.print("{name}: at most {worst.to_fixed(2)} worse than the best recipe")
  missed
}

fn main() -> u8 {
  var missed = 0
  for paper in Paper.all {
    for limit in [150, 240, 300] {
      colors = random_colors(limit + Int(paper), 200)
      missed += needless_flags("{paper} at {limit}%", press_for(paper, limit), colors)
    }

    for limit in [30, 100, 150, 240, 300] {
      colors = random_colors(limit + Int(paper), 40)
      missed += poor_rescues("{paper} at {limit}%", press_for(paper, limit), colors)
    }

    for dot in [5, 10] {
      (name, press) = ("{paper} at 200%, dot {dot}", press_for(paper, 200, dot))
      missed += needless_flags(name, press, random_colors(dot + Int(paper), 100))
      missed += poor_rescues(name, press, random_colors(dot + Int(paper), 40))
    }

    for dots in Dots.all {
      for limit in [100, 200] {
        seed = limit + 10 * Int(dots) + Int(paper)
        (name, press) = ("{paper} at {limit}%, {dots}", tinted_press(paper, limit, dots, seed))
        missed += needless_flags(name, press, random_colors(seed, 40))
        missed += poor_rescues(name, press, random_colors(seed, 12))
      }
    }
  }

  if missed == 0 { 0 } else { 1 }
}
