// Separates the fabrics of one fashion spread, for a sheetfed press on coated paper.

import inkmatch { Fabric, Lab, Press, Recipe, Swatches, Tint }

data Dress { name: Text, fabric: Fabric }

fn lab(l: F64, a: F64, b: F64) -> Lab { Lab { l, a, b } }

// Put your own press's measurements here.
const measured = Swatches {
  paper: lab(95.0, 0.0, -2.0),
  c: lab(55.0, -37.0, -50.0),
  m: lab(48.0, 74.0, -3.0),
  y: lab(89.0, -5.0, 93.0),
  k: lab(16.0, 0.0, 0.0),
  cm: lab(24.0, 22.0, -46.0),
  cy: lab(50.0, -65.0, 27.0),
  my: lab(47.0, 68.0, 48.0),
  ck: lab(11.3, -8.6, -10.2),
  mk: lab(11.7, 13.9, 1.3),
  yk: lab(15.7, -3.1, 11.7),
  cmy: lab(23.0, 0.0, 0.0),
  cmk: lab(7.9, 5.8, -5.9),
  cyk: lab(11.9, -12.5, 4.2),
  myk: lab(12.6, 9.7, 7.1),
  cmyk: lab(8.7, -0.1, 2.1),
}

// And the tints on its control strip.
const strip: List<Tint> = [
  Tint { ink: :cyan, amount: 50, color: lab(72.1, -19.6, -29.1) },
  Tint { ink: :magenta, amount: 50, color: lab(69.3, 38.6, -2.5) },
  Tint { ink: :yellow, amount: 50, color: lab(91.6, -2.8, 47.2) },
  Tint { ink: :black, amount: 25, color: lab(72.6, 0.0, -1.5) },
  Tint { ink: :black, amount: 50, color: lab(51.7, 0.0, -1.0) },
]

fn spread() -> List<Dress> {
  house_red = Recipe { cyan: 0, magenta: 100, yellow: 80, black: 5 }
  [
    Dress { name: "camel cashmere", fabric: Fabric { color: lab(64.0, 10.0, 28.0) } },
    Dress { name: "blush chiffon", fabric: Fabric { color: lab(84.0, 13.0, 7.0) } },
    Dress { name: "navy crepe", fabric: Fabric { color: lab(19.0, 3.0, -20.0) } },
    Dress { name: "house red", fabric: Fabric { color: lab(46.0, 66.0, 35.0), locked: house_red } },
    Dress { name: "neon orange", fabric: Fabric { color: lab(70.0, 58.0, 80.0) } },
    Dress { name: "black velvet", fabric: Fabric { color: lab(3.0, 0.5, -0.5) } },
    Dress { name: "black satin", fabric: Fabric { color: lab(8.5, 0.8, -2.0) } },
  ]
}

fn main() {
  separate(Press.new(measured, 300))

  tinted = Press.with_tints(measured, 300, strip)
  Console.print(
    "\nWith tints, where 50% of black covers {tinted.coverage(:black, 50).to_fixed(2)}:"
  )
  separate(tinted)

  Console.print("\nWith tints, on a plate that holds no dot under 5%:")
  separate(Press.with_tints(measured, 300, strip, smallest_dot: 5))
}

fn separate(press: Press) {
  dresses = spread()
  matches = inkmatch.match_fabrics(press, dresses.map(dress => dress.fabric), allowed: 2.0)
  for at, found in matches {
    line = "{dresses[at].name.pad_end(16)}{found.recipe.text().pad_end(20)}off by {found.error.to_fixed(1)}"
    Console.print(if found.is_flagged { "{line}  FLAGGED" } else { line })
  }

  for pair in inkmatch.alike_pairs(matches, within: 1.0) {
    Console.print("{dresses[pair.first].name} and {dresses[pair.second].name} would print alike")
  }
}
