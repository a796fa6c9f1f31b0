# inkmatch
This Stet package helps printed clothes look like the real cloth. You give it the measured colors of your fabrics and of your press's inks, and it finds the cyan, magenta, yellow and black that print most like each fabric, within the press's ink limit. It says how far off each recipe is, flags the colors that it can't reach, and lists the fabrics that would print alike.

## Matching fabrics
Add the package to your project with `stet add PATH/TO/THIS/FOLDER art/inkmatch`. Then save this program as src/main.stet, and run it with `stet run src/main.stet`.

```stet
import art/inkmatch { Fabric, Lab, Press, Recipe, Swatches }

fn lab(l: F64, a: F64, b: F64) -> Lab { Lab { l, a, b } }

// These are the bare paper, the four solid inks and their overprints. Put your own press's here.
const swatches = Swatches {
  paper: lab(95.0, 0.0, -2.0),
  c: lab(55.0, -37.0, -50.0),
  m: lab(48.0, 74.0, -3.0),
  y: lab(89.0, -5.0, 93.0),
  k: lab(16.0, 0.0, 0.0),
  cm: lab(24.0, 22.0, -46.0),
  cy: lab(50.0, -65.0, 27.0),
  my: lab(47.0, 68.0, 48.0),
  ck: lab(11.3, -8.6, -10.2),
  mk: lab(11.7, 13.9, 1.3),
  yk: lab(15.7, -3.1, 11.7),
  cmy: lab(23.0, 0.0, 0.0),
  cmk: lab(7.9, 5.8, -5.9),
  cyk: lab(11.9, -12.5, 4.2),
  myk: lab(12.6, 9.7, 7.1),
  cmyk: lab(8.7, -0.1, 2.1),
}

fn main() {
  press = Press.new(swatches, ink_limit: 300)
  house_red = Recipe { cyan: 0, magenta: 100, yellow: 80, black: 5 }
  fabrics = [
    Fabric { color: lab(64.0, 10.0, 28.0) },
    Fabric { color: lab(46.0, 66.0, 35.0), locked: house_red },
    Fabric { color: lab(3.0, 0.5, -0.5) },
    Fabric { color: lab(8.5, 0.8, -2.0) },
  ]

  matches = inkmatch.match_fabrics(press, fabrics, allowed: 2.0)
  for at, found in matches {
    flag = if found.is_flagged { ", and is flagged" } else { "" }
    Console.print("fabric {at}: {found.recipe} is off by {found.error.to_fixed(1)}{flag}")
  }

  for pair in inkmatch.alike_pairs(matches, within: 1.0) {
    Console.print("fabrics {pair.first} and {pair.second} would print alike")
  }
}
```

It prints this:

    fabric 0: C0 M21 Y45 K28 is off by 0.2
    fabric 1: C0 M100 Y80 K5 is off by 0.7
    fabric 2: C86 M76 Y38 K100 is off by 6.9, and is flagged
    fabric 3: C88 M73 Y39 K100 is off by 1.2
    fabrics 2 and 3 would print alike

Each match has a `recipe`, the color that's `printed` by it, and an `error`, which is that color's difference from the fabric. It `is_flagged` if the error is over the allowed difference. A fabric with a `locked` brand recipe keeps it, and is only measured.

Pairs go by printed color alone, so they include fabrics that are locked, flagged or already alike as cloth. Neither fabric is the standard, so a pair's `difference` lies between what `difference` gives each way round.

| Call | What it does |
|-|-|
| `Press.new(swatches, ink_limit, smallest_dot = 1)` | It describes a press, and fails with a `BadSwatch` if a swatch isn't measurable. |
| `Press.with_tints(swatches, ink_limit, tints, smallest_dot = 1)` | It describes a press by its tints too. It fails with a `BadSwatch`, or else with a `BadTint`. |
| `match_fabrics(press, fabrics, allowed = 2.0)` | It returns a match for each fabric. If a color isn't measurable, or a locked recipe is over the ink limit, the whole call fails with the first such fabric's index. |
| `alike_pairs(matches, within = 1.0)` | It returns the indexes of every two fabrics that print that close, in order. |
| `press.predict(recipe)` | It returns the color that a recipe prints. |
| `press.coverage(ink, amount)` | It returns how much of the paper that amount of an ink hides, from 0 to 1. |
| `difference(standard, sample)` | It returns the CIE94 difference with its graphic arts weights, which is the unit of errors and tolerances. About 1 is just visible. |

Colors are CIELAB. One is measurable if its L is from 0 to 200, and its a and b are within 500 of zero, which leaves room for fluorescent cloth.

A percentage outside 0 to 100, an ink limit outside 0 to 400, a smallest dot outside 1 to 10 or a tolerance that isn't 0 or more panics. Check one that comes from outside with `Percent.of`, `InkLimit.of`, `SmallestDot.of` or `Tolerance.of`.

### Tints
Dots spread on paper, so give the press the tints from its control strip. Each is an amount and the measured color of that ink alone. An ink may have any number of them, in any order, or none. In the program above, import `Tint` too, and describe the press like this:

```stet
  press = Press.with_tints(swatches, ink_limit: 300, tints: [
    Tint { ink: :cyan, amount: 50, color: lab(72.1, -19.6, -29.1) },
    Tint { ink: :black, amount: 25, color: lab(72.6, 0.0, -1.5) },
    Tint { ink: :black, amount: 50, color: lab(51.7, 0.0, -1.0) },
  ])
```

A tint's coverage is how far it lies along the line from the paper to its solid, so this press's 50% black covers 0.55. Coverage runs straight between known amounts, and without tints it's the amount over 100. Colors are mixed by coverage, but recipes and the ink limit stay in plate amounts. Where small dots vanish or shadows fill in, an unlocked fabric gets the smallest amount that covers as much.

A `BadTint` has the `ink`, the `amount` and the `reason`. The inks are checked in the order cyan, magenta, yellow and black, each from its smallest amount, and the reason is the first of these that applies.

| Reason | What's wrong |
|-|-|
| `:bad_amount` | The amount is 0 or 100, or is given twice for that ink. |
| `:unmeasurable` | The color isn't measurable. |
| `:faint_solid` | The ink's solid is under 1 from the paper. |
| `:falls_short` | It covers over 0.02 less than a smaller tint. |
| `:unlike_ink` | The color that's predicted for it is over 8 off, as when two patches are mixed up. |

### The smallest dot
Plates don't hold very small dots evenly. If you describe the press as `Press.new(swatches, ink_limit: 300, smallest_dot: 5)`, a recipe uses each ink either not at all, or at 5% or more. The gray (87.6, 0.2, 0.2) then gets C10 M6 Y8 K0, in place of C1 M1 Y3 K8. This works with tints too.

A fabric keeps the recipe that a smallest dot of 1 gives it, if that has no small dots, apart from a rare case in NOTES.md. For the others, small amounts are cleared or raised, and the other inks move to make up for it. A pale fabric may then be out of reach, and is flagged.

- A locked recipe comes back as it went in. It's neither refused nor flagged for its small dots.
- An amount that covers no more than one that's too small isn't used either. If tints have 4% and 5% cover the same, and the smallest dot is 5, that ink starts at 6.
- The smallest dot doesn't change what `predict` and `coverage` return for any amount.

### Flagged fabrics
A flagged fabric still has to be printed, so it gets a fair trade between hue and closeness. A print keeps a fabric's color if it's within 25 degrees of its hue and has at least a third of its chroma. Otherwise it's washed out. Unless a fabric is locked, these rules hold against every recipe that the press allows:

- It isn't flagged if a recipe is 0.75 inside the allowed difference.
- Its recipe is never over 3 further off than one that keeps its color.
- No recipe is both over 1.5 closer and as true in hue. One that's over 25 degrees out doesn't count, and nor does a washed-out one against one that keeps the color.
- If it has a chroma of 8 or more, it isn't left washed out when keeping its color adds 3 or less to the error.
- With that chroma, it also isn't left over 10 degrees out when a recipe keeps its color, is within 5 degrees, and adds at most 0.5.

Within those rules, hue is favored.

## Known limits
- The mixing model hasn't been compared with a real print.
- A fabric that isn't flagged needn't get the closest recipe. It keeps the one that a local search found, even if that's washed out. On the sample presses, a printable color is matched to within about 1 if the tints are smooth or absent and the smallest dot is 1.
- The local search can end short under a tight ink limit, or with tints that stay flat for tens of percent, or leap. A flagged fabric may then not get the recipe that favors hue best.
- The search behind the rules for flagged fabrics gives up after 20,000 steps, which is far more than the sample presses need.
- The number of pairs grows with the square of the number of fabrics, and each takes 24 bytes. A season's library of 20,000 makes about 165,000, and one of 200,000 makes about 16 million. A large smallest dot makes several times as many, since pale fabrics then share recipes.
- Matching 20,000 fabrics takes a few milliseconds on four cores, and flagged ones take most of that. So newsprint takes three or four times as long as a magazine's paper. Tints or a smallest dot can take three times as long, and tints that leap or a list of nothing but pastels take longer still.

Both calls share their work among the cores, and give the same answers on any number of them. `STET_CORES` limits how many they use, and in a server's request they use one.

## What's proved
These hold for every press, list of fabrics and tolerance. They're the claims in inkmatch.stet and src/press.stet.

For `match_fabrics`:
- It returns one match for each fabric. It fails exactly when a fabric isn't measurable or is locked over the limit, and then it names the first such fabric and what's wrong with it.
- No recipe is over the ink limit, and each amount is a whole number from 0 to 100.
- A locked recipe comes back unchanged.
- An unlocked recipe has no dot that's too small, and no amount whose coverage a smaller one gives.
- Each printed color and error is what `predict` and `difference` give for the rounded recipe. A fabric is flagged exactly when that error isn't within the allowed difference.
- Every unlocked fabric gets the recipe that the plain solver gives it, whatever else is in the list. That solver takes one fabric at a time, so the shortcuts that make the package fast change no answer.

A few more claims are about the stages of that choice. A fabric's *usual* recipe comes from the local search. A *rescue* may replace it to keep the color, and small dots are then taken out, which leaves the *draft*. Last, a *trade* may replace the draft to keep the rules for flagged fabrics.
- A draft that isn't flagged is the answer.
- A rescue only replaces a recipe that's flagged and washed out, for a chroma of 8 or more, and the new recipe keeps the color.
- A trade only replaces a recipe that's flagged, and adds at most 0.5 to its error. It doesn't wash out a color that was kept, unless that takes the flag away or the fabric is a pure gray.
- A rescue and a trade together add at most 5 to the usual recipe's error. Losing small dots isn't counted in that, and can add more.
- The recipe that's chosen without regard to dots is kept if it has no small ones. The exception is a fabric that had small dots before its trade, and that ends up unflagged.

`alike_pairs` lists every two fabrics that print within the tolerance, and no others. Each pair comes once, in order, and with its true difference.

`Press.new` fails exactly when a swatch isn't measurable. A press has the ink limit and the smallest dot that it was given. Its coverage is 0 at amount 0 and 1 at 100, and never falls as the amount rises.

`match_fabrics`, `alike_pairs` and `Press.with_tints` never panic, and always end. A caller can build its own proofs on that, as test/caller.stet does. A project that adds the package proves its lemmas again, which takes a minute or two the first time.

The proofs cover the rounding of floats. They assume that memory doesn't run out, that the work on several cores gives what a plain loop would, and that the processor's floats are IEEE's. They say nothing about time.

## What's only tested
- The formulas for a printed color and for the differences are only tested, and so are the tests of what's measurable and of what keeps a color. The claims share those with the code.
- Tests check that a press puts each swatch in its place, that coverage follows the tints, and that the right tints are refused.
- That a recipe is close and favors hue is only tested, against grids of rival recipes. The two solvers share their numbers, their tables and the code that rescues, takes out small dots and trades, so a slip there would change both.
- The rules for flagged fabrics are only tested. src/referee.stet checks drawn fabrics against every recipe, by a search of its own. The rule on washing out is checked against the grids, and against every recipe in slow/exhaustive.stet.
- That drafts are the recipes that users have saved is only tested, by the digests that test/saved_recipes.sh checks.
- Tests check that the recipe that's chosen without regard to dots is the one that a smallest dot of 1 gives.
- The scripts in test/ check that a built program, on its real cores and vector instructions, agrees with the plain solver and with comparing every two colors.

## Working on the package
Start with src/choice.stet, which is the plain solver, and shows the stages of a recipe's choice in order. Each file begins by saying what it's for.

| Where | What's there |
|-|-|
| src/press.stet, tints.stet and curve.stet | These describe a press, and predict what it prints. |
| src/plain.stet, rescue.stet, plate.stet and fair.stet | These are the local search, the rescue, the removal of small dots and the trade. The last three use src/all_recipes.stet. |
| src/solver.stet, lanes.stet and gamut.stet | These are the fast solver, which searches for 16 colors at once. |
| src/alike.stet | This finds the pairs. |
| src/rules.stet and tuning.stet | The first has the owner's numbers, and the second has those that may be tuned. NOTES.md has the rules. |
| src/samples.stet, test_helpers.stet and test/support/ | These have what the tests share. |
| test/ and checks/ | The scripts in test/ run built programs. Those that need an optimized build make it from checks/. |
| demo/ and bench/ | The demo is a longer example, and bench/season.stet times a season's fabrics. |

A change has to pass `stet prove --thorough` and `stet test --thorough --scripts`. What's in slow/ takes too long for that. Run slow/added.sh after changing a proof, and run slow/fair_trades.sh and a build of slow/exhaustive.stet after changing a search.
