# inkmatch
A Stet package that finds the cyan, magenta, yellow and black that print most like each of your fabrics, within a press's ink limit. It says how far off each recipe is, flags the colors that it can't reach, and lists the fabrics that would print alike.

Add it to a project with `stet add PATH/TO/THIS/FOLDER art/inkmatch`.

```stet
import art/inkmatch { Fabric, Lab, Press, Recipe, Swatches }

fn separate(swatches: Swatches) {
  press = Press.new(swatches, ink_limit: 300)
  house_red = Recipe { cyan: 0, magenta: 100, yellow: 80, black: 5 }
  fabrics = [
    Fabric { color: Lab { l: 64.0, a: 10.0, b: 28.0 } },
    Fabric { color: Lab { l: 46.0, a: 66.0, b: 35.0 }, locked: house_red },
  ]

  matches = inkmatch.match_fabrics(press, fabrics, allowed: 2.0)
  for found in matches {
    Console.print("{found.recipe} is off by {found.error.to_fixed(1)}, flagged: {found.is_flagged}")
  }

  for pair in inkmatch.alike_pairs(matches, within: 1.0) {
    Console.print("fabrics {pair.first} and {pair.second} would print alike")
  }
}
```

`Swatches` holds 16 measured Lab colors: the paper, the four solid inks, and their 11 overprints. demo/main.stet is a whole program to start from, with a set of them. `stet build demo/main.stet -o tmp/demo && tmp/demo` prints this, and then the same fabrics with tints, and with a smallest dot:

    camel cashmere  C0 M21 Y45 K28      off by 0.2
    blush chiffon   C0 M19 Y11 K2       off by 0.2
    navy crepe      C93 M67 Y1 K64      off by 0.0
    house red       C0 M100 Y80 K5      off by 0.7
    neon orange     C0 M54 Y74 K0       off by 7.4  FLAGGED
    black velvet    C86 M76 Y38 K100    off by 6.9  FLAGGED
    black satin     C88 M73 Y39 K100    off by 1.2
    black velvet and black satin would print alike

| Call | What it does |
|-|-|
| `Press.new(swatches, ink_limit, smallest_dot = 1)` | Describes a press. It fails if a swatch isn't a measurable color. |
| `Press.with_tints(swatches, ink_limit, tints, smallest_dot = 1)` | Describes a press by its measured tints too. It fails with a `BadSwatch` as above, or else with a `BadTint`. |
| `match_fabrics(press, fabrics, allowed = 2.0)` | Returns each fabric's `recipe`, its `printed` color, its `error` and `is_flagged`. It fails, with the first such fabric's index, if a color isn't measurable or a locked recipe is over the ink limit. |
| `alike_pairs(matches, within = 1.0)` | Returns the indexes of every two fabrics whose printed colors are that close. Neither is the standard, so a pair's `difference` lies between what `difference` gives each way round. |
| `press.predict(recipe)` | Returns the color that a recipe prints. |
| `press.coverage(ink, amount)` | Returns how much of the paper that amount of an ink hides, from 0 to 1. |
| `difference(standard, sample)` | Returns the CIE94 difference, which is the unit of errors and tolerances. About 1 is just visible. |

A percentage, an ink limit, a smallest dot or a tolerance that's out of range panics. Check one that comes from outside with `Percent.of`, `InkLimit.of`, `SmallestDot.of` or `Tolerance.of`.

## Tints
Dots spread on paper, so give the press the tints from its control strip. Each is an amount and the measured color of that ink alone. An ink may have any number, in any order, or none.

```stet
import art/inkmatch { Lab, Press, Swatches, Tint }

fn describe(swatches: Swatches) -> Press {
  press = Press.with_tints(swatches, ink_limit: 300, tints: [
    Tint { ink: :cyan, amount: 50, color: Lab { l: 72.1, a: -19.6, b: -29.1 } },
    Tint { ink: :black, amount: 25, color: Lab { l: 72.6, a: 0.0, b: -1.5 } },
    Tint { ink: :black, amount: 50, color: Lab { l: 51.7, a: 0.0, b: -1.0 } },
  ])

  Console.print("50% of black covers {press.coverage(:black, 50).to_fixed(2)}")  // 0.55
  press
}
```

A tint's coverage is how far it lies along the line from the paper to its solid. Coverage runs straight between known amounts, and without tints it's the amount over 100. Colors are mixed by coverage, but recipes and the ink limit stay in plate amounts. Where small dots vanish or shadows fill in, an unlocked fabric gets the smallest amount that covers as much.

A `BadTint` has the `ink`, the `amount` and one of these as its `reason`. The first ink's smallest bad amount is the one that's reported.

| Reason | What's wrong |
|-|-|
| `:bad_amount` | The amount is 0 or 100, or is given twice for that ink. |
| `:unmeasurable` | The color isn't measurable. |
| `:faint_solid` | The ink's solid is under 1 from the paper. |
| `:falls_short` | It covers over 0.02 less than a smaller tint. Up to that, it's taken to cover as much. |
| `:unlike_ink` | The color that's predicted for it is over 8 off, as when two patches are mixed up. |

## The smallest dot
Plates don't hold very small dots evenly. Give the press a smallest dot from 1 to 10, with or without tints, and a recipe uses each ink either not at all, or at that plate amount or more.

```stet
import art/inkmatch { Fabric, Lab, Press, Swatches }

fn separate_gray(swatches: Swatches) {
  press = Press.new(swatches, ink_limit: 300, smallest_dot: 5)
  gray = Fabric { color: Lab { l: 87.6, a: 0.2, b: 0.2 } }

  // On the demo's paper this is C10 M6 Y8 K0. With no smallest dot, it's C1 M1 Y3 K8.
  Console.print("{inkmatch.match_fabrics(press, [gray])[0].recipe}")
}
```

A fabric whose recipe has no small dots keeps it, apart from a rare case in NOTES.md. For the others, small amounts are cleared or raised, and the other inks move to make up for it. A pale fabric may then be out of reach, and is flagged.

- A locked recipe comes back as it went in, even with small dots.
- An amount that covers no more than one that's too small isn't used either. If tints have 4% and 5% cover the same, and the smallest dot is 5, that ink starts at 6.
- `predict` and `coverage` answer for any amount, as they do with no smallest dot.

## Flagged fabrics
A flagged fabric still has to be printed, so it gets a fair trade between hue and closeness. A print keeps a fabric's color if it's within 25 degrees of its hue and has a third of its chroma, and is otherwise washed out. Unless a fabric is locked, these hold against every recipe that the press allows:

- It isn't flagged if a recipe is 0.75 inside the allowed difference.
- Its recipe is never over 3 further off than one that keeps its color.
- If it has a chroma of 8 or more, it isn't left over 10 degrees out when a recipe keeps its color, is within 5 degrees, and adds at most 0.5 to the error.
- No recipe is both over 1.5 closer and as true in hue. One that's over 25 degrees out doesn't count, and nor does a washed-out one against one that keeps the color.

Within those, hue is favored. A fabric that isn't flagged keeps its recipe, even if another is closer.

## How it works
src/tints.stet turns each ink's tints into a curve of coverage (src/curve.stet). A recipe's color is interpolated between the 16 swatches by those coverages (src/press.stet). The search adjusts the four amounts ten times, and then takes the best way to round them. An error of hue counts five times as much as usual, unless giving up some hue would save the color from being flagged, or from being drained when the press can't print its hue anyway. Where several mixes print the same color, it leans to the one with the least ink, which has the most black. That's a fabric's usual recipe.

If a fabric has a chroma of 8 or more, and its usual recipe is flagged and washed out, it's rescued: it gets a close recipe that keeps its color, provided that adds less than 4.5 to the error. It may be left washed out if the closest such recipe adds more than 3.1.

With tints, the search follows the curves through the tables in src/guide.stet, and makes one more attempt by coverage alone. If a fabric would still be flagged, src/rescue.stet looks through all the recipes for one that's within the allowed difference.

If the recipe that all of that gives has small dots, src/plate.stet chooses again in the same way, from the recipes that have none. It starts from the usual recipe, and src/refit.stet takes a few steps from there with each choice of inks to leave out. Before a fabric that wasn't flagged becomes so, src/rescue.stet looks through all those recipes.

The recipe so far is the fabric's draft, which stands if it isn't flagged. src/fair.stet holds a flagged one against all the recipes, and trades it for another if it breaks a rule above. With a smallest dot, it first does that for a plate that holds every dot, and takes that recipe if it has no small ones.

src/plain.stet explains the search, for one color at a time. src/lanes.stet runs it for 16 colors at once, and is what the package uses. src/gamut.stet saves the search that gives up hue, for most of the colors that no recipe could reach, and the search for a closer recipe, for most drafts. src/rescue.stet has the search through all the recipes, which both solvers call for one color at a time. It cuts the recipes into blocks, and rules blocks out by their corners.

To find pairs, src/parts.stet cuts the printed colors into small parts of space, src/partners.stet compares those in each part, and src/alike.stet lists the pairs in order. They work on the F32 copies in src/scene.stet, with the margins in src/reach.stet, and settle a doubtful pair in F64.

## Speed
Both calls share their work among the cores, and give the same answers on any number of them. `STET_CORES` limits how many they use. In a server's request they use one.

bench/season.stet runs a season's library of 20,000 fabrics, which makes about 165,000 pairs, and one issue's 300. These are its times on a shared EPYC, where it peaks at 14 MB. They vary by about a third from run to run.

| | 4 cores, AVX-512 | 4 cores, AVX2 | 1 core, AVX-512 | 1 core, AVX2 |
|-|-:|-:|-:|-:|
| `match_fabrics`, 20,000 | 1.4 ms | 2.1 ms | 5.0 ms | 7.3 ms |
| `alike_pairs`, 20,000 | 0.8 ms | 0.8 ms | 1.9 ms | 1.9 ms |
| `match_fabrics`, 300 | 37 us | 49 us | 123 us | 142 us |
| `alike_pairs`, 300 | 16 us | 17 us | 19 us | 16 us |
| `match_fabrics`, 20,000 on newsprint | 5.8 ms | 8.1 ms | 22 ms | 30 ms |

Flagged fabrics take most of the time. On the magazine papers a quarter of the library is flagged and about 3% is washed out, and on newsprint it's two thirds and a quarter. On all of them, matching takes about 1.7 times as long as it would with no trades.

With tints, matching takes about 1.5 times as long on the magazine papers, and about the same on newsprint. To time that, give bench/season.stet arguments such as `50 season clipped`. Curves that leap by tens of points within a few percent have taken up to 5 times as long.

With a smallest dot of 3, matching takes about 1.5 times as long on the magazine papers. It's about 1.7 times at 5, and just under 3 at 10. On newsprint it's at most 1.4 times. To time that, give bench/season.stet arguments such as `50 season none 5`. The time goes to the fabrics whose recipes change, and most of all to the pale ones that become flagged, so a list of nothing but pastels has taken 3, 5 and 17 times as long, at 3, 5 and 10.

bench/main.stet compares the searches on one core, where the one in lanes is about 65 times as fast as the plain one with AVX-512.

The number of pairs, and the time and memory to list them, grow with the square of the number of fabrics. A library of 200,000 makes about 16 million, in 0.19 s, and each takes 24 bytes. With a smallest dot of 10, many pale fabrics get the same recipe, and it makes about 100 million.

## What's proved
These are claims on the public calls, in inkmatch.stet and src/press.stet, and they hold for every press, with any tints and any smallest dot, and every list and tolerance. The lemmas are in src/proofs/.

`match_fabrics`:
- It returns one match for each fabric.
- No recipe is over the ink limit, and each amount is a whole number from 0 to 100.
- A locked recipe comes back unchanged.
- An unlocked recipe never has an amount whose coverage a smaller one gives.
- An unlocked recipe has no amount above 0 and under the smallest dot.
- Every unlocked fabric gets the recipe that the plain solver (`plain.recipe_for`) gives it, whatever else is in the list. So the shortcuts that make it fast change no answer.
- A draft that isn't flagged is the answer. That drafts are the recipes that users have saved is only tested.
- A recipe is first chosen without regard to dots, and is kept if it has no small ones. The exception is a fabric whose draft had small dots, and that ends up unflagged. That this first choice is what the same press gives with a smallest dot of 1 is only tested.
- A rescue only changes the recipe of a fabric that's flagged, washed out and has a chroma of 8 or more, and the new recipe keeps the color. Finding one is only tested.
- A trade only changes a draft that's flagged, and adds at most 0.5 to its error. It doesn't wash out a color that the draft kept, unless that takes the flag away. That it keeps the four rules for flagged fabrics is only tested.
- Between them, a rescue and a trade add at most 5 to the usual recipe's error. That limit isn't on losing small dots, which can add more. If the answer comes from a draft that has lost them, it's counted after they're gone.
- Each printed color and error is what `predict` and `difference` give for the rounded recipe.
- A fabric is flagged exactly when its error isn't within the allowed difference.
- It fails exactly when a fabric isn't measurable or has a locked recipe over the limit. The failure has the index of the first such fabric, and says which is wrong with it.

`alike_pairs`:
- Every pair's printed colors are within the tolerance, and its `difference` is theirs, with neither as the standard.
- No two fabrics that print that close are missed.
- Pairs are in order of their indexes, and none is listed twice.

`Press.new` fails exactly when a swatch isn't measurable, and otherwise has the ink limit and the smallest dot that it was given. `Press.with_tints` never panics, always ends, and has those if it succeeds. Which tints it refuses is only tested.

Coverage is from 0 to 1, is 0 at amount 0 and 1 at 100, and never falls as the amount rises. That it follows the tints is only tested.

Neither `match_fabrics` nor `alike_pairs` ever panics, and both always end. A caller can prove the same of its own use of them, as test/caller.stet does. A project that adds the package proves its lemmas again, which takes a minute or two the first time. slow/added.sh checks that it can, so run that after changing a proof.

### Where the proofs stop
- They assume that memory doesn't run out, that the work on several cores gives what a plain loop would, and that the processor's floats are IEEE's. They say nothing about time.
- The claims and the code share the formulas for a printed color and for the differences, and the tests of what's measurable and of what keeps a color. That those are the right ones is only tested.
- That a recipe is close, favors hue and isn't flagged needlessly is only tested, with or without a smallest dot. It's proved to be the plain solver's, but the two solvers share the numbers in src/tuning.stet, the tables in src/guide.stet, the list of attempts, the rule for a drained color and all of src/rescue.stet, src/plate.stet, src/refit.stet and src/fair.stet, so a slip there would change both.

### What rests on the F32 margins
| Margins in | If one were too small |
|-|-|
| src/reach.stet | A pair near the tolerance could be missed, or listed falsely. |
| src/gamut.stet | A color could miss the second search or a trade, and so be flagged needlessly or be beaten, and not get the plain solver's recipe. Its error and flag would still be true of the recipe that it got. |

Both are proved wide enough for the worst case of every rounding, as part of the claims above, so `stet prove` fails if one is made too small. test/margins.stet also tries them in a built program, on colors that are right at a limit. It can pass a margin that the proof refuses, since it doesn't find the very worst case.

src/rescue.stet has margins too, which are only tested. If they were too small, a recipe that only just keeps a color, or only just counts against a draft, could be missed.

## What's only tested
- The formulas for a printed color and for the differences, which colors are measurable, and which prints keep a color.
- `Press.new` puts each swatch in its place, and names a bad one.
- Each tint's coverage, the line between them and the refusals, against a slow model in src/tints.tests, and that colors are mixed by those coverages.
- A press without tints gives the answers that it gave before there were tints, unless those were flagged. test/untinted.stet has a digest of every bit of 144,000 drafts.
- A press with tints gives the answers that it gave before there was a smallest dot, unless those were flagged or it's given one over 1. test/any_dot.stet has a digest of 270,000 drafts.
- A built program, on its real cores and vector instructions, agrees with the plain solver and with comparing every two colors (the scripts in test/).
- The four rules for flagged fabrics. src/referee.stet checks them against every recipe, by a search of its own. test/fair_trades.stet has it judge 160,000 drawn fabrics, and slow/longer.stet 4 million, on the sample presses, papers of other shades, every kind of tints and random inks, at any limit and smallest dot. A run of 12 million found no exception either. A trade's searches give up after 20,000 steps, as a rescue's do.
- Without tints, the recipes are good. The search is local, so it doesn't promise the best of all recipes. On three sample presses, a color that can be printed is matched to within 1. Against a search of every recipe (slow/exhaustive.stet), no color was flagged that some recipe brings inside the allowed difference with 0.75 to spare.
- Hue is favored, and not at any price. test/rivals.stet compares drawn colors on the sample presses, without tints, with every recipe in steps of 10%. None beats a search by more than 1 in its own measure. At limits from 100%, none that's within 25 degrees of a fabric's hue is both as true in hue and closer by more than 1.5, not counting a washed-out recipe against one that keeps the color.
- A fabric isn't left washed out when keeping its color costs 3 or less, and a rescue is within 2 of the closest recipe that keeps it. No exception has been found on the three sample presses:
  - test/rivals.stet tries 6,000 colors on each, at seven limits from 100% to 400%, against the same grid and against steps of 2% up to 20% of each ink.
  - slow/exhaustive.stet tries about 900 washed-out colors, at limits from 30% to 300%, against every recipe. All rescues are within 1.5, or 2 if they have a true hue.
  - The search is meant to hold on any press, but it gives up after 20,000 steps, with the best recipe that it has by then, if any. Without tints, the most seen is 600 on the sample presses, and 4,000 on random inks.
- Unflagged fabrics get the recipes that users have saved, and nearly gray ones have those as their drafts. test/unchanged.stet has a digest of about 60,000.

### How far it holds with tints
These are on the three sample presses, with five kinds of drawn tints (`Dots` in src/samples.stet). Three are like real ones: smooth gain, dots that vanish and fill in, and noisy measurements. The fourth has long flats, and in all four one more percent adds at most 0.02 of coverage. The fifth also leaps.

- A color that a recipe within the limit prints exactly isn't flagged at an allowed difference of 2. test/tinted.stet tries 300,000 of each kind, at limits from 1% to 400%, and half have no ink to spare. A longer run of 50 million found no exception either.
- With smooth or noisy tints, almost all of those are matched to within 1. Where there are flats about 1 in 200 is off by between 1 and 2, and with leaps 1 in 45.
- No color was flagged that some recipe brings inside the allowed difference with 0.75 to spare (src/rescue.tests). That's meant to hold for any tints, unless the search runs out of its 20,000 steps.
- Washed-out colors are kept as they are without tints, with every kind (test/tinted_rivals.stet and slow/exhaustive.stet).
- With the three realistic kinds, no recipe on the grid was both as true in hue and clearly closer. Under a limit of 150% or less, up to about 1 search in 10,000 ends more than 1 short of the grid's best, in its own measure.
- With long flats or leaps, a flagged color's draft can be far from the best, mostly under a limit of 200% or less. Its trade keeps the four rules all the same, but may not be the recipe that favors hue best.

### How far it holds with a smallest dot
Apart from the four rules for flagged fabrics, everything above on how good the recipes are is for a smallest dot of 1. These are for 2 to 10, on the three sample presses, against the recipes that have no small dots. With tints, they leave out amounts that cover no more than one that's too small.

- A fabric that one of those prints within 1.25 isn't flagged at an allowed difference of 2. test/small_dots.stet tries 300,000 without tints and as many with each kind, at limits from 1% to 400%. A run of 12 million found no exception either.
- Without tints and with the three realistic kinds, test/small_dot_rivals.stet finds no recipe on its grids that's both as true in hue and clearly closer, and no color that's washed out needlessly. It also checks that hue is still favored. slow/exhaustive.stet checks flags and washed-out colors against every recipe, without tints.
- The refit is local, so a fabric that isn't flagged can have a recipe that another clearly beats. In one longer run without tints, about 1 in 30,000 ended more than 1 short of the grid's best, in its own measure. With smooth tints it was 1 in 8,000, and with noisy ones up to 1 in 800.

The mixing model hasn't been compared with a real print.
