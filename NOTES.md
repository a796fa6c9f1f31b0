# Notes

## Open questions
- **Which recipe stands if a fabric is unflagged once it has lost its small dots, but flagged with a smallest dot of 1?** Its fair trade with a smallest dot of 1 may have no small dots, and a fabric is meant to keep such a recipe. Rule 16 outranks that, so it keeps the unflagged one. On lightweight at 240, with an allowed difference of 12, (94.8, -1.3, -12.1) gets C15 M7 and is flagged, but with a smallest dot of 7 it gets C7 and isn't. At an allowed difference of 2, it's only been seen with tints.

## Rules that must always hold
1. No recipe puts more ink on the paper than the press allows, and every amount is a whole percentage from 0 to 100. The limit is on the sum of the plate amounts, and never on coverage.
2. A locked brand recipe comes back exactly as it went in.
3. The error that I'm told is the error of the rounded recipe that I'll print.
4. A color that prints further off than I allowed is always flagged, even if it's locked.
5. A fabric gets the recipe that the plain solver would give it, whatever else is in the batch.
6. I'm told of every two fabrics that would print alike, and of no others.
7. A flagged fabric isn't left washed out when keeping its color costs 3 or less, and keeping it never costs more than 5.
8. Keeping colors changes no unflagged fabric's recipe.
9. More of an ink never covers less, and an unlocked recipe never has an amount whose coverage a smaller one gives.
10. A press without tints, and with a smallest dot of 1, gives exactly the answers that it gave before there were tints, unless they were flagged.
11. An unlocked recipe uses each ink either not at all, or at the smallest dot or more. That goes by the plate amount, and never by coverage.
12. With a smallest dot of 1, every answer is exactly what it was before there was a smallest dot, unless it was flagged.
13. A flagged fabric's recipe is never over 3 further off than one that keeps its color, whatever its chroma.
14. A flagged fabric with a chroma of 8 or more isn't left over 10 degrees out if a recipe keeps its color, is within 5 degrees, and adds at most 0.5 to the error.
15. No recipe is both over 1.5 closer and as true in hue as a flagged fabric's, on any paper. One that's over 25 degrees out doesn't count, and nor does a washed-out one against one that keeps the color.
16. A fabric that was unflagged before there were fair trades keeps its recipe, even if another is closer.

## Settled by the owner
- A print keeps a fabric's color if its hue is within 25 degrees of the cloth's, and it has at least a third of the cloth's chroma. Otherwise it's washed out.
- Rule 7 is for an unlocked fabric with a chroma of 8 or more, whose usual recipe is flagged and washed out. The cost is the error that's added to that recipe's. The new recipe is within 2 of the closest one that keeps the color, and the error and the flag are its own.
- Rules 13 to 15 are for unlocked fabrics, against every recipe that the press allows. Within them, hue is still favored, and rule 7 still holds. Tints with long flats or leaps are excused.
- A locked recipe over the ink limit fails the whole call. One with a dot that's too small comes back as it went in, and is neither refused nor flagged for that.
- Differences are CIE94, with its graphic arts weights.
- The plain solver is the same search, for one color at a time.
- An allowed difference under about 0.7 can flag a printable color, since rounding alone can miss by that much.
- The time that keeping colors takes on newsprint is fine. With tints, matching may take about three times as long as without.
- The swatches are mixed by coverage. A tint's coverage is how far along the line from the paper to its solid the nearest point is, in plain Lab, held to between 0 and 1. Amount 0 covers 0, 100 covers 1, and coverage runs straight between known amounts.
- A tint that covers up to 0.02 less than a smaller one of its ink takes the highest coverage among the smaller ones.
- A tint is refused if (1) its amount is 0, 100 or given twice, (2) its color isn't measurable, (3) its solid is under 1 from the paper, (4) it falls short by more than 0.02, or (5) its predicted color is more than 8 from it. A bad swatch is reported first. Then it goes by cyan, magenta, yellow and black, by the smallest amount, and by that list.
- On the sample presses, if one more percent never adds over 0.02 of coverage, a color that a recipe within the limit and without small dots prints exactly isn't flagged at an allowed difference of 2.
- A flagged color's recipe needn't be as good with tints that stay flat for tens of percent, or leap, and tints that leap may take more than three times as long.
- The smallest dot is a whole percentage from 1 to 10, for all four inks, and is 1 unless it's given. One that's out of range is treated as an ink limit is. It changes no coverage, and no recipe's color.
- A fabric keeps the recipe that a smallest dot of 1 gives it, if that has no amount that's too small. Otherwise small amounts may be cleared or raised, and the other inks may move. Hue is still favored.
- On the sample presses, a fabric isn't flagged at an allowed difference of 2 if a recipe without small dots prints it within 1.25.
- An amount that covers no more than one that's too small isn't used, and doesn't count for that promise.
- With a smallest dot over 1, matching may take about three times as long as with 1.
- With fair trades, matching may take about three times as long as it did before them.
- Those times are for a season's mix of fabrics, and not for a list of nothing but pastels.

## Other rules
- A color is measurable if its L is from 0 to 200, and its a and b are within 500 of zero. That leaves room for fluorescent cloth.
- A fabric that's both unmeasurable and locked over the limit is reported as unmeasurable.
- Between costs of 3 and 5, a color is always kept up to 3.1, and never from 4.5. A true hue may then add its 0.5.
- If a flagged fabric's best try at its hue is still over 5 degrees off, its usual recipe is the closest one instead, provided that's less than 5 degrees worse and under 45 degrees off. This doesn't apply to a nearly gray fabric.
- A nearly gray fabric, with a chroma under 10, has its hue favored less, and a pure gray not at all.
- A color that's lighter than the paper can keep some of the paper's tint, even of the opposite hue, since canceling it would darken the print. That's only if rule 7 doesn't cover it, or keeping its color costs too much.
- Pairs go by printed color alone, so they include fabrics that are locked, flagged or alike as cloth. They're in order of their indexes.
- Neither color of a pair is the standard, so its difference is CIE94 scaled by the geometric mean of the two chromas.
- A tint that takes a smaller tint's coverage is predicted at that coverage, for reason 5.
- A tint that falls short by exactly 0.02 is accepted even if rounding makes that a hair more.
- On any press and at any allowed difference, an unlocked fabric isn't flagged if some recipe within the limit and without small dots is 0.75 inside the allowed difference. Its hue isn't favored in a recipe that's only found that way.
- When a fabric's recipe has to change for its small dots, the rules on hue, washing out and flags only count recipes that have none. Rule 7's cost is then what's added to the error of its usual recipe without small dots.
- A flagged fabric whose recipe would break rule 13 gets about the closest one that keeps its color. It may pay up to 2 more for a truer hue.
- One that would break rule 15 gets about the closest recipe that's as true in hue, give or take 0.1 degrees. A pure gray has no hue, so there any recipe counts.
