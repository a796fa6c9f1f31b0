# Notes

README.md says what it is to keep a color, and to be washed out.

## Rules that must always hold
1. No recipe puts more ink on the paper than the press allows, and every amount is a whole percentage from 0 to 100. The limit is on the sum of the plate amounts, and never on coverage.
2. A locked brand recipe comes back exactly as it went in.
3. The error that I'm told is the error of the rounded recipe that I'll print.
4. A color that prints further off than I allowed is always flagged, even if it's locked.
5. A fabric gets the recipe that the plain solver would give it, whatever else is in the batch. That's the same search, for one color at a time.
6. I'm told of every two fabrics that would print alike, and of no others.
7. More of an ink never covers less, and an unlocked recipe never has an amount whose coverage a smaller one gives.
8. An unlocked recipe uses each ink either not at all, or at the smallest dot or more. That goes by the plate amount, and never by coverage.
9. A fabric whose saved recipe isn't flagged keeps that recipe, even if another is closer. The saved recipe is its draft, from before any trade.
10. A flagged fabric with a chroma of 8 or more isn't left washed out when keeping its color costs 3 or less, and keeping it never costs more than 5. The cost is the error that's added to its usual recipe's.
11. A flagged fabric's recipe is never over 3 further off than one that keeps its color, whatever its chroma.
12. A flagged fabric with a chroma of 8 or more isn't left over 10 degrees out if a recipe keeps its color, is within 5 degrees, and adds at most 0.5 to the error.
13. No recipe is both over 1.5 closer and as true in hue as a flagged fabric's, on any paper. One that's over 25 degrees out doesn't count, and nor does a washed-out one against one that keeps the color.

Rules 10 to 13 are for unlocked fabrics, against every recipe that the press allows. Within them, hue is still favored. Tints that stay flat for tens of percent, or leap, are excused from rules 11 to 13, and a flagged color's recipe needn't be as good with them.

## Other rules

### Flags and hue
- An unlocked fabric isn't flagged needlessly. On any press, it isn't flagged if a recipe that the press allows is 0.75 inside the allowed difference, which at 2 means within 1.25. Its hue isn't favored in a recipe that's only found that way. An allowed difference under about 0.7 can flag a printable color, since rounding alone can miss by that much.
- Under rule 10, a color is always kept up to a cost of 3.1, and never from 4.5, though a true hue may then add its 0.5. The new recipe is within 2 of the closest one that keeps the color, and the error and the flag are its own.
- A fabric whose recipe would break rule 11 gets about the closest one that keeps its color. It may pay up to 2 more for a truer hue.
- One whose recipe would break rule 13 gets about the closest one that's as true in hue, give or take 0.1 degrees. A pure gray has no hue, so there any recipe counts.
- A nearly gray fabric, with a chroma under 10, has its hue favored less, and a pure gray not at all.
- If a flagged fabric's best try at its hue is still over 5 degrees off, its usual recipe is the closest one instead, provided that's less than 5 degrees worse and under 45 degrees off. This doesn't apply to a nearly gray fabric.
- A color that's lighter than the paper can keep some of the paper's tint, even of the opposite hue, since canceling it would darken the print. That's only if rule 10 doesn't cover it, or keeping its color costs too much.

### The smallest dot
- When a fabric's recipe has to change for its small dots, hue is still favored. The rules on flags, hue and washing out then only count recipes that have none, and no amount that covers only as much as one that's too small. Rule 10's cost is what's added to the error of its usual recipe without small dots.
- Rule 9 outranks keeping the recipe that a smallest dot of 1 gives. So a fabric that's flagged with a smallest dot of 1, but isn't once its draft has lost its small dots, gets the unflagged recipe.

### Tints
- A tint's coverage is that of the nearest point on the line from the paper to its solid, in plain Lab, held to between 0 and 1.
- A tint that falls short by 0.02 or less takes the highest coverage among the smaller tints of its ink, and its color is predicted at that coverage. Exactly 0.02 is accepted even if rounding makes it a hair more.

### Refusals and pairs
- A fabric that's both unmeasurable and locked over the limit is reported as unmeasurable.
- A pair's difference is CIE94 scaled by the geometric mean of the two chromas.

### Time
- On a season's mix of fabrics, matching may take about three times as long with tints as without, and likewise with a smallest dot over 1. Tints that leap, or a list of nothing but pastels, may take longer.
