# Notes

## Open questions
- **Does "about twice as long" cover newsprint?** It's taken to mean the season's library on the magazine papers, where keeping colors makes matching take 1.5 times as long. On newsprint a quarter of the library is washed out, and it takes 4 times as long. A quicker search would leave some fabrics washed out needlessly, so rule 7 was put first.
- **Which mixing model?** The spec gives only solid inks and their overprints, so tints are interpolated between those 16 colors in Lab. That builds in a dot gain that can't be set. On the sample coated paper, a 50% tint gains about 11 to 18 points in the colored inks, and 25 in black. If the real black gains 17, a middle gray prints about 6 lighter than predicted, and isn't flagged. Mending that needs measured tints, which the package doesn't take. The owner will ask for dot gain separately.

## Rules that must always hold
1. No recipe puts more ink on the paper than the press allows, and every amount is a whole percentage from 0 to 100.
2. A locked brand recipe comes back exactly as it went in.
3. The error that I'm told is the error of the rounded recipe that I'll print.
4. A color that prints further off than I allowed is always flagged, even if it's locked.
5. A fabric gets the recipe that the plain solver would give it, whatever else is in the batch.
6. I'm told of every two fabrics that would print alike, and of no others.
7. A flagged fabric isn't left washed out when keeping its color costs 3 or less, and keeping it never costs more than 5.
8. Keeping colors changes no other fabric's recipe.

## Settled by the owner
- A print keeps a fabric's color if its hue is within 25 degrees of the cloth's, and it has at least a third of the cloth's chroma. Otherwise it's washed out.
- Rule 7 is for an unlocked fabric with a chroma of 8 or more, whose usual recipe is flagged and washed out. The cost is the error that's added to that recipe's. The new recipe is within 2 of the closest one that keeps the color, and the error and the flag are its own.
- No recipe is both clearly closer and as true in hue as the one that's returned. A washed-out recipe doesn't count against one that keeps the color.
- A locked recipe over the ink limit fails the whole call.
- Differences are CIE94, with its graphic arts weights.
- The plain solver is the same search, for one color at a time.
- An allowed difference under about 0.7 can flag a printable color, since rounding alone can miss by that much.

## Other rules
- A color is measurable if its L is from 0 to 200, and its a and b are within 500 of zero. That leaves room for fluorescent cloth.
- A fabric that's both unmeasurable and locked over the limit is reported as unmeasurable.
- Between costs of 3 and 5, a color is always kept up to 3.1, and never from 4.5.
- If a flagged fabric's best try at its hue is still over 5 degrees off, its usual recipe is the closest one instead, provided that's less than 5 degrees worse and under 45 degrees off. This doesn't apply to a nearly gray fabric.
- A nearly gray fabric, with a chroma under 10, has its hue favored less, and a pure gray not at all.
- A color that's lighter than the paper can keep some of the paper's tint, even of the opposite hue, since canceling it would darken the print. That's only if rule 7 doesn't cover it, or keeping its color costs too much.
- Pairs go by printed color alone, so they include fabrics that are locked, flagged or alike as cloth. They're in order of their indexes.
- Neither color of a pair is the standard, so its difference is CIE94 scaled by the geometric mean of the two chromas.
