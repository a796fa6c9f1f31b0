# Notes

## Open questions
- **A locked recipe that is over the ink limit** can't both stay unchanged and obey the limit. The call fails and says which fabric it was, so that neither rule is broken silently.
- **Which color difference?** The spec names none. This uses CIE94 with its graphic arts weights, which splits into lightness, chroma and hue, so that hue can be favored. A shop whose tolerances are in CIEDE2000 will see somewhat different numbers.
- **Which mixing model?** The spec gives only solid inks and their overprints, so tints are interpolated between those 16 colors in Lab. That builds in a dot gain that can't be set. On the sample coated paper, a 50% tint gains about 11 to 18 points in the colored inks, and 25 in black. If the real black gains 17, a middle gray prints about 6 lighter than predicted, and isn't flagged. Mending that needs measured tints, which the package doesn't take.
- **What is "a plain solver"?** It's taken to be the same search, written simply, for one color at a time. It isn't a search of all 104 million recipes, which can get a fraction of a unit closer to a printable color.
- **How much is the right hue worth?** Holding it adds up to about 4 to a flagged fabric's error on the sample presses, mostly by making it duller. On lightweight paper at 240%, a neon green (92, -75, 85) gets C4 Y2, which is nearly bare paper, since a stronger green would be too dark. A pale pink (97, 9, 0) gets C5 M3, a gray that cancels the paper's yellow. Under a tight limit a dark magenta can get a gray too, as (39, 49, -11) does on newsprint at 100%, where solid magenta is closer in every way. Keeping such colors vivid would take another measure of hue in the search, and would raise some of their errors.

## Rules that must always hold
1. No recipe puts more ink on the paper than the press allows, and every amount is a whole percentage from 0 to 100.
2. A locked brand recipe comes back exactly as it went in.
3. The error that I'm told is the error of the rounded recipe that I'll print.
4. A color that prints further off than I allowed is always flagged, even if it's locked.
5. A fabric gets the recipe that the plain solver would give it, whatever else is in the batch.
6. I'm told of every two fabrics that would print alike, and of no others.

## Other rules
- A color is measurable if its L is from 0 to 200, and its a and b are within 500 of zero. That leaves room for fluorescent cloth.
- A fabric that's both unmeasurable and locked over the limit is reported as unmeasurable.
- A flag is about the recipe that's returned. Rounding alone can miss by about 0.7, so a smaller allowed difference can flag a color that some other recipe would reach.
- If a flagged fabric's best try at its hue is still over 5 degrees off, it gets the closest recipe instead, provided that's less than 5 degrees worse and under 45 degrees off. This doesn't apply to a nearly gray fabric.
- A nearly gray fabric, with a chroma under 10, has its hue favored less, and a pure gray not at all.
- A color that's lighter than the paper can keep some of the paper's tint, even of the opposite hue, since canceling it would darken the print.
- Pairs go by printed color alone, so they include fabrics that are locked, flagged or alike as cloth. They're in order of their indexes.
- Neither color of a pair is the standard, so its difference is CIE94 scaled by the geometric mean of the two chromas.
