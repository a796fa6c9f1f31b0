# Reviews

## 2027-01-08, after the smallest dot
Colors are Lab. The press is the sample coated paper at 300 and the allowed difference is 2, unless a case says otherwise. "The strip" is the twelve tints in src/samples.stet.

### What was tried
- About 7 million fabrics against grids of rival recipes, finer than the tests' own, on the three papers, with and without tints, at smallest dots of 1 to 10 and allowed differences of 1 to 12. Then a closer look at fabrics that lose small dots. That found bug 1. No recipe without small dots changed, and no color was washed out needlessly.
- Tens of millions of fabrics made from known recipes, at limits from 0 to 400, with every kind of drawn tints, with noisy strips of 17 patches an ink, and with swatches moved by up to 5. At an allowed difference of 2, none that prints within 1.25 was flagged, except as in question 2. Large allowed differences found bug 2.
- Allowed differences from 0 to infinity, limits of 0 and under the smallest dot, pure grays, the extremes of what's measurable, a press with two inks and one with random inks. Nothing panicked, and 20,000 fabrics never took 0.1 s.
- `alike_pairs` on no fabrics, on 8,000 of one color and on a million dark ones. On 6,000, its counts agreed with comparing every two, at tolerances from 0 to 1e300.
- The demo, and a separate project that adds the package.

### Bugs
**1. With tints and a smallest dot of 8 or 10, a fabric can get a recipe that another clearly beats.** NOTES.md has the owner's rule that no recipe is both clearly closer and as true in hue, and test/rivals.stet takes "clearly" to be over 1.5. Each rival below is within the limit and has no small dots, so the answer should be it or something near as good. The errors and flags are true of the recipes that were returned.

| Tints | Dot | Fabric | It gets | Off by | Hue off | The rival | Off by | Hue off |
|-|-:|-|-|-:|-:|-|-:|-:|
| the four below | 10 | (35.6, -27.6, -41.2) | C100 M34 Y25 K0 | 6.58 | 0.14° | C100 M19 Y11 K19 | 4.30 | 0.06° |
| the strip | 10 | (40, -32.4, -47.2) | C100 M33 Y23 K0 | 5.89 | 0.15° | C100 M18 Y10 K17 | 4.26 | 0.06° |
| the strip | 10 | (72.3, -3.8, -7.7) | C24 M11 Y10 K10 | 1.99 | 1.01° | C32 M16 Y14 K0 | 0.43 | 0.11° |

The four tints are cyan 50 at (73, -20.4, -28.4), magenta 50 at (62.1, 51.8, -2.7), yellow 50 at (90.8, -3.5, 64.5) and black 50 at (39.7, 0, -0.6). The first two fabrics are flagged, and the third isn't. It's rare, and was seen in deep vivid colors and in near grays. None was seen without tints, or with a smallest dot of 5 or less. README.md says that the refit is local, but reports no such rival.

**2. A fabric that loses its small dots can be flagged though a recipe is 0.75 inside the allowed difference.** NOTES.md rules that out, at any allowed difference. On newsprint at 19, with no tints, a smallest dot of 9 and an allowed difference of 19.2, (62.8, 40.4, -4.9) gets C9 M10 Y0 K0, off by 19.70, and is flagged. M19 is off by 18.40, so it shouldn't be. With a smallest dot of 1 it gets C6 M13, so it does have to lose a small dot. This is minor: nothing like it was seen under an allowed difference of 14, and no real press has that limit.

### For the owner to decide
1. **How much is hue worth when the smallest dot is large?** With the strip and a smallest dot of 10, an ivory, (93.6, 2.1, 7.5), gets C10 M10 Y17 K0. That's 9 darker than the cloth, and off by 9.07. Y10 keeps its color, and is off by 2.51, with its hue 19° out. A yellow, (90.8, 1.4, 46.1), gets C10 M11 Y47 K0, off by 9.09, where Y50 is off by 2.62 and only 5° out. Without tints the ivory is off by 8.08, against 2.46. All are flagged, and no rule is broken, but the picture still has to run. Keeping a color may cost 5 at most, and favoring hue has no such limit.
2. **Should an amount be usable if only amounts that are too small cover as much?** This is the open question on flats in NOTES.md, and it does break the ticket's promise about 1.25. Give black 5 at (89, 0, -1.8), 10 at (89.1, 0, -1.8) and 20 at (76, 0, -1.5), and a smallest dot of 10. (90, 0, -1.8) gets K11, off by 2.30, and is flagged, though K10 is off by 1.00. With noisy strips it was 14 fabrics in some millions, mostly under tiny limits.
3. **Should a locked recipe with small dots be pointed out?** At a smallest dot of 5, one locked at C1 M1 Y3 K8 comes back unflagged, as NOTES.md says. Nothing tells the user that the plate won't hold it.
4. **Are the rivals that README.md admits acceptable?** It says that finer steps find a few that are closer by about 2, and they're there with smooth tints too, whatever the smallest dot. On `tinted_press(:newsprint, 100, :gaining, 344)`, (32, 15.4, -1.6) gets C20 M25 Y0 K55, off by 14.05. M50 K50 is off by 12.14, and is truer in hue. All that were seen were on newsprint, at limits of 150 or less.
5. **Is the time for pastels acceptable?** 20,000 with an L of 85 to 94 took 2.5, 5 and 16 times as long at smallest dots of 3, 5 and 10. README.md gives 12 for the last. It's still only 12 ms.
