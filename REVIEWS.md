# Reviews

## 2027-01-08, after the smallest dot
Colors are Lab. The press is the sample coated paper at 300 and the allowed difference is 2, unless a case says otherwise. "The strip" is the twelve tints in src/samples.stet.

### What was tried
- About 7 million fabrics against grids of rival recipes, finer than the tests' own, on the three papers, with and without tints, at smallest dots of 1 to 10 and allowed differences of 1 to 12. Then a closer look at fabrics that lose small dots. That found bug 1. No recipe without small dots changed, and no color was washed out needlessly.
- Tens of millions of fabrics made from known recipes, at limits from 0 to 400, with every kind of drawn tints, with noisy strips of 17 patches an ink, and with swatches moved by up to 5. At an allowed difference of 2, none that prints within 1.25 was flagged, except as in question 2. Large allowed differences found bug 2.
- Allowed differences from 0 to infinity, limits of 0 and under the smallest dot, pure grays, the extremes of what's measurable, a press with two inks and one with random inks. Nothing panicked, and 20,000 fabrics never took 0.1 s.
- `alike_pairs` on no fabrics, on 8,000 of one color and on a million dark ones. On 6,000, its counts agreed with comparing every two, at tolerances from 0 to 1e300.
- The demo, and a separate project that adds the package.

### Bugs
**1. With tints and a smallest dot of 8 or 10, a fabric can get a recipe that another clearly beats.** NOTES.md has the owner's rule that no recipe is both clearly closer and as true in hue, and test/rivals.stet takes "clearly" to be over 1.5. Each rival below is within the limit and has no small dots, so the answer should be it or something near as good. The errors and flags are true of the recipes that were returned.

| Tints | Dot | Fabric | It gets | Off by | Hue off | The rival | Off by | Hue off |
|-|-:|-|-|-:|-:|-|-:|-:|
| the four below | 10 | (35.6, -27.6, -41.2) | C100 M34 Y25 K0 | 6.58 | 0.14° | C100 M19 Y11 K19 | 4.30 | 0.06° |
| the strip | 10 | (40, -32.4, -47.2) | C100 M33 Y23 K0 | 5.89 | 0.15° | C100 M18 Y10 K17 | 4.26 | 0.06° |
| the strip | 10 | (72.3, -3.8, -7.7) | C24 M11 Y10 K10 | 1.99 | 1.01° | C32 M16 Y14 K0 | 0.43 | 0.11° |

The four tints are cyan 50 at (73, -20.4, -28.4), magenta 50 at (62.1, 51.8, -2.7), yellow 50 at (90.8, -3.5, 64.5) and black 50 at (39.7, 0, -0.6). The first two fabrics are flagged, and the third isn't. It's rare, and was seen in deep vivid colors and in near grays. None was seen without tints, or with a smallest dot of 5 or less. README.md says that the refit is local, but reports no such rival.

**2. A fabric that loses its small dots can be flagged though a recipe is 0.75 inside the allowed difference.** NOTES.md rules that out, at any allowed difference. On newsprint at 19, with no tints, a smallest dot of 9 and an allowed difference of 19.2, (62.8, 40.4, -4.9) gets C9 M10 Y0 K0, off by 19.70, and is flagged. M19 is off by 18.40, so it shouldn't be. With a smallest dot of 1 it gets C6 M13, so it does have to lose a small dot. This is minor: nothing like it was seen under an allowed difference of 14, and no real press has that limit.

### For the owner to decide
1. **How much is hue worth when the smallest dot is large?** With the strip and a smallest dot of 10, an ivory, (93.6, 2.1, 7.5), gets C10 M10 Y17 K0. That's 9 darker than the cloth, and off by 9.07. Y10 keeps its color, and is off by 2.51, with its hue 19° out. A yellow, (90.8, 1.4, 46.1), gets C10 M11 Y47 K0, off by 9.09, where Y50 is off by 2.62 and only 5° out. Without tints the ivory is off by 8.08, against 2.46. All are flagged, and no rule is broken, but the picture still has to run. Keeping a color may cost 5 at most, and favoring hue has no such limit.
2. **Should an amount be usable if only amounts that are too small cover as much?** This is the open question on flats in NOTES.md, and it does break the ticket's promise about 1.25. Give black 5 at (89, 0, -1.8), 10 at (89.1, 0, -1.8) and 20 at (76, 0, -1.5), and a smallest dot of 10. (90, 0, -1.8) gets K11, off by 2.30, and is flagged, though K10 is off by 1.00. With noisy strips it was 14 fabrics in some millions, mostly under tiny limits.
3. **Should a locked recipe with small dots be pointed out?** At a smallest dot of 5, one locked at C1 M1 Y3 K8 comes back unflagged, as NOTES.md says. Nothing tells the user that the plate won't hold it.
4. **Are the rivals that README.md admits acceptable?** It says that finer steps find a few that are closer by about 2, and they're there with smooth tints too, whatever the smallest dot. On `tinted_press(:newsprint, 100, :gaining, 344)`, (32, 15.4, -1.6) gets C20 M25 Y0 K55, off by 14.05. M50 K50 is off by 12.14, and is truer in hue. All that were seen were on newsprint, at limits of 150 or less.
5. **Is the time for pastels acceptable?** 20,000 with an L of 85 to 94 took 2.5, 5 and 16 times as long at smallest dots of 3, 5 and 10. README.md gives 12 for the last. It's still only 12 ms.

## 2027-01-08, a second look
This looked where the review above didn't, and has the same defaults. There are no tints and the smallest dot is 1, unless a case says otherwise. The code hasn't changed, so the bugs and questions above still stand.

### What was tried
- Over 12 million fabrics against an exact search of every recipe, in place of a grid, with its own formulas. They were on the sample papers, on uncoated and web-offset presses, and on cream, salmon, kraft and bluish papers, at limits of 180 to 340 and smallest dots of 1 to 5. The tints were none, smooth, or control strips with noise and lost dots. That found both bugs. Every error and flag was true, and no fabric was flagged or washed out needlessly.
- Changing one argument, for 3 million fabrics. Raising the limit or the allowed difference, or lowering the smallest dot, never flagged one needlessly. No color that a recipe prints exactly was flagged at an allowed difference of 0.75.
- 40,000 lists of tints, many with several faults or a value right at a limit, against a model written from NOTES.md. Every coverage and refusal agreed.
- Presses that are full of ties: all swatches alike, all gray, black alone, no black, and two inks the same. 20,000 fabrics never took 0.1 s.
- `alike_pairs` on up to 12,001 locked fabrics in ramps and lattices, with a tolerance exactly at a pair's difference, on 1 and 3 cores. Every pair agreed with comparing every two.

### Bugs
**1. On cream or salmon paper, a pale pink prints as a darker gray, though another recipe clearly beats it.** NOTES.md has the owner's rule that no recipe is both clearly closer and as true in hue, for any press. Each rival below is closer by over 1.5, is truer in hue and keeps the color, so the answer should be it or something near as good. Each press is a sample one at 300, with the same amount added to all 16 swatches.

| Press | Fabric | It gets | Off by | Hue off | The rival | Off by | Hue off |
|-|-|-|-:|-:|-|-:|-:|
| salmon: newsprint, a + 10 and b + 12 | (92, 13, 4) | C40 M7 Y0 K0 | 22.49 | 22.9° | C0 M16 Y0 K0 | 16.44 | 22.7° |
| cream: coated, b + 14 | (91, 7, 2) | C21 M14 Y0 K0 | 11.17 | 25.9° | C8 M17 Y0 K0 | 8.76 | 24.6° |
| newsprint, b + 3 | (89, 8, 2) | C12 M13 Y0 K0 | 14.02 | 20.8° | C0 M17 Y0 K0 | 12.09 | 20.5° |

The first prints (70.4, 3.5, 2.9), and its rival (77.5, 17.0, 14.2). Some pale blues do the same. The gap grows as the paper gets warmer: it was first seen where the paper's b is 4, and reached 8 on kraft. All that were seen are off by over 7 and flagged, and none was on the sample papers.

**2. With tints whose small dots vanish, a very light, vivid color can get the opposite hue, though another recipe clearly beats it.** It's the same rule. On the lightweight paper, give cyan 4 and magenta 4 at (89, 0, 3), cyan 50 at (69.2, -22.2, -24) and magenta 50 at (63.8, 42.6, -1.2). (95, 90, -90) gets C5, off by 22.83, with its hue 146° out. C9 M7 is off by 21.25, and 14° out. This is minor: both are washed out, the gap was never over 1.7, and hardly any cloth has such a color.

### For the owner to decide
1. **Should a rescue still favor hue?** It doesn't, and can end up to 25° out when a closer recipe has the hue. A pink, (85.5, 35.2, -18.4), has the usual recipe C8 M20, which is 0.4° out and just too dull. It's rescued to M25, off by 9.98 and 21° out. C8 M21 also keeps its color, is off by 9.91, and is 2° out. A mint, (89.9, -33.6, -4.1), gets C25 Y9, off by 11.55 and 23° out, where C27 Y15 is off by 10.94 and 0.1° out. The settled rules allow this, since neither rival is *clearly* closer, but SPEC.md asks for the right hue. In a season's 20,000, a fabric was over 10° out, where a closer recipe keeps its color within 2°, 46 times on coated, 98 on lightweight at 280 and 961 on newsprint at 240. All are flagged.
2. **The last review's question 1, on the price of hue, also comes up at smallest dots of 4 and 5.** At 5, a pale blue, (90.9, -7.3, -8.8), gets the grayish C16 M5 Y7, off by 6.72. C13 is off by 2.22, with its hue 9° out. At 4, a pale yellow, (95.3, 0.4, 21.4), gets C4 M4 Y24, off by 5.39, where Y24 is off by 2.14 and 4° out.
