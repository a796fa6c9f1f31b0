// Checks that unflagged fabrics still get the recipes that users have saved, and that nearly gray
// ones have those as their drafts. The digest covers about 60,000 of them, and should only change
// if the owner agrees to new recipes.

import inkmatch { Fabric }

import ../src/samples { Paper, press_for, random_colors }
import ./untinted { drafts_for }

const saved_digest = "390b6bc82aafe8b2"

fn main() {
  var digest: u64 = 0
  for paper in Paper.all {
    for limit in [100, 150, 240, 300] {
      fabrics = random_colors(limit, 12_000).map(color => Fabric { color })
      for at, found in drafts_for(press_for(paper, limit), fabrics, 2.0) {
        if found.is_flagged and fabrics[at].color.chroma() >= 8.0 { continue }
        inks = found.recipe
        for n in [at, inks.cyan, inks.magenta, inks.yellow, inks.black] {
          digest = digest *% 1_000_003 +% u64(n)
        }
      }
    }
  }

  if digest.hex(16) != saved_digest { panic("a saved recipe has changed") }
}
