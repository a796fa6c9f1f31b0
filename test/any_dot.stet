// Checks that a press with tints gives exactly the answers that it gave before there was a smallest
// dot, unless those were flagged. The digest covers every bit of 270,000 drafts. untinted.stet has
// the presses without tints.

import inkmatch { Fabric }

import ../src/samples { Dots, Paper, random_colors, tinted_press }
import ./untinted { digested }

const saved_digest = "82e888e78e64013b"

fn main() {
  var digest: u64 = 0
  for limit in [2, 30, 100, 240, 300, 400] {
    fabrics = random_colors(limit, 1000).map(color => Fabric { color })
    for dots in Dots.all {
      for paper in Paper.all {
        digest = digested(digest, tinted_press(paper, limit, dots, limit + Int(paper)), fabrics)
      }
    }
  }

  if digest.hex(16) != saved_digest { panic("an answer has changed") }
}
