// Checks that a press without tints gives exactly the answers that it gave before there were tints,
// unless those were flagged. The digest covers every bit of about 150,000 drafts, flagged or not.

import parallel

import inkmatch { Fabric, Match, Press, Tolerance }

import ../src/choice
import ../src/samples { Paper, odd_press, press_for, random_colors }

const saved_digest = "cca54e5e04ddee0a"

fn main() {
  var digest: u64 = 0
  for limit in [0, 30, 100, 240, 300, 400] {
    fabrics = random_colors(limit, 2000).map(color => Fabric { color })
    for press in Paper.all.map(paper => press_for(paper, limit)) + [odd_press(limit, limit)] {
      digest = digested(digest, press, fabrics)
    }
  }

  if digest.hex(16) != saved_digest { panic("an answer has changed") }
}

pub fn digested(before: u64, press: Press, fabrics: [Fabric]) -> u64 {
  var digest = before
  for allowed in [0.3, 2.0, 6.0] {
    for found in drafts_for(press, fabrics, allowed) {
      (inks, printed) = (found.recipe, found.printed)
      for n in [inks.cyan, inks.magenta, inks.yellow, inks.black, Int(found.is_flagged)] {
        digest = digest *% 1_000_003 +% u64(n)
      }

      for x in [printed.l, printed.a, printed.b, found.error] {
        digest = digest *% 1_000_003 +% x.bits()
      }
    }
  }

  digest
}

// The match that each fabric's draft makes. One that isn't flagged has to be the package's answer.
pub fn drafts_for(press: Press, fabrics: [Fabric], allowed: Tolerance) -> List<Match> {
  locked = parallel.map(fabrics, fabric => {
    Fabric { ..fabric, locked: choice.stages_for(press, fabric.color, allowed).draft }
  })

  drafts = inkmatch.match_fabrics(press, locked, allowed)
  for at, found in inkmatch.match_fabrics(press, fabrics, allowed) {
    if not drafts[at].is_flagged and found != drafts[at] {
      panic("an unflagged answer has changed")
    }
  }

  drafts
}
