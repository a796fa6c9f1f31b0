// Pins the recipes that users have saved. Those are fabrics' drafts, and one that isn't flagged has
// to be the package's answer too. A digest should only change if the owner agrees to new recipes.

import parallel

import inkmatch { Fabric, Lab, Match, Press, Recipe, Tolerance }

import ../src/choice
import ../src/samples { Dots, Paper, odd_press, press_for, random_colors, tinted_press }
import ../src/test_helpers { matches_for }

fn main() -> u8 {
  var changed = 0
  for (drafts, digest, saved) in [
    ("without tints", without_tints(), "cca54e5e04ddee0a"),
    ("with tints", with_tints(), "82e888e78e64013b"),
    ("that are unflagged or nearly gray", unflagged_or_nearly_gray(), "390b6bc82aafe8b2"),
  ] {
    if digest.hex(16) != saved {
      Console.print("the drafts {drafts} have changed")
      changed += 1
    }
  }

  if changed == 0 { 0 } else { 1 }
}

// Covers every bit of 144,000 drafts, flagged or not.
fn without_tints() -> u64 {
  var digest: u64 = 0
  for limit in [0, 30, 100, 240, 300, 400] {
    cloths = random_colors(limit, 2000)
    for press in Paper.all.map(paper => press_for(paper, limit)) + [odd_press(limit, limit)] {
      add_drafts(edit digest, press, cloths)
    }
  }

  digest
}

// Covers every bit of 270,000 drafts, flagged or not.
fn with_tints() -> u64 {
  var digest: u64 = 0
  for limit in [2, 30, 100, 240, 300, 400] {
    cloths = random_colors(limit, 1000)
    for dots in Dots.all {
      for paper in Paper.all {
        add_drafts(edit digest, tinted_press(paper, limit, dots, limit + Int(paper)), cloths)
      }
    }
  }

  digest
}

// Covers about 60,000 drafts without tints, by which fabrics they're for and by their amounts.
fn unflagged_or_nearly_gray() -> u64 {
  var digest: u64 = 0
  for paper in Paper.all {
    for limit in [100, 150, 240, 300] {
      cloths = random_colors(limit, 12_000)
      for at, found in drafts_for(press_for(paper, limit), cloths, 2.0) {
        if found.is_flagged and cloths[at].chroma() >= 8.0 { continue }
        add(edit digest, u64(at))
        add_recipe(edit digest, found.recipe)
      }
    }
  }

  digest
}

// The match that each fabric's draft makes. It panics if one that isn't flagged isn't the answer.
fn drafts_for(press: Press, cloths: [Lab], allowed: Tolerance) -> List<Match> {
  locked = parallel.map(cloths, cloth => {
    Fabric { color: cloth, locked: choice.stages_for(press, cloth, allowed).draft }
  })

  drafts = inkmatch.match_fabrics(press, locked, allowed)
  for at, found in matches_for(press, cloths, allowed) {
    if not drafts[at].is_flagged and found != drafts[at] {
      panic("an unflagged answer has changed")
    }
  }

  drafts
}

fn add_drafts(edit digest: u64, press: Press, cloths: [Lab]) {
  for allowed in [0.3, 2.0, 6.0] {
    for found in drafts_for(press, cloths, allowed) {
      add_recipe(edit digest, found.recipe)
      add(edit digest, u64(Int(found.is_flagged)))
      for x in [found.printed.l, found.printed.a, found.printed.b, found.error] {
        add(edit digest, x.bits())
      }
    }
  }
}

fn add_recipe(edit digest: u64, inks: Recipe) {
  for amount in [inks.cyan, inks.magenta, inks.yellow, inks.black] { add(edit digest, u64(amount)) }
}

fn add(edit digest: u64, n: u64) { digest = digest *% 1_000_003 +% n }
