// Runs a season's fabrics as a caller would, and prints the time that each call took. Its
// arguments are the number of rounds and, to try another load, one of the names in `Load`. A name
// from `Dots` after that gives the presses tints, or `none` doesn't, and a number after that is
// their smallest dot.

import random

import inkmatch { Fabric, Match, Pair, Press, SmallestDot }

import ../src/samples { Dots, Paper, press_for, recipe, season_color, tinted_press }

table Load  | library: Size | issue: Size | within: F64 {
  season    | 20_000        | 300         | 1.0
  newsprint | 20_000        | 300         | 1.0
  small     | 300           | 300         | 1.0
  tiny      | 3             | 1           | 1.0
  huge      | 200_000       | 300         | 1.0
  wide      | 2_000         | 300         | 30.0
  exact     | 20_000        | 300         | 0.0
}

fn presses_for(load: Load, dots: Dots?, smallest_dot: SmallestDot) -> List<Press> {
  papers_for(load).map(((paper, limit)) => {
    if dots is some(kind) {
      tinted_press(paper, limit, kind, limit, smallest_dot)
    } else {
      press_for(paper, limit, smallest_dot)
    }
  })
}

fn papers_for(load: Load) -> List<(Paper, Int)> {
  // Newsprint can't reach the crowded colors, so each crowd collapses into a few printed ones.
  if load is :newsprint { return [(:newsprint, 240)] }
  [(:lightweight, 240), (:lightweight, 280), (:coated, 300)]
}

fn fabrics_of(seed: Int, count: Size) -> List<Fabric> {
  var rng = random.new(seed)
  List.filled_by(count, _ => {
    color = season_color(edit rng)
    if rng.below(50) != 0 { return Fabric { color } }
    Fabric { color, locked: recipe(rng.below(61), rng.below(61), rng.below(61), rng.below(61)) }
  })
}

// Depends on every answer, so that two builds can be compared.
fn digest(matches: [Match], pairs: [Pair]) -> u64 {
  var hash: u64 = 0
  for found in matches {
    inks = found.recipe
    amounts = ((inks.cyan * 101 + inks.magenta) * 101 + inks.yellow) * 101 + inks.black
    hash = hash *% 31 +% u64(2 * amounts + Int(found.is_flagged))
    for x in [found.printed.l, found.printed.a, found.printed.b, found.error] {
      hash = hash *% 31 +% x.bits()
    }
  }

  for pair in pairs {
    for x in [u64(pair.first), u64(pair.second), pair.difference.bits()] { hash = hash *% 31 +% x }
  }

  hash
}

fn main() {
  args = Env.args()
  rounds = args.get(0)?.to_int() else 500
  load = Load.from_name(args.get(1) else "season") else panic("there's no such load")
  jobs = [fabrics_of(1, load.library), fabrics_of(2, load.issue)]
  kind = args.get(2) else "none"
  dots = Dots.from_name(kind)
  if dots is none and kind != "none" { panic("there are no such dots") }
  smallest_dot = (args.get(3) else "1").to_int() else panic("the smallest dot isn't a number")
  presses = presses_for(load, dots, smallest_dot)

  var matching = [0s; 2], pairing = [0s; 2], reported = 0
  for round in 0..rounds {
    for press in presses {
      for job, fabrics in jobs {
        start = Clock.monotonic()
        matches = inkmatch.match_fabrics(press, fabrics, allowed: 2.0)
        matched = Clock.monotonic()
        pairs = inkmatch.alike_pairs(matches, within: load.within)
        pairing[job] += Clock.monotonic() - matched
        matching[job] += matched - start
        reported += matches.size + pairs.size
        if round == 0 {
          flagged = matches.count(found => found.is_flagged)
          hash = digest(matches, pairs).hex(16)
          Console.print("{fabrics.size} fabrics: {flagged} flagged, {pairs.size} pairs, {hash}")
        }
      }
    }
  }

  Console.print("{reported} matches and pairs")
  calls = max(rounds, 1) * presses.size
  for job, fabrics in jobs {
    Log.line("{fabrics.size}: match {matching[job] / calls}, pairs {pairing[job] / calls}")
  }
}
