// Finds the colors that are close to each other, without comparing every two.

import ./color { Lab, Tolerance, chroma_scale, mutual_difference }

// Two positions in a list, and how far apart their colors are.
pub data Pair { first: Int, second: Int, difference: F64 } where 0 <= first < second

pub spec fn is_alike(pair: Pair, shades: [Lab], within: F64) -> Bool {
  pair.second < shades.size
    and pair.difference <= within
    and identical(pair.difference, mutual_difference(shades[pair.first], shades[pair.second]))
}

pub fn pairs(shades: [Lab], within: Tolerance) -> List<Pair> {
  claim every pair in result { is_alike(pair, shades, within) }

  // Colors join the grid from dull to vivid, and each looks among those that are already there. So
  // a pair is met once, by the color whose chroma limits how far apart in a and b the two can be.
  var order = List.filled_by(shades.size, at => (at, shades[at].chroma()))
  order.sort_by(((_, chroma)) => chroma)

  var grid = Grid.new(within), near = List<Int>(), found = List<Pair>()
  for (at, _) in order {
    grid.find_near(shades[at], edit near)
    for other in near {
      (first, second) = (min(at, other), max(at, other))
      difference = mutual_difference(shades[first], shades[second])
      if difference <= within { found.push(Pair { first, second, difference }) }
    }

    grid.add(at, shades[at])
  }

  found.sort_by(pair => (pair.first, pair.second))
  found
}

// Colors, filed by the box of Lab that each is in. `reach` is how far to look in lightness.
type Grid { reach: F64, height: F64, width: F64, cells: Map<(Int, Int, Int), List<Member>> }

type Member { at: Int, shade: Lab }

fn Grid.new(within: Tolerance) -> Grid {
  // The cells' size only affects speed. They're wider than they're tall, as a tolerance is.
  height = 2.0 * within.clamp(0.05, 1000.0)

  // The margin keeps rounding from losing a pair that's right at the limit.
  Grid { reach: within * 1.001 + 1e-6, height, width: 2.0 * height, cells: Map() }
}

fn Grid.add(edit self, at: Int, shade: Lab) {
  cell = (index_of(shade.l, @height), index_of(shade.a, @width), index_of(shade.b, @width))
  @cells.get_or_insert(cell, []).push(Member { at, shade })
}

// Fills `near` with positions that include all the members within the tolerance of this color,
// provided that none is more vivid than it.
fn Grid.find_near(self, shade: Lab, edit near: List<Int>) {
  Lab { l, a, b } = shade
  radius = @reach * chroma_scale(shade.chroma())
  near.clear()
  for layer in index_of(l - @reach, @height)..=index_of(l + @reach, @height) {
    for column in index_of(a - radius, @width)..=index_of(a + radius, @width) {
      for row in index_of(b - radius, @width)..=index_of(b + radius, @width) {
        members = @cells.get((layer, column, row)) else continue
        for member in members {
          (off_l, off_a, off_b) = (member.shade.l - l, member.shade.a - a, member.shade.b - b)
          is_near = (off_l.abs() <= @reach) & (off_a * off_a + off_b * off_b <= radius * radius)
          if is_near { near.push(member.at) }
        }
      }
    }
  }
}

// The outermost cells also hold all that's beyond them, so that a huge reach visits few cells.
fn index_of(coordinate: F64, cell_size: F64) -> Int {
  (coordinate.clamp(-500.0, 500.0) / cell_size).floor().to_int_clamped()
}
