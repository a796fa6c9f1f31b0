// The colors to pair, both exactly and in F32, with the reach of their tolerance.

part proofs/scene

import parallel

import ./color { Lab, Shade, Tolerance, shade_of }
import ./reach as reaches { Reach, largest_size }
import ./rows { Lane, Row, width, zeros }

// A color's position has to fit in 31 bits.
pub const most_colors = 1 << 31

// How many colors a core takes on at a time.
const colors_at_once = 1024

// The lightness of a lane that holds no color, for which every comparison is false.
const nowhere = F32.nan()

// Sixteen colors that are next to each other in the list.
pub data Block { l: Row, a: Row, b: Row }

pub type Scene {
  pub readonly shades: List<Shade>,
  pub readonly blocks: List<Block>,
  pub readonly reach: Reach,
}
  claim 0 < @shades.size <= most_colors, @blocks.size == @shades.size.ceil_div(width)
  claim are_prepared(@shades, @blocks, @reach)

// Returns none if there are no colors or too many, or if one is beyond what the margins allow for.
pub fn Scene.of<T: Plain>(items: [T], color_of: pure fn(T) -> Lab, within: Tolerance) -> Scene? {
  claim if result is some(scene) {
    identical(scene.reach.within, within)
      and scene.shades.size == items.size
      and every i, item in items { identical(scene.shades[i], shade_of(color_of(item))) }
  }

  if items.is_empty() or items.size > most_colors { return none }
  var shades = List.filled(items.size, Shade { l: 0.0, a: 0.0, b: 0.0, chroma: 0.0 })
  var blocks = List.filled(items.size.ceil_div(width), Block { l: zeros, a: zeros, b: zeros })
  var sizes = List.filled(items.size.ceil_div(colors_at_once), F32(0))
  parallel.each_index(sizes.size, k => {
    spec done = min(k * colors_at_once, items.size)

    invariant every i in 0..done { identical(shades[i], shade_of(color_of(items[i]))) }
    invariant every i in 0..done { is_under(shades[i], sizes[i / colors_at_once]) }
    invariant every i in 0..min(k * colors_at_once, blocks.size * width) {
      has_color(blocks, shades, i)
    }

    spec (old_shades, old_blocks) = (shades, blocks)
    edit own_shades = shades.chunk_up_to(k, colors_at_once)
    edit own_blocks = blocks.chunk_up_to(k, colors_at_once / width)
    for i, item in items.chunk_up_to(k, colors_at_once) { own_shades[i] = shade_of(color_of(item)) }
    sizes[k] = fill_blocks(own_shades, edit own_blocks)
  })

  if not sizes.all(size => size <= F32(largest_size)) { return none }
  largest = sizes.max() else panic("there's a color")
  reach = reach_for(within, largest)
  prove every shade in shades { is_under(shade, largest) and shade.has_own_chroma() }
  proof reach_covers(shades, within, largest)
  Scene { shades, blocks, reach }
}

// The half makes up for the sizes having been rounded.
fn reach_for(within: Tolerance, largest: F32) -> Reach {
  Reach.new(within, if largest > 100.0 { F64(largest) + 0.5 } else { 100.5 })
}

// Returns the colors' largest lightness or chroma, or infinity if one isn't a number.
simd fn fill_blocks(shades: [Shade], edit blocks: [Block]) -> F32 {
  require blocks.size == shades.size.ceil_div(width)
  claim every i in 0..blocks.size * width { has_color(blocks, shades, i) }
  claim every shade in shades { is_under(shade, result) }

  var largest = zeros
  for number, edit block in blocks {
    invariant every size in largest { size >= 0.0 }
    invariant every i in 0..min(number * width, shades.size) {
      is_under(shades[i], largest[i % width])
    }

    own = shades.chunk_up_to(number, width)
    (rough, chroma) = block_of(own)
    block = rough
    largest = widened(largest, block.l, chroma, own.size)
  }

  largest.max() else panic("a row has lanes")
}

// Up to sixteen colors, and their chromas.
inline fn block_of(shades: [Shade]) -> (Block, Row) {
  require shades.size <= width
  claim every lane, shade in shades {
    result.0.holds(lane, shade) and identical(result.1[lane], F32(shade.chroma))
  }

  claim every lane in shades.size..width { result.0.l[lane].is_nan() }

  var l = [nowhere; width], a = zeros, b = zeros, chroma = zeros
  if shades.size == width {
    for lane in 0..width {
      x = shades[lane]
      (l[lane], a[lane], b[lane], chroma[lane]) = (F32(x.l), F32(x.a), F32(x.b), F32(x.chroma))
    }
  } else {
    for lane, x in shades {
      (l[lane], a[lane], b[lane], chroma[lane]) = (F32(x.l), F32(x.a), F32(x.b), F32(x.chroma))
    }
  }

  (Block { l, a, b }, chroma)
}

// Raises the first few sizes to cover one more color each.
inline fn widened(sizes: Row, l: Row, chroma: Row, count: Int) -> Row {
  require 0 <= count <= width
  proved require every size in sizes { size >= 0.0 }
  claim every lane in 0..width { result[lane] >= sizes[lane] }
  claim every lane in 0..count { is_within(l[lane], chroma[lane], result[lane]) }

  var wider = zeros
  for lane in 0..width {
    size = if l[lane].abs() > chroma[lane] { l[lane].abs() } else { chroma[lane] }
    worst = if l[lane].is_nan() | chroma[lane].is_nan() { F32.infinity() } else { size }
    wider[lane] = if (i32(lane) < i32(count)) & (worst > sizes[lane]) { worst } else { sizes[lane] }
  }

  wider
}
