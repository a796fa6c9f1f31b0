// What a scene holds, and which of its colors are alike.

part of scene

// The second color comes later in the list, and is within the tolerance of the first.
pub spec fn Scene.is_partner(self, first: Int, second: Int) -> Bool {
  opaque

  claim if result { 0 <= first < second < @shades.size }

  0 <= first < second < @shades.size and @shades[first].difference(@shades[second]) <= @reach.within
}

// A color's partners before `end`, in order.
pub spec fn Scene.partners_before(self, first: Int, end: Int) -> [Int] {
  claim result.size <= max(end - 1, 0)
  claim every second in result { @is_partner(first, second) }

  if end <= 0 { return [] }
  earlier = @partners_before(first, end - 1)
  if @is_partner(first, end - 1) { earlier + [end - 1] } else { earlier }
}

pub spec fn Scene.partners(self, first: Int) -> [Int] {
  opaque

  claim result.size < @shades.size
  claim every second in result { @is_partner(first, second) }

  @partners_before(first, @shades.size)
}

pub spec fn Block.holds(self, lane: Lane, x: Shade) -> Bool {
  identical(@l[lane], F32(x.l)) and identical(@a[lane], F32(x.a)) and identical(@b[lane], F32(x.b))
}

pub spec fn has_color(blocks: [Block], shades: [Shade], at: Int) -> Bool {
  require 0 <= at < blocks.size * width

  (block, lane) = (blocks[at / width], at % width)
  if at < shades.size { block.holds(lane, shades[at]) } else { block.l[lane].is_nan() }
}

spec fn are_prepared(shades: [Shade], blocks: [Block], reach: Reach) -> Bool {
  opaque

  reach.is_sound()
    and (every shade in shades { reach.covers(shade) })
    and every at in 0..blocks.size * width { has_color(blocks, shades, at) }
}

pub proof fn is_prepared(scene: Scene, at: Int) {
  require 0 <= at < scene.blocks.size * width
  claim scene.reach.is_sound(), has_color(scene.blocks, scene.shades, at)
  claim if at < scene.shades.size { scene.reach.covers(scene.shades[at]) }
}

spec fn is_within(l: F32, chroma: F32, size: F32) -> Bool {
  size > F32(largest_size) or (l.abs() <= size and chroma <= size)
}

spec fn is_under(x: Shade, size: F32) -> Bool { is_within(F32(x.l), F32(x.chroma), size) }

proof fn reach_covers(shades: [Shade], within: Tolerance, largest: F32) {
  require largest <= F32(largest_size),
    every shade in shades { is_under(shade, largest) and shade.has_own_chroma() }

  spec reach = reach_for(within, largest)
  claim reach.is_sound(), every shade in shades { reach.covers(shade) }

  prove every shade in shades { reach.covers(shade) } by { shade_fits(shade, largest, reach.size) }
}

proof fn shade_fits(x: Shade, largest: F32, size: F64) {
  require largest <= F32(largest_size),
    is_under(x, largest),
    x.has_own_chroma(),
    100.0 <= size <= 1001.0
  require identical(size, if largest > 100.0 { F64(largest) + 0.5 } else { 100.5 })
  claim reaches.fits(x, size)

  color.shade_is_sound(Lab { l: x.l, a: x.a, b: x.b }, size)
}
