// A resident's hits list exactly its partners, in order.

part of partners

// The runs' partners, one run after another.
pub spec fn listed(scene: Scene, runs: [Run]) -> [Int] {
  runs.flat_map(run => scene.partners(run.first))
}

pub spec fn are_runs(runs: [Run], scene: Scene) -> Bool {
  every run in runs {
    run.first < scene.shades.size and run.count == scene.partners(run.first).size
  }
}

pub spec fn starts_with(words: [u32], list: [Int]) -> Bool {
  list.size <= words.size and every i in 0..list.size { words[i] == list[i] }
}

pub proof fn listed_around(scene: Scene, runs: [Run], from: Int, to: Int) {
  require 0 <= from <= to <= runs.size
  claim listed(scene, runs[from..]) == listed(scene, runs[from..to]) + listed(scene, runs[to..])
  claim listed(scene, runs) == listed(scene, runs[..to]) + listed(scene, runs[to..])
  claim if to < runs.size {
    listed(scene, runs[from..to + 1])
      == listed(scene, runs[from..to]) + scene.partners(runs[to].first)
  }
}

pub spec fn Page.is_sound(self, scene: Scene) -> Bool {
  opaque

  claim if result { @words.size >= width and @all_runs.size == @runs }

  @all_runs.size == @runs
    and are_runs(@all_runs, scene)
    and @total == listed(scene, @all_runs).size
    and @total <= scenes.most_colors
    and @total + max(2 * @runs, width) <= @words.size
    and starts_with(@words, listed(scene, @all_runs))
    and every k, run in @all_runs { @run(k) == run }
}

pub spec fn has_run(runs: [Run], color: Int) -> Bool {
  any run in runs { run.first == color }
}

// The color has a run on one of the pages, unless it has no partners.
pub spec fn is_listed(pages: [Page], scene: Scene, color: Int) -> Bool {
  scene.partners(color).size == 0 or any page in pages { has_run(page.all_runs, color) }
}

spec fn Finder.is_sound(self, scene: Scene) -> Bool {
  (every page in @pages { page.is_sound(scene) })
    and are_runs(@runs, scene)
    and @total == listed(scene, @runs).size
    and starts_with(@seconds, listed(scene, @runs))
}

spec fn Finder.has(self, scene: Scene, color: Int) -> Bool { is_found(@pages, @runs, scene, color) }

spec fn is_found(pages: [Page], runs: [Run], scene: Scene, color: Int) -> Bool {
  opaque

  is_listed(pages, scene, color) or has_run(runs, color)
}

// The partners among the first few lanes that are near.
spec fn chosen(scene: Scene, first: Int, at: [u32; width], near: u16, lanes: Int) -> [Int] {
  require 0 <= lanes <= width
  claim result.size <= count_ones(near, lanes)
  claim if near == 0 { result.size == 0 }

  if lanes == 0 { return [] }
  (lane, earlier) = (lanes - 1, chosen(scene, first, at, near, lanes - 1))
  if has_bit(near, lane) and scene.is_partner(first, at[lane]) {
    earlier + [Int(at[lane])]
  } else {
    earlier
  }
}

spec fn is_exact(mask: u16, scene: Scene, first: Int, at: [u32; width], near: u16) -> Bool {
  every lane in 0..width {
    has_bit(mask, lane) == (has_bit(near, lane) and scene.is_partner(first, at[lane]))
  }
}

// The lane that packing both halves of a row moves to this place.
spec fn wide_pick(mask: u16, place: Int) -> Lane {
  (low, high) = (Int(mask) & 255, Int(mask >> 8))
  count = count_ones(u64(low), 8)
  if place < count { rows.pick(low, place) } else { 8 + rows.pick(high, place - count) }
}

proof fn chosen_are_packed(
  scene: Scene,
  first: Int,
  at: [u32; width],
  near: u16,
  mask: u16,
  lanes: Int,
) {
  require 0 <= lanes <= width, is_exact(mask, scene, first, at, near)
  decreases lanes

  spec low = Int(mask) & 255
  spec high = Int(mask >> 8)
  spec list = chosen(scene, first, at, near, lanes)
  claim list.size == count_ones(u64(low), min(lanes, 8)) + count_ones(u64(high), max(lanes - 8, 0))
  claim every i, second in list { second == at[wide_pick(mask, i)] }

  if lanes == 0 { return }
  lane = lanes - 1
  chosen_are_packed(scene, first, at, near, mask, lane)
  next_place(mask, lane)
}

proof fn next_place(mask: u16, lane: Lane) {
  spec low = Int(mask) & 255
  spec high = Int(mask >> 8)
  spec place = count_ones(u64(low), min(lane, 8)) + count_ones(u64(high), max(lane - 8, 0))
  claim count_ones(u64(low), min(lane + 1, 8)) + count_ones(u64(high), max(lane - 7, 0))
    == place + Int(has_bit(mask, lane))
  claim if has_bit(mask, lane) { wide_pick(mask, place) == lane }

  if lane < 8 { rows.picks_in_order(low, lane) }
}

// The near lanes hold later colors, and the sure ones among them are partners.
spec fn Hit.is_safe(self, scene: Scene, first: Int, at: [u32; width]) -> Bool {
  0 <= first < scene.shades.size and every lane in 0..width {
    if has_bit(@near, lane) {
      first < at[lane] < scene.shades.size
        and (scene.is_partner(first, at[lane]) or not has_bit(@sure, lane))
    }
  }
}

// A part, and the scene that it's from.
spec data Part { scene: Scene, members: List<u32> }

// A hit of the member at `own` is safe, and misses none of its partners in that group.
spec fn Hit.is_right(self, part: Part, groups: [Group], own: Int, number: Int) -> Bool {
  require 0 <= own < part.members.size, 0 <= number < groups.size

  (scene, first, at) = (part.scene, position(part.members[own]), groups[number].at)
  @others == number
    and @is_safe(scene, first, at)
    and partners_among(scene, first, part.members, (number + 1) * width)
      == partners_among(scene, first, part.members, number * width)
        + chosen(scene, first, at, @near, width)
}

spec fn Hit.is_by(self, reach: Reach, x: Rough, others: Group, later: u16) -> Bool {
  every lane in 0..width {
    verdict = reach.compare(x, others.color(lane))
    has_bit(@near, lane)
        == (has_bit(later, lane) and has_bit(others.used, lane) and verdict.slack > 0.0)
      and has_bit(@sure, lane) == (verdict.slack > verdict.doubt)
  }
}

spec fn is_later(later: u16, own: Int, number: Int) -> Bool {
  every lane in 0..width { has_bit(later, lane) == (number * width + lane > own) }
}

proof fn lane_holds(part: Part, groups: [Group], number: Int, lane: Lane) {
  require are_groups(groups, part.scene, part.members), 0 <= number < groups.size

  spec group = groups[number]
  spec at = number * width + lane
  claim has_bit(group.used, lane) == (at < part.members.size)
  claim has_bit(group.residents, lane) == (at < part.members.size and part.members[at] < guest)
  claim if at < part.members.size {
    group.at[lane] == position(part.members[at])
      and group.at[lane] < part.scene.shades.size
      and identical(group.color(lane), Rough.of(part.scene.shades[group.at[lane]]))
  }
}

proof fn lane_is_right(
  hit: Hit,
  part: Part,
  groups: [Group],
  own: Int,
  number: Int,
  later: u16,
  lane: Lane,
) {
  require are_groups(groups, part.scene, part.members),
    0 <= own < part.members.size,
    0 <= number < groups.size

  spec scene = part.scene
  spec first = position(part.members[own])
  spec second = groups[number].at[lane]

  require first < scene.shades.size,
    is_later(later, own, number),
    hit.is_by(scene.reach, Rough.of(scene.shades[first]), groups[number], later)

  claim if has_bit(hit.near, lane) {
    first < second < scene.shades.size
      and (scene.is_partner(first, second) or not has_bit(hit.sure, lane))
  }

  claim parts.is_partner_at(scene, first, part.members, number * width + lane)
    == (has_bit(hit.near, lane) and scene.is_partner(first, second))

  at = number * width + lane
  lane_holds(part, groups, number, lane)
  if at < part.members.size {
    prove (at > own) == (second > first)
    reaches.verdict_is_safe(scene.reach, scene.shades[first], scene.shades[second])
  }
}

proof fn hit_is_right(hit: Hit, part: Part, groups: [Group], own: Int, number: Int, later: u16) {
  require are_groups(groups, part.scene, part.members),
    0 <= own < part.members.size,
    0 <= number < groups.size

  spec scene = part.scene
  spec first = position(part.members[own])

  require first < scene.shades.size,
    is_later(later, own, number),
    hit.is_by(scene.reach, Rough.of(scene.shades[first]), groups[number], later)
  require hit.others == number

  claim hit.is_right(part, groups, own, number)

  at = groups[number].at
  prove every lane in 0..width {
    if has_bit(hit.near, lane) {
      first < at[lane] < scene.shades.size
        and (scene.is_partner(first, at[lane]) or not has_bit(hit.sure, lane))
    }
  } by {
    lane_is_right(hit, part, groups, own, number, later, lane)
  }

  prove every lane in 0..width {
    parts.is_partner_at(scene, first, part.members, number * width + lane)
      == (has_bit(hit.near, lane) and scene.is_partner(first, at[lane]))
  } by {
    lane_is_right(hit, part, groups, own, number, later, lane)
  }

  among_a_group(part, first, at, hit.near, number * width, width)
}

proof fn among_a_group(part: Part, first: Int, at: [u32; width], near: u16, from: Int, lanes: Int) {
  require 0 <= lanes <= width, from >= 0
  require every lane in 0..width {
    if from + lane < part.members.size { at[lane] == position(part.members[from + lane]) }
  }

  require every lane in 0..width {
    parts.is_partner_at(part.scene, first, part.members, from + lane)
      == (has_bit(near, lane) and part.scene.is_partner(first, at[lane]))
  }

  decreases lanes
  claim partners_among(part.scene, first, part.members, from + lanes)
    == partners_among(part.scene, first, part.members, from)
      + chosen(part.scene, first, at, near, lanes)

  if lanes > 0 { among_a_group(part, first, at, near, from, lanes - 1) }
}

// A resident's partners all come after it, and before the part's end.
proof fn partners_lie_between(part: Part, own: Int, count: Int) {
  require parts.is_part(part.scene, part.members),
    0 <= own < part.members.size,
    part.members[own] < guest,
    count >= 0
  decreases count

  spec found = partners_among(part.scene, part.members[own], part.members, count)
  claim if count <= own { found.size == 0 }
  claim if count >= part.members.size { found == part.scene.partners(part.members[own]) }

  if count > 0 { partners_lie_between(part, own, count - 1) }
}

// Whose hit it is, and where its partners end in the list of them all.
spec data Note { first: Int, end: Int }

// What the hits so far stand for.
spec data Trail { seconds: List<Int> = [], notes: List<Note> = [] }

spec fn Trail.end_of(self, hits: Int) -> Int {
  if 0 < hits <= @notes.size { @notes[hits - 1].end } else { 0 }
}

spec fn Trail.has(self, from: Int, to: Int, list: [Int]) -> Bool {
  0 <= @end_of(from) <= @end_of(to) <= @seconds.size
    and @seconds[@end_of(from)..@end_of(to)] == list
}

spec fn Trail.has_hit(self, scene: Scene, groups: [Group], number: Int, hit: Hit) -> Bool {
  opaque

  note = @notes.get(number) else return false
  others = groups.get(hit.others) else return false
  hit.is_safe(scene, note.first, others.at)
    and @has(number, number + 1, chosen(scene, note.first, others.at, hit.near, width))
}

spec fn Trail.has_hits(self, scene: Scene, groups: [Group], hits: [Hit]) -> Bool {
  @notes.size <= hits.size
    and @end_of(@notes.size) == @seconds.size
    and every number in 0..@notes.size { @has_hit(scene, groups, number, hits[number]) }
}

spec fn hits_before(marks: [Mark], number: Int) -> Int {
  if 0 < number <= marks.size { marks[number - 1].end } else { 0 }
}

spec fn Trail.has_mark(self, scene: Scene, from: Int, mark: Mark) -> Bool {
  opaque

  claim if result {
    0 <= from < mark.end <= @notes.size and mark.first < scene.shades.size
  }

  0 <= from < mark.end <= @notes.size
    and mark.first < scene.shades.size
    and @has(from, mark.end, scene.partners(mark.first))
    and every number in from..mark.end { @notes[number].first == mark.first }
}

spec fn Trail.has_marks(self, scene: Scene, marks: [Mark]) -> Bool {
  every number, mark in marks { @has_mark(scene, hits_before(marks, number), mark) }
}

spec fn Trail.with_hit(self, scene: Scene, first: Int, at: [u32; width], near: u16) -> Trail {
  if near == 0 { return self }
  seconds = @seconds + chosen(scene, first, at, near, width)
  Trail { seconds, notes: @notes + [Note { first, end: seconds.size }] }
}

// The trail goes on from `earlier` with hits of one resident, which have found `list` so far.
spec fn Trail.goes_on(self, earlier: Trail, first: Int, list: [Int]) -> Bool {
  @seconds == earlier.seconds + list
    and earlier.notes.size <= @notes.size
    and every number, note in @notes {
      if number < earlier.notes.size { note == earlier.notes[number] } else { note.first == first }
    }
}

proof fn one_more_hit(
  trail: Trail,
  scene: Scene,
  groups: [Group],
  hits: [Hit],
  first: Int,
  hit: Hit,
) {
  require trail.has_hits(scene, groups, hits), trail.notes.size < hits.size
  require hit.others < groups.size, hit.is_safe(scene, first, groups[hit.others].at)

  spec next = trail.with_hit(scene, first, groups[hit.others].at, hit.near)
  claim next.has_hits(scene, groups, hits.with_item_at(trail.notes.size, hit))
  claim next.seconds.size <= trail.seconds.size + hit.near.count_ones(),
    hit.near.count_ones() <= width
}

proof fn one_more_mark(earlier: Trail, trail: Trail, scene: Scene, marks: [Mark], mark: Mark) {
  require earlier.has_marks(scene, marks), hits_before(marks, marks.size) == earlier.notes.size
  require earlier.end_of(earlier.notes.size) == earlier.seconds.size,
    trail.end_of(trail.notes.size) == trail.seconds.size
  require trail.goes_on(earlier, mark.first, scene.partners(mark.first)),
    mark.end == trail.notes.size,
    mark.first < scene.shades.size
  claim if trail.notes.size > earlier.notes.size {
    trail.has_marks(scene, marks + [mark])
  } else {
    trail.has_marks(scene, marks) and scene.partners(mark.first).size == 0
  }
}

// Each resident among these members has a mark, unless it has no partners.
spec fn Part.are_marked(self, marks: [Mark], from: Int, to: Int) -> Bool {
  every at, member in @members {
    if from <= at < to and member < guest {
      @scene.partners(member).size == 0 or any mark in marks { mark.first == member }
    }
  }
}

spec fn Trail.is_whole(self, scene: Scene, groups: [Group], hits: [Hit], marks: [Mark]) -> Bool {
  @has_hits(scene, groups, hits)
    and @has_marks(scene, marks)
    and hits_before(marks, marks.size) == @notes.size
}

// The residents from the group `from` up to the member `end` have been compared.
spec fn Tally.has_done(
  self,
  part: Part,
  groups: [Group],
  hits: [Hit],
  marks: [Mark],
  from: Int,
  end: Int,
) -> Bool {
  @marks <= min(end - from * width, marks.size)
    and @hits <= (end - from * width) * (groups.size - from)
    and @hits == @trail.notes.size <= scenes.most_colors
    and @trail.seconds.size <= @most <= width * @hits
    and @trail.is_whole(part.scene, groups, hits, marks[..@marks])
    and part.are_marked(marks[..@marks], from * width, end)
}

proof fn skips_guests(
  tally: Tally,
  part: Part,
  groups: [Group],
  hits: [Hit],
  marks: [Mark],
  from: Int,
  home: Int,
  next: Int,
  to: Int,
) {
  require are_groups(groups, part.scene, part.members),
    0 <= from <= home < groups.size,
    0 <= next <= to <= width
  require tally.has_done(part, groups, hits, marks, from, home * width + next)
  require every lane in next..to { not has_bit(groups[home].residents, lane) }
  claim tally.has_done(part, groups, hits, marks, from, home * width + to)

  prove every at, member in part.members {
    if home * width + next <= at < home * width + to { member >= guest }
  } by {
    lane_holds(part, groups, home, at - home * width)
  }
}

proof fn has_room(done: Int, residents: Int, groups: Int) {
  require done < residents, groups >= 0
  claim (done + 1) * groups <= residents * groups
}
