// Finds each color's partners: the later colors in the list that are within a tolerance of it.
//
// A resident of a part is compared with the colors after it, 16 at a time, so its partners come out
// in order. That's done in F32, and the few comparisons that rounding could decide are made again
// exactly.

part proofs/partners

import masks

import ./parts { Cutter, Group, are_groups, guest, partners_among, position }
import ./reach as reaches { Reach, Rough }
import ./rows { Lane, packed, row_at, width, zeros }
import ./scene as scenes { Scene }

// The color at `first` has `count` partners.
pub data Run { first: u32, count: u32 }

// `words` has each run's partners in turn, which are `total` in all. Then come two words for each
// run, and at least a row can be read from any partner on.
pub type Page {
  pub readonly words: List<u32>,
  pub readonly total: Size,
  pub readonly runs: Size,
  pub readonly all_runs: ProofOnly<List<Run>>,
}

pub fn Page.run(self, number: Int) -> Run {
  require 0 <= number, @total + 2 * number + 1 < @words.size

  Run { first: @words[@total + 2 * number], count: @words[@total + 2 * number + 1] }
}

// A page is one block of 8 KB, unless a single run needs more. The runtime is slow to reuse a
// larger block that one core has made and another has freed, and many smaller ones take long to
// free.
const page_words = 2048

// A large part is searched a few groups at a time, which keeps the scratch lists short.
const group_pairs_at_once = 96

// The partners of the colors whose lightness is at least `low` and under `high`.
pub fn of_slab(scene: Scene, low: F32, high: F32) -> List<Page> {
  proved require parts.can_cut_at(low), parts.can_cut_at(high)
  claim never panics
  claim terminates
  claim every page in result { page.is_sound(scene) }
  claim every at, shade in scene.shades {
    if parts.is_in_slab(F32(shade.l), low, high) { is_listed(result, scene, at) }
  }

  var finder = Finder {}, cutter = Cutter.new(scene, low, high)
  while cutter.advance(scene) {
    invariant every at, shade in scene.shades {
      if parts.is_in_slab(F32(shade.l), low, high) { cutter.owes(u32(at)) or finder.has(scene, at) }
    }

    decreases cutter.work()

    finder.search_part(cutter.groups, scene, cutter.members)
  }

  finder.fill_pages(is_last: true, scene: proof_only(scene))
  take finder.pages
}

// The lanes of the group `others` that may be a resident's partners, and those that certainly are.
// Once they're listed, `others` is reused for where they end in the list, modulo 2^32.
type Hit { others: u32, near: u16, sure: u16 }

// A resident that has hits, and where they end.
type Mark { first: u32, end: u32 }

// `runs` and the first `total` of `seconds` aren't on a page yet. `hits` and `marks` are scratch.
type Finder {
  pages: List<Page> = [],
  runs: List<Run> = [],
  seconds: List<u32> = [],
  total: Size = 0,
  hits: List<Hit> = [],
  marks: List<Mark> = [],
}

fn Finder.search_part(edit self, groups: [Group], scene: Scene, members: ProofOnly<List<u32>>) {
  proved require @is_sound(scene), are_groups(groups, scene, members)
  claim @is_sound(scene),
    every color: Int {
      if (old self).has(scene, color) { @has(scene, color) }
    }

  claim every member in members {
    if member < guest { @has(scene, member) }
  }

  var from: Size = 0
  while from < groups.size {
    invariant every at, member in members {
      if at < from * width and member < guest { @has(scene, member) }
    }

    rest = groups.size - from
    homes = (group_pairs_at_once / rest).clamp(1, rest)
    @search(groups, from, homes, scene, members)
    from += homes
  }
}

// Finds the partners of the residents of `homes` groups, starting at `from`.
fn Finder.search(
  edit self,
  groups: [Group],
  from: Size,
  homes: Size,
  scene: Scene,
  members: ProofOnly<List<u32>>,
) {
  proved require @is_sound(scene), are_groups(groups, scene, members)
  proved require from + homes <= groups.size,
    homes * (groups.size - from) * width <= scenes.most_colors
  claim @is_sound(scene),
    every color: Int {
      if (old self).has(scene, color) { @has(scene, color) }
    }

  claim every at, member in members {
    if from * width <= at < (from + homes) * width and member < guest { @has(scene, member) }
  }

  @hits.grow_to(homes * (groups.size - from) * width, Hit { others: 0, near: 0, sure: 0 })
  @marks.grow_to(homes * width, Mark { first: 0, end: 0 })
  (marked, most, trail) = compare(
    groups,
    from,
    homes,
    scene.reach,
    edit @hits,
    edit @marks,
    proof_only(Part { scene, members }),
  )
  if marked == 0 { return }

  marks = @marks[..marked]
  edit hits = @hits[..marks[marked - 1].end]
  @seconds.grow_to(@total + most + width, 0)
  list_partners(groups, marks, edit hits, scene, edit @seconds[@total..], trail)
  @total += add_runs(edit @runs, marks, hits, proof_only(scene), trail)

  prove every at, member in members {
    if from * width <= at < (from + homes) * width and member < guest { @has(scene, member) }
  }

  if @total >= page_words { @fill_pages(is_last: false, scene: proof_only(scene)) }
}

// Adds a run for each mark whose hits listed any partners, and returns how many those are in all.
inline fn add_runs(
  edit runs: List<Run>,
  marks: [Mark],
  hits: [Hit],
  scene: ProofOnly<Scene>,
  trail: ProofOnly<Trail>,
) -> Size {
  proved require are_runs(runs, scene), trail.has_marks(scene, marks), trail.seconds.size <= 1 << 48
  proved require hits.size == trail.notes.size == hits_before(marks, marks.size),
    trail.end_of(hits.size) == trail.seconds.size
  proved require every number, hit in hits { hit.others == trail.end_of(number + 1) % (1 << 32) }
  claim result == trail.seconds.size,
    are_runs(runs, scene),
    listed(scene, runs) == listed(scene, old runs) + trail.seconds
  claim every color: Int {
    if has_run(old runs, color) { has_run(runs, color) }
  }

  claim every mark in marks {
    scene.partners(mark.first).size == 0 or has_run(runs, mark.first)
  }

  var total: Size = 0
  for _done, mark in marks {
    invariant total == trail.end_of(hits_before(marks, _done)) <= trail.seconds.size
    invariant are_runs(runs, scene),
      listed(scene, runs) == listed(scene, old runs) + trail.seconds[..total]

    prove trail.has(hits_before(marks, _done), mark.end, scene.partners(mark.first))
    count = hits[mark.end - 1].others -% u32.wrap(total)
    prove count == scene.partners(mark.first).size
    if count > 0 { runs.push(Run { first: mark.first, count }) }
    total += count
  }

  total
}

// Moves runs to pages. Those that wouldn't fill one stay behind, unless there are no more to come.
fn Finder.fill_pages(edit self, is_last: Bool, scene: ProofOnly<Scene>) {
  proved require @is_sound(scene)
  claim @is_sound(scene),
    every color: Int {
      if (old self).has(scene, color) { @has(scene, color) }
    }

  claim if is_last { @runs.is_empty() }

  var from: Size = 0, start: Size = 0
  while from < @runs.size {
    invariant from <= @runs.size, start + listed(scene, @runs[from..]).size == @total
    invariant every color: Int {
      if (old self).has(scene, color) { is_found(@pages, @runs[from..], scene, color) }
    }

    rest = @runs[from..]
    (count, total) = runs_that_fit(rest, scene)
    if count == rest.size and not is_last { break }
    page = Page.new(rest[..count], @seconds[start..start + total], scene)
    @pages.push(page)
    (from, start) = (from + count, start + total)
  }

  @runs.remove_range(0, from)
  @seconds.copy_items(start, 0, @total - start)
  @total -= start
}

// How many runs the next page takes, which is at least one, and how many partners they have.
inline fn runs_that_fit(runs: [Run], scene: ProofOnly<Scene>) -> (Size, Size) {
  require runs.size > 0
  proved require are_runs(runs, scene)
  claim 0 < result.0 <= runs.size,
    result.1 == listed(scene, runs[..result.0]).size <= scenes.most_colors

  var count: Size = 1, total: Size = runs[0].count
  while count < runs.size and total + runs[count].count + 2 * count + width <= page_words {
    total += runs[count].count
    count += 1
  }

  (count, total)
}

fn Page.new(runs: [Run], seconds: [u32], scene: ProofOnly<Scene>) -> Page {
  proved require are_runs(runs, scene), starts_with(seconds, listed(scene, runs))
  proved require seconds.size == listed(scene, runs).size <= scenes.most_colors
  claim result.is_sound(scene), result.all_runs == runs

  var words = List<u32>()
  words.reserve_exact(max(seconds.size + width, page_words))
  words.extend(seconds)
  for run in runs { words.extend([run.first, run.count]) }

  words.grow_to(seconds.size + width, 0)
  Page { words, total: seconds.size, runs: runs.size, all_runs: proof_only(runs) }
}

// Compares some groups' residents with the colors after them, and returns the number of marks and
// the most partners that there can be. This only gets a version for AVX-512 while it has nothing in
// it but whole rows.
simd fn compare(
  groups: [Group],
  from: Size,
  homes: Size,
  reach: Reach,
  edit hits: [Hit],
  edit marks: [Mark],
  part: ProofOnly<Part>,
) -> (Size, Size, ProofOnly<Trail>) {
  spec scene = part.scene
  spec span = groups.size - from
  proved require are_groups(groups, scene, part.members),
    identical(reach, scene.reach),
    from + homes <= groups.size
  proved require homes * width <= marks.size,
    homes * span * width <= min(hits.size, scenes.most_colors)
  claim result.0 <= marks.size, result.2.seconds.size <= result.1 <= width * scenes.most_colors
  claim result.2.is_whole(scene, groups, hits, marks[..result.0])
  claim part.are_marked(marks[..result.0], from * width, (from + homes) * width)

  var tally = Tally {}
  for home in from..from + homes {
    invariant tally.has_done(part, groups, hits, marks, from, home * width)

    var residents = u64(groups[home].residents)
    spec var next = 0
    while residents != 0 {
      invariant every k in 0..64 {
        has_bit(residents, k) == (k >= next and has_bit(groups[home].residents, k))
      }

      decreases residents

      own = masks.first_set_bit(residents)
      residents = masks.clear_first_set_bit(residents)
      proof skips_guests(tally, part, groups, hits, marks, from, home, next, own)
      proof has_room(home * width + own - from * width, homes * width, span)
      tally.compare_one(groups, home, own, reach, edit hits, edit marks, part, proof_only(from))
      spec next = own + 1
    }

    proof skips_guests(tally, part, groups, hits, marks, from, home, next, width)
  }

  (tally.marks, tally.most, tally.trail)
}

// The number of hits and marks so far, and the most partners that those hits can have.
type Tally {
  hits: Size = 0,
  marks: Size = 0,
  most: Size = 0,
  trail: ProofOnly<Trail> = proof_only(Trail {}),
}

// Compares the resident in the lane `own` of the group `home` with the colors after it.
inline fn Tally.compare_one(
  edit self,
  groups: [Group],
  home: Size,
  own: Lane,
  reach: Reach,
  edit hits: [Hit],
  edit marks: [Mark],
  part: ProofOnly<Part>,
  from: ProofOnly<Int>,
) {
  spec scene = part.scene
  spec at = home * width + own
  proved require are_groups(groups, scene, part.members),
    identical(reach, scene.reach),
    0 <= from <= home < groups.size
  proved require has_bit(groups[home].residents, own),
    @has_done(part, groups, hits, marks, from, at)
  proved require at - from * width < marks.size,
    (at - from * width + 1) * (groups.size - from) <= min(hits.size, scenes.most_colors)
  claim @has_done(part, groups, hits, marks, from, at + 1)

  (x, first, before) = (groups[home].color(own), groups[home].at[own], @hits)
  spec earlier = @trail
  proof {
    lane_holds(part, groups, home, own)
    partners_lie_between(part, at, home * width)
    partners_lie_between(part, at, groups.size * width)
  }

  prove before + groups.size - home <= (at - from * width + 1) * (groups.size - from)
  var later = lanes_after(own)
  for number in home..groups.size {
    invariant is_later(later, at, number), @trail.has_hits(scene, groups, hits)
    invariant @hits == @trail.notes.size <= before + number - home,
      @trail.seconds.size <= @most <= width * @hits
    invariant @trail.goes_on(
      earlier,
      first,
      partners_among(scene, first, part.members, number * width),
    )

    hit = Hit.new(x, groups[number], u32(number), later, reach)
    proof hit_is_right(hit, part, groups, at, number, later)
    proof one_more_hit(@trail, scene, groups, hits, first, hit)
    hits[@hits] = hit
    @hits += Int(hit.near != 0)
    @most += hit.near.count_ones()
    @trail = proof_only(@trail.with_hit(scene, first, groups[number].at, hit.near))
    later = 0xffff
  }

  mark = Mark { first, end: u32(@hits) }
  spec marked = marks[..@marks]
  proof one_more_mark(earlier, @trail, scene, marked, mark)
  marks[@marks] = mark
  @marks += Int(@hits > before)
  prove marks[..@marks] == if @hits > before { marked + [mark] } else { marked }
}

inline fn lanes_after(own: Lane) -> u16 {
  claim every lane in 0..width { has_bit(result, lane) == (lane > own) }

  u16.wrap(0xfffe << own)
}

inline fn Hit.new(x: Rough, others: Group, number: u32, later: u16, reach: Reach) -> Hit {
  claim result.others == number, result.is_by(reach, x, others, later)

  var slack = zeros, doubt = zeros
  for lane in 0..width {
    verdict = reach.compare(x, others.color(lane))
    (slack[lane], doubt[lane]) = (verdict.slack, verdict.doubt)
  }

  near = both(masks.bitmask_x16(lane => slack[lane] > 0.0), both(later, others.used))
  Hit { others: number, near, sure: masks.bitmask_x16(lane => slack[lane] > doubt[lane]) }
}

inline fn both(lanes: u16, others: u16) -> u16 {
  claim every k in 0..width {
    has_bit(result, k) == (has_bit(lanes, k) and has_bit(others, k))
  }

  lanes & others
}

// Writes each hit's partners to `seconds`, which needs a row to spare.
simd fn list_partners(
  groups: [Group],
  marks: [Mark],
  edit hits: [Hit],
  scene: Scene,
  edit seconds: [u32],
  trail: ProofOnly<Trail>,
) {
  proved require trail.is_whole(scene, groups, hits, marks),
    hits.size == trail.notes.size,
    trail.seconds.size + width <= seconds.size
  claim starts_with(seconds, trail.seconds)
  claim every number, hit in hits { hit.others == trail.end_of(number + 1) % (1 << 32) }

  var end: Size = 0
  for number in 0..hits.size {
    invariant end == trail.end_of(number) <= trail.seconds.size,
      every i in 0..end { seconds[i] == trail.seconds[i] }

    hit = copy hits[number]
    others = groups[hit.others].at
    spec first = trail.notes[number].first
    prove hit.is_safe(scene, first, others),
      trail.has(number, number + 1, chosen(scene, first, others, hit.near, width))
    var near = hit.near
    if hit.has_doubt() {
      near = hit.settled(owner_of(number, marks, proof_only(scene), trail), others, scene)
    }

    proof chosen_are_packed(scene, first, others, hit.near, near, width)
    proof rows.halves_of(near)
    pack(edit seconds[end..end + width], others, near)
    end += near.count_ones()
    hits[number].others = u32.wrap(end)
  }
}

inline fn Hit.has_doubt(self) -> Bool {
  claim result or every lane in 0..width { has_bit(@sure, lane) or not has_bit(@near, lane) }

  (@near & ~@sure) != 0
}

// The resident whose hit this is.
inline fn owner_of(
  hit: Size,
  marks: [Mark],
  scene: ProofOnly<Scene>,
  trail: ProofOnly<Trail>,
) -> u32 {
  proved require trail.has_marks(scene, marks),
    hit < hits_before(marks, marks.size) == trail.notes.size
  claim result == trail.notes[hit].first

  number = marks.partition_point(mark => mark.end <= hit)
  marks[number].first
}

// The near lanes, without the doubtful ones whose exact difference is over the tolerance.
inline fn Hit.settled(self, first: u32, at: [u32; width], scene: Scene) -> u16 {
  proved require @is_safe(scene, first, at)
  claim is_exact(result, scene, first, at, @near)

  var left = u64(without(@near, @sure)), kept = @near
  while left != 0 {
    invariant every k in 0..64 {
      if has_bit(left, k) { k < width and has_bit(@near, k) }
    }

    invariant every k in 0..width {
      has_bit(kept, k)
        == (has_bit(@near, k) and (has_bit(left, k) or scene.is_partner(first, at[k])))
    }

    decreases left

    lane = masks.first_set_bit(left)
    left = masks.clear_first_set_bit(left)
    is_alike = scene.shades[first].difference(scene.shades[at[lane]]) <= scene.reach.within
    if not is_alike { kept = without(kept, only(lane)) }
  }

  kept
}

inline fn without(lanes: u16, others: u16) -> u16 {
  claim every k in 0..64 {
    has_bit(result, k) == (k < width and has_bit(lanes, k) and not has_bit(others, k))
  }

  lanes & ~others
}

inline fn only(lane: Lane) -> u16 {
  claim every k in 0..width { has_bit(result, k) == (k == lane) }

  1 << lane
}

// Moves a row's picked lanes to the front of `room`.
inline fn pack(edit room: [u32], row: [u32; width], mask: u16) {
  require room.size == width
  claim every i in 0..min(mask.count_ones(), width) { room[i] == row[wide_pick(mask, i)] }

  (low, high) = (Int(mask) & 255, Int(mask >> 8))
  room[..8].copy_from(packed<u32>(row_at(row, 0), low))
  room[low.count_ones()..][..8].copy_from(packed<u32>(row_at(row, 8), high))
}
