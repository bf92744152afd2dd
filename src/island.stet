// Turns a diary into an island. The dates run clockwise around it, from the bottom.
import random { Rng }
import time
import ./calendar { coarsest_ruler, is_a_stop }
import ./carving { Bend, carve }
import ./diary { Diary }
import ./dice { between }
import ./ring { bare_shore }
import ./ruler { Ruler }
import ./shore { Point, Shore, Station, go_round_in_order, turn }
import ./timeline { Place, Spell, Timeline }

// These are in pixels.
const widest_fjord = 105.0
const deep_enough = 50     // for a great fjord
const tallest_crag = 26.0  // More would leave no sea to write the names in.
const widest_cove = 120.0
const shortest_beach = 5.0  // Less than this is only a pause in a rocky stretch.

const most_islands = 3  // to try for one poster

pub type Island {
  pub readonly diary: Diary,
  pub readonly timeline: Timeline,
  pub readonly shore: Shore,
}
  claim @timeline.follows(@diary)
  claim @shore.points.size == @timeline.point_count
  claim is_pegged_out(@shore.stations, @diary, @timeline)

// Whether there's one peg for each day, on that day's point, for just the rulers that stop there.
pub spec fn is_pegged_out(stations: [Station], diary: Diary, timeline: Timeline) -> Bool {
  stations.size == timeline.days.size and every day, station in stations {
    station.at == timeline.days[day] and every by_ruler: Ruler {
      (station.coarsest.fineness <= by_ruler.fineness)
        == is_a_stop(by_ruler, diary, diary.date_on(day))
    }
  }
}

// What a reader of the poster sees: a peg for each day, each further along the shore than the last,
// and on the first memory of its day.
pub proof fn pegs_follow_the_dates(island: Island) {
  spec pegs = island.shore.pegs
  spec days = island.timeline.days
  claim pegs.size == time.days_between(island.diary.first_day(), island.diary.last_day()) + 1
  claim every day, peg in pegs { peg.point == island.shore.points[days[day]] }
  claim every day in 1..pegs.size { days[day - 1] < days[day] }
  claim every memory in 0..island.diary.memories.size {
    if island.diary.is_first_of_its_day(memory) {
      pegs[island.diary.day_of(memory)].point == island.tip(memory)
    }
  }
}

// Once in many thousands of logs, a memory is so hemmed in that no cut can make it show. It's
// unlikely to be on another island, but no log is refused for that.
pub fn Island.new(take diary: Diary, edit rng: Rng) -> Island {
  claim terminates
  claim result.diary == old diary

  var island = carve_out(diary, edit rng)
  for _ in 1..most_islands {
    if island.shows_every_memory() { break }
    island = carve_out(island.diary, edit rng)
  }

  island
}

fn Island.shows_every_memory(self) -> Bool {
  for memory in 0..@diary.memories.size {
    mouth = @mouth(memory)
    if @depth(memory).abs() <= 0.02 * @span(mouth.from, mouth.to) { return false }
  }

  true
}

// Carves from the largest features down, so that the small ones ride on the large ones.
fn carve_out(take diary: Diary, edit rng: Rng) -> Island {
  claim result.diary == old diary

  var island = rough_out(diary, edit rng)
  for size in [70.0, 28.0] {
    island.shore = carve(island.shore, island.crags(size, fewest_memories: 5, rng: edit rng))
  }

  island.shore = carve(island.shore, island.coves_and_headlands(edit rng))
  for size in [13.0, 5.5] {
    island.shore = carve(island.shore, island.crags(size, fewest_memories: 0, rng: edit rng))
  }

  for narrowing in [1, 2, 4] {
    island.shore = carve(island.shore, island.second_fjords(narrowing))
  }

  for narrowing in [1, 2, 4] {
    for way in [1.0, -1.0] {
      island.shore = carve(island.shore, island.second_cuts(way, narrowing))
    }
  }

  island
}

// An island with only its gulfs, beaches and fjords. If a great fjord finds no room to go deep,
// this starts again. It asks a little less each time, so that every log gets an island.
fn rough_out(take diary: Diary, edit rng: Rng) -> Island {
  claim result.diary == old diary

  timeline = Timeline(diary)
  stations = peg_out(diary, timeline)
  var island = Island { shore: bare_shore(timeline, stations, edit rng), diary, timeline }
  for wanted in reverse 0..=deep_enough {
    island.shore = carve(island.shore, island.crags(135.0, fewest_memories: 3, rng: edit rng))
    island.shore = carve(island.shore, island.beaches_and_fjords(edit rng))
    if wanted == 0 or island.great_fjord_depths().all(depth => depth >= F64(wanted)) { break }

    island.shore = bare_shore(island.timeline, stations, edit rng)
  }

  island
}

// Where a memory lies on the shore.
pub fn Island.tip(self, memory: Int) -> Point { @shore.points[@timeline.places[memory].tip] }

// Where a day lies on the shore. The diary's first day is day 0.
pub fn Island.day_point(self, day: Int) -> Point { @shore.points[@timeline.days[day]] }

// How many pixels a memory's cove reaches inland of its mouth. It's negative for a headland.
pub fn Island.depth(self, memory: Int) -> F64 {
  mouth = @mouth(memory)
  @inland_of(mouth.from, mouth.to, mouth.tip)
}

// How many pixels each great fjord reaches inland of its mouth.
fn Island.great_fjord_depths(self) -> List<F64> {
  @timeline.spells.filter(spell => spell.kind is :great_fjord).map(spell => @fjord_depth(spell))
}

fn Island.fjord_depth(self, spell: Spell) -> F64 {
  (from, to) = @fjord_mouth(spell)
  var deepest = 0.0
  for point in from..to { deepest = max(deepest, @inland_of(from, to, point)) }
  deepest
}

// How many pixels a point of the shore is inland of the line through two others.
fn Island.inland_of(self, from: Int, to: Int, point: Int) -> F64 {
  area = F64(turn(@shore.points[from], @shore.points[to], @shore.points[point]))
  area / F64(shore.units_per_pixel).powi(2) / @span(from, to)
}

// In a very short log, a memory has so much of the rim that only the middle of it is carved.
fn Island.mouth(self, memory: Int) -> Place {
  place = @timeline.places[memory]
  reach = timeline.points_in_cove(widest_cove) / 2
  Place { ..place, from: max(place.from, place.tip - reach), to: min(place.to, place.tip + reach) }
}

// The straight distance between two points of the shore, in pixels.
pub fn Island.span(self, from: Int, to: Int) -> F64 {
  (@shore.points[to].pixels() - @shore.points[from].pixels()).length()
}

// One peg for each day.
fn peg_out(diary: Diary, timeline: Timeline) -> List<Station> {
  proved require timeline.follows(diary)
  claim is_pegged_out(result, diary, timeline)
  claim go_round_in_order(result, timeline.point_count)

  List.filled_by(timeline.days.size, day => {
    Station { at: timeline.days[day], coarsest: coarsest_ruler(diary, diary.date_of(day)) }
  })
}

fn Island.beaches_and_fjords(self, edit rng: Rng) -> List<Bend> {
  var bends = List<Bend>()
  for spell in @timeline.spells {
    if spell.beach_before >= shortest_beach {
      (from, to) = @timeline.beach_before(spell)
      depth = min(0.2 * spell.beach_before, 34.0)
      bends.push(Bend { from, to, shape: :sweep, depth, lean: between(edit rng, -1.0, 1.0) })
    }

    if spell.kind is not :lone { bends.push(@fjord(spell, edit rng)) }
  }

  bends
}

fn Island.fjord_mouth(self, spell: Spell) -> (Int, Int) {
  from = @timeline.places[spell.first].from
  to = @timeline.places[spell.end - 1].to
  spare = max(0.0, 1.0 - widest_fjord / spell.width)
  margin = (F64(to - from) * spare / 2.0).to_int() else panic("a spell has some width")
  (from + margin, to - margin)
}

fn Island.fjord(self, spell: Spell, edit rng: Rng) -> Bend {
  (from, to) = @fjord_mouth(spell)
  depth = if spell.kind is :great_fjord {
    min(60.0 + 10.0 * F64(spell.count()), 135.0) * between(edit rng, 0.8, 1.05)
  } else {
    min(spell.width * between(edit rng, 0.6, 1.5), 60.0)
  }

  lean = between(edit rng, -1.0, 1.0)
  Bend { from, to, shape: :fjord, depth, lean }
}

// An entry with a ! raises a headland, as does one in three of the rest. The more that was
// written, the further it reaches.
fn Island.coves_and_headlands(self, edit rng: Rng) -> List<Bend> {
  List.filled_by(@diary.memories.size, at => {
    text = @diary.memories[at].text
    Place { from, to, .. } = @mouth(at)
    width = @span(from, to)
    written = min(F64(text.char_count()) / 60.0, 1.0)
    reach = min(width, 13.0 + width / 3.0) * (0.35 + 0.6 * written + between(edit rng, 0.0, 0.3))

    // Where the shore already bows sharply, as at the head of a fjord, the memory goes with it.
    bow = @depth(at)
    is_cove = if bow.abs() > width / 5.0 {
      bow > 0.0
    } else {
      not text.has('!') and rng.chance(0.67)
    }

    lean = between(edit rng, -1.0, 1.0)
    if is_cove {
      Bend { from, to, shape: :cove, depth: reach - min(bow, 0.0), lean }
    } else {
      // Wide headlands are kept low, or they'd all but close the fjords that they stand in.
      Bend {
        from,
        to,
        shape: :headland,
        depth: -min(reach, 9.0 + width / 8.0) - max(bow, 0.0),
        lean,
      }
    }
  })
}

// A small fjord that was short of room, or has a crag raised across it, can end up nearly flat.
// These bends cut the middle 1/`narrowing` of each such fjord again.
fn Island.second_fjords(self, narrowing: Int) -> List<Bend> {
  // Any bend at all has the whole shore checked again, so the narrow cuts are only for the worst.
  least = if narrowing == 1 { 0.2 } else { 0.15 }
  var bends = List<Bend>()
  for spell in @timeline.spells {
    if spell.kind is not :fjord { continue }
    (from, to) = @fjord_mouth(spell)
    width = @span(from, to)
    if @fjord_depth(spell) < least * width {
      margin = (to - from) * (narrowing - 1) / (2 * narrowing)
      bends.push(Bend { from: from + margin, to: to - margin, shape: :shear, depth: 0.5 * width })
    }
  }

  bends
}

// A memory that was short of room, or lies on a crag, can end up level with its mouth. With a `way`
// of 1 these bends take it further to the side that it's on. With -1 they take it to the other, for
// when that was blocked, as by the far wall of a narrow fjord. A cut takes 1/`narrowing` of the
// mouth, around its tip, since a narrow one may fit where a wide one didn't.
fn Island.second_cuts(self, way: F64, narrowing: Int) -> List<Bend> {
  // Turning back may be blocked halfway too, so it's only for those with next to nothing to lose.
  least = if way > 0.0 { 0.08 } else { 0.025 }
  var bends = List<Bend>()
  for at in 0..@diary.memories.size {
    Place { from, tip, to } = @mouth(at)
    width = @span(from, to)
    depth = @depth(at)
    if depth.abs() < least * width {
      side = if depth < 0.0 { -way } else { way }
      bends.push(Bend {
        from: tip - (tip - from) / narrowing,
        to: tip + (to - tip) / narrowing,
        shape: :shear,
        depth: side * 0.22 * width - depth,
      })
    }
  }

  bends
}

// Crinkles everything but the beaches, with crags about `size` pixels wide. Large crags are only
// for crowded stretches, where they can't be mistaken for a memory's own cove.
fn Island.crags(self, size: F64, fewest_memories: Int, edit rng: Rng) -> List<Bend> {
  var bends = List<Bend>(), side = 1.0
  for (start, end) in @rocky_stretches(max(shortest_beach, size / 4.0)) {
    var from = start, wanted = size * between(edit rng, 0.6, 1.4)
    for to in start + 1..=end {
      if @span(from, to) < wanted { continue }
      if @timeline.memories_between(from, to) >= fewest_memories {
        depth = max(side * wanted * between(edit rng, 0.1, 0.3), -tallest_crag)
        bends.push(Bend { from, to, shape: :crag, depth, lean: between(edit rng, -1.0, 1.0) })
      }

      if rng.chance(0.75) { side = -side }
      from = to
      wanted = size * between(edit rng, 0.6, 1.4)
    }
  }

  bends
}

// The first and last point of each beach between two memories that's at least this wide.
pub fn Island.beaches(self, width: F64 = shortest_beach) -> List<(Int, Int)> {
  @timeline.spells
    .filter(spell => spell.beach_before >= width)
    .map(spell => @timeline.beach_before(spell))
}

// The first and last point of each stretch of memories that has no beach of this width in it.
fn Island.rocky_stretches(self, beach_width: F64) -> List<(Int, Int)> {
  var stretches = List<(Int, Int)>(), start = 0
  for (from, to) in @beaches(beach_width) {
    stretches.push((start, from))
    start = to
  }

  stretches + [(start, @timeline.places[@timeline.places.size - 1].to)]
}
