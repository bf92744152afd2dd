// An island, which is a diary laid out along a shore, and how to measure its parts. The dates run
// clockwise around it, from the bottom.
import random { Rng }
import time
import ./calendar { coarsest_ruler, is_a_stop }
import ./carving { Bend }
import ./diary { Diary }
import ./ring { bare_shore }
import ./ruler { Ruler }
import ./shore { Point, Shore, Station, go_round_in_order, turn }
import ./timeline { Place, Spell, Timeline }

// These are in pixels.
const widest_fjord = 105.0
const widest_cove = 120.0
pub const shortest_beach = 5.0  // Less than this is only a pause in a rocky stretch.

pub type Island {
  pub readonly diary: Diary,
  pub readonly timeline: Timeline,
  pub readonly shore: Shore,
}
  claim @timeline.follows(@diary)
  claim @shore.points.size == @timeline.point_count
  claim is_pegged_out(@shore.stations, @diary, @timeline)

// Whether there's one peg for each day, on that day's point, for just the rulers that stop there.
pub spec fn is_pegged_out(stations: [Station], diary: Diary, timeline: Timeline) -> Bool {
  stations.size == timeline.days.size and every day, station in stations {
    station.at == timeline.days[day] and every by_ruler: Ruler {
      (station.coarsest.fineness <= by_ruler.fineness)
        == is_a_stop(by_ruler, diary, diary.date_on(day))
    }
  }
}

// What a reader of the poster sees: a peg for each day, each further along the shore than the last,
// and on the first memory of its day.
pub proof fn pegs_follow_the_dates(island: Island) {
  spec pegs = island.shore.pegs
  spec days = island.timeline.days
  claim pegs.size == time.days_between(island.diary.first_day(), island.diary.last_day()) + 1
  claim every day, peg in pegs { peg.point == island.shore.points[days[day]] }
  claim every day in 1..pegs.size { days[day - 1] < days[day] }
  claim every memory in 0..island.diary.memories.size {
    if island.diary.is_first_of_its_day(memory) {
      pegs[island.diary.day_of(memory)].point == island.tip(memory)
    }
  }
}

// An island with nothing carved into it yet.
pub fn Island.bare(take diary: Diary, edit rng: Rng) -> Island {
  claim result.diary == old diary

  timeline = Timeline(diary)
  stations = peg_out(diary, timeline)
  Island { shore: bare_shore(timeline, stations, edit rng), diary, timeline }
}

pub fn Island.carve(edit self, take bends: List<Bend>) {
  claim @diary == old @diary

  @shore = carving.carve(@shore, bends)
}

// Gives up all that has been carved, for a bare shore with new lobes.
pub fn Island.start_again(edit self, edit rng: Rng) {
  claim @diary == old @diary

  @shore = bare_shore(@timeline, @shore.stations, edit rng)
}

// Where a memory lies on the shore.
pub fn Island.tip(self, memory: Int) -> Point { @shore.points[@timeline.places[memory].tip] }

// Where a day lies on the shore. The diary's first day is day 0.
pub fn Island.day_point(self, day: Int) -> Point { @shore.points[@timeline.days[day]] }

// How many pixels a memory's cove reaches inland of its mouth. It's negative for a headland.
pub fn Island.depth(self, memory: Int) -> F64 {
  mouth = @mouth(memory)
  @inland_of(mouth.from, mouth.to, mouth.tip)
}

// How many pixels each great fjord reaches inland of its mouth.
pub fn Island.great_fjord_depths(self) -> List<F64> {
  @timeline.spells.filter(spell => spell.kind is :great_fjord).map(spell => @fjord_depth(spell))
}

pub fn Island.fjord_depth(self, spell: Spell) -> F64 {
  (from, to) = @fjord_mouth(spell)
  var deepest = 0.0
  for point in from..to { deepest = max(deepest, @inland_of(from, to, point)) }
  deepest
}

// How many pixels a point of the shore is inland of the line through two others.
pub fn Island.inland_of(self, from: Int, to: Int, point: Int) -> F64 {
  area = F64(turn(@shore.points[from], @shore.points[to], @shore.points[point]))
  area / F64(shore.units_per_pixel).powi(2) / @span(from, to)
}

// In a very short log, a memory has so much of the rim that only the middle of it is carved.
pub fn Island.mouth(self, memory: Int) -> Place {
  place = @timeline.places[memory]
  reach = timeline.points_in_cove(widest_cove) / 2
  Place { ..place, from: max(place.from, place.tip - reach), to: min(place.to, place.tip + reach) }
}

// The points at either side of a busy week's fjord.
pub fn Island.fjord_mouth(self, spell: Spell) -> (Int, Int) {
  from = @timeline.places[spell.first].from
  to = @timeline.places[spell.end - 1].to
  spare = max(0.0, 1.0 - widest_fjord / spell.width)
  margin = (F64(to - from) * spare / 2.0).to_int() else panic("a spell has some width")
  (from + margin, to - margin)
}

// The first and last point of each beach between two memories that's at least this wide.
pub fn Island.beaches(self, width: F64 = shortest_beach) -> List<(Int, Int)> {
  @timeline.spells
    .filter(spell => spell.beach_before >= width)
    .map(spell => @timeline.beach_before(spell))
}

// The straight distance between two points of the shore, in pixels.
pub fn Island.span(self, from: Int, to: Int) -> F64 {
  (@shore.points[to].pixels() - @shore.points[from].pixels()).length()
}

// One peg for each day.
fn peg_out(diary: Diary, timeline: Timeline) -> List<Station> {
  proved require timeline.follows(diary)
  claim is_pegged_out(result, diary, timeline)
  claim go_round_in_order(result, timeline.point_count)

  List.filled_by(timeline.days.size, day => {
    Station { at: timeline.days[day], coarsest: coarsest_ruler(diary, diary.date_of(day)) }
  })
}
