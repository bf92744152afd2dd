// Shares the island's rim out among the memories and the silences, and says which point of the
// shore belongs to each memory and each day. Time is elastic: a full day gets more than an empty
// one.
import time
import ./diary { Diary, Memory }

// Roughly the length of the rim before anything is cut into it. Widths are in pixels of this.
pub const rim = 1800.0

pub const closing_share = 0.05  // for the beach that joins the last day to the first
const silent_share = 0.42       // for the silences, if nearly every day is silent
const fjord_share = 0.02        // extra, for each great fjord
const most_great_fjords = 9
const busy_week = 3  // This many memories in seven days make a busy week.

pub type Kind = lone | fjord | great_fjord

// The memories from `first` up to `end`: one on its own, or a busy week.
pub data Spell { first: Int, end: Int, kind: Kind, width: F64 = 0.0, beach_before: F64 = 0.0 }

pub fn Spell.count(self) -> Int { @end - @first }

// The points of the shore between which a memory's cove or headland lies, and the one at its tip.
pub data Place { from: Int, tip: Int, to: Int } where from < tip < to

pub type Timeline {
  pub spells: List<Spell>,
  pub readonly places: List<Place>,  // one for each memory
  // a point for each day, which is its first memory's tip if it has one
  pub readonly days: List<Int>,
  pub readonly point_count: Int,
}
  claim every i in 1..@places.size { @places[i - 1].to <= @places[i].from }
  claim every place in @places { 0 <= place.from and place.to <= @point_count }
  claim @point_count >= 0

pub fn Timeline.new(diary: Diary) -> Timeline {
  claim result.places.size == diary.memories.size

  memories = diary.memories
  spells = measured_spells(diary)
  rooms = spells.flat_map(spell => rooms_in(spell))
  var timeline = Timeline { spells, places: [], days: [], point_count: 0 }
  for at, memory in memories {
    timeline.add_silence(silence_before(memories, at), rooms[at].beach)
    timeline.add_memory(rooms[at].own, at == 0 or memories[at - 1].date != memory.date)
  }

  timeline.add_silence(0, points_for(closing_share * rim))
  timeline
}

// The first and last point of the beach that leads to a spell, other than the first spell.
pub fn Timeline.beach_before(self, spell: Spell) -> (Int, Int) {
  (@places[spell.first - 1].to, @places[spell.first].from)
}

pub fn Timeline.memories_between(self, from: Int, to: Int) -> Int {
  @places.partition_point(place => place.tip < to)
    - @places.partition_point(place => place.tip < from)
}

fn Timeline.add_silence(edit self, days: Size, wanted_points: Size) {
  claim @places == old @places

  points = max(days, wanted_points)
  for day in 0..days {
    @days.push(@point_count + (2 * day + 1) * points / (2 * days))
  }

  @point_count += points
}

fn Timeline.add_memory(edit self, points: Size, starts_day: Bool) {
  require points >= 2
  claim @places.size == old @places.size + 1

  place = Place { from: @point_count, tip: @point_count + points / 2, to: @point_count + points }
  if starts_day { @days.push(place.tip) }
  @places.push(place)
  @point_count = place.to
}

// The number of days with no entry between this memory and the one before it.
pub fn silence_before(memories: [Memory], at: Int) -> Size {
  if at == 0 or memories[at - 1].date == memories[at].date { return 0 }
  time.days_between(memories[at - 1].date, memories[at].date) - 1
}

// How many points it takes to draw a memory, and the beach before it.
data Room { beach: Size, own: Size }

fn rooms_in(spell: Spell) -> List<Room> {
  walls = if spell.kind is :lone { spell.width } else { 2.5 * spell.width }
  own = max(8, points_in_cove(walls / F64(spell.count())))
  List.filled_by(spell.count(), i => {
    Room { beach: if i == 0 { points_for(spell.beach_before) } else { 0 }, own }
  })
}

// Carving stretches the shore, so a cove needs more points than a beach of its width.
pub fn points_in_cove(width: F64) -> Size { points_for(4.0 * width) }

fn points_for(pixels: F64) -> Size { pixels.ceil().to_int() else panic("a width is finite") }

fn measured_spells(diary: Diary) -> List<Spell> {
  memories = diary.memories
  var spells = find_spells(memories)
  great_fjords = choose_great_fjords(edit spells, memories)

  var silent_days = 0, beach_weights = 0.0, weights = 0.0
  for spell in spells {
    silent_days += silence_before(memories, spell.first)
    beach_weights += beach_weight(silence_before(memories, spell.first))
    weights += weight(spell)
  }

  days = time.days_between(diary.first_day(), diary.last_day()) + 1
  for_beaches = rim * silent_share * F64(silent_days) / F64(days)
  for_spells = rim * (1.0 - closing_share - fjord_share * F64(great_fjords)) - for_beaches
  for edit spell in spells {
    silence = silence_before(memories, spell.first)
    if silence > 0 {
      spell.beach_before = for_beaches * beach_weight(silence) / beach_weights
    }

    spell.width = for_spells * weight(spell) / weights
    if spell.kind is :great_fjord { spell.width += rim * fjord_share }
  }

  spells
}

// Long silences get more than their share, so that they stand out from everyday gaps.
fn beach_weight(days: Int) -> F64 { F64(days).pow(1.3) }

// A fjord's memories lie along its walls, so they need less of the rim.
fn weight(spell: Spell) -> F64 { F64(spell.count()).pow(0.6) }

fn find_spells(memories: [Memory]) -> List<Spell> {
  // Without a limit, a log of one crowded week would be an island with a single fjord.
  most = max(busy_week, memories.size / 5)
  var spells = List<Spell>(), first = 0
  while first < memories.size {
    ahead = memories[first..].first_items(most)
    count = ahead.partition_point(memory => time.days_between(ahead[0].date, memory.date) < 7)
    spell = if count >= busy_week {
      Spell { first, end: first + count, kind: :fjord }
    } else {
      Spell { first, end: first + 1, kind: :lone }
    }

    spells.push(spell)
    first = spell.end
  }

  spells
}

// Promotes the busiest weeks, keeping them apart, and returns how many it chose.
fn choose_great_fjords(edit spells: [Spell], memories: [Memory]) -> Int {
  var order: List<Int> = List.filled_by(spells.size, i => i)
  order.retain(i => spells[i].kind is :fjord)
  written = spells.map(spell => memories[spell.first..spell.end].sum(memory => memory.text.size))
  order.sort_by(i => (-spells[i].count(), -written[i]))

  var chosen = List<Int>()
  for i in order {
    if chosen.size == most_great_fjords { break }
    if chosen.all(first => (first - spells[i].first).abs() >= memories.size / 25) {
      spells[i].kind = :great_fjord
      chosen.push(spells[i].first)
    }
  }

  chosen.size
}
