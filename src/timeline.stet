// Shares the island's rim out among the memories and the silences, and says which point of the
// shore belongs to each memory and each day. Time is elastic: a full day gets more than an empty
// one.
import time
import ./diary { Diary, Memory }

// Roughly the length of the rim before anything is cut into it. Widths are in pixels of this.
pub const rim = 1800.0

pub const closing_share = 0.05  // for the beach that joins the last day to the first
const silent_share = 0.42       // for the silences, if nearly every day is silent
const fjord_share = 0.02        // extra, for each great fjord
const most_great_fjords = 9
const busy_week = 3  // This many memories in seven days make a busy week.

pub type Kind = lone | fjord | great_fjord

// The memories from `first` up to `end`: one on its own, or a busy week.
pub data Spell { first: Int, end: Int, kind: Kind, width: F64 = 0.0, beach_before: F64 = 0.0 }

pub fn Spell.count(self) -> Int { @end - @first }

// The points of the shore between which a memory's cove or headland lies, and the one at its tip.
pub data Place { from: Int, tip: Int, to: Int } where from < tip < to

pub type Timeline {
  pub readonly spells: List<Spell>,
  pub readonly places: List<Place>,  // one for each memory
  // a point for each day, which is its first memory's tip if it has one
  pub readonly days: List<Int>,
  pub readonly point_count: Int,
}
  claim every i in 1..@places.size { @places[i - 1].to <= @places[i].from }
  claim every place in @places { 0 <= place.from and place.to <= @point_count }
  claim @point_count >= 0
  claim every i in 1..@days.size { @days[i - 1] < @days[i] }
  claim every point in @days { 0 <= point < @point_count }

// Whether there's a place for each of the diary's memories, and a point for each of its days.
pub spec fn Timeline.follows(self, diary: Diary) -> Bool {
  @places.size == diary.memories.size
    and @days.size == diary.day_count()
    and every memory in 0..@places.size { @is_within_its_day(diary, memory) }
}

// A day's point is the tip of its first memory, and the rest come before the next day's point.
spec fn Timeline.is_within_its_day(self, diary: Diary, memory: Int) -> Bool {
  require 0 <= memory < @places.size, memory < diary.memories.size

  day = diary.day_of(memory)
  tip = @places[memory].tip
  0 <= day < @days.size
    and (if diary.is_first_of_its_day(memory) { @days[day] == tip } else { @days[day] < tip })
    and (day + 1 == @days.size or tip < @days[day + 1])
}

pub fn Timeline.new(diary: Diary) -> Timeline {
  claim result.follows(diary)

  memories = diary.memories
  spells = measured_spells(diary)
  rooms = spells.flat_map(spell => rooms_in(spell))
  var timeline = Timeline { spells, places: [], days: [], point_count: 0 }
  for at, memory in memories {
    invariant timeline.places.size == at
    invariant timeline.days.size == if at == 0 { 0 } else { diary.day_of(at - 1) + 1 }
    invariant every done in 0..at { timeline.is_within_its_day(diary, done) }

    timeline.add_silence(silence_before(memories, at), rooms[at].beach)
    timeline.add_memory(rooms[at].own, at == 0 or memories[at - 1].date != memory.date)
  }

  timeline.add_silence(0, points_for(closing_share * rim))
  timeline
}

// The first and last point of the beach that leads to a spell, other than the first spell.
pub fn Timeline.beach_before(self, spell: Spell) -> (Int, Int) {
  (@places[spell.first - 1].to, @places[spell.first].from)
}

pub fn Timeline.memories_between(self, from: Int, to: Int) -> Int {
  @places.partition_point(place => place.tip < to)
    - @places.partition_point(place => place.tip < from)
}

fn Timeline.add_silence(edit self, days: Size, wanted_points: Size) {
  claim @places == old @places and @point_count >= old @point_count
  claim @days.size == old @days.size + days and (old @days).is_prefix_of(@days)
  claim every day in old @days.size..@days.size { @days[day] >= old @point_count }

  points = max(days, wanted_points)
  for day in 0..days {
    @days.push(@point_count + (2 * day + 1) * points / (2 * days))
  }

  @point_count += points
}

fn Timeline.add_memory(edit self, points: Size, starts_day: Bool) {
  require points >= 2
  claim @places.size == old @places.size + 1 and (old @places).is_prefix_of(@places)
  claim @places[@places.size - 1].tip > old @point_count
  claim @days == if starts_day { old @days + [@places[@places.size - 1].tip] } else { old @days }

  place = Place { from: @point_count, tip: @point_count + points / 2, to: @point_count + points }
  if starts_day { @days.push(place.tip) }
  @places.push(place)
  @point_count = place.to
}

// The number of days with no entry between this memory and the one before it.
pub fn silence_before(memories: [Memory], at: Int) -> Size {
  if at == 0 or memories[at - 1].date == memories[at].date { return 0 }
  time.days_between(memories[at - 1].date, memories[at].date) - 1
}

// How many points it takes to draw a memory, and the beach before it.
data Room { beach: Size, own: Size }

fn rooms_in(spell: Spell) -> List<Room> {
  walls = if spell.kind is :lone { spell.width } else { 2.5 * spell.width }
  own = max(8, points_in_cove(walls / F64(spell.count())))
  List.filled_by(spell.count(), i => {
    Room { beach: if i == 0 { points_for(spell.beach_before) } else { 0 }, own }
  })
}

// Carving stretches the shore, so a cove needs more points than a beach of its width.
pub fn points_in_cove(width: F64) -> Size { points_for(4.0 * width) }

fn points_for(pixels: F64) -> Size { pixels.ceil().to_int() else panic("a width is finite") }

fn measured_spells(diary: Diary) -> List<Spell> {
  memories = diary.memories
  var spells = find_spells(memories)
  great_fjords = choose_great_fjords(edit spells, memories)

  var silent_days = 0, beach_weights = 0.0, weights = 0.0
  for spell in spells {
    silent_days += silence_before(memories, spell.first)
    beach_weights += beach_weight(silence_before(memories, spell.first))
    weights += weight(spell)
  }

  days = time.days_between(diary.first_day(), diary.last_day()) + 1
  for_beaches = rim * silent_share * F64(silent_days) / F64(days)
  for_spells = rim * (1.0 - closing_share - fjord_share * F64(great_fjords)) - for_beaches
  for edit spell in spells {
    silence = silence_before(memories, spell.first)
    if silence > 0 {
      spell.beach_before = for_beaches * beach_weight(silence) / beach_weights
    }

    spell.width = for_spells * weight(spell) / weights
    if spell.kind is :great_fjord { spell.width += rim * fjord_share }
  }

  spells
}

// Long silences get more than their share, so that they stand out from everyday gaps.
fn beach_weight(days: Int) -> F64 { F64(days).pow(1.3) }

// A fjord's memories lie along its walls, so they need less of the rim.
fn weight(spell: Spell) -> F64 { F64(spell.count()).pow(0.6) }

fn find_spells(memories: [Memory]) -> List<Spell> {
  // Without a limit, a log of one crowded week would be an island with a single fjord.
  most = max(busy_week, memories.size / 5)
  var spells = List<Spell>(), first = 0
  while first < memories.size {
    ahead = memories[first..].first_items(most)
    count = ahead.partition_point(memory => time.days_between(ahead[0].date, memory.date) < 7)
    spell = if count >= busy_week {
      Spell { first, end: first + count, kind: :fjord }
    } else {
      Spell { first, end: first + 1, kind: :lone }
    }

    spells.push(spell)
    first = spell.end
  }

  spells
}

// Promotes the busiest weeks, keeping them apart, and returns how many it chose.
fn choose_great_fjords(edit spells: [Spell], memories: [Memory]) -> Int {
  var order: List<Int> = List.filled_by(spells.size, i => i)
  order.retain(i => spells[i].kind is :fjord)
  written = spells.map(spell => memories[spell.first..spell.end].sum(memory => memory.text.size))
  order.sort_by(i => (-spells[i].count(), -written[i]))

  var chosen = List<Int>()
  for i in order {
    if chosen.size == most_great_fjords { break }
    if chosen.all(first => (first - spells[i].first).abs() >= memories.size / 25) {
      spells[i].kind = :great_fjord
      chosen.push(spells[i].first)
    }
  }

  chosen.size
}
