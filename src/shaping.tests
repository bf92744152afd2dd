import time
import ./helpers { Burst, Gap, days_after, diary_of, diary_with, island_of }
import ./log_format { parse }

fn expect_every_memory_to_show(gaps: [Gap], seed: Int) {
  expect_coves_and_headlands(island_of(diary_with(gaps), seed))
}

fn expect_coves_and_headlands(island: Island) {
  expect island.shore.points.size == island.timeline.point_count
  for memory in 0..island.diary.memories.size {
    mouth = island.mouth(memory)
    width = island.span(mouth.from, mouth.to)

    // The tip of a hooked headland can be in line with its mouth, but well past one end.
    overhang = max(island.span(mouth.from, mouth.tip), island.span(mouth.tip, mouth.to)) - width
    expect max(island.depth(memory).abs(), overhang) > 0.02 * width
  }
}

test "every memory cuts a cove or raises a headland" (gaps: List<Gap>, seed: u8) {
  set_time_limit(120s)
  expect_every_memory_to_show(gaps, seed)
}

test "every memory cuts a cove or raises a headland where the pegs crowd together" (
  bursts: [Burst; 3],
  routine: Gap?,
  seed: u8,
) {
  set_time_limit(120s)
  expect_coves_and_headlands(island_of(diary_of(bursts, routine), seed))
}

// How many times longer it is to walk the shore than to go straight.
fn Island.winding(self, from: Int, to: Int) -> F64 {
  var walked = 0.0
  for at in from..to { walked += @span(at, at + 1) }
  walked / @span(from, to)
}

fn expect_a_fjord_and_a_beach(seed: Int) {
  quiet = List.filled(20, Gap.weeks)
  island = island_of(diary_with(quiet + List.filled(5, Gap.next_day) + [Gap.years] + quiet), seed)
  places = island.timeline.places
  expect island.winding(places[20].from, places[25].to) > 2.5

  // A long beach curves with the island, so it's judged a short way at a time.
  for at in places[25].to..places[26].from - 20 by 10 { expect island.winding(at, at + 20) < 1.005 }
}

test "a busy week is crinkled, and a silence is smooth" (seed: u8) {
  expect_a_fjord_and_a_beach(seed)
}

test "a fjord on the corner of a gulf keeps its depth" { expect_a_fjord_and_a_beach(104) }

const cheers = "2020-01-01 Yes!\n2020-05-01 No\n2020-09-01 We won!"

test "an exclamation raises a headland" (seed: u8) {
  island = island_of(parse(cheers), seed)
  expect island.depth(0) < 0.0 and island.depth(2) < 0.0
}

test "an exclamation raises a headland even in a gentle hollow of the rim" {
  expect island_of(parse(cheers), 210).depth(0) < 0.0
}

// Each digit is a row of Gap.
fn gaps_from(digits: Str) -> List<Gap> { digits.bytes.map(digit => Gap.all[digit - '0']) }

test "a memory that's short of room isn't left level with the shore" {
  expect_every_memory_to_show(gaps_from("00144200153200000000003225000"), 105)
  expect_every_memory_to_show(gaps_from("110001300000000001003002110200031" + "0".repeat(64)), 20)
  expect_every_memory_to_show(
    gaps_from("42152001033540154141013340234520230555253020442354503105010542012553"),
    61,
  )
}

test "every memory shows in a crowded log with a hooked headland" {
  digits = [
    "333113333313311331311333313133131300000000000000003333311133113133311331313111113313311311",
    "313131331131111333111300000000000000000000000000000000000000000000000000000000131113133131",
    "111111133333333313131131311133111113311333331333111333311133311311131113133111313111313313",
    "111331311131133111111131131111131111110000000331313131131131131331331313133133313311333133",
    "3331000000033313313131111331133311333100000013331300331111333333331",
  ]
  expect_every_memory_to_show(gaps_from(digits.join("")), 187)
}

// A walk on every day from 29 December 2018 to 4 January 2020.
fn year_of_walks() -> Diary {
  first = Burst { month: :new_year, day: -3, more: 0, is_one_day: true }
  diary_of([first, Burst { ..first, month: :next_year, day: 3 }], :next_day)
}

test "a memory that only has room for a narrow cut still shows" {
  expect_coves_and_headlands(
    island_of(year_of_walks(), each(598, 1094, 1270, 2242, 2316, 2523, 2597, 2696, 3208))
  )
}

// Crags are cut into a fjord after it's judged deep enough, and may take some of that back.
fn expect_deep_fjords(island: Island) {
  for depth in island.great_fjord_depths() { expect depth > 25.0 }
}

test "the busiest weeks are deep fjords" (bursts: [Burst; 3], routine: Gap?, seed: u8) {
  set_time_limit(120s)
  expect_deep_fjords(island_of(diary_of(bursts, routine), seed))
}

test "a great fjord with no room on the first rough island is deep on another" {
  expect_deep_fjords(island_of(year_of_walks(), 2572))
}

test "a great fjord is deep even with the last peg in it, and a yearly step just behind" {
  first = Burst { month: :new_year, day: -4, more: 0, is_one_day: true }
  last = Burst { month: :next_year, day: 1, more: 3, is_one_day: true }
  island = island_of(diary_of([first, last], :few_days), each(0..8))
  expect island.timeline.spells.last()?.kind == :great_fjord
  expect_deep_fjords(island)
}

// How far each busy week reaches inland, and how far to either side, in widths of its mouth. This
// leaves out the busiest weeks, which are measured in pixels.
fn Island.reach_of_busy_weeks(self) -> List<(F64, F64)> {
  @timeline.spells.filter(spell => spell.kind is :fjord).map(spell => {
    (from, to) = @fjord_mouth(spell)
    var inland = 0.0, either_way = 0.0
    for point in from..to {
      reach = @inland_of(from, to, point) / @span(from, to)
      inland = max(inland, reach)
      either_way = max(either_way, reach.abs())
    }

    (inland, either_way)
  })
}

type Pause = Int where 0 <= it <= 2

test "in a near-daily log, no busy week is flat, and most are deep" (rhythm: [Pause; 5], seed: u8) {
  set_time_limit(120s)
  var date = time.Date { year: 2019, month: 1, day: 1 }, memories = List<diary.Memory>()
  for at in 0..360 {
    memories.push(diary.Memory { date, text: "Walk" })
    date = days_after(date, if at % 6 == 5 { 2 } else { rhythm[at % 6] })
  }

  weeks = island_of(Diary(none, memories), seed).reach_of_busy_weeks()
  expect weeks.size >= 5
  expect weeks.all(((_, either_way)) => either_way > 0.1)
  expect 2 * weeks.count(((inland, _)) => inland > 0.4) > weeks.size
}

test "a busy week isn't left flat by a crag that's raised across it" {
  island = island_of(year_of_walks(), each(44, 444, 618, 890, 1082, 1104))
  weeks = island.reach_of_busy_weeks()
  expect weeks.size == 44 and weeks.all(((inland, _)) => inland > 0.15)
}

test "a memory with room for no cut on the first island shows on another" {
  days = List.filled_by(366, i => 2 * i) + [0, 1, 2, 734, 734, 734, 734]
  start = time.Date { year: 2019, month: 1, day: 1 }
  memories = days.map(day => diary.Memory { date: days_after(start, day), text: "Yes!" })
  expect_coves_and_headlands(island_of(Diary(none, memories), 2633))
}
