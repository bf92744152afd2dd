import ./helpers { Gap, diary_with, island_of }

fn expect_every_memory_to_show(gaps: [Gap], seed: Int) {
  island = island_of(diary_with(gaps), seed)
  expect island.shore.points.size == island.timeline.point_count
  for memory in 0..=gaps.size {
    mouth = island.mouth(memory)
    expect island.depth(memory).abs() > 0.02 * island.span(mouth.from, mouth.to)
  }
}

test "every memory cuts a cove or raises a headland" (gaps: List<Gap>, seed: u8) {
  set_time_limit(120s)
  expect_every_memory_to_show(gaps, seed)
}

test "a cramped cove isn't left level with the shore" {
  runs: List<(Gap, Int)> = [
    (:same_day, 2),
    (:next_day, 1),
    (:season, 2),
    (:few_days, 1),
    (:same_day, 2),
    (:next_day, 1),
    (:years, 1),
    (:weeks, 1),
    (:few_days, 1),
    (:same_day, 10),
    (:weeks, 1),
    (:few_days, 2),
    (:years, 1),
    (:same_day, 3),
  ]
  expect_every_memory_to_show(runs.flat_map(((gap, count)) => List.filled(count, gap)), 105)
}

// How many times longer it is to walk the shore than to go straight.
fn Island.winding(self, from: Int, to: Int) -> F64 {
  var walked = 0.0
  for at in from..to { walked += @span(at, at + 1) }
  walked / @span(from, to)
}

test "a busy week is crinkled, and a silence is smooth" (seed: u8) {
  quiet = List.filled(20, Gap.weeks)
  island = island_of(diary_with(quiet + List.filled(5, Gap.next_day) + [Gap.years] + quiet), seed)
  places = island.timeline.places
  expect island.winding(places[20].from, places[25].to) > 2.5

  // A long beach curves with the island, so it's judged a short way at a time.
  for at in places[25].to..places[26].from - 20 by 10 { expect island.winding(at, at + 20) < 1.005 }
}

const cheers = "2020-01-01 Yes!\n2020-05-01 No\n2020-09-01 We won!"

test "an exclamation raises a headland" (seed: u8) {
  island = island_of(diary.parse(cheers), seed)
  expect island.depth(0) < 0.0 and island.depth(2) < 0.0
}

test "and does so in a gentle hollow of the rim" {
  expect island_of(diary.parse(cheers), 210).depth(0) < 0.0
}

test "a memory in a very narrow fjord still shows" {
  runs: List<(Gap, Int)> = [
    (:next_day, 2),
    (:same_day, 3),
    (:next_day, 1),
    (:weeks, 1),
    (:same_day, 10),
    (:next_day, 1),
    (:same_day, 2),
    (:weeks, 1),
    (:same_day, 2),
    (:few_days, 1),
    (:next_day, 2),
    (:same_day, 1),
    (:few_days, 1),
    (:same_day, 3),
    (:weeks, 1),
    (:next_day, 1),
    (:same_day, 64),
  ]
  expect_every_memory_to_show(runs.flat_map(((gap, count)) => List.filled(count, gap)), 20)
}
