import ./helpers { Burst, Gap, diary_of, island_of, shore_of, winter }
import ./log_format { parse }

test "rulers stop on the first and last days, and on each new year, month or day between" {
  island = island_of(parse(winter))
  survey = Survey(island)
  expect survey.yearly.outline == [island.tip(0), island.tip(1), island.tip(4)]
  expect survey.middle.outline == [0, 11, 42, 73, 102, 106].map(day => island.day_point(day))
  expect survey.daily.outline.size == 107
  expect every at in 0..5 { survey.daily.outline.has(island.tip(at)) }
  expect survey.yearly.miles < survey.middle.miles < survey.daily.miles
}

fn expect_clear_outlines(island: Island) {
  survey = Survey(island)
  for line in [survey.yearly.outline, survey.middle.outline, survey.daily.outline] {
    if line is [a, b, c] { expect shore.turn(a, b, c) != 0 }
    if line.size > 3 { expect shore_of(line).points == line }
  }
}

test "no outline meets itself" (bursts: [Burst; 3], routine: Gap?, seed: u8) {
  set_time_limit(120s)
  expect_clear_outlines(island_of(diary_of(bursts, routine), seed))
}

// The days of the middle outline's pegs, counting the first day as 0.
fn middle_pegs(log: Str) -> List<Int> {
  island = island_of(parse(log))
  survey = Survey(island)
  survey.middle.outline.map(peg => survey.daily.outline.find(peg) else panic("each peg is a day's"))
}

test "a short log's middle ruler stops on the first day, every seventh after it, and the last" {
  expect middle_pegs("2023-06-05 Came") == [0]
  expect middle_pegs("2023-06-05 Came\n2023-06-12 Left") == [0, 7]
  expect middle_pegs("2023-06-05 Came\n2023-06-18 Left") == [0, 7, 13]
  expect middle_pegs("2024-02-22 Came\n2024-03-07 Left") == [0, 7, 14]
  expect middle_pegs("1969-12-10 Came\n1969-12-30 Left") == [0, 7, 14, 20]
}

test "90 days are measured by weeks, and 91 by months" {
  expect middle_pegs("2023-03-01 Came\n2023-05-29 Left")
    == [0, 7, 14, 21, 28, 35, 42, 49, 56, 63, 70, 77, 84, 89]
  expect middle_pegs("2023-03-01 Came\n2023-05-30 Left") == [0, 31, 61, 90]
}

test "the weekly ruler keeps the yearly one's peg on 1 January, and its own weeks after it" {
  expect middle_pegs("2023-12-29 Came\n2024-01-04 Left") == [0, 3, 6]
  expect middle_pegs("2023-12-20 Came\n2024-01-12 Left") == [0, 7, 12, 14, 21, 23]
  expect middle_pegs("2023-12-25 Came\n2024-01-12 Left") == [0, 7, 14, 18]
}
