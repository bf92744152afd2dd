import ./helpers { Burst, Gap, diary_of, diary_with, island_of, shore_of }
import ./log_format { parse }

const winter =
  "2019-11-20 Arrived\n2020-01-01 Fireworks\n2020-02-01 Snow\n2020-02-14 A card\n2020-03-05 Left"

test "rulers stop on the first and last days, and on each new year, month or day between" {
  island = island_of(parse(winter))
  survey = Survey(island)
  expect survey.yearly.outline == [island.tip(0), island.tip(1), island.tip(4)]
  expect survey.middle.outline == [0, 11, 42, 73, 102, 106].map(day => island.day_point(day))
  expect survey.daily.outline.size == 107
  expect every at in 0..5 { survey.daily.outline.has(island.tip(at)) }
  expect survey.yearly.miles < survey.middle.miles < survey.daily.miles
}

test "a memory is only named twice if there's no other" {
  island = island_of(parse(winter))
  expect stepped_over(island, :middle, :daily, none) == 3
  expect stepped_over(island, :yearly, :middle, 3) == 2
  expect stepped_over(island, :middle, :daily, 3) == 3
}

test "one day has no length, and nothing to step over" {
  island = island_of(diary_with([:same_day]))
  expect Survey(island).daily.miles == 0
  expect stepped_over(island, :yearly, :middle, none) is none
}

test "a memory that was stepped over isn't on the coarser outline" (gaps: [Gap; 6]) {
  island = island_of(diary_with(gaps))
  survey = Survey(island)
  if stepped_over(island, :yearly, :middle, none) is some(at) {
    expect not survey.yearly.outline.has(island.tip(at))
  }

  if stepped_over(island, :middle, :daily, none) is some(at) {
    expect not survey.middle.outline.has(island.tip(at))
  }
}

fn expect_clear_outlines(island: Island) {
  survey = Survey(island)
  for line in [survey.yearly.outline, survey.middle.outline, survey.daily.outline] {
    if line is [a, b, c] { expect shore.turn(a, b, c) != 0 }
    if line.size > 3 { expect shore_of(line).points == line }
  }
}

test "no outline meets itself" (bursts: [Burst; 3], routine: Gap?, seed: u8) {
  set_time_limit(120s)
  expect_clear_outlines(island_of(diary_of(bursts, routine), seed))
}

test "a quiet memory is passed over, even for one that's already named" {
  (words, other) = each(("Snow", 3), ("A card", 2))
  island = island_of(parse(winter.replace(words, "{words}\n> quiet")))
  expect stepped_over(island, :yearly, :middle, none) == other
  expect stepped_over(island, :yearly, :middle, other) == other
}

test "among only quiet memories, the choice is as if none were quiet" {
  plain = island_of(parse(winter))
  quiet = island_of(parse(winter.replace("\n", "\n> quiet\n")))
  named = each(0, 2, 3)
  expect stepped_over(quiet, :yearly, :middle, named)
    == stepped_over(plain, :yearly, :middle, named)
}

fn rows_for(log: Str) -> [Int?; 3] {
  quotes = quotes_for(island_of(parse(log)))
  [quotes.yearly, quotes.middle, quotes.daily]
}

test "a row with no chosen quotation avoids another row's, above it or below" {
  log = "2019-01-10 Came\n2019-05-20 Beans\n2019-08-02 Plums\n2019-10-05 Left"
  expect rows_for(log.replace("Beans", "Beans\n> quote")) == [0, 2, 1]
  expect rows_for(log.replace("Plums", "Plums\n> quote")) == [0, 1, 2]
  expect rows_for(winter.replace("Snow", "Snow\n> quote")) == [0, 2, 3]
}

test "a row repeats a chosen quotation sooner than take a quiet memory" {
  log = winter.replace("Snow", "Snow\n> quiet").replace("A card", "A card\n> quote")
  expect rows_for(log) == [0, 3, 3]
}

test "the yearly row keeps to a quiet first memory, unless another is chosen" {
  log = winter.replace("Arrived", "Arrived\n> quiet")
  expect rows_for(log)[0] == 0
  expect rows_for(log.replace("Fireworks", "Fireworks\n> quote"))[0] == 1
}

// The days of the middle outline's pegs, counting the first day as 0.
fn middle_pegs(log: Str) -> List<Int> {
  island = island_of(parse(log))
  survey = Survey(island)
  survey.middle.outline.map(peg => survey.daily.outline.find(peg) else panic("each peg is a day's"))
}

test "a short log's middle ruler stops on the first day, every seventh after it, and the last" {
  expect middle_pegs("2023-06-05 Came") == [0]
  expect middle_pegs("2023-06-05 Came\n2023-06-12 Left") == [0, 7]
  expect middle_pegs("2023-06-05 Came\n2023-06-18 Left") == [0, 7, 13]
  expect middle_pegs("2024-02-22 Came\n2024-03-07 Left") == [0, 7, 14]
  expect middle_pegs("1969-12-10 Came\n1969-12-30 Left") == [0, 7, 14, 20]
}

test "90 days are measured by weeks, and 91 by months" {
  expect middle_pegs("2023-03-01 Came\n2023-05-29 Left")
    == [0, 7, 14, 21, 28, 35, 42, 49, 56, 63, 70, 77, 84, 89]
  expect middle_pegs("2023-03-01 Came\n2023-05-30 Left") == [0, 31, 61, 90]
}

test "the weekly ruler keeps the yearly one's peg on 1 January, and its own weeks after it" {
  expect middle_pegs("2023-12-29 Came\n2024-01-04 Left") == [0, 3, 6]
  expect middle_pegs("2023-12-20 Came\n2024-01-12 Left") == [0, 7, 12, 14, 21, 23]
  expect middle_pegs("2023-12-25 Came\n2024-01-12 Left") == [0, 7, 14, 18]
}
