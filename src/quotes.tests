import ./helpers { Gap, diary_with, island_of, winter }
import ./log_format { parse }
import ./survey { Survey }

test "a memory is only named twice if there's no other" {
  island = island_of(parse(winter))
  expect stepped_over(island, :middle, :daily, none) == 3
  expect stepped_over(island, :yearly, :middle, 3) == 2
  expect stepped_over(island, :middle, :daily, 3) == 3
}

test "one day has no length, and nothing to step over" {
  island = island_of(diary_with([:same_day]))
  expect Survey(island).daily.miles == 0
  expect stepped_over(island, :yearly, :middle, none) is none
}

test "a memory that was stepped over isn't on the coarser outline" (gaps: [Gap; 6]) {
  island = island_of(diary_with(gaps))
  survey = Survey(island)
  if stepped_over(island, :yearly, :middle, none) is some(at) {
    expect not survey.yearly.outline.has(island.tip(at))
  }

  if stepped_over(island, :middle, :daily, none) is some(at) {
    expect not survey.middle.outline.has(island.tip(at))
  }
}

test "a quiet memory is passed over, even for one that's already named" {
  (words, other) = each(("Snow", 3), ("A card", 2))
  island = island_of(parse(winter.replace(words, "{words}\n> quiet")))
  expect stepped_over(island, :yearly, :middle, none) == other
  expect stepped_over(island, :yearly, :middle, other) == other
}

test "among only quiet memories, the choice is as if none were quiet" {
  plain = island_of(parse(winter))
  quiet = island_of(parse(winter.replace("\n", "\n> quiet\n")))
  named = each(0, 2, 3)
  expect stepped_over(quiet, :yearly, :middle, named)
    == stepped_over(plain, :yearly, :middle, named)
}

fn rows_for(log: Str) -> [Int?; 3] {
  quotes = quotes_for(island_of(parse(log)))
  [quotes.yearly, quotes.middle, quotes.daily]
}

test "a row with no chosen quotation avoids another row's, above it or below" {
  log = "2019-01-10 Came\n2019-05-20 Beans\n2019-08-02 Plums\n2019-10-05 Left"
  expect rows_for(log.replace("Beans", "Beans\n> quote")) == [0, 2, 1]
  expect rows_for(log.replace("Plums", "Plums\n> quote")) == [0, 1, 2]
  expect rows_for(winter.replace("Snow", "Snow\n> quote")) == [0, 2, 3]
}

test "a row repeats a chosen quotation sooner than take a quiet memory" {
  log = winter.replace("Snow", "Snow\n> quiet").replace("A card", "A card\n> quote")
  expect rows_for(log) == [0, 3, 3]
}

test "the yearly row keeps to a quiet first memory, unless another is chosen" {
  log = winter.replace("Arrived", "Arrived\n> quiet")
  expect rows_for(log)[0] == 0
  expect rows_for(log.replace("Fireworks", "Fireworks\n> quote"))[0] == 1
}
