import random
import ./helpers { diary_with, island_of }

fn back_of(island: Island) -> Text {
  var rng = random.new(0)
  draw(island, inks.varieties[0], edit rng).xml()
}

test "each row names its memory and then gives its own yield" {
  island =
    island_of(diary.parse("2019-11-20 Came\n2020-02-01 Snow\n2020-02-14 A card\n2020-03-05 Left"))
  measured = Survey(island)
  page = back_of(island)
  wanted = [
    "Set the first peg at 20 November 2019:",
    "“Came”",
    "Sown yearly, yields {measured.yearly.miles} miles.",
    "The yearly ruler stepped over 1 February 2020:",
    "“Snow”",
    "Sown monthly, yields {measured.monthly.miles} miles.",
    "The monthly ruler stepped over 14 February 2020:",
    "“A card”",
    "Sown daily, yields {measured.daily.miles} miles.",
  ]
  expect wanted.map(words => page.find_bytes(words) else panic("{words} is missing")).is_sorted()
}

test "a ruler that missed nothing isn't said to have" {
  expect not back_of(island_of(diary_with([:years]))).contains("stepped over")
}

test "the aftercare gives the longest silence" {
  expect aftercare_advice(diary_with([:next_day, :season, :weeks]))
    .starts_with("After 21 December 2019 the ground lay fallow for 99 days.")
  expect aftercare_advice(diary_with([:next_day])).starts_with("This ground never lay fallow")
}

test "a memory with no spaces in it is quoted whole, if it fits in three lines" {
  page = back_of(island_of(diary.parse("2020-01-01 {"雨".repeat(35)}")))
  expect page.count("雨") == 35 and page.count("”") == 1
}

table Piece | text: Str {
  short     | " to"
  long      | " Llanfairpwllgwyngyllgogerychwyrndrobwll"
  link      | " https://example.com/a/long/way/round/to/the/sea"
  unspaced  | "引っ越しの日は雨"
}

test "a quotation is always closed, and only cut short on its third line" (pieces: List<Piece>) {
  set_time_limit(120s)
  written = "Went{pieces.map(piece => piece.text).join("")}"
  page = back_of(island_of(diary.parse("2020-01-01 {written}")))
  (_, some(opened)) = page.cut_text("“") else panic("the first memory is quoted")
  (quotation, closed) = opened.cut_text("”")
  expect closed is not none

  lines = quotation.split_text("</text>").map(line => "{line.cut_last('>').1 else line}")
  shown = lines.join("").replace(" ", "")
  whole = written.replace(" ", "")
  expect lines.size <= 3
  expect shown == whole
    or (lines.size == 3 and shown.ends_with("…") and whole.starts_with(shown.trim_suffix("…")))
}
