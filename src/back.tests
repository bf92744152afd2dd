import random
import ./helpers { diary_with, island_of }
import ./log_format { parse }
import ./mistakes { Unreadable }

fn back_of(island: Island) -> Text {
  var rng = random.new(0)
  draw(island, inks.varieties[0], edit rng).xml()
}

test "each row names its memory and then gives its own yield" {
  island = island_of(parse("2019-11-20 Came\n2020-02-01 Snow\n2020-02-14 A card\n2020-03-05 Left"))
  measured = Survey(island)
  page = back_of(island)
  wanted = [
    "Set the first peg at 20 November 2019:",
    "“Came”",
    "Sown yearly, yields {measured.yearly.miles} miles.",
    "The yearly ruler stepped over 1 February 2020:",
    "“Snow”",
    "Sown monthly, yields {measured.middle.miles} miles.",
    "The monthly ruler stepped over 14 February 2020:",
    "“A card”",
    "Sown daily, yields {measured.daily.miles} miles.",
  ]
  expect wanted.map(words => page.find_bytes(words) else panic("{words} is missing")).is_sorted()
}

test "a ruler that missed nothing isn't said to have" {
  expect not back_of(island_of(diary_with([:years]))).contains("stepped over")
}

test "the aftercare gives the longest silence" {
  expect aftercare_advice(diary_with([:next_day, :season, :weeks]))
    .starts_with("After 21 December 2019 the ground lay fallow for 99 days.")
  expect aftercare_advice(diary_with([:next_day])).starts_with("This ground never lay fallow")
}

test "a memory with no spaces in it is quoted whole, if it fits in three lines" {
  page = back_of(island_of(parse("2020-01-01 {"雨".repeat(35)}")))
  expect page.count("雨") == 35 and page.count("”") == 1
}

test "a quotation with ten hearts wraps as one with ten smiles does" {
  (heart, smile) = ("❤\u{fe0f}", "😊")
  log = """
    2019-01-05 Moved in
    2019-05-11 She said yes {heart.repeat(10)} and we danced on the sand until the tide came in
    2019-09-07 Left
    """
  quotations = [log, log.replace(heart, smile)].map(written => {
    page = back_of(island_of(parse(written)))
    (_, some(rest)) = page.cut_text("“She said yes") else panic("the middle memory is quoted")
    rest.cut_text("”").0.replace(heart, smile)
  })

  expect quotations[0] == quotations[1]
}

table Piece | text: Str {
  short     | " to"
  long      | " Llanfairpwllgwyngyllgogerychwyrndrobwll"
  link      | " https://example.com/a/long/way/round/to/the/sea"
  unspaced  | "引っ越しの日は雨"
}

test "a quotation is always closed, and only cut short on its third line" (pieces: List<Piece>) {
  set_time_limit(120s)
  written = "Went{pieces.map(piece => piece.text).join("")}"
  page = back_of(island_of(parse("2020-01-01 {written}")))
  (_, some(opened)) = page.cut_text("“") else panic("the first memory is quoted")
  (quotation, closed) = opened.cut_text("”")
  expect closed is not none

  lines = quotation.split_text("</text>").map(line => "{line.cut_last('>').1 else line}")
  shown = lines.join("").replace(" ", "")
  whole = written.replace(" ", "")
  expect lines.size <= 3
  expect shown == whole
    or (lines.size == 3 and shown.ends_with("…") and whole.starts_with(shown.trim_suffix("…")))
}

// The log begins and ends on the first of a month, so those days count as the yearly ruler's.
table Day    | date: Str    | long: Str          | rows: List<Int> {
  first_day  | "2019-11-01" | "1 November 2019"  | [0]
  december   | "2019-12-01" | "1 December 2019"  | [1]
  christmas  | "2019-12-25" | "25 December 2019" | [1, 2]
  new_year   | "2020-01-01" | "1 January 2020"   | [0]
  february   | "2020-02-01" | "1 February 2020"  | [1]
  valentines | "2020-02-14" | "14 February 2020" | [1, 2]
  last_day   | "2020-03-01" | "1 March 2020"     | [0]
}

// Whether each of these days can have a row of its own, by trying every way.
fn can_be_seated(days: [Day], taken: [Int] = []) -> Bool {
  day = days.first() else return true
  day.rows.any(row => not taken.has(row) and can_be_seated(days[1..], taken + [row]))
}

test "every chosen quotation is in the right row, or the first that doesn't fit is refused" (
  choices: [Day?; 4],
) {
  set_time_limit(120s)
  days = choices.filter_map(day => day)
  quoted = List.filled_by(days.size, at => "{days[at].date} Chosen {at}\n> quote\n").join("")
  log = "2019-11-01 Came\n{quoted}2020-01-20 Snow\n2020-03-01 Left"
  for count in 1..=days.size {
    if not can_be_seated(days[..count]) {
      expect parse(log) fails Unreadable.line(1 + 2 * count, :too_many_quotes)
      return
    }
  }

  rows = back_of(island_of(parse(log))).split_text("Sown ")
  for at, day in days {
    is_latest = not List.filled_by(days.size, other => other).any(other => {
      days[other].rows.has(2) and (days[other].date, other) > (day.date, at)
    })

    (row, lead) = match day {
      :first_day => (0, "Set the first peg at")
      :new_year | :last_day => (0, "Set a peg at")
      :christmas | :valentines if is_latest => (2, "The monthly ruler stepped over")
      else => (1, "The yearly ruler stepped over")
    }

    expect rows[row].contains(">{lead} {day.long}:<") and rows[row].contains("“Chosen {at}”")
  }
}
