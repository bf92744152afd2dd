// Diaries and islands for the other tests to use.
import random
import time
import ./diary { Diary, Memory }
import ./island { Island }
import ./ruler { Ruler }
import ./shaping { island_from }
import ./shore { Point, Shore, Station }

// The time from one memory to the next.
pub table Gap | days: Int {
  same_day    | 0
  next_day    | 1
  few_days    | 3
  weeks       | 19
  season      | 100
  years       | 800
}

// A diary that starts on 20 December 2019, with one more memory after each gap.
pub fn diary_with(gaps: [Gap]) -> Diary {
  var date = time.Date { year: 2019, month: 12, day: 20 }
  var memories: List<Memory> = [Memory { date, text: "The beginning" }]
  for number, gap in gaps {
    date = days_after(date, gap.days)
    memories.push(Memory { date, text: "Memory {number}" })
  }

  Diary(none, memories)
}

pub const winter =
  "2019-11-20 Arrived\n2020-01-01 Fireworks\n2020-02-01 Snow\n2020-02-14 A card\n2020-03-05 Left"

pub fn island_of(diary: Diary, seed: Int = 0) -> Island {
  var rng = random.new(seed)
  island_from(diary, edit rng)
}

// Pegs for a ruler at these points of a shore. Every ruler stops at point 0.
pub fn stations_at(numbers: [Int], coarsest: Ruler) -> List<Station> {
  numbers.map(at => Station { at, coarsest: if at == 0 { :yearly } else { coarsest } })
}

// With just one peg, only the line itself can be at fault.
pub fn shore_of(points: [Point]) -> Shore { Shore(points, stations_at([0], :yearly)) }

// A few days of writing, near the first of a month. A diary of these has pegs in its coves and
// fjords, and close to its first and last pegs, which leaves the outlines little room.
pub data Burst { month: Month, day: NearbyDay, more: MoreMemories, is_one_day: Bool }

pub type NearbyDay = Int where -4 <= it <= 4
pub type MoreMemories = Int where 0 <= it <= 5

pub table Month | start: Str {
  new_year      | "2019-01-01"
  february      | "2019-02-01"
  next_year     | "2020-01-01"
}

// With a `routine`, there's also a memory at that interval, all the way through.
pub fn diary_of(bursts: [Burst], routine: Gap?) -> Diary {
  var dates = List<time.Date>()
  for burst in bursts {
    start = time.Date.parse(burst.month.start) else panic("a month starts on a date")
    for i in 0..=burst.more {
      dates.push(days_after(start, burst.day + if burst.is_one_day { 0 } else { i }))
    }
  }

  dates.sort()
  if routine is some(gap) and gap.days > 0 {
    days = time.days_between(dates[0], dates[dates.size - 1])
    for day in gap.days..days by gap.days { dates.push(days_after(dates[0], day)) }
  }

  Diary(none, dates.map(date => Memory { date, text: "Walk" }))
}

pub fn days_after(date: time.Date, days: Int) -> time.Date {
  date.plus_days(days) else panic("a test's diary ends before the year 9999")
}

// All that Unicode counts as a mandatory break.
pub table Ending | text: Str {
  unix           | "\n"
  windows        | "\r\n"
  old_mac        | "\r"
  soft_break     | "\u{b}"
  page_break     | "\u{c}"
  next_line      | "\u{85}"
  line           | "\u{2028}"
  paragraph      | "\u{2029}"
}

pub table SampleLine | text: Str {
  memory             | "2020-01-01 Walk"
  comment            | "# A note"
  blank              | " "
}

pub fn log_of(lines: [(SampleLine, Ending)]) -> Text {
  lines.map(((line, ending)) => "{line.text}{ending.text}").join("")
}

// Characters that mean something in a log, and two that don't.
pub table Mark | text: Str {
  hash         | "#"
  colon        | ":"
  comma        | ","
  hyphen       | "-"
  en_dash      | "–"
  em_dash      | "—"
  bar          | "|"
  space        | " "
  letter       | "a"
  digit        | "5"
}

pub fn text_of(marks: [Mark]) -> Text { marks.map(mark => mark.text).join("") }
