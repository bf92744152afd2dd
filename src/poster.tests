import time
import ./helpers { days_after }

test "the seed changes the poster, and is printed on it" {
  log = diary.parse("2020-01-01 Came\n2021-06-05 Went")
  expect draw(log, 41) == draw(log, 41) and draw(log, 41) != draw(log, 42)
  expect draw(log, 41).contains("SEED No. 41<")
}

test "nothing in the log becomes markup" {
  hostile = "</text></title><script>\u{1}&"
  picture = draw(diary.parse("# {hostile}\n2020-01-01 {hostile}"), 0)
  expect picture.contains("&lt;script&gt;\u{fffd}&amp;")
  expect not picture.contains("<script") and not picture.has(1)
}

table Era  | start: Str {
  earliest | "0000-01-01"
  epoch    | "1969-12-29"
  leap_day | "2000-02-26"
  latest   | "9999-12-25"
}

type Weekday = Int where 0 <= it <= 6

test "no log is refused, whatever its words, dates and seed" (
  era: Era,
  title: Text?,
  entries: [(Weekday, Text); 5],
  seed: Int,
) {
  set_time_limit(120s)
  start = time.Date.parse(era.start) else panic("an era starts on a date")
  memories =
    entries.map(((day, text)) => diary.Memory { date: days_after(start, day), text: "{text}." })
  expect draw(Diary(title, memories), seed).ends_with("</svg>\n")
}
