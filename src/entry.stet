// The loosest reading of a line: a date, and something after it. One such line makes a file a log
// that --out has to spare, so don't tighten anything here. A stricter rule belongs in log_format.
import time
import ./mistakes { Mistake }

pub const date_size = "2019-04-27".size

// What may stand between a date and its words. The first that matches is taken. A mark that
// touches only the words is part of them, as in "2020-01-01 -5 outside".
pub const dashes: List<Text> = ["-", "–", "—"]
pub const marks: List<Text> = dashes + [":", ",", "|"]
const separators: List<Text> = marks.map(mark => " {mark} ") + marks + [" "]

pub fn separator_in(after_date: Str) -> Text? {
  separators.first_where(separator => after_date.starts_with(separator))
}

pub data Entry { date: time.Date, text: Text }

pub fn parse_entry(line: Str) -> Entry {
  date = time.Date.parse(line.first_bytes(date_size)) else fail Mistake.no_date
  rest = line[date_size..]
  if rest.is_empty() { fail Mistake.no_words }
  separator = separator_in(rest) else fail Mistake.no_date
  text = rest.trim_prefix(separator).trim()
  if text.is_empty() { fail Mistake.no_words }
  Entry { date, text }
}
