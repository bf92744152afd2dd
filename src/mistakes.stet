// Why a log is refused, in the words that its writer sees.
import ./calendar { most_days_by_weeks }
import ./diary { most_names }

const no_row_left = "no row is left for this quotation: one can be from 1 January or the log's first or last day, and two from other days"

pub table Mistake        | message: Str {
  not_utf8               | "this isn't UTF-8 text"
  no_date                | "expected a real date and then a memory, as in: 2019-04-27 Found the blue ball"
  no_words               | "there's a date here, but no memory after it"
  date_runs_on           | "a dash joins this date to a number, so give just one date, and a space before the memory"
  unknown_note           | "expected a note, which is one of: > name: Some Name, > quote, > quiet"
  buried_note            | "a note needs its own line, under its memory"
  stray_note             | "there's a note here, but no memory above it"
  repeated_note          | "this memory already has a note of this kind"
  empty_name             | "there's no name after name:"
  repeated_name          | "another place already has this name"
  too_many_names         | "no more than {most_names} places can be named"
  no_room                | "the sea has no room for this name, so try a shorter one, or another seed"
  quiet_and_quote        | "a memory can't be both quiet and quoted"
  too_many_quotes        | "{no_row_left}, but only one of those from the first of a month"
  too_many_weekly_quotes | "{no_row_left}, but in a log of {most_days_by_weeks} days or fewer, only one of those from the same day of the week as the log's first"
}

pub type Unreadable = empty | line(number: Int, mistake: Mistake)

pub fn Unreadable.message(self) -> Text {
  match self {
    :empty => "the log has no memories in it"
    :line(number, mistake) => "line {number}: {mistake.message}"
  }
}
