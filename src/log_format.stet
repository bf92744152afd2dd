// Reads a log into a diary, and writes a diary as a log. This is the strict reading, and the place
// for any new refusal, since the search for a log that --out has to spare doesn't use it.
import time
import unicode
import ./calendar { is_short }
import ./diary { Diary, Memory }
import ./entry { Entry, date_size, parse_entry, separator_in }
import ./log_lines { Line, lines_of, tidy }
import ./mistakes { Mistake, Unreadable }
import ./notes { add_note, has_a_buried_note, note_lines, parse_note }
import ./quotes { first_left_out }

// Writes the diary in the form that `parse` reads.
pub fn to_log(diary: Diary, with_notes: Bool = true) -> Text {
  var log = if diary.title is some(title) { "# {title}\n" } else { "" }
  for memory in diary.memories {
    // Words that begin like a separator need a real one before them.
    separator = if separator_in(" {memory.text}") == " " { " " } else { " - " }
    log.add("{memory.date}{separator}{memory.text}\n")
    if with_notes { log.add(note_lines(memory)) }
  }

  log
}

// Reads one memory from each line. Lines that begin with # are comments, and a comment that comes
// before everything else is the title. A line that begins with > is a note on the memory above it.
pub fn parse(log: [u8]) -> Diary {
  var draft = Draft {}
  for line in lines_of(log) {
    draft.add_line(line) catch mistake { fail Unreadable.line(line.number, mistake) }
  }

  if draft.memories.is_empty() { fail Unreadable.empty }
  diary = Diary(draft.title, draft.memories)

  // Which row can take a quotation depends on the first and last days, which weren't known before.
  if first_left_out(diary, draft.quote_notes.map(note => note.date)) is some(at) {
    mistake: Mistake = if is_short(diary) { :too_many_weekly_quotes } else { :too_many_quotes }
    fail Unreadable.line(draft.quote_notes[at].line, mistake)
  }

  diary
}

// What has been read of a log so far, in the order that it was written.
data Draft {
  title: Text? = none,
  memories: List<Memory> = [],
  name_keys: Set<Text> = Set(),
  quote_notes: List<QuoteNote> = [],
}

// The line of a `> quote`, and its memory's date.
data QuoteNote { line: Int, date: time.Date }

fn Draft.add_line(edit self, line: Line) {
  text = tidy(line.bytes.utf8() else fail Mistake.not_utf8)
  if text.starts_with("#") {
    comment = words_of_comment(text)
    if @title is none and @memories.is_empty() and not comment.is_empty() { @title = comment }
  } else if text.starts_with(">") {
    if @memories.is_empty() { fail Mistake.stray_note }
    edit memory = @memories[@memories.size - 1]
    note = parse_note(text)
    add_note(edit memory, note, edit @name_keys)
    if note is :voice(:quoted) {
      @quote_notes.push(QuoteNote { line: line.number, date: memory.date })
    }
  } else if not text.is_empty() {
    @memories.push(parse_memory(text))
  }
}

// The number of the line that chose this name, in a log that `parse` accepts. A diary doesn't keep
// it, since nothing on a poster may depend on how the log was laid out.
pub fn line_of_name(log: [u8], name: Str) -> Int? {
  for line in lines_of(log) {
    note = parse_note(line.lossy_text()) catch _ { continue }
    if note == :name(name) { return line.number }
  }

  none
}

// Drops the #s that open a comment, and any that stand apart at either end, as in "## Flat ##".
fn words_of_comment(line: Str) -> Text {
  (_, comment) = unicode.split_prefix_where(line, letter => letter == '#')
  words = unicode.words(comment)
  first = words.find_where(word => not is_all_hashes(word)) else return ""
  last = words.find_last_where(word => not is_all_hashes(word)) else panic("the first is one")
  words[first..=last].join(" ")
}

fn is_all_hashes(word: Str) -> Bool { word.bytes.all(byte => byte == '#') }

fn parse_memory(line: Str) -> Memory {
  Entry { date, text } = parse_entry(line)
  if is_dash_and_digit(line[date_size..]) { fail Mistake.date_runs_on }
  if entry.marks.has(text) { fail Mistake.no_words }
  if has_a_buried_note(text) { fail Mistake.buried_note }
  Memory { date, text }
}

// As in "2020-01-01-05 Crete", which is likely to be a range of days.
fn is_dash_and_digit(after_date: Str) -> Bool {
  entry.dashes.any(dash => {
    after_date.strip_prefix(dash) is some(rest)
      and rest.chars.first() is some(letter)
      and unicode.is_digit(letter)
  })
}
