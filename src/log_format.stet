// Reads a log into a diary, and writes a diary as a log.
import time
import unicode
import ./calendar { coarsest_ruler, is_short }
import ./diary { Diary, Memory, Voice, most_names }
import ./mistakes { Mistake, Unreadable }
import ./quotes { Quotes }

// Writes the diary in the form that `parse` reads.
pub fn to_log(diary: Diary, with_notes: Bool = true) -> Text {
  var log = if diary.title is some(title) { "# {title}\n" } else { "" }
  for memory in diary.memories {
    // Words that begin like a separator need a real one before them.
    separator = if separator_in(" {memory.text}") == " " { " " } else { " - " }
    log.add("{memory.date}{separator}{memory.text}\n")
    if with_notes { log.add(note_lines(memory)) }
  }

  log
}

fn note_lines(memory: Memory) -> Text {
  name_line = if memory.name is some(name) { "> name: {name}\n" } else { "" }
  name_line + match memory.voice {
    :plain => ""
    :quoted => "> quote\n"
    :quiet => "> quiet\n"
  }
}

// Reads one memory from each line. Lines that begin with # are comments, and a comment that comes
// before everything else is the title. A line that begins with > is a note on the memory above it.
pub fn parse(log: [u8]) -> Diary {
  var title: Text? = none, memories = List<Memory>(), number = 0
  var names = Set<Text>(), quote_lines = List<(Int, time.Date)>()
  for bytes in with_plain_lines(log).split('\n') {
    number += 1
    line = tidy(bytes.utf8() else fail Unreadable.line(number, :not_utf8))
    if line.starts_with("#") {
      comment = words_of_comment(line)
      if title is none and memories.is_empty() and not comment.is_empty() { title = comment }
    } else if line.starts_with(">") {
      if memories.is_empty() { fail Unreadable.line(number, :stray_note) }
      edit memory = memories[memories.size - 1]
      note = parse_note(line) catch mistake { fail Unreadable.line(number, mistake) }
      add_note(edit memory, note, edit names) catch mistake {
        fail Unreadable.line(number, mistake)
      }

      if note is :voice(:quoted) { quote_lines.push((number, memory.date)) }
    } else if not line.is_empty() {
      memories.push(parse_memory(line) catch mistake { fail Unreadable.line(number, mistake) })
    }
  }

  if memories.is_empty() { fail Unreadable.empty }
  diary = Diary(title, memories)

  // Which row can take a quotation depends on the first and last days, which weren't known before.
  var rows = Quotes {}
  for (line, date) in quote_lines {
    if not rows.add(line, coarsest_ruler(diary, date)) {
      mistake: Mistake = if is_short(diary) { :too_many_weekly_quotes } else { :too_many_quotes }
      fail Unreadable.line(line, mistake)
    }
  }

  diary
}

// The number of the line that chose this name, in a log that `parse` accepts. A diary doesn't keep
// it, since nothing on a poster may depend on how the log was laid out.
pub fn line_of_name(log: [u8], name: Str) -> Int? {
  for at, line in with_plain_lines(log).split('\n').list() {
    note = parse_note(tidy(line.utf8_lossy())) catch _ { continue }
    if note == :name(name) { return at + 1 }
  }

  none
}

// Whether any line has a date and words, even if the file has mistakes or isn't in UTF-8.
pub fn has_a_memory(file: [u8]) -> Bool {
  has_a_memory_in_utf8(file)
    or file.has(0) and [false, true].any(is_big_endian => {
      has_a_memory_in_utf8(from_utf16(file, is_big_endian))
    })
}

// This drops NULs, so it also gets the dates and marks out of UTF-32.
fn from_utf16(file: [u8], is_big_endian: Bool) -> Text {
  var units = List<u16>()
  for pair in file.chunks(2) {
    unit = if is_big_endian { pair.be16(0) } else { pair.le16(0) }
    if unit is some(code) and code != 0 { units.push(code) }
  }

  Text.from_utf16(units)
}

fn has_a_memory_in_utf8(file: [u8]) -> Bool {
  // A soft break between a date and its words is a mistake, but the file is still someone's log.
  with_plain_returns(file).split('\n').any(line => {
    is_an_entry(line)
      or soft_breaks.any(soft_break => line.contains(soft_break))
        and with_plain_lines(line).split('\n').any(part => is_an_entry(part))
  })
}

fn is_an_entry(line: [u8]) -> Bool {
  _ = parse_entry(tidy(line.utf8_lossy())) catch _ { return false }
  true
}

// The rest of Unicode's line breaks, such as a word processor's for Shift+Enter.
const soft_breaks: List<Text> = ["\u{b}", "\u{c}", "\u{85}", "\u{2028}", "\u{2029}"]

// Drops a byte-order mark, and turns each CR LF, lone CR or soft break into an LF.
fn with_plain_lines(log: [u8]) -> List<u8> {
  var plain = with_plain_returns(log)
  for soft_break in soft_breaks { plain = plain.replace(soft_break, "\n") }
  plain
}

fn with_plain_returns(log: [u8]) -> List<u8> {
  (log.strip_prefix("\u{feff}") else log).replace("\r\n", "\n").replace("\r", "\n")
}

// Trims the text, and leaves one space between its words.
pub fn tidy(text: Str) -> Text { unicode.words(text).join(" ") }

// Drops the #s that open a comment, and any that stand apart at either end, as in "## Flat ##".
fn words_of_comment(line: Str) -> Text {
  (_, comment) = unicode.split_prefix_where(line, letter => letter == '#')
  words = unicode.words(comment)
  first = words.find_where(word => not is_all_hashes(word)) else return ""
  last = words.find_last_where(word => not is_all_hashes(word)) else panic("the first is one")
  words[first..=last].join(" ")
}

fn is_all_hashes(word: Str) -> Bool { word.bytes.all(byte => byte == '#') }

const date_size = "2019-04-27".size

// What may stand between a date and its words. The first that matches is taken. A mark that
// touches only the words is part of them, as in "2020-01-01 -5 outside".
const dashes: List<Text> = ["-", "–", "—"]
const marks: List<Text> = dashes + [":", ",", "|"]
const separators: List<Text> = marks.map(mark => " {mark} ") + marks + [" "]

fn separator_in(after_date: Str) -> Text? {
  separators.first_where(separator => after_date.starts_with(separator))
}

// A line with a date and something after it. One is enough to make a file a log that --out has to
// spare, so any stricter rule belongs in `parse_memory`.
data Entry { date: time.Date, text: Text }

fn parse_entry(line: Str) -> Entry {
  date = time.Date.parse(line.first_bytes(date_size)) else fail Mistake.no_date
  rest = line[date_size..]
  if rest.is_empty() { fail Mistake.no_words }
  separator = separator_in(rest) else fail Mistake.no_date
  text = rest.trim_prefix(separator).trim()
  if text.is_empty() { fail Mistake.no_words }
  Entry { date, text }
}

fn parse_memory(line: Str) -> Memory {
  Entry { date, text } = parse_entry(line)
  if is_dash_and_digit(line[date_size..]) { fail Mistake.date_runs_on }
  if marks.has(text) { fail Mistake.no_words }
  if has_a_buried_note(text) { fail Mistake.buried_note }
  Memory { date, text }
}

// As in "2020-01-01-05 Crete", which is likely to be a range of days.
fn is_dash_and_digit(after_date: Str) -> Bool {
  dashes.any(dash => {
    after_date.strip_prefix(dash) is some(rest)
      and rest.chars.first() is some(letter)
      and unicode.is_digit(letter)
  })
}

// Whether the text has what looks like a note, however it's spaced or capitalized.
fn has_a_buried_note(text: Str) -> Bool {
  text.split('>').list()[1..].any(after => {
    (_, note) = unicode.split_prefix_where(after, letter => not is_visible(letter))
    (word, rest) = unicode.split_prefix_where(note, letter => unicode.is_letter(letter))
    match unicode.lower(word) {
      "quiet" | "quote" => true
      "name" => rest.trim_start().starts_with(":")
      else => false
    }
  })
}

const empty_braille_cell: Char = '\u{2800}'

fn is_visible(letter: Char) -> Bool {
  if letter.is_space() or letter == empty_braille_cell { return false }
  not unicode.is_default_ignorable(letter) and unicode.category(letter) is not :control | :format
}

type Note = name(Text) | voice(Voice)

fn parse_note(line: Str) -> Note {
  note = (line.strip_prefix(">") else fail Mistake.unknown_note).trim()
  if note == "quote" { return :voice(:quoted) }
  if note == "quiet" { return :voice(:quiet) }
  name = (note.strip_prefix("name:") else fail Mistake.unknown_note).trim()
  if not name.chars.any(letter => is_visible(letter)) { fail Mistake.empty_name }
  if has_a_buried_note(name) { fail Mistake.buried_note }
  :name(name)
}

// `names` has a key for each name that the log has chosen so far.
fn add_note(edit memory: Memory, note: Note, edit names: Set<Text>) {
  match note {
    :name(name) => {
      key = unicode.name_key(name)
      if memory.name is not none { fail Mistake.repeated_note }
      if names.has(key) { fail Mistake.repeated_name }
      if names.size == most_names { fail Mistake.too_many_names }
      names.add(key)
      memory.name = name
    }
    :voice(voice) => {
      if memory.voice == voice { fail Mistake.repeated_note }
      if memory.voice is not :plain { fail Mistake.quiet_and_quote }
      memory.voice = voice
    }
  }
}
