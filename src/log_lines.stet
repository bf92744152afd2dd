// Parts a file into lines. The search for a log that --out has to spare uses this too, so it
// refuses nothing.
import unicode

// CR LF comes before CR, so that it's taken as one break.
const returns: List<Text> = ["\n", "\r\n", "\r"]

// The rest of Unicode's line breaks, such as a word processor's for Shift+Enter.
const soft_breaks: List<Text> = ["\u{b}", "\u{c}", "\u{85}", "\u{2028}", "\u{2029}"]
const all_breaks: List<Text> = returns + soft_breaks

// A table by byte, which saves trying each break at each byte of a large file.
const may_start_a_break: List<Bool> =
  List.filled_by(256, byte => all_breaks.any(line_break => line_break[0] == byte))

// The first line is number 1. `bytes` has no break at its end.
pub data Line { number: Int, bytes: [u8] }

// The line's tidied words, even if it isn't all UTF-8.
pub fn Line.lossy_text(self) -> Text { tidy(@bytes.utf8_lossy()) }

pub fn Line.has_a_soft_break(self) -> Bool {
  soft_breaks.any(soft_break => @bytes.contains(soft_break))
}

// Trims the text, and leaves one space between its words.
pub fn tidy(text: Str) -> Text { unicode.words(text).join(" ") }

// The lines of a log, which end at any kind of break.
pub fn lines_of(file: [u8]) -> Lines { Lines(file, all_breaks) }

// Lines that end only at a return, and so may have soft breaks in them.
pub fn paragraphs_of(file: [u8]) -> Lines { Lines(file, returns) }

pub type Lines { rest: [u8]?, breaks: [Text], number: Int = 0 }

// Drops a byte-order mark.
fn Lines.new(file: [u8], breaks: [Text]) -> Lines {
  Lines { rest: file.strip_prefix("\u{feff}") else file, breaks }
}

pub Lines is Iterator {
  fn next(edit self) -> Line? {
    (bytes, rest) = cut_at_break(try @rest, @breaks)
    @rest = rest
    @number += 1
    Line { number: @number, bytes }
  }
}

// What comes before the first break, and what comes after it, if there is one.
fn cut_at_break(text: [u8], breaks: [Text]) -> ([u8], [u8]?) {
  from text

  for at, byte in text {
    if not may_start_a_break[byte] { continue }
    for line_break in breaks {
      if text[at..].starts_with(line_break) { return (text[..at], text[at + line_break.size..]) }
    }
  }

  (text, none)
}
