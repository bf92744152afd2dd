// Parts a file into lines. The search for a log that --out has to spare uses this too, so it
// refuses nothing.
import unicode

// The rest of Unicode's line breaks, such as a word processor's for Shift+Enter.
pub const soft_breaks: List<Text> = ["\u{b}", "\u{c}", "\u{85}", "\u{2028}", "\u{2029}"]

// Drops a byte-order mark, and turns each CR LF, lone CR or soft break into an LF.
pub fn with_plain_lines(log: [u8]) -> List<u8> {
  var plain = with_plain_returns(log)
  for soft_break in soft_breaks { plain = plain.replace(soft_break, "\n") }
  plain
}

pub fn with_plain_returns(log: [u8]) -> List<u8> {
  (log.strip_prefix("\u{feff}") else log).replace("\r\n", "\n").replace("\r", "\n")
}

// Trims the text, and leaves one space between its words.
pub fn tidy(text: Str) -> Text { unicode.words(text).join(" ") }
