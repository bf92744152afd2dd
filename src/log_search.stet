// Looks for a log in a file that --out would replace. A log with mistakes in it is still someone's
// log, so this accepts far more than `log_format.parse` does. Making it stricter could lose one.
import ./entry { parse_entry }
import ./log_lines { Line, lines_of, paragraphs_of }

// Whether any line has a date and words, even if the file has mistakes or isn't in UTF-8.
pub fn has_a_memory(file: [u8]) -> Bool {
  has_a_memory_in_utf8(file)
    or file.has(0) and [false, true].any(is_big_endian => {
      has_a_memory_in_utf8(from_utf16(file, is_big_endian))
    })
}

// This drops NULs, so it also gets the dates and marks out of UTF-32.
fn from_utf16(file: [u8], is_big_endian: Bool) -> Text {
  var units = List<u16>()
  for pair in file.chunks(2) {
    unit = if is_big_endian { pair.be16(0) } else { pair.le16(0) }
    if unit is some(code) and code != 0 { units.push(code) }
  }

  Text.from_utf16(units)
}

// A soft break between a date and its words is a mistake, but the file is still someone's log. So
// each paragraph is tried whole, and then line by line.
fn has_a_memory_in_utf8(file: [u8]) -> Bool {
  paragraphs_of(file).any(paragraph => {
    is_an_entry(paragraph)
      or paragraph.has_a_soft_break() and lines_of(paragraph.bytes).any(line => is_an_entry(line))
  })
}

fn is_an_entry(line: Line) -> Bool {
  _ = parse_entry(line.lossy_text()) catch _ { return false }
  true
}
