// Sets text so that it stays inside the room that it's given.
import markup
import time
import unicode
import zone
import unicode/wrapping
import ./inks

// These have the same widths, which `Style.width` estimates.
pub const fonts = "'Times New Roman', 'Liberation Serif', Times, serif"

pub type Anchor = start | middle | end

pub data Style {
  size: F64,
  ink: Text = inks.black,
  anchor: Anchor = :middle,
  spaced: Bool = false,  // with a fifth of the size between letters
  italic: Bool = false,
  bold: Bool = false,
}

pub fn Style.width(self, text: Str) -> F64 {
  var ems = 0.0
  for grapheme in unicode.graphemes(text) {
    ems += grapheme_width(grapheme) + if @spaced { 0.2 } else { 0.0 }
  }

  ems * @size * if @bold { 1.06 } else { 1.0 }
}

const emoji_width = 1.26

// An emoji that's joined from several keeps room for each, since a font may draw them apart.
fn grapheme_width(grapheme: Str) -> F64 {
  var ems = 0.0
  for letter in grapheme.chars { ems += letter_width(letter) }
  if grapheme.chars.any(letter => makes_an_emoji(letter)) { max(ems, emoji_width) } else { ems }
}

const emoji_codes: Set<Int> = codes_with("Emoji")

fn codes_with(property: Str) -> Set<Int> {
  var codes = Set<Int>()
  for range in (unicode.property_ranges(property) else panic("no such property")).chunks(2) {
    for code in range[0]..=range[1] { codes.add(code) }
  }

  codes
}

// A digit, # or * is only drawn as an emoji before U+FE0F or a keycap.
fn makes_an_emoji(letter: Char) -> Bool {
  Int(letter) >= 128 and (letter is '\u{fe0f}' | '\u{20e3}' or emoji_codes.has(Int(letter)))
}

fn letter_width(letter: Char) -> F64 {
  match letter {
    ' ' | 'i' | 'j' | 'l' | 't' | 'f' | '.' | ',' | '\'' => 0.28
    'r' | 's' | 'I' | '!' | '-' => 0.38
    'm' | 'w' => 0.76
    'M' | 'W' | '@' | '%' | '&' | '—' | '…' => 1.0
    'A'..='Z' => 0.7
    '!'..='~' => 0.5
    else => F64(unicode.char_width(letter)) * if unicode.is_upper(letter) { 0.85 } else { 0.63 }
  }
}

pub fn Style.write(self, text: Str, x: F64, y: F64) -> Html {
  slant = if @italic { "italic" } else { "normal" }
  spacing: Literal = if @spaced { ".2em" } else { "0" }
  weight = if @bold { "bold" } else { "normal" }
  """
    <text x="{x.to_fixed(1)}" y="{y.to_fixed(1)}" font-size="{@size.to_fixed(1)}" fill="{@ink}"
     text-anchor="{@anchor.name}" letter-spacing="{spacing}"
     font-style="{slant}" font-weight="{weight}">{text}</text>
    """
}

// Writes one line, in smaller type if it needs that. What won't fit at half size is cut short.
pub fn Style.write_within(self, text: Str, x: F64, y: F64, room: F64) -> Html {
  shown = @shorten(text, 2.0 * room)
  Style { ..self, size: @size * min(1.0, room / @width(shown)) }.write(shown, x, y)
}

// Ends the text with … if it's wider than `room`.
pub fn Style.shorten(self, text: Str, room: F64) -> Text {
  if @width(text) <= room { return text }
  var kept = "", used = @width("…")
  for letter in unicode.graphemes(text) {
    used += @width(letter)
    if used > room { break }
    kept.add(letter)
  }

  "{kept.trim_end()}…"
}

pub fn Style.wrap(self, text: Str, room: F64, most_lines: Int) -> List<Text> {
  var lines =
    wrapping.at_spaces(text, room, line => @width(line)).flat_map(line => @split(line, room))
  if lines.size > most_lines {
    rest = lines.split_off(most_lines - 1)
    lines.push(rest.join(" "))
  }

  lines.map(line => @shorten(line, room))
}

// Breaks a line between letters wherever it would be wider than `room`.
fn Style.split(self, line: Str, room: F64) -> List<Text> {
  var pieces = List<Text>(), piece = "", used = 0.0
  for letter in unicode.graphemes(line) {
    if used + @width(letter) > room and not piece.is_empty() {
      pieces.push(replace(edit piece, ""))
      used = 0.0
    }

    piece.add(letter)
    used += @width(letter)
  }

  pieces + [piece]
}

// Wraps the text between quotation marks, which are kept even if it's cut short.
pub fn Style.wrap_quoted(self, text: Str, room: F64, most_lines: Int) -> List<Text> {
  var lines = @wrap("“{text}", room - @width("”"), most_lines)
  lines[lines.size - 1].add("”")
  lines
}

pub fn Style.line_height(self) -> F64 { 1.2 * @size }

pub fn Style.write_lines(self, lines: [Text], x: F64, y: F64) -> List<Html> {
  List.filled_by(lines.size, i => @write(lines[i], x, y + @line_height() * F64(i)))
}

pub fn long_date(date: time.Date) -> Text { zone.format("%-d %B %Y", date.start_of_day()) }
