const plain = Style { size: 10.0 }

expect plain.shorten("banana", 30.0) == "banana"
expect plain.shorten("bananas", 30.0) == "bana…"
expect plain.wrap("one dog and one bone and", 40.0, 2) == ["one dog", "and on…"]
expect long_date(time.Date { year: 2019, month: 4, day: 7 }) == "7 April 2019"

test "wrapped text stays inside its box" (words: List<Text>) {
  lines = plain.wrap(words.join(" "), 60.0, 3)
  expect lines.size <= 3 and lines.all(line => plain.width(line) < 60.001)
}

// Chromium draws an emoji 1.245 times as wide as its type size, with Noto Color Emoji.
const drawn_emoji = 12.45

test "each emoji gets the room that it's drawn in, however it's typed" {
  ranges = unicode.property_ranges("Emoji") else panic("Unicode has that property")
  for range in ranges.chunks(2) {
    for code in range[0]..=range[1] {
      letter = Char.of(u32(code)) else panic("an emoji is a character")
      expect code < 128 or plain.width("{letter}") >= drawn_emoji
      expect drawn_emoji <= plain.width("{letter}\u{fe0f}") <= plain.width("😊")
    }
  }
}

table Emoji | text: Str {
  heart     | "❤\u{fe0f}"
  rain      | "🌧"
  keycap    | "1\u{fe0f}\u{20e3}"
  flag      | "🇬🇷"
  toned     | "☝🏽"
  joined    | "❤\u{fe0f}\u{200d}🔥"
  smile     | "😊"
}

test "a row of emoji is drawn inside its room, wrapped or cut short" (row: List<Emoji>) {
  text = row.map(emoji => emoji.text).join("")
  for line in plain.wrap(text, 60.0, 3) + [plain.shorten(text, 60.0)] {
    expect drawn_emoji * F64(unicode.grapheme_count(line.trim_suffix("…"))) <= 60.0
  }
}

expect plain.width("#1 *") == plain.width("ab c")
