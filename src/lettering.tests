const plain = Style { size: 10.0 }

expect plain.shorten("banana", 30.0) == "banana"
expect plain.shorten("bananas", 30.0) == "bana…"
expect plain.wrap("one dog and one bone and", 40.0, 2) == ["one dog", "and on…"]
expect long_date(time.Date { year: 2019, month: 4, day: 7 }) == "7 April 2019"

test "wrapped text stays inside its box" (words: List<Text>) {
  lines = plain.wrap(words.join(" "), 60.0, 3)
  expect lines.size <= 3 and lines.all(line => plain.width(line) < 60.001)
}
