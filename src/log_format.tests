import ./helpers { Ending, Mark, SampleLine, log_of, text_of }
import ./log_search { has_a_memory }

test "memories are sorted by date, and those of one day keep their order" {
  diary = parse("2020-03-01 c\n2019-01-05 b\n2019-01-05 a\n")
  expect to_log(diary) == "2019-01-05 b\n2019-01-05 a\n2020-03-01 c\n"
}

test "only a comment at the top is the title" {
  expect parse("#\n# Old  Dog\n# a note\n2020-01-01 a").title == "Old Dog"
  expect parse("2020-01-01 a\n# a note").title is none
}

test "the usual separators, line endings and byte-order mark are accepted" {
  separator = each(" ", "\t", ": ", ",", " - ", " — ", " | ")
  expect to_log(parse("\u{feff}2020-02-29{separator}Leapt\r\n\r\n")) == "2020-02-29 Leapt\n"
}

expect parse("2020-01-01 -5 outside").memories[0].text == "-5 outside"

test "a line that can't be read is refused by its number" {
  expect parse("2020-01-01 a\n\n2021-02-29 b") fails Unreadable.line(3, :no_date)
  expect parse("2020-01-011 a") fails Unreadable.line(1, :no_date)
  expect parse("yesterday, über") fails Unreadable.line(1, :no_date)
  expect parse("2020-01-01") fails Unreadable.line(1, :no_words)
  expect parse("2020-01-01: ") fails Unreadable.line(1, :no_words)
  expect parse([0xff]) fails Unreadable.line(1, :not_utf8)
  expect parse("# Only a title\n") fails Unreadable.empty
}

test "whatever follows a date is refused, or reads back the same" (rest: Text) {
  diary = parse("2020-01-01 a{rest}") catch _ { return }
  expect parse(to_log(diary)) == diary
}

// With so few dates, most logs have ties.
type Day = Int where 1 <= it <= 3

test "every line of a log is read, and ties stay as they were written" (
  first: Day,
  rest: List<Day>,
) {
  days = [first] + rest
  lines = List.filled_by(days.size, at => "2020-01-0{days[at]} Entry {at}\n")
  var wanted = ""
  for day in 1..=3 {
    for at, line in lines {
      if days[at] == day { wanted.add(line) }
    }
  }

  expect to_log(parse(lines.join(""))) == wanted
}

test "a log with the line endings of an old Mac keeps its memories apart" {
  expect to_log(parse("2020-01-01 Came\r2021-01-05 Left\r")) == "2020-01-01 Came\n2021-01-05 Left\n"
}

test "however each line ends, it's read and counted as one line" (
  lines: List<(SampleLine, Ending)>,
) {
  log = log_of(lines)
  walks = lines.count(((line, _)) => line is :memory)
  expect parse("{log}2020-01-01 Walk").memories.map(memory => memory.text)
    == List.filled(walks + 1, "Walk")
  expect parse("{log}Undated") fails Unreadable.line(lines.size + 1, :no_date)
}

test "however each line ends, a note is obeyed and can be found by its line" (ends: [Ending; 4]) {
  [a, b, c, d] = ends.map(ending => ending.text)[..] else panic("there are four")
  log = "# Flat{a}2020-01-01 Funeral{b}> quiet{c}> name: Rest{d}2020-01-02 Left"
  expect to_log(parse(log))
    == "# Flat\n2020-01-01 Funeral\n> name: Rest\n> quiet\n2020-01-02 Left\n"
  expect line_of_name(log, "Rest") == 4
}

test "a title keeps a # that's part of a word" {
  title = each("Learning C#", "#1 Dog")
  expect parse("# {title}\n2020-01-01 a").title == title
}

test "a title's words are kept as written, whatever marks the heading" (marks: List<Mark>) {
  title = tidy(text_of(marks))
  words = title.words().list()
  if words.is_empty()
      or [words[0], words[words.size - 1]].any(word => word.count("#") == word.size) {
    return  // A word that's all #s, at either end, is one of the heading's marks.
  }

  heading = each("# {title}", "## {title} ##", "# # {title} # #")
  expect parse("{heading}\n2020-01-01 a").title == title
}

test "a dash may touch the date" {
  expect parse("2020-01-01—Moved in").memories[0].text == "Moved in"
}

test "a range of days isn't read as a date and a number" {
  log = "2019-12-30-Packed\n2020-01-01-05 Crete\n2020-01-06 Flew home\n"
  expect parse(log) fails Unreadable.line(2, :date_runs_on)
}

test "a dash alone is no memory, though --out spares its log" {
  expect has_a_memory("2020-01-01 -")
  expect parse("2020-01-01 -") fails Unreadable.line(1, :no_words)
}

test "each mark may follow the date, touching it or between spaces" {
  mark = each(":", ",", "-", "–", "—", "|")
  separator = each("{mark}", "{mark} ", " {mark} ")
  expect parse("2020-01-01{separator}Moved in").memories[0].text == "Moved in"
}

fn Mark.is_dash(self) -> Bool { self is :hyphen | :en_dash | :em_dash }
fn Mark.separates(self) -> Bool { @is_dash() or self is :colon | :comma | :bar }

test "after a date, words are read unless a dash joins a digit to it, and a mark alone never is" {
  after = [each(Mark.all), each(Mark.all), each(Mark.all), each(Mark.space, Mark.hyphen)]
  line = "2020-01-01{text_of(after)}"
  if after[0].is_dash() and after[1] is :digit {
    expect parse(line) fails Unreadable.line(1, _)
    expect has_a_memory(line)
  } else if after[0].separates() or after[0] is :space {
    diary = parse(line) catch why {
      expect why == :line(1, :no_words) and after.all(mark => mark.separates() or mark is :space)
      return
    }

    expect not Mark.all.any(mark => mark.separates() and diary.memories[0].text == mark.text)
    expect parse(to_log(diary)) == diary
  }
}

test "a memory that begins with a dash is printed so that it keeps it" {
  diary = parse("2020-01-01: - 5 outside")
  expect parse(to_log(diary)).memories[0].text == "- 5 outside"
}

test "a printed log reads back the same, whatever marks it has" (
  title: List<Mark>,
  memory: List<Mark>,
) {
  separator = each(" ", ":", " - ")
  diary = parse("#{text_of(title)}\n2020-01-01{separator}{text_of(memory)}.")
  expect parse(to_log(diary)) == diary
}
