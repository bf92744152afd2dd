import ./helpers { Ending, SampleLine, log_of }
import ./log_search { has_a_memory }

test "memories are sorted by date, and those of one day keep their order" {
  diary = parse("2020-03-01 c\n2019-01-05 b\n2019-01-05 a\n")
  expect to_log(diary) == "2019-01-05 b\n2019-01-05 a\n2020-03-01 c\n"
}

test "only a comment at the top is the title" {
  expect parse("#\n# Old  Dog\n# a note\n2020-01-01 a").title == "Old Dog"
  expect parse("2020-01-01 a\n# a note").title is none
}

test "the usual separators, line endings and byte-order mark are accepted" {
  separator = each(" ", "\t", ": ", ",", " - ", " — ", " | ")
  expect to_log(parse("\u{feff}2020-02-29{separator}Leapt\r\n\r\n")) == "2020-02-29 Leapt\n"
}

expect parse("2020-01-01 -5 outside").memories[0].text == "-5 outside"

test "a line that can't be read is refused by its number" {
  expect parse("2020-01-01 a\n\n2021-02-29 b") fails Unreadable.line(3, :no_date)
  expect parse("2020-01-011 a") fails Unreadable.line(1, :no_date)
  expect parse("yesterday, über") fails Unreadable.line(1, :no_date)
  expect parse("2020-01-01") fails Unreadable.line(1, :no_words)
  expect parse("2020-01-01: ") fails Unreadable.line(1, :no_words)
  expect parse([0xff]) fails Unreadable.line(1, :not_utf8)
  expect parse("# Only a title\n") fails Unreadable.empty
}

test "whatever follows a date is refused, or reads back the same" (rest: Text) {
  diary = parse("2020-01-01 a{rest}") catch _ { return }
  expect parse(to_log(diary)) == diary
}

// With so few dates, most logs have ties.
type Day = Int where 1 <= it <= 3

test "every line of a log is read, and ties stay as they were written" (
  first: Day,
  rest: List<Day>,
) {
  days = [first] + rest
  lines = List.filled_by(days.size, at => "2020-01-0{days[at]} Entry {at}\n")
  var wanted = ""
  for day in 1..=3 {
    for at, line in lines {
      if days[at] == day { wanted.add(line) }
    }
  }

  expect to_log(parse(lines.join(""))) == wanted
}

test "a log with the line endings of an old Mac keeps its memories apart" {
  expect to_log(parse("2020-01-01 Came\r2021-01-05 Left\r")) == "2020-01-01 Came\n2021-01-05 Left\n"
}

test "however each line ends, it's read and counted as one line" (
  lines: List<(SampleLine, Ending)>,
) {
  log = log_of(lines)
  walks = lines.count(((line, _)) => line is :memory)
  expect parse("{log}2020-01-01 Walk").memories.map(memory => memory.text)
    == List.filled(walks + 1, "Walk")
  expect parse("{log}Undated") fails Unreadable.line(lines.size + 1, :no_date)
}

test "however each line ends, a note is obeyed and can be found by its line" (ends: [Ending; 4]) {
  [a, b, c, d] = ends.map(ending => ending.text)[..] else panic("there are four")
  log = "# Flat{a}2020-01-01 Funeral{b}> quiet{c}> name: Rest{d}2020-01-02 Left"
  expect to_log(parse(log))
    == "# Flat\n2020-01-01 Funeral\n> name: Rest\n> quiet\n2020-01-02 Left\n"
  expect line_of_name(log, "Rest") == 4
}

test "a title keeps a # that's part of a word" {
  title = each("Learning C#", "#1 Dog")
  expect parse("# {title}\n2020-01-01 a").title == title
}

// Characters that mean something in a log, and two that don't.
table Mark | text: Str {
  hash     | "#"
  colon    | ":"
  comma    | ","
  hyphen   | "-"
  en_dash  | "–"
  em_dash  | "—"
  bar      | "|"
  space    | " "
  letter   | "a"
  digit    | "5"
}

fn text_of(marks: [Mark]) -> Text { marks.map(mark => mark.text).join("") }

test "a title's words are kept as written, whatever marks the heading" (marks: List<Mark>) {
  title = tidy(text_of(marks))
  words = title.words().list()
  if words.is_empty()
      or [words[0], words[words.size - 1]].any(word => word.count("#") == word.size) {
    return  // A word that's all #s, at either end, is one of the heading's marks.
  }

  heading = each("# {title}", "## {title} ##", "# # {title} # #")
  expect parse("{heading}\n2020-01-01 a").title == title
}

test "a dash may touch the date" {
  expect parse("2020-01-01—Moved in").memories[0].text == "Moved in"
}

test "a range of days isn't read as a date and a number" {
  log = "2019-12-30-Packed\n2020-01-01-05 Crete\n2020-01-06 Flew home\n"
  expect parse(log) fails Unreadable.line(2, :date_runs_on)
}

test "a dash alone is no memory, though --out spares its log" {
  expect has_a_memory("2020-01-01 -")
  expect parse("2020-01-01 -") fails Unreadable.line(1, :no_words)
}

test "each mark may follow the date, touching it or between spaces" {
  mark = each(":", ",", "-", "–", "—", "|")
  separator = each("{mark}", "{mark} ", " {mark} ")
  expect parse("2020-01-01{separator}Moved in").memories[0].text == "Moved in"
}

fn Mark.is_dash(self) -> Bool { self is :hyphen | :en_dash | :em_dash }
fn Mark.separates(self) -> Bool { @is_dash() or self is :colon | :comma | :bar }

test "after a date, words are read unless a dash joins a digit to it, and a mark alone never is" {
  after = [each(Mark.all), each(Mark.all), each(Mark.all), each(Mark.space, Mark.hyphen)]
  line = "2020-01-01{text_of(after)}"
  if after[0].is_dash() and after[1] is :digit {
    expect parse(line) fails Unreadable.line(1, _)
    expect has_a_memory(line)
  } else if after[0].separates() or after[0] is :space {
    diary = parse(line) catch why {
      expect why == :line(1, :no_words) and after.all(mark => mark.separates() or mark is :space)
      return
    }

    expect not Mark.all.any(mark => mark.separates() and diary.memories[0].text == mark.text)
    expect parse(to_log(diary)) == diary
  }
}

test "a memory that begins with a dash is printed so that it keeps it" {
  diary = parse("2020-01-01: - 5 outside")
  expect parse(to_log(diary)).memories[0].text == "- 5 outside"
}

test "a printed log reads back the same, whatever marks it has" (
  title: List<Mark>,
  memory: List<Mark>,
) {
  separator = each(" ", ":", " - ")
  diary = parse("#{text_of(title)}\n2020-01-01{separator}{text_of(memory)}.")
  expect parse(to_log(diary)) == diary
}

test "a note belongs to the nearest memory above it, however it's spaced" {
  note = each("> quiet", ">quiet", " \t>\u{a0} quiet ", "\n# a comment\n> quiet")
  expect to_log(parse("2020-03-01 b\n{note}\n2019-01-05 > a"))
    == "2019-01-05 > a\n2020-03-01 b\n> quiet\n"
}

test "an unknown note is refused by its line" {
  note =
    each(">", "> hush", "> Quiet", "> quiet please", "> name Rest", ">> quiet", "> 2020-01-02 b")
  expect parse("2020-01-01 a\n\n{note}") fails Unreadable.line(3, :unknown_note)
}

test "a note is refused before any memory, or twice on one" {
  note = each("> name: Rest", "> quote", "> quiet")
  expect parse("# Title\n{note}\n2020-01-01 a") fails Unreadable.line(2, :stray_note)
  expect parse("2020-01-01 a\n{note}\n\n{note}") fails Unreadable.line(4, :repeated_note)
}

test "quiet and quote clash, at whichever comes later" {
  notes = each("> quiet\n> quote", "> quote\n> quiet")
  expect parse("2020-01-01 a\n{notes}") fails Unreadable.line(3, :quiet_and_quote)
}

test "two quotations from the first of a month are refused by the later line, not the later date" {
  log = """
    2019-01-10 Moved in
    2019-09-01 Picked plums
    > quote
    2019-05-01 Planted beans
    > quote
    2020-03-15 Moved out
    """
  expect parse(log) fails Unreadable.line(5, :too_many_quotes)
}

test "notes are printed under their memory, tidied, with the name first" {
  log = """
    # Moss
    2021-10-02 Hung the lead on its hook
    >quiet

    # think about this one
      >  name:   Lead   Hook
    2017-07-14 Swam, by accident!
    > quote
    > name: Moss's Leap
    2016-03-09 Brought Moss home
    2017-07-14 > anything, said the vet
    """
  expect to_log(parse(log)) == """
    # Moss
    2016-03-09 Brought Moss home
    2017-07-14 Swam, by accident!
    > name: Moss's Leap
    > quote
    2017-07-14 > anything, said the vet
    2021-10-02 Hung the lead on its hook
    > name: Lead Hook
    > quiet

    """
}

test "a name is kept as written, and reads back the same, whatever marks it has" (
  marks: List<Mark>,
  voice: Voice,
) {
  name = tidy(text_of(marks))
  log = "2020-01-01 a\n{["", ">quote", ">quiet"][Int(voice)]}\n>name:{text_of(marks)}"
  if name.is_empty() {
    expect parse(log) fails Unreadable.line(3, :empty_name)
    return
  }

  diary = parse(log)
  expect diary.memories[0].name == name and diary.memories[0].voice == voice
  expect parse(to_log(diary)) == diary
}

test "two names that are alike are refused by the later line" {
  (first, second) = each(("Door Bay", "door  bay"), ("Café Straße", "CAFE\u{301} STRASSE"))
  log = "2020-03-15 Out\n> name: {first}\n2019-06-20 Door\n2019-01-10 In\n\n> name: {second}"
  expect parse(log) fails Unreadable.line(6, :repeated_name)
}

test "26 names are accepted, and the next is refused" {
  lines = List.filled_by(28, at => "2020-01-01 Walk\n> name: Place {at}\n")
  expect parse(lines[..26].join("")).memories.all(memory => memory.name is not none)
  expect parse(lines.join("")) fails Unreadable.line(54, :too_many_names)
}

// What a writer might put after a > in the middle of a line, and whether it's meant as a note.
table Remark | text: Str     | is_note: Bool {
  quiet      | "quiet"       | true
  quote      | "quote"       | true
  name       | "name:"       | true
  named      | "name:Rest"   | true
  spaced     | "name : Rest" | true
  quietly    | "quietly"     | false
  quotes     | "quotes"      | false
  disquiet   | "disquiet"    | false
  name_day   | "name day"    | false
  coffee     | "coffee"      | false
}

table Spacing | text: Str {
  touching    | ""
  space       | " "
  several     | " \t\u{a0}"
  zero_width  | " \u{200b}"
}

type Case = lower | upper | capitalized

data Aside { before: Spacing, after: Spacing, remark: Remark, case: Case }

fn Aside.text(self) -> Text {
  remark = match @case {
    :lower => "{@remark.text}"
    :upper => @remark.text.upper_ascii()
    :capitalized => @remark.text[..1].upper_ascii() + @remark.text[1..]
  }

  "{@before.text}>{@after.text}{remark}"
}

test "a note anywhere in a memory or a name is refused, and any other > is kept" (
  first: Aside,
  second: Aside?,
) {
  opening = each("", "Mum's funeral", "a >")
  ending = each("", ".", " please")
  words = "{opening}{first.text()}{second.map(aside => aside.text()) else ""}{ending}"
  (as_memory, as_name) = ("\n2020-01-01 {words}", "2020-01-01 a\n> name: {words}")
  if first.remark.is_note or second?.remark.is_note == true {
    expect parse(as_memory) fails Unreadable.line(2, _)
    expect parse(as_name) fails Unreadable.line(2, _)
  } else {
    expect parse(as_memory).memories[0].text == tidy(words)
    expect parse(as_name).memories[0].name == tidy(words)
  }

  // Refused or not, it's a log, which --out has to spare.
  expect has_a_memory(as_memory)
}

test "a note in a comment is only a comment" {
  expect to_log(parse("2020-01-01 a\n# > quiet")) == "2020-01-01 a\n"
}

test "a zero-width space is no name" {
  expect parse("2020-01-01 a\n> name: \u{200b}") fails Unreadable.line(2, :empty_name)
}

table Blank         | text: Str {
  no_break_space    | "\u{a0}"
  zero_width_space  | "\u{200b}"
  joiner            | "\u{200d}"
  byte_order_mark   | "\u{feff}"
  soft_hyphen       | "\u{ad}"
  right_to_left     | "\u{200f}"
  emoji_selector    | "\u{fe0f}"
  hangul_filler     | "\u{3164}"
  empty_braille     | "\u{2800}"
  annotation_anchor | "\u{fff9}"
  tag               | "\u{e0041}"
  control           | "\u{1}"
}

test "a name is accepted just if some of it can be seen" (before: List<Blank>, after: List<Blank>) {
  seen = each("", "a", "?", "❤", "雨")
  name = before.map(blank => blank.text).join("") + seen + after.map(blank => blank.text).join("")
  log = "2020-01-01 a\n> name: {name}"
  if seen.is_empty() {
    expect parse(log) fails Unreadable.line(2, :empty_name)
  } else {
    expect parse(log).memories[0].name == tidy(name)
  }
}
