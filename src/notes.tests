import ./helpers { Mark, text_of }
import ./log_format { parse, to_log }
import ./log_lines { tidy }
import ./log_search { has_a_memory }
import ./mistakes { Unreadable }

test "a note belongs to the nearest memory above it, however it's spaced" {
  note = each("> quiet", ">quiet", " \t>\u{a0} quiet ", "\n# a comment\n> quiet")
  expect to_log(parse("2020-03-01 b\n{note}\n2019-01-05 > a"))
    == "2019-01-05 > a\n2020-03-01 b\n> quiet\n"
}

test "an unknown note is refused by its line" {
  note =
    each(">", "> hush", "> Quiet", "> quiet please", "> name Rest", ">> quiet", "> 2020-01-02 b")
  expect parse("2020-01-01 a\n\n{note}") fails Unreadable.line(3, :unknown_note)
}

test "a note is refused before any memory, or twice on one" {
  note = each("> name: Rest", "> quote", "> quiet")
  expect parse("# Title\n{note}\n2020-01-01 a") fails Unreadable.line(2, :stray_note)
  expect parse("2020-01-01 a\n{note}\n\n{note}") fails Unreadable.line(4, :repeated_note)
}

test "quiet and quote clash, at whichever comes later" {
  notes = each("> quiet\n> quote", "> quote\n> quiet")
  expect parse("2020-01-01 a\n{notes}") fails Unreadable.line(3, :quiet_and_quote)
}

test "two quotations from the first of a month are refused by the later line, not the later date" {
  log = """
    2019-01-10 Moved in
    2019-09-01 Picked plums
    > quote
    2019-05-01 Planted beans
    > quote
    2020-03-15 Moved out
    """
  expect parse(log) fails Unreadable.line(5, :too_many_quotes)
}

test "notes are printed under their memory, tidied, with the name first" {
  log = """
    # Moss
    2021-10-02 Hung the lead on its hook
    >quiet

    # think about this one
      >  name:   Lead   Hook
    2017-07-14 Swam, by accident!
    > quote
    > name: Moss's Leap
    2016-03-09 Brought Moss home
    2017-07-14 > anything, said the vet
    """
  expect to_log(parse(log)) == """
    # Moss
    2016-03-09 Brought Moss home
    2017-07-14 Swam, by accident!
    > name: Moss's Leap
    > quote
    2017-07-14 > anything, said the vet
    2021-10-02 Hung the lead on its hook
    > name: Lead Hook
    > quiet

    """
}

test "a name is kept as written, and reads back the same, whatever marks it has" (
  marks: List<Mark>,
  voice: Voice,
) {
  name = tidy(text_of(marks))
  log = "2020-01-01 a\n{["", ">quote", ">quiet"][Int(voice)]}\n>name:{text_of(marks)}"
  if name.is_empty() {
    expect parse(log) fails Unreadable.line(3, :empty_name)
    return
  }

  diary = parse(log)
  expect diary.memories[0].name == name and diary.memories[0].voice == voice
  expect parse(to_log(diary)) == diary
}

test "two names that are alike are refused by the later line" {
  (first, second) = each(("Door Bay", "door  bay"), ("Café Straße", "CAFE\u{301} STRASSE"))
  log = "2020-03-15 Out\n> name: {first}\n2019-06-20 Door\n2019-01-10 In\n\n> name: {second}"
  expect parse(log) fails Unreadable.line(6, :repeated_name)
}

test "26 names are accepted, and the next is refused" {
  lines = List.filled_by(28, at => "2020-01-01 Walk\n> name: Place {at}\n")
  expect parse(lines[..26].join("")).memories.all(memory => memory.name is not none)
  expect parse(lines.join("")) fails Unreadable.line(54, :too_many_names)
}

// What a writer might put after a > in the middle of a line, and whether it's meant as a note.
table Remark | text: Str     | is_note: Bool {
  quiet      | "quiet"       | true
  quote      | "quote"       | true
  name       | "name:"       | true
  named      | "name:Rest"   | true
  spaced     | "name : Rest" | true
  quietly    | "quietly"     | false
  quotes     | "quotes"      | false
  disquiet   | "disquiet"    | false
  name_day   | "name day"    | false
  coffee     | "coffee"      | false
}

table Spacing | text: Str {
  touching    | ""
  space       | " "
  several     | " \t\u{a0}"
  zero_width  | " \u{200b}"
}

type Case = lower | upper | capitalized

data Aside { before: Spacing, after: Spacing, remark: Remark, case: Case }

fn Aside.text(self) -> Text {
  remark = match @case {
    :lower => "{@remark.text}"
    :upper => @remark.text.upper_ascii()
    :capitalized => @remark.text[..1].upper_ascii() + @remark.text[1..]
  }

  "{@before.text}>{@after.text}{remark}"
}

test "a note anywhere in a memory or a name is refused, and any other > is kept" (
  first: Aside,
  second: Aside?,
) {
  opening = each("", "Mum's funeral", "a >")
  ending = each("", ".", " please")
  words = "{opening}{first.text()}{second.map(aside => aside.text()) else ""}{ending}"
  (as_memory, as_name) = ("\n2020-01-01 {words}", "2020-01-01 a\n> name: {words}")
  if first.remark.is_note or second?.remark.is_note == true {
    expect parse(as_memory) fails Unreadable.line(2, _)
    expect parse(as_name) fails Unreadable.line(2, _)
  } else {
    expect parse(as_memory).memories[0].text == tidy(words)
    expect parse(as_name).memories[0].name == tidy(words)
  }

  // Refused or not, it's a log, which --out has to spare.
  expect has_a_memory(as_memory)
}

test "a note in a comment is only a comment" {
  expect to_log(parse("2020-01-01 a\n# > quiet")) == "2020-01-01 a\n"
}

test "a zero-width space is no name" {
  expect parse("2020-01-01 a\n> name: \u{200b}") fails Unreadable.line(2, :empty_name)
}

table Blank         | text: Str {
  no_break_space    | "\u{a0}"
  zero_width_space  | "\u{200b}"
  joiner            | "\u{200d}"
  byte_order_mark   | "\u{feff}"
  soft_hyphen       | "\u{ad}"
  right_to_left     | "\u{200f}"
  emoji_selector    | "\u{fe0f}"
  hangul_filler     | "\u{3164}"
  empty_braille     | "\u{2800}"
  annotation_anchor | "\u{fff9}"
  tag               | "\u{e0041}"
  control           | "\u{1}"
}

test "a name is accepted just if some of it can be seen" (before: List<Blank>, after: List<Blank>) {
  seen = each("", "a", "?", "❤", "雨")
  name = before.map(blank => blank.text).join("") + seen + after.map(blank => blank.text).join("")
  log = "2020-01-01 a\n> name: {name}"
  if seen.is_empty() {
    expect parse(log) fails Unreadable.line(2, :empty_name)
  } else {
    expect parse(log).memories[0].name == tidy(name)
  }
}
