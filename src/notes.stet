// The lines of a log that begin with >, which choose a memory's name, or make it quoted or quiet.
import unicode
import ./diary { Memory, Voice, most_names }
import ./mistakes { Mistake }

pub type Note = name(Text) | voice(Voice)

pub fn parse_note(line: Str) -> Note {
  note = (line.strip_prefix(">") else fail Mistake.unknown_note).trim()
  if note == "quote" { return :voice(:quoted) }
  if note == "quiet" { return :voice(:quiet) }
  name = (note.strip_prefix("name:") else fail Mistake.unknown_note).trim()
  if not name.chars.any(letter => is_visible(letter)) { fail Mistake.empty_name }
  if has_a_buried_note(name) { fail Mistake.buried_note }
  :name(name)
}

// `names` has a key for each name that the log has chosen so far.
pub fn add_note(edit memory: Memory, note: Note, edit names: Set<Text>) {
  match note {
    :name(name) => {
      key = unicode.name_key(name)
      if memory.name is not none { fail Mistake.repeated_note }
      if names.has(key) { fail Mistake.repeated_name }
      if names.size == most_names { fail Mistake.too_many_names }
      names.add(key)
      memory.name = name
    }
    :voice(voice) => {
      if memory.voice == voice { fail Mistake.repeated_note }
      if memory.voice is not :plain { fail Mistake.quiet_and_quote }
      memory.voice = voice
    }
  }
}

// Writes a memory's notes in the form that `parse_note` reads.
pub fn note_lines(memory: Memory) -> Text {
  name_line = if memory.name is some(name) { "> name: {name}\n" } else { "" }
  name_line + match memory.voice {
    :plain => ""
    :quoted => "> quote\n"
    :quiet => "> quiet\n"
  }
}

// Whether the text has what looks like a note, however it's spaced or capitalized.
pub fn has_a_buried_note(text: Str) -> Bool {
  text.split('>').list()[1..].any(after => {
    (_, note) = unicode.split_prefix_where(after, letter => not is_visible(letter))
    (word, rest) = unicode.split_prefix_where(note, letter => unicode.is_letter(letter))
    match unicode.lower(word) {
      "quiet" | "quote" => true
      "name" => rest.trim_start().starts_with(":")
      else => false
    }
  })
}

const empty_braille_cell: Char = '\u{2800}'

fn is_visible(letter: Char) -> Bool {
  if letter.is_space() or letter == empty_braille_cell { return false }
  not unicode.is_default_ignorable(letter) and unicode.category(letter) is not :control | :format
}
