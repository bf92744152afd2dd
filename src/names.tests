expect name("Found the blue ball", :cove, 1, Set()) == Name { subject: "Blue Ball", kind: "Cove" }
expect name("Snow", :headland, 3, Set()) == Name { subject: "Snow", kind: "Point" }

test "a proper name comes before a thing, and a thing before a long word" {
  expect subjects_of("Took the slow train to Alnmouth") == ["Alnmouth", "Slow Train"]
  expect subjects_of("Soup from Mr Abara downstairs") == ["Mr Abara"]
  expect subjects_of("Met a heron. Neither would give way") == ["Heron"]
  expect subjects_of("A cat visited, and stayed") == ["Cat"]
  expect subjects_of("Made far too much marmalade") == ["Marmalade"]
  expect subjects_of("Counted eleven meteors!") == ["Meteors"]
}

test "a subject that's taken gives way to the other names, then to the things, and then to none" {
  memory = "Carried the kite up a hill with Sam and Priya yesterday"
  in_order: List<Text> = ["Sam", "Priya", "Kite", "Hill"]
  count = each(0..=4)
  expect name(memory, :cove, 0, Set.of(in_order[..count]))?.subject == in_order.get(count)
}

test "what someone did is no thing to fall back on, though a thing may look like a verb" {
  who = each("We both", "Both", "No one")
  did = each("walked", "met", "walked home with")
  expect subjects_of("{who} {did} Moss by the canal") == ["Moss", "Canal"]
  expect subjects_of("Took Moss over the seaweed to one gate and two spotted cows")
    == ["Moss", "Seaweed", "Gate", "Spotted Cows"]
}

test "a memory's first choice is offered even if it's what someone did" {
  expect subjects_of("We both walked the canal") == ["Walked", "Canal"]
}

test "other languages, and memories with no telling word, still give a name" {
  expect subjects_of("im überfluss") == ["Überfluss"]
  expect subjects_of("引っ越し") == ["引っ越し"]
  expect subjects_of("and so on") == ["And so on"]
  expect subjects_of("...") == ["..."]
}

test "any memory has a subject" (text: Text) {
  if not text.is_empty() {
    subjects = subjects_of(text)
    expect not subjects.is_empty() and subjects.all(subject => not subject.is_empty())
  }
}

test "a sentence after an ellipsis or a quotation doesn't begin with a name" {
  expect subjects_of("Rain… Walked the dog") == ["Dog"]
  expect subjects_of(`She said "yes!" Bought the ring`) == ["Ring"]
}

test "a name goes on past the full stop of St." {
  expect subjects_of("Trip to St. Ives") == ["St Ives"]
}

test "a title's full stop makes no difference, wherever the name stands" {
  title = each("Mr", "Mrs", "Ms", "Mx", "Dr", "Prof", "Rev", "St", "Mt")
  before = each("", "Met ", "Rain. ", "Soup from the ", "Lunch (")
  after = each("", " came round", ", and a heron", ". Snow later")
  expect subjects_of("{before}{title}. Abara{after}") == subjects_of("{before}{title} Abara{after}")
}

fn subject_beside(chosen: Str, memory: Str) -> Text? {
  name(memory, :cove, 0, Set(), [Wording("Far Point"), Wording(chosen)])?.subject
}

test "a subject gives way if its words stand together in a chosen name, in any case" {
  (chosen, subject) = each(
    ("Where Sam Waited", "Sam"),
    ("SAM", "Sam"),
    ("Goodbye, “sam”!", "Sam"),
    ("Old st. ives Road", "St Ives"),
    ("Moss’s Leap", "Moss's"),
    ("ÉMILE Bay", "Émile"),
  )

  expect subject_beside(chosen, "Took {subject} a kite") == "Kite"
  expect subject_beside(chosen, "Saw {subject}") is none
}

test "a subject stays free if it's only part of a word, or its words stand apart" {
  (chosen, subject) = each(
    ("Samphire Bay", "Sam"),
    ("Balsam Bay", "Sam"),
    ("Moss's Leap", "Moss"),
    ("Blue Bay", "Blue Ball"),
    ("Ball Blue", "Blue Ball"),
    ("Blue & Ball", "Blue Ball"),
    ("Ball Bay", "Point Ball"),
  )

  expect subject_beside(chosen, "Took {subject} a kite") == subject
}

table Sentence | text: Str             | subject: Str {
  ball         | "Found the blue ball" | "Blue Ball"
  whitby       | "Drove to Whitby"     | "Whitby"
  doctor       | "Met Dr. Abara"       | "Dr Abara"
}

// What may come before a sentence's first word, and has no letters.
table Prefix | text: Str {
  time       | "09:15 "
  times      | "9–10 "
  bullet     | "* "
  number     | "(1) "
  dash       | "—"
  emoji      | "🎾 "
  heart      | "❤\u{fe0f} "
  keycap     | "1\u{fe0f}\u{20e3} "
  info       | "ℹ\u{fe0f} "
}

table Stop     | text: Str {
  full_stop    | ". "
  exclamation  | "! "
  ellipsis     | "… "
  run_on       | "…"
  dots         | "..."
  quoted       | `." `
  curly        | "!” "
  nested       | "?’” "
  single       | ".' "
  french       | "!» "
  german       | ".“ "
  trailing_off | "…” "
  with_emoji   | "!🎉 "
  with_heart   | "!❤\u{fe0f} "
  with_dash    | "!”—"
}

test "each sentence offers its own subject, however it starts and however the last one ended" (
  sentences: [(List<Prefix>, Sentence, Stop); 3],
) {
  var memory = ""
  for (prefixes, sentence, stop) in sentences {
    memory.add("{prefixes.map(prefix => prefix.text).join("")}{sentence.text}{stop.text}")
  }

  expect subjects_of(memory).sorted()
    == sentences.map(((_, sentence, _)) => "{sentence.subject}").sorted()
}

test "a name stays one after anything that doesn't end the sentence" {
  between = each(" 09:15 ", " 🎾 ", "—", " - ", `" `, ", ", `!", `, " (at last!) ", " 3.5 ")
  expect subjects_of("Took a kite{between}Sam came") == ["Sam", "Kite"]
}

test "a prefix with letters is the sentence's first word" {
  expect subjects_of("Day 3 - Found the ball") == ["Found", "Ball"]
}

table SampleWord | text: Str {
  the            | "the"
  sea            | "sea"
  sam            | "Sam"
  it             | "it"
  doctor         | "Dr."
  quoted         | "“yes”"
  year           | "1999"
}

table Joint | text: Str {
  space     | " "
  em_dash   | "—"
  en_dash   | "–"
  ellipsis  | "…"
  dots      | "..."
}

test "a dash or an ellipsis parts words as if a space followed, in a memory or a chosen name" (
  parts: List<(SampleWord, Joint)>,
) {
  tight = parts.map(((word, joint)) => "{word.text}{joint.text}").join("") + "Priya came"
  loose = parts.map(((word, joint)) => "{word.text}{joint.text} ").join("") + "Priya came"
  expect subjects_of(tight) == subjects_of(loose)
  expect subjects_of(tight)
    .all(subject => subject.chars.all(letter => { letter == ' ' or unicode.is_letter(letter) }))

  expect subject_beside(tight, "Took Priya a kite") == "Kite"
}

test "an emoji that touches a word is no part of it" {
  emoji = each("😊", "❤\u{fe0f}", "❤\u{fe0f}\u{200d}🔥")
  expect subjects_of("{emoji}The blue ball!{emoji}") == ["Blue Ball"]
  expect subject_beside("Sam{emoji}", "Took Sam a kite") == "Kite"
}

test "a hyphen doesn't part words" {
  expect subjects_of("Saw the sea-wall with Mary-Jane") == ["Mary-Jane", "Sea-wall"]
  expect subject_beside("Mary-Jane Bay", "Took Mary a kite") == "Mary"
}
