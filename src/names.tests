expect name("Found the blue ball", :cove, 1) == Name { subject: "Blue Ball", kind: "Cove" }
expect name("Snow", :headland, 3) == Name { subject: "Snow", kind: "Point" }

test "a proper name comes before a thing, and a thing before a long word" {
  expect subject_of("Took the slow train to Alnmouth") == "Alnmouth"
  expect subject_of("Soup from Mr Abara downstairs") == "Mr Abara"
  expect subject_of("Met a heron. Neither would give way") == "Heron"
  expect subject_of("A cat visited, and stayed") == "Cat"
  expect subject_of("Made far too much marmalade") == "Marmalade"
  expect subject_of("Counted eleven meteors!") == "Meteors"
}

test "other languages, and memories with no telling word, still give a name" {
  expect subject_of("im überfluss") == "Überfluss"
  expect subject_of("引っ越し") == "引っ越し"
  expect subject_of("and so on") == "And so on"
  expect subject_of("...") == "..."
}

test "any memory has a subject" (text: Text) {
  if not text.is_empty() { expect not subject_of(text).is_empty() }
}

test "a name goes on past the full stop of St." {
  expect subject_of("Trip to St. Ives") == "St Ives"
}

test "a title's full stop makes no difference, wherever the name stands" {
  title = each("Mr", "Mrs", "Ms", "Mx", "Dr", "Prof", "Rev", "St", "Mt")
  before = each("", "Met ", "Rain. ", "Soup from the ", "Lunch (")
  after = each("", " came round", ", and a heron", ". Snow later")
  expect subject_of("{before}{title}. Abara{after}") == subject_of("{before}{title} Abara{after}")
}
