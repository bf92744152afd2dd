import time
import ./diary { Diary, Memory, Voice }
import ./helpers { Gap, days_after, diary_with, island_of }
import ./invent

const early_spring = time.Date { year: 2016, month: 3, day: 9 }

// A diary with one of these texts after every `gap`. The first few have the `chosen` names.
fn steady_diary(
  texts: [Text],
  gap: Gap,
  chosen: [Text] = [],
  voice: Voice = :plain,
  start: time.Date = early_spring,
) -> Diary {
  memories = List.filled_by(texts.size, at => Memory {
    date: days_after(start, gap.days * at),
    text: texts[at],
    name: chosen.get(at),
    voice,
  })

  Diary(none, memories)
}

// Texts that end in 0, 1, 2 and so on, so that each has a subject of its own.
fn numbered(words: Str, count: Size) -> List<Text> { List.filled_by(count, at => "{words}{at}") }

fn chart_of(island: Island, ornaments: [Area] = []) -> Chart { lay_out(island, 425.0, ornaments) }

fn Chart.places(self) -> List<Label> { @labels.filter(label => label.kind is not :date) }
fn Chart.dates(self) -> List<Label> { @labels.filter(label => label.kind is :date) }

// No label is on the land or on another, and a line is drawn before any label that it crosses.
fn expect_labels_to_keep_apart(chart: Chart, island: Island) {
  for at, label in chart.labels {
    expect not chart.is_land(label.area.center)
    expect island.shore.points.all(point => label.area.distance_to(point.pixels()) > 0.0)
    expect chart.labels[..at].all(other => not other.area.overlaps(label.area))
    expect chart.labels[..at].all(other => not label.has_a_line_across(other))
  }
}

fn expect_no_line_to_cross_a_label(chart: Chart) {
  for at, label in chart.labels {
    for other_at, other in chart.labels {
      expect other_at == at or not label.has_a_line_across(other)
    }
  }
}

fn Label.has_a_line_across(self, other: Label) -> Bool {
  @leader.any(part => other.area.overlaps(part))
}

test "labels keep off the land, the ornaments and each other" {
  seed = each(0..6)
  ornament = Area { center: vec2(300.0, 300.0), half: vec2(80.0, 80.0) }
  island = island_of(invent.diary_from(seed), seed)
  chart = chart_of(island, [ornament])
  expect chart.places().size >= 15
  expect not chart.is_at_sea(Area { center: vec2(0.0, 0.0), half: vec2(5.0, 5.0) })
  expect chart.labels.all(label => not label.area.overlaps(ornament))
  expect_labels_to_keep_apart(chart, island)
}

test "names are in italics, and dates and deep fjords are bold" {
  expect Kind.all.filter(kind => kind.style.italic) == [:chosen, :place, :fjord]
  expect Kind.all.filter(kind => kind.style.bold) == [:date, :fjord]
}

test "the dates around the shore are years, months or days, to suit the log" {
  expect dates_on([:years, :years]) == "20 Dec 2019, 7 May 2024, 2020, 2021, 2022, 2023, 2024"
  expect dates_on([:season]) == "20 Dec 2019, 29 Mar 2020, 2020, Feb 2020, Mar 2020"
  expect dates_on([:few_days]) == "20 Dec 2019, 23 Dec 2019, 21 Dec, 22 Dec"
  expect dates_on([]) == "20 Dec 2019"
}

fn dates_on(gaps: [Gap]) -> Text {
  milestones(island_of(diary_with(gaps))).map(((text, _)) => text).join(", ")
}

// A walk on each of `length` days, and a memory of a new sight on these ones.
fn island_among_walks(length: Size, days: [Int], seed: Int) -> Island {
  texts = List.filled_by(length, day => if days.has(day) { "Saw a kite{day}" } else { "Walk" })
  island_of(steady_diary(texts, :next_day), seed)
}

test "a few sights among many walks get their names" {
  island = island_among_walks(600, [40, 220, 400, 580], 0)
  var chart = chart_of(island)
  expect chart.places().map(label => label.lines[0]).sorted() == ["Kite220", "Kite40", "Walk"]

  // Other labels have taken the water beside these two.
  for day in [400, 580] {
    expect not chart.place_nearby(:place, ["Kite{day}", "Bay"], island.tip(day).pixels())
  }
}

// The tests work this out for themselves, so that a slip in `Sight.kind` shows.
fn kind_for(sight: Sight) -> Kind {
  if sight.feature is :fjord { :fjord } else { :place }
}

fn expect_a_name_or_no_room(day: Int, seed: Int) {
  island = island_among_walks(200, [day], seed)
  var chart = chart_of(island)
  named = chart.labels.any(label => label.lines[0] == "Kite{day}")

  // This asks for the very label that the place would have, since one of another width has another
  // line, and may fit where that one doesn't.
  ranked = sights(island)
  turn = ranked.find_where(sight => sight.memory == day) else panic("each memory is a sight")
  name = names.name("Saw a kite", ranked[turn].feature, turn, Set()) else panic("a kite is a thing")
  lines: List<Text> = ["Kite{day}", name.kind]
  expect named or not chart.place_nearby(kind_for(ranked[turn]), lines, island.tip(day).pixels())
}

type WalkDay = Int where 0 <= it < 200

test "a new subject is named wherever it falls, unless the sea there has no room" (
  day: WalkDay,
  seed: u8,
) {
  set_time_limit(120s)
  expect_a_name_or_no_room(day, seed)
}

test "a place goes unnamed only if its own label has no room, though a wider one would fit" {
  expect_a_name_or_no_room(0, 79)
}

// Each subject is wider than any word such as Strand, so it alone sets the size of its label.
table Mention | words: Str             | subject: Str | is_proper: Bool {
  dog         | " with Barnaby"        | "Barnaby"    | true
  friend      | " to see Mrs Okafor"   | "Mrs Okafor" | true
  town        | " near Alnmouth"       | "Alnmouth"   | true
  postman     | " past the postman"    | "Postman"    | false
  snowdrift   | " into a snowdrift"    | "Snowdrift"  | false
  ball        | " after his blue ball" | "Blue Ball"  | false
  no_thing    | " for marmalade"       | ""           | false
}

data Outing { gap: Gap, mentions: [Mention; 3] }

fn island_of_outings(outings: [Outing], seed: Int) -> Island {
  var date = early_spring, memories = List<Memory>()
  for outing in outings {
    date = days_after(date, outing.gap.days)
    words = outing.mentions.map(mention => mention.words).join("")
    memories.push(Memory { date, text: "Walked{words}" })
  }

  island_of(Diary(none, memories), seed)
}

// The subjects that the notes allow for an outing, best first.
fn Outing.offers(self) -> List<Text> {
  proper = @mentions.filter(mention => mention.is_proper)
  things = @mentions.filter(mention => not mention.is_proper and mention is not :no_thing)
  if proper.is_empty() and things.is_empty() { return ["Marmalade"] }
  (proper + things).map(mention => "{mention.subject}")
}

test "each place takes its memory's first free subject, unless it has none or there's no room" (
  outings: [Outing; 8],
  seed: u8,
) {
  set_time_limit(120s)
  island = island_of_outings(outings, seed)
  var chart = chart_of(island)
  places = chart.places()

  // The subject and the memory of each place that's been accounted for.
  var used = List<Text>(), named = List<Int>()
  for sight in sights(island) {
    if named.has(sight.memory) { continue }
    offers = outings[sight.memory].offers()
    free = offers.first_where(subject => not used.has(subject)) else continue
    point = island.shore.points[sight.point].pixels()
    if places.get(used.size) is some(place) and place.about == point {
      expect place.lines[0] == free
      used.push(free)
      named.push(sight.memory)
    } else {
      has_room = chart.place_nearby(kind_for(sight), [free, "Bay"], point)
      expect not has_room
    }
  }

  expect places.map(place => place.lines[0]) == used
}

test "a log with one name in every entry still fills the sea, up to 26 places" {
  island = island_of(steady_diary(numbered("Showed Moss a k", 60), :weeks))
  expect chart_of(island).places().size == 26
}

fn island_with_names(chosen: [Text], gap: Gap, seed: Int = 0) -> Island {
  island_of(steady_diary(numbered("Saw a k", 60), gap, chosen), seed)
}

// Each chosen name is whole, points to its dot, and is its memory's only name.
fn expect_chosen_names(chart: Chart, island: Island, chosen: [Text]) {
  for at, name in chosen {
    expect chart.labels.filter(label => label.lines.join(" ") == name).map(label => label.about)
      == [island.tip(at).pixels()]
    expect not chart.labels.any(label => label.lines[0] == "K{at}")
  }

  expect_labels_to_keep_apart(chart, island)
}

test "chosen names replace their memories' own, count toward the 26, and move no date" {
  chosen: List<Text> = ["Rest", "Pots & Pans", "The Harbour of Small Mercies, and of Larger Ones"]
  island = island_with_names(chosen, :weeks)
  chart = chart_of(island)
  expect_chosen_names(chart, island, chosen)
  expect chart.places().size == 26
  expect chart.dates() == chart_of(island_with_names([], :weeks)).dates()
}

test "there's room for 26 long names, however close their memories are" {
  set_time_limit(120s)
  chosen = List.filled_by(26, at => "Where Margaret Waited for {at}")
  island = island_with_names(chosen, each(:same_day, :next_day, :season), each(0..2))
  chart = chart_of(island)
  expect_chosen_names(chart, island, chosen)
  expect chart.places().size == 26
}

test "a few names in one week have lines that cross no label" {
  chosen = List.filled_by(7, at => "Lesser Brick {at}")
  expect_no_line_to_cross_a_label(chart_of(island_with_names(chosen, :next_day, each(0..4))))
}

test "a name that's wider than the sea is refused, and not cut short" {
  name = "W".repeat(60)
  expect chart_of(island_with_names(["Rest", name], :weeks)) fails NoRoom { name }
}

fn island_of_trip(days: Size, voice: Voice, seed: Int) -> Island {
  start = time.Date { year: 2023, month: 6, day: 9 }
  island_of(
    steady_diary(numbered("Saw the ferry", days), :next_day, voice: voice, start: start),
    seed,
  )
}

test "a trip of any length has nearly every place named near its dot, and keeps its dates" {
  set_time_limit(120s)
  (days, seed) = (each(1..=20), each(0..2))
  island = island_of_trip(days, :plain, seed)
  chart = chart_of(island)
  expect chart.places().size >= days - days / 7
  expect chart.dates() == chart_of(island_of_trip(days, :quiet, seed)).labels

  for place in chart.places() {
    day = place.lines[0].trim_prefix("Ferry").to_int() else panic("a subject ends in its day")
    distance = (place.area.center - island.tip(day).pixels()).length()
    expect distance < if place.kind is :fjord { 230.0 } else { 170.0 }
  }

  expect_labels_to_keep_apart(chart, island)
  expect_no_line_to_cross_a_label(chart)
}
