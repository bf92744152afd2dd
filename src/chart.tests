import time
import ./diary
import ./helpers { diary_with, island_of }
import ./invent

test "labels keep off the land, the ornaments and each other" {
  seed = each(0..6)
  ornament = Area { center: vec2(300.0, 300.0), half: vec2(80.0, 80.0) }
  chart = lay_out(island_of(invent.diary_from(seed), seed), inks.varieties[0], 425.0, [ornament])
  expect chart.labels.count(label => label.style.italic) >= 15
  expect not chart.is_at_sea(Area { center: vec2(0.0, 0.0), half: vec2(5.0, 5.0) })
  for at, label in chart.labels {
    expect not label.area.overlaps(ornament)
    expect chart.coast.all(point => label.area.distance_to(point) > 0.0)
    expect chart.labels[..at].all(other => not other.area.overlaps(label.area))
  }
}

test "the dates around the shore are years, months or days, to suit the log" {
  expect dates_on([:years, :years]) == "20 Dec 2019, 7 May 2024, 2020, 2021, 2022, 2023, 2024"
  expect dates_on([:season]) == "20 Dec 2019, 29 Mar 2020, 2020, Feb 2020, Mar 2020"
  expect dates_on([:few_days]) == "20 Dec 2019, 23 Dec 2019, 21 Dec, 22 Dec"
  expect dates_on([]) == "20 Dec 2019"
}

fn dates_on(gaps: [helpers.Gap]) -> Text {
  milestones(island_of(diary_with(gaps))).map(((text, _)) => text).join(", ")
}

// A walk on each of `length` days, and a memory of a new sight on these ones.
fn island_among_walks(length: Size, days: [Int], seed: Int) -> Island {
  start = time.Date { year: 2016, month: 3, day: 9 }
  memories = List.filled_by(length, day => diary.Memory {
    date: helpers.days_after(start, day),
    text: if days.has(day) { "Saw a kite{day}" } else { "Walk" },
  })

  island_of(diary.Diary(none, memories), seed)
}

test "a few sights among many walks get their names" {
  island = island_among_walks(600, [40, 220, 400, 580], 0)
  var chart = lay_out(island, inks.varieties[0], 425.0, [])
  expect chart.labels.filter(label => label.style.italic).map(label => label.lines[0]).sorted()
    == ["Kite220", "Kite40", "Walk"]

  // Other labels have taken the water beside these two.
  for day in [400, 580] {
    expect not chart.add_name(["Kite{day}", "Bay"], name_style, island.tip(day).pixels())
  }
}

type WalkDay = Int where 0 <= it < 200

test "a new subject is named wherever it falls, unless the sea there has no room" (
  day: WalkDay,
  seed: u8,
) {
  set_time_limit(120s)
  island = island_among_walks(200, [day], seed)
  var chart = lay_out(island, inks.varieties[0], 425.0, [])
  named = chart.labels.any(label => label.lines[0] == "Kite{day}")
  expect named or not chart.add(["Kite{day}", "Haven"], name_style, island.tip(day).pixels())
}

// Each subject is wider than any word such as Strand, so it alone sets the size of its label.
table Mention | words: Str             | subject: Str | is_proper: Bool {
  dog         | " with Barnaby"        | "Barnaby"    | true
  friend      | " to see Mrs Okafor"   | "Mrs Okafor" | true
  town        | " near Alnmouth"       | "Alnmouth"   | true
  postman     | " past the postman"    | "Postman"    | false
  snowdrift   | " into a snowdrift"    | "Snowdrift"  | false
  ball        | " after his blue ball" | "Blue Ball"  | false
  no_thing    | " for marmalade"       | ""           | false
}

data Outing { gap: helpers.Gap, mentions: [Mention; 3] }

fn island_of_outings(outings: [Outing], seed: Int) -> Island {
  var date = time.Date { year: 2016, month: 3, day: 9 }, memories = List<diary.Memory>()
  for outing in outings {
    date = helpers.days_after(date, outing.gap.days)
    words = outing.mentions.map(mention => mention.words).join("")
    memories.push(diary.Memory { date, text: "Walked{words}" })
  }

  island_of(diary.Diary(none, memories), seed)
}

// The subjects that the notes allow for an outing, best first.
fn Outing.offers(self) -> List<Text> {
  proper = @mentions.filter(mention => mention.is_proper)
  things = @mentions.filter(mention => not mention.is_proper and mention is not :no_thing)
  if proper.is_empty() and things.is_empty() { return ["Marmalade"] }
  (proper + things).map(mention => "{mention.subject}")
}

test "each place takes its memory's first free subject, unless it has none or there's no room" (
  outings: [Outing; 8],
  seed: u8,
) {
  set_time_limit(120s)
  island = island_of_outings(outings, seed)
  var chart = lay_out(island, inks.varieties[0], 425.0, [])
  places = chart.labels.filter(label => label.style.italic)

  // The subject and the memory of each place that's been accounted for.
  var used = List<Text>(), named = List<Int>()
  for sight in sights(island) {
    if named.has(sight.memory) { continue }
    offers = outings[sight.memory].offers()
    free = offers.first_where(subject => not used.has(subject)) else continue
    point = island.shore.points[sight.point].pixels()
    if places.get(used.size) is some(place) and place.about == point {
      expect place.lines[0] == free
      used.push(free)
      named.push(sight.memory)
    } else {
      style = Style { ..name_style, bold: sight.feature is :fjord }
      has_room = chart.add_name([free, "Bay"], style, point)
      expect not has_room
    }
  }

  expect places.map(place => place.lines[0]) == used
}

test "a log with one name in every entry still fills the sea, up to 26 places" {
  start = time.Date { year: 2016, month: 3, day: 9 }
  memories = List.filled_by(60, at => diary.Memory {
    date: helpers.days_after(start, 19 * at),
    text: "Showed Moss a k{at}",
  })

  chart = lay_out(island_of(diary.Diary(none, memories)), inks.varieties[0], 425.0, [])
  expect chart.labels.count(label => label.style.italic) == 26
}

// A memory every `gap`, each with a subject of its own. The first few have these chosen names.
fn island_with_names(chosen: [Text], gap: helpers.Gap, seed: Int = 0) -> Island {
  start = time.Date { year: 2016, month: 3, day: 9 }
  memories = List.filled_by(60, at => diary.Memory {
    date: helpers.days_after(start, gap.days * at),
    text: "Saw a k{at}",
    name: chosen.get(at),
  })

  island_of(diary.Diary(none, memories), seed)
}

fn chart_of(island: Island) -> Chart { lay_out(island, inks.varieties[0], 425.0, []) }

// Each chosen name is whole, points to its dot, and is its memory's only name.
fn expect_chosen_names(chart: Chart, island: Island, chosen: [Text]) {
  for at, name in chosen {
    expect chart.labels.filter(label => label.lines.join(" ") == name).map(label => label.about)
      == [island.tip(at).pixels()]
    expect not chart.labels.any(label => label.lines[0] == "K{at}")
  }

  for at, label in chart.labels {
    expect not chart.is_land(label.area.center)
    expect island.shore.points.all(point => label.area.distance_to(point.pixels()) > 0.0)
    expect chart.labels[..at].all(other => not other.area.overlaps(label.area))

    // A line is drawn before any label that it crosses.
    expect label.leader()
      .all(part => chart.labels[..at].all(other => not other.area.overlaps(part)))
  }
}

test "chosen names replace their memories' own, count toward the 26, and move no date" {
  chosen: List<Text> = ["Rest", "Pots & Pans", "The Harbour of Small Mercies, and of Larger Ones"]
  island = island_with_names(chosen, :weeks)
  chart = chart_of(island)
  expect_chosen_names(chart, island, chosen)
  expect chart.labels.count(label => label.style.italic) == 26
  expect chart.labels.filter(label => not label.style.italic)
    == chart_of(island_with_names([], :weeks)).labels.filter(label => not label.style.italic)
}

test "there's room for 26 long names, however close their memories are" {
  set_time_limit(120s)
  chosen = List.filled_by(26, at => "Where Margaret Waited for {at}")
  island = island_with_names(chosen, each(:same_day, :next_day, :season), each(0..2))
  chart = chart_of(island)
  expect_chosen_names(chart, island, chosen)
  expect chart.labels.count(label => label.style.italic) == 26
}

test "a few names in one week have lines that cross no label" {
  chosen = List.filled_by(7, at => "Lesser Brick {at}")
  chart = chart_of(island_with_names(chosen, :next_day, each(0..4)))
  for label in chart.labels {
    expect chart.labels.all(other => {
      other == label or label.leader().all(part => not other.area.overlaps(part))
    })
  }
}

test "a name that's wider than the sea is refused, and not cut short" {
  name = "W".repeat(60)
  expect chart_of(island_with_names(["Rest", name], :weeks)) fails NoRoom { name }
}

// A memory on each day, each with a subject of its own.
fn island_of_trip(days: Size, voice: diary.Voice, seed: Int) -> Island {
  start = time.Date { year: 2023, month: 6, day: 9 }
  memories = List.filled_by(days, day => diary.Memory {
    date: helpers.days_after(start, day),
    text: "Saw the ferry{day}",
    voice,
  })

  island_of(diary.Diary(none, memories), seed)
}

test "a trip of any length has nearly every place named near its dot, and keeps its dates" {
  set_time_limit(120s)
  (days, seed) = (each(1..=20), each(0..2))
  island = island_of_trip(days, :plain, seed)
  labels = chart_of(island).labels
  places = labels.filter(label => label.style.italic)
  expect places.size >= days - days / 7
  expect labels.filter(label => not label.style.italic)
    == chart_of(island_of_trip(days, :quiet, seed)).labels

  for place in places {
    day = place.lines[0].trim_prefix("Ferry").to_int() else panic("a subject ends in its day")
    distance = (place.area.center - island.tip(day).pixels()).length()
    expect distance < if place.style.bold { 230.0 } else { 170.0 }
  }

  for at, label in labels {
    expect island.shore.points.all(point => label.area.distance_to(point.pixels()) > 0.0)
    for other_at, other in labels {
      if other_at == at { continue }
      expect not other.area.overlaps(label.area)
      expect label.leader().all(part => not other.area.overlaps(part))
    }
  }
}
