import codec
import time
import ./helpers { days_after }
import ./log_format { parse }

test "the seed changes the poster, and is printed on it" {
  log = parse("2020-01-01 Came\n2021-06-05 Went")
  expect draw(log, 41) == draw(log, 41) and draw(log, 41) != draw(log, 42)
  expect draw(log, 41).contains("SEED No. 41<")
}

test "nothing in the log becomes markup" {
  hostile = "</text></title><script>\u{1}&"
  note = each("", "\n> name: {hostile}")
  picture = draw(parse("# {hostile}\n2020-01-01 {hostile}{note}"), 0)
  expect picture.contains("&lt;script&gt;\u{fffd}&amp;")
  expect not picture.contains("<script") and not picture.has(1)
}

table Era  | start: Str {
  earliest | "0000-01-01"
  epoch    | "1969-12-29"
  leap_day | "2000-02-26"
  latest   | "9999-12-25"
}

type Weekday = Int where 0 <= it <= 6

test "no log is refused, whatever its words, dates and seed" (
  era: Era,
  title: Text?,
  entries: [(Weekday, Text); 5],
  seed: Int,
) {
  set_time_limit(120s)
  start = time.Date.parse(era.start) else panic("an era starts on a date")
  memories =
    entries.map(((day, text)) => diary.Memory { date: days_after(start, day), text: "{text}." })
  expect draw(Diary(title, memories), seed).ends_with("</svg>\n")
}

const walks_with_moss = """
  # Walks with Moss
  2016-03-09 Brought Moss home in a laundry basket
  2016-03-12 Moss met the postman
  2016-03-14 Moss ate a slipper
  2016-05-21 Took Moss to see the heron
  2016-08-02 Lost Moss in the barley for an hour
  2016-12-26 Walked Moss along the canal
  2017-02-11 Taught Moss to cross the stile
  2017-07-14 Threw a stick and Moss swam, by accident!
  2017-10-29 Carried Moss past the bullocks
  2018-03-01 Dug Moss out of a snowdrift
  2018-06-17 Took Moss on the ferry
  2018-11-05 Sat with Moss under the stairs
  2019-04-27 Found the blue ball with Moss
  2019-09-08 Took Moss up the lighthouse
  2020-04-04 Only Moss and me on the golf course
  2020-10-18 Bought Moss a raincoat
  2021-03-22 Lifted Moss over the gate
  2021-08-30 Pushed Moss round in the wheelbarrow
  2021-09-28 Took Moss to the vet
  2021-10-02 Hung Moss's lead on its hook
  """

const bus_rides = """
  2018-02-12 Took the bus to the market
  2018-08-21 Took the bus to the harbour
  2019-01-10 Took the bus to the castle
  2019-05-20 Took the bus to the station
  2019-10-05 Took the bus to the library
  2020-03-15 Took the bus to the museum
  """

const crete = """
  # Two weeks in Crete
  2023-06-05 Landed at Chania, lost the suitcase
  2023-06-06 Swam before breakfast
  2023-06-08 Walked the Samaria gorge!
  2023-06-09 Could not walk
  2023-06-13 The suitcase came
  2023-06-18 Flew home
  """

// The lines of each label in the sea.
fn labels_in(picture: Str) -> List<List<Text>> {
  var labels = List<List<Text>>()
  for rest in picture.split_text(`aria-hidden="true">`)[1..] {
    lines = rest.cut_text("</g>").0.split_text("</text>")
    labels.push(lines[..lines.size - 1].map(line => "{line.cut_last('>').1 else line}"))
  }

  labels
}

// The lines of each place's label, which are its subject and a word such as Bay. A date has one
// line.
fn places_on(log: Str) -> List<List<Text>> {
  labels_in(draw(parse(log), 0)).filter(lines => lines.size == 2)
}

fn subjects_on(log: Str) -> List<Text> { places_on(log).map(lines => lines[0]).sorted() }

fn four_times(memory: Str) -> Text {
  "2019-01-10 {memory}\n2019-05-20 {memory}\n2019-10-05 {memory}\n2020-03-15 {memory}"
}

test "a dog who's in every entry names one place, and what he saw names the rest" {
  subjects = subjects_on(walks_with_moss)
  expect subjects.size >= 15
  expect subjects.count(subject => subject == "Moss") == 1
}

test "a second friend names a second place" {
  expect subjects_on(four_times("Walked with Sam and Priya")) == ["Priya", "Sam"]
}

test "a memory with no other name or thing leaves its place unnamed" {
  expect subjects_on(four_times("Walked Moss")) == ["Moss"]
}

test "a thing that's taken gives way to the next thing" {
  subjects = subjects_on(bus_rides)
  stops: List<Text> = ["Market", "Harbour", "Castle", "Station", "Library", "Museum"]
  expect subjects.count(subject => subject == "Bus") == 1
  expect subjects.count(subject => stops.has(subject)) >= 3
}

test "a time on each line doesn't make its verb a name" {
  log = """
    2019-01-05 09:15 Found the blue ball
    2019-03-03 14:30 Bought a kite
    2019-05-05 18:00 Walked along the canal
    2019-09-07 11:45 Drove to Whitby
    """
  expect subjects_on(log) == ["Blue Ball", "Canal", "Kite", "Whitby"]
}

test "a dash or dots between two words don't run them together, or get past a chosen name" {
  log = """
    2019-01-05 Met Sam on the stairs
    > name: Where Sam Waited
    2019-03-03 Saw Sam—finally
    2019-05-05 Swam in the sea—it was freezing
    2019-09-07 Lost the ball...again
    """
  firsts = labels_in(draw(parse(log), 0)).map(lines => lines[0])
  expect firsts.has("Sea") and firsts.has("Ball")
  expect firsts.count(line => line.contains("Sam")) == 1
}

test "each of three days in Paris names a place" {
  log = """
    # Three days in Paris
    2023-06-09 Took the train
    2023-06-10 Saw the Louvre
    2023-06-11 Lost my hat
    """
  expect subjects_on(log) == ["Hat", "Louvre", "Train"]
}

test "where no two memories have the same first choice, only first choices are used" {
  expect places_on(crete).map(lines => lines.join(" ")) == [
    "Breakfast Fjord", "Suitcase Strand", "Walk Sands", "Home Bay", "Chania Point", "Samaria Head",
  ]
}

test "the rows quote the memories that their rulers do most for, and not the earliest" {
  picture = draw(parse(walks_with_moss), 0)
  expect picture.contains("The yearly ruler stepped over 8 September 2019:")
  expect picture.contains("The monthly ruler stepped over 12 March 2016:")
}

// How many pegs the outline of this class has.
fn pegs_in(picture: Str, class: Str) -> Int {
  (_, some(rest)) = picture.cut_text("class=\"{class}\" d=\"") else panic("no {class} outline")
  rest.cut('"').0.count(",")
}

fn miles_in(picture: Str, sowing: Str) -> Int {
  (_, some(rest)) = picture.cut_text(">Sown {sowing}, yields ") else panic("no {sowing} yield")
  rest.cut(' ').0.to_int() else panic("a yield is a number")
}

test "a holiday is sown by weeks, and months aren't spoken of" {
  picture = draw(parse(crete), each(0..4))
  expect picture.contains(">II. A WEEK APART<")
  expect picture.contains(">The weekly ruler stepped over ")
  expect pegs_in(picture, "weekly") == 3
  expect miles_in(picture, "yearly") < miles_in(picture, "weekly")
  expect not picture.lower_ascii().contains("month")
}

const lambs = """
  # The spring of the lambs
  2023-03-01 Drove up to the farm
  2023-03-19 First twins, in the sleet
  2023-04-01 Fell asleep in the barn
  2023-04-20 Turned the flock out
  2023-05-01 Mended the top wall
  2023-05-29 Caught the train home
  """

// A hash of the shore, and of the whole back, which has the yields, the inks and the quotations.
fn shore_and_back(picture: Str) -> Text {
  (_, some(shore)) = picture.cut_text(`<path id="shore"`) else panic("a poster has a shore")
  (_, some(back)) = picture.cut_text(`<g id="back"`) else panic("a poster has a back")
  codec.hex(sha256.sha256("{shore.cut('>').0}{back}"))
}

test "90 days are sown by weeks, and 91 by months, with the recorded shore and back" {
  expect pegs_in(draw(parse(lambs), 0), "weekly") == 14

  longer = draw(parse(lambs.replace("05-29", "05-30")), 0)
  expect pegs_in(longer, "monthly") == 4
  expect shore_and_back(longer)
    == "3bae031990f2e025f8cc560f86f04e772dee666cb30363d1e185b8659fbe8557"
}

test "a quotation from a day with a weekly peg takes the weekly row, even if it's the latest" {
  snails = "\n> quote\n2023-06-12 Ate snails at Rethymno\n> quote"
  rows = draw(parse(crete.replace("gorge!", "gorge!{snails}")), 0).split_text(" APART<")
  expect rows[2].contains(">The yearly ruler stepped over 12 June 2023:<")
  expect rows[3].contains(">The weekly ruler stepped over 8 June 2023:<")
}

test "a weekly ruler that stopped on every memory isn't said to have stepped over one" {
  log = """
    2024-02-22 The kitten came
    2024-02-29 Found her in the piano
    2024-03-07 Her owner came back
    """
  picture = draw(parse(log), 0)
  rows = picture.split_text(" APART<")
  expect pegs_in(picture, "weekly") == 3
  expect rows[2].contains(">The yearly ruler stepped over 29 February 2024:<")
  expect rows[3].contains(">The last ruler stopped on every day that you wrote of.<")
}

test "a week over New Year yields no less by weeks than by years" {
  picture = draw(parse("2023-12-29 Came\n2024-01-01 Fireworks\n2024-01-04 Left"), 0)
  expect pegs_in(picture, "yearly") == 3
  expect miles_in(picture, "weekly") == miles_in(picture, "yearly")
}

test "a log of quiet memories has dots and dates, but no names or quotations" {
  log = """
    2019-01-10 Told Ingrid everything
    > quiet
    2019-06-20 Waited at the clinic
    > quiet
    2020-03-15 Burned the letters
    > quiet
    """
  picture = draw(parse(log), 0)
  expect places_on(log).is_empty()
  expect ["“", "ingrid", "clinic", "letters"].all(word => not picture.lower_ascii().contains(word))
  expect picture.contains("<title>2019-06-20</title>") and picture.contains("CONTAINS 3 MEMORIES")
  expect picture.contains("Set the first peg at 10 January 2019.")
  expect picture.contains("The yearly ruler stepped over 20 June 2019.")
  expect picture.contains("The monthly ruler stepped over 20 June 2019.")
}

const alma_road = """
  # 14 Alma Road, top floor
  2015-09-12 Got the keys. The flat smelled of someone else's toast
  2015-09-13 Dad drove the van and scraped the gatepost
  2015-09-14 Slept on the floor, no curtains
  2015-09-19 Housewarming! Priya broke the only wine glass
  2015-12-25 First Christmas alone, ate a whole trifle
  2016-02-03 Boiler died
  2016-02-05 Boiler still dead, wore two coats to bed
  2016-02-08 Mr Okafor mended the boiler with a spoon
  2016-06-24 Watched the news all night
  2016-11-02 Met Sam on the stairs
  2017-01-01 Sam stayed for breakfast
  2017-04-15 Painted the kitchen yellow without asking
  2017-08-20 Sam moved in with forty boxes of records
  2018-03-01 Snow up to the windowsill
  2018-07-07 Too hot, slept on the roof!
  2018-10-30 Mum's diagnosis
  2019-05-11 Mum's funeral
  2020-03-23 Lockdown began
  2020-03-26 Clapped from the window
  2020-03-28 Sourdough, a failure
  2020-03-29 Sourdough, a smaller failure
  2020-04-02 Cut Sam's hair
  2020-06-14 Tomatoes on the fire escape
  2021-02-14 Sam asked, I said yes!
  2021-09-04 The wedding, everyone back to ours after
  2022-05-19 Two lines on the test
  2022-08-01 Landlord is selling
  2022-10-28 Packed the records
  2022-10-29 Painted the kitchen white again
  2022-10-30 Posted the keys through the door
  """

// Adds each note under the memory of its date.
fn alma_road_with(notes: [(Str, Str)]) -> Text {
  var log = ""
  for line in alma_road.lines() {
    log.add("{line}\n")
    for (date, note) in notes {
      if line.starts_with(date) { log.add("> {note}\n") }
    }
  }

  log
}

fn expect_rows_of_alma_road(picture: Str, yearly: Str, monthly: Str, daily: Str) {
  expect picture.contains(">{yearly}:<")
  expect picture.contains(">The yearly ruler stepped over {monthly}:<")
  expect picture.contains(">The monthly ruler stepped over {daily}:<")
  expect ["yearly, yields 179", "monthly, yields 193", "daily, yields 274"].all(
    harvest => picture.contains("Sown {harvest} miles.")
  )
}

test "a quotation from the first of a month takes the monthly row, and a quiet one is passed over" {
  log = alma_road_with([("2016-02-05", "quiet"), ("2022-08-01", "quote")])
  expect_rows_of_alma_road(
    draw(parse(log), 0),
    "Set the first peg at 12 September 2015",
    "1 August 2022",
    "13 September 2015",
  )
}

test "a quiet memory may have a chosen name, and all three rows a chosen quotation" {
  log = alma_road_with([
    ("2018-10-30", "quiet"),
    ("2019-05-11", "quiet"),
    ("2019-05-11", "name: Margaret's Rest"),
    ("2021-02-14", "quote"),
    ("2021-09-04", "quote"),
    ("2022-10-30", "quote"),
  ])

  picture = draw(parse(log), 0)
  expect labels_in(picture).any(lines => lines.join(" ") == "Margaret&#39;s Rest")
  expect ["funeral", "diagnosis"].all(word => not picture.lower_ascii().contains(word))
  expect_rows_of_alma_road(
    picture,
    "Set a peg at 30 October 2022",
    "14 February 2021",
    "4 September 2021",
  )
}

test "five names in one spring all find room, and a sixth takes its subject" {
  chosen = [
    ("2016-11-02", "name: Where Sam Waited"),
    ("2020-03-23", "name: The Long Indoors"),
    ("2020-03-26", "name: Pots & Pans"),
    ("2020-03-28", "name: Brick Bay"),
    ("2020-03-29", "name: Lesser Brick"),
    ("2020-04-02", "name: Cape Fringe"),
  ]

  picture = draw(parse(alma_road_with(chosen)), 0)
  labels = labels_in(picture)
  written = labels.map(lines => "name: {lines.join(" ").replace("&amp;", "&")}")
  expect chosen.all(((_, note)) => written.count(label => label == note) == 1)
  expect subjects_on(alma_road).has("Sam") and not labels.any(lines => lines[0] == "Sam")
  expect_rows_of_alma_road(
    picture,
    "Set the first peg at 12 September 2015",
    "29 March 2020",
    "5 February 2016",
  )
}

test "a given log and seed always draw the recorded shore and back" {
  expect shore_and_back(draw(parse(alma_road), 0))
    == "e4b313ae4b570d7f52de938ffd250d2e6d70fb3b2bdd7b9dbba6ab30a5f7ec43"
}
