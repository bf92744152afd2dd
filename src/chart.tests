import time
import ./diary
import ./helpers { diary_with, island_of }
import ./invent

test "labels keep off the land, the ornaments and each other" {
  seed = each(0..6)
  ornament = Area { center: vec2(300.0, 300.0), half: vec2(80.0, 80.0) }
  chart = lay_out(island_of(invent.diary_from(seed), seed), inks.varieties[0], 425.0, [ornament])
  expect chart.labels.count(label => label.style.italic) >= 15
  expect not chart.is_at_sea(Area { center: vec2(0.0, 0.0), half: vec2(5.0, 5.0) })
  for at, label in chart.labels {
    expect not label.area.overlaps(ornament)
    expect chart.coast.all(point => label.area.distance_to(point) > 0.0)
    expect chart.labels[..at].all(other => not other.area.overlaps(label.area))
  }
}

test "the dates around the shore are years, months or days, to suit the log" {
  expect dates_on([:years, :years]) == "20 Dec 2019, 7 May 2024, 2020, 2021, 2022, 2023, 2024"
  expect dates_on([:season]) == "20 Dec 2019, 29 Mar 2020, 2020, Feb 2020, Mar 2020"
  expect dates_on([:few_days]) == "20 Dec 2019, 23 Dec 2019, 21 Dec, 22 Dec"
  expect dates_on([]) == "20 Dec 2019"
}

fn dates_on(gaps: [helpers.Gap]) -> Text {
  milestones(island_of(diary_with(gaps))).map(((text, _)) => text).join(", ")
}

// A walk on each of `length` days, and a memory of a new sight on these ones.
fn island_among_walks(length: Size, days: [Int], seed: Int) -> Island {
  start = time.Date { year: 2016, month: 3, day: 9 }
  memories = List.filled_by(length, day => diary.Memory {
    date: helpers.days_after(start, day),
    text: if days.has(day) { "Saw a kite{day}" } else { "Walk" },
  })

  island_of(diary.Diary(none, memories), seed)
}

test "a few sights among many walks get their names" {
  island = island_among_walks(600, [40, 220, 400, 580], 0)
  var chart = lay_out(island, inks.varieties[0], 425.0, [])
  expect chart.labels.filter(label => label.style.italic).map(label => label.lines[0]).sorted()
    == ["Kite220", "Kite40", "Walk"]

  // Other labels have taken the water beside these two.
  for day in [400, 580] {
    expect not chart.add(["Kite{day}", "Bay"], name_style, island.tip(day).pixels())
  }
}

type WalkDay = Int where 0 <= it < 200

test "a new subject is named wherever it falls, unless the sea there has no room" (
  day: WalkDay,
  seed: u8,
) {
  set_time_limit(120s)
  island = island_among_walks(200, [day], seed)
  var chart = lay_out(island, inks.varieties[0], 425.0, [])
  named = chart.labels.any(label => label.lines[0] == "Kite{day}")
  expect named or not chart.add(["Kite{day}", "Haven"], name_style, island.tip(day).pixels())
}
