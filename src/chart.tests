import ./helpers { diary_with, island_of }
import ./invent

test "labels keep off the land, the ornaments and each other" {
  seed = each(0..6)
  ornament = Area { center: vec2(300.0, 300.0), half: vec2(80.0, 80.0) }
  chart = lay_out(island_of(invent.diary_from(seed), seed), inks.varieties[0], 425.0, [ornament])
  expect chart.labels.count(label => label.style.italic) >= 15
  expect not chart.is_at_sea(Area { center: vec2(0.0, 0.0), half: vec2(5.0, 5.0) })
  for at, label in chart.labels {
    expect not label.area.overlaps(ornament)
    expect chart.coast.all(point => label.area.distance_to(point) > 0.0)
    expect chart.labels[..at].all(other => not other.area.overlaps(label.area))
  }
}

test "the dates around the shore are years, months or days, to suit the log" {
  expect dates_on([:years, :years]) == "20 Dec 2019, 7 May 2024, 2020, 2021, 2022, 2023, 2024"
  expect dates_on([:season]) == "20 Dec 2019, 29 Mar 2020, 2020, Feb 2020, Mar 2020"
  expect dates_on([:few_days]) == "20 Dec 2019, 23 Dec 2019, 21 Dec, 22 Dec"
  expect dates_on([]) == "20 Dec 2019"
}

fn dates_on(gaps: [helpers.Gap]) -> Text {
  milestones(island_of(diary_with(gaps))).map(((text, _)) => text).join(", ")
}
