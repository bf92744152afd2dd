import ./helpers { Gap, diary_with }
import ./log_format { parse }

test "each day has a later point than the last, and a memory lies within its day" (
  gaps: List<Gap>,
) {
  diary = diary_with(gaps)
  timeline = Timeline(diary)
  days = timeline.days + [timeline.point_count]
  expect timeline.days.size == gaps.sum(gap => gap.days) + 1
  expect every i in 1..days.size { days[i - 1] < days[i] }
  for at, memory in diary.memories {
    day = time.days_between(diary.first_day(), memory.date)
    expect days[day] <= timeline.places[at].tip < days[day + 1]
  }
}

test "three memories in seven days make a fjord, and in eight days they don't" {
  kinds = Timeline(diary_with([:weeks, :few_days, :few_days, :weeks])).spells.map(s => s.kind)
  expect kinds == [:lone, :great_fjord, :lone]
  slower = parse("2020-01-01 a\n2020-01-04 b\n2020-01-08 c")
  expect Timeline(slower).spells.all(spell => spell.kind is :lone)
}

test "a longer silence is a longer beach" {
  beaches = Timeline(diary_with([:next_day, :season, :years])).spells.map(s => s.beach_before)
  expect beaches[1] == 0.0 and 0.0 < beaches[2] < beaches[3]
}

test "the whole rim is shared out" (gaps: List<Gap>) {
  var total = closing_share * rim
  for spell in Timeline(diary_with(gaps)).spells {
    expect spell.width > 0.0
    total += spell.width + spell.beach_before
  }

  expect (total - rim).abs() < 0.001
}
