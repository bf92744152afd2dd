// Proves that what's true of a ruler's dates is true of the outline that's drawn for it.
part of survey

// An outline has a corner at a point of the shore just if that's the peg of one of its dates.
pub proof fn corners_are_the_stops(island: Island, by_ruler: Ruler, point: Int) {
  require 0 <= point < island.shore.points.size

  spec days = island.timeline.days
  claim stops(island.shore.pegs, by_ruler).has(island.shore.points[point])
    == any day in 0..days.size {
      days[day] == point and is_a_stop(by_ruler, island.diary, island.diary.date_on(day))
    }

  prove every day in 0..days.size {
    if island.shore.pegs[day].point == island.shore.points[point] { days[day] == point }
  } by {
    shore.no_point_is_repeated(island.shore.points, days[day], point)
  }

  ruler.stops_are_its_pegs(island.shore.pegs, by_ruler, island.shore.points[point])
}

// No whole week of a short log goes by without a corner of the middle outline.
pub proof fn no_week_goes_unmeasured(island: Island, from: Int) {
  require island.diary.day_count() <= 90, 0 <= from, from + 7 <= island.diary.day_count()
  claim any day in from..from + 7 { stops(island.shore.pegs, :middle).has(island.day_point(day)) }

  spec day = (from + 6) / 7 * 7
  corners_are_the_stops(island, :middle, island.timeline.days[day])
}
