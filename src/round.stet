// A shore that can be made for any pegs, in exact arithmetic, and is proved not to need the check.
part of shore

const round_radius = 300 * units_per_pixel

// Each point needs an x of its own. A log gets this many from about 70 million entries.
pub const most_round_points = 2 * round_radius

// A circle with its first peg due west and its last peg due east, so that the pegs run over the top
// and every ruler's last step runs straight back beneath them.
pub fn Shore.round(point_count: Int, stations: [Station]) -> Shore {
  require 4 <= point_count <= most_round_points
  proved require go_round_in_order(stations, point_count)
  claim result.points.size == point_count and result.stations == stations

  first = stations[0].at
  over_the_top = max(1, stations[stations.size - 1].at - first)
  points = round_points(point_count, first, over_the_top)
  pegs = stations.map(station => Peg { point: points[station.at], coarsest: station.coarsest })
  proof lens_never_meets_itself(points, first, over_the_top)
  prove every by_ruler: Ruler { never_meets_itself(stops(pegs, by_ruler)) } by {
    outline_of_lens_never_meets_itself(points, stations, pegs, by_ruler)
  }

  Shore { points, stations, pegs }
}

// Whether the pegs are on points of the shore, in order, and every ruler has the first and last.
pub spec fn go_round_in_order(stations: [Station], point_count: Int) -> Bool {
  stations.size > 0
    and stations[0].coarsest == :yearly
    and stations[stations.size - 1].coarsest == :yearly
    and (every station in stations { 0 <= station.at < point_count })
    and every b in 0..stations.size {
      every a in 0..b { stations[a].at < stations[b].at }
    }
}

fn round_points(count: Int, first: Int, over_the_top: Int) -> List<Point> {
  require 0 <= first < count <= most_round_points, 1 <= over_the_top < count
  claim never panics
  claim result.size == count and is_lens(result, first, over_the_top)

  points =
    List.filled_by(count, at => round_point(steps_from(first, at, count), over_the_top, count))
  prove every a in 0..count {
    every b in 0..count {
      goes_clockwise(
        points[a],
        steps_from(first, a, count),
        points[b],
        steps_from(first, b, count),
        over_the_top,
      )
    }
  } by {
    round_points_go_clockwise(
      steps_from(first, a, count),
      steps_from(first, b, count),
      over_the_top,
      count,
    )
  }

  points
}

// How many points further round `at` is than `first`.
fn steps_from(first: Int, at: Int, count: Int) -> Int {
  require 0 <= first < count, 0 <= at < count

  if at >= first { at - first } else { count - (first - at) }
}

fn round_point(steps: Int, over_the_top: Int, count: Int) -> Point {
  require 0 <= steps < count <= most_round_points, 1 <= over_the_top < count
  claim never panics
  claim is_on_its_side(result, steps, over_the_top)

  if steps <= over_the_top {
    x = across(steps, over_the_top)
    Point { x, y: -height_at(x) }
  } else {
    x = -across(steps - over_the_top, count - over_the_top)
    Point { x, y: height_at(x) }
  }
}

// The x that's `steps` out of `all` of the way from west to east.
fn across(steps: Int, all: Int) -> Coordinate {
  require 0 <= steps <= all, 1 <= all <= most_round_points
  claim never panics
  claim -round_radius <= result <= round_radius
  claim (result == -round_radius) == (steps == 0) and (result == round_radius) == (steps == all)

  2 * round_radius * steps / all - round_radius
}

fn height_at(x: Int) -> Coordinate {
  require -round_radius <= x <= round_radius
  claim never panics
  claim result >= 0 and (result == 0) == (x.abs() == round_radius)

  (round_radius * round_radius - x * x).isqrt()
}
