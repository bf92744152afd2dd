import ./helpers { shore_of, stations_at }

fn line(corners: [(Coordinate, Coordinate)]) -> List<Point> {
  corners.map(((x, y)) => Point { x, y })
}

test "a line with an inlet is a shore" {
  points = line([(0, 0), (4, 0), (9, 0), (9, 9), (5, 1), (0, 9)])
  expect shore_of(points).points == points
}

test "a line that crosses, touches, doubles back or stands still is no shore" {
  expect shore_of(line([(0, 0), (9, 9), (9, 0), (0, 9)])) fails Crossed { ends: [0, 2, 1, 3], .. }
  expect shore_of(line([(0, 0), (9, 0), (9, 9), (5, 0), (0, 9)])) fails Crossed { .. }
  expect shore_of(line([(0, 0), (9, 0), (5, 0), (0, 9)])) fails Crossed { .. }
  expect shore_of(line([(0, 0), (9, 0), (9, 0), (0, 9)])) fails Crossed { .. }
}

test "a line is no shore if any ruler's outline of it crosses, touches or lies flat" {
  by_ruler = each(Ruler.all)
  wave = line([(0, 5), (1, 5), (2, 3), (4, 5), (6, 7), (8, 5), (8, 9), (0, 9)])
  expect Shore(wave, stations_at([0, 2, 4, 5], by_ruler)) fails Crossed {
    ends: [5, 2, 0, 4, ..],
    ..,
  }

  expect Shore(wave, stations_at([0, 2, 3, 5], by_ruler)) fails Crossed { .. }
  expect Shore(wave, stations_at([0, 3, 5], by_ruler)) fails Crossed { .. }
  expect Shore(wave, stations_at([0, 2, 5], by_ruler)).pegs.size == 3
  expect Shore(wave, stations_at([0, 5], by_ruler)).pegs.size == 2
}

// A small grid makes ties and touches common.
type Small = Int where 0 <= it <= 5

test "the sweep finds what comparing every pair does" (corners: List<(Small, Small)>) {
  points = corners.map(((x, y)) => Point { x, y })
  crossed = crossed_edges(points)
  for i in 0..points.size {
    expect crossed.has(i) == any j in 0..points.size { edges_cross(points, i, j) }
  }
}

type Stride = Int where 1 <= it <= 4

test "a round shore passes the check, wherever its pegs are" (
  before: Small,
  strides: List<(Stride, Ruler)>,
  after: Small,
) {
  var at: Int = before
  var stations: List<Station> = [Station { at, coarsest: :yearly }]
  for number, (stride, coarsest) in strides {
    at += stride
    stations.push(Station {
      at,
      coarsest: if number == strides.size - 1 { :yearly } else { coarsest },
    })
  }

  round = Shore.round(max(4, at + 1 + after), stations)
  expect Shore(round.points, stations).pegs == round.pegs
  expect round.points.all(point => (point.pixels().length() - 300.0).abs() < 0.001)
}

test "a round shore runs clockwise, from its first peg in the west" {
  radius = 300 * units_per_pixel
  expect Shore.round(4, stations_at([0, 2], :yearly)).points
    == line([(-radius, 0), (0, -radius), (radius, 0), (0, radius)])
}
