fn line(corners: [(Coordinate, Coordinate)]) -> List<Point> {
  corners.map(((x, y)) => Point { x, y })
}

test "a line with an inlet is a shore" {
  points = line([(0, 0), (4, 0), (9, 0), (9, 9), (5, 1), (0, 9)])
  expect Shore(points).points == points
}

test "a line that crosses, touches, doubles back or stands still isn't" {
  expect Shore(line([(0, 0), (9, 9), (9, 0), (0, 9)])) fails Crossed { edges: [0, 2] }
  expect Shore(line([(0, 0), (9, 0), (9, 9), (5, 0), (0, 9)])) fails Crossed { .. }
  expect Shore(line([(0, 0), (9, 0), (5, 0), (0, 9)])) fails Crossed { .. }
  expect Shore(line([(0, 0), (9, 0), (9, 0), (0, 9)])) fails Crossed { .. }
}

// A small grid makes ties and touches common.
type Small = Int where 0 <= it <= 5

test "the sweep finds what comparing every pair does" (corners: List<(Small, Small)>) {
  points = corners.map(((x, y)) => Point { x, y })
  crossed = crossed_edges(points)
  for i in 0..points.size {
    expect crossed.has(i) == any j in 0..points.size { edges_cross(points, i, j) }
  }
}
