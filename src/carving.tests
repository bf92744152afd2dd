import ./helpers { shore_of, stations_at }
import ./ruler { Ruler }

// A round shore with a radius of 100 pixels. Point 100 is its top.
fn round_shore() -> Shore {
  shore_of(List.filled_by(200, i => Point.nearest(shore.polar(tau * F64(i) / 200.0, 100.0))))
}

test "a bend that has room gets its whole depth, and moves nothing outside it" {
  depth = each(-20.0, 20.0)
  before = round_shore()
  after = carve(before, [Bend { from: 90, to: 110, shape: each(:cove, :headland, :crag), depth }])
  expect (after.points[100].pixels().y - (depth - 100.0)).abs() < 0.001
  expect after.points[..=90] == before.points[..=90] and after.points[110..] == before.points[110..]
}

test "a fjord that would cut the island in two stops short of the far side" {
  after = carve(round_shore(), [Bend { from: 90, to: 110, shape: :fjord, depth: 400.0 }])
  expect 0.0 < after.points[100].pixels().y < 70.0
}

// The step from point 50 back to point 0 passes 24 pixels inland of point 15.
fn pegged_shore(by_ruler: Ruler) -> Shore {
  Shore(round_shore().points, stations_at([0, 15, 35, 50], by_ruler))
}

test "a cove stops short of taking its peg across another step of the ruler" {
  before = pegged_shore(each(Ruler.all))
  cove = Bend { from: 5, to: 25, shape: :cove, depth: 40.0 }
  elsewhere = Bend { ..cove, from: 90, to: 110 }
  after = carve(before, [cove, elsewhere])
  expect 10.0 < (after.points[15].pixels() - before.points[15].pixels()).length() < 15.0
  expect (after.points[100].pixels().y + 60.0).abs() < 0.001
}

test "a fjord that would take a peg across a long step leaves it at its mouth, and stays deep" {
  before = pegged_shore(each(:yearly, :middle))
  after = carve(before, [Bend { from: 5, to: 33, shape: :fjord, depth: 90.0 }])
  expect after.pegs == before.pegs
  expect after.points.any(point => point.pixels().length() < 15.0)
}

test "a crossing that no bend can be blamed for leaves the shore as it was" {
  too_deep = Bend { from: 90, to: 110, shape: :fjord, depth: 400.0 }
  slight = Bend { from: 40, to: 45, shape: :crag, depth: 1.0 }
  expect carve(round_shore(), [too_deep, slight]).points == round_shore().points
}

test "the deepest bend that's used moves nothing once it has run out of setbacks" {
  depth = 300.0 * 0.7.powi(most_setbacks - 10)  // Some setbacks may narrow it instead.
  var points = round_shore().points
  bend = Bend { from: 90, to: 110, shape: each(Shape.all), depth, lean: each(-1.0, 1.0) }
  apply(edit points[90..=110], bend, depth)
  expect points == round_shore().points
}

test "bends that all want the same room still settle" (shape: Shape, leans: [i8; 9]) {
  bends = List.filled_by(9, i => {
    Bend { from: 20 * i, to: 20 * i + 20, shape, depth: 300.0, lean: F64(leans[i]) / 128.0 }
  })

  expect carve(round_shore(), bends).points != round_shore().points
}
