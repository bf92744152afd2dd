import ./carving { Bend, carve }
import ./helpers

// Millions of entries on a log's last day squeeze the days before it like this.
test "pegs too close together for any ring still get a shore, which can be carved" {
  around = List.filled_by(300, at => if at < 100 { F64(at) / 10_000.0 } else { 8.0 * F64(at - 99) })
  stations = helpers.stations_at(List.filled_by(100, at => at), :yearly)
  var rng = random.new(each(0..4))
  ring = lobed_ring(around, stations, edit rng)
  expect ring.points == Shore.round(300, stations).points

  carved = carve(ring, [Bend { from: 40, to: 60, shape: :cove, depth: 30.0 }])
  expect ((carved.points[50].pixels() - ring.points[50].pixels()).length() - 30.0).abs() < 0.001
}
