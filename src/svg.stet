// Path data for SVG.
import ./shore { Pixels, Point, units_per_pixel }

// A closed outline with nothing rounded, so that what's drawn is what was checked and measured.
pub fn exact_outline(points: [Point]) -> Text {
  var path = "M"
  for point in points { path.add("{exact(point.x)},{exact(point.y)} ") }
  path + "Z"
}

fn exact(units: Int) -> Text {
  sign = if units < 0 { "-" } else { "" }
  "{sign}{units.abs() / units_per_pixel}.{(units.abs() % units_per_pixel).zero_pad(6)}"
}

// A dot at each point, when it's stroked with round caps.
pub fn dots(points: [Pixels]) -> Text { points.map(point => "M{pair(point)}h.01").join("") }

fn pair(point: Pixels) -> Text { "{point.x.to_fixed(1)},{point.y.to_fixed(1)}" }

expect exact_outline([Point { x: -5, y: 12_500_000 }]) == "M-0.000005,12.500000 Z"
