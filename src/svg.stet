// Path data for SVG.
import vectors { vec2 }
import ./shore { Pixels, Point, units_per_pixel }

// A closed outline with nothing rounded, so that what's drawn is what was checked and measured.
pub fn exact_outline(points: [Point]) -> Text {
  var path = "M"
  for point in points { path.add("{exact(point.x)},{exact(point.y)} ") }
  path + "Z"
}

pub fn exact(units: Int) -> Text {
  sign = if units < 0 { "-" } else { "" }
  "{sign}{units.abs() / units_per_pixel}.{(units.abs() % units_per_pixel).zero_pad(6)}"
}

// A dot at each point, when it's stroked with round caps.
pub fn dots(points: [Pixels]) -> Text { points.map(point => "M{pair(point)}h.01").join("") }

// A closed outline, to a tenth of a pixel. This is for ornament, which nobody measures.
pub fn outline(points: [Pixels]) -> Text { "M{points.map(point => pair(point)).join(" ")}Z" }

// A band along a line, whose width is a function of how far along it is, from 0 to 1.
pub fn band(line: [Pixels], width: fn(F64) -> F64) -> Text {
  require line.size >= 2

  last = line.size - 1
  var left = List<Pixels>(), right = List<Pixels>()
  for i, point in line {
    heading = line[min(i + 1, last)] - line[max(i - 1, 0)]
    across = heading.normalize_or_zero().perpendicular().scale(width(F64(i) / F64(last)) / 2.0)
    left.push(point + across)
    right.push(point - across)
  }

  outline(left + right.reversed())
}

// An engraver's cut along a curve, which swells and tapers. Both functions go from 0 to 1.
pub fn cut(curve: fn(F64) -> Pixels, width: fn(F64) -> F64) -> Text {
  band(List.filled_by(13, step => curve(F64(step) / 12.0)), width)
}

// Keeps a point every two pixels or so, since a viewer is slow to draw wide strokes of them all.
pub fn thinned(points: [Point]) -> List<Pixels> {
  var kept = List<Pixels>()
  for point in points {
    if kept.last() is some(last) and (point.pixels() - last).length() < 2.0 { continue }
    kept.push(point.pixels())
  }

  kept
}

fn pair(point: Pixels) -> Text { "{point.x.to_fixed(1)},{point.y.to_fixed(1)}" }

expect exact_outline([Point { x: -5, y: 12_500_000 }]) == "M-0.000005,12.500000 Z"

expect band([vec2(1.0, 5.0), vec2(9.0, 5.0)], t => 2.0 + 2.0 * t)
  == "M1.0,6.0 9.0,7.0 9.0,3.0 1.0,4.0Z"

test "a coordinate is printed exactly" (units: shore.Coordinate) {
  (whole, fraction) = exact(units).cut('.')
  digits = fraction else ""
  expect digits.size == 6 and "{whole}{digits}".to_int() == units
}
