// A closed line that never meets itself, whichever ruler it's drawn with. Its points are whole
// numbers, so that the test for a crossing is exact, and the poster can print the very points that
// were tested.
part round, proofs/round, proofs/shore

import vectors { Vec2, vec2 }
import ./ruler { Peg, Ruler, outline, stops }

// The grid is this fine so that each day of a 10,000-year log still gets a point of its own.
pub const units_per_pixel = 1_000_000

pub type Coordinate = Int where -1_000_000_000 <= it <= 1_000_000_000
pub data Point { x: Coordinate, y: Coordinate }

// A position or a step on the page, for arithmetic that needn't be exact. y grows downward.
pub type Pixels = Vec2<F64>

pub fn Point.pixels(self) -> Pixels { vec2(F64(@x), F64(@y)).scale(1.0 / F64(units_per_pixel)) }

pub fn Point.nearest(at: Pixels) -> Point { Point { x: to_units(at.x), y: to_units(at.y) } }

fn to_units(pixels: F64) -> Coordinate {
  (pixels * F64(units_per_pixel)).round().to_int() else panic("a position is finite")
}

// The angle goes clockwise from straight down, as the dates do.
pub fn polar(angle: F64, radius: F64) -> Pixels { vec2(-angle.sin(), angle.cos()).scale(radius) }

// Which of a shore's points has a peg on it. The peg goes wherever carving takes that point.
pub data Station { at: Int, coarsest: Ruler }

// Edge i runs from point i to the next, and the last edge runs back to the first point.
pub type Shore {
  pub readonly points: List<Point>,
  pub readonly stations: List<Station>,
  pub readonly pegs: List<Peg>,  // one for each station
}
  claim @points.size >= 4
  claim never_meets_itself(@points)
  claim every by_ruler: Ruler { never_meets_itself(stops(@pegs, by_ruler)) }
  claim @pegs.size == @stations.size
  claim every i in 0..@pegs.size { @points.get(@stations[i].at) == @pegs[i].point }
  claim every i in 0..@pegs.size { @stations[i].coarsest == @pegs[i].coarsest }
  claim @pegs.size > 0 and @pegs[0].coarsest == :yearly

// Whether a closed line is free of crossings and touches. With two points it only goes there and
// back, which doesn't count. With three, it meets itself if they're in line.
pub spec fn never_meets_itself(points: [Point]) -> Bool {
  if points.size == 3 { return turn(points[0], points[1], points[2]) != 0 }
  every i in 0..points.size {
    every j in 0..points.size { not edges_cross(points, i, j) }
  }
}

// What kept a line from being a Shore: the numbers of the points at both ends of each edge, or each
// step of a ruler, that met another.
pub data Crossed {
  ends: List<Int>,
  long_step_ends: List<Int>,  // those of them that end such a step of a week, a month or a year
}

pub fn Shore.new(take points: List<Point>, stations: [Station]) -> Shore {
  require points.size >= 4
  require stations.size > 0 and stations[0].coarsest == :yearly  // All rulers start together.
  claim if succeeds { result.points == old points and result.stations == stations }

  var ends = crossed_ends(points), long_step_ends = List<Int>()
  pegs = stations.map(station => Peg { point: points[station.at], coarsest: station.coarsest })
  for by_ruler in Ruler.all {
    crossed = crossed_ends(outline(pegs, by_ruler))
    if crossed.is_empty() { continue }
    own = stations.filter(station => station.coarsest.fineness <= by_ruler.fineness)
    step_ends = crossed.map(stop => own[stop].at)
    ends.extend(step_ends)
    if by_ruler is not :daily { long_step_ends.extend(step_ends) }
  }

  if not ends.is_empty() { fail Crossed { ends, long_step_ends } }
  Shore { points, stations, pegs }
}

fn crossed_ends(points: [Point]) -> List<Int> {
  claim if result.is_empty() { never_meets_itself(points) }

  if points is [a, b, c] and turn(a, b, c) == 0 { return [0, 1, 2] }
  edges = crossed_edges(points)
  edges + edges.map(edge => next_index(points, edge))
}

fn next_index(points: [Point], i: Int) -> Int {
  require 0 <= i < points.size

  if i == points.size - 1 { 0 } else { i + 1 }
}

// Neighbors always share a point, so they don't count. `edges_share_only_their_corners` proves that
// they can't share any more unnoticed.
fn edges_cross(points: [Point], i: Int, j: Int) -> Bool {
  require 0 <= i < points.size, 0 <= j < points.size

  after_i = next_index(points, i)
  after_j = next_index(points, j)
  i != j
    and after_i != j
    and after_j != i
    and segments_meet(points[i], points[after_i], points[j], points[after_j])
}

// Whether the segments from a to b and from c to d have any point in common.
fn segments_meet(a: Point, b: Point, c: Point, d: Point) -> Bool {
  spans_overlap(a.x, b.x, c.x, d.x)
    and spans_overlap(a.y, b.y, c.y, d.y)
    and straddles(turn(a, b, c), turn(a, b, d))
    and straddles(turn(c, d, a), turn(c, d, b))
}

fn spans_overlap(a: Int, b: Int, c: Int, d: Int) -> Bool {
  min(a, b) <= max(c, d) and min(c, d) <= max(a, b)
}

fn straddles(first: Int, second: Int) -> Bool { min(first, second) <= 0 <= max(first, second) }

// Positive if c is on the right of someone who walks from a to b on the page, and 0 if it's in
// line.
pub fn turn(a: Point, b: Point, c: Point) -> Int {
  (b.x - a.x) * (c.y - a.y) - (b.y - a.y) * (c.x - a.x)
}

fn west_end(points: [Point], i: Int) -> Int { min(points[i].x, points[next_index(points, i)].x) }

// The box around an edge.
data Bounds { west: Coordinate, east: Coordinate, north: Coordinate, south: Coordinate }

fn bounds_of(points: [Point], edge: Int) -> Bounds {
  a = points[edge]
  b = points[next_index(points, edge)]
  Bounds { west: min(a.x, b.x), east: max(a.x, b.x), north: min(a.y, b.y), south: max(a.y, b.y) }
}

// Sweeps from west to east, and compares each edge with just those that begin before it ends.
fn crossed_edges(points: [Point]) -> List<Int> {
  claim if result.is_empty() {
    every i in 0..points.size {
      every j in 0..points.size { not edges_cross(points, i, j) }
    }
  }

  order = west_to_east(points)

  // Most of the carving's time goes here, and these rule out nearly every pair at little cost.
  boxes = order.map(edge => bounds_of(points, edge))
  var crossed = List<Int>()
  for at, edge in order {
    invariant if crossed.is_empty() {
      every a in 0..at {
        every b in a..order.size { not edges_cross(points, order[a], order[b]) }
      }
    }

    Bounds { east, north, south, .. } = boxes[at]
    var later = at + 1
    while later < order.size and boxes[later].west <= east {
      invariant if crossed.is_empty() {
        every b in at..later { not edges_cross(points, edge, order[b]) }
      }

      boxes_meet = max(north, boxes[later].north) <= min(south, boxes[later].south)
      if boxes_meet and edges_cross(points, edge, order[later]) {
        crossed.extend([edge, order[later]])
      }

      later += 1
    }
  }

  crossed
}

fn west_to_east(points: [Point]) -> List<Int> {
  claim every edge in result { 0 <= edge < points.size }
  claim every edge in 0..points.size { result.has(edge) }
  claim every a in 0..result.size {
    every b in a..result.size { west_end(points, result[a]) <= west_end(points, result[b]) }
  }

  var order: List<Int> = List.filled_by(points.size, edge => edge)
  order.sort_by_int(edge => west_end(points, edge))
  order
}
