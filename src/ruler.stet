// Measures a shore by stepping from peg to peg, and proves that more pegs never give less.
import ./shore { Point, units_per_pixel }

pub const pixels_per_mile = 10

// The middle ruler goes by months, or in a short log by weeks.
pub table Ruler | fineness: Int {
  yearly        | 0
  middle        | 1
  daily         | 2
}

// A point that a ruler stops at, as does every finer one.
pub data Peg { point: Point, coarsest: Ruler }

pub fn outline(pegs: [Peg], ruler: Ruler) -> List<Point> {
  claim result == stops(pegs, ruler)

  var points = List<Point>()
  for peg in pegs {
    if peg.coarsest.fineness <= ruler.fineness { points.push(peg.point) }
  }

  points
}

// The length of a closed outline, to the nearest mile.
pub fn miles_around(points: [Point]) -> Int {
  claim result == miles(perimeter(points))

  start = points.first() else return 0
  var walked = 0, here = start
  for at, point in points {
    invariant walked >= 0 and here == (points[..at].last() else start)
    invariant walked == walk(start, points[..at], here)

    walked += distance(here, point)
    here = point
  }

  mile = pixels_per_mile * units_per_pixel
  (walked + distance(here, start) + mile / 2) / mile
}

// The straight distance, rounded up to a millionth of a pixel. With any other rounding, a detour
// could come out shorter than going straight.
fn distance(a: Point, b: Point) -> Int {
  claim never panics
  claim result >= 0 and squared_distance(a, b) <= result * result
  claim result == 0 or (result - 1) * (result - 1) < squared_distance(a, b)

  squared = (b.x - a.x) * (b.x - a.x) + (b.y - a.y) * (b.y - a.y)
  root = squared.isqrt()
  if root * root == squared { root } else { root + 1 }
}

spec fn squared_distance(a: Point, b: Point) -> Int {
  (a.x - b.x) * (a.x - b.x) + (a.y - b.y) * (a.y - b.y)
}

// The length of a walk from one point to another, by way of some others.
spec fn walk(from: Point, by_way_of: [Point], to: Point) -> Int {
  claim result >= 0

  last = by_way_of.last() else return distance(from, to)
  walk(from, by_way_of[..by_way_of.size - 1], last) + distance(last, to)
}

pub spec fn perimeter(points: [Point]) -> Int {
  start = points.first() else return 0
  walk(start, points, start)
}

pub spec fn miles(units: Int) -> Int { (units + 5_000_000) / 10_000_000 }

pub spec fn stops(pegs: [Peg], ruler: Ruler) -> [Point] {
  claim result.size <= pegs.size
  claim result == pegs.filter(peg => peg.coarsest.fineness <= ruler.fineness).map(peg => peg.point)

  last = pegs.last() else return []
  before = stops(pegs[..pegs.size - 1], ruler)
  if last.coarsest.fineness <= ruler.fineness { before + [last.point] } else { before }
}

pub proof fn stops_are_its_pegs(pegs: [Peg], ruler: Ruler, point: Point) {
  claim stops(pegs, ruler).has(point) == any i in 0..pegs.size {
    pegs[i].point == point and pegs[i].coarsest.fineness <= ruler.fineness
  }

  if pegs.size > 0 { stops_are_its_pegs(pegs[..pegs.size - 1], ruler, point) }
}

pub proof fn finer_is_never_shorter(pegs: [Peg], coarse: Ruler, fine: Ruler) {
  require pegs.size > 0 and pegs[0].coarsest == :yearly, coarse.fineness <= fine.fineness
  claim perimeter(stops(pegs, coarse)) <= perimeter(stops(pegs, fine))

  starts_at_first_peg(pegs, coarse)
  finer_walk(pegs[0].point, pegs, pegs[0].point, coarse, fine)
}

pub proof fn starts_at_first_peg(pegs: [Peg], ruler: Ruler) {
  require pegs.size > 0 and pegs[0].coarsest == :yearly
  claim stops(pegs, ruler).size > 0 and stops(pegs, ruler)[0] == pegs[0].point
}

proof fn finer_walk(from: Point, pegs: [Peg], to: Point, coarse: Ruler, fine: Ruler) {
  require coarse.fineness <= fine.fineness
  claim walk(from, stops(pegs, coarse), to) <= walk(from, stops(pegs, fine), to)

  if pegs.last() is some(last) {
    before = pegs[..pegs.size - 1]
    finer_walk(from, before, to, coarse, fine)
    finer_walk(from, before, last.point, coarse, fine)
    no_detour_is_shorter(stops(before, coarse).last() else from, last.point, to)
  }
}

proof fn no_detour_is_shorter(a: Point, b: Point, c: Point) {
  claim distance(a, c) <= distance(a, b) + distance(b, c)

  cauchy_schwarz(b.x - a.x, b.y - a.y, distance(a, b), c.x - b.x, c.y - b.y, distance(b, c))
}

// The dot product of (x, y) and (u, v) is at most m * n, if their lengths are at most m and n.
proof fn cauchy_schwarz(x: Int, y: Int, m: Int, u: Int, v: Int, n: Int) {
  require m >= 0, n >= 0, x * x + y * y <= m * m, u * u + v * v <= n * n
  claim x * u + y * v <= m * n

  spec dot = x * u + y * v
  spec cross = x * v - y * u

  // By Lagrange's identity, the square of `dot` is at most the product of the squared lengths.
  prove dot * dot + cross * cross == (x * x + y * y) * (u * u + v * v)
  mul_monotonic(x * x + y * y, m * m, u * u + v * v)
  mul_monotonic(u * u + v * v, n * n, m * m)
  smaller_square_has_smaller_root(dot, m * n)
}

proof fn smaller_square_has_smaller_root(a: Int, b: Int) {
  require b >= 0, a * a <= b * b
  claim a <= b
}
