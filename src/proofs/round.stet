// Proves that a round shore never meets itself, and that nor does any ruler's outline of it.
part of shore

// A line that starts due west at `first`, goes east above the axis for `over_the_top` steps, and
// comes back west below it.
spec fn is_lens(points: [Point], first: Int, over_the_top: Int) -> Bool {
  count = points.size
  0 <= first < count <= most_round_points
    and 1 <= over_the_top < count
    and (every a in 0..count {
      is_on_its_side(points[a], steps_from(first, a, count), over_the_top)
    })
    and every a in 0..count {
      every b in 0..count {
        goes_clockwise(
          points[a],
          steps_from(first, a, count),
          points[b],
          steps_from(first, b, count),
          over_the_top,
        )
      }
    }
}

spec fn is_on_its_side(point: Point, steps: Int, over_the_top: Int) -> Bool {
  if steps == 0 { return point.x == -round_radius and point.y == 0 }
  if steps == over_the_top { return point.x == round_radius and point.y == 0 }
  -round_radius < point.x < round_radius
    and if steps < over_the_top { point.y < 0 } else { point.y > 0 }
}

spec fn goes_clockwise(a: Point, to_a: Int, b: Point, to_b: Int, over_the_top: Int) -> Bool {
  (if to_a < to_b <= over_the_top { a.x < b.x }) and (if over_the_top <= to_a < to_b { a.x > b.x })
}

proof fn round_points_go_clockwise(a: Int, b: Int, over_the_top: Int, count: Int) {
  require 0 <= a < count, 0 <= b < count, 1 <= over_the_top < count <= most_round_points
  claim goes_clockwise(
    round_point(a, over_the_top, count),
    a,
    round_point(b, over_the_top, count),
    b,
    over_the_top,
  )

  if a < b <= over_the_top { each_step_goes_east(a, b, over_the_top) }
  if over_the_top <= a < b {
    each_step_goes_east(a - over_the_top, b - over_the_top, count - over_the_top)
  }
}

proof fn each_step_goes_east(a: Int, b: Int, all: Int) {
  require 0 <= a < b <= all <= most_round_points
  claim across(a, all) < across(b, all)
}

proof fn lens_never_meets_itself(points: [Point], first: Int, over_the_top: Int) {
  require is_lens(points, first, over_the_top)
  claim never_meets_itself(points)

  if points.size == 3 {
    prove turn(points[0], points[1], points[2]) != 0
  } else {
    prove every i in 0..points.size {
      every j in 0..points.size { not edges_cross(points, i, j) }
    } by {
      lens_edges_are_apart(points, first, over_the_top, i, j)
    }
  }
}

// Two edges on one side are apart from west to east, and the axis is between any other two.
proof fn lens_edges_are_apart(points: [Point], first: Int, over_the_top: Int, i: Int, j: Int) {
  require is_lens(points, first, over_the_top), 0 <= i < points.size, 0 <= j < points.size
  claim not edges_cross(points, i, j)

  (a, b) = (points[i], points[next_index(points, i)])
  (c, d) = (points[j], points[next_index(points, j)])
  is_i_on_top = steps_from(first, i, points.size) < over_the_top
  is_j_on_top = steps_from(first, j, points.size) < over_the_top
  if i != j and next_index(points, i) != j and next_index(points, j) != i {
    if is_i_on_top == is_j_on_top {
      prove not spans_overlap(a.x, b.x, c.x, d.x)
    } else if is_i_on_top {
      axis_keeps_apart(a, b, c, d)
    } else {
      axis_keeps_apart(c, d, a, b)
    }
  }
}

// The edge from a to b goes east above the axis, and the one from c to d goes west below it. Only
// one of them reaches each end of the axis.
proof fn axis_keeps_apart(a: Point, b: Point, c: Point, d: Point) {
  require a.x < b.x, a.y <= 0, b.y <= 0, c.x > d.x, c.y >= 0, d.y >= 0
  require if a.y == 0 { a.x < d.x and d.y > 0 }, if d.y == 0 { d.x < a.x and a.y < 0 }
  require if b.y == 0 { b.x > c.x and c.y > 0 }, if c.y == 0 { c.x > b.x and b.y < 0 }
  claim not segments_meet(a, b, c, d) and not segments_meet(c, d, a, b)
}

proof fn outline_of_lens_never_meets_itself(
  points: [Point],
  stations: [Station],
  pegs: [Peg],
  by_ruler: Ruler,
) {
  require go_round_in_order(stations, points.size), pegs.size == stations.size
  require every at, peg in pegs {
    peg.point == points[stations[at].at] and peg.coarsest == stations[at].coarsest
  }

  spec first = stations[0].at
  spec over_the_top = max(1, stations[stations.size - 1].at - first)

  require is_lens(points, first, over_the_top)

  claim never_meets_itself(stops(pegs, by_ruler))

  prove every at in 0..stations.size { first + at <= stations[at].at }
  prove every at in 0..stations.size { 0 <= stations[at].at - first <= over_the_top }
  prove every at, peg in pegs {
    is_on_its_side(peg.point, stations[at].at - first, over_the_top)
  }

  prove every at, peg in pegs { is_on_its_side(peg.point, at, max(1, pegs.size - 1)) }
  prove every b in 0..pegs.size {
    every a in 0..b {
      goes_clockwise(
        pegs[a].point,
        stations[a].at - first,
        pegs[b].point,
        stations[b].at - first,
        over_the_top,
      )
    }
  }

  prove every b in 0..pegs.size {
    every a in 0..b { pegs[a].point.x < pegs[b].point.x }
  }

  arch_never_meets_itself(pegs, by_ruler)
}

// Pegs that run over the top of the circle, from due west to due east.
proof fn arch_never_meets_itself(pegs: [Peg], by_ruler: Ruler) {
  require 0 < pegs.size <= most_round_points
  require pegs[0].coarsest == :yearly, pegs[pegs.size - 1].coarsest == :yearly
  require every at, peg in pegs { is_on_its_side(peg.point, at, max(1, pegs.size - 1)) }
  require every b in 0..pegs.size {
    every a in 0..b { pegs[a].point.x < pegs[b].point.x }
  }

  claim never_meets_itself(stops(pegs, by_ruler))

  line = stops(pegs, by_ruler)
  if line.size >= 3 {
    ruler.starts_at_first_peg(pegs, by_ruler)
    stops_go_east(pegs, by_ruler)
    prove line[line.size - 1] == pegs[pegs.size - 1].point
    prove every at, point in line { is_on_its_side(point, at, line.size - 1) } by {
      ruler.stops_are_its_pegs(pegs, by_ruler, point)
    }

    lens_never_meets_itself(line, 0, line.size - 1)
  }
}

proof fn stops_go_east(pegs: [Peg], by_ruler: Ruler) {
  require every b in 0..pegs.size {
    every a in 0..b { pegs[a].point.x < pegs[b].point.x }
  }

  spec line = stops(pegs, by_ruler)
  claim every b in 0..line.size {
    every a in 0..b { line[a].x < line[b].x }
  }

  claim every point in line { point.x <= pegs[pegs.size - 1].point.x }

  if pegs.size > 0 { stops_go_east(pegs[..pegs.size - 1], by_ruler) }
}
