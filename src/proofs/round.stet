// Proves that a round shore never meets itself, and that nor does any ruler's outline of it.
part of shore

// A line that starts due west at `first`, goes east above the axis for `over_the_top` steps, and
// comes back west below it.
spec fn is_lens(points: [Point], first: Int, over_the_top: Int) -> Bool {
  count = points.size
  0 <= first < count <= most_round_points
    and 1 <= over_the_top < count
    and (every a in 0..count {
      is_on_its_side(points[a], steps_from(first, a, count), over_the_top)
    })
    and every a in 0..count {
      every b in 0..count {
        goes_clockwise(
          points[a],
          steps_from(first, a, count),
          points[b],
          steps_from(first, b, count),
          over_the_top,
        )
      }
    }
}

spec fn is_on_its_side(point: Point, steps: Int, over_the_top: Int) -> Bool {
  if steps == 0 { return point.x == -round_radius and point.y == 0 }
  if steps == over_the_top { return point.x == round_radius and point.y == 0 }
  -round_radius < point.x < round_radius
    and if steps < over_the_top { point.y < 0 } else { point.y > 0 }
}

spec fn goes_clockwise(a: Point, to_a: Int, b: Point, to_b: Int, over_the_top: Int) -> Bool {
  (if to_a < to_b <= over_the_top { a.x < b.x }) and (if over_the_top <= to_a < to_b { a.x > b.x })
}

proof fn round_points_go_clockwise(a: Int, b: Int, over_the_top: Int, count: Int) {
  require 0 <= a < count, 0 <= b < count, 1 <= over_the_top < count <= most_round_points
  claim goes_clockwise(
    round_point(a, over_the_top, count),
    a,
    round_point(b, over_the_top, count),
    b,
    over_the_top,
  )
}

// Two edges on one side are apart from west to east, and the axis is between any other two.
proof fn lens_never_meets_itself(points: [Point], first: Int, over_the_top: Int) {
  require is_lens(points, first, over_the_top)
  claim never_meets_itself(points)
}

proof fn outline_of_lens_never_meets_itself(
  points: [Point],
  stations: [Station],
  pegs: [Peg],
  by_ruler: Ruler,
) {
  require go_round_in_order(stations, points.size), pegs.size == stations.size
  require every at, peg in pegs {
    peg.point == points[stations[at].at] and peg.coarsest == stations[at].coarsest
  }

  spec first = stations[0].at
  spec over_the_top = max(1, stations[stations.size - 1].at - first)

  require is_lens(points, first, over_the_top)

  claim never_meets_itself(stops(pegs, by_ruler))

  prove every at in 0..stations.size { first + at <= stations[at].at }

  arch_never_meets_itself(pegs, by_ruler)
}

// Pegs that run over the top of the circle, from due west to due east.
proof fn arch_never_meets_itself(pegs: [Peg], by_ruler: Ruler) {
  require 0 < pegs.size <= most_round_points
  require pegs[0].coarsest == :yearly, pegs[pegs.size - 1].coarsest == :yearly
  require every at, peg in pegs { is_on_its_side(peg.point, at, max(1, pegs.size - 1)) }
  require every b in 0..pegs.size {
    every a in 0..b { pegs[a].point.x < pegs[b].point.x }
  }

  claim never_meets_itself(stops(pegs, by_ruler))

  line = stops(pegs, by_ruler)
  if line.size >= 3 {
    stops_go_east(pegs, by_ruler)

    // Each peg is on the side of the axis that a lens asks for.
    prove every at, point in line { is_on_its_side(point, at, line.size - 1) }

    // So the outline is a lens too, whose underside is the one step back along the axis.
    lens_never_meets_itself(line, 0, line.size - 1)
  }
}

proof fn stops_go_east(pegs: [Peg], by_ruler: Ruler) {
  require every b in 0..pegs.size {
    every a in 0..b { pegs[a].point.x < pegs[b].point.x }
  }

  spec line = stops(pegs, by_ruler)
  claim every b in 0..line.size {
    every a in 0..b { line[a].x < line[b].x }
  }

  claim every point in line { point.x <= pegs[pegs.size - 1].point.x }

  if pegs.size > 0 { stops_go_east(pegs[..pegs.size - 1], by_ruler) }
}
