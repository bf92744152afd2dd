// Proves that `never_meets_itself` means what it says, in terms of the points that edges share.
part of shore

// Whether the point that's s/n of the way from a to b is also t/n of the way from c to d.
pub spec fn is_shared(a: Point, b: Point, c: Point, d: Point, s: Int, t: Int, n: Int) -> Bool {
  n > 0
    and 0 <= s <= n
    and 0 <= t <= n
    and (n - s) * a.x + s * b.x == (n - t) * c.x + t * d.x
    and (n - s) * a.y + s * b.y == (n - t) * c.y + t * d.y
}

// Two edges have no point in common, but for the corner at which one ends and the next begins.
pub proof fn edges_share_only_their_corners(
  points: [Point],
  i: Int,
  j: Int,
  s: Int,
  t: Int,
  n: Int,
) {
  require points.size >= 3, never_meets_itself(points)
  require 0 <= i < points.size, 0 <= j < points.size, i != j

  spec after_i = (i + 1) % points.size
  spec after_j = (j + 1) % points.size

  require is_shared(points[i], points[after_i], points[j], points[after_j], s, t, n)

  claim (after_i == j and s == n and t == 0) or (after_j == i and t == n and s == 0)

  prove after_i == next_index(points, i) and after_j == next_index(points, j)
  if after_i == j {
    never_doubles_back(points, i, s, t, n)
  } else if after_j == i {
    never_doubles_back(points, j, t, s, n)
  } else {
    any_shared_point_is_found(points[i], points[after_i], points[j], points[after_j], s, t, n)
  }
}

// If an edge ran back along the one before it, the shorter would end on the longer. The edge that
// goes on from that end would then meet one that isn't its neighbor, or a triangle would be flat.
proof fn never_doubles_back(points: [Point], i: Int, s: Int, t: Int, n: Int) {
  require points.size >= 3, never_meets_itself(points), 0 <= i < points.size

  spec j = next_index(points, i)
  spec k = next_index(points, j)

  require is_shared(points[i], points[j], points[j], points[k], s, t, n)

  claim s == n and t == 0

  (a, b, c) = (points[i], points[j], points[k])
  if points.size == 3 {
    prove turn(a, b, c) != 0
    prove t * turn(a, b, c) == 0 and (n - s) * turn(a, b, c) == 0
  } else if t < n - s {
    before = if i == 0 { points.size - 1 } else { i - 1 }
    any_shared_point_is_found(points[before], a, b, c, n - s, t, n - s)
    prove edges_cross(points, before, j)
  } else if t > 0 {
    any_shared_point_is_found(a, b, c, points[next_index(points, k)], t - (n - s), 0, t)
    prove edges_cross(points, i, k)
  }
}

pub proof fn no_point_is_repeated(points: [Point], i: Int, j: Int) {
  require points.size >= 3, never_meets_itself(points)
  require 0 <= i < points.size, 0 <= j < points.size, points[i] == points[j]
  claim i == j

  if i != j { edges_share_only_their_corners(points, i, j, 0, 0, 1) }
}

// No contact gets past `segments_meet`.
pub proof fn any_shared_point_is_found(
  a: Point,
  b: Point,
  c: Point,
  d: Point,
  s: Int,
  t: Int,
  n: Int,
) {
  require is_shared(a, b, c, d, s, t, n)
  claim segments_meet(a, b, c, d)

  blend_is_between(a.x, b.x, s, n)
  blend_is_between(a.y, b.y, s, n)

  // The shared point is on each line, so each segment's ends can't both be to one side of the
  // other.
  prove (n - t) * turn(a, b, c) + t * turn(a, b, d) == 0
  prove (n - s) * turn(c, d, a) + s * turn(c, d, b) == 0
  blend_is_between(turn(a, b, c), turn(a, b, d), t, n)
  blend_is_between(turn(c, d, a), turn(c, d, b), s, n)
}

proof fn blend_is_between(from: Int, to: Int, s: Int, n: Int) {
  require 0 <= s <= n
  claim n * min(from, to) <= (n - s) * from + s * to <= n * max(from, to)
}
