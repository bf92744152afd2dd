// Bends runs of a shore into coves, headlands and fjords, as deeply as there's room for.
import math { pi, tau }
import vectors { vec2 }
import ./shore { Crossed, Pixels, Point, Shore }

pub type Shape = sweep | cove | headland | crag | fjord | shear

// Moves the points between `from` and `to` inland by up to `depth` pixels, or seaward if it's
// negative. `lean`, from -1 to 1, tips the bend toward one of its ends.
pub data Bend { from: Int, to: Int, shape: Shape, depth: F64, lean: F64 = 0.0 } where from < to

// A bend has to fit with this many pixels to spare, or at twice its depth if it's shallower than
// that, so that the shore doesn't even look as if it touches itself.
const elbow_room = 9.0

// A bend that has given way this often is far too shallow to move a point by one unit.
const most_setbacks = 100

// Applies bends that are in order and don't overlap. Those that would make the shore or a ruler's
// outline cross itself are made smaller until they don't.
pub fn carve(shore: Shore, take bends: List<Bend>) -> Shore {
  claim result.points.size == shore.points.size and result.stations == shore.stations

  if bends.is_empty() { return shore }
  _ = settle(shore, edit bends, elbow_room)
  settle(shore, edit bends, 0.0)
}

// Each crossing involves a bend that can still give way, as long as the bends are in order. If one
// didn't, the shore would be left as it was.
fn settle(shore: Shore, edit bends: [Bend], spare: F64) -> Shore {
  claim terminates
  claim result.points.size == shore.points.size and result.stations == shore.stations

  var setbacks_left: List<Size> = List.filled(bends.size, most_setbacks)
  loop {
    decreases setbacks_left.sum()

    var points = copy shore.points  // Each try starts from the shore as it was.
    for bend in bends {
      apply(edit points[bend.from..=bend.to], bend, bend.depth + bend.depth.clamp(-spare, spare))
    }

    return Shore(points, shore.stations) catch crossed {
      if not give_way(edit bends, edit setbacks_left, crossed) { return shore }
      continue
    }
  }
}

// Shrinks each bend that had a part in a crossing, and returns false if there was none to shrink.
fn give_way(edit bends: [Bend], edit setbacks_left: [Size], crossed: Crossed) -> Bool {
  claim if result { setbacks_left.sum() < old setbacks_left.sum() }

  var gave_way = false
  for at in Set.of(crossed.ends.filter_map(point => bend_that_moves(bends, point))) {
    invariant setbacks_left.sum() + (if gave_way { 1 } else { 0 }) <= old setbacks_left.sum()

    if setbacks_left[at] == 0 { continue }
    setbacks_left[at] -= 1
    gave_way = true
    edit bend = bends[at]

    // A long step that passes just inland of a peg could leave its fjord with no depth at all. So
    // the fjord gives up some of its width instead, and leaves the peg at its mouth.
    if bend.shape is :fjord
        and crossed.long_step_ends.first_where(end => bend.from < end < bend.to) is some(peg) {
      if peg - bend.from < bend.to - peg { bend.from = peg } else { bend.to = peg }
    } else {
      bend.depth *= 0.7
    }
  }

  gave_way
}

fn bend_that_moves(bends: [Bend], point: Int) -> Int? {
  at = bends.partition_point(bend => bend.to <= point)
  if at < bends.size and bends[at].from < point { at } else { none }
}

fn apply(edit run: [Point], bend: Bend, depth: F64) {
  last = run.size - 1
  chord = run[last].pixels() - run[0].pixels()
  along = chord.normalize() else panic("no two points of a shore are the same")
  inland = vec2(-along.y, along.x)

  var moved = run.map(point => point.pixels())
  for i in 1..last {
    var t = F64(i) / F64(last)
    if bend.shape is :shear {
      // Points that are abreast move together, so even a crinkled run can't fold onto itself.
      t = ((moved[i] - moved[0]).dot(along) / chord.length()).clamp(0.0, 1.0)
    } else if bend.shape is :fjord {
      // A deep fjord starts from a straight mouth, or its walls would wind out of step and cross.
      moved[i] = moved[i].mix(moved[0] + chord.scale(t), min(2.0 * depth / chord.length(), 1.0))
    }

    offset = profile(bend.shape, t, bend.lean)
    moved[i] += along.scale(offset.x * depth.abs()) + inland.scale(offset.y * depth)
  }

  // A fjord's memories should be spread along its walls, and not bunched at its mouth.
  if bend.shape is :fjord and depth > chord.length() / 4.0 { moved = evenly_spaced(moved) }
  for i in 1..last { run[i] = Point.nearest(moved[i]) }
}

// How a bend of depth 1 moves the point that's t of the way along it: x is along, and y is across.
fn profile(shape: Shape, t: F64, lean: F64) -> Pixels {
  arch = (pi * t).sin()
  peak = 1.0 - (2.0 * t - 1.0).abs()
  match shape {
    :sweep | :shear => vec2(0.5 * lean * arch, arch)
    :cove => vec2(0.4 * lean * arch - 0.24 * (tau * t).sin(), arch)
    :headland =>
      vec2(0.45 * lean * arch * arch - 0.06 * (tau * t).sin(), (arch * arch + peak) / 2.0)
    :crag => vec2(0.7 * lean * peak, (arch + peak) / 2.0)
    :fjord => {
      reach = 0.25 * peak * peak + 0.75 * arch * arch
      meander = 0.09 * reach.sqrt() * (8.0 * reach + 9.0 * lean).sin()
      vec2(0.25 * lean * reach * reach + meander, reach)
    }
  }
}

// As many points as the line has, at equal distances along it.
fn evenly_spaced(line: [Pixels]) -> List<Pixels> {
  last = line.size - 1
  var walked: List<F64> = [0.0]
  for i in 1..line.size {
    walked.push(walked[i - 1] + (line[i] - line[i - 1]).length())
  }

  List.filled_by(line.size, i => {
    if i == 0 or i == last { return line[i] }
    wanted = walked[last] * F64(i) / F64(last)
    to = walked.partition_point(distance => distance < wanted)
    line[to - 1].mix(line[to], (wanted - walked[to - 1]) / (walked[to] - walked[to - 1]))
  })
}
