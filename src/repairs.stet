// Plans the bends that mend what carving has left too flat to see.
import ./carving { Bend }
import ./island { Island }
import ./timeline { Place }

// A small fjord that was short of room, or has a crag raised across it, can end up nearly flat.
// These bends cut the middle 1/`narrowing` of each such fjord again.
pub fn second_fjords(island: Island, narrowing: Int) -> List<Bend> {
  // Any bend at all has the whole shore checked again, so the narrow cuts are only for the worst.
  least = if narrowing == 1 { 0.2 } else { 0.15 }
  var bends = List<Bend>()
  for spell in island.timeline.spells {
    if spell.kind is not :fjord { continue }
    (from, to) = island.fjord_mouth(spell)
    width = island.span(from, to)
    if island.fjord_depth(spell) < least * width {
      margin = (to - from) * (narrowing - 1) / (2 * narrowing)
      bends.push(Bend { from: from + margin, to: to - margin, shape: :shear, depth: 0.5 * width })
    }
  }

  bends
}

// A memory that was short of room, or lies on a crag, can end up level with its mouth. With a `way`
// of 1 these bends take it further to the side that it's on. With -1 they take it to the other, for
// when that was blocked, as by the far wall of a narrow fjord. A cut takes 1/`narrowing` of the
// mouth, around its tip, since a narrow one may fit where a wide one didn't.
pub fn second_cuts(island: Island, way: F64, narrowing: Int) -> List<Bend> {
  // Turning back may be blocked halfway too, so it's only for those with next to nothing to lose.
  least = if way > 0.0 { 0.08 } else { 0.025 }
  var bends = List<Bend>()
  for at in 0..island.diary.memories.size {
    Place { from, tip, to } = island.mouth(at)
    width = island.span(from, to)
    depth = island.depth(at)
    if depth.abs() < least * width {
      side = if depth < 0.0 { -way } else { way }
      bends.push(Bend {
        from: tip - (tip - from) / narrowing,
        to: tip + (to - tip) / narrowing,
        shape: :shear,
        depth: side * 0.22 * width - depth,
      })
    }
  }

  bends
}
