// Plans the bends that mend what carving has left too flat to see.
import ./carving { Bend }
import ./island { Island }
import ./timeline { Place }

// How much of a mouth a repair cuts, around its middle. They're tried in this order, since a narrow
// cut may fit where a wide one didn't.
//
// A fjord is only cut if it's less than `flat_below` times as deep as its mouth is wide. Any bend
// at all has the whole shore checked again, so the narrow cuts are only for the worst.
pub table Cut | narrowing: Int | flat_below: F64 {
  whole       | 1              | 0.2
  half        | 2              | 0.15
  quarter     | 4              | 0.15
}

// Which way a repair takes a memory: `onward` is further to the side that it's on, and `back` is to
// the other, for when that was blocked, as by the far wall of a narrow fjord.
//
// A memory is only moved if it's less than `level_below` times as deep as its mouth is wide.
// Turning back may be blocked halfway too, so it's only for those with next to nothing to lose.
pub table Way | sign: F64 | level_below: F64 {
  onward      | 1.0       | 0.08
  back        | -1.0      | 0.025
}

// A small fjord that was short of room, or has a crag raised across it, can end up nearly flat.
pub fn deepen_flat_fjords(island: Island, cut: Cut) -> List<Bend> {
  var bends = List<Bend>()
  for spell in island.timeline.spells {
    if spell.kind is not :fjord { continue }
    (from, to) = island.fjord_mouth(spell)
    width = island.span(from, to)
    if island.fjord_depth(spell) < cut.flat_below * width {
      margin = (to - from) * (cut.narrowing - 1) / (2 * cut.narrowing)
      bends.push(Bend { from: from + margin, to: to - margin, shape: :shear, depth: 0.5 * width })
    }
  }

  bends
}

// A memory that was short of room, or lies on a crag, can end up level with its mouth.
pub fn bring_out_level_memories(island: Island, cut: Cut, way: Way) -> List<Bend> {
  var bends = List<Bend>()
  for at in 0..island.diary.memories.size {
    Place { from, tip, to } = island.mouth(at)
    width = island.span(from, to)
    depth = island.depth(at)
    if depth.abs() < way.level_below * width {
      side = if depth < 0.0 { -way.sign } else { way.sign }
      bends.push(Bend {
        from: tip - (tip - from) / cut.narrowing,
        to: tip + (to - tip) / cut.narrowing,
        shape: :shear,
        depth: side * 0.22 * width - depth,
      })
    }
  }

  bends
}
