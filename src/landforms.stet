// Plans the bends that give an island its beaches, fjords, coves, headlands and crags.
import random { Rng }
import ./carving { Bend }
import ./dice { between }
import ./island { Island, shortest_beach }
import ./timeline { Place, Spell }

const tallest_crag = 26.0  // More pixels would leave no sea to write the names in.

pub fn beaches_and_fjords(island: Island, edit rng: Rng) -> List<Bend> {
  var bends = List<Bend>()
  for spell in island.timeline.spells {
    if spell.beach_before >= shortest_beach {
      (from, to) = island.timeline.beach_before(spell)
      depth = min(0.2 * spell.beach_before, 34.0)
      bends.push(Bend { from, to, shape: :sweep, depth, lean: between(edit rng, -1.0, 1.0) })
    }

    if spell.kind is not :lone { bends.push(fjord(island, spell, edit rng)) }
  }

  bends
}

fn fjord(island: Island, spell: Spell, edit rng: Rng) -> Bend {
  (from, to) = island.fjord_mouth(spell)
  depth = if spell.kind is :great_fjord {
    min(60.0 + 10.0 * F64(spell.count()), 135.0) * between(edit rng, 0.8, 1.05)
  } else {
    min(spell.width * between(edit rng, 0.6, 1.5), 60.0)
  }

  lean = between(edit rng, -1.0, 1.0)
  Bend { from, to, shape: :fjord, depth, lean }
}

// An entry with a ! raises a headland, as does one in three of the rest. The more that was
// written, the further it reaches.
pub fn coves_and_headlands(island: Island, edit rng: Rng) -> List<Bend> {
  List.filled_by(island.diary.memories.size, at => {
    text = island.diary.memories[at].text
    Place { from, to, .. } = island.mouth(at)
    width = island.span(from, to)
    written = min(F64(text.char_count()) / 60.0, 1.0)
    reach = min(width, 13.0 + width / 3.0) * (0.35 + 0.6 * written + between(edit rng, 0.0, 0.3))

    // Where the shore already bows sharply, as at the head of a fjord, the memory goes with it.
    bow = island.depth(at)
    is_cove = if bow.abs() > width / 5.0 {
      bow > 0.0
    } else {
      not text.has('!') and rng.chance(0.67)
    }

    lean = between(edit rng, -1.0, 1.0)
    if is_cove {
      Bend { from, to, shape: :cove, depth: reach - min(bow, 0.0), lean }
    } else {
      // Wide headlands are kept low, or they'd all but close the fjords that they stand in.
      Bend {
        from,
        to,
        shape: :headland,
        depth: -min(reach, 9.0 + width / 8.0) - max(bow, 0.0),
        lean,
      }
    }
  })
}

// Crinkles everything but the beaches, with crags about `size` pixels wide. Large crags are only
// for crowded stretches, where they can't be mistaken for a memory's own cove.
pub fn crags(island: Island, size: F64, fewest_memories: Int, edit rng: Rng) -> List<Bend> {
  var bends = List<Bend>(), side = 1.0
  for (start, end) in rocky_stretches(island, max(shortest_beach, size / 4.0)) {
    var from = start, wanted = size * between(edit rng, 0.6, 1.4)
    for to in start + 1..=end {
      if island.span(from, to) < wanted { continue }
      if island.timeline.memories_between(from, to) >= fewest_memories {
        depth = max(side * wanted * between(edit rng, 0.1, 0.3), -tallest_crag)
        bends.push(Bend { from, to, shape: :crag, depth, lean: between(edit rng, -1.0, 1.0) })
      }

      if rng.chance(0.75) { side = -side }
      from = to
      wanted = size * between(edit rng, 0.6, 1.4)
    }
  }

  bends
}

// The first and last point of each stretch of memories that has no beach of this width in it.
fn rocky_stretches(island: Island, beach_width: F64) -> List<(Int, Int)> {
  var stretches = List<(Int, Int)>(), start = 0
  for (from, to) in island.beaches(beach_width) {
    stretches.push((start, from))
    start = to
  }

  stretches + [(start, island.timeline.places[island.timeline.places.size - 1].to)]
}
