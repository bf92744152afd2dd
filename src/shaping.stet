// Turns a diary into an island, by carving its landforms in order and then repairing them.
import random { Rng }
import ./diary { Diary }
import ./island { Island }
import ./landforms { beaches_and_fjords, coves_and_headlands, crags }
import ./repairs { Cut, Way, bring_out_level_memories, deepen_flat_fjords }

const deep_enough = 50.0      // pixels, for a great fjord
const most_fresh_starts = 50  // in roughing out one island
const most_islands = 3        // to try for one poster

// Once in many thousands of logs, a memory is so hemmed in that no cut can make it show. It's
// unlikely to be on another island, but no log is refused for that.
pub fn island_from(take diary: Diary, edit rng: Rng) -> Island {
  claim terminates
  claim result.diary == old diary

  var island = carve_out(diary, edit rng)
  for _ in 1..most_islands {
    if shows_every_memory(island) { break }
    island = carve_out(island.diary, edit rng)
  }

  island
}

fn shows_every_memory(island: Island) -> Bool {
  for memory in 0..island.diary.memories.size {
    mouth = island.mouth(memory)
    if island.depth(memory).abs() <= 0.02 * island.span(mouth.from, mouth.to) { return false }
  }

  true
}

// Carves from the largest features down, so that the small ones ride on the large ones.
fn carve_out(take diary: Diary, edit rng: Rng) -> Island {
  claim result.diary == old diary

  var island = rough_out(diary, edit rng)
  for size in [70.0, 28.0] {
    island.carve(crags(island, size, fewest_memories: 5, rng: edit rng))
  }

  island.carve(coves_and_headlands(island, edit rng))
  for size in [13.0, 5.5] {
    island.carve(crags(island, size, fewest_memories: 0, rng: edit rng))
  }

  for cut in Cut.all { island.carve(deepen_flat_fjords(island, cut)) }
  for cut in Cut.all {
    for way in Way.all { island.carve(bring_out_level_memories(island, cut, way)) }
  }

  island
}

// An island with only its gulfs, beaches and fjords. If a great fjord finds no room to go deep,
// this starts again. It asks a little less each time, so that every log gets an island.
fn rough_out(take diary: Diary, edit rng: Rng) -> Island {
  claim result.diary == old diary

  var island = Island.bare(diary, edit rng)
  for starts_left in reverse 0..=most_fresh_starts {
    island.carve(crags(island, 135.0, fewest_memories: 3, rng: edit rng))
    island.carve(beaches_and_fjords(island, edit rng))
    wanted = deep_enough * F64(starts_left) / F64(most_fresh_starts)
    if starts_left == 0 or island.great_fjord_depths().all(depth => depth >= wanted) { break }

    island.start_again(edit rng)
  }

  island
}
