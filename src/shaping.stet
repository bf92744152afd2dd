// Turns a diary into an island, by carving its landforms in order and then repairing them.
import random { Rng }
import ./diary { Diary }
import ./island { Island }
import ./landforms { beaches_and_fjords, coves_and_headlands, crags }
import ./repairs { second_cuts, second_fjords }

const deep_enough = 50  // for a great fjord
const most_islands = 3  // to try for one poster

// Once in many thousands of logs, a memory is so hemmed in that no cut can make it show. It's
// unlikely to be on another island, but no log is refused for that.
pub fn island_from(take diary: Diary, edit rng: Rng) -> Island {
  claim terminates
  claim result.diary == old diary

  var island = carve_out(diary, edit rng)
  for _ in 1..most_islands {
    if shows_every_memory(island) { break }
    island = carve_out(island.diary, edit rng)
  }

  island
}

fn shows_every_memory(island: Island) -> Bool {
  for memory in 0..island.diary.memories.size {
    mouth = island.mouth(memory)
    if island.depth(memory).abs() <= 0.02 * island.span(mouth.from, mouth.to) { return false }
  }

  true
}

// Carves from the largest features down, so that the small ones ride on the large ones.
fn carve_out(take diary: Diary, edit rng: Rng) -> Island {
  claim result.diary == old diary

  var island = rough_out(diary, edit rng)
  for size in [70.0, 28.0] {
    island.carve(crags(island, size, fewest_memories: 5, rng: edit rng))
  }

  island.carve(coves_and_headlands(island, edit rng))
  for size in [13.0, 5.5] {
    island.carve(crags(island, size, fewest_memories: 0, rng: edit rng))
  }

  for narrowing in [1, 2, 4] { island.carve(second_fjords(island, narrowing)) }

  for narrowing in [1, 2, 4] {
    for way in [1.0, -1.0] { island.carve(second_cuts(island, way, narrowing)) }
  }

  island
}

// An island with only its gulfs, beaches and fjords. If a great fjord finds no room to go deep,
// this starts again. It asks a little less each time, so that every log gets an island.
fn rough_out(take diary: Diary, edit rng: Rng) -> Island {
  claim result.diary == old diary

  var island = Island.bare(diary, edit rng)
  for wanted in reverse 0..=deep_enough {
    island.carve(crags(island, 135.0, fewest_memories: 3, rng: edit rng))
    island.carve(beaches_and_fjords(island, edit rng))
    if wanted == 0 or island.great_fjord_depths().all(depth => depth >= F64(wanted)) { break }

    island.start_again(edit rng)
  }

  island
}
