// The whole picture.
import random
import sha256
import ./back
import ./diary { Diary }
import ./front
import ./inks { varieties }
import ./log_format { to_log }
import ./packet
import ./shaping { island_from }

pub fn draw(take diary: Diary, seed: Int) -> Text uses nothing {
  claim terminates

  // The log is stirred in, so that two logs don't get the same lobes and inks from the same seed.
  // Its notes are left out, so that adding one doesn't redraw the island.
  fingerprint =
    sha256.sha256(to_log(diary, with_notes: false)).be32(0) else panic("a hash has 32 bytes")
  var rng = random.stream(seed, fingerprint)

  title = diary.title else "A Time That Was"
  variety = varieties[rng.below(varieties.size)]
  island = island_from(diary, edit rng)
  picture = front.draw(island, title, variety, edit rng)
  directions = back.draw(island, variety, edit rng)
  packet.open_packet(title, picture, directions, variety, seed, edit rng).xml()
}
