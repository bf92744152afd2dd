// The shore that an island starts from, before anything is carved into it.
import math { tau }
import random { Rng }
import ./dice { between }
import ./shore { Point, Shore, Station, go_round_in_order, polar }
import ./timeline { Timeline, closing_share, rim }

const radius = 300.0  // in pixels

// A smooth, lobed ring, on which each spell and each beach has the width that the timeline gave it.
pub fn bare_shore(timeline: Timeline, stations: [Station], edit rng: Rng) -> Shore {
  proved require go_round_in_order(stations, timeline.point_count)
  claim result.points.size == timeline.point_count and result.stations == stations

  var around = List<F64>(), reached = 0.0
  for spell in timeline.spells {
    spread(edit around, edit reached, timeline.places[spell.first].from, spell.beach_before)
    spread(edit around, edit reached, timeline.places[spell.end - 1].to, spell.width)
  }

  spread(edit around, edit reached, timeline.point_count, rim - reached)
  lobed_ring(around, stations, edit rng)
}

// Has a point at each of these distances round the rim.
fn lobed_ring(around: [F64], stations: [Station], edit rng: Rng) -> Shore {
  proved require go_round_in_order(stations, around.size)
  claim result.points.size == around.size and result.stations == stations

  lobes = [(2.0, 0.035), (3.0, 0.05), (5.0, 0.04), (7.0, 0.015)]

  // A ruler's long step can cut across the hollow between two lobes. So each try has new lobes, a
  // little flatter than the last.
  for tries_left in reverse 0..=20 {
    boldness = F64(tries_left) / 20.0
    phases = lobes.map(_ => between(edit rng, 0.0, tau))
    ring = around.map(distance => {
      angle = tau * (distance / rim + closing_share / 2.0)
      var swell = 0.0
      for i, (count, height) in lobes { swell += height * (count * angle + phases[i]).sin() }
      Point.nearest(polar(angle, radius * (1.0 + boldness * swell)))
    })

    return Shore(ring, stations) catch _ { continue }
  }

  // Even a circle fails if all the pegs are so close together that rounding hides its curve.
  Shore.round(around.size, stations)
}

// Grows the list to `size` distances, evenly over the next `width` pixels of the rim.
fn spread(edit distances: List<F64>, edit reached: F64, size: Int, width: F64) {
  require distances.size <= size
  claim distances.size == size

  count = size - distances.size
  for i in 0..count { distances.push(reached + width * F64(i) / F64(count)) }
  reached += width
}
