// Measures an island with each ruler: how long it is, and how near the ruler gets to each memory.
part proofs/survey

import time
import ./calendar { is_a_stop, stops_on }
import ./island { Island }
import ./ruler { Ruler, miles, miles_around, outline, perimeter, stops }
import ./shore { Point, Shore, never_meets_itself }

pub type Reading {
  pub readonly by_ruler: Ruler,
  pub readonly outline: List<Point>,
  pub readonly miles: Int,
}
  claim @miles == miles(perimeter(@outline))
  claim never_meets_itself(@outline)

pub spec fn Reading.is_of(self, island: Island) -> Bool {
  @outline == stops(island.shore.pegs, @by_ruler)
}

pub type Survey {
  pub readonly yearly: Reading,
  pub readonly middle: Reading,
  pub readonly daily: Reading,
}
  claim @yearly.by_ruler == :yearly and @middle.by_ruler == :middle and @daily.by_ruler == :daily
  claim @yearly.miles <= @middle.miles <= @daily.miles

pub fn Survey.new(island: Island) -> Survey {
  claim result.yearly.is_of(island) and result.middle.is_of(island) and result.daily.is_of(island)

  proof ruler.finer_is_never_shorter(island.shore.pegs, :yearly, :middle)
  proof ruler.finer_is_never_shorter(island.shore.pegs, :middle, :daily)
  Survey {
    yearly: measure(island.shore, :yearly),
    middle: measure(island.shore, :middle),
    daily: measure(island.shore, :daily),
  }
}

fn measure(shore: Shore, by_ruler: Ruler) -> Reading {
  points = outline(shore.pegs, by_ruler)
  Reading { by_ruler, miles: miles_around(points), outline: points }
}

// For each memory, how many pixels nearer to it `fine` gets than `coarse` does.
pub fn gains_from(island: Island, coarse: Ruler, fine: Ruler) -> List<F64> {
  claim result.size == island.diary.memories.size

  before = misses(island, coarse)
  after = misses(island, fine)
  List.filled_by(island.diary.memories.size, at => before[at] - after[at])
}

// For each memory, its distance in pixels from the step of the ruler that passes its date.
fn misses(island: Island, by_ruler: Ruler) -> List<F64> {
  diary = island.diary
  var days: List<Int> = List.filled_by(island.timeline.days.size, day => day)
  days.retain(day => stops_on(by_ruler, diary, diary.date_of(day)))

  List.filled_by(diary.memories.size, at => {
    day = time.days_between(diary.first_day(), diary.memories[at].date)
    next = days.partition_point(stop => stop <= day)
    from = island.day_point(days[next - 1])
    to = island.day_point(days[next % days.size])
    distance_to_step(island.tip(at), from, to)
  })
}

fn distance_to_step(point: Point, from: Point, to: Point) -> F64 {
  offset = point.pixels() - from.pixels()
  if from == to { return offset.length() }
  step = to.pixels() - from.pixels()
  (offset - step.scale((offset.dot(step) / step.length_squared()).clamp(0.0, 1.0))).length()
}
