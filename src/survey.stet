// Measures an island by years, by months and by days, and finds what each ruler stepped over.
import time
import ./diary { Diary }
import ./island { Island, coarsest_ruler }
import ./ruler { Ruler, miles, miles_around, outline, perimeter, stops }
import ./shore { Point, Shore, never_meets_itself }

pub type Reading {
  pub readonly by_ruler: Ruler,
  pub readonly outline: List<Point>,
  pub readonly miles: Int,
}
  claim @miles == miles(perimeter(@outline))
  claim never_meets_itself(@outline)

pub spec fn Reading.is_of(self, island: Island) -> Bool {
  @outline == stops(island.shore.pegs, @by_ruler)
}

pub type Survey {
  pub readonly yearly: Reading,
  pub readonly monthly: Reading,
  pub readonly daily: Reading,
}
  claim @yearly.by_ruler == :yearly and @monthly.by_ruler == :monthly and @daily.by_ruler == :daily
  claim @yearly.miles <= @monthly.miles <= @daily.miles

pub fn Survey.new(island: Island) -> Survey {
  claim result.yearly.is_of(island) and result.monthly.is_of(island) and result.daily.is_of(island)

  proof ruler.finer_is_never_shorter(island.shore.pegs, :yearly, :monthly)
  proof ruler.finer_is_never_shorter(island.shore.pegs, :monthly, :daily)
  Survey {
    yearly: measure(island.shore, :yearly),
    monthly: measure(island.shore, :monthly),
    daily: measure(island.shore, :daily),
  }
}

fn measure(shore: Shore, by_ruler: Ruler) -> Reading {
  points = outline(shore.pegs, by_ruler)
  Reading { by_ruler, miles: miles_around(points), outline: points }
}

fn stops_on(by_ruler: Ruler, diary: Diary, date: time.Date) -> Bool {
  coarsest_ruler(diary, date).fineness <= by_ruler.fineness
}

// Of the memories on days that `coarse` doesn't stop on, the one that `fine` does most to get
// nearer to. `already_named` is only chosen if there's no other.
pub fn stepped_over(island: Island, coarse: Ruler, fine: Ruler, already_named: Int?) -> Int? {
  claim if result is some(at) {
    not stops_on(coarse, island.diary, island.diary.memories[at].date)
  }

  claim if result is none {
    every memory in island.diary.memories { stops_on(coarse, island.diary, memory.date) }
  }

  before = misses(island, coarse)
  after = misses(island, fine)
  var best: Int? = none, best_gain = 0.0
  for at, memory in island.diary.memories {
    if stops_on(coarse, island.diary, memory.date) { continue }
    gain = if already_named == at { -F64.infinity() } else { before[at] - after[at] }
    if best is none or gain > best_gain {
      best = at
      best_gain = gain
    }
  }

  best
}

// For each memory, its distance in pixels from the step of the ruler that passes its date.
fn misses(island: Island, by_ruler: Ruler) -> List<F64> {
  diary = island.diary
  var days: List<Int> = List.filled_by(island.timeline.days.size, day => day)
  days.retain(day => stops_on(by_ruler, diary, diary.date_of(day)))

  List.filled_by(diary.memories.size, at => {
    day = time.days_between(diary.first_day(), diary.memories[at].date)
    next = days.partition_point(stop => stop <= day)
    from = island.day_point(days[next - 1])
    to = island.day_point(days[next % days.size])
    distance_to_step(island.tip(at), from, to)
  })
}

fn distance_to_step(point: Point, from: Point, to: Point) -> F64 {
  offset = point.pixels() - from.pixels()
  if from == to { return offset.length() }
  step = to.pixels() - from.pixels()
  (offset - step.scale((offset.dot(step) / step.length_squared()).clamp(0.0, 1.0))).length()
}
