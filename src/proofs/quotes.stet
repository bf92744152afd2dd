// Proves that a ruler's outline has a memory's peg just if the ruler stops on the memory's date.
part of quotes

proof fn memory_and_outline(island: Island, by_ruler: Ruler, memory: Int) {
  require 0 <= memory < island.diary.memories.size
  claim if is_a_stop(by_ruler, island.diary, island.diary.memories[memory].date) {
    has_peg_for_its_day(island, by_ruler, memory)
  } else {
    steps_over(island, by_ruler, memory)
  }

  spec days = island.timeline.days
  spec own_day = island.diary.day_of(memory)
  spec tip = island.timeline.places[memory].tip
  prove island.diary.date_on(own_day) == island.diary.memories[memory].date
  prove every b in 0..days.size {
    every a in 0..b { days[a] < days[b] }
  }

  // No other day's peg is on the memory.
  prove every day in 0..days.size {
    if days[day] == tip { day == own_day }
  }

  survey.corners_are_the_stops(island, by_ruler, tip)
}
