// Diaries and islands for the other tests to use.
import random
import time
import ./diary { Diary, Memory }
import ./island { Island }

// The time from one memory to the next.
pub table Gap | days: Int {
  same_day    | 0
  next_day    | 1
  few_days    | 3
  weeks       | 19
  season      | 100
  years       | 800
}

// A diary that starts on 20 December 2019, with one more memory after each gap.
pub fn diary_with(gaps: [Gap]) -> Diary {
  var date = time.Date { year: 2019, month: 12, day: 20 }
  var memories: List<Memory> = [Memory { date, text: "The beginning" }]
  for number, gap in gaps {
    date = date.plus_days(gap.days) else panic("a test's diary ends before the year 9999")
    memories.push(Memory { date, text: "Memory {number}" })
  }

  Diary(none, memories)
}

pub fn island_of(diary: Diary, seed: Int = 0) -> Island {
  var rng = random.new(seed)
  Island(diary, edit rng)
}
