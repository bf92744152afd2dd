// Dated memories in order, with what their writer asked for each.
import time

// The most places that a poster names, whoever chose the names.
pub const most_names = 26

// `name` is the one that the writer chose for the memory's place.
pub data Memory { date: time.Date, text: Text, name: Text? = none, voice: Voice = :plain }

// What the writer's notes ask for a memory's words.
pub type Voice = plain | quoted | quiet

// The words that the poster may show. Whatever writes on the poster uses these, and not `text`.
pub fn Memory.public_words(self) -> Str? {
  if @voice is :quiet { none } else { @text }
}

pub type Diary { pub title: Text?, pub readonly memories: List<Memory> }
  claim @memories.size > 0
  claim every i in 1..@memories.size {
    @memories[i - 1].date.day_number() <= @memories[i].date.day_number()
  }

// Sorts the memories by date. Those of one day stay in the order that they were written.
pub fn Diary.new(take title: Text?, memories: [Memory]) -> Diary {
  require memories.size > 0
  claim is_permutation(result.memories, memories)
  claim keeps_ties(result.memories, memories, (a, b) => a.date.day_number() < b.date.day_number())

  Diary { title, memories: memories.sorted_by(memory => memory.date.day_number()) }
}

pub fn Diary.first_day(self) -> time.Date { @memories[0].date }
pub fn Diary.last_day(self) -> time.Date { @memories[@memories.size - 1].date }

// The first day is day 0.
pub spec fn Diary.day_of(self, memory: Int) -> Int {
  require 0 <= memory < @memories.size

  time.epoch_day(@memories[memory].date) - time.epoch_day(@memories[0].date)
}

// Counts the first day, the last, and all that are between.
pub spec fn Diary.day_count(self) -> Int { @day_of(@memories.size - 1) + 1 }

pub spec fn Diary.is_first_of_its_day(self, memory: Int) -> Bool {
  require 0 <= memory < @memories.size

  memory == 0 or @day_of(memory - 1) < @day_of(memory)
}

pub spec fn Diary.date_on(self, day: Int) -> time.Date {
  time.date_of_epoch_day(time.epoch_day(@memories[0].date) + day)
}

pub fn Diary.date_of(self, day: Int) -> time.Date {
  claim result == @date_on(day)

  @first_day().plus_days(day) else panic("each day of a diary has a date")
}
