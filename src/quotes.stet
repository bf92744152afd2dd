// Chooses the memory that each row on the back quotes. Those that the writer chose go first, and
// any other row picks its own.
part proofs/quotes

import time
import ./calendar { coarsest_ruler, is_a_stop, stops_on }
import ./diary { Diary }
import ./island { Island }
import ./ruler { Ruler, stops }
import ./survey { gains_from }

// What each row on the back has been given, if anything.
pub data Rows<T> { yearly: T? = none, middle: T? = none, daily: T? = none }

// Each row's memory, by its position in the diary.
pub type Quotes = Rows<Int>

// Gives a row to a quotation, by the `coarsest` ruler that stops on its date, or returns false if
// the rows can't take it. The order of the calls makes no difference to whether they all fit, but
// the daily row keeps the last that it can take.
fn Rows.add(edit self, take quotation: T, coarsest: Ruler) -> Bool {
  match coarsest {
    :yearly if @yearly is none => @yearly = quotation
    :middle if @middle is none => @middle = quotation
    :daily if @daily is none => @daily = quotation
    :daily if @middle is none => @middle = replace(edit @daily, quotation)
    else => return false
  }

  true
}

// Of quotations from these dates, the position of the first that no row is left for.
pub fn first_left_out(diary: Diary, dates: [time.Date]) -> Int? {
  var rows = Rows<time.Date> {}
  for at, date in dates {
    if not rows.add(date, coarsest_ruler(diary, date)) { return at }
  }

  none
}

// The memory for each row on the back: the one that the writer chose, or else the row's own pick.
pub fn quotes_for(island: Island) -> Quotes {
  spec memories = island.diary.memories

  // No chosen quotation is left out, and each is in the row that the README gives it.
  claim every at, memory in memories {
    if memory.voice is :quoted { is_in_its_row(island.diary, result, at) }
  }

  // Each row can truly say what it does of its memory.
  claim result.yearly is some(at)
    and 0 <= at < memories.size
    and has_peg_for_its_day(island, :yearly, at)
    and (at == 0 or memories[at].voice is :quoted)
  claim is_true_of_skips(island, :yearly, result.middle)
  claim is_true_of_skips(island, :middle, result.daily)

  chosen = chosen_quotes(island.diary)

  // The yearly row's memory is on a date that its ruler stops on, so the outline has that day's
  // peg.
  proof memory_and_outline(island, :yearly, chosen.yearly else 0)
  middle = chosen.middle else stepped_over(island, :yearly, :middle, chosen.daily)
  daily = chosen.daily else stepped_over(island, :middle, :daily, middle)
  Quotes { yearly: chosen.yearly else 0, middle, daily }
}

// Whether the ruler stepped over this memory, or if there's none, over no memory at all.
pub spec fn is_true_of_skips(island: Island, by_ruler: Ruler, memory: Int?) -> Bool {
  match memory {
    some(at) => steps_over(island, by_ruler, at)
    none => stops_on_every_memory(island, by_ruler)
  }
}

// Whether a ruler skips a memory's date, and its outline has no corner on the memory.
pub spec fn steps_over(island: Island, by_ruler: Ruler, memory: Int) -> Bool {
  0 <= memory < island.diary.memories.size
    and not is_a_stop(by_ruler, island.diary, island.diary.memories[memory].date)
    and not stops(island.shore.pegs, by_ruler).has(island.tip(memory))
}

// Whether a ruler's outline has the peg of every day that has a memory.
pub spec fn stops_on_every_memory(island: Island, by_ruler: Ruler) -> Bool {
  every memory in 0..island.diary.memories.size { has_peg_for_its_day(island, by_ruler, memory) }
}

pub spec fn has_peg_for_its_day(island: Island, by_ruler: Ruler, memory: Int) -> Bool {
  require 0 <= memory < island.diary.memories.size

  is_a_stop(by_ruler, island.diary, island.diary.memories[memory].date)
    and stops(island.shore.pegs, by_ruler).has(island.day_point(island.diary.day_of(memory)))
}

// Of the quotations that the middle ruler skips, only the latest is in the daily row.
spec fn is_in_its_row(diary: Diary, quotes: Quotes, memory: Int) -> Bool {
  require 0 <= memory < diary.memories.size

  date = diary.memories[memory].date
  if is_a_stop(:yearly, diary, date) { return quotes.yearly == memory }
  if is_a_stop(:middle, diary, date) { return quotes.middle == memory }
  quotes.daily is some(latest)
    and is_chosen(diary, latest)
    and (latest == memory or (latest > memory and quotes.middle == memory))
}

spec fn is_chosen(diary: Diary, memory: Int) -> Bool {
  0 <= memory < diary.memories.size and diary.memories[memory].voice is :quoted
}

// Whether the rows have just the chosen quotations among the first `count` memories.
spec fn has_the_chosen(diary: Diary, quotes: Quotes, count: Int) -> Bool {
  require 0 <= count <= diary.memories.size

  (every at in 0..count {
    if is_chosen(diary, at) { is_in_its_row(diary, quotes, at) }
  })
    and (if quotes.yearly is some(at) {
      is_chosen(diary, at) and is_a_stop(:yearly, diary, diary.memories[at].date)
    })
    and (if quotes.middle is some(at) {
      is_chosen(diary, at) and not is_a_stop(:yearly, diary, diary.memories[at].date)
    })
    and (if quotes.daily is some(at) {
      at < count and is_chosen(diary, at) and not is_a_stop(:middle, diary, diary.memories[at].date)
    })
}

fn chosen_quotes(diary: Diary) -> Quotes {
  claim has_the_chosen(diary, result, diary.memories.size)

  var chosen = Quotes {}
  for at, memory in diary.memories {
    // The memories come in order, so each one that the daily row takes is the latest so far.
    invariant has_the_chosen(diary, chosen, at)

    if memory.voice is :quoted and not chosen.add(at, coarsest_ruler(diary, memory.date)) {
      panic("a log with too many quotations is refused as it's read")
    }
  }

  chosen
}

// Whether `chosen` is as good to name as any memory that `coarse` skips.
spec fn gains_most(
  island: Island,
  coarse: Ruler,
  gains: [F64],
  already_named: Int?,
  chosen: Int,
) -> Bool {
  gains.size == island.diary.memories.size
    and 0 <= chosen < gains.size
    and every other, memory in island.diary.memories {
      if not is_a_stop(coarse, island.diary, memory.date) {
        is_as_good(island.diary, gains, already_named, chosen, other)
      }
    }
}

// Not being quiet comes first, then not being `already_named`, and then the greater gain.
spec fn is_as_good(
  diary: Diary,
  gains: [F64],
  already_named: Int?,
  chosen: Int,
  other: Int,
) -> Bool {
  require gains.size == diary.memories.size, 0 <= chosen < gains.size, 0 <= other < gains.size

  is_other_quiet = diary.memories[other].voice is :quiet
  if (diary.memories[chosen].voice is :quiet) != is_other_quiet { return is_other_quiet }
  already_named == other or (already_named != chosen and not (gains[other] > gains[chosen]))
}

// Of the memories on days that `coarse` doesn't stop on, the one that `fine` does most to get
// nearer to. Quiet ones are left out unless they all are, and of what's left, `already_named` is
// only chosen if there's no other.
pub fn stepped_over(island: Island, coarse: Ruler, fine: Ruler, already_named: Int?) -> Int? {
  claim is_true_of_skips(island, coarse, result)
  claim if result is some(at) {
    gains_most(island, coarse, gains_from(island, coarse, fine), already_named, at)
  }

  prove every at in 0..island.diary.memories.size {
    if stops_on(coarse, island.diary, island.diary.memories[at].date) {
      has_peg_for_its_day(island, coarse, at)
    } else {
      steps_over(island, coarse, at)
    }
  } by {
    memory_and_outline(island, coarse, at)
  }

  gains = gains_from(island, coarse, fine)
  var best: Int? = none
  for at, memory in island.diary.memories {
    invariant every other in 0..at {
      if not is_a_stop(coarse, island.diary, island.diary.memories[other].date) {
        best is some(chosen) and is_as_good(island.diary, gains, already_named, chosen, other)
      }
    }

    if stops_on(coarse, island.diary, memory.date) { continue }
    is_quiet = memory.voice is :quiet
    is_better = match best {
      some(chosen) if is_quiet != (island.diary.memories[chosen].voice is :quiet) => not is_quiet
      some(chosen) => already_named == chosen or (already_named != at and gains[at] > gains[chosen])
      none => true
    }

    if is_better { best = at }
  }

  best
}
