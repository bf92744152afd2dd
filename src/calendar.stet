// The dates that each ruler stops on.
import time
import ./diary { Diary }
import ./ruler { Ruler }

pub const most_days_by_weeks = 90

// Whether the middle ruler goes by weeks, and not by months.
pub fn is_short(diary: Diary) -> Bool {
  claim result == (diary.day_count() <= 90)

  time.days_between(diary.first_day(), diary.last_day()) + 1 <= most_days_by_weeks
}

// The dates that a ruler has to stop on, as the README gives them.
pub spec fn is_a_stop(by_ruler: Ruler, diary: Diary, date: time.Date) -> Bool {
  day = time.epoch_day(date) - time.epoch_day(diary.first_day())
  is_new_year = date.month == 1 and date.day == 1
  date == diary.first_day() or date == diary.last_day() or match by_ruler {
    :yearly => is_new_year
    :middle if diary.day_count() <= 90 => day % 7 == 0 or is_new_year
    :middle => date.day == 1
    :daily => true
  }
}

// The coarsest ruler that stops on a date. They all stop on the diary's first and last days.
pub fn coarsest_ruler(diary: Diary, date: time.Date) -> Ruler {
  claim every by_ruler: Ruler {
    (result.fineness <= by_ruler.fineness) == is_a_stop(by_ruler, diary, date)
  }

  if date == diary.first_day() or date == diary.last_day() { return :yearly }

  // Even a weekly ruler stops here. If it cut this corner, it could give less than the yearly one.
  if date.month == 1 and date.day == 1 { return :yearly }

  starts_a_step = if is_short(diary) {
    time.days_between(diary.first_day(), date) % 7 == 0
  } else {
    date.day == 1
  }

  if starts_a_step { :middle } else { :daily }
}

pub fn stops_on(by_ruler: Ruler, diary: Diary, date: time.Date) -> Bool {
  coarsest_ruler(diary, date).fineness <= by_ruler.fineness
}
