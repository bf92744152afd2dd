// Invents a diary from a seed, out of one of the lives in lives/.
//
// A life has a title, some names to put for NAME, an opening week, an ending week, and other busy
// weeks that each belong to a month. Every line without one of those labels is an ordinary day.
import random { Rng }
import time
import ./diary { Diary, Memory }

const lives: [(Str, [u8])] = embed "lives/"

pub fn diary_from(seed: Int) -> Diary {
  var rng = random.new(seed)
  life = (lives[rng.below(lives.size)].1.utf8() else panic("a life is text")).lines()
  names = labeled(life, "names")
  name = names[rng.below(names.size)]
  var ordinary = life.filter(line => not line.has(':'))
  rng.shuffle(edit ordinary)

  start = time.Date {
    year: rng.between(1988, 2014),
    month: rng.between(1, 12),
    day: rng.between(2, 28),
  }

  var writer = Writer { today: start, memories: [] }, busy_months = Set<Int>()
  writer.write_week(labeled(life, "opening"), edit rng)
  for text in ordinary {
    writer.wait(if rng.chance(0.08) { rng.between(150, 330) } else { rng.between(7, 50) })
    writer.write(text)
    writer.wait(7)

    week = labeled(life, "week {writer.today.month}")
    if not week.is_empty() and not busy_months.has(writer.today.month) and rng.chance(0.6) {
      busy_months.add(writer.today.month)
      writer.write_week(week, edit rng)
    }
  }

  writer.wait(rng.between(40, 200))
  writer.write_week(labeled(life, "ending"), edit rng)

  for edit memory in writer.memories { memory.text = memory.text.replace("NAME", name) }
  Diary(labeled(life, "title")[0].replace("NAME", name), writer.memories)
}

// The items on the line that has this label, if there is one.
fn labeled(life: [Str], label: Str) -> List<Text> {
  prefix = "{label}: "
  line = life.first_where(each_line => each_line.starts_with(prefix)) else return []
  line.trim_prefix(prefix).split('|').map(item => "{item.trim()}")
}

data Writer { today: time.Date, memories: List<Memory> }

fn Writer.wait(edit self, days: Int) {
  @today = @today.plus_days(days) else panic("an invented life lasts only some years")
}

fn Writer.write(edit self, text: Str) { @memories.push(Memory { date: @today, text }) }

fn Writer.write_week(edit self, texts: [Text], edit rng: Rng) {
  for text in texts {
    @write(text)
    if rng.chance(0.9) { @wait(1) }
  }
}
