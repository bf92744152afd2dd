// The back of the packet: sowing instructions that measure the shore with three rulers.
import markup
import random { Rng }
import time
import vectors { vec2 }
import ./calendar
import ./diary { Diary }
import ./inks { Variety, black }
import ./island { Island }
import ./lettering { Style, long_date }
import ./ornaments
import ./quotes { has_peg_for_its_day, is_true_of_skips, quotes_for }
import ./ruler { Ruler, stops }
import ./survey { Reading, Survey }
import ./svg
import ./timeline { silence_before }

// The outlines are this much smaller than the island on the front.
const scale = 0.4
const row_height = 304
const column = 410.0
const column_width = 484.0

// What the poster calls a ruler.
table Sowing | heading: Str {
  yearly     | "I. A YEAR APART"
  monthly    | "II. A MONTH APART"
  weekly     | "II. A WEEK APART"
  daily      | "III. A DAY APART"
}

table sowing_by(by_ruler: Ruler, is_short: Bool) -> Sowing {
  :yearly | _     => :yearly
  :middle | false => :monthly
  :middle | true  => :weekly
  :daily  | _     => :daily
}

pub fn draw(island: Island, variety: Variety, edit rng: Rng) -> Html {
  proof ruler.starts_at_first_peg(island.shore.pegs, :yearly)
  survey = Survey(island)
  quotes = quotes_for(island)
  rows: List<Html> = [
    row(island, survey.yearly, quotes.yearly, variety, edit rng),
    row(island, survey.middle, quotes.middle, variety, edit rng),
    row(island, survey.daily, quotes.daily, variety, edit rng),
  ]

  heading = Style { size: 42.0, spaced: true, bold: true, ink: variety.accent }
  aside = Style { size: 23.0, italic: true }
  """
    {ornaments.border(variety.accent)}
    {heading.write("DIRECTIONS FOR SOWING", 484.0, 116.0)}
    {aside.write("One shore, measured three ways. The closer the sowing, the longer it was.", 480.0, 156.0)}
    {rows}
    <path d="M70,1094 H890" stroke="{black}" stroke-width=".8"/>
    {aftercare(island.diary, variety)}
    """
}

// Whether a row's words about this memory, or about there being none, would be true.
spec fn is_true_to_name(island: Island, by_ruler: Ruler, memory: Int?) -> Bool {
  coarser = match by_ruler {
    :yearly => return memory is some(at)
      and 0 <= at < island.diary.memories.size
      and has_peg_for_its_day(island, :yearly, at)
      and stops(island.shore.pegs, :yearly).first() == island.tip(0)
    :middle => Ruler.yearly
    :daily => Ruler.middle
  }

  is_true_of_skips(island, coarser, memory)
}

// What a row says, from its heading down.
data RowWords { sowing: Sowing, advice: Text, lead: Text, passage: Passage, harvest: Text }

// What follows a row's lead: the writer's words, the seed merchant's, or nothing for a quiet
// memory.
type Passage = quotation(Text) | remark(Text) | withheld

fn words_of_row(island: Island, reading: Reading, memory: Int?, edit rng: Rng) -> RowWords {
  proved require reading.is_of(island), is_true_to_name(island, reading.by_ruler, memory)

  diary = island.diary
  sowing = sowing_by(reading.by_ruler, calendar.is_short(diary))
  (lead, passage) = if memory is some(at) {
    named = diary.memories[at]
    dated = "{lead_in(diary, reading.by_ruler, named.date)} {long_date(named.date)}"
    match named.public_words() {
      some(words) => ("{dated}:", Passage.quotation(words))
      none => ("{dated}.", Passage.withheld)
    }
  } else {
    (
      "The last ruler stopped on every day that you wrote of.",
      Passage.remark("Some seasons are small enough to keep whole."),
    )
  }

  harvest = "Sown {sowing.name}, yields {reading.miles.with_noun("mile", "miles")}."
  RowWords { sowing, advice: advice_for(sowing, rng.chance(0.5)), lead, passage, harvest }
}

// The words before the date of a row's memory.
fn lead_in(diary: Diary, by_ruler: Ruler, date: time.Date) -> Text {
  coarser: Ruler = match by_ruler {
    :yearly if date == diary.first_day() => return "Set the first peg at"
    :yearly => return "Set a peg at"
    :middle => :yearly
    :daily => :middle
  }

  "The {sowing_by(coarser, calendar.is_short(diary)).name} ruler stepped over"
}

table advice_for(sowing: Sowing, heads: Bool) -> Str {
  :yearly  | true  => "Pace out the bed in long strides. Gives a plain, hardy crop, quite enough for telling strangers."
  :yearly  | false => "One seed each New Year, in any soil. Stands well in a formal letter, and needs no looking after."
  :monthly | true  => "Rake lightly and sow on the first of the month. Do not be alarmed by what comes up between the rows."
  :monthly | false => "Draw shallow drills and water in the evening. Things that you thought had died back may show again."
  :weekly  | true  => "Rake lightly and sow every seventh day. Do not be alarmed by what comes up between the rows."
  :weekly  | false => "A quick crop for a short season. Sow little and often, and pick it while it is still tender."
  :daily   | true  => "Kneel down, and take your time. Do not thin. The small ones turn out to have most of the flavour."
  :daily   | false => "Press in every seed by hand, the dull ones too. Best done on a mild afternoon, with someone nearby."
}

fn row(island: Island, reading: Reading, memory: Int?, variety: Variety, edit rng: Rng) -> Html {
  proved require reading.is_of(island), is_true_to_name(island, reading.by_ruler, memory)

  words = words_of_row(island, reading, memory, edit rng)
  by_ruler = reading.by_ruler
  body = Style { size: 20.0, anchor: :start }
  quote = Style { ..body, size: 22.0, italic: true, ink: variety.shade }
  heading = Style { ..body, size: 16.0, spaced: true, bold: true }
  verdict = Style {
    ..body,
    size: 26.0 + 4.0 * F64(by_ruler.fineness),
    bold: true,
    ink: variety.accent,
  }

  passage = match words.passage {
    :quotation(text) => quote.wrap_quoted(text, column_width, 3)
    :remark(text) => quote.wrap(text, column_width, 3)
    :withheld => List<Text>()
  }

  // One star marks the memory on the outline, and its twin stands beside the words.
  stars: List<Html> = if memory is some(at) {
    on_outline = vec2(226.0, 152.0) + island.tip(at).pixels().scale(scale)
    [ornaments.star(on_outline), ornaments.star(vec2(column - 15.0, 136.0))]
  } else {
    []
  }

  """
    <g transform="translate(0 {182 + row_height * by_ruler.fineness})">
    <path d="M70,0 H890" stroke="{black}" stroke-width=".8"/>
    <g transform="translate(226 152) scale({scale})">{figure(reading, words.sowing, variety)}</g>
    {stars}
    {heading.write(words.sowing.heading, column, 44.0)}
    {body.write_lines(body.wrap(words.advice, column_width, 2), column, 76.0)}
    {body.write(words.lead, column, 142.0)}
    {quote.write_lines(passage, column, 170.0)}
    {verdict.write_within(words.harvest, column, 270.0, column_width)}
    </g>
    """
}

// A ruler's outline, over a ghost of the whole shore.
fn figure(reading: Reading, sowing: Sowing, variety: Variety) -> Html {
  by_ruler = reading.by_ruler

  // Any more pegs than this would run together and hide the line.
  pegs = if reading.outline.size <= 160 {
    svg.dots(reading.outline.map(point => point.pixels()))
  } else {
    ""
  }

  """
    <use href="#shore" fill="{variety.wave}" fill-opacity=".35"/>
    <path class="{sowing.name}" d="{svg.exact_outline(reading.outline)}" fill="{variety.leaves[1]}"
     fill-opacity=".6" stroke="{variety.shade}" stroke-width="2.6"/>
    <path d="{pegs}" stroke="{variety.accent}" stroke-width="{17 - 5 * by_ruler.fineness}"
     stroke-linecap="round"/>
    """
}

fn aftercare(diary: Diary, variety: Variety) -> Html {
  body = Style { size: 20.0, anchor: :start }
  heading = Style { ..body, size: 16.0, spaced: true, bold: true }
  """
    {month_strip(diary, variety)}
    <g transform="translate(144 1252)">{ornaments.scale_bar(40, scale)}</g>
    {heading.write("AFTERCARE", column, 1138.0)}
    {body.write_lines(body.wrap(aftercare_advice(diary), column_width, 5), column, 1170.0)}
    """
}

fn aftercare_advice(diary: Diary) -> Text {
  memories = diary.memories
  var longest = 0
  for at in 1..memories.size {
    if silence_before(memories, at) > silence_before(memories, longest) { longest = at }
  }

  fallow = if longest == 0 {
    "This ground never lay fallow for a day, and has earned a rest."
  } else {
    days = silence_before(memories, longest).with_noun("day", "days")
    "After {long_date(memories[longest - 1].date)} the ground lay fallow for {days}. That is usual, and counts toward the length."
  }

  "{fallow} Will not come true from seed a second time, but may be walked round as often as you like."
}

// A strip of months, each tinted by how many memories fell in it.
fn month_strip(diary: Diary, variety: Variety) -> Html {
  counts = List.filled_by(12, i => diary.memories.count(memory => memory.date.month == i + 1))
  most = counts.max() else panic("there are twelve months")
  var cells = List<Html>()
  for i, count in counts {
    x = 82 + 24 * i
    cells.push("""
      <rect x="{x}" y="1156" width="24" height="40" fill="{variety.leaves[0]}"
       fill-opacity="{(F64(count) / F64(most)).to_fixed(2)}" stroke="{black}" stroke-width=".8"/>
      {Style { size: 16.0 }.write("JFMAMJJASOND"[i..i + 1], F64(x + 12), 1182.0)}
      """)
  }

  heading = Style { size: 16.0, spaced: true, bold: true }
  "{heading.write("WHEN IT CROPPED", 228.0, 1138.0)}{cells}"
}
