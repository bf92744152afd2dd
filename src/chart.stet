// Marks the memories and dates on the coast, and writes as many names as the sea has room for.
import markup
import vectors { vec2 }
import zone
import unicode/wrapping
import ./diary { most_names }
import ./inks { Variety, black, paper }
import ./island { Island }
import ./lettering { Style, long_date }
import ./names { Feature, Wording }
import ./shore { Pixels, polar }
import ./svg

const most_misses = 130  // The sea counts as full once this many names have found no room.
const widest_name = 160.0
const shortest_named_beach = 70.0
const offshore = 9.0       // No label is nearer to the coast than this many pixels.
const smallest_dot = 0.01  // Any less could be printed as 0, and not drawn.
const name_style = Style { size: 17.0, italic: true }

// A label's middle is less than this many pixels from its point. Only a chosen name with no room
// there goes further.
const name_reach = 120
const reach_round_a_date = 170  // for a name whose line crosses land to get round a date
const landmark_reach = 230      // for a date or a deep fjord

// What a label is for. The program picks the name of a `place`, and of a deep `fjord`.
table Kind | style: Style                       | is_picked: Bool {
  date     | Style { size: 16.0, bold: true }   | false
  chosen   | name_style                         | false
  place    | name_style                         | true
  fjord    | Style { ..name_style, bold: true } | true
}

pub data Area { center: Pixels, half: Pixels }

fn Area.overlaps(self, other: Area) -> Bool {
  gap = (@center - other.center).abs() - @half - other.half
  gap.x < 0.0 and gap.y < 0.0
}

fn Area.nearest_to(self, point: Pixels) -> Pixels {
  point.max(@center - @half).min(@center + @half)
}

fn Area.distance_to(self, point: Pixels) -> F64 { (@nearest_to(point) - point).length() }

fn Area.with_margin(self, margin: F64) -> Area {
  Area { ..self, half: @half + vec2(margin, margin) }
}

fn Area.has(self, point: Pixels) -> Bool { @overlaps(Area { center: point, half: vec2(0.0, 0.0) }) }

// Some words in the sea, with a leader line to the point of the shore that they're about.
data Label {
  kind: Kind,
  lines: List<Text>,
  about: Pixels,
  area: Area,
  leader: List<Area>,  // along its line
}

fn Label.new(kind: Kind, lines: [Text], about: Pixels, area: Area) -> Label {
  Label { kind, lines, about, area, leader: leader_to(area, about) }
}

// The area that other labels and their lines keep out of.
fn Label.clearance(self) -> Area { @area.with_margin(3.0) }

data Chart {
  coast: List<Pixels>,
  half_size: F64,
  ornaments: List<Area>,
  labels: List<Label> = [],  // in the order that they're drawn, so the first is behind the rest
}

// The sea has no room for a name that the writer chose.
pub data NoRoom { name: Text }

// The sea is a square around the origin, and `ornaments` are the parts of it that are in use.
pub fn draw(island: Island, variety: Variety, half_size: F64, ornaments: [Area]) -> Html {
  labels = lay_out(island, half_size, ornaments).labels.map(label => label.draw(variety))
  marks = List.filled_by(island.diary.memories.size, at => mark(island, at))
  """
    {labels}<g fill="{paper}" stroke="{black}">{marks}</g>
    """
}

// A dot, smaller where memories are crowded, that shows its memory to a pointer that rests on it.
fn mark(island: Island, at: Int) -> Html {
  memory = island.diary.memories[at]
  place = island.timeline.places[at]
  tip = island.tip(at)
  size = (island.span(place.from, place.to) / 5.0).clamp(smallest_dot, 2.2)
  title = if memory.public_words() is some(words) {
    "{memory.date} {words}"
  } else {
    "{memory.date}"
  }

  """
    <circle class="memory" cx="{svg.exact(tip.x)}" cy="{svg.exact(tip.y)}" r="{size.to_fixed(2)}"
     stroke-width="{(size / 3.0).to_fixed(2)}"><title>{title}</title></circle>
    """
}

fn Label.draw(self, variety: Variety) -> Html {
  end = @area.nearest_to(@about)
  style = if @kind is :date { Style { ..@kind.style, ink: variety.accent } } else { @kind.style }
  baseline = @area.center.y - @area.half.y + style.size
  words = style.write_lines(@lines, @area.center.x, baseline)
  """
    <path d="{svg.outline([@about, end])}" stroke="{style.ink}" stroke-width=".8"/>
    <g stroke="{variety.sea}" stroke-width="7" aria-hidden="true">{words}</g>{words}
    """
}

fn lay_out(island: Island, half_size: F64, ornaments: [Area]) -> Chart {
  var chart = Chart { coast: svg.thinned(island.shore.points), half_size, ornaments }

  // A date with no room is left off.
  for (text, day) in milestones(island) {
    _ = chart.place_nearby(:date, [text], island.day_point(day).pixels())
  }

  var chosen = List<(Text, Pixels)>(), named_memories = Set<Int>()
  for at, memory in island.diary.memories {
    chosen.push((memory.name else continue, island.tip(at).pixels()))
    named_memories.add(at)
  }

  chart.place_chosen_names(chosen)
  wordings = chosen.map(((name, _)) => Wording(name))

  var subjects = Set<Text>(), misses = 0
  for turn, sight in sights(island) {
    if named_memories.size == most_names or misses == most_misses { break }

    // It may have a chosen name, and one that's followed by a beach comes up twice.
    if named_memories.has(sight.memory) { continue }
    text = island.diary.memories[sight.memory].public_words() else continue
    name = names.name(text, sight.feature, turn, subjects, wordings) else continue
    lines = [name_style.shorten(name.subject, widest_name), name.kind]
    if chart.place_nearby(sight.kind(), lines, island.shore.points[sight.point].pixels()) {
      subjects.add(name.subject)
      named_memories.add(sight.memory)
    } else {
      misses += 1
    }
  }

  chart
}

// The dates to write around the shore, each with its day: the two ends, and up to twelve between.
fn milestones(island: Island) -> List<(Text, Int)> {
  last = island.timeline.days.size - 1
  var between = List<(Text, Int)>()
  for day in 1..last {
    date = island.diary.date_of(day)
    if last <= 70 {
      between.push((zone.format("%-d %b", date.start_of_day()), day))
    } else if date.day == 1 and date.month == 1 {
      between.push(("{date.year}", day))
    } else if date.day == 1 and last <= 3 * 365 {
      between.push((zone.format("%b %Y", date.start_of_day()), day))
    }
  }

  var chosen = List<(Text, Int)>()
  for day in Set.of([0, last]) {
    chosen.push((zone.format("%-d %b %Y", island.diary.date_of(day).start_of_day()), day))
  }

  for at in 0..between.size by max(1, between.size.ceil_div(12)) { chosen.push(between[at]) }
  chosen
}

data Sight { feature: Feature, memory: Int, point: Int }

fn Sight.kind(self) -> Kind {
  if @feature is :fjord { :fjord } else { :place }
}

// All that could be named, the most striking first. A beach is named for the memory before it.
fn sights(island: Island) -> List<Sight> {
  var ranked = List<(F64, Sight)>()
  for spell in island.timeline.spells {
    for memory in spell.first..spell.end {
      point = island.timeline.places[memory].tip
      depth = island.depth(memory)
      ranked.push(
        if spell.kind is :great_fjord and memory == spell.first + spell.count() / 2 {
          (F64.infinity(), Sight { feature: :fjord, memory, point })
        } else {
          // Those inside a fjord are large, but would crowd its mouth with leader lines.
          rank = if spell.kind is :great_fjord { 0.0 } else { depth.abs() }
          (rank, Sight { feature: if depth > 0.0 { :cove } else { :headland }, memory, point })
        }
      )
    }

    if spell.beach_before >= shortest_named_beach {
      (from, to) = island.timeline.beach_before(spell)
      ranked.push(
        (
          spell.beach_before,
          Sight { feature: :beach, memory: spell.first - 1, point: (from + to) / 2 },
        )
      )
    }
  }

  ranked.sorted_by(((rank, _)) => -rank).map(((_, sight)) => sight)
}

// Puts a label in the nearest water that's within its reach, and returns false if there's none. Its
// line only crosses land if there's no way by water.
fn Chart.place_nearby(edit self, kind: Kind, lines: [Text], about: Pixels) -> Bool {
  // A date takes the water nearest to its dot, and in a short log nearly every dot has one. So a
  // picked name for the same dot has to work round the date.
  date = if kind.is_picked {
    @labels.find_where(label => label.kind is :date and label.about == about)
  } else {
    none
  }

  search = Search {
    about,
    half: half_of(lines, kind.style),
    swings: if date is none { few_swings } else { many_swings },
    in_the_way: @in_the_way_of_a_line(date),
  }

  reach = reach_of(kind, works_round_a_date: date is not none)
  var found = @find_room(search, reach.by_water, may_cross_land: false)
  if found is none and reach.over_land is some(farthest) {
    found = @find_room(search, farthest, may_cross_land: true)
  }

  area = found else return false
  @labels.push(Label(kind, lines, about, area))
  true
}

// How far a label may go with a line that keeps to the water, and with one that crosses land, if it
// may have one.
data Reach { by_water: Int, over_land: Int? }

table reach_of(kind: Kind, works_round_a_date: Bool) -> Reach {
  :date or :fjord | _     => Reach { by_water: landmark_reach, over_land: landmark_reach }
  :chosen         | _     => Reach { by_water: name_reach, over_land: none }
  :place          | false => Reach { by_water: name_reach, over_land: none }
  :place          | true  => Reach { by_water: name_reach, over_land: reach_round_a_date }
}

// Where to look for room for a label of this `half` size. `swings` are the directions to try, in
// radians from seaward, and its leader line has to miss all that's `in_the_way`.
data Search { about: Pixels, half: Pixels, swings: [F64], in_the_way: List<Area> }

const few_swings: List<F64> = [0.0, 0.2, -0.2, 0.4, -0.4, 0.6, -0.6, 0.85, -0.85, 1.1, -1.1]
const many_swings: List<F64> = List.filled_by(41, i => F64(i - 20) / 10.0).sorted_by(x => x.abs())

// All that a new leader line has to miss. `date` is the position of a label that it works round. It
// may run beside that one's line, and go inside its margin.
fn Chart.in_the_way_of_a_line(self, date: Int?) -> List<Area> {
  var areas = @ornaments
  for at, label in @labels {
    areas.push(if at == date { label.area } else { label.clearance() })
  }

  for at, label in @labels {
    if at != date { areas.extend(label.leader) }
  }

  areas
}

fn Chart.find_room(self, search: Search, farthest: Int, may_cross_land: Bool) -> Area? {
  about = search.about
  seaward = (-about.x).atan2(about.y)
  for distance in 24..farthest by 6 {
    for swing in search.swings {
      area = Area { center: about + polar(seaward + swing, F64(distance)), half: search.half }
      if not @is_free(area) or not @is_at_sea(area) { continue }
      leader = leader_to(area, about)
      if leader.any(part => search.in_the_way.any(other => other.overlaps(part))) { continue }
      if may_cross_land or leader.count(part => @is_land(part.center)) <= 2 { return area }
    }
  }

  none
}

// Places each name that the writer chose, with the dot that it's about. Those that fit beside their
// dots go first, so that the others don't take their water.
fn Chart.place_chosen_names(edit self, chosen: [(Text, Pixels)]) {
  var crowded_out = List<(Text, Pixels)>()
  for (name, about) in chosen {
    if not layouts_of(name).any(lines => @place_nearby(:chosen, lines, about)) {
      crowded_out.push((name, about))
    }
  }

  if crowded_out.is_empty() { return }
  water = @open_water()
  for (name, about) in crowded_out {
    if not @place_at_any_distance(name, about, water) { fail NoRoom { name } }
  }
}

// The ways to break a chosen name into lines, the best first.
fn layouts_of(name: Str) -> List<List<Text>> {
  var layouts = List<List<Text>>()
  for room in [widest_name, 110.0, 60.0, 240.0, 480.0] {
    layouts.push_unique(wrapping.at_spaces(name, room, line => name_style.width(line)))
  }

  layouts
}

// Points about six pixels apart, all over the sea.
fn Chart.open_water(self) -> List<Pixels> {
  var points = List<Pixels>()
  for x in -70..=70 {
    for y in -70..=70 { points.push(vec2(F64(x), F64(y)).scale(@half_size / 70.0)) }
  }

  points.filter(center => @is_at_sea(Area { center, half: vec2(0.0, 0.0) }))
}

// Puts a chosen name in the nearest water that has room, with a leader line that may cross land and
// other lines. It only passes behind a label if all the water that's left is hidden by them.
fn Chart.place_at_any_distance(edit self, name: Str, about: Pixels, water: [Pixels]) -> Bool {
  layouts = layouts_of(name).map(lines => (lines, half_of(lines, Kind.chosen.style)))
  var hidden: Label? = none
  for center in water.sorted_by(point => (point - about).length()) {
    for (lines, half) in layouts {
      area = Area { center, half }
      if not @is_free(area) or not @is_at_sea(area) { continue }
      label = Label(:chosen, lines, about, area)
      if label.leader.all(part => @is_clear_of_labels(part)) {
        @labels.push(label)
        return true
      }

      if hidden is none { hidden = label }
    }
  }

  @labels.insert(0, hidden else return false)
  true
}

// Half the width and height of a label.
fn half_of(lines: [Text], style: Style) -> Pixels {
  var width = 0.0
  for line in lines { width = max(width, style.width(line)) }
  vec2(width / 2.0 + 4.0, style.line_height() * F64(lines.size) / 2.0 + 1.0)
}

// Small areas all along the line from a point to a label's area.
fn leader_to(area: Area, from: Pixels) -> List<Area> {
  to = area.nearest_to(from)
  count = ((to - from).length() / 5.0).to_int() else panic("a length is finite")
  List.filled_by(count, i => Area {
    center: from.mix(to, F64(i + 1) / F64(count)),
    half: vec2(2.5, 2.5),
  })
}

fn Chart.is_free(self, area: Area) -> Bool {
  @is_clear_of_labels(area)
    and not @labels.any(label => label.leader.any(part => part.overlaps(area)))
}

// An ornament counts as a label here.
fn Chart.is_clear_of_labels(self, area: Area) -> Bool {
  not @ornaments.any(ornament => ornament.overlaps(area))
    and not @labels.any(label => label.clearance().overlaps(area))
}

fn Chart.is_at_sea(self, area: Area) -> Bool {
  // Most of the coast is well outside this, which is quicker to tell than its distance.
  nearby = area.with_margin(offshore + 1.0)
  (area.center.abs() + area.half).max_abs_component() < @half_size - 2.0
    and @coast.all(point => not nearby.has(point) or area.distance_to(point) >= offshore)
    and not @is_land(area.center)
}

// A line that goes east from a point on land crosses the coast an odd number of times.
fn Chart.is_land(self, from: Pixels) -> Bool {
  var crossings = 0, previous = @coast[@coast.size - 1]
  for point in @coast {
    if point.x > from.x and (point.y > from.y) != (previous.y > from.y) { crossings += 1 }
    previous = point
  }

  crossings % 2 == 1
}
