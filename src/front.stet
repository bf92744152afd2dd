// The front of the packet: the island as a prize cabbage, in an engraved sea.
import markup
import random { Rng }
import vectors { vec2 }
import ./cabbage
import ./chart { Area }
import ./inks { Variety, black, paper }
import ./island { Island }
import ./lettering { Style, long_date }
import ./ornaments
import ./svg

pub fn draw(island: Island, title: Str, variety: Variety, edit rng: Rng) -> Html {
  leaves = cabbage.draw(variety, edit rng)
  rosette = Area { center: vec2(354.0, -370.0), half: vec2(62.0, 76.0) }
  scale_bar = Area { center: vec2(-346.0, 386.0), half: vec2(56.0, 20.0) }
  """
    {ornaments.border(variety.accent)}
    {masthead(variety)}
    <g transform="translate(480 664)">
    <defs>
    <path id="shore" d="{svg.exact_outline(island.shore.points)}"/>
    <path id="rough-shore" d="{svg.outline(svg.thinned(island.shore.points))}"/>
    <clipPath id="land"><use href="#shore"/></clipPath>
    </defs>
    {sea(variety)}
    <use href="#shore" fill="{variety.leaves[0]}"/>
    <g clip-path="url(#land)">{leaves}{beaches(island)}</g>
    <use href="#shore" fill="none" stroke="{variety.shade}" stroke-width="1.2"/>
    {chart.draw(island, variety, 425.0, [rosette, scale_bar])}
    <g transform="translate(-396 392)">{ornaments.scale_bar(10, 1.0)}</g>
    </g>
    <g transform="translate(838 262) rotate(9)">{ornaments.rosette(variety.accent)}</g>
    {caption(island, title, variety)}
    """
}

fn masthead(variety: Variety) -> Html {
  small = Style { size: 17.0, spaced: true, ink: paper }
  large = Style { size: 73.0, bold: true, ink: paper }
  name = "How Long It Really Was"
  """
    <rect x="55" y="55" width="850" height="176" fill="{variety.accent}"/>
    <rect x="63" y="63" width="834" height="160" fill="none" stroke="{inks.sand}"/>
    {small.write("HINDSIGHT & DAUGHTERS, SEED MERCHANTS", 482.0, 96.0)}
    {Style { ..large, ink: black }.write(name, 482.5, 168.5)}
    {large.write(name, 480.0, 166.0)}
    {Style { ..small, ink: inks.sand }.write("· {variety.name.upper_ascii()} ·", 482.0, 208.0)}
    """
}

fn caption(island: Island, title: Str, variety: Variety) -> Html {
  diary = island.diary
  dates = "Sown {long_date(diary.first_day())} · Gathered {long_date(diary.last_day())}"
  memories = diary.memories.size.with_noun("MEMORY", "MEMORIES")
  days = island.timeline.days.size.with_noun("DAY", "DAYS")
  """
    <g transform="translate(480 1138)">
    {ornaments.ribbon(variety.accent)}
    {Style { size: 50.0, italic: true, bold: true, ink: variety.accent }.write_within(title, 0.0, 15.0, 610.0)}
    </g>
    {Style { size: 25.0, italic: true }.write(dates, 480.0, 1230.0)}
    {Style { size: 16.0, spaced: true }.write("CONTAINS {memories} FROM {days}", 480.0, 1266.0)}
    """
}

// Each water line is a wide stroke of the shore, with a slightly narrower one of sea on top.
fn sea(variety: Variety) -> Html {
  var ripples = List<Html>(), ruling = ""
  for y in -420..425 by 5 { ruling.add("M-425,{y}h850") }
  for ring in reverse 1..7 {
    width = F64(ring * (ring + 5))
    ripples.push("""
      <use href="#rough-shore" stroke="{variety.wave}" stroke-width="{width + 2.0 - F64(ring) / 8.0}"/>
      <use href="#rough-shore" stroke="{variety.sea}" stroke-width="{width}"/>
      """)
  }

  """
    <rect x="-425" y="-425" width="850" height="850" fill="{variety.sea}" stroke="{black}"/>
    <path d="{ruling}" stroke="{variety.wave}" stroke-width=".6" stroke-opacity=".45"/>
    <g fill="none">{ripples}</g>
    """
}

// A crescent of stippled sand along each silence.
fn beaches(island: Island) -> Html {
  var sand = ""
  for (from, to) in island.beaches() {
    width = min(island.span(from, to) / 2.2, 34.0)
    line = svg.thinned(island.shore.points[from..to]) + [island.shore.points[to].pixels()]
    sand.add(svg.band(line, t => width * 4.0 * t * (1.0 - t)))
  }

  """
    <pattern id="stipple" width="7" height="7" patternUnits="userSpaceOnUse" patternTransform="rotate(25)">
    <path d="M1,1h1M4,3h1M2,5h1M6,6h.8" stroke="#8a6a35"/></pattern>
    <path d="{sand}" fill="{inks.sand}"/><path d="{sand}" fill="url(#stipple)"/>
    """
}
