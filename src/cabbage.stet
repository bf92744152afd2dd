// Engraves a cabbage, seen from above. Its outer leaves are larger than any island, so that the
// shore can be their edge.
import markup
import math { pi, tau }
import random { Rng }
import vectors { vec2 }
import ./dice { between }
import ./inks { Variety, paper }
import ./shore { Pixels, polar }
import ./svg

const heart_radius = 112.0
const light_from = 0.75 * pi  // the upper left
const cuts_between_veins = 7

table Whorl | leaves: Int | length: F64 | spread: F64 | veins: Int | tint: Int {
  outer     | 7           | 420.0       | 0.8         | 10         | 0
  middle    | 6           | 220.0       | 0.82        | 6          | 1
  inner     | 5           | 165.0       | 0.95        | 5          | 1
}

data Leaf {
  base: Pixels,
  heading: F64,
  length: F64,
  spread: F64,  // the angle from the midrib to either corner
  veins: Int,   // on each side
  frill: F64,   // where the waves along the edge begin
  wraps_heart: Bool,
}

pub fn draw(variety: Variety, edit rng: Rng) -> Html {
  var open = List<Html>(), wrapped = List<Html>()
  for whorl in Whorl.all {
    for leaf in open_leaves(whorl, edit rng) {
      open.push(leaf.draw(variety.leaves[whorl.tint], variety))
    }
  }

  for leaf in heart_leaves(edit rng) { wrapped.push(leaf.draw(variety.leaves[2], variety)) }
  """
    <pattern id="hatch" width="3" height="3" patternUnits="userSpaceOnUse" patternTransform="rotate(40)">
    <rect width=".8" height="3" fill="{variety.shade}"/></pattern>
    <clipPath id="heart"><circle r="{heart_radius}"/></clipPath>
    <radialGradient id="bloom" cx=".38" cy=".36" r=".7"><stop stop-color="#fffbe0" stop-opacity=".5"/>
    <stop offset=".5" stop-color="{variety.leaves[2]}" stop-opacity="0"/>
    <stop offset="1" stop-color="{variety.shade}" stop-opacity=".45"/></radialGradient>
    {open}
    <circle cx="7" cy="9" r="{heart_radius + 13.0}" fill="url(#hatch)"/>
    <circle cx="4" cy="6" r="{heart_radius + 7.0}" fill="{variety.shade}" fill-opacity=".45"/>
    <circle r="{heart_radius}" fill="{variety.leaves[2]}"/>
    <g clip-path="url(#heart)">{wrapped}</g>
    <circle r="{heart_radius}" fill="url(#bloom)" stroke="{variety.shade}" stroke-width="1.5"/>
    """
}

fn open_leaves(whorl: Whorl, edit rng: Rng) -> List<Leaf> {
  turned = between(edit rng, 0.0, tau)
  var leaves = List.filled_by(whorl.leaves, i => Leaf {
    base: vec2(0.0, 0.0),
    heading: turned + tau * (F64(i) + between(edit rng, -0.1, 0.1)) / F64(whorl.leaves),
    length: whorl.length * between(edit rng, 0.95, 1.06),
    spread: whorl.spread,
    veins: whorl.veins,
    frill: between(edit rng, 0.0, tau),
    wraps_heart: false,
  })

  rng.shuffle(edit leaves)
  leaves
}

// Each comes up from under the heart, and covers a little less of it than the one before.
fn heart_leaves(edit rng: Rng) -> List<Leaf> {
  turned = between(edit rng, 0.0, tau)
  List.filled_by(5, i => {
    side = turned + 2.4 * F64(i)
    Leaf {
      base: polar(side, 1.7 * heart_radius),
      heading: side + pi + 0.12,
      length: heart_radius * [2.5, 1.85, 1.6, 1.25, 1.1][i],
      spread: 1.25,
      veins: 6,
      frill: between(edit rng, 0.0, tau),
      wraps_heart: true,
    }
  })
}

// A point on one of the lines that fan out from the midrib. `fan` picks the line: 0 is at the tip,
// and -1 and 1 are the leaf's two sides. `along` goes from 0 at the midrib to 1 at the edge.
fn Leaf.at(self, fan: F64, along: F64) -> Pixels {
  root = 0.9 * (1.0 - fan.abs())
  waves = 0.024 * (15.0 * fan + @frill).sin() + 0.01 * (41.0 * fan + 3.0 * @frill).sin()
  reach = @length * (1.0 - 0.14 * fan * fan - 0.22 * fan.powi(8) + waves * along.powi(4))
  angle =
    @heading + @spread * (fan * along.pow(0.85) + 0.012 * along * (9.0 * along + @frill).sin())
  @place(angle, reach * (root + (1.0 - root) * along))
}

fn Leaf.place(self, angle: F64, distance: F64) -> Pixels {
  flat = @base + polar(angle, distance)
  if not @wraps_heart { return flat }
  flat.normalize_or_zero().scale(heart_radius * min(flat.length() / heart_radius, pi / 2.0).sin())
}

fn Leaf.edge(self) -> List<Pixels> {
  List.filled_by(16, i => @at(-1.0, F64(i) / 16.0))
    + List.filled_by(110, i => @at(F64(i) / 55.0 - 1.0, 1.0))
    + List.filled_by(16, i => @at(1.0, 1.0 - F64(i) / 16.0))
}

fn Leaf.draw(self, tint: Str, variety: Variety) -> Html {
  gloom = if @wraps_heart { 0.6 } else { 1.0 - 0.3 * (@heading - light_from).cos() }
  rib = min(@length.sqrt(), 14.0)
  var shading = "", veins = svg.cut(t => @place(@heading, 0.96 * @length * t), t => rib * (1.0 - t))
  lines = @veins * cuts_between_veins
  for line in 1 - lines..lines {
    fan = F64(line) / F64(lines)

    // The cuts grow heavier from one vein to the next, which makes a pleat.
    pleat = F64((line.abs() + 3) % cuts_between_veins) / F64(cuts_between_veins)
    if pleat == 0.0 {
      veins.add(svg.cut(t => @at(fan, 0.97 * t), t => 0.5 + 0.19 * rib * (1.0 - t)))
    } else {
      weight = gloom * (0.45 + 1.7 * pleat * pleat)
      shading.add(
        svg.cut(
          t => @at(fan, t),
          t => {
            weight * (pi * t).sin().abs().pow(0.6)
              * (0.75 + 0.3 * (15.0 * t + 11.0 * fan + @frill).sin())
          },
        )
      )
    }
  }

  edge = svg.outline(@edge())
  """
    <g fill="none"><path d="{edge}" stroke="url(#hatch)" stroke-width="17" stroke-opacity=".7"/>
    <path d="{edge}" stroke="{variety.shade}" stroke-width="9" stroke-opacity=".25"/></g>
    <path d="{edge}" fill="{tint}" stroke="{variety.shade}" stroke-width="1.3"/>
    <path d="{shading}" fill="{variety.shade}" fill-opacity=".8"/>
    <path d="{veins}" fill="{paper}" fill-opacity=".85"/>
    """
}

test "the heart's leaves stay on the heart" (seed: u8) {
  var rng = random.new(seed)
  for leaf in heart_leaves(edit rng) {
    expect leaf.edge().all(point => point.length() < heart_radius + 0.001)
  }
}
