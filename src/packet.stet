// The paper packet, opened out flat on a potting bench, with a few seeds spilled beside it.
import markup
import random { Rng }
import ./dice { between }
import ./inks { Variety, black, paper }
import ./lettering { Style }

// The front and the back are each 960 by 1340 pixels.
pub fn open_packet(
  title: Str,
  front: Html,
  back: Html,
  variety: Variety,
  seed: Int,
  edit rng: Rng,
) -> Html {
  grain = wood_grain(edit rng)
  stains = age_spots(edit rng)
  above = spill(1560.0, -84.0, 46, edit rng)
  below = spill(1350.0, 1415.0, 14, edit rng)
  """
    <svg xmlns="http://www.w3.org/2000/svg" viewBox="-92 -200 2180 1690"
     font-family="{lettering.fonts}" stroke-linejoin="round">
    <title>How Long It Really Was: {title}</title>
    <defs>
    <path id="packet" d="M0,0 L34,-104 Q44,-134 80,-134 H880 Q916,-134 926,-104 L960,0 H1388
     Q1440,36 1492,0 H1920 L1996,44 V1296 L1920,1340 H960 L914,1424 H46 L0,1340 Z"/>
    <clipPath id="on-paper"><use href="#packet"/></clipPath>
    <radialGradient id="stain"><stop stop-color="#9a6b2c" stop-opacity=".16"/>
    <stop offset="1" stop-color="#9a6b2c" stop-opacity="0"/></radialGradient>
    <radialGradient id="tan" r=".72"><stop offset=".55" stop-color="#9a6b2c" stop-opacity="0"/>
    <stop offset="1" stop-color="#9a6b2c" stop-opacity=".24"/></radialGradient>
    <linearGradient id="fold"><stop stop-color="{black}" stop-opacity=".17"/>
    <stop offset="1" stop-color="{black}" stop-opacity="0"/></linearGradient>
    </defs>
    <rect x="-92" y="-200" width="2180" height="1690" fill="#4b4034"/>
    <path d="{grain}" fill="none" stroke="#2c241c" stroke-opacity=".3" stroke-width="1.6"/>
    <use href="#packet" x="7" y="10" fill="#1c1712" fill-opacity=".45"/>
    <use href="#packet" fill="{paper}"/>
    {flaps(variety, seed)}
    <g id="front">{front}</g>
    <g id="back" transform="translate(960)">{back}</g>
    <g clip-path="url(#on-paper)" pointer-events="none">
    <use href="#packet" fill="url(#tan)"/>{stains}
    <rect x="960" width="22" height="1340" fill="url(#fold)"/>
    <rect x="1920" width="22" height="1340" fill="url(#fold)"/>
    <path d="M0,0 H960 V1340 H0 M1920,0 V1340" fill="none" stroke="{black}" stroke-opacity=".4"
     stroke-dasharray="9 6"/>
    </g>
    {above}{below}
    </svg>

    """
}

fn flaps(variety: Variety, seed: Int) -> Html {
  capitals = Style { size: 19.0, spaced: true, ink: variety.accent }
  aside = Style { size: 22.0, italic: true }
  """
    <path d="M84,-108 H876 M1976,70 V1270" stroke="{inks.gold}" stroke-opacity=".25"
     stroke-width="22" stroke-linecap="round"/>
    {capitals.write("OPEN WHEN YOU ARE READY", 480.0, -58.0)}
    {aside.write("Contents may have settled.", 480.0, -26.0)}
    {capitals.write("GROWN FROM SEED No. {seed}", 480.0, 1388.0)}
    <g transform="translate(1938 670) rotate(90)">
    {aside.write("Store somewhere cool and dry. Keeps longer than you would think.", 0.0, 0.0)}
    </g>
    """
}

fn wood_grain(edit rng: Rng) -> Text {
  var path = ""
  for row in 0..130 {
    y = 13 * row - 200 + rng.between(-6, 6)
    path.add("M-92,{y} c700,{rng.between(-30, 30)} 1400,{rng.between(-30, 30)} 2180,0 ")
  }

  path
}

fn age_spots(edit rng: Rng) -> List<Html> {
  List.filled_by(70, i => {
    size = if i < 6 { rng.between(60, 150) } else { rng.between(3, 13) }
    (x, y) = (rng.between(0, 1996), rng.between(-134, 1424))
    """
      <circle cx="{x}" cy="{y}" r="{size}" fill="url(#stain)"/>
      """
  })
}

fn spill(x: F64, y: F64, count: Size, edit rng: Rng) -> List<Html> {
  List.filled_by(count, _ => {
    across = x + 380.0 * (rng.float() - rng.float())
    down = y + 62.0 * (rng.float() - rng.float())
    size = between(edit rng, 0.8, 1.25)
    """
      <g transform="translate({across.to_fixed(0)} {down.to_fixed(0)}) scale({size.to_fixed(2)})">
      <circle cx="2" cy="3" r="6" fill="#1c1712" fill-opacity=".5"/><circle r="6" fill="#96603a"/>
      <circle cx="-2" cy="-2" r="1.8" fill="#d3a678"/></g>
      """
  })
}
