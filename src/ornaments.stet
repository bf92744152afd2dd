// Printer's ornaments.
import markup
import math { tau }
import ./inks { black, paper }
import ./lettering { Style }
import ./ruler { pixels_per_mile }
import ./shore { Pixels, polar }
import ./svg

// A beaded frame for one side of the packet.
pub fn border(ink: Str) -> Html {
  """
    <g fill="none" stroke="{ink}">
    <rect x="28" y="28" width="904" height="1284" rx="6" stroke-width="4"/>
    <rect x="38" y="38" width="884" height="1264" stroke-width="4.5" stroke-dasharray="0 12"
     stroke-linecap="round"/>
    <rect x="47" y="47" width="866" height="1246"/>
    </g>
    """
}

// A bar for a drawing that's `scale` times the size of the island. Its left end is at the origin.
pub fn scale_bar(miles: Int, scale: F64) -> Html {
  width = F64(miles * pixels_per_mile) * scale
  quarter = (width / 4.0).to_fixed(2)
  """
    <rect class="scale" width="{width.to_fixed(2)}" height="6" fill="{paper}" stroke="{black}"/>
    {Style { size: 16.0, italic: true }.write("{miles} miles", width / 2.0, -8.0)}
    <path d="M0,3 h{quarter} m{quarter},0 h{quarter}" stroke="{black}" stroke-width="6"/>
    """
}

// A blank ribbon with forked ends, centered on the origin.
pub fn ribbon(ink: Str) -> Html {
  """
    <g stroke="{black}" stroke-width="1.3">
    <path d="M-300,-18 H-416 L-388,18 L-416,54 H-300 Z M300,-18 H416 L388,18 L416,54 H300 Z" fill="{ink}"/>
    <path d="M-336,38 L-300,54 V38 Z M336,38 L300,54 V38 Z" fill="{black}"/>
    <rect x="-336" y="-38" width="672" height="76" fill="#f7efd8"/>
    <path d="M-328,-31 H328 M-328,31 H328" stroke="{inks.gold}"/>
    </g>
    """
}

// A show rosette, centered on the origin.
pub fn rosette(ink: Str) -> Html {
  pleats = List.filled_by(56, i => polar(tau * F64(i) / 56.0, if i % 2 == 0 { 58.0 } else { 51.0 }))
  """
    <g stroke="{black}">
    <path d="M-26,30 L-38,98 L-21,88 L-9,103 L2,34 Z M26,30 L38,98 L21,88 L9,103 L-2,34 Z" fill="{ink}"/>
    <path d="{svg.outline(pleats)}" fill="{inks.gold}"/>
    <circle r="46" fill="none" stroke-width="10" stroke-dasharray=".7 4.46"/>
    <circle r="41" fill="{paper}"/><circle r="37" fill="none" stroke="{ink}"/>
    </g>
    {Style { size: 17.0, bold: true, ink }.write_lines(["FIRST", "PRIZE"], 0.0, -4.0)}
    """
}

pub fn star(center: Pixels) -> Html {
  corners = List.filled_by(10, i => center + polar(tau * F64(i) / 10.0, [4.2, 9.5][i % 2]))
  """
    <path class="star" d="{svg.outline(corners)}" fill="{inks.gold}" stroke="{black}"/>
    """
}
