// Printer's ornaments.
import markup
import ./inks { black, paper }
import ./lettering { Style }
import ./ruler { pixels_per_mile }

// A beaded frame for one side of the packet.
pub fn border(ink: Str) -> Html {
  """
    <g fill="none" stroke="{ink}">
    <rect x="28" y="28" width="904" height="1284" rx="6" stroke-width="4"/>
    <rect x="38" y="38" width="884" height="1264" stroke-width="4.5" stroke-dasharray="0 12"
     stroke-linecap="round"/>
    <rect x="47" y="47" width="866" height="1246"/>
    </g>
    """
}

// A bar for a drawing that's `scale` times the size of the island. Its left end is at the origin.
pub fn scale_bar(miles: Int, scale: F64) -> Html {
  width = F64(miles * pixels_per_mile) * scale
  quarter = (width / 4.0).to_fixed(2)
  """
    <rect class="scale" width="{width.to_fixed(2)}" height="6" fill="{paper}" stroke="{black}"/>
    {Style { size: 16.0, italic: true }.write("{miles} miles", width / 2.0, -8.0)}
    <path d="M0,3 h{quarter} m{quarter},0 h{quarter}" stroke="{black}" stroke-width="6"/>
    """
}
