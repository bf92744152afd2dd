// The front of the packet.
import markup
import ./inks { Variety }
import ./island { Island }
import ./svg

pub fn draw(island: Island, variety: Variety) -> Html {
  """
    <g transform="translate(480 680)" fill="{variety.leaves[0]}" stroke="{variety.shade}">
    <path id="shore" d="{svg.exact_outline(island.shore.points)}"/>
    </g>
    """
}
