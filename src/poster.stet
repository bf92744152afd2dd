// The whole picture.
import markup
import random
import ./diary { Diary }
import ./island { Island }
import ./svg

pub fn draw(take diary: Diary, seed: Int) -> Text {
  var rng = random.new(seed)
  island = Island(diary, edit rng)
  picture: Html = """
    <svg xmlns="http://www.w3.org/2000/svg" viewBox="-400 -400 800 800">
    <path id="shore" d="{svg.exact_outline(island.shore.points)}" fill="#b9c79a" stroke="#2f3a2c"/>
    </svg>

    """
  picture.xml()
}
