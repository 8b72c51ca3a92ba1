// The last picture: every piece laid out beside its caption, so that the day reads backward.
import markup
import ./cells { cell_size, left, page_y }
import ./clock
import ./kitchen { Day }
import ./lettering { Area }
import ./peel { Piece }
import ./slice
import ./steamer { ladle_depth }
import ./story { Caption }
import ./tin { stripe_count }

const first_row = 232
const row_height = 93
const scale = 0.58

fn row_top(stripe: Int) -> Int { first_row + (stripe_count - 1 - stripe) * row_height }

fn label(caption: Caption, names: Str, top: Int, height: Int) -> Html {
  middle = top + height / 2
  reach = height / 4  // How far the words may extend above and below the middle.
  area = Area { x: 424, y: middle - reach, width: 350, height: 2 * reach }
  words = lettering.paragraph(caption.events[0].words, area, 17.0)
  heading = "{clock.show(caption.events[0].at)} · {names}"
  """
    <g text-anchor='middle' font-size='12'>
    <text x='599' y='{middle - reach - 5}' letter-spacing='1.2' fill='#a45d5e'>{heading.upper_ascii()}</text>
    <text x='599' y='{middle + reach + 14}' fill='#55694b'>{caption.mark}</text></g>{words}
    """
}

fn row(day: Day, piece: Piece) -> Html {
  stripes = piece.highest - piece.lowest + 1
  top = row_top(piece.highest)
  height = stripes * row_height
  middle_in_cake = page_y(piece.lowest * ladle_depth) - stripes * ladle_depth * cell_size / 2

  // Stripes that come away together were marked by the same hurry, and so share a caption.
  names = List.filled_by(stripes, at => story.stripe_name(piece.highest - at)).join(" & ")
  """
    <path d='M76 {top}H764' stroke='#8a744e' stroke-dasharray='2 6'/>
    <g transform='translate(78 {top + height / 2}) scale({scale}) translate({-left} {-middle_in_cake})'>
    {slice.laid_out(day.cake, piece)}</g>
    {label(story.caption(day, piece.highest), names, top, height)}
    """
}

pub fn draw(day: Day) -> Html {
  rows = peel.pieces(day.cake).map(piece => row(day, piece))
  """
    <text x='420' y='220' text-anchor='middle' font-size='13' letter-spacing='3' fill='#55694b'>THE CROP, IN THE ORDER OF LIFTING</text>
    {rows}
    """
}
