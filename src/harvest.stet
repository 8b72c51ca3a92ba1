// The last picture: every piece laid out beside its moments, so that the day reads backward.
import markup
import ./cells { cell_size, left, page_y }
import ./clock
import ./kitchen { Day }
import ./lettering { Area, Style }
import ./peel { Piece }
import ./slice
import ./story

// The rows share this much of the packet, below a line for the start of the peeling.
const first_row = 250
const all_rows = 820

const scale = 0.58

// The space that's kept clear at the top of a row, and again at the bottom.
const margin = 3

// A moment beside its time, or a stripe's flaws beside its name.
type Entry = moment(time: Int, words: Text) | stripe(name: Text, flaws: Text)

// The entries' heights are in proportion to these shares, so that long words get more room.
fn shares(entry: Entry) -> Int {
  match entry {
    :moment(_, text) | :stripe(_, text) => if text.size > 45 { 3 } else { 2 }
  }
}

const tallest_share = 16

data Row { piece: Piece, piece_height: Int, entries: List<Entry> }

fn row_for(day: Day, piece: Piece) -> Row {
  var entries = List<Entry>()
  for stripe in reverse piece.lowest..=piece.highest {
    caption = story.caption(day, stripe)
    for event in caption.events { entries.push(:moment(event.at, event.words)) }
    entries.push(:stripe(story.stripe_name(stripe), caption.mark))
  }

  (bottom, top) = slice.extent(day.cake, piece)
  piece_height =
    (F64((top - bottom) * cell_size) * scale).ceil().to_int() else panic("a height is a number")
  Row { piece, piece_height, entries }
}

fn Row.text_height(self, share: Int) -> Int { share * @entries.sum(entry => shares(entry)) }

fn Row.least_height(self, share: Int) -> Int {
  max(@piece_height, @text_height(share)) + 2 * margin
}

fn draw_entry(entry: Entry, top: Int, height: Int) -> Html {
  (label, label_width, text, size, ink) = match entry {
    :moment(time, words) => (clock.show(time), 56, words, 16.0, "#57432f")
    :stripe(name, flaws) => (name, 84, flaws, 12.0, "#55694b")
  }

  label_area = Area { x: 424, y: top, width: label_width, height }
  text_area = Area { x: 428 + label_width, y: top, width: 352 - label_width, height }
  upright = Style { is_italic: false, is_centered: false }
  style = Style { ..upright, is_italic: entry is :moment(_, _) }
  """
    <g fill='#a45d5e'>{lettering.paragraph(label.upper_ascii(), label_area, 11.0, upright)}</g>
    <g fill='{ink}'>{lettering.paragraph(text, text_area, size, style)}</g>
    """
}

fn draw_row(day: Day, row: Row, top: Int, height: Int, share: Int) -> Html {
  var entries = List<Html>(), y = top + (height - row.text_height(share)) / 2
  for entry in row.entries {
    entries.push(draw_entry(entry, y, share * shares(entry)))
    y += share * shares(entry)
  }

  (low, high) = slice.extent(day.cake, row.piece)
  middle_in_cake = (page_y(low) + page_y(high)) / 2
  """
    <path d='M76 {top}H764' stroke='#8a744e' stroke-dasharray='2 6'/>
    <g transform='translate(78 {top + height / 2}) scale({scale}) translate({-left} {-middle_in_cake})'>
    {slice.laid_out(day.cake, row.piece)}</g>{entries}
    """
}

pub fn draw(day: Day) -> Html {
  rows = peel.pieces(day.cake).map(piece => row_for(day, piece))
  var share = tallest_share
  while rows.sum(row => row.least_height(share)) > all_rows { share -= 1 }
  spare = (all_rows - rows.sum(row => row.least_height(share))) / rows.size

  var drawn = List<Html>(), top = first_row
  for row in rows {
    height = row.least_height(share) + spare
    drawn.push(draw_row(day, row, top, height, share))
    top += height
  }

  """
    <text x='420' y='210' text-anchor='middle' font-size='13' letter-spacing='3' fill='#55694b'>THE CROP, IN THE ORDER OF LIFTING</text>
    {draw_entry(:moment(day.harvest.at, day.harvest.words), first_row - 33, 30)}{drawn}
    """
}
