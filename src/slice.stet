// Draws the slice coming apart: what's left on the plate, and the piece in the child's hand.
import markup
import ./cells { cell_size, page_x, page_y }
import ./packet
import ./peel { Piece, height_under }
import ./steamer { ladle_depth }
import ./tin { Color, Tin, color_of, width }
import ./water { Puddles }

// The highest row that a lifted piece may reach, below the picture of the kitchen.
const ceiling = 116
const most_lift = 46

// Where a flap has parted from the stripe above, it hangs this many cells lower for each column.
const droop = 0.45

// A piece that's free is held this many cells above the cake. A flap must hang less than that, or
// it would seem to be stuck to the stripe below.
const free_clearance = 6
const most_sag = F64(free_clearance - 1)

// A piece that's curled up from its right end. Columns left of `hinge` lie flat. Beyond it, the row
// at height `base` bends by `curvature` radians for each column. Once it's free, all of it is
// raised by `clearance` cells.
data Curl { hinge: Int, base: Int, curvature: F64, clearance: Int }

fn Curl.angle(self, x: Int) -> F64 { F64(max(x - @hinge, 0)) * @curvature }

// Returns where a corner of a cell is on the packet.
fn Curl.place(self, x: Int, y: F64) -> (F64, F64) {
  var across = F64(x), up = y
  if x > @hinge {
    radius = 1.0 / @curvature
    inner = radius - (y - F64(@base))
    across = F64(@hinge) + inner * @angle(x).sin()
    up = F64(@base) + radius - inner * @angle(x).cos()
  }

  (F64(page_x(0)) + across * F64(cell_size), F64(page_y(@clearance)) - up * F64(cell_size))
}

fn Curl.corner(self, x: Int, y: F64) -> Text {
  (across, down) = @place(x, y)
  "{across.to_fixed(1)} {down.to_fixed(1)}"
}

// Returns the curl of a piece when `percent` of its length has been lifted.
fn curl_of(piece: Piece, percent: Int) -> Curl {
  length = width * percent / 100
  clearance = if percent == 100 { free_clearance } else { 0 }
  headroom = min(ceiling - (piece.highest + 1) * ladle_depth, most_lift) - clearance
  lift = F64(headroom) * (0.25 + F64(percent) / 133.0)

  // A thick piece would fold over itself if it were bent any more tightly.
  least_radius = (piece.highest + 1 - piece.lowest) * ladle_depth * 3 / 2
  Curl {
    hinge: width - length,
    base: piece.lowest * ladle_depth,
    curvature: min(2.0 * lift / F64(length * length), 1.0 / F64(least_radius)),
    clearance,
  }
}

// Returns how far a cell of a piece hangs below its place. Inside a piece, the stripes gape
// wherever the lower one had set, and more widely further from where they're stuck.
fn sag(cake: Tin, piece: Piece, x: Int, y: Int) -> F64 {
  var total = 0.0
  for stripe in piece.lowest + 1..=piece.highest {
    heights = cake.beds[stripe].heights
    if heights[x] is some(height) and y < height {
      var distance = width
      for other, there in heights {
        if there is none { distance = min(distance, (other - x).abs()) }
      }

      total += droop * F64(distance)
    }
  }

  min(total, most_sag)
}

// Cells that are one above another in a column, have one color and hang together.
data Run { color: Color, from: Int, to: Int, sag: F64 }

fn runs(cake: Tin, piece: Piece, x: Int, is_lifted: Bool) -> List<Run> {
  var found = List<Run>()
  bottom = height_under(cake, piece.lowest, x)
  for at, cell in piece.cells(cake, x) {
    y = bottom + at
    color = color_of(cell.stripe)
    drop = if is_lifted { sag(cake, piece, x, y) } else { 0.0 }
    if edit found.last() is some(run) and run.color == color and run.sag == drop {
      run.to += 1
    } else {
      found.push(Run { color, from: y, to: y + 1, sag: drop })
    }
  }

  found
}

fn draw_piece(cake: Tin, piece: Piece, curl: Curl, gapes: fn(Int) -> Bool) -> Html {
  var paths = Map<Color, Text>()
  for x in 0..width {
    for run in runs(cake, piece, x, gapes(x)) {
      (low, high) = (F64(run.from) - run.sag, F64(run.to) - run.sag)
      corners = [(x, low), (x + 1, low), (x + 1, high), (x, high)]
      shape = corners.map(((across, up)) => curl.corner(across, up)).join(" ")
      paths.get_or_insert(run.color, "").add("M{shape}z")
    }
  }

  // The ink goes down first, a little wider than the cells, and so shows only as an outline.
  ink: Html = "<path d='{paths.values().join("")}' stroke='#57432f' stroke-width='2.6' stroke-linejoin='round'/>"
  var colors = List<Html>()
  for color, path in paths {
    paint = packet.paint(color)
    colors.push("<path d='{path}' fill='{paint}' stroke='{paint}' stroke-width='.6'/>")
  }

  "{ink}{colors}"
}

// Draws a piece where it lay in the cake, with its flaps hanging open.
pub fn laid_out(cake: Tin, piece: Piece) -> Html {
  draw_piece(cake, piece, Curl { hinge: width, base: 0, curvature: 0.0, clearance: 0 }, _ => true)
}

// Returns the heights in the tin that a piece lies between when it's laid out, flaps and all.
pub fn extent(cake: Tin, piece: Piece) -> (Int, Int) {
  var bottom = cake.height(0), top = 0
  for x in 0..width {
    bottom = min(bottom, height_under(cake, piece.lowest, x))
    top = max(top, height_under(cake, piece.highest + 1, x))
  }

  (if piece.lowest < piece.highest { bottom - free_clearance } else { bottom }, top)
}

pub fn on_plate(cake: Tin, stripes: Int) -> Html {
  rest = cells.draw(cake, Puddles.new(), x => height_under(cake, stripes, x))
  "<use href='#plate'/>{rest}"
}

pub fn hand(x: F64, y: F64, degrees: F64) -> Html {
  "<use href='#hand' transform='translate({x.round()} {y.round()}) rotate({degrees.round()})'/>"
}

// Returns a piece's last column. One that ran out on a slant ends short of the wall.
fn tip_of(cake: Tin, piece: Piece) -> Int {
  for x in reverse 0..width {
    if not piece.cells(cake, x).is_empty() { return x }
  }

  panic("a piece has batter")
}

pub fn peeling(cake: Tin, piece: Piece, percent: Int) -> Html {
  curl = curl_of(piece, percent)
  tip = tip_of(cake, piece)
  (grip_x, grip_y) = curl.place(tip - 4, F64(height_under(cake, piece.highest + 1, tip) - 4))
  lifted = draw_piece(cake, piece, curl, column => percent == 100 or column > width / 2)
  "{on_plate(cake, piece.lowest)}{lifted}{hand(grip_x, grip_y, -curl.angle(tip + 1).to_degrees())}"
}
