// Draws the cells of the cake, a square for each.
import markup
import ./heat { gel_heat }
import ./packet
import ./tin { Color, Place, Tin, color_of, width }
import ./water { Puddles }

// Where the tin's bottom left corner is on the packet, and the size of a cell there.
pub const left = 132
pub const floor = 830
pub const cell_size = 4

pub fn page_x(x: Int) -> Int { left + x * cell_size }

pub fn page_y(y: Int) -> Int { floor - y * cell_size }

// Returns a path that covers the chosen places, with one rectangle for each run along a row.
fn cover(rows: Int, is_chosen: fn(Place) -> Bool) -> Text {
  var path = ""
  for y in 0..rows {
    var run = 0
    for x in 0..=width {
      if x < width and is_chosen(Place { x, y }) {
        run += 1
      } else if run > 0 {
        path.add("M{x} {y}h-{run}v1h{run}z")
        run = 0
      }
    }
  }

  path
}

fn outline(heights: [Int]) -> Text {
  var path = "M0 0"
  for x, height in heights {
    if x == 0 or height != heights[x - 1] { path.add("H{x}V{height}") }
  }

  path + "H{width}V0z"
}

// Draws each column of the tin up to the height that's given for it.
pub fn draw(tin: Tin, puddles: Puddles, height_at: fn(Int) -> Int) -> Html {
  heights = List.filled_by(width, height_at)
  var rows = 0
  for x in 0..width { rows = max(rows, heights[x] + puddles.depths[x]) }

  var colors = List<Html>()
  for color in Color.all {
    path = cover(rows, at => at.y < heights[at.x] and color_of(tin.cell(at).stripe) == color)
    colors.push("<path fill='{packet.paint(color)}' d='{path}'/>")
  }

  cool = cover(rows, at => tin.is_wet(at) and tin.cell(at).heat < gel_heat)
  hot = cover(rows, at => tin.is_wet(at) and tin.cell(at).heat >= gel_heat)
  wet = cover(rows, at => 0 <= at.y - heights[at.x] < puddles.depths[at.x])
  """
    <g transform='translate({left} {floor}) scale({cell_size} -{cell_size})'>
    <g shape-rendering='crispEdges'>{colors}<path fill='#8fb4c6' d='{wet}'/></g>
    <path fill='url(#cool)' d='{cool}'/><path fill='url(#hot)' d='{hot}'/>
    <path fill='url(#grid)' stroke='#57432f' stroke-width='.3' d='{outline(heights)}'/>
    </g>
    """
}

expect cover(2, at => at.y == 1 and at.x is 3..=5 | 143) == "M6 1h-3v1h3zM144 1h-1v1h1z"
