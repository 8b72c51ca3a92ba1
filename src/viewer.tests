// Reads a picture back from its SVG, for other tests. It shares no code with the drawing, and has
// its own idea of what each paint is and where the tin stands.
import markup
import ./tin { Color }

pub data Point { x: F64, y: F64 }

// Returns where a point of the tin is on the packet, given in cells from its bottom left corner.
pub fn in_tin(x: F64, y: F64) -> Point { Point { x: 132.0 + 4.0 * x, y: 830.0 - 4.0 * y } }

pub fn middle_of(x: Int, y: Int) -> Point { in_tin(F64(x) + 0.5, F64(y) + 0.5) }

pub fn Point.rotated(self, degrees: F64, about: Point) -> Point {
  (sin, cos) = (degrees.to_radians().sin(), degrees.to_radians().cos())
  (x, y) = (@x - about.x, @y - about.y)
  Point { x: about.x + x * cos - y * sin, y: about.y + x * sin + y * cos }
}

// `cool` and `hot` are the dots that are printed over wet batter.
pub type Paint = batter(Color) | water | cool | hot

table paint_named(fill: Str) -> Paint? {
  "#df8f9b"    => :batter(:pink)
  "#fdf8ea"    => :batter(:white)
  "#8fb080"    => :batter(:green)
  "#8fb4c6"    => :water
  "url(#cool)" => :cool
  "url(#hot)"  => :hot
  else         => none
}

data Shape { paint: Paint, corners: List<Point> }

// For each side, twice the signed area of the triangle that it makes with a point.
fn Shape.wedges(self, to: Point) -> List<F64> {
  List.filled_by(@corners.size, at => {
    (a, b) = (@corners[at], @corners[(at + 1) % @corners.size])
    (a.x - to.x) * (b.y - to.y) - (a.y - to.y) * (b.x - to.x)
  })
}

// Every shape that's made of cells is convex.
fn Shape.covers(self, point: Point) -> Bool {
  wedges = @wedges(point)
  wedges.all(wedge => wedge > 0.0) or wedges.all(wedge => wedge < 0.0)
}

data Line { y: F64, words: Text }

// `tiles` lists the shapes near each part of the page.
pub type View {
  lines: List<Line> = [],
  shapes: List<Shape> = [],
  // Points on the line from the tip of the child's finger to the tip of the thumb.
  pub readonly pinch: List<Point> = [],
  tiles: Map<(Int, Int), List<Int>> = Map(),
}

fn tile(along: F64) -> Int {
  (along / 8.0).floor().to_int() else panic("a point isn't a number")
}

fn View.add(edit self, take shape: Shape) {
  (xs, ys) = (shape.corners.map(at => tile(at.x)), shape.corners.map(at => tile(at.y)))
  for x in xs.sorted()[0]..=xs.sorted()[xs.size - 1] {
    for y in ys.sorted()[0]..=ys.sorted()[ys.size - 1] {
      @tiles.get_or_insert((x, y), []).push(@shapes.size)
    }
  }

  @shapes.push(shape)
}

// Returns all that's painted at a point, from the first coat to the last.
pub fn View.paints_at(self, point: Point) -> List<Paint> {
  near = @tiles.get((tile(point.x), tile(point.y))) else return []
  near.filter(at => @shapes[at].covers(point)).map(at => @shapes[at].paint)
}

pub fn View.colors_at(self, point: Point) -> List<Color> {
  @paints_at(point).filter_map(paint => if paint is :batter(color) { color } else { none })
}

// Returns how much of the page is painted with one color of batter, in cells.
pub fn View.area(self, color: Color) -> F64 {
  var total = 0.0
  for shape in @shapes {
    if shape.paint == :batter(color) { total += shape.wedges(shape.corners[0]).sum().abs() / 2.0 }
  }

  total / 16.0
}

// Returns the lines of type in a band across the page, from the top down.
pub fn View.lines_between(self, top: Int, bottom: Int) -> List<Text> {
  inside = @lines.filter(line => F64(top) <= line.y < F64(bottom))
  inside.sorted_by(line => line.y).map(line => line.words)
}

fn attribute(tag: Str, name: Str) -> Str? { (try tag.cut_text(" {name}='").1).cut('\'').0 }

fn numbers(text: Str) -> List<F64> {
  text.words().map(word => word.to_float() else panic("{word} isn't a number"))
}

// Applies a transform such as "translate(1 2) scale(3)", whose last step comes first.
fn moved(start: Point, transform: Str) -> Point {
  var at = start
  for step in transform.split(')').list().reversed() {
    (name, some(values)) = step.trim().cut('(') else continue
    at = match (name, numbers(values)[..]) {
      ("translate", [x, y]) => Point { x: at.x + x, y: at.y + y }
      ("scale", [both]) => Point { x: at.x * both, y: at.y * both }
      ("scale", [x, y]) => Point { x: at.x * x, y: at.y * y }
      ("rotate", [degrees]) => at.rotated(degrees, Point { x: 0.0, y: 0.0 })
      ("rotate", [degrees, x, y]) => at.rotated(degrees, Point { x, y })
      else => panic("can't follow {step}")
    }
  }

  at
}

// Returns the corners of an outline such as "M6 1h-3v1h3" or "M1 2 3 4 5 6".
fn corners(outline: Str) -> List<Point> {
  var found = List<Point>()
  for step in outline.replace("h", ",h").replace("v", ",v").split(',') {
    values = numbers(step[1..])
    if step.starts_with("M") {
      for pair in values.chunks(2) { found.push(Point { x: pair[0], y: pair[1] }) }
    } else {
      Point { x, y } = found[found.size - 1]
      (across, down) = if step.starts_with("h") { (values[0], 0.0) } else { (0.0, values[0]) }
      found.push(Point { x: x + across, y: y + down })
    }
  }

  found
}

// Sees the type, where the hand is, and the batter and water that have straight sides. That leaves
// out the stream from the ladle, and the rest of the fixed artwork.
pub fn look(picture: Html) -> View {
  svg = picture.xml()
  var view = View {}, transforms = List<Text>()
  for part in svg.split('<') {
    (tag, some(after)) = part.cut('>') else continue
    if tag.starts_with("g") { transforms.push(attribute(tag, "transform") else "") }
    if tag == "/g" { _ = transforms.pop() }
    if tag.starts_with("text") {
      y = attribute(tag, "y")?.to_float() else panic("type has a place")
      view.lines.push(Line { y, words: after.replace("&#39;", "'").replace("&amp;", "&") })
    }

    // In art/hand.svg, the fingertips are at (-12, -27) and (-10, 10), and are 16 wide.
    if attribute(tag, "href") == "#hand" {
      placing = transforms.join(" ") + (attribute(tag, "transform") else "")
      view.pinch = List.filled_by(22, at => moved(Point { x: -11.0, y: F64(at - 19) }, placing))
    }

    paint = paint_named(attribute(tag, "fill") else "") else continue
    path = attribute(tag, "d") else continue
    if path.contains("Q") { continue }
    transform = transforms.join(" ") + (attribute(tag, "transform") else "")
    for outline in path.split('z').filter(one => not one.is_empty()) {
      view.add(Shape { paint, corners: corners(outline).map(at => moved(at, transform)) })
    }
  }

  view
}

test "the viewer follows transforms, and sees each coat of paint" {
  view = look("""
    <g transform='translate(100 50) scale(4 -4)'><path fill='#df8f9b' d='M6 1h-3v1h3z'/></g>
    <path d='M120 42 128 42 128 46 120 46z' fill='#8fb080'/><text y='9'>{"Ma's & mine"}</text>
    """)
  expect view.colors_at(Point { x: 114.0, y: 44.0 }) == [:pink]
  expect view.colors_at(Point { x: 122.0, y: 44.0 }) == [:pink, :green]
  expect view.colors_at(Point { x: 114.0, y: 48.0 }).is_empty()
  expect view.area(:pink) == 3.0 and view.area(:green) == 2.0
  expect view.lines_between(0, 10) == ["Ma's & mine"] and view.lines_between(10, 99).is_empty()
}
