// Reads a picture back from its SVG, for other tests. It shares no code with the drawing, and has
// its own idea of what each paint is and where the tin stands.
import markup
import ./tin { Color }

pub data Point { x: F64, y: F64 }

// Returns where a point of the tin is on the packet, given in cells from its bottom left corner.
pub fn in_tin(x: F64, y: F64) -> Point { Point { x: 132.0 + 4.0 * x, y: 830.0 - 4.0 * y } }

pub fn middle_of(x: Int, y: Int) -> Point { in_tin(F64(x) + 0.5, F64(y) + 0.5) }

pub fn Point.rotated(self, degrees: F64, about: Point) -> Point {
  (sin, cos) = (degrees.to_radians().sin(), degrees.to_radians().cos())
  (x, y) = (@x - about.x, @y - about.y)
  Point { x: about.x + x * cos - y * sin, y: about.y + x * sin + y * cos }
}

// `cool` and `hot` are the dots that are printed over wet batter.
pub type Paint = batter(Color) | water | cool | hot

table paint_named(fill: Str) -> Paint? {
  "#df8f9b"    => :batter(:pink)
  "#fdf8ea"    => :batter(:white)
  "#8fb080"    => :batter(:green)
  "#8fb4c6"    => :water
  "url(#cool)" => :cool
  "url(#hot)"  => :hot
  else         => none
}

data Shape { paint: Paint, corners: List<Point> }

// For each side, twice the signed area of the triangle that it makes with a point.
fn Shape.wedges(self, to: Point) -> List<F64> {
  List.filled_by(@corners.size, at => {
    (a, b) = (@corners[at], @corners[(at + 1) % @corners.size])
    (a.x - to.x) * (b.y - to.y) - (a.y - to.y) * (b.x - to.x)
  })
}

// Every shape that's made of cells is convex.
fn Shape.covers(self, point: Point) -> Bool {
  wedges = @wedges(point)
  wedges.all(wedge => wedge > 0.0) or wedges.all(wedge => wedge < 0.0)
}

pub data Bounds { left: F64, top: F64, right: F64, bottom: F64 }

fn Bounds.overlaps(self, other: Bounds) -> Bool {
  @left < other.right and other.left < @right and @top < other.bottom and other.top < @bottom
}

data Line { y: F64, words: Text, bounds: Bounds }

// `tags` has the text's own tag, and then the groups that it's in, from the inside out. Ordinary
// words take about half an em for each letter, and capitals more.
fn line_of(tags: Str, words: Str) -> Line {
  y = attribute(tags, "y")?.to_float() else panic("type has a place")
  x = attribute(tags, "x")?.to_float() else 0.0
  size = attribute(tags, "font-size")?.to_float() else 16.0
  ems = 0.45 * F64(words.char_count()) + 0.3 * F64(words.bytes.count(c => c is 'A'..='Z'))
  length = attribute(tags, "textLength")?.to_float() else (ems * size)
  left = if attribute(tags, "text-anchor") == "middle" { x - length / 2.0 } else { x }
  bounds = Bounds { left, top: y - 0.8 * size, right: left + length, bottom: y + 0.25 * size }
  Line { y, words, bounds }
}

// `tiles` lists the shapes near each part of the page.
pub type View {
  lines: List<Line> = [],
  shapes: List<Shape> = [],
  // Points on the line from the tip of the child's finger to the tip of the thumb.
  pub readonly pinch: List<Point> = [],
  tiles: Map<(Int, Int), List<Int>> = Map(),
}

fn tile(along: F64) -> Int {
  (along / 8.0).floor().to_int() else panic("a point isn't a number")
}

fn View.add(edit self, take shape: Shape) {
  (xs, ys) = (shape.corners.map(at => tile(at.x)), shape.corners.map(at => tile(at.y)))
  for x in xs.sorted()[0]..=xs.sorted()[xs.size - 1] {
    for y in ys.sorted()[0]..=ys.sorted()[ys.size - 1] {
      @tiles.get_or_insert((x, y), []).push(@shapes.size)
    }
  }

  @shapes.push(shape)
}

// Returns all that's painted at a point, from the first coat to the last.
pub fn View.paints_at(self, point: Point) -> List<Paint> {
  near = @tiles.get((tile(point.x), tile(point.y))) else return []
  near.filter(at => @shapes[at].covers(point)).map(at => @shapes[at].paint)
}

pub fn View.colors_at(self, point: Point) -> List<Color> {
  @paints_at(point).filter_map(paint => if paint is :batter(color) { color } else { none })
}

// Returns how much of the page is painted with one color of batter, in cells.
pub fn View.area(self, color: Color) -> F64 {
  var total = 0.0
  for shape in @shapes {
    if shape.paint == :batter(color) { total += shape.wedges(shape.corners[0]).sum().abs() / 2.0 }
  }

  total / 16.0
}

// Returns the lines of type in a band across the page, from the top down.
pub fn View.lines_between(self, top: Int, bottom: Int) -> List<Text> {
  inside = @lines.filter(line => F64(top) <= line.y < F64(bottom))
  inside.sorted_by(line => line.y).map(line => line.words)
}

// Returns the lines of type that overlap another, or reach outside the area.
pub fn View.misplaced_lines(self, area: Bounds) -> List<Text> {
  near = @lines.filter(line => line.y >= area.top)
  near
    .filter(line => {
      Bounds { left, top, right, bottom } = line.bounds
      is_inside =
        area.left <= left and right <= area.right and area.top <= top and bottom <= area.bottom
      not is_inside or near.count(other => other.bounds.overlaps(line.bounds)) > 1
    })
    .map(line => line.words)
}

// Returns how far down the page the batter in a band starts and ends.
pub fn View.batter_between(self, top: Int, bottom: Int) -> (F64, F64) {
  all = @shapes.flat_map(shape => shape.corners.map(corner => corner.y))
  inside = all.filter(y => F64(top) <= y < F64(bottom)).sorted_by(y => y)
  (inside[0], inside[inside.size - 1])
}

fn attribute(tag: Str, name: Str) -> Str? { (try tag.cut_text(" {name}='").1).cut('\'').0 }

fn numbers(text: Str) -> List<F64> {
  text.words().map(word => word.to_float() else panic("{word} isn't a number"))
}

// Applies a transform such as "translate(1 2) scale(3)", whose last step comes first.
fn moved(start: Point, transform: Str) -> Point {
  var at = start
  for step in transform.split(')').list().reversed() {
    (name, some(values)) = step.trim().cut('(') else continue
    at = match (name, numbers(values)[..]) {
      ("translate", [x, y]) => Point { x: at.x + x, y: at.y + y }
      ("scale", [both]) => Point { x: at.x * both, y: at.y * both }
      ("scale", [x, y]) => Point { x: at.x * x, y: at.y * y }
      ("rotate", [degrees]) => at.rotated(degrees, Point { x: 0.0, y: 0.0 })
      ("rotate", [degrees, x, y]) => at.rotated(degrees, Point { x, y })
      else => panic("can't follow {step}")
    }
  }

  at
}

// Returns the corners of an outline such as "M6 1h-3v1h3" or "M1 2 3 4 5 6".
fn corners(outline: Str) -> List<Point> {
  var found = List<Point>()
  for step in outline.replace("h", ",h").replace("v", ",v").split(',') {
    values = numbers(step[1..])
    if step.starts_with("M") {
      for pair in values.chunks(2) { found.push(Point { x: pair[0], y: pair[1] }) }
    } else {
      Point { x, y } = found[found.size - 1]
      (across, down) = if step.starts_with("h") { (values[0], 0.0) } else { (0.0, values[0]) }
      found.push(Point { x: x + across, y: y + down })
    }
  }

  found
}

// Sees the type, where the hand is, and the batter and water that have straight sides. That leaves
// out the stream from the ladle, and the rest of the fixed artwork.
pub fn look(picture: Html) -> View {
  svg = picture.xml()
  var view = View {}, transforms = List<Text>(), groups = List<Text>()
  for part in svg.split('<') {
    (tag, some(after)) = part.cut('>') else continue
    if tag.starts_with("g") {
      transforms.push(attribute(tag, "transform") else "")
      groups.insert(0, tag)
    }

    if tag == "/g" {
      _ = transforms.pop()
      _ = groups.remove(0)
    }

    if tag.starts_with("text") {
      words = after.replace("&#39;", "'").replace("&amp;", "&")
      view.lines.push(line_of("{tag} {groups.join(" ")}", words))
    }

    // In art/hand.svg, the fingertips are at (-12, -27) and (-10, 10), and are 16 wide.
    if attribute(tag, "href") == "#hand" {
      placing = transforms.join(" ") + (attribute(tag, "transform") else "")
      view.pinch = List.filled_by(22, at => moved(Point { x: -11.0, y: F64(at - 19) }, placing))
    }

    paint = paint_named(attribute(tag, "fill") else "") else continue
    path = attribute(tag, "d") else continue
    if path.contains("Q") { continue }
    transform = transforms.join(" ") + (attribute(tag, "transform") else "")
    for outline in path.split('z').filter(one => not one.is_empty()) {
      view.add(Shape { paint, corners: corners(outline).map(at => moved(at, transform)) })
    }
  }

  view
}

test "the viewer follows transforms, and sees each coat of paint" {
  view = look("""
    <g transform='translate(100 50) scale(4 -4)'><path fill='#df8f9b' d='M6 1h-3v1h3z'/></g>
    <path d='M120 42 128 42 128 46 120 46z' fill='#8fb080'/><text y='9'>{"Ma's & mine"}</text>
    """)
  expect view.colors_at(Point { x: 114.0, y: 44.0 }) == [:pink]
  expect view.colors_at(Point { x: 122.0, y: 44.0 }) == [:pink, :green]
  expect view.colors_at(Point { x: 114.0, y: 48.0 }).is_empty()
  expect view.area(:pink) == 3.0 and view.area(:green) == 2.0
  expect view.lines_between(0, 10) == ["Ma's & mine"] and view.lines_between(10, 99).is_empty()
}
