import ./remembered
import ./tin { Place, fully_cooked, steam_heat }
import ./viewer { Point, View, in_tin, middle_of }

test "a stuck piece gapes exactly where its lower stripe had set" {
  cake = remembered.cook("2:00 begin\n2:15 hurry").cake
  piece = Piece { lowest: 1, highest: 2 }
  for x in 0..width {
    found = runs(cake, piece, x, true)
    expect found.sum(run => run.to - run.from) == 20
    expect (found[0].sag > 0.0) == (cake.beds[2].heights[x] is not none)
    expect found[found.size - 1].sag == 0.0
  }
}

test "a curl starts at its hinge, and stays clear of the kitchen" {
  stripe = each(0..9)
  curl = curl_of(Piece { lowest: stripe, highest: stripe }, each(25, 60, 100))
  top = F64((stripe + 1) * ladle_depth)
  expect curl.place(curl.hinge, top)
    == (F64(page_x(curl.hinge)), F64(page_y(curl.clearance)) - 4.0 * top)
  expect F64(page_y(ceiling)) <= curl.place(width, top).1 < curl.place(0, top).1
}

test "a curl neither stretches nor tears a piece" {
  curl = curl_of(Piece { lowest: 3, highest: 4 }, each(25, 60, 100))
  for x in 0..width {
    (here_x, here_y) = curl.place(x, 30.0)
    for (across, down) in [curl.place(x + 1, 30.0), curl.place(x, 31.0)] {
      expect ((across - here_x).hypot(down - here_y) - 4.0).abs() < 0.01
    }
  }
}

test "a piece of any thickness bends without folding over itself" {
  lowest = each(0..9)
  for highest in lowest..9 {
    for percent in [25, 60, 100] {
      curl = curl_of(Piece { lowest, highest }, percent)

      // A slant can raise the top by 3 mm.
      top = F64((highest + 1) * ladle_depth + 6)
      for x in 0..width { expect curl.place(x, top).0 < curl.place(x + 1, top).0 }
    }
  }
}

fn eventful_cake() -> Tin { remembered.cook(remembered.eventful).cake }

// The places that hold batter of some stripes. This goes by each cell's own stripe, where the
// drawing goes by the beds.
fn places_of(cake: Tin, lowest: Int, highest: Int) -> List<(Int, Int, Color)> {
  var places = List<(Int, Int, Color)>()
  for x, column in cake.columns {
    for y, cell in column.cells {
      if lowest <= cell.stripe <= highest { places.push((x, y, Color.all[cell.stripe % 3])) }
    }
  }

  places
}

fn Curl.middle(self, x: Int, y: F64) -> Point {
  (left, right) = (@place(x, y + 0.5), @place(x + 1, y + 0.5))
  Point { x: (left.0 + right.0) / 2.0, y: (left.1 + right.1) / 2.0 }
}

// A cell on the inside of a bend is narrower.
fn Curl.area(self, x: Int, y: F64) -> F64 {
  if x < @hinge { 1.0 } else { 1.0 - (y + 0.5 - F64(@base)) * @curvature }
}

fn expect_areas(view: View, areas: [F64], tolerance: F64) {
  for at, color in Color.all { expect (view.area(color) - areas[at]).abs() <= tolerance }
}

test "the plate holds the stripes that haven't been lifted, and no others" {
  cake = eventful_cake()
  for stripes in [9, 8, 6, 5, 3, 2, 1, 0] {
    view = viewer.look(on_plate(cake, stripes))
    for (x, y, color) in places_of(cake, 0, stripes - 1) {
      expect view.paints_at(middle_of(x, y)) == [:batter(color)]
    }

    expect_areas(view, [0, 1, 2].map(color => F64((stripes + 2 - color) / 3 * 1440)), 0.0)
  }
}

test "as a piece is peeled, each cell is on the plate or in the hand, and never both" {
  cake = eventful_cake()
  percent = each(25, 60, 100)
  for piece in peel.pieces(cake) {
    view = viewer.look(peeling(cake, piece, percent))
    var areas = [0.0; 3]
    for (x, y, color) in places_of(cake, 0, piece.lowest - 1) {
      expect view.colors_at(middle_of(x, y)) == [color]
      areas[Int(color)] += 1.0
    }

    // Until the piece is free, only the flap at the hand's end hangs open.
    curl = curl_of(piece, percent)
    for (x, y, color) in places_of(cake, piece.lowest, piece.highest) {
      level = F64(y) - if percent == 100 or x > width / 2 { sag(cake, piece, x, y) } else { 0.0 }
      expect view.colors_at(curl.middle(x, level)) == [color]
      areas[Int(color)] += curl.area(x, level)
    }

    // Corners are rounded to a tenth of a pixel.
    expect_areas(view, areas, 3.0)
  }
}

test "a piece that's laid out has all its cells, and a gap just where the lower stripe had set" {
  cake = eventful_cake()
  for piece in peel.pieces(cake) {
    view = viewer.look(laid_out(cake, piece))
    var areas = [0.0; 3]
    for (x, y, color) in places_of(cake, piece.lowest, piece.highest) {
      level = F64(y) - sag(cake, piece, x, y)
      expect view.colors_at(in_tin(F64(x) + 0.5, level + 0.5)) == [color]
      areas[Int(color)] += 1.0

      has_parted = y + 1 == cake.beds[piece.highest].heights[x]
      expect view.colors_at(in_tin(F64(x) + 0.5, F64(y) + 0.9)).is_empty() or not has_parted
      if cake.beds[piece.highest].heights[x] is none { expect level == F64(y) }
    }

    expect_areas(view, areas, 0.001)
  }
}

// Whether there's batter between the child's finger and thumb, other than what's on the plate.
fn is_held(cake: Tin, piece: Piece, percent: Int) -> Bool {
  view = viewer.look(peeling(cake, piece, percent))
  plate = viewer.look(on_plate(cake, piece.lowest))
  view.pinch.any(point => view.colors_at(point).size > plate.colors_at(point).size)
}

test "the hand holds a stripe that runs out before the right wall" {
  cake = remembered.cook("1:00 begin\n1:10 wait\n1:20 bump\n1:30 bump").cake
  expect not cake.columns[width - 1].cells.any(cell => cell.stripe == 3)
  for percent in [25, 60, 100] {
    expect is_held(cake, Piece { lowest: 2, highest: 2 }, percent)
    expect is_held(cake, Piece { lowest: 3, highest: 3 }, percent)
  }
}

// How thick a wedge would be at one wall. Below 1, it has run out before there.
type Thickness = Int where -6 <= it <= 20

// Makes a cake of two stripes that have set, with this many cells of the second in each column.
fn cake_topped_with(thickness: fn(Int) -> Int) -> Tin {
  var cake = Tin.new()
  for stripe in 0..2 {
    cake.begin_stripe()
    for x in 0..width {
      for _ in 0..if stripe == 0 { 15 - thickness(x) / 2 } else { thickness(x) } {
        cake.add(x)
        cake.warm(Place { x, y: cake.height(x) - 1 }, steam_heat, fully_cooked)
        cake.set_next(x)
      }
    }
  }

  cake
}

test "the hand holds a wedge of any shape" (thin_end: Thickness, is_thin_on_right: Bool) {
  (left, right) = if is_thin_on_right {
    (20 - thin_end, thin_end)
  } else {
    (thin_end, 20 - thin_end)
  }

  cake = cake_topped_with(x => max(left + (right - left) * x / width, 0))
  for percent in [25, 60, 100] {
    expect is_held(cake, Piece { lowest: 1, highest: 1 }, percent)
  }
}

test "the hand holds nine stripes that are stuck together" {
  set_time_limit(120s)
  cake = remembered.cook(remembered.all_stuck, seed: 9).cake
  for percent in [25, 60, 100] {
    expect is_held(cake, Piece { lowest: 0, highest: 8 }, percent)
  }
}

test "the hand holds each piece of an eventful cake" {
  cake = eventful_cake()
  for piece in peel.pieces(cake) {
    for percent in [25, 60, 100] { expect is_held(cake, piece, percent) }
  }
}
