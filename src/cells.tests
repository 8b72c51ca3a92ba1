import ./tin { degree, fully_cooked, stripe_count }
import ./viewer { Paint, middle_of }

// These are at both walls and side by side, so that cells often share a row.
const spots = [0, 1, 2, 71, 142, 143]
type Spot = Int where 0 <= it < 6

type Step = next_stripe | add(Spot) | slide(Spot, Spot) | warm(Spot) | set(Spot)

fn tin_after(steps: [Step]) -> Tin {
  var tin = Tin.new()
  tin.begin_stripe()
  for step in steps {
    match step {
      :next_stripe => if tin.beds.size < stripe_count { tin.begin_stripe() }
      :add(spot) => tin.add(spots[spot])
      :slide(from, to) => if tin.columns[spots[from]].wet_count() > 0 {
        tin.slide(spots[from], spots[to])
      }
      :warm(spot) | :set(spot) => {
        place = Place { x: spots[spot], y: tin.columns[spots[spot]].set_count }
        if tin.is_wet(place) { tin.warm(place, 68 * degree, fully_cooked) }
        if step is :set(_) { tin.set_next(place.x) }
      }
    }
  }

  tin
}

fn expected_paints(tin: Tin, puddles: Puddles, x: Int, y: Int) -> List<Paint> {
  column = tin.columns[x]
  cell = column.cells.get(y) else {
    return if y < column.cells.size + puddles.depths[x] { [:water] } else { [] }
  }

  batter = Paint.batter(Color.all[cell.stripe % 3])
  if y < column.set_count { return [batter] }
  [batter, if cell.heat < 68 * degree { :cool } else { :hot }]
}

fn expect_drawn(tin: Tin, puddles: Puddles) {
  view = viewer.look(draw(tin, puddles, x => tin.height(x)))
  for x in 0..width {
    for y in 0..tin.height(x) + puddles.depths[x] + 2 {
      expect view.paints_at(middle_of(x, y)) == expected_paints(tin, puddles, x, y)
    }
  }

  for at, color in Color.all {
    count = tin.columns.sum(column => column.cells.count(cell => cell.stripe % 3 == at))
    expect view.area(color) == F64(count)
  }
}

test "each cell is drawn once, in its place and its color, and dotted while it's wet" (
  steps: List<Step>,
) {
  expect_drawn(tin_after(steps), Puddles.new())
}

test "a column of several colors shows them all, with any water on top" {
  var tin = tin_after([
    :add(3),
    :set(3),
    :next_stripe,
    :add(3),
    :add(2),
    :set(3),
    :next_stripe,
    :add(3),
    :slide(2, 3),
    :warm(3),
  ])
  expect_drawn(tin, Puddles.new())

  var puddles = Puddles.new()
  for _ in 0..2 { puddles.catch_drop(edit tin, 71) }
  expect puddles.depths[71] == 16
  expect_drawn(tin, puddles)
}
