type Spot = Int where 0 <= it < width

fn heap(x: Int, count: Int) -> Tin {
  var tin = Tin.new()
  tin.begin_stripe()
  for _ in 0..count { tin.add(x) }
  tin
}

test "a heap finds its level, wherever it's dropped" (x: Spot) {
  var tin = heap(x, 2 * width)
  for _ in 0..720 / moves_per_second { spread(edit tin, 0) }
  expect tin.columns.all(column => column.cells.size == 2)
}

test "in a tilted tin, batter gathers at the low end" {
  var tin = heap(width / 2, 6 * width)
  for _ in 0..1440 / moves_per_second { spread(edit tin, 8) }
  expect tin.height(0) == 10 and tin.height(width / 2 - 1) == 6 and tin.height(width - 1) == 2
}

test "thick batter stays where it is" {
  var tin = heap(3, 5)
  tin.warm(Place { x: 3, y: 4 }, 0, thick)
  spread(edit tin, 0)
  expect tin.height(3) == 5
}
