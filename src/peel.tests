import ./tin { Place, fully_cooked, steam_heat, stripe_count }

// How much of a stripe has set by the time that the next is poured.
type Wait = none_of_it | all_but_one_column | all_of_it

type Waits = List<Wait> where 1 <= it.size <= stripe_count

fn set_column(edit tin: Tin, x: Int) {
  for y in 0..tin.height(x) {
    tin.warm(Place { x, y }, steam_heat, fully_cooked)
    tin.set_next(x)
  }
}

// Makes a cake whose stripes are one cell thick.
fn cake(waits: [Wait]) -> Tin {
  var tin = Tin.new()
  for wait in waits {
    tin.begin_stripe()
    for x in 0..width {
      tin.add(x)
      if wait == :all_of_it or (wait == :all_but_one_column and x != 7) { set_column(edit tin, x) }
    }
  }

  tin
}

test "one wet column holds two stripes together, and they part at all the others" {
  tin = cake([:all_of_it, :all_but_one_column, :all_of_it, :all_of_it])
  expect pieces(tin).map(piece => (piece.lowest, piece.highest)) == [(3, 3), (1, 2), (0, 0)]
  for x, height in tin.beds[2].heights {
    expect height == if x == 7 { none } else { 2 }
  }
}

test "the pieces hold every cell once, and split only above stripes that had set" (waits: Waits) {
  tin = cake(waits)
  var expected: List<List<Int>> = [[]]
  for stripe, wait in waits {
    expected[0].push(stripe)
    if wait == :all_of_it and stripe < waits.size - 1 { expected.insert(0, []) }
  }

  for x in 0..width {
    expect pieces(tin).map(piece => piece.cells(tin, x).map(cell => Int(cell.stripe))) == expected
  }
}
