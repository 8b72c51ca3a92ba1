import ./tin { Place }
import ./traces { Dent }

// Makes a cake of two stripes, with a level top and this boundary between them.
fn cake_with(boundary: fn(Int) -> Int) -> Tin {
  var cake = Tin.new()
  cake.begin_stripe()
  for x in 0..width {
    for _ in 0..boundary(x) { cake.add(x) }
  }

  cake.begin_stripe()
  for x in 0..width {
    for _ in boundary(x)..20 { cake.add(x) }
  }

  cake
}

fn dented(columns: [Int]) -> Traces {
  Traces { was_dripped_on: true, dents: columns.map(x => Dent { x, height: 10 }) }
}

// The one mark on a stripe that drops have fallen on, and that was knocked once it had set.
fn only_mark(cake: Tin, stripe: Stripe) -> Mark {
  found = find(cake, stripe, dented([]), has_bump: true)
  expect found.size == 1
  found[0]
}

test "each shape of boundary has its mark" {
  expect only_mark(cake_with(_ => 10), each(0, 1)) == :level
  expect only_mark(cake_with(x => if x % 40 is 10..=14 { 7 } else { 10 }), 0) == :pitted(4)
  expect only_mark(cake_with(x => 14 - x / 16), 0) == :slanted(-8)
  expect only_mark(cake_with(x => if x == 50 { 9 } else { 10 }), 0) == :rippled
  expect only_mark(cake_with(x => 14 - x / 16), 1) == :levels_the_last
}

test "both stripes are marbled where they've changed places" {
  var cake = cake_with(_ => 10)
  for x in 30..36 { cake.exchange(Place { x, y: 8 }, Place { x, y: 12 }) }
  expect only_mark(cake, 0) == :marbled(1, 6) and only_mark(cake, 1) == :marbled(0, 6)
}

test "a pit is a millimeter deep, and has a rim on both sides" {
  expect only_mark(cake_with(x => if x is 50..=52 { 8 } else { 10 }), 0) == :pitted(1)
  expect only_mark(cake_with(x => if x is 50..=52 { 9 } else { 10 }), 0) == :rippled
  expect only_mark(cake_with(x => if x < 3 { 8 } else { 10 }), 0) == :rippled
  expect only_mark(cake_with(x => if x is 50..=90 { 8 } else { 10 }), 0) == :rippled
}

test "a slant is two millimeters or more, and rises to the right" {
  expect only_mark(cake_with(x => 8 + x * 4 / 143), 0) == :slanted(4)
  expect only_mark(cake_with(x => 8 + x * 3 / 143), 0) == :rippled
}

test "uneven ends are a slant only on a stripe that has a bump" {
  cake = cake_with(x => if x < 120 { 12 } else { 4 })
  expect find(cake, 0, Traces {}, has_bump: true) == [:slanted(-8)]
  expect find(cake, 0, Traces {}, has_bump: false) == [:rippled]
}

test "a stripe can have every kind of flaw, and only a dented hollow is a pit" {
  var cake = cake_with(x => 14 - x / 16 - if x % 40 is 10..=14 { 3 } else { 0 })
  cake.exchange(Place { x: 30, y: 2 }, Place { x: 30, y: 18 })
  knocked = Traces { ..dented([11, 12, 30, 52]), was_tipped: true }
  expect find(cake, 0, knocked, has_bump: true) == [:marbled(1, 1), :pitted(2), :slanted(-8)]
  expect find(cake, 0, dented([30]), has_bump: each(false, true)) == [:marbled(1, 1)]
}

test "a hollow isn't a pit if no drop fell, or if a knock may have made it" {
  cake = cake_with(x => if x is 50..=52 { 8 } else { 10 })
  expect find(cake, 0, Traces {}, has_bump: false) == [:rippled]
  expect find(cake, 0, Traces { ..dented([20]), was_tipped: true }, has_bump: true) == [:rippled]
  expect find(cake, 0, Traces { ..dented([51]), was_tipped: true }, has_bump: true) == [:pitted(1)]
}
