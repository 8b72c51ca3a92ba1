import ./tin { Place }

// Makes a cake of two stripes, with a level top and this boundary between them.
fn cake_with(boundary: fn(Int) -> Int) -> Tin {
  var cake = Tin.new()
  cake.begin_stripe()
  for x in 0..width {
    for _ in 0..boundary(x) { cake.add(x) }
  }

  cake.begin_stripe()
  for x in 0..width {
    for _ in boundary(x)..20 { cake.add(x) }
  }

  cake
}

test "each shape of boundary has its mark" {
  expect find(cake_with(_ => 10), each(0, 1)) == :level
  expect find(cake_with(x => if x % 40 is 10..=14 { 7 } else { 10 }), 0) == :pitted(4)
  expect find(cake_with(x => 14 - x / 16), 0) == :slanted(-8)
  expect find(cake_with(x => if x == 50 { 9 } else { 10 }), 0) == :rippled
  expect find(cake_with(x => 14 - x / 16), 1) == :levels_the_last
}

test "both stripes are marbled where they've changed places" {
  var cake = cake_with(_ => 10)
  for x in 30..36 { cake.exchange(Place { x, y: 8 }, Place { x, y: 12 }) }
  expect find(cake, 0) == :marbled(1, 6) and find(cake, 1) == :marbled(0, 6)
}

test "a pit is a millimeter deep, and has a rim on both sides" {
  expect find(cake_with(x => if x is 50..=52 { 8 } else { 10 }), 0) == :pitted(1)
  expect find(cake_with(x => if x is 50..=52 { 9 } else { 10 }), 0) == :rippled
  expect find(cake_with(x => if x < 3 { 8 } else { 10 }), 0) == :rippled
  expect find(cake_with(x => if x is 50..=90 { 8 } else { 10 }), 0) == :rippled
}

test "a slant is two millimeters or more, and rises to the right" {
  expect find(cake_with(x => 8 + x * 4 / 143), 0) == :slanted(4)
  expect find(cake_with(x => 8 + x * 3 / 143), 0) == :rippled
}
