const floor = Place { x: 0, y: 0 }

test "the stripes go pink, white and green, three times over" {
  expect color_of(0) == :pink and color_of(1) == :white and color_of(2) == :green
  for stripe in 3..stripe_count { expect color_of(stripe) == color_of(stripe - 3) }
}

test "wet cells slide and change places" {
  var tin = Tin.new()
  tin.begin_stripe()
  tin.add(0)
  tin.begin_stripe()
  tin.add(0)
  tin.slide(0, 5)
  tin.exchange(floor, Place { x: 5, y: 0 })
  expect tin.columns[0].cells == [Cell { stripe: 1 }]
  expect tin.columns[5].cells == [Cell { stripe: 0 }]
}

test "a cell sets only when it's cooked and rests on something firm" {
  var tin = Tin.new()
  tin.begin_stripe()
  tin.add(0)
  tin.add(0)
  tin.warm(Place { x: 0, y: 1 }, steam_heat, fully_cooked)
  tin.set_next(0)
  expect tin.columns[0].set_count == 0

  tin.warm(floor, steam_heat, fully_cooked)
  tin.set_next(0)
  expect not tin.is_wet(floor) and not tin.has_set()
  tin.set_next(0)
  expect tin.has_set()
}
