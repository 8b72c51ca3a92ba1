import ./tin { room_heat, steam_heat }

fn thin_layer() -> Tin {
  var tin = Tin.new()
  tin.begin_stripe()
  for x in 0..width {
    for _ in 0..10 { tin.add(x) }
  }

  tin
}

test "steam sets a layer in a few minutes, from the walls in" {
  var tin = thin_layer(), seconds = 0
  while tin.columns[0].wet_count() > 0 {
    conduct(edit tin, steam_heat)
    seconds += 1
  }

  expect tin.columns[width / 2].set_count == 0
  while not tin.has_set() {
    conduct(edit tin, steam_heat)
    seconds += 1
  }

  expect 3 * 60 < seconds < 8 * 60
}

test "batter doesn't cook without steam" {
  var tin = thin_layer()
  for _ in 0..600 { conduct(edit tin, room_heat) }
  expect tin == thin_layer()
}

test "a cake cools in the open air, and stays set" {
  var tin = thin_layer()
  for _ in 0..600 { conduct(edit tin, steam_heat) }
  for _ in 0..900 { conduct(edit tin, room_heat) }
  expect tin.has_set() and tin.cell(Place { x: width / 2, y: 5 }).heat < 35 * degree
}
