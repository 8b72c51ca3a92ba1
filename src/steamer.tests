import ./tin { stripe_count }

fn Steamer.run(edit self, seconds: Int) {
  for _ in 0..seconds { @tick() }
}

fn Steamer.run_until_set(edit self) {
  while @is_pouring() or not @tin.has_set() { @tick() }
}

test "nine patient ladles make nine level stripes" {
  var steamer = Steamer.new()
  for _ in 0..stripe_count {
    steamer.tip_ladle()
    steamer.run_until_set()
  }

  expected = List.filled_by(90, y => y / 10)
  for column in steamer.tin.columns {
    expect column.cells.map(cell => Int(cell.stripe)) == expected
  }
}

test "a knock leaves a wedge, and the next ladle levels it" {
  var steamer = Steamer.new()
  steamer.tip_ladle()
  steamer.run(pour_seconds)
  steamer.knock_askew(10)
  steamer.run_until_set()
  expect steamer.tin.height(0) - steamer.tin.height(width - 1) >= 8

  steamer.tip_ladle()
  steamer.run_until_set()
  expect steamer.tin.columns.all(column => column.cells.size == 20)
}
