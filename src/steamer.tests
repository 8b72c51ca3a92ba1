import ./tin { stripe_count }

fn Steamer.tend(edit self) {
  @wipe_lid()
  @tick()
}

fn Steamer.run(edit self, seconds: Int) {
  for _ in 0..seconds { @tend() }
}

fn Steamer.run_until_set(edit self) {
  while @is_pouring() or not @tin.has_set() { @tend() }
}

test "nine patient ladles make nine level stripes" {
  var steamer = Steamer.new(1)
  for _ in 0..stripe_count {
    steamer.tip_ladle()
    steamer.run_until_set()
  }

  expected = List.filled_by(90, y => y / 10)
  for column in steamer.tin.columns {
    expect column.cells.map(cell => Int(cell.stripe)) == expected
  }
}

test "a knock leaves a wedge, and the next ladle levels it" {
  var steamer = Steamer.new(1)
  steamer.tip_ladle()
  steamer.run(pour_seconds)
  steamer.knock_askew(10)
  steamer.run_until_set()
  expect steamer.tin.height(0) - steamer.tin.height(width - 1) >= 8

  steamer.tip_ladle()
  steamer.run_until_set()
  expect steamer.tin.columns.all(column => column.cells.size == 20)
}

fn Steamer.count_marbled_columns(self) -> Int {
  @tin.columns.count(column => not column.cells.map(cell => cell.stripe).is_sorted())
}

test "the same pour marbles wet batter, and leaves set batter alone" (seed: u8) {
  var hurried = Steamer.new(seed)
  hurried.tip_ladle()
  hurried.run(120)
  var patient = copy hurried
  patient.run_until_set()

  hurried.tip_ladle()
  hurried.run_until_set()
  patient.tip_ladle()
  patient.run_until_set()
  expect hurried.count_marbled_columns() > width / 3
  expect patient.count_marbled_columns() == 0
}

fn Steamer.is_level(self) -> Bool { @tin.columns.all(column => column.cells.size == ladle_depth) }

fn Steamer.neglect(edit self, seconds: Int) {
  for _ in 0..seconds { @tick() }
}

test "drips pit batter that's thickening" (seed: u8) {
  var steamer = Steamer.new(seed)
  steamer.tip_ladle()
  steamer.neglect(600)
  expect steamer.tin.columns.any(column => column.cells.size <= ladle_depth - 2)
  expect steamer.traces[0].dents.any(dent => steamer.tin.height(dent.x) <= ladle_depth - 2)
}

test "runny batter heals after a drip" {
  var steamer = Steamer.new(1)
  steamer.tip_ladle()
  while steamer.drops.is_empty() { steamer.tick() }
  steamer.run_until_set()
  expect steamer.is_level() and steamer.traces == [Traces { was_dripped_on: true }]
}

test "drips only puddle on a stripe that has set, and she blots them before she pours" {
  var steamer = Steamer.new(1)
  steamer.tip_ladle()
  steamer.run_until_set()
  steamer.neglect(600)
  expect steamer.is_level() and steamer.puddles.depths.sum() > 0

  // It's too late for a knock to leave a trace, too.
  steamer.knock_askew(10)
  expect steamer.traces == [Traces {}]

  steamer.tip_ladle()
  expect steamer.puddles.depths.sum() == 0
}
