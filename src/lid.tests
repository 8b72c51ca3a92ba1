test "a lid that's wiped in time never drips" (seed: u8) {
  var rng = random.new(seed), lid = Lid.new(edit rng)
  for second in 1..=600 {
    expect lid.condense(edit rng).is_empty()
    if second % wiping_seconds == 0 { lid.wipe() }
  }
}
