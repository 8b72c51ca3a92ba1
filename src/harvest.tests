import ./afternoon

test "the harvest lists the moments from the last to the first" {
  day = kitchen.cook(afternoon.parse("2:00 begin Early\n2:15 hurry Middle\n2:40 bump Late"), 1)
  svg = draw(day).xml()
  places = [">Late<", ">Middle<", ">Early<"].filter_map(words => svg.find_bytes(words))
  expect places.size == 3 and places.is_sorted()
  expect svg.contains("2:15 PM · NO. 3, GREEN &amp; NO. 2, WHITE")
}
