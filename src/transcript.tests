expect document(9, [" 5:00 pm  “Nenek!”", " 2:00 pm  Go."])
  == "An Afternoon in Nine Stripes, seed 9\n\n 5:00 pm  “Nenek!”\n 2:00 pm  Go.\n"

expect document(-1234567, []) == "An Afternoon in Nine Stripes, seed -1234567\n\n"

test "printing keeps every letter, mark, space and invisible sign that can't upset a terminal" {
  for code in 0xa0..0x10000 {
    c = Char.of(u32(code)) else continue
    if c is '\u{2028}'..='\u{202e}' | '\u{2066}'..='\u{2069}' { continue }
    expect printable("a{c}.") == "a{c}."
  }
}

fn is_known_by_its_start(file: Str) -> Bool { has_heading(file.bytes.first_items(longest_heading)) }

test "any file of ours is known by its start" (seed: Int, lines: List<Text>) {
  expect is_known_by_its_start(document(seed, lines))
}

expect is_known_by_its_start(document(each(Int.min_value(), 0, Int.max_value()), ["Go."]))

test "a file that only looks like ours isn't" {
  file = each(
    "",
    " 2:00 pm  Go.\n",
    "An Afternoon in Nine Stripes\n\nMei, age six\n",
    "An Afternoon in Nine Stripes, seed \n\n",
    "An Afternoon in Nine Stripes, seed packets to buy\n\n",
    "An Afternoon in Nine Stripes, seed 9 is Mei's favorite\n\n",
    "An Afternoon in Nine Stripes, seed 9",
    "An Afternoon in Nine Stripes, seed 9\n",
    "An Afternoon in Nine Stripes, seed 9\nDear all,\n",
    "An Afternoon in Nine Stripes, seed 9\r\n\r\n",
    "An Afternoon in Nine Stripes, seed 007\n\n",
    "An Afternoon in Nine Stripes, seed +7\n\n",
    "An Afternoon in Nine Stripes, seed 9223372036854775808\n\n",
    "Dear all,\nAn Afternoon in Nine Stripes, seed 9\n\n",
  )
  expect not is_known_by_its_start(file)
}
