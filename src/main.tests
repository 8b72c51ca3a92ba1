// These tests run the real main on a simulated machine.
import server/scenarios { CommandResult, read_file, run_command, write_file }
import ./film
import ./leftovers { old_captions, old_picture }
import ./remembered

fn with_tool(scene: fn()) { scenarios.run(main, autostart: false, scene) }

test "it tells my afternoon backward, in my words" with scenarios {
  with_tool(() => {
    write_file("mine", "1:00 begin Go.\n1:12 hurry The \u{1b}gate!\n3:00 arrive Mei.")
    lines = run_command("mine").stdout.lines().map(line => "{line}")
    expect lines.size == 18 and lines[0] == " 3:00 pm  Mei."
    expect lines[13] == " 1:12 pm  The \u{fffd}gate!"
      and lines[15].trim().starts_with("No. 2, white.")
    expect lines[14].trim().starts_with("No. 3, green. Marbled with the white")
    expect lines[16..] == [" 1:00 pm  Go.", "          No. 1, pink. Level, and not a mark on it."]
  })
}

test "an afternoon that can't be read or understood is refused" with scenarios {
  with_tool(() => {
    expect run_command("missing") == CommandResult {
      exit_code: 2,
      stderr: "nine-stripes: \"missing\": no such file or folder\n",
    }

    write_file("latin", [u8(0xe9)])
    expect run_command("latin")
      == CommandResult { exit_code: 1, stderr: "nine-stripes: the afternoon isn't UTF-8 text\n" }
    expect run_command("-", input: "\nlater hurry") == CommandResult {
      exit_code: 1,
      stderr: "nine-stripes: line 2: start with a time, such as 2:40 or 11:30am\n",
    }
  })
}

test "a time that could be morning or night is refused" with scenarios {
  (input, number) = each(
    ("11:40 wait She puts the rice on.\n12:10 bump The cat.\n", 1),
    ("09:30 begin\n12:00 arrive\n", 1),
    ("2:00 begin\n07:00 arrive\n", 2),
  )
  with_tool(() => {
    result = run_command("-", input: input)
    expect result.exit_code == 1 and result.stdout == ""
    expect result.stderr.contains("line {number}: ") and result.stderr.contains("am or pm")
  })
}

test "a day can run from morning to midnight, if its times are clear" with scenarios {
  set_time_limit(120s)
  input = """
    11:20am begin Go.
    11:40 am wait One.
    12:10 wait Two.
    1:00 wait Three.
    02:30 wait Four.
    6:59 wait Five.
    19:15 wait Six.
    7:40pm wait Seven.
    23:00 wait Eight.
    11:59 PM arrive Mei.
    """
  stdout = """
    11:59 pm  Mei.
    11:00 pm  Eight.
              No. 9, green. Level, and not a mark on it.
     7:40 pm  Seven.
              No. 8, white. Level, and not a mark on it.
     7:15 pm  Six.
              No. 7, pink. Level, and not a mark on it.
     6:59 pm  Five.
              No. 6, green. Level, and not a mark on it.
     2:30 pm  Four.
              No. 5, white. Level, and not a mark on it.
     1:00 pm  Three.
              No. 4, pink. Level, and not a mark on it.
    12:10 pm  Two.
              No. 3, green. Level, and not a mark on it.
    11:40 am  One.
              No. 2, white. Level, and not a mark on it.
    11:20 am  Go.
              No. 1, pink. Level, and not a mark on it.
    """
  with_tool(() => {
    expect run_command("-", input: input) == CommandResult { stdout: stdout + "\n" }
  })
}

// Seven stripes with nothing to mark them, and how they're told.
const seven_stripes: Str = """
  2:00 begin Go.
  2:15 wait One.
  2:30 wait Two.
  2:45 wait Three.
  3:00 wait Four.
  3:15 wait Five.
  3:30 wait Six.
  """

const seven_captions: Str = """
   3:30 pm  Six.
            No. 7, pink. Level, and not a mark on it.
   3:15 pm  Five.
            No. 6, green. Level, and not a mark on it.
   3:00 pm  Four.
            No. 5, white. Level, and not a mark on it.
   2:45 pm  Three.
            No. 4, pink. Level, and not a mark on it.
   2:30 pm  Two.
            No. 3, green. Level, and not a mark on it.
   2:15 pm  One.
            No. 2, white. Level, and not a mark on it.
   2:00 pm  Go.
            No. 1, pink. Level, and not a mark on it.
  """

fn expect_ending(lines: Str, captions: Str) {
  expect run_command("-", input: "{seven_stripes}\n{lines}\n")
    == CommandResult { stdout: "{captions}\n{seven_captions}\n" }
}

test "the word for leads up to a length, or else stays in my words" with scenarios {
  set_time_limit(120s)
  captions = """
     5:20 pm  A small hand comes over the edge of the table.
     4:15 pm  Rain.
              No. 9, green. Drips from the lid left 6 pits.
     3:45 pm  for a while, at the gate.
              No. 8, white. Drips from the lid left 5 pits.
    """
  with_tool(() => {
    expect_ending("3:45 linger for a while, at the gate.\n4:15 linger For 45m Rain.", captions)
    expect run_command("-", input: "2:00 begin\n2:20 linger for 45 minutes\n") == CommandResult {
      exit_code: 1,
      stderr: "nine-stripes: line 2: write how long she lingers as one word, from 1m to 360m\n",
    }
  })
}

test "a length with a fraction, or later in my words, is refused and not ignored" with scenarios {
  set_time_limit(120s)
  (input, number) = each(
    ("2:00 begin\n4:00 linger 1/2 hour Rain.\n", 2),
    ("2:00 begin\n2:15 wait\n4:00 linger at the window for 1½ Hours, in the rain.\n", 3),
  )
  with_tool(() => {
    expect run_command("-", input: input) == CommandResult {
      exit_code: 1,
      stderr: "nine-stripes: line {number}: write how long she lingers as one word, from 1m to 360m\n",
    }
  })
}

test "numbers that aren't a linger's length stay in my words" with scenarios {
  set_time_limit(120s)
  input = """
    2:00 begin Go.
    2:15 wait for 20 minutes.
    2:30 linger 10m The bus is 20 minutes late.
    2:45 wait Three.
    3:00 linger 3 hens and 2 men pass, humming a 1960s song.
    3:15 wait Five.
    3:30 wait Six.
    3:45 wait Seven.
    4:00 linger half an hour, or so it feels.
    """
  stdout = """
     4:30 pm  A small hand comes over the edge of the table.
     4:00 pm  half an hour, or so it feels.
              No. 9, green. Drips from the lid left 6 pits.
     3:45 pm  Seven.
              No. 8, white. Level, and not a mark on it.
     3:30 pm  Six.
              No. 7, pink. Level, and not a mark on it.
     3:15 pm  Five.
              No. 6, green. It makes up for the one beneath.
     3:00 pm  3 hens and 2 men pass, humming a 1960s song.
              No. 5, white. Drips from the lid left 6 pits.
     2:45 pm  Three.
              No. 4, pink. It makes up for the one beneath.
     2:30 pm  The bus is 20 minutes late.
              No. 3, green. Drips from the lid left 6 pits.
     2:15 pm  for 20 minutes.
              No. 2, white. Level, and not a mark on it.
     2:00 pm  Go.
              No. 1, pink. Level, and not a mark on it.
    """
  with_tool(() => {
    expect run_command("-", input: input) == CommandResult { stdout: stdout + "\n" }
  })
}

test "the child waits out a long lingering on the last stripe" with scenarios {
  set_time_limit(120s)
  captions = """
     5:50 pm  A small hand comes over the edge of the table.
     4:00 pm  Rain.
              No. 9, green. Drips from the lid left 6 pits.
     3:45 pm  Seven.
              No. 8, white. Level, and not a mark on it.
    """
  with_tool(() => expect_ending("3:45 wait Seven.\n4:00 linger 90m Rain.", captions))
}

test "one minute at the window can pit a stripe that it joins" with scenarios {
  set_time_limit(120s)
  stdout = """
     3:34 pm  A small hand comes over the edge of the table.
     3:05 pm  She scrapes the bowl, and saves the spoon for someone.
              No. 9, green. Level, and not a mark on it.
     2:57 pm  The light reaches the second row of tiles.
              No. 8, white. Level, and not a mark on it.
     2:48 pm  She rinses a spoon that was already clean.
              No. 7, pink. Level, and not a mark on it.
     2:40 pm  The clock is right. She has checked.
              No. 6, green. Level, and not a mark on it.
     2:32 pm  She moves the small chair nearer to the table.
              No. 5, white. Level, and not a mark on it.
     2:23 pm  She hums the first half of a song.
              No. 4, pink. Level, and not a mark on it.
     2:16 pm  Nothing on the road but the heat.
              No. 3, green. Level, and not a mark on it.
     2:10 pm  She sets out two cups, and then the good plate.
              No. 2, white. It makes up for the one beneath.
     2:02 pm  She lingers at the window.
     2:00 pm  She pours the first pink, sure that it will be today.
              No. 1, pink. Drips from the lid left 2 pits.
    """
  with_tool(() => {
    expect run_command("-", input: "2:00 begin\n2:02 linger 1m\n")
      == CommandResult { stdout: stdout + "\n" }
  })
}

test "a wait leaves the last ladle for a later bump" with scenarios {
  set_time_limit(120s)
  lines = "3:45 wait Seven.\n4:00 wait Eight.\n4:15 bump The cat.\n5:00 wait Lamps."
  captions = """
     5:00 pm  A small hand comes over the edge of the table.
     5:00 pm  Lamps.
     4:15 pm  The cat.
              No. 9, green. Set on a slant, 5 mm higher on the right.
     4:00 pm  Eight.
     3:45 pm  Seven.
              No. 8, white. Level, and not a mark on it.
    """
  with_tool(() => expect_ending(lines, captions))
}

test "a hurry pours one ladle on a wet stripe, and two when it calls her from the window"
    with scenarios {
  set_time_limit(120s)
  input = """
    2:00 begin Go.
    2:15 wait One.
    2:18 hurry A bus.
    2:45 wait Three.
    3:00 wait Four.
    3:15 linger 40m Rain.
    3:25 wait Thunder.
    3:30 hurry A taxi.
    4:00 wait Eight.
    5:00 arrive Mei.
    """
  stdout = """
     5:00 pm  Mei.
     4:00 pm  Eight.
              No. 9, green. Level, and not a mark on it.
     3:30 pm  A taxi.
              No. 8, white. Marbled with the pink for 36 mm. The two won't part.
              No. 7, pink. Marbled with the white for 36 mm.
     3:25 pm  Thunder.
     3:15 pm  Rain.
              No. 6, green. Drips from the lid left 6 pits.
     3:00 pm  Four.
              No. 5, white. Level, and not a mark on it.
     2:45 pm  Three.
              No. 4, pink. Level, and not a mark on it.
     2:18 pm  A bus.
              No. 3, green. Marbled with the white for 37 mm. The two won't part.
     2:15 pm  One.
              No. 2, white. Marbled with the green for 37 mm.
     2:00 pm  Go.
              No. 1, pink. Level, and not a mark on it.
    """
  with_tool(() => {
    expect run_command("-", input: input) == CommandResult { stdout: stdout + "\n" }
  })
}

test "once the ladles are gone, moments join the last stripe" with scenarios {
  set_time_limit(120s)
  input = """
    2:00 begin Go.
    2:15 linger 1m One.
    2:30 linger 1m Two.
    2:45 linger 1m Three.
    3:00 linger 1m Four.
    3:15 linger 1m Five.
    3:30 linger 1m Six.
    3:45 linger 1m Seven.
    4:00 hurry A bus.
    4:02 hurry A taxi.
    4:15 bump The cat.
    4:40 linger 30m Dusk.
    """
  stdout = """
     5:10 pm  A small hand comes over the edge of the table.
     4:40 pm  Dusk.
     4:15 pm  The cat.
     4:02 pm  A taxi.
     4:00 pm  A bus.
              No. 9, green. Level, and not a mark on it.
     3:45 pm  Seven.
              No. 8, white. Level, and not a mark on it.
     3:30 pm  Six.
              No. 7, pink. Level, and not a mark on it.
     3:15 pm  Five.
              No. 6, green. Level, and not a mark on it.
     3:00 pm  Four.
              No. 5, white. Level, and not a mark on it.
     2:45 pm  Three.
              No. 4, pink. Level, and not a mark on it.
     2:30 pm  Two.
              No. 3, green. Level, and not a mark on it.
     2:15 pm  One.
              No. 2, white. Level, and not a mark on it.
     2:00 pm  Go.
              No. 1, pink. Level, and not a mark on it.
    """
  with_tool(() => {
    expect run_command("-", input: input) == CommandResult { stdout: stdout + "\n" }
  })
}

test "a 25th moment is too many" with scenarios {
  input = "2:00 begin Go.\n" + List.filled_by(25, at => "2:{(at + 1).zero_pad(2)} wait\n").join("")
  with_tool(() => {
    result = run_command("-", input: input)
    expect result.exit_code == 1 and result.stdout == "" and result.stderr.contains("too many")
  })
}

test "the default afternoon has room for every moment" with scenarios {
  set_time_limit(120s)
  stdout = """
     4:12 pm  Wet sandals in the hall, and a small hand over the edge of the table. “Nenek, can I peel it?”
     3:33 pm  Rain on the road. She stays at the window, working out who has an umbrella.
              No. 9, green. Drips from the lid left 6 pits.
     3:21 pm  She puts one cup back in the cupboard. She takes it out again.
              No. 8, white. It makes up for the one beneath.
     3:10 pm  The telephone rings, and her elbow finds the steamer. Wrong number.
              No. 7, pink. Set on a slant, 5 mm higher on the right.
     2:53 pm  She goes to the window to look at the weather, which is in the direction of the bus stop.
              No. 6, green. Drips from the lid left 6 pits.
     2:41 pm  She tells the cat that she had not thought it would be that bus.
              No. 5, white. Level, and not a mark on it.
     2:24 pm  A bus stops outside. She flings in the next ladle and runs to the gate. It is only the man with the eggs.
              No. 4, pink. Marbled with the green for 39 mm. The two won't part.
              No. 3, green. Marbled with the pink for 39 mm.
     2:10 pm  She sets out two cups, and then the good plate.
              No. 2, white. Level, and not a mark on it.
     2:00 pm  She pours the first pink. They said Saturday, and it is Saturday.
              No. 1, pink. Level, and not a mark on it.
    """
  with_tool(() => {
    expect run_command("") == CommandResult { stdout: stdout + "\n" }
  })
}

test "ties happen in written order, with begin first and arrive last" with scenarios {
  set_time_limit(120s)
  input = """
    2:00 wait Apron.
    2:00 begin Go.
    2:02 wait Kettle.
    2:15 wait One.
    2:15 wait Radio.
    4:00 arrive Mei.
    2:30 wait Two.
    2:45 wait Three.
    3:00 wait Four.
    3:15 wait Five.
    3:30 wait Six.
    3:45 wait Seven.
    4:00 wait Eight.
    """
  stdout = """
     4:27 pm  The cake is cool at last.
     4:00 pm  Mei.
     4:00 pm  Eight.
              No. 9, green. Level, and not a mark on it.
     3:45 pm  Seven.
              No. 8, white. Level, and not a mark on it.
     3:30 pm  Six.
              No. 7, pink. Level, and not a mark on it.
     3:15 pm  Five.
              No. 6, green. Level, and not a mark on it.
     3:00 pm  Four.
              No. 5, white. Level, and not a mark on it.
     2:45 pm  Three.
              No. 4, pink. Level, and not a mark on it.
     2:30 pm  Two.
              No. 3, green. Level, and not a mark on it.
     2:15 pm  Radio.
     2:15 pm  One.
              No. 2, white. Level, and not a mark on it.
     2:02 pm  Kettle.
     2:00 pm  Apron.
     2:00 pm  Go.
              No. 1, pink. Level, and not a mark on it.
    """
  with_tool(() => {
    expect run_command("-", input: input) == CommandResult { stdout: stdout + "\n" }
  })
}

test "an early child calls her from the window, and a wait doesn't" with scenarios {
  set_time_limit(120s)
  lines = "3:45 wait Seven.\n4:00 linger 90m Rain.\n4:15 wait Thunder.\n4:30 arrive Mei."
  captions = """
     4:50 pm  The cake is cool at last.
     4:30 pm  Mei.
     4:15 pm  Thunder.
     4:00 pm  Rain.
              No. 9, green. Drips from the lid left 6 pits.
     3:45 pm  Seven.
              No. 8, white. Level, and not a mark on it.
    """
  with_tool(() => expect_ending(lines, captions))
}

test "a stripe that's knocked and then left has both flaws" with scenarios {
  set_time_limit(120s)
  lines = "3:45 wait Seven.\n4:00 bump The cat.\n4:01 linger 20m Rain."
  captions = """
     4:41 pm  A small hand comes over the edge of the table.
     4:01 pm  Rain.
     4:00 pm  The cat.
              No. 9, green. Drips from the lid left 6 pits. Set on a slant, 5 mm higher on the right.
     3:45 pm  Seven.
              No. 8, white. Level, and not a mark on it.
    """
  with_tool(() => expect_ending(lines, captions))
}

test "a stripe with a step near one end isn't called slanted, if the tin was never knocked"
    with scenarios {
  set_time_limit(120s)
  input = """
    2:00 begin
    2:01 hurry
    2:02 linger
    2:08 hurry
    2:15 linger
    2:21 hurry
    """
  stdout = """
     3:34 pm  A small hand comes over the edge of the table.
     3:05 pm  She scrapes the bowl, and saves the spoon for someone.
              No. 9, green. Level, and not a mark on it.
     2:57 pm  The light reaches the second row of tiles.
              No. 8, white. Level, and not a mark on it.
     2:49 pm  She rinses a spoon that was already clean.
              No. 7, pink. Level, and not a mark on it.
     2:41 pm  The clock is right. She has checked.
              No. 6, green. Level, and not a mark on it.
     2:21 pm  A bus stops outside.
              No. 5, white. Marbled with the pink for 32 mm. The two won't part.
              No. 4, pink. Marbled with the white for 32 mm.
     2:15 pm  She lingers at the window.
     2:08 pm  A bus stops outside.
              No. 3, green. Marbled with the white for 47 mm. Drips from the lid left 4 pits. The two won't part.
     2:02 pm  She lingers at the window.
     2:01 pm  A bus stops outside.
              No. 2, white. Marbled with the green for 47 mm. The two won't part.
     2:00 pm  She pours the first pink, sure that it will be today.
              No. 1, pink. Marbled with the white for 47 mm.
    """
  with_tool(() => {
    expect run_command("- --out out", input: input) == CommandResult { stdout: stdout + "\n" }
    expect read_file("out/afternoon.svg") is some(svg)
      and svg.contains("Marbled")
      and not svg.contains("slant")
  })
}

test "it saves numbered frames, and clears only those left from a longer afternoon" with scenarios {
  set_time_limit(120s)
  old_frame = old_picture()
  with_tool(() => {
    for number in 1..=400 { write_file("out/frame-{number.zero_pad(3)}.svg", old_frame) }
    write_file("out/letter.txt", "mine")
    expect run_command("--out out").exit_code == 0
    expect read_file("out/frame-001.svg") is some(svg) and svg.contains("sow thinly, wait")
    for number in 1..=400 {
      expect read_file("out/frame-{number.zero_pad(3)}.svg") != old_frame
    }

    expect read_file("out/letter.txt") == "mine"
  })
}

test "an old cake's frames go, though I renamed one of them to keep it" with scenarios {
  set_time_limit(120s)
  old_frame = old_picture()
  with_tool(() => {
    for number in 1..=151 {
      write_file(
        if number == 100 { "out/keep.svg" } else { "out/frame-{number.zero_pad(3)}.svg" },
        old_frame,
      )
    }

    for name in ["frame-400.svg", "frame-1200.svg", "frame-0100.svg"] {
      write_file("out/{name}", old_frame)
    }

    expect run_command("- --out out", input: remembered.all_stuck).exit_code == 0
    for number in 1..=1200 {
      frame = read_file("out/frame-{number.zero_pad(3)}.svg")
      expect (frame is not none) == (number <= 87) and frame != old_frame
    }

    expect read_file("out/keep.svg") == old_frame and read_file("out/frame-0100.svg") == old_frame
  })
}

test "another animation in the folder is left as it was" with scenarios {
  set_time_limit(120s)
  theirs = "<svg xmlns='http://www.w3.org/2000/svg'><circle r='9'/></svg>\n"
  with_tool(() => {
    for number in 1..=200 { write_file("out/frame-{number.zero_pad(3)}.svg", theirs) }
    result = run_command("--out out")
    expect result.exit_code == 3 and result.stdout == "" and result.stderr.contains("frame-001.svg")
    for number in 1..=200 {
      expect read_file("out/frame-{number.zero_pad(3)}.svg") == theirs
    }

    expect read_file("out/afternoon.svg") is none
  })
}

test "a frame of someone else's is refused, even where this run wouldn't reach" with scenarios {
  set_time_limit(120s)
  with_tool(() => {
    write_file(
      "pictures/frame-400.svg",
      "<svg xmlns='http://www.w3.org/2000/svg'><circle r='9'/></svg>\n",
    )
    result = run_command("--out pictures")
    expect result.exit_code == 3 and result.stdout == "" and result.stderr.contains("frame-400.svg")
    expect read_file("pictures/frame-001.svg") is none
  })
}

test "it says so if the pictures can't be saved" with scenarios {
  with_tool(() => {
    write_file("taken", "")
    result = run_command("-o taken")
    expect result.exit_code == 3 and result.stdout == "" and result.stderr.contains("taken")
  })
}

test "it saves and prints the day that my afternoon and seed give, in order" with scenarios {
  set_time_limit(120s)
  day = kitchen.cook(afternoon.parse(remembered.eventful), 4)
  pictures = frames.all(day)
  with_tool(() => {
    expect run_command("- --seed 4 --out out", input: remembered.eventful)
      == CommandResult { stdout: story.tell(day).join("\n") + "\n" }
    for at, frame in pictures {
      expect read_file("out/frame-{(at + 1).zero_pad(3)}.svg") is some(svg)
        and svg.contains(frame.picture.xml())
    }

    expect read_file("out/afternoon.svg") is some(svg) and svg.contains(film.play(pictures).xml())
  })
}

const last_three: Str = "3:45 wait Seven.\n4:00 wait Eight.\n5:00 arrive Mei."
const last_three_captions: Str = """
   5:00 pm  Mei.
   4:00 pm  Eight.
            No. 9, green. Level, and not a mark on it.
   3:45 pm  Seven.
            No. 8, white. Level, and not a mark on it.
  """

fn reworded(text: Str) -> Text {
  text.replace("Go.", "Café & <pandan>.").replace("Mei.", "“Nenek!”")
}

test "the folder keeps the seed and the captions of its latest pictures" with scenarios {
  set_time_limit(120s)
  input = "{seven_stripes}\n{last_three}\n"
  stdout = "{last_three_captions}\n{seven_captions}\n"
  with_tool(() => {
    expect run_command("- --out pictures", input: input) == CommandResult { stdout }
    expect read_file("pictures/captions.txt") == "An Afternoon in Nine Stripes, seed 9\n\n{stdout}"

    as_afternoon = run_command("pictures/captions.txt")
    expect as_afternoon.exit_code == 1 and as_afternoon.stdout == ""
    expect as_afternoon.stderr.contains("line 1")

    expect run_command("- --out pictures --seed 12", input: reworded(input))
      == CommandResult { stdout: reworded(stdout) }
    expect read_file("pictures/captions.txt")
      == "An Afternoon in Nine Stripes, seed 12\n\n{reworded(stdout)}"
  })
}

test "the saved seed is a plain number, and control characters are replaced as they're printed"
    with scenarios {
  set_time_limit(120s)
  (written, plain) = each(("007", "7"), ("-12", "-12"))
  with_tool(() => {
    result = run_command("- -o out --seed {written}", input: "2:00 begin The \u{1b}gate!")
    expect result.exit_code == 0 and result.stdout.contains("The \u{fffd}gate!")
    expect read_file("out/captions.txt")
      == "An Afternoon in Nine Stripes, seed {plain}\n\n{result.stdout}"
  })
}

test "direction marks are printed and saved as I wrote them, unlike overrides and isolates"
    with scenarios {
  set_time_limit(120s)
  input = """
    2:00 begin \u{5e9}\u{5dc}\u{5d5}\u{5dd}\u{200f}.
    2:15 wait One\u{200e}.
    2:30 wait \u{633}\u{644}\u{627}\u{645}\u{61c}.
    2:45 wait Th\u{202e}ree.
    3:00 wait Fo\u{2066}ur.
    3:15 wait Fi\u{1b}ve.
    3:30 wait Six.
    3:45 wait Seven.
    4:00 wait Eight.
    5:00 arrive Mei.
    """
  stdout = """
     5:00 pm  Mei.
     4:00 pm  Eight.
              No. 9, green. Level, and not a mark on it.
     3:45 pm  Seven.
              No. 8, white. Level, and not a mark on it.
     3:30 pm  Six.
              No. 7, pink. Level, and not a mark on it.
     3:15 pm  Fi\u{fffd}ve.
              No. 6, green. Level, and not a mark on it.
     3:00 pm  Fo\u{fffd}ur.
              No. 5, white. Level, and not a mark on it.
     2:45 pm  Th\u{fffd}ree.
              No. 4, pink. Level, and not a mark on it.
     2:30 pm  \u{633}\u{644}\u{627}\u{645}\u{61c}.
              No. 3, green. Level, and not a mark on it.
     2:15 pm  One\u{200e}.
              No. 2, white. Level, and not a mark on it.
     2:00 pm  \u{5e9}\u{5dc}\u{5d5}\u{5dd}\u{200f}.
              No. 1, pink. Level, and not a mark on it.
    """
  with_tool(() => {
    expect run_command("- --out out", input: input) == CommandResult { stdout: stdout + "\n" }
    expect read_file("out/captions.txt") == "An Afternoon in Nine Stripes, seed 9\n\n{stdout}\n"
    svg = read_file("out/afternoon.svg") else panic("the film is saved")
    for words in ["\u{5dd}\u{200f}.", "One\u{200e}.", "\u{645}\u{61c}."] {
      expect svg.contains(words)
    }
  })
}

test "without --out, no captions are saved" with scenarios {
  set_time_limit(120s)
  with_tool(() => {
    expect_ending(last_three, last_three_captions)
    expect_missing("captions.txt")
  })
}

fn expect_missing(path: Str) {
  expect run_command(path)
    == CommandResult { exit_code: 2, stderr: "nine-stripes: \"{path}\": no such file or folder\n" }
}

test "a refused afternoon or option saves no captions, and keeps the old ones" with scenarios {
  (arguments, exit_code, complaint) =
    each(("-", 1, "line 1"), ("missing", 2, "missing"), ("--seed nine", 2, "--seed"))
  with_tool(() => {
    write_file("older/captions.txt", old_captions)
    for folder in ["pictures", "older"] {
      result = run_command("{arguments} --out {folder}", input: "2:00 nap\n")
      expect result.exit_code == exit_code and result.stdout == ""
      expect result.stderr.contains(complaint)
    }

    expect_missing("pictures/captions.txt")
    expect read_file("older/captions.txt") == old_captions
  })
}

test "a captions.txt of my own is in the way, even if it's the afternoon" with scenarios {
  set_time_limit(120s)
  with_tool(() => {
    write_file("out/captions.txt", "2:00 begin Go.\n")
    expect run_command("out/captions.txt --out out") == CommandResult {
      exit_code: 3,
      stderr: "nine-stripes: \"out/captions.txt\" isn't this program's file of captions, so it's in the way\n",
    }

    expect read_file("out/captions.txt") == "2:00 begin Go.\n"
    expect read_file("out/frame-001.svg") is none
  })
}

test "it names the captions if they can't be saved, and prints none" with scenarios {
  set_time_limit(120s)
  with_tool(() => {
    scenarios.main_host().edit_disk(disk => { disk.denied = ["out/captions.txt"] })
    result = run_command("--out out")
    expect result.exit_code == 3 and result.stdout == ""
    expect result.stderr.contains("out/captions.txt")
  })
}
