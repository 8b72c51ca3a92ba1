// What the command reads, and what it refuses. printed.tests has what it prints, and saved.tests
// what it saves.
import server/scenarios { CommandResult, run_command, write_file }
import ./command { expect_ending, expect_told, with_tool }

test "it tells my afternoon backward, in my words" with scenarios {
  with_tool(() => {
    write_file("mine", "1:00 begin Go.\n1:12 hurry The \u{1b}gate!\n3:00 arrive Mei.")
    lines = run_command("mine").stdout.lines().map(line => "{line}")
    expect lines.size == 18 and lines[0] == " 3:00 pm  Mei."
    expect lines[13] == " 1:12 pm  The \u{fffd}gate!"
      and lines[15].trim().starts_with("No. 2, white.")
    expect lines[14].trim().starts_with("No. 3, green. Marbled with the white")
    expect lines[16..] == [" 1:00 pm  Go.", "          No. 1, pink. Level, and not a mark on it."]
  })
}

test "an afternoon that can't be read or understood is refused" with scenarios {
  with_tool(() => {
    expect run_command("missing") == CommandResult {
      exit_code: 2,
      stderr: "nine-stripes: \"missing\": no such file or folder\n",
    }

    write_file("latin", [u8(0xe9)])
    expect run_command("latin")
      == CommandResult { exit_code: 1, stderr: "nine-stripes: the afternoon isn't UTF-8 text\n" }
    expect run_command("-", input: "\nlater hurry") == CommandResult {
      exit_code: 1,
      stderr: "nine-stripes: line 2: start with a time, such as 2:40 or 11:30am\n",
    }
  })
}

test "a 25th moment is too many" with scenarios {
  input = "2:00 begin Go.\n" + List.filled_by(25, at => "2:{(at + 1).zero_pad(2)} wait\n").join("")
  with_tool(() => {
    result = run_command("-", input: input)
    expect result.exit_code == 1 and result.stdout == "" and result.stderr.contains("too many")
  })
}

test "a time that could be morning or night is refused" with scenarios {
  (input, number) = each(
    ("11:40 wait She puts the rice on.\n12:10 bump The cat.\n", 1),
    ("09:30 begin\n12:00 arrive\n", 1),
    ("2:00 begin\n07:00 arrive\n", 2),
  )
  with_tool(() => {
    result = run_command("-", input: input)
    expect result.exit_code == 1 and result.stdout == ""
    expect result.stderr.contains("line {number}: ") and result.stderr.contains("am or pm")
  })
}

test "a day can run from morning to midnight, if its times are clear" with scenarios {
  set_time_limit(120s)
  input = """
    11:20am begin Go.
    11:40 am wait One.
    12:10 wait Two.
    1:00 wait Three.
    02:30 wait Four.
    6:59 wait Five.
    19:15 wait Six.
    7:40pm wait Seven.
    23:00 wait Eight.
    11:59 PM arrive Mei.
    """
  stdout = """
    11:59 pm  Mei.
    11:00 pm  Eight.
              No. 9, green. Level, and not a mark on it.
     7:40 pm  Seven.
              No. 8, white. Level, and not a mark on it.
     7:15 pm  Six.
              No. 7, pink. Level, and not a mark on it.
     6:59 pm  Five.
              No. 6, green. Level, and not a mark on it.
     2:30 pm  Four.
              No. 5, white. Level, and not a mark on it.
     1:00 pm  Three.
              No. 4, pink. Level, and not a mark on it.
    12:10 pm  Two.
              No. 3, green. Level, and not a mark on it.
    11:40 am  One.
              No. 2, white. Level, and not a mark on it.
    11:20 am  Go.
              No. 1, pink. Level, and not a mark on it.
    """
  with_tool(() => expect_told(input, stdout))
}

test "my lines all fall within one day" with scenarios {
  with_tool(() => {
    expect run_command("-", input: "11:30pm begin\n12:10am bump\n") == CommandResult {
      exit_code: 1,
      stderr: "nine-stripes: line 2: this is earlier than begin\n",
    }
  })
}

test "the cooking may run past midnight" with scenarios {
  set_time_limit(120s)
  input = """
    11:30pm begin Go.
    11:50pm linger 30m Fireworks.
    """
  stdout = """
     1:28 am  A small hand comes over the edge of the table.
    12:59 am  She scrapes the bowl, and saves the spoon for someone.
              No. 9, green. Level, and not a mark on it.
    12:51 am  The light reaches the second row of tiles.
              No. 8, white. Level, and not a mark on it.
    12:43 am  She rinses a spoon that was already clean.
              No. 7, pink. Level, and not a mark on it.
    12:35 am  The clock is right. She has checked.
              No. 6, green. Level, and not a mark on it.
    12:27 am  She moves the small chair nearer to the table.
              No. 5, white. Level, and not a mark on it.
    12:21 am  She hums the first half of a song.
              No. 4, pink. It makes up for the one beneath.
    11:50 pm  Fireworks.
              No. 3, green. Drips from the lid left 6 pits.
    11:40 pm  She sets out two cups, and then the good plate.
              No. 2, white. Level, and not a mark on it.
    11:30 pm  Go.
              No. 1, pink. Level, and not a mark on it.
    """
  with_tool(() => expect_told(input, stdout))
}

test "the word for leads up to a length, or else stays in my words" with scenarios {
  set_time_limit(120s)
  captions = """
     5:20 pm  A small hand comes over the edge of the table.
     4:15 pm  Rain.
              No. 9, green. Drips from the lid left 6 pits.
     3:45 pm  for a while, at the gate.
              No. 8, white. Drips from the lid left 5 pits.
    """
  with_tool(() => {
    expect_ending("3:45 linger for a while, at the gate.\n4:15 linger For 45m Rain.", captions)
    expect run_command("-", input: "2:00 begin\n2:20 linger for 45 minutes\n") == CommandResult {
      exit_code: 1,
      stderr: "nine-stripes: line 2: write how long she lingers as one word, from 1m to 360m\n",
    }
  })
}

test "a length with a fraction, or later in my words, is refused and not ignored" with scenarios {
  set_time_limit(120s)
  (input, number) = each(
    ("2:00 begin\n4:00 linger 1/2 hour Rain.\n", 2),
    ("2:00 begin\n2:15 wait\n4:00 linger at the window for 1½ Hours, in the rain.\n", 3),
  )
  with_tool(() => {
    expect run_command("-", input: input) == CommandResult {
      exit_code: 1,
      stderr: "nine-stripes: line {number}: write how long she lingers as one word, from 1m to 360m\n",
    }
  })
}

test "numbers that aren't a linger's length stay in my words" with scenarios {
  set_time_limit(120s)
  input = """
    2:00 begin Go.
    2:15 wait for 20 minutes.
    2:30 linger 10m The bus is 20 minutes late.
    2:45 wait Three.
    3:00 linger 3 hens and 2 men pass, humming a 1960s song.
    3:15 wait Five.
    3:30 wait Six.
    3:45 wait Seven.
    4:00 linger half an hour, or so it feels.
    """
  stdout = """
     4:30 pm  A small hand comes over the edge of the table.
     4:00 pm  half an hour, or so it feels.
              No. 9, green. Drips from the lid left 6 pits.
     3:45 pm  Seven.
              No. 8, white. Level, and not a mark on it.
     3:30 pm  Six.
              No. 7, pink. Level, and not a mark on it.
     3:15 pm  Five.
              No. 6, green. It makes up for the one beneath.
     3:00 pm  3 hens and 2 men pass, humming a 1960s song.
              No. 5, white. Drips from the lid left 6 pits.
     2:45 pm  Three.
              No. 4, pink. It makes up for the one beneath.
     2:30 pm  The bus is 20 minutes late.
              No. 3, green. Drips from the lid left 6 pits.
     2:15 pm  for 20 minutes.
              No. 2, white. Level, and not a mark on it.
     2:00 pm  Go.
              No. 1, pink. Level, and not a mark on it.
    """
  with_tool(() => expect_told(input, stdout))
}

test "a 45-minute wait is just words, in a file with a byte-order mark and CR LF" with scenarios {
  set_time_limit(120s)
  input = "\u{feff}# Sunday\r\n4:30 arrive Mei.\r\n\r\n3:20 BUMP The cat.\r\n3:40 linger a 45-minute wait\r\n"
  stdout = """
     4:30 pm  Mei.
     3:51 pm  She scrapes the bowl, and saves the spoon for someone.
              No. 9, green. It makes up for the one beneath.
     3:40 pm  a 45-minute wait
              No. 8, white. Drips from the lid left 5 pits.
     3:30 pm  She rinses a spoon that was already clean.
              No. 7, pink. It makes up for the one beneath.
     3:20 pm  The cat.
              No. 6, green. Set on a slant, 5 mm higher on the left.
     3:10 pm  She moves the small chair nearer to the table.
              No. 5, white. Level, and not a mark on it.
     3:00 pm  She hums the first half of a song.
              No. 4, pink. Level, and not a mark on it.
     2:50 pm  Nothing on the road but the heat.
              No. 3, green. Level, and not a mark on it.
     2:40 pm  She sets out two cups, and then the good plate.
              No. 2, white. Level, and not a mark on it.
     2:30 pm  She pours the first pink, sure that it will be today.
              No. 1, pink. Level, and not a mark on it.
    """
  with_tool(() => expect_told(input, stdout))
}
