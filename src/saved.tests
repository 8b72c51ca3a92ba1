// What the command saves with --out. folder.tests tries more kinds of folder, on a fake disk.
import server/scenarios { CommandResult, read_file, run_command, write_file }
import ./command { expect_ending, expect_told, seven_captions, seven_stripes, with_tool }
import ./film
import ./frames
import ./leftovers { old_captions, old_picture }
import ./remembered
import ./story

const their_picture: Str = "<svg xmlns='http://www.w3.org/2000/svg'><circle r='9'/></svg>\n"

// The lines that follow the seven stripes, and their captions.
const last_three: Str = "3:45 wait Seven.\n4:00 wait Eight.\n5:00 arrive Mei."
const last_three_captions: Str = """
   5:00 pm  Mei.
   4:00 pm  Eight.
            No. 9, green. Level, and not a mark on it.
   3:45 pm  Seven.
            No. 8, white. Level, and not a mark on it.
  """

fn frame_file(number: Int) -> Text { "out/frame-{number.zero_pad(3)}.svg" }

fn reworded(text: Str) -> Text {
  text.replace("Go.", "Café & <pandan>.").replace("Mei.", "“Nenek!”")
}

fn expect_missing(path: Str) {
  expect run_command(path)
    == CommandResult { exit_code: 2, stderr: "nine-stripes: \"{path}\": no such file or folder\n" }
}

// The pictures

test "it saves and prints the day that my afternoon and seed give, in order" with scenarios {
  set_time_limit(120s)
  day = remembered.cook(remembered.eventful, seed: 4)
  pictures = frames.all(day)
  with_tool(() => {
    expect run_command("- --seed 4 --out out", input: remembered.eventful)
      == CommandResult { stdout: story.tell(day).join("\n") + "\n" }
    for at, frame in pictures {
      expect read_file(frame_file(at + 1)) is some(svg) and svg.contains(frame.picture.xml())
    }

    expect read_file("out/afternoon.svg") is some(svg) and svg.contains(film.play(pictures).xml())
  })
}

test "a lifted stripe has frames for all of its moments, from the latest back" with scenarios {
  set_time_limit(120s)
  input = """
    2:00 begin Go.
    2:01 wait One.
    2:01 wait Two.
    2:02 wait Three.
    2:02 wait Four.
    2:03 wait Five.
    """
  stdout = """
     3:33 pm  A small hand comes over the edge of the table.
     3:05 pm  She scrapes the bowl, and saves the spoon for someone.
              No. 9, green. Level, and not a mark on it.
     2:56 pm  The light reaches the second row of tiles.
              No. 8, white. Level, and not a mark on it.
     2:48 pm  She rinses a spoon that was already clean.
              No. 7, pink. Level, and not a mark on it.
     2:40 pm  The clock is right. She has checked.
              No. 6, green. Level, and not a mark on it.
     2:32 pm  She moves the small chair nearer to the table.
              No. 5, white. Level, and not a mark on it.
     2:23 pm  She hums the first half of a song.
              No. 4, pink. Level, and not a mark on it.
     2:16 pm  Nothing on the road but the heat.
              No. 3, green. Level, and not a mark on it.
     2:10 pm  She sets out two cups, and then the good plate.
              No. 2, white. Level, and not a mark on it.
     2:03 pm  Five.
     2:02 pm  Four.
     2:02 pm  Three.
     2:01 pm  Two.
     2:01 pm  One.
     2:00 pm  Go.
              No. 1, pink. Level, and not a mark on it.
    """

  // The latest moment also has the two frames in which the stripe is partly lifted.
  lifted = ["Five.", "Five.", "Five.", "Four.", "Three.", "Two.", "One.", "Go."]
  with_tool(() => {
    expect_told(input, stdout, "- --out out")
    for at, words in lifted {
      svg = read_file(frame_file(154 + at)) else panic("the frame is saved")
      expect svg.contains("· NO. 1, PINK<")
      expect lifted.all(other => svg.contains(">{other}<") == (other == words))
    }

    expect read_file(frame_file(153)) is some(svg) and svg.contains("· NO. 2, WHITE<")
    expect read_file(frame_file(162)) is some(svg) and svg.contains("THE CROP")
  })
}

test "it saves numbered frames, and clears only those left from a longer afternoon" with scenarios {
  set_time_limit(120s)
  old_frame = old_picture()
  with_tool(() => {
    for number in 1..=400 { write_file(frame_file(number), old_frame) }
    write_file("out/letter.txt", "mine")
    expect run_command("--out out").exit_code == 0
    expect read_file(frame_file(1)) is some(svg) and svg.contains("sow thinly, wait")
    for number in 1..=400 { expect read_file(frame_file(number)) != old_frame }

    expect read_file("out/letter.txt") == "mine"
  })
}

test "an old cake's frames go, though I renamed one of them to keep it" with scenarios {
  set_time_limit(120s)
  old_frame = old_picture()
  with_tool(() => {
    for number in 1..=151 {
      write_file(if number == 100 { "out/keep.svg" } else { frame_file(number) }, old_frame)
    }

    for name in ["frame-400.svg", "frame-1200.svg", "frame-0100.svg"] {
      write_file("out/{name}", old_frame)
    }

    expect run_command("- --out out", input: remembered.all_stuck).exit_code == 0
    for number in 1..=1200 {
      frame = read_file(frame_file(number))
      expect (frame is not none) == (number <= 87) and frame != old_frame
    }

    expect read_file("out/keep.svg") == old_frame and read_file("out/frame-0100.svg") == old_frame
  })
}

test "another animation in the folder is left as it was" with scenarios {
  set_time_limit(120s)
  with_tool(() => {
    for number in 1..=200 { write_file(frame_file(number), their_picture) }
    result = run_command("--out out")
    expect result.exit_code == 3 and result.stdout == "" and result.stderr.contains("frame-001.svg")
    for number in 1..=200 { expect read_file(frame_file(number)) == their_picture }

    expect read_file("out/afternoon.svg") is none
  })
}

test "a frame of someone else's is refused, even where this run wouldn't reach" with scenarios {
  set_time_limit(120s)
  with_tool(() => {
    write_file(frame_file(400), their_picture)
    result = run_command("--out out")
    expect result.exit_code == 3 and result.stdout == "" and result.stderr.contains("frame-400.svg")
    expect read_file(frame_file(1)) is none
  })
}

test "it says so if the pictures can't be saved" with scenarios {
  with_tool(() => {
    write_file("taken", "")
    result = run_command("-o taken")
    expect result.exit_code == 3 and result.stdout == "" and result.stderr.contains("taken")
  })
}

// captions.txt

test "the folder keeps the seed and the captions of its latest pictures" with scenarios {
  set_time_limit(120s)
  input = "{seven_stripes}\n{last_three}\n"
  stdout = "{last_three_captions}\n{seven_captions}\n"
  with_tool(() => {
    expect run_command("- --out pictures", input: input) == CommandResult { stdout }
    expect read_file("pictures/captions.txt") == "An Afternoon in Nine Stripes, seed 9\n\n{stdout}"

    as_afternoon = run_command("pictures/captions.txt")
    expect as_afternoon.exit_code == 1 and as_afternoon.stdout == ""
    expect as_afternoon.stderr.contains("line 1")

    expect run_command("- --out pictures --seed 12", input: reworded(input))
      == CommandResult { stdout: reworded(stdout) }
    expect read_file("pictures/captions.txt")
      == "An Afternoon in Nine Stripes, seed 12\n\n{reworded(stdout)}"
  })
}

test "the saved seed is a plain number, and control characters are replaced as they're printed"
    with scenarios {
  set_time_limit(120s)
  (written, plain) = each(("007", "7"), ("-12", "-12"))
  with_tool(() => {
    result = run_command("- -o out --seed {written}", input: "2:00 begin The \u{1b}gate!")
    expect result.exit_code == 0 and result.stdout.contains("The \u{fffd}gate!")
    expect read_file("out/captions.txt")
      == "An Afternoon in Nine Stripes, seed {plain}\n\n{result.stdout}"
  })
}

test "direction marks are printed and saved as I wrote them, unlike overrides and isolates"
    with scenarios {
  set_time_limit(120s)
  input = """
    2:00 begin \u{5e9}\u{5dc}\u{5d5}\u{5dd}\u{200f}.
    2:15 wait One\u{200e}.
    2:30 wait \u{633}\u{644}\u{627}\u{645}\u{61c}.
    2:45 wait Th\u{202e}ree.
    3:00 wait Fo\u{2066}ur.
    3:15 wait Fi\u{1b}ve.
    3:30 wait Six.
    3:45 wait Seven.
    4:00 wait Eight.
    5:00 arrive Mei.
    """
  stdout = """
     5:00 pm  Mei.
     4:00 pm  Eight.
              No. 9, green. Level, and not a mark on it.
     3:45 pm  Seven.
              No. 8, white. Level, and not a mark on it.
     3:30 pm  Six.
              No. 7, pink. Level, and not a mark on it.
     3:15 pm  Fi\u{fffd}ve.
              No. 6, green. Level, and not a mark on it.
     3:00 pm  Fo\u{fffd}ur.
              No. 5, white. Level, and not a mark on it.
     2:45 pm  Th\u{fffd}ree.
              No. 4, pink. Level, and not a mark on it.
     2:30 pm  \u{633}\u{644}\u{627}\u{645}\u{61c}.
              No. 3, green. Level, and not a mark on it.
     2:15 pm  One\u{200e}.
              No. 2, white. Level, and not a mark on it.
     2:00 pm  \u{5e9}\u{5dc}\u{5d5}\u{5dd}\u{200f}.
              No. 1, pink. Level, and not a mark on it.
    """
  with_tool(() => {
    expect_told(input, stdout, "- --out out")
    expect read_file("out/captions.txt") == "An Afternoon in Nine Stripes, seed 9\n\n{stdout}\n"
    svg = read_file("out/afternoon.svg") else panic("the film is saved")
    for words in ["\u{5dd}\u{200f}.", "One\u{200e}.", "\u{645}\u{61c}."] {
      expect svg.contains(words)
    }
  })
}

test "without --out, no captions are saved" with scenarios {
  set_time_limit(120s)
  with_tool(() => {
    expect_ending(last_three, last_three_captions)
    expect_missing("captions.txt")
  })
}

test "a refused afternoon or option saves no captions, and keeps the old ones" with scenarios {
  (arguments, exit_code, complaint) =
    each(("-", 1, "line 1"), ("missing", 2, "missing"), ("--seed nine", 2, "--seed"))
  with_tool(() => {
    write_file("older/captions.txt", old_captions)
    for folder in ["pictures", "older"] {
      result = run_command("{arguments} --out {folder}", input: "2:00 nap\n")
      expect result.exit_code == exit_code and result.stdout == ""
      expect result.stderr.contains(complaint)
    }

    expect_missing("pictures/captions.txt")
    expect read_file("older/captions.txt") == old_captions
  })
}

test "a captions.txt of my own is in the way, even if it's the afternoon" with scenarios {
  set_time_limit(120s)
  with_tool(() => {
    write_file("out/captions.txt", "2:00 begin Go.\n")
    expect run_command("out/captions.txt --out out") == CommandResult {
      exit_code: 3,
      stderr: "nine-stripes: \"out/captions.txt\" isn't this program's file of captions, so it's in the way\n",
    }

    expect read_file("out/captions.txt") == "2:00 begin Go.\n"
    expect read_file(frame_file(1)) is none
  })
}

test "a folder with a captions.txt of my own is left unchanged" with scenarios {
  set_time_limit(120s)
  mine = "Mei, age six, with the green stripe.\n"
  with_tool(() => {
    write_file("out/captions.txt", mine)
    result = run_command("--out out")
    expect result.exit_code == 3 and result.stdout == "" and result.stderr.contains("captions.txt")
    expect read_file("out/captions.txt") == mine
    scenarios.main_host().edit_disk(disk => {
      expect disk.files.keys().filter(path => path.contains("out/")).size == 1
    })
  })
}

test "it names the captions if they can't be saved, and prints none" with scenarios {
  set_time_limit(120s)
  with_tool(() => {
    scenarios.main_host().edit_disk(disk => { disk.denied = ["out/captions.txt"] })
    result = run_command("--out out")
    expect result.exit_code == 3 and result.stdout == ""
    expect result.stderr.contains("out/captions.txt")
  })
}
