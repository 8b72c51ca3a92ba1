// These tests run the real main on a simulated machine.
import server/scenarios { CommandResult, run_command, write_file }

fn with_tool(scene: fn()) { scenarios.run(main, autostart: false, scene) }

test "it tells my afternoon backward, in my words" with scenarios {
  with_tool(() => {
    write_file("mine", "1:00 begin Go.\n1:12 hurry The \u{1b}gate!\n3:00 arrive Mei.")
    lines = run_command("mine").stdout.lines().map(line => "{line}")
    expect lines.size == 19 and lines[0] == " 3:00 pm  Mei."
    expect lines[13] == " 1:12 pm  The \u{fffd}gate!" and lines[15] == lines[13]
    expect lines[14].trim().starts_with("No. 3, green. Marbled with the white")
    expect lines[17..] == [" 1:00 pm  Go.", "          No. 1, pink. Level, and not a mark on it."]
  })
}

test "an afternoon that can't be read or understood is refused" with scenarios {
  with_tool(() => {
    expect run_command("missing") == CommandResult {
      exit_code: 2,
      stderr: "nine-stripes: \"missing\": no such file or folder\n",
    }

    write_file("latin", [u8(0xe9)])
    expect run_command("latin")
      == CommandResult { exit_code: 1, stderr: "nine-stripes: the afternoon isn't UTF-8 text\n" }
    expect run_command("-", input: "\nlater hurry") == CommandResult {
      exit_code: 1,
      stderr: "nine-stripes: line 2: start with a time, such as 2:40 or 11:30am\n",
    }
  })
}
