// Runs the real main on a simulated machine, for other tests.
import server/scenarios { CommandResult, run_command }
import ./main

pub fn with_tool(scene: fn()) { scenarios.run(main.main, autostart: false, scene) }

// Gives the command an afternoon, and expects it to print just these captions.
pub fn expect_told(afternoon: Str, captions: Str, arguments: Str = "-") {
  expect run_command(arguments, input: afternoon) == CommandResult { stdout: "{captions}\n" }
}

// Seven stripes with nothing to mark them, and how they're told.
pub const seven_stripes: Str = """
  2:00 begin Go.
  2:15 wait One.
  2:30 wait Two.
  2:45 wait Three.
  3:00 wait Four.
  3:15 wait Five.
  3:30 wait Six.
  """

pub const seven_captions: Str = """
   3:30 pm  Six.
            No. 7, pink. Level, and not a mark on it.
   3:15 pm  Five.
            No. 6, green. Level, and not a mark on it.
   3:00 pm  Four.
            No. 5, white. Level, and not a mark on it.
   2:45 pm  Three.
            No. 4, pink. Level, and not a mark on it.
   2:30 pm  Two.
            No. 3, green. Level, and not a mark on it.
   2:15 pm  One.
            No. 2, white. Level, and not a mark on it.
   2:00 pm  Go.
            No. 1, pink. Level, and not a mark on it.
  """

// Expects the captions of the lines that follow the seven stripes.
pub fn expect_ending(lines: Str, captions: Str) {
  expect_told("{seven_stripes}\n{lines}\n", "{captions}\n{seven_captions}")
}
