// The command: reads an afternoon, cooks it, and tells it backward.
import cli
import io
import printf
import system
import ./afternoon { BadLine }
import ./kitchen
import ./story

const program = "nine-stripes"
const saturday: Str = embed "../afternoons/saturday.txt"

// Steams a kueh lapis through an afternoon of waiting, and peels it back.
data Options {
  // lines such as "2:40 hurry A bus stops outside." (- for standard input)
  afternoon: cli.FileOrDash?,
  seed: Int = 9,  // changes how the batter swirls, and where the drips fall
}

Options is cli.Cli { afternoon as "AFTERNOON" }

type NotText {}

fn read_afternoon(file: cli.FileOrDash?) -> Text {
  named = file else return saturday
  io.reader_or_stdin(named.path()).read_all().into_text() else fail NotText {}
}

fn main() -> u8 {
  options = cli.read<Options>(program) catch e { return cli.report(e) }
  text = read_afternoon(options.afternoon) catch e {
    return match e {
      io.Error(reason) => io.report(2, "nine-stripes: {reason}")
      NotText(_) => io.report(1, "nine-stripes: the afternoon isn't UTF-8 text")
    }
  }

  remembered = afternoon.parse(text) catch e {
    return io.report(1, "nine-stripes: line {e.number}: {system.unquoted_line(e.problem.message)}")
  }

  day = kitchen.cook(remembered, options.seed)
  for line in story.tell(day) { Console.print(printf.replace_control_chars(line)) }
  0
}
