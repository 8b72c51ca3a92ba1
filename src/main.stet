// The command: reads an afternoon, cooks it, draws it, and tells it backward.
import cli
import io
import system
import ./afternoon { BadLine }
import ./folder
import ./frames
import ./kitchen
import ./story
import ./transcript

// No file is replaced or removed until it has passed the check, and nothing else can change one.
claim before io.save(path, _, _) { folder.check_not_theirs(path, _) returned _ }
claim before io.remove(path, _) { folder.check_not_theirs(path, _) returned _ }
claim never uses files except [files.read, io.make_folders, io.save, io.remove]

const program = "nine-stripes"
const saturday: Str = embed "../afternoons/saturday.txt"

// Steams a kueh lapis through an afternoon of waiting, and peels it back.
data Options {
  // lines such as "2:40 hurry A bus stops outside." (- for standard input)
  afternoon: cli.FileOrDash?,
  out: cli.File?,  // save the pictures and captions.txt in this folder
  seed: Int = 9,   // changes how the batter swirls, and where the drips fall
}

Options is cli.Cli { afternoon as "AFTERNOON", out as "-o --out FOLDER" }

type NotText {}

fn complain(exit_code: u8, message: LogLine) -> u8 {
  io.report(exit_code, "{system.unquoted_line(program)}: {message}")
}

fn read_afternoon(file: cli.FileOrDash?) -> Text {
  named = file else return saturday
  io.reader_or_stdin(named.path()).read_all().into_text() else fail NotText {}
}

fn print_lines(lines: [Text]) {
  claim io.printed() == transcript.as_printed(lines)

  for line in lines { Console.print(line) }
}

spec fn has_kept_the_words(options: Options) -> Bool {
  if options.out is some(out) {
    io.printed() is some(printed) and any io.save(path, saved, _) returned _ {
      path == folder.captions_path(out.path())
        and saved == "An Afternoon in Nine Stripes, seed {options.seed}\n\n".bytes + printed
    }
  } else {
    true
  }
}

pub fn main() -> u8 {
  // A run with --out that succeeds has saved the title, its seed, and just what it printed. Reading
  // the options fails for --help, which also exits with 0.
  claim if result == 0 {
    cli.read<Options> failed
      or any cli.read<Options>(_, _, _, _, _) returned asked { has_kept_the_words(asked) }
  }

  // Nothing is saved unless there's an --out, and the afternoon has been accepted.
  claim before io.save(_, _, _) {
    afternoon.parse returned _
      and any cli.read<Options>(_, _, _, _, _) returned asked { asked.out is not none }
  }

  // No caption is printed if any file is in the way or couldn't be saved.
  claim if folder.check_not_theirs failed or io.save failed {
    result == 3 and Console.print never called
  }

  options = cli.read<Options>(program) catch e { return cli.report(e) }
  text = read_afternoon(options.afternoon) catch e {
    return match e {
      io.Error(reason) => complain(2, "{reason}")
      NotText(_) => complain(1, "the afternoon isn't UTF-8 text")
    }
  }

  remembered = afternoon.parse(text) catch e {
    return complain(1, "line {e.number}: {system.unquoted_line(e.problem.message)}")
  }

  day = kitchen.cook(remembered, options.seed)
  lines = story.tell(day).map(line => transcript.printable(line))
  if options.out is some(out) {
    folder.save(out.path(), frames.all(day), transcript.document(options.seed, lines)) catch e {
      return complain(3, "{e}")
    }
  }

  print_lines(lines)
  0
}
