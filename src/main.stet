// The command: reads an afternoon, cooks it, draws it, and tells it backward.
import cli
import io
import markup
import system
import ./afternoon { BadLine }
import ./film { Frame }
import ./frames
import ./kitchen
import ./packet
import ./story
import ./transcript

// No file is replaced or removed until it has passed the check, and nothing else can change one.
claim before io.save(path, _, _) { check_not_theirs(path, _) returned _ }
claim before io.remove(path, _) { check_not_theirs(path, _) returned _ }
claim never uses files except [files.read, io.make_folders, io.save, io.remove]

const program = "nine-stripes"
const captions_name = "captions.txt"
const saturday: Str = embed "../afternoons/saturday.txt"

// Steams a kueh lapis through an afternoon of waiting, and peels it back.
data Options {
  // lines such as "2:40 hurry A bus stops outside." (- for standard input)
  afternoon: cli.FileOrDash?,
  out: cli.File?,  // save the pictures and captions.txt in this folder
  seed: Int = 9,   // changes how the batter swirls, and where the drips fall
}

Options is cli.Cli { afternoon as "AFTERNOON", out as "-o --out FOLDER" }

table FileKind | description: LogLine {
  picture      | "one of this program's pictures"
  captions     | "this program's file of captions"
}

type NotText {}
type NotOurs { path: Text, kind: FileKind }

NotOurs is Shown {
  fn text(self) -> LogLine { "{@path} isn't {@kind.description}, so it's in the way" }
}

fn read_afternoon(file: cli.FileOrDash?) -> Text {
  named = file else return saturday
  io.reader_or_stdin(named.path()).read_all().into_text() else fail NotText {}
}

fn frame_name(number: Int) -> Text { "frame-{number.zero_pad(3)}.svg" }

fn frame_path(folder: Path, number: Int) -> Path { "{folder}/{frame_name(number)}" }

// Returns the number of the frame that we'd save under this name. There's none for frame-0100.svg.
fn frame_number(name: Str) -> Int? {
  number = try name.strip_prefix("frame-")?.strip_suffix(".svg")?.to_int()
  if name == frame_name(number) { number } else { none }
}

fn captions_path(folder: Path) -> Path { "{folder}/{captions_name}" }

fn is_picture_name(name: Str) -> Bool {
  if name == "afternoon.svg" { return true }
  number = name.strip_prefix("frame-")?.strip_suffix(".svg") else return false
  number.size >= 3 and number.bytes.all(c => c.is_digit())
}

fn starts_as_ours(file: io.File, kind: FileKind) -> Bool {
  match kind {
    :picture =>
      file.read_exact(0, packet.opening.size) is some(start) and start == packet.opening.bytes
    :captions => file.read_exact(0, min(file.size(), transcript.longest_heading)) is some(start)
      and transcript.has_heading(start)
  }
}

// Fails if there's anything at this path but our own file of this kind. We never save a link or a
// folder.
fn check_not_theirs(path: Path, kind: FileKind) {
  found = io.stat_no_follow(path) else return
  is_ours = found.kind == :file and starts_as_ours(io.open(path), kind)
  if not is_ours { fail NotOurs { path: path.display(), kind } }
}

fn check_folder(folder: Path) {
  for listed in io.list_names(folder) {
    // On a disk that ignores capitals, saving afternoon.svg would replace Afternoon.svg.
    name = listed.lower_ascii()
    if is_picture_name(name) { check_not_theirs("{folder}/{name}", :picture) }
    if name == captions_name { check_not_theirs("{folder}/{name}", :captions) }
  }
}

// The last frames of a longer afternoon would seem to be the end of this one.
fn clear_frames_after(folder: Path, count: Int) {
  for listed in io.list_names(folder) {
    // Only on a disk that ignores capitals does the path below lead to Frame-400.svg.
    number = frame_number(listed.lower_ascii()) else continue
    if number <= count { continue }
    path = frame_path(folder, number)
    check_not_theirs(path, :picture)
    io.remove(path, durable: false)
  }
}

fn save_picture(path: Path, picture: Html) {
  check_not_theirs(path, :picture)
  io.save(path, packet.document(picture), durable: false)
}

// Unlike a picture, this is synced, since it may be the only record of the seed.
fn save_captions(path: Path, captions: Str) {
  check_not_theirs(path, :captions)
  io.save(path, captions)
}

// The whole folder is checked first, so that a refusal changes nothing. Each file is checked again
// in its turn, since another program may have written it meanwhile.
fn save_folder(folder: Path, pictures: [Frame], captions: Str) {
  claim if succeeds {
    any io.save(path, saved, _) returned _ {
      path == captions_path(folder) and saved == captions.bytes
    }
  }

  io.make_folders(folder)
  check_folder(folder)
  for at, frame in pictures { save_picture(frame_path(folder, at + 1), frame.picture) }
  save_picture("{folder}/afternoon.svg", film.play(pictures))
  save_captions(captions_path(folder), captions)
  clear_frames_after(folder, pictures.size)
}

fn print_lines(lines: [Text]) {
  claim io.printed() == transcript.as_printed(lines)

  for line in lines { Console.print(line) }
}

spec fn has_kept_the_words(options: Options) -> Bool {
  if options.out is some(folder) {
    io.printed() is some(printed) and any io.save(path, saved, _) returned _ {
      path == captions_path(folder.path())
        and saved == "An Afternoon in Nine Stripes, seed {options.seed}\n\n".bytes + printed
    }
  } else {
    true
  }
}

fn main() -> u8 {
  // A run with --out that succeeds has saved the title, its seed, and just what it printed. Reading
  // the options fails for --help, which also exits with 0.
  claim if result == 0 {
    cli.read<Options> failed
      or any cli.read<Options>(_, _, _, _, _) returned asked { has_kept_the_words(asked) }
  }

  // Nothing is saved unless there's an --out, and the afternoon has been accepted.
  claim before io.save(_, _, _) {
    afternoon.parse returned _
      and any cli.read<Options>(_, _, _, _, _) returned asked { asked.out is not none }
  }

  // No caption is printed if any file is in the way or couldn't be saved.
  claim if check_not_theirs failed or io.save failed { result == 3 and Console.print never called }

  options = cli.read<Options>(program) catch e { return cli.report(e) }
  text = read_afternoon(options.afternoon) catch e {
    return match e {
      io.Error(reason) => io.report(2, "nine-stripes: {reason}")
      NotText(_) => io.report(1, "nine-stripes: the afternoon isn't UTF-8 text")
    }
  }

  remembered = afternoon.parse(text) catch e {
    return io.report(1, "nine-stripes: line {e.number}: {system.unquoted_line(e.problem.message)}")
  }

  day = kitchen.cook(remembered, options.seed)
  lines = story.tell(day).map(line => transcript.printable(line))
  if options.out is some(folder) {
    save_folder(folder.path(), frames.all(day), transcript.document(options.seed, lines)) catch e {
      return io.report(3, "nine-stripes: {e}")
    }
  }

  print_lines(lines)
  0
}
