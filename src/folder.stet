// Keeps the folder that a run is saved in. It replaces and removes this program's own files there,
// and refuses to go on if anyone else's is in the way.
import io
import markup
import ./film { Frame }
import ./packet
import ./transcript

const film_name = "afternoon.svg"
const captions_name = "captions.txt"

table FileKind | description: LogLine {
  picture      | "one of this program's pictures"
  captions     | "this program's file of captions"
}

type NotOurs { path: Text, kind: FileKind }

pub NotOurs is Shown {
  fn text(self) -> LogLine { "{@path} isn't {@kind.description}, so it's in the way" }
}

fn frame_name(number: Int) -> Text { "frame-{number.zero_pad(3)}.svg" }

fn frame_path(folder: Path, number: Int) -> Path { "{folder}/{frame_name(number)}" }

pub fn captions_path(folder: Path) -> Path { "{folder}/{captions_name}" }

// Returns the digits of any name that looks like a frame's, even one that we never write, such as
// frame-0100.svg.
fn frame_digits(name: Str) -> Str? {
  digits = try name.strip_prefix("frame-")?.strip_suffix(".svg")
  if digits.size >= 3 and digits.bytes.all(c => c.is_digit()) { digits } else { none }
}

// Returns the kind of file that a name is reserved for. All that look like a frame's are, since
// someone else's frame-0100.svg would seem to be part of our film.
fn kind_of(name: Str) -> FileKind? {
  if name == captions_name { return :captions }
  if name == film_name or frame_digits(name) is not none { :picture } else { none }
}

// Returns the number of the frame that we'd save under this name. There's none for frame-0100.svg,
// so a picture of ours with that name was renamed to keep it, and is never removed.
fn frame_number(name: Str) -> Int? {
  number = try frame_digits(name)?.to_int()
  if name == frame_name(number) { number } else { none }
}

fn starts_as_ours(file: io.File, kind: FileKind) -> Bool {
  match kind {
    :picture =>
      file.read_exact(0, packet.opening.size) is some(start) and start == packet.opening.bytes
    :captions => file.read_exact(0, min(file.size(), transcript.longest_heading)) is some(start)
      and transcript.has_heading(start)
  }
}

// Fails if there's anything at this path but our own file of this kind. We never save a link or a
// folder.
fn check_not_theirs(path: Path, kind: FileKind) {
  found = io.stat_no_follow(path) else return
  is_ours = found.kind == :file and starts_as_ours(io.open(path), kind)
  if not is_ours { fail NotOurs { path: path.display(), kind } }
}

fn check_folder(folder: Path) {
  for listed in io.list_names(folder) {
    // On a disk that ignores capitals, saving afternoon.svg would replace Afternoon.svg.
    name = listed.lower_ascii()
    if kind_of(name) is some(kind) { check_not_theirs("{folder}/{name}", kind) }
  }
}

// The last frames of a longer afternoon would seem to be the end of this one.
fn clear_frames_after(folder: Path, count: Int) {
  for listed in io.list_names(folder) {
    // Only on a disk that ignores capitals does the path below lead to Frame-400.svg.
    number = frame_number(listed.lower_ascii()) else continue
    if number <= count { continue }
    path = frame_path(folder, number)
    check_not_theirs(path, :picture)
    io.remove(path, durable: false)
  }
}

fn save_picture(path: Path, picture: Html) {
  check_not_theirs(path, :picture)
  io.save(path, packet.document(picture), durable: false)
}

// Unlike a picture, this is synced, since it may be the only record of the seed.
fn save_captions(path: Path, captions: Str) {
  check_not_theirs(path, :captions)
  io.save(path, captions)
}

// The whole folder is checked first, so that a refusal changes nothing. Each file is checked again
// in its turn, since another program may have written it meanwhile.
pub fn save(folder: Path, pictures: [Frame], captions: Str) {
  claim if succeeds {
    any io.save(path, saved, _) returned _ {
      path == captions_path(folder) and saved == captions.bytes
    }
  }

  io.make_folders(folder)
  check_folder(folder)
  for at, frame in pictures { save_picture(frame_path(folder, at + 1), frame.picture) }
  save_picture("{folder}/{film_name}", film.play(pictures))
  save_captions(captions_path(folder), captions)
  clear_frames_after(folder, pictures.size)
}
