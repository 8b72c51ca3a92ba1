// These tests save into a folder on a fake disk, without cooking anything.
import file_details
import system { FakeDisk }
import ./leftovers { old_captions, old_picture }

with Fs, Disk, FileInfo, FileControl = FakeDisk.new()

// What saving two frames does with our own file under a name. Unless the name is ignored, anything
// else that has it is in the way.
type Fate = replaced | removed | kept | ignored

const names: [(Str, Fate)] = [
  ("afternoon.svg", :replaced),
  ("frame-000.svg", :kept),
  ("frame-001.svg", :replaced),
  ("frame-002.svg", :replaced),
  ("frame-003.svg", :removed),
  ("frame-004.svg", :removed),
  ("frame-400.svg", :removed),
  ("frame-1200.svg", :removed),
  ("frame-0001.svg", :kept),
  ("frame-0400.svg", :kept),
  ("frame-99999999999999999999.svg", :kept),
  ("captions.txt", :replaced),
  ("frame-01.svg", :ignored),
  ("frame-40.svg", :ignored),
  ("frame-+01.svg", :ignored),
  ("frame-+400.svg", :ignored),
  ("frame-001a.svg", :ignored),
  ("frame-001.png", :ignored),
  ("frame-001.svg.bak", :ignored),
  ("my-frame-001.svg", :ignored),
  ("Afternoon.svg", :ignored),
  ("Frame-400.svg", :ignored),
  ("Captions.txt", :ignored),
  ("captions.txt.bak", :ignored),
  ("letter.txt", :ignored),
]

type Name = Int where 0 <= it < names.size

type Thing =
  | ours
  | ours_renamed
  | drawing
  | review
  | collage
  | empty
  | binary
  | folder
  | link
  | broken_link

const two_frames = [Frame { picture: "one", tenths: 1 }, Frame { picture: "two", tenths: 1 }]

const new_captions: Str = "An Afternoon in Nine Stripes, seed 2\n\nNew.\n"

fn put(path: Path, thing: Thing) {
  is_text = path.display().ends_with(".txt")
  match thing {
    :ours => io.save(path, if is_text { old_captions } else { old_picture() })
    :ours_renamed => io.save(path, if is_text { old_picture() } else { old_captions })
    :drawing => io.save(path, "<svg>{"<circle r='9'/>".repeat(99)}</svg>")
    :review =>
      io.save(path, "<svg><text>An Afternoon in Nine Stripes: sow thinly, wait</text></svg>")
    :collage => io.save(path, "<svg>{old_picture()}</svg>")
    :empty => io.save(path, "")
    :binary => io.save(path, List.filled(999, u8(0xff)))
    :folder => io.make_folders(path)
    :link => file_details.make_symlink("favorite.svg", path)
    :broken_link => file_details.make_symlink("nowhere.svg", path)
  }
}

// Anything that's written or replaced gets another Stat.
fn listing() -> List<(Text, io.Stat)> { io.list("out").map(entry => (entry.name, entry.stat)) }

// Fills a folder and saves into it. It must then hold this run's files, and what was to be left
// alone, and nothing more. If it's refused, nothing may change.
fn expect_spared(things: [(Text, Fate, Thing)]) {
  io.make_folders("out")
  io.save("out/favorite.svg", old_picture())
  for (name, _, thing) in things { put("out/{name}", thing) }
  in_the_way = things.filter(((_, fate, thing)) => fate != :ignored and thing != :ours)
  before = listing()

  save("out", two_frames, new_captions) catch e {
    expect in_the_way.any(((name, _, _)) => "{e}".contains(name))
    expect listing() == before
    return
  }

  expect in_the_way.is_empty()
  expect io.read_text("out/frame-001.svg") == packet.document("one")
  expect io.read_text("out/frame-002.svg") == packet.document("two")
  expect io.read_text("out/captions.txt") == new_captions
  expect listing().filter(((name, _)) => not names.has((name, :replaced))) == before.filter(
    ((name, _)) => not names.has((name, :replaced)) and not names.has((name, :removed))
  )
}

test "whatever one thing is in the folder, saving spares it unless it's ours" {
  (name, fate) = each(names)
  expect_spared([(name, fate, each(Thing.all))])
}

test "among our own pictures, saving spares everything else" (
  ours: Set<Name>,
  others: Map<Name, Thing>,
) {
  var things = others
  for at in ours { _ = things.get_or_insert(at, :ours) }
  expect_spared(things.map((at, thing) => ("{names[at].0}", names[at].1, thing)))
}

test "a picture that the first version saved is still ours" {
  start = """
    <svg xmlns='http://www.w3.org/2000/svg' viewBox='0 0 840 1200' fill='#57432f'
      font-family="Georgia, 'Liberation Serif', 'Times New Roman', serif">
    <defs>
      <radialGradient id="sun-faded" cx=".42" cy=".4" r=".8">
    """
  io.make_folders("out")
  for number in 1..=3 { io.save(frame_path("out", number), start) }
  save("out", two_frames, new_captions)
  expect io.list_names("out") == ["afternoon.svg", "captions.txt", "frame-001.svg", "frame-002.svg"]
}

test "on a disk that ignores capitals, a name in capitals is in the way too" {
  Fs.ignores_case = true
  io.make_folders("out")
  put("out/{each("Afternoon.svg", "FRAME-002.SVG", "Captions.TXT")}", :drawing)
  before = listing()
  expect save("out", two_frames, new_captions) fails NotOurs { .. }
  expect listing() == before
}

test "a file that turns up after the folder was checked is spared too" {
  io.make_folders("out")
  io.save("out/frame-001.svg", "theirs")
  expect save_picture("out/frame-001.svg", "ours") fails NotOurs { .. }
  expect clear_frames_after("out", 0) fails NotOurs { .. }
  expect io.read_text("out/frame-001.svg") == "theirs"

  io.save("out/captions.txt", "theirs")
  expect save_captions("out/captions.txt", new_captions) fails NotOurs { .. }
  expect io.read_text("out/captions.txt") == "theirs"
}

type FrameCount = Int where 1 <= it <= 9

test "whichever frames were there, saving leaves just this run's" (
  old_numbers: Set<u16>,
  count: FrameCount,
) {
  io.make_folders("out")
  for number in old_numbers { io.save(frame_path("out", Int(number) + 1), old_picture()) }
  save("out", List.filled(count, two_frames[0]), new_captions)
  expect io.list_names("out")
    == ["afternoon.svg", "captions.txt"] + List.filled_by(count, at => "frame-00{at + 1}.svg")
}

test "on a disk that ignores capitals, an old frame in capitals is removed" {
  Fs.ignores_case = true
  io.make_folders("out")
  put("out/{each("FRAME-003.SVG", "Frame-400.svg")}", :ours)
  save("out", two_frames, new_captions)
  expect io.list_names("out") == ["afternoon.svg", "captions.txt", "frame-001.svg", "frame-002.svg"]
}

test "wherever the clearing is cut short, the next run leaves just its own frames" {
  io.make_folders("out")
  for number in 1..=8 { io.save(frame_path("out", number), old_picture()) }
  Fs.failing_changes = [each(0..5)]
  expect clear_frames_after("out", 3) fails _

  count = each(1..=3)
  clear_frames_after("out", count)
  expect io.list_names("out") == List.filled_by(count, at => "frame-00{at + 1}.svg")
}

test "wherever the disk fails, the captions are whole, and the next run brings them up to date" {
  io.make_folders("out")
  io.save("out/captions.txt", old_captions)
  for number in 1..=3 { io.save(frame_path("out", number), old_picture()) }
  Fs.failing_changes = [each(0..30)]
  save("out", two_frames, new_captions) catch _ {
    kept = io.read_text("out/captions.txt")
    has_new_pictures = io.exists("out/afternoon.svg")
    expect kept == old_captions or (kept == new_captions and has_new_pictures)
    save("out", two_frames, new_captions)
  }

  expect io.read_text("out/captions.txt") == new_captions
}
