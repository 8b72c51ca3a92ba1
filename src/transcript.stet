// The file that keeps the printed captions with the pictures, under the title and the seed.

const title: Str = "An Afternoon in Nine Stripes, seed "

// This is how we know our own file. If it changes, the files that start this way are still ours.
fn heading(seed: Int) -> Text { "{title}{seed}\n\n" }

pub const longest_heading = heading(Int.min_value()).size

pub spec fn as_printed(lines: [Text]) -> [u8] { lines.flat_map(line => "{line}\n".bytes) }

// Returns the whole file, for a run that prints these lines.
pub fn document(seed: Int, lines: [Text]) -> Text uses nothing {
  claim result.bytes == "An Afternoon in Nine Stripes, seed {seed}\n\n".bytes + as_printed(lines)

  var text = heading(seed)
  for line in lines { text.add("{line}\n") }
  text
}

// Whether a file that starts with these bytes has the heading of some seed.
pub fn has_heading(start: [u8]) -> Bool {
  (first_line, _) = start.cut('\n')
  seed = first_line.strip_prefix(title)?.to_int() else return false
  start.starts_with(heading(seed))
}
