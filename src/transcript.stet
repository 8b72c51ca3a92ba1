// The captions as they're printed, and the file that keeps them with the pictures, under the title
// and the seed.

const title: Str = "An Afternoon in Nine Stripes, seed "

// This is how we know our own file. If it changes, the files that start this way are still ours.
fn heading(seed: Int) -> Text { "{title}{seed}\n\n" }

pub const longest_heading = heading(Int.min_value()).size

spec fn is_replaced(c: Char) -> Bool {
  is_control = c is '\u{0}'..='\u{1f}' | '\u{7f}'..='\u{9f}'
  ends_line = c is '\u{2028}' | '\u{2029}'
  is_embedding_or_override = c is '\u{202a}'..='\u{202e}'
  is_isolate = c is '\u{2066}'..='\u{2069}'
  stands_for_bad_byte = c is '\u{10fe80}'..='\u{10feff}'
  is_control or ends_line or is_embedding_or_override or is_isolate or stands_for_bad_byte
}

spec fn shown(c: Char) -> Char {
  if is_replaced(c) { '\u{fffd}' } else { c }
}

// These only lend their direction to the punctuation beside them, as an invisible letter would.
fn is_direction_mark(c: Char) -> Bool { c is '\u{200e}' | '\u{200f}' | '\u{61c}' }

// Makes a line safe to show in a terminal.
pub fn printable(line: Str) -> Text uses nothing {
  // Every other character is just as I wrote it.
  claim result.chars.remaining() == line.chars.remaining().map(c => shown(c))

  var text = ""
  for c in line.chars {
    invariant text.chars.remaining() + _rest.chars.remaining().map(one => shown(one))
      == line.chars.remaining().map(one => shown(one))

    text.push_char(if c.is_unsafe_to_print() and not is_direction_mark(c) { '\u{fffd}' } else { c })
  }

  text
}

pub spec fn as_printed(lines: [Text]) -> [u8] { lines.flat_map(line => "{line}\n".bytes) }

// Returns the whole file, for a run that prints these lines.
pub fn document(seed: Int, lines: [Text]) -> Text uses nothing {
  claim result.bytes == "An Afternoon in Nine Stripes, seed {seed}\n\n".bytes + as_printed(lines)

  var text = heading(seed)
  for line in lines { text.add("{line}\n") }
  text
}

// Whether a file that starts with these bytes has the heading of some seed.
pub fn has_heading(start: [u8]) -> Bool {
  (first_line, _) = start.cut('\n')
  seed = first_line.strip_prefix(title)?.to_int() else return false
  start.starts_with(heading(seed))
}
