// Sets text of any length in a box.
import markup
import unicode
import unicode/wrapping

pub data Area { x: Int, y: Int, width: Int, height: Int }

pub data Style { is_italic: Bool = true, is_centered: Bool = true }

const line_spacing = 1.22

// SVG can't measure text, so these widths, in ems, are on the wide side for a serif italic. Any
// other letter's width is up to the font that the viewer finds for it.
fn known_ems(c: Char) -> F64? {
  match c {
    ' ' | 'i' | 'j' | 'l' | 't' | 'f' | '.' | ',' | '\'' => 0.33
    'M' | 'W' | 'm' | 'w' | '@' | '%' | '—' | '…' => 0.95
    'A'..='Z' | '&' => 0.75
    'a'..='z' | 'à'..='ÿ' | '0'..='9' => 0.54
    '!' | '?' | ':' | ';' | '-' | '(' | ')' | '"' | '‘' | '’' | '“' | '”' => 0.54
    else => none
  }
}

fn guessed_ems(c: Char) -> F64 {
  // U+FE0F turns the sign before it into an emoji, which is twice as wide.
  columns = if c == '\u{fe0f}' { 1 } else { unicode.char_width(c) }
  if unicode.is_upper(c) { 0.75 } else { 0.54 * F64(columns) }
}

fn total_ems(text: Str, unknown_ems: fn(Char) -> F64) -> F64 {
  var total = 0.0
  for c in text.chars { total += known_ems(c) else unknown_ems(c) }
  total
}

fn ems(text: Str) -> F64 { total_ems(text, guessed_ems) }

// Whether a line could be too long in some font, whose letters may be as much as two ems wide.
fn may_overflow(line: Str, room: F64) -> Bool { total_ems(line, _ => 2.0) > room }

// Puts a space into each word that's too long for a line, as in languages that write none.
fn break_long_words(text: Str, room: F64) -> Text {
  var broken = "", used = 0.0
  for letter in unicode.graphemes(text) {
    if letter == " " {
      used = 0.0
    } else {
      if used + ems(letter) > room {
        broken.add(" ")
        used = 0.0
      }

      used += ems(letter)
    }

    broken.add(letter)
  }

  broken
}

// Returns the largest font size, up to `largest`, at which all of the text fits, and its lines.
fn fit(text: Str, area: Area, largest: F64) -> (F64, List<Text>) {
  // Starting from the size at which the letters would fill the area saves wrapping long text often.
  var size = min(largest, (F64(area.width * area.height) / (ems(text) + 1.0)).sqrt())
  loop {
    room = F64(area.width) / size
    lines = wrapping.at_spaces(break_long_words(text, room), room, ems)
    if F64(lines.size) * size * line_spacing <= F64(area.height) { return (size, lines) }
    size *= 0.93
  }
}

// Draws the text halfway down the area, in centered italics unless the style says otherwise.
pub fn paragraph(text: Str, area: Area, largest: F64, style: Style = Style {}) -> Html {
  (size, lines) = fit(text, area, largest)
  middle = F64(area.y) + F64(area.height) / 2.0 + size * 0.3
  var rows = List<Html>()
  for at, line in lines {
    y = middle + (F64(at) - F64(lines.size - 1) / 2.0) * size * line_spacing
    x = area.x + if style.is_centered { area.width / 2 } else { 0 }
    if may_overflow(line, F64(area.width) / size) {
      // This makes the viewer draw the line as long as it was guessed to be, within the area.
      length = min(ems(line) * size, F64(area.width)).to_fixed(1)
      rows.push("""
        <text x='{x}' y='{y.to_fixed(1)}' textLength='{length}' lengthAdjust='spacingAndGlyphs'>{line}</text>
        """)
    } else {
      rows.push("<text x='{x}' y='{y.to_fixed(1)}'>{line}</text>")
    }
  }

  slope = if style.is_italic { "italic" } else { "normal" }
  anchor = if style.is_centered { "middle" } else { "start" }
  "<g font-size='{size.to_fixed(2)}' font-style='{slope}' text-anchor='{anchor}'>{rows}</g>"
}
