// Sets text of any length in a box.
import markup
import unicode
import unicode/wrapping

pub data Area { x: Int, y: Int, width: Int, height: Int }

const line_spacing = 1.22

// SVG can't measure text, so these widths, in ems, are on the wide side for a serif italic.
fn ems(text: Str) -> F64 {
  var total = 0.0
  for c in text.chars {
    total += match c {
      ' ' | 'i' | 'j' | 'l' | 't' | 'f' | '.' | ',' | '\'' => 0.33
      'M' | 'W' | 'm' | 'w' | '@' | '%' | '—' | '…' => 0.95
      'A'..='Z' | '&' => 0.75
      else => 0.54 * F64(unicode.char_width(c))
    }
  }

  total
}

// Puts a space into each word that's too long for a line, as in languages that write none.
fn break_long_words(text: Str, room: F64) -> Text {
  var broken = "", used = 0.0
  for letter in unicode.graphemes(text) {
    if letter == " " {
      used = 0.0
    } else {
      if used + ems(letter) > room {
        broken.add(" ")
        used = 0.0
      }

      used += ems(letter)
    }

    broken.add(letter)
  }

  broken
}

// Returns the largest font size, up to `largest`, at which all of the text fits, and its lines.
fn fit(text: Str, area: Area, largest: F64) -> (F64, List<Text>) {
  // Starting from the size at which the letters would fill the area saves wrapping long text often.
  var size = min(largest, (F64(area.width * area.height) / (ems(text) + 1.0)).sqrt())
  loop {
    room = F64(area.width) / size
    lines = wrapping.at_spaces(break_long_words(text, room), room, ems)
    if F64(lines.size) * size * line_spacing <= F64(area.height) { return (size, lines) }
    size *= 0.93
  }
}

// Draws the text in italics, centered in the area.
pub fn paragraph(text: Str, area: Area, largest: F64) -> Html {
  (size, lines) = fit(text, area, largest)
  middle = F64(area.y) + F64(area.height) / 2.0 + size * 0.3
  var rows = List<Html>()
  for at, line in lines {
    y = middle + (F64(at) - F64(lines.size - 1) / 2.0) * size * line_spacing
    rows.push("<text x='{area.x + area.width / 2}' y='{y.to_fixed(1)}'>{line}</text>")
  }

  "<g font-size='{size.to_fixed(2)}' font-style='italic' text-anchor='middle'>{rows}</g>"
}
