const area = Area { x: 0, y: 0, width: 300, height: 60 }

test "short text keeps its size" { expect fit("A bus.", area, 20.0) == (20.0, ["A bus."]) }

test "long text shrinks and wraps, and loses no letter" {
  text = each("the bus ", "W", "外婆在等").repeat(each(1, 30, 400))
  (size, lines) = fit(text, area, 20.0)
  expect lines.join("").replace(" ", "") == text.replace(" ", "")
  expect lines.all(line => ems(line) * size <= 300.001) and F64(lines.size) * size <= 60.0
}

test "words can't become markup" {
  expect paragraph("<b>&", area, 20.0).xml().contains(">&lt;b&gt;&amp;<")
}

// Returns the width of the widest line that's drawn, in a font where a line takes `true_ems`.
fn widest_drawn(text: Str, true_ems: fn(Str) -> F64) -> F64 {
  svg = paragraph(text, area, 20.0).xml()
  size = number_in(svg, "font-size") else panic("type has a size")
  var widest = 0.0
  for element in svg.split_text("<text ").list()[1..] {
    (tag, some(line)) = element.cut('<').0.cut('>') else panic("a tag ends")
    widest = max(widest, number_in(tag, "textLength") else (true_ems(line) * size))
  }

  widest
}

fn number_in(tag: Str, name: Str) -> F64? {
  (try tag.cut_text("{name}='").1).cut('\'').0.to_float()
}

// The widths were measured in a browser, in Liberation Serif and Noto Color Emoji.
test "wide letters and emoji stay inside the area" {
  (letter, letter_ems) = each(("Ж", 0.916), ("Ω", 0.723), ("❤️", 1.248), ("🚌", 1.248))
  widest = widest_drawn(letter.repeat(40), line => F64(line.count(letter)) * letter_ems)
  expect 150.0 < widest <= 300.1
}

test "no line leaves the area, though the viewer's font may make any unusual letter two ems wide" (
  words: Text,
  letter: Char,
  count: u8,
) {
  widest = widest_drawn(words + "{letter}".repeat(count), line => {
    2.0 * F64(line.char_list().count(c => c > 'ÿ' and c is not '‘' | '’' | '“' | '”' | '—' | '…'))
  })

  expect widest <= 300.1
}

test "a run of marks that can't be broken is squeezed into the area" {
  expect widest_drawn("\u{9cb}".repeat(28), line => F64(line.char_count())) <= 300.1
}
