const area = Area { x: 0, y: 0, width: 300, height: 60 }

test "short text keeps its size" { expect fit("A bus.", area, 20.0) == (20.0, ["A bus."]) }

test "long text shrinks and wraps, and loses no letter" {
  text = each("the bus ", "W", "外婆在等").repeat(each(1, 30, 400))
  (size, lines) = fit(text, area, 20.0)
  expect lines.join("").replace(" ", "") == text.replace(" ", "")
  expect lines.all(line => ems(line) * size <= 300.001) and F64(lines.size) * size <= 60.0
}

test "words can't become markup" {
  expect paragraph("<b>&", area, 20.0).xml().contains(">&lt;b&gt;&amp;<")
}
