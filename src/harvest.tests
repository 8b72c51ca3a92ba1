import ./afternoon
import ./remembered
import ./tin { Color }
import ./viewer { Point }

test "the harvest lists the moments from the last to the first" {
  day = kitchen.cook(afternoon.parse("2:00 begin Early\n2:15 hurry Middle\n2:40 bump Late"), 1)
  svg = draw(day).xml()
  places = [">Late<", ">Middle<", ">Early<"].filter_map(words => svg.find_bytes(words))
  expect places.size == 3 and places.is_sorted()
  expect svg.contains("2:15 PM · NO. 3, GREEN &amp; NO. 2, WHITE")
}

test "each piece lies beside its own caption, and all the batter is there" {
  day = kitchen.cook(afternoon.parse(remembered.eventful), 1)
  view = viewer.look(draw(day))
  var top = 232
  for (lowest, highest, heading, words) in [
    (8, 8, "2:20 PM · NO. 9, GREEN", "Cups."),
    (6, 7, "2:05 PM · NO. 8, WHITE & NO. 7, PINK", "Taxi."),
    (5, 5, "1:50 PM · NO. 6, GREEN", "Dog."),
    (3, 4, "1:35 PM · NO. 5, WHITE & NO. 4, PINK", "Bus."),
    (2, 2, "1:20 PM · NO. 3, GREEN", "Elbow."),
    (1, 1, "1:10 PM · NO. 2, WHITE", "Window."),
    (0, 0, "1:00 PM · NO. 1, PINK", "First."),
  ] {
    height = 93 * (highest - lowest + 1)
    expect view.lines_between(top, top + height)
      == [heading, words, story.caption(day, highest).mark]

    // No flap hangs from the middle columns.
    for x in 40..104 {
      for y, cell in day.cake.columns[x].cells {
        if not (lowest <= cell.stripe <= highest) { continue }
        above_middle = F64(y - 5 * (lowest + highest + 1)) + 0.5
        place = Point {
          x: 78.0 + 4.0 * scale * (F64(x) + 0.5),
          y: F64(top + height / 2) - 4.0 * scale * above_middle,
        }

        expect view.colors_at(place) == [Color.all[cell.stripe % 3]]
      }
    }

    top += height
  }

  for color in Color.all {
    expect (view.area(color) / (scale * scale)).round() == 3.0 * 1440.0
  }
}
