import ./remembered
import ./tin { Color }
import ./viewer { Bounds, Point }

test "the harvest lists the moments from the last to the first" {
  day = remembered.cook("2:00 begin Early\n2:15 hurry Middle\n2:40 bump Late")
  svg = draw(day).xml()
  places = [">Late<", ">Middle<", ">Early<"].filter_map(words => svg.find_bytes(words))
  expect places.size == 3 and places.is_sorted()
  lines = viewer.look(draw(day)).lines_between(0, 1200)
  labels = ["2:15 PM", "NO. 3, GREEN", "NO. 2, WHITE"]
  expect lines.filter(line => labels.has(line)).join(" ") == labels.join(" ")
}

// Returns where the dotted line above each row is, and then where the ribbon starts.
fn rules(picture: Html) -> List<Int> {
  svg = picture.xml()
  svg.split_text("<path d='M76 ").list()[1..].filter_map(rest => rest.cut('H').0.to_int()) + [1076]
}

fn words_of(lines: [Text]) -> List<Text> { lines.join(" ").words().map(word => "{word}") }

fn expect_laid_out(day: Day) {
  (view, edges) = (viewer.look(draw(day)), rules(draw(day)))
  expect view.misplaced_lines(Bounds { left: 416.0, top: 215.0, right: 788.0, bottom: 1076.0 })
    == []
  expect view.lines_between(215, edges[0]).has(clock.show(day.harvest.at).upper_ascii())
  expect edges.is_sorted() and edges.size == peel.pieces(day.cake).size + 1

  for at, piece in peel.pieces(day.cake) {
    var labels = List<Text>(), texts = List<Text>()
    for stripe in reverse piece.lowest..=piece.highest {
      for event in day.events.reversed().filter(one => one.stripe == stripe) {
        labels.push(clock.show(event.at).upper_ascii())
        texts.push(event.words)
      }

      labels.push(story.stripe_name(stripe).upper_ascii())
      texts.push(story.caption(day, stripe).mark)
    }

    lines = view.lines_between(edges[at], edges[at + 1])
    expect lines.filter(line => labels.has(line)) == labels
    expect words_of(lines.filter(line => not labels.has(line))) == words_of(texts)

    // The piece keeps clear of the lines above and below it.
    (top, bottom) = view.batter_between(edges[at], edges[at + 1])
    expect F64(edges[at] + 2) <= top and bottom <= F64(edges[at + 1] - 2)

    peak = day.cake.columns
        .map(column => column.cells.count(cell => cell.stripe <= piece.highest))
        .max()
      else 0
    for x, column in day.cake.columns {
      has_flap =
        day.cake.beds[piece.lowest + 1..piece.highest + 1].any(bed => bed.heights[x] is not none)
      for y, cell in column.cells {
        if has_flap or not (piece.lowest <= cell.stripe <= piece.highest) { continue }
        place = Point {
          x: 78.0 + 4.0 * scale * (F64(x) + 0.5),
          y: top + 4.0 * scale * (F64(peak - y) - 0.5),
        }

        expect place.y < bottom and view.colors_at(place) == [Color.all[cell.stripe % 3]]
      }
    }
  }

  for color in Color.all {
    expect (view.area(color) / (scale * scale)).round() == 3.0 * 1440.0
  }
}

test "each piece lies beside its own moments, and all the batter is there" {
  expect_laid_out(remembered.cook(remembered.eventful))
}

test "nothing overlaps or leaves the packet, however the moments are crowded" {
  set_time_limit(120s)
  long =
    "wait She goes to the window to look at the weather, which is in the direction of the bus stop."
  text = each(
    "2:00 begin\n2:02 arrive\n" + "2:01 {long}\n2:01 wait Oh.\n".repeat(12),
    remembered.all_stuck + "\n2:09 {long}".repeat(16),
    remembered.every_flaw + "\n2:04 {long}".repeat(21),
  )
  expect_laid_out(remembered.cook(text, seed: 9))
}
