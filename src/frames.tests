import ./afternoon
import ./remembered
import ./tin { Color }
import ./viewer { Point, View, middle_of }

fn eventful_day() -> Day { kitchen.cook(afternoon.parse(remembered.eventful), 1) }

// The box under the diagram has a heading, the words, and a remark.
fn heading_and_words(view: View) -> Text {
  "{view.lines_between(936, 968).join(" ")}: {view.lines_between(968, 1040).join(" ")}"
}

test "each frame of the steaming shows its scene's cells, in a tin that's tipped the right way" {
  set_time_limit(120s)
  day = eventful_day()
  frames = all(day)
  for at, scene in day.scenes {
    view = viewer.look(frames[at].picture)
    degrees = -(F64(scene.steamer.tilt) / 144.0).atan().to_degrees()
    var counts = [0; 3]
    for x, column in scene.steamer.tin.columns {
      for y, cell in column.cells {
        place = middle_of(x, y).rotated(degrees, Point { x: 420.0, y: 640.0 })
        expect view.colors_at(place) == [Color.all[cell.stripe % 3]]
        counts[cell.stripe % 3] += 1
      }
    }

    expect Color.all.map(color => view.area(color).round()) == counts.map(count => F64(count))
    expect heading_and_words(view).starts_with(clock.show(scene.time).upper_ascii())
  }
}

test "the steaming tells the moments from the first to the last" {
  day = eventful_day()
  var told = day.scenes.map(scene => {
    caption = heading_and_words(viewer.look(steaming(day, scene)))
    "{caption.cut_text(" · ").1 else ""}"
  })

  told.dedup()
  expect told == [
    "NO. 1, PINK: First.",
    "NO. 2, WHITE: She means to give this one all the time that it needs.",
    "NO. 2, WHITE: Window.",
    "NO. 3, GREEN: She means to give this one all the time that it needs.",
    "NO. 3, GREEN: Elbow.",
    "NO. 4, PINK: She means to give this one all the time that it needs.",
    "NO. 5, WHITE: Bus.",
    "NO. 6, GREEN: She means to give this one all the time that it needs.",
    "NO. 6, GREEN: Dog.",
    "NO. 7, PINK: She means to give this one all the time that it needs.",
    "NO. 8, WHITE: Taxi.",
    "NO. 9, GREEN: Cups.",
    "NO. 9, GREEN: She puts out the flame. Now there are two things to wait for.",
  ]
}

// Each moment of the eventful day: its stripe, its caption and the piece that it comes away in.
const peeled = [
  (8, "2:20 PM · NO. 9, GREEN: Cups.", Piece { lowest: 8, highest: 8 }),
  (7, "2:05 PM · NO. 8, WHITE: Taxi.", Piece { lowest: 6, highest: 7 }),
  (5, "1:50 PM · NO. 6, GREEN: Dog.", Piece { lowest: 5, highest: 5 }),
  (4, "1:35 PM · NO. 5, WHITE: Bus.", Piece { lowest: 3, highest: 4 }),
  (2, "1:20 PM · NO. 3, GREEN: Elbow.", Piece { lowest: 2, highest: 2 }),
  (1, "1:10 PM · NO. 2, WHITE: Window.", Piece { lowest: 1, highest: 1 }),
  (0, "1:00 PM · NO. 1, PINK: First.", Piece { lowest: 0, highest: 0 }),
]

test "the child arrives, and peels from the top down, with each stripe under its own moment" {
  day = eventful_day()
  frames = all(day)
  var at = day.scenes.size
  expect heading_and_words(viewer.look(frames[at].picture)) == "3:00 PM · HARVEST: Child."
  expect frames[at].picture.xml().contains(slice.on_plate(day.cake, 9).xml())

  for (stripe, caption, piece) in peeled {
    for percent in [25, 60, 100].filter(percent => percent == 100 or stripe == piece.highest) {
      at += 1
      view = viewer.look(frames[at].picture)
      expect heading_and_words(view) == caption
      expect view.lines_between(1040, 1200) == [story.caption(day, stripe).mark]

      // The frame has this slice, which slice.tests holds to the cells, and no other batter.
      peeling_slice = slice.peeling(day.cake, piece, percent)
      alone = viewer.look(peeling_slice)
      expect frames[at].picture.xml().contains(peeling_slice.xml())
      expect Color.all.all(color => view.area(color) == alone.area(color))

      // Only the stripes on the plate are still labeled.
      expect view.lines_between(0, 936).count(line => line.starts_with("No. ")) == piece.lowest
    }
  }

  expect frames[at + 1..].map(frame => frame.picture.xml()) == [harvest.draw(day).xml()]
}
