import ./remembered
import ./tin { Color }
import ./viewer { Bounds, Point, View, middle_of }

fn eventful_day() -> Day { remembered.cook(remembered.eventful) }

// The box under the diagram has a heading, the words, and a remark.
fn heading_and_words(view: View) -> Text {
  "{view.lines_between(936, 968).join(" ")}: {view.lines_between(968, 1040).join(" ")}"
}

test "each frame of the steaming shows its scene's cells, in a tin that's tipped the right way" {
  set_time_limit(120s)
  day = eventful_day()
  frames = all(day)
  for at, scene in day.scenes {
    view = viewer.look(frames[at].picture)
    degrees = -(F64(scene.steamer.tilt) / 144.0).atan().to_degrees()
    var counts = [0; 3]
    for x, column in scene.steamer.tin.columns {
      for y, cell in column.cells {
        place = middle_of(x, y).rotated(degrees, Point { x: 420.0, y: 640.0 })
        expect view.colors_at(place) == [Color.all[cell.stripe % 3]]
        counts[cell.stripe % 3] += 1
      }
    }

    expect Color.all.map(color => view.area(color).round()) == counts.map(count => F64(count))
    expect heading_and_words(view).starts_with(clock.show(scene.time).upper_ascii())
  }
}

test "the steaming tells the moments from the first to the last" {
  day = eventful_day()
  var told = day.scenes.map(scene => {
    caption = heading_and_words(viewer.look(steaming(day, scene)))
    "{caption.cut_text(" · ").1 else ""}"
  })

  told.dedup()
  expect told == [
    "NO. 1, PINK: First.",
    "NO. 2, WHITE: She means to give this one all the time that it needs.",
    "NO. 2, WHITE: Window.",
    "NO. 3, GREEN: She means to give this one all the time that it needs.",
    "NO. 3, GREEN: Elbow.",
    "NO. 4, PINK: She means to give this one all the time that it needs.",
    "NO. 5, WHITE: Bus.",
    "NO. 6, GREEN: She means to give this one all the time that it needs.",
    "NO. 6, GREEN: Dog.",
    "NO. 7, PINK: She means to give this one all the time that it needs.",
    "NO. 8, WHITE: Taxi.",
    "NO. 9, GREEN: Cups.",
    "NO. 9, GREEN: She puts out the flame. Now there are two things to wait for.",
  ]
}

// Each moment of the eventful day: its stripe, its caption and the piece that it comes away in.
const peeled = [
  (8, "2:20 PM · NO. 9, GREEN: Cups.", Piece { lowest: 8, highest: 8 }),
  (7, "2:05 PM · NO. 8, WHITE: Taxi.", Piece { lowest: 6, highest: 7 }),
  (5, "1:50 PM · NO. 6, GREEN: Dog.", Piece { lowest: 5, highest: 5 }),
  (4, "1:35 PM · NO. 5, WHITE: Bus.", Piece { lowest: 3, highest: 4 }),
  (2, "1:20 PM · NO. 3, GREEN: Elbow.", Piece { lowest: 2, highest: 2 }),
  (1, "1:10 PM · NO. 2, WHITE: Window.", Piece { lowest: 1, highest: 1 }),
  (0, "1:00 PM · NO. 1, PINK: First.", Piece { lowest: 0, highest: 0 }),
]

test "the child arrives, and peels from the top down, with each stripe under its own moment" {
  day = eventful_day()
  frames = all(day)
  var at = day.scenes.size
  expect heading_and_words(viewer.look(frames[at].picture)) == "3:00 PM · HARVEST: Child."
  expect frames[at].picture.xml().contains(slice.on_plate(day.cake, 9).xml())

  for (stripe, caption, piece) in peeled {
    for percent in [25, 60, 100].filter(percent => percent == 100 or stripe == piece.highest) {
      at += 1
      view = viewer.look(frames[at].picture)
      expect heading_and_words(view) == caption
      expect view.lines_between(1040, 1200) == [story.caption(day, stripe).mark]

      // The frame has this slice, which slice.tests holds to the cells, and no other batter.
      peeling_slice = slice.peeling(day.cake, piece, percent)
      alone = viewer.look(peeling_slice)
      expect frames[at].picture.xml().contains(peeling_slice.xml())
      expect Color.all.all(color => view.area(color) == alone.area(color))

      // Only the stripes on the plate are still labeled.
      expect view.lines_between(0, 936).count(line => line.starts_with("No. ")) == piece.lowest
    }
  }

  expect frames[at + 1..].map(frame => frame.picture.xml()) == [harvest.draw(day).xml()]
}

// Where she stands tells what she's doing.
const stances = [
  (332, "stove"),
  (326, "ladle"),
  (346, "startled"),
  (538, "running"),
  (566, "window"),
  (378, "greeting"),
]

// A frame's heading and words, what she's doing, and who else is there.
fn summary(frame: Frame) -> Text {
  svg = frame.picture.xml()
  var seen = heading_and_words(viewer.look(frame.picture))
  for (x, name) in stances {
    if svg.contains("translate({x} 346)") { seen.add(" {name}") }
  }

  for name in ["bus", "child"] {
    if svg.contains("href='#{name}'") { seen.add(" {name}") }
  }

  expect svg.contains("href='#ladle'") == (seen.contains(" ladle") and not svg.contains("#hand"))
  seen
}

const crowded: Str = """
  2:00 begin Go.
  2:00 bump Elbow.
  2:03 hurry Phone.
  2:20 linger 30m Bus stop.
  2:25 wait Thunder.
  2:30 hurry The BUS!
  2:33 wait Kettle.
  2:33 arrive Mei, by bus.
  """

test "every moment has a frame to read on the way there, and another on the way back" {
  set_time_limit(120s)
  frames = all(remembered.cook(crowded))
  held = frames.filter(frame => frame.tenths == 40).map(frame => summary(frame))
  mine: List<Text> = [
    "2:00 PM · NO. 1, PINK: Go. ladle",
    "2:00 PM · NO. 1, PINK: Elbow. startled",
    "2:03 PM · NO. 2, WHITE: Phone. ladle",
    "2:20 PM · NO. 3, GREEN: Bus stop. window",
    "2:25 PM · NO. 3, GREEN: Thunder. window",
    "2:30 PM · NO. 5, WHITE: The BUS! ladle bus",
    "2:33 PM · NO. 5, WHITE: Kettle. stove",
    "2:33 PM · NO. 5, WHITE: Mei, by bus. greeting bus child",
  ]

  // Four of her own follow mine, and then the harvest.
  expect held.size == 25 and held[..8] == mine
  expect held[12].ends_with("HARVEST: The cake is cool at last. greeting child")
  expect held[8..17].all(seen => seen.ends_with(" child") and not seen.contains("bus"))
  expect held[13..17] == held[8..12].reversed()
  expect held[17..].reversed() == mine.map(
    seen => seen.replace("Phone. ladle", "Phone. running").replace("! ladle", "! running")
  )

  // While she cooks, the child is there from the arrival on, and a bus only comes with its own
  // words.
  var has_come = false
  for frame in frames {
    seen = summary(frame)
    has_come = has_come or seen.contains("Mei")
    expect seen.ends_with(" child") == has_come
    expect not seen.trim_suffix(" child").ends_with(" bus")
      or seen.contains("BUS!")
      or seen.contains("Mei")
    expect not (seen.contains("Elbow. ladle") or seen.contains("stop. ladle"))
    if seen.contains("HARVEST") { break }
  }
}

test "a knock that has to wait for the ladle keeps its minute, and the clock doesn't go back" {
  set_time_limit(120s)
  day = remembered.cook("2:00 begin\n2:00 hurry\n2:00 hurry\n2:00 bump Elbow.")
  knock = day.scenes.find_where(scene => scene.event_count == 4) else panic("she knocks the tin")
  seen = all(day)[..knock + 2].map(frame => summary(frame))
  expect day.scenes[knock].time == clock.parse("2:01") + 12
  expect seen[knock] == "2:00 PM · NO. 3, GREEN: Elbow. startled"
  expect seen[..knock].all(one => one.starts_with("2:00") and not one.contains("Elbow"))
  expect seen[knock + 1].starts_with("2:01")
}

test "moments have their frames after the flame is out, and a child who walks brings no bus" {
  set_time_limit(120s)
  lines = "3:05 hurry Phone.\n3:10 bump Cat.\n3:25 linger Dusk.\n3:30 arrive Mei."
  frames = all(remembered.cook("{remembered.all_stuck}\n{lines}"))
  expect frames.filter(frame => frame.tenths == 40)[9..13].map(frame => summary(frame)) == [
    "3:05 PM · NO. 9, GREEN: Phone. running",
    "3:10 PM · NO. 9, GREEN: Cat. startled",
    "3:25 PM · NO. 9, GREEN: Dusk. window",
    "3:30 PM · HARVEST: Mei. greeting child",
  ]
}

test "a stripe with every flaw has room for them under its moment" {
  set_time_limit(120s)
  day = remembered.cook(remembered.every_flaw, seed: 9)
  scene = day.scenes.first_where(one => one.event_count == 4) else panic("she lingers")
  view = viewer.look(peeling(day, Piece { lowest: 0, highest: 1 }, scene, 100))
  expect view.lines_between(1040, 1200).join(" ") == story.caption(day, 1).mark
  expect view.misplaced_lines(Bounds { left: 52.0, top: 936.0, right: 788.0, bottom: 1076.0 }) == []
}
