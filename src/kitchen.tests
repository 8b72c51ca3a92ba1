import ./clock
import ./peel
import ./remembered { Steps, from_two }
import ./tin { width }

// Runs an afternoon as far as my last moment, with none of her own stripes.
fn rehearsed(text: Str, seed: Int = 1) -> Kitchen {
  rehearse(plan.cues(afternoon.parse(text)), [], seed).kitchen
}

fn set_stripes(tin: Tin, x: Int) -> List<Int> {
  tin.columns[x].cells[..tin.columns[x].set_count].map(cell => Int(cell.stripe))
}

test "an undisturbed afternoon gives nine level stripes, which all peel" {
  day = remembered.cook("")
  for x in 0..width {
    expect set_stripes(day.cake, x) == List.filled_by(90, y => y / 10)
  }

  expect peel.pieces(day.cake).size == 9
}

test "moments with room between them happen on time" {
  day = remembered.cook("2:00 begin\n2:15 hurry a\n2:40 linger 15m b\n3:00 bump c\n5:00 arrive")
  remembered_pours = day.pours[1..].filter(pour => pour.manner != :quiet)
  expect remembered_pours.map(pour => clock.show(pour.time))
    == ["2:11 pm", "2:15 pm", "2:40 pm", "3:00 pm"]
  expect clock.show(day.harvest.at) == "5:00 pm"
}

test "when no lull has room, her own stripes go last and the child waits" {
  day = remembered.cook(
    "2:00 begin\n2:19 wait a\n2:38 wait b\n2:57 wait c\n3:16 wait d\n3:45 arrive"
  )
  expect day.events[1..5].map(event => "{clock.show(day.pours[event.stripe].time)} {event.words}")
    == ["2:19 pm a", "2:38 pm b", "2:57 pm c", "3:16 pm d"]
  expect clock.show(day.harvest.at) == "4:18 pm"
}

test "a hurried stripe has set at the walls, and is stuck in the middle" {
  day = remembered.cook("2:00 begin\n2:15 hurry")
  heights = day.cake.beds[2].heights
  expect heights[0] == 20 and heights[width / 2] is none and heights[width - 1] == 20
}

test "the rules hold through any afternoon" (steps: Steps, seed: u8) {
  set_time_limit(120s)
  day = remembered.cook(remembered.text(steps), seed)
  expect day.cake.has_set()

  // What has set in one scene is still there in the next.
  for at in 1..day.scenes.size {
    gap = day.scenes[at].time - day.scenes[at - 1].time
    expect gap > 0 or (gap == 0 and day.scenes[at].event is not none)
    for x in 0..width {
      before = set_stripes(day.scenes[at - 1].steamer.tin, x)
      expect set_stripes(day.scenes[at].steamer.tin, x).first_items(before.size) == before
    }
  }

  // Each piece holds a full ladle of each of its stripes, and nothing else.
  for piece in peel.pieces(day.cake) {
    var counts = [0; 9]
    for x in 0..width {
      for cell in piece.cells(day.cake, x) { counts[cell.stripe] += 1 }
    }

    for stripe, count in counts {
      expect count == if piece.lowest <= stripe <= piece.highest { 1440 } else { 0 }
    }
  }

  // Only a hurry sticks two stripes together.
  for piece in peel.pieces(day.cake) {
    for stripe in piece.lowest + 1..=piece.highest {
      expect day.events.first_where(event => event.stripe == stripe)?.cause == :mine(:hurry)
    }
  }
}

test "a hurry covers a stripe at three and a half minutes, and an early child waits for the cake" {
  day = remembered.cook("2:00 begin\n2:10 hurry\n2:11 arrive")
  expect day.pours[2].time - day.pours[1].time == 210

  done = day.scenes.last_where(scene => scene.doing == :tending) else panic("she tends the cake")
  expect done.steamer.tin.has_set() and done.steamer.tin.beds.size == 9
  expect day.harvest.at == done.time + 20 * minute
}

test "she's at the window from when the ladle is empty, for just as long as I wrote" {
  set_time_limit(120s)
  day = remembered.cook("2:00 begin\n2:10 linger 1m\n2:20 linger\n2:35 linger 21m\n2:56 wait")
  for at, minutes in [1, 10, 21] {
    (poured, next) = (day.pours[at + 1].time, day.pours[at + 2].time)
    last_seen = day.scenes.last_where(scene => scene.doing == :at_window and scene.time <= next)
    expect last_seen?.time == poured + 24 + 60 * minutes
  }

  // By then the stripe has set, so she pours the next as soon as she's back.
  expect day.pours[4].time == day.pours[3].time + 24 + 60 * 21
}

// Whether a drop falls on wet batter by 2:15, when these lines follow "2:00 begin".
fn is_dripped_on(lines: Str, seed: Int) -> Bool {
  rehearsed(from_two("{lines}, 2:15 wait"), seed).steamer.traces.any(one => one.was_dripped_on)
}

const minutes_from_the_ladle = [
  "2:00 linger 1m",
  "2:05 linger 1m",
  "2:10 linger 1m",
  "2:02 hurry, 2:02 linger 1m",
  "2:10 bump, 2:10 linger 1m",
  "2:10 linger 1m, 2:11 wait",
  "2:10 linger 1m, 2:11 bump",
  "2:10 linger 1m, 2:11 hurry, 2:11 linger 1m",
]

type MinuteFromTheLadle = Int where 0 <= it < minutes_from_the_ladle.size

test "one minute at the window is safe if it starts as a ladle empties" (
  at: MinuteFromTheLadle,
  seed: Int,
) {
  set_time_limit(120s)
  expect not is_dripped_on(minutes_from_the_ladle[at], seed)
}

test "one minute isn't safe if it starts later, or runs into another" {
  expect is_dripped_on(each("2:02 linger 1m", "2:10 linger 1m, 2:11 linger 1m"), 9)
}

test "each stripe's bed is where the cake had set as the ladle tipped" {
  var kitchen = Kitchen.new(0, [], 1)
  for stripe, seconds in [600, 210, 24, 900, 330, 60, 900, 390, 24] {
    before = copy kitchen.steamer.tin
    kitchen.tip_ladle(:rushed)
    for _ in 0..seconds { kitchen.spend_second() }
    for x, column in before.columns {
      has_set = column.cells.size == set_stripes(before, x).size
      expect kitchen.steamer.tin.beds[stripe].heights[x]
        == if has_set { column.cells.size } else { none }
    }
  }
}

// Minutes and seconds after two o'clock.
fn after_two(time: Int) -> Text { "{time / 60 - 14 * 60}:{(time % 60).zero_pad(2)}" }

// When each of these lines happens after "2:00 begin", and to which stripe. The first sets at
// 2:05:17.
fn happenings(lines: Str) -> Text {
  kitchen = rehearsed(from_two(lines))
  kitchen.events[1..].map(event => "{after_two(event.time)} No. {event.stripe + 1}").join(", ")
}

test happenings {
  "2:04 wait"                          => "4:00 No. 1"
  "2:05 wait"                          => "5:17 No. 2"
  "2:05 bump, 2:05 wait"               => "5:41 No. 2, 5:41 No. 2"
  "2:00 wait, 2:00 linger"             => "0:00 No. 1, 0:24 No. 1"
  "2:00 linger, 2:09 wait, 2:10 wait"  => "0:24 No. 1, 9:00 No. 1, 10:24 No. 2"
  "2:00 linger, 2:09 wait, 2:09 bump"  => "0:24 No. 1, 9:00 No. 1, 9:24 No. 2"
  "2:05 hurry"                         => "5:00 No. 2"
  "2:06 hurry"                         => "6:00 No. 3"
  "2:00 linger, 2:09 hurry"            => "0:24 No. 1, 9:24 No. 3"
  "2:00 hurry, 2:00 hurry, 2:00 hurry" => "0:24 No. 2, 0:48 No. 3, 0:48 No. 3"
  "2:00 hurry, 2:00 hurry, 2:01 hurry" => "0:24 No. 2, 0:48 No. 3, 1:12 No. 4"
}

test "a wait that can't have a ladle joins the one that's poured ahead of a hurry" {
  kitchen = rehearsed(from_two("2:08 wait, 2:10 hurry" + ", 2:11 bump".repeat(6)))
  expect kitchen.pours.map(pour => after_two(pour.time)) == ["0:00", "6:30", "10:00"]
  expect kitchen.events[..3].map(event => event.stripe) == [0, 1, 2]
}

// The first letter of each pour's manner, when these lines follow "2:00 begin".
fn manners(lines: Str) -> Text {
  day = remembered.cook(from_two(lines))
  day.pours.map(pour => pour.manner.name[..1]).join("")
}

test "her own stripes take the ladles that mine leave, and keep out of their way" {
  set_time_limit(120s)
  (lines, expected) = each(
    // A moment that joins a stripe leaves its ladle for the lull.
    ("3:30 wait, 3:31 bump, 3:32 wait", "pqqqqqqqp"),
    ("3:30 bump, 3:31 wait", "pqqqqqqqp"),
    // Hers don't cost the wait its stripe, though they leave just one ladle for the hurry.
    ("3:30 wait, 3:33 hurry", "pqqqqqqpr"),
    // On top of five of hers, the wait's stripe wouldn't have set in time for the bump.
    ("3:10 wait, 3:16 bump", "pqqqqppqq"),
  )
  expect manners(lines) == expected
}

test "an arrival is early only in a minute before the one in which the cake is cool" {
  set_time_limit(120s)
  cool_at = remembered.cook(remembered.all_stuck).harvest.at
  expect cool_at % minute > 0

  on_time = remembered.cook("{remembered.all_stuck}\n{clock.show(cool_at)} arrive Mei.")
  expect on_time.harvest == Memory { at: cool_at, words: "Mei." }
  expect on_time.events.all(event => event.cause != :arrival)

  early = remembered.cook("{remembered.all_stuck}\n{clock.show(cool_at - minute)} arrive Mei.")
  expect early.harvest == Memory { at: cool_at, words: "The cake is cool at last." }
  expect early.events.last() is some(event) and event.words == "Mei." and event.stripe == 8
}

test "an early child joins the newest stripe, and she leaves the window to cook on" {
  day = remembered.cook("2:00 begin\n2:10 linger 90m\n2:30 arrive Mei.")
  expect day.events[2..4].map(event => (after_two(event.time), event.cause, event.stripe))
    == [("30:00", :arrival, 1), ("30:00", :hers, 2)]
}

test "a child who finds the cake cool doesn't wait for a lingering to end" {
  set_time_limit(120s)
  day = remembered.cook("{remembered.all_stuck}\n3:40 linger 90m\n3:45 arrive Mei.")
  expect day.harvest == Memory { at: clock.parse("3:45"), words: "Mei." }
}

test "a ladle that's saved and left over goes to a wait, unless that would cost another moment" {
  set_time_limit(120s)
  (lines, expected) = each(
    ("2:10 wait", [1, 1, 1]),
    // The first bump would find this one's stripe wet.
    ("2:18 wait", [1, 0, 1]),
  )
  cues = plan.cues(afternoon.parse("2:00 begin\n{lines}\n" + "2:20 bump\n".repeat(8)))
  alone = rehearse(cues, [], 1)
  expect share_ladles(cues, alone, 1).ladles_taken()[..3] == expected
}

test "a saved ladle that a later wait takes isn't left over" {
  set_time_limit(120s)
  waits = "2:10 wait, 2:20 wait, 2:30 wait, 2:40 wait, 2:50 wait, 3:00 wait, 3:10 wait"
  day = remembered.cook(from_two("{waits}, 3:20 bump, 3:21 bump, 3:35 wait"))
  expect day.events[7..].map(event => event.ladles) == [0, 1, 0, 1]
}
