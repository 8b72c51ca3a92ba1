import ./peel
import ./remembered { Steps }
import ./tin { Tin }
import ./traces { Dent, Traces }

test describe {
  :marbled(2, 78)  => "Marbled with the green for 39 mm."
  :marbled(3, 1)   => "Marbled with the pink for 1 mm."
  :pitted(1)       => "Drips from the lid left 1 pit."
  :pitted(6)       => "Drips from the lid left 6 pits."
  :slanted(10)     => "Set on a slant, 5 mm higher on the right."
  :slanted(-7)     => "Set on a slant, 4 mm higher on the left."
  :rippled         => "Barely rippled."
  :levels_the_last => "It makes up for the one beneath."
  :level           => "Level, and not a mark on it."
}

// These two measure a cake as someone would with a ruler, and not as src/marks.stet does. A cell is
// half a millimeter, and column 0 is on the left.
fn measured_slant(cake: Tin, stripe: Int) -> Text {
  [left, right] = [0, 143].map(x => {
    cake.columns[x].cells.find_last_where(cell => cell.stripe <= stripe) else panic("it's bare")
  })[..] else panic("a tin has two ends")

  (side, cells) = if left > right { ("left", left - right) } else { ("right", right - left) }
  "Set on a slant, {(cells + 1) / 2} mm higher on the {side}."
}

fn measured_marbling(cake: Tin, stripe: Int, other: Int) -> Text {
  columns = cake.columns.count(column => {
    not column.cells
      .map(cell => cell.stripe)
      .filter(one => one == stripe or one == other)
      .is_sorted()
  })

  "Marbled with the {["pink", "white", "green"][other % 3]} for {(columns + 1) / 2} mm."
}

fn expect_true_of_the_cells(day: Day) {
  for one in captions(day) {
    stripe = one.stripe
    match one.events.last()?.cause {
      none => expect one.mark == measured_marbling(day.cake, stripe, stripe + 1)
      some(:mine(:hurry)) => {
        expect one.mark == measured_marbling(day.cake, stripe, stripe - 1) + " The two won't part."
      }
      some(:mine(:bump)) => expect one.mark == measured_slant(day.cake, stripe)
      else => expect one.mark == flaws(day, stripe)
    }
  }
}

test "an eventful day is told with each flaw's side and size" {
  day = remembered.cook(remembered.eventful)
  expect_true_of_the_cells(day)
  expect tell(day).map(line => "{line.trim()}") == [
    "3:00 pm  Child.",
    "2:20 pm  Cups.",
    "No. 9, green. Level, and not a mark on it.",
    "2:05 pm  Taxi.",
    "No. 8, white. Marbled with the pink for 32 mm. The two won't part.",
    "No. 7, pink. Marbled with the white for 32 mm.",
    "1:50 pm  Dog.",
    "No. 6, green. Set on a slant, 5 mm higher on the left.",
    "1:35 pm  Bus.",
    "No. 5, white. Marbled with the pink for 38 mm. The two won't part.",
    "No. 4, pink. Marbled with the white for 38 mm.",
    "1:20 pm  Elbow.",
    "No. 3, green. Set on a slant, 5 mm higher on the right.",
    "1:10 pm  Window.",
    "No. 2, white. Drips from the lid left 6 pits.",
    "1:00 pm  First.",
    "No. 1, pink. Level, and not a mark on it.",
  ]
}

test "after two knocks in a row, the second wedge runs out before it reaches the wall" {
  day = remembered.cook("1:00 begin\n1:10 bump\n1:20 bump", seed: 0)
  expect not day.cake.columns[0].cells.any(cell => cell.stripe == 2)
  expect caption(day, 2).mark == "Set on a slant, 5 mm higher on the right."
  expect_true_of_the_cells(day)
}

test "the day runs backward, and each mark is on the stripe of its moment" (
  steps: Steps,
  seed: u8,
) {
  set_time_limit(120s)
  day = remembered.cook(remembered.text(steps, remembered.room), seed)
  expect_true_of_the_cells(day)
  all = captions(day)
  expect all.map(one => Int(one.stripe)) == [8, 7, 6, 5, 4, 3, 2, 1, 0]
  expect all.flat_map(one => one.events).map(event => -event.at).is_sorted()
  expect all[8].events.map(event => timed(event.at, event.words)) == [" 1:00 pm  first"]
  expect all[8].mark == describe(:level)
  expect peel.pieces(day.cake).size == 9 - steps.count(step => step.trouble == :hurry)

  for at, step in steps {
    expect tell(day).count(line => line.ends_with("moment {at}")) == 1
    event = day.events.first_where(one => one.words == "moment {at}") else panic("it happened")
    own = all.filter(one => event.stripe - event.ladles < one.stripe <= event.stripe)
    expect own.size == step.trouble.stripes
    for one in own {
      [mark] = marks_on(day, one.stripe)[..] else panic("a moment left two marks")
      expect match step.trouble {
        :hurry => mark is :marbled(_, _)
        :linger => mark is :pitted(_)
        :bump => mark is :slanted(_)
        :wait | :glance => mark is :level | :levels_the_last
      }
    }
  }

  for one in all.filter(one => day.pours[one.stripe].manner == :quiet) {
    expect marks_on(day, one.stripe)[..] is [:level | :levels_the_last]
  }
}

test "the lid is blamed for the hollows that its drips made, and not for marbling's or a knock's" {
  set_time_limit(120s)
  (lines, has_drips) = each(
    ("2:20 wait\n2:21 bump", false),
    ("2:20 wait\n2:22 bump", false),
    ("2:20 wait\n2:23 hurry", false),
    ("2:20 linger\n2:25 hurry", true),
  )
  day = remembered.cook("2:00 begin\n{lines}", seed: 9)
  dents = List.filled_by(144, x => Dent { x, height: 30 })
  hollows = pits_in(marks.find(day.cake, 2, Traces { was_dripped_on: true, dents }, has_bump: true))
  pits = pits_in(marks_on(day, 2))

  // The lid drips in six places.
  expect pits < hollows and pits <= 6 and (pits > 0) == has_drips
  expect caption(day, 2).mark.contains("Drips from the lid") == has_drips
}

fn pits_in(found: [Mark]) -> Int {
  found.sum(mark => if mark is :pitted(pits) { pits } else { 0 })
}

test "a bump on another stripe doesn't make this one slanted" {
  set_time_limit(120s)
  text = "2:00 begin\n2:07 bump\n2:12 linger 1m\n2:17 bump\n2:21 hurry\n2:25 linger"
  day = remembered.cook(text, seed: 9)
  expect measured_slant(day.cake, 3) == "Set on a slant, 2 mm higher on the left."
  expect marks_on(day, 3)[..] is [:marbled(_, _), :pitted(_)]
}

test "a stripe is measured for a slant even if its bump came too late to tip it" {
  set_time_limit(120s)
  text = "2:00 begin\n2:01 hurry\n2:02 linger\n2:08 hurry\n2:15 bump\n2:15 linger\n2:21 hurry"
  day = remembered.cook(text, seed: 9)
  expect not day.traces[2].was_tipped
  expect caption(day, 2).mark.contains(measured_slant(day.cake, 2))
}

test "a stripe that's rushed, knocked and left has all four sentences" {
  day = remembered.cook(remembered.every_flaw, seed: 9)
  starts = caption(day, 1).mark.split_text(". ").map(sentence => "{sentence.first_bytes(7)}")
  expect starts == ["Marbled", "Drips f", "Set on ", "The two"]
}

test "nine stripes that are stirred together are marbled, and neither pitted nor slanted" {
  set_time_limit(120s)
  day = remembered.cook(remembered.all_stuck, seed: 9)
  for stripe in 0..9 { expect marks_on(day, stripe)[..] is [:marbled(_, _)] }
}
