// Holds crowded afternoons to the rules for stripes. It replays what she did in a steamer of its
// own, to learn when the cake had set, and shares no code with the plan or the kitchen.
import ./afternoon { Act, Interruption }
import ./clock
import ./kitchen { Day }
import ./remembered { Trouble }
import ./steamer { Steamer }
import ./story

// Returns whether the cake had set at each second, until the last stripe has.
fn replay(day: Day, seed: Int) -> List<Bool> {
  var steamer = Steamer.new(seed), had_set = List<Bool>(), away_until = 0, was_away = false
  for time in day.pours[0].time..day.harvest.at {
    had_set.push(steamer.tin.has_set() and not steamer.is_pouring())
    if time > day.pours[8].time and steamer.tin.has_set() { break }
    for event in day.events {
      is_call = event.cause is not :mine(:wait) | :hers
      if is_call and event.start == time { away_until = time }
      if event.time != time { continue }
      if event.cause is :mine(:linger(minutes)) { away_until = time + 60 * minutes }
      if event.cause == :mine(:bump) {
        steamer.knock_askew(if event.stripe % 2 == 1 { 11 } else { -11 })
      }
    }

    if day.pours.any(pour => pour.time == time) { steamer.tip_ladle() }
    if time >= away_until and (was_away or time % 61 == 0) { steamer.wipe_lid() }
    was_away = time < away_until
    steamer.tick()
  }

  expect steamer.tin.beds == day.cake.beds
  for x, column in steamer.tin.columns {
    expect column.cells.map(cell => cell.stripe)
      == day.cake.columns[x].cells.map(cell => cell.stripe)
  }

  had_set
}

table reserved(act: Act) -> Int {
  :wait  => 0
  :hurry => 2
  else   => 1
}

fn first_second(from: Int, until: Int, is_wanted: fn(Int) -> Bool) -> Int? {
  for time in from..until {
    if is_wanted(time) { return time }
  }

  none
}

data Past { began: Int, had_set: List<Bool>, last_pour: Int, back_at: Int = 0 }

fn Past.is_wet(self, time: Int) -> Bool {
  time <= @last_pour or @had_set.get(time - @began) == false
}

fn Past.is_free(self, time: Int) -> Bool { time >= @back_at and not @is_wet(time) }

fn expect_stripes_by_the_rules(day: Day, lines: [Interruption], seed: Int) {
  began = day.pours[0].time
  mine = day.events.filter(event => event.cause is :mine(_))
  var past = Past { began, had_set: replay(day, seed), last_pour: began }
  var has_spared_one = false
  for at, line in lines {
    (before, event) = (mine[at], mine[at + 1])
    (soonest, deadline) = (max(line.at, before.time), line.at + 60)
    used = event.stripe + 1 - event.ladles
    poured = day.pours[used..event.stripe + 1].map(pour => pour.time)
    past.last_pour = day.pours[used - 1].time
    if line.act != :wait { past.back_at = min(past.back_at, soonest) }

    // No moment may go short once she has spared a ladle for herself.
    has_spared_one = has_spared_one or day.pours[..used].any(pour => pour.manner == :quiet)
    var expected = List<Int>()
    if line.act != :hurry {
      kept = if line.act == :wait { lines[at..].sum(later => reserved(later.act)) } else { 0 }
      if first_second(soonest, deadline, time => past.is_free(time)) is some(time) {
        // A wait may take a ladle that's kept for later moments only if none of them then goes
        // short.
        takes_kept = line.act == :wait and used + kept >= 9 and event.ladles == 1
        if used + kept < 9 or takes_kept { expected = [time] }
        expect line.act == :wait or used < 9 or not has_spared_one
        has_spared_one = has_spared_one or takes_kept
      }
    } else if used == 8 or (used < 8 and past.is_wet(soonest) and event.ladles < 2) {
      expected = [max(soonest, past.last_pour + 24)].filter(time => time < deadline)
      expect day.pours[used - 1].manner != :quiet
      expect past.is_wet(soonest) or not has_spared_one
    } else if used < 8 {
      first = first_second(line.at - 210, soonest + 1, time => past.is_free(time))
        else panic("she poured two ladles on a wet stripe")
      expected = [first, max(soonest, first + 24)]
    } else {
      expect past.last_pour + 24 >= deadline or not has_spared_one
    }

    expect poured == expected
    needs_hands = line.act is :bump | :linger(_)
    expect event.time
      == max(soonest, day.pours[event.stripe].time + if needs_hands { 24 } else { 0 })
    if line.act is :linger(minutes) { past.back_at = event.time + 60 * minutes }
  }

  // Every ladle is some event's, and nothing comes between the two of a hurry.
  expect day.events.sum(event => event.ladles) == 9
  for stripe, pour in day.pours {
    if pour.manner == :ahead { expect day.cake.beds[stripe + 1].heights.has(none) }
  }
}

fn expect_kept(text: Str, seed: Int) {
  written = afternoon.parse(text)
  day = kitchen.cook(written, seed)
  expect_stripes_by_the_rules(day, written.interruptions, seed)

  // My words are numbers in brackets, and my lines are in order.
  printed = story.tell(day).filter(line => line.ends_with("]")).map(line => "{line.trim()}")
  expect printed.reversed()
    == text.lines().map(line => "{line.cut_text(" pm").0} pm  [{line.cut('[').1 else ""}")
  expect (day.events.map(event => event.at) + [day.harvest.at]).is_sorted()
}

// Most gaps are too short for a stripe to set, or only just long enough.
const gaps = [0, 1, 7, 0, 3, 6, 35, 2, 5, 8, 12, 4]

type GapIndex = Int where 0 <= it < gaps.size
type Crowd = List<(Trouble, GapIndex)> where it.size <= 24

fn text_of(crowd: [(Trouble, GapIndex)], arrival: u8?) -> Text {
  var lines = "1:00 pm begin [0]", time = 13 * clock.hour
  for at, (trouble, gap) in crowd {
    time = min(time + gaps[gap] * clock.minute, 19 * clock.hour)
    lines.add("\n{clock.show(time)} {trouble.act} [{at + 1}]")
  }

  if arrival is some(minutes) {
    lines.add("\n{clock.show(time + Int(minutes) * clock.minute)} arrive [25]")
  }

  lines
}

test "any crowded afternoon is kept as I wrote it" (crowd: Crowd, arrival: u8?, seed: u8) {
  set_time_limit(240s)
  expect_kept(text_of(crowd, arrival), seed)
}

test "24 moments of every kind are kept as I wrote them" {
  set_time_limit(240s)
  stride = each(1, 7)
  crowd =
    List.filled_by(24, at => (Trouble.all[at * stride % 5], GapIndex(at * stride % gaps.size)))
  expect_kept(text_of(crowd, 0), 9)
}

test "a ladle isn't spare if taking it leaves her free for a later moment, with none to pour" {
  set_time_limit(240s)
  crowd: List<(Trouble, GapIndex)> = [
    (:linger, 7),
    (:linger, 6),
    (:linger, 1),
    (:linger, 8),
    (:hurry, 7),
    (:linger, 7),
    (:linger, 5),
    (:wait, 5),
    (:bump, 10),
    (:linger, 5),
    (:wait, 6),
    (:wait, 7),
    (:glance, 11),
  ]
  expect_kept(text_of(crowd, none), 200)
}
