// The captions, which pair each stripe's moments with the marks that they left.
import ./clock
import ./kitchen { Day, Event }
import ./marks { Mark }
import ./tin { Stripe, cells_per_mm, color_of, is_firm, stripe_count, width }

// The latest event is first. The lower stripe of a hurry may have none.
pub data Caption { stripe: Stripe, events: List<Event>, mark: Text }

fn mm(cells: Int) -> Text { "{cells.ceil_div(cells_per_mm)} mm" }

fn describe(mark: Mark) -> Text {
  match mark {
    :marbled(other, span) => "Marbled with the {color_of(other).name} for {mm(span)}."
    :pitted(pits) => "Drips from the lid left {pits.with_noun("pit", "pits")}."
    :slanted(rise) => {
      "Set on a slant, {mm(rise.abs())} higher on the {if rise > 0 { "right" } else { "left" }}."
    }
    :rippled => "Barely rippled."
    :levels_the_last => "It makes up for the one beneath."
    :level => "Level, and not a mark on it."
  }
}

// Every caption, printed or drawn, takes its marks from here.
fn marks_on(day: Day, stripe: Stripe) -> List<Mark> {
  // No stripe is called slanted unless it has a bump among its moments.
  claim every mark in result {
    mark is not :slanted(_)
      or any event in day.events { event.stripe == stripe and event.cause == :mine(:bump) }
  }

  // One that has is called slanted just when its ends are 2 mm apart, unless it's marbled with the
  // one above and the knock came too late to tip it.
  claim if any event in day.events { event.stripe == stripe and event.cause == :mine(:bump) } {
    (result[result.size - 1] is :slanted(_))
      == ((marks.top(day.cake, stripe, width - 1) - marks.top(day.cake, stripe, 0)).abs() >= 4
        and (day.traces[stripe].was_tipped or marks.marbled_columns(day.cake, stripe) == 0))
  }

  has_bump = day.events.any(event => event.stripe == stripe and event.cause == :mine(:bump))
  marks.find(day.cake, stripe, day.traces[stripe], has_bump)
}

fn flaws(day: Day, stripe: Stripe) -> Text {
  marks_on(day, stripe).map(mark => describe(mark)).join(" ")
}

pub fn caption(day: Day, stripe: Stripe) -> Caption {
  claim result.stripe == stripe
  claim result.events == day.events.filter(event => event.stripe == stripe).reversed()
  claim result.mark
    == flaws(day, stripe) + if is_firm(day.cake.beds[stripe]) { "" } else { " The two won't part." }

  events = day.events.filter(event => event.stripe == stripe).reversed()
  var mark = flaws(day, stripe)
  if day.cake.beds[stripe].is_stuck() { mark.add(" The two won't part.") }
  Caption { stripe, events, mark }
}

proof fn lowest_come_first(events: [Event], stripe: Int) {
  require every at, event in events {
    every earlier in 0..at { events[earlier].stripe <= event.stripe }
  }

  claim events.filter(event => event.stripe >= stripe)
    == events.filter(event => event.stripe == stripe)
      + events.filter(event => event.stripe >= stripe + 1)

  if events.size > 0 { lowest_come_first(events[..events.size - 1], stripe) }
}

// Returns the captions in the order that the hand comes to their stripes.
pub fn captions(day: Day) -> List<Caption> {
  // There's one for each stripe, from the top down, and between them they run the day backward.
  claim result.size == stripe_count
  claim every at, one in result { one == caption(day, stripe_count - 1 - at) }
  claim result.flat_map(one => one.events) == day.events.reversed()

  var all = List<Caption>()
  for stripe in reverse 0..stripe_count {
    invariant all.size == stripe_count - stripe
    invariant every at, one in all { one == caption(day, stripe_count - 1 - at) }
    invariant all.flat_map(one => one.events)
      == day.events.filter(event => event.stripe >= stripe).reversed()

    proof lowest_come_first(day.events, stripe)
    all.push(caption(day, stripe))
  }

  all
}

pub fn stripe_name(stripe: Stripe) -> Text { "No. {stripe + 1}, {color_of(stripe).name}" }

fn timed(time: Int, words: Str) -> Text { "{clock.show(time).pad_start(8)}  {words}" }

// Returns the lines that the command prints.
pub fn tell(day: Day) -> List<Text> uses nothing {
  var lines: List<Text> = [timed(day.harvest.at, day.harvest.words)]
  for one in captions(day) {
    for event in one.events { lines.push(timed(event.at, event.words)) }
    lines.push("          {stripe_name(one.stripe)}. {one.mark}")
  }

  lines
}
