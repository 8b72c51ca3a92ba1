// The captions, which pair each stripe's moment with the mark that it left.
import ./clock
import ./kitchen { Day }
import ./marks { Mark }
import ./peel
import ./plan
import ./tin { Stripe, cells_per_mm, color_of, is_firm, stripe_count }

pub data Caption { stripe: Stripe, time: Int, words: Text, mark: Text }

fn mm(cells: Int) -> Text { "{cells.ceil_div(cells_per_mm)} mm" }

fn describe(mark: Mark) -> Text {
  match mark {
    :marbled(other, span) => "Marbled with the {color_of(other).name} for {mm(span)}."
    :pitted(pits) => "Drips from the lid left {pits.with_noun("pit", "pits")}."
    :slanted(rise) => {
      "Set on a slant, {mm(rise.abs())} higher on the {if rise > 0 { "right" } else { "left" }}."
    }
    :rippled => "Barely rippled."
    :levels_the_last => "It makes up for the one beneath."
    :level => "Level, and not a mark on it."
  }
}

pub fn caption(day: Day, stripe: Stripe) -> Caption {
  // It has the words of the stripe's own moment, and a time that's no earlier.
  claim result.stripe == stripe and result.words == day.pours[stripe].turn.words
  claim plan.cue_of(day.pours[stripe].turn).at <= result.time <= day.arrival.at
  claim day.pours[stripe].time <= result.time
  claim day.pours.get(stripe + 1) is none or result.time <= day.pours[stripe + 1].time
  claim result.mark
    == describe(marks.find(day.cake, stripe))
      + if is_firm(day.cake.beds[stripe]) { "" } else { " The two won't part." }

  turn = day.pours[stripe].turn

  // What cuts a stripe short is the moment at which she pours the next.
  time = day.pours[if turn.manner == :cut_short { stripe + 1 } else { stripe }].time
  var mark = describe(marks.find(day.cake, stripe))
  if day.cake.beds[stripe].heights.has(none) { mark.add(" The two won't part.") }
  Caption { stripe, time, words: turn.words, mark }
}

// Returns the captions in the order that the hand comes to their stripes.
pub fn captions(day: Day) -> List<Caption> {
  // There's one for each stripe, from the top down, and the clock never goes forward.
  claim result.size == stripe_count
  claim every at, one in result { one == caption(day, stripe_count - 1 - at) }
  claim every at in 1..result.size { result[at].time <= result[at - 1].time }

  var all = List<Caption>()
  pieces = peel.pieces(day.cake)
  for lifted, piece in pieces {
    invariant all.size == if lifted == 0 { 0 } else { stripe_count - pieces[lifted - 1].lowest }

    for stripe in reverse piece.lowest..piece.highest + 1 {
      invariant all.size == stripe_count - stripe
      invariant every at, one in all { one == caption(day, stripe_count - 1 - at) }
      invariant all.is_empty() or day.pours[stripe].time <= all[all.size - 1].time

      all.push(caption(day, stripe))
    }
  }

  all
}

pub fn stripe_name(stripe: Stripe) -> Text { "No. {stripe + 1}, {color_of(stripe).name}" }

// Returns the lines that the command prints.
pub fn tell(day: Day) -> List<Text> uses nothing {
  var lines: List<Text> = ["{clock.show(day.arrival.at).pad_start(8)}  {day.arrival.words}"]
  for each_caption in captions(day) {
    Caption { stripe, time, words, mark } = each_caption
    lines.push("{clock.show(time).pad_start(8)}  {words}")
    lines.push("          {stripe_name(stripe)}. {mark}")
  }

  lines
}
