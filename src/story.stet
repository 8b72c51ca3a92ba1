// The captions, which pair each stripe's moment with the mark that it left.
import ./clock
import ./kitchen { Day }
import ./marks { Mark }
import ./peel
import ./tin { Stripe, cells_per_mm, color_of }

pub data Caption { stripe: Stripe, time: Int, words: Text, mark: Text }

fn mm(cells: Int) -> Text { "{cells.ceil_div(cells_per_mm)} mm" }

fn describe(mark: Mark) -> Text {
  match mark {
    :marbled(other, span) => "Marbled with the {color_of(other).name} for {mm(span)}."
    :pitted(pits) => "Drips from the lid left {pits.with_noun("pit", "pits")}."
    :slanted(rise) => {
      "Set on a slant, {mm(rise.abs())} higher on the {if rise > 0 { "right" } else { "left" }}."
    }
    :rippled => "Barely rippled."
    :levels_the_last => "It makes up for the one beneath."
    :level => "Level, and not a mark on it."
  }
}

pub fn caption(day: Day, stripe: Stripe) -> Caption {
  turn = day.pours[stripe].turn

  // What cuts a stripe short is the moment at which she pours the next.
  time = day.pours[if turn.manner == :cut_short { stripe + 1 } else { stripe }].time
  var mark = describe(marks.find(day.cake, stripe))
  if day.cake.beds[stripe].heights.has(none) { mark.add(" The two won't part.") }
  Caption { stripe, time, words: turn.words, mark }
}

// Returns the captions in the order that the hand comes to their stripes.
pub fn captions(day: Day) -> List<Caption> {
  var all = List<Caption>()
  for piece in peel.pieces(day.cake) {
    for stripe in reverse piece.lowest..=piece.highest { all.push(caption(day, stripe)) }
  }

  all
}

pub fn stripe_name(stripe: Stripe) -> Text { "No. {stripe + 1}, {color_of(stripe).name}" }

// Returns the lines that the command prints.
pub fn tell(day: Day) -> List<Text> {
  var lines: List<Text> = ["{clock.show(day.arrival.at).pad_start(8)}  {day.arrival.words}"]
  for each_caption in captions(day) {
    Caption { stripe, time, words, mark } = each_caption
    lines.push("{clock.show(time).pad_start(8)}  {words}")
    lines.push("          {stripe_name(stripe)}. {mark}")
  }

  lines
}
