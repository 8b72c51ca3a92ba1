// Plays frames one after another in a single picture, and then starts again.
import markup

// `tenths` is how long the frame stays, in tenths of a second.
pub data Frame { picture: Html, tenths: Int }

// Shows its parent for one part of each loop. Html has no way to put a value in an animation's
// timing, so this goes unescaped, and must take nothing but numbers.
fn show_between(from: Int, to: Int, total: Int) -> Html {
  times = [from, to].map(tenths => (F64(tenths) / F64(total)).to_fixed(5)).join(";")
  markup.any_html("""
    <animate attributeName='display' values='none;inline;none' keyTimes='0;{times}'
      calcMode='discrete' dur='{total * 100}ms' repeatCount='indefinite'/>
    """)
}

// A viewer that can't animate shows just the last frame.
pub fn play(frames: [Frame]) -> Html uses markup.any_html {
  total = frames.sum(frame => frame.tenths)
  var groups = List<Html>(), elapsed = 0
  for at, frame in frames {
    still: Literal = if at == frames.size - 1 { "inline" } else { "none" }
    timing = show_between(elapsed, elapsed + frame.tenths, total)
    groups.push("<g display='{still}'>{timing}{frame.picture}</g>")
    elapsed += frame.tenths
  }

  "{groups}"
}

test "each frame begins as the one before it ends" {
  svg = play([Frame { picture: "", tenths: 10 }, Frame { picture: "", tenths: 30 }]).xml()
  expect svg.contains("'0;0.00000;0.25000'") and svg.contains("'0;0.25000;1.00000'")
  expect svg.count("dur='4000ms'") == 2 and svg.count("display='inline'") == 1
}

test "each picture is shown in its own part of the loop, and the last is the still" {
  svg = play([Frame { picture: "one", tenths: 10 }, Frame { picture: "two", tenths: 30 }]).xml()
  [_, first, last] = svg.split_text("<g ").list()[..] else panic("each frame has a group")
  expect first.contains("'0;0.00000;0.25000'") and first.ends_with("one</g>")
  expect last.starts_with("display='inline'") and last.ends_with("two</g>")
}
