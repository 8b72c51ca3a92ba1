import ./clock
import ./remembered { Steps }

fn dues(text: Str) -> List<Text> {
  turns(afternoon.parse(text)).map(turn => clock.show(turn.due))
}

test "there are nine turns, and every moment has its own, in order" (steps: Steps) {
  var expected: List<Text> = ["first"]
  for at, step in steps { expected.grow_by(step.trouble.stripes, "moment {at}") }

  all = turns(afternoon.parse(remembered.text(steps)))
  expect all.size == 9 and all[0].words == "first"
  expect all.map(turn => turn.words).filter(words => not quiet_words.has(words)) == expected
  for at, turn in all {
    if turn.manner == :cut_short { expect all[at + 1].manner == :rushed }
  }
}

test "quiet stripes fill a long wait" {
  expect dues("1:00 begin\n4:40 bump").join(", ")
    == "1:00 pm, 1:10 pm, 1:40 pm, 2:10 pm, 2:40 pm, 3:10 pm, 3:40 pm, 4:10 pm, 4:40 pm"
}

test "quiet stripes don't hold up an interruption" {
  expect dues("1:00 begin\n1:15 bump\n1:30 wait")[..3] == ["1:00 pm", "1:15 pm", "1:30 pm"]
}
