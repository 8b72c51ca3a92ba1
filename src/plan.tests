import ./clock

// When her own stripes are due, if my moments take these ladles.
fn dues(text: Str, ladles: [Int]) -> Text {
  quiet_times(lulls_after(afternoon.parse(text), ladles)).map(due => clock.show(due)).join(", ")
}

test "quiet stripes fill a long wait" {
  expect dues("1:00 begin\n4:40 bump", [1, 1])
    == "1:10 pm, 1:40 pm, 2:10 pm, 2:40 pm, 3:10 pm, 3:40 pm, 4:10 pm"
}

test "quiet stripes don't hold up an interruption" {
  expect dues("1:00 begin\n1:15 bump\n1:30 wait", [1, 1, 1]).starts_with("1:40 pm")
}

test "a lull starts when she's back from the window, and only a wait leaves her there" {
  expect dues("1:00 begin\n1:01 linger 90m\n1:20 wait", [1, 0, 0]).starts_with("2:32 pm")
  expect dues("1:00 begin\n1:01 linger 90m\n1:20 bump", [1, 0, 1]).starts_with("1:30 pm")
}

test "a wait leaves a ladle for each later linger and bump, and two for each hurry" {
  coming = cues(afternoon.parse("2:00 wait\n2:10 bump\n2:20 wait\n2:30 hurry\n2:40 linger"))[1..]
  expect has_ladle(coming, 5) and not has_ladle(coming, 4)
  expect has_ladle(coming[1..], 1) and not has_ladle(coming[1..], 0)
}
