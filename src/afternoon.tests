import ./clock { hour, minute }
import ./remembered { Steps }

test "reads each kind of line, in any order" {
  text =
    "# Sunday\r\n4:00 arrive Mei!\n\n2:50  Linger 7m  The   rain.\n2:20 pm hurry\n1:00 begin Go."
  expect parse(text) == Afternoon {
    beginning: Memory { at: 13 * hour, words: "Go." },
    interruptions: [
      Interruption { at: 14 * hour + 20 * minute, act: :hurry, words: "A bus stops outside." },
      Interruption { at: 14 * hour + 50 * minute, act: :linger(7), words: "The rain." },
    ],
    arrival: Memory { at: 16 * hour, words: "Mei!" },
    is_arrival_written: true,
  }
}

test "lines that end in a bare carriage return aren't lost" {
  moments = [Interruption { at: 14 * hour + 20 * minute, act: :hurry, words: "Bus." }]
  first = each("# Sunday", "2:00 begin Go.")
  expect parse("{first}\r2:20 hurry Bus.\r").interruptions == moments
}

const endings = ["\n", "\r\n", "\r", "\u{85}", "\u{2028}", "\u{2029}"]

type Ending = Int where 0 <= it < endings.size

test "each line that I see is read, and counted, however it ends" (
  steps: Steps,
  ends: [Ending; 10],
) {
  plain = "# Sunday\n" + remembered.text(steps)
  var text = ""
  for at, line in plain.lines() { text.add(line + endings[ends[at]]) }

  expect parse(text) == parse(plain) and parse(text).interruptions.size == steps.size
  expect parse(text + "soon") fails BadLine { number: steps.size + 3, problem: :bad_time }
}

test "any time is read as it's meant, or refused if that isn't clear" {
  zeros = each("", "0")
  for hours in 1..24 {
    for minutes in 0..60 {
      written = "{zeros}{hours}:{minutes.zero_pad(2)}"
      meant = match hours {
        1..=6 => some(hours + 12)
        7..=11 => none
        else => some(hours)
      }

      expect_time(written, meant, minutes)
      if hours <= 12 {
        for am in ["am", " AM"] { expect_time(written + am, hours % 12, minutes) }
        for pm in ["PM", " pm"] { expect_time(written + pm, hours % 12 + 12, minutes) }
      }
    }
  }
}

fn expect_time(written: Str, hours: Int?, minutes: Int) {
  day = parse("# Sunday\n{written} begin") catch e {
    expect hours is none and e.number == 2 and e.problem.message.contains("am or pm")
    return
  }

  expect hours is some(meant) and day.beginning.at == meant * hour + minutes * minute
}

test "she begins in good time if the file doesn't say when" {
  expect parse("").beginning.at == 14 * hour
  expect parse("3:20 bump").beginning.at == 15 * hour
  expect parse("3:20 bump\n4:00 arrive").beginning.at == 14 * hour
}

test "a bad line is refused by its number" {
  (text, number, problem) = each(
    ("\nsoon hurry", 2, Problem.bad_time),
    ("2:00", 1, Problem.bad_act),
    ("2:00 dance", 1, Problem.bad_act),
    ("2:00 linger 0m", 1, Problem.bad_minutes),
    ("2:00 linger 361m", 1, Problem.bad_minutes),
    ("2:00 linger 2.5m", 1, Problem.bad_minutes),
    ("2:00 linger 99999999999999999999m", 1, Problem.bad_minutes),
    ("2:00 begin\n2:10 begin", 2, Problem.repeated),
    ("2:00 begin\n1:59 wait", 2, Problem.before_begin),
    ("2:00 begin\n1:00 arrive", 2, Problem.before_begin),
    ("4:01 wait\n4:00 arrive", 1, Problem.after_arrive),
  )
  expect parse(text) fails BadLine { number, problem }
}

test "24 moments are accepted besides begin and arrive, and no more" {
  full = "2:00 begin\n4:00 arrive\n" + "3:00 {each("hurry", "wait")}\n".repeat(24)
  expect parse(full).interruptions.size == 24
  expect parse(full + "3:30 bump") fails BadLine { number: 27, problem: :too_many }
}

test "any text is read or refused" (before: Text, after: Text) {
  _ = parse("{before}2:00 linger {after}") catch _ { return }
}
