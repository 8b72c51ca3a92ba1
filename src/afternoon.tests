import ./clock { hour, minute }
import ./remembered { Steps }

test "reads each kind of line, in any order" {
  text =
    "# Sunday\r\n4:00 arrive Mei!\n\n2:50  Linger 7m  The   rain.\n2:20 pm hurry\n1:00 begin Go."
  expect parse(text) == Afternoon {
    beginning: Memory { at: 13 * hour, words: "Go." },
    interruptions: [
      Interruption { at: 14 * hour + 20 * minute, act: :hurry, words: "A bus stops outside." },
      Interruption { at: 14 * hour + 50 * minute, act: :linger(7), words: "The rain." },
    ],
    arrival: Memory { at: 16 * hour, words: "Mei!" },
    is_arrival_written: true,
  }
}

test "lines that end in a bare carriage return aren't lost" {
  moments = [Interruption { at: 14 * hour + 20 * minute, act: :hurry, words: "Bus." }]
  first = each("# Sunday", "2:00 begin Go.")
  expect parse("{first}\r2:20 hurry Bus.\r").interruptions == moments
}

const endings = ["\n", "\r\n", "\r", "\u{85}", "\u{2028}", "\u{2029}"]

type Ending = Int where 0 <= it < endings.size

test "each line that I see is read, and counted, however it ends" (
  steps: Steps,
  ends: [Ending; 10],
) {
  plain = "# Sunday\n" + remembered.text(steps)
  var text = ""
  for at, line in plain.lines() { text.add(line + endings[ends[at]]) }

  expect parse(text) == parse(plain) and parse(text).interruptions.size == steps.size
  expect parse(text + "soon") fails BadLine { number: steps.size + 3, problem: :bad_time }
}

test "any time is read as it's meant, or refused if that isn't clear" {
  zeros = each("", "0")
  for hours in 1..24 {
    for minutes in 0..60 {
      written = "{zeros}{hours}:{minutes.zero_pad(2)}"
      meant = match hours {
        1..=6 => some(hours + 12)
        7..=11 => none
        else => some(hours)
      }

      expect_time(written, meant, minutes)
      if hours <= 12 {
        for am in ["am", " AM"] { expect_time(written + am, hours % 12, minutes) }
        for pm in ["PM", " pm"] { expect_time(written + pm, hours % 12 + 12, minutes) }
      }
    }
  }
}

fn expect_time(written: Str, hours: Int?, minutes: Int) {
  day = parse("# Sunday\n{written} begin") catch e {
    expect hours is none and e.number == 2 and e.problem.message.contains("am or pm")
    return
  }

  expect hours is some(meant) and day.beginning.at == meant * hour + minutes * minute
}

test "words aren't mistaken for a length" {
  words = each(
    "Mum rings",
    "warm rain",
    "3 crows land",
    "m",
    "2nd bus",
    "2 mères",
    "...hours",
    "half an hour",
    "1:30",
  )
  expect parse("3:00 linger {words}").interruptions
    == [Interruption { at: 15 * hour, act: :linger(10), words }]
}

test "a length that can't be read is refused, and not taken for words" {
  rest = each("45min Rain.", "1h", "30 minutes", "30m, rain", "45")
  expect parse("3:00 linger {rest}") fails BadLine { number: 1, problem: :bad_minutes }
}

test "a fraction, a range or a length that comes after other words is refused" {
  words = each(
    "1/2 hour Rain.",
    "1½ hours",
    "1,5h",
    "40–45m",
    "about 45m",
    "40 to 45 minutes",
    "at the window for 45 minutes",
  )
  expect parse("3:00 linger {words}") fails BadLine { number: 1, problem: :bad_minutes }
}

test "a length can be in capitals, like the rest of the line" {
  expect parse("3:00PM LINGER 30M RAIN").interruptions
    == [Interruption { at: 15 * hour, act: :linger(30), words: "RAIN" }]
}

test "she lingers for 45m if that's what I write" {
  expect parse("3:00 linger for 45m Rain.").interruptions
    == [Interruption { at: 15 * hour, act: :linger(45), words: "Rain." }]
}

// Ways that someone might write a unit of time, and its seconds.
const units = [
  ("m", 60),
  ("min", 60),
  ("mins", 60),
  ("minute", 60),
  ("minutes", 60),
  ("h", 3600),
  ("hr", 3600),
  ("hours", 3600),
  ("s", 1),
  ("seconds", 1),
]

test "she lingers for as long as I say, or I'm told that she can't" (count: u8) {
  (unit, seconds) = each(units)
  spelling = if each(false, true) { unit.upper_ascii() } else { unit }
  lead_in = each("", "for ", "FOR ")
  about = each("", "~")
  gap = each("", " ", "-", "\u{a0}")
  after = each("", " Rain.", ", rain", "\u{3000}雨", "雨")
  length = "{about}{count}{gap}{spelling}"
  day = parse("3:00 linger {lead_in}{length}{after}") catch e {
    expect e == BadLine { number: 1, problem: :bad_minutes }
    return
  }

  expect day.interruptions[0].act is :linger(minutes) and minutes * minute == count * seconds
  expect not day.interruptions[0].words.contains(length)
}

// The parts of a phrase such as "1½ hours,", and whether each can be part of a length.
const figures = [
  ("0", true),
  ("45", true),
  ("1,5", true),
  ("40–49", true),
  ("1/2", true),
  ("½", true),
  ("1¾", true),
  ("⅒", true),
  ("¹\u{2044}₂", true),
  ("٤٥", true),
  ("４５", true),
  ("an", false),
  ("45 or so", false),
]

const gaps = [
  ("", true),
  (" ", true),
  (" \t ", true),
  ("\u{a0}", true),
  ("-", false),
  (". ", false),
]

const nouns = [
  ("m", true),
  ("min", true),
  ("mins", true),
  ("minute", true),
  ("minutes", true),
  ("h", true),
  ("hr", true),
  ("hrs", true),
  ("hour", true),
  ("hours", true),
  ("M", true),
  ("mInUTeS", true),
  ("Hours", true),
  ("s", false),
  ("seconds", false),
  ("mi", false),
  ("hens", false),
]

const sequels = [
  ("", true),
  (" of rain", true),
  (").", true),
  ("30", true),
  ("\u{200f}", true),
  ("t", false),
  ("ères", false),
  ("雨", false),
]

// Calls `check` with every such phrase, and whether it gives minutes or hours in figures.
fn each_phrase(check: fn(Str, Bool)) {
  for (figure, is_figure) in figures {
    for (gap, is_gap) in gaps {
      for (noun, is_unit) in nouns {
        for (sequel, ends_unit) in sequels {
          check("{figure}{gap}{noun}{sequel}", is_figure and is_gap and is_unit and ends_unit)
        }
      }
    }
  }
}

fn as_read(text: Str) -> Text { text.words().list().join(" ") }

test "a linger with no length is refused just when its words have minutes or hours in figures" {
  before = each("about ", "(", "for all of ", "3 hens and 2 men, ", "חלון\u{200f}")
  each_phrase((phrase, is_length) => {
    day = parse("3:00 linger {before}{phrase}") catch e {
      expect is_length and e == BadLine { number: 1, problem: :bad_minutes }
      return
    }

    expect not is_length
      and day.interruptions
        == [Interruption { at: 15 * hour, act: :linger(10), words: as_read(before + phrase) }]
  })
}

test "she never lingers the usual ten minutes if my words start with minutes or hours in figures" {
  lead_in = each("", "for ")
  each_phrase((phrase, is_length) => {
    day = parse("3:00 linger {lead_in}{phrase}") catch _ { return }
    expect not is_length or day.interruptions[0].act == :linger(45)
  })
}

test "my words are free after a proper length, and on any other line" {
  start = each("linger 10m", "linger for 45m", "begin", "wait", "hurry", "bump", "arrive")
  each_phrase((phrase, _) => {
    day = parse("3:00 {start} {phrase}")
    told = [day.beginning.words, day.arrival.words] + day.interruptions.map(one => one.words)
    expect told.has(as_read(phrase))
  })
}

test "every length that's allowed is read exactly, with or without for" {
  lead_in = each("", "for ", "For ", "fOR\t ")
  (after, words) =
    each((" Rain.", "Rain."), (" for luck", "for luck"), ("", usual_words(:interrupt(:linger(1)))))
  for minutes in 1..=360 {
    expect parse("3:00 linger {lead_in}{minutes}m{after}").interruptions
      == [Interruption { at: 15 * hour, act: :linger(minutes), words }]
  }
}

test "a length that's refused is refused after for too" {
  rest = each("0m", "361m", "2.5m", "45", "45min Rain.", "1 hour", "30m, rain")
  expect parse("3:00 linger for {rest}") fails BadLine { number: 1, problem: :bad_minutes }
}

test "only the one word for can lead up to a length" {
  words = each("for for 45m", "forty 45m", "for45m")
  expect parse("3:00 linger {words}") fails BadLine { number: 1, problem: :bad_minutes }
}

test "for stays in my words unless it's between linger and a length" {
  words =
    each("for", "For a while", "for 3 crows", "for 45 Rain", "for for 45", "forty 45", "for45")
  expect parse("3:00 linger {words}").interruptions
    == [Interruption { at: 15 * hour, act: :linger(10), words }]
  expect parse("3:00 wait for 45m").interruptions[0].words == "for 45m"
}

test "she begins in good time if the file doesn't say when" {
  expect parse("").beginning.at == 14 * hour
  expect parse("3:20 bump").beginning.at == 15 * hour
  expect parse("3:20 bump\n4:00 arrive").beginning.at == 14 * hour
}

test "a bad line is refused by its number" {
  (text, number, problem) = each(
    ("\nsoon hurry", 2, Problem.bad_time),
    ("2:00", 1, Problem.bad_act),
    ("2:00 dance", 1, Problem.bad_act),
    ("2:00 linger 0m", 1, Problem.bad_minutes),
    ("2:00 linger 361m", 1, Problem.bad_minutes),
    ("2:00 linger 2.5m", 1, Problem.bad_minutes),
    ("2:00 linger 99999999999999999999m", 1, Problem.bad_minutes),
    ("2:00 begin\n2:10 begin", 2, Problem.repeated),
    ("2:00 begin\n1:59 wait", 2, Problem.before_begin),
    ("2:00 begin\n1:00 arrive", 2, Problem.before_begin),
    ("4:01 wait\n4:00 arrive", 1, Problem.after_arrive),
  )
  expect parse(text) fails BadLine { number, problem }
}

test "24 moments are accepted besides begin and arrive, and no more" {
  full = "2:00 begin\n4:00 arrive\n" + "3:00 {each("hurry", "wait")}\n".repeat(24)
  expect parse(full).interruptions.size == 24
  expect parse(full + "3:30 bump") fails BadLine { number: 27, problem: :too_many }
}

test "any text is read or refused" (before: Text, after: Text) {
  _ = parse("{before}2:00 linger {after}") catch _ { return }
}
