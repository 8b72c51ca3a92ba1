// How a linger's length is read, through the whole of `parse`.
import ./afternoon { BadLine, Interruption, parse }
import ./clock { hour, minute }

const refusal = BadLine { number: 1, problem: :bad_minutes }

fn lingering(minutes: Int, words: Str) -> List<Interruption> {
  [Interruption { at: 15 * hour, act: :linger(minutes), words }]
}

test "every length that's allowed is read exactly, with or without for, in any capitals" {
  lead_in = each("", "for ", "For ", "fOR\t ")
  (after, words) =
    each((" Rain.", "Rain."), (" for luck", "for luck"), ("", "She lingers at the window."))
  for minutes in 1..=360 {
    expect parse("3:00 linger {lead_in}{minutes}m{after}").interruptions
      == lingering(minutes, words)
  }

  expect parse("3:00PM LINGER 30M RAIN").interruptions == lingering(30, "RAIN")
}

test "a length that's written any other way is refused, and not taken for words" {
  lead_in = each("", "for ")
  words = each(
    // These are out of range, or aren't whole minutes in one word.
    "0m",
    "361m",
    "2.5m",
    "45min Rain.",
    "30m, rain",
    "30 minutes",
    "1h",
    "1 hour",
    // These are fractions and ranges.
    "1/2 hour Rain.",
    "1½ hours",
    "1,5h",
    "40–45m",
    "40 to 45 minutes",
    // These come after other words. Only the one word "for" can lead up to a length.
    "about 45m",
    "at the window for 45 minutes",
    "for for 45m",
    "forty 45m",
    "for45m",
    // These are lengths only because they come first.
    "45",
    "30 seconds",
    "45-minute wait",
    "45m雨",
  )
  expect parse("3:00 linger {lead_in}{words}") fails refusal
}

test "words aren't mistaken for a length, and keep their for" {
  words = each(
    "Mum rings",
    "warm rain",
    "3 crows land",
    "m",
    "2nd bus",
    "2 mères",
    "...hours",
    "half an hour",
    "1:30",
    "for",
    "For a while",
    "for 3 crows",
    "for 45 Rain",
    "for for 45",
    "forty 45",
    "for45",
    // These would be lengths if their numbers came first.
    "about 30 seconds",
    "a 45-minute wait",
    "about 45m雨",
  )
  expect parse("3:00 linger {words}").interruptions == lingering(10, words)
  expect parse("3:00 wait for 45m").interruptions[0].words == "for 45m"
}

// Ways that someone might write a unit of time, and its seconds.
const units = [
  ("m", 60),
  ("min", 60),
  ("mins", 60),
  ("minute", 60),
  ("minutes", 60),
  ("h", 3600),
  ("hr", 3600),
  ("hours", 3600),
  ("s", 1),
  ("seconds", 1),
]

test "she lingers for as long as I say, or I'm told that she can't" (count: u8) {
  (unit, seconds) = each(units)
  spelling = if each(false, true) { unit.upper_ascii() } else { unit }
  lead_in = each("", "for ", "FOR ")
  about = each("", "~")
  gap = each("", " ", "-", "\u{a0}")
  after = each("", " Rain.", ", rain", "\u{3000}雨", "雨")
  length = "{about}{count}{gap}{spelling}"
  day = parse("3:00 linger {lead_in}{length}{after}") catch e {
    expect e == refusal
    return
  }

  expect day.interruptions[0].act is :linger(minutes) and minutes * minute == count * seconds
  expect not day.interruptions[0].words.contains(length)
}

// The parts of a phrase such as "1½ hours,", and whether each can be part of a length.
const figures = [
  ("0", true),
  ("45", true),
  ("1,5", true),
  ("40–49", true),
  ("1/2", true),
  ("½", true),
  ("1¾", true),
  ("⅒", true),
  ("¹\u{2044}₂", true),
  ("٤٥", true),
  ("４５", true),
  ("an", false),
  ("45 or so", false),
]

const gaps = [
  ("", true),
  (" ", true),
  (" \t ", true),
  ("\u{a0}", true),
  ("-", false),
  (". ", false),
]

const nouns = [
  ("m", true),
  ("min", true),
  ("mins", true),
  ("minute", true),
  ("minutes", true),
  ("h", true),
  ("hr", true),
  ("hrs", true),
  ("hour", true),
  ("hours", true),
  ("M", true),
  ("mInUTeS", true),
  ("Hours", true),
  ("s", false),
  ("seconds", false),
  ("mi", false),
  ("hens", false),
]

const sequels = [
  ("", true),
  (" of rain", true),
  (").", true),
  ("30", true),
  ("\u{200f}", true),
  ("t", false),
  ("ères", false),
  ("雨", false),
]

// Calls `check` with every such phrase, and whether it gives minutes or hours in figures.
fn each_phrase(check: fn(Str, Bool)) {
  for (figure, is_figure) in figures {
    for (gap, is_gap) in gaps {
      for (noun, is_unit) in nouns {
        for (sequel, ends_unit) in sequels {
          check("{figure}{gap}{noun}{sequel}", is_figure and is_gap and is_unit and ends_unit)
        }
      }
    }
  }
}

fn as_read(text: Str) -> Text { text.words().list().join(" ") }

test "a linger with no length is refused just when its words have minutes or hours in figures" {
  before = each("about ", "(", "for all of ", "3 hens and 2 men, ", "חלון\u{200f}")
  each_phrase((phrase, is_length) => {
    day = parse("3:00 linger {before}{phrase}") catch e {
      expect is_length and e == refusal
      return
    }

    expect not is_length and day.interruptions == lingering(10, as_read(before + phrase))
  })
}

test "she never lingers the usual ten minutes if my words start with minutes or hours in figures" {
  lead_in = each("", "for ")
  each_phrase((phrase, is_length) => {
    day = parse("3:00 linger {lead_in}{phrase}") catch _ { return }
    expect not is_length or day.interruptions[0].act == :linger(45)
  })
}

test "my words are free after a proper length, and on any other line" {
  start = each("linger 10m", "linger for 45m", "begin", "wait", "hurry", "bump", "arrive")
  each_phrase((phrase, _) => {
    day = parse("3:00 {start} {phrase}")
    told = [day.beginning.words, day.arrival.words] + day.interruptions.map(one => one.words)
    expect told.has(as_read(phrase))
  })
}
