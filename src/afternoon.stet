// An afternoon as someone remembers it, and the file that it's written in.
import unicode
import ./clock
import ./length { Minutes }

pub type Act = wait | hurry | linger(Minutes) | bump

pub data Memory { at: Int, words: Text }
pub data Interruption { at: Int, act: Act, words: Text }

// The interruptions are in order of time, and she pours at `beginning`. If the arrival wasn't
// written, the child can come no sooner than its time, and comes when she's ready.
pub data Afternoon {
  beginning: Memory,
  interruptions: List<Interruption>,
  arrival: Memory,
  is_arrival_written: Bool,
}

pub spec fn is_in_order(day: Afternoon) -> Bool {
  day.beginning.at <= day.arrival.at and every at, one in day.interruptions {
    day.beginning.at <= one.at <= day.arrival.at
      and (at == 0 or day.interruptions[at - 1].at <= one.at)
  }
}

pub table Problem | message: Str {
  bad_time        | "start with a time, such as 2:40 or 11:30am"
  unclear_time    | "say whether this is am or pm, as in 9:30am"
  bad_act         | "after the time, write begin, wait, hurry, linger, bump or arrive"
  bad_minutes     | "write how long she lingers as one word, from 1m to 360m"
  repeated        | "an afternoon has only one begin and one arrive"
  before_begin    | "this is earlier than begin"
  after_arrive    | "this is later than arrive"
  too_many        | "too many moments: an afternoon can have 24, besides begin and arrive"
}

pub data BadLine { number: Int, problem: Problem }

type Kind = begin | interrupt(Act) | arrive
data Line { number: Int, at: Int, kind: Kind, words: Text }

const most_interruptions = 24

table usual_words(kind: Kind) -> Str {
  :begin                 => "She pours the first pink, sure that it will be today."
  :interrupt(:wait)      => "She listens for the gate."
  :interrupt(:hurry)     => "A bus stops outside."
  :interrupt(:linger(_)) => "She lingers at the window."
  :interrupt(:bump)      => "She turns too quickly, and knocks the steamer."
  :arrive                => "A small hand comes over the edge of the table."
}

// Splits a line's words into its time, such as "2:40" or "9:30 am", and the rest.
fn split_time(words: [Str]) -> (Int, [Str]) {
  size = if words.get(1)?.lower_ascii() is some("am" | "pm") { 2 } else { 1 }
  time = clock.parse(words.first_items(size).join("")) catch e {
    match e {
      :malformed => fail Problem.bad_time
      :unclear => fail Problem.unclear_time
    }
  }

  (time, words[size..])
}

// Splits what follows the time into what she does, and my own words for it.
fn split_kind(words: [Str]) -> (Kind, [Str]) {
  name = words.first() else fail Problem.bad_act
  rest = words[1..]
  match name.lower_ascii() {
    "begin" => (:begin, rest)
    "wait" => (:interrupt(:wait), rest)
    "hurry" => (:interrupt(:hurry), rest)
    "linger" => {
      (minutes, own_words) = length.split(rest) else fail Problem.bad_minutes
      (:interrupt(:linger(minutes)), own_words)
    }
    "bump" => (:interrupt(:bump), rest)
    "arrive" => (:arrive, rest)
    else => fail Problem.bad_act
  }
}

fn parse_line(number: Int, text: Str) -> Line {
  all_words = text.words().list()
  (at, after_time) = split_time(all_words)
  (kind, own_words) = split_kind(after_time)
  words: Text = if own_words.is_empty() { usual_words(kind) } else { own_words.join(" ") }
  Line { number, at, kind, words }
}

fn is_line_end(c: Char) -> Bool { c is '\n' | '\r' | '\u{85}' | '\u{2028}' | '\u{2029}' }

// Returns the lines in order of time, leaving out blank ones and comments.
fn parse_lines(text: Str) -> List<Line> {
  var lines = List<Line>()
  plain = text.trim_prefix("\u{feff}").replace("\r\n", "\n")
  for index, raw in unicode.split_where(plain, is_line_end) {
    content = unicode.trim(raw)
    if content.is_empty() or content.starts_with("#") { continue }
    line = parse_line(index + 1, content) catch problem {
      fail BadLine { number: index + 1, problem }
    }

    lines.push(line)
  }

  lines.sorted_by(line => line.at)
}

// Returns the one line of this kind, or else the usual words at the usual time.
fn only(lines: [Line], kind: Kind, usual_time: Int) -> Memory {
  match lines.filter(line => line.kind == kind)[..] {
    [] => Memory { at: usual_time, words: usual_words(kind) }
    [line] => Memory { at: line.at, words: line.words }
    [_, second, ..] => fail BadLine { number: second.number, problem: :repeated }
  }
}

// Without a `begin`, she starts twenty minutes before the first interruption, and early enough to
// have the cake ready.
fn usual_start(lines: [Line]) -> Int {
  starts = lines.map(line => line.at - clock.minute * if line.kind == :arrive { 120 } else { 20 })
  starts.min() else (14 * clock.hour)
}

spec fn interruptions_in(lines: [Line]) -> [Interruption] {
  lines.flat_map(line => if line.kind is :interrupt(act) {
    [Interruption { at: line.at, act, words: line.words }]
  } else {
    []
  })
}

pub fn parse(text: Str) -> Afternoon uses nothing {
  // An afternoon that's accepted has every interruption that was read.
  claim if succeeds {
    parse_lines(text) returns lines and result.interruptions == interruptions_in(lines)
  }

  claim if succeeds { result.interruptions.size <= 24 }
  claim if succeeds { is_in_order(result) }

  lines = parse_lines(text)
  beginning = only(lines, :begin, usual_start(lines))
  arrival = only(lines, :arrive, lines.last()?.at else beginning.at)
  var interruptions = List<Interruption>()
  for at, line in lines {
    invariant interruptions.is_empty()
      or (at > 0 and interruptions[interruptions.size - 1].at <= lines[at - 1].at)
    invariant every place in 1..interruptions.size {
      interruptions[place - 1].at <= interruptions[place].at
    }

    if line.at < beginning.at { fail BadLine { number: line.number, problem: :before_begin } }
    if line.at > arrival.at { fail BadLine { number: line.number, problem: :after_arrive } }
    :interrupt(act) = line.kind else continue
    if interruptions.size == most_interruptions {
      fail BadLine { number: line.number, problem: :too_many }
    }

    interruptions.push(Interruption { at: line.at, act, words: line.words })
  }

  is_arrival_written = lines.any(line => line.kind == :arrive)
  Afternoon { beginning, interruptions, arrival, is_arrival_written }
}
