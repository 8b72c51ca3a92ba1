// An afternoon as someone remembers it, and the file that it's written in.
import unicode
import ./clock

// She can stay at the window for anything up to the whole afternoon, from noon to six.
pub type Minutes = Int where 1 <= it <= 360

pub type Act = wait | hurry | linger(Minutes) | bump

pub data Memory { at: Int, words: Text }
pub data Interruption { at: Int, act: Act, words: Text }

// The interruptions are in order of time, and she pours at `beginning`. If the arrival wasn't
// written, the child can come no sooner than its time, and comes when she's ready.
pub data Afternoon {
  beginning: Memory,
  interruptions: List<Interruption>,
  arrival: Memory,
  is_arrival_written: Bool,
}

pub spec fn is_in_order(day: Afternoon) -> Bool {
  day.beginning.at <= day.arrival.at and every at, one in day.interruptions {
    day.beginning.at <= one.at <= day.arrival.at
      and (at == 0 or day.interruptions[at - 1].at <= one.at)
  }
}

pub table Problem | message: Str {
  bad_time        | "start with a time, such as 2:40 or 11:30am"
  unclear_time    | "say whether this is am or pm, as in 9:30am"
  bad_act         | "after the time, write begin, wait, hurry, linger, bump or arrive"
  bad_minutes     | "write how long she lingers as one word, from 1m to 360m"
  repeated        | "an afternoon has only one begin and one arrive"
  before_begin    | "this is earlier than begin"
  after_arrive    | "this is later than arrive"
  too_many        | "too many moments: an afternoon can have 24, besides begin and arrive"
}

pub data BadLine { number: Int, problem: Problem }

type Kind = begin | interrupt(Act) | arrive
data Line { number: Int, at: Int, kind: Kind, words: Text }

const usual_linger = 10
const most_interruptions = 24

table usual_words(kind: Kind) -> Str {
  :begin                 => "She pours the first pink, sure that it will be today."
  :interrupt(:wait)      => "She listens for the gate."
  :interrupt(:hurry)     => "A bus stops outside."
  :interrupt(:linger(_)) => "She lingers at the window."
  :interrupt(:bump)      => "She turns too quickly, and knocks the steamer."
  :arrive                => "A small hand comes over the edge of the table."
}

fn is_minutes_or_hours(word: Str) -> Bool {
  word is "m" | "min" | "mins" | "minute" | "minutes" | "h" | "hr" | "hrs" | "hour" | "hours"
}

fn is_unit_of_time(word: Str) -> Bool {
  is_minutes_or_hours(word) or word is "s" | "sec" | "secs" | "second" | "seconds"
}

// Whether the text starts as "45min", "1.5 hours" or a bare "45" does, and "3 crows" doesn't.
fn starts_with_length(text: Str) -> Bool {
  (number, rest) = unicode.split_prefix_where(text, c => c is '0'..='9' | '.' | '-' | '+' | '~')
  (unit, _) = unicode.split_prefix_where(unicode.trim(rest), c => unicode.script(c) == :latin)
  number.bytes.any(c => c.is_digit()) and (rest.is_empty() or is_unit_of_time(unit.lower_ascii()))
}

// Whether this is a digit of any script, or a sign for a number, such as ½.
fn is_figure(c: Char) -> Bool { unicode.category(c) is :decimal_number | :other_number }

// Whether the text has minutes or hours in figures anywhere, as "about 1½ hours" does, and
// "3 hens" doesn't.
fn mentions_length(text: Str) -> Bool {
  unicode.split_where(text, is_figure)[1..].any(after_figure => {
    (word, _) = unicode.split_prefix_where(unicode.trim(after_figure), unicode.is_letter)
    is_minutes_or_hours(word.lower_ascii())
  })
}

// Takes a length such as "12m" or "for 12m" from the front of the words, if there is one. One
// that's written any other way is refused, or she would linger for the wrong time.
fn take_minutes(edit words: Deque<Text>) -> Minutes {
  has_for = words.first()?.lower_ascii() is some("for")
  rest = words.map(word => word)[if has_for { 1 } else { 0 }..].join(" ")
  if not starts_with_length(rest) {
    if mentions_length(rest) { fail Problem.bad_minutes }
    return usual_linger
  }

  if has_for { _ = words.pop_front() }
  length = words[0].lower_ascii()
  number = length.strip_suffix("m")?.to_int() else fail Problem.bad_minutes
  _ = words.pop_front()
  Minutes.of(number) else fail Problem.bad_minutes
}

fn take_time(edit words: Deque<Text>) -> Int {
  var text = words.pop_front() else fail Problem.bad_time
  if words.first()?.lower_ascii() is some("am" | "pm") and words.pop_front() is some(suffix) {
    text.add(suffix)
  }

  clock.parse(text) catch e {
    match e {
      :malformed => fail Problem.bad_time
      :unclear => fail Problem.unclear_time
    }
  }
}

fn parse_line(number: Int, text: Str) -> Line {
  var words = Deque<Text>()
  for word in text.words() { words.push_back(word) }
  at = take_time(edit words)
  name = words.pop_front() else fail Problem.bad_act
  kind: Kind = match name.lower_ascii() {
    "begin" => :begin
    "wait" => :interrupt(:wait)
    "hurry" => :interrupt(:hurry)
    "linger" => :interrupt(:linger(take_minutes(edit words)))
    "bump" => :interrupt(:bump)
    "arrive" => :arrive
    else => fail Problem.bad_act
  }

  own_words = words.map(word => word).join(" ")
  Line { number, at, kind, words: if own_words.is_empty() { usual_words(kind) } else { own_words } }
}

fn is_line_end(c: Char) -> Bool { c is '\n' | '\r' | '\u{85}' | '\u{2028}' | '\u{2029}' }

// Returns the lines in order of time, leaving out blank ones and comments.
fn parse_lines(text: Str) -> List<Line> {
  var lines = List<Line>()
  plain = text.trim_prefix("\u{feff}").replace("\r\n", "\n")
  for index, raw in unicode.split_where(plain, is_line_end) {
    content = unicode.trim(raw)
    if content.is_empty() or content.starts_with("#") { continue }
    line = parse_line(index + 1, content) catch problem {
      fail BadLine { number: index + 1, problem }
    }

    lines.push(line)
  }

  lines.sorted_by(line => line.at)
}

// Returns the one line of this kind, or else the usual words at the usual time.
fn only(lines: [Line], kind: Kind, usual_time: Int) -> Memory {
  match lines.filter(line => line.kind == kind)[..] {
    [] => Memory { at: usual_time, words: usual_words(kind) }
    [line] => Memory { at: line.at, words: line.words }
    [_, second, ..] => fail BadLine { number: second.number, problem: :repeated }
  }
}

// Without a `begin`, she starts twenty minutes before the first interruption, and early enough to
// have the cake ready.
fn usual_start(lines: [Line]) -> Int {
  starts = lines.map(line => line.at - clock.minute * if line.kind == :arrive { 120 } else { 20 })
  starts.min() else (14 * clock.hour)
}

spec fn interruptions_in(lines: [Line]) -> [Interruption] {
  lines.flat_map(line => if line.kind is :interrupt(act) {
    [Interruption { at: line.at, act, words: line.words }]
  } else {
    []
  })
}

pub fn parse(text: Str) -> Afternoon uses nothing {
  // An afternoon that's accepted has every interruption that was read.
  claim if succeeds {
    parse_lines(text) returns lines and result.interruptions == interruptions_in(lines)
  }

  claim if succeeds { result.interruptions.size <= 24 }
  claim if succeeds {
    every one in result.interruptions { result.beginning.at <= one.at <= result.arrival.at }
  }

  claim if succeeds { result.interruptions.map(one => one.at).is_sorted() }
  claim if succeeds { is_in_order(result) }

  lines = parse_lines(text)
  beginning = only(lines, :begin, usual_start(lines))
  arrival = only(lines, :arrive, lines.last()?.at else beginning.at)
  var interruptions = List<Interruption>()
  for line in lines {
    if line.at < beginning.at { fail BadLine { number: line.number, problem: :before_begin } }
    if line.at > arrival.at { fail BadLine { number: line.number, problem: :after_arrive } }
    :interrupt(act) = line.kind else continue
    if interruptions.size == most_interruptions {
      fail BadLine { number: line.number, problem: :too_many }
    }

    interruptions.push(Interruption { at: line.at, act, words: line.words })
  }

  is_arrival_written = lines.any(line => line.kind == :arrive)
  Afternoon { beginning, interruptions, arrival, is_arrival_written }
}
