// Afternoons for other tests, as the text that a user would write.
import ./afternoon
import ./clock
import ./kitchen { Day }

pub fn cook(written: Str, seed: Int = 1) -> Day { kitchen.cook(afternoon.parse(written), seed) }

// Returns an afternoon of "2:00 begin" and then these lines, which are separated by commas.
pub fn from_two(lines: Str) -> Text { "2:00 begin, {lines}".replace(", ", "\n") }

pub table Trouble | act: Str     | stripes: Int {
  wait            | "wait"       | 1
  hurry           | "hurry"      | 2
  glance          | "linger 1m"  | 1
  linger          | "linger 12m" | 1
  bump            | "bump"       | 1
}

// An interruption, and how many minutes after the one before it comes.
pub data Step { trouble: Trouble, gap: GapMinutes }
pub type GapMinutes = Int where 0 <= it <= 45
pub type Steps = List<Step> where it.sum(step => step.trouble.stripes) <= 8

// With at least this many minutes in each gap, there's room for every moment.
pub const room = 20

// The afternoon begins at 1:00, and each moment's words are "moment" and its position.
pub fn text(steps: [Step], least_gap: Int = 0) -> Text {
  var lines = "1:00 begin first\n", time = 13 * clock.hour
  for at, step in steps {
    time += max(step.gap, least_gap) * clock.minute
    lines.add("{clock.show(time)} {step.trouble.act} moment {at}\n")
  }

  lines
}

// An afternoon with every kind of mark, and its own words for each stripe. The knocks tip the tin
// opposite ways, and the second hurry is on a slant.
pub const eventful: Str = """
  1:00 begin First.
  1:10 linger 8m Window.
  1:20 bump Elbow.
  1:35 hurry Bus.
  1:50 bump Dog.
  2:05 hurry Taxi.
  2:20 wait Cups.
  3:00 arrive Child.
  """

// All nine stripes come away as one, and none is her own.
pub const all_stuck: Str = """
  2:00 begin
  2:01 hurry
  2:02 hurry
  2:03 hurry
  2:04 hurry
  2:05 hurry
  2:06 hurry
  2:07 hurry
  2:08 hurry
  """

// The second stripe has every kind of flaw.
pub const every_flaw: Str = "2:00 begin\n2:03 hurry\n2:03 bump\n2:04 linger"
