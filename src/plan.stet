// Shares the nine ladles out between my moments and her own small events.
import ./afternoon { Act, Afternoon }
import ./clock { minute }
import ./tin { stripe_count }

pub type Cause = mine(Act) | hers | arrival

// Something that's to happen in the minute that starts at `at`.
pub type Cue {
  pub at: Int,
  pub cause: Cause,
  pub words: Text,
  // Whether a ladle for it is known to leave enough for the later moments.
  is_promised: Bool = false,
}

// How long a stripe has been steaming when she's hurried into covering it.
pub const hurried_seconds = 210

pub const cooling_seconds = 20 * minute

// A generous guess at how long a stripe takes to set. It only decides where the quiet stripes go.
const setting_seconds = 10 * minute

const quiet_words: List<Text> = [
  "She sets out two cups, and then the good plate.",
  "Nothing on the road but the heat.",
  "She hums the first half of a song.",
  "She moves the small chair nearer to the table.",
  "The clock is right. She has checked.",
  "She rinses a spoon that was already clean.",
  "The light reaches the second row of tiles.",
  "She scrapes the bowl, and saves the spoon for someone.",
]

pub fn quiet_cue(at: Int, stripe: Int) -> Cue {
  Cue { at, cause: :hers, words: quiet_words[stripe - 1] }
}

// Returns my moments in order, from the first pour to the last before the arrival. The first pour
// is cued as a wait, since that also starts a stripe and leaves no mark.
pub fn cues(day: Afternoon) -> List<Cue> {
  [Cue { at: day.beginning.at, cause: :mine(:wait), words: day.beginning.words }]
    + day.interruptions.map(one => Cue { at: one.at, cause: :mine(one.act), words: one.words })
}

// Returns the same moments, with a promise to each that's known to take any ladles.
pub fn promise(mine: [Cue], ladles: [Int]) -> List<Cue> {
  List.filled_by(mine.size, at => Cue { ..mine[at], is_promised: ladles[at] > 0 })
}

pub fn arrival_cue(day: Afternoon) -> Cue {
  Cue { at: day.arrival.at, cause: :arrival, words: day.arrival.words }
}

// How many ladles a moment takes if there's room for it.
pub fn ladles_wanted(cause: Cause) -> Int {
  if cause == :mine(:hurry) { 2 } else { 1 }
}

// Whether there's a ladle for the first of these moments. A wait leaves no mark, so it gives way to
// the later moments that would, unless it was promised one.
pub fn has_ladle(coming: [Cue], ladles_left: Int) -> Bool {
  if coming[0].cause != :mine(:wait) or coming[0].is_promised { return ladles_left > 0 }
  marking = coming.filter(cue => cue.cause != :mine(:wait))
  ladles_left > marking.sum(cue => ladles_wanted(cue.cause))
}

// Whether it's time for the first of a hurry's two ladles, if she's free. It isn't if another
// moment will start a stripe before then, since the hurry will find that one wet.
pub fn is_hurry_near(coming: [Cue], ladles_left: Int, time: Int) -> Bool {
  for at, cue in coming {
    if cue.at > time + hurried_seconds { break }
    if cue.cause == :mine(:hurry) { return ladles_left >= 2 }
    if has_ladle(coming[at..], ladles_left) { break }
  }

  false
}

// The idle time after a moment, and how many quiet stripes she pours in it.
pub data Lull { start: Int, seconds: Int, stripes: Int = 0 }

// Guesses how long the first of these moments keeps her at the window.
fn seconds_away(coming: [Cue]) -> Int {
  :mine(:linger(minutes)) = coming[0].cause else return 0
  if coming[1..].first_where(cue => cue.cause != :mine(:wait)) is some(call)
      and call.at < coming[0].at + minutes * minute {
    return call.at - coming[0].at
  }

  (minutes + 1) * minute
}

// Guesses when she'll be free after the first of these moments, if it takes this many ladles.
fn free_after(coming: [Cue], ladles: Int, free_before: Int) -> Int {
  at = coming[0].at
  if ladles == 0 { return max(free_before, at + seconds_away(coming)) }
  if coming[0].cause != :mine(:hurry) {
    return max(free_before, at) + max(seconds_away(coming), setting_seconds)
  }

  covered_at = if ladles == 2 { max(free_before + hurried_seconds, at) } else { at }
  covered_at + setting_seconds * 3 / 2
}

// A quiet stripe goes in the roomiest lull. If it would hold up an interruption, it goes last.
fn add_quiet_stripe(edit lulls: [Lull]) {
  roomiest = lulls.find_max_by(lull => lull.seconds / (lull.stripes + 1))
    else panic("a lull follows the first pour")
  fits = lulls[roomiest].seconds / (lulls[roomiest].stripes + 1) >= setting_seconds
  lulls[if fits { roomiest } else { lulls.size - 1 }].stripes += 1
}

// Returns the lull after each of my moments, and shares out among them the ladles that mine leave.
pub fn lulls_after(day: Afternoon, ladles: [Int]) -> List<Lull> {
  var mine = cues(day)
  if day.is_arrival_written { mine.push(arrival_cue(day)) }

  var lulls = List<Lull>(), free_at = day.beginning.at
  for at, taken in ladles {
    free_at = free_after(mine[at..], taken, free_at)
    next_due = match ladles.get(at + 1) {
      none => day.arrival.at - cooling_seconds
      some(2) => mine[at + 1].at - hurried_seconds
      some(_) => mine[at + 1].at
    }

    lulls.push(Lull { start: free_at, seconds: max(next_due - free_at, 0) })
  }

  for _ in ladles.sum()..stripe_count { add_quiet_stripe(edit lulls) }
  lulls
}

// Moves the last quiet stripe before one of my moments to somewhere after it.
pub fn put_off(edit lulls: List<Lull>, moment: Int) {
  latest = lulls[..moment].find_last_where(lull => lull.stripes > 0)
    else panic("only an earlier stripe can be in a moment's way")
  lulls[latest].stripes -= 1
  add_quiet_stripe(edit lulls[moment..])
}

// Returns the times at which her own stripes are due.
pub fn quiet_times(lulls: [Lull]) -> List<Int> {
  lulls.flat_map(lull => {
    List.filled_by(lull.stripes, step => lull.start + lull.seconds * step / lull.stripes)
  })
}
