// Reads how long she lingers from the front of a linger's words.
import unicode

// She can stay at the window for anything up to the whole afternoon, from noon to six.
pub type Minutes = Int where 1 <= it <= 360

const usual_minutes = 10

type Unit = seconds | minutes | hours

table unit_named(word: Str) -> Unit? {
  "s" or "sec" or "secs" or "second" or "seconds" => :seconds
  "m" or "min" or "mins" or "minute" or "minutes" => :minutes
  "h" or "hr" or "hrs" or "hour" or "hours" => :hours
  else                                      => none
}

// Returns the unit of time that the text starts with, after any spaces. Its name has to be followed
// by something that `is_in_word` rejects, so "hens" isn't "h".
fn leading_unit(text: Str, is_in_word: fn(Char) -> Bool) -> Unit? {
  (word, _) = unicode.split_prefix_where(unicode.trim(text), is_in_word)
  unit_named(word.lower_ascii())
}

// Whether this is a digit of any script, or a sign for a number, such as ½.
fn is_figure(c: Char) -> Bool { unicode.category(c) is :decimal_number | :other_number }

// Whether words that don't start with a proper length seem to give one anyway.
fn has_stray_length(text: Str) -> Bool {
  // Anywhere, a figure counts if minutes or hours follow it, as in "about 1½ hours". Most numbers
  // are just words, so this is the narrow rule that README.md gives.
  is_mentioned = unicode.split_where(text, is_figure)[1..].any(after_figure => {
    leading_unit(after_figure, unicode.is_letter) is some(:minutes | :hours)
  })

  // At the front, where a length belongs, a number in ASCII is probably a try at one, so more
  // counts. It may be alone ("45"), be in seconds ("30s"), end in a sign ("45-minute"), or have a
  // unit that runs on into another script ("45m雨").
  (number, rest) = unicode.split_prefix_where(text, c => c is '0'..='9' | '.' | '-' | '+' | '~')
  is_attempted = number.bytes.any(c => c.is_digit())
    and (rest.is_empty() or leading_unit(rest, c => unicode.script(c) == :latin) is not none)

  is_mentioned or is_attempted
}

// Reads a proper length, which is one word such as "12m".
fn proper_length(word: Str) -> Minutes? {
  Minutes.of(try word.lower_ascii().strip_suffix("m")?.to_int())
}

// Splits a linger's words into its length, such as "12m" or "for 12m", and my own words. Returns
// none if they give a length in any other way, since she would linger for the wrong time.
pub fn split(words: [Str]) -> (Minutes, [Str])? {
  after_for = if words.first()?.lower_ascii() is some("for") { words[1..] } else { words }
  if after_for.first() is some(word) and proper_length(word) is some(minutes) {
    return (minutes, after_for[1..])
  }

  if has_stray_length(after_for.join(" ")) { none } else { (usual_minutes, words) }
}
