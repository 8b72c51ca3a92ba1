// Times of day, which are counted in seconds from midnight.

pub const minute = 60
pub const hour = 60 * minute

// A time that's `unclear` could be in the morning or at night.
pub type BadTime = malformed | unclear

// Reads a time such as 2:40, 14:40 or 11:30am. Without am or pm, 12:00 to 6:59 are after noon, and
// 7:00 to 11:59 are unclear.
pub fn parse(text: Str) -> Int {
  lower = text.lower_ascii()
  is_morning = lower.ends_with("am")
  has_suffix = is_morning or lower.ends_with("pm")
  (hour_digits, rest) = lower[..lower.size - if has_suffix { 2 } else { 0 }].cut(':')
  minute_digits = rest else fail BadTime.malformed
  hours = hour_digits.parse_digits(10) else fail BadTime.malformed
  minutes = minute_digits.parse_digits(10) else fail BadTime.malformed
  last_hour = if has_suffix { 12 } else { 23 }
  if hours < 1 or hours > last_hour or minute_digits.size != 2 or minutes > 59 {
    fail BadTime.malformed
  }

  if not has_suffix and 7 <= hours <= 11 { fail BadTime.unclear }
  (Int(hours) % 12 + if is_morning { 0 } else { 12 }) * hour + Int(minutes) * minute
}

// Writes a time as "2:40 pm". Like a kitchen clock, it goes round again after midnight.
pub fn show(time: Int) -> Text {
  hours = time.floor_div(hour).floor_mod(24)
  minutes = time.floor_div(minute).floor_mod(60)
  "{(hours + 11) % 12 + 1}:{minutes.zero_pad(2)} {if hours < 12 { "am" } else { "pm" }}"
}

expect parse("2:40") == 14 * hour + 40 * minute and parse("14:40") == parse("2:40")
expect parse("12:05") == 12 * hour + 5 * minute and parse("12:05AM") == 5 * minute

expect parse(
  each("", "2", "2:4", "2:60", "24:00", "0:30", "13:00pm", "-2:00", "pm", "é")
) fails :malformed

expect parse(each("7:00", "09:30", "11:59")) fails :unclear
expect show(-minute) == "11:59 pm" and show(25 * hour) == "1:00 am"

test "every minute of the day reads back" {
  for time in 0..24 * hour by minute { expect parse(show(time).replace(" ", "")) == time }
}
