// Reads the times that the teams write, and prints times in Beijing time.
//
// glibc does the parsing and the calendar. What it gets wrong for us is handled here: strptime
// refuses 24:00 but accepts the year "26", and timegm ignores offsets and moves 31 November into
// December.
import ./libc { Fields, Libc }
import ./spaces

// Seconds since 1970 in UTC.
pub type Second = Int

// Which end of a window a time is for. An end takes in all of a date that's written alone, and all
// of a 59th second, so the two differ.
pub type Edge = start | end

pub table TimeError | message: Str {
  bad_date          | "doesn't begin with a date such as 2026-11-11"
  bad_clock         | "doesn't have a time of day from 00:00 to 24:00"
  bad_offset        | "ends with something other than an offset such as +08:00 or Z"
  unclear_offset    | "may be a range or mean the next day: write one time, and an offset as UTC-5"
  no_such_time      | "isn't on the calendar"
}

const minute = 60
const hour = 60 * minute
const day = 24 * hour
const beijing_offset = 8 * hour
const widest_offset = 14 * hour  // No time zone is further from UTC.

const date_formats: [Str; 4] = ["%Y-%m-%d", "%Y/%m/%d", "%Y.%m.%d", "%Y年%m月%d日"]
const clock_formats: [Str; 2] = ["%H:%M:%S", "%H:%M"]
const digits = ascii_set("0123456789")
const clock_characters = ascii_set("0123456789:")

// Reads a date, then a time of day if there is one, and then an offset if there is one.
pub fn parse(text: Str, edge: Edge) -> Second {
  // An ending with 59 seconds covers that second, and none of the next minute. No other time of day
  // is moved.
  claim if succeeds {
    read_clock never called
      or (last read_date(_) returned date
        and last read_clock(_) returned seconds
        and last read_offset(_) returned east
        and result == date.0 + seconds - east + Int(edge == :end and seconds % 60 == 59))
  }

  normalized = spaces.normalize(text)
  (midnight, after_date) = read_date(normalized.trim())
  (clock, ending) = split_clock(after_date)
  since_midnight = match (clock, edge) {
    (some(written), :start) => read_clock(written)
    (some(written), :end) => closing_time(read_clock(written))
    (none, :start) => 0
    (none, :end) => day
  }

  offset = read_offset(ending.trim())
  is_timestamp = after_date.starts_with("T") or (clock else "").count(":") == 2
  if has_other_meaning(ending.trim(), clock is none, is_timestamp) { fail TimeError.unclear_offset }
  midnight + since_midnight - offset
}

// Teams write 23:59:59 for the last second of a sale, so it stops as the next minute begins.
fn closing_time(since_midnight: Int) -> Int {
  if since_midnight % minute == 59 { since_midnight + 1 } else { since_midnight }
}

// Returns the start of the date as if it were in UTC, and the text after it.
fn read_date(text: Str) -> (Second, Str) {
  if text.bytes.skip(0, digits) != 4 { fail TimeError.bad_date }
  for format in date_formats {
    scanned = Libc.strptime(text, format) else continue
    rest = text[scanned.size..]

    // strptime reads 2026-11-45 as the 4th, and leaves the 5, so a digit may only follow 日. A sign
    // may never follow, since 11日-12 is more likely a range of days than an offset.
    is_whole =
      rest.is_empty() or rest[0] is ' ' | 'T' or (format.ends_with("日") and rest[0].is_digit())
    if not is_whole { fail TimeError.bad_date }

    // glibc has a year 0, from which an offset could reach a negative year.
    if scanned.fields.year == 0 { fail TimeError.no_such_time }
    return (exact_seconds(scanned.fields), rest)
  }

  fail TimeError.bad_date
}

// Splits what follows a date into its time of day, if it has one, and the rest.
fn split_clock(after_date: Str) -> (Str?, Str) {
  rest = after_date.strip_prefix("T") else after_date.trim()
  size = rest.bytes.skip(0, clock_characters)
  if size == 0 { (none, after_date) } else { (rest[..size], rest[size..]) }
}

// Returns the seconds since midnight.
fn read_clock(text: Str) -> Int {
  if text == "24:00" or text == "24:00:00" { return day }

  // strptime would read 20:3 as 20:03, though it's as likely to be 20:30 cut short.
  (_, some(after_hour)) = text.cut(':') else fail TimeError.bad_clock
  if after_hour.split(':').any(part => part.size != 2) { fail TimeError.bad_clock }

  for format in clock_formats {
    scanned = Libc.strptime(text, format) else continue
    if scanned.size == text.size { return exact_seconds(scanned.fields) }
  }

  fail TimeError.bad_clock
}

// Returns the seconds east of UTC. Names such as CST are refused, since they mean several zones.
fn read_offset(text: Str) -> Int {
  if text.is_empty() { return beijing_offset }
  if text == "Z" or text == "UTC" or text == "GMT" { return 0 }

  signed = text.strip_prefix("UTC") else text.strip_prefix("GMT") else text
  if signed.strip_prefix("+") is some(east) { return read_distance(east) }
  -read_distance(signed.strip_prefix("-") else fail TimeError.bad_offset)
}

// In a schedule, 02:00+2 is two days later, and 20:00-02:00, 11日 -12 and 11-10 -1112 are ranges.
// But -0200 is no end of a range of hours, and nor is what follows a timestamp, with its T or its
// seconds. +8 is left as an offset, since it's Beijing's own.
fn has_other_meaning(offset: Str, is_date_alone: Bool, is_timestamp: Bool) -> Bool {
  if offset.bytes is ['+', '1'..='7'] { return true }
  distance = offset.strip_prefix("-") else return false
  is_date_alone or (not is_timestamp and distance.bytes.skip(0, digits) != 4)
}

// Reads an offset without its sign, as in 8, 08, 0800 or 08:00.
fn read_distance(text: Str) -> Int {
  (hours_text, minutes_text) = match text.bytes.cut(':') {
    (before, some(after)) => (before, after)
    (whole, none) => if whole.size == 4 { (whole[..2], whole[2..]) } else { (whole, "00".bytes) }
  }

  if hours_text.size > 2 or minutes_text.size != 2 { fail TimeError.bad_offset }
  hours = hours_text.parse_digits(10) else fail TimeError.bad_offset
  minutes = minutes_text.parse_digits(10) else fail TimeError.bad_offset
  distance = Int(hours) * hour + Int(minutes) * minute
  if minutes >= 60 or distance > widest_offset { fail TimeError.bad_offset }
  distance
}

// Calls timegm, and fails if it had to move the time, as for 31 November or a 60th second.
fn exact_seconds(fields: Fields) -> Second {
  seconds = Libc.timegm(fields)
  if Libc.gmtime(seconds) != fields { fail TimeError.no_such_time }
  seconds
}

pub fn beijing_text(second: Second) -> Text {
  at = Libc.gmtime(second + beijing_offset) else panic("a time that was read has a year that fits")
  date = "{at.year.zero_pad(4)}-{at.month.zero_pad(2)}-{at.day.zero_pad(2)}"
  "{date} {at.hour.zero_pad(2)}:{at.minute.zero_pad(2)}:{at.second.zero_pad(2)}"
}
