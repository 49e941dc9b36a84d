// Reads the times that the teams write, and prints times in Beijing time.
//
// glibc does the parsing and the calendar. What it gets wrong for us is handled here: strptime
// refuses 24:00 but accepts the year "26", and timegm ignores offsets and moves 31 November into
// December.
import ./libc { Fields, Libc }
import ./spaces

// Seconds since 1970 in UTC.
pub type Second = Int

// Which end of a window a time is for. An end takes in all of a date that's written alone, and all
// of a 59th second, so the two differ.
pub type Edge = start | end

pub table TimeError | message: Str {
  bad_date          | "doesn't begin with a date such as 2026-11-11"
  bad_clock         | "doesn't have a time of day from 00:00 to 24:00"
  bad_offset        | "ends with something other than an offset such as +08:00 or Z"
  unclear_offset    | "may be a range or mean the next day: write one time, and an offset as UTC-5"
  no_such_time      | "isn't on the calendar"
}

// How much of a time comes before its offset. A timestamp has a T or seconds.
type Form = date_alone | hours_and_minutes | timestamp

// A time of day as it's written, before an ending is moved.
data Reading { seconds: Int, form: Form }

// The seconds since midnight that a time means, and the text that's left for its offset.
data TimeOfDay { seconds: Int, form: Form, rest: Str }

type Sign = plus | minus

// An offset without its sign, and the ways to write one that a schedule has other uses for.
data Distance { seconds: Int, spelling: Spelling }
type Spelling = one_to_seven | four_digits | other

const minute = 60
const hour = 60 * minute
const day = 24 * hour
const beijing_offset = 8 * hour
const widest_offset = 14 * hour  // No time zone is further from UTC.

const date_formats: [Str; 4] = ["%Y-%m-%d", "%Y/%m/%d", "%Y.%m.%d", "%Y年%m月%d日"]
const clock_formats: [(Str, Form); 2] = [("%H:%M:%S", :timestamp), ("%H:%M", :hours_and_minutes)]
const digits = ascii_set("0123456789")
const clock_characters = ascii_set("0123456789:")

// Reads a date, then a time of day if there is one, and then an offset if there is one. The first
// of those that's wrong decides the message.
pub fn parse(text: Str, edge: Edge) -> Second {
  // An ending with 59 seconds covers that second, and none of the next minute. No other time of day
  // is moved.
  claim if succeeds {
    read_clock never called
      or (last read_date(_) returned date
        and last read_clock(_) returned clock
        and last read_offset(_, _) returned east
        and result
          == date.0 + clock.seconds - east + Int(edge == :end and clock.seconds % 60 == 59))
  }

  normalized = spaces.normalize(text)
  (midnight, after_date) = read_date(normalized.trim())
  time_of_day = read_time_of_day(after_date, edge)
  midnight + time_of_day.seconds - read_offset(time_of_day.rest.trim(), time_of_day.form)
}

// Returns the start of the date as if it were in UTC, and the text after it.
fn read_date(text: Str) -> (Second, Str) {
  if text.bytes.skip(0, digits) != 4 { fail TimeError.bad_date }
  for format in date_formats {
    scanned = Libc.strptime(text, format) else continue
    rest = text[scanned.size..]

    // strptime reads 2026-11-45 as the 4th, and leaves the 5, so a digit may only follow 日. A sign
    // may never follow, since 11日-12 is more likely a range of days than an offset.
    is_whole =
      rest.is_empty() or rest[0] is ' ' | 'T' or (format.ends_with("日") and rest[0].is_digit())
    if not is_whole { fail TimeError.bad_date }

    // glibc has a year 0, from which an offset could reach a negative year.
    if scanned.fields.year == 0 { fail TimeError.no_such_time }
    return (exact_seconds(scanned.fields), rest)
  }

  fail TimeError.bad_date
}

// A date alone starts at 00:00 and ends at 24:00.
fn read_time_of_day(after_date: Str, edge: Edge) -> TimeOfDay {
  after_t = after_date.strip_prefix("T")
  text = after_t else after_date.trim()
  size = text.bytes.skip(0, clock_characters)
  if size == 0 {
    seconds = if edge == :end { day } else { 0 }
    return TimeOfDay { seconds, form: :date_alone, rest: after_date }
  }

  clock = read_clock(text[..size])
  TimeOfDay {
    seconds: if edge == :end { closing_time(clock.seconds) } else { clock.seconds },
    form: if after_t is none { clock.form } else { :timestamp },
    rest: text[size..],
  }
}

// Teams write 23:59:59 for the last second of a sale, so it stops as the next minute begins.
fn closing_time(since_midnight: Int) -> Int {
  if since_midnight % minute == 59 { since_midnight + 1 } else { since_midnight }
}

fn read_clock(text: Str) -> Reading {
  if text == "24:00" { return Reading { seconds: day, form: :hours_and_minutes } }
  if text == "24:00:00" { return Reading { seconds: day, form: :timestamp } }

  // strptime would read 20:3 as 20:03, though it's as likely to be 20:30 cut short.
  (_, some(after_hour)) = text.cut(':') else fail TimeError.bad_clock
  if after_hour.split(':').any(part => part.size != 2) { fail TimeError.bad_clock }

  for (format, form) in clock_formats {
    scanned = Libc.strptime(text, format) else continue
    if scanned.size == text.size {
      return Reading { seconds: exact_seconds(scanned.fields), form }
    }
  }

  fail TimeError.bad_clock
}

// Returns the seconds east of UTC. Names such as CST are refused, since they mean several zones.
fn read_offset(text: Str, after: Form) -> Int {
  if text.is_empty() { return beijing_offset }
  if text == "Z" or text == "UTC" or text == "GMT" { return 0 }

  after_name = text.strip_prefix("UTC") else text.strip_prefix("GMT")
  (sign, unsigned) = read_sign(after_name else text)

  // The order decides the message: only a valid offset can be unclear. So 20:00-22:00 ends with
  // no offset at all, while 20:00-02:00 may be a range.
  distance = read_distance(unsigned)
  if after_name is none and has_other_meaning(after, sign, distance.spelling) {
    fail TimeError.unclear_offset
  }

  if sign == :plus { distance.seconds } else { -distance.seconds }
}

// Whether a schedule could mean something else by an offset with no UTC or GMT before it.
table has_other_meaning(after: Form, sign: Sign, spelling: Spelling) -> Bool {
  _                  | :plus  | :one_to_seven => true   // 02:00+2 is two days later.
  _                  | :plus  | _             => false  // That includes +8, which is Beijing's own.
  :date_alone        | :minus | _             => true   // 11日 -12 and 11-10 -1112 are ranges.
  :hours_and_minutes | :minus | :four_digits  => false  // No range of hours is 20:00-0200.
  :hours_and_minutes | :minus | _             => true   // 20:00-02:00 and 20:00-2 are ranges.
  :timestamp         | :minus | _             => false
}

// Returns the sign, and the text after it.
fn read_sign(text: Str) -> (Sign, Str) {
  if text.strip_prefix("+") is some(rest) { return (:plus, rest) }
  (:minus, text.strip_prefix("-") else fail TimeError.bad_offset)
}

// Reads an offset without its sign, as in 8, 08, 0800 or 08:00.
fn read_distance(text: Str) -> Distance {
  (hours_text, minutes_text, spelling) = match text.bytes.cut(':') {
    (before, some(after)) => (before, after, Spelling.other)
    (whole, none) if whole.size == 4 => (whole[..2], whole[2..], Spelling.four_digits)
    (whole, none) if whole is ['1'..='7'] => (whole, "00".bytes, Spelling.one_to_seven)
    (whole, none) => (whole, "00".bytes, Spelling.other)
  }

  if hours_text.size > 2 or minutes_text.size != 2 { fail TimeError.bad_offset }
  hours = hours_text.parse_digits(10) else fail TimeError.bad_offset
  minutes = minutes_text.parse_digits(10) else fail TimeError.bad_offset
  seconds = Int(hours) * hour + Int(minutes) * minute
  if minutes >= 60 or seconds > widest_offset { fail TimeError.bad_offset }
  Distance { seconds, spelling }
}

// Calls timegm, and fails if it had to move the time, as for 31 November or a 60th second.
fn exact_seconds(fields: Fields) -> Second {
  seconds = Libc.timegm(fields)
  if Libc.gmtime(seconds) != fields { fail TimeError.no_such_time }
  seconds
}

pub fn beijing_text(second: Second) -> Text {
  at = Libc.gmtime(second + beijing_offset) else panic("a time that was read has a year that fits")
  date = "{at.year.zero_pad(4)}-{at.month.zero_pad(2)}-{at.day.zero_pad(2)}"
  "{date} {at.hour.zero_pad(2)}:{at.minute.zero_pad(2)}:{at.second.zero_pad(2)}"
}
