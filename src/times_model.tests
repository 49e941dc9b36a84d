// Compares the reading of times with a plain reader, which follows README.md and NOTES.md and
// doesn't call glibc.
import time
import ./times { Edge }

data Reader { rest: Str }

fn Reader.skip(edit self, prefix: Str) -> Bool {
  @rest = @rest.strip_prefix(prefix) else return false
  true
}

fn Reader.skip_blanks(edit self) { @rest = @rest.trim_start() }

fn Reader.digit_count(self) -> Size {
  @rest.bytes.find_where(c => not c.is_digit()) else @rest.size
}

// Reads a whole run of digits, if it has one of these lengths.
fn Reader.number(edit self, lengths: [Int]) -> Int? {
  length = @digit_count()
  if not lengths.has(length) { return none }
  number = @rest[..length].to_int()
  @rest = @rest[length..]
  number
}

fn Reader.date(edit self) -> time.Date? {
  year = try @number([4])
  if year == 0 { return none }
  for (first, second, last) in [
    ("-", "-", ""),
    ("/", "/", ""),
    (".", ".", ""),
    ("年", "月", "日"),
  ] {
    if not @skip(first) { continue }
    @skip_blanks()
    month = try @number([1, 2])
    if not @skip(second) { return none }
    @skip_blanks()
    day = try @number([1, 2])
    return if @skip(last) { time.Date.of(year, month, day) } else { none }
  }

  none
}

fn Reader.clock(edit self, edge: Edge) -> Int? {
  hours = try @number([1, 2])
  if not @skip(":") { return none }
  minutes = try @number([2])
  seconds = if @skip(":") { try @number([2]) } else { 0 }
  total = hours * 3_600 + minutes * 60 + seconds
  if minutes >= 60 or seconds >= 60 or total > 86_400 { return none }
  if edge == :end and seconds == 59 { hours * 3_600 + (minutes + 1) * 60 } else { total }
}

fn Reader.offset(edit self, has_clock: Bool, may_be_range: Bool) -> Int? {
  if @rest.is_empty() { return 8 * 3_600 }
  if @rest is "+1" | "+2" | "+3" | "+4" | "+5" | "+6" | "+7" { return none }
  if @skip("Z") { return 0 }
  is_named = @skip("UTC") or @skip("GMT")
  if is_named and @rest.is_empty() { return 0 }
  sign = if @skip("+") { 1 } else if @skip("-") { -1 } else { return none }
  if sign < 0 and not has_clock and not is_named { return none }
  if sign < 0 and may_be_range and not is_named and @digit_count() <= 2 { return none }
  (hours, minutes) = match @number([4]) {
    some(both) => (both / 100, both % 100)
    none => (try @number([1, 2]), if @skip(":") { try @number([2]) } else { 0 })
  }

  distance = hours * 3_600 + minutes * 60
  if minutes < 60 and distance <= 14 * 3_600 { sign * distance } else { none }
}

fn model_parse(text: Str, edge: Edge) -> Int? {
  var reader = Reader { rest: text.trim() }
  date = try reader.date()
  has_space = reader.skip(" ")
  if has_space { reader.skip_blanks() }

  has_t = not has_space and reader.skip("T")
  has_clock = has_t or reader.digit_count() > 0
  if not (has_clock or has_space or reader.rest.is_empty()) { return none }
  size_before = reader.rest.size
  since_midnight = if has_clock {
    try reader.clock(edge)
  } else if edge == :end {
    86_400
  } else {
    0
  }

  has_seconds = size_before - reader.rest.size > "00:00".size

  reader.skip_blanks()
  offset = try reader.offset(has_clock, may_be_range: not has_t and not has_seconds)
  if reader.rest.is_empty() {
    date.start_of_day().seconds() + since_midnight - offset
  } else {
    none
  }
}

// Every text that's made by cutting this one short, or dropping, adding or changing a character.
fn slips_of(text: Str) -> List<Text> {
  var slips = List<Text>(), at = 0
  for right in text.chars {
    (before, after) = (text[..at], text[at + right.utf8_size()..])
    slips.append(["{before}", "{before}{after}"])
    for wrong in "012469 \t\0:-+./TZ日１".chars {
      slips.append(["{before}{wrong}{after}", "{before}{right}{wrong}{after}"])
    }

    at += right.utf8_size()
  }

  slips
}

fn each_date() -> Text {
  each("2026-11-30", "2028/2/29", "2026.01.1", "2026年12月31日")
}

test "a time with one slip is read as it's written, or refused" {
  text = each_date() + each(
    "",
    " UTC-1200",
    " +1200",
    " UTC+9",
    " 2:00+8",
    " 10:00-1200",
    "T24:00Z",
    " 9:59:59+1400",
    " 20:30:00 -03:30",
    "T20:30-03",
  )
  expect model_parse(text, :end) is not none
  check_slips(text)
}

test "a range or a later day with one slip is read as it's written, or refused" {
  text = each_date() + each(" -12", " -1200", " +2", " 20:30 -03:30", " 2:00+1", "T2:00:00+7")
  expect model_parse(text, :end) is none
  check_slips(text)
}

// These slips put a space at every place in a time, so some are read and some refused.
test "a full-width or no-break space anywhere in a time is read as an ordinary one" {
  text = " " + each_date() + each("", " -1200", " UTC+9", "T24:00Z", " 2:00 +2", " 9:59:59 -03:30")
  space = each("\u{3000}", "\u{a0}")
  for slip in slips_of(text).filter(other => other.count(" ") > text.count(" ")) {
    var swaps: List<Text> = [slip.replace(" ", space)]
    for at, byte in slip.bytes {
      if byte == ' ' { swaps.push("{slip[..at]}{space}{slip[at + 1..]}") }
    }

    for edge in Edge.all {
      expected = parsed(slip, edge)
      for swapped in swaps {
        expect (swapped, parsed(swapped, edge)) == (swapped, expected)
      }
    }
  }
}

fn check_slips(text: Str) {
  for slip in slips_of(text) {
    for edge in Edge.all {
      expect (slip, parsed(slip, edge)) == (slip, model_parse(slip, edge))
    }
  }
}

fn parsed(text: Str, edge: Edge) -> Int? {
  times.parse(text, edge) catch _ { return none }
}
