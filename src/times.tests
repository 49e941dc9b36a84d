// These tests call the real glibc.
import time

fn as_start(text: Str) -> Text { beijing_text(parse(text, :start)) }
fn as_end(text: Str) -> Text { beijing_text(parse(text, :end)) }

// Runs the test once for each way of writing the date.
fn each_form(year: Int, month: Int, day_of_month: Int) -> Text {
  (first, second, last) = each(("-", "-", ""), ("/", "/", ""), (".", ".", ""), ("年", "月", "日"))
  "{year.zero_pad(4)}{first}{month}{second}{day_of_month}{last}"
}

fn singles_day() -> Text { each_form(2026, 11, 11) }

test "a time with no offset is Beijing time" {
  expect parse("1970-01-01 08:00", :start) == 0
  expect parse("1970-01-01 07:59:59", :start) == -1
}

test "each team's way of writing a time is read" {
  text = each(
    "2026-11-01 09:30",
    "2026-11-01T09:30:00",
    " 2026/11/1  9:30 ",
    "2026.11.01 09:30",
    "2026年11月1日9:30",
    "2026年11月01日 09:30:00",
  )
  expect as_start(text) == "2026-11-01 09:30:00" and as_end(text) == "2026-11-01 09:30:00"
}

test "24:00 is the next day's midnight" {
  expect as_end("{singles_day()} 24:00") == "2026-11-12 00:00:00"
  expect as_start("2026-12-31 24:00:00") == "2027-01-01 00:00:00"
  expect as_end("2028-02-28T24:00Z") == "2028-02-29 08:00:00"
}

test "an ending with 59 seconds stops as the next minute begins" {
  expect as_end("{singles_day()} 21:59:59") == "2026-11-11 22:00:00"
  expect as_end("2026-11-11 9:07:59") == "2026-11-11 09:08:00"
  expect as_end("2026-12-31 23:59:59") == "2027-01-01 00:00:00"
  expect as_end("2026-11-11T23:59:59+05:45") == "2026-11-12 02:15:00"
  expect parse("2026-11-11 24:00:59", :end) fails :bad_clock
}

test "a start with 59 seconds isn't moved, and nor is any other ending" {
  expect as_start("2026-11-11 23:59:59") == "2026-11-11 23:59:59"
  expect as_end("2026-11-11 23:59:58") == "2026-11-11 23:59:58"
  expect as_end("2026-11-11 23:59") == "2026-11-11 23:59:00"
  expect as_end("2026-11-11 20:00:00+07:59") == "2026-11-11 20:01:00"
}

test "a date alone covers all of that day" {
  date = singles_day()
  expect as_start(date) == "2026-11-11 00:00:00"
  expect as_end(date) == "2026-11-12 00:00:00"
  expect as_end("{date} +09:00") == "2026-11-11 23:00:00"
  expect as_end("9999-12-31") == "10000-01-01 00:00:00"
}

test "an offset after a date alone needs a space" {
  date = singles_day()
  (offset, end) = each(
    ("UTC-1200", "2026-11-12 20:00:00"),
    ("+09:00", "2026-11-11 23:00:00"),
    ("GMT-0330", "2026-11-12 11:30:00"),
    ("Z", "2026-11-12 08:00:00"),
    ("GMT", "2026-11-12 08:00:00"),
    ("UTC+9", "2026-11-11 23:00:00"),
  )
  expect as_end("{date} {offset}") == end
  expect parse("{date}{offset}", each(Edge.all)) fails :bad_date
  expect parse("{date}T{offset}", :end) fails :bad_offset
}

test "a stated offset is applied" {
  date = singles_day()
  east = each("+09:00", " +0900", "+09", " UTC+9", " GMT+09:00")
  expect as_start("{date} 00:00{east}") == "2026-11-10 23:00:00"
  expect as_start("{date} 00:00{each("Z", " UTC", " GMT", "-0000")}") == "2026-11-11 08:00:00"
  expect as_start("{date} 00:00:00-03:30") == "2026-11-11 11:30:00"
  expect as_start("{date} 00:00{each("+01", "+1:00", " UTC+1")}") == "2026-11-11 07:00:00"
}

test "an offset that could be the end of a range is refused" {
  date = singles_day()
  west = each("-12", "-1200", "-0330", "-03:30", "-0000")
  expect parse("{date} {each(west, "00:00-00:00", "00:00-03:30")}", :end) fails :unclear_offset
  expect parse("{date}{west}", each(Edge.all)) fails :bad_date
  expect parse("{date}T{west}", :end) fails :bad_offset
}

test "a time that glibc would move or misread is refused" {
  expect parse(each("2026-11-31", "2026-02-29", "2026-11-11 23:59:60"), :end) fails :no_such_time
  expect parse(each_form(2100, 2, 29), :end) fails :no_such_time
}

test "a malformed date is refused" {
  text = each(
    "",
    "26-11-11",
    "2026-13-01",
    "2026-11-45",
    "2026-11-45:00",
    "11/11/2026",
    "2026-11/11",
    "2026-11-11-12",
    "2026-11-11\0 20:00",
  )
  expect parse(text, :start) fails :bad_date
}

test "a malformed time of day is refused" {
  clock = each("24:01", "24:00:01", "25:00", "20", "20:3", "20:75", "20:00:", "20:00:75", ":30")
  expect parse("{singles_day()} {clock}", :start) fails :bad_clock
}

test "a malformed offset is refused" {
  offset = each(" CST", " PM", "+", "+800", "+08:60", "+08:0", "-22:00", "+-8", ".500", "+八", "\0")
  expect parse("{singles_day()} 08:00{offset}", :start) fails :bad_offset
}

type OffsetMinutes = Int where -840 <= it <= 840

type MinuteOfDay = Int where 0 <= it <= 24 * 60
type ClockMinute = Int where 0 <= it < 24 * 60  // This leaves out 24:00.

// Runs the test once with a leading zero, and once without.
fn each_clock(minutes: MinuteOfDay) -> Text {
  "{(minutes / 60).zero_pad(each(1, 2))}:{(minutes % 60).zero_pad(2)}"
}

fn each_dash() -> Text { each("-", " -", " - ", "~", "–", "至") }

// A schedule has other uses for a sign than an offset. Reading one as an offset would move the
// promotion by hours, without a word.
test "a range of hours is refused" (from: MinuteOfDay, until: MinuteOfDay) {
  end = each(each_clock(until), "{until / 60}")
  expect parse("2026-11-11 {each_clock(from)}{each_dash()}{end}", :start) fails _
}

test "a range of days is refused" {
  expect parse("{each_form(2026, 11, 1)}{each_dash()}{each(2..31)}", :start) fails _
}

test "a range from a date to any month and day is refused" (until: time.Date) {
  end = "{until.month.zero_pad(each(1, 2))}{each("", "-", "/", ".")}{until.day.zero_pad(2)}"
  expect parse("{singles_day()}{each_dash()}{end}", :end) fails _
}

test "a range from a date to any time of day is refused" (until: MinuteOfDay) {
  end = each_clock(until).replace(":", each(":", ""))
  expect parse("{singles_day()}{each_dash()}{end}", :end) fails _
}

test "a time that's marked as up to a week later is refused" {
  clock = each(" ", " 2:00", " 02:00", " 02:00:00", " 24:00", "T02:00")
  mark = each("+N", " +N", "(+N)").replace("N", "{each(1..8)}")
  expect parse("{singles_day()}{clock}{mark}", each(Edge.all)) fails _
}

test "whole hours east can be stated in ways that don't count days" {
  hours = each(0..15)
  var offsets: List<Text> = ["UTC+{hours}", "GMT+{hours}", "+{hours.zero_pad(2)}", "+{hours}:00"]
  if hours == 0 or hours >= 8 { offsets.push("+{hours}") }
  expect parse("1970-01-01{each(" ", " 00:00", "T00:00:00 ")}{each(offsets)}", :start)
    == -hours * 3_600
}

test "every offset can be stated in ways that have no other meaning" (offset: OffsetMinutes) {
  sign = if offset < 0 { "-" } else { "+" }
  (hours, minutes) = ((offset.abs() / 60).zero_pad(2), (offset.abs() % 60).zero_pad(2))
  ending = each(
    " 00:00 UTC{sign}{hours}:{minutes}",
    " 00:00{sign}{hours}{minutes}",
    " 00:00:00{sign}{hours}:{minutes}",
    "T00:00{sign}{hours}:{minutes}",
    " GMT{sign}{hours}:{minutes}",
    " {if offset < 0 { "UTC" } else { "" }}{sign}{hours}{minutes}",
  )
  expect parse("{each_form(1970, 1, 1)}{ending}", :start) == -offset * 60
}

test "an ending with 59 seconds has that second, and none of the next minute" (at: ClockMinute) {
  zone = each("", "Z", "+05:45", " UTC-12")
  last_second = "2026-11-11 {each_clock(at)}:59{zone}"
  end = parse(last_second, :end)
  expect parse(last_second, :start) < end
  expect end == parse("2026-11-11 {each_clock(at + 1)}{zone}", :start)
}

test "glibc and Stet's own calendar agree" (
  date: time.Date,
  clock: time.TimeOfDay,
  offset: OffsetMinutes,
) {
  sign = if offset < 0 { "-" } else { "+" }
  text = "{date}T{clock.hour.zero_pad(2)}:{clock.minute.zero_pad(2)}:{clock.second.zero_pad(2)}"
    + "{sign}{(offset.abs() / 60).zero_pad(2)}:{(offset.abs() % 60).zero_pad(2)}"
  if date.year == 0 {
    expect parse(text, each(Edge.all)) fails :no_such_time
    return
  }

  expected = date.start_of_day().seconds() + clock.ms_since_midnight() / 1000 - offset * 60
  expect parse(text, :start) == expected
  expect parse(text, :end) == if clock.second == 59 { expected + 1 } else { expected }
}

test "any time that's written with the year 0000 is refused" (date: time.Date) {
  ending = each("", " 00:00+14", " 24:00 UTC-14", "T12:00:59Z")
  expect parse("{each_form(0, date.month, date.day)}{ending}", each(Edge.all)) fails :no_such_time
}

test "the year as it's written decides, wherever its offset takes it" {
  expect parse("0000-12-31 24:00 UTC-14", :start) fails :no_such_time
  expect as_start("0001-01-01 00:00+14") == "0000-12-31 18:00:00"
  expect as_end("9999-12-31 UTC-14") == "10000-01-01 22:00:00"
}

test "every year is shown as it was written, or refused if it's 0000" {
  for year in 0..=9_999 {
    text = "{year.zero_pad(4)}-01-01 00:00:00"
    if year == 0 {
      expect as_start(text) fails :no_such_time
    } else {
      expect as_start(text) == text
    }
  }
}

test "any ending after a date is read or refused, without a panic" (ending: Text) {
  _ = parse("{each("2026-11-11", "2026年11月11日", "2026-11-11 20:00+")}{ending}", :end) catch _ {
    0
  }
}
