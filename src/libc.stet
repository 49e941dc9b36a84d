// glibc's calendar functions, as they are. libc.c answers the port, and times.stet deals with what
// they let through.

// The parts of a `struct tm`, with the year in full and January as month 1.
pub data Fields { year: i32, month: i32, day: i32, hour: i32, minute: i32, second: i32 }

// What strptime found, and how many bytes it read. A field that the format leaves out is as in
// 1970-01-01 00:00:00.
pub data Scanned { fields: Fields, size: Size }

pub port Libc {
  // Reads the start of the text, or returns none if that doesn't match the format.
  strptime(text: Str, format: Str) readonly -> Scanned?

  // Returns the seconds since 1970 in UTC. A field that's too large carries into the next, so that
  // 30 February is a day in March.
  timegm(fields: Fields) readonly -> Int

  // The reverse of timegm. It returns none if the year doesn't fit.
  gmtime(seconds: Int) readonly -> Fields?
}
