// The C side of libc.stet.
// cc: -D_GNU_SOURCE
#include <time.h>
#include "stet.h"

static Fields fields_of(const struct tm *tm) {
  return (Fields){
    .year = tm->tm_year + 1900,
    .month = tm->tm_mon + 1,
    .day = tm->tm_mday,
    .hour = tm->tm_hour,
    .minute = tm->tm_min,
    .second = tm->tm_sec,
  };
}

// A zero byte ends the text for strptime, so the caller sees it among the bytes that weren't read.
static ScannedOrNone libc_strptime(Text text, Text format) {
  struct tm tm = {.tm_year = 70, .tm_mday = 1};
  const char *end = strptime(text.data, format.data, &tm);
  if (!end) return (ScannedOrNone){.is_some = false};
  return (ScannedOrNone){.is_some = true, .value = {.fields = fields_of(&tm), .size = end - text.data}};
}

// This can't overflow for the four-digit years that strptime gives, so -1 is a time like any other.
static int64_t libc_timegm(Fields fields) {
  struct tm tm = {
    .tm_year = fields.year - 1900,
    .tm_mon = fields.month - 1,
    .tm_mday = fields.day,
    .tm_hour = fields.hour,
    .tm_min = fields.minute,
    .tm_sec = fields.second,
  };
  return timegm(&tm);
}

static FieldsOrNone libc_gmtime(int64_t seconds) {
  time_t moment = seconds;
  struct tm tm;
  if (!gmtime_r(&moment, &tm) || tm.tm_year > INT32_MAX - 1900) return (FieldsOrNone){.is_some = false};
  return (FieldsOrNone){.is_some = true, .value = fields_of(&tm)};
}
