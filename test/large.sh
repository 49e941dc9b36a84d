#!/bin/sh
# Runs the built program, $PROGRAM, on a long festival and on a deep stack of coupons.
set -eu
. "$(dirname "$0")/helpers.sh"

# Prints a festival of COUNT one-yuan coupons. Coupon i opens i * STEP seconds after midnight, and
# stays open for LENGTH seconds. Every basket has one product, priced 100 with a floor of FLOOR.
festival() {
  awk -v count="$1" -v step="$2" -v length_="$3" -v floor="$4" -v baskets="$5" '
    function at(s) { return sprintf("\"2026-11-11 %02d:%02d:%02d\"", s / 3600, s / 60 % 60, s % 60) }
    BEGIN {
      printf "{\"products\": [{\"id\": \"serum\", \"price\": 100, \"floor\": %s}],\n", floor
      printf "\"baskets\": ["
      for (i = 0; i < baskets; i++) printf "%s{\"id\": \"b%d\", \"items\": {\"serum\": 1}}\n", i ? "," : "", i
      printf "], \"promotions\": ["
      for (i = 0; i < count; i++) {
        printf "%s{\"id\": \"c%d\", \"kind\": \"coupon\", \"discount\": {\"off_total\": 1}, ", i ? "," : "", i
        printf "\"starts\": %s, \"ends\": %s}\n", at(i * step), at(i * step + length_)
      }
      print "]}"
    }'
}

expect_breaches() {
  expect_exit 1 "$PROGRAM" festival.json
  tail -n 1 out | grep -q "^Found $1 breach"
}

# Each of 2,000 coupons overlaps the next by one second, in each of 10 baskets.
festival 2000 30 31 99 10 > festival.json
expect_breaches 19,990
test ! -s err

# Of four million combinations, only the one with all 22 coupons is below the floor.
festival 22 0 60 79 1 > festival.json
expect_breaches 1
expect_text out 'costs ¥78.00'
echo 'overlaps: "b0" has 22 promotions open at 2026-11-11 00:00:00, so this may take long' | diff - err

# It makes no difference if the warning can't be written.
mv out expected
expect_despite_broken_stderr expected 1 "$PROGRAM" festival.json
