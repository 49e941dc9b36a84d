#!/bin/sh
# Runs the built program, $PROGRAM, on the 53,460 baskets that 60 products make with six units.
set -eu
. "$(dirname "$0")/helpers.sh"

# Each product has a presale, two flash sales and a coupon, there are four shop-wide coupons, and
# they all stack. Only the last coupon, which needs a top-up, breaches a floor.
awk '
  function promotion(id, kind, discount, more) {
    printf "%s{\"id\": \"%s\", \"kind\": \"%s\", \"discount\": {%s}, %s", count++ ? "," : "", id, kind, discount, more
    print "\"starts\": \"2026-11-11\", \"ends\": \"2026-11-11\"}"
  }
  BEGIN {
    printf "{\"products\": ["
    for (i = 0; i < 60; i++) printf "%s{\"id\": \"p%d\", \"price\": 100, \"floor\": 70}\n", i ? "," : "", i
    printf "], \"promotions\": ["
    for (i = 0; i < 60; i++) {
      own = sprintf("\"products\": [\"p%d\"], ", i)
      promotion("presale" i, "presale", "\"off_each\": 10", own)
      promotion("early" i, "flash", "\"off_each\": 5", own)
      promotion("late" i, "flash", "\"off_each\": 5", own)
      promotion("coupon" i, "coupon", "\"off_total\": 2", own)
    }
    for (i = 0; i < 3; i++) promotion("shop" i, "coupon", "\"off_total\": 2", "")
    promotion("big", "coupon", "\"off_total\": 100", "\"min_spend\": 470, ")
    print "]}"
  }' > festival.json

expect_exit 1 "$PROGRAM" --top-up 6 festival.json
test ! -s err
tail -n 1 out | grep -q '^Found 60 products below the floor'

# One unit beside ¥400 of another product is cheapest, at about 78 × 370 ÷ 476. Four fillers at their
# list price tie with five on sale. However the cores share the work, the first by rank is shown.
test "$(grep -c '^  1 × p[0-9]* *¥60.62 .* 4 × p0 + 1 × p' out)" = 59
grep -q '^  1 × p0 *¥60.62 .* 4 × p1 + 1 × p0 ' out
