#!/bin/sh
# Tests the output and exit codes of the built program, $PROGRAM. It runs in an empty folder.
set -eu
. "$(dirname "$0")/helpers.sh"

cat > festival.json <<'END'
{
  "products": [{"id": "精华", "price": 300, "floor": 200}],
  "baskets": [{"id": "单件", "items": {"精华": 1}}],
  "promotions": [
    {"id": "预售", "kind": "presale", "starts": "2026年11月1日", "ends": "2026年11月10日 24:00",
     "discount": {"off_each": 60}},
    {"id": "秒杀", "kind": "flash", "starts": "2026-11-10T16:00:00Z", "ends": "2026-11-11",
     "discount": {"percent_off": 20}}
  ]
}
END
expect_exit 0 "$PROGRAM" festival.json
expect_text out '2026-11-01 00:00:00  2026-11-11 00:00:00  ¥240.00  预售'

# The machine's own time zone and locale make no difference.
mv out expected
expect_exit 0 env TZ=America/New_York LANG=C "$PROGRAM" festival.json
diff expected out

sed 's/16:00:00Z/15:59:59Z/' festival.json > early.json
expect_exit 1 "$PROGRAM" early.json
expect_text out '2026-11-10 23:59:59 until 2026-11-11 00:00:00 (1 s)'

# An id in Chinese is matched in any locale.
mv out expected
expect_exit 1 env LC_ALL=C "$PROGRAM" --product 精华 early.json
diff expected out

# The line that explains the exit code comes after the report.
echo '{"products": [{"id": "mask", "price": 300, "floor": 0}]}' > mask.json
expect_exit 1 "$PROGRAM" --product mask early.json mask.json
expect_text err 'nothing was found for "mask"'
mv out expected
cat expected err > both

expect_exit 1 redirected '2>&1' "$PROGRAM" --product mask early.json mask.json
diff both out

# It makes no difference if that line can't be written.
expect_despite_broken_stderr expected 1 "$PROGRAM" --product mask early.json mask.json

expect_exit 2 "$PROGRAM" missing
expect_text err 'no such file or folder'

expect_exit 0 "$PROGRAM" --help
expect_text out usage
