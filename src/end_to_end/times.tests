// How the times in the files reach the report. src/times.tests has each form of a time.
import server/scenarios { CommandResult }
import ./files { Sale, sales, schedule, serum_shop }
import ./harness { plain_report, refusal, run }

test "an overlap in an ending's 59th second is a breach" with scenarios {
  promotions = `
    {"promotions": [
      {"id": "presale", "kind": "presale", "starts": "2026-11-01 00:00", "ends": "2026-11-10 23:59:59",
       "discount": {"off_each": 60}},
      {"id": "flash", "kind": "flash", "starts": "2026-11-10 23:59:59", "ends": "2026-11-11 02:00",
       "discount": {"percent_off": 15}}
    ]}
    `
  timeline = """
    serum alone: 1 × serum, list price ¥329.00
      from                 until                 lowest  combination
      2026-11-01 00:00:00  2026-11-10 23:59:59  ¥269.00  presale
      2026-11-10 23:59:59  2026-11-11 00:00:00  ¥228.65  presale + flash
      2026-11-11 00:00:00  2026-11-11 02:00:00  ¥279.65  flash
    """
  breach = """
    2026-11-10 23:59:59 until 2026-11-11 00:00:00 (1 s)
      In "serum alone", 1 × serum costs ¥228.65, which is ¥11.35 below its floor of ¥240.00.
      after         discount         1 × serum    total
      (list price)                     ¥329.00  ¥329.00
      presale       ¥60.00 off each    ¥269.00  ¥269.00
      flash         15% off            ¥228.65  ¥228.65
    """
  expected = plain_report(timeline, breaches: [breach])
  expect run([serum_shop(329, 240), promotions]) == CommandResult { exit_code: 1, stdout: expected }
}

test "an ending with 59 seconds doesn't overlap the next minute" with scenarios {
  promotions = `
    {"promotions": [
      {"id": "presale", "kind": "presale", "starts": "2026-11-10 10:00", "ends": "2026-11-10T11:59:59Z",
       "discount": {"off_each": 60}},
      {"id": "flash", "kind": "flash", "starts": "2026-11-10 20:00", "ends": "2026-11-10 21:59:58",
       "discount": {"percent_off": 15}}
    ]}
    `
  timeline = """
    serum alone: 1 × serum, list price ¥329.00
      from                 until                 lowest  combination
      2026-11-10 10:00:00  2026-11-10 20:00:00  ¥269.00  presale
      2026-11-10 20:00:00  2026-11-10 21:59:58  ¥279.65  flash
    """
  expected = plain_report(timeline)
  expect run([serum_shop(329, 240), promotions]) == CommandResult { stdout: expected }
}

test "a sale that starts and ends at 23:59:59 beats a deal that ends then" with scenarios {
  last_second = `
    {"promotions": [{"id": "flash", "kind": "flash", "starts": "2026-11-11 23:59:59",
                     "ends": "2026-11-11 23:59:59", "discount": {"percent_off": 15}}],
     "best_deals": [{"id": "lowest", "basket": "serum alone", "price": 299,
                     "starts": "2026-11-11", "ends": "2026-11-11 23:59:59"}]}
    `
  timeline = """
    serum alone: 1 × serum, list price ¥329.00
      from                 until                 lowest  combination
      2026-11-11 00:00:00  2026-11-11 23:59:59  ¥329.00  (list price)
      2026-11-11 23:59:59  2026-11-12 00:00:00  ¥279.65  flash
    """
  beaten_deal = """
    2026-11-11 23:59:59 until 2026-11-12 00:00:00 (1 s)
      "serum alone" costs ¥279.65, which is ¥19.35 below the ¥299.00 advertised as "lowest".
      after         discount  1 × serum    total
      (list price)              ¥329.00  ¥329.00
      flash         15% off     ¥279.65  ¥279.65
    """
  expected = plain_report(timeline, beaten_deals: [beaten_deal])
  expect run([serum_shop(329, 240), last_second])
    == CommandResult { exit_code: 1, stdout: expected }
}

test "offsets that aren't schedule notation are applied" with scenarios {
  promotions = schedule([
    Sale { id: "first", starts: "2026-11-10 20:00+8", ends: "2026-11-10 UTC-0330" },
    Sale { id: "second", starts: "2026-11-11 +02:00", ends: "2026-11-11 20:00+02" },
    Sale {
      id: "third",
      starts: "2026-11-11 02:00 UTC+2",
      ends: "2026-11-11 10:00-1200",
      discount: :percent_off(1.0),
    },
  ])
  timeline = """
    serum alone: 1 × serum, list price ¥100.00
      from                 until                lowest  combination
      2026-11-10 20:00:00  2026-11-11 06:00:00  ¥85.00  first
      2026-11-11 06:00:00  2026-11-11 08:00:00  ¥70.00  first + second
      2026-11-11 08:00:00  2026-11-11 11:30:00  ¥69.30  first + second + third
      2026-11-11 11:30:00  2026-11-12 02:00:00  ¥84.15  second + third
      2026-11-12 02:00:00  2026-11-12 06:00:00  ¥99.00  third
    """
  first_breach = """
    2026-11-11 06:00:00 until 2026-11-11 08:00:00 (2 h)
      In "serum alone", 1 × serum costs ¥70.00, which is ¥10.00 below its floor of ¥80.00.
      after         discount         1 × serum    total
      (list price)                     ¥100.00  ¥100.00
      first         ¥15.00 off each     ¥85.00   ¥85.00
      second        ¥15.00 off each     ¥70.00   ¥70.00
    """
  second_breach = """
    2026-11-11 08:00:00 until 2026-11-11 11:30:00 (3 h 30 min)
      In "serum alone", 1 × serum costs ¥69.30, which is ¥10.70 below its floor of ¥80.00.
      after         discount         1 × serum    total
      (list price)                     ¥100.00  ¥100.00
      first         ¥15.00 off each     ¥85.00   ¥85.00
      second        ¥15.00 off each     ¥70.00   ¥70.00
      third         1% off              ¥69.30   ¥69.30
    """
  expected = plain_report(timeline, breaches: [first_breach, second_breach])
  expect run([serum_shop(), promotions]) == CommandResult { exit_code: 1, stdout: expected }
}

test "full-width and no-break spaces in a time are read as spaces" with scenarios {
  promotions = schedule([
    Sale { id: "first", starts: "2026-11-11\u{3000}", ends: "\u{a0}2026-11-11\u{a0}20:00:01" },
    Sale {
      id: "second",
      starts: "2026年\u{3000}11月11日\u{3000}20:00",
      ends: "2026-11-11 23:00\u{a0}+09:00\u{3000}",
    },
  ])
  deal = `
    {"best_deals": [{"id": "lowest", "basket": "serum alone", "price": 85,
                     "starts": "\u30002026-11-11", "ends": "2026-11-11\u00a0"}]}
    `
  timeline = """
    serum alone: 1 × serum, list price ¥100.00
      from                 until                 lowest  combination
      2026-11-11 00:00:00  2026-11-11 20:00:00   ¥85.00  first
      2026-11-11 20:00:00  2026-11-11 20:00:01   ¥70.00  first + second
      2026-11-11 20:00:01  2026-11-11 22:00:00   ¥85.00  second
      2026-11-11 22:00:00  2026-11-12 00:00:00  ¥100.00  (list price)
    """
  breach = """
    2026-11-11 20:00:00 until 2026-11-11 20:00:01 (1 s)
      In "serum alone", 1 × serum costs ¥70.00, which is ¥10.00 below its floor of ¥80.00.
      after         discount         1 × serum    total
      (list price)                     ¥100.00  ¥100.00
      first         ¥15.00 off each     ¥85.00   ¥85.00
      second        ¥15.00 off each     ¥70.00   ¥70.00
    """
  beaten_deal = """
    2026-11-11 20:00:00 until 2026-11-11 20:00:01 (1 s)
      "serum alone" costs ¥70.00, which is ¥15.00 below the ¥85.00 advertised as "lowest".
      after         discount         1 × serum    total
      (list price)                     ¥100.00  ¥100.00
      first         ¥15.00 off each     ¥85.00   ¥85.00
      second        ¥15.00 off each     ¥70.00   ¥70.00
    """
  expected = plain_report(timeline, breaches: [breach], beaten_deals: [beaten_deal])
  expect run([serum_shop(), promotions, deal]) == CommandResult { exit_code: 1, stdout: expected }
}

const range_advice = "may be a range or mean the next day: write one time, and an offset as UTC-5"

// At UTC−2 the flash sale would open after the presale had closed, and hide their breach.
test "a range of hours is refused, and isn't read as an offset" with scenarios {
  range = sales.replace("2026-11-10T16:00:00Z", "2026-11-10 20:00-02:00")
  result = run([serum_shop(300, 200), range])
  expect result.exit_code == 2 and result.stdout.is_empty()
}

test "a range is only called one if it could also be an offset" with scenarios {
  (starts, problem) = each(
    ("2026-11-11 20:00-22:00", "ends with something other than an offset such as +08:00 or Z"),
    ("2026-11-11 20:00-02:00", range_advice),
  )
  expect run([serum_shop(), schedule([Sale { id: "flash", starts }])])
    == refusal("2.json: promotion \"flash\": \"{starts}\" {problem}")
}

// Read as an offset, either ending stops on the 11th, and hides what happens on the 12th.
test "a range of dates, or an ending two days later, isn't read as an offset" with scenarios {
  ends = each("2026-11-10 -1112", "2026-11-11 02:00+2")
  problem = "\"{ends}\" {range_advice}"
  first = Sale { id: "first", starts: "2026-11-10", ends }
  second = Sale { id: "second", starts: "2026-11-12", ends: "2026-11-12" }
  expect run([serum_shop(), schedule([first, second])])
    == refusal("2.json: promotion \"first\": {problem}")

  deal = `
    {"best_deals": [{"id": "low", "basket": "serum alone", "price": 90,
                     "starts": "2026-11-10", "ends": "END"}]}
    `
  expect run([serum_shop(), schedule([second]), deal.replace("END", ends)])
    == refusal("3.json: best deal \"low\": {problem}")
}

test "a time in the year 0000 is refused" with scenarios {
  expect run([serum_shop(), schedule([Sale { id: "first", starts: "0000-01-01 00:00+14" }])])
    == refusal(`2.json: promotion "first": "0000-01-01 00:00+14" isn't on the calendar`)
}
