// The warning of a long run. src/warnings.tests has how its count is worked out.
import server/scenarios { CommandResult }
import ./files { Sale, rivals, schedule, serum_shop }
import ./harness { plain_report, run, top_up_report }

test "a basket with 21 promotions open gets a warning, and its report in full" with scenarios {
  var coupons = rivals(Sale { id: "c", kind: "coupon", groups: ["shop"] }, 21)
  coupons[20].starts = "2026-11-11 20:00"
  timeline = """
    serum alone: 1 × serum, list price ¥329.00
      from                 until                 lowest  combination
      2026-11-11 00:00:00  2026-11-11 20:00:00  ¥309.00  c20
      2026-11-11 20:00:00  2026-11-12 00:00:00  ¥308.00  c21
    """
  expected = plain_report(timeline)
  warning = "overlaps: \"serum alone\" has 21 promotions open at 2026-11-11 20:00:00, "
    + "so this may take long\n"
  expect run([serum_shop(329, 240), schedule(coupons)])
    == CommandResult { stdout: expected, stderr: warning }
}

test "only the first built basket with 21 promotions open gets a warning" with scenarios {
  products = `
    {"products": [{"id": "serum", "price": 300, "floor": 200}, {"id": "mask", "price": 50, "floor": 30}]}
    `
  promotions = rivals(Sale { id: "s", products: ["serum"], groups: ["s"] }, 11)
    + rivals(Sale { id: "m", products: ["mask"], groups: ["m"] }, 10)
  rows = """
      line        lowest    floor  margin  from                 basket     combination
      1 × mask    ¥40.00   ¥30.00  ¥10.00  2026-11-11 00:00:00  1 × mask   m10
      1 × serum  ¥289.00  ¥200.00  ¥89.00  2026-11-11 00:00:00  1 × serum  s11
    """
  expected = top_up_report(rows)
  warning = "overlaps: \"1 × serum + 1 × mask\" has 21 promotions open at 2026-11-11 00:00:00, "
    + "so this may take long\n"
  expect run([products, schedule(promotions)], "--top-up 3")
    == CommandResult { stdout: expected, stderr: warning }
}
