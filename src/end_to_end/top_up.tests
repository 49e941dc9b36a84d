// The report with --top-up.
import server/scenarios { CommandResult, run_command }
import ./files { adverts, sales, serum_shop }
import ./harness { refusal, run, top_up_report, with_files }

const just_short = `
  {"products": [
     {"id": "mask", "price": 39, "floor": 25},
     {"id": "serum", "price": 269, "floor": 230}
   ],
   "promotions": [
     {"id": "every 300", "kind": "coupon", "starts": "2026-11-11 00:00",
      "ends": "2026-11-12 00:00", "discount": {"off_every": {"spend": 300, "off": 50}}}
   ]}
  `

test "a filler that reaches a coupon takes the serum below its floor" with scenarios {
  rows = """
      line        lowest    floor  margin  from                 basket                combination
      1 × serum  ¥225.33  ¥230.00  -¥4.67  2026-11-11 00:00:00  1 × mask + 1 × serum  every 300
      1 × mask    ¥32.66   ¥25.00   ¥7.66  2026-11-11 00:00:00  1 × serum + 1 × mask  every 300
    """
  breach = """
    2026-11-11 00:00:00 until 2026-11-12 00:00:00 (24 h)
      In "1 × mask + 1 × serum", 1 × serum costs ¥225.33, which is ¥4.67 below its floor of ¥230.00.
      after         discount                  1 × mask  1 × serum    total
      (list price)                              ¥39.00    ¥269.00  ¥308.00
      every 300     ¥50.00 off every ¥300.00    ¥32.67    ¥225.33  ¥258.00
      In some basket, serum is below its floor:
        2026-11-11 00:00:00 until 2026-11-12 00:00:00 (24 h)
    """
  expected = top_up_report(rows, breaches: [breach])
  expect run([just_short], "--top-up 2") == CommandResult { exit_code: 1, stdout: expected }
}

test "a top-up of one unit tries each product alone" with scenarios {
  rows = """
      line        lowest    floor  margin  from                 basket     combination
      1 × mask    ¥39.00   ¥25.00  ¥14.00  2026-11-11 00:00:00  1 × mask   (list price)
      1 × serum  ¥269.00  ¥230.00  ¥39.00  2026-11-11 00:00:00  1 × serum  (list price)
    """
  expected = top_up_report(rows)
  expect run([just_short], "--top-up 1") == CommandResult { stdout: expected }
}

test "a product's times are joined across baskets, but not over a gap of one second"
    with scenarios {
  festival = `
    {"products": [
       {"id": "cream", "price": 200, "floor": 170},
       {"id": "toner", "price": 100, "floor": 60}
     ],
     "promotions": [
       {"id": "early flash", "kind": "flash", "starts": "2026-11-11 10:00",
        "ends": "2026-11-11 11:59:59", "discount": {"percent_off": 20}, "products": ["cream"]},
       {"id": "noon coupon", "kind": "coupon", "starts": "2026-11-11 12:00",
        "ends": "2026-11-11 14:00", "discount": {"off_total": 90}, "min_spend": 400,
        "groups": ["shop"]},
       {"id": "late coupon", "kind": "coupon", "starts": "2026-11-11 14:00:01",
        "ends": "2026-11-11 16:00", "discount": {"off_total": 66}, "min_spend": 300,
        "groups": ["shop"]},
       {"id": "small coupon", "kind": "coupon", "starts": "2026-11-11 12:00",
        "ends": "2026-11-11 16:00", "discount": {"off_total": 10}, "groups": ["shop"]}
     ]}
    `
  rows = """
      line        lowest    floor   margin  from                 basket                 combination
      2 × cream  ¥310.00  ¥340.00  -¥30.00  2026-11-11 12:00:00  2 × cream              noon coupon
      1 × toner   ¥78.00   ¥60.00   ¥18.00  2026-11-11 14:00:01  1 × cream + 1 × toner  late coupon
    """
  breach = """
    2026-11-11 12:00:00 until 2026-11-11 14:00:00 (2 h)
      In "2 × cream", 2 × cream costs ¥310.00, which is ¥30.00 below its floor of ¥340.00.
      after         discount                       2 × cream    total
      (list price)                                   ¥400.00  ¥400.00
      noon coupon   ¥90.00 off on ¥400.00 or more    ¥310.00  ¥310.00
      In some basket, cream is below its floor:
        2026-11-11 10:00:00 until 2026-11-11 14:00:00 (4 h)
        2026-11-11 14:00:01 until 2026-11-11 16:00:00 (1 h 59 min 59 s)
    """
  expected = top_up_report(rows, breaches: [breach])
  expect run([festival], "--top-up 2") == CommandResult { exit_code: 1, stdout: expected }
}

test "the order of a pair can move a fen below the floor" with scenarios {
  festival = `
    {"products": [
       {"id": "lipstick", "price": 100, "floor": 93.34},
       {"id": "cream", "price": 200, "floor": 186.66}
     ],
     "promotions": [
       {"id": "coupon", "kind": "coupon", "starts": "2026-11-11 00:00", "ends": "2026-11-12 00:00",
        "discount": {"off_total": 20}, "min_spend": 300}
     ]}
    `
  rows = """
      line           lowest    floor  margin  from                 basket                    combination
      1 × lipstick   ¥93.33   ¥93.34  -¥0.01  2026-11-11 00:00:00  1 × cream + 1 × lipstick  coupon
      1 × cream     ¥186.66  ¥186.66   ¥0.00  2026-11-11 00:00:00  1 × lipstick + 1 × cream  coupon
    """
  breach = """
    2026-11-11 00:00:00 until 2026-11-12 00:00:00 (24 h)
      In "1 × cream + 1 × lipstick", 1 × lipstick costs ¥93.33, which is ¥0.01 below its floor of ¥93.34.
      after         discount                       1 × cream  1 × lipstick    total
      (list price)                                   ¥200.00       ¥100.00  ¥300.00
      coupon        ¥20.00 off on ¥300.00 or more    ¥186.67        ¥93.33  ¥280.00
      In some basket, lipstick is below its floor:
        2026-11-11 00:00:00 until 2026-11-12 00:00:00 (24 h)
    """
  expected = top_up_report(rows, breaches: [breach])
  expect run([festival], "--top-up 2") == CommandResult { exit_code: 1, stdout: expected }
}

test "top-ups try the samples too, whatever their size, and check their best deals" with scenarios {
  festival = `
    {"products": [
       {"id": "serum", "price": 300, "floor": 240},
       {"id": "mask", "price": 50, "floor": 40},
       {"id": "toner", "price": 120, "floor": 120},
       {"id": "brush", "price": 30, "floor": 20}
     ],
     "baskets": [
       {"id": "gift set", "items": {"mask": 2, "serum": 2, "toner": 1}},
       {"id": "one brush", "items": {"brush": 1}}
     ],
     "promotions": [
       {"id": "预售", "kind": "presale", "starts": "2026-11-01 00:00", "ends": "2026-11-12 00:00",
        "discount": {"off_each": 50}, "products": ["serum"]},
       {"id": "big coupon", "kind": "coupon", "starts": "2026-11-11 00:00",
        "ends": "2026-11-12 00:00", "discount": {"off_total": 60}, "min_spend": 600,
        "products": ["serum", "mask"]}
     ],
     "best_deals": [
       {"id": "lowest", "basket": "gift set", "price": 700, "starts": "2026-11-10 00:00",
        "ends": "2026-11-11 12:00"}
     ]}
    `
  rows = """
      line        lowest    floor   margin  from                 basket     combination
      2 × serum  ¥450.00  ¥480.00  -¥30.00  2026-11-11 00:00:00  gift set   预售 + big coupon
      1 × toner  ¥120.00  ¥120.00    ¥0.00  2026-11-01 00:00:00  1 × toner  (list price)
      2 × mask    ¥90.00   ¥80.00   ¥10.00  2026-11-11 00:00:00  gift set   预售 + big coupon
      1 × brush   ¥30.00   ¥20.00   ¥10.00  2026-11-01 00:00:00  one brush  (list price)
    """
  breach = """
    2026-11-11 00:00:00 until 2026-11-12 00:00:00 (24 h)
      In "gift set", 2 × serum costs ¥450.00, which is ¥30.00 below its floor of ¥480.00.
      after         discount                       2 × mask  2 × serum  1 × toner    total
      (list price)                                  ¥100.00    ¥600.00    ¥120.00  ¥820.00
      预售          ¥50.00 off each                 ¥100.00    ¥500.00    ¥120.00  ¥720.00
      big coupon    ¥60.00 off on ¥600.00 or more    ¥90.00    ¥450.00    ¥120.00  ¥660.00
      In some basket, serum is below its floor:
        2026-11-11 00:00:00 until 2026-11-12 00:00:00 (24 h)
    """
  beaten_deal = """
    2026-11-11 00:00:00 until 2026-11-11 12:00:00 (12 h)
      "gift set" costs ¥660.00, which is ¥40.00 below the ¥700.00 advertised as "lowest".
      after         discount                       2 × mask  2 × serum  1 × toner    total
      (list price)                                  ¥100.00    ¥600.00    ¥120.00  ¥820.00
      预售          ¥50.00 off each                 ¥100.00    ¥500.00    ¥120.00  ¥720.00
      big coupon    ¥60.00 off on ¥600.00 or more    ¥90.00    ¥450.00    ¥120.00  ¥660.00
    """
  expected = top_up_report(rows, breaches: [breach], beaten_deals: [beaten_deal])
  expect run([festival], "--top-up 2") == CommandResult { exit_code: 1, stdout: expected }
}

test "margins per unit are compared with no rounding" with scenarios {
  festival = `
    {"products": [
       {"id": "mask", "price": 100, "floor": 100},
       {"id": "soap", "price": 50, "floor": 50},
       {"id": "balm", "price": 10, "floor": 10}
     ],
     "promotions": [
       {"id": "mask fen", "kind": "coupon", "starts": "2026-11-11 00:00",
        "ends": "2026-11-12 00:00", "discount": {"off_total": 0.01}, "min_spend": 300,
        "products": ["mask"]},
       {"id": "soap fen", "kind": "coupon", "starts": "2026-11-11 00:00",
        "ends": "2026-11-12 00:00", "discount": {"off_total": 0.01}, "min_spend": 100,
        "products": ["soap"]}
     ]}
    `
  rows = """
      line       lowest    floor  margin  from                 basket    combination
      2 × soap   ¥99.99  ¥100.00  -¥0.01  2026-11-11 00:00:00  2 × soap  soap fen
      3 × mask  ¥299.99  ¥300.00  -¥0.01  2026-11-11 00:00:00  3 × mask  mask fen
      1 × balm   ¥10.00   ¥10.00   ¥0.00  2026-11-11 00:00:00  1 × balm  (list price)
    """
  first_breach = """
    2026-11-11 00:00:00 until 2026-11-12 00:00:00 (24 h)
      In "2 × soap", 2 × soap costs ¥99.99, which is ¥0.01 below its floor of ¥100.00.
      after         discount                      2 × soap    total
      (list price)                                 ¥100.00  ¥100.00
      soap fen      ¥0.01 off on ¥100.00 or more    ¥99.99   ¥99.99
      In some basket, soap is below its floor:
        2026-11-11 00:00:00 until 2026-11-12 00:00:00 (24 h)
    """
  second_breach = """
    2026-11-11 00:00:00 until 2026-11-12 00:00:00 (24 h)
      In "3 × mask", 3 × mask costs ¥299.99, which is ¥0.01 below its floor of ¥300.00.
      after         discount                      3 × mask    total
      (list price)                                 ¥300.00  ¥300.00
      mask fen      ¥0.01 off on ¥300.00 or more   ¥299.99  ¥299.99
      In some basket, mask is below its floor:
        2026-11-11 00:00:00 until 2026-11-12 00:00:00 (24 h)
    """
  expected = top_up_report(rows, breaches: [first_breach, second_breach])
  expect run([festival], "--top-up 4") == CommandResult { exit_code: 1, stdout: expected }
}

test "with top-ups, a beaten best deal alone exits with 1" with scenarios {
  result = run([adverts, serum_shop(300, 200), sales], "--top-up 2")
  last_line = "Found 0 products below the floor, and 1 period in which a best deal is beaten.\n"
  expect result.exit_code == 1 and result.stdout.ends_with(last_line)
}

test "a top-up must be a whole number from 1 to 10" with scenarios {
  bad = each("11", "0", "-1", "2.5", "two", "99999999999999999999", "", "11 --top-up 2")
  with_files([just_short], () => {
    result = run_command("1.json --top-up {bad}")
    expect result.exit_code == 2 and result.stdout.is_empty() and result.stderr.contains("top-up")
    expect run_command("1.json --top-up 10").exit_code == 1
  })
}

test "a best deal can't name a built basket" with scenarios {
  deal = adverts.replace("serum alone", "1 × serum")
  expect run([deal, serum_shop(300, 200), sales], "--top-up 2")
    == refusal(`1.json: best deal "lowest of the year": there's no basket "1 × serum"`)
}

test "a built basket that costs too much exits with 2, and prints no report" with scenarios {
  expect run([just_short.replace("269", "90000000000000000")], "--top-up 2")
    == refusal(`basket "2 × serum": costs too much to add up`)
}
