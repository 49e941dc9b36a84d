// The report with no options.
import server/scenarios { CommandResult, start_command }
import ./files { Sale, adverts, sales, schedule, serum_shop }
import ./harness { plain_report, refusal, run, with_files }

const sales_timeline = """
  serum alone: 1 × serum, list price ¥300.00
    from                 until                 lowest  combination
    2026-11-01 00:00:00  2026-11-11 00:00:00  ¥240.00  presale
    2026-11-11 00:00:00  2026-11-12 00:00:00  ¥238.50  flash
  """

test "promotions that only touch are never combined" with scenarios {
  expected = plain_report(sales_timeline)
  expect run([serum_shop(300, 200), sales]) == CommandResult { stdout: expected }
}

test "an overlap of one second is a breach, and exits with 1" with scenarios {
  early = sales.replace("16:00:00Z", "15:59:59Z")
  timeline = """
    serum alone: 1 × serum, list price ¥300.00
      from                 until                 lowest  combination
      2026-11-01 00:00:00  2026-11-10 23:59:59  ¥240.00  presale
      2026-11-10 23:59:59  2026-11-11 00:00:00  ¥190.80  presale + flash
      2026-11-11 00:00:00  2026-11-12 00:00:00  ¥238.50  flash
    """
  breach = """
    2026-11-10 23:59:59 until 2026-11-11 00:00:00 (1 s)
      In "serum alone", 1 × serum costs ¥190.80, which is ¥9.20 below its floor of ¥200.00.
      after         discount         1 × serum    total
      (list price)                     ¥300.00  ¥300.00
      presale       ¥60.00 off each    ¥240.00  ¥240.00
      flash         20.5% off          ¥190.80  ¥190.80
    """
  expected = plain_report(timeline, breaches: [breach])
  expect run([serum_shop(300, 200), early]) == CommandResult { exit_code: 1, stdout: expected }
}

test "a best deal that's beaten exits with 1" with scenarios {
  beaten_deal = """
    2026-11-11 00:00:00 until 2026-11-11 01:30:05 (1 h 30 min 5 s)
      "serum alone" costs ¥238.50, which is ¥1.50 below the ¥240.00 advertised as "lowest of the year".
      after         discount   1 × serum    total
      (list price)               ¥300.00  ¥300.00
      flash         20.5% off    ¥238.50  ¥238.50
    """
  expected = plain_report(sales_timeline, beaten_deals: [beaten_deal])
  expect run([adverts, serum_shop(300, 200), sales])
    == CommandResult { exit_code: 1, stdout: expected }
}

const gift_set = `
  {
    "products": [{"id": "serum", "price": 300, "floor": 150}, {"id": "mask", "price": 89.9, "floor": 55}],
    "baskets": [{"id": "gift set", "items": {"serum": 2, "mask": 3}}],
    "promotions": [
      {"id": "every 300", "kind": "coupon", "starts": "2026-11-11", "ends": "2026-11-12",
       "groups": ["mall"], "discount": {"off_every": {"spend": 300, "off": 50}}},
      {"id": "rival", "kind": "coupon", "starts": "2026-11-11", "ends": "2026-11-12",
       "groups": ["mall"], "discount": {"off_total": 70}},
      {"id": "shop", "kind": "coupon", "starts": "2026-11-11", "ends": "2026-11-12",
       "min_spend": 500, "discount": {"off_total": 20}},
      {"id": "masks", "kind": "flash", "starts": "2026-11-11", "ends": "2026-11-12",
       "products": ["mask"], "discount": {"price_each": 66.6}},
      {"id": "deposit", "kind": "presale", "starts": "2026-11-11", "ends": "2026-11-12",
       "products": ["serum"], "discount": {"off_each": 60}}
    ],
    "best_deals": [{"id": "gift", "basket": "gift set", "price": 600,
                    "starts": "2026-11-10", "ends": "2026-11-11 00:10"}]
  }
  `

// Worked by hand: the serums' shares of the coupons are 100 × 480 ÷ 679.80 and 20 × 409.40 ÷
// 579.80, which round down to ¥70.60 and ¥14.12.
test "coupons are shared out in the report of a basket with several units" with scenarios {
  working = """
      after         discount                       2 × serum  3 × mask    total
      (list price)                                   ¥600.00   ¥269.70  ¥869.70
      deposit       ¥60.00 off each                  ¥480.00   ¥269.70  ¥749.70
      masks         ¥66.60 each                      ¥480.00   ¥199.80  ¥679.80
      every 300     ¥50.00 off every ¥300.00         ¥409.40   ¥170.40  ¥579.80
      shop          ¥20.00 off on ¥500.00 or more    ¥395.28   ¥164.52  ¥559.80
    """
  timeline = """
    gift set: 2 × serum, 3 × mask, list price ¥869.70
      from                 until                 lowest  combination
      2026-11-10 00:00:00  2026-11-11 00:00:00  ¥869.70  (list price)
      2026-11-11 00:00:00  2026-11-13 00:00:00  ¥559.80  deposit + masks + every 300 + shop
    """
  breach = """
    2026-11-11 00:00:00 until 2026-11-13 00:00:00 (48 h)
      In "gift set", 3 × mask costs ¥164.52, which is ¥0.48 below its floor of ¥165.00.
    {working}
    """
  beaten_deal = """
    2026-11-11 00:00:00 until 2026-11-11 00:10:00 (10 min)
      "gift set" costs ¥559.80, which is ¥40.20 below the ¥600.00 advertised as "gift".
    {working}
    """
  expected = plain_report(timeline, breaches: [breach], beaten_deals: [beaten_deal])
  expect run([gift_set]) == CommandResult { exit_code: 1, stdout: expected }
}

test "promotions of one kind apply in the order of the files" with scenarios {
  shop = serum_shop(300, 200)
  extra = `
    {"promotions": [{"id": "extra", "kind": "flash", "starts": "2026-11-11", "ends": "2026-11-11",
                     "discount": {"off_each": 10}}]}
    `
  expect run([shop, sales, extra]).stdout.contains("¥228.50  flash + extra\n")
  expect run([shop, extra, sales]).stdout.contains("¥230.55  extra + flash\n")
}

test "the order of the files can change the verdict" with scenarios {
  shop = serum_shop(300, 200)
  fifth_off = schedule([Sale { id: "fifth off", discount: :percent_off(20.0) }])
  yuan_off = schedule([Sale { id: "45 off", discount: :off_each(45) }])
  timeline = """
    serum alone: 1 × serum, list price ¥300.00
      from                 until                 lowest  combination
      2026-11-11 00:00:00  2026-11-12 00:00:00
    """
  breach = """
    2026-11-11 00:00:00 until 2026-11-12 00:00:00 (24 h)
      In "serum alone", 1 × serum costs ¥195.00, which is ¥5.00 below its floor of ¥200.00.
      after         discount         1 × serum    total
      (list price)                     ¥300.00  ¥300.00
      fifth off     20% off            ¥240.00  ¥240.00
      45 off        ¥45.00 off each    ¥195.00  ¥195.00
    """
  breached = plain_report("{timeline}  ¥195.00  fifth off + 45 off", breaches: [breach])
  expect run([shop, fifth_off, yuan_off]) == CommandResult { exit_code: 1, stdout: breached }

  clear = plain_report("{timeline}  ¥204.00  45 off + fifth off")
  expect run([shop, yuan_off, fifth_off]) == CommandResult { stdout: clear }
}

test "minimum spends are judged in turn, and an ending of 0:00 leaves out its day" with scenarios {
  promotions = `
    {"promotions": [
      {"id": "shop coupon", "kind": "coupon", "starts": "2026-11-11", "ends": "2026-11-11",
       "discount": {"off_total": 15}, "min_spend": 100},
      {"id": "mall coupon", "kind": "coupon", "starts": "2026-11-11", "ends": "2026-11-11",
       "discount": {"off_total": 15}, "min_spend": 100},
      {"id": "presale", "kind": "presale", "starts": "2026/11/1 0:00", "ends": "2026/11/11 0:00",
       "discount": {"off_each": 15}}
    ]}
    `
  timeline = """
    serum alone: 1 × serum, list price ¥100.00
      from                 until                lowest  combination
      2026-11-01 00:00:00  2026-11-11 00:00:00  ¥85.00  presale
      2026-11-11 00:00:00  2026-11-12 00:00:00  ¥85.00  shop coupon
    """
  expect run([serum_shop(), promotions]) == CommandResult { stdout: plain_report(timeline) }
}

test "a group holds across products, and the list price can beat a best deal" with scenarios {
  festival = `
    {"products": [{"id": "serum", "price": 100, "floor": 80}, {"id": "mask", "price": 100, "floor": 80}],
     "baskets": [{"id": "pair", "items": {"serum": 1, "mask": 1}}],
     "promotions": [
       {"id": "serum sale", "kind": "flash", "starts": "2026.11.11", "ends": "2026年11月11日24:00",
        "discount": {"price_each": 85}, "products": ["serum"], "groups": ["sales"]},
       {"id": "mask sale", "kind": "flash", "starts": "2026-11-10T24:00", "ends": "2026-11-11 23:59",
        "discount": {"off_each": 15}, "products": ["mask"], "groups": ["sales"]}
     ],
     "best_deals": [
       {"id": "pair low", "basket": "pair", "price": 180, "starts": "2026-11-11", "ends": "2026-11-11"},
       {"id": "early bird", "basket": "pair", "price": 200.01, "starts": "2026-11-10", "ends": "2026-11-10"}
     ]}
    `
  timeline = """
    pair: 1 × serum, 1 × mask, list price ¥200.00
      from                 until                 lowest  combination
      2026-11-10 00:00:00  2026-11-11 00:00:00  ¥200.00  (list price)
      2026-11-11 00:00:00  2026-11-12 00:00:00  ¥185.00  serum sale
    """
  beaten_deal = """
    2026-11-10 00:00:00 until 2026-11-11 00:00:00 (24 h)
      "pair" costs ¥200.00, which is ¥0.01 below the ¥200.01 advertised as "early bird".
      after         discount  1 × serum  1 × mask    total
      (list price)              ¥100.00   ¥100.00  ¥200.00
    """
  expected = plain_report(timeline, beaten_deals: [beaten_deal])
  expect run([festival]) == CommandResult { exit_code: 1, stdout: expected }
}

const unsampled = `
  {
    "products": [{"id": "toner", "price": 129, "floor": 80}, {"id": "serum", "price": 329, "floor": 240},
                 {"id": "mask", "price": 89, "floor": 55}],
    "baskets": [{"id": "serum alone", "items": {"serum": 1}}],
    "promotions": [{"id": "flash", "kind": "flash", "starts": "2026-11-11 00:00",
                    "ends": "2026-11-12 00:00", "discount": {"off_each": 40}}]
  }
  `

test "a product that's in no basket is checked alone" with scenarios {
  timelines = """
    serum alone: 1 × serum, list price ¥329.00
      from                 until                 lowest  combination
      2026-11-11 00:00:00  2026-11-12 00:00:00  ¥289.00  flash

    toner (in no basket): 1 × toner, list price ¥129.00
      from                 until                lowest  combination
      2026-11-11 00:00:00  2026-11-12 00:00:00  ¥89.00  flash

    mask (in no basket): 1 × mask, list price ¥89.00
      from                 until                lowest  combination
      2026-11-11 00:00:00  2026-11-12 00:00:00  ¥49.00  flash
    """
  breach = """
    2026-11-11 00:00:00 until 2026-11-12 00:00:00 (24 h)
      In "mask (in no basket)", 1 × mask costs ¥49.00, which is ¥6.00 below its floor of ¥55.00.
      after         discount         1 × mask   total
      (list price)                     ¥89.00  ¥89.00
      flash         ¥40.00 off each    ¥49.00  ¥49.00
    """
  expected = plain_report(timelines, breaches: [breach])
  expect run([unsampled]) == CommandResult { exit_code: 1, stdout: expected }
}

test "every product that's in no basket gets one, and no other" with scenarios {
  more = `
    {"products": [{"id": "toner", "price": 90, "floor": 0}, {"id": "mask", "price": 90, "floor": 0},
                  {"id": "cream", "price": 90, "floor": 0}, {"id": "balm", "price": 90, "floor": 0}],
     "baskets": [{"id": "pair", "items": {"mask": 1, "balm": 1}}]}
    `
  result = run([serum_shop(300, 200), sales, more])
  headings = result.stdout.lines().filter(line => line.contains(", list price"))
  expect result.exit_code == 0
  expect headings.map(line => line.cut(':').0)
    == ["serum alone", "pair", "toner (in no basket)", "cream (in no basket)"]
}

const mask_deal = `
  {"best_deals": [{"id": "lowest", "basket": "mask (in no basket)", "price": 60,
                   "starts": "2026-11-11 00:00", "ends": "2026-11-12 00:00"}]}
  `

test "a best deal can't name an added basket" with scenarios {
  expect run([unsampled, mask_deal])
    == refusal(`2.json: best deal "lowest": there's no basket "mask (in no basket)"`)
}

test "of two baskets with one name, both are checked and a deal means the sample" with scenarios {
  namesake = unsampled.replace("serum alone", "mask (in no basket)")
  output = run([namesake, mask_deal.replace("60", "300")]).stdout
  expect output.contains(`In "mask (in no basket)", 1 × mask costs ¥49.00`)
  expect output.contains(`"mask (in no basket)" costs ¥289.00`)
  expect output.ends_with("Found 1 breach, and 1 period in which a best deal is beaten.\n")
}

test "a report that can't be written exits with 3" with scenarios {
  with_files([serum_shop(300, 200), sales], () => {
    process = start_command("1.json 2.json")
    process.close_output()
    expect process.wait_for_exit(1m) == 3
  })
}
