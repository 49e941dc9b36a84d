// Either report with --product.
import server/scenarios { CommandResult, run_command, start_command }
import ./files { Sale, rivals, sales, schedule, serum_shop }
import ./harness { plain_report, refusal, run, top_up_report, with_files }

// At their lowest, the serum costs 200, the mask 70 and 口红 160.
fn three_products(floors: [Int; 3], best_deals: Str = "") -> Text {
  festival = `
    {"products": [
       {"id": "serum", "price": 300, "floor": SERUM},
       {"id": "mask", "price": 100, "floor": MASK},
       {"id": "口红", "price": 200, "floor": LIPSTICK}
     ],
     "baskets": [
       {"id": "serum alone", "items": {"serum": 1}},
       {"id": "gift set", "items": {"serum": 1, "mask": 1}}
     ],
     "promotions": [
       {"id": "flash", "kind": "flash", "discount": {"percent_off": 20},
        "starts": "2026-11-11 20:00:00", "ends": "2026-11-11 22:00:00"},
       {"id": "coupon", "kind": "coupon", "discount": {"off_total": 40}, "min_spend": 240,
        "starts": "2026-11-11 00:00:00", "ends": "2026-11-12 00:00:00"}
     ],
     "best_deals": [DEALS]}
    `
  festival
    .replace("SERUM", "{floors[0]}")
    .replace("MASK", "{floors[1]}")
    .replace("LIPSTICK", "{floors[2]}")
    .replace("DEALS", best_deals)
}

const high_floors = [230, 75, 170]
const low_floors = [200, 50, 160]

const beaten_deals = `
  {"id": "serum low", "basket": "serum alone", "price": 260,
   "starts": "2026-11-11 00:00:00", "ends": "2026-11-12 00:00:00"},
  {"id": "set low", "basket": "gift set", "price": 360,
   "starts": "2026-11-11 00:00:00", "ends": "2026-11-12 00:00:00"}
  `

fn unshown_notice(id: Str) -> Text {
  "overlaps: nothing was found for \"{id}\", but the full report has findings: "
    + "run without --product to see them\n"
}

test "a product's report leaves out another's breach in a shared basket" with scenarios {
  timeline = """
    gift set: 1 × serum, 1 × mask, list price ¥400.00
      from                 until                 lowest  combination
      2026-11-11 00:00:00  2026-11-11 20:00:00  ¥360.00  coupon
      2026-11-11 20:00:00  2026-11-11 22:00:00  ¥280.00  flash + coupon
      2026-11-11 22:00:00  2026-11-12 00:00:00  ¥360.00  coupon
    """
  breach = """
    2026-11-11 20:00:00 until 2026-11-11 22:00:00 (2 h)
      In "gift set", 1 × mask costs ¥70.00, which is ¥5.00 below its floor of ¥75.00.
      after         discount                       1 × serum  1 × mask    total
      (list price)                                   ¥300.00   ¥100.00  ¥400.00
      flash         20% off                          ¥240.00    ¥80.00  ¥320.00
      coupon        ¥40.00 off on ¥240.00 or more    ¥210.00    ¥70.00  ¥280.00
    """
  expected = plain_report(timeline, breaches: [breach])
  expect run([three_products(high_floors)], "--product mask")
    == CommandResult { exit_code: 1, stdout: expected }
}

test "a product that's in no basket is shown in its added one" with scenarios {
  timeline = """
    口红 (in no basket): 1 × 口红, list price ¥200.00
      from                 until                 lowest  combination
      2026-11-11 00:00:00  2026-11-11 20:00:00  ¥200.00  (list price)
      2026-11-11 20:00:00  2026-11-11 22:00:00  ¥160.00  flash
      2026-11-11 22:00:00  2026-11-12 00:00:00  ¥200.00  (list price)
    """
  breach = """
    2026-11-11 20:00:00 until 2026-11-11 22:00:00 (2 h)
      In "口红 (in no basket)", 1 × 口红 costs ¥160.00, which is ¥10.00 below its floor of ¥170.00.
      after         discount  1 × 口红    total
      (list price)             ¥200.00  ¥200.00
      flash         20% off    ¥160.00  ¥160.00
    """
  expected = plain_report(timeline, breaches: [breach])
  expect run([three_products(high_floors)], "--product 口红")
    == CommandResult { exit_code: 1, stdout: expected }
}

test "a product's report has the beaten deals of the baskets that hold it" with scenarios {
  timeline = """
    gift set: 1 × serum, 1 × mask, list price ¥400.00
      from                 until                 lowest  combination
      2026-11-11 00:00:00  2026-11-11 20:00:00  ¥360.00  coupon
      2026-11-11 20:00:00  2026-11-11 22:00:00  ¥280.00  flash + coupon
      2026-11-11 22:00:00  2026-11-12 00:00:00  ¥360.00  coupon
    """
  beaten_deal = """
    2026-11-11 20:00:00 until 2026-11-11 22:00:00 (2 h)
      "gift set" costs ¥280.00, which is ¥80.00 below the ¥360.00 advertised as "set low".
      after         discount                       1 × serum  1 × mask    total
      (list price)                                   ¥300.00   ¥100.00  ¥400.00
      flash         20% off                          ¥240.00    ¥80.00  ¥320.00
      coupon        ¥40.00 off on ¥240.00 or more    ¥210.00    ¥70.00  ¥280.00
    """
  expected = plain_report(timeline, beaten_deals: [beaten_deal])
  expect run([three_products(low_floors, beaten_deals)], "--product mask")
    == CommandResult { exit_code: 1, stdout: expected }
}

test "a product's report of a clear festival exits with 0" with scenarios {
  timelines = """
    serum alone: 1 × serum, list price ¥300.00
      from                 until                 lowest  combination
      2026-11-11 00:00:00  2026-11-11 20:00:00  ¥260.00  coupon
      2026-11-11 20:00:00  2026-11-11 22:00:00  ¥200.00  flash + coupon
      2026-11-11 22:00:00  2026-11-12 00:00:00  ¥260.00  coupon

    gift set: 1 × serum, 1 × mask, list price ¥400.00
      from                 until                 lowest  combination
      2026-11-11 00:00:00  2026-11-11 20:00:00  ¥360.00  coupon
      2026-11-11 20:00:00  2026-11-11 22:00:00  ¥280.00  flash + coupon
      2026-11-11 22:00:00  2026-11-12 00:00:00  ¥360.00  coupon
    """
  expected = plain_report(timelines)
  expect run([three_products(low_floors)], "--product serum") == CommandResult { stdout: expected }
}

test "a product's top-up has only its row, and another product as filler" with scenarios {
  festival = `
    {"products": [{"id": "serum", "price": 280, "floor": 240}, {"id": "mask", "price": 20, "floor": 18}],
     "promotions": [
       {"id": "每满300减50", "kind": "coupon", "discount": {"off_every": {"spend": 300, "off": 50}},
        "starts": "2026-11-11 00:00:00", "ends": "2026-11-12 00:00:00"}
     ]}
    `
  rows = """
      line      lowest   floor  margin  from                 basket                combination
      1 × mask  ¥16.66  ¥18.00  -¥1.34  2026-11-11 00:00:00  1 × serum + 1 × mask  每满300减50
    """
  breach = """
    2026-11-11 00:00:00 until 2026-11-12 00:00:00 (24 h)
      In "1 × serum + 1 × mask", 1 × mask costs ¥16.66, which is ¥1.34 below its floor of ¥18.00.
      after         discount                  1 × serum  1 × mask    total
      (list price)                              ¥280.00    ¥20.00  ¥300.00
      每满300减50   ¥50.00 off every ¥300.00    ¥233.34    ¥16.66  ¥250.00
      In some basket, mask is below its floor:
        2026-11-11 00:00:00 until 2026-11-12 00:00:00 (24 h)
    """
  expected = top_up_report(rows, breaches: [breach])
  expect run([festival], "--top-up 2 --product mask")
    == CommandResult { exit_code: 1, stdout: expected }
}

test "a product's top-up has the beaten deals of the samples that hold it" with scenarios {
  rows = """
      line      lowest   floor  margin  from                 basket    combination
      1 × mask  ¥70.00  ¥50.00  ¥20.00  2026-11-11 20:00:00  gift set  flash + coupon
    """
  beaten_deal = """
    2026-11-11 20:00:00 until 2026-11-11 22:00:00 (2 h)
      "gift set" costs ¥280.00, which is ¥80.00 below the ¥360.00 advertised as "set low".
      after         discount                       1 × serum  1 × mask    total
      (list price)                                   ¥300.00   ¥100.00  ¥400.00
      flash         20% off                          ¥240.00    ¥80.00  ¥320.00
      coupon        ¥40.00 off on ¥240.00 or more    ¥210.00    ¥70.00  ¥280.00
    """
  expected = top_up_report(rows, beaten_deals: [beaten_deal])
  expect run([three_products(low_floors, beaten_deals)], "--top-up 1 --product mask")
    == CommandResult { exit_code: 1, stdout: expected }
}

test "the only product's report is the full one, whatever its id" with scenarios {
  (id, options) = (each("-serum", " night serum "), each("", "--top-up 2"))
  files: List<Text> = [serum_shop(300, 200).replace("serum", id), sales]
  full = run(files, options)
  expect full.exit_code == 0 and run(files, "{options} --product '{id}'") == full
}

test "an id that no product has exactly exits with 2, and is named" with scenarios {
  id = each("Serum", "serum ", " serum", "ser", "serum alone", "")
  expect run([three_products(high_floors)], "{each("", "--top-up 2")} --product '{id}'")
    == refusal("there's no product \"{id}\"")
}

test "giving --product twice, or with no id, exits with 2" with scenarios {
  bad = each("serum --product mask", "serum --product serum", "")
  with_files([three_products(high_floors)], () => {
    result = run_command("1.json --product {bad}")
    expect result.exit_code == 2 and result.stdout.is_empty()
    expect result.stderr.contains("--product")
  })
}

test "a mistake about another product is still refused" with scenarios {
  expect run([three_products([301, 50, 160])], "--product {each("mask", "unknown")}")
    == refusal(`1.json: product "serum": its floor is above its price`)
}

test "another product's basket still gets its warning, unless the id is refused" with scenarios {
  options = each("", "--top-up 1")
  promotions = rivals(Sale { id: "r", products: ["口红"], groups: ["r"] }, 19)
  files: List<Text> = [three_products(low_floors), schedule(promotions)]
  full = run(files, options)
  expect full.exit_code == 1 and full.stderr.contains("has 21 promotions open")
  expect run(files, "{options} --product mask").stderr == full.stderr + unshown_notice("mask")
  expect run(files, "{options} --product soap") == refusal(`there's no product "soap"`)
}

// Exit code 0 would say that no product is below its floor, and that no best deal is beaten.
test "a finding that isn't shown still exits with 1" with scenarios {
  festival = each(three_products([230, 75, 160]), three_products(low_floors, beaten_deals))
  (options, noun) = each(("", "breaches"), ("--top-up 1", "products below the floor"))
  result = run([festival], "{options} --product 口红")
  expect result.exit_code == 1 and result.stderr == unshown_notice("口红")
  expect result.stdout.ends_with("Found 0 {noun}, and 0 periods in which a best deal is beaten.\n")
}

test "a product's report that shows no finding says why it exits with 1" with scenarios {
  mask = `{"products": [{"id": "mask", "price": 100, "floor": 80}]}`
  promotions = schedule([Sale { id: "first", products: ["serum"] }, Sale { id: "second" }])
  timeline = """
    mask (in no basket): 1 × mask, list price ¥100.00
      from                 until                lowest  combination
      2026-11-11 00:00:00  2026-11-12 00:00:00  ¥85.00  second
    """
  expected = plain_report(timeline)
  expect run([serum_shop(), mask, promotions], "--product mask")
    == CommandResult { exit_code: 1, stdout: expected, stderr: unshown_notice("mask") }
}

test "a product's top-up says why it exits with 1 for another's beaten deal" with scenarios {
  more = `
    {"products": [{"id": "mask", "price": 100, "floor": 80}],
     "best_deals": [{"id": "lowest", "basket": "serum alone", "price": 90,
                     "starts": "2026-11-11", "ends": "2026-11-11"}]}
    `
  rows = """
      line      lowest   floor  margin  from                 basket    combination
      1 × mask  ¥85.00  ¥80.00   ¥5.00  2026-11-11 00:00:00  1 × mask  flash
    """
  expect run([serum_shop(), more, schedule([Sale { id: "flash" }])], "--top-up 2 --product mask")
    == CommandResult { exit_code: 1, stdout: top_up_report(rows), stderr: unshown_notice("mask") }
}

test "exactly the runs that exit with 1 and show no finding say why" with scenarios {
  floors = each(low_floors, [230, 50, 160], [200, 75, 160], [200, 50, 170], high_floors)
  (options, id) = (each("", "--top-up 1"), each("serum", "mask", "口红"))
  festival = three_products(floors, each("", beaten_deals))
  full = run([festival], options)
  part = run([festival], "{options} --product {id}")
  expect full.stderr.is_empty() and part.exit_code == full.exit_code

  shows_nothing = part.stdout.contains("\nFound 0 ") and part.stdout.contains(", and 0 periods")
  expect part.stderr == if part.exit_code == 1 and shows_nothing { unshown_notice(id) } else { "" }
}

test "a product's report that can't be written doesn't say that nothing was found" with scenarios {
  with_files([three_products([230, 50, 160])], () => {
    process = start_command("{each("", "--top-up 1")} --product mask 1.json")
    process.close_output()
    expect process.wait_for_exit(1m) == 3 and not process.stderr().contains("nothing was found")
  })
}
