// These tests run the real main, and the real glibc, on a simulated machine.
import server/scenarios { CommandResult, run_command, start_command, write_file }

const shop = `
  {
    "products": [{"id": "serum", "price": 300, "floor": 200}],
    "baskets": [{"id": "single", "items": {"serum": 1}}]
  }
  `

// The presale's last day ends at midnight in Beijing, which is 16:00 in UTC.
const sales = `
  {"promotions": [
    {"id": "presale", "kind": "presale", "starts": "2026-11-01", "ends": "2026-11-10",
     "discount": {"off_each": 60}},
    {"id": "flash", "kind": "flash", "starts": "2026-11-10T16:00:00Z", "ends": "2026-11-11 24:00",
     "discount": {"percent_off": 20.5}}
  ]}
  `

fn with_tool(scene: fn()) {
  scenarios.run(main, autostart: false, files: [("shop", shop), ("sales", sales)], scene)
}

const adverts = `
  {"best_deals": [{"id": "lowest of the year", "basket": "single", "price": 240,
                   "starts": "2026-11-01", "ends": "2026-11-11 01:30:05"}]}
  `

fn expect_run(options: Str, festival: Str, expected: CommandResult) {
  with_tool(() => {
    write_file("festival", festival)
    expect run_command("{options} festival") == expected
  })
}

// Flash sales in one group, which take 1, 2 and up to `count` yuan off the product.
fn rival_sales(group: Str, product: Str, count: Size) -> List<Text> {
  sale = `
    {"id": "GROUPNUMBER", "kind": "flash", "starts": "2026-11-11 00:00", "ends": "2026-11-12 00:00",
     "discount": {"off_each": NUMBER}, "products": ["PRODUCT"], "groups": ["GROUP"]}
    `
  List.filled_by(count, i => {
    sale.replace("GROUP", group).replace("PRODUCT", product).replace("NUMBER", "{i + 1}")
  })
}

// At their lowest, the serum costs 200, the mask 70 and 口红 160.
fn three_products(floors: [Int; 3], best_deals: Str = "") -> Text {
  festival = `
    {"products": [
       {"id": "serum", "price": 300, "floor": SERUM},
       {"id": "mask", "price": 100, "floor": MASK},
       {"id": "口红", "price": 200, "floor": LIPSTICK}
     ],
     "baskets": [
       {"id": "serum alone", "items": {"serum": 1}},
       {"id": "gift set", "items": {"serum": 1, "mask": 1}}
     ],
     "promotions": [
       {"id": "flash", "kind": "flash", "discount": {"percent_off": 20},
        "starts": "2026-11-11 20:00:00", "ends": "2026-11-11 22:00:00"},
       {"id": "coupon", "kind": "coupon", "discount": {"off_total": 40}, "min_spend": 240,
        "starts": "2026-11-11 00:00:00", "ends": "2026-11-12 00:00:00"}
     ],
     "best_deals": [DEALS]}
    `
  festival
    .replace("SERUM", "{floors[0]}")
    .replace("MASK", "{floors[1]}")
    .replace("LIPSTICK", "{floors[2]}")
    .replace("DEALS", best_deals)
}

const high_floors = [230, 75, 170]
const low_floors = [200, 50, 160]

const beaten_deals = `
  {"id": "serum low", "basket": "serum alone", "price": 260,
   "starts": "2026-11-11 00:00:00", "ends": "2026-11-12 00:00:00"},
  {"id": "set low", "basket": "gift set", "price": 360,
   "starts": "2026-11-11 00:00:00", "ends": "2026-11-12 00:00:00"}
  `

test "a product's report leaves out another's breach in a shared basket" with scenarios {
  expected = """
    Times are Beijing time (+08:00). A period stops as its "until" second begins.

    PRICE TIMELINES

    gift set: 1 × serum, 1 × mask, list price ¥400.00
      from                 until                 lowest  combination
      2026-11-11 00:00:00  2026-11-11 20:00:00  ¥360.00  coupon
      2026-11-11 20:00:00  2026-11-11 22:00:00  ¥280.00  flash + coupon
      2026-11-11 22:00:00  2026-11-12 00:00:00  ¥360.00  coupon

    BREACHES OF THE FLOOR

    2026-11-11 20:00:00 until 2026-11-11 22:00:00 (2 h)
      In "gift set", 1 × mask costs ¥70.00, which is ¥5.00 below its floor of ¥75.00.
      after         discount                       1 × serum  1 × mask    total
      (list price)                                   ¥300.00   ¥100.00  ¥400.00
      flash         20% off                          ¥240.00    ¥80.00  ¥320.00
      coupon        ¥40.00 off on ¥240.00 or more    ¥210.00    ¥70.00  ¥280.00

    BEST DEALS THAT ARE BEATEN

    None.

    Found 1 breach, and 0 periods in which a best deal is beaten.

    """
  expect_run("--product mask", three_products(high_floors), CommandResult {
    exit_code: 1,
    stdout: expected,
  })
}

test "a product that's in no basket is shown in its added one" with scenarios {
  expected = """
    Times are Beijing time (+08:00). A period stops as its "until" second begins.

    PRICE TIMELINES

    口红 (in no basket): 1 × 口红, list price ¥200.00
      from                 until                 lowest  combination
      2026-11-11 00:00:00  2026-11-11 20:00:00  ¥200.00  (list price)
      2026-11-11 20:00:00  2026-11-11 22:00:00  ¥160.00  flash
      2026-11-11 22:00:00  2026-11-12 00:00:00  ¥200.00  (list price)

    BREACHES OF THE FLOOR

    2026-11-11 20:00:00 until 2026-11-11 22:00:00 (2 h)
      In "口红 (in no basket)", 1 × 口红 costs ¥160.00, which is ¥10.00 below its floor of ¥170.00.
      after         discount  1 × 口红    total
      (list price)             ¥200.00  ¥200.00
      flash         20% off    ¥160.00  ¥160.00

    BEST DEALS THAT ARE BEATEN

    None.

    Found 1 breach, and 0 periods in which a best deal is beaten.

    """
  expect_run("--product 口红", three_products(high_floors), CommandResult {
    exit_code: 1,
    stdout: expected,
  })
}

test "a product's report has the beaten deals of the baskets that hold it" with scenarios {
  expected = """
    Times are Beijing time (+08:00). A period stops as its "until" second begins.

    PRICE TIMELINES

    gift set: 1 × serum, 1 × mask, list price ¥400.00
      from                 until                 lowest  combination
      2026-11-11 00:00:00  2026-11-11 20:00:00  ¥360.00  coupon
      2026-11-11 20:00:00  2026-11-11 22:00:00  ¥280.00  flash + coupon
      2026-11-11 22:00:00  2026-11-12 00:00:00  ¥360.00  coupon

    BREACHES OF THE FLOOR

    None.

    BEST DEALS THAT ARE BEATEN

    2026-11-11 20:00:00 until 2026-11-11 22:00:00 (2 h)
      "gift set" costs ¥280.00, which is ¥80.00 below the ¥360.00 advertised as "set low".
      after         discount                       1 × serum  1 × mask    total
      (list price)                                   ¥300.00   ¥100.00  ¥400.00
      flash         20% off                          ¥240.00    ¥80.00  ¥320.00
      coupon        ¥40.00 off on ¥240.00 or more    ¥210.00    ¥70.00  ¥280.00

    Found 0 breaches, and 1 period in which a best deal is beaten.

    """
  expect_run("--product mask", three_products(low_floors, beaten_deals), CommandResult {
    exit_code: 1,
    stdout: expected,
  })
}

test "a product's report of a clear festival exits with 0" with scenarios {
  expected = """
    Times are Beijing time (+08:00). A period stops as its "until" second begins.

    PRICE TIMELINES

    serum alone: 1 × serum, list price ¥300.00
      from                 until                 lowest  combination
      2026-11-11 00:00:00  2026-11-11 20:00:00  ¥260.00  coupon
      2026-11-11 20:00:00  2026-11-11 22:00:00  ¥200.00  flash + coupon
      2026-11-11 22:00:00  2026-11-12 00:00:00  ¥260.00  coupon

    gift set: 1 × serum, 1 × mask, list price ¥400.00
      from                 until                 lowest  combination
      2026-11-11 00:00:00  2026-11-11 20:00:00  ¥360.00  coupon
      2026-11-11 20:00:00  2026-11-11 22:00:00  ¥280.00  flash + coupon
      2026-11-11 22:00:00  2026-11-12 00:00:00  ¥360.00  coupon

    BREACHES OF THE FLOOR

    None.

    BEST DEALS THAT ARE BEATEN

    None.

    Found 0 breaches, and 0 periods in which a best deal is beaten.

    """
  expect_run("--product serum", three_products(low_floors), CommandResult { stdout: expected })
}

test "a product's top-up has only its row, and another product as filler" with scenarios {
  festival = `
    {"products": [{"id": "serum", "price": 280, "floor": 240}, {"id": "mask", "price": 20, "floor": 18}],
     "promotions": [
       {"id": "每满300减50", "kind": "coupon", "discount": {"off_every": {"spend": 300, "off": 50}},
        "starts": "2026-11-11 00:00:00", "ends": "2026-11-12 00:00:00"}
     ]}
    `
  expected = """
    Times are Beijing time (+08:00). A period stops as its "until" second begins.

    LOWEST PRICE OF EACH PRODUCT

      line      lowest   floor  margin  from                 basket                combination
      1 × mask  ¥16.66  ¥18.00  -¥1.34  2026-11-11 00:00:00  1 × serum + 1 × mask  每满300减50

    WORST BREACH OF EACH PRODUCT

    2026-11-11 00:00:00 until 2026-11-12 00:00:00 (24 h)
      In "1 × serum + 1 × mask", 1 × mask costs ¥16.66, which is ¥1.34 below its floor of ¥18.00.
      after         discount                  1 × serum  1 × mask    total
      (list price)                              ¥280.00    ¥20.00  ¥300.00
      每满300减50   ¥50.00 off every ¥300.00    ¥233.34    ¥16.66  ¥250.00
      In some basket, mask is below its floor:
        2026-11-11 00:00:00 until 2026-11-12 00:00:00 (24 h)

    BEST DEALS THAT ARE BEATEN

    None.

    Found 1 product below the floor, and 0 periods in which a best deal is beaten.

    """
  expect_run("--top-up 2 --product mask", festival, CommandResult {
    exit_code: 1,
    stdout: expected,
  })
}

test "a product's top-up has the beaten deals of the samples that hold it" with scenarios {
  expected = """
    Times are Beijing time (+08:00). A period stops as its "until" second begins.

    LOWEST PRICE OF EACH PRODUCT

      line      lowest   floor  margin  from                 basket    combination
      1 × mask  ¥70.00  ¥50.00  ¥20.00  2026-11-11 20:00:00  gift set  flash + coupon

    WORST BREACH OF EACH PRODUCT

    None.

    BEST DEALS THAT ARE BEATEN

    2026-11-11 20:00:00 until 2026-11-11 22:00:00 (2 h)
      "gift set" costs ¥280.00, which is ¥80.00 below the ¥360.00 advertised as "set low".
      after         discount                       1 × serum  1 × mask    total
      (list price)                                   ¥300.00   ¥100.00  ¥400.00
      flash         20% off                          ¥240.00    ¥80.00  ¥320.00
      coupon        ¥40.00 off on ¥240.00 or more    ¥210.00    ¥70.00  ¥280.00

    Found 0 products below the floor, and 1 period in which a best deal is beaten.

    """
  expect_run("--top-up 1 --product mask", three_products(low_floors, beaten_deals), CommandResult {
    exit_code: 1,
    stdout: expected,
  })
}

test "an id that no product has exactly exits with 2, and is named" with scenarios {
  id = each("Serum", "serum ", " serum", "ser", "serum alone", "")
  expect_run(
    "{each("", "--top-up 2")} --product '{id}'",
    three_products(high_floors),
    CommandResult { exit_code: 2, stderr: "overlaps: there's no product \"{id}\"\n" },
  )
}

test "giving --product twice, or with no id, exits with 2" with scenarios {
  bad = each("serum --product mask", "serum --product serum", "")
  with_tool(() => {
    write_file("festival", three_products(high_floors))
    result = run_command("festival --product {bad}")
    expect result.exit_code == 2 and result.stdout.is_empty()
    expect result.stderr.contains("--product")
  })
}

// Exit code 0 would say that no product is below its floor, and that no best deal is beaten.
test "a finding that isn't shown still exits with 1" with scenarios {
  festival = each(three_products([230, 75, 160]), three_products(low_floors, beaten_deals))
  (options, noun) = each(("", "breaches"), ("--top-up 1", "products below the floor"))
  with_tool(() => {
    write_file("festival", festival)
    result = run_command("{options} --product 口红 festival")
    expect result.exit_code == 1 and result.stderr == unshown_notice("口红")
    expect result.stdout.ends_with(
      "Found 0 {noun}, and 0 periods in which a best deal is beaten.\n"
    )
  })
}

test "the only product's report is the full one, whatever its id" with scenarios {
  (id, options) = (each("-serum", " night serum "), each("", "--top-up 2"))
  with_tool(() => {
    write_file("shop", shop.replace("serum", id))
    full = run_command("{options} shop sales")
    expect full.exit_code == 0 and run_command("{options} --product '{id}' shop sales") == full
  })
}

test "a mistake about another product is still refused" with scenarios {
  expect_run("--product {each("mask", "unknown")}", three_products([301, 50, 160]), CommandResult {
    exit_code: 2,
    stderr: "overlaps: festival: product \"serum\": its floor is above its price\n",
  })
}

test "another product's basket still gets its warning, unless the id is refused" with scenarios {
  options = each("", "--top-up 1")
  with_tool(() => {
    write_file("festival", three_products(low_floors))
    write_file("rivals", "\{\"promotions\": [{rival_sales("r", "口红", 19).join(", ")}]}")
    full = run_command("{options} festival rivals")
    expect full.exit_code == 1 and full.stderr.contains("has 21 promotions open")
    expect run_command("{options} --product mask festival rivals").stderr
      == full.stderr + unshown_notice("mask")
    expect run_command("{options} --product soap festival rivals").stderr
      == "overlaps: there's no product \"soap\"\n"
  })
}

const fifteen_off = `"discount": {"off_each": 15}`

fn sale(id: Str, starts: Str, ends: Str, terms: Str = fifteen_off) -> Text {
  "\{\"id\": \"{id}\", \"kind\": \"flash\", \"starts\": \"{starts}\", \"ends\": \"{ends}\", "
    + "{terms}}"
}

// One sale of ¥15 off keeps the serum above its floor, and two together breach it.
fn serum_with(promotions: [Text], best_deals: Str = "") -> Text {
  festival = `
    {"products": [{"id": "serum", "price": 100, "floor": 80}],
     "baskets": [{"id": "serum alone", "items": {"serum": 1}}],
     "promotions": [PROMOTIONS],
     "best_deals": [DEALS]}
    `
  festival.replace("PROMOTIONS", promotions.join(", ")).replace("DEALS", best_deals)
}

fn unshown_notice(id: Str) -> Text {
  "overlaps: nothing was found for \"{id}\", but the full report has findings: "
    + "run without --product to see them\n"
}

test "a product's report that shows no finding says why it exits with 1" with scenarios {
  festival = serum_with([
    sale("first", "2026-11-11", "2026-11-11", "{fifteen_off}, \"products\": [\"serum\"]"),
    sale("second", "2026-11-11", "2026-11-11"),
  ]).replace(`"floor": 80}`, `"floor": 80}, {"id": "mask", "price": 100, "floor": 80}`)
  expected = """
    Times are Beijing time (+08:00). A period stops as its "until" second begins.

    PRICE TIMELINES

    mask (in no basket): 1 × mask, list price ¥100.00
      from                 until                lowest  combination
      2026-11-11 00:00:00  2026-11-12 00:00:00  ¥85.00  second

    BREACHES OF THE FLOOR

    None.

    BEST DEALS THAT ARE BEATEN

    None.

    Found 0 breaches, and 0 periods in which a best deal is beaten.

    """
  expect_run("--product mask", festival, CommandResult {
    exit_code: 1,
    stdout: expected,
    stderr: unshown_notice("mask"),
  })
}

test "exactly the runs that exit with 1 and show no finding say why" with scenarios {
  floors = each(low_floors, [230, 50, 160], [200, 75, 160], [200, 50, 170], high_floors)
  (options, id) = (each("", "--top-up 1"), each("serum", "mask", "口红"))
  with_tool(() => {
    write_file("festival", three_products(floors, each("", beaten_deals)))
    full = run_command("{options} festival")
    part = run_command("{options} --product {id} festival")
    expect full.stderr.is_empty() and part.exit_code == full.exit_code

    shows_nothing = part.stdout.contains("\nFound 0 ") and part.stdout.contains(", and 0 periods")
    expect part.stderr
      == if part.exit_code == 1 and shows_nothing { unshown_notice(id) } else { "" }
  })
}

test "a product's report that can't be written doesn't say that nothing was found" with scenarios {
  with_tool(() => {
    write_file("festival", three_products([230, 50, 160]))
    process = start_command("{each("", "--top-up 1")} --product mask festival")
    process.close_output()
    expect process.wait_for_exit(1m) == 3 and not process.stderr().contains("nothing was found")
  })
}
