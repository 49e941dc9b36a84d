// These tests run the real main, and the real glibc, on a simulated machine.
import server/scenarios { CommandResult, run_command, start_command, write_file }

const shop = `
  {
    "products": [{"id": "serum", "price": 300, "floor": 200}],
    "baskets": [{"id": "single", "items": {"serum": 1}}]
  }
  `

// The presale's last day ends at midnight in Beijing, which is 16:00 in UTC.
const sales = `
  {"promotions": [
    {"id": "presale", "kind": "presale", "starts": "2026-11-01", "ends": "2026-11-10",
     "discount": {"off_each": 60}},
    {"id": "flash", "kind": "flash", "starts": "2026-11-10T16:00:00Z", "ends": "2026-11-11 24:00",
     "discount": {"percent_off": 20.5}}
  ]}
  `

fn with_tool(scene: fn()) {
  scenarios.run(main, autostart: false, files: [("shop", shop), ("sales", sales)], scene)
}

test "promotions that only touch are never combined" with scenarios {
  expected = """
    Times are Beijing time (+08:00). A period stops as its "until" second begins.

    PRICE TIMELINES

    single: 1 × serum, list price ¥300.00
      from                 until                 lowest  combination
      2026-11-01 00:00:00  2026-11-11 00:00:00  ¥240.00  presale
      2026-11-11 00:00:00  2026-11-12 00:00:00  ¥238.50  flash

    BREACHES OF THE FLOOR

    None.

    BEST DEALS THAT ARE BEATEN

    None.

    Found 0 breaches, and 0 periods in which a best deal is beaten.

    """
  with_tool(() => {
    expect run_command("shop sales") == CommandResult { stdout: expected }
  })
}

test "an overlap of one second is a breach, and exits with 1" with scenarios {
  expected = """
    2026-11-10 23:59:59 until 2026-11-11 00:00:00 (1 s)
      In "single", 1 × serum costs ¥190.80, which is ¥9.20 below its floor of ¥200.00.
      after         discount         1 × serum    total
      (list price)                     ¥300.00  ¥300.00
      presale       ¥60.00 off each    ¥240.00  ¥240.00
      flash         20.5% off          ¥190.80  ¥190.80

    BEST DEALS THAT ARE BEATEN

    None.

    Found 1 breach, and 0 periods in which a best deal is beaten.
    """
  with_tool(() => {
    write_file("early", sales.replace("16:00:00Z", "15:59:59Z"))
    result = run_command("shop early")
    expect result.exit_code == 1 and result.stdout.contains(expected)
  })
}

const adverts = `
  {"best_deals": [{"id": "lowest of the year", "basket": "single", "price": 240,
                   "starts": "2026-11-01", "ends": "2026-11-11 01:30:05"}]}
  `

test "a best deal that's beaten exits with 1" with scenarios {
  expected = """
    BEST DEALS THAT ARE BEATEN

    2026-11-11 00:00:00 until 2026-11-11 01:30:05 (1 h 30 min 5 s)
      "single" costs ¥238.50, which is ¥1.50 below the ¥240.00 advertised as "lowest of the year".
      after         discount   1 × serum    total
      (list price)               ¥300.00  ¥300.00
      flash         20.5% off    ¥238.50  ¥238.50

    Found 0 breaches, and 1 period in which a best deal is beaten.

    """
  with_tool(() => {
    write_file("adverts", adverts)
    result = run_command("adverts shop sales")
    expect result.exit_code == 1 and result.stdout.ends_with(expected)
  })
}

test "a product that's in no basket is named" with scenarios {
  with_tool(() => {
    write_file("more", `{"products": [{"id": "toner", "price": 90, "floor": 90}]}`)
    result = run_command("shop sales more")
    expect result.exit_code == 0
    expect result.stdout.ends_with("Not checked, since no basket has them: toner\n")
  })
}

test "bad input exits with 2, and prints no report" with scenarios {
  with_tool(() => {
    expect run_command("shop x")
      == CommandResult { exit_code: 2, stderr: "overlaps: x: no such file or folder\n" }
    write_file("late", sales.replace("11-10\"", "11-31\""))
    expect run_command("shop late") == CommandResult {
      exit_code: 2,
      stderr: "overlaps: late: promotion \"presale\": \"2026-11-31\" isn't on the calendar\n",
    }

    expect run_command("").exit_code == 2
  })
}

test "a report that can't be written exits with 3" with scenarios {
  with_tool(() => {
    process = start_command("shop sales")
    process.close_output()
    expect process.wait_for_exit(1m) == 3
  })
}

// Changes one byte of a valid file, or cuts the file off there.
test "a damaged file is audited or refused, without a panic" (position: u16, new_byte: u8?) {
  var contents = copy sales.bytes
  index = Int(position) % contents.size
  if new_byte is some(byte) { contents[index] = byte } else { contents.truncate(index) }
  sources = [Source { name: "shop", contents: shop.bytes }, Source { name: "sales", contents }]
  festival = input.read(sources) catch _ { return }
  expect report.text(Audit.of(festival)).contains("single: 1 × serum")
}
