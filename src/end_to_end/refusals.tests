// Mistakes in the files. A refused time or option is tested with the rest of its topic.
import server/scenarios { run_command }
import ../audit { Audit }
import ../input { Source }
import ../report
import ./files { Sale, sales, schedule, serum_shop }
import ./harness { refusal, run, with_files }

test "bad input exits with 2, and prints no report" with scenarios {
  with_files([serum_shop(300, 200), sales.replace("11-10\"", "11-31\"")], () => {
    expect run_command("1.json x") == refusal("x: no such file or folder")
    expect run_command("1.json 2.json")
      == refusal(`2.json: promotion "presale": "2026-11-31" isn't on the calendar`)
    expect run_command("").exit_code == 2
  })
}

// As two groups, the sales would be combined, and give a false breach.
test "group names that nearly match exit with 2, and are both named" with scenarios {
  (one, other) = each(("mall", "Mall "), ("mall", "mall\u{a0}"), ("店铺券", "店铺\u{3000}券"))
  kind = each("flash", "coupon")
  first = Sale { id: "first", kind, groups: [one] }
  second = Sale { id: "second", kind, groups: [other] }
  message = "2.json: promotion \"second\": its group \"{other}\" differs only in case or spaces "
    + "from \"{one}\" in promotion \"first\""
  expect run([serum_shop(), schedule([first, second])]) == refusal(message)
}

// Read as a quarter of one percent, it costs ¥99.75, while shoppers pay ¥75.
test "a percentage that's written as a fraction is refused" with scenarios {
  message = `"promotions[0].discount.percent_off": looks like a fraction: write 25 for 25%`
  sale = Sale { id: "first", discount: :percent_off(each(0.25, 0.125)) }
  expect run([serum_shop(), schedule([sale])]) == refusal("2.json: {message}")
}

// Changes one byte of a valid file, or cuts the file off there.
test "a damaged file is audited or refused, without a panic" (position: u16, new_byte: u8?) {
  var contents = copy sales.bytes
  index = Int(position) % contents.size
  if new_byte is some(byte) { contents[index] = byte } else { contents.truncate(index) }
  shop = serum_shop(300, 200)
  sources = [Source { name: "shop", contents: shop.bytes }, Source { name: "sales", contents }]
  festival = input.read(sources) catch _ { return }
  expect report.text(Audit.of(festival)).contains("serum alone: 1 × serum")
}
