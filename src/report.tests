import ./festival { Festival, Promotion }
import ./model { model_prices, some_festival, some_top_up_festival }

// The amounts in a line of the report, in fen.
fn amounts_in(line: Str) -> List<Int> {
  line.words()
    .filter_map(word => (try word.strip_prefix("¥")).trim_chars(",").replace(".", "").to_int())
}

// Checks each row of a finding's table against the model, and returns the prices in its last row.
fn checked_prices(festival: Festival, basket: Basket, finding: Str) -> List<Int> {
  var listed = List<Promotion>()
  for row in finding.lines()[3..] {
    listed.append(festival.promotions.filter(each => row.words().first() == each.id))
    prices = model_prices(basket, listed)
    expect amounts_in(row).last_items(prices.size + 1) == prices + [prices.sum()]
  }

  model_prices(basket, listed)
}

test "a finding's table leads, row by row, to the price in its sentence" (seed: u64) {
  festival = some_festival(seed)
  found = Audit.of(festival)
  for breach in found.breaches {
    finding = breach_text(breach)
    price = checked_prices(festival, breach.basket, finding)[breach.line]
    line = breach.basket.lines[breach.line]
    floor = line.product.floor * line.quantity
    expect amounts_in(finding.lines()[1]) == [price, floor - price, floor]
  }

  for undercut in found.undercuts {
    finding = undercut_text(undercut)
    price = checked_prices(festival, undercut.basket, finding).sum()
    promised = undercut.deal.price
    expect amounts_in(finding.lines()[1]) == [price, promised - price, promised]
  }
}

// The generated festivals all take place in the first minute of 1970.
fn time_text(second: Int) -> Text { "1970-01-01 08:00:{second.zero_pad(2)}" }

// The paragraphs that follow a heading, up to the one that starts with `next`.
fn entries_under(report: Str, heading: Str, next: Str) -> List<Text> {
  (_, some(rest)) = report.cut_text("\n{heading}\n\n") else panic("the heading is missing")
  (body, some(_)) = rest.cut_text("\n\n{next}") else panic("the next section is missing")
  if body == "None." { [] } else { body.split_text("\n\n").map(entry => "{entry}\n") }
}

test "the report has every period of every basket's timeline" (seed: u64) {
  found = Audit.of(some_festival(seed))
  entries = entries_under(text(found), "PRICE TIMELINES", "BREACHES")
  expect entries.size == found.timelines.size
  for i, timeline in found.timelines {
    lines = entries[i].lines()
    expect lines[0].starts_with("{timeline.basket.id}: ")
    expect lines[2..].map(row => row.words().list().join(" ")) == timeline.total.map(period => {
      ids = period.combination.map(offer => offer.id).join(" + ")
      "{time_text(period.window.start)} {time_text(period.window.end)} "
        + "{yuan(period.prices.sum())} {if ids.is_empty() { "(list price)" } else { ids }}"
    })
  }
}

test "the report has every finding in order, and counts them" (seed: u64) {
  found = Audit.of(some_festival(seed))
  report = text(found)
  expect entries_under(report, "BREACHES OF THE FLOOR", "BEST DEALS")
    == found.breaches.map(breach_text)
  expect entries_under(report, "BEST DEALS THAT ARE BEATEN", "Found")
    == found.undercuts.map(undercut_text)
  expect report.lines().last()?.words().filter_map(word => word.to_int())
    == [found.breaches.size, found.undercuts.size]
}

test "the top-up table has a row for every product, in order" (seed: u64) {
  found = TopUpAudit.of(some_top_up_festival(seed), 3)
  entries = entries_under(top_up_text(found), "LOWEST PRICE OF EACH PRODUCT", "WORST")
  expect entries.size == 1
  expect entries[0].lines()[1..].map(row => row.words().list().join(" ")) == found.lows.map(low => {
    cheapest = low.cheapest
    line = cheapest.basket.lines[cheapest.line]
    (price, floor) = (cheapest.period.prices[cheapest.line], line.product.floor * line.quantity)
    "{line.quantity} × {line.product.id} {yuan(price)} {yuan(floor)} {signed_yuan(price - floor)} "
      + "{time_text(cheapest.period.window.start)} {cheapest.basket.id} "
      + combination_text(cheapest.period.combination)
  })
}

test "each product that's ever below its floor has an entry, with all of its times" (seed: u64) {
  festival = some_top_up_festival(seed)
  found = TopUpAudit.of(festival, 3)
  report = top_up_text(found)
  breached = found.lows.filter(low => not low.below_floor.is_empty())
  entries = entries_under(report, "WORST BREACH OF EACH PRODUCT", "BEST DEALS")
  expect entries.size == breached.size
  for i, low in breached {
    heading = "  In some basket, {low.cheapest.item().product.id} is below its floor:\n"
    (finding, some(listed)) = entries[i].cut_text(heading) else panic("the times are missing")
    expect checked_prices(festival, low.cheapest.basket, finding)[low.cheapest.line]
      == amounts_in(finding)[0]
    expect listed.lines().map(row => copy row) == low.below_floor.map(each => {
      "    {time_text(each.start)} until {time_text(each.end)} ({each.end - each.start} s)"
    })
  }

  expect entries_under(report, "BEST DEALS THAT ARE BEATEN", "Found")
    == found.undercuts.map(undercut_text)
  expect report.lines().last()?.words().filter_map(word => word.to_int())
    == [breached.size, found.undercuts.size]
}

test signed_yuan {
  -725 => "-¥7.25"
  -1   => "-¥0.01"
  0    => "¥0.00"
}

test yuan {
  0           => "¥0.00"
  7           => "¥0.07"
  123_456_790 => "¥1234567.90"
}
