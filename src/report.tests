import ./festival { Festival, Promotion }
import ./model { model_prices, some_festival }

// The amounts in a line of the report, in fen.
fn amounts_in(line: Str) -> List<Int> {
  line.words()
    .filter_map(word => (try word.strip_prefix("¥")).trim_chars(",").replace(".", "").to_int())
}

// Checks each row of a finding's table against the model, and returns the prices in its last row.
fn checked_prices(festival: Festival, basket: Basket, finding: Str) -> List<Int> {
  var listed = List<Promotion>()
  for row in finding.lines()[3..] {
    listed.append(festival.promotions.filter(each => row.words().first() == each.id))
    prices = model_prices(basket, listed)
    expect amounts_in(row).last_items(prices.size + 1) == prices + [prices.sum()]
  }

  model_prices(basket, listed)
}

test "a finding's table leads, row by row, to the price in its sentence" (seed: u64) {
  festival = some_festival(seed)
  found = Audit.of(festival)
  for breach in found.breaches {
    finding = breach_text(breach)
    price = checked_prices(festival, breach.basket, finding)[breach.line]
    line = breach.basket.lines[breach.line]
    floor = line.product.floor * line.quantity
    expect amounts_in(finding.lines()[1]) == [price, floor - price, floor]
  }

  for undercut in found.undercuts {
    finding = undercut_text(undercut)
    price = checked_prices(festival, undercut.basket, finding).sum()
    promised = undercut.deal.price
    expect amounts_in(finding.lines()[1]) == [price, promised - price, promised]
  }
}

test yuan {
  0           => "¥0.00"
  7           => "¥0.07"
  123_456_790 => "¥1234567.90"
}
