import ./audit { Audit }
import ./samples { mask, one_serum, pair_and_mask, promotion, serum, window }

// One serum costs 900 from second 10 until second 20, and otherwise 1,000.
fn undercuts(price: Int, start: Int, end: Int) -> List<Text> {
  festival = Festival {
    products: [serum, mask],
    baskets: [pair_and_mask, one_serum],
    promotions: [promotion("a", window(10, 20), :off_each(100))],
    best_deals: [BestDeal { id: "best", basket_id: "one", price, window: window(start, end) }],
  }

  Audit.of(festival).undercuts.map(undercut => {
    period = undercut.period
    "{period.window.start}..{period.window.end} {period.prices.sum()}"
  })
}

test "a best deal is beaten by one fen, and not by a tie" {
  expect undercuts(901, 0, 30) == ["10..20 900"]
  expect undercuts(900, 0, 30).is_empty()
}

test "a best deal is only beaten while it's advertised" {
  expect undercuts(950, 0, 11) == ["10..11 900"]
  expect undercuts(950, 0, 10).is_empty() and undercuts(950, 20, 30).is_empty()
}

test "the list price can beat a best deal, even when no promotion is open" {
  expect undercuts(1_001, 0, 30) == ["0..10 1000", "10..20 900", "20..30 1000"]
}
