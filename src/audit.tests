import ./festival { Line, Promotion }
import ./samples { mask, one_serum, promotion, serum, window }

const pair_and_mask = Basket {
  id: "mixed",
  lines: [Line { product: serum, quantity: 2 }, Line { product: mask, quantity: 1 }],
}

fn breaches(baskets: [Basket], promotions: [Promotion]) -> List<Text> {
  Audit.of(Festival { products: [serum, mask], baskets, promotions }).breaches.map(breach => {
    period = breach.period
    "{period.window.start}..{period.window.end} {breach.basket.id} {period.prices[breach.line]}"
  })
}

test "the floor itself is allowed, and one fen less isn't" {
  expect breaches([one_serum], [promotion("a", window(0, 9), :off_each(300))]).is_empty()
  expect breaches([one_serum], [promotion("a", window(0, 9), :off_each(301))]) == ["0..9 one 699"]
}

test "half a fen below the floor on each of two units is a breach" {
  coupon = Promotion { ..promotion("a", window(0, 9), :off_total(601)), products: ["serum"] }
  expect breaches([pair_and_mask], [coupon]) == ["0..9 mixed 1399"]
}

test "a breach is found though another combination makes the basket cheaper" {
  promotions = [
    Promotion {
      ..promotion("a", window(0, 9), :off_total(401)),
      products: ["mask"],
      groups: ["g"],
    },
    Promotion {
      ..promotion("b", window(0, 9), :off_total(600)),
      products: ["serum"],
      groups: ["g"],
    },
  ]
  expect breaches([pair_and_mask], promotions) == ["0..9 mixed 99"]
}

test "breaches are in order of time" {
  promotions = [
    promotion("late", window(7, 9), :price_each(600)),
    promotion("early", window(0, 2), :price_each(650)),
  ]
  expect breaches([one_serum, pair_and_mask], promotions)
    == ["0..2 one 650", "0..2 mixed 1300", "7..9 one 600", "7..9 mixed 1200"]
}

// One serum costs 900 from second 10 until second 20, and otherwise 1,000.
fn undercuts(price: Int, start: Int, end: Int) -> List<Text> {
  festival = Festival {
    products: [serum, mask],
    baskets: [pair_and_mask, one_serum],
    promotions: [promotion("a", window(10, 20), :off_each(100))],
    best_deals: [BestDeal { id: "best", basket_id: "one", price, window: window(start, end) }],
  }

  Audit.of(festival).undercuts.map(undercut => {
    period = undercut.period
    "{period.window.start}..{period.window.end} {period.prices.sum()}"
  })
}

test "a best deal is beaten by one fen, and not by a tie" {
  expect undercuts(901, 0, 30) == ["10..20 900"]
  expect undercuts(900, 0, 30).is_empty()
}

test "a best deal is only beaten while it's advertised" {
  expect undercuts(950, 0, 11) == ["10..11 900"]
  expect undercuts(950, 0, 10).is_empty() and undercuts(950, 20, 30).is_empty()
}

test "the list price can beat a best deal, even when no promotion is open" {
  expect undercuts(1_001, 0, 30) == ["0..10 1000", "10..20 900", "20..30 1000"]
}
