import ./festival { Basket }
import ./samples { mask, one_serum, pair_and_mask, promotion, serum, window }

fn breaches(baskets: [Basket], promotions: [Promotion]) -> List<Text> {
  Audit.of(Festival { products: [serum, mask], baskets, promotions }).breaches.map(breach => {
    period = breach.period
    "{period.window.start}..{period.window.end} {breach.basket.id} {period.prices[breach.line]}"
  })
}

test "the floor itself is allowed, and one fen less isn't" {
  expect breaches([one_serum], [promotion("a", window(0, 9), :off_each(300))]).is_empty()
  expect breaches([one_serum], [promotion("a", window(0, 9), :off_each(301))]) == ["0..9 one 699"]
}

test "half a fen below the floor on each of two units is a breach" {
  coupon = Promotion { ..promotion("a", window(0, 9), :off_total(601)), products: ["serum"] }
  expect breaches([pair_and_mask], [coupon]) == ["0..9 mixed 1399"]
}

test "a breach is found though another combination makes the basket cheaper" {
  promotions = [
    Promotion {
      ..promotion("a", window(0, 9), :off_total(401)),
      products: ["mask"],
      groups: ["g"],
    },
    Promotion {
      ..promotion("b", window(0, 9), :off_total(600)),
      products: ["serum"],
      groups: ["g"],
    },
  ]
  expect breaches([pair_and_mask], promotions) == ["0..9 mixed 99"]
}

test "breaches are in order of time" {
  promotions = [
    promotion("late", window(7, 9), :price_each(600)),
    promotion("early", window(0, 2), :price_each(650)),
  ]
  expect breaches([one_serum, pair_and_mask], promotions)
    == ["0..2 one 650", "0..2 mixed 1300", "7..9 one 600", "7..9 mixed 1200"]
}
