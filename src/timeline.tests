import ./samples { one_serum, promotion, window }

fn summary(promotions: [Promotion]) -> List<Text> {
  Timeline.of(one_serum, promotions, window(0, 20)).total.map(period => {
    ids = period.combination.map(offer => offer.id).join("+")
    "{period.window.start}..{period.window.end} {period.prices.sum()} {ids}"
  })
}

test "an overlap of one second has its own price" {
  promotions = [
    promotion("a", window(2, 11), :off_each(100)),
    promotion("b", window(10, 20), :off_each(200)),
  ]
  expect summary(promotions) == ["0..2 1000 ", "2..10 900 a", "10..11 700 a+b", "11..20 800 b"]
}

test "presales apply first and coupons last, and the rest as they're listed" {
  promotions = [
    promotion("coupon", window(0, 20), :off_total(10), :coupon),
    promotion("z", window(0, 20), :percent_off(5_000)),
    promotion("a", window(0, 20), :off_each(100)),
    promotion("presale", window(0, 20), :off_each(200), :presale),
  ]
  expect summary(promotions) == ["0..20 290 presale+z+a+coupon"]
}

test "a promotion that changes nothing doesn't split a period" {
  promotions = [
    promotion("a", window(0, 20), :off_each(100)),
    Promotion { ..promotion("unmet", window(5, 8), :off_total(100)), min_spend: 5_000 },
    Promotion { ..promotion("masks", window(9, 12), :off_each(100)), products: ["mask"] },
  ]
  expect summary(promotions) == ["0..20 900 a"]
}

test "the same price from another combination is another period" {
  promotions = [
    promotion("a", window(0, 10), :off_each(100)),
    promotion("b", window(10, 20), :off_each(100)),
  ]
  expect summary(promotions) == ["0..10 900 a", "10..20 900 b"]
}
