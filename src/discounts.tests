fn after(discount: Discount, prices: [Fen], units: List<Size>, min_spend: Fen = 0) -> List<Fen> {
  Offer { id: "offer", min_spend, discount, units }.apply(prices)
}

test "a percentage is rounded on each line, with half a fen going to the shopper" {
  expect after(:percent_off(1_000), [104, 105, 106], [1, 1, 1]) == [94, 94, 95]
  expect after(:percent_off(1_250), [32_900, 500], [2, 0]) == [28_787, 500]
  expect after(:percent_off(10_000), [999], [1]) == [0]
}

test "an amount off each unit stops at zero" {
  expect after(:off_each(300), [1_000, 500, 700], [2, 2, 0]) == [400, 0, 700]
}

test "a flash price never raises a line that's already cheaper" {
  expect after(:price_each(300), [1_000, 500, 700], [2, 2, 0]) == [600, 500, 700]
}

test "an amount off the total is shared by price among the lines that it covers" {
  expect after(:off_total(100), [300, 900, 100], [1, 0, 1]) == [225, 900, 75]
  expect after(:off_total(100), [100, 100, 100], [1, 1, 1]) == [67, 67, 66]
  expect after(:off_total(900), [300, 900, 100], [1, 0, 1]) == [0, 900, 0]
  expect after(:off_total(100), [0, 0], [1, 1]) == [0, 0]
}

test "a repeating coupon counts whole steps" {
  coupon = Discount.off_every(spend: 30_000, off: 5_000)
  expect after(coupon, [29_999], [1]) == [29_999]
  expect after(coupon, [59_999], [1]) == [54_999]
  expect after(coupon, [45_000, 15_000], [1, 1]) == [37_500, 12_500]
}

test "a minimum spend is met exactly, by the covered lines alone" {
  expect after(:off_total(50), [300, 900], [1, 0], min_spend: 300) == [250, 900]
  expect after(:off_total(50), [299, 900], [1, 0], min_spend: 300) == [299, 900]
}

test "the largest amounts don't overflow" {
  most = Int.max_value()
  discount = each(
    Discount.percent_off(10_000),
    :off_each(most),
    :off_total(most),
    :off_every(spend: 1, off: most),
  )
  expect after(discount, [most - 7, 7], [1 << 40, 1]) == [0, 0]
}
