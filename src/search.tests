import ./discounts { Discount }

fn offer(discount: Discount, groups: List<Text> = [], min_spend: Fen = 0) -> Offer {
  Offer { id: "offer", groups, min_spend, discount, units: [1] }
}

fn cheapest(offers: [Offer]) -> Quote { find_lowest(offers, [1_000]).total }

test "with no offers, the price is the list price" {
  expect cheapest([]) == Quote { picks: [], prices: [1_000] }
}

test "offers stack in their order" {
  expect cheapest([offer(:off_each(200)), offer(:percent_off(5_000))]).prices == [400]
  expect cheapest([offer(:percent_off(5_000)), offer(:off_each(200))]).prices == [300]
}

test "offers in the same group are never combined" {
  offers = [offer(:off_each(100), ["a"]), offer(:off_each(1)), offer(:off_each(200), ["a"])]
  expect cheapest(offers) == Quote { picks: [1, 2], prices: [799] }
}

test "an offer in two groups excludes both, and they don't exclude each other" {
  offers = [
    offer(:off_each(100), ["a"]),
    offer(:off_each(150), ["a", "b"]),
    offer(:off_each(100), ["b"]),
  ]
  expect cheapest(offers) == Quote { picks: [0, 2], prices: [800] }
}

test "a small discount is passed up to keep a coupon's minimum spend" {
  offers = [offer(:off_each(1)), offer(:off_total(300), min_spend: 1_000)]
  expect cheapest(offers) == Quote { picks: [1], prices: [700] }
}

test "a line can be lowest in a combination that isn't the cheapest" {
  offers = [
    Offer { id: "small", groups: ["a"], discount: :off_each(100), units: [1, 0] },
    Offer { id: "large", groups: ["a"], discount: :off_each(500), units: [0, 1] },
  ]
  lowest = find_lowest(offers, [1_000, 1_000])
  expect lowest.total.picks == [1]
  expect lowest.by_line.map(quote => quote.picks) == [[0], [1]]
}

test "only the offers that are responsible for a price are listed" {
  offers = [offer(:off_each(100)), offer(:price_each(500)), offer(:price_each(500))]
  expect cheapest(offers).picks == [1]
  expect find_lowest(offers, [1_000]).by_line[0].picks == [1]
}
