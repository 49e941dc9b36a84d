import ./festival { Line, Quantity }
import ./samples { mask, promotion, serum, window }

// Each product's row, as its line, price, basket and start.
fn rows(festival: Festival, most_units: MostUnits) -> List<Text> {
  TopUpAudit.of(festival, most_units).lows
    .map(low => low.cheapest)
    .map(
      row => "{row.item().label()} {row.price()} in {row.basket.id} at {row.period.window.start}"
    )
}

fn sample(id: Str, product: Product, quantity: Quantity) -> Basket {
  Basket { id, lines: [Line { product, quantity }] }
}

test "a tie goes to fewer units, then to the earlier sample, and then to the earliest period" {
  festival = Festival {
    products: [serum, mask],
    baskets: [sample("two", serum, 2), sample("first", mask, 1), sample("second", mask, 1)],
    promotions: [
      promotion("late", window(7, 9), :off_each(100)),
      promotion("early", window(2, 4), :off_each(100)),
    ],
  }

  expect rows(festival, 3) == ["1 × serum 900 in 1 × serum at 2", "1 × mask 400 in first at 2"]
}

test "one fen off a huge sample is the lowest price per unit, and the smallest margin" {
  costly = Product { id: "costly", price: 100, floor: 100 }
  other = Product { ..costly, id: "other" }
  coupon = Promotion { ..promotion("a", window(0, 9), :off_total(1)), min_spend: 1_000_000 }
  festival = Festival {
    products: [other, costly],
    baskets: [sample("huge", costly, 1 << 56)],
    promotions: [coupon],
  }

  expect rows(festival, 10)
    == ["{1 << 56} × costly {(100 << 56) - 1} in huge at 0", "1 × other 100 in 1 × other at 0"]
}

test "a sample may have more units than 64 bits can count" {
  products = List.filled_by(200, i => Product { id: "p{i}", price: 0, floor: 0 })
  lines: List<Line> = products.map(product => Line { product, quantity: 1 << 56 })
  festival = Festival {
    products,
    baskets: [Basket { id: "all", lines }],
    promotions: [promotion("a", window(0, 9), :off_each(1))],
  }

  expect rows(festival, 1)[0] == "1 × p0 0 in 1 × p0 at 0"
}
