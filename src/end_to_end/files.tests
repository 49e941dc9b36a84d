// The input files that several topics share.

// At the default prices, one sale of ¥15 off keeps the serum above its floor, and two breach it.
pub fn serum_shop(price: Int = 100, floor: Int = 80) -> Text {
  shop = `
    {"products": [{"id": "serum", "price": PRICE, "floor": FLOOR}],
     "baskets": [{"id": "serum alone", "items": {"serum": 1}}]}
    `
  shop.replace("PRICE", "{price}").replace("FLOOR", "{floor}")
}

// The presale's last day ends at midnight in Beijing, which is 16:00 in UTC.
pub const sales = `
  {"promotions": [
    {"id": "presale", "kind": "presale", "starts": "2026-11-01", "ends": "2026-11-10",
     "discount": {"off_each": 60}},
    {"id": "flash", "kind": "flash", "starts": "2026-11-10T16:00:00Z", "ends": "2026-11-11 24:00",
     "discount": {"percent_off": 20.5}}
  ]}
  `

pub const adverts = `
  {"best_deals": [{"id": "lowest of the year", "basket": "serum alone", "price": 240,
                   "starts": "2026-11-01", "ends": "2026-11-11 01:30:05"}]}
  `
