// The input files that several topics share.
import json { Json }

// At the default prices, one sale of ¥15 off keeps the serum above its floor, and two breach it.
pub fn serum_shop(price: Int = 100, floor: Int = 80) -> Text {
  shop = `
    {"products": [{"id": "serum", "price": PRICE, "floor": FLOOR}],
     "baskets": [{"id": "serum alone", "items": {"serum": 1}}]}
    `
  shop.replace("PRICE", "{price}").replace("FLOOR", "{floor}")
}

// The presale's last day ends at midnight in Beijing, which is 16:00 in UTC.
pub const sales = `
  {"promotions": [
    {"id": "presale", "kind": "presale", "starts": "2026-11-01", "ends": "2026-11-10",
     "discount": {"off_each": 60}},
    {"id": "flash", "kind": "flash", "starts": "2026-11-10T16:00:00Z", "ends": "2026-11-11 24:00",
     "discount": {"percent_off": 20.5}}
  ]}
  `

pub const adverts = `
  {"best_deals": [{"id": "lowest of the year", "basket": "serum alone", "price": 240,
                   "starts": "2026-11-01", "ends": "2026-11-11 01:30:05"}]}
  `

// A promotion, for a test that only cares about a few of its fields.
pub data Sale {
  id: Text,
  kind: Text = "flash",
  starts: Text = "2026-11-11",
  ends: Text = "2026-11-11",
  discount: SaleDiscount = :off_each(15),
  products: List<Text>? = none,
  groups: List<Text> = [],
}

pub type SaleDiscount = off_each(Int) | percent_off(F64)

data Schedule is Json { promotions: List<Sale> }

pub fn schedule(promotions: [Sale]) -> Text { json.encode(Schedule { promotions }) }

// Copies of the sale, numbered from 1, which take 1, 2 and up to `count` yuan off.
pub fn rivals(sale: Sale, count: Size) -> List<Sale> {
  List.filled_by(count, i => Sale { ..sale, id: "{sale.id}{i + 1}", discount: :off_each(i + 1) })
}
