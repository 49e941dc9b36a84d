// Small festivals for the other tests.
import ./discounts { Discount }
import ./festival { Basket, Kind, Line, Product, Promotion }
import ./windows { Window }

pub const serum = Product { id: "serum", price: 1_000, floor: 700 }
pub const mask = Product { id: "mask", price: 500, floor: 100 }
pub const one_serum = Basket { id: "one", lines: [Line { product: serum, quantity: 1 }] }

pub const pair_and_mask = Basket {
  id: "mixed",
  lines: [Line { product: serum, quantity: 2 }, Line { product: mask, quantity: 1 }],
}

pub fn window(start: Int, end: Int) -> Window { Window { start, end } }

pub fn promotion(id: Str, during: Window, discount: Discount, kind: Kind = :flash) -> Promotion {
  Promotion { id, kind, window: during, groups: [], products: none, min_spend: 0, discount }
}
