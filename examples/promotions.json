{
  "promotions": [
    {"id": "预售", "kind": "presale", "starts": "2026年10月24日 20:00", "ends": "2026年11月10日",
     "products": ["serum"], "discount": {"off_each": 60}},
    {"id": "midnight flash", "kind": "flash", "starts": "2026-11-10T15:59:59Z", "ends": "2026-11-11 03:00+09:00",
     "discount": {"percent_off": 15}},
    {"id": "shop coupon", "kind": "coupon", "starts": "2026/11/01", "ends": "2026/11/11 24:00",
     "groups": ["coupons"], "min_spend": 200, "discount": {"off_total": 20}},
    {"id": "每满300减50", "kind": "coupon", "starts": "2026-11-11", "ends": "2026-11-11",
     "groups": ["coupons"], "discount": {"off_every": {"spend": 300, "off": 50}}}
  ]
}
