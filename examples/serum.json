{
  "products": [{"id": "serum", "price": 300, "floor": 200}],
  "baskets": [{"id": "serum alone", "items": {"serum": 1}}],
  "promotions": [
    {"id": "presale", "kind": "presale", "discount": {"off_each": 60},
     "starts": "2026-11-01", "ends": "2026-11-10"},
    {"id": "flash", "kind": "flash", "discount": {"percent_off": 20},
     "starts": "2026-11-10 23:59:59", "ends": "2026-11-11 02:00"}
  ]
}
