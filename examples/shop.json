{
  "products": [
    {"id": "serum", "price": 329, "floor": 219},
    {"id": "mask", "price": 89.9, "floor": 55}
  ],
  "baskets": [
    {"id": "serum alone", "items": {"serum": 1}},
    {"id": "gift set", "items": {"serum": 1, "mask": 2}}
  ],
  "best_deals": [
    {"id": "全年最低价", "basket": "serum alone", "price": 249,
     "starts": "2026-10-24", "ends": "2026-11-11"}
  ]
}
