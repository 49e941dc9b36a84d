import ./samples { mask, serum }

fn names(products: [Product], most_units: MostUnits) -> List<Text> {
  batches(products, most_units).flat_map(batch => batch.baskets(products)).map(basket => basket.id)
}

test "each pair is built in both orders, and the baskets come by rank" {
  expect names([serum, mask], 3) == [
    "1 × serum",
    "1 × mask",
    "2 × serum",
    "2 × mask",
    "1 × serum + 1 × mask",
    "1 × mask + 1 × serum",
    "3 × serum",
    "3 × mask",
    "1 × serum + 2 × mask",
    "2 × serum + 1 × mask",
    "1 × mask + 2 × serum",
    "2 × mask + 1 × serum",
  ]
}

test "one unit makes no pair, and nor does one product" {
  expect names([serum, mask], 1) == ["1 × serum", "1 × mask"]
  expect names([serum], 3) == ["1 × serum", "2 × serum", "3 × serum"]
}

test "sixty products with six units make 53,460 different baskets" {
  products = List.filled_by(60, i => Product { ..mask, id: "p{i}" })
  all = names(products, 6)
  expect all.size == 53_460 and Set.of(all).size == all.size
}
