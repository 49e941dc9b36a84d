// The terms in which the claims state NOTES.md's rules. They describe the festival as it was read,
// and call none of the code that they judge. `picks` are positions in its list of promotions.
import ./discounts { Offer }
import ./festival { Basket, Line, Promotion }

pub spec fn list_prices_of(basket: Basket) -> [Int] {
  basket.lines.map(line => line.product.price * line.quantity)
}

pub spec fn is_covered(line: Line, promotion: Promotion) -> Bool {
  ids = promotion.products else return true
  any id in ids { id == line.product.id }
}

pub spec fn is_relevant(promotion: Promotion, basket: Basket) -> Bool {
  any line in basket.lines { is_covered(line, promotion) }
}

spec fn covered_units(line: Line, promotion: Promotion) -> Size {
  if is_covered(line, promotion) { line.quantity } else { 0 }
}

pub spec fn offer_of(promotion: Promotion, basket: Basket) -> Offer {
  Offer {
    id: promotion.id,
    groups: promotion.groups,
    min_spend: promotion.min_spend,
    discount: promotion.discount,
    units: basket.lines.map(line => covered_units(line, promotion)),
  }
}

spec fn turn_of(promotion: Promotion) -> Int {
  match promotion.kind {
    :presale => 1
    :flash => 2
    :coupon => 3
  }
}

// Promotions apply by kind, and within a kind as they're listed.
pub spec fn applies_before(promotions: [Promotion], a: Int, b: Int) -> Bool {
  first = promotions.get(a) else return false
  second = promotions.get(b) else return false
  turn_of(first) < turn_of(second) or (first.kind == second.kind and a < b)
}

// Each pick is a promotion that applies after the ones before it, so none is repeated.
pub spec fn is_in_order(promotions: [Promotion], picks: [Int]) -> Bool {
  every j in 0..picks.size {
    0 <= picks[j] < promotions.size
      and every i in 0..j { applies_before(promotions, picks[i], picks[j]) }
  }
}
