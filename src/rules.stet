// The terms in which the claims state NOTES.md's rules. They describe the festival as it was read,
// and call none of the code that they judge. `picks` are positions in its list of promotions.
import ./discounts { Offer, prices_after }
import ./festival { Basket, BestDeal, Festival, Line, Product, Promotion }
import ./priced_line { PricedLine }
import ./search { price_for, replay, whole_basket }
import ./timeline { Period, Timeline }
import ./windows { Window }

// What the audit's claims need of a festival: no list price is below its floor, and an id names
// just one sample basket.
pub spec fn is_valid(festival: Festival) -> Bool {
  (every product in festival.products { product.floor <= product.price })
    and every j, basket in festival.baskets {
      (every line in basket.lines { line.product.floor <= line.product.price })
        and every i in 0..j { festival.baskets[i].id != basket.id }
    }
}

// The samples have no product that the festival doesn't list.
pub spec fn lists_its_products(festival: Festival) -> Bool {
  every basket in festival.baskets {
    every line in basket.lines { festival.products.has(line.product) }
  }
}

pub spec fn is_in(product: Product, basket: Basket) -> Bool {
  any line in basket.lines { line.product == product }
}

pub spec fn is_in_any(product: Product, baskets: [Basket]) -> Bool {
  any basket in baskets { is_in(product, basket) }
}

// The basket has one of the products or two different ones, and at most that many units in all.
pub spec fn is_built(basket: Basket, products: [Product], most_units: Int) -> Bool {
  (every line in basket.lines { products.has(line.product) }) and match basket.lines {
    [only] => only.quantity <= most_units
    [first, last] => first.product != last.product and first.quantity + last.quantity <= most_units
    else => false
  }
}

// With top-ups, the samples are tried, and so is every built basket.
pub spec fn is_tried(basket: Basket, festival: Festival, most_units: Int) -> Bool {
  festival.baskets.has(basket) or is_built(basket, festival.products, most_units)
}

pub spec fn list_prices_of(basket: Basket) -> [Int] {
  basket.lines.map(line => line.product.price * line.quantity)
}

pub spec fn is_covered(line: Line, promotion: Promotion) -> Bool {
  ids = promotion.products else return true
  any id in ids { id == line.product.id }
}

pub spec fn is_relevant(promotion: Promotion, basket: Basket) -> Bool {
  any line in basket.lines { is_covered(line, promotion) }
}

spec fn covered_units(line: Line, promotion: Promotion) -> Size {
  if is_covered(line, promotion) { line.quantity } else { 0 }
}

pub spec fn offer_of(promotion: Promotion, basket: Basket) -> Offer {
  Offer {
    id: promotion.id,
    groups: promotion.groups,
    min_spend: promotion.min_spend,
    discount: promotion.discount,
    units: basket.lines.map(line => covered_units(line, promotion)),
  }
}

spec fn turn_of(promotion: Promotion) -> Int {
  match promotion.kind {
    :presale => 1
    :flash => 2
    :coupon => 3
  }
}

// Promotions apply by kind, and within a kind as they're listed.
pub spec fn applies_before(promotions: [Promotion], a: Int, b: Int) -> Bool {
  first = promotions.get(a) else return false
  second = promotions.get(b) else return false
  turn_of(first) < turn_of(second) or (first.kind == second.kind and a < b)
}

// Each pick is a promotion that applies after the ones before it, so none is repeated.
pub spec fn is_in_order(promotions: [Promotion], picks: [Int]) -> Bool {
  every j in 0..picks.size {
    0 <= picks[j] < promotions.size
      and every i in 0..j { applies_before(promotions, picks[i], picks[j]) }
  }
}

pub spec fn is_during(second: Int, window: Window) -> Bool { window.start <= second < window.end }

// A shopper could use these promotions together at that second: each is open, and no two are in
// the same exclusive group.
pub spec fn is_allowed(promotions: [Promotion], picks: [Int], second: Int) -> Bool {
  is_in_order(promotions, picks) and every j in 0..picks.size {
    is_during(second, promotions[picks[j]].window) and every i in 0..j {
      every group in promotions[picks[i]].groups { not promotions[picks[j]].groups.has(group) }
    }
  }
}

// The offers are what the picked promotions give the basket, in the same order.
pub spec fn are_offers_of(
  offers: [Offer],
  picks: [Int],
  basket: Basket,
  promotions: [Promotion],
) -> Bool {
  offers.size == picks.size and every i in 0..picks.size {
    0 <= picks[i] < promotions.size and offers[i] == offer_of(promotions[picks[i]], basket)
  }
}

pub spec fn after_all(offers: [Offer], prices: [Int]) -> [Int] {
  claim result.size == prices.size

  first = offers.first() else return prices
  after_all(offers[1..], prices_after(first, prices))
}

// Applying the listed discounts in order gives the period's prices.
pub spec fn is_reproducible(period: Period, basket: Basket) -> Bool {
  period.prices == after_all(period.combination, list_prices_of(basket))
}

// A shopper could get the period's prices, by its combination, at every one of its seconds.
pub spec fn is_on_offer(period: Period, basket: Basket, promotions: [Promotion]) -> Bool {
  is_reproducible(period, basket)
    and are_offers_of(period.combination, period.picks, basket, promotions)
    and every second in period.window.start..period.window.end {
      is_allowed(promotions, period.picks, second)
    }
}

// The periods run from `start` to `end` with no gap or overlap, and one only ends where the
// combination changes.
pub spec fn is_unbroken(periods: [Period], start: Int, end: Int) -> Bool {
  last = periods.last() else return start == end
  periods[0].window.start == start and last.window.end == end and every i in 1..periods.size {
    periods[i - 1].window.end == periods[i].window.start
      and periods[i - 1].picks != periods[i].picks
  }
}

// Each line's price, if the basket is bought with these promotions.
pub spec fn prices_with(basket: Basket, promotions: [Promotion], picks: [Int]) -> [Int] {
  replay(promotions.map(promotion => offer_of(promotion, basket)), list_prices_of(basket), picks)
}

// No combination that's allowed at that second takes the goal below this price.
pub spec fn is_unbeaten(
  price: Int,
  goal: Int,
  second: Int,
  basket: Basket,
  promotions: [Promotion],
) -> Bool {
  every rival: [Int] {
    if is_allowed(promotions, rival, second) {
      price <= price_for(goal, prices_with(basket, promotions, rival))
    }
  }
}

// The period has the goal's lowest price, at every one of its seconds.
pub spec fn is_lowest(period: Period, goal: Int, basket: Basket, promotions: [Promotion]) -> Bool {
  is_on_offer(period, basket, promotions)
    and every second in period.window.start..period.window.end {
      is_unbeaten(price_for(goal, period.prices), goal, second, basket, promotions)
    }
}

pub spec fn follows_lowest(
  periods: [Period],
  goal: Int,
  start: Int,
  end: Int,
  basket: Basket,
  promotions: [Promotion],
) -> Bool {
  is_unbroken(periods, start, end)
    and every period in periods { is_lowest(period, goal, basket, promotions) }
}

// From `start` to `end`, the timeline follows the lowest total and each line's lowest price.
pub spec fn is_right(timeline: Timeline, promotions: [Promotion], start: Int, end: Int) -> Bool {
  basket = timeline.basket
  follows_lowest(timeline.total, whole_basket, start, end, basket, promotions)
    and timeline.by_line.size == basket.lines.size
    and every line, periods in timeline.by_line {
      follows_lowest(periods, line, start, end, basket, promotions)
    }
}

pub spec fn holds_promotions(span: Window, promotions: [Promotion]) -> Bool {
  every promotion in promotions {
    span.start <= promotion.window.start and promotion.window.end <= span.end
  }
}

pub spec fn holds_best_deals(span: Window, deals: [BestDeal]) -> Bool {
  every deal in deals {
    span.start <= deal.window.start and deal.window.end <= span.end
  }
}

pub spec fn is_for(priced: PricedLine, product: Product) -> Bool {
  priced.basket.lines.get(priced.line) is some(item) and item.product == product
}

pub spec fn price_of(priced: PricedLine) -> Int { priced.period.prices.get(priced.line) else 0 }

pub spec fn quantity_of(priced: PricedLine) -> Int {
  priced.basket.lines.get(priced.line)?.quantity else 1
}

pub spec fn is_below_floor(prices: [Int], line: Int, basket: Basket) -> Bool {
  price = prices.get(line) else return false
  item = basket.lines.get(line) else return false
  price < item.product.floor * item.quantity
}

pub spec fn shows_breach(priced: PricedLine) -> Bool {
  is_below_floor(priced.period.prices, priced.line, priced.basket)
}
