// The terms in which the claims state NOTES.md's rules. They describe the festival as it was read,
// and call none of the code that they judge. `picks` are positions in its list of promotions.
import ./best_deals { Undercut }
import ./discounts { Offer, prices_after }
import ./festival { Basket, BestDeal, Festival, Line, Product, Promotion }
import ./priced_line { PricedLine }
import ./search { price_for, replay, whole_basket }
import ./timeline { Period, Timeline }
import ./top_up { Low }
import ./windows { Window, are_apart, is_within }

// Festivals and baskets.

// What the audit's claims need of a festival: no list price is below its floor, and an id names
// just one sample basket.
pub spec fn is_valid(festival: Festival) -> Bool {
  (every product in festival.products { product.floor <= product.price })
    and every j, basket in festival.baskets {
      (every line in basket.lines { line.product.floor <= line.product.price })
        and every i in 0..j { festival.baskets[i].id != basket.id }
    }
}

// The samples have no product that the festival doesn't list.
pub spec fn lists_its_products(festival: Festival) -> Bool {
  every basket in festival.baskets {
    every line in basket.lines { festival.products.has(line.product) }
  }
}

pub spec fn is_in(product: Product, basket: Basket) -> Bool {
  any line in basket.lines { line.product == product }
}

pub spec fn is_in_any(product: Product, baskets: [Basket]) -> Bool {
  any basket in baskets { is_in(product, basket) }
}

// The basket has one of the products or two different ones, and at most that many units in all.
pub spec fn is_built(basket: Basket, products: [Product], most_units: Int) -> Bool {
  (every line in basket.lines { products.has(line.product) }) and match basket.lines {
    [only] => only.quantity <= most_units
    [first, last] => first.product != last.product and first.quantity + last.quantity <= most_units
    else => false
  }
}

// With top-ups, the samples are tried, and so is every built basket.
pub spec fn is_tried(basket: Basket, festival: Festival, most_units: Int) -> Bool {
  festival.baskets.has(basket) or is_built(basket, festival.products, most_units)
}

pub spec fn list_prices_of(basket: Basket) -> [Int] {
  basket.lines.map(line => line.product.price * line.quantity)
}

// Combinations and their prices.

pub spec fn is_covered(line: Line, promotion: Promotion) -> Bool {
  ids = promotion.products else return true
  any id in ids { id == line.product.id }
}

pub spec fn is_relevant(promotion: Promotion, basket: Basket) -> Bool {
  any line in basket.lines { is_covered(line, promotion) }
}

spec fn covered_units(line: Line, promotion: Promotion) -> Size {
  if is_covered(line, promotion) { line.quantity } else { 0 }
}

pub spec fn offer_of(promotion: Promotion, basket: Basket) -> Offer {
  Offer {
    id: promotion.id,
    groups: promotion.groups,
    min_spend: promotion.min_spend,
    discount: promotion.discount,
    units: basket.lines.map(line => covered_units(line, promotion)),
  }
}

spec fn turn_of(promotion: Promotion) -> Int {
  match promotion.kind {
    :presale => 1
    :flash => 2
    :coupon => 3
  }
}

// Promotions apply by kind, and within a kind as they're listed.
pub spec fn applies_before(promotions: [Promotion], a: Int, b: Int) -> Bool {
  first = promotions.get(a) else return false
  second = promotions.get(b) else return false
  turn_of(first) < turn_of(second) or (first.kind == second.kind and a < b)
}

// Each pick is a promotion that applies after the ones before it, so none is repeated.
pub spec fn is_in_order(promotions: [Promotion], picks: [Int]) -> Bool {
  every j in 0..picks.size {
    0 <= picks[j] < promotions.size
      and every i in 0..j { applies_before(promotions, picks[i], picks[j]) }
  }
}

pub spec fn is_during(second: Int, window: Window) -> Bool { window.start <= second < window.end }

// A shopper could use these promotions together at that second: each is open, and no two are in
// the same exclusive group.
pub spec fn is_allowed(promotions: [Promotion], picks: [Int], second: Int) -> Bool {
  is_in_order(promotions, picks) and every j in 0..picks.size {
    is_during(second, promotions[picks[j]].window) and every i in 0..j {
      every group in promotions[picks[i]].groups { not promotions[picks[j]].groups.has(group) }
    }
  }
}

// The offers are what the picked promotions give the basket, in the same order.
pub spec fn are_offers_of(
  offers: [Offer],
  picks: [Int],
  basket: Basket,
  promotions: [Promotion],
) -> Bool {
  offers.size == picks.size and every i in 0..picks.size {
    0 <= picks[i] < promotions.size and offers[i] == offer_of(promotions[picks[i]], basket)
  }
}

pub spec fn after_all(offers: [Offer], prices: [Int]) -> [Int] {
  claim result.size == prices.size

  first = offers.first() else return prices
  after_all(offers[1..], prices_after(first, prices))
}

// Applying the listed discounts in order gives the period's prices.
pub spec fn is_reproducible(period: Period, basket: Basket) -> Bool {
  period.prices == after_all(period.combination, list_prices_of(basket))
}

// A shopper could get the period's prices, by its combination, at every one of its seconds.
pub spec fn is_on_offer(period: Period, basket: Basket, promotions: [Promotion]) -> Bool {
  is_reproducible(period, basket)
    and are_offers_of(period.combination, period.picks, basket, promotions)
    and every second in period.window.start..period.window.end {
      is_allowed(promotions, period.picks, second)
    }
}

// The periods run from `start` to `end` with no gap or overlap, and one only ends where the
// combination changes.
pub spec fn is_unbroken(periods: [Period], start: Int, end: Int) -> Bool {
  last = periods.last() else return start == end
  periods[0].window.start == start and last.window.end == end and every i in 1..periods.size {
    periods[i - 1].window.end == periods[i].window.start
      and periods[i - 1].picks != periods[i].picks
  }
}

// Each line's price, if the basket is bought with these promotions.
pub spec fn prices_with(basket: Basket, promotions: [Promotion], picks: [Int]) -> [Int] {
  replay(promotions.map(promotion => offer_of(promotion, basket)), list_prices_of(basket), picks)
}

// No combination that's allowed at that second takes the goal below this price.
pub spec fn is_unbeaten(
  price: Int,
  goal: Int,
  second: Int,
  basket: Basket,
  promotions: [Promotion],
) -> Bool {
  every rival: [Int] {
    if is_allowed(promotions, rival, second) {
      price <= price_for(goal, prices_with(basket, promotions, rival))
    }
  }
}

// The period has the goal's lowest price, at every one of its seconds.
pub spec fn is_lowest(period: Period, goal: Int, basket: Basket, promotions: [Promotion]) -> Bool {
  is_on_offer(period, basket, promotions)
    and every second in period.window.start..period.window.end {
      is_unbeaten(price_for(goal, period.prices), goal, second, basket, promotions)
    }
}

pub spec fn follows_lowest(
  periods: [Period],
  goal: Int,
  start: Int,
  end: Int,
  basket: Basket,
  promotions: [Promotion],
) -> Bool {
  is_unbroken(periods, start, end)
    and every period in periods { is_lowest(period, goal, basket, promotions) }
}

// From `start` to `end`, the timeline follows the lowest total and each line's lowest price.
pub spec fn is_right(timeline: Timeline, promotions: [Promotion], start: Int, end: Int) -> Bool {
  basket = timeline.basket
  follows_lowest(timeline.total, whole_basket, start, end, basket, promotions)
    and timeline.by_line.size == basket.lines.size
    and every line, periods in timeline.by_line {
      follows_lowest(periods, line, start, end, basket, promotions)
    }
}

pub spec fn windows_of(festival: Festival) -> [Window] {
  festival.promotions.map(promotion => promotion.window)
    + festival.best_deals.map(deal => deal.window)
}

pub spec fn holds_promotions(span: Window, promotions: [Promotion]) -> Bool {
  every promotion in promotions {
    span.start <= promotion.window.start and promotion.window.end <= span.end
  }
}

pub spec fn holds_best_deals(span: Window, deals: [BestDeal]) -> Bool {
  every deal in deals {
    span.start <= deal.window.start and deal.window.end <= span.end
  }
}

// Floors.

pub spec fn is_for(priced: PricedLine, product: Product) -> Bool {
  priced.basket.lines.get(priced.line) is some(item) and item.product == product
}

pub spec fn price_of(priced: PricedLine) -> Int { priced.period.prices.get(priced.line) else 0 }

pub spec fn quantity_of(priced: PricedLine) -> Int {
  priced.basket.lines.get(priced.line)?.quantity else 1
}

pub spec fn is_below_floor(prices: [Int], line: Int, basket: Basket) -> Bool {
  price = prices.get(line) else return false
  item = basket.lines.get(line) else return false
  price < item.product.floor * item.quantity
}

pub spec fn shows_breach(priced: PricedLine) -> Bool {
  is_below_floor(priced.period.prices, priced.line, priced.basket)
}

pub spec fn is_true_breach(breach: PricedLine, promotions: [Promotion]) -> Bool {
  shows_breach(breach) and is_lowest(breach.period, breach.line, breach.basket, promotions)
}

// Some combination that's allowed at that second takes the line below its floor.
pub spec fn can_breach(basket: Basket, line: Int, second: Int, promotions: [Promotion]) -> Bool {
  any picks: [Int] {
    is_allowed(promotions, picks, second)
      and is_below_floor(prices_with(basket, promotions, picks), line, basket)
  }
}

pub spec fn has_breach(breaches: [PricedLine], basket: Basket, line: Int, second: Int) -> Bool {
  any breach in breaches {
    breach.basket == basket and breach.line == line and is_during(second, breach.period.window)
  }
}

// Best deals.

pub spec fn is_true_undercut(undercut: Undercut, promotions: [Promotion]) -> Bool {
  Undercut { deal, basket, period } = undercut
  basket.id == deal.basket_id
    and deal.window.start <= period.window.start
    and period.window.end <= deal.window.end
    and period.prices.sum() < deal.price
    and is_lowest(period, whole_basket, basket, promotions)
}

// The deal is advertised at that second, and some combination that's allowed then costs less.
pub spec fn can_beat(deal: BestDeal, basket: Basket, second: Int, promotions: [Promotion]) -> Bool {
  is_during(second, deal.window) and any picks: [Int] {
    is_allowed(promotions, picks, second)
      and prices_with(basket, promotions, picks).sum() < deal.price
  }
}

pub spec fn has_undercut(undercuts: [Undercut], deal: BestDeal, second: Int) -> Bool {
  any undercut in undercuts {
    undercut.deal == deal and is_during(second, undercut.period.window)
  }
}

// Each undercut is real, none is missed, and they're in order of their starts.
pub spec fn are_undercuts_of(undercuts: [Undercut], festival: Festival) -> Bool {
  (every undercut in undercuts {
    festival.best_deals.has(undercut.deal)
      and festival.baskets.has(undercut.basket)
      and is_true_undercut(undercut, festival.promotions)
  })
    and (every deal in festival.best_deals {
      festival.baskets.find_where(basket => basket.id == deal.basket_id) is some(at)
        and every second: Int {
          if can_beat(deal, festival.baskets[at], second, festival.promotions) {
            has_undercut(undercuts, deal, second)
          }
        }
    })
    and every i in 1..undercuts.size {
      undercuts[i - 1].period.window.start <= undercuts[i].period.window.start
    }
}

// The undercuts have every best deal that a sample with the product can beat at that second.
pub spec fn has_undercuts_for(
  undercuts: [Undercut],
  product: Product,
  second: Int,
  festival: Festival,
) -> Bool {
  every basket in festival.baskets {
    every deal in festival.best_deals {
      if is_in(product, basket)
          and deal.basket_id == basket.id
          and can_beat(deal, basket, second, festival.promotions) {
        has_undercut(undercuts, deal, second)
      }
    }
  }
}

// Top-ups.

// Some tried basket can take the product below its floor at that second.
pub spec fn can_go_below(
  product: Product,
  second: Int,
  festival: Festival,
  most_units: Int,
) -> Bool {
  any basket: Basket {
    is_tried(basket, festival, most_units) and any line, item in basket.lines {
      item.product == product and can_breach(basket, line, second, festival.promotions)
    }
  }
}

// A shopper can get the low's price in a tried basket, by its combination, for all of its period.
// Its times are in order and apart, and the product can go below its floor at each of their
// seconds.
pub spec fn is_real(low: Low, product: Product, festival: Festival, most_units: Int) -> Bool {
  PricedLine { basket, line, period } = low.cheapest
  is_for(low.cheapest, product)
    and is_tried(basket, festival, most_units)
    and is_lowest(period, line, basket, festival.promotions)
    and are_apart(low.below_floor)
    and every second: Int {
      if is_within(second, low.below_floor) { can_go_below(product, second, festival, most_units) }
    }
}

// At no second does this line cost less per unit than the low, or breach outside the low's times.
// A list price below the floor is refused as it's read.
pub spec fn accounts_for(low: Low, basket: Basket, line: Int, promotions: [Promotion]) -> Bool {
  item = basket.lines.get(line) else return false
  (every second: Int {
    every picks: [Int] {
      if is_allowed(promotions, picks, second) {
        price_of(low.cheapest) * item.quantity
          <= prices_with(basket, promotions, picks)[line] * quantity_of(low.cheapest)
      }
    }
  })
    and every second: Int {
      if item.product.floor <= item.product.price and can_breach(basket, line, second, promotions) {
        is_within(second, low.below_floor)
      }
    }
}

// The low is real, and accounts for the product in every tried basket.
pub spec fn is_low_of(low: Low, product: Product, festival: Festival, most_units: Int) -> Bool {
  is_real(low, product, festival, most_units) and every basket: Basket {
    every line, item in basket.lines {
      if is_tried(basket, festival, most_units) and item.product == product {
        accounts_for(low, basket, line, festival.promotions)
      }
    }
  }
}

// Its price per unit is no higher than the other's, and its times include the other's.
pub spec fn is_as_low(low: Low, other: Low) -> Bool {
  price_of(low.cheapest) * quantity_of(other.cheapest)
      <= price_of(other.cheapest) * quantity_of(low.cheapest)
    and every second: Int {
      if is_within(second, other.below_floor) { is_within(second, low.below_floor) }
    }
}

// What an exit code of 0 promises.

// At no second can any of the basket's lines go below its floor.
pub spec fn keeps_its_floors(basket: Basket, promotions: [Promotion]) -> Bool {
  every line in 0..basket.lines.size {
    every second: Int { not can_breach(basket, line, second, promotions) }
  }
}

// At no second can a sample basket beat one of its best deals.
pub spec fn keeps_its_best_deals(festival: Festival) -> Bool {
  every basket in festival.baskets {
    every deal in festival.best_deals {
      every second: Int {
        deal.basket_id != basket.id or not can_beat(deal, basket, second, festival.promotions)
      }
    }
  }
}

// The checked baskets have every product, include every sample basket, and can't breach a floor.
// No best deal can be beaten.
pub spec fn is_safe(festival: Festival, checked: [Basket]) -> Bool {
  (every product in festival.products { is_in_any(product, checked) })
    and (every basket in festival.baskets { checked.has(basket) })
    and (every basket in checked { keeps_its_floors(basket, festival.promotions) })
    and keeps_its_best_deals(festival)
}

// At no second can any tried basket breach a floor, or a sample beat one of its best deals. Every
// product is tried, since one unit alone is a built basket.
pub spec fn is_safe_to_top_up(festival: Festival, most_units: Int) -> Bool {
  (every basket: Basket {
    if is_tried(basket, festival, most_units) { keeps_its_floors(basket, festival.promotions) }
  }) and keeps_its_best_deals(festival)
}
