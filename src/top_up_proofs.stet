// Shows that keeping one low for each product loses nothing that any tried basket could show.
part of top_up

// The low has the cheapest of its line's periods, and the times of those that are below the floor.
spec fn is_taken_from(low: Low, periods: [Period]) -> Bool {
  PricedLine { basket, line, .. } = low.cheapest
  periods.has(low.cheapest.period)
    and (every period in periods {
      period.prices.get(line) is some(price) and price_of(low.cheapest) <= price
    })
    and are_apart(low.below_floor)
    and every second: Int {
      is_within(second, low.below_floor) == any period in periods {
        is_during(second, period.window) and is_below_floor(period.prices, line, basket)
      }
    }
}

spec fn are_taken_from(lows: [Low], timeline: Timeline) -> Bool {
  lows.size == timeline.by_line.size and every line, low in lows {
    low.cheapest.basket == timeline.basket
      and low.cheapest.line == line
      and is_taken_from(low, timeline.by_line[line])
  }
}

// The low is right if its own basket is the only one.
spec fn is_own_low(low: Low, promotions: [Promotion]) -> Bool {
  PricedLine { basket, line, period } = low.cheapest
  is_lowest(period, line, basket, promotions)
    and accounts_for(low, basket, line, promotions)
    and are_apart(low.below_floor)
    and every second: Int {
      if is_within(second, low.below_floor) { can_breach(basket, line, second, promotions) }
    }
}

spec fn are_lows_in(lows: [Low], basket: Basket, promotions: [Promotion]) -> Bool {
  lows.size == basket.lines.size and every line, low in lows {
    low.cheapest.basket == basket and low.cheapest.line == line and is_own_low(low, promotions)
  }
}

proof fn taken_lows_are_right(
  lows: [Low],
  timeline: Timeline,
  promotions: [Promotion],
  span: Window,
) {
  require is_right(timeline, promotions, span.start, span.end) and are_taken_from(lows, timeline)
  claim if holds_promotions(span, promotions) { are_lows_in(lows, timeline.basket, promotions) }

  if not holds_promotions(span, promotions) { return }
  prove every line, low in lows { is_own_low(low, promotions) } by {
    taken_low_is_right(low, timeline.by_line[line], promotions, span)
  }
}

proof fn taken_low_is_right(low: Low, periods: [Period], promotions: [Promotion], span: Window) {
  spec (basket, line) = (low.cheapest.basket, low.cheapest.line)

  require line < basket.lines.size and is_taken_from(low, periods)
  require follows_lowest(periods, line, span.start, span.end, basket, promotions)
  require holds_promotions(span, promotions)

  claim is_own_low(low, promotions)

  prove every second: Int {
    every picks: [Int] {
      if is_allowed(promotions, picks, second) {
        price_of(low.cheapest) <= prices_with(basket, promotions, picks)[line]
          and if basket.lines[line].product.floor <= basket.lines[line].product.price
              and is_below_floor(prices_with(basket, promotions, picks), line, basket) {
                is_within(second, low.below_floor)
              }
      }
    }
  } by {
    rival_is_no_lower(low, periods, picks, second, promotions, span)
  }

  prove every period in periods {
    period.prices == prices_with(basket, promotions, period.picks)
  } by {
    picks_give_prices(period, basket, promotions)
  }
}

proof fn rival_is_no_lower(
  low: Low,
  periods: [Period],
  picks: [Int],
  second: Int,
  promotions: [Promotion],
  span: Window,
) {
  spec (basket, line) = (low.cheapest.basket, low.cheapest.line)

  require line < basket.lines.size and is_taken_from(low, periods)
  require follows_lowest(periods, line, span.start, span.end, basket, promotions)
  require holds_promotions(span, promotions) and is_allowed(promotions, picks, second)

  spec prices = prices_with(basket, promotions, picks)
  spec product = basket.lines[line].product
  claim price_of(low.cheapest) <= prices[line]
  claim if product.floor <= product.price and is_below_floor(prices, line, basket) {
    is_within(second, low.below_floor)
  }

  // Outside the span there's only the list price, which can be had within it too.
  inside = if is_during(second, span) { second } else { span.start }
  prove is_during(second, span) or prices == list_prices_of(basket)
  prove is_allowed(promotions, picks, inside)
  second_has_period(periods, span.start, span.end, inside)
  period = periods.first_where(each => is_during(inside, each.window)) else return
  prove is_lowest(period, line, basket, promotions)
  prove period.prices[line] <= prices[line]
}

spec fn has_counted_line(
  lows: Map<Product, Low>,
  basket: Basket,
  line: Int,
  promotions: [Promotion],
) -> Bool {
  basket.lines.get(line) is some(item)
    and lows.get(item.product) is some(low)
    and accounts_for(low, basket, line, promotions)
}

spec fn has_counted(tally: Tally, basket: Basket) -> Bool {
  every line in 0..basket.lines.size {
    has_counted_line(tally.lows, basket, line, tally.festival.promotions)
  }
}

spec fn is_merged(low: Low, earlier: Low, later: Low) -> Bool {
  (low.cheapest == earlier.cheapest or low.cheapest == later.cheapest)
    and are_apart(low.below_floor)
    and every second: Int {
      if is_within(second, low.below_floor) {
        is_within(second, earlier.below_floor) or is_within(second, later.below_floor)
      }
    }
}

// Comparing per unit is transitive, so the low that a merge drops is never needed again.
proof fn lower_accounts_too(
  low: Low,
  other: Low,
  basket: Basket,
  line: Int,
  promotions: [Promotion],
) {
  require is_as_low(low, other) and accounts_for(other, basket, line, promotions)
  claim accounts_for(low, basket, line, promotions)
}

proof fn merging_keeps_counts(
  before: Map<Product, Low>,
  after: Map<Product, Low>,
  later: Low,
  product: Product,
  promotions: [Promotion],
) {
  require is_for(later.cheapest, product)
    and accounts_for(later, later.cheapest.basket, later.cheapest.line, promotions)
  require after.get(product) is some(low)
    and is_as_low(low, later)
    and if before.get(product) is some(earlier) { is_as_low(low, earlier) }
  require every other: Product { other == product or after.get(other) == before.get(other) }
  claim has_counted_line(after, later.cheapest.basket, later.cheapest.line, promotions)
  claim every basket: Basket {
    every line in 0..basket.lines.size {
      if has_counted_line(before, basket, line, promotions) {
        has_counted_line(after, basket, line, promotions)
      }
    }
  }

  low = after.get(product) else return
  lower_accounts_too(low, later, later.cheapest.basket, later.cheapest.line, promotions)
}

proof fn name_is_ignored(tally: Tally, made: Basket, basket: Basket) {
  require made.lines == basket.lines and has_counted(tally, made)
  claim has_counted(tally, basket)
}

proof fn breach_is_shown(
  low: Low,
  basket: Basket,
  line: Int,
  second: Int,
  promotions: [Promotion],
) {
  require basket.lines.get(line) is some(item) and is_for(low.cheapest, item.product)
  require accounts_for(low, basket, line, promotions)
    and can_breach(basket, line, second, promotions)
  claim price_of(low.cheapest) < basket.lines[line].product.floor * quantity_of(low.cheapest)
}

proof fn low_shows_breach(low: Low, product: Product, festival: Festival, most_units: Int) {
  require is_low_of(low, product, festival, most_units)
  claim every second: Int {
    if can_go_below(product, second, festival, most_units) { shows_breach(low.cheapest) }
  }

  claim low.below_floor.size == 0 or shows_breach(low.cheapest)

  prove every second: Int {
    every basket: Basket {
      every line, item in basket.lines {
        if is_tried(basket, festival, most_units)
            and item.product == product
            and can_breach(basket, line, second, festival.promotions) {
          shows_breach(low.cheapest)
        }
      }
    }
  } by {
    breach_is_shown(low, basket, line, second, festival.promotions)
  }

  if low.below_floor.first() is some(window) { prove is_within(window.start, low.below_floor) }
}

proof fn breaches_are_shown(lows: [Low], festival: Festival, most_units: Int) {
  require every product in festival.products {
    any low in lows { is_low_of(low, product, festival, most_units) }
  }

  require every low in lows {
    any product in festival.products { is_low_of(low, product, festival, most_units) }
  }

  claim every low in lows { low.below_floor.size == 0 or shows_breach(low.cheapest) }
  claim if lists_its_products(festival) and every low in lows { not shows_breach(low.cheapest) } {
    every basket: Basket {
      if is_tried(basket, festival, most_units) { keeps_its_floors(basket, festival.promotions) }
    }
  }

  prove every low in lows {
    every product in festival.products {
      if is_low_of(low, product, festival, most_units) {
        shows_breach(low.cheapest)
          or (low.below_floor.size == 0
            and every second: Int { not can_go_below(product, second, festival, most_units) })
      }
    }
  } by {
    low_shows_breach(low, product, festival, most_units)
  }
}

proof fn more_baskets_go_as_low(
  before: Low,
  after: Low,
  product: Product,
  festival: Festival,
  fewer: Int,
  more: Int,
) {
  require fewer <= more and product.floor <= product.price
  require is_low_of(before, product, festival, fewer) and is_low_of(after, product, festival, more)
  claim is_as_low(after, before)

  prove every basket: Basket {
    if is_tried(basket, festival, fewer) { is_tried(basket, festival, more) }
  }

  PricedLine { basket, period, .. } = before.cheapest
  picks_give_prices(period, basket, festival.promotions)
  prove is_allowed(festival.promotions, period.picks, period.window.start)
}
