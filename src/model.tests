// Compares the audit with a slow model, which prices every subset of the promotions at every
// second. The model follows README.md's words, and shares no logic with the program.
import random
import ./audit { Audit }
import ./discounts { Discount }
import ./festival { Basket, BestDeal, Festival, Kind, Line, Product, Promotion }
import ./samples { window }
import ./timeline { Period }
import ./windows { Window }

const seconds = 8

fn some_window(edit rng: random.Rng) -> Window {
  start = rng.below(seconds)
  window(start, start + 1 + rng.below(seconds - start))
}

fn some_of(edit rng: random.Rng, names: [Str]) -> List<Text> {
  var chosen = List<Text>()
  for name in names {
    if rng.below(3) == 0 { chosen.push(name) }
  }

  chosen
}

fn some_promotion(edit rng: random.Rng, id: Str) -> Promotion {
  discount: Discount = match rng.below(5) {
    0 => :percent_off(rng.below(5_000))
    1 => :off_each(rng.below(40))
    2 => :price_each(rng.below(150))
    3 => :off_total(rng.below(120))
    else => :off_every(spend: 1 + rng.below(200), off: rng.below(40))
  }

  products = some_of(edit rng, ["a", "b", "c"])
  Promotion {
    id,
    kind: Kind.all[rng.below(3)],
    window: some_window(edit rng),
    groups: some_of(edit rng, ["x", "y"]),
    products: if products.is_empty() { none } else { products },
    min_spend: rng.below(2) * rng.below(500),
    discount,
  }
}

fn some_festival(seed: u64) -> Festival {
  var rng = random.new(seed), lines = List<Line>(), promotions = List<Promotion>()
  for id in ["a", "b", "c"] {
    price = rng.below(200)
    product = Product { id, price, floor: rng.below(price + 1) }
    lines.push(Line { product, quantity: 1 + rng.below(3) })
  }

  for i in 0..=rng.below(6) { promotions.push(some_promotion(edit rng, "p{i}")) }
  price = rng.below(700)
  Festival {
    products: lines.map(line => line.product),
    baskets: [Basket { id: "small", lines: lines[..1] }, Basket { id: "large", lines }],
    promotions,
    best_deals: [BestDeal { id: "best", basket_id: "large", price, window: some_window(edit rng) }],
  }
}

fn model_prices(basket: Basket, combination: [Promotion]) -> List<Int> {
  var prices: List<Int> = basket.lines.map(line => line.product.price * line.quantity)
  for promotion in combination {
    var covered = List<Int>()
    for i, line in basket.lines {
      if (promotion.products else [line.product.id]).has(line.product.id) { covered.push(i) }
    }

    spend = covered.sum(i => prices[i])
    if spend < promotion.min_spend or spend == 0 { continue }
    var running = 0, given = 0
    for i in covered {
      quantity = basket.lines[i].quantity
      running += prices[i]
      shared = match promotion.discount {
        :off_total(amount) => amount
        :off_every(step, amount) => spend / step * amount
        else => 0
      }

      due = min(shared, spend) * running / spend
      prices[i] = match promotion.discount {
        :percent_off(points) => (prices[i] * (10_000 - points) + 4_999) / 10_000
        :off_each(amount) => max(prices[i] - amount * quantity, 0)
        :price_each(amount) => min(prices[i], amount * quantity)
        :off_total(_) | :off_every(_, _) => prices[i] - (due - given)
      }

      given = due
    }
  }

  prices
}

fn is_allowed(combination: [Promotion], second: Int) -> Bool {
  groups = combination.flat_map(promotion => promotion.groups)
  Set.of(groups).size == groups.size
    and combination.all(promotion => promotion.window.start <= second < promotion.window.end)
}

// The prices of every combination that's allowed at this second.
fn model_outcomes(festival: Festival, basket: Basket, second: Int) -> List<List<Int>> {
  var subsets: List<List<Promotion>> = [[]]
  for kind in [Kind.presale, :flash, :coupon] {
    for promotion in festival.promotions.filter(each => each.kind == kind) {
      longer = subsets.map(subset => copy subset + [promotion])
      subsets.append(longer)
    }
  }

  subsets.filter(subset => is_allowed(subset, second)).map(subset => model_prices(basket, subset))
}

fn least(prices: [Int]) -> Int { prices.min() else panic("the empty combination is allowed") }

// Returns the period's prices if it holds the second, after checking that its combination is
// allowed then and gives those prices.
fn prices_at(festival: Festival, basket: Basket, period: Period, second: Int) -> List<Int>? {
  if not period.window.start <= second < period.window.end { return none }
  combination =
    period.combination.flat_map(offer => festival.promotions.filter(p => p.id == offer.id))
  expect is_allowed(combination, second)
  expect model_prices(basket, combination) == period.prices
  period.prices.map(price => Int(price))
}

fn check_second(festival: Festival, found: Audit, basket: Basket, second: Int) {
  outcomes = model_outcomes(festival, basket, second)
  lowest = least(outcomes.map(prices => prices.sum()))
  deal = festival.best_deals[0]
  all_windows = festival.promotions.map(promotion => promotion.window) + [deal.window]
  is_in_festival = all_windows.any(w => w.start <= second) and all_windows.any(w => second < w.end)
  totals = found.timelines
    .filter(timeline => timeline.basket == basket)
    .flat_map(timeline => timeline.total)
    .filter_map(period => (try prices_at(festival, basket, period, second)).sum())
  expect totals == if is_in_festival { [lowest] } else { [] }

  for i, line in basket.lines {
    price = least(outcomes.map(prices => prices[i]))
    breaches = found.breaches
      .filter(breach => breach.basket == basket and breach.line == i)
      .filter_map(breach => (try prices_at(festival, basket, breach.period, second))[i])
    expect breaches == if price < line.product.floor * line.quantity { [price] } else { [] }
  }

  is_promised = basket.id == deal.basket_id and deal.window.start <= second < deal.window.end
  undercuts = found.undercuts
    .filter(undercut => undercut.basket == basket)
    .filter_map(undercut => (try prices_at(festival, basket, undercut.period, second)).sum())
  expect undercuts == if is_promised and lowest < deal.price { [lowest] } else { [] }
}

test "the audit agrees with the model at every second" {
  var with_breaches = 0, with_undercuts = 0
  for seed in 0..500 {
    festival = some_festival(u64(seed))
    found = Audit.of(festival)
    for basket in festival.baskets {
      for second in -1..=seconds { check_second(festival, found, basket, second) }
    }

    if not found.breaches.is_empty() { with_breaches += 1 }
    if not found.undercuts.is_empty() { with_undercuts += 1 }
  }

  // The festivals have to be a real mix, or agreeing would show little.
  expect 100 < with_breaches < 450 and 100 < with_undercuts < 450
}
