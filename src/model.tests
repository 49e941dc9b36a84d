// Compares the audit with a slow model, which prices every subset of the promotions at every
// second. The model follows README.md's words, and shares no logic with the program.
import random
import ./audit { Audit }
import ./best_deals { Undercut }
import ./discounts { Discount }
import ./festival { Basket, BestDeal, Festival, Kind, Line, Product, Promotion }
import ./priced_line { PricedLine }
import ./samples { window }
import ./timeline { Period }
import ./top_up { Low, TopUpAudit }
import ./windows { Window }

const seconds = 8

fn some_window(edit rng: random.Rng) -> Window {
  start = rng.below(seconds)
  window(start, start + 1 + rng.below(seconds - start))
}

fn some_of(edit rng: random.Rng, names: [Str]) -> List<Text> {
  var chosen = List<Text>()
  for name in names {
    if rng.below(3) == 0 { chosen.push(name) }
  }

  chosen
}

// Its amounts are multiples of `step`. If that is above 1, its percentage is round too.
fn some_promotion(edit rng: random.Rng, id: Str, step: Int) -> Promotion {
  discount: Discount = match rng.below(5) {
    0 => :percent_off(if step == 1 { rng.below(5_000) } else { 5_000 })
    1 => :off_each(rng.below(40).round_up(step))
    2 => :price_each(rng.below(150).round_up(step))
    3 => :off_total(rng.below(120).round_up(step))
    else => :off_every(spend: 1 + rng.below(200), off: rng.below(40).round_up(step))
  }

  products = some_of(edit rng, ["a", "b", "c"])
  Promotion {
    id,
    kind: Kind.all[rng.below(3)],
    window: some_window(edit rng),
    groups: some_of(edit rng, ["x", "y"]),
    products: if products.is_empty() { none } else { products },
    min_spend: rng.below(2) * rng.below(500),
    discount,
  }
}

fn some_product(edit rng: random.Rng, id: Str, step: Int) -> Product {
  price = rng.below(200).round_up(step)
  Product { id, price, floor: rng.below(price + 1).round_up(step) }
}

pub fn some_festival(seed: u64) -> Festival {
  var rng = random.new(seed), lines = List<Line>(), promotions = List<Promotion>()
  step = [1, 40][rng.below(2)]  // Round amounts make combinations tie.
  for id in ["a", "b", "c"] {
    product = some_product(edit rng, id, step)
    lines.push(Line { product, quantity: 1 + rng.below(3) })
  }

  for i in 0..=rng.below(6) { promotions.push(some_promotion(edit rng, "p{i}", step)) }
  var baskets: List<Basket> = [
    Basket { id: "small", lines: lines[..1] },
    Basket { id: "pair", lines: [lines[2], lines[1]] },
    Basket { id: "large", lines },
  ]
  var best_deals = List<BestDeal>()
  for i in 0..rng.below(4) {
    basket = baskets[rng.below(3)]
    price = rng.below(240 * basket.lines.size).round_up(step)
    best_deals.push(BestDeal {
      id: "d{i}",
      basket_id: basket.id,
      price,
      window: some_window(edit rng),
    })
  }

  // The order of the ids mustn't give away the order of the lists.
  rng.shuffle(edit baskets)
  rng.shuffle(edit promotions)
  rng.shuffle(edit best_deals)

  // Up to two more products are in no basket.
  var products = lines.map(line => line.product)
  for id in some_of(edit rng, ["d", "e"]) {
    products.push(some_product(edit rng, id, step))
    for edit promotion in promotions {
      if edit promotion.products is some(ids) and rng.below(2) == 0 { ids.push(id) }
    }
  }

  rng.shuffle(edit products)
  Festival { products, baskets, promotions, best_deals }
}

fn model_baskets(festival: Festival) -> List<Basket> {
  var baskets = copy festival.baskets
  for product in festival.products {
    if festival.baskets.all(basket => basket.lines.all(line => line.product.id != product.id)) {
      lines: List<Line> = [Line { product, quantity: 1 }]
      baskets.push(Basket { id: product.id + " (in no basket)", lines })
    }
  }

  baskets
}

pub fn model_prices(basket: Basket, combination: [Promotion]) -> List<Int> {
  var prices: List<Int> = basket.lines.map(line => line.product.price * line.quantity)
  for promotion in combination {
    var covered = List<Int>()
    for i, line in basket.lines {
      if (promotion.products else [line.product.id]).has(line.product.id) { covered.push(i) }
    }

    spend = covered.sum(i => prices[i])
    if spend < promotion.min_spend or spend == 0 { continue }
    var running = 0, given = 0
    for i in covered {
      quantity = basket.lines[i].quantity
      running += prices[i]
      shared = match promotion.discount {
        :off_total(amount) => amount
        :off_every(step, amount) => spend / step * amount
        else => 0
      }

      due = min(shared, spend) * running / spend
      prices[i] = match promotion.discount {
        :percent_off(points) => (prices[i] * (10_000 - points) + 4_999) / 10_000
        :off_each(amount) => max(prices[i] - amount * quantity, 0)
        :price_each(amount) => min(prices[i], amount * quantity)
        :off_total(_) | :off_every(_, _) => prices[i] - (due - given)
      }

      given = due
    }
  }

  prices
}

fn is_allowed(combination: [Promotion], second: Int) -> Bool {
  groups = combination.flat_map(promotion => promotion.groups)
  Set.of(groups).size == groups.size
    and combination.all(promotion => promotion.window.start <= second < promotion.window.end)
}

// Every combination that's allowed at this second. The shorter ones come first, and then those with
// the earlier promotions.
fn allowed_combinations(festival: Festival, second: Int) -> List<List<Promotion>> {
  in_order = [Kind.presale, :flash, :coupon].flat_map(
    kind => festival.promotions.filter(promotion => promotion.kind == kind)
  )
  var subsets: List<List<Int>> = [[]]
  for i in 0..in_order.size {
    longer = subsets.map(subset => copy subset + [i])
    subsets.append(longer)
  }

  subsets
    .sorted_by(subset => (subset.size, copy subset))
    .map(subset => subset.map(i => in_order[i]))
    .filter(combination => is_allowed(combination, second))
}

// A period, in a form that the model and the program can both give.
data Row { start: Int, end: Int, ids: List<Text>, prices: List<Int> }

fn row_of(period: Period) -> Row {
  Row {
    start: period.window.start,
    end: period.window.end,
    ids: period.combination.map(offer => offer.id),
    prices: period.prices.map(price => Int(price)),
  }
}

// Follows the first of the combinations with the lowest price, a second at a time.
fn model_rows(festival: Festival, basket: Basket, price: fn([Int]) -> Int) -> List<Row> {
  all = festival.promotions.map(p => p.window) + festival.best_deals.map(deal => deal.window)
  var rows = List<Row>()
  for second in 0..seconds {
    if all.all(w => second < w.start) or all.all(w => w.end <= second) { continue }
    combinations = allowed_combinations(festival, second)
    best = combinations.sorted_by(combination => price(model_prices(basket, combination)))[0]
    ids = best.map(promotion => promotion.id)
    if edit rows.last() is some(last) and last.ids == ids {
      last.end += 1
    } else {
      rows.push(Row { start: second, end: second + 1, ids, prices: model_prices(basket, best) })
    }
  }

  rows
}

fn model_totals(festival: Festival, basket: Basket) -> List<Row> {
  model_rows(festival, basket, prices => prices.sum())
}

// `subject` is the id of the product that's below its floor, or of the best deal that's beaten.
data Finding { basket: Basket, subject: Text, row: Row }

fn by_start(findings: [Finding]) -> List<Finding> {
  var in_order = List<Finding>()
  for second in 0..seconds {
    in_order.append(findings.filter(each => each.row.start == second))
  }

  in_order
}

fn model_breaches(festival: Festival) -> List<Finding> {
  var findings = List<Finding>()
  for basket in model_baskets(festival) {
    for i, line in basket.lines {
      for row in model_rows(festival, basket, prices => prices[i]) {
        if row.prices[i] < line.product.floor * line.quantity {
          findings.push(Finding { basket, subject: line.product.id, row })
        }
      }
    }
  }

  by_start(findings)
}

fn model_undercuts(festival: Festival) -> List<Finding> {
  var findings = List<Finding>()
  for deal in festival.best_deals {
    for basket in festival.baskets.filter(each => each.id == deal.basket_id) {
      for row in model_totals(festival, basket) {
        (start, end) = (max(row.start, deal.window.start), min(row.end, deal.window.end))
        if start < end and row.prices.sum() < deal.price {
          findings.push(Finding { basket, subject: deal.id, row: Row { ..row, start, end } })
        }
      }
    }
  }

  by_start(findings)
}

fn finding_of(undercut: Undercut) -> Finding {
  Finding { basket: undercut.basket, subject: undercut.deal.id, row: row_of(undercut.period) }
}

fn finding_of_breach(breach: PricedLine) -> Finding {
  subject = breach.basket.lines[breach.line].product.id
  Finding { basket: breach.basket, subject, row: row_of(breach.period) }
}

fn check_audit(festival: Festival) {
  found = Audit.of(festival)
  expect found.timelines.map(timeline => (timeline.basket, timeline.total.map(row_of)))
    == model_baskets(festival).map(basket => (basket, model_totals(festival, basket)))

  expect found.breaches.map(finding_of_breach) == model_breaches(festival)
  expect found.undercuts.map(finding_of) == model_undercuts(festival)
}

const festival_count = 500

test "the audit has the model's periods and findings, in its order" {
  for seed in 0..festival_count { check_audit(some_festival(u64(seed))) }
}

// Whether it's ever just their order that decides between two cheapest combinations.
fn has_tie(festival: Festival, basket: Basket) -> Bool {
  for second in 0..seconds {
    ranks = allowed_combinations(festival, second)
      .map(combination => (model_prices(basket, combination).sum(), combination.size))
      .sorted()
    if ranks.size > 1 and ranks[0] == ranks[1] { return true }
  }

  false
}

// Otherwise agreeing with the model would show little.
test "the model's festivals are a real mix" {
  var with_breaches = 0, with_undercuts = 0, with_two_baskets_undercut = 0, with_ties = 0
  var with_added_basket_breached = 0
  for seed in 0..festival_count {
    festival = some_festival(u64(seed))
    found = Audit.of(festival)
    if not found.breaches.is_empty() { with_breaches += 1 }
    if not found.undercuts.is_empty() { with_undercuts += 1 }
    if Set.of(found.undercuts.map(each => each.basket.id)).size > 1 {
      with_two_baskets_undercut += 1
    }

    if found.breaches.any(each => not festival.baskets.has(each.basket)) {
      with_added_basket_breached += 1
    }

    if festival.baskets.any(basket => has_tie(festival, basket)) { with_ties += 1 }
  }

  expect 100 < with_breaches < 450 and 100 < with_undercuts < 450
  expect with_two_baskets_undercut > 30 and with_ties > 30 and with_added_basket_breached > 30
}

// The samples and every built basket, by rank.
pub fn model_tried(festival: Festival, most_units: Int) -> List<Basket> {
  var tried = copy festival.baskets
  for a in festival.products {
    for m in 1..=most_units {
      first = Line { product: a, quantity: m }
      tried.push(Basket { id: "{m} × {a.id}", lines: [first] })
      for b in festival.products.filter(each => each.id != a.id) {
        for n in 1..=most_units - m {
          second = Line { product: b, quantity: n }
          tried.push(Basket { id: "{m} × {a.id} + {n} × {b.id}", lines: [first, second] })
        }
      }
    }
  }

  tried.sorted_by(
    basket => (
      basket.lines.sum(line => line.quantity),
      festival.baskets.find(basket) else festival.baskets.size,
      basket.lines.size,
      basket.lines.map(line => (festival.products.find(line.product) else -1, line.quantity)),
    )
  )
}

// A product's price in one period of one basket.
data Priced { basket: Basket, line: Line, price: Int, row: Row }

// Every quantity in these baskets divides 60, so this is exact.
fn per_60_units(amount: Int, line: Line) -> Int { amount * 60 / line.quantity }

fn margin_of(priced: Priced) -> Int {
  per_60_units(priced.price, priced.line) - 60 * priced.line.product.floor
}

// The product's lowest price, and the times when it's below its floor.
fn model_low(festival: Festival, tried: [Basket], product: Product) -> (Priced, List<Window>) {
  var all = List<Priced>()
  for basket in tried {
    for i, line in basket.lines {
      if line.product != product { continue }
      for row in model_rows(festival, basket, prices => prices[i]) {
        all.push(Priced { basket, line, price: row.prices[i], row })
      }
    }
  }

  var times = List<Window>()
  for second in 0..seconds {
    if not all.any(each => margin_of(each) < 0 and each.row.start <= second < each.row.end) {
      continue
    }

    if edit times.last() is some(last) and last.end == second {
      last = window(last.start, second + 1)
    } else {
      times.push(window(second, second + 1))
    }
  }

  (all.sorted_by(each => per_60_units(each.price, each.line))[0], times)
}

fn price_and_times_of(low: Low) -> (Priced, List<Window>) {
  cheapest = low.cheapest
  row = row_of(cheapest.period)
  priced = Priced { basket: cheapest.basket, line: cheapest.item(), price: cheapest.price(), row }
  (priced, low.below_floor)
}

// Half of these have no samples, so that the built baskets decide more.
pub fn some_top_up_festival(seed: u64) -> Festival {
  festival = some_festival(seed / 2)
  if seed % 2 == 0 { festival } else { Festival { ..festival, baskets: [], best_deals: [] } }
}

const top_up_festival_count = 200

test "the top-up audit has the model's lows and times, in its order" {
  most_units = each(1, 2, 4)
  for seed in 0..top_up_festival_count {
    festival = some_top_up_festival(u64(seed))
    tried = model_tried(festival, most_units)
    found = TopUpAudit.of(festival, most_units)
    lows = found.lows.map(price_and_times_of)
    expected = festival.products.map(product => model_low(festival, tried, product))
    expect lows == expected.sorted_by(((priced, _)) => margin_of(priced))
    expect found.undercuts.map(finding_of) == model_undercuts(festival)
  }
}

test "the model's top-ups are a real mix" {
  var in_sample = 0, first_of_pair = 0, second_of_pair = 0, with_gaps = 0, clear = 0
  for seed in 0..top_up_festival_count {
    festival = some_top_up_festival(u64(seed))
    for low in TopUpAudit.of(festival, 4).lows {
      if festival.baskets.has(low.cheapest.basket) {
        in_sample += 1
      } else if low.cheapest.basket.lines.size == 2 {
        if low.cheapest.line == 0 { first_of_pair += 1 } else { second_of_pair += 1 }
      }

      if low.below_floor.size > 1 { with_gaps += 1 }
      if low.below_floor.is_empty() { clear += 1 }
    }
  }

  expect [in_sample, first_of_pair, second_of_pair, with_gaps, clear].all(count => count > 10)
}

fn has_item(basket: Basket, id: Str) -> Bool { basket.lines.any(line => line.product.id == id) }

const narrowed_festival_count = 100

test "a narrowed audit has the model's timelines and findings for that product, in its order" {
  for seed in 0..narrowed_festival_count {
    festival = some_festival(u64(seed))
    timelines = model_baskets(festival).map(basket => (basket, model_totals(festival, basket)))
    (breaches, undercuts) = (model_breaches(festival), model_undercuts(festival))
    full = Audit.of(festival)
    for product in festival.products {
      shown = full.narrowed_to(product)
      expect shown.timelines.map(timeline => (timeline.basket, timeline.total.map(row_of)))
        == timelines.filter(((basket, _)) => has_item(basket, product.id))
      expect shown.breaches.map(finding_of_breach)
        == breaches.filter(each => each.subject == product.id)
      expect shown.undercuts.map(finding_of)
        == undercuts.filter(each => has_item(each.basket, product.id))
    }
  }
}

test "a narrowed top-up audit has the model's low and beaten deals for that product" {
  for seed in 0..narrowed_festival_count {
    festival = some_top_up_festival(u64(seed))
    (tried, undercuts) = (model_tried(festival, 3), model_undercuts(festival))
    full = TopUpAudit.of(festival, 3)
    for product in festival.products {
      shown = full.narrowed_to(product)
      expect shown.lows.map(price_and_times_of) == [model_low(festival, tried, product)]
      expect shown.undercuts.map(finding_of)
        == undercuts.filter(each => has_item(each.basket, product.id))
    }
  }
}
