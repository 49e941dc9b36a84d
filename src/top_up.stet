// Checks a festival by product, in its sample baskets and in every basket that's built.
part top_up_proofs

import parallel
import ./any_audit { AnyAudit }
import ./best_deals { Undercut }
import ./built { MostUnits, is_in_batch }
import ./festival { Basket, Festival, Product, Promotion }
import ./priced_line { PricedLine }
import ./rules {
  accounts_for, are_undercuts_of, can_breach, can_go_below, follows_lowest, has_undercuts_for,
  holds_promotions, is_allowed, is_as_low, is_below_floor, is_built, is_during, is_for, is_in,
  is_low_of, is_lowest, is_real, is_right, is_safe_to_top_up, is_tried, is_valid, keeps_its_floors,
  list_prices_of, lists_its_products, price_of, prices_with, quantity_of, shows_breach,
}
import ./timeline { Period, Timeline, picks_give_prices, second_has_period }
import ./windows { Window, are_apart, is_within }

pub data TopUpAudit {
  lows: List<Low>,            // one for each product, from the smallest margin per unit
  undercuts: List<Undercut>,  // in order of time
}

// Where and when a product is cheapest per unit among some baskets, and the times when any of them
// takes it below its floor.
pub data Low { cheapest: PricedLine, below_floor: List<Window> }

pub spec fn TopUpAudit.has_finding(self) -> Bool {
  @undercuts.size > 0 or any low in @lows { shows_breach(low.cheapest) }
}

pub fn TopUpAudit.of(festival: Festival, most_units: MostUnits) -> TopUpAudit {
  // It never gives a false all-clear.
  claim if is_valid(festival) and lists_its_products(festival) and not result.has_finding() {
    is_safe_to_top_up(festival, most_units)
  }

  // There's a low for each product, with its lowest price and exactly its times below the floor.
  claim result.lows.size == festival.products.size
  claim every product in festival.products {
    any low in result.lows { is_for(low.cheapest, product) }
  }

  claim every low in result.lows {
    any product in festival.products { is_low_of(low, product, festival, most_units) }
  }

  // A product that has any times counts as a breach, and so gets the entry that lists them.
  claim every low in result.lows { low.below_floor.is_empty() or shows_breach(low.cheapest) }

  claim are_undercuts_of(result.undercuts, festival)

  span = festival.span()
  samples = festival.baskets.map(basket => Timeline.of(basket, festival.promotions, span))

  // Among baskets with as many units, this order is their rank, and a tie goes to the first.
  var tally = Tally { festival, most_units, span, lows: Map() }
  tally.add_samples(samples)
  tally.try_built_baskets()
  prove every product, low in tally.lows { is_low_of(low, product, festival, most_units) }

  lows = by_margin(festival.products, tally.lows)
  proof breaches_are_shown(lows, festival, most_units)
  undercuts = best_deals.find_undercuts(festival, samples, proof_only(span))
  TopUpAudit { lows, undercuts }
}

// Raising the limit never raises a product's lowest price per unit, or drops a second from its
// times.
pub proof fn more_units_lose_nothing(festival: Festival, fewer: MostUnits, more: MostUnits) {
  require fewer <= more and is_valid(festival)
  claim if TopUpAudit.of(festival, fewer) returns narrow {
    if TopUpAudit.of(festival, more) returns wide {
      every before in narrow.lows {
        every after in wide.lows {
          every product in festival.products {
            if is_for(before.cheapest, product) and is_for(after.cheapest, product) {
              is_as_low(after, before)
            }
          }
        }
      }
    }
  }

  prove every before: Low {
    every after: Low {
      every product in festival.products {
        if is_low_of(before, product, festival, fewer)
            and is_low_of(after, product, festival, more) {
          is_as_low(after, before)
        }
      }
    }
  } by {
    more_baskets_go_as_low(before, after, product, festival, fewer, more)
  }
}

pub TopUpAudit is AnyAudit {
  fn is_clear(self) -> Bool {
    claim result == not @has_finding()

    not @lows.any(low => low.cheapest.is_breach()) and @undercuts.is_empty()
  }

  fn narrowed_to(take self, chosen: Product?) -> TopUpAudit {
    claim if chosen is none { result == self }

    // It has all of the product's entries and no others, unchanged and in the same order.
    claim if chosen is some(wanted) {
      result.lows == @lows.filter(low => is_for(low.cheapest, wanted))
        and result.undercuts == @undercuts.filter(undercut => is_in(wanted, undercut.basket))
    }

    product = chosen else return self
    TopUpAudit {
      lows: @lows.filter(low => low.cheapest.is_of(product)),
      undercuts: @undercuts.filter(undercut => undercut.basket.holds(product)),
    }
  }
}

// A manager who reads only one product's part gets its low among all the tried baskets, whatever
// the filler, and misses no second at which a sample that holds it can beat a best deal.
pub proof fn narrowing_hides_nothing(
  festival: Festival,
  most_units: MostUnits,
  product: Product,
  second: Int,
) {
  require is_valid(festival) and festival.products.has(product)
  claim if TopUpAudit.of(festival, most_units).narrowed_to(product) returns shown {
    shown.lows.size > 0
      and (every low in shown.lows { is_low_of(low, product, festival, most_units) })
      and has_undercuts_for(shown.undercuts, product, second, festival)
  }
}

// Each product's low among the baskets that have been counted so far.
type Tally { festival: read Festival, most_units: MostUnits, span: Window, lows: Map<Product, Low> }
  claim holds_promotions(@span, @festival.promotions)
  claim every product, low in @lows { is_real(low, product, @festival, @most_units) }

fn Tally.add_samples(edit self, samples: [Timeline]) {
  proved require samples.size == @festival.baskets.size and every i, timeline in samples {
    timeline.basket == @festival.baskets[i]
      and is_right(timeline, @festival.promotions, @span.start, @span.end)
  }

  claim every basket in @festival.baskets { has_counted(self, basket) }

  for timeline in samples {
    later_lows = lows_in(timeline)
    proof taken_lows_are_right(later_lows, timeline, @festival.promotions, @span)
    @add(later_lows)
  }
}

fn Tally.try_built_baskets(edit self) {
  claim every basket: Basket {
    if has_counted(old self, basket) or is_built(basket, @festival.products, @most_units) {
      has_counted(self, basket)
    }
  }

  batches = built.batches(@festival.products, @most_units)
  for done, batch in batches {
    invariant every basket: Basket {
      if has_counted(old self, basket)
          or any i in 0..done { is_in_batch(basket, batches[i], @festival.products) } {
        has_counted(self, basket)
      }
    }

    @try_baskets(batch.baskets(@festival.products))
  }
}

fn Tally.try_baskets(edit self, baskets: [Basket]) {
  proved require every basket in baskets { is_tried(basket, @festival, @most_units) }
  claim every basket: Basket {
    if has_counted(old self, basket) or any made in baskets { made.lines == basket.lines } {
      has_counted(self, basket)
    }
  }

  found = parallel.map(baskets, basket => lows_for(basket, @festival.promotions, @span))
  prove every i, basket in baskets { are_lows_in(found[i], basket, @festival.promotions) }
  for done, later_lows in found {
    invariant every i in 0..done { has_counted(self, baskets[i]) }
    invariant every basket: Basket {
      if has_counted(old self, basket) { has_counted(self, basket) }
    }

    @add(later_lows)
  }

  prove every made in baskets {
    every basket: Basket {
      if made.lines == basket.lines { has_counted(self, basket) }
    }
  } by {
    name_is_ignored(self, made, basket)
  }
}

fn Tally.add(edit self, later_lows: [Low]) {
  proved require every later in later_lows {
    is_own_low(later, @festival.promotions)
      and is_tried(later.cheapest.basket, @festival, @most_units)
  }

  claim every basket: Basket {
    if has_counted(old self, basket) or are_lows_in(later_lows, basket, @festival.promotions) {
      has_counted(self, basket)
    }
  }

  for done, later in later_lows {
    invariant every product, low in @lows { is_real(low, product, @festival, @most_units) }
    invariant every basket: Basket {
      every line in 0..basket.lines.size {
        if has_counted_line(old @lows, basket, line, @festival.promotions) {
          has_counted_line(@lows, basket, line, @festival.promotions)
        }
      }
    }

    invariant every i in 0..done {
      has_counted_line(
        @lows,
        later_lows[i].cheapest.basket,
        later_lows[i].cheapest.line,
        @festival.promotions,
      )
    }

    product = later.cheapest.item().product
    prove is_real(later, product, @festival, @most_units)
    spec before = @lows
    @lows[product] = if @lows.get(product) is some(earlier) {
      merged(earlier, later)
    } else {
      later
    }

    proof merging_keeps_counts(before, @lows, later, product, @festival.promotions)
  }
}

// This drops the basket's timeline as soon as its lows are known.
fn lows_for(basket: Basket, promotions: [Promotion], span: Window) -> List<Low> {
  claim if holds_promotions(span, promotions) { are_lows_in(result, basket, promotions) }

  timeline = Timeline.of(basket, promotions, span)
  lows = lows_in(timeline)
  proof taken_lows_are_right(lows, timeline, promotions, span)
  lows
}

// A low for each line of the basket.
fn lows_in(timeline: Timeline) -> List<Low> {
  claim are_taken_from(result, timeline)

  List.filled_by(
    timeline.by_line.size,
    line => low_of(timeline.basket, line, timeline.by_line[line]),
  )
}

fn low_of(basket: Basket, line: Size, periods: [Period]) -> Low {
  claim result.cheapest.basket == basket
    and result.cheapest.line == line
    and is_taken_from(result, periods)

  lowest = periods.min_by(period => period.prices[line]) else panic("a span is never empty")
  floor = basket.lines[line].floor()
  below =
    periods.filter_map(period => if period.prices[line] < floor { period.window } else { none })
  Low { cheapest: PricedLine { basket, line, period: lowest }, below_floor: windows.joined(below) }
}

// If neither is cheaper, the earlier one is kept.
fn merged(earlier: Low, later: Low) -> Low {
  claim is_as_low(result, earlier) and is_as_low(result, later)
  claim is_merged(result, earlier, later)

  cheapest = if is_cheaper(later.cheapest, earlier.cheapest) {
    later.cheapest
  } else {
    earlier.cheapest
  }

  Low { cheapest, below_floor: windows.joined(earlier.below_floor + later.below_floor) }
}

// It costs less per unit, or the same in a basket with fewer units.
fn is_cheaper(a: PricedLine, b: PricedLine) -> Bool {
  (scaled(a.price(), b), units_in(a.basket)) < (scaled(b.price(), a), units_in(b.basket))
}

fn has_less_margin(a: PricedLine, b: PricedLine) -> Bool {
  scaled(a.margin(), b) < scaled(b.margin(), a)
}

fn by_margin(products: [Product], lows: Map<Product, Low>) -> List<Low> {
  claim result.size == products.size
  claim every product in products { lows.get(product) is some(low) and result.has(low) }
  claim every low in result {
    any product in products { lows.get(product) == low }
  }

  var sorted: List<Low> =
    products.map(product => lows.get(product) else panic("every product is tried alone"))
  sorted.sort_with((a, b) => has_less_margin(a.cheapest, b.cheapest))
  sorted
}

// To compare two lines' amounts per unit with no rounding, multiply each by the other's quantity.
fn scaled(amount: Int, other: PricedLine) -> i128 { i128(amount) * other.item().quantity }

// A sample's quantities needn't add up in 64 bits, if its products are free.
fn units_in(basket: Basket) -> i128 { basket.lines.sum(line => i128(line.quantity)) }
