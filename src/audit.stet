// Checks a whole festival against its floors and its advertised best deals.
part audit_proofs

import ./festival { Basket, BestDeal, Festival, Product, Promotion }
import ./priced_line { PricedLine }
import ./rules {
  is_below_floor, is_for, shows_breach, holds_best_deals, holds_promotions, is_allowed, is_valid,
  is_during, is_in, is_in_any, is_lowest, is_right, is_unbroken, prices_with,
}
import ./search { whole_basket }
import ./timeline { Period, Timeline }
import ./windows { Window, is_span_of }

pub data Audit {
  timelines: List<Timeline>,
  breaches: List<PricedLine>,  // lines that are below their floors, in order of time
  undercuts: List<Undercut>,   // in order of time
}

// During the period, its combination makes the basket cheaper than its advertised best deal.
pub data Undercut { deal: BestDeal, basket: Basket, period: Period }

pub spec fn is_true_breach(breach: PricedLine, promotions: [Promotion]) -> Bool {
  shows_breach(breach) and is_lowest(breach.period, breach.line, breach.basket, promotions)
}

// Some combination that's allowed at that second takes the line below its floor.
pub spec fn can_breach(basket: Basket, line: Int, second: Int, promotions: [Promotion]) -> Bool {
  any picks: [Int] {
    is_allowed(promotions, picks, second)
      and is_below_floor(prices_with(basket, promotions, picks), line, basket)
  }
}

pub spec fn has_breach(breaches: [PricedLine], basket: Basket, line: Int, second: Int) -> Bool {
  any breach in breaches {
    breach.basket == basket and breach.line == line and is_during(second, breach.period.window)
  }
}

pub spec fn is_true_undercut(undercut: Undercut, promotions: [Promotion]) -> Bool {
  Undercut { deal, basket, period } = undercut
  basket.id == deal.basket_id
    and deal.window.start <= period.window.start
    and period.window.end <= deal.window.end
    and period.prices.sum() < deal.price
    and is_lowest(period, whole_basket, basket, promotions)
}

// The deal is advertised at that second, and some combination that's allowed then costs less.
pub spec fn can_beat(deal: BestDeal, basket: Basket, second: Int, promotions: [Promotion]) -> Bool {
  is_during(second, deal.window) and any picks: [Int] {
    is_allowed(promotions, picks, second)
      and prices_with(basket, promotions, picks).sum() < deal.price
  }
}

pub spec fn has_undercut(undercuts: [Undercut], deal: BestDeal, second: Int) -> Bool {
  any undercut in undercuts {
    undercut.deal == deal and is_during(second, undercut.period.window)
  }
}

// Each undercut is real, none is missed, and they're in order of their starts.
pub spec fn are_undercuts_of(undercuts: [Undercut], festival: Festival) -> Bool {
  (every undercut in undercuts {
    festival.best_deals.has(undercut.deal)
      and festival.baskets.has(undercut.basket)
      and is_true_undercut(undercut, festival.promotions)
  })
    and (every deal in festival.best_deals {
      festival.baskets.find_where(basket => basket.id == deal.basket_id) is some(at)
        and every second: Int {
          if can_beat(deal, festival.baskets[at], second, festival.promotions) {
            has_undercut(undercuts, deal, second)
          }
        }
    })
    and every i in 1..undercuts.size {
      undercuts[i - 1].period.window.start <= undercuts[i].period.window.start
    }
}

// The undercuts have every best deal that a sample with the product can beat at that second.
pub spec fn has_undercuts_for(
  undercuts: [Undercut],
  product: Product,
  second: Int,
  festival: Festival,
) -> Bool {
  every basket in festival.baskets {
    every deal in festival.best_deals {
      if is_in(product, basket)
          and deal.basket_id == basket.id
          and can_beat(deal, basket, second, festival.promotions) {
        has_undercut(undercuts, deal, second)
      }
    }
  }
}

// At no second can any of the basket's lines go below its floor.
pub spec fn keeps_its_floors(basket: Basket, promotions: [Promotion]) -> Bool {
  every line in 0..basket.lines.size {
    every second: Int { not can_breach(basket, line, second, promotions) }
  }
}

// At no second can a sample basket beat one of its best deals.
pub spec fn keeps_its_best_deals(festival: Festival) -> Bool {
  every basket in festival.baskets {
    every deal in festival.best_deals {
      every second: Int {
        deal.basket_id != basket.id or not can_beat(deal, basket, second, festival.promotions)
      }
    }
  }
}

// The checked baskets have every product, include every sample basket, and can't breach a floor.
// No best deal can be beaten.
pub spec fn is_safe(festival: Festival, checked: [Basket]) -> Bool {
  (every product in festival.products { is_in_any(product, checked) })
    and (every basket in festival.baskets { checked.has(basket) })
    and (every basket in checked { keeps_its_floors(basket, festival.promotions) })
    and keeps_its_best_deals(festival)
}

spec fn windows_of(festival: Festival) -> [Window] {
  festival.promotions.map(promotion => promotion.window)
    + festival.best_deals.map(deal => deal.window)
}

pub fn span_of(festival: Festival) -> Window {
  claim is_span_of(result, windows_of(festival))
  claim holds_promotions(result, festival.promotions)
  claim holds_best_deals(result, festival.best_deals)

  promotion_windows = festival.promotions.map(promotion => promotion.window)
  windows.span_of(promotion_windows + festival.best_deals.map(deal => deal.window))
    else panic("a festival with no promotions is refused as it's read")
}

pub spec fn Audit.has_finding(self) -> Bool { @breaches.size > 0 or @undercuts.size > 0 }

pub fn Audit.of(festival: Festival) -> Audit {
  // It never gives a false all-clear.
  claim if is_valid(festival) and not result.has_finding() {
    is_safe(festival, festival.all_baskets())
  }

  // Each basket has a timeline, which is right for all of the festival.
  claim result.timelines.size == festival.all_baskets().size
  claim any whole: Window {
    is_span_of(whole, windows_of(festival)) and every i, timeline in result.timelines {
      timeline.basket == festival.all_baskets()[i]
        and is_right(timeline, festival.promotions, whole.start, whole.end)
    }
  }

  // Every breach is real for all of its period.
  claim every breach in result.breaches {
    festival.all_baskets().has(breach.basket) and is_true_breach(breach, festival.promotions)
  }

  // No breach is missed, at any second. A list price below the floor is refused as it's read.
  claim every basket in festival.all_baskets() {
    every line, item in basket.lines {
      every second: Int {
        if item.product.floor <= item.product.price
            and can_breach(basket, line, second, festival.promotions) {
          has_breach(result.breaches, basket, line, second)
        }
      }
    }
  }

  // Breaches are listed by when they start.
  claim every i in 1..result.breaches.size {
    result.breaches[i - 1].period.window.start <= result.breaches[i].period.window.start
  }

  // Likewise for the best deals. Two baskets with the same id are refused as they're read.
  claim are_undercuts_of(result.undercuts, festival)

  span = span_of(festival)
  baskets = festival.all_baskets()
  timelines = baskets.map(basket => Timeline.of(basket, festival.promotions, span))
  breaches = all_breaches(timelines)
  prove every i, basket in baskets {
    every line, item in basket.lines {
      every second: Int {
        if item.product.floor <= item.product.price
            and can_breach(basket, line, second, festival.promotions) {
          has_breach(breaches, basket, line, second)
        }
      }
    }
  } by {
    breach_is_found(breaches, timelines[i], line, second, festival.promotions, span)
  }

  undercuts = find_undercuts(festival, timelines[..festival.baskets.size], proof_only(span))
  Audit { timelines, breaches, undercuts }
}

pub fn Audit.is_clear(self) -> Bool {
  claim result == not @has_finding()

  @breaches.is_empty() and @undercuts.is_empty()
}

// The part that concerns the chosen product, or all of it if none is chosen.
pub fn Audit.narrowed_to(take self, chosen: Product?) -> Audit {
  claim if chosen is none { result == self }

  // It has all of the product's entries and no others, unchanged and in the same order.
  claim if chosen is some(wanted) {
    result.timelines == @timelines.filter(timeline => is_in(wanted, timeline.basket))
      and result.breaches == @breaches.filter(breach => is_for(breach, wanted))
      and result.undercuts == @undercuts.filter(undercut => is_in(wanted, undercut.basket))
  }

  product = chosen else return self
  Audit {
    timelines: @timelines.filter(timeline => timeline.basket.holds(product)),
    breaches: @breaches.filter(breach => breach.is_of(product)),
    undercuts: @undercuts.filter(undercut => undercut.basket.holds(product)),
  }
}

// A manager who reads only one product's part misses no second at which it can go below its floor,
// or at which a sample that holds it can beat a best deal.
pub proof fn narrowing_hides_nothing(festival: Festival, product: Product, second: Int) {
  require is_valid(festival)
  claim if Audit.of(festival).narrowed_to(product) returns shown {
    every basket in festival.all_baskets() {
      every line, item in basket.lines {
        if item.product == product and can_breach(basket, line, second, festival.promotions) {
          has_breach(shown.breaches, basket, line, second)
        }
      }
    }
  }

  claim if Audit.of(festival).narrowed_to(product) returns shown {
    has_undercuts_for(shown.undercuts, product, second, festival)
  }
}

fn all_breaches(timelines: [Timeline]) -> List<PricedLine> {
  claim every breach in result {
    any timeline in timelines { is_found_in(breach, timeline) }
  }

  claim every timeline in timelines { has_breaches_of(result, timeline) }

  timelines.flat_map(breaches_in).sorted_by(breach => breach.period.window.start)
}

fn breaches_in(timeline: Timeline) -> List<PricedLine> {
  claim every breach in result { is_found_in(breach, timeline) }
  claim has_breaches_of(result, timeline)

  var breaches = List<PricedLine>()
  for line, periods in timeline.by_line {
    for period in periods {
      if period.prices[line] < timeline.basket.lines[line].floor() {
        breaches.push(PricedLine { basket: copy timeline.basket, line, period })
      }
    }
  }

  breaches
}

// `samples` has the timeline of each sample basket, over the span.
pub fn find_undercuts(
  festival: Festival,
  samples: [Timeline],
  span: ProofOnly<Window>,
) -> List<Undercut> {
  proved require samples.size == festival.baskets.size and every i, timeline in samples {
    timeline.basket == festival.baskets[i]
      and is_right(timeline, festival.promotions, span.start, span.end)
  }

  proved require holds_best_deals(span, festival.best_deals)
  claim are_undercuts_of(result, festival)

  undercuts = all_undercuts(festival.best_deals, samples)
  prove every undercut in undercuts {
    every timeline in samples {
      if is_cut_from(undercut, timeline) { is_true_undercut(undercut, festival.promotions) }
    }
  } by {
    undercut_is_true(undercut, timeline, festival.promotions, span)
  }

  prove every deal in festival.best_deals {
    every at, timeline in samples {
      every second: Int {
        if has_undercuts_of(undercuts, deal, timeline)
            and can_beat(deal, festival.baskets[at], second, festival.promotions) {
          has_undercut(undercuts, deal, second)
        }
      }
    }
  } by {
    undercut_is_found(undercuts, timeline, deal, second, festival.promotions, span)
  }

  undercuts
}

fn all_undercuts(deals: [BestDeal], timelines: [Timeline]) -> List<Undercut> {
  claim every undercut in result {
    deals.has(undercut.deal) and any timeline in timelines { is_cut_from(undercut, timeline) }
  }

  claim every deal in deals {
    timelines.find_where(each => each.basket.id == deal.basket_id) is some(at)
      and has_undercuts_of(result, deal, timelines[at])
  }

  deals
    .flat_map(deal => undercuts_of(deal, timelines))
    .sorted_by(undercut => undercut.period.window.start)
}

fn undercuts_of(deal: BestDeal, timelines: [Timeline]) -> List<Undercut> {
  claim timelines.find_where(each => each.basket.id == deal.basket_id) is some(at)
    and has_undercuts_of(result, deal, timelines[at])
    and every undercut in result {
      undercut.deal == deal and is_cut_from(undercut, timelines[at])
    }

  timeline = timelines.first_where(each => each.basket.id == deal.basket_id)
    else panic("a deal for an unknown basket is refused as it's read")
  timeline.total.filter(period => period.prices.sum() < deal.price).filter_map(period => {
    window = try period.window.overlap(deal.window)
    Undercut { deal, basket: timeline.basket, period: Period { ..period, window } }
  })
}
