// Checks a whole festival against its floors and its advertised best deals.
part audit_proofs

import ./festival { Basket, BestDeal, Festival, Product, Promotion }
import ./priced_line { PricedLine }
import ./rules {
  are_undercuts_of, can_beat, can_breach, has_breach, has_undercut, has_undercuts_for,
  holds_best_deals, holds_promotions, is_below_floor, is_during, is_for, is_in, is_lowest, is_right,
  is_safe, is_true_breach, is_true_undercut, is_unbroken, is_valid, shows_breach, windows_of,
}
import ./search { whole_basket }
import ./timeline { Period, Timeline }
import ./windows { Window, is_span_of }

pub data Audit {
  timelines: List<Timeline>,
  breaches: List<PricedLine>,  // lines that are below their floors, in order of time
  undercuts: List<Undercut>,   // in order of time
}

// During the period, its combination makes the basket cheaper than its advertised best deal.
pub data Undercut { deal: BestDeal, basket: Basket, period: Period }

pub fn span_of(festival: Festival) -> Window {
  claim is_span_of(result, windows_of(festival))
  claim holds_promotions(result, festival.promotions)
  claim holds_best_deals(result, festival.best_deals)

  promotion_windows = festival.promotions.map(promotion => promotion.window)
  windows.span_of(promotion_windows + festival.best_deals.map(deal => deal.window))
    else panic("a festival with no promotions is refused as it's read")
}

pub spec fn Audit.has_finding(self) -> Bool { @breaches.size > 0 or @undercuts.size > 0 }

pub fn Audit.of(festival: Festival) -> Audit {
  // It never gives a false all-clear.
  claim if is_valid(festival) and not result.has_finding() {
    is_safe(festival, festival.all_baskets())
  }

  // Each basket has a timeline, which is right for all of the festival.
  claim result.timelines.size == festival.all_baskets().size
  claim any whole: Window {
    is_span_of(whole, windows_of(festival)) and every i, timeline in result.timelines {
      timeline.basket == festival.all_baskets()[i]
        and is_right(timeline, festival.promotions, whole.start, whole.end)
    }
  }

  // Every breach is real for all of its period.
  claim every breach in result.breaches {
    festival.all_baskets().has(breach.basket) and is_true_breach(breach, festival.promotions)
  }

  // No breach is missed, at any second. A list price below the floor is refused as it's read.
  claim every basket in festival.all_baskets() {
    every line, item in basket.lines {
      every second: Int {
        if item.product.floor <= item.product.price
            and can_breach(basket, line, second, festival.promotions) {
          has_breach(result.breaches, basket, line, second)
        }
      }
    }
  }

  // Breaches are listed by when they start.
  claim every i in 1..result.breaches.size {
    result.breaches[i - 1].period.window.start <= result.breaches[i].period.window.start
  }

  // Likewise for the best deals. Two baskets with the same id are refused as they're read.
  claim are_undercuts_of(result.undercuts, festival)

  span = span_of(festival)
  baskets = festival.all_baskets()
  timelines = baskets.map(basket => Timeline.of(basket, festival.promotions, span))
  breaches = all_breaches(timelines)
  prove every i, basket in baskets {
    every line, item in basket.lines {
      every second: Int {
        if item.product.floor <= item.product.price
            and can_breach(basket, line, second, festival.promotions) {
          has_breach(breaches, basket, line, second)
        }
      }
    }
  } by {
    breach_is_found(breaches, timelines[i], line, second, festival.promotions, span)
  }

  undercuts = find_undercuts(festival, timelines[..festival.baskets.size], proof_only(span))
  Audit { timelines, breaches, undercuts }
}

pub fn Audit.is_clear(self) -> Bool {
  claim result == not @has_finding()

  @breaches.is_empty() and @undercuts.is_empty()
}

// The part that concerns the chosen product, or all of it if none is chosen.
pub fn Audit.narrowed_to(take self, chosen: Product?) -> Audit {
  claim if chosen is none { result == self }

  // It has all of the product's entries and no others, unchanged and in the same order.
  claim if chosen is some(wanted) {
    result.timelines == @timelines.filter(timeline => is_in(wanted, timeline.basket))
      and result.breaches == @breaches.filter(breach => is_for(breach, wanted))
      and result.undercuts == @undercuts.filter(undercut => is_in(wanted, undercut.basket))
  }

  product = chosen else return self
  Audit {
    timelines: @timelines.filter(timeline => timeline.basket.holds(product)),
    breaches: @breaches.filter(breach => breach.is_of(product)),
    undercuts: @undercuts.filter(undercut => undercut.basket.holds(product)),
  }
}

// A manager who reads only one product's part misses no second at which it can go below its floor,
// or at which a sample that holds it can beat a best deal.
pub proof fn narrowing_hides_nothing(festival: Festival, product: Product, second: Int) {
  require is_valid(festival)
  claim if Audit.of(festival).narrowed_to(product) returns shown {
    every basket in festival.all_baskets() {
      every line, item in basket.lines {
        if item.product == product and can_breach(basket, line, second, festival.promotions) {
          has_breach(shown.breaches, basket, line, second)
        }
      }
    }
  }

  claim if Audit.of(festival).narrowed_to(product) returns shown {
    has_undercuts_for(shown.undercuts, product, second, festival)
  }
}

fn all_breaches(timelines: [Timeline]) -> List<PricedLine> {
  claim every breach in result {
    any timeline in timelines { is_found_in(breach, timeline) }
  }

  claim every timeline in timelines { has_breaches_of(result, timeline) }

  timelines.flat_map(breaches_in).sorted_by(breach => breach.period.window.start)
}

fn breaches_in(timeline: Timeline) -> List<PricedLine> {
  claim every breach in result { is_found_in(breach, timeline) }
  claim has_breaches_of(result, timeline)

  var breaches = List<PricedLine>()
  for line, periods in timeline.by_line {
    for period in periods {
      if period.prices[line] < timeline.basket.lines[line].floor() {
        breaches.push(PricedLine { basket: copy timeline.basket, line, period })
      }
    }
  }

  breaches
}

// `samples` has the timeline of each sample basket, over the span.
pub fn find_undercuts(
  festival: Festival,
  samples: [Timeline],
  span: ProofOnly<Window>,
) -> List<Undercut> {
  proved require samples.size == festival.baskets.size and every i, timeline in samples {
    timeline.basket == festival.baskets[i]
      and is_right(timeline, festival.promotions, span.start, span.end)
  }

  proved require holds_best_deals(span, festival.best_deals)
  claim are_undercuts_of(result, festival)

  undercuts = all_undercuts(festival.best_deals, samples)
  prove every undercut in undercuts {
    every timeline in samples {
      if is_cut_from(undercut, timeline) { is_true_undercut(undercut, festival.promotions) }
    }
  } by {
    undercut_is_true(undercut, timeline, festival.promotions, span)
  }

  prove every deal in festival.best_deals {
    every at, timeline in samples {
      every second: Int {
        if has_undercuts_of(undercuts, deal, timeline)
            and can_beat(deal, festival.baskets[at], second, festival.promotions) {
          has_undercut(undercuts, deal, second)
        }
      }
    }
  } by {
    undercut_is_found(undercuts, timeline, deal, second, festival.promotions, span)
  }

  undercuts
}

fn all_undercuts(deals: [BestDeal], timelines: [Timeline]) -> List<Undercut> {
  claim every undercut in result {
    deals.has(undercut.deal) and any timeline in timelines { is_cut_from(undercut, timeline) }
  }

  claim every deal in deals {
    timelines.find_where(each => each.basket.id == deal.basket_id) is some(at)
      and has_undercuts_of(result, deal, timelines[at])
  }

  deals
    .flat_map(deal => undercuts_of(deal, timelines))
    .sorted_by(undercut => undercut.period.window.start)
}

fn undercuts_of(deal: BestDeal, timelines: [Timeline]) -> List<Undercut> {
  claim timelines.find_where(each => each.basket.id == deal.basket_id) is some(at)
    and has_undercuts_of(result, deal, timelines[at])
    and every undercut in result {
      undercut.deal == deal and is_cut_from(undercut, timelines[at])
    }

  timeline = timelines.first_where(each => each.basket.id == deal.basket_id)
    else panic("a deal for an unknown basket is refused as it's read")
  timeline.total.filter(period => period.prices.sum() < deal.price).filter_map(period => {
    window = try period.window.overlap(deal.window)
    Undercut { deal, basket: timeline.basket, period: Period { ..period, window } }
  })
}
