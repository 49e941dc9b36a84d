// The plain audit, which follows each sample or added basket through the festival.
part audit_proofs

import ./any_audit { AnyAudit }
import ./best_deals { Undercut }
import ./festival { Festival, Product, Promotion }
import ./priced_line { PricedLine }
import ./rules {
  are_undercuts_of, can_breach, has_breach, has_undercuts_for, holds_promotions, is_below_floor,
  is_during, is_for, is_in, is_lowest, is_right, is_safe, is_true_breach, is_valid, shows_breach,
  windows_of,
}
import ./timeline { Timeline, second_has_period }
import ./windows { Window, is_span_of }

pub data Audit {
  timelines: List<Timeline>,
  breaches: List<PricedLine>,  // lines that are below their floors, in order of time
  undercuts: List<Undercut>,   // in order of time
}

pub spec fn Audit.has_finding(self) -> Bool { @breaches.size > 0 or @undercuts.size > 0 }

pub fn Audit.of(festival: Festival) -> Audit {
  // It never gives a false all-clear.
  claim if is_valid(festival) and not result.has_finding() {
    is_safe(festival, festival.all_baskets())
  }

  // Each basket has a timeline, which is right for all of the festival.
  claim result.timelines.size == festival.all_baskets().size
  claim any whole: Window {
    is_span_of(whole, windows_of(festival)) and every i, timeline in result.timelines {
      timeline.basket == festival.all_baskets()[i]
        and is_right(timeline, festival.promotions, whole.start, whole.end)
    }
  }

  // Every breach is real for all of its period.
  claim every breach in result.breaches {
    festival.all_baskets().has(breach.basket) and is_true_breach(breach, festival.promotions)
  }

  // No breach is missed, at any second. A list price below the floor is refused as it's read.
  claim every basket in festival.all_baskets() {
    every line, item in basket.lines {
      every second: Int {
        if item.product.floor <= item.product.price
            and can_breach(basket, line, second, festival.promotions) {
          has_breach(result.breaches, basket, line, second)
        }
      }
    }
  }

  // Breaches are listed by when they start.
  claim every i in 1..result.breaches.size {
    result.breaches[i - 1].period.window.start <= result.breaches[i].period.window.start
  }

  // Likewise for the best deals. Two baskets with the same id are refused as they're read.
  claim are_undercuts_of(result.undercuts, festival)

  span = festival.span()
  baskets = festival.all_baskets()
  timelines = baskets.map(basket => Timeline.of(basket, festival.promotions, span))
  breaches = all_breaches(timelines)
  prove every i, basket in baskets {
    every line, item in basket.lines {
      every second: Int {
        if item.product.floor <= item.product.price
            and can_breach(basket, line, second, festival.promotions) {
          has_breach(breaches, basket, line, second)
        }
      }
    }
  } by {
    breach_is_found(breaches, timelines[i], line, second, festival.promotions, span)
  }

  undercuts =
    best_deals.find_undercuts(festival, timelines[..festival.baskets.size], proof_only(span))
  Audit { timelines, breaches, undercuts }
}

pub Audit is AnyAudit {
  fn is_clear(self) -> Bool {
    claim result == not @has_finding()

    @breaches.is_empty() and @undercuts.is_empty()
  }

  fn narrowed_to(take self, chosen: Product?) -> Audit {
    claim if chosen is none { result == self }

    // It has all of the product's entries and no others, unchanged and in the same order.
    claim if chosen is some(wanted) {
      result.timelines == @timelines.filter(timeline => is_in(wanted, timeline.basket))
        and result.breaches == @breaches.filter(breach => is_for(breach, wanted))
        and result.undercuts == @undercuts.filter(undercut => is_in(wanted, undercut.basket))
    }

    product = chosen else return self
    Audit {
      timelines: @timelines.filter(timeline => timeline.basket.holds(product)),
      breaches: @breaches.filter(breach => breach.is_of(product)),
      undercuts: @undercuts.filter(undercut => undercut.basket.holds(product)),
    }
  }
}

// A manager who reads only one product's part misses no second at which it can go below its floor,
// or at which a sample that holds it can beat a best deal.
pub proof fn narrowing_hides_nothing(festival: Festival, product: Product, second: Int) {
  require is_valid(festival)
  claim if Audit.of(festival).narrowed_to(product) returns shown {
    every basket in festival.all_baskets() {
      every line, item in basket.lines {
        if item.product == product and can_breach(basket, line, second, festival.promotions) {
          has_breach(shown.breaches, basket, line, second)
        }
      }
    }
  }

  claim if Audit.of(festival).narrowed_to(product) returns shown {
    has_undercuts_for(shown.undercuts, product, second, festival)
  }
}

fn all_breaches(timelines: [Timeline]) -> List<PricedLine> {
  claim every breach in result {
    any timeline in timelines { is_found_in(breach, timeline) }
  }

  claim every timeline in timelines { has_breaches_of(result, timeline) }

  timelines.flat_map(breaches_in).sorted_by(breach => breach.period.window.start)
}

fn breaches_in(timeline: Timeline) -> List<PricedLine> {
  claim every breach in result { is_found_in(breach, timeline) }
  claim has_breaches_of(result, timeline)

  var breaches = List<PricedLine>()
  for line, periods in timeline.by_line {
    for period in periods {
      if period.prices[line] < timeline.basket.lines[line].floor() {
        breaches.push(PricedLine { basket: copy timeline.basket, line, period })
      }
    }
  }

  breaches
}
