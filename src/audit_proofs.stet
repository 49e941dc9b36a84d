// Shows that looking at a timeline's periods misses no second and no combination.
part of audit

// The breach is one of the timeline's periods in which its line is below the floor.
spec fn is_found_in(breach: PricedLine, timeline: Timeline) -> Bool {
  breach.basket == timeline.basket
    and shows_breach(breach)
    and timeline.by_line.get(breach.line) is some(periods)
    and periods.has(breach.period)
}

spec fn has_breaches_of(breaches: [PricedLine], timeline: Timeline) -> Bool {
  every line, periods in timeline.by_line {
    every period in periods {
      if is_below_floor(period.prices, line, timeline.basket) {
        any breach in breaches {
          breach.basket == timeline.basket and breach.line == line and breach.period == period
        }
      }
    }
  }
}

pub proof fn second_has_period(periods: [Period], start: Int, end: Int, second: Int) {
  require is_unbroken(periods, start, end) and start <= second < end
  claim any period in periods { is_during(second, period.window) }

  if second >= periods[0].window.end {
    second_has_period(periods[1..], periods[0].window.end, end, second)
  }
}

proof fn breach_is_found(
  breaches: [PricedLine],
  timeline: Timeline,
  line: Int,
  second: Int,
  promotions: [Promotion],
  span: Window,
) {
  require is_right(timeline, promotions, span.start, span.end)
    and has_breaches_of(breaches, timeline)
  require holds_promotions(span, promotions)
  require timeline.basket.lines.get(line) is some(item) and item.product.floor <= item.product.price
  require can_breach(timeline.basket, line, second, promotions)
  claim has_breach(breaches, timeline.basket, line, second)

  // The list price is no breach, so some promotion is open, and the second is in the span.
  prove is_during(second, span)

  basket = timeline.basket
  second_has_period(timeline.by_line[line], span.start, span.end, second)
  period = timeline.by_line[line].first_where(each => is_during(second, each.window)) else return
  prove is_lowest(period, line, basket, promotions)

  // Some combination is below the floor then, so the lowest one is too.
  prove is_below_floor(period.prices, line, basket)
}

// The undercut is a part of one of the timeline's periods that beats its deal.
spec fn is_cut_from(undercut: Undercut, timeline: Timeline) -> Bool {
  Undercut { deal, basket, period } = undercut
  basket == timeline.basket and basket.id == deal.basket_id and any whole in timeline.total {
    period == Period { ..whole, window: period.window }
      and whole.prices.sum() < deal.price
      and max(whole.window.start, deal.window.start) <= period.window.start
      and period.window.end <= min(whole.window.end, deal.window.end)
  }
}

spec fn has_undercuts_of(undercuts: [Undercut], deal: BestDeal, timeline: Timeline) -> Bool {
  every period in timeline.total {
    every second in deal.window.start..deal.window.end {
      if is_during(second, period.window) and period.prices.sum() < deal.price {
        has_undercut(undercuts, deal, second)
      }
    }
  }
}

proof fn undercut_is_true(
  undercut: Undercut,
  timeline: Timeline,
  promotions: [Promotion],
  span: Window,
) {
  require is_right(timeline, promotions, span.start, span.end) and is_cut_from(undercut, timeline)
  claim is_true_undercut(undercut, promotions)
}

proof fn undercut_is_found(
  undercuts: [Undercut],
  timeline: Timeline,
  deal: BestDeal,
  second: Int,
  promotions: [Promotion],
  span: Window,
) {
  require is_right(timeline, promotions, span.start, span.end)
    and has_undercuts_of(undercuts, deal, timeline)
  require span.start <= deal.window.start and deal.window.end <= span.end
  require can_beat(deal, timeline.basket, second, promotions)
  claim has_undercut(undercuts, deal, second)

  second_has_period(timeline.total, span.start, span.end, second)
  period = timeline.total.first_where(each => is_during(second, each.window)) else return
  prove is_lowest(period, whole_basket, timeline.basket, promotions)
}
