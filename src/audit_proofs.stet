// Shows that looking at a timeline's periods misses no second at which a floor is breached.
part of audit

// The breach is one of the timeline's periods in which its line is below the floor.
spec fn is_found_in(breach: PricedLine, timeline: Timeline) -> Bool {
  breach.basket == timeline.basket
    and shows_breach(breach)
    and timeline.by_line.get(breach.line) is some(periods)
    and periods.has(breach.period)
}

spec fn has_breaches_of(breaches: [PricedLine], timeline: Timeline) -> Bool {
  every line, periods in timeline.by_line {
    every period in periods {
      if is_below_floor(period.prices, line, timeline.basket) {
        any breach in breaches {
          breach.basket == timeline.basket and breach.line == line and breach.period == period
        }
      }
    }
  }
}

proof fn breach_is_found(
  breaches: [PricedLine],
  timeline: Timeline,
  line: Int,
  second: Int,
  promotions: [Promotion],
  span: Window,
) {
  require is_right(timeline, promotions, span.start, span.end)
    and has_breaches_of(breaches, timeline)
  require holds_promotions(span, promotions)
  require timeline.basket.lines.get(line) is some(item) and item.product.floor <= item.product.price
  require can_breach(timeline.basket, line, second, promotions)
  claim has_breach(breaches, timeline.basket, line, second)

  // The list price is no breach, so some promotion is open, and the second is in the span.
  prove is_during(second, span)

  basket = timeline.basket
  second_has_period(timeline.by_line[line], span.start, span.end, second)
  period = timeline.by_line[line].first_where(each => is_during(second, each.window)) else return
  prove is_lowest(period, line, basket, promotions)

  // Some combination is below the floor then, so the lowest one is too.
  prove is_below_floor(period.prices, line, basket)
}
