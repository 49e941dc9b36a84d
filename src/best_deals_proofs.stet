// Shows that looking at a timeline's periods misses no second at which a best deal is beaten.
part of best_deals

// The undercut is a part of one of the timeline's periods that beats its deal.
spec fn is_cut_from(undercut: Undercut, timeline: Timeline) -> Bool {
  Undercut { deal, basket, period } = undercut
  basket == timeline.basket and basket.id == deal.basket_id and any whole in timeline.total {
    period == Period { ..whole, window: period.window }
      and whole.prices.sum() < deal.price
      and max(whole.window.start, deal.window.start) <= period.window.start
      and period.window.end <= min(whole.window.end, deal.window.end)
  }
}

spec fn has_undercuts_of(undercuts: [Undercut], deal: BestDeal, timeline: Timeline) -> Bool {
  every period in timeline.total {
    every second in deal.window.start..deal.window.end {
      if is_during(second, period.window) and period.prices.sum() < deal.price {
        has_undercut(undercuts, deal, second)
      }
    }
  }
}

proof fn undercut_is_true(
  undercut: Undercut,
  timeline: Timeline,
  promotions: [Promotion],
  span: Window,
) {
  require is_right(timeline, promotions, span.start, span.end) and is_cut_from(undercut, timeline)
  claim is_true_undercut(undercut, promotions)
}

proof fn undercut_is_found(
  undercuts: [Undercut],
  timeline: Timeline,
  deal: BestDeal,
  second: Int,
  promotions: [Promotion],
  span: Window,
) {
  require is_right(timeline, promotions, span.start, span.end)
    and has_undercuts_of(undercuts, deal, timeline)
  require span.start <= deal.window.start and deal.window.end <= span.end
  require can_beat(deal, timeline.basket, second, promotions)
  claim has_undercut(undercuts, deal, second)

  second_has_period(timeline.total, span.start, span.end, second)
  period = timeline.total.first_where(each => is_during(second, each.window)) else return
  prove is_lowest(period, whole_basket, timeline.basket, promotions)
}
