// Finds the times when a sample basket costs less than its advertised best deal, for both audits.
part best_deals_proofs

import ./festival { Basket, BestDeal, Festival, Promotion }
import ./rules {
  are_undercuts_of, can_beat, has_undercut, holds_best_deals, is_during, is_lowest, is_right,
  is_true_undercut,
}
import ./search { whole_basket }
import ./timeline { Period, Timeline, second_has_period }
import ./windows { Window }

// During the period, its combination makes the basket cheaper than its advertised best deal.
pub data Undercut { deal: BestDeal, basket: Basket, period: Period }

// `samples` has the timeline of each sample basket, over the span.
pub fn find_undercuts(
  festival: Festival,
  samples: [Timeline],
  span: ProofOnly<Window>,
) -> List<Undercut> {
  proved require samples.size == festival.baskets.size and every i, timeline in samples {
    timeline.basket == festival.baskets[i]
      and is_right(timeline, festival.promotions, span.start, span.end)
  }

  proved require holds_best_deals(span, festival.best_deals)
  claim are_undercuts_of(result, festival)

  undercuts = all_undercuts(festival.best_deals, samples)
  prove every undercut in undercuts {
    every timeline in samples {
      if is_cut_from(undercut, timeline) { is_true_undercut(undercut, festival.promotions) }
    }
  } by {
    undercut_is_true(undercut, timeline, festival.promotions, span)
  }

  prove every deal in festival.best_deals {
    every at, timeline in samples {
      every second: Int {
        if has_undercuts_of(undercuts, deal, timeline)
            and can_beat(deal, festival.baskets[at], second, festival.promotions) {
          has_undercut(undercuts, deal, second)
        }
      }
    }
  } by {
    undercut_is_found(undercuts, timeline, deal, second, festival.promotions, span)
  }

  undercuts
}

fn all_undercuts(deals: [BestDeal], timelines: [Timeline]) -> List<Undercut> {
  claim every undercut in result {
    deals.has(undercut.deal) and any timeline in timelines { is_cut_from(undercut, timeline) }
  }

  claim every deal in deals {
    timelines.find_where(each => each.basket.id == deal.basket_id) is some(at)
      and has_undercuts_of(result, deal, timelines[at])
  }

  deals
    .flat_map(deal => undercuts_of(deal, timelines))
    .sorted_by(undercut => undercut.period.window.start)
}

fn undercuts_of(deal: BestDeal, timelines: [Timeline]) -> List<Undercut> {
  claim timelines.find_where(each => each.basket.id == deal.basket_id) is some(at)
    and has_undercuts_of(result, deal, timelines[at])
    and every undercut in result {
      undercut.deal == deal and is_cut_from(undercut, timelines[at])
    }

  timeline = timelines.first_where(each => each.basket.id == deal.basket_id)
    else panic("a deal for an unknown basket is refused as it's read")
  timeline.total.filter(period => period.prices.sum() < deal.price).filter_map(period => {
    window = try period.window.overlap(deal.window)
    Undercut { deal, basket: timeline.basket, period: Period { ..period, window } }
  })
}
