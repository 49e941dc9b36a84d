// Works out a basket's lowest prices for every second of the festival.
part timeline_proofs

import ./discounts { Fen, Offer, prices_after }
import ./festival { Basket, Promotion }
import ./rules {
  after_all, are_offers_of, follows_lowest, is_allowed, is_during, is_in_order, is_lowest,
  is_on_offer, is_relevant, is_right, is_unbroken, list_prices_of, offer_of, prices_with,
}
import ./search { Quote, is_genuine, is_permitted, price_for, replay, whole_basket }
import ./times { Second }
import ./windows { Window }

// A time during which one combination is the lowest. `picks` has its positions in the list of
// promotions, and `prices` has each line's price after it.
pub data Period { window: Window, picks: List<Size>, combination: List<Offer>, prices: List<Fen> }

// `total` follows the cheapest way to buy the basket. `by_line` follows, for each line, the
// combination that takes that line lowest. Each list of periods covers the whole festival.
pub data Timeline { basket: Basket, total: List<Period>, by_line: List<List<Period>> }

pub fn Timeline.of(basket: Basket, promotions: [Promotion], span: Window) -> Timeline {
  // Every second of the span is in one period of each list. A shopper could get that period's
  // prices then, and no combination that's allowed then is cheaper.
  claim result.basket == basket and is_right(result, promotions, span.start, span.end)

  relevant = relevant_in_order(basket, promotions)
  var timeline = Timeline {
    basket,
    total: [],
    by_line: List.filled(basket.lines.size, List<Period>()),
  }

  stretches = windows.stretches(span, relevant.map(at => promotions[at].window))
  for done, stretch in stretches {
    invariant is_right(
      timeline,
      promotions,
      span.start,
      if done == 0 { span.start } else { stretches[done - 1].end },
    )

    open = open_during(stretch, relevant, basket, promotions)
    timeline.add_stretch(stretch, open, promotions, proof_only(span.start))
  }

  timeline
}

// Carries the timeline, which began at `start`, on to the end of the stretch.
fn Timeline.add_stretch(
  edit self,
  stretch: Window,
  open: [Size],
  promotions: [Promotion],
  start: ProofOnly<Second>,
) {
  proved require is_right(self, promotions, start, stretch.start)
  proved require are_open(open, stretch, @basket, promotions)
  claim @basket == old @basket and is_right(self, promotions, start, stretch.end)

  offers = open.map(at => promotions[at].offer_for(@basket))
  lowest = search.find_lowest(offers, @basket.list_prices())
  cheapest = period_of(stretch, open, offers, lowest.total)
  proof quote_is_lowest(cheapest, whole_basket, lowest.total, offers, open, @basket, promotions)
  add_period(edit @total, cheapest)
  proof adding_keeps_lowest(cheapest, old @total, @total, whole_basket, start, @basket, promotions)
  for line, quote in lowest.by_line {
    invariant every i, periods in @by_line {
      follows_lowest(
        periods,
        i,
        start,
        if i < line { stretch.end } else { stretch.start },
        @basket,
        promotions,
      )
    }

    period = period_of(stretch, open, offers, quote)
    proof quote_is_lowest(period, line, quote, offers, open, @basket, promotions)
    spec before = @by_line[line]
    add_period(edit @by_line[line], period)
    proof adding_keeps_lowest(period, before, @by_line[line], line, start, @basket, promotions)
  }
}

fn open_during(
  stretch: Window,
  relevant: [Size],
  basket: Basket,
  promotions: [Promotion],
) -> List<Size> {
  proved require is_in_order(promotions, relevant)
  proved require every at, promotion in promotions {
    relevant.has(at) == is_relevant(promotion, basket)
  }

  proved require windows.is_steady(stretch, relevant.map(at => promotions[at].window))
  claim are_open(result, stretch, basket, promotions)

  relevant.filter(at => promotions[at].window.has(stretch.start))
}

// The positions of the promotions that cover any of the basket, in the order in which they apply.
fn relevant_in_order(basket: Basket, promotions: [Promotion]) -> List<Size> {
  claim is_in_order(promotions, result)
  claim every at, promotion in promotions { result.has(at) == is_relevant(promotion, basket) }

  var relevant = List<Size>()
  for at, promotion in promotions {
    invariant every j in 0..relevant.size {
      relevant[j] < at and every i in 0..j { relevant[i] < relevant[j] }
    }

    if promotion.covers_any(basket) { relevant.push(at) }
  }

  relevant.sorted_by(at => (Int(promotions[at].kind), at))
}

// The search made the quote from `offers`, which are for the promotions at the positions in `open`.
fn period_of(stretch: Window, open: [Size], offers: [Offer], quote: Quote) -> Period {
  claim result.window == stretch and is_made_from(result, quote, offers, open)

  Period {
    window: stretch,
    picks: quote.picks.map(pick => open[pick]),
    combination: quote.picks.map(pick => offers[pick]),
    prices: quote.prices,
  }
}

// Lengthens the last period instead, if its combination is the same.
fn add_period(edit periods: List<Period>, period: Period) {
  claim is_added(period, old periods, periods)

  if edit periods.last() is some(last) and last.picks == period.picks {
    last.window = Window { start: last.window.start, end: period.window.end }
  } else {
    periods.push(period)
  }
}
