// Works out a basket's lowest prices for every second of the festival.
import ./discounts { Fen, Offer }
import ./festival { Basket, Promotion }
import ./rules { is_in_order, is_relevant }
import ./search { Quote }
import ./windows { Window }

// A time during which one combination is the lowest. `picks` has its positions in the list of
// promotions, and `prices` has each line's price after it.
pub data Period { window: Window, picks: List<Size>, combination: List<Offer>, prices: List<Fen> }

// `total` follows the cheapest way to buy the basket. `by_line` follows, for each line, the
// combination that takes that line lowest. Each list of periods covers the whole festival.
pub data Timeline { basket: Basket, total: List<Period>, by_line: List<List<Period>> }

pub fn Timeline.of(basket: Basket, promotions: [Promotion], span: Window) -> Timeline {
  relevant = relevant_in_order(basket, promotions)
  var timeline = Timeline {
    basket,
    total: [],
    by_line: List.filled(basket.lines.size, List<Period>()),
  }

  for stretch in windows.stretches(span, relevant.map(at => promotions[at].window)) {
    open = relevant.filter(at => promotions[at].window.has(stretch.start))
    offers = open.map(at => promotions[at].offer_for(basket))
    lowest = search.find_lowest(offers, basket.list_prices())
    add_period(edit timeline.total, period_of(stretch, open, offers, lowest.total))
    for line, quote in lowest.by_line {
      add_period(edit timeline.by_line[line], period_of(stretch, open, offers, quote))
    }
  }

  timeline
}

// The positions of the promotions that cover any of the basket, in the order in which they apply.
fn relevant_in_order(basket: Basket, promotions: [Promotion]) -> List<Size> {
  claim is_in_order(promotions, result)
  claim every at, promotion in promotions { result.has(at) == is_relevant(promotion, basket) }

  var relevant = List<Size>()
  for at, promotion in promotions {
    invariant every j in 0..relevant.size {
      relevant[j] < at and every i in 0..j { relevant[i] < relevant[j] }
    }

    if basket.lines.any(line => promotion.covers(line.product)) { relevant.push(at) }
  }

  relevant.sorted_by(at => (Int(promotions[at].kind), at))
}

// The search made the quote from `offers`, which are for the promotions at the positions in `open`.
fn period_of(stretch: Window, open: [Size], offers: [Offer], quote: Quote) -> Period {
  Period {
    window: stretch,
    picks: quote.picks.map(pick => open[pick]),
    combination: quote.picks.map(pick => offers[pick]),
    prices: quote.prices,
  }
}

// Lengthens the last period instead, if its combination is the same.
fn add_period(edit periods: List<Period>, take period: Period) {
  if edit periods.last() is some(last) and last.picks == period.picks {
    last.window = Window { start: last.window.start, end: period.window.end }
  } else {
    periods.push(period)
  }
}
