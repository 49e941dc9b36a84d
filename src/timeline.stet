// Works out a basket's lowest prices for every second of the festival.
import ./discounts { Fen, Offer }
import ./festival { Basket, Promotion }
import ./search { Quote }
import ./times { Second }
import ./windows { Window }

// A time during which one combination is the lowest. `prices` has each line's price after it.
pub data Period { window: Window, combination: List<Offer>, prices: List<Fen> }

// `total` follows the cheapest way to buy the basket. `by_line` follows, for each line, the
// combination that takes that line lowest. Each list of periods covers the whole festival.
pub data Timeline { basket: Basket, total: List<Period>, by_line: List<List<Period>> }

pub fn Timeline.of(basket: Basket, promotions: [Promotion], span: Window) -> Timeline {
  relevant = promotions
    .filter(promotion => basket.lines.any(line => promotion.covers(line.product)))
    .sorted_by(promotion => Int(promotion.kind))
  var timeline = Timeline {
    basket,
    total: [],
    by_line: List.filled(basket.lines.size, List<Period>()),
  }

  for stretch in windows.stretches(span, relevant.map(promotion => promotion.window)) {
    offers = open_offers(basket, relevant, stretch.start)
    lowest = search.find_lowest(offers, basket.list_prices())
    add_period(edit timeline.total, stretch, offers, lowest.total)
    for line, quote in lowest.by_line {
      add_period(edit timeline.by_line[line], stretch, offers, quote)
    }
  }

  timeline
}

fn open_offers(basket: Basket, promotions: [Promotion], second: Second) -> List<Offer> {
  promotions
    .filter(promotion => promotion.window.has(second))
    .map(promotion => promotion.offer_for(basket))
}

// Lengthens the last period instead, if its combination is the same.
fn add_period(edit periods: List<Period>, stretch: Window, offers: [Offer], quote: Quote) {
  combination = quote.picks.map(pick => offers[pick])
  if edit periods.last() is some(last) and last.combination == combination {
    last.window = Window { start: last.window.start, end: stretch.end }
  } else {
    periods.push(Period { window: stretch, combination, prices: quote.prices })
  }
}
