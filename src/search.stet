// Tries every permitted combination of the offers that are open at one moment.
//
// No combination can be skipped. Taking fewer offers may cost less, by keeping a coupon's minimum
// spend, and the cheapest basket needn't have the cheapest price for each cosmetic in it.
import ./discounts { Fen, Offer }

// A combination, as positions in the list of offers, and each line's price after it.
pub data Quote { picks: List<Size>, prices: List<Fen> }

// The combination with the lowest total, and for each line, the one that takes that line lowest.
pub data Lowest { total: Quote, by_line: List<Quote> }

// The offers come in the order in which they apply. Of two combinations with the same price, this
// keeps the shorter, or else the one with the earlier offers.
pub fn find_lowest(offers: [Offer], list_prices: [Fen]) -> Lowest {
  undiscounted = Quote { picks: [], prices: list_prices }
  var lowest = Lowest { total: undiscounted, by_line: List.filled(list_prices.size, undiscounted) }
  try_extending(offers, undiscounted, edit lowest)
  lowest
}

// Tries each combination that begins with the quote's.
fn try_extending(offers: [Offer], quote: Quote, edit lowest: Lowest) {
  first = if quote.picks.last() is some(last) { last + 1 } else { 0 }
  for next in first..offers.size {
    if quote.picks.any(pick => excludes(offers[pick], offers[next])) { continue }

    // An offer that takes nothing off leads to the same prices as leaving it out.
    prices = offers[next].apply(quote.prices)
    if prices == quote.prices { continue }

    longer = Quote { picks: copy quote.picks + [next], prices }
    lowest.consider(longer)
    try_extending(offers, longer, edit lowest)
  }
}

fn excludes(a: Offer, b: Offer) -> Bool { a.groups.any(group => b.groups.has(group)) }

fn Lowest.consider(edit self, quote: Quote) {
  if (quote.prices.sum(), quote.picks.size) < (@total.prices.sum(), @total.picks.size) {
    @total = quote
  }

  for line, price in quote.prices {
    edit best = @by_line[line]
    if (price, quote.picks.size) < (best.prices[line], best.picks.size) { best = quote }
  }
}
