// Tries every permitted combination of the offers that are open at one moment.
//
// No combination can be skipped. Taking fewer offers may cost less, by keeping a coupon's minimum
// spend, and the cheapest basket needn't have the cheapest price for each cosmetic in it.
import ./discounts { Fen, Offer, prices_after }

// A combination, as positions in the list of offers, and each line's price after it.
pub data Quote { picks: List<Size>, prices: List<Fen> }

// The combination with the lowest total, and for each line, the one that takes that line lowest.
pub data Lowest { total: Quote, by_line: List<Quote> }

spec fn share_a_group(offers: [Offer], a: Int, b: Int) -> Bool {
  0 <= a < offers.size
    and 0 <= b < offers.size
    and any group in offers[a].groups { offers[b].groups.has(group) }
}

// Each offer is used at most once, in its order, and never with another of the same group.
pub spec fn is_permitted(offers: [Offer], picks: [Int]) -> Bool {
  every j in 0..picks.size {
    0 <= picks[j] < offers.size and every i in 0..j {
      picks[i] < picks[j] and not share_a_group(offers, picks[i], picks[j])
    }
  }
}

// The prices after applying the picked offers in order.
pub spec fn replay(offers: [Offer], prices: [Int], picks: [Int]) -> [Int] {
  claim result.size == prices.size

  first = picks.first() else return prices
  offer = offers.get(first) else return prices
  replay(offers, prices_after(offer, prices), picks[1..])
}

pub spec fn is_genuine(quote: Quote, offers: [Offer], list_prices: [Int]) -> Bool {
  is_permitted(offers, quote.picks) and quote.prices == replay(offers, list_prices, quote.picks)
}

spec fn all_genuine(lowest: Lowest, offers: [Offer], list_prices: [Int]) -> Bool {
  is_genuine(lowest.total, offers, list_prices)
    and lowest.by_line.size == list_prices.size
    and every quote in lowest.by_line { is_genuine(quote, offers, list_prices) }
}

// A goal is something that the search lowers: a line's price, or for any other number, the total.
pub spec fn price_for(goal: Int, prices: [Int]) -> Int { prices.get(goal) else prices.sum() }

pub const whole_basket = -1  // The total, as a goal.

spec fn best_for(goal: Int, lowest: Lowest) -> Int {
  price_for(goal, (lowest.by_line.get(goal) else lowest.total).prices)
}

// The offers come in the order in which they apply. Of two combinations with the same price, this
// keeps the shorter, or else the one with the earlier offers.
pub fn find_lowest(offers: [Offer], list_prices: [Fen]) -> Lowest {
  // Every quote is for a permitted combination, and applying that in order gives its prices.
  claim all_genuine(result, offers, list_prices)

  // No permitted combination is cheaper, in total or on any line.
  claim every rival: [Int] {
    if is_permitted(offers, rival) {
      result.total.prices.sum() <= replay(offers, list_prices, rival).sum()
        and every line, quote in result.by_line {
          quote.prices[line] <= replay(offers, list_prices, rival)[line]
        }
    }
  }

  undiscounted = Quote { picks: [], prices: list_prices }
  var lowest = Lowest { total: undiscounted, by_line: List.filled(list_prices.size, undiscounted) }
  try_extending(offers, list_prices, undiscounted, edit lowest)

  prove every rival: [Int] {
    every goal in -1..list_prices.size {
      if is_permitted(offers, rival) {
        best_for(goal, lowest) <= price_for(goal, replay(offers, list_prices, rival))
      }
    }
  } by {
    none_is_below_reach(goal, offers, [], list_prices, 0, rival)
  }

  prove best_for(-1, lowest) == lowest.total.prices.sum()
  lowest
}

// Tries each combination that begins with the quote's.
fn try_extending(offers: [Offer], list_prices: [Fen], quote: Quote, edit lowest: Lowest) {
  proved require is_genuine(quote, offers, list_prices) and all_genuine(lowest, offers, list_prices)
  proved require every goal in -1..list_prices.size {
    best_for(goal, lowest) <= price_for(goal, quote.prices)
  }

  claim all_genuine(lowest, offers, list_prices)
  spec start = (quote.picks.last() else -1) + 1
  claim every goal in -1..list_prices.size {
    best_for(goal, lowest) <= best_for(goal, old lowest)
      and best_for(goal, lowest) <= reach(goal, offers, quote.picks, quote.prices, start)
  }

  first = if quote.picks.last() is some(last) { last + 1 } else { 0 }
  for next in first..offers.size {
    invariant all_genuine(lowest, offers, list_prices)
    invariant every goal in -1..list_prices.size {
      best_for(goal, lowest) <= best_for(goal, old lowest)
        and min(best_for(goal, lowest), reach(goal, offers, quote.picks, quote.prices, next))
          <= reach(goal, offers, quote.picks, quote.prices, first)
    }

    if quote.picks.any(pick => excludes(offers[pick], offers[next])) { continue }

    // An offer that takes nothing off leads to the same prices as leaving it out.
    prices = offers[next].apply(quote.prices)
    if prices == quote.prices { continue }

    longer = Quote { picks: copy quote.picks + [next], prices }
    proof replay_one_more(offers, list_prices, quote.picks, next)
    lowest.consider(longer)
    try_extending(offers, list_prices, longer, edit lowest)
  }
}

fn excludes(a: Offer, b: Offer) -> Bool { a.groups.any(group => b.groups.has(group)) }

fn Lowest.consider(edit self, quote: Quote) {
  proved require @by_line.size == quote.prices.size
  proved require every best in @by_line { best.prices.size == quote.prices.size }
  claim @total == quote or @total == old @total
  claim @by_line.size == old @by_line.size
  claim every line, best in @by_line { best == quote or best == (old @by_line)[line] }
  claim @total.prices.sum() <= min(quote.prices.sum(), (old @total).prices.sum())
  claim every line, best in @by_line {
    best.prices[line] <= min(quote.prices[line], (old @by_line)[line].prices[line])
  }

  if (quote.prices.sum(), quote.picks.size) < (@total.prices.sum(), @total.picks.size) {
    @total = quote
  }

  for line, price in quote.prices {
    edit best = @by_line[line]
    if (price, quote.picks.size) < (best.prices[line], best.picks.size) { best = quote }
  }
}

proof fn replay_one_more(offers: [Offer], prices: [Int], picks: [Int], next: Int) {
  require 0 <= next < offers.size, every pick in picks { 0 <= pick < offers.size }
  claim replay(offers, prices, picks + [next])
    == prices_after(offers[next], replay(offers, prices, picks))

  if picks.first() is some(first) {
    replay_one_more(offers, prices_after(offers[first], prices), picks[1..], next)
  }
}

// The goal's lowest price that the search can reach from `picks`, by adding offers from `next` on.
spec fn reach(goal: Int, offers: [Offer], picks: [Int], prices: [Int], next: Int) -> Int {
  decreases offers.size - next

  offer = offers.get(next) else return price_for(goal, prices)
  without = reach(goal, offers, picks, prices, next + 1)
  after = prices_after(offer, prices)
  if after == prices or any pick in picks { share_a_group(offers, pick, next) } { return without }
  min(without, reach(goal, offers, picks + [next], after, next + 1))
}

proof fn none_is_below_reach(
  goal: Int,
  offers: [Offer],
  picks: [Int],
  prices: [Int],
  next: Int,
  rest: [Int],
) {
  require 0 <= next <= offers.size and is_permitted(offers, rest)
  require every later in rest {
    later >= next and every pick in picks { not share_a_group(offers, pick, later) }
  }

  claim reach(goal, offers, picks, prices, next) <= price_for(goal, replay(offers, prices, rest))
  decreases offers.size - next

  offer = offers.get(next) else return
  after = prices_after(offer, prices)
  if rest.first() != next {
    none_is_below_reach(goal, offers, picks, prices, next + 1, rest)
  } else if after == prices {
    none_is_below_reach(goal, offers, picks, prices, next + 1, rest[1..])
  } else {
    none_is_below_reach(goal, offers, picks + [next], after, next + 1, rest[1..])
  }
}
