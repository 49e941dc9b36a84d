// Carries the search's claims, which are about one list of offers, over to the whole festival.
part of timeline

// These are in order and open throughout the stretch, and include every promotion for the basket
// that's open at any time in it.
spec fn are_open(open: [Int], stretch: Window, basket: Basket, promotions: [Promotion]) -> Bool {
  is_in_order(promotions, open) and every second in stretch.start..stretch.end {
    every at, promotion in promotions {
      open.has(at) == (is_relevant(promotion, basket) and is_during(second, promotion.window))
    }
  }
}

spec fn are_picked(combination: [Offer], offers: [Offer], picks: [Int]) -> Bool {
  combination.size == picks.size and every i in 0..picks.size {
    0 <= picks[i] < offers.size and combination[i] == offers[picks[i]]
  }
}

spec fn is_made_from(period: Period, quote: Quote, offers: [Offer], open: [Int]) -> Bool {
  period.prices == quote.prices
    and are_picked(period.combination, offers, quote.picks)
    and period.picks.size == quote.picks.size
    and every i, pick in quote.picks { pick < open.size and period.picks[i] == open[pick] }
}

proof fn quote_is_lowest(
  period: Period,
  goal: Int,
  quote: Quote,
  offers: [Offer],
  open: [Int],
  basket: Basket,
  promotions: [Promotion],
) {
  require are_open(open, period.window, basket, promotions)
  require are_offers_of(offers, open, basket, promotions)
  require is_made_from(period, quote, offers, open)
  require is_genuine(quote, offers, list_prices_of(basket))
  require offers.size <= 1 << 48
  require every rival: [Int] {
    if is_permitted(offers, rival) {
      price_for(goal, quote.prices)
        <= price_for(goal, replay(offers, list_prices_of(basket), rival))
    }
  }

  claim is_lowest(period, goal, basket, promotions)

  replay_picked(period.combination, offers, quote.picks, list_prices_of(basket))
  prove every second in period.window.start..period.window.end {
    every rival: [Int] {
      if is_allowed(promotions, rival, second) {
        price_for(goal, quote.prices) <= price_for(goal, prices_with(basket, promotions, rival))
      }
    }
  } by {
    places_are_permitted(rival, second, offers, open, basket, promotions)
    places_cost_the_same(rival, list_prices_of(basket), offers, open, basket, promotions)
  }
}

proof fn replay_picked(combination: [Offer], offers: [Offer], picks: [Int], prices: [Int]) {
  require are_picked(combination, offers, picks)
  claim after_all(combination, prices) == replay(offers, prices, picks)

  if combination.first() is some(first) {
    replay_picked(combination[1..], offers, picks[1..], prices_after(first, prices))
  }
}

pub proof fn picks_give_prices(period: Period, basket: Basket, promotions: [Promotion]) {
  require is_on_offer(period, basket, promotions)
  claim period.prices == prices_with(basket, promotions, period.picks)

  offers = promotions.map(promotion => offer_of(promotion, basket))
  replay_picked(period.combination, offers, period.picks, list_prices_of(basket))
}

pub proof fn second_has_period(periods: [Period], start: Int, end: Int, second: Int) {
  require is_unbroken(periods, start, end) and start <= second < end
  claim any period in periods { is_during(second, period.window) }

  if second >= periods[0].window.end {
    second_has_period(periods[1..], periods[0].window.end, end, second)
  }
}

// A rival combination as the search sees it: where each of its promotions is in `open`, if it is.
spec fn places_in(open: [Int], rival: [Int]) -> [Int] {
  claim result.size <= rival.size
  claim every place in result { 0 <= place < open.size and rival.has(open[place]) }

  first = rival.first() else return []
  rest = places_in(open, rival[1..])
  if open.find(first) is some(place) { [place] + rest } else { rest }
}

proof fn places_are_permitted(
  rival: [Int],
  second: Int,
  offers: [Offer],
  open: [Int],
  basket: Basket,
  promotions: [Promotion],
) {
  require is_allowed(promotions, rival, second) and is_in_order(promotions, open)
  require are_offers_of(offers, open, basket, promotions)
  claim is_permitted(offers, places_in(open, rival))

  if rival.size > 0 {
    places_are_permitted(rival[1..], second, offers, open, basket, promotions)
  }
}

// The promotions that the search never sees cover none of the basket, so they take nothing off.
proof fn places_cost_the_same(
  rival: [Int],
  prices: [Int],
  offers: [Offer],
  open: [Int],
  basket: Basket,
  promotions: [Promotion],
) {
  require are_offers_of(offers, open, basket, promotions)
  require every at in rival {
    0 <= at < promotions.size and (open.has(at) or not is_relevant(promotions[at], basket))
  }

  claim replay(offers, prices, places_in(open, rival))
    == replay(promotions.map(promotion => offer_of(promotion, basket)), prices, rival)

  first = rival.first() else return
  after = prices_after(offer_of(promotions[first], basket), prices)
  prove open.has(first) or after == prices
  places_cost_the_same(rival[1..], after, offers, open, basket, promotions)
}

spec fn is_added(period: Period, before: [Period], after: [Period]) -> Bool {
  if before.last() is some(last) and last.picks == period.picks {
    joined = after.last() else return false
    after[..after.size - 1] == before[..before.size - 1]
      and joined == Period { ..last, window: joined.window }
      and joined.window.start == last.window.start
      and joined.window.end == period.window.end
  } else {
    after == before + [period]
  }
}

proof fn adding_keeps_lowest(
  period: Period,
  before: [Period],
  after: [Period],
  goal: Int,
  start: Int,
  basket: Basket,
  promotions: [Promotion],
) {
  require is_added(period, before, after) and is_lowest(period, goal, basket, promotions)
  require follows_lowest(before, goal, start, period.window.start, basket, promotions)
  claim follows_lowest(after, goal, start, period.window.end, basket, promotions)

  // The same picks give the same prices, so the earlier ones stay true for the longer window.
  if before.last() is some(last) and last.picks == period.picks {
    prove is_lowest(last, goal, basket, promotions)
    prove last.combination == period.combination
    prove last.prices == period.prices
    prove is_lowest(after[after.size - 1], goal, basket, promotions)
  }
}
