// What one promotion does to a basket's prices, in whole fen. A basket has a line for each product,
// and a line's price is for all of its units together.

pub type Fen = Int where it >= 0
pub type PositiveFen = Int where it > 0

// Hundredths of a percent.
pub type BasisPoints = Int where 0 <= it <= 10_000

pub type Discount =
  | percent_off(BasisPoints)
  | off_each(Fen)                            // off every unit
  | price_each(Fen)                          // the most that a unit costs
  | off_total(Fen)                           // once, shared among the lines
  | off_every(spend: PositiveFen, off: Fen)  // for each whole `spend`, shared likewise

// A promotion as it applies to one basket. `units` has each line's quantity, or 0 for a line that
// the promotion doesn't cover.
pub data Offer {
  id: Text,
  groups: List<Text> = [],
  min_spend: Fen = 0,
  discount: Discount,
  units: List<Size>,
}

// What the covered lines among the first `count` cost together.
pub spec fn covered_spend(offer: Offer, prices: [Int], count: Int) -> Int {
  if count <= 0 or count > prices.size or count > offer.units.size { return 0 }
  last = count - 1
  covered_spend(offer, prices, last) + if offer.units[last] > 0 { prices[last] } else { 0 }
}

// What a coupon takes off the covered lines together.
spec fn shared_amount(discount: Discount, spend: Int) -> Int {
  match discount {
    :off_total(amount) => min(amount, spend)
    :off_every(step, amount) => min(amount * (spend / step), spend)
    else => 0
  }
}

// How much of the shared amount falls on the first `count` lines.
spec fn shared_so_far(offer: Offer, prices: [Int], count: Int) -> Int {
  spend = covered_spend(offer, prices, prices.size)
  if spend <= 0 { return 0 }
  shared_amount(offer.discount, spend) * covered_spend(offer, prices, count) / spend
}

// One line's price after the offer, in exact arithmetic.
spec fn line_after(offer: Offer, prices: [Int], line: Int) -> Int {
  price = prices.get(line) else 0
  units = offer.units.get(line) else 0
  if units == 0 or covered_spend(offer, prices, prices.size) < offer.min_spend { return price }
  match offer.discount {
    :percent_off(points) => price - (price * points + 5_000) / 10_000
    :off_each(amount) => max(price - amount * units, 0)
    :price_each(amount) => min(price, amount * units)
    :off_total(_) | :off_every(_, _) =>
      price - (shared_so_far(offer, prices, line + 1) - shared_so_far(offer, prices, line))
  }
}

pub spec fn prices_after(offer: Offer, prices: [Int]) -> [Int] {
  range_list(0, prices.size).map(line => line_after(offer, prices, line))
}

// Returns the lines' prices after the offer. They're unchanged if its minimum spend isn't met.
pub fn Offer.apply(self, prices: [Fen]) -> List<Fen> {
  require prices.size == @units.size
  claim result == prices_after(self, prices)

  // No price goes up or below zero, and a line that isn't covered keeps its price.
  claim result.size == prices.size
  claim every line, price in prices { 0 <= result[line] <= price }
  claim every line, price in prices {
    if @units[line] == 0 { result[line] == price }
  }

  // Sharing out a coupon neither loses nor invents a fen.
  spec covered = covered_spend(self, prices, prices.size)
  claim if @discount is :off_total(_) | :off_every(_, _) and covered >= @min_spend {
    result.sum() == prices.sum() - shared_amount(@discount, covered)
  }

  spend = @spend(prices)
  if spend < @min_spend { return copy prices }

  var after = List<Fen>(), spend_before = 0
  for line, price in prices {
    invariant after.size == line and spend_before == covered_spend(self, prices, line)
    invariant every i in 0..line {
      after[i] == line_after(self, prices, i) and after[i] <= prices[i]
    }

    invariant if @discount is :off_total(_) | :off_every(_, _) {
      after.sum() == prices[..line].sum() - shared_so_far(self, prices, line)
    }

    units = @units[line]
    if units == 0 {
      after.push(price)
      continue
    }

    off = match @discount {
      :percent_off(points) => Int((i128(price) * points + 5_000) / 10_000)
      :off_each(amount) => times_up_to(amount, units, price)
      :price_each(amount) => price - times_up_to(amount, units, price)
      :off_total(amount) => share(min(amount, spend), spend_before, price, spend)
      :off_every(step, amount) =>
        share(times_up_to(amount, spend / step, spend), spend_before, price, spend)
    }

    after.push(price - off)
    spend_before += price
  }

  after
}

// What the lines that the offer covers cost together.
fn Offer.spend(self, prices: [Fen]) -> Fen {
  require prices.size == @units.size
  claim result == covered_spend(self, prices, prices.size)

  var total = 0
  for line, price in prices {
    if @units[line] > 0 { total += price }
  }

  total
}

fn times_up_to(amount: Fen, count: Int, limit: Fen) -> Fen {
  Int(min(i128(amount) * count, i128(limit)))
}

// A line's part of an amount that's shared in proportion to price. It's the running total that's
// rounded down, and not each part, so the parts add up to the amount.
fn share(amount: Fen, spend_before: Fen, price: Fen, spend: Fen) -> Fen {
  if spend == 0 { return 0 }
  Int(i128(amount) * (spend_before + price) / spend - i128(amount) * spend_before / spend)
}
