// What one promotion does to a basket's prices, in whole fen. A basket has a line for each product,
// and a line's price is for all of its units together.

pub type Fen = Int where it >= 0
pub type PositiveFen = Int where it > 0

// Hundredths of a percent.
pub type BasisPoints = Int where 0 <= it <= 10_000

pub type Discount =
  | percent_off(BasisPoints)
  | off_each(Fen)                            // off every unit
  | price_each(Fen)                          // the most that a unit costs
  | off_total(Fen)                           // once, shared among the lines
  | off_every(spend: PositiveFen, off: Fen)  // for each whole `spend`, shared likewise

// A promotion as it applies to one basket. `units` has each line's quantity, or 0 for a line that
// the promotion doesn't cover.
pub data Offer {
  id: Text,
  groups: List<Text> = [],
  min_spend: Fen = 0,
  discount: Discount,
  units: List<Size>,
}

// Returns the lines' prices after the offer. They're unchanged if its minimum spend isn't met.
pub fn Offer.apply(self, prices: [Fen]) -> List<Fen> {
  require prices.size == @units.size

  spend = @spend(prices)
  if spend < @min_spend { return copy prices }

  var after = List<Fen>(), spend_before = 0
  for line, price in prices {
    units = @units[line]
    if units == 0 {
      after.push(price)
      continue
    }

    off = match @discount {
      :percent_off(points) => Int((i128(price) * points + 5_000) / 10_000)
      :off_each(amount) => times_up_to(amount, units, price)
      :price_each(amount) => price - times_up_to(amount, units, price)
      :off_total(amount) => share(min(amount, spend), spend_before, price, spend)
      :off_every(step, amount) =>
        share(times_up_to(amount, spend / step, spend), spend_before, price, spend)
    }

    after.push(price - off)
    spend_before += price
  }

  after
}

// What the lines that the offer covers cost together.
fn Offer.spend(self, prices: [Fen]) -> Fen {
  var total = 0
  for line, price in prices {
    if @units[line] > 0 { total += price }
  }

  total
}

fn times_up_to(amount: Fen, count: Int, limit: Fen) -> Fen {
  Int(min(i128(amount) * count, i128(limit)))
}

// A line's part of an amount that's shared in proportion to price. It's the running total that's
// rounded down, and not each part, so the parts add up to the amount.
fn share(amount: Fen, spend_before: Fen, price: Fen, spend: Fen) -> Fen {
  if spend == 0 { return 0 }
  Int(i128(amount) * (spend_before + price) / spend - i128(amount) * spend_before / spend)
}
