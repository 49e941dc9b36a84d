// What one line of a basket costs during a period. Both audits report their floors in these.
import ./discounts { Fen }
import ./festival { Basket, Line, Product }
import ./rules { is_for, shows_breach }
import ./timeline { Period }

pub data PricedLine { basket: Basket, line: Size, period: Period }

pub fn PricedLine.item(self) -> Line { @basket.lines[@line] }

pub fn PricedLine.is_of(self, product: Product) -> Bool {
  claim result == is_for(self, product)

  @basket.lines[@line].product == product
}

// The price and the margin are for the whole line.
pub fn PricedLine.price(self) -> Fen { @period.prices[@line] }

pub fn PricedLine.margin(self) -> Int { @price() - @item().floor() }

pub fn PricedLine.is_breach(self) -> Bool {
  claim result == shows_breach(self)

  @margin() < 0
}
