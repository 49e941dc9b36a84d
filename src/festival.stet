// A festival's products, sample baskets, promotions and best deals, once they've been checked.
import ./discounts { Discount, Fen, Offer }
import ./rules
import ./windows { Window }

pub data Festival {
  products: List<Product>,
  baskets: List<Basket>,  // the sample baskets, which are the only ones that a best deal can name
  promotions: List<Promotion>,
  best_deals: List<BestDeal> = [],
}

// Both prices are for one unit.
pub data Product { id: Text, price: Fen, floor: Fen }

pub type Quantity = Size where it >= 1
pub data Line { product: Product, quantity: Quantity }
pub data Basket { id: Text, lines: List<Line> }

// The kinds are in the order in which they apply.
pub type Kind = presale | flash | coupon

pub data Promotion {
  id: Text,
  kind: Kind,
  window: Window,
  groups: List<Text>,
  products: List<Text>?,  // None stands for every product.
  min_spend: Fen,
  discount: Discount,
}

// An advertised promise that, during the window, the basket won't be had for less than the price.
pub data BestDeal { id: Text, basket_id: Text, price: Fen, window: Window }

// The sample baskets, and then one unit alone of each product that's in none of them.
pub fn Festival.all_baskets(self) -> List<Basket> {
  claim result.size >= @baskets.size and every i, basket in @baskets { result[i] == basket }

  // No product is left out.
  claim every product in @products { rules.is_in_any(product, result) }

  // A basket is only added for a product that no sample basket has.
  claim every i in @baskets.size..result.size {
    result[i].lines is [line]
      and line.quantity == 1
      and @products.has(line.product)
      and not rules.is_in_any(line.product, @baskets)
  }

  sampled = Set.of(@baskets.flat_map(basket => basket.lines.map(line => line.product)))
  @baskets + @products.filter(product => not sampled.has(product)).map(basket_of_one)
}

fn basket_of_one(product: Product) -> Basket {
  Basket { id: "{product.id} (in no basket)", lines: [Line { product, quantity: 1 }] }
}

// From the first start to the last end of any promotion or best deal.
pub fn Festival.span(self) -> Window {
  claim windows.is_span_of(result, rules.windows_of(self))
  claim rules.holds_promotions(result, @promotions) and rules.holds_best_deals(result, @best_deals)

  promotion_windows = @promotions.map(promotion => promotion.window)
  windows.span_of(promotion_windows + @best_deals.map(deal => deal.window))
    else panic("a festival with no promotions is refused as it's read")
}

// The least that all of the line's units may cost together.
pub fn Line.floor(self) -> Fen { @product.floor * @quantity }

pub fn Line.label(self) -> Text { "{@quantity} × {@product.id}" }

pub fn Basket.holds(self, product: Product) -> Bool {
  claim result == rules.is_in(product, self)

  @lines.any(line => line.product == product)
}

pub fn Basket.list_prices(self) -> List<Fen> {
  claim result == rules.list_prices_of(self)

  @lines.map(line => line.product.price * line.quantity)
}

fn Promotion.covers(self, product: Product) -> Bool {
  if @products is some(ids) { ids.has(product.id) } else { true }
}

pub fn Promotion.covers_any(self, basket: Basket) -> Bool {
  claim result == rules.is_relevant(self, basket)

  basket.lines.any(line => @covers(line.product))
}

pub fn Promotion.offer_for(self, basket: Basket) -> Offer {
  claim result == rules.offer_of(self, basket)

  units: List<Size> =
    basket.lines.map(line => if @covers(line.product) { line.quantity } else { 0 })
  Offer { id: @id, groups: @groups, min_spend: @min_spend, discount: @discount, units }
}
