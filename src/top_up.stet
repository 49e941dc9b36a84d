// Checks a festival by product, in its sample baskets and in every basket that's built.
import parallel
import ./audit { Undercut }
import ./built { MostUnits }
import ./discounts { Fen }
import ./festival { Basket, Festival, Line, Product, Promotion }
import ./timeline { Period, Timeline }
import ./windows { Window }

pub data TopUpAudit {
  lows: List<Low>,            // one for each product, from the smallest margin per unit
  undercuts: List<Undercut>,  // in order of time
}

// Among some baskets, a product is cheapest per unit on this line of this one, during the period.
// `below_floor` has the times when any of them takes the product below its floor.
pub data Low { basket: Basket, line: Size, period: Period, below_floor: List<Window> }

pub fn Low.item(self) -> Line { @basket.lines[@line] }

// The price and the margin are for the whole line.
pub fn Low.price(self) -> Fen { @period.prices[@line] }

pub fn Low.margin(self) -> Int { @price() - @item().floor() }

pub fn Low.is_breach(self) -> Bool { @margin() < 0 }

pub fn TopUpAudit.of(festival: Festival, most_units: MostUnits) -> TopUpAudit {
  span = audit.span_of(festival)
  samples = festival.baskets.map(basket => Timeline.of(basket, festival.promotions, span))

  // Among baskets with as many units, this order is their rank, and a tie goes to the first.
  var lows = Map<Product, Low>()
  for timeline in samples { add_lows(edit lows, lows_in(timeline)) }
  for batch in built.batches(festival.products, most_units) {
    try_baskets(edit lows, batch.baskets(festival.products), festival.promotions, span)
  }

  TopUpAudit {
    lows: by_margin(festival.products, lows),
    undercuts: audit.find_undercuts(festival, samples, proof_only(span)),
  }
}

pub fn TopUpAudit.is_clear(self) -> Bool {
  not @lows.any(low => low.is_breach()) and @undercuts.is_empty()
}

fn try_baskets(
  edit lows: Map<Product, Low>,
  baskets: [Basket],
  promotions: [Promotion],
  span: Window,
) {
  // Each timeline is dropped as soon as its lows are known.
  found = parallel.map(baskets, basket => lows_in(Timeline.of(basket, promotions, span)))
  for later_lows in found { add_lows(edit lows, later_lows) }
}

// A low for each line of the basket.
fn lows_in(timeline: Timeline) -> List<Low> {
  List.filled_by(
    timeline.by_line.size,
    line => low_of(timeline.basket, line, timeline.by_line[line]),
  )
}

fn low_of(basket: Basket, line: Size, periods: [Period]) -> Low {
  lowest = periods.min_by(period => period.prices[line]) else panic("a span is never empty")
  floor = basket.lines[line].floor()
  below =
    periods.filter_map(period => if period.prices[line] < floor { period.window } else { none })
  Low { basket, line, period: lowest, below_floor: windows.joined(below) }
}

fn add_lows(edit lows: Map<Product, Low>, later_lows: [Low]) {
  for later in later_lows {
    product = later.item().product
    lows[product] = if lows.get(product) is some(earlier) { merged(earlier, later) } else { later }
  }
}

// A tie in price goes to the basket with fewer units, or else to the earlier one.
fn merged(earlier: Low, later: Low) -> Low {
  is_lower = (scaled(later.price(), earlier), units_in(later.basket))
    < (scaled(earlier.price(), later), units_in(earlier.basket))
  lower = if is_lower { later } else { earlier }
  Low { ..lower, below_floor: windows.joined(earlier.below_floor + later.below_floor) }
}

fn by_margin(products: [Product], lows: Map<Product, Low>) -> List<Low> {
  var sorted: List<Low> =
    products.map(product => lows.get(product) else panic("every product is tried alone"))
  sorted.sort_with((a, b) => scaled(a.margin(), b) < scaled(b.margin(), a))
  sorted
}

// To compare two lines' amounts per unit with no rounding, multiply each by the other's quantity.
fn scaled(amount: Int, other: Low) -> i128 { i128(amount) * other.item().quantity }

// A sample's quantities needn't add up in 64 bits, if its products are free.
fn units_in(basket: Basket) -> i128 { basket.lines.sum(line => i128(line.quantity)) }
