// Reads the teams' JSON files into one Festival. A mistake is refused and never skipped, since a
// promotion that's left out could hide a breach.
import json { Json }
import ./built { MostUnits }
import ./discounts { Discount, Fen }
import ./festival { Basket, BestDeal, Festival, Kind, Line, Product, Promotion, Quantity }
import ./rules { is_valid, lists_its_products }
import ./spaces
import ./times
import ./windows { Window }

pub data Source { name: Text, contents: List<u8> }
pub data InputError { message: Text }

type Name = Text where is_printable_name(it), "can't be blank or have control characters"
type Yuan = Decimal(2) where it >= 0, "can't be negative"
type PositiveYuan = Decimal(2) where it > 0, "must be above 0"

type Percent = Decimal(2)
  where 0 <= it <= 100, "must be from 0 to 100",
    not is_fraction(F64(it)), "looks like a fraction: write 25 for 25%"

data FileJson is Json {
  products: List<ProductJson> = [],
  baskets: List<BasketJson> = [],
  promotions: List<PromotionJson> = [],
  best_deals: List<BestDealJson> = [],
}

data ProductJson { id: Name, price: Yuan, floor: Yuan }
data BasketJson { id: Name, items: Map<Text, Quantity> }

data PromotionJson {
  id: Name,
  kind: Kind,
  starts: Text,
  ends: Text,
  groups: List<Name> = [],
  products: List<Text>?,
  min_spend: Yuan = 0,
  discount: DiscountJson,
}

type DiscountJson =
  | percent_off(Percent)
  | off_each(Yuan)
  | price_each(Yuan)
  | off_total(Yuan)
  | off_every(StepJson)

data BestDealJson { id: Name, basket: Text, price: Yuan, starts: Text, ends: Text }

data StepJson { spend: PositiveYuan, off: Yuan }

// How a promotion spelled the name of a group.
data GroupUse { spelling: Text, promotion_id: Text }

fn is_printable_name(name: Str) -> Bool {
  not name.is_blank() and not name.char_list().any(c => c.is_unsafe_to_print())
}

// A spreadsheet exports 25% as 0.25, and 12.5% as 0.125.
fn is_fraction(percent: F64) -> Bool { 0.0 < percent < 1.0 }

// A file may name a product or a basket from any other file, whether that comes before it or after.
// With `top_up`, baskets will be built, so the files needn't have any.
pub fn read(sources: [Source], top_up: MostUnits? = none) -> Festival {
  claim if succeeds { is_valid(result) and lists_its_products(result) }

  files = sources.map(source => (source.name, decode(source)))
  var festival = Festival { products: [], baskets: [], promotions: [] }
  for (name, file) in files {
    for entry in file.products {
      at_entry(name, "product", entry.id, () => add_product(edit festival, entry))
    }
  }

  var first_uses = Map<Text, GroupUse>()
  for (name, file) in files {
    for entry in file.baskets {
      at_entry(name, "basket", entry.id, () => add_basket(edit festival, entry))
    }

    for entry in file.promotions {
      at_entry(name, "promotion", entry.id, () => {
        add_promotion(edit festival, entry)
        check_groups(edit first_uses, entry)
      })
    }
  }

  for (name, file) in files {
    for entry in file.best_deals {
      at_entry(name, "best deal", entry.id, () => add_best_deal(edit festival, entry))
    }
  }

  // An all-clear here would most likely mean that a file was forgotten.
  if top_up is none and festival.baskets.is_empty() {
    fail problem("none of the files has any baskets")
  }

  if festival.products.is_empty() { fail problem("none of the files has any products") }
  if festival.promotions.is_empty() { fail problem("none of the files has any promotions") }
  if top_up is some(most_units) { check_built_totals(festival.products, most_units) }
  festival
}

fn problem(message: Str) -> InputError { InputError { message } }

fn decode(source: Source) -> FileJson {
  json.decode_strict<FileJson>(source.contents) catch e {
    // 0.125 is refused for its third decimal before Percent's rules see it, but needs their advice.
    if refused_percent(e, source.contents) is some(percent) and is_fraction(percent) {
      fail problem("{source.name}: \"{e.path}\": {fraction_advice()}")
    }

    fail problem("{source.name}: {e}")
  }
}

// The percentage that the error is about, if any. An error only has its value's place in the file.
fn refused_percent(error: json.Error, contents: [u8]) -> F64? {
  if not error.path.ends_with(".discount.percent_off") { return none }
  rest = contents[(try error.offset)..]
  size = rest.find_where(byte => byte is ',' | '}') else rest.size
  rest[..size].trim().trim_chars("\"").to_float()
}

// A type's message can't be a constant, so this asks Percent what it says of a fraction.
fn fraction_advice() -> LogLine {
  _ = json.decode<Percent>("0.25") catch e { return e.reason }
  panic("Percent refuses a fraction")
}

// Says which entry of which file a failure is about.
fn at_entry(file_name: Str, noun: Str, id: Str, add: fn() fails InputError) {
  add() catch e { fail problem("{file_name}: {noun} \"{id}\": {e.message}") }
}

fn add_product(edit festival: Festival, entry: ProductJson) {
  claim if is_valid(old festival) { is_valid(festival) }
  claim if lists_its_products(old festival) { lists_its_products(festival) }

  if festival.products.any(other => other.id == entry.id) { fail problem("is listed twice") }
  if entry.floor > entry.price { fail problem("its floor is above its price") }
  festival.products.push(Product {
    id: entry.id,
    price: entry.price.units,
    floor: entry.floor.units,
  })
}

fn add_basket(edit festival: Festival, entry: BasketJson) {
  claim if is_valid(old festival) { is_valid(festival) }
  claim if lists_its_products(old festival) { lists_its_products(festival) }

  if festival.baskets.any(other => other.id == entry.id) { fail problem("is listed twice") }
  if entry.items.is_empty() { fail problem("has no items") }

  // Discounts only lower the total, so if it fits in an Int here, so does every later sum.
  var lines = List<Line>(), total: Fen = 0
  for id, quantity in entry.items {
    product = find_product(festival, id)
    total =
      Int.of(i128(product.price) * quantity + total) else fail problem("costs too much to add up")
    lines.push(Line { product, quantity })
  }

  festival.baskets.push(Basket { id: entry.id, lines })
}

// No pair costs more than the most units of its dearer product, so only those need adding up.
fn check_built_totals(products: [Product], most_units: MostUnits) {
  for product in products {
    if product.price.checked_mul(most_units) is none {
      line = Line { product, quantity: most_units }
      fail problem("basket \"{line.label()}\": costs too much to add up")
    }
  }
}

fn add_promotion(edit festival: Festival, entry: PromotionJson) {
  if festival.promotions.any(other => other.id == entry.id) { fail problem("is listed twice") }
  if entry.products is some(ids) {
    if ids.is_empty() { fail problem("covers no products") }
    for id in ids { _ = find_product(festival, id) }
  }

  festival.promotions.push(Promotion {
    id: entry.id,
    kind: entry.kind,
    window: read_window(entry.starts, entry.ends),
    groups: entry.groups,
    products: entry.products,
    min_spend: entry.min_spend.units,
    discount: in_fen(entry.discount),
  })
}

// Names that nearly match were meant as one group, but their promotions would be combined.
// `first_uses` is keyed by the name in lower case, with no spaces.
fn check_groups(edit first_uses: Map<Text, GroupUse>, entry: PromotionJson) {
  for group in entry.groups {
    key = spaces.normalize(group).replace(" ", "").lower_ascii()
    first = first_uses.get_or_insert(key, GroupUse { spelling: group, promotion_id: entry.id })
    if first.spelling != group {
      fail problem(
        "its group \"{group}\" differs only in case or spaces from \"{first.spelling}\" "
          + "in promotion \"{first.promotion_id}\""
      )
    }
  }
}

fn add_best_deal(edit festival: Festival, entry: BestDealJson) {
  if festival.best_deals.any(other => other.id == entry.id) { fail problem("is listed twice") }
  if not festival.baskets.any(basket => basket.id == entry.basket) {
    fail problem("there's no basket \"{entry.basket}\"")
  }

  window = read_window(entry.starts, entry.ends)
  festival.best_deals.push(BestDeal {
    id: entry.id,
    basket_id: entry.basket,
    price: entry.price.units,
    window,
  })
}

pub fn find_product(festival: Festival, id: Str) -> Product {
  claim succeeds == any product in festival.products { product.id == id }
  claim if succeeds { result.id == id and festival.products.has(result) }

  festival.products.first_where(product => product.id == id)
    else fail problem("there's no product \"{id}\"")
}

fn read_window(starts: Str, ends: Str) -> Window {
  start = times.parse(starts, :start) catch e { fail problem("\"{starts}\" {e.message}") }
  end = times.parse(ends, :end) catch e { fail problem("\"{ends}\" {e.message}") }
  if end <= start { fail problem("it doesn't end after it starts") }
  Window { start, end }
}

fn in_fen(discount: DiscountJson) -> Discount {
  match discount {
    :percent_off(percent) => :percent_off(percent.units)
    :off_each(amount) => :off_each(amount.units)
    :price_each(amount) => :price_each(amount.units)
    :off_total(amount) => :off_total(amount.units)
    :off_every(step) => :off_every(spend: step.spend.units, off: step.off.units)
  }
}
