import ./model { some_festival }

const shop = `
  {
    "products": [{"id": "serum", "price": 329.9, "floor": 199}],
    "baskets": [{"id": "pair", "items": {"serum": 2}}]
  }
  `

const sale = `
  {"promotions": [{
    "id": "sale", "kind": "flash", "starts": "1970-01-01 08:00", "ends": "1970-01-01",
    "groups": ["price"], "products": ["serum"], "min_spend": 0.07, "discount": {"off_each": 30}
  }]}
  `

fn read_texts(texts: [Str], top_up: MostUnits? = none) -> Festival {
  var sources = List<Source>()
  for i, text in texts {
    sources.push(Source { name: "{i + 1}.json", contents: text.bytes })
  }

  read(sources, top_up)
}

fn refusal(texts: [Str], top_up: MostUnits? = none) -> Text {
  _ = read_texts(texts, top_up) catch e { return e.message }
  "accepted"
}

// The refusal after one edit to the two good files.
fn refusal_with(good: Str, bad: Str) -> Text {
  refusal([shop.replace(good, bad), sale.replace(good, bad)])
}

test "the files are merged in either order, with amounts in fen" {
  serum = Product { id: "serum", price: 32_990, floor: 19_900 }
  festival = read_texts(each([shop, sale], [sale, shop]))
  expect festival.products == [serum]
  expect festival.baskets == [Basket { id: "pair", lines: [Line { product: serum, quantity: 2 }] }]
  expect festival.promotions == [
    Promotion {
      id: "sale",
      kind: :flash,
      window: Window { start: 0, end: 16 * 3_600 },
      groups: ["price"],
      products: ["serum"],
      min_spend: 7,
      discount: :off_each(3_000),
    },
  ]
}

fn discount_of(text: Str) -> Discount {
  read_texts([shop, sale.replace(`"off_each": 30`, text)]).promotions[0].discount
}

test "each kind of discount is read" {
  expect discount_of(`"percent_off": 12.5`) == :percent_off(1_250)
  expect discount_of(`"price_each": 1.1`) == :price_each(110)
  expect discount_of(`"off_total": 20`) == :off_total(2_000)
  expect discount_of(`"off_every": {"spend": 300, "off": 50}`) == :off_every(30_000, 5_000)
}

fn refusal_of_percent(number: Str) -> Text {
  refusal_with(`"off_each": 30`, "\"percent_off\": {number}")
    .trim_prefix(`2.json: "promotions[0].discount.percent_off": `)
}

const fraction_refusal = "looks like a fraction: write 25 for 25%"

type PartialPoints = Int where 0 < it < 10_000  // in hundredths of a percent

test "any percentage that's exported as a fraction is refused" (points: PartialPoints) {
  fraction = "0.{points.zero_pad(4)}"
  number =
    each(fraction, " {fraction}\n", "\"{fraction}\"", "{points}e-4", "{fraction}0000000000004")
  expect refusal_of_percent(number) == fraction_refusal
}

test "a fraction is found though it or its key is written with escapes" {
  expect refusal_with(`"off_each": 30`, `"percent_\u006fff": 0.25`).ends_with(fraction_refusal)
  expect refusal_of_percent(`"\u0030.25"`) == fraction_refusal
}

test "a fraction is found after a byte order mark, and before a second mistake" {
  discount = `"percent_off": 0.125` + each("", `, "off_total": 5`)
  file = each("", "\u{feff}") + sale.replace(`"off_each": 30`, discount)
  expect refusal([shop, file]).ends_with(fraction_refusal)
}

test "a percentage of 0, or from 1 to 100, is read exactly, and one between is refused" {
  set_time_limit(120s)
  for points in 0..=10_000 {
    if 0 < points < 100 {
      expect refusal_of_percent(decimal(points)) == fraction_refusal
    } else {
      expect discount_of("\"percent_off\": {decimal(points)}") == :percent_off(points)
    }
  }
}

test "another mistake in a percentage isn't called a fraction, and nor is an amount" {
  expect refusal_of_percent(each("-0.25", "-1", "100.01")) == "must be from 0 to 100"
  expect refusal_of_percent(each("1.001", "-0.125")) == "must have at most 2 digits after the point"
  expect refusal_of_percent("[0.25]") == "must be a number"
  expect refusal_with("0.07", "0.075").ends_with("must have at most 2 digits after the point")
}

test "entries that don't fit together are refused by name" {
  expect refusal([shop, sale, shop]) == `3.json: product "serum": is listed twice`
  expect refusal([shop, sale, sale]) == `3.json: promotion "sale": is listed twice`
  expect refusal([shop, `{"baskets": [{"id": "pair", "items": {"serum": 1}}]}`])
    == `2.json: basket "pair": is listed twice`
  expect refusal_with("199", "330") == `1.json: product "serum": its floor is above its price`
  expect refusal_with(`{"serum": 2}`, `{}`) == `1.json: basket "pair": has no items`
  expect refusal_with(`"serum": 2`, `"mask": 2`)
    == `1.json: basket "pair": there's no product "mask"`
  expect refusal_with(`["serum"]`, `["Serum"]`)
    == `2.json: promotion "sale": there's no product "Serum"`
  expect refusal_with(`["serum"]`, `[]`) == `2.json: promotion "sale": covers no products`
  expect refusal_with("329.9", "90000000000000000")
    == `1.json: basket "pair": costs too much to add up`
}

test "a mistake after an entry's first item is refused" {
  expect refusal_with(`["serum"]`, `["serum", "mask"]`)
    == `2.json: promotion "sale": there's no product "mask"`

  // Each line fits in 64 bits, and their total doesn't.
  costly = `
    {"products": [{"id": "gold", "price": 92233720368547758, "floor": 0}],
     "baskets": [{"id": "both", "items": {"serum": 1, "gold": 1}}]}
    `
  expect refusal([shop, sale, costly]) == `3.json: basket "both": costs too much to add up`
}

test "a repeated key is refused, and doesn't replace the first" {
  field = each(`"serum": 2`, `"floor": 199`, `"ends": "1970-01-01"`, `"groups": ["price"]`)
  expect refusal_with(field, "{field}, {field}").ends_with("appears twice")
}

test "a bad window is refused" {
  expect refusal_with("01-01 08:00", "02-30")
    == `2.json: promotion "sale": "1970-02-30" isn't on the calendar`
  expect refusal_with("08:00", "24:00")
    == `2.json: promotion "sale": it doesn't end after it starts`
  expect refusal_with(`"1970-01-01"`, `"1970-01-01 07:59:59"`)
    == `2.json: promotion "sale": it doesn't end after it starts`
}

test "a best deal needs a known basket and an id of its own" {
  deal = `
    {"best_deals": [
      {"id": "best", "basket": "pair", "price": 5, "starts": "1970-01-02", "ends": "1970-01-02"}
    ]}
    `
  window = Window { start: 16 * 3_600, end: 40 * 3_600 }
  expect read_texts([deal, shop, sale]).best_deals
    == [BestDeal { id: "best", basket_id: "pair", price: 500, window }]
  expect refusal([deal, sale, shop.replace("pair", "two")])
    == `1.json: best deal "best": there's no basket "pair"`
  expect refusal([deal, deal, shop, sale]) == `2.json: best deal "best": is listed twice`
}

// The refusal of a file for each list of groups, with one promotion in each, on different days.
fn refusal_of_groups(lists: [Str]) -> Text {
  var files: List<Text> = [shop]
  for i, groups in lists {
    file = sale.replace("sale", "p{i}").replace("01-01", "01-{i + 1}")
    files.push(file.replace(`["price"]`, groups))
  }

  refusal(files.map(text => text[..]))
}

test "group names that differ only in case or spaces are refused" {
  other = each("Mall ", "MALL", " mall", "m a  ll", "ma\u{3000}ll", "\u{3000}mAl l\u{3000}")
  (first, second) = each(("mall", other), (other, "mall"))
  expect refusal_of_groups(["[\"a\", \"{first}\"]", `["a"]`, "[\"b\", \"{second}\"]"])
    == "4.json: promotion \"p2\": its group \"{second}\" differs only in case or spaces from "
      + "\"{first}\" in promotion \"p0\""
}

test "group names that differ in any kind of space, at any place, are refused" {
  spaces = ["", " ", "\u{3000}", "\u{a0}", "\u{a0} \u{3000}"]
  pattern = each("_mall", "ma_ll", "mall_", "_店铺_券_")
  (first, second) = (pattern.replace("_", each(spaces)), pattern.replace("_", each(spaces)))
  message = refusal_of_groups(["[\"{first}\"]", "[\"{second}\"]"])
  if first == second {
    expect message == "accepted"
  } else {
    expect message.contains("\"{second}\" differs only in case or spaces from \"{first}\"")
  }
}

test "two spellings of a group are refused within one promotion" {
  expect refusal_of_groups([`["mall", "Mall"]`]).ends_with(`from "mall" in promotion "p0"`)
}

test "group names that are the same, or differ in any other way, are accepted" {
  lists = each(
    [`["Mall ", "Mall "]`, `["Mall "]`],
    [`["mall"]`, `["malls", "ma-ll", "ma_ll", "ｍall", "ma\u200bll", "ma\u2009ll"]`],
    [`["mall(1)"]`, `["mall（1）"]`],
    [`["é", "ｍ"]`, `["É", "Ｍ"]`],
  )
  expect refusal_of_groups(lists) == "accepted"
}

test "a forgotten file is noticed" {
  expect refusal([shop]) == "none of the files has any promotions"
  expect refusal([`{}`]) == "none of the files has any baskets"
  expect refusal([`{"products": [{"id": "serum", "price": 9, "floor": 1}]}`, sale])
    == "none of the files has any baskets"
}

test "top-ups need products and promotions, but no baskets" {
  products = `{"products": [{"id": "serum", "price": 9, "floor": 1}]}`
  expect refusal([products, sale], 2) == "accepted"
  expect refusal([products], 2) == "none of the files has any promotions"
  expect refusal([sale.replace(`"products": ["serum"], `, "")], 2)
    == "none of the files has any products"
}

test "a built basket that costs too much to add up is refused" {
  // Seven of these cost the most that fits in 64 bits.
  gold = `{"products": [{"id": "gold", "price": 13176245766935394.01, "floor": 0}]}`
  expect refusal([shop, gold, sale], 7) == "accepted"
  expect refusal([shop, gold, sale], 8) == `basket "8 × gold": costs too much to add up`
  expect refusal([shop, gold.replace(".01", ".02"), sale], 7)
    == `basket "7 × gold": costs too much to add up`
}

test "a value that's out of range or misspelled is refused with its place" {
  (good, bad, place) = each(
    ("329.9", "329.999", "products[0].price"),
    ("199", "-1", "products[0].floor"),
    (`"serum": 2`, `"serum": 0`, "baskets[0].items"),
    (`"pair"`, `" "`, "baskets[0].id"),
    (`"pair"`, `"a\u001b[2J"`, "baskets[0].id"),
    (`"groups"`, `"group"`, `"promotions[0]": line 3: group`),
    (`"flash"`, `"flush"`, "promotions[0].kind"),
    (`"off_each": 30`, `"percent_off": 100.01`, "promotions[0].discount"),
    (`"off_each": 30`, `"off_each": 30, "off_total": 5`, "promotions[0].discount"),
    (`"off_each": 30`, `"off_every": {"spend": 0, "off": 5}`, "promotions[0].discount"),
  )
  expect refusal_with(good, bad).contains(place)
}

fn object(fields: Str) -> Text { "\{{fields}}" }
fn quoted(names: [Text]) -> Text { names.map(name => "'{name}'").join(", ") }
fn decimal(hundredths: Int) -> Text { "{hundredths / 100}.{(hundredths % 100).zero_pad(2)}" }

fn window_fields(window: Window) -> Text {
  "'starts': '1970-01-01 08:00:{window.start.zero_pad(2)}', "
    + "'ends': '1970-01-01T00:00:{window.end.zero_pad(2)}Z'"
}

fn promotion_fields(promotion: Promotion) -> Text {
  discount = object(match promotion.discount {
    :percent_off(points) => "'percent_off': {decimal(points)}"
    :off_each(amount) => "'off_each': {decimal(amount)}"
    :price_each(amount) => "'price_each': {decimal(amount)}"
    :off_total(amount) => "'off_total': {decimal(amount)}"
    :off_every(spend, off) =>
      "'off_every': " + object("'spend': {decimal(spend)}, 'off': {decimal(off)}")
  })

  products = if promotion.products is some(ids) { "'products': [{quoted(ids)}], " } else { "" }
  "'id': '{promotion.id}', 'kind': '{promotion.kind.name}', {window_fields(promotion.window)}, "
    + "'groups': [{quoted(promotion.groups)}], {products}"
    + "'min_spend': {decimal(promotion.min_spend)}, 'discount': {discount}"
}

// Writes the festival as eight files, with half of one list in each.
fn files_of(festival: Festival) -> List<Text> {
  deals = festival.best_deals.map(deal => {
    "'id': '{deal.id}', 'basket': '{deal.basket_id}', 'price': {decimal(deal.price)}, "
      + window_fields(deal.window)
  })

  baskets = festival.baskets.map(basket => {
    items = basket.lines.map(line => "'{line.product.id}': {line.quantity}").join(", ")
    "'id': '{basket.id}', 'items': {object(items)}"
  })

  products = festival.products.map(product => {
    "'id': '{product.id}', 'price': {decimal(product.price)}, 'floor': {decimal(product.floor)}"
  })

  promotions = festival.promotions.map(promotion_fields)
  halves("best_deals", deals)
    + halves("promotions", promotions)
    + halves("baskets", baskets)
    + halves("products", products)
}

fn halves(list: Str, entries: [Text]) -> List<Text> {
  middle = entries.size / 2
  [entries[..middle], entries[middle..]].map(
    half => object("'{list}': [{half.map(fields => object(fields)).join(", ")}]").replace("'", "\"")
  )
}

test "a festival that's spread over several files is read back whole, and in order" (seed: u64) {
  festival = some_festival(seed)
  files = files_of(festival)
  texts = files.map(text => text[..])
  has_fraction = festival.promotions.any(promotion => promotion.discount is :percent_off(1..=99))
  expect refusal(texts).ends_with(fraction_refusal) == has_fraction
  if not has_fraction { expect read_texts(texts) == festival }
}
