// Writes an audit as text.
import decimal
import unicode
import ./audit { Audit }
import ./best_deals { Undercut }
import ./discounts { Discount, Fen, Offer }
import ./festival { Basket }
import ./priced_line { PricedLine }
import ./rules { after_all, is_reproducible }
import ./timeline { Period, Timeline }
import ./times
import ./top_up { Low, TopUpAudit }
import ./windows { Window }

pub fn text(audit: Audit) -> Text {
  proved require every breach in audit.breaches { is_reproducible(breach.period, breach.basket) }
  proved require every each in audit.undercuts { is_reproducible(each.period, each.basket) }

  sections: List<Text> = [
    section("PRICE TIMELINES", audit.timelines.map(timeline_text)),
    section("BREACHES OF THE FLOOR", audit.breaches.map(breach_text)),
  ]
  whole_report(sections, audit.breaches.size.with_noun("breach", "breaches"), audit.undercuts)
}

pub fn top_up_text(audit: TopUpAudit) -> Text {
  proved require every low in audit.lows {
    is_reproducible(low.cheapest.period, low.cheapest.basket)
  }

  proved require every each in audit.undercuts { is_reproducible(each.period, each.basket) }

  breached = audit.lows.filter(low => low.cheapest.is_breach())
  sections: List<Text> = [
    section("LOWEST PRICE OF EACH PRODUCT", [lows_text(audit.lows)]),
    section("WORST BREACH OF EACH PRODUCT", breached.map(worst_breach_text)),
  ]
  count = breached.size.with_noun("product", "products")
  whole_report(sections, "{count} below the floor", audit.undercuts)
}

// Puts the sections among the parts that every report has. `breaches` counts them in the last line.
fn whole_report(take sections: List<Text>, breaches: Str, undercuts: [Undercut]) -> Text {
  proved require every each in undercuts { is_reproducible(each.period, each.basket) }

  periods = undercuts.size.with_noun("period", "periods")
  var parts: List<Text> = [
    "Times are Beijing time (+08:00). A period stops as its \"until\" second begins.\n",
  ]
  parts.append(sections)
  parts.push(section("BEST DEALS THAT ARE BEATEN", undercuts.map(undercut_text)))
  parts.push("Found {breaches}, and {periods} in which a best deal is beaten.\n")
  parts.join("\n")
}

fn section(title: Str, entries: [Text]) -> Text {
  body = if entries.is_empty() { "None.\n" } else { entries.join("\n") }
  "{title}\n\n{body}"
}

fn timeline_text(timeline: Timeline) -> Text {
  var rows: List<List<Text>> = [["from", "until", "lowest", "combination"]]
  for period in timeline.total {
    rows.push([
      times.beijing_text(period.window.start),
      times.beijing_text(period.window.end),
      yuan(period.prices.sum()),
      combination_text(period.combination),
    ])
  }

  table_text = unicode.format_table(rows, [:left, :left, :right])
  "{basket_text(timeline.basket)}\n{indented(table_text)}"
}

fn lows_text(lows: [Low]) -> Text {
  var rows: List<List<Text>> = [
    ["line", "lowest", "floor", "margin", "from", "basket", "combination"],
  ]
  for low in lows { rows.push(low_row(low.cheapest)) }
  indented(unicode.format_table(rows, [:left, :right, :right, :right]))
}

fn low_row(cheapest: PricedLine) -> List<Text> {
  [
    cheapest.item().label(),
    yuan(cheapest.price()),
    yuan(cheapest.item().floor()),
    signed_yuan(cheapest.margin()),
    times.beijing_text(cheapest.period.window.start),
    cheapest.basket.id,
    combination_text(cheapest.period.combination),
  ]
}

fn worst_breach_text(low: Low) -> Text {
  proved require is_reproducible(low.cheapest.period, low.cheapest.basket)

  heading = "In some basket, {low.cheapest.item().product.id} is below its floor:\n"
  breach_text(low.cheapest)
    + indented(heading + indented(low.below_floor.map(window_text).join("")))
}

fn breach_text(breach: PricedLine) -> Text {
  proved require is_reproducible(breach.period, breach.basket)

  // The sentence gives a price of the period whose table follows it.
  claim before finding_text(sentence, _, period) {
    period == breach.period and sentence.contains(costs_text(period.prices[breach.line]))
  }

  line = breach.item()
  price = breach.price()
  finding = "In \"{breach.basket.id}\", {line.label()} {costs_text(price)}, "
    + "which is {yuan(line.floor() - price)} below its floor of {yuan(line.floor())}.\n"
  finding_text(finding, breach.basket, breach.period)
}

fn undercut_text(undercut: Undercut) -> Text {
  proved require is_reproducible(undercut.period, undercut.basket)
  claim before finding_text(sentence, _, period) {
    period == undercut.period and sentence.contains(costs_text(period.prices.sum()))
  }

  deal = undercut.deal
  price = undercut.period.prices.sum()
  finding = "\"{deal.basket_id}\" {costs_text(price)}, which is {yuan(deal.price - price)} "
    + "below the {yuan(deal.price)} advertised as \"{deal.id}\".\n"
  finding_text(finding, undercut.basket, undercut.period)
}

fn costs_text(price: Fen) -> Text { "costs {yuan(price)}" }

fn finding_text(finding: Str, basket: Basket, period: Period) -> Text {
  proved require is_reproducible(period, basket)

  // The table is for the same period as the sentence, and both are in the text.
  claim before working(tabled_basket, tabled) { tabled_basket == basket and tabled == period }
  claim before indented(body) { last working(_, _) returned rows and body == finding + rows }
  claim last indented(_) returned body and result.ends_with(body)

  window_text(period.window) + indented(finding + working(basket, period))
}

// A table of each line's price after each discount, so that a reader can check it by hand.
fn working(basket: Basket, period: Period) -> Text {
  proved require is_reproducible(period, basket)

  // It has a row for each discount, and the last row shows the period's prices and their total.
  claim before unicode.format_table(rows: cells) {
    cells.size == period.combination.size + 2
      and cells[cells.size - 1][2..] == price_cells(period.prices)
  }

  var prices = basket.list_prices()
  var heading: List<Text> = ["after", "discount"], alignments: List<unicode.Align> = [:left, :left]
  heading.append(basket.lines.map(line => line.label()) + ["total"])
  alignments.grow_to(heading.size, :right)

  var rows: List<List<Text>> = [heading, working_row("(list price)", "", prices)]
  for done, offer in period.combination {
    invariant after_all(period.combination[done..], prices) == period.prices

    prices = offer.apply(prices)
    rows.push(working_row(offer.id, terms_text(offer), prices))
  }

  unicode.format_table(rows, alignments)
}

fn working_row(id: Str, terms: Str, prices: [Fen]) -> List<Text> {
  var row: List<Text> = [id, terms]
  row.append(price_cells(prices))
  row
}

fn price_cells(prices: [Fen]) -> List<Text> { prices.map(yuan) + [yuan(prices.sum())] }

fn terms_text(offer: Offer) -> Text {
  discount = discount_text(offer.discount)
  if offer.min_spend == 0 { discount } else { "{discount} on {yuan(offer.min_spend)} or more" }
}

fn discount_text(discount: Discount) -> Text {
  match discount {
    :percent_off(points) => "{decimal.text(points, 2).without_trailing_zeros()}% off"
    :off_each(amount) => "{yuan(amount)} off each"
    :price_each(amount) => "{yuan(amount)} each"
    :off_total(amount) => "{yuan(amount)} off"
    :off_every(spend, amount) => "{yuan(amount)} off every {yuan(spend)}"
  }
}

fn window_text(window: Window) -> Text {
  seconds = window.end - window.start
  length = [(seconds / 3_600, "h"), (seconds / 60 % 60, "min"), (seconds % 60, "s")]
    .filter(((count, _)) => count > 0)
    .map(((count, unit)) => "{count} {unit}")
    .join(" ")
  "{times.beijing_text(window.start)} until {times.beijing_text(window.end)} ({length})\n"
}

fn basket_text(basket: Basket) -> Text {
  items = basket.lines.map(line => line.label()).join(", ")
  "{basket.id}: {items}, list price {yuan(basket.list_prices().sum())}"
}

fn combination_text(combination: [Offer]) -> Text {
  if combination.is_empty() { return "(list price)" }
  combination.map(offer => offer.id).join(" + ")
}

fn yuan(amount: Fen) -> Text { "¥{amount / 100}.{(amount % 100).zero_pad(2)}" }

fn signed_yuan(amount: Int) -> Text {
  if amount < 0 { "-{yuan(-amount)}" } else { yuan(amount) }
}

fn indented(lines: Str) -> Text { lines.lines().map(line => "  {line}\n").join("") }
