// Writes an audit as text.
import unicode
import ./audit { Audit }
import ./discounts { Fen, Offer }
import ./festival { Basket }
import ./timeline { Timeline }
import ./times

pub fn text(audit: Audit) -> Text {
  sections = [
    "Times are Beijing time (+08:00). A period stops as its \"until\" second begins.\n",
    section("PRICE TIMELINES", audit.timelines.map(timeline_text)),
  ]
  sections.join("\n")
}

fn section(title: Str, entries: [Text]) -> Text { "{title}\n\n{entries.join("\n")}" }

fn timeline_text(timeline: Timeline) -> Text {
  var rows: List<List<Text>> = [["from", "until", "lowest", "combination"]]
  for period in timeline.total {
    rows.push([
      times.beijing_text(period.window.start),
      times.beijing_text(period.window.end),
      yuan(period.prices.sum()),
      combination_text(period.combination),
    ])
  }

  table_text = unicode.format_table(rows, [:left, :left, :right])
  "{basket_text(timeline.basket)}\n{indented(table_text)}"
}

fn basket_text(basket: Basket) -> Text {
  items = basket.lines.map(line => "{line.quantity} × {line.product.id}").join(", ")
  "{basket.id}: {items}, list price {yuan(basket.list_prices().sum())}"
}

fn combination_text(combination: [Offer]) -> Text {
  if combination.is_empty() { return "(list price)" }
  combination.map(offer => offer.id).join(" + ")
}

fn yuan(amount: Fen) -> Text { "¥{amount / 100}.{(amount % 100).zero_pad(2)}" }

fn indented(lines: Str) -> Text { lines.lines().map(line => "  {line}\n").join("") }
