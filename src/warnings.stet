// Says which baskets may make a run long, without trying any combination.
import ./built { MostUnits }
import ./festival { Basket, Festival, Promotion }
import ./times { Second }
import ./windows { Window }

const most_without_warning = 20

// The most windows that are open together, and the first second at which that many are.
data Peak { count: Int, second: Second }

// Returns a warning for each basket that has too many promotions open at once, in their order.
pub fn of(festival: Festival) -> List<Text> {
  festival.all_baskets().filter_map(basket => warning_for(basket, festival.promotions))
}

// Likewise for the samples, and then for just the first such built basket by rank.
pub fn of_top_ups(festival: Festival, most_units: MostUnits) -> List<Text> {
  var found = festival.baskets.filter_map(basket => warning_for(basket, festival.promotions))

  // Quantities don't change the count, so the first such basket has one unit of each product.
  for batch in built.batches(festival.products, min(most_units, 2)) {
    for basket in batch.baskets(festival.products) {
      if warning_for(basket, festival.promotions) is some(warning) {
        found.push(warning)
        return found
      }
    }
  }

  found
}

fn warning_for(basket: Basket, promotions: [Promotion]) -> Text? {
  windows = promotions.filter_map(each => if each.covers_any(basket) { each.window } else { none })
  peak = try peak_of(windows)
  if peak.count <= most_without_warning { return none }
  "\"{basket.id}\" has {peak.count} promotions open at {times.beijing_text(peak.second)}, "
    + "so this may take long"
}

fn peak_of(windows: [Window]) -> Peak? {
  // At each second the closings sort first, so windows that only touch aren't counted together.
  changes = windows.map(window => (window.end, -1)) + windows.map(window => (window.start, 1))
  var peak: Peak? = none, count = 0
  for (second, change) in changes.sorted() {
    count += change
    if count > (peak?.count else 0) { peak = Peak { count, second } }
  }

  peak
}
