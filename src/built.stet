// Builds the baskets that shoppers top up, which have one or two different products. There are too
// many to keep, so they come in batches, each no larger than the list of products.
import ./festival { Basket, Line, Product, Quantity }
import ./rules { is_built }

// The most units that a built basket has in all.
pub type MostUnits = Int where 1 <= it <= 10

// The baskets that differ only in their last product. `first` is the line before it, in a pair.
pub data Batch { first: Line?, last_quantity: Quantity }

pub spec fn is_in_batch(basket: Basket, batch: Batch, products: [Product]) -> Bool {
  last = basket.lines.last() else return false
  products.has(last.product) and last.quantity == batch.last_quantity and match batch.first {
    some(first) =>
      basket.lines.size == 2 and basket.lines[0] == first and first.product != last.product
    none => basket.lines.size == 1
  }
}

spec fn units_of(batch: Batch) -> Int { (batch.first?.quantity else 0) + batch.last_quantity }

spec fn fits(batch: Batch, products: [Product], most_units: Int) -> Bool {
  units_of(batch) <= most_units and if batch.first is some(first) { products.has(first.product) }
}

// Taking the batches in order gives the baskets by rank: fewer units, then fewer products, and then
// line by line, the product that's listed earlier and then the smaller quantity.
pub fn batches(products: [Product], most_units: MostUnits) -> List<Batch> {
  // The batches have every built basket, and no other.
  claim every basket: Basket {
    is_built(basket, products, most_units)
      == any batch in result { is_in_batch(basket, batch, products) }
  }

  var found = List<Batch>()
  for units in 1..most_units + 1 {
    invariant every batch: Batch { found.has(batch) == fits(batch, products, units - 1) }

    found.append(batches_with(units, products))
  }

  prove every basket: Basket {
    if is_built(basket, products, most_units) {
      any batch in found { is_in_batch(basket, batch, products) }
    }
  } by {
    spec first: Line? = if basket.lines.size == 2 { basket.lines[0] } else { none }
    spec batch = Batch { first, last_quantity: basket.lines[basket.lines.size - 1].quantity }
    prove found.has(batch) and is_in_batch(basket, batch, products)
  }

  found
}

// The batches whose baskets have exactly that many units.
fn batches_with(units: MostUnits, products: [Product]) -> List<Batch> {
  claim every batch: Batch {
    result.has(batch) == (units_of(batch) == units and fits(batch, products, units))
  }

  var found: List<Batch> = [Batch { first: none, last_quantity: units }]
  for product in products {
    spec before = found
    for quantity in 1..units {
      invariant every batch: Batch {
        found.has(batch)
          == (before.has(batch)
            or (units_of(batch) == units
              and batch.first is some(first)
              and first.product == product
              and first.quantity < quantity))
      }

      found.push(Batch { first: Line { product, quantity }, last_quantity: units - quantity })
    }
  }

  found
}

pub fn Batch.baskets(self, products: [Product]) -> List<Basket> {
  claim every basket in result { is_in_batch(basket, self, products) }
  claim every basket: Basket {
    if is_in_batch(basket, self, products) {
      any made in result { made.lines == basket.lines }
    }
  }

  lasts = products.map(product => Line { product, quantity: @last_quantity })
  first = @first else return lasts.map(only => basket_of([only]))
  lasts.filter(last => last.product != first.product).map(last => basket_of([first, last]))
}

fn basket_of(lines: [Line]) -> Basket {
  claim result.lines == lines

  Basket { id: lines.map(line => line.label()).join(" + "), lines }
}
