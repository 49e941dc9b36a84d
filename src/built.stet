// Builds the baskets that shoppers top up, which have one or two different products. There are too
// many to keep, so they come in batches, each no larger than the list of products.
import ./festival { Basket, Line, Product, Quantity }

// The most units that a built basket has in all.
pub type MostUnits = Int where 1 <= it <= 10

// The baskets that differ only in their last product. `first` is the line before it, in a pair.
pub data Batch { first: Line?, last_quantity: Quantity }

// Taking the batches in order gives the baskets by rank: fewer units, then fewer products, and then
// line by line, the product that's listed earlier and then the smaller quantity.
pub fn batches(products: [Product], most_units: MostUnits) -> List<Batch> {
  var found = List<Batch>()
  for units in 1..=most_units {
    found.push(Batch { first: none, last_quantity: units })
    for product in products {
      for quantity in 1..units {
        found.push(Batch { first: Line { product, quantity }, last_quantity: units - quantity })
      }
    }
  }

  found
}

pub fn Batch.baskets(self, products: [Product]) -> List<Basket> {
  lasts = products.map(product => Line { product, quantity: @last_quantity })
  first = @first else return lasts.map(only => basket_of([only]))
  lasts.filter(last => last.product != first.product).map(last => basket_of([first, last]))
}

fn basket_of(lines: [Line]) -> Basket {
  Basket { id: lines.map(line => line.label()).join(" + "), lines }
}
