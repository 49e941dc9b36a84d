// Checks a whole festival against its floors.
import ./festival { Basket, Festival }
import ./timeline { Period, Timeline }
import ./windows

pub data Audit {
  timelines: List<Timeline>,
  breaches: List<Breach>,  // in order of time
  unchecked: List<Text>,   // the products that are in no basket
}

// During the period, its combination takes this line of the basket below its floor.
pub data Breach { basket: Basket, line: Size, period: Period }

pub fn Audit.of(festival: Festival) -> Audit {
  span = windows.span_of(festival.promotions.map(promotion => promotion.window))
    else panic("a festival with no promotions is refused as it's read")
  timelines = festival.baskets.map(basket => Timeline.of(basket, festival.promotions, span))
  breaches = timelines.flat_map(breaches_in).sorted_by(breach => breach.period.window.start)
  Audit { timelines, breaches, unchecked: unchecked_products(festival) }
}

pub fn Audit.is_clear(self) -> Bool { @breaches.is_empty() }

fn breaches_in(timeline: Timeline) -> List<Breach> {
  var breaches = List<Breach>()
  for line, periods in timeline.by_line {
    for period in periods {
      if period.prices[line] < timeline.basket.lines[line].floor() {
        breaches.push(Breach { basket: copy timeline.basket, line, period })
      }
    }
  }

  breaches
}

fn unchecked_products(festival: Festival) -> List<Text> {
  sampled = Set.of(festival.baskets.flat_map(basket => basket.lines.map(line => line.product.id)))
  festival.products.map(product => product.id).filter(id => not sampled.has(id))
}
