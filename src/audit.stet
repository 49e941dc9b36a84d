// Checks a whole festival against its floors and its advertised best deals.
import ./festival { Basket, BestDeal, Festival }
import ./timeline { Period, Timeline }
import ./windows

pub data Audit {
  timelines: List<Timeline>,
  breaches: List<Breach>,     // in order of time
  undercuts: List<Undercut>,  // likewise
  unchecked: List<Text>,      // the products that are in no basket
}

// During the period, its combination takes this line of the basket below its floor.
pub data Breach { basket: Basket, line: Size, period: Period }

// During the period, its combination makes the basket cheaper than its advertised best deal.
pub data Undercut { deal: BestDeal, basket: Basket, period: Period }

pub fn Audit.of(festival: Festival) -> Audit {
  promotion_windows = festival.promotions.map(promotion => promotion.window)
  span = windows.span_of(promotion_windows + festival.best_deals.map(deal => deal.window))
    else panic("a festival with no promotions is refused as it's read")
  timelines = festival.baskets.map(basket => Timeline.of(basket, festival.promotions, span))
  breaches = timelines.flat_map(breaches_in).sorted_by(breach => breach.period.window.start)
  undercuts = festival.best_deals
    .flat_map(deal => undercuts_of(deal, timelines))
    .sorted_by(undercut => undercut.period.window.start)
  Audit { timelines, breaches, undercuts, unchecked: unchecked_products(festival) }
}

pub fn Audit.is_clear(self) -> Bool { @breaches.is_empty() and @undercuts.is_empty() }

fn breaches_in(timeline: Timeline) -> List<Breach> {
  var breaches = List<Breach>()
  for line, periods in timeline.by_line {
    for period in periods {
      if period.prices[line] < timeline.basket.lines[line].floor() {
        breaches.push(Breach { basket: copy timeline.basket, line, period })
      }
    }
  }

  breaches
}

fn undercuts_of(deal: BestDeal, timelines: [Timeline]) -> List<Undercut> {
  timeline = timelines.first_where(each => each.basket.id == deal.basket_id)
    else panic("a deal for an unknown basket is refused as it's read")
  timeline.total.filter(period => period.prices.sum() < deal.price).filter_map(period => {
    window = try period.window.overlap(deal.window)
    Undercut { deal, basket: timeline.basket, period: Period { ..period, window } }
  })
}

fn unchecked_products(festival: Festival) -> List<Text> {
  sampled = Set.of(festival.baskets.flat_map(basket => basket.lines.map(line => line.product.id)))
  festival.products.map(product => product.id).filter(id => not sampled.has(id))
}
