// Checks a whole festival.
import ./festival { Festival }
import ./timeline { Timeline }
import ./windows

pub data Audit { timelines: List<Timeline> }

pub fn Audit.of(festival: Festival) -> Audit {
  span = windows.span_of(festival.promotions.map(promotion => promotion.window))
    else panic("a festival with no promotions is refused as it's read")
  timelines = festival.baskets.map(basket => Timeline.of(basket, festival.promotions, span))
  Audit { timelines }
}
