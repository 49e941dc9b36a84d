import ./festival { Line }
import ./model { model_tried, some_top_up_festival }
import ./samples { mask, one_serum, promotion, serum, window }

type Start = Int where -4 <= it < 4
type Length = Int where 1 <= it <= 4

test "the peak is the one that's found by counting at every second" (spans: [(Start, Length)]) {
  windows = spans.map(((start, length)) => window(start, start + length))
  var counted = List<Peak>()
  for second in -4..8 {
    count = windows.count(each => each.start <= second < each.end)
    if count > 0 { counted.push(Peak { count, second }) }
  }

  expect peak_of(windows) == counted.min_by(each => (-each.count, each.second))
}

const gift_set = Basket {
  id: "gift set",
  lines: [Line { product: serum, quantity: 1 }, Line { product: mask, quantity: 2 }],
}

// None of these can be combined, or even used, and they count all the same.
fn coupons(count: Size, during: Window, products: List<Text>? = none) -> List<Promotion> {
  List.filled_by(count, i => {
    plain = promotion("c{i}", during, :off_total(1), :coupon)
    Promotion { ..plain, products, groups: ["shop"], min_spend: 1_000_000 }
  })
}

fn warnings_with(baskets: [Basket], promotions: [Promotion]) -> List<Text> {
  of(Festival { products: [mask, serum], baskets, promotions })
}

fn warning(id: Str, count: Int, clock: Str) -> Text {
  "\"{id}\" has {count} promotions open at 1970-01-01 {clock}, so this may take long"
}

test "21 promotions for one second get a warning, and 20 don't" {
  twenty = coupons(20, window(0, 10))
  expect warnings_with([gift_set], twenty + coupons(20, window(10, 20))).is_empty()
  expect warnings_with([gift_set], twenty + coupons(1, window(9, 20)))
    == [warning("gift set", 21, "08:00:09")]
}

test "a basket has one warning, for the first second with its highest count" {
  promotions = coupons(27, window(8, 9)) + coupons(21, window(0, 2)) + coupons(27, window(4, 6))
  expect warnings_with([gift_set], promotions) == [warning("gift set", 27, "08:00:04")]
}

test "a promotion counts once if it covers any of the basket, and otherwise not at all" {
  promotions = coupons(11, window(0, 9), ["serum", "mask"]) + coupons(10, window(0, 9), ["mask"])
  expect warnings_with([one_serum, gift_set], promotions) == [warning("gift set", 21, "08:00:00")]
}

test "the warnings are in the order of the baskets, with the added ones last" {
  promotions = coupons(22, window(0, 2), ["mask"]) + coupons(21, window(5, 9), ["serum"])
  expect warnings_with([one_serum], promotions)
    == [warning("one", 21, "08:00:05"), warning("mask (in no basket)", 22, "08:00:00")]
}

test "top-ups warn of each sample, and then of one built basket" {
  promotions = coupons(11, window(0, 9), ["serum"]) + coupons(10, window(4, 9), ["mask"])
  festival = Festival { products: [mask, serum], baskets: [one_serum, gift_set], promotions }
  expect of_top_ups(festival, 1) == [warning("gift set", 21, "08:00:04")]
  expect of_top_ups(festival, 10)
    == [warning("gift set", 21, "08:00:04"), warning("1 × mask + 1 × serum", 21, "08:00:04")]
}

test "top-ups warn of a product alone before a pair, and of no added basket" {
  promotions = coupons(21, window(0, 9), ["serum"])
  festival = Festival { products: [mask, serum], baskets: [], promotions }
  expect of_top_ups(festival, 3) == [warning("1 × serum", 21, "08:00:00")]
}

test "the built basket that's warned of is the first of them all by rank" (seed: u64) {
  most_units = each(1, 2, 4)
  plain = Festival { ..some_top_up_festival(seed), baskets: [] }
  promotions = plain.promotions.flat_map(promotion => List.filled(11, promotion))
  all = model_tried(plain, most_units).filter_map(basket => warning_for(basket, promotions))
  expect of_top_ups(Festival { ..plain, promotions }, most_units) == all.first_items(1)
}
