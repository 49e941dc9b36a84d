# Notes

## Open questions
SPEC.md is silent on these. Each has the answer that the program uses today.

- **Is the second that an ending names still part of the promotion?** No. One that ends at 20:00:00 doesn't overlap one that starts at 20:00:00, and one that ends at 23:59:59 stops a second before midnight. If the shop's checkout still honours that second, write the ending one second later.
- **In what order do discounts apply?** Presales, then flash discounts, then coupons, and within a kind as they're listed. Other orders aren't tried, so the order of the files can decide the verdict: on ¥300 with a floor of ¥200, 20% off and then ¥45 off is a breach at ¥195, and the other way round is clear at ¥204.
- **Is a minimum spend judged before or after the earlier discounts?** After. A platform that judges every coupon on the same starting price would allow more combinations.
- **What is "the advertised best deal"?** A promise that a basket won't cost less than a stated price during a stated window. Matching the price doesn't beat it.
- **Does a basket-wide coupon count against a cosmetic's floor?** Yes, by that cosmetic's share of it.
- **Should a product that's in no basket fail the run?** It doesn't. It's named at the end of the report, and the exit code can be 0 even if a promotion takes it below its floor. The alternatives are to refuse it, or to check one unit of it alone.
- **Are `mall` and `Mall ` the same exclusive group?** No, so their promotions are combined, which may report a breach that can't happen. Names that differ only in case or spaces could be refused.
- **How many promotions can stack on one basket?** The program assumes about 20 at most, and tries every combination. With many more it runs for minutes or hours, with no warning (README.md has timings).
- **Does any team work west of UTC?** The program assumes that one may. So `2026-11-11T10:00-12:00`, `2026-11-11 10:00:00-12:00` and `2026-11-11 10:00-1200` are read as 10:00 at UTC−12, which is 06:00 the next day in Beijing, though `2026-11-11 10:00-12:00` is refused as a range. If no team does, refusing every negative offset would be safer.

## Rules that must always hold
1. Promotions in the same exclusive group are never combined.
2. Every reported price can be reproduced in whole fen by applying the listed discounts in order.
3. An overlap of even one second is checked.
4. No breach is missed: no permitted combination makes a sample basket, or a cosmetic in it, cheaper than the lowest price that was found.
5. No discount raises a price or takes it below zero, and sharing out a coupon neither loses nor invents a fen.
6. A time is read as its team wrote it, or refused. It's never moved to a nearby one.

## Other rules
- A line breaches if it costs less than its floor times its quantity. The floor itself is allowed.
- A breach shows the combination that takes that line lowest, which needn't be the timeline's cheapest basket. Milder combinations that also breach aren't listed.
- Of two combinations with the same price, the shorter is shown, or else the one whose promotions apply earlier.
- A period lasts as long as its combination stays the same. Findings are listed by when they start, and then in the order of their baskets and lines, or of their best deals.
- Timelines run from the first start to the last end of any promotion or best deal.
- A best deal that's above the list price is beaten by the list price.
- An exclusive group holds for the whole basket, even if its promotions cover different products. A promotion may be in several groups.
- Ids and groups are matched exactly, including case and spaces.
- The first mistake in the input stops the run, with no report. That includes an unknown field or id, a repeated id or key, a floor above its price, an empty basket or product list, a window that doesn't end after it starts, a basket whose total overflows 64 bits, and having no baskets or no promotions.
- A time is refused if its year hasn't four digits, its minutes or seconds haven't two, it isn't on the calendar (31 November, a 60th second), or it has a zone name such as CST or an offset beyond 14 hours.
- Blanks are ignored around a time and before its month or day, as in `2026年 11月 11日`.
- A presale has one window, which is when its price can be had. Deposits aren't followed from an earlier window.
