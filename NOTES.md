# Notes

## Open questions
None.

## Rules that must always hold
1. Promotions in the same exclusive group are never combined.
2. Every reported price is one that a shopper can get, and can be reproduced in whole fen by applying the listed discounts in order.
3. No breach is missed, even in an overlap of one second. No allowed combination makes a checked basket, or a product in it, cheaper than the lowest price that was found.
4. With `--top-up`, no tried basket ever gets a product for less per unit than its row shows, and its listed times are exactly the seconds at which one can take it below its floor. So raising N never raises that price, or drops a second.
5. No discount raises a price or takes it below zero, and sharing out a coupon neither loses nor invents a fen.
6. A time is read as its team wrote it, or refused, and is never moved to a nearby one. An ending with 59 seconds covers that second and none of the next minute. Unless `UTC` or `GMT` comes before the sign, a minus after a date alone is never an offset, and nor is exactly `+1` to `+7`. Whether a space is ordinary, full-width or no-break makes no difference.
7. A percentage above 0 and below 1 is refused.
8. The exit code is the full report's, even with `--product`. So 0 means that every product was checked in at least one basket, that none fell below its floor there at any second, and that no best deal was beaten. Exactly the runs that exit with 1 and show no finding say why, after the report.
9. `--product` shows all that the full report has about the product, with the same prices, times and combinations.
10. A warning, or the line that explains the exit code, changes neither the report nor the exit code, even if it can't be written.

## Other rules

### Findings
- A line breaches if it costs less than its floor times its quantity, once its share of any basket-wide coupon is taken off. Matching a floor, or a best deal's price, is allowed.
- A best deal that's above the list price is beaten by the list price.
- If a sample has the name of an added or built basket, such as `mask (in no basket)`, both are checked, and a best deal means the sample.

### The report
- Timelines run from the first start to the last end of any promotion or best deal.
- A breach shows the combination that takes its line lowest, which needn't be the timeline's cheapest basket. Milder combinations that also breach aren't listed.
- Of two combinations with the same price, the shorter is shown, or else the one whose promotions apply earlier.
- Findings that start together are in the order of their baskets and lines, or of their best deals.
- With `--top-up`, baskets rank by fewer units in all, then samples (in their order) before built ones, then fewer products, and then line by line: the product listed earlier, then the smaller quantity. The built basket that's warned of is the first by rank that needs it.
- A tie for a product's lowest price goes to the basket that ranks first, and then to its earliest period. So a product that's never discounted shows its list price from the start of the timelines.
- Prices and margins per unit are compared exactly. Rows with the same margin are in the order of the products, and the worst breaches are in the order of the rows.

### Reading and refusing
- The first mistake in the input stops the run, with no report. That includes an unknown field or id, a repeated id or key, a floor above its price, an empty basket or product list, a window that doesn't end after it starts, a basket whose total overflows 64 bits, and files with no promotions or, without `--top-up`, no baskets.
- With `--top-up`, a built basket's total mustn't overflow either. That refusal names N units of the first product that's too dear.
- Ids are matched exactly, including case and spaces. Two spellings of a group are refused even within one promotion, or in promotions that are never open together.
- A time is refused if its year hasn't four digits, its minutes or seconds haven't two, it isn't on the calendar (31 November, a 60th second), or it has a zone name such as CST or an offset beyond 14 hours. The limits on the year apply as it's written, so `0001-01-01 00:00+14` is read, and shown as `0000-12-31 18:00:00`.
- Spaces, tabs and line breaks are ignored around a time and before its month or day, as in `2026年 11月 11日`.
- Giving `--top-up` or `--product` twice is refused.
- The argument after `--product` is the id, even if it starts with a dash. An id that no product has is refused after any mistake in the files, and before any warning.
