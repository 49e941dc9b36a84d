# Notes

## Open questions
None.

## Rules that must always hold
1. Promotions in the same exclusive group are never combined.
2. Every reported price can be reproduced in whole fen by applying the listed discounts in order.
3. An overlap of even one second is checked.
4. No breach is missed: no permitted combination makes a checked basket, or a cosmetic in it, cheaper than the lowest price that was found.
5. No discount raises a price or takes it below zero, and sharing out a coupon neither loses nor invents a fen.
6. A time is read as its team wrote it, or refused. It's never moved to a nearby one. By an ending with 59 seconds, a team means the whole of that second.
7. Exit code 0 means that every product was checked in at least one basket, that none fell below its floor there at any second, and that no best deal was beaten. That holds with `--product` too.
8. An ending written with 59 seconds covers that second, and never overlaps a window that starts at the next minute.
9. With `--top-up`, no tried basket, at any second, gets a product for less per unit than its row shows, and a shopper can get that row's price by its combination.
10. With `--top-up`, a second is in a product's listed times exactly when some tried basket can take it below its floor then.
11. Raising `--top-up` never raises a product's lowest price per unit, or drops a second from its times.
12. With `--product`, every timeline, row and finding that's shown has the same prices, times and combination as in the full report.
13. With `--product`, none of these is left out: the timelines and beaten best deals of the baskets that hold the product, the breaches of its own floor, and with `--top-up` its row and its worst breach.
14. Unless `UTC` or `GMT` comes before the sign, a minus after a date alone is never read as an offset, and nor is exactly `+1` to `+7`.
15. A percentage above 0 and below 1 is refused.
16. Swapping an ordinary space in a time for a full-width or no-break one changes neither the second that it means nor whether it's refused.
17. With `--product`, the exit code is the full report's. Exactly the runs that exit with 1 and show no finding say why, after the report. That changes neither the report nor the exit code, even if it can't be written.

## Other rules
- Discounts apply in one order: presales, then flash discounts, then coupons, and within a kind as they're listed. Other orders aren't tried.
- A minimum spend is judged after the earlier discounts.
- A best deal is a promise that a basket won't cost less than a stated price during a stated window. Matching the price doesn't beat it.
- A basket-wide coupon counts against a cosmetic's floor, by that cosmetic's share of it.
- A team may work west of UTC. So `2026-11-11T10:00-12:00`, `2026-11-11 10:00:00-12:00` and `2026-11-11 10:00-1200` are all 10:00 at UTC−12, which is 06:00 the next day in Beijing.
- A best deal can only name a basket from the files. If one of those has the name of an added or built basket, such as `mask (in no basket)`, both are checked, and the deal means the one from the files.
- A line breaches if it costs less than its floor times its quantity. The floor itself is allowed.
- A breach shows the combination that takes that line lowest, which needn't be the timeline's cheapest basket. Milder combinations that also breach aren't listed.
- Of two combinations with the same price, the shorter is shown, or else the one whose promotions apply earlier.
- A period lasts as long as its combination stays the same. Findings are listed by when they start, and then in the order of their baskets and lines, or of their best deals.
- With `--top-up`, a tie for a product's lowest price goes to the basket that ranks first, and then to its earliest period. Baskets rank by fewer units in all, then samples (in their order) before built ones, then fewer products, and then line by line: the product listed earlier, then the smaller quantity.
- With `--top-up`, the rows go from the smallest margin per unit, with ties in the order of the products, and the breaches follow the rows. Prices and margins per unit are compared exactly. A product that's never discounted shows its list price from the start of the timelines.
- Giving `--top-up` or `--product` twice is refused.
- The argument after `--product` is the id, even if it starts with a dash. An id that no product has is refused after any mistake in the files, and before any warning.
- Timelines run from the first start to the last end of any promotion or best deal.
- A best deal that's above the list price is beaten by the list price.
- An exclusive group holds for the whole basket, even if its promotions cover different products. A promotion may be in several groups.
- Ids and groups are matched exactly, including case and spaces. Two group names that differ only in the case of A to Z, or in ordinary, full-width or no-break spaces, are refused. That holds even within one promotion, or for promotions that are never open together.
- The warning of a long run is for each basket, added ones too, that has more than 20 promotions open at one second. With `--top-up`, it's for each such sample, and then for the first such built basket by rank. It changes neither the report nor the exit code, even if it can't be written.
- The first mistake in the input stops the run, with no report. That includes an unknown field or id, a repeated id or key, a floor above its price, an empty basket or product list, a window that doesn't end after it starts, a basket whose total overflows 64 bits, and files with no baskets or no promotions. With `--top-up` the files need products in place of baskets, and a built basket's total mustn't overflow either. That refusal names N units of the first product that's too dear.
- A time is refused if its year hasn't four digits or is 0000, its minutes or seconds haven't two, it isn't on the calendar (31 November, a 60th second), or it has a zone name such as CST or an offset beyond 14 hours.
- Only the year as it's written is limited, so `0001-01-01 00:00+14` is read, and shown as `0000-12-31 18:00:00`.
- Blanks are ignored around a time and before its month or day, as in `2026年 11月 11日`. Those are tabs, line breaks, and ordinary, full-width and no-break spaces.
- A presale has one window, which is when its price can be had. Deposits aren't followed from an earlier window.
