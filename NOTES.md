# Notes

## Open questions
SPEC.md is silent on these. Each has the answer that the program uses today.

- **Is the second that an ending names still part of the promotion?** No. One that ends at 20:00:00 doesn't overlap one that starts at 20:00:00, and one that ends at 23:59:59 stops a second before midnight. If the shop's checkout still honours that second, write the ending one second later.
- **In what order do discounts apply?** Presales, then flash discounts, then coupons, and within a kind as they're listed. Other orders aren't tried.
- **Is a minimum spend judged before or after the earlier discounts?** After. A platform that judges every coupon on the same starting price would allow more combinations.
- **What is "the advertised best deal"?** A promise that a basket won't cost less than a stated price during a stated window. Matching the price doesn't beat it.
- **Does a basket-wide coupon count against a cosmetic's floor?** Yes, by that cosmetic's share of it.

## Rules that must always hold
1. Promotions in the same exclusive group are never combined.
2. Every reported price can be reproduced in whole fen by applying the listed discounts in order.
3. An overlap of even one second is checked.
4. No breach is missed: no permitted combination makes a sample basket, or a cosmetic in it, cheaper than the lowest price that was found.
5. No discount raises a price or takes it below zero, and sharing out a coupon neither loses nor invents a fen.
6. A time is read as its team wrote it, or refused. It's never moved to a nearby one.
