# Reviews

## 2027-01-08, at 3637bb1
**No bug was found.**

### What was tried
- 1,500 random festivals, each run plain, with `--top-up` (1 to 4), with `--product` and with both. A separate model, which prices every allowed subset at every second, gave the same exit code and the same whole report, spacing aside, in all 6,000 runs. They had ties, free products, one-fen amounts, several groups, mixed offsets, endings with 59 seconds, and two files.
- About 65 odd times: 24:00, a 60th second, leap days, the years 0000 and 9999, ranges, bad offsets, full-width text and a zero byte. `TZ` changes nothing.
- Odd files: repeated keys, nulls, exponents, amounts at the 64-bit limit, a byte order mark, GBK, UTF-16, deep nesting, a basket of 300 lines, a file cut short, one given twice, and a pipe.
- Odd options, a full or closed standard output and standard error, a link to the program, and 10,000 products with 30,000 promotions (6 s).

### For the owner to decide
Each of these was seen, and follows a ticket, README.md or NOTES.md, but could hurt a user. Unless it says otherwise, a product costs ¥100 with a floor of ¥80, and a sale takes ¥15 off each on 11 November 2026, so two sales together breach.

These exit with 0 and give no warning:
1. **An ending of `23:59` leaves out the day's last minute.** Beside a sale that starts at `23:59:30` it's clear, while an ending of `23:59:59` is a breach. A team may well mean the same by both.
2. **Some schedule notation is still read as an offset.** An ending of `2026-11-11 02:00+2`, meant as two days later, is 08:00 on the 11th, and misses a sale on the 12th, though `02:00+1` is refused. A start of `2026-11-11 10:00:00-12:00`, meant as a range, is 06:00 on the 12th, and misses a sale on the 11th. A ticket settled the second.
3. **An exclusive group holds across products.** Two products, each with its own sale in one group, never get both, so a best deal of ¥180 for the pair is clear. A checkout that allows one sale for each product charges ¥170.
4. **A best deal is only held against the basket that it names.** With a deal of ¥95 for one unit, and a coupon of ¥30 off ¥200, `--top-up 2` shows two units for ¥170 and no beaten deal.
5. **`"percent_off": 0.25` is a quarter of one percent.** A spreadsheet may export 25% that way, and 25% is a breach.
6. **A presale ends with its window.** One that ends on the 10th is never combined with a coupon on the 11th, so the window has to be when the balance is paid, and not the deposit. Only NOTES.md says so.
7. **Other baskets and orders aren't tried,** as README.md warns. ¥30 off the total is clear if two products are only sampled together, and breaches for either alone. ¥90 off ¥300 is clear with `--top-up 2`, and a breach with 3. README.md's example of two discounts in either order does change the verdict.

These exit with 1, and may be taken for false alarms:

8. **`--product` exits by the full report.** On the examples, `--product mask` prints "Found 0 breaches, and 0 periods…" and exits with 1, with no word of why. This is the open question in NOTES.md.
9. **Group names that look alike can stack.** `mall` beside `mall` with a no-break space (U+00A0) or a zero-width one (U+200B), or beside full-width `ｍａｌｌ`, is accepted as two groups. The report shows a breach that the checkout wouldn't allow.

These take long, on four cores, with 60 products, four shop-wide coupons, and everything open together and stacking:

10. **A long top-up gets no warning if no basket has over 20 promotions.** `--top-up 6` took 6 s with four promotions for each product, 22 s with five and 84 s with six. With eight it had printed nothing when it was stopped after 3 minutes, and at that rate needs over 20.
11. **A gift set soon becomes too slow,** though it's warned of. With four promotions for each product, a sample of five products took 2 s, and one of six 36 s. One of seven was stopped after 2 minutes, and at that rate one of ten needs weeks. README.md's "24 take about a second" held for one line. A basket of 24 products with one sale each took 2.6 s, and one of 28 took 47 s.

## 2027-01-08, second review, at d26720d
**No bug was found.** This one looked where the first didn't, and the first one's list still stands.

### What was tried
- 1,500 random festivals with odd ids (Chinese, accents, emoji, quotes, and the report's own words), baskets of up to 24 lines, and amounts up to the 64-bit limit, with and without each option. All 9,678 findings' tables replayed to the fen in a separate model, and their rows were of equal width on a terminal. Exactly the festivals that overflow were refused. 300 were run again on one core, with the same output.
- 6,000 mistyped copies of the example files. None caused a panic, no broken JSON was accepted, and each refusal was one line with no report.
- By hand: two documents in a file, one inside another, two discounts in one promotion, keys repeated through escapes, huge exponents, more schedule notation, ids such as `--help` or not in UTF-8, and a sample with an added basket's name under `--product`.
- Trouble during a run: signals, a pause of 35 s, the C helper killed or missing, a slow input pipe, a non-blocking output pipe, and 24 runs at once. None gave 0 or 1 without the whole report. A killed helper gives 101, which README.md doesn't list.

### For the owner to decide
As above, each was seen and follows the tickets or notes, and the product and the sales are the same.

These exit with 0 and give no warning:

12. **Minimum spends are judged one after another.** Two stacking coupons of ¥15 off ¥100 give ¥85, since the first takes the basket below the second's minimum. A checkout that judges both on the starting price (平行优惠) charges ¥70. A ticket settled this, but it's worth checking for each platform.
13. **A date that's exported with `0:00` ends a day early.** A sale from `2026/11/1 0:00` to `2026/11/11 0:00` is clear beside one on the 11th, while the same dates alone are a breach. A spreadsheet may add that time by itself.
14. **A wrong year isn't noticed.** A sale left at `2025-11-11` from last year's file overlaps nothing. The only sign is a timeline that's a year long.
15. **A range of days can be read as an offset,** as in item 2. A sale from `2026-11-10` to `2026-11-10 -1112`, meant as up to 12 November, stops at 19:12 on the 11th and misses a sale on the 12th. No zone has the offset −11:12.
16. **The order of the keys in a sample's `items` can change the verdict,** by one fen. Beside a second ¥100 product and with ¥40.01 off the total, the product costs ¥80.00 if it's listed first, and ¥79.99 if it's second. Tools that sort JSON keys change that order.

This exits with 2:

17. **A full-width space around a time is refused,** though NOTES.md says that blanks there are ignored, and it counts as a blank in an id and as a space in a group. `"2026-11-11　"` is said not to "begin with a date such as 2026-11-11", which is hard to act on. A no-break space does the same.

These take long, on a machine with four cores, and give no warning:

18. **Many samples just under the warning's threshold.** Take 60 products with four stacking promotions each, three shop-wide coupons and 22 daily sales, so that a sample of four products has 20 open at most. 16 such samples took 48 s. 160 were stopped after 5½ minutes, and at that rate need 8.
19. **`--top-up` with many promotions, even if few are open together.** README.md calls thousands quick, which held without the option. 60 products under 2,000 shop-wide sales that never overlap took 2 s plain, and 171 s with `--top-up 6` (3 s for 100 sales, and 21 s for 500). With four one-day sales for each product, `--top-up 2` took 4 s for 500 products and 34 s for 1,000, so twice the products can take eight times as long.
