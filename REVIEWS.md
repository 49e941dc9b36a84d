# Reviews

## 2027-01-08, at 3637bb1
**No bug was found.**

### What was tried
- 1,500 random festivals, each run plain, with `--top-up` (1 to 4), with `--product` and with both. A separate model, which prices every allowed subset at every second, gave the same exit code and the same whole report, spacing aside, in all 6,000 runs. They had ties, free products, one-fen amounts, several groups, mixed offsets, endings with 59 seconds, and two files.
- About 65 odd times: 24:00, a 60th second, leap days, the years 0000 and 9999, ranges, bad offsets, full-width text and a zero byte. `TZ` changes nothing.
- Odd files: repeated keys, nulls, exponents, amounts at the 64-bit limit, a byte order mark, GBK, UTF-16, deep nesting, a basket of 300 lines, a file cut short, one given twice, and a pipe.
- Odd options, a full or closed standard output and standard error, a link to the program, and 10,000 products with 30,000 promotions (6 s).

### For the owner to decide
Each of these was seen, and follows a ticket, README.md or NOTES.md, but could hurt a user. Unless it says otherwise, a product costs ¥100 with a floor of ¥80, and a sale takes ¥15 off each on 11 November 2026, so two sales together breach.

These exit with 0 and give no warning:
1. **An ending of `23:59` leaves out the day's last minute.** Beside a sale that starts at `23:59:30` it's clear, while an ending of `23:59:59` is a breach. A team may well mean the same by both.
2. **Some schedule notation is still read as an offset.** An ending of `2026-11-11 02:00+2`, meant as two days later, is 08:00 on the 11th, and misses a sale on the 12th, though `02:00+1` is refused. A start of `2026-11-11 10:00:00-12:00`, meant as a range, is 06:00 on the 12th, and misses a sale on the 11th. A ticket settled the second.
3. **An exclusive group holds across products.** Two products, each with its own sale in one group, never get both, so a best deal of ¥180 for the pair is clear. A checkout that allows one sale for each product charges ¥170.
4. **A best deal is only held against the basket that it names.** With a deal of ¥95 for one unit, and a coupon of ¥30 off ¥200, `--top-up 2` shows two units for ¥170 and no beaten deal.
5. **`"percent_off": 0.25` is a quarter of one percent.** A spreadsheet may export 25% that way, and 25% is a breach.
6. **A presale ends with its window.** One that ends on the 10th is never combined with a coupon on the 11th, so the window has to be when the balance is paid, and not the deposit. Only NOTES.md says so.
7. **Other baskets and orders aren't tried,** as README.md warns. ¥30 off the total is clear if two products are only sampled together, and breaches for either alone. ¥90 off ¥300 is clear with `--top-up 2`, and a breach with 3. README.md's example of two discounts in either order does change the verdict.

These exit with 1, and may be taken for false alarms:

8. **`--product` exits by the full report.** On the examples, `--product mask` prints "Found 0 breaches, and 0 periods…" and exits with 1, with no word of why. This is the open question in NOTES.md.
9. **Group names that look alike can stack.** `mall` beside `mall` with a no-break space (U+00A0) or a zero-width one (U+200B), or beside full-width `ｍａｌｌ`, is accepted as two groups. The report shows a breach that the checkout wouldn't allow.

These take long, on four cores, with 60 products, four shop-wide coupons, and everything open together and stacking:

10. **A long top-up gets no warning if no basket has over 20 promotions.** `--top-up 6` took 6 s with four promotions for each product, 22 s with five and 84 s with six. With eight it had printed nothing when it was stopped after 3 minutes, and at that rate needs over 20.
11. **A gift set soon becomes too slow,** though it's warned of. With four promotions for each product, a sample of five products took 2 s, and one of six 36 s. One of seven was stopped after 2 minutes, and at that rate one of ten needs weeks. README.md's "24 take about a second" held for one line. A basket of 24 products with one sale each took 2.6 s, and one of 28 took 47 s.
