# Festival Discount Overlap Finder

Finds the moments in a shopping festival when overlapping promotions push a cosmetic's price below its floor, and shows the combination responsible. It prints each sample basket's price timeline, the breaches, and the moments when an advertised best deal is beaten. With [`--top-up`](#top-ups), it also tries the baskets that shoppers top up, and answers by product. With [`--product`](#one-product), it shows only one product's part of either report.

It needs Linux with glibc, and a C compiler to build. Keep `main.foreign` beside the program.

    stet build
    tmp/main examples/shop.json examples/promotions.json

In that example, a flash sale that was entered in UTC opens one second before the presale closes:

    2026-11-10 23:59:59 until 2026-11-11 00:00:00 (1 s)
      In "serum alone", 1 × serum costs ¥208.65, which is ¥10.35 below its floor of ¥219.00.
      after           discount                       1 × serum    total
      (list price)                                     ¥329.00  ¥329.00
      预售            ¥60.00 off each                  ¥269.00  ¥269.00
      midnight flash  15% off                          ¥228.65  ¥228.65
      shop coupon     ¥20.00 off on ¥200.00 or more    ¥208.65  ¥208.65

It exits with 0 if it finds nothing, 1 for a breach or a beaten deal, 2 for bad input, and 3 if the report couldn't be written.

## The files
Give it any number of JSON files in UTF-8, such as one for each team. Each may have any of these lists. Amounts are in yuan, with at most two decimals.

| List | Each entry has |
|-|-|
| `products` | `id`, and the `price` and `floor` of one unit |
| `baskets` | `id`, and `items` such as `{"serum": 1, "mask": 2}` |
| `promotions` | `id`, `kind` (`presale`, `flash` or `coupon`), `starts`, `ends` and `discount`. It may have `groups` (the exclusive groups that it's in), `products` (all, if it's left out) and `min_spend` |
| `best_deals` | `id`, `basket`, `price`, `starts` and `ends`: a promise that the basket won't be cheaper than that, then |

Without `--top-up`, a product that's in no sample basket gets a basket of one unit alone, named as in `mask (in no basket)`. These follow the sample baskets, in the order of the products, and are checked like any other.

Spell a group the same way in every file. Two names that differ only in the case of A to Z or in spaces, such as `mall` and `Mall `, are refused. That counts ordinary, full-width (U+3000) and no-break (U+00A0) spaces. **Other look-alikes still make different groups,** such as full-width letters or brackets, or zero-width characters.

### Times
- A date is `2026-11-11`, `2026/11/11`, `2026.11.11` or `2026年11月11日`, in the years 0001 to 9999. A time of day such as `20:00` or `20:00:30` may follow, after a space or a `T`, or straight after `日`.
- Anywhere in a time, a full-width or no-break space is read as an ordinary space would be there.
- `24:00` is the midnight that ends the day. A date alone starts at 00:00 and ends at 24:00.
- An offset may come last, as in `Z`, `+09:00`, `-0330` or `UTC+9`. After a date alone it needs a space. Without one, it's Beijing time (+08:00), which the report always uses.
- These offsets could mean something else, so they're refused unless `UTC` or `GMT` comes before the sign, as in `UTC-2` or `UTC+1`:
  - Any with a minus after a date alone, even `2026-11-10 -0330`, since `2026-11-10 -1112` and `11日 -12` look like ranges.
  - One with a minus that looks like a range of hours, as in `20:00-02:00` or `20:00-2`. With four digits (`20:00-0200`), or after a `T` or seconds (`20:00:00-02:00`), it's an offset.
  - Exactly `+1` to `+7`, after a date or any time of day, since `02:00+2` looks like two days later. `+8`, `+02` and `+2:00` are offsets.
- **Other notation may still be taken for an offset.** `10:00-1200` and `10:00:00-12:00` are 10:00 at UTC−12, and not a range, and `02:00+8` isn't eight days later.
- A window includes its start and stops at its end, so one that ends at 20:00 doesn't overlap one that starts then.
- An ending written with 59 seconds includes that second, at any hour and minute and with any offset. So `21:59:59` stops as 22:00:00 begins, which the report shows as its "until", and a window that starts and ends at `23:59:59` lasts one second. An ending of `23:59` still stops at 23:59:00.

### Discounts
Presales apply first, then flash discounts, then coupons. Within a kind they apply as listed, and the files count in the order given. Each works on the prices that the earlier ones left, of the lines that it covers, and only if those add up to its `min_spend`. A line is all the units of one product.

**The order of the files can change the verdict, so list the promotions as the checkout applies them.** No other order is tried. On ¥300 with a floor of ¥200, 20% off and then ¥45 off is a breach at ¥195, and the other way round is clear at ¥204.

| `discount` | What it does |
|-|-|
| `{"percent_off": 15}` | Takes 15% off each line (85折). The discount is rounded to the nearest fen, and a half goes up |
| `{"off_each": 60}` | Takes ¥60 off each unit, as when a ¥40 deposit counts as ¥100 |
| `{"price_each": 199}` | Lowers each unit to ¥199, unless it's cheaper already |
| `{"off_total": 20}` | Takes ¥20 off once |
| `{"off_every": {"spend": 300, "off": 50}}` | Takes ¥50 off for every whole ¥300 (每满300减50) |

A percentage is 0, or from 1 to 100. One above 0 and below 1 is refused, since a spreadsheet exports 25% as `0.25`. **`8.5` is still 8.5% off, and not 8.5折,** for which write `15`.

`off_total` and `off_every` are shared among the covered lines by price. Going through the basket in order, the lines so far get `discount × their price ÷ the price of all covered lines`, rounded down. Nothing goes below ¥0.

Every permitted combination is tried, so each further promotion that stacks on the same basket at the same moment doubles the time: 24 take about a second, and 30 about a minute. That is paid for each basket, and again whenever one of its promotions opens or closes. So a gift set of 10 products, each with its own presale and flash discount, takes half a minute over a festival with 22 daily sales. Exclusive groups cut that down, but 200 promotions in four groups still take 2 seconds if they're all open at once. Thousands are quick if few are open together, but each added basket costs as much as a sample: 1,000 products under 2,000 shop-wide sales take 40 seconds and 4 GB, for a report of four million lines.

Before it tries any, it writes a line to standard error for each basket with more than 20 promotions open at one second, and then runs in full:

    overlaps: "gift set" has 27 promotions open at 2026-11-02 20:00:00, so this may take long

That counts the promotions that cover any of the basket's products, whatever their groups or minimum spends. It gives the highest count, and the first second with that count.

## Top-ups
Shoppers add a unit or a cheap filler to reach a coupon (凑单). `--top-up N`, with N from 1 to 10, tries the sample baskets, whatever their size, and builds every basket of one or two different products with at most N units in all. Each pair is built in both orders, since the order can move a fen. The files then need products and promotions, but no baskets. Best deals still name only sample baskets.

**More units, or a third product, may go lower still.** So a clear report only speaks for the baskets that were tried.

    tmp/main --top-up 2 examples/shop.json examples/promotions.json

Two sections replace the timelines and the breaches. The first has a row for every product, with its lowest price per unit in any tried basket at any second. Amounts are for the whole line, and the smallest margin per unit comes first.

    line        lowest    floor   margin  from                 basket                combination
    1 × serum  ¥208.65  ¥219.00  -¥10.35  2026-11-10 23:59:59  serum alone           预售 + midnight flash + shop coupon
    1 × mask    ¥65.68   ¥55.00   ¥10.68  2026-11-11 00:00:00  1 × serum + 1 × mask  midnight flash + 每满300减50

The second shows each row that's below its floor as a breach, and then lists all the times when any tried basket takes that product below its floor. Times that touch or overlap are joined. It exits with 1 if any product is below its floor, or a best deal is beaten.

The built baskets are priced a batch at a time on all cores, and aren't kept. Sixty products with N = 6 make 53,460. With a presale, two flash sales and a coupon each, and four shop-wide coupons, that takes about a second on four cores if few are open together. If they all stack, and open and close at different times, it takes 15 to 20 seconds, or about a minute with N = 10. Each of those runs needs under 15 MB. Twice the products make four times the baskets.

The samples get the warning of a long run. After them, only the first built basket that needs one gets it.

## One product
`--product ID` narrows the report to one product. The id is matched exactly, including case and spaces, and one that no product has exits with 2.

    tmp/main --product mask examples/shop.json examples/promotions.json

- The timelines and the beaten best deals are those of the baskets that hold it, including its `(in no basket)` one.
- The breaches are those of its own floor, and not another product's in a basket that they share.
- With `--top-up`, there's only its row and its worst breach. Any other product can still be its filler.

What's shown has the same prices, times, combinations and order as in the full report, and the last line counts only that. Everything is still read and checked, so the search takes as long, and the warnings are the same.

**The exit code is the full report's,** so 0 still means that every product and best deal is clear. The run above shows no breach of the mask's floor, but the serum's is enough to make it exit with 1. For one product's verdict, read the report's last line. A run that exits with 1 and shows no finding says why on standard error, after the report:

    overlaps: nothing was found for "mask", but the full report has findings: run without --product to see them

## What's proved, and what's tested
The proofs start from the festival as it was read, and end at the timelines, rows and findings that the report is given to print. **Reading and printing are only tested,** but for the few steps that are named below. The proofs cover the runs that finish.

A *finding* is a breach or a beaten best deal. A combination is *allowed* at a second if its promotions are all open then, are each used once in the order above, and share no exclusive group. src/rules.stet defines the claims' terms.

These are proved of the full report:
- Every sample basket is checked, and every product is in at least one checked basket. Without `--top-up`, a basket is only added for a product that no sample basket has, and holds one unit of it.
- Each timeline covers every second of the festival once, and a period only ends where its combination changes.
- The combination of each period and each finding is allowed at every one of its seconds, and applying its discounts in order gives its prices to the fen.
- A timeline or a beaten best deal has the lowest total that any allowed combination gives at those seconds. A breach has the lowest price for its line.
- Every finding is real. Beaten best deals are in order of their starts, and without `--top-up`, so are breaches.
- No second is missed at which a best deal is advertised and its basket can be had for less. Without `--top-up`, no second is missed at which a line of a checked basket can go below its floor.
- A finding's sentence gives its price, and its table, which works the prices out afresh, ends at that same price.
- Once it has read a festival, the command exits with 0 only if every product was checked, no checked basket can ever breach a floor, and no best deal can be beaten. Added and built baskets are checked against the floors alone: a best deal is only checked against the sample basket that it names.
- It exits with 1 only if it has a finding, which `--product` may leave unshown. Either verdict, 0 or 1, comes only after the report is written.
- A discount follows the arithmetic above. It never raises a price, takes one below zero or changes a line that it doesn't cover, and a coupon's shares add up exactly.

With `--top-up`, these are proved too:
- The baskets that are tried are exactly the samples and those of one or two different products with at most N units, in both orders.
- Each product has one row. No tried basket, at any second, gets it for less per unit, and a shopper can get the row's price in its basket, by its combination, throughout its period.
- A product's times below its floor have exactly the seconds at which some tried basket can take it there. They're in order and at least a second apart. If it has any such time, the price in its row is below its floor.
- Raising N never raises a product's lowest price per unit, or drops a second from its times.

With `--product`, these are proved:
- The report is narrowed to the product with exactly that id. Without the option, nothing is left out.
- It has all of the full report's timelines, rows and findings that belong to the product, and no others, unchanged and in the same order.
- It misses no second at which a checked basket can take the product below its floor, or a sample that holds it can beat a best deal.
- The step that explains the exit code runs exactly when the command exits with 1 and the product's part has no finding. It runs once, after the report is written.

These are only tested:
- Reading and printing times, which calls glibc's `strptime`, `timegm` and `gmtime_r` in a sandbox (src/libc.c). Reading is compared with a second calendar, and with a plain reader on mistyped times in every form of date. Refusing schedule notation and the year 0000, and reading each kind of space alike, are tested too. That a date is on the calendar is checked on every call. One step is proved: once a date, a time of day and an offset have been read, an ending with 59 seconds stops exactly one second later, and no other time of day is moved.
- Reading the options and the files, and keeping the files in the order given. That includes accepting good input, and refusing mistakes such as group names that nearly match, or a percentage written as a fraction. Generated festivals are written out and read back.
- The warning of a long run, and that the report and exit code are the same if it can't be written. Its count is compared with counting at every second. It's proved only that no warning comes before the input is accepted, or after the search has begun.
- The names and order of the added baskets, and that each is added once.
- Which of two equally cheap combinations is shown, that a finding is listed once and lasts as long as it can, and the order of findings that start together. The whole audit is compared with a model that prices every subset of the promotions at every second.
- With `--top-up`: which basket and period are shown in a tie, the order of the rows, the built baskets' names, which one is warned of, and refusing one that costs too much. The rows and times are compared with the same model.
- With `--product`: the message and exit code for an unknown, missing or repeated id, the counts in the last line, the text of the line that explains the exit code, and that the report and exit code are the same if it can't be written. What's shown is also compared with the same model.
- The rest of the report's text, including how amounts are written and tables laid out, and that it prints every timeline, period, finding, row and time. Each row of a finding's table is compared with that model.
- That the command finishes without a panic, and when it exits with 2 or 3.

Only the sample baskets and the added or built ones are checked, so another basket may still breach a floor. Without `--top-up`, a product that's only in a gift set isn't checked alone. NOTES.md has the finer rules.
