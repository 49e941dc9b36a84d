# Festival Discount Overlap Finder

This command checks a shopping festival's promotions before they go live. Different teams schedule presales, flash sales and coupons, and where those overlap, even for one second, they can take a cosmetic below its *floor*, which is the lowest price that the brand allows. That's called a *breach*.

You give the command your products, some sample baskets and the promotions. It prints each basket's lowest price over time, every breach with the combination that causes it, and the times when a basket costs less than its advertised best deal. With [`--top-up`](#top-ups), it also tries the baskets that shoppers top up to reach a coupon. With [`--product`](#one-product), it shows only one product's part of the report.

The search for the lowest prices is proved, while reading the files and printing the report are only tested, as [the last section](#whats-proved-and-whats-tested) explains. Before you rely on a clear report, read [how it can be wrong](#ways-to-get-a-false-all-clear).

## Running it
You need Linux with glibc, and Stet and a C compiler to build the program. If you move the program, keep the folder `main.foreign` beside it.

This is examples/serum.json. Its presale lasts to the end of 10 November, and its flash sale opens one second too early.

    {
      "products": [{"id": "serum", "price": 300, "floor": 200}],
      "baskets": [{"id": "serum alone", "items": {"serum": 1}}],
      "promotions": [
        {"id": "presale", "kind": "presale", "discount": {"off_each": 60},
         "starts": "2026-11-01", "ends": "2026-11-10"},
        {"id": "flash", "kind": "flash", "discount": {"percent_off": 20},
         "starts": "2026-11-10 23:59:59", "ends": "2026-11-11 02:00"}
      ]
    }

Build the program and check that file, from the top of this project:

    stet build
    tmp/main examples/serum.json

It prints this report, and exits with 1 because it found a breach:

    Times are Beijing time (+08:00). A period stops as its "until" second begins.

    PRICE TIMELINES

    serum alone: 1 × serum, list price ¥300.00
      from                 until                 lowest  combination
      2026-11-01 00:00:00  2026-11-10 23:59:59  ¥240.00  presale
      2026-11-10 23:59:59  2026-11-11 00:00:00  ¥192.00  presale + flash
      2026-11-11 00:00:00  2026-11-11 02:00:00  ¥240.00  flash

    BREACHES OF THE FLOOR

    2026-11-10 23:59:59 until 2026-11-11 00:00:00 (1 s)
      In "serum alone", 1 × serum costs ¥192.00, which is ¥8.00 below its floor of ¥200.00.
      after         discount         1 × serum    total
      (list price)                     ¥300.00  ¥300.00
      presale       ¥60.00 off each    ¥240.00  ¥240.00
      flash         20% off            ¥192.00  ¥192.00

    BEST DEALS THAT ARE BEATEN

    None.

    Found 1 breach, and 0 periods in which a best deal is beaten.

The sections below use a larger example, which is split between examples/shop.json and examples/promotions.json.

| Exit code | What it means |
|-|-|
| 0 | It found no breach and no beaten best deal. |
| 1 | It found a breach or a beaten best deal. |
| 2 | A file or an option has a mistake, which it names in place of a report. |
| 3 | The report couldn't be written. |
| 101 | The run broke off with no verdict, as it does if the helper process that runs its C code is killed. |

## Ways to get a false all-clear
A clear report speaks for the files as they were read, the baskets that were tried, and this program's rules for a checkout. In each of these cases, it can exit with 0 and give no warning, though a shopper could go below a floor or beat a best deal.

**Your checkout may follow other rules.**
- Promotions of one kind apply as they're listed, and no other order is tried, so list them and the files in the checkout's order. On ¥300 with a floor of ¥200, 20% off and then ¥45 off is a breach at ¥195, and the other way round is clear at ¥204.
- Minimum spends are judged one after another. On ¥100, two coupons of ¥15 off ¥100 give ¥85, since the first takes the basket below the second's minimum. A checkout that judges them together (平行优惠) charges ¥70.
- An exclusive group holds across products. If two products each have their own sale in one group, a basket with both gets only one of the sales. A checkout that allows one for each product goes lower.
- The order of a sample's `items` can move a fen of a coupon from one product to another, and so decide a breach. A tool that sorts JSON keys changes that order.

**A file may not say what its team meant.**
- A presale's window must be when the balance is paid, and not the deposit. One that ends on the 10th is never combined with a coupon on the 11th.
- An ending of `0:00` leaves out that day. So `2026/11/11 0:00`, which a spreadsheet may write for a date alone, stops as the 11th begins.
- An ending of `23:59` leaves out the day's last minute. Write `23:59:59`, `24:00` or the date alone.
- A wrong year isn't noticed. A sale that's left at last year's date overlaps nothing, and the only sign is a very long timeline.
- Some schedule notation is taken for an offset. `10:00-1200` and `10:00:00-12:00` are 10:00 at UTC−12, and not a range, and `02:00+8` isn't eight days later.
- `"percent_off": 8.5` is 8.5% off. For 8.5折, write `15`. Likewise, `1` is 1% off, even if a spreadsheet exported 100% that way.

**A shopper may buy a basket that wasn't tried.**
- Only the sample baskets, and those that the program adds or builds, are checked. Without `--top-up`, a product that's only in a gift set isn't checked alone.
- Even with `--top-up`, more units or a third product may go lower still.
- A best deal is only checked against the sample basket that it names.

## The files
Give it any number of JSON files in UTF-8, such as one for each team. Each may have any of these lists. Amounts are in yuan, with at most two decimals.

| List | Each entry has |
|-|-|
| `products` | `id`, and the `price` and `floor` of one unit |
| `baskets` | `id`, and `items` such as `{"serum": 1, "mask": 2}` |
| `promotions` | `id`, `kind` (`presale`, `flash` or `coupon`), `starts`, `ends` and `discount`. It may have `groups` (the exclusive groups that it's in), `products` (all, if it's left out) and `min_spend` |
| `best_deals` | `id`, `basket`, `price`, `starts` and `ends`: a promise that the basket won't be cheaper than that, then |

Without `--top-up`, a product that's in no sample basket gets a basket of one unit alone, named as in `mask (in no basket)`. These follow the sample baskets, in the order of the products, and are checked like any other.

Spell a group the same way in every file. Two names that differ only in the case of A to Z or in spaces, such as `mall` and `Mall `, are refused. That counts ordinary, full-width (U+3000) and no-break (U+00A0) spaces. **Other look-alikes still make different groups,** such as full-width letters or brackets, or zero-width characters.

### Times
- A date is `2026-11-11`, `2026/11/11`, `2026.11.11` or `2026年11月11日`, in the years 0001 to 9999. A time of day such as `20:00` or `20:00:30` may follow, after a space or a `T`, or straight after `日`.
- Anywhere in a time, a full-width or no-break space is read as an ordinary space would be there.
- `24:00` is the midnight that ends the day. A date alone starts at 00:00 and ends at 24:00.
- An offset may come last, as in `Z`, `+09:00`, `-0330` or `UTC+9`. After a date alone it needs a space. Without one, it's Beijing time (+08:00), which the report always uses.
- These offsets could mean something else, so they're refused unless `UTC` or `GMT` comes before the sign, as in `UTC-2` or `UTC+1`:
  - Any with a minus after a date alone, even `2026-11-10 -0330`, since `2026-11-10 -1112` and `11日 -12` look like ranges.
  - One with a minus that looks like a range of hours, as in `20:00-02:00` or `20:00-2`. With four digits (`20:00-0200`), or after a `T` or seconds (`20:00:00-02:00`), it's an offset.
  - Exactly `+1` to `+7`, after a date or any time of day, since `02:00+2` looks like two days later. `+8`, `+02` and `+2:00` are offsets.
- A window includes its start and stops at its end, so one that ends at 20:00 doesn't overlap one that starts then.
- An ending written with 59 seconds includes that second, at any hour and minute and with any offset. So `21:59:59` stops as 22:00:00 begins, which the report shows as its "until", and a window that starts and ends at `23:59:59` lasts one second. An ending of `23:59` still stops at 23:59:00.

### Discounts
Presales apply first, then flash discounts, then coupons. Within a kind they apply as listed, and the files count in the order given. Each works on the prices that the earlier ones left, of the lines that it covers, and only if those add up to its `min_spend`. A line is all the units of one product.

| `discount` | What it does |
|-|-|
| `{"percent_off": 15}` | Takes 15% off each line (85折). The discount is rounded to the nearest fen, and a half goes up |
| `{"off_each": 60}` | Takes ¥60 off each unit, as when a ¥40 deposit counts as ¥100 |
| `{"price_each": 199}` | Lowers each unit to ¥199, unless it's cheaper already |
| `{"off_total": 20}` | Takes ¥20 off once |
| `{"off_every": {"spend": 300, "off": 50}}` | Takes ¥50 off for every whole ¥300 (每满300减50) |

A percentage is 0, or from 1 to 100. One above 0 and below 1 is refused, since a spreadsheet exports 25% as `0.25`.

`off_total` and `off_every` are shared among the covered lines by price. Going through the basket in order, the lines so far get `discount × their price ÷ the price of all covered lines`, rounded down. Nothing goes below ¥0.

## Top-ups
Shoppers add a unit or a cheap filler to reach a coupon (凑单). `--top-up N`, with N from 1 to 10, tries the sample baskets, whatever their size, and builds every basket of one or two different products with at most N units in all. Each pair is built in both orders, since the order can move a fen. The files then need products and promotions, but no baskets. Best deals still name only sample baskets.

    tmp/main --top-up 2 examples/shop.json examples/promotions.json

Two sections replace the timelines and the breaches. The first has a row for every product, with its lowest price per unit in any tried basket at any second. Amounts are for the whole line, and the smallest margin per unit comes first.

    line        lowest    floor   margin  from                 basket                combination
    1 × serum  ¥208.65  ¥219.00  -¥10.35  2026-11-10 23:59:59  serum alone           预售 + midnight flash + shop coupon
    1 × mask    ¥65.68   ¥55.00   ¥10.68  2026-11-11 00:00:00  1 × serum + 1 × mask  midnight flash + 每满300减50

The second shows each row that's below its floor as a breach, and then lists all the times when any tried basket takes that product below its floor. Times that touch or overlap are joined. It exits with 1 if any product is below its floor, or a best deal is beaten.

## One product
`--product ID` narrows the report to one product. The id is matched exactly, including case and spaces, and one that no product has exits with 2.

    tmp/main --product mask examples/shop.json examples/promotions.json

- The timelines and the beaten best deals are those of the baskets that hold it, including its `(in no basket)` one.
- The breaches are those of its own floor, and not another product's in a basket that they share.
- With `--top-up`, there's only its row and its worst breach. Any other product can still be its filler.

What's shown has the same prices, times, combinations and order as in the full report, and the last line counts only that. Everything is still read and checked, so the search takes as long, and the warnings are the same.

**The exit code is the full report's,** so 0 still means that every product and best deal is clear. The run above shows no breach of the mask's floor, but the serum's is enough to make it exit with 1. For one product's verdict, read the report's last line. A run that exits with 1 and shows no finding says why on standard error, after the report:

    overlaps: nothing was found for "mask", but the full report has findings: run without --product to see them

## How long it takes
Every allowed combination is tried, so each further promotion that stacks on the same basket at the same moment doubles the time. That is paid for each basket, added and built ones included, and again whenever one of its promotions opens or closes. Exclusive groups cut it down.

With `--top-up`, twice the products make four times the baskets, and 60 products with N = 6 make 53,460. They're priced on all cores and aren't kept, so the first three such runs below each need under 15 MB.

These rough times are from a machine with four cores.

| Festival | Time |
|-|-|
| One product has 24 promotions that stack, or 30 | 1 second, or 1 minute |
| 200 promotions in four groups are all open at once | 2 seconds |
| A gift set has 10 products, each with its own presale and flash discount, under 22 daily sales | 30 seconds |
| 16 samples each have up to 20 stacking promotions open, with 22 daily sales among them | 50 seconds |
| 60 products are under 2,000 separate shop-wide sales | 2 seconds |
| 1,000 products are under those sales, which makes a report of four million lines | 40 seconds, and 4 GB |
| With `--top-up 6`, 60 products have four promotions each and four shop-wide coupons, and few are open together | 1 second |
| The same promotions all stack, and open and close at different times | 15 to 20 seconds |
| Those stacking promotions are run with `--top-up 10` | 1 minute |
| With `--top-up 6`, 60 products are under 500 separate shop-wide sales, or 2,000 | 20 seconds, or 3 minutes |

Before it tries any combination, the command writes a line to standard error for each basket with more than 20 promotions open at one second, and then runs in full:

    overlaps: "gift set" has 27 promotions open at 2026-11-02 20:00:00, so this may take long

That counts the promotions that cover any of the basket's products, whatever their groups or minimum spends. It gives the highest count, and the first second with that count. With `--top-up`, the samples get this warning, and after them only the first built basket that needs one.

**A run can be long with no warning.** Many baskets or many separate sales take time even if no basket has more than 20 promotions open, above all with `--top-up`. The last row of the table gets no warning.

## What's proved, and what's tested
*Proved* means that the compiler has checked a rule for every possible input. *Tested* means that it held in the cases that were tried.

It's proved that, for the festival as it was read and the baskets that are tried, the search misses no breach and no beaten best deal, even one that lasts a second. Each price that it gives as the lowest really is the lowest that the rules above allow. It never combines two promotions of one exclusive group, and each price can be worked out again to the fen. Once it has read a festival, the command exits with 0 only if there was nothing to find, and with 1 only if it found something.

It's only tested that your files and their times are read correctly, and that the results are printed correctly. Neither a proof nor a test can show that your checkout follows the same rules, or that a file says what its team meant. The rest of this section gives the details.

### What's proved
The proofs start from the festival as it was read, and end at the timelines, rows and findings that the report is given to print. **Reading and printing are only tested,** but for the few steps that are named below. The proofs cover the runs that finish.

A *finding* is a breach or a beaten best deal. A combination is *allowed* at a second if its promotions are all open then, are each used once in the order above, and share no exclusive group. src/rules.stet defines the claims' terms, and src/discounts.stet has the arithmetic of a discount.

These are proved of the full report:
- Every sample basket is checked, and every product is in at least one checked basket. Without `--top-up`, a basket is only added for a product that no sample basket has, and holds one unit of it.
- Each timeline covers every second of the festival once, and a period only ends where its combination changes.
- The combination of each period and each finding is allowed at every one of its seconds, and applying its discounts in order gives its prices to the fen.
- A timeline or a beaten best deal has the lowest total that any allowed combination gives at those seconds. A breach has the lowest price for its line.
- Every finding is real. Beaten best deals are in order of their starts, and without `--top-up`, so are breaches.
- No second is missed at which a best deal is advertised and its basket can be had for less. Without `--top-up`, no second is missed at which a line of a checked basket can go below its floor.
- A finding's sentence gives its price, and its table, which works the prices out afresh, ends at that same price.
- Once it has read a festival, the command exits with 0 only if every product was checked, no checked basket can ever breach a floor, and no best deal can be beaten. Added and built baskets are checked against the floors alone: a best deal is only checked against the sample basket that it names.
- It exits with 1 only if it has a finding, which `--product` may leave unshown. Either verdict, 0 or 1, comes only after the report is written.
- A discount follows the arithmetic above. It never raises a price, takes one below zero or changes a line that it doesn't cover, and a coupon's shares add up exactly.

With `--top-up`, these are proved too:
- The baskets that are tried are exactly the samples and those of one or two different products with at most N units, in both orders.
- Each product has one row. No tried basket, at any second, gets it for less per unit, and a shopper can get the row's price in its basket, by its combination, throughout its period.
- A product's times below its floor have exactly the seconds at which some tried basket can take it there. They're in order and at least a second apart. If it has any such time, the price in its row is below its floor.
- Raising N never raises a product's lowest price per unit, or drops a second from its times.

With `--product`, these are proved:
- The report is narrowed to the product with exactly that id. Without the option, nothing is left out.
- It has all of the full report's timelines, rows and findings that belong to the product, and no others, unchanged and in the same order.
- It misses no second at which a checked basket can take the product below its floor, or a sample that holds it can beat a best deal.
- The step that explains the exit code runs exactly when the command exits with 1 and the product's part has no finding. It runs once, after the report is written.

### What's only tested
- Reading and printing times, which calls glibc's `strptime`, `timegm` and `gmtime_r` in a sandbox (src/libc.c). Reading is compared with a second calendar, and with a plain reader on mistyped times in every form of date. Refusing schedule notation and the year 0000, and reading each kind of space alike, are tested too. That a date is on the calendar is checked on every call. One step is proved: once a date, a time of day and an offset have been read, an ending with 59 seconds stops exactly one second later, and no other time of day is moved.
- Reading the options and the files, and keeping the files in the order given. That includes accepting good input, and refusing mistakes such as group names that nearly match, or a percentage written as a fraction. Generated festivals are written out and read back.
- The warning of a long run, and that the report and exit code are the same if it can't be written. Its count is compared with counting at every second. It's proved only that no warning comes before the input is accepted, or after the search has begun.
- The names and order of the added baskets, and that each is added once.
- Which of two equally cheap combinations is shown, that a finding is listed once and lasts as long as it can, and the order of findings that start together. The whole audit is compared with a model that prices every subset of the promotions at every second.
- With `--top-up`: which basket and period are shown in a tie, the order of the rows, the built baskets' names, which one is warned of, and refusing one that costs too much. The rows and times are compared with the same model.
- With `--product`: the message and exit code for an unknown, missing or repeated id, the counts in the last line, the text of the line that explains the exit code, and that the report and exit code are the same if it can't be written. What's shown is also compared with the same model.
- The rest of the report's text, including how amounts are written and tables laid out, and that it prints every timeline, period, finding, row and time. Each row of a finding's table is compared with that model.
- That the command finishes without a panic, and when it exits with 2 or 3.

To check all of this, run `stet prove --thorough` and then `stet test --thorough --scripts`. NOTES.md has the finer rules.
