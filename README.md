# Gantry Trip Rating Engine

This is a command for the billing staff of a toll road. Gantries over the road record each vehicle
that passes, and those passages arrive late, repeated and out of order. The command groups them into
trips and prints itemized charges, with prices by time of day and a daily cap. Where gantries missed
a vehicle, it charges the cheapest route that fits the time. It can also add a fee to each trip, and
adjust bills that were already sent.

## Rating passages

`stet build` writes the program to tmp/main. This rates the files in example/, and prints a total
for each vehicle and day:

    $ tmp/main --network example/network.csv --caps example/caps.csv --zone Europe/Oslo \
        --report days example/monday.csv example/late.csv
    vehicle,day,cap,inferred_links,review_gaps,price,cap_discount,charged
    CAR1,2027-01-04,8.00,2,0,9.50,1.50,8.00
    CAR2,2027-01-04,8.00,0,1,0.00,0.00,0.00
    VAN7,2027-01-04,20.00,2,0,2.25,0.00,2.25
    VAN7,2027-01-05,20.00,0,0,2.00,0.00,2.00
    gantry: 3 vehicles, 12.25 charged, 1 gap for review

The report is CSV on standard output, and the last line above is a summary on standard error.
Nothing is kept between runs, and a cap only covers the passages of one run. So **when passages come
late, run it again on all of the files**. Then replace the old bill, or
[adjust it](#adjusting-bills-that-were-sent) if it was already sent.

The command exits with 0 if the report was written, even with gaps for review, 1 for invalid data, 2
for a wrong option or an unreadable file, and 3 if output was lost.

### The files

Each file is CSV in UTF-8, with a header. Columns may be in any order, and others are ignored. A
line may end in LF, CR LF or CR.

| File | Columns | What it holds |
|-|-|-|
| passages | `vehicle,gantry,time` | Each row is a gantry's reading of a vehicle. A time has an offset, as in `2027-01-04T08:00:00+01:00` or `…Z`. |
| `--network` | `from,to,min_seconds,prices` | Each row is a *link*, which is the one-way road from one gantry to the next, with its minimum driving time. `prices` is one amount, or a price from each local time, starting at midnight: `00:00=2.00 07:00=4.00 09:00=2.00`. |
| `--caps` | `vehicle,cap` | Each row is the most that a vehicle pays for a local calendar day. The row for vehicle `*` is required, and covers all that have no row. |

One invalid row stops the run before anything is printed, and the message gives its file and line.
Stray quotes, such as ditto marks, could hide the rows between them. So a file is refused if any cell
has both a comma and a line break, even in the header or an ignored column. It's also refused if its
header has U+0085, U+2028 or U+2029, since those don't end a line.

### The reports

| `--report` | Has a row for each |
|-|-|
| `items`, the default | link that was `observed` or `inferred`, gap or overlap for `review`, `lone` sighting, and trip's `fee` |
| `trips` | trip |
| `days` | vehicle and day |
| `review` | unbilled gap, with its reason: `too_fast`, `no_route`, `same_gantry` or `unknown_gantry`, and unbilled link, with the reason `overlap` |
| `adjustments` | vehicle and day where what was billed isn't what's due |

## How it rates

- **Repeats.** Copies of a passage count once. A passage is a *reread*, and is dropped, if the same
  gantry had read that vehicle within the last minute (`--reread-window`). The rest are *sightings*.
- **Trips.** A trip ends when a vehicle is unseen for more than 30 minutes (`--pause`) on top of the
  driving time between the two gantries. That's their link's minimum, or else the fastest route's. A
  reread counts as being seen, so a jam doesn't end a trip while a gantry keeps reading the vehicle.
  A trip with one sighting costs nothing, and the road between two trips is never billed or reviewed.
- **Prices.** A link costs its price at the local time (`--zone`) when it was entered.
- **Observed links.** Two sightings in a row are billed as the link that joins them, if it fits the
  time, even when a cheaper detour would fit too.
- **Missed gantries.** Otherwise the vehicle pays for the cheapest route that fits, at any speed
  within the minimum times, and its links are marked as inferred. Such a route passes no gantry
  twice, so it never loops back to the first one to wait out a high price. Of equally cheap routes,
  it's one that could arrive first. Each missed gantry is timed as early as that price allows, so
  the times inside an inferred route are estimates.
- **Review.** The gap between two sightings goes to review, unbilled, if a gantry is unknown, if
  both sightings are at one gantry, or if no route at all fits.
- **Overlaps.** A wrong gantry clock can put one link into the routes on both sides of a gap for
  review. So those gaps cut a trip into parts, and an inferred link goes to review as `overlap` if an
  earlier part of its trip has that link too, or a later part has it observed. It keeps its row,
  costs nothing and uses none of the cap. The totals and the summary count it as a gap for review,
  and not as an inferred link, but it doesn't cut the trip further. An observed link is always
  charged, and a link isn't an overlap for coming up twice in one part or in two trips.
- **Midnight.** A trip carries on over midnight, and each item counts toward the local day when it
  was entered.
- **Caps.** A day's items are charged in order. The one that reaches the cap is charged what's left,
  and the rest of the day is free. `cap_discount` shows the difference.

[NOTES.md](NOTES.md) has the finer rules, such as how names are compared and ties are broken.

## A fee for each trip

`--trip-fee AMOUNT` adds a flat fee to each trip, in any report. It's in whole cents, from 0 to
10,000,000, and is 0.00 by default, which adds no rows.

    $ tmp/main --network example/network.csv --caps example/caps.csv --zone Europe/Oslo \
        --trip-fee 0.75 --report days example/monday.csv example/late.csv
    vehicle,day,cap,inferred_links,review_gaps,price,cap_discount,charged
    CAR1,2027-01-04,8.00,2,0,10.25,2.25,8.00
    CAR2,2027-01-04,8.00,0,1,0.00,0.00,0.00
    VAN7,2027-01-04,20.00,2,0,3.00,0.00,3.00
    VAN7,2027-01-05,20.00,0,0,2.00,0.00,2.00
    gantry: 3 vehicles, 13.00 charged, 1 gap for review

- A trip pays it once if it has an observed or inferred link, even a free one. A lone sighting pays
  none, and nor does a trip with only gaps for review.
- It's the trip's first item, of the kind `fee`, with the gantry, time and local day of the trip's
  first sighting, even if that gantry is unknown or every link is on the next day. It's in every
  amount, but isn't counted as an inferred link or a gap.
- **It counts toward the cap,** so a later item may be charged less. CAR1 above still pays 8.00.

## Adjusting bills that were sent

`--report adjustments` says what's left to charge or refund. Give it all of the passages, and each
report that was sent as a `--billed`. That may be any saved items, days or adjustments report, or
another file with the columns `vehicle,day,charged`, where a day looks like `2027-01-04` and an
amount like `8.00` or `-1.50`. Here Monday's bill goes out, and then two rounds of passages come late:

    $ rate="tmp/main --network example/network.csv --caps example/caps.csv --zone Europe/Oslo"
    $ $rate --report days example/monday.csv > sent.csv
    gantry: 3 vehicles, 7.50 charged, 1 gap for review

    $ $rate --report adjustments --billed sent.csv \
        example/monday.csv example/late.csv > round1.csv
    gantry: 4.75 debited, 0.00 credited, 0.00 held, 1 gap for review

    $ cat round1.csv
    vehicle,day,billed,due,status,charged
    CAR1,2027-01-04,7.50,8.00,debit,0.50
    VAN7,2027-01-04,0.00,2.25,debit,2.25
    VAN7,2027-01-05,0.00,2.00,debit,2.00

    $ $rate --report adjustments --billed sent.csv --billed round1.csv --min-debit 2.50 \
        example/monday.csv example/late.csv example/later.csv
    vehicle,day,billed,due,status,charged
    CAR2,2027-01-04,0.00,2.00,held,0.00
    VAN7,2027-01-04,2.25,2.00,credit,-0.25
    VAN7,2027-01-05,2.00,3.50,debit,1.50
    gantry: 1.50 debited, 0.25 credited, 2.00 held, 1 gap for review

- `billed` is the sum of a vehicle's rows for that day in all the `--billed` files, where equal rows
  each count. `due` is what the days report would charge, or 0.00. `charged` is due minus billed. So
  a billed vehicle with no passages is credited in full, as when a misread plate was corrected.
- With `--min-debit AMOUNT`, if a vehicle has no credit, and its debits over all days add up to less
  than that, each is `held`. It charges 0.00, and comes up again next time.
- `--since DAY` leaves earlier days alone. Their passages are still rated, and their billed rows
  have to be valid, but they get no row, cause no other refusal and aren't counted in the summary.
- A late passage can move a link over midnight, so a debit for the `--since` day may already have been
  paid. It's `held` in full, whatever `--min-debit` is, if one of the vehicle's trips begins before
  that day and ends on or after it, by the times in the trips report, and the vehicle was billed more
  than is due for the day before. It still counts toward reaching `--min-debit`. **To settle it, run
  again with an earlier `--since`,** which also credits the day before.

This report needs `--billed`, and the other reports refuse all three options.

So that a forgotten or doubled file doesn't refund everyone, the command exits with 1 and prints no
report in these cases:
- A vehicle's billed for a day is below zero.
- A vehicle's billed for a day is above zero, but no passage or item of any vehicle is on that day.
- Two billed files, or one given twice, have the same bytes and a row that isn't 0.00, from
  `--since` on. Two real rounds can have the same bytes, as when a debit is credited and then debited
  again. They're refused too, so **add a blank line to the end of one of them**.

## What's proved and what's only tested

**These are proved** for every run that finishes, from the rows and options that were read to the
bill that's about to be printed. The proofs take Stet's own libraries at their word, and remove none
of the [limits](#limits) below.
- Every vehicle that was seen has a bill, and no other does. Its items come from its own passages
  alone, by each of the rules in [How it rates](#how-it-rates), apart from the details that are
  listed below as only tested.
- The same passages give the same bill, in any order and with any number of exact copies.
- Nobody pays for a link that isn't in the network, or that they had less than its minimum time to
  drive. Only links and fees cost anything.
- Within a trip, each item starts where and when the last one ended. No two of a vehicle's items
  cover the same time.
- A trip pays for one link in two of its parts only if it was observed both times. An overlap
  changes only in its kind and price, and another row of its trip still has that link with its price.
- A trip has just the fee that's [described above](#a-fee-for-each-trip). It changes no other item's
  trip, kind, gantries, times, price or order.
- A vehicle's charges for a day add up to its prices or its cap, whichever is less. No charge is
  negative or above its price.
- A total is the sum of its items, to the cent, with the right counts of inferred links and gaps for
  review.
- On each day from `--since` on, a vehicle has an adjustment just when its billed rows don't add up
  to what's due, and it has both amounts and the right status. Billed plus the adjustment is exactly
  what's due, or is less and marked as held, so it's never above the cap.
- The same run again, with its adjustments among the billed rows, charges and credits nothing.
- If a trip runs into the `--since` day, a debit for that day never takes the vehicle's billed rows
  for that day and the one before above what's due for both together.
- Adjustments are refused in the first two cases above. Once the files are read and none is doubled,
  the only other refusal is for amounts that are too large to add up.

**These jobs are only tested:**
- reading the files and the options, including which spellings are one plate or gantry, that stray
  quotes hide no row and which line a message names, and handing them to the proved code
- working out the driving time between gantries that no link joins
- choosing among routes that tie on both cost and arrival
- deciding whether a gap's reason is `too_fast` or `no_route`
- writing the reports, grouping their items by trip or by day, and adding up the summary line
- reading a saved report back as the same vehicles and amounts
- noticing that a billed file is doubled
- putting the adjustments in order, and choosing which day a refusal names if there are several

The tests compare all five reports with a slow model of the whole command, on small random roads,
across midnight and clock changes, with and without a fee. A script also audits the built program's
reports against simulated drivers, with a fee, two rounds of late passages and `--since`, and another
does so on a road with a wrong clock.

**Each run checks** that the network has no link twice, and that no fastest time is negative. It
also checks that each inferred route fits, though that's proved.

## Limits

### Files and plates
- A file needs no final line break. So one that was cut short is billed as it is, if its last row
  still makes sense, as when a cap of `20.00` became `2`.
- A file whose lines end in some other character than LF or CR, such as VT, FF or U+001E, can pass
  as having no rows.
- Plates aren't checked against any list, so a cap with a mistyped plate, lost leading zeros and a
  word like `NOREAD` go unnoticed.

### Where a trip ends
- A silence longer than the pause plus the driving time ends a trip, even if a slower route would
  fit. That stretch goes unbilled, with nothing for review, and each half that has a link pays a fee.
  A longer `--pause` bills it, and joins more trips that were really separate.
- A vehicle that leaves the road and joins it again within the pause looks like one that gantries
  missed, so it pays for an inferred route. A shorter `--pause` makes that rarer.
- A stop longer than the pause is billed as driving if a long way round fits it.

### Routes and prices
- Times, prices and routes go by the first of a gantry's readings. So after a jam, a vehicle pays the
  price from when the jam began, and its inferred route may not fit the time since the last reread.
- Beating a minimum time can bill a dearer route or go to review, so minimums should be below
  anything that's really driven.
- Routes are compared at full price, before the cap and before overlaps are taken off. So a link may
  be timed for a lower price after midnight and be charged, when the cap would have made it free
  before midnight.
- A real second drive over an inferred link, after a gap for review in the same trip, is left
  unbilled, as an `overlap`.

### Clocks
- Each gantry's time is taken as true. If some route does fit between two gantries whose times are
  the wrong way round, it's billed. So a wrong clock can still bill a link twice, within one part of
  a trip or in two trips, with nothing for review.
- Each zone's clock changes are built into the program, so they can go out of date.

### Adjustments
- The program can't tell when only some of a day's passages or bills were given. Missing passages
  may be refunded, and a missing bill is charged again.
- A doubled bill is only noticed by its bytes. One that's given as both its items and its days
  report, or that was saved again by a spreadsheet, counts twice.
- A day before `--since` that was billed too much stays that way, and the hold on the `--since` day
  needs the earlier day's bill and passages. `--since` can still refund a link or fee that moved to
  the day before.
- A bill with a wrong date needs its day corrected in the saved report before adjusting.
- Adjustments go by the network, caps and options of this run. If those have changed since the bill
  was sent, the difference is charged or refunded too. So leaving out `--trip-fee` refunds the fees.
- A fee that staff added in a spreadsheet isn't in the saved report, so adjusting that bill with
  `--trip-fee` charges it again. Use `--since` to leave those days alone, or give the fees that were
  collected as one more `--billed`, which also refunds any that went over the cap.

### Time and memory
- Nothing proves that a run finishes, or how soon.
- Everything is held in memory. 2.6 million passages on 3,600 gantries took 8 seconds and 1.2 GB.
  Adjusting them against their 3.3 million billed items took about a second and 0.3 GB more.
- The cost of the network grows with the square of its gantries, so 19,600 took 35 seconds and 9 GB
  for just one trip.
- A `--pause` of many hours is slow. On those 3,600 gantries, a gap of that length took about 50 ms.

## Working on it

`stet prove --thorough` checks the proofs, and `stet prove --list-claims` prints their exact words.
`stet test --thorough --scripts` runs the tests.

Start reading at src/main.stet, and then at `rate` in src/billing.stet and `work_out` in
src/adjustments.stet. A module's tests are beside it, and those of the whole command are in
src/main.tests and src/command/. The slow models are src/model.tests and src/bill_model.tests, and
the scripts in test/ run the built program.
