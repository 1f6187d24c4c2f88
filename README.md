# Gantry Trip Rating Engine

A command that turns toll gantry passages, which may be late, repeated and out of order, into priced
trips. It fills gaps with the cheapest route that fits, and applies time-of-day prices, a fee for
each trip and daily caps.

## Running it

`stet build` writes the program to tmp/main. To rate the files in example/:

    $ tmp/main --network example/network.csv --caps example/caps.csv --zone Europe/Oslo \
        --report days example/monday.csv example/late.csv
    vehicle,day,cap,inferred_links,review_gaps,price,cap_discount,charged
    CAR1,2027-01-04,8.00,2,0,9.50,1.50,8.00
    CAR2,2027-01-04,8.00,0,1,0.00,0.00,0.00
    VAN7,2027-01-04,20.00,2,0,2.25,0.00,2.25
    VAN7,2027-01-05,20.00,0,0,2.00,0.00,2.00
    gantry: 3 vehicles, 12.25 charged, 1 gap for review

The report is CSV on standard output, and the last line above is on standard error. Nothing is kept
between runs, so **when passages come late, run it again on all of the files**. Then replace the old
bill, or adjust it if it was already sent. A cap only covers the passages of one run.

| `--report` | Has a row for each |
|-|-|
| `items`, the default | link that was `observed` or `inferred`, gap or overlap for `review`, `lone` sighting, and trip's `fee` |
| `trips` | trip |
| `days` | vehicle and day |
| `review` | unbilled gap, with its reason: `too_fast`, `no_route`, `same_gantry` or `unknown_gantry`, and unbilled link, with the reason `overlap` |
| `adjustments` | vehicle and day where what was billed isn't what's due |

It exits with 0 if the report was written, even with gaps for review, 1 for invalid data, 2 for a
wrong option or an unreadable file, and 3 if output was lost. One invalid row stops the run before
anything is printed, and the message gives its file and line.

## A fee for each trip

`--trip-fee AMOUNT` adds a flat fee to each trip, in any report. It's in whole cents, from 0 to
10,000,000, and is 0.00 by default, which adds no rows.

    $ tmp/main --network example/network.csv --caps example/caps.csv --zone Europe/Oslo \
        --trip-fee 0.75 --report days example/monday.csv example/late.csv
    vehicle,day,cap,inferred_links,review_gaps,price,cap_discount,charged
    CAR1,2027-01-04,8.00,2,0,10.25,2.25,8.00
    CAR2,2027-01-04,8.00,0,1,0.00,0.00,0.00
    VAN7,2027-01-04,20.00,2,0,3.00,0.00,3.00
    VAN7,2027-01-05,20.00,0,0,2.00,0.00,2.00
    gantry: 3 vehicles, 13.00 charged, 1 gap for review

- A trip pays it once if it has an observed or inferred link, even a free one. A lone sighting pays
  none, and nor does a trip with only gaps for review.
- It's the trip's first item, of the kind `fee`, with the gantry, time and local day of the trip's
  first sighting. It's in every amount, but isn't counted as an inferred link or a gap.
- **It counts toward the cap,** like a link. So CAR1 above still pays 8.00.

## Adjusting bills that were sent

`--report adjustments` says what's left to charge or refund. Give it all of the passages, and each
report that was sent as a `--billed`. Here Monday's bill goes out, and then two rounds of passages
come late:

    $ rate="tmp/main --network example/network.csv --caps example/caps.csv --zone Europe/Oslo"
    $ $rate --report days example/monday.csv > sent.csv
    gantry: 3 vehicles, 7.50 charged, 1 gap for review

    $ $rate --report adjustments --billed sent.csv \
        example/monday.csv example/late.csv | tee round1.csv
    vehicle,day,billed,due,status,charged
    CAR1,2027-01-04,7.50,8.00,debit,0.50
    VAN7,2027-01-04,0.00,2.25,debit,2.25
    VAN7,2027-01-05,0.00,2.00,debit,2.00
    gantry: 4.75 debited, 0.00 credited, 0.00 held, 1 gap for review

    $ $rate --report adjustments --billed sent.csv --billed round1.csv --min-debit 2.50 \
        example/monday.csv example/late.csv example/later.csv
    vehicle,day,billed,due,status,charged
    CAR2,2027-01-04,0.00,2.00,held,0.00
    VAN7,2027-01-04,2.25,2.00,credit,-0.25
    VAN7,2027-01-05,2.00,3.50,debit,1.50
    gantry: 1.50 debited, 0.25 credited, 2.00 held, 1 gap for review

- `billed` is the sum of a vehicle's rows for that day in all the `--billed` files, where equal rows
  each count. `due` is what the days report would charge, or 0.00. `charged` is due minus billed.
- With `--min-debit AMOUNT`, if a vehicle has no credit, and its debits over all days add up to less
  than that, each is `held`. It charges 0.00, and comes up again next time.
- `--since DAY` leaves earlier days alone. Their passages are still rated, and their billed rows
  have to be valid, but they get no row, cause no other refusal and aren't counted in the summary.
- A late passage can move a link over midnight, so a debit for the `--since` day may already have been
  paid. It's `held` in full, whatever `--min-debit` is, if one of the vehicle's trips begins before
  that day and ends on or after it, by the times in the trips report, and the vehicle was billed more
  than is due for the day before. It still counts toward reaching `--min-debit`. **To settle it, run
  again with an earlier `--since`,** which also credits the day before.
- A billed vehicle with no passages is credited in full, as when a misread plate was corrected.

So that a forgotten or doubled file doesn't refund everyone, it exits with 1 and prints no report if:
- two billed files, or one given twice, have the same bytes and a row that isn't 0.00, from
  `--since` on
- a vehicle's billed for a day is below zero
- a vehicle's billed for a day is above zero, but no passage or item of any vehicle is on that day

Two real rounds can have the same bytes, as when a debit is credited and then debited again. They're
refused too, so **add a blank line to the end of one of them**.

This report needs `--billed`, and the other reports refuse all three options.

## The files

Each is CSV in UTF-8, with a header. Columns may be in any order, and others are ignored. A line
may end in LF, CR LF or CR.

| File | Columns | |
|-|-|-|
| passages | `vehicle,gantry,time` | A time has an offset, as in `2027-01-04T08:00:00+01:00` or `…Z`. |
| `--network` | `from,to,min_seconds,prices` | A row for each one-way link. `prices` is one amount, or a price from each local time, starting at midnight: `00:00=2.00 07:00=4.00 09:00=2.00`. |
| `--caps` | `vehicle,cap` | The row for vehicle `*` is required, and covers all that have no row. |
| `--billed` | `vehicle,day,charged` | Any saved items, days or adjustments report. A day looks like `2027-01-04`, and an amount like `8.00` or `-1.50`. |

Stray quotes, such as ditto marks, could hide the rows between them. So a file is refused if any cell
has both a comma and a line break, even in the header or an ignored column. It's also refused if its
header has U+0085, U+2028 or U+2029, since those don't end a line.

## How it rates

- **Repeats.** Copies count once, and so do a gantry's readings of a vehicle that come within a
  minute of each other (`--reread-window`).
- **Trips.** A trip ends when a vehicle is unseen for more than 30 minutes (`--pause`) on top of the
  driving time between the two gantries. That's their link's minimum, or else the fastest route's.
- **Prices.** A link costs its price at the local time (`--zone`) when it was entered.
- **Missed gantries.** If no link joins two sightings in the time, the vehicle pays for the cheapest
  route that does, at any speed within the minimum times. Each missed gantry is timed as early as
  that price allows, so the times inside an inferred route are estimates.
- **Overlaps.** A wrong gantry clock can put one link into the routes on both sides of a gap for
  review. So those gaps cut a trip into parts, and an inferred link goes to review as `overlap` if an
  earlier part of its trip has that link too, or a later part has it observed. It keeps its row,
  costs nothing and uses none of the cap. The totals and the summary count it as a gap for review,
  and not as an inferred link, but it doesn't cut the trip further. An observed link is always
  charged, and a link isn't an overlap for coming up twice in one part or in two trips.
- **Midnight.** A trip carries on over midnight, and each link counts toward the day when it was
  entered.
- **Caps.** Fees and links are charged in order. The one that reaches the cap is charged what's left,
  and the rest of the day is free. `cap_discount` shows the difference.

## Limits

- A real second drive over an inferred link, after a gap for review in the same trip, is left
  unbilled, as an `overlap`.
- If some route does fit between two gantries whose times are the wrong way round, it's billed.
- Prices and routes go by the first of a gantry's rereads. So after a jam, a vehicle pays the price
  from when the jam began, and its inferred route may not fit the time since the last reread.
- A silence longer than the pause plus the driving time ends a trip, even if a slower route would
  fit. That stretch goes unbilled, with nothing for review. A longer `--pause` bills it, and joins
  more trips that were really separate.
- A trip that a long silence splits in two pays two fees, if each half has a link.
- A vehicle that leaves the road and joins it again within the pause looks like one that gantries
  missed, so it pays for an inferred route. A shorter `--pause` makes that rarer.
- A stop longer than the pause is billed as driving if a long way round fits it.
- Beating a minimum time can bill a dearer route or go to review, so minimums should be below
  anything that's really driven.
- Plates are taken as written: a mistyped cap, lost leading zeros and a word like `NOREAD` go
  unnoticed.
- Routes are compared before the cap. So a link may be timed for a lower price after midnight and
  be charged, when the cap would have made it free before midnight.
- A file needs no final line break. So one that was cut short is billed as it is, if its last row
  still makes sense, as when a cap of `20.00` became `2`.
- The program can't tell when only some of a day's passages or bills were given. Missing passages
  may be refunded, and a missing bill is charged again.
- The hold on the `--since` day needs the earlier day's bill and passages. `--since` can still refund
  a link or fee that moved to the day before.
- A bill with a wrong date needs its day corrected in the saved report before adjusting.
- A doubled bill is only noticed by its bytes. One that's given as both its items and its days
  report, or that was saved again by a spreadsheet, counts twice.
- Adjustments go by the network, caps and options of this run. If those have changed since the bill
  was sent, the difference is charged or refunded too. So leaving out `--trip-fee` refunds the fees.
- A fee that staff added in a spreadsheet isn't in the saved report, so adjusting that bill with
  `--trip-fee` charges it again. Use `--since` to leave those days alone, or give the fees that were
  collected as one more `--billed`, which also refunds any that went over the cap.

Everything is held in memory. 2.6 million passages on 3,600 gantries took 8 seconds and 1.2 GB.
Adjusting them against their 3.3 million billed items took about a second and 0.3 GB more.
The cost of the network grows with the square of its gantries, so 19,600 took 35 seconds and 9 GB
for just one trip. A `--pause` of many hours is slow too: on those 3,600 gantries, a gap of that
length took about 50 ms.

## How sure it is

**Proved,** for every run that finishes, from the rows and options that were read to the bill
that's about to be printed. `stet prove --list-claims` has the exact words.
- **Vehicles.** Every vehicle that was seen has a bill, and no other does. Its items come from its
  own passages alone, by the rules below. Within a trip, each item starts where and when the last one
  ended. No two of a vehicle's items cover the same time.
- **Repeats.** The same passages give the same bill, in any order and with any number of exact
  copies. Any other reading is dropped just when the same gantry had already read that vehicle within
  the reread window.
- **Trips.** A trip ends just when the vehicle is unseen for longer than the pause plus the driving
  time. A reread counts as being seen, so a jam doesn't end a trip while a gantry keeps reading the
  vehicle. Working out the driving time between gantries that no link joins is only tested.
- **Prices.** Every observed or inferred item is a link of the network, had at least that link's
  minimum time, and costs the link's price at the local time when it was entered. Apart from fees,
  other items cost nothing.
- **Missed gantries.** Two sightings in a row in a trip are billed as the link that joins them, if it
  fits the time. Otherwise they get the cheapest route that fits, which passes no gantry twice. Of
  equally cheap routes, it's one that could arrive first. Each missed gantry is timed as early as
  that price allows. Cheapest means at full price, before the cap and before overlaps are taken off,
  and leaves out routes that loop back to the first gantry.
- **Review.** Within a trip, a gap goes to review just when a gantry is unknown, both sightings are
  at one gantry, or no route at all fits. The stretch between two trips is never billed or reviewed.
- **Overlaps.** Gaps for review cut a trip into parts. An inferred link goes to review just when an
  earlier part has that link, or a later part has it observed. Only its kind and price change, and
  another row of the trip still has that link with its price. So a trip pays for one link in two of
  its parts only if it was observed both times.
- **Fees.** With a fee above 0.00, a trip has exactly one fee item if it has an observed or inferred
  link, and otherwise none. With 0.00 there are none. The fee is the trip's first item, at the gantry
  and time where the trip begins, and has the fee as its price. It changes no other item's trip,
  kind, gantries, times, price or order, but it uses the cap, so a later item may be charged less.
- **Caps.** Each item, including a fee, belongs to the local day when it was entered. A vehicle's
  charges for a day add up to its prices or its cap, whichever is less. Items are charged in turn
  until the cap is reached, and no charge is negative or above its price.
- **Totals.** A total is the sum of its items, to the cent, with the right counts of inferred links
  and gaps for review, where an overlap counts as a gap. That the trips and days reports group the
  items by trip and by day is only tested.
- **Adjustments.** A vehicle has an adjustment for a day just when its billed rows don't add up to
  what's due, and it has both amounts and the right status. Billed plus the adjustment is exactly
  what's due, or is less and marked as held, so it's never above the cap. The same run again, with
  those adjustments among its billed rows, charges and credits nothing. If a trip begins before the
  `--since` day and ends on or after it, a debit for that day never takes the vehicle's billed rows
  for that day and the one before above what's due for both together.
- **Missing files.** Adjustments are refused if a vehicle's billed rows for a day add up to less than
  zero, or to more than zero on a day with no passage or item of any vehicle. Once the files are read
  and none is doubled, the only other refusal is for amounts that are too large to add up.

**The proofs don't cover these:**
- **Wrong clocks and jams.** The rules take each gantry's time as true, and time a vehicle from the
  first of a gantry's rereads. So a wrong clock can still bill a link twice, within one part of a
  trip or in two trips, with nothing for review.
- **Days before `--since`, and files that weren't given.** The rules for adjustments and missing
  files cover only the days from `--since` on, and the rows that were given. The day before is only
  used to decide a hold, so an earlier day that was billed too much stays that way.
- **Stet's own libraries,** which are taken at their word. That includes each zone's clock changes,
  which are built into the program, so they can go out of date.
- **Whether a run finishes,** or how soon.

**Only tested:**
- reading the files and the options, including which spellings are one plate or gantry, that stray
  quotes hide no row and which line a message names, and handing them to the proved code
- writing the reports, and adding up the summary line
- that a saved report reads back as the same vehicles and amounts
- noticing that a billed file is doubled
- the order of the adjustments, and which day a refusal names if there are several
- whether a gap's reason is `too_fast` or `no_route`
- which route is chosen when several tie on both cost and arrival

The tests compare all five reports with a slow model of the whole command, on small random roads,
across midnight and clock changes, with and without a fee. A script also audits the built program's
reports against simulated drivers, with a fee, two rounds of late passages and `--since`, and another
does so on a road with a wrong clock.

**Checked at run time:** that a network has no link twice, and that no fastest time is negative.
Each inferred route is also checked to fit, though that's proved.
