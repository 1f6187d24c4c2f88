# Gantry Trip Rating Engine

A command that turns toll gantry passages, which may be late, repeated and out of order, into priced
trips. It fills gaps with the cheapest route that fits, and applies time-of-day prices and daily caps.

## Running it

`stet build` writes the program to tmp/main. To rate the files in example/:

    $ tmp/main --network example/network.csv --caps example/caps.csv --zone Europe/Oslo \
        --report days example/monday.csv example/late.csv
    vehicle,day,cap,inferred_links,review_gaps,price,cap_discount,charged
    CAR1,2027-01-04,8.00,2,0,9.50,1.50,8.00
    CAR2,2027-01-04,8.00,0,1,0.00,0.00,0.00
    VAN7,2027-01-04,20.00,2,0,2.25,0.00,2.25
    VAN7,2027-01-05,20.00,0,0,2.00,0.00,2.00
    gantry: 3 vehicles, 12.25 charged, 1 gap for review

The report is CSV on standard output, and the last line above is on standard error. Nothing is kept
between runs, so **when passages come late, run it again on all of the files**, and replace the old
bill. A cap only covers the passages of one run.

| `--report` | Has a row for each |
|-|-|
| `items`, the default | link that was `observed` or `inferred`, gap for `review`, and `lone` sighting |
| `trips` | trip |
| `days` | vehicle and day |
| `review` | unbilled gap, with its reason: `too_fast`, `no_route`, `same_gantry` or `unknown_gantry` |

It exits with 0 if the report was written, even with gaps for review, 1 for invalid data, 2 for a
wrong option or an unreadable file, and 3 if output was lost. One invalid row stops the run before
anything is printed, and the message gives its file and line.

## The files

Each is CSV in UTF-8, with a header. Columns may be in any order, and others are ignored.

| File | Columns | |
|-|-|-|
| passages | `vehicle,gantry,time` | A time has an offset, as in `2027-01-04T08:00:00+01:00` or `…Z`. |
| `--network` | `from,to,min_seconds,prices` | A row for each one-way link. `prices` is one amount, or a price from each local time, starting at midnight: `00:00=2.00 07:00=4.00 09:00=2.00`. |
| `--caps` | `vehicle,cap` | The row for vehicle `*` is required, and covers all that have no row. |

## How it rates

- **Repeats.** Copies count once, and so do a gantry's readings of a vehicle that come within a
  minute of each other (`--reread-window`).
- **Trips.** A trip ends when a vehicle is unseen for more than 30 minutes (`--pause`) on top of the
  driving time between the two gantries. That's their link's minimum, or else the fastest route's.
- **Prices.** A link costs its price at the local time (`--zone`) when it was entered.
- **Missed gantries.** If no link joins two sightings in the time, the vehicle pays for the cheapest
  route that does, at any speed within the minimum times. Each missed gantry is timed as early as
  that price allows, so the times inside an inferred route are estimates.
- **Midnight.** A trip carries on over midnight, and each link counts toward the day when it was
  entered.
- **Caps.** Links are charged in order. The one that reaches the cap is charged what's left, and the
  rest of the day is free. `cap_discount` shows the difference.

Everything is held in memory. 2.6 million passages on 3,600 gantries took 8 seconds and 1.2 GB.

## How sure it is

**Proved,** for every run that finishes:
- A vehicle's items for a day never add up to more than its cap. Capping charges exactly the lesser
  of the cap and that day's prices, and no item is negative or above its price. Which day an item
  belongs to is only tested.
- The same passages give the same bill, in any order and with any number of exact copies. Dropping
  rereads that differ in time is only tested.
- Each trip's and each day's total is the sum of its items, to the cent.

**Checked on every call:** an inferred route joins its two sightings, and gives each link at least
its minimum time.

**Only tested:** that an inferred route is the cheapest, and that a gap only goes to review if no
route fits (against trying every route and timing on small random roads); prices by local time,
including clock changes; where trips end; reading the files; and writing the reports and the
summary. A script also audits the built program's reports against simulated drivers.
