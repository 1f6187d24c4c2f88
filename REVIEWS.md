# Reviews

## 2027-01-06, at e4787f6 (after `--trip-fee`)

**No bug found.**

### What was tried
- The 23 given cases, and 2,000 random roads against a separately written brute-force model: trips,
  rereads, cheapest routes, fees, caps, all five reports, shuffled copies, and adjusting twice. They
  crossed midnight and clock changes in seven zones. All agreed. (For Havana in March 2027, the
  model's older zone data differed from the program's, so that zone was compared in 2025.)
- The edges of the fee, the pause and `--min-debit`, the largest billed amount, and years 0 and 9999.
- Over 500,000 odd vehicle names, printed and read back as `--billed`. None changed.
- Files that were empty, cut short, joined, doubled, linked or badly quoted, a report piped back in,
  and a full disk.
- A million passages of one vehicle (3 s), 89,700 links (2 s), and prices that change every minute.

### For the owner to decide
Each of these was seen, and exits with 0. None is counted as a bug, since README.md or NOTES.md
allows it. They use example/network.csv and `--zone UTC`, unless other links are given.

README.md's Limits doesn't spell out these four:
1. **`--since` can charge a link twice, if a trip crosses midnight into that day.** NORTH 23:55 and
   SOUTH 00:05 are billed 3.50 for the first day. A late BRIDGE 00:01 moves 1.50 to the second. With
   `--since` the second day, the debit is printed and the credit isn't, so the driver pays 5.00.
2. **A clock that's an hour wrong bills a link twice, with nothing for review.** Links A→B 1.00,
   B→C 2.00 and C→D 1.00 take 120 s each. A 08:00, B 09:03, C 09:06 and D 08:09 make two trips, and
   both pay for B→C. With a fee of 0.75, a drive of 4.75 costs 7.50.
3. **A long gap is slow where faster links cost more,** even with the default pause. On a 40 by 40
   grid, a two-hour gap from corner to corner took 0.5 s, and 200 were stopped after 100 s. Gaps of
   20 links took about 5 ms.
4. **The zones' rules are built in.** If a country changes its clocks, prices and days go by the old
   rules until the program is built with a newer Stet.

These are known, and can overcharge:

5. **On a two-way road, a small clock error is billed as a U-turn.** As in 2, but B→C and C→B take
   10 s and cost 2.00. A 08:00, C 08:03, B 08:03:15 and D 08:06 cost 8.00 for a drive of 4.00.
6. **A jam is priced and timed from its first reading.** NORTH 08:59, 09:00 and 09:01, then BRIDGE
   09:04, pay the rush-hour 4.00 and not 2.00. NORTH each minute from 12:00 to 12:04, then SOUTH
   12:04:10, pay 3.50 for a four-minute route, ten seconds after the last reading.
7. **A link can be timed past midnight and out of the cap.** With a cap of 8.00, A→B 8.00 and B→C
   `00:00=1 20:00=3`, A 23:50 and C 00:05 cost 9.00. Timed before midnight, they'd cost 8.00.
8. **A cap with a mistyped plate is ignored.** With a cap of 0.00 for `BUS 1`, `BUS1` pays 2.00.
9. **Leaving the road for less than the pause is billed as driving.** NORTH 12:00, BRIDGE 12:03,
   SOUTH 12:30 and PORT 12:34 pay 1.50 for BRIDGE→SOUTH, whether or not it was driven.
10. **Adjusting with `--trip-fee` debits every fee that isn't in the saved reports,** including those
    that staff already collected by spreadsheet.

These are known, and can lose money:

11. **One passage after midnight defeats the check for a forgotten file.** Monday's file has PORT at
    00:02 on Tuesday. Adjusting without Tuesday's file then refunds Tuesday's trips.
12. **A bill that's given as both its items and its days report is refunded in full:** 7.50 for
    example/monday.csv. Likewise, adjusting without `--trip-fee` refunds every fee.
13. **A long silence goes unbilled, with nothing for review.** NORTH 12:00 and SOUTH 12:34:00 cost
    2.25. A second later, they're two lone sightings. If both halves have a link, each pays a fee.
14. **A file that's cut short may be accepted.** A cap of `20.00` that's cut to `2` is used as 2.00.
15. **On a ring road, a real second lap after a gap for review isn't charged** where it's inferred.
    It's listed for review as an `overlap`.
16. **The fee counts toward the cap,** which is the open question in NOTES.md. CAR1 in README.md's
    example pays 8.00 with or without it.

## 2027-01-06, at 128fd77 (a second look at the same code)

**One bug found.**

### Bug: a control character in a plate makes a second vehicle, so a repeat is charged twice
Here a trip is sent again with its plate padded by a NUL, as a fixed-width field might be:

    $ printf '%s\n' vehicle,gantry,time \
        CAR1,NORTH,2027-01-04T08:00:00Z CAR1,SOUTH,2027-01-04T08:05:00Z > a.csv
    $ sed 's/CAR1/CAR1\x00/' a.csv > b.csv
    $ tmp/main --network example/network.csv --caps example/caps.csv --zone UTC \
        --report days a.csv b.csv | cat -v
    vehicle,day,cap,inferred_links,review_gaps,price,cap_discount,charged
    CAR1,2027-01-04,8.00,2,0,7.50,0.00,7.50
    "CAR1^@","2027-01-04","8.00","2","0","7.50","0.00","7.50"
    gantry: 2 vehicles, 15.00 charged, 0 gaps for review

**The right answer** is one vehicle and 7.50, as it is with a zero-width space in place of the NUL.
NOTES.md says that a cell is read as it looks, and that marks that don't print are dropped. Refusing
the row would also be safe, if NOTES.md said so.

**The program** charged 15.00 against a cap of 8.00, and exited with 0. Without `cat -v`, both plates
look like CAR1. U+0002, U+0003, U+001A, U+001F, U+007F and U+009D do the same. Also seen:
- If a.csv was already billed, adjusting with b.csv debits 7.50 again.
- With a cap of 0.00 for CAR1, b.csv alone pays 7.50.
- BRIDGE with a NUL is an `unknown_gantry`, so the links on both sides of it go unbilled.
- A plate that begins with `ESC[1A ESC[2K`, a terminal's codes for erasing the line above, is printed
  with them as they are.

### What else was tried
- Six kinds of line ending, UTF-16, a byte-order mark before a quote, and standard input as a file.
- About 70 spellings of times, amounts, price bands, durations and zones, including a leap second.
  Also the largest cap, and a pause long enough to join the years 1 and 9999.
- Separate carriageways, sightings at one instant, laps within the reread window, and tied routes.
- Adjusting after a corrected date, a changed zone, and a fee that moves over midnight.
- 500,000 vehicles with their own caps (2 s), ten years of daily passage and billed files (2 s),
  20,000 gaps of 100 links (3 s), and 20,000 gaps through a gantry with 3,000 exits (10 s).

### For the owner to decide
These add to the list above. Each was seen, and exits with 0 unless it says otherwise.

17. **A stop well over the pause can be billed as driving.** README.md's Limits only warns of
    rejoining within the pause. N1→N2 and S2→S1 take 120 s and cost 1.00, and the way round, N2→END
    and END→S2, takes 1,500 s and costs 5.00 each. A driver passes N1 08:00 and N2 08:03, leaves the
    road for 72 minutes, and returns by S2 09:15 and S1 09:18. With a fee of 0.75, that costs 12.75,
    with nothing for review. Returning at 09:30 costs 3.50, and at 08:45, 2.75 with a gap for review.
18. **A second too fast can raise the price or wipe it out.** A→B takes 600 s and costs 1.00, and
    A→X→B takes 240 s and costs 8.00. A and then B, 599 s later, pay 8.00. With no faster route, a
    driver who beats each minimum by a second pays nothing, not even the fee, and goes to review.
19. **A bill with a wrong date can't simply be adjusted.** A 2.00 trip is billed for 2000-01-01, and
    its passages are then corrected. Adjusting exits with 1, since that day has no passages. Getting
    past that by `--since` charges the 2.00 again. A made-up lone passage on that day gets the credit.
20. **`--since` can also refund a fee that's owed,** the reverse of 1. BRIDGE 00:01 and SOUTH 00:04
    are billed. A late NORTH 23:58 moves the fee to the day before, and only its credit is printed.
21. **Ditto marks in an ignored column drop passages.** If two rows each end in a note of just `"`,
    CSV reads all that's between them as one cell. With them on BRIDGE and SOUTH, NORTH 12:00,
    BRIDGE 12:03 and SOUTH 12:06 pay 2.00 and not 3.50. Likewise, a file whose lines end in U+0085 or
    U+2028 is read as having no passages, if its last column is an ignored one.
22. **A bill that lost its leading zeros in a spreadsheet is charged again.** If `00123` is saved as
    `123`, adjusting debits `00123` in full and credits `123`.
23. **A word for an unread plate is billed as one vehicle.** `NOREAD` at NORTH 12:00 and PORT 12:20
    pays 4.25, which counts in the summary.
24. **NOTES.md's rule for tied routes can be read two ways.** If A→B→M→Z and A→C→M→Z cost the same
    and both wait at M for a lower price, the one that reaches M first is chosen, and not B by name.
    The tests' model agrees, so "and so on backward" has to mean arrival first, and then name.
