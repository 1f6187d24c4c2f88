# Reviews

## 2027-01-06, at e4787f6 (after `--trip-fee`)

**No bug found.**

### What was tried
- The 23 given cases, and 2,000 random roads against a separately written brute-force model: trips,
  rereads, cheapest routes, fees, caps, all five reports, shuffled copies, and adjusting twice. They
  crossed midnight and clock changes in seven zones. All agreed. (For Havana in March 2027, the
  model's older zone data differed from the program's, so that zone was compared in 2025.)
- The edges of the fee, the pause and `--min-debit`, the largest billed amount, and years 0 and 9999.
- Over 500,000 odd vehicle names, printed and read back as `--billed`. None changed.
- Files that were empty, cut short, joined, doubled, linked or badly quoted, a report piped back in,
  and a full disk.
- A million passages of one vehicle (3 s), 89,700 links (2 s), and prices that change every minute.

### For the owner to decide
Each of these was seen, and exits with 0. None is counted as a bug, since README.md or NOTES.md
allows it. They use example/network.csv and `--zone UTC`, unless other links are given.

README.md's Limits doesn't spell out these four:
1. **`--since` can charge a link twice, if a trip crosses midnight into that day.** NORTH 23:55 and
   SOUTH 00:05 are billed 3.50 for the first day. A late BRIDGE 00:01 moves 1.50 to the second. With
   `--since` the second day, the debit is printed and the credit isn't, so the driver pays 5.00.
2. **A clock that's an hour wrong bills a link twice, with nothing for review.** Links A→B 1.00,
   B→C 2.00 and C→D 1.00 take 120 s each. A 08:00, B 09:03, C 09:06 and D 08:09 make two trips, and
   both pay for B→C. With a fee of 0.75, a drive of 4.75 costs 7.50.
3. **A long gap is slow where faster links cost more,** even with the default pause. On a 40 by 40
   grid, a two-hour gap from corner to corner took 0.5 s, and 200 were stopped after 100 s. Gaps of
   20 links took about 5 ms.
4. **The zones' rules are built in.** If a country changes its clocks, prices and days go by the old
   rules until the program is built with a newer Stet.

These are known, and can overcharge:

5. **On a two-way road, a small clock error is billed as a U-turn.** As in 2, but B→C and C→B take
   10 s and cost 2.00. A 08:00, C 08:03, B 08:03:15 and D 08:06 cost 8.00 for a drive of 4.00.
6. **A jam is priced and timed from its first reading.** NORTH 08:59, 09:00 and 09:01, then BRIDGE
   09:04, pay the rush-hour 4.00 and not 2.00. NORTH each minute from 12:00 to 12:04, then SOUTH
   12:04:10, pay 3.50 for a four-minute route, ten seconds after the last reading.
7. **A link can be timed past midnight and out of the cap.** With a cap of 8.00, A→B 8.00 and B→C
   `00:00=1 20:00=3`, A 23:50 and C 00:05 cost 9.00. Timed before midnight, they'd cost 8.00.
8. **A cap with a mistyped plate is ignored.** With a cap of 0.00 for `BUS 1`, `BUS1` pays 2.00.
9. **Leaving the road for less than the pause is billed as driving.** NORTH 12:00, BRIDGE 12:03,
   SOUTH 12:30 and PORT 12:34 pay 1.50 for BRIDGE→SOUTH, whether or not it was driven.
10. **Adjusting with `--trip-fee` debits every fee that isn't in the saved reports,** including those
    that staff already collected by spreadsheet.

These are known, and can lose money:

11. **One passage after midnight defeats the check for a forgotten file.** Monday's file has PORT at
    00:02 on Tuesday. Adjusting without Tuesday's file then refunds Tuesday's trips.
12. **A bill that's given as both its items and its days report is refunded in full:** 7.50 for
    example/monday.csv. Likewise, adjusting without `--trip-fee` refunds every fee.
13. **A long silence goes unbilled, with nothing for review.** NORTH 12:00 and SOUTH 12:34:00 cost
    2.25. A second later, they're two lone sightings. If both halves have a link, each pays a fee.
14. **A file that's cut short may be accepted.** A cap of `20.00` that's cut to `2` is used as 2.00.
15. **On a ring road, a real second lap after a gap for review isn't charged** where it's inferred.
    It's listed for review as an `overlap`.
16. **The fee counts toward the cap,** which is the open question in NOTES.md. CAR1 in README.md's
    example pays 8.00 with or without it.
