# Notes

## Rules that must always hold
1. Nobody pays more than their cap for a day, fees and adjustments included.
2. The same passages give the same bill in any order, and a repeat is charged once.
3. The items add up to every total, to the cent.
4. Nobody is charged for a route that they couldn't have driven in the time. Where gantries missed a
   vehicle, it pays for the cheapest route that fits, marked as inferred, less any overlap. If no
   route fits, the gap goes to review unbilled.
5. Each link costs its price at the local time when the vehicle entered it.
6. A trip is charged for one link in two of its parts only if that link was observed both times. A
   link goes to review unbilled, as `overlap`, only if the same trip still has that link, with its
   price, on another row.
7. A trip has exactly one fee row if the fee is above 0.00 and the trip has an observed or inferred
   link. Otherwise it has none.
8. On each day that's compared, what a vehicle was billed plus its adjustment is exactly what's due,
   or is less and marked as held. So a credit is never held, and days are never netted against each
   other.
9. Running again, with the adjustments report as one more `--billed`, charges and credits nothing.
10. Where a trip runs into the `--since` day, a debit for that day never leaves its vehicle having
    paid more than is due for that day and the one before together.
11. No adjustments are printed if a billed file is invalid or doubled, if a vehicle's billed for a
    day is below zero, or if it's above zero on a day with no passage or item of any vehicle. Days
    before `--since` only have to be valid.
12. Names that differ only in characters that are dropped are one vehicle or gantry, in every file.
13. Stray quotes never hide a row: it is read, or the run is refused.

## Other rules

### Reading files
- A cell is read as it looks. Spaces around it and marks that don't print are dropped, any run of
  spaces inside it is one ordinary space, and an accented letter is the same whether it's written as
  one character or two. That goes for headers too, and a row with nothing left is skipped as blank.
- Control characters (U+0000 to U+001F and U+007F to U+009F) are among the marks that are dropped,
  except U+0009 to U+000D and U+0085, which count as spaces.
- A heading may have a line break, unless a later line of the header would be read as a valid row.
  Then stray quotes are hiding that row, so the file is refused even though the cell has no comma.
- In a message's line number, each LF, CR LF and bare CR ends a line, even inside a quoted cell.
- A price is from 0 to 10,000,000, and a minimum time is from 1 to 4,294,967,295 whole seconds.
  Amounts are never rounded, so a fraction of a cent is refused.
- A link from a gantry to itself, a link or a cap that's listed twice, and a network with no links
  are refused.

### Names
- Vehicles are compared in capitals, so `ab12` and `AB12` are one vehicle. In a gantry's name,
  capitals matter. `AB12`, `AB 12` and `AB-12` are different vehicles, each with its own cap.
- A name that a spreadsheet would run as a formula is printed with a `'` before it. In a billed
  file, a name is read as in the other files, less any `'` that a report put there.

### Trips
- Sightings at the same instant are taken in order of their gantries' names, and the gap between
  them goes to review. Sightings are never reordered to mend a clock.
- Where there's no route between two sightings, the driving time counts as zero toward the pause.
- A trip with one sighting goes to review if its gantry is unknown.
- Trips are numbered from 1 for each vehicle, so late passages can renumber them.

### Routes
- If several routes are equally cheap, they're compared at each gantry, going backward from the
  last. The soonest possible arrival at that gantry counts first, and then the name of the gantry
  before it. So if A→B→M→Z and A→C→M→Z cost the same and both wait at M for a lower price, the one
  that could reach M first is chosen, and B wins by name only if that ties too. The order of the
  network's rows makes no difference.
- No route is inferred past an unknown gantry: the gaps on both sides of it go to review.
- Overlaps are decided for all links at once, from the routes as they were inferred. The same link
  means the same `from` and `to`.

### Adjustments
- If two billed files with the same bytes are accepted, their rows for the day before `--since`
  count twice, which can hold a debit.
- Any passage shows that its local day was given, even a reread or one at an unknown gantry.
- A vehicle's adjustments follow its rows in the days report, which aren't in order of date if the
  clocks went back over midnight. A day that was only billed comes before the first later day.
- If several days could be refused, the message names the earliest, and then the first vehicle by
  name. A billed below zero is reported before a day with no passages.
- Billed rows that are too large to add up, past 92,233,720,368,547,758.07 of charges or of refunds,
  are refused as invalid data.
