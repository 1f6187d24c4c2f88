# Notes

## Open questions about the spec
1. Should a file whose lines end in a bare CR be billed? It is, since every message has to give the
   right line in such a file, and refusing it at its first CR would only ever name line 1.

## Rules that must always hold
1. Nobody pays more than their cap for a day, fees included.
2. The same passages give the same bill in any order, and a repeat is charged once.
3. The items add up to every total, to the cent.
4. Nobody is charged for a route that they couldn't have driven in the time. If no route fits, the
   gap goes to review unbilled.
5. Where gantries missed a vehicle, it pays for the cheapest route that fits, marked as inferred.
   The one exception is a link of that route that's an overlap, which goes to review unbilled.
6. Each link costs its price at the local time when the vehicle entered it.
7. A trip is charged for one link in two of its parts only if that link was observed both times.
8. A link goes to review as `overlap` only if the same trip still has that link, with its price, on
   another row.
9. The rule for overlaps changes nothing on the bill of a vehicle that has none.
10. On each day that's compared, what a vehicle was billed plus its adjustment is exactly what's due,
    or is less and marked as held. So it's never above the cap.
11. Running again, with the adjustments report as one more `--billed`, charges and credits nothing.
12. A credit is never held, and days are never netted against each other.
13. No adjustments are printed if a billed file is invalid or doubled, if a vehicle's billed for a
    day is below zero, or if it's above zero on a day with no passage or item of any vehicle. Days
    before `--since` only have to be valid.
14. With a fee above 0.00, a trip has exactly one fee row if it has an observed or inferred link, and
    otherwise none.
15. The fee changes no trip's number, and no other item's kind, gantries, times or price.
16. Without `--trip-fee`, or with 0.00, there are no fee rows, and no report or summary is affected.
17. Names that differ only in characters that are dropped are one vehicle or gantry, in every file.
18. Stray quotes never hide a row: it is read, or the run is refused.
19. Where a trip runs into the `--since` day, a debit for that day never leaves its vehicle having
    paid more than is due for that day and the one before together.

## Other rules
- Overlaps are decided for all links at once, from the routes as they were inferred, and before the
  cap. The same link means the same `from` and `to`. Sightings are never reordered to mend a clock.
- Two sightings at the ends of one link pay for that link, as observed, if it fits, even when a
  cheaper detour would fit too.
- When prices change during a gap, the cheapest route is the least that any route, at any speed
  within the minimum times, would have cost.
- A loop back to the gantry where a gap began isn't inferred, even if it would wait out a high price.
- The same gantry twice in a row, too far apart to be a reread, goes to review unbilled, since it
  may be a jam or a full lap.
- A cap is per vehicle and local calendar day. One that matches no vehicle gives no warning.
- A cell is read as it looks. Spaces around it and marks that don't print are dropped, any run of
  spaces inside it is one ordinary space, and an accented letter is the same whether it's written as
  one character or two. That goes for headers too, and a row with nothing left is skipped as blank.
- Control characters (U+0000 to U+001F and U+007F to U+009F) are among the marks that are dropped,
  except U+0009 to U+000D and U+0085, which count as spaces.
- A heading may have a line break, unless a later line of the header would be read as a valid row.
  Then stray quotes are hiding that row, so the file is refused even though the cell has no comma.
- In a message's line number, each LF, CR LF and bare CR ends a line, even inside a quoted cell.
- Vehicles are compared in capitals, so `ab12` and `AB12` are one vehicle. In a gantry's name,
  capitals matter. `AB12`, `AB 12` and `AB-12` are different vehicles, each with its own cap.
- A trip with one sighting costs nothing. If its gantry is unknown, it goes to review.
- A trip's fee is dated and placed at its first sighting, even if that's at an unknown gantry or
  before a gap for review, and all of its links are on the next day.
- A fee uses the cap before its trip's links do, so it can raise a later item's `cap_discount`.
- No route is inferred past an unknown gantry: the gaps on both sides of it go to review.
- Where there's no route between two sightings, the driving time counts as zero toward the pause.
- Sightings at the same instant are taken in order of their gantries' names, and the gap between
  them goes to review.
- Of several rereads, the first gives the time on the bill and for prices and routes, and a pause
  counts from the last.
- An inferred route never passes a gantry twice. Of equally cheap routes, the one that could arrive
  first is chosen. If they still tie, it's the one whose last link starts at the first gantry by
  name, and so on backward. The order of the network's rows makes no difference.
- Trips are numbered from 1 for each vehicle, so late passages can renumber them.
- A price is from 0 to 10,000,000, and a minimum time is from 1 to 4,294,967,295 whole seconds.
  Amounts are never rounded, so a fraction of a cent is refused.
- A link from a gantry to itself, a link or a cap that's listed twice, and a network with no links
  are refused.
- A name that a spreadsheet would run as a formula is printed with a `'` before it.
- In a billed file, a name is read as in the other files, less any `'` that a report put there.
- Two billed files with the same bytes are accepted if their rows from `--since` on are all 0.00.
  Otherwise they're refused, even if they're two real rounds. If they're accepted, their rows for the
  day before `--since` count twice, which can hold a debit.
- Any passage shows that its local day was given, even a reread or one at an unknown gantry.
- A vehicle's adjustments follow its rows in the days report, which aren't in order of date if the
  clocks went back over midnight. A day that was only billed comes before the first later day.
- If several days could be refused, the message names the earliest, and then the first vehicle by
  name. A billed below zero is reported before a day with no passages.
- Billed rows that are too large to add up, past 92,233,720,368,547,758.07 of charges or of refunds,
  are refused as invalid data.
