# Notes

## Open questions about the spec
- **Two sightings at the ends of one link, when a cheaper detour would also fit.** Nothing suggests
  that a gantry missed the vehicle, so it pays for that link, as observed.
- **What "cheapest" means when prices change during a gap.** The vehicle gets the benefit of the
  doubt: it pays the least that any route, at any speed within the minimum times, would have cost.
  Routes are compared before the cap.
- **Whose caps they are.** A cap is per vehicle and local calendar day, since the input names no
  accounts.
- **Passages that arrive after a bill was made.** Nothing is kept between runs. Staff run the
  command again on all of the files, and the new bill replaces the old one. Adding up two runs that
  share a day can exceed that day's cap.
- **The same gantry twice in a row, too far apart to be a repeat.** It may be a jam or a full lap,
  so it goes to review unbilled.

## Rules that must always hold
1. Nobody pays more than their cap for a day.
2. The same passages give the same bill in any order, and a repeat is charged once.
3. The items add up to every total, to the cent.
4. Nobody is charged for a route that they couldn't have driven in the time. If no route fits, the
   gap goes to review unbilled.
5. Where gantries missed a vehicle, it pays for the cheapest route that fits, marked as inferred.
6. Each link costs its price at the local time when the vehicle entered it.
