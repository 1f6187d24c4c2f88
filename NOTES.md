# Notes

## Open questions about the spec
- **Two gantries whose times are the wrong way round,** from a wrong clock, or from equal times and
  names that sort against the road. The gap between them goes to review, but the gaps on each side
  are billed, and both can include the link between the two. So that link is charged twice. Sending
  those gaps to review as well would stop it, and would leave more unbilled.
- **Which reread says when a vehicle left a gantry.** The first does, so that a repeat can't change
  a price or a route. But after a jam, the vehicle pays the price from when the jam began, and may
  get a cheap route that wouldn't fit after its last reading. If rereads always mean that it was
  still there, the last would be better.
- **A route that's slower than the fastest by more than the pause.** If the gantries on it all miss
  a vehicle, its trip is split, and that stretch goes unbilled with nothing for review. A longer
  `--pause` bills it, and joins more trips that were really separate.
- **Two sightings at the ends of one link, when a cheaper detour would also fit.** Nothing suggests
  that a gantry missed the vehicle, so it pays for that link, as observed.
- **What "cheapest" means when prices change during a gap.** The vehicle gets the benefit of the
  doubt: it pays the least that any route, at any speed within the minimum times, would have cost.
  Routes are compared before the cap. So a link may be timed for a lower price after midnight and
  be charged, when the cap would have made it free before midnight.
- **Plates that print differently,** such as `AB12`, `AB 12` and `AB-12`, are different vehicles,
  each with its own cap, since in some countries they are. A cap that matches no vehicle gives no
  warning.
- **A file that was cut short** is billed as it is, if its last row still makes sense, as when a cap
  of `20.00` became `2`. Requiring a final line break would catch most, and refuse some valid CSV.
- **Whose caps they are.** A cap is per vehicle and local calendar day, since the input names no
  accounts.
- **Passages that arrive after a bill was made.** Nothing is kept between runs. Staff run the
  command again on all of the files, and the new bill replaces the old one. Adding up two runs that
  share a day can exceed that day's cap.
- **The same gantry twice in a row, too far apart to be a repeat.** It may be a jam or a full lap,
  so it goes to review unbilled.
- **A vehicle that leaves the toll road and joins it again within the pause** looks the same as one
  that gantries missed, so it pays for an inferred route. A shorter `--pause` makes that rarer.
- **A loop back to the gantry where a gap began** could wait out a high price on the first link. It
  isn't inferred, since that gantry saw the vehicle leave and didn't see it again, so the vehicle
  pays the higher price.

## Rules that must always hold
1. Nobody pays more than their cap for a day.
2. The same passages give the same bill in any order, and a repeat is charged once.
3. The items add up to every total, to the cent.
4. Nobody is charged for a route that they couldn't have driven in the time. If no route fits, the
   gap goes to review unbilled.
5. Where gantries missed a vehicle, it pays for the cheapest route that fits, marked as inferred.
6. Each link costs its price at the local time when the vehicle entered it.

## Other rules
- A cell is read as it looks. Spaces around it and marks that don't print are dropped, any run of
  spaces inside it is one ordinary space, and an accented letter is the same whether it's written as
  one character or two.
- Vehicles are compared in capitals, so `ab12` and `AB12` are one vehicle. In a gantry's name,
  capitals matter.
- A trip with one sighting costs nothing. If its gantry is unknown, it goes to review.
- No route is inferred past an unknown gantry: the gaps on both sides of it go to review.
- Where there's no route between two sightings, the driving time counts as zero toward the pause.
- Sightings at the same instant are taken in order of their gantries' names, and the gap between
  them goes to review.
- Of several rereads, the first gives the time on the bill, and a pause counts from the last.
- An inferred route never passes a gantry twice. Of equally cheap routes, the one that could arrive
  first is chosen. If they still tie, it's the one whose last link starts at the first gantry by
  name, and so on backward. The order of the network's rows makes no difference.
- Trips are numbered from 1 for each vehicle, so late passages can renumber them.
- A price is from 0 to 10,000,000, and a minimum time is from 1 to 4,294,967,295 whole seconds.
  Amounts are never rounded, so a fraction of a cent is refused.
- A link from a gantry to itself, a link or a cap that's listed twice, and a network with no links
  are refused.
- A name that a spreadsheet would run as a formula is printed with a `'` before it.
