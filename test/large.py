#!/usr/bin/env python3
"""Rates days of traffic on a grid of roads with the built program, $PROGRAM, and audits its reports.

The drivers are simulated, so the bill can be set beside what they really drove.
usage: large.py [VEHICLES [GRID_SIDE]]
"""
import csv
import io
import os
import random
import subprocess
import sys
from collections import Counter
from datetime import datetime, timezone

VEHICLES = int(sys.argv[1]) if len(sys.argv) > 1 else 3000
SIDE = int(sys.argv[2]) if len(sys.argv) > 2 else 20
CAP_CENTS = 2500
FEE_CENTS = 75
FIRST_MIDNIGHT = 1799020800
rng = random.Random(1)


def amount(cents):
    return f"{cents // 100}.{cents % 100:02}"


def cents(text):
    return int(text.replace(".", ""))


def name(place):
    return f"G{place[0]}_{place[1]}"


def write(path, header, lines):
    with open(path, "w") as file:
        file.write("\n".join([header, *lines, ""]))


def make_links():
    """Maps each pair of neighbors to its minimum seconds and its price outside the rush hours."""
    return {
        (name((x, y)), name((x + dx, y + dy))): (rng.randint(40, 200), rng.randint(10, 150))
        for x in range(SIDE)
        for y in range(SIDE)
        for dx, dy in [(1, 0), (-1, 0), (0, 1), (0, -1)]
        if 0 <= x + dx < SIDE and 0 <= y + dy < SIDE
    }


def price_at(base, second):
    return base * 2 if second // 3600 % 24 in (7, 8, 16, 17) else base


def drive(links, second):
    """Returns a trip's passages, of which three in ten are missed, and what it should cost."""
    place = (rng.randrange(SIDE), rng.randrange(SIDE))
    steps = [(rng.choice([1, -1]), 0), (0, rng.choice([1, -1]))]
    seen, cost = [(name(place), second)], 0
    for _ in range(rng.randint(1, 30)):
        dx, dy = rng.choice(steps)
        after = (place[0] + dx, place[1] + dy)
        if (name(place), name(after)) not in links:
            continue
        min_seconds, base = links[name(place), name(after)]
        cost += price_at(base, second)
        place, second = after, second + min_seconds + rng.randint(0, 40)
        if rng.random() >= 0.3:
            seen.append((name(place), second))
    return seen, cost


def rate(report, *files):
    options = ["--network", "network.csv", "--caps", "caps.csv", "--zone", "UTC", "--report", report]
    command = [os.environ["PROGRAM"], *options, *files]
    return subprocess.run(command, check=True, stdout=subprocess.PIPE, text=True).stdout


def add_up(report, column, *key):
    sums = Counter()
    for row in csv.DictReader(io.StringIO(report)):
        sums[tuple(row[part] for part in key)] += cents(row[column])
    return dict(sums)


links = make_links()
write("caps.csv", "vehicle,cap", [f"*,{amount(CAP_CENTS)}"])
write("network.csv", "from,to,min_seconds,prices", [
    f"{a},{b},{seconds},"
    + " ".join(f"{hour:02}:00={amount(price_at(base, hour * 3600))}" for hour in (0, 7, 9, 16, 18))
    for (a, b), (seconds, base) in links.items()
])

lines, true_cost = [], {}
for vehicle in range(VEHICLES):
    for trip, hour in enumerate([6, 15, 23, 32], 1):
        seen, cost = drive(links, FIRST_MIDNIGHT + hour * 3600 + rng.randrange(7200))
        true_cost[f"V{vehicle}", str(trip)] = cost
        for gantry, second in seen:
            lines.append(f"V{vehicle},{gantry},{datetime.fromtimestamp(second, timezone.utc).isoformat()}")

write("sorted.csv", "vehicle,gantry,time", lines)
rng.shuffle(lines)
write("early.csv", "vehicle,gantry,time", lines[: len(lines) * 2 // 3])
write("late.csv", "vehicle,gantry,time", lines[len(lines) // 3 :])

items, trips, days = (rate(report, "sorted.csv") for report in ["items", "trips", "days"])
assert rate("items", "late.csv", "early.csv") == items, "order or repeats changed the bill"
assert ",inferred," in items and ",review," not in items, "every real drive has a route that fits"

day_prices = add_up(items, "price", "vehicle", "day")
day_charges = add_up(days, "charged", "vehicle", "day")
assert max(day_prices.values()) > CAP_CENTS, "the traffic should reach the cap"
assert day_charges == {day: min(price, CAP_CENTS) for day, price in day_prices.items()}
assert day_charges == add_up(items, "charged", "vehicle", "day")
assert add_up(trips, "charged", "vehicle", "trip") == add_up(items, "charged", "vehicle", "trip")

trip_prices = add_up(trips, "price", "vehicle", "trip")
assert trip_prices.keys() == true_cost.keys(), "trips were split or joined"
assert all(trip_prices[trip] <= cost for trip, cost in true_cost.items()), "a miss cost a driver extra"


def without_fees(report):
    """The items that aren't fees, less the two columns that depend on the cap."""
    return [line.rsplit(",", 2)[0] for line in report.splitlines() if ",fee," not in line]


fee_items, fee_days = (rate(report, "--trip-fee", amount(FEE_CENTS), "sorted.csv") for report in ["items", "days"])
assert without_fees(fee_items) == without_fees(items), "the fee changed another item"
lone_trips = {tuple(line.split(",")[:2]) for line in items.splitlines() if ",lone," in line}
assert lone_trips, "some trips should have no link"
assert add_up(fee_items, "price", "vehicle", "trip") == {
    trip: price + (0 if trip in lone_trips else FEE_CENTS) for trip, price in trip_prices.items()
}
assert add_up(fee_days, "charged", "vehicle", "day") == {
    day: min(price, CAP_CENTS) for day, price in add_up(fee_items, "price", "vehicle", "day").items()
}


def save(path, report):
    with open(path, "w") as file:
        file.write(report)
    return report


def write_so_far(count, misread):
    """Saves the first `count` passages, with one vehicle's under the wrong plate."""
    so_far = [line.replace(f"{misread},", f"{misread}X,") for line in lines[:count]]
    write("so_far.csv", "vehicle,gantry,time", so_far)


# The first bill goes out with 3% of the passages missing, and they arrive in two rounds. That seldom
# lowers a price, so each round also corrects a plate.
cuts = [len(lines) * percent // 1000 for percent in (970, 985, 1000)]
write_so_far(cuts[0], "V0")
paid = Counter(add_up(save("sent.csv", rate("items", "so_far.csv")), "charged", "vehicle", "day"))
options = ["--min-debit", "0.50", "--billed", "sent.csv"]
for cut, misread in zip(cuts[1:], ["V1", "nobody"]):
    write_so_far(cut, misread)
    adjustments = save(f"round{cut}.csv", rate("adjustments", *options, "so_far.csv"))
    assert all(f",{status}," in adjustments for status in ["debit", "credit", "held"])
    paid.update(add_up(adjustments, "charged", "vehicle", "day"))
    options += ["--billed", f"round{cut}.csv"]

held = [line for line in adjustments.splitlines() if ",held," in line]
unpaid = {day for day in paid.keys() | day_charges.keys() if paid[day] != day_charges.get(day, 0)}
assert unpaid == {tuple(line.split(",")[:2]) for line in held}, "a day is neither settled nor held"
assert all(paid[day] < day_charges[day] for day in unpaid), "a credit was held"
assert rate("adjustments", *options, "sorted.csv").splitlines()[1:] == held, "a rerun charged again"

# A bill goes out without the passages just after midnight, and is adjusted from that day only.
MONDAY, TUESDAY = "2027-01-04", "2027-01-05"
write("so_far.csv", "vehicle,gantry,time", [line for line in lines if f"{TUESDAY}T00:00" not in line])
sent = Counter(add_up(save("sent.csv", rate("days", "so_far.csv")), "charged", "vehicle", "day"))
adjustments = rate("adjustments", "--billed", "sent.csv", "--since", TUESDAY, "sorted.csv")
assert ",held," in adjustments, "some links should have moved over midnight"
charged, due = Counter(add_up(adjustments, "charged", "vehicle", "day")), Counter(day_charges)
for trip in csv.DictReader(io.StringIO(trips)):
    monday, tuesday = (trip["vehicle"], MONDAY), (trip["vehicle"], TUESDAY)
    if trip["entered"][:10] < TUESDAY <= trip["exited"][:10] and charged[tuesday] > 0:
        in_all = sent[monday] + sent[tuesday] + charged[tuesday]
        assert in_all <= due[monday] + due[tuesday], "a link that moved was charged twice"
