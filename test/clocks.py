#!/usr/bin/env python3
"""Rates traffic past a gantry whose clock is wrong with the built program, $PROGRAM.

The road is one-way, from A to E. B and C are 15 seconds apart, and B's clock is 30 seconds ahead.
usage: clocks.py [DRIVES]
"""
import csv
import io
import os
import random
import subprocess
import sys
from collections import defaultdict
from datetime import datetime, timezone

DRIVES = int(sys.argv[1]) if len(sys.argv) > 1 else 20000
GANTRIES = "ABCDE"
MIN_SECONDS = [120, 15, 120, 60]
FIRST_MIDNIGHT = 1799020800
rng = random.Random(1)


def drive(vehicle, second):
    """Returns the passages of one drive. Only the first and last gantries never miss it."""
    lines = []
    for gantry, min_seconds in zip(GANTRIES, [0, *MIN_SECONDS]):
        second += min_seconds + rng.randint(0, 20)
        if gantry in "AE" or rng.random() >= 0.1:
            time = datetime.fromtimestamp(second + (30 if gantry == "B" else 0), timezone.utc)
            lines.append(f"{vehicle},{gantry},{time.isoformat()}\n")
    return "".join(lines)


def rate(drives):
    """Returns each vehicle's items."""
    with open("passages.csv", "w") as file:
        file.write("vehicle,gantry,time\n" + "".join(drives))
    options = ["--network", "network.csv", "--caps", "caps.csv", "--zone", "UTC", "passages.csv"]
    report = subprocess.run([os.environ["PROGRAM"], *options], check=True, stdout=subprocess.PIPE, text=True)
    bill = defaultdict(list)
    for row in csv.DictReader(io.StringIO(report.stdout)):
        bill[row["vehicle"]].append(row)
    return bill


def charged_links(items):
    return [item["from"] + item["to"] for item in items if item["charged"] != "0.00"]


with open("caps.csv", "w") as file:
    file.write("vehicle,cap\n*,1000000\n")
with open("network.csv", "w") as file:
    file.write("from,to,min_seconds,prices\n")
    file.writelines(f"{a},{b},{seconds},1.00\n" for a, b, seconds in zip(GANTRIES, GANTRIES[1:], MIN_SECONDS))

bill = rate(drive(f"V{number}", FIRST_MIDNIGHT + rng.randrange(86400)) for number in range(DRIVES))
assert len(bill) == DRIVES
for vehicle, items in bill.items():
    charged = charged_links(items)
    assert len(charged) == len(set(charged)), f"{vehicle} paid for a link twice"
    overlaps = {item["from"] + item["to"] for item in items if item["reason"] == "overlap"}
    assert overlaps <= set(charged), f"{vehicle} has an overlap that no other row pays for"
assert any(item["reason"] == "overlap" for items in bill.values() for item in items)

# With no pause between the drives, they're one trip of very many parts. Comparing each of its rows
# with every other would take too long.
[items] = rate(drive("BUS", FIRST_MIDNIGHT + number * 600) for number in range(DRIVES)).values()
assert {item["trip"] for item in items} == {"1"}
inferred = charged_links(item for item in items if item["kind"] == "inferred")
observed = charged_links(item for item in items if item["kind"] == "observed")
assert len(inferred) == len(set(inferred)), "the long trip paid for an inferred link twice"
assert set(inferred + observed) == {"AB", "BC", "CD", "DE"}
