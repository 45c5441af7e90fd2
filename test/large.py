#!/usr/bin/env python3
"""Runs the built program on a large plant with one faulty meter, and checks what it prints.

Arguments, for timing by hand: the number of treatment trains, and the number of days.
"""
import os
import random
import subprocess
import sys
import time
from collections import Counter
from decimal import Decimal

trains, days = map(int, sys.argv[1:] or (40, 365))
faulty = "filtered3"
rng = random.Random(1)

# Each train takes water from one header and delivers it to another.
lines = ["outside river town lagoon", "junction inlet outlet"]
pipes = [("raw", "river", "inlet", True), ("supply", "outlet", "town", True)]
for n in range(trains):
    lines += [f"junction clarifier{n} filter{n}", f"tank well{n} gauge 2"]
    pipes += [
        (f"feed{n}", "inlet", f"clarifier{n}", True),
        (f"sludge{n}", f"clarifier{n}", "lagoon", True),
        (f"settled{n}", f"clarifier{n}", f"filter{n}", False),
        (f"filtered{n}", f"filter{n}", f"well{n}", True),
        (f"pumped{n}", f"well{n}", "outlet", True),
    ]
lines += [f"pipe {name} {a} -> {b}" + " meter 1%" * metered for name, a, b, metered in pipes]
meters = [name for name, _, _, metered in pipes if metered]
tanks = [f"well{n}" for n in range(trains)]

rows = [",".join(["day"] + meters + tanks)]
for day in range(days):
    flow = Counter()
    for n in range(trains):
        feed, sludge, rise = rng.randint(2000, 5000), rng.randint(50, 150), rng.randint(-99, 99)
        flow.update({
            "raw": feed, f"feed{n}": feed, f"sludge{n}": sludge, f"filtered{n}": feed - sludge,
            f"well{n}": rise, f"pumped{n}": feed - sludge - rise, "supply": feed - sludge - rise,
        })
    flow[faulty] *= 1.08
    cells = [flow[name] * rng.uniform(0.991, 1.009) for name in meters]
    cells += [flow[name] + rng.uniform(-1.9, 1.9) for name in tanks]
    rows.append(",".join([f"d{day}"] + [f"{cell:.3f}" for cell in cells]))

for path, content in ("plant", lines), ("readings", rows):
    with open(path, "w") as file:
        file.write("\n".join(content) + "\n")

start = time.monotonic()
result = subprocess.run([os.environ["PROGRAM"], "plant", "readings"], capture_output=True, text=True)
print(f"{len(pipes) + trains} pipes and tanks, {days} days: {time.monotonic() - start:.1f} s")
assert result.returncode == 1, result.stderr

sections = [section.splitlines() for section in result.stdout.split("\n\n")]
[_, suspect] = sections[1]
name, *_, least, _, most, direction = suspect.replace("%", "").split()
assert (name, direction) == (faulty, "high") and float(least) <= 8 <= float(most), suspect

_, header, *table, _legend = sections[-1]
assert len(table) == days
for row in table:
    printed = dict(zip(header.replace("*", "").split()[1:], map(Decimal, row.split()[1:])))
    surplus = Counter({tank: -printed[f"change({tank})"] for tank in tanks})
    for name, a, b, _ in pipes:
        surplus[a] -= printed[name]
        surplus[b] += printed[name]
    assert {place for place in surplus if surplus[place]} <= {"river", "town", "lagoon"}, row
