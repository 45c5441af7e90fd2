#!/usr/bin/env python3
"""Runs the built program on a large plant with one faulty meter, and checks what it prints.
The fault lasts every day, and then just the middle third of them, with and without gaps.

Arguments, for timing by hand: the number of treatment trains, and the number of days.
"""
import os
import random
import subprocess
import sys
import time
from collections import Counter
from decimal import Decimal

trains, days = map(int, sys.argv[1:] or (40, 365))
faulty = "filtered3"
rng = random.Random(1)

# Each train takes water from one header and delivers it to another.
lines = ["outside river town lagoon", "junction inlet outlet"]
pipes = [("raw", "river", "inlet", True), ("supply", "outlet", "town", True)]
for n in range(trains):
    lines += [f"junction clarifier{n} filter{n}", f"tank well{n} gauge 2"]
    pipes += [
        (f"feed{n}", "inlet", f"clarifier{n}", True),
        (f"sludge{n}", f"clarifier{n}", "lagoon", True),
        (f"settled{n}", f"clarifier{n}", f"filter{n}", False),
        (f"filtered{n}", f"filter{n}", f"well{n}", True),
        (f"pumped{n}", f"well{n}", "outlet", True),
    ]
lines += [f"pipe {name} {a} -> {b}" + " meter 1%" * metered for name, a, b, metered in pipes]
meters = [name for name, _, _, metered in pipes if metered]
tanks = [f"well{n}" for n in range(trains)]



def report_on(fault_days, gaps=None):
    """The report's sections, if the faulty meter reads 8% high on these days.
    If there are gaps, they name the meter that's left blank on each day."""
    rows = [",".join(["day"] + meters + tanks)]
    for day in range(days):
        flow = Counter()
        for n in range(trains):
            feed, sludge, rise = rng.randint(2000, 5000), rng.randint(50, 150), rng.randint(-99, 99)
            flow.update({
                "raw": feed, f"feed{n}": feed, f"sludge{n}": sludge, f"filtered{n}": feed - sludge,
                f"well{n}": rise, f"pumped{n}": feed - sludge - rise, "supply": feed - sludge - rise,
            })
        if day in fault_days:
            flow[faulty] *= 1.08
        cells = [flow[name] * rng.uniform(0.991, 1.009) for name in meters]
        cells += [flow[name] + rng.uniform(-1.9, 1.9) for name in tanks]
        cells = [f"{cell:.3f}" for cell in cells]
        if gaps:
            cells[meters.index(gaps[day])] = ""
        rows.append(",".join([f"d{day}"] + cells))

    for path, content in ("plant", lines), ("readings", rows):
        with open(path, "w") as file:
            file.write("\n".join(content) + "\n")

    start = time.monotonic()
    command = [os.environ["PROGRAM"], "plant", "readings"]
    result = subprocess.run(command, capture_output=True, text=True)
    size = f"{len(pipes) + trains} pipes and tanks, {len(fault_days)} of {days} days"
    size += ", with gaps" if gaps else ""
    print(f"{size}: {time.monotonic() - start:.1f} s")
    assert result.returncode == 1, result.stderr
    return [section.splitlines() for section in result.stdout.split("\n\n")]


def check_suspect(section, when):
    [_, suspect] = section
    assert suspect.startswith(f"  {faulty}  explains {when} if it reads "), suspect
    *_, least, _, most, direction = suspect.replace("%", "").split()
    assert direction == "high" and float(least) <= 8 <= float(most), suspect


def check_flows(section, heading, covered):
    title, header, *table, _legend = section
    assert title == heading, title
    assert [row.split()[0] for row in table] == [f"d{day}" for day in covered]
    for row in table:
        flows = map(Decimal, row.replace("*", "").split()[1:])
        printed = dict(zip(header.replace("*", "").split()[1:], flows))
        surplus = Counter({tank: -printed[f"change({tank})"] for tank in tanks})
        for name, a, b, _ in pipes:
            surplus[a] -= printed[name]
            surplus[b] += printed[name]
        assert {place for place in surplus if surplus[place]} <= {"river", "town", "lagoon"}, row


sections = report_on(range(days))
check_suspect(sections[1], "every day")
check_flows(sections[-1], f"Flows if {faulty} is at fault", range(days))

spell = range(days // 3, 2 * days // 3)
when = f"d{spell[0]} to d{spell[-1]}"
sections = report_on(spell)
check_suspect(sections[1], when)
check_flows(sections[-2], f"Flows if {faulty} is at fault from {when}", spell)
others = [day for day in range(days) if day not in spell]
check_flows(sections[-1], "Flows on the other days", others)

# The gaps keep clear of the faulty meter's train, so that they don't hide the fault.
clear = [name for name, a, b, metered in pipes if metered and not {a, b} & {"clarifier3", "well3"}]
gaps = [rng.choice(clear) for _ in range(days)]
sections = report_on(spell, gaps)
check_suspect(sections[1], when)
assert [line.split() for line in sections[-4][1:]] == [[f"d{n}", gap] for n, gap in enumerate(gaps)]
check_flows(sections[-2], f"Flows if {faulty} is at fault from {when}", spell)
check_flows(sections[-1], "Flows on the other days", others)
assert all(row.count("*") == 1 for section in sections[-2:] for row in section[2:])
