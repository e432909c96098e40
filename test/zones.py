#!/usr/bin/env python3
"""Runs the built program on zoned fields far too large to list the placements of.

The counts are checked by another method. Choose any n pairs of neighbors. The placements that
stress all of their plots have a closed formula, and adding those up over every choice counts each
placement C(pairs, n) times. That's compared with the table for n = 0, 1 and 2.
"""
import os
import random
import subprocess
from collections import Counter
from itertools import combinations
from math import comb, prod


def run(height, zone_of, stressed):
    """Allows a minute, the most that 40 rows with four zones of ten stressed plots may take."""
    marks = {(row, column): "." for row in range(height) for column in range(8)}
    for zone in sorted(set(zone_of.values()) - {"?"}):
        plots = [plot for plot in marks if zone_of[plot] == zone]
        marks.update((plot, "#") for plot in random.sample(plots, stressed))
    marks.update((plot, "?") for plot in marks if zone_of[plot] == "?")
    for name, grid in [("map", marks), ("zones", zone_of)]:
        with open(name, "w") as file:
            for row in range(height):
                print(*(grid[row, column] for column in range(8)), file=file)
    command = [os.environ["PROGRAM"], "--threshold", "0.05", "--counts", "--zones", "zones", "map"]
    return marks, subprocess.check_output(command, text=True, timeout=60)


def check(height, letter_at, stressed):
    zone_of = {(row, column): letter_at(row, column) for row in range(height) for column in range(8)}
    marks, report = run(height, zone_of, stressed)
    observed = {plot for plot in marks if marks[plot] != "?"}
    sizes = Counter(zone_of[plot] for plot in observed)

    def stressing(plots):
        taken = Counter(zone_of[plot] for plot in plots)
        return prod(comb(size - taken[zone], stressed - taken[zone]) for zone, size in sizes.items())

    for title, (down, over) in [("Along rows", (0, 1)), ("Across rows", (1, 0))]:
        table = report.split(f"\n{title}:\n")[1].split("Total")[0].splitlines()[1:]
        counts = [int(line.split()[1].replace(",", "")) for line in table]
        links = [{(row, column), (row + down, column + over)} for row, column in observed]
        links = [link for link in links if link <= observed]
        for n in range(3):
            expected = sum(stressing(set().union(*chosen)) for chosen in combinations(links, n))
            assert sum(count * comb(pairs, n) for pairs, count in enumerate(counts)) == expected

        pairs = sum(all(marks[plot] == "#" for plot in link) for link in links)
        odds = f"{sum(counts[pairs:]):,} in {stressing([]):,}"
        assert f"{title}, {pairs} or more pairs: {odds}\n" in report


random.seed(1)

# Zones that are mixed all over the field are the slowest, since none is finished early.
check(40, lambda row, column: random.choice("ABCD"), stressed=10)
check(30, lambda row, column: "?" if random.random() < 0.1 else "WD"[row // 15], stressed=40)
check(20, lambda row, column: "AMZ"[column % 3], stressed=12)
