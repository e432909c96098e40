#!/usr/bin/env python3
"""Runs the built program on fields far too large to list the placements of.

The counts are checked by another method. Each unbroken stretch of plots has a closed formula, and
the stretches are independent, so their polynomials multiply. To keep that quick, a placement is
weighted by WEIGHT ** pairs modulo a prime, and the weighted totals are compared.
"""
import os
import random
import re
import subprocess
from fractions import Fraction
from math import comb

PRIME = 2**61 - 1
WEIGHT = 1_234_567_891_011


def weighted_stretch(length, stressed):
    if stressed == 0:
        return 1
    return sum(
        comb(stressed - 1, runs - 1)
        * comb(length - stressed + 1, runs)
        * pow(WEIGHT, stressed - runs, PRIME)
        for runs in range(1, stressed + 1)
    ) % PRIME


def weighted_total(lines, stressed):
    totals = [1] + [0] * stressed
    for stretch in "?".join(lines).split("?"):
        weights = [weighted_stretch(len(stretch), n) for n in range(min(len(stretch), stressed) + 1)]
        totals = [
            sum(totals[placed - n] * weight for n, weight in enumerate(weights[: placed + 1])) % PRIME
            for placed in range(stressed + 1)
        ]
    return totals[stressed]


def run(rows, threshold, skipped=()):
    command = [os.environ["PROGRAM"], "--threshold", threshold, "--counts", "-"]
    if skipped:
        command += ["--skip-rows", ",".join(f"{first}-{last}" for first, last in skipped)]
    return subprocess.check_output(command, input="\n".join(rows), text=True)


def scattered(height, stressed, unobserved):
    healthy = 8 * height - stressed - unobserved
    plots = list("#" * stressed + "?" * unobserved + "." * healthy)
    random.Random(height).shuffle(plots)
    return ["".join(plots[at : at + 8]) for at in range(0, len(plots), 8)]


def check(rows, skipped=()):
    """Returns the exact chance in each direction. `skipped` has the ends of ranges of rows."""
    report = run(rows, "0.05", skipped)

    # A skipped row ends each column's stretch, as an unobserved one does.
    rows = list(rows)
    for first, last in skipped:
        rows[first - 1 : last] = ["????????"] * (last - first + 1)
    stressed, healthy = ("".join(rows).count(mark) for mark in "#.")
    columns = ["".join(column) for column in zip(*rows)]

    chances = {}
    total = comb(stressed + healthy, stressed)
    for title, lines in [("Along rows", rows), ("Across rows", columns)]:
        table = report.split(f"\n{title}:\n")[1].split("Total")[0].splitlines()[1:]
        counts = [int(line.split()[1].replace(",", "")) for line in table]
        assert sum(counts) == total
        weighted = sum(count * pow(WEIGHT, pairs, PRIME) for pairs, count in enumerate(counts))
        assert weighted % PRIME == weighted_total(lines, stressed)

        pairs = sum(a == b == "#" for line in lines for a, b in zip(line, line[1:]))
        tail = sum(counts[pairs:])
        assert f"{title}, {pairs} or more pairs: {tail:,} in {total:,}\n" in report
        verdict = "CLUSTERED" if 20 * tail <= total else "no clustering shown"
        assert f"{title}: {verdict}\n" in report

        chance = chances[title] = Fraction(tail, total)
        beside = report.split(f"{title}: {verdict}\n")[1].splitlines()[1]
        words, short = re.search(f"Chance of {pairs} or more: (just under )?(.+)", beside).groups()
        assert chance <= Fraction(short) < chance * Fraction(1001, 1000)
        assert bool(words) == (Fraction(short) != chance)
    return chances


check(scattered(height=150, stressed=150, unobserved=40))
check(scattered(height=50, stressed=200, unobserved=0))
check(scattered(height=50, stressed=380, unobserved=10))
check(scattered(height=5000, stressed=10, unobserved=1000))

headlands_and_tramlines = [(1, 4), (147, 150)] + [(row, row + 1) for row in range(12, 140, 12)]
check(scattered(height=150, stressed=180, unobserved=40), headlands_and_tramlines)
check(scattered(height=5000, stressed=20, unobserved=1000), [(n, n) for n in range(2, 5000, 2)])

# Skipped rows cost no counting, however stressed they are and however many ranges name them.
ends = scattered(height=50, stressed=100, unobserved=10)
long = ends[:25] + ["####.###"] * 200_000 + ends[25:]
overlapping = [(26 + n, 200_025 - n) for n in range(8000)]
tables = run(long, "0.05", overlapping).split("Exact odds")[1]
assert tables == run(ends[:25] + ["????????"] + ends[25:], "0.05").split("Exact odds")[1]

# A patch has a tiny chance. A threshold of just that is met, and one a hair below it isn't.
patch = ["........"] * 30 + [".####?#."] * 15 + ["...?...."] * 30
for title, chance in check(patch).items():
    assert f"{title}: CLUSTERED\n" in run(patch, str(chance))
    below = chance * (1 - Fraction(1, 10**400))
    assert f"{title}: no clustering shown\n" in run(patch, str(below))
