#!/usr/bin/env python3
"""Checks that a species' time doesn't grow with the square of its number of populations.

A gridded atlas with a small --gap has a population in every cell. The same records are timed as one
species and as a hundred, so the speed of the machine cancels out.
"""
import os
import resource
import subprocess

CELLS, CELLS_PER_ROW = 80_000, 400

# What each cell has, all of which makes one population: each record's collection and latitude's sign.
KINDS = {
    "shared by two collections": lambda cell: [("A", -1), ("B", -1)] * 5,
    "from one collection": lambda cell: [("A", -1)] * 10,
    "of different sizes": lambda cell: [("A", -1), ("B", -1)] * (5 + cell % 5),
    "with a mistyped copy": lambda cell: [("A", -1), ("B", -1), ("C", -1), ("D", 1), ("D", 1)] * 5,
    "with a stray": lambda cell: [("A", -1), ("B", -1)] * 5 + [("C", 1)],
    "with a better supported small group": lambda cell: [("A", -1)] * 10 + [(c, 1) for c in "BCDEF"],
}

# As measured, one species takes up to twice as long. Quadratic work makes that 13 to 60 times.
MOST_SLOWDOWN = 10


def cpu_seconds():
    usage = resource.getrusage(resource.RUSAGE_CHILDREN)
    return usage.ru_utime + usage.ru_stime


def audit_seconds(records_in, species):
    with open("atlas.csv", "w") as out:
        out.write("species,collection,latitude,longitude\n")
        for cell in range(CELLS):
            row, column = divmod(cell, CELLS_PER_ROW)
            name, north, east = cell * species // CELLS, 35 + row / 10, 100 + column / 10
            for collection, sign in records_in(cell):
                out.write(f"{name},{collection},{sign * north:.1f},{east:.1f}\n")

    start = cpu_seconds()
    command = [os.environ["PROGRAM"], "atlas.csv", "--gap", "2", "--report", "populations"]
    report = subprocess.run(command, stdout=subprocess.PIPE, check=True).stdout
    assert report.count(b"\n") == 1 + CELLS
    return cpu_seconds() - start


def main():
    slow = []
    for kind, records_in in KINDS.items():
        together, apart = audit_seconds(records_in, 1), audit_seconds(records_in, 100)
        print(f"cells {kind}: {together:.2f} s as one species, {apart:.2f} s as a hundred")
        if together >= MOST_SLOWDOWN * apart:
            slow.append(kind)
    assert not slow, slow


main()
