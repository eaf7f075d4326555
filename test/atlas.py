#!/usr/bin/env python3
"""Checks that a species' time doesn't grow with the square of its number of populations.

A gridded atlas with a small --gap has a population in every cell. The same records are timed as one
species and as a hundred, so the speed of the machine cancels out.
"""
import os
import resource
import subprocess

CELLS, CELLS_PER_ROW = 150_000, 600

# As measured, one species takes about twice as long. Quadratic work makes that thirty times or more.
MOST_SLOWDOWN = 10


def cpu_seconds():
    usage = resource.getrusage(resource.RUSAGE_CHILDREN)
    return usage.ru_utime + usage.ru_stime


def audit_seconds(species):
    with open("atlas.csv", "w") as out:
        out.write("species,collection,latitude,longitude\n")
        for cell in range(CELLS):
            row, column = divmod(cell, CELLS_PER_ROW)
            name, place = cell * species // CELLS, f"{-35 - row / 10:.1f},{100 + column / 10:.1f}"
            out.write(f"{name},A,{place}\n{name},B,{place}\n" * 5)

    start = cpu_seconds()
    command = [os.environ["PROGRAM"], "atlas.csv", "--gap", "2", "--report", "populations"]
    report = subprocess.run(command, stdout=subprocess.PIPE, check=True).stdout
    assert report.count(b"\n") == 1 + CELLS
    return cpu_seconds() - start


def main():
    together, apart = audit_seconds(1), audit_seconds(100)
    print(f"{together:.2f} s as one species, {apart:.2f} s as a hundred")
    assert together < MOST_SLOWDOWN * apart


main()
