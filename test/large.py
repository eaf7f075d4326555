#!/usr/bin/env python3
"""Runs two million made-up records through each report, and checks them against what was planted."""
import collections
import csv
import hashlib
import math
import os
import pathlib
import subprocess
import sys

RECORDS, SPECIES = 2_000_000, 2000
ARCHIVE = pathlib.Path("archive.csv")


def report(name):
    with open(f"{name}.out", "wb") as out:
        subprocess.run([os.environ["PROGRAM"], ARCHIVE, "--report", name], stdout=out, check=True)
    return open(f"{name}.out", newline="")


def planted(record_id):
    return record_id.rsplit("-", 1)[1]


def haversine_km(a, b):
    (lat1, lon1), (lat2, lon2) = ([math.radians(float(x)) for x in place] for place in (a, b))
    north, east = math.sin((lat2 - lat1) / 2), math.sin((lon2 - lon1) / 2)
    return 2 * 6371.0088 * math.asin(math.sqrt(north**2 + math.cos(lat1) * math.cos(lat2) * east**2))


def check_records():
    """Every record is listed once, in order and unchanged. Returns the questioned ones' ids."""
    counts, questioned = collections.Counter(), set()
    with ARCHIVE.open() as originals:
        pairs = zip(originals, report("records"), strict=True)
        next(pairs)
        for line, (original, listed) in enumerate(pairs, 2):
            quoted, status, _ = listed.rsplit(",", 2)
            assert quoted == f"{line},{original[:-1]}", listed
            record_id = original.partition(",")[0]
            counts[planted(record_id) == "good", status] += 1
            if status == "questioned":
                questioned.add(record_id)
    assert counts.total() == RECORDS
    assert counts[True, "questioned"] < RECORDS / 10_000, counts

    # Some mistakes can't be seen, as when a population straddles the equator or the date line.
    assert counts[False, "questioned"] > 10 * counts[False, "accepted"], counts
    return questioned


def check_repairs(questioned):
    populations = {
        (row["species"], row["population"]): row for row in csv.DictReader(report("populations"))
    }
    undone = set()
    for row in csv.DictReader(report("repairs")):
        assert row["id"] in questioned, row
        home = populations[row["species"], row["population"]]
        proposed = row["proposed_latitude"], row["proposed_longitude"]

        # The report rounds the radius to a kilometer, and the middle to about 100 m.
        km = haversine_km(proposed, (home["latitude"], home["longitude"]))
        assert km <= float(home["radius_km"]) + 0.6, row
        typed = row["latitude"], row["longitude"]
        assert sorted(abs(float(x)) for x in typed) == sorted(abs(float(x)) for x in proposed), row
        if row["mistake"] == planted(row["id"]):
            undone.add(row["id"])
    assert len(undone) > 0.99 * len(questioned), (len(undone), len(questioned))


def check_totals(questioned):
    for name in ["species", "collections"]:
        rows = list(csv.DictReader(report(name)))
        assert sum(int(row["records"]) for row in rows) == RECORDS
        assert sum(int(row["questioned"]) for row in rows) == len(questioned)
    assert {row["collection"]: row["recurring"] for row in rows if row["recurring"]} == {
        "Museum 0": "latitude_minus",
        "Museum 1": "longitude_minus",
        "Museum 2": "swapped",
    }
    assert report("summary").readline() == f"{RECORDS:,}  records\n"


def main():
    generator = pathlib.Path(__file__).with_name("synthetic.py")
    with ARCHIVE.open("wb") as out:
        subprocess.run([sys.executable, generator, str(RECORDS), str(SPECIES)], stdout=out, check=True)
    before = hashlib.sha256(ARCHIVE.read_bytes()).digest()
    questioned = check_records()
    check_repairs(questioned)
    check_totals(questioned)
    assert hashlib.sha256(ARCHIVE.read_bytes()).digest() == before


main()
