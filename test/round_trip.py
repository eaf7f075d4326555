#!/usr/bin/env python3
"""Adds over 100,000 decisions to a whole records report, feeds it back, and checks what must hold."""
import collections
import csv
import os
import pathlib
import subprocess
import sys
import zlib


def output(*arguments):
    command = [os.environ["PROGRAM"], *arguments]
    return subprocess.run(command, stdout=subprocess.PIPE, check=True, text=True).stdout


def report(name, *arguments):
    return list(csv.DictReader(output("--report", name, *arguments).splitlines()))


def write(path, rows):
    with open(path, "w", newline="") as out:
        writer = csv.DictWriter(out, rows[0])
        writer.writeheader()
        writer.writerows(rows)


def is_reviewed(row):
    return zlib.crc32(row["species"].encode()) % 8 != 0


def subject(row):
    # Adding zero drops the sign of -0.0.
    return row["species"], row["collection"], float(row["latitude"]) + 0, float(row["longitude"]) + 0


def decision(row):
    if not is_reviewed(row) or not row["latitude"]:
        return ""
    if row["reason"] in ["off the globe", "both coordinates are zero"]:
        return "wrong"
    return ["", *["wrong"] * 2, *["right"] * 9][zlib.crc32(repr(subject(row)).encode()) % 12]


def check_verdicts(decided, reviewed):
    verdicts = {"right": "accepted", "wrong": "questioned"}
    for row, now in zip(decided, report("records", *reviewed), strict=True):
        if word := row["decision"]:
            assert (now["status"], now["reason"]) == (verdicts[word], f"reviewed as {word}"), now
        else:
            assert not now["reason"].startswith("reviewed"), now
        assert is_reviewed(row) or now | {"decision": ""} == row, now
    right = {row["id"] for row in decided if row["decision"] == "right"}
    assert not any(row["id"] in right for row in report("repairs", *reviewed))


def check_populations(decided, reviewed):
    write("deleted.csv", [row for row in decided if row["decision"] != "wrong"])
    deleted = "deleted.csv", "--decisions", "deleted.csv"
    assert report("populations", *reviewed) == report("populations", *deleted)


def check_other_species(reviewed):
    for name in ["populations", "repairs"]:
        was = [row for row in report(name, "archive.csv") if not is_reviewed(row)]
        assert was and was == [row for row in report(name, *reviewed) if not is_reviewed(row)]


def check_counts(decided, reviewed):
    words = collections.Counter(row["decision"] for row in decided)
    assert words["right"] + words["wrong"] > 100_000, words
    counts = f"Reviewed records: {words['right']:,} right, {words['wrong']:,} wrong"
    assert f"\n\n{counts}\nUnused decisions: 0\n\n" in output(*reviewed)
    subjects = [subject(row) for row in decided if row["decision"]]
    copies = collections.Counter(subjects)
    listed = [int(row["records"]) for row in report("decisions", *reviewed)]
    assert listed == [copies[each] for each in subjects]


def main():
    with open("archive.csv", "wb") as out:
        generator = pathlib.Path(__file__).with_name("export.py")
        subprocess.run([sys.executable, generator, "2000"], stdout=out, check=True)
    decided = [row | {"decision": decision(row)} for row in report("records", "archive.csv")]
    write("decided.csv", decided)
    reviewed = "archive.csv", "--decisions", "decided.csv"
    check_verdicts(decided, reviewed)
    check_populations(decided, reviewed)
    check_other_species(reviewed)
    check_counts(decided, reviewed)


main()
