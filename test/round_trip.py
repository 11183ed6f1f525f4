#!/usr/bin/env python3
"""Takes a large directory's worksheet through the built program, $PROGRAM, as a person would.

An argument sets the number of addresses.
"""
import csv
import filecmp
import os
import random
import re
import subprocess
import sys
import time

RULES = os.path.join(os.path.dirname(os.path.abspath(__file__)), "..", "example", "rules.txt")
LENGTHS = {"recipient": 20, "building": 16, "unit": 8, "street": 18, "town": 22, "spare1": 16}
SYLLABLES = "AL BER COT DUN EL FAR GLEN HAR KIN LOR MAR NOR PEM ROS SEL TOR WICK".split()

count = int(sys.argv[1]) if len(sys.argv) > 1 else 30_000
rng = random.Random(1)


def word(most):
    return "".join(rng.choices(SYLLABLES, k=rng.randint(2, most)))


def run(out, *options):
    started = time.monotonic()
    command = [os.environ["PROGRAM"], "addresses.csv", "--rules", RULES, "--out", out, *options]
    printed = subprocess.run(command, check=True, stdout=subprocess.PIPE, text=True).stdout
    print(f"{out} took {time.monotonic() - started:.1f} s: {printed!r}")
    return printed.splitlines()


def read(path):
    return list(csv.DictReader(open(path, encoding="utf-8-sig", newline="")))


streets = [(rng.choice(["ASHFORD", "HAM"]), f"{word(6)} WAY") for _ in range(count // 40 + 1)]
given = []
with open("addresses.csv", "w", newline="") as file:
    sheet = csv.writer(file)
    sheet.writerow(["id", "address"])
    for at in range(count):
        (town, street), number, recipient = rng.choice(streets), rng.randint(1, 20), word(7)
        sheet.writerow([at, f"{recipient}, {number} {street}, {town} AB1 1CD".title()])
        given.append((town, str(number), {"street": street, "recipient": recipient}))

assert len(run("first")) == 1
names = read("first/names.csv")
assert sum(int(name["queued"]) for name in names) == len(read("first/queue.csv")) > 0

by_hand = {}
with open("filled.csv", "w", encoding="utf-8-sig", newline="") as file:
    sheet = csv.DictWriter(file, names[0].keys())
    sheet.writeheader()
    for name in names:
        spelling = re.sub("[AEIOU]", "", name["name"])
        by_hand[name["field"], name["town"], name["name"]] = spelling
        sheet.writerow({**name, "spelling": spelling.title()})

printed = run("second", "--spellings", "filled.csv")
used, rows = set(), {}
for row in read("second/fitted.csv"):
    address = town, number, parts = given[int(row.pop("id"))]
    assert all(len(row[field]) <= length for field, length in LENGTHS.items()), row
    assert rows.setdefault(tuple(row.values()), address) == address, row
    assert row["street"].split()[0] == number, row

    tag, _, rest = row["spare1"].partition(":")
    for field, name in parts.items():
        written = row[field].split()[field == "street":] + rest.split() * (tag == field[0].upper())
        assert " ".join(written) == by_hand.get((field, town, name), name), row
        used |= {(field, town, name)} & by_hand.keys()

assert printed[1] == f"{len(used)} of {len(by_hand)} hand spellings used"
assert len(read("second/queue.csv")) < len(read("first/queue.csv")) / 2

assert run("third", "--spellings", "second/names.csv") == printed
for name in ["fitted.csv", "queue.csv", "names.csv"]:
    assert filecmp.cmp(f"second/{name}", f"third/{name}", shallow=False), name
