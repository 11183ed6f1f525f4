#!/usr/bin/env python3
"""Fits a large directory with the built program, $PROGRAM, and checks the files that it writes.

An argument sets the number of addresses.
"""
import collections
import csv
import os
import random
import subprocess
import sys
import time

RULES = os.path.join(os.path.dirname(os.path.abspath(__file__)), "..", "example", "rules.txt")
LENGTHS = {"recipient": 20, "building": 16, "unit": 8, "street": 18, "town": 22, "spare1": 16}
SYLLABLES = "al ber cot dun dün el él far glen har kin lor lør mar nor pem ros sel tor wick".split()
PLAIN = str.maketrans({"ü": "ue", "é": "e", "É": "E", "ø": "o"})
KINDS = [("Street", "St."), ("Road", "Rd"), ("Avenue", "Ave"), ("Crescent", "Cres")]
SHORTEST = {"Street": "St", "Road": "Rd", "Avenue": "Av", "Crescent": "Cres"}
TOWNS = ["Ashford", "West Ham", "Kingston upon Thames", "Saint Albans"]

count = int(sys.argv[1]) if len(sys.argv) > 1 else 100_000
rng = random.Random(1)


def word():
    return "".join(rng.choices(SYLLABLES, k=rng.randint(2, 4))).title()


stems = [word() for _ in range(count // 400 + 1)]
streets = [
    (rng.choice(TOWNS), rng.choice(["", "", "Old ", "New ", "Great North "]) + rng.choice(stems),
     rng.choice(KINDS))
    for _ in range(count // 40 + 1)
]

given, recipients, easy = {}, {}, set()
with open("addresses.csv", "w", encoding="utf-8", newline="") as file:
    sheet = csv.writer(file)
    sheet.writerow(["id", "address"])
    for at in range(count):
        street = town, name, kinds = rng.choice(streets)
        number = rng.choice(["{}", "{}", "{}", "{}B", "1{}-199"]).format(rng.randint(1, 20))
        building = rng.choice(["", "", "", "Old Harbourside House", "New Harbourside House"])
        unit = rng.choice(["", "", str(rng.randint(1, 9))])
        code = f"AB{rng.randint(1, 2)} 1CD"
        recipient = f"{rng.choice(['Mr', 'Mrs', 'Professor'])} {word()} {word()}"
        lines = [recipient, unit and f"Apartment {unit}", building,
                 f"{number} {name} {rng.choice(kinds)}", f"{town} {code}"]
        sheet.writerow([at, ", ".join(line for line in lines if line)])
        given[str(at)] = (street, number, building, unit, code)

        # These fit by abbreviations alone, so only a neighbor's plain name can keep them out.
        shortest = f"{number} {name} {SHORTEST[kinds[0]]}".replace("Great North", "Gt N")
        if (len(recipient.replace("Professor", "Prof").translate(PLAIN)) <= 20 and not building
                and len(shortest.translate(PLAIN)) <= 18 and town != "Kingston upon Thames"):
            easy.add(str(at))
        recipients[str(at)] = recipient

    # Each of these is queued, and may be the only address on its street.
    waiting = {}
    for at, (town, name, kinds) in enumerate(streets[::3]):
        street = town, bare_name, _ = town, name.removeprefix("Old ").removeprefix("New "), kinds
        sheet.writerow([f"waiting {at}", f"1 {bare_name} {rng.choice(kinds)}, {town}"])
        waiting[f"waiting {at}"] = street

known_streets = {point[0] for point in given.values()} | set(waiting.values())


def plain(street):
    town, name, kinds = street
    return town, name.translate(PLAIN), kinds


def plain_recipient(id):
    return given[id][:4], recipients[id].translate(PLAIN)


plain_streets = collections.Counter(plain(street) for street in known_streets)
plain_recipients = collections.defaultdict(set)
for id, recipient in recipients.items():
    plain_recipients[plain_recipient(id)].add(recipient)

easy = {
    id for id in easy
    if (given[id][0][1].isascii() or plain_streets[plain(given[id][0])] == 1)
    and (recipients[id].isascii() or len(plain_recipients[plain_recipient(id)]) == 1)
}

started = time.monotonic()
command = [os.environ["PROGRAM"], "addresses.csv", "--rules", RULES, "--out", "out"]
subprocess.run(command, check=True)
print(f"{count} addresses took {time.monotonic() - started:.1f} s")

ids, points, spellings = [], {}, {}
for row in csv.DictReader(open("out/fitted.csv", encoding="ascii", newline="")):
    ids.append(row["id"])
    point = street, number, _, unit, code = given[row["id"]]
    tag, _, rest = row["spare1"].partition(":")
    assert all(len(row[field]) <= length for field, length in LENGTHS.items()), row
    assert row["street"].split()[0] == number and row["town"].endswith(code), row
    assert not unit or unit in row["unit"].split() + (rest.split() if tag == "U" else []), row

    place = row["building"], row["unit"], row["street"], row["town"], tag != "R" and row["spare1"] or ""
    assert points.setdefault(place, point) == point, row
    spelling = row["street"].split()[1:], rest if tag == "S" else ""
    assert spellings.setdefault(street, spelling) == spelling, row

    town, name, kinds = street
    first, _, bare_name = name.partition(" ")
    if first in ("Old", "New") and plain((town, bare_name, kinds)) in plain_streets:
        assert first.upper() in spelling[0] + spelling[1].split(), row

queue = list(csv.DictReader(open("out/queue.csv", encoding="utf-8-sig", newline="")))
assert sorted(ids + [row["id"] for row in queue]) == sorted([*given, *waiting])
assert {row["id"] for row in queue if row["reason"] == "no_postal_code"} == set(waiting)
assert {row["reason"] for row in queue if row["id"] in given} == {"too_long", "clash"}
assert easy and easy <= set(ids), sorted(easy - set(ids))[:5]
