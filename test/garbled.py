#!/usr/bin/env python3
"""Checks that garbled addresses don't hold up the built program, $PROGRAM."""
import csv
import os
import subprocess

RULES = os.path.join(os.path.dirname(os.path.abspath(__file__)), "..", "example", "rules.txt")


def garbled(word, count):
    return f"12 Mill Lane {f'{word} ' * count}Ham TW10 5EE"


too_long = [garbled("N", 20_000), garbled("Old", 1_000_000)]
longest = [garbled(word, 475 // (len(word) + 1)).ljust(500) for word in ["N", "North", "Old", "St"]]
addresses = too_long + longest + ["1 Mill Lane, Ham TW10 5EE"]
with open("addresses.csv", "w", newline="") as file:
    csv.writer(file).writerows([("id", "address"), *enumerate(addresses)])

command = [os.environ["PROGRAM"], "addresses.csv", "--rules", RULES, "--out", "out"]
subprocess.run(command, check=True, timeout=20)

csv.field_size_limit(10_000_000)
queue = list(csv.DictReader(open("out/queue.csv", encoding="utf-8-sig", newline="")))
fitted = list(csv.DictReader(open("out/fitted.csv", newline="")))
assert sorted(int(row["id"]) for row in queue + fitted) == list(range(len(addresses)))
assert fitted[-1]["street"] == "1 MILL LANE"
unread = [row for row in queue if row["detail"] == "the address has more than 500 characters"]
assert [(row["address"], row["reason"]) for row in unread] == [(a, "too_long") for a in too_long]
