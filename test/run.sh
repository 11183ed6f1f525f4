#!/bin/sh
# Runs the built program, $PROGRAM, on the example, and compares its files with the expected ones.
set -eu

here=$(dirname "$0")
printed=$("$PROGRAM" "$here/../example/addresses.csv" --rules "$here/../example/rules.txt" --out out)
[ "$printed" = "9 fitted, 3 queued for hand editing" ]
diff -r "$here/expected" out

# The round trip in README.md.
sed -e 's/WAY,,/WAY,Fthrstnhgh Way,/' -e 's/ROAD,,/ROAD,Old Glos Rd,/' out/names.csv >filled.csv
printed=$("$PROGRAM" "$here/../example/addresses.csv" --rules "$here/../example/rules.txt" \
  --out again --spellings filled.csv)
[ "$printed" = "11 fitted, 1 queued for hand editing
2 of 2 hand spellings used" ]
