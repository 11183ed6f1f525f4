#!/bin/sh
# Runs the built program, $PROGRAM, on the example, and compares its files with the expected ones.
set -eu

here=$(dirname "$0")
"$PROGRAM" "$here/../example/addresses.csv" --rules "$here/../example/rules.txt" --out out
diff -r "$here/expected" out
