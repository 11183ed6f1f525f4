#!/bin/sh
# Names an empty folder to the built program, $PROGRAM, in each way that it refuses. Each has to
# exit with 3, write nothing, and say what to do.
set -eu

example=$(dirname "$0")/../example
fit() { "$PROGRAM" "$example/addresses.csv" --rules "$example/rules.txt" --out "$1"; }

mkdir -p top/empty
ln -s empty top/link
ln -s missing top/dangling
cd top/empty
before=$(ls -AR ..)
for out in ../link ../link/ ../dangling . ./ ./. .. ../ ../empty/. ../link/. "$PWD/."; do
  code=0
  message=$(fit "$out" 2>&1) || code=$?
  echo "$out: $code: $message"
  [ "$code" = 3 ]
  [ "$(ls -AR ..)" = "$before" ]
  [ "${message##*: }" = "name a new folder" ]
done

# By its own name, the same folder is accepted.
cd ..
fit empty
[ -f empty/fitted.csv ]
