#!/bin/sh
# Runs each example through the built program, and compares what it prints with the .out file.
set -e

for script in "$(dirname "$0")"/../examples/*.txt; do
  "$PROGRAM" "$script" > out
  diff "${script%.txt}.out" out
done

"$PROGRAM" --help > out
grep -q usage out
