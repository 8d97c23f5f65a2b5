#!/bin/sh
# Imports the example, and then a very large year group, with the built program.
set -e
cp "$(dirname "$0")/../examples/year4.csv" example.csv
test "$("$PROGRAM" year4 --import example.csv)" = "Added 56 children."

# The same children can't be added twice.
if "$PROGRAM" year4 --import example.csv 2>error; then exit 1; fi
grep -q "line 2: Aarav Mehta is already here" error

# Only the registrar can read the staff notes.
ls -l year4/year.json | grep -q '^-rw-------'

awk 'BEGIN {
  print "Name,Friends"
  for (n = 0; n < 2000; n++) print "Child " n ",Child " (n + 1) % 2000
}' >large.csv
test "$("$PROGRAM" large --import large.csv)" = "Added 2,000 children."
