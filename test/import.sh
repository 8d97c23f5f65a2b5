#!/bin/sh
# Imports the example, and then a very large year group, with the built program.
set -e
cp "$(dirname "$0")/../examples/year4.csv" example.csv
test "$("$PROGRAM" year4 --import example.csv)" = "Added 56 children."

# The same children can't be added twice.
if "$PROGRAM" year4 --import example.csv 2>error; then exit 1; fi
grep -q "line 2: Aarav Mehta is already here" error

# Nor can they be added again from a list with only their names and classes.
cut -d, -f1,3 example.csv >short.csv
if "$PROGRAM" year4 --import short.csv 2>error; then exit 1; fi
grep -q "line 2: Aarav Mehta is already here, as Aarav Mehta of 3A" error

# Only the registrar can read the staff notes.
ls -l year4/year.json | grep -q '^-rw-------'

awk 'BEGIN {
  print "Name,Friends"
  for (n = 0; n < 2000; n++) print "Child " n ",Child " (n + 1) % 2000
}' >large.csv
test "$("$PROGRAM" large --import large.csv)" = "Added 2,000 children."

sed 's/Child/Pupil/g' large.csv >more.csv
test "$("$PROGRAM" large --import more.csv)" = "Added 2,000 children."
