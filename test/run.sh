#!/bin/sh
# Runs the built program, $PROGRAM, with its answers in a pipe. It starts in an empty folder.
set -eu

printf '%s\n' heathrow '2027-01-10 0000' '2027-01-11 2359' SR+30-SS yes | "$PROGRAM" > out 2> err
printf 'JAN 10 0835-1614\nJAN 11 0834-1615\n' | diff - out

code=0
printf '%s\n' heathrow '2027-01-10 0900' '2027-01-11 2359' SR+30-SS yes | "$PROGRAM" > out 2> err || code=$?
test "$code" = 1
test ! -s out
grep -q 'Refused. The window of 2027-01-10' err

# A yes counts for nothing if the table couldn't be shown.
code=0
printf '%s\n' heathrow '2027-01-10 0000' '2027-01-11 2359' SR+30-SS yes | "$PROGRAM" > out 2> /dev/full || code=$?
test ! -s out
test "$code" = 3
