#!/bin/sh
# Runs a whole day in which fourteen waits are each tried with a left-over ladle, and none keeps it.
set -eu

{
  echo '12:00am begin'
  for hour in 1 2 3 4 5 6; do echo "$hour:00am bump"; done
  for _ in $(seq 14); do echo '11:50pm wait'; done
  for _ in $(seq 4); do echo '11:52pm bump'; done
} > crowded

"$PROGRAM" crowded --out pictures > story
test "$(grep -c '^11:50 pm  She listens' story)" -eq 14
test "$(grep -c '^11:52 pm  She turns' story)" -eq 4
test "$(grep -c 'Set on a slant' story)" -eq 7
test -s pictures/afternoon.svg
