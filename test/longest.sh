#!/bin/sh
# Runs the longest afternoon that can be written, with a great many words for one of its moments.
set -eu

{
  echo '12:00am begin'
  for _ in 1 2 3 4 5 6 7; do echo '11:59pm linger 360m'; done
  printf '11:59pm linger 360m '
  yes 'and still no bus' | head -n 5000 | tr '\n' ' '
} > longest

"$PROGRAM" longest --out pictures > story
test "$(grep -c 'Drips from the lid' story)" -eq 8

# Eight lingerings of six hours, eight pours of 24 seconds, and twenty minutes to cool.
head -n 1 story | grep -q '^12:22 am'
test -s pictures/afternoon.svg
