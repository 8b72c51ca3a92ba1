#!/bin/sh
# Runs the longest afternoon that can be written, with a great many words for one of its moments.
set -eu

{
  echo '12:00am begin'
  for hour in 1 2 3 4 5 6 7; do echo "$hour:00am linger 360m"; done
  for _ in $(seq 16); do echo '11:59pm wait'; done
  printf '11:59pm linger 360m '
  yes 'and still no bus' | head -n 5000 | tr '\n' ' '
} > longest

"$PROGRAM" longest --out pictures > story
test "$(grep -c 'Drips from the lid' story)" -eq 8
test "$(grep -c '^11:59 pm' story)" -eq 17

# A pour of 24 seconds, a lingering of six hours, and twenty minutes to cool.
head -n 1 story | grep -q '^ 6:19 am'
test -s pictures/afternoon.svg
tail -n +3 pictures/captions.txt | cmp - story
