#!/bin/sh
# Runs the built program, $PROGRAM, in an empty folder.
set -eu

"$PROGRAM" --out first > story
grep -q 'Marbled with' story
grep -q 'Drips from the lid' story
grep -q 'Set on a slant' story
tail -2 story | grep -q 'She pours the first pink'

# The folder has the title, the seed and just what was printed.
printf 'An Afternoon in Nine Stripes, seed 9\n\n' | cat - story | cmp - first/captions.txt

# The film has every frame.
test "$(grep -o '<animate ' first/afternoon.svg | wc -l)" -eq "$(ls first/frame-*.svg | wc -l)"

# The same seed gives the same pictures, and another gives others.
"$PROGRAM" --out again > /dev/null
diff -r first again
"$PROGRAM" --out other --seed 10 > /dev/null
if cmp -s first/afternoon.svg other/afternoon.svg; then exit 1; fi

# Saving again changes no file's contents, and a folder with only the pictures gains the captions.
"$PROGRAM" --out again > /dev/null
diff -r first again
rm again/captions.txt
"$PROGRAM" --out again > /dev/null
diff -r first again

# Every picture is well-formed XML, whatever is in my words.
printf '2:00 hurry </text> & "<b>" ]]> \001 \357\277\277\n' | "$PROGRAM" - --out odd > /dev/null
python3 -c 'import sys, xml.dom.minidom as dom; [dom.parse(name) for name in sys.argv[1:]]' \
  first/afternoon.svg odd/*.svg

# Anything else with the name of a picture or the captions stops the run before it changes the folder.
cp -r other stuck
frames=$(ls first/frame-*.svg | wc -l)
for number in $(seq $((frames + 1)) $((frames + 5))); do
  cp first/frame-001.svg "stuck/frame-$number.svg"
done
for blocked in "stuck/frame-$((frames + 3)).svg" stuck/captions.txt; do
  cp "$blocked" ours
  for make in mkdir mkfifo touch 'ln -s ../ours'; do
    rm -r "$blocked" && $make "$blocked"
    before=$(ls -Ali stuck)
    status=0
    "$PROGRAM" --out stuck > story 2> complaint || status=$?
    test "$status" -eq 3
    test ! -s story
    grep -q "$blocked" complaint
    test "$(ls -Ali stuck)" = "$before"
  done
  rm "$blocked" && mv ours "$blocked"
done

# Once it's out of the way, the next run replaces or clears all of the older files.
"$PROGRAM" --out stuck > /dev/null
diff -r first stuck

# If standard output can't be written, it says so.
status=0
"$PROGRAM" >&- 2> complaint || status=$?
test "$status" -eq 101
grep -q 'standard output' complaint
