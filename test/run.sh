#!/bin/sh
# Runs the built program, $PROGRAM, in an empty folder.
set -eu

"$PROGRAM" > story
grep -q 'Marbled with' story
grep -q 'Drips from the lid' story
grep -q 'Set on a slant' story
tail -2 story | grep -q 'She pours the first pink'
