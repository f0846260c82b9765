#!/bin/sh
# Runs the built program, $PROGRAM, in an empty folder.
set -e

"$PROGRAM" --seed 7 > printed.svg
"$PROGRAM" --seed 7 --out saved.svg
cmp printed.svg saved.svg
python3 -c 'import xml.etree.ElementTree as tree; tree.parse("saved.svg")'

"$PROGRAM" --seed 8 > other.svg
if cmp -s printed.svg other.svg; then
  echo "two seeds gave the same map"
  exit 1
fi

"$PROGRAM" --story --seed 7 Ann Bo | grep -q 'Flicked by Bo'

# There's no room for all of this player's landmarks' names.
"$PROGRAM" --seed 4 WWWWWWWWWWWWWWWWWWWWWWWWWWWWWWWWWWWWWWWW > crowded.svg 2> told.txt
missing=$(($(grep -c "class='entry'" crowded.svg) - $(grep -c "class='name'" crowded.svg)))
if [ "$missing" != 5 ] || [ "$(grep -c 'no room' told.txt)" != 5 ]; then
  echo "five names should be left off and reported, but $missing are left off, and it said:"
  cat told.txt
  exit 1
fi
