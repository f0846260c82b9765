#!/bin/sh
# Runs the built program, $PROGRAM, in an empty folder.
set -e

"$PROGRAM" --seed 7 > printed.svg
"$PROGRAM" --seed 7 --out saved.svg
cmp printed.svg saved.svg
python3 -c 'import xml.etree.ElementTree as tree; tree.parse("saved.svg")'

"$PROGRAM" --seed 8 > other.svg
if cmp -s printed.svg other.svg; then
  echo "two seeds gave the same map"
  exit 1
fi

"$PROGRAM" --story --seed 7 Ann Bo | grep -q 'Flicked by Bo'
