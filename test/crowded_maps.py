#!/usr/bin/env python3
"""Reads maps that have no room for some of their names."""
import gazetteer
import names
import roads
import sea
import shortfalls
from read_maps import read

# These don't expect every name to have found a good place.
READERS = (roads, gazetteer, sea, names, shortfalls)

if __name__ == "__main__":
    assert read(4, 9, ["W" * 40], readers=READERS)
    assert read(18, 9, ["W" * 40], readers=READERS)  # Its tails run close by other names.
    assert read(3, 9, ["<'👩\u200d👧'>" + "太" * 33], readers=READERS)
