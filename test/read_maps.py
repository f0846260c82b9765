#!/usr/bin/env python3
"""Reads maps from the built program as a person would."""
import multiprocessing

import gazetteer
import household
import landmarks
import names
import ranges
import roads
import sea
import shortfalls
import tails
from sheet import Sheet

FAMILY = ["Grandmother", "Uncle", "Saraa", "Little Bat"]
READERS = (roads, gazetteer, sea, landmarks, names, tails, ranges, shortfalls, household)


def read(seed, bones, family, facts=(), readers=READERS):
    """Returns the lines that came with the map on standard error."""
    try:
        sheet = Sheet(seed, bones, family, facts)
        for reader in readers:
            reader.check(sheet)
    except Exception:
        print(f"This map failed: seed {seed}, {bones} bones, {family}, {facts}")
        raise
    return sheet.map_warnings


if __name__ == "__main__":
    games = [
        (3, 60, FAMILY),
        (-9223372036854775808, 1, ["Me"]),
        (9223372036854775807, 9, ["Өвөө", "<Ann & 'Bo'>", "太郎"]),
        (2, 3, [f"Cousin {number}" for number in range(40)]),
        (4, 9, ["Jo", "Jo", "The Boss", "Great-Great-Grandmother Wilhelmina", "W" * 40]),
        (316, 9, ["Mum"]),
        (11794, 16, ["Mum", "Dad", "Priya", "Gran", "Jo"]),
    ]
    games += [(seed, 9, FAMILY) for seed in [*range(1, 13), 17, 128, 131, 172, 200030]]

    # On each of these, the handiest place for some name has its tail under a road.
    games += [(seed, 9, FAMILY) for seed in [47, 1139, 37917, 147076, 620468]]
    with multiprocessing.Pool() as pool:
        warnings = pool.starmap(read, games, chunksize=1)
    assert not any(warnings), warnings
