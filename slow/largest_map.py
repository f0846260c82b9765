#!/usr/bin/env python3
"""Reads a map that's at all the limits at once, with and without a household. Set PROGRAM to a build."""
import multiprocessing
import pathlib
import sys

sys.path.insert(0, str(pathlib.Path(__file__).parent.parent / "test"))
import household
from crowded_maps import READERS
from household_maps import DEED, WIDEST_NAMES, full_house
from read_maps import read

FAMILY = [f"{number:W>40}" for number in range(100)]


def read_largest(facts):
    read(1, 300, FAMILY, facts, (*READERS, household))


if __name__ == "__main__":
    facts = full_house(FAMILY, WIDEST_NAMES)
    facts += [("habit", who, f"{number:M>40}", DEED) for number, who in enumerate(FAMILY[1:])]
    facts.append(("town", FAMILY[5], "W" * 40))
    with multiprocessing.Pool() as pool:
        pool.map(read_largest, [(), facts])
