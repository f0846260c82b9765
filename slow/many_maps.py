#!/usr/bin/env python3
"""Reads many more maps than the gate has time for, and a very large one. Set PROGRAM to a build."""
import multiprocessing
import pathlib
import sys

sys.path.insert(0, str(pathlib.Path(__file__).parent.parent / "test"))
from household_maps import NAMES, full_house
from read_maps import FAMILY, read

if __name__ == "__main__":
    cousins = FAMILY + [f"Cousin {number}" for number in range(8)]
    games = [(1, 300, FAMILY)]
    games += [(seed, 1 + seed % 23, cousins[:1 + seed % 12]) for seed in range(500)]
    for seed in range(500, 650):
        family = cousins[:1 + seed % 12]
        games.append((seed, 1 + seed % 23, family, full_house(family, NAMES)))
    with multiprocessing.Pool() as pool:
        pool.starmap(read, games, chunksize=1)
