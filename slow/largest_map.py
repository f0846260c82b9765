#!/usr/bin/env python3
"""Reads a map that's at all three limits at once. Set PROGRAM to a build."""
import pathlib
import sys

sys.path.insert(0, str(pathlib.Path(__file__).parent.parent / "test"))
from crowded_maps import READERS
from read_maps import read

if __name__ == "__main__":
    family = [f"{number:W>40}" for number in range(100)]
    read(1, 300, family, READERS)
