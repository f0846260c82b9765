#!/usr/bin/env python3
"""Reads maps from the built program as a person would."""
import gazetteer
import landmarks
import names
import ranges
import roads
import sea
import shortfalls
import tails
from sheet import Sheet

FAMILY = ["Grandmother", "Uncle", "Saraa", "Little Bat"]
READERS = (roads, gazetteer, sea, landmarks, names, tails, ranges, shortfalls)


def read(seed, bones, family, readers=READERS):
    try:
        sheet = Sheet(seed, bones, family)
        for reader in readers:
            reader.check(sheet)
    except Exception:
        print(f"This map failed: seed {seed}, {bones} bones, {family}")
        raise
    return sheet


if __name__ == "__main__":
    read(-9223372036854775808, 1, ["Me"])
    read(9223372036854775807, 9, ["Өвөө", "<Ann & 'Bo'>", "太郎"])
    read(2, 3, [f"Cousin {number}" for number in range(40)])
    read(4, 9, ["Jo", "Jo", "The Boss", "Great-Great-Grandmother Wilhelmina", "W" * 40])
    read(316, 9, ["Mum"])
    read(3, 60, FAMILY)
    for seed in [*range(1, 13), 17, 128, 131, 172, 200030]:
        read(seed, 9, FAMILY)
