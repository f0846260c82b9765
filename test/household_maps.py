#!/usr/bin/env python3
"""Reads maps of households, most of which have eight things."""
import multiprocessing

import crowded_maps
import household
import landmarks
import tails
from read_maps import FAMILY, READERS, read

PICTURES = ["glasses", "book", "phone", "teddy", "parcel", "slipper", "dumplings", "wool"]
DEED = "left it lying there, and swore to everyone that it had been tidied away days ago"
NAMES = [
    "Cape Spectacles", "Overdue Point", "Low Battery", "The Bear & <Friends>", "Sorry We Missed You",
    "Great Clack", "Lower Sorry", "The Unfinished Scarf", "Biscuit", "The Yoga Alps",
]
LONG_NAMES = [f"The Place Where It Was Last Seen, Take {i}" for i in range(10)]
WIDEST_NAMES = [f"{i:W>40}" for i in range(10)]
LONG_TOWN = "The Parish of Much Wenlock & <Homer> End"


# The widest names are all on the map, but a range's may have had to settle for lying on another.
WIDEST_READERS = (*crowded_maps.READERS, landmarks, tails, household)


def read_all_names(seed, bones, family, facts, is_widest=False):
    assert read(seed, bones, family, facts, WIDEST_READERS if is_widest else READERS) == []


def full_house(family, names):
    """Returns a pet, eight things, a habit and the tea, which use ten names between them."""
    facts = [("pet", family[-1], "dog", names[8]), ("habit", family[0], names[9], DEED), ("tea", family[0])]
    return facts + [
        ("thing", family[i % len(family)], picture, names[i], DEED) for i, picture in enumerate(PICTURES)
    ]


if __name__ == "__main__":
    games = [(seed, 9, FAMILY, full_house(FAMILY, NAMES)) for seed in range(1, 5)]
    games += [
        (5, 30, FAMILY, full_house(FAMILY, LONG_NAMES)),
        (6, 9, FAMILY, full_house(FAMILY, WIDEST_NAMES), True),
        (7, 1, ["Me"], full_house(["Me"], NAMES)),
        (8, 9, FAMILY, [("pet", "Uncle", "rabbit", "The Beast"), ("thing", "Saraa", "teddy", "Ted", "hid!")]),
        (132, 6, ["Mum", "Dad", "Priya"], [("town", "Mum", "Ashby-de-la-Zouch")]),
        (257, 6, ["Mum", "Dad", "Priya"], [("town", "Priya", "Дархан")]),
        (9, 9, FAMILY, [("town", "Saraa", LONG_TOWN), *full_house(FAMILY, NAMES)]),
    ]
    with multiprocessing.Pool() as pool:
        pool.starmap(read_all_names, games, chunksize=1)
