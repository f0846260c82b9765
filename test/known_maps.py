#!/usr/bin/env python3
"""Expects two maps that come with warnings to be saved byte for byte as they have been.

Only put in a new digest if a change is meant to alter the map, and once you've looked at it.
"""
import hashlib
import pathlib

from sheet import run


def check(arguments, warning, digest):
    printed, warnings = run("--out", "map.svg", *arguments)
    assert printed == "" and f"rug: {warning}" in warnings, warnings
    assert hashlib.sha256(pathlib.Path("map.svg").read_bytes()).hexdigest() == digest, arguments


if __name__ == "__main__":
    check(
        ["--seed", "2747"],
        "this name's tail is partly hidden: 5. Grandmother’s Scenic Route (I1)",
        "9f205dff549962bca12f4b8829634ff2e42a7e0be1b510e2cf1f7f8383cf576d",
    )
    check(
        ["--seed", "4", "W" * 40],
        f"no room on the map for this name: {'W' * 40}’s Leap (B5)",
        "4fc71e9a514466b1136df872e5f8f01c0072bd9f112b2fa48f6b0acd82af2ee2",
    )
