#!/usr/bin/env python3
"""Reads maps from the built program as a person would, and follows each road with a finger."""
import math
import os
import subprocess
import xml.etree.ElementTree as tree

SVG = "{http://www.w3.org/2000/svg}"


def groups(sheet, kind):
    return [group for group in sheet.iter(SVG + "g") if group.get("class") == kind]


def center(circle):
    return float(circle.get("cx")), float(circle.get("cy"))


def points(path):
    numbers = [float(word) for word in path.get("d").strip("MZ").split()]
    return list(zip(numbers[::2], numbers[1::2]))


def pasture_center(herd):
    if herd[0].tag == SVG + "circle":
        return center(herd[0])
    beach = points(herd[0])
    return tuple(sum(axis) / len(beach) for axis in zip(*beach))


def check(bones, *arguments):
    command = [os.environ["PROGRAM"], "--bones", str(bones), *arguments]
    sheet = tree.fromstring(subprocess.run(command, check=True, capture_output=True).stdout)
    flicks, roads, herds = (groups(sheet, kind) for kind in ("flick", "road", "herd"))
    assert len(flicks) == len(roads) == len(herds) == bones

    bounces = []
    for number, (flick, road, herd) in enumerate(zip(flicks, roads, herds), 1):
        route = points(road[0])
        assert route[0] == center(flick.find(SVG + "circle"))
        assert math.dist(route[-1], pasture_center(herd)) < 1
        for part in (flick, road, herd):
            assert all(text.text == str(number) for text in part.iter(SVG + "text"))
        badges = {center(circle) for circle in road.iter(SVG + "circle")}
        assert badges <= set(route)
        bounces += badges

    assert sorted(bounces) == sorted(center(ring[0]) for ring in groups(sheet, "medallion"))
    assert len(groups(sheet, "name")) == len(groups(sheet, "entry"))

    stamps = {"#" + element.get("id") for element in sheet.iter() if element.get("id")}
    assert all(use.get("href") in stamps for use in sheet.iter(SVG + "use"))


check(1, "--seed", "-9223372036854775808", "Me")
check(9, "--seed", "9223372036854775807", "Өвөө", "<Ann & 'Bo'>", "太郎")
check(3, "--seed", "2", *(f"Cousin {number}" for number in range(40)))
check(60, "--seed", "3")
