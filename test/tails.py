"""Follows each name's tail, which would seem to belong to anything that it disappears under."""
import math

from radii import HAZARD_RADIUS, HERD_RADIUS, MEDALLION_RADIUS, TOWN_RADIUS
from sheet import middle, plate, stamps, words


def check(sheet):
    hazards = [stamps(hazard)[0][1] for hazard in sheet.groups("hazard")]
    discs = [(middle(town), TOWN_RADIUS) for town in sheet.groups("town")]
    discs += [(at, HAZARD_RADIUS) for at in hazards]
    medallions = [middle(medallion) for medallion in sheet.groups("medallion")]
    herds = [middle(herd) for herd in sheet.groups("herd")]
    plates = {plate(name): words(name) for name in sheet.groups("name")}
    for tail in sheet.tails:
        own, name, thread = plate(tail.name), words(tail.name), tail.spots()
        for box, other in plates.items():
            assert box == own or not any(map(box.has, thread)), f"{name} runs behind {other}"

        # A town's or a hazard's own tail ends at its middle, and a road's may end at its own herd.
        others = [(at, radius) for at, radius in discs if math.dist(at, tail.tip) > 1]
        others += [(at, HERD_RADIUS) for i, at in enumerate(herds, 1) if not name.startswith(f"{i}.")]
        others += [(at, MEDALLION_RADIUS) for at in medallions]
        for at, radius in others:
            assert all(math.dist(at, spot) >= radius for spot in thread), f"{name} runs under {at}"
