"""Follows each road with a finger."""
import math

from sheet import SVG, center, middle, points


def check(sheet):
    flicks, roads, herds = (sheet.groups(kind) for kind in ("flick", "road", "herd"))
    assert len(flicks) == len(roads) == len(herds) == sheet.bones

    bounces = []
    for number, (flick, road, herd) in enumerate(zip(flicks, roads, herds), 1):
        route = points(road[0])
        assert route[0] == center(flick.find(SVG + "circle"))
        assert math.dist(route[-1], middle(herd)) < 1
        for part in (flick, road, herd):
            assert all(text.text == str(number) for text in part.iter(SVG + "text"))
        badges = {center(circle) for circle in road.iter(SVG + "circle")}
        assert badges <= set(route)
        bounces += badges

    assert sorted(bounces) == sorted(center(ring[0]) for ring in sheet.groups("medallion"))

    stamps = {"#" + element.get("id") for element in sheet.svg.iter() if element.get("id")}
    assert all(use.get("href") in stamps for use in sheet.svg.iter(SVG + "use"))

    # No part of the landscape is printed over a road.
    kinds = [layer.get("class") for layer in sheet.layers]
    assert not {"shock", "sea", "mountains", "border", "tail", "medallion", "hazard"} & set(
        kinds[kinds.index("road"):]
    )
