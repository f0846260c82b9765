"""Finds each landmark from its name's tail, and checks all that the gazetteer says of it."""
import collections
import math
import re

from radii import HAZARD_RADIUS, HERD_RADIUS, RANGE_RADIUS
from sheet import ROUNDING, SVG, center, distance_to, is_at_sea, middle, plate, points, stamps

GRID_SQUARE = 180
RANGE_TAIL_REACH = 25  # A range's tail stops at the foot of its peaks.
STRIDE = 12  # A bone turns back within this distance of what it hits.
HEM = 46

# How each kind of entry reads. A hazard's kind is the stamp that it's drawn with.
KINDS = {
    "road": "Flicked by ",
    "sea": "Tea, until ",
    "town": "Founded when ",
    "pass": "Opened when ",
    "range": "Raised when |Kneaded up by |Dug up by ",
    "bowl": ".* put the tea down ",
    "cat": ".* let the cat in",
    "slipper": "Kicked off by ",
    "dumplings": "Set down by ",
    "wool": "Dropped by ",
}

# `at` is the spot that a grid square gives, and `course` is the line that a tail may point at.
Landmark = collections.namedtuple("Landmark", "kind at course")


def kind_of(entry):
    return entry.picture or next(kind for kind, pattern in KINDS.items() if re.match(pattern, entry.cause))


def is_same(a, b):
    return math.dist(a, b) < ROUNDING


def drawn_landmarks(sheet):
    """Returns all that's drawn, apart from the roads and the sea."""
    spots = [("town", middle(town)) for town in sheet.groups("town")]
    spots += [stamp for hazard in sheet.groups("hazard") for stamp in stamps(hazard)]
    for road in sheet.groups("road"):
        spots += [("pass", at) for name, at in stamps(road) if name == "gate"]

    [mountains] = sheet.groups("mountains")
    spines = {tuple(points(path)) for path in mountains.findall(SVG + "path")}
    return [Landmark(kind, at, [at]) for kind, at in spots] + [
        Landmark("range", spine[len(spine) // 2], spine) for spine in spines
    ]


def name_and_tip(sheet, entry):
    """Returns the entry's name on the map, and where its tail ends if it has one."""
    [name] = sheet.names_of(entry)
    tail = sheet.tail_of(name)
    assert tail or kind_of(entry) == "sea", entry
    return name, tail.tip if tail else None


def is_open_tea(sheet, at):
    covers = [(middle(herd), HERD_RADIUS) for herd in sheet.groups("herd")]
    covers += [(stamps(hazard)[0][1], HAZARD_RADIUS) for hazard in sheet.groups("hazard")]
    return is_at_sea(sheet.coast(), at) and all(math.dist(at, spot) > r for spot, r in covers)


def find(sheet, drawn, entry):
    """Returns the landmark that the entry's name points at."""
    kind = kind_of(entry)
    name, tip = name_and_tip(sheet, entry)
    if kind == "sea":
        # With no tail, the plate has to lie on the tea, or on its very shore.
        spots = [tip] if tip else plate(name).spots()
        assert any(is_open_tea(sheet, at) for at in spots), entry
        return Landmark(kind, middle(sheet.groups("herd")[-1]), [])

    if kind == "road":
        route = points(sheet.groups("road")[entry.number - 1][0])
        assert distance_to(route, tip) < 1 or math.dist(route[-1], tip) < HERD_RADIUS + 1, entry
        return Landmark(kind, route[-1], route)

    reach = RANGE_TAIL_REACH if kind == "range" else ROUNDING
    found = [it for it in drawn if it.kind == kind and distance_to(it.course, tip) < reach]
    assert len(found) == 1, entry
    return found[0]


def is_in_square(sheet, at, square):
    """Goes by the letters and numbers that are printed on the border."""
    [border] = sheet.groups("border")
    for axis, attribute, label in ((0, "x", square[0]), (1, "y", square[1:])):
        [position] = {text.get(attribute) for text in border.iter(SVG + "text") if text.text == label}
        edge = float(position) // GRID_SQUARE * GRID_SQUARE
        if not edge - ROUNDING < at[axis] < edge + GRID_SQUARE + ROUNDING:
            return False
    return True


def check_itinerary(sheet, drawn, named, entry):
    """Walks along the road, and expects each stop that it comes to to be the next one told."""
    route = named[entry.name].course
    start, *stages, _ = entry.cause.replace("through the air; ", "").split("; ")
    who = sheet.owner(entry.number)
    assert start.startswith(f"Flicked by {who} from "), entry
    assert is_in_square(sheet, route[0], start.split()[-1]), entry

    medallions = [center(medallion[0]) for medallion in sheet.groups("medallion")]
    marks = medallions + [it.at for it in drawn if it.kind in ("town", "pass")]
    stops = [at for at in route if any(is_same(at, mark) for mark in marks)]
    assert len(stops) == len(stages), entry

    for at, stage in zip(stops, stages):
        assert (at in medallions) == stage.startswith(("off ", "into the tea")), stage
        if stage == "off the hem":
            x, y = at
            assert min(x, y, sheet.width - x, sheet.length - y) < HEM + STRIDE + ROUNDING, entry
        elif stage == "into the tea":
            [bowl] = [it for it in drawn if it.kind == "bowl"]
            assert abs(math.dist(bowl.at, at) - HAZARD_RADIUS) < ROUNDING, entry
        elif stage.startswith("off "):
            obstacle = named[stage[4:]]
            radius = RANGE_RADIUS if obstacle.kind == "range" else HAZARD_RADIUS
            assert abs(distance_to(obstacle.course, at) - radius) < STRIDE + ROUNDING, stage
        elif stage.startswith("over "):
            assert named[stage[5:]].kind == "pass" and is_same(named[stage[5:]].at, at), stage
        else:
            name = re.fullmatch(r"(?:into|struck by) bone \d+ at (.+)", stage)[1]
            assert named[name].kind == "town" and is_same(named[name].at, at), stage


def check_cause(sheet, named, entry):
    """A town or a pass has to be on the road of each bone that's said to have made it."""
    at = named[entry.name].at
    for number in map(int, re.findall(r"’s bone (\d+)", entry.cause)):
        assert f"{sheet.owner(number)}’s bone {number}" in entry.cause
        assert any(is_same(at, spot) for spot in named[sheet.story[number - 1].name].course), entry

    if kind_of(entry) == "pass":
        crossed = named[re.search(r"’s bone \d+ (?:went )?over (.+)\.$", entry.cause)[1]]
        assert crossed.kind == "range" and distance_to(crossed.course, at) < ROUNDING, entry


def check(sheet):
    assert len(sheet.groups("name")) == len(sheet.groups("entry"))

    drawn = drawn_landmarks(sheet)
    found = [find(sheet, drawn, entry) for entry in sheet.story]
    assert sorted(it for it in found if it.kind not in ("road", "sea")) == sorted(drawn)

    named = {}
    for entry, landmark in zip(sheet.story, found):
        assert is_in_square(sheet, landmark.at, entry.square), entry
        named[entry.name] = landmark
        if not entry.name.startswith(tuple(sheet.family)):
            named[re.sub("^The ", "the ", entry.name)] = landmark

    for entry in sheet.story:
        if entry.number:
            check_itinerary(sheet, drawn, named, entry)
        else:
            check_cause(sheet, named, entry)
