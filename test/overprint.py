"""Finds the tails that are hidden, by whatever is printed after them."""
import collections
import math
import re

from radii import GATE_RADIUS, HAZARD_RADIUS, TOWN_RADIUS
from sheet import SVG, Box, center, distance_to, is_at_sea, middle, mix, numbers, pairs, plate, rect_box, stamps

# A tail may go under these, if it soon comes out again and is then seen to reach its landmark.
CROSSABLE = ("road", "signpost", "tail")
LONGEST_CROSSING = 50
SHORTEST_ARRIVAL = 10

# This covers all that's within `reach` of the line, and all inside it too if it's filled.
Shape = collections.namedtuple("Shape", "line reach is_filled")


def flatten(path):
    """Returns the lines of a path. Only a stamp's inner details have relative commands."""
    if re.search("[a-z]", path):
        return []
    lines = []
    for command, words in re.findall("([A-Z])([^A-Z]*)", path):
        if command == "M":
            lines.append([])
        line = lines[-1]
        if command in "ML":
            line += pairs(words)
        elif command in "HV":
            [value] = numbers(words)
            line.append((value, line[-1][1]) if command == "H" else (line[-1][0], value))
        elif command in "CQ":
            controls = [line[-1], *pairs(words)]
            line += [on_curve(controls, step / 6) for step in range(1, 7)]
        else:
            assert command == "Z", path
            line.append(line[0])
    return [[at for at, before in zip(line, [None, *line]) if at != before] for line in lines]


def on_curve(controls, t):
    while len(controls) > 1:
        controls = [mix(a, b, t) for a, b in zip(controls, controls[1:])]
    return controls[0]


def moved(shape, transform):
    line, reach, is_filled = shape
    for verb, words in reversed(re.findall(r"(\w+)\((.*?)\)", transform)):
        a, b = numbers(words)[0], numbers(words)[-1]
        if verb == "translate":
            line = [(x + a, y + b) for x, y in line]
        elif verb == "scale":
            line, reach = [(x * a, y * b) for x, y in line], reach * b
        else:
            cos, sin = math.cos(math.radians(a)), math.sin(math.radians(a))
            line = [(x * cos - y * sin, x * sin + y * cos) for x, y in line]
    return Shape(line, reach, is_filled)


def shapes(element, carved, width=0):
    """Returns all that the element inks, apart from letters, and stamps that aren't in `carved`."""
    tag, width = element.tag.removeprefix(SVG), float(element.get("stroke-width", width))
    if tag == "circle":
        found = [Shape([center(element)], float(element.get("r")), False)]
    elif tag == "rect":
        left, top, right, bottom = rect_box(element)
        found = [Shape([(left, top), (right, top), (right, bottom), (left, bottom), (left, top)], 0, True)]
    elif tag == "path":
        found = [Shape(line, width / 2, element.get("fill") != "none") for line in flatten(element.get("d"))]
    elif tag == "use":
        found = shapes(carved[element.get("href")], carved) if element.get("href") in carved else []
    else:
        assert tag in ("g", "text"), tag
        found = [shape for child in element for shape in shapes(child, carved, width)]
    return [moved(shape, element.get("transform", "")) for shape in found]


def box_of(line, reach):
    xs, ys = zip(*line)
    return Box(min(xs) - reach, min(ys) - reach, max(xs) + reach, max(ys) + reach)


def meet(a, b):
    return a.left <= b.right and b.left <= a.right and a.top <= b.bottom and b.top <= a.bottom


def covered(thread, inked, slack):
    """Returns the positions of the thread's spots that are under the shapes, or within `slack`."""
    found, room = set(), box_of(thread, slack)
    for shape, box in inked:
        if not meet(box, room):
            continue
        line, reach = shape.line, shape.reach + slack
        for step in zip(line, line[1:]) if line[1:] else [line]:
            near = box_of(step, reach)
            if meet(near, room):
                found |= {i for i, at in enumerate(thread) if near.has(at) and distance_to(step, at) <= reach}
        if shape.is_filled:
            found |= {i for i, at in enumerate(thread) if box.has(at) and is_at_sea([line], at)}
    return found


class Overprint:
    def __init__(self, sheet):
        # The other stamps lie on discs. The crackle is too faint to hide anything.
        carved = {f"#{name}": sheet.svg.find(f".//*[@id='{name}']") for name in ("arrow", "gate", "hand")}
        last = sheet.layers.index(sheet.groups("name")[-1])
        self.sheet = sheet
        self.inked = {
            layer: [(shape, box_of(shape.line, shape.reach)) for shape in shapes(layer, carved)]
            for layer in sheet.layers[sheet.layers.index(sheet.groups("tail")[0]):last + 1]
            if layer.get("class") != "crackle"
        }

    def landmark(self, entry, tip):
        """Returns the layers that are the entry's own, and how far its landmark reaches from the tip."""
        groups = self.sheet.groups
        if entry.number:
            own = [groups(kind)[entry.number - 1] for kind in ("flick", "road", "herd")]
            return own + [post for post in groups("signpost") if post[-1].text == str(entry.number)], 0
        if entry.cause.startswith("Opened when "):
            return [], GATE_RADIUS
        towns = [town for town in groups("town") if math.dist(middle(town), tip) < 1]
        hazards = [hazard for hazard in groups("hazard") if stamps(hazard)[0][1] == tip]
        return towns + hazards, TOWN_RADIUS if towns else HAZARD_RADIUS if hazards else 0

    def hides(self, entry, slack=0):
        """With `slack`, this takes everything to be that much larger, and the reader that much fussier."""
        [name] = self.sheet.names_of(entry)
        tail = self.sheet.tail_of(name)
        if not tail:
            return False
        own, radius = self.landmark(entry, tail.tip)
        thread = [at for at in tail.spots() if not plate(name).has(at) and math.dist(at, tail.tip) >= radius]
        if thread and entry.number and not slack:
            reached = covered(thread, [it for layer in own for it in self.inked[layer]], 0)
            thread = thread[:min(reached, default=len(thread))]
        if not thread:
            return False

        layers = list(self.inked)
        hidden = set()
        for layer in layers[layers.index(tail.group) + 1:]:
            if layer is name or layer in own:
                continue
            inked = self.inked[layer]
            if radius == GATE_RADIUS:  # A pass's own gate is printed with its road.
                inked = [it for it in inked if any(math.dist(at, tail.tip) > 40 for at in it[0].line)]
            under = covered(thread, inked, slack)
            if under and layer.get("class") not in CROSSABLE:
                return True
            hidden |= under

        view = "".join("#" if i in hidden else "-" for i in range(len(thread)))
        return "#" * LONGEST_CROSSING in view or "#" in view[-SHORTEST_ARRIVAL - slack:]
