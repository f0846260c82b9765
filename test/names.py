"""Reads every name on the map, and every line of the gazetteer."""
import math

from radii import GATE_RADIUS, HAZARD_RADIUS, HERD_RADIUS, MEDALLION_RADIUS, ROAD_RADIUS, TOWN_RADIUS
from sheet import ROUNDING, SVG, Box, center, middle, numbers, pairs, plate, points, rect_box, stamps

SMALLEST_TYPE = 14
ASCENT, DESCENT = 0.8, 0.24  # These are in ems.

# How far each stamp that's printed among the words reaches from its middle, in stamps.svg.
REACH = {"#arrow": 15, "#ger": 24, "#bowl": 36, "#knot": 43, "#peak": 46}
ANIMAL_REACH = 60

PEAK_CORE = 9.5  # A range's name may tuck in over the rest of a peak.


def box_around(at, across, down):
    return Box(at[0] - across, at[1] - down, at[0] + across, at[1] + down)


def text_box(text):
    x, y, size = (float(text.get(name)) for name in ("x", "y", "font-size"))
    if text.get("text-anchor") == "middle":
        half = 0.35 * size * len(text.text)
        return Box(x - half, y - ASCENT * size, x + half, y + DESCENT * size)
    return Box(x, y - ASCENT * size, x + float(text.get("textLength")), y + DESCENT * size)


def box_of(shape):
    """Returns a box that holds the shape. One that we can't measure might cover anything."""
    tag = shape.tag.removeprefix(SVG)
    if tag == "rect":
        return rect_box(shape)
    if tag == "text":
        return text_box(shape)
    if tag == "circle":
        return box_around(center(shape), float(shape.get("r")), float(shape.get("r")))
    if tag == "use" and shape.get("transform"):
        x, y, _, _, scale = numbers(shape.get("transform"))
        reach = scale * REACH.get(shape.get("href"), ANIMAL_REACH)
        return box_around((x, y), reach, reach)
    if is_block(shape) and tag == "path":
        x, y, width, height, _ = numbers(shape.get("d"))
        return Box(x, y, x + width, y + height)
    return Box(-math.inf, -math.inf, math.inf, math.inf)


def is_block(shape):
    commands = "".join(filter(str.isalpha, shape.get("d", "")))
    return shape.tag == SVG + "rect" or commands == "MhvhZ"


def shapes(element, shift=(0, 0)):
    """Yields each shape with its box, in the order of printing."""
    if element.tag != SVG + "g":
        left, top, right, bottom = box_of(element)
        yield element, Box(left + shift[0], top + shift[1], right + shift[0], bottom + shift[1])
        return
    [(across, down)] = pairs(element.get("transform", "translate(0 0)"))
    for child in element:
        yield from shapes(child, (shift[0] + across, shift[1] + down))


def holds(outer, inner):
    return outer.has((inner.left, inner.top)) and outer.has((inner.right, inner.bottom))


def overlaps(a, b):
    across = min(a.right, b.right) - max(a.left, b.left)
    return across > ROUNDING and min(a.bottom, b.bottom) - max(a.top, b.top) > ROUNDING


def contrast(*inks):
    """This is the ratio that the Web Content Accessibility Guidelines define."""
    lights = []
    for ink in inks:
        levels = [level / 255 for level in bytes.fromhex(ink[1:])]
        red, green, blue = (v / 12.92 if v <= 0.04045 else ((v + 0.055) / 1.055) ** 2.4 for v in levels)
        lights.append(0.2126 * red + 0.7152 * green + 0.0722 * blue + 0.05)
    return max(lights) / min(lights)


def check_line(printed, position, page):
    """Nothing is printed over the line, and the last thing under it is a solid block that holds it."""
    text, box = printed[position]
    size = float(text.get("font-size"))
    assert size >= SMALLEST_TYPE and holds(page, box), text.text
    if text.text.isascii():
        assert 0.3 < (box.right - box.left) / size / len(text.text) < 1, text.text
    assert not any(overlaps(box, later) for _, later in printed[position + 1:]), text.text

    backing, room = next(it for it in reversed(printed[:position]) if overlaps(box, it[1]))
    assert is_block(backing) and holds(room, box), text.text
    assert contrast(text.get("fill"), backing.get("fill")) >= 7, text.text


def gap(box, at):
    nearest = min(max(at[0], box.left), box.right), min(max(at[1], box.top), box.bottom)
    return math.dist(nearest, at)


def spots_to_keep_clear(sheet):
    """Returns the discs that a reader needs to see, each as its middle and its radius."""
    discs = [(middle(herd), HERD_RADIUS) for herd in sheet.groups("herd")]
    discs += [(middle(town), TOWN_RADIUS) for town in sheet.groups("town")]
    discs += [(middle(medallion), MEDALLION_RADIUS) for medallion in sheet.groups("medallion")]
    discs += [(stamps(hazard)[0][1], HAZARD_RADIUS) for hazard in sheet.groups("hazard")]
    discs += [(at, PEAK_CORE) for _, at in stamps(sheet.groups("mountains")[0])]
    for road in sheet.groups("road"):
        discs += [(at, ROAD_RADIUS) for at in points(road[0])]
        discs += [(at, GATE_RADIUS) for name, at in stamps(road) if name == "gate"]

    for kind in ("flick", "signpost", "herd"):
        badges = [group.findall(SVG + "circle")[-1] for group in sheet.groups(kind)]
        discs += [(center(badge), float(badge.get("r"))) for badge in badges]
    return discs


def check(sheet):
    left, top, width, height = numbers(sheet.svg.get("viewBox"))
    page = Box(left, top, left + width, top + height)
    assert holds(box_of(sheet.svg.find(SVG + "clipPath")[0]), page)
    assert sheet.svg[-1] == sheet.svg.find(SVG + "g")

    # Whatever is printed before the first name can't cover one.
    names = sheet.groups("name")
    top_layers = sheet.layers[sheet.layers.index(names[0]):]
    printed = [shape for layer in top_layers for shape in shapes(layer)]
    lines = {
        text
        for group in names + sheet.groups("entry")
        for text in group.findall(SVG + "text")
        if text.get("text-anchor") != "middle"
    }
    positions = [i for i, (shape, _) in enumerate(printed) if shape in lines]
    assert len(positions) == len(lines)
    for position in positions:
        check_line(printed, position, page)

    discs = spots_to_keep_clear(sheet)
    for box in map(plate, names):
        assert holds(Box(0, 0, sheet.width, sheet.length), box)
        assert all(gap(box, at) >= radius for at, radius in discs), box
