"""A range's name would seem to belong to any other range that it lies on."""
from landmarks import RANGE_TAIL_REACH, kind_of, name_and_tip
from names import gap
from sheet import SVG, distance_to, plate, points


def rim(box):
    """Returns points all round the box, at most 2 apart."""
    steps = int(max(box.right - box.left, box.bottom - box.top) / 2) + 1
    xs = [box.left + (box.right - box.left) * i / steps for i in range(steps + 1)]
    ys = [box.top + (box.bottom - box.top) * i / steps for i in range(steps + 1)]
    return [(x, y) for x in xs for y in (box.top, box.bottom)] + [
        (x, y) for y in ys for x in (box.left, box.right)
    ]


def check(sheet):
    # A range is printed as strokes along its spine, and the widest is its foot.
    [mountains] = sheet.groups("mountains")
    strokes = [(points(path), float(path.get("stroke-width"))) for path in mountains.findall(SVG + "path")]
    for entry in sheet.story:
        if kind_of(entry) != "range":
            continue
        name, tip = name_and_tip(sheet, entry)
        box = plate(name)
        for spine, width in strokes:
            if distance_to(spine, tip) < RANGE_TAIL_REACH or min(gap(box, at) for at in spine) > width:
                continue
            assert not any(map(box.has, spine)), entry
            assert all(distance_to(spine, at) > width / 2 for at in rim(box)), entry
