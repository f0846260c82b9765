"""Looks for the sea, and for the camels in it."""
import re

from sheet import SVG, around, is_at_sea, middle, stamps

ORANGE = "#ff5a0a"


def check(sheet):
    coast = sheet.coast()
    assert all(0 < x < sheet.width and 0 < y < sheet.length for ring in coast for x, y in ring)

    # The last thing to fill the coast is tea, and the ground isn't printed over it.
    [sea] = sheet.groups("sea")
    fills = [use.get("fill") for use in sea.iter(SVG + "use") if use.get("href") == "#coast"]
    assert [fill for fill in fills if fill not in (None, "none")][-1] == ORANGE
    assert sea.find(f"{SVG}clipPath[@id='shore']/{SVG}use").get("href") == "#coast"
    later = sheet.layers[sheet.layers.index(sea):]
    assert all(layer.get("class") not in (None, "shock") for layer in later)

    marooned = 0
    for herd, entry in zip(sheet.groups("herd"), sheet.story):
        [animal] = {name for name, _ in stamps(herd)}
        if is_at_sea(coast, middle(herd)):
            marooned += 1
            assert animal == "camel" and entry.cause.endswith("; camels, marooned."), entry
            assert all(is_at_sea(coast, at) for at in around(middle(herd), 90)), entry
        else:
            assert re.search(f"; at rest as {animal}s?\\.$", entry.cause), entry

    [account] = [entry.cause for entry in sheet.story if entry.cause.startswith("Tea, until ")]
    assert marooned >= 1 and f"flicked bone {sheet.bones}. It maroons {marooned} herd" in account
