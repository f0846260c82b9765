"""Expects a line on standard error for each name that's missing or has a hidden tail, and no other."""
from overprint import Overprint
from sheet import heading

MISSING = "rug: no room on the map for this name: "
HIDDEN = "rug: this name's tail is partly hidden: "
SLACK = 10  # A tail that's this close to being hidden may be reported too.


def check(sheet):
    overprint = Overprint(sheet)
    missing, hidden = [], []
    for entry in sheet.story:
        citation = f"{heading(entry)} ({entry.square})"
        if not sheet.names_of(entry):
            missing.append(MISSING + citation)
        elif overprint.hides(entry, SLACK if HIDDEN + citation in sheet.map_warnings else 0):
            hidden.append(HIDDEN + citation)

    assert sheet.map_warnings == missing + hidden, (sheet.map_warnings, missing + hidden)
    assert sheet.story_warnings == []
