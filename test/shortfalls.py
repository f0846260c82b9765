"""Expects a line on standard error for each name that isn't on the map, and no other line."""
from sheet import heading


def check(sheet):
    missing = [entry for entry in sheet.story if not sheet.names_of(entry)]
    assert len(sheet.map_warnings) == len(missing), (sheet.map_warnings, missing)
    for line, entry in zip(sheet.map_warnings, missing):
        assert line.endswith(f": {heading(entry)} ({entry.square})"), (line, entry)

    assert sheet.story_warnings == []
