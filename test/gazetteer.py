"""Compares the gazetteer under the map with the story."""
import re

from sheet import SVG, letters, words


def check(sheet):
    printed = sheet.groups("entry")
    assert len(printed) == len(sheet.story)
    for group, entry in zip(printed, sheet.story):
        # A road's number is in its badge, which comes first.
        expected = f"{entry.number or ''}{entry.name} ({entry.square}){entry.cause}"
        assert words(group) == letters(expected), entry

        # No space is lost from the middle of a line.
        lines = [line.text for line in group.findall(SVG + "text")]
        assert all(line in expected for line in lines), entry

        assert not re.search(r"\bbone\n\d", "\n".join(lines)), entry

    for name in sheet.family:
        assert any(name in entry.cause for entry in sheet.story), name
