"""Looks for each of the household's facts in the story. A fact is a tuple of its line's fields."""
import re

from sheet import letters, words

HAZARD_CAUSES = "Left here when |Kicked off by |Set down by |Dropped by "


def sentence(words):
    return words if words.endswith((".", "!", "?")) else words + "."


def check_town(sheet, who, name):
    town = next(entry for entry in sheet.story if entry.cause.startswith(f"Founded when {who}’s "))
    assert town.name == name
    assert all(words(printed) == letters(name.upper()) for printed in sheet.names_of(town))

    roads = [entry.number for entry in sheet.story if f" at {re.sub('^The ', 'the ', name)};" in entry.cause]
    assert roads == sorted(map(int, re.findall(r"’s bone (\d+)", town.cause)))


def check(sheet):
    causes = {entry.name: entry.cause for entry in sheet.story}
    assert len(causes) == len(sheet.story)

    things = []
    for word, who, *fields in sheet.facts:
        if word == "pet":
            kind, name = fields
            how = "Kneaded" if kind == "cat" else "Dug"
            assert causes[f"Mount {name}"] == f"{how} up by {name}, whom {who} let in."
            assert causes[f"Sovereign Territory of {name}"] == (
                f"{who} let in {name} the {kind}, who has not recognized any border since."
            )
        elif word == "thing":
            _, name, deed = fields
            assert causes[name] == sentence(f"Left here when {who} {deed}")
            things.append(name)
        elif word == "habit":
            name, deed = fields
            assert causes[name] == sentence(f"Raised when {who} {deed}")
        elif word == "town":
            check_town(sheet, who, *fields)
        else:
            assert any(cause.startswith(f"Tea, until {who} flicked ") for cause in causes.values())

    after_the_cat = [entry.name for entry in sheet.story if re.match(HAZARD_CAUSES, entry.cause)]
    assert after_the_cat[:len(things)] == things
    assert len(after_the_cat) == max(len(things), 3 if sheet.bones > 12 else 2)
