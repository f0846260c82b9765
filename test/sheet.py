"""Runs the built program, and finds what's drawn on its map. This knows nothing of the game."""
import collections
import math
import os
import re
import subprocess
import tempfile
import xml.etree.ElementTree as tree

SVG = "{http://www.w3.org/2000/svg}"
ROUNDING = 0.15  # The map's numbers have one decimal place.

# `picture` is the one that the household file asks for, if it does.
Entry = collections.namedtuple("Entry", "number name square cause picture")


class Box(collections.namedtuple("Box", "left top right bottom")):
    def has(self, at):
        return self.left <= at[0] <= self.right and self.top <= at[1] <= self.bottom

    def spots(self):
        """Returns a grid of points that takes in the corners."""
        return [
            (self.left + (self.right - self.left) * i / 10, self.top + (self.bottom - self.top) * j / 4)
            for i in range(11)
            for j in range(5)
        ]


class Tail(collections.namedtuple("Tail", "group name root tip")):
    """A tail runs from its root, under the plate of its name, to its tip."""

    def spots(self):
        """Returns points all along it, less than 1 apart."""
        steps = math.ceil(math.dist(self.root, self.tip)) + 1
        return [mix(self.root, self.tip, step / steps) for step in range(steps + 1)]


def mix(a, b, t):
    return a[0] + (b[0] - a[0]) * t, a[1] + (b[1] - a[1]) * t


def center(circle):
    return float(circle.get("cx")), float(circle.get("cy"))


def numbers(text):
    return [float(word) for word in re.findall(r"-?[\d.]+", text)]


def pairs(text):
    found = numbers(text)
    return list(zip(found[::2], found[1::2]))


def points(path):
    return pairs(path.get("d"))


def mean(corners):
    return tuple(sum(axis) / len(corners) for axis in zip(*corners))


def middle(group):
    """Returns the middle of a herd or a town, which begins with a disc or an outline."""
    return center(group[0]) if group[0].tag == SVG + "circle" else mean(points(group[0]))


def stamps(group):
    """Returns the name and the place of each stamp in the group."""
    return [(use.get("href")[1:], pairs(use.get("transform"))[0]) for use in group.iter(SVG + "use")]


def rect_box(rect):
    x, y, width, height = (float(rect.get(name)) for name in ("x", "y", "width", "height"))
    return Box(x, y, x + width, y + height)


def plate(name):
    return rect_box(name[0])


def letters(text):
    """Drops the spaces, since a line may break at one, after a hyphen or inside a long word."""
    return "".join(text.split())


def words(group):
    return letters("".join(text.text for text in group.findall(SVG + "text")))


def heading(entry):
    return f"{entry.number}. {entry.name}" if entry.number else entry.name


def run(*arguments):
    """Returns what the program prints, and the lines of its standard error."""
    done = subprocess.run([os.environ["PROGRAM"], *arguments], check=True, capture_output=True)
    return done.stdout.decode(), done.stderr.decode().splitlines()


def read_story(story, facts):
    pictures = {fact[3]: fact[2] for fact in facts if fact[0] == "thing"}
    pictures |= {f"Sovereign Territory of {fact[3]}": fact[2] for fact in facts if fact[0] == "pet"}
    entries = []
    for paragraph in story.split("\n\n")[1:]:
        number, name, square, cause = re.fullmatch(
            r"(?:(\d+)\. )?(.+) \(([A-Z]\d+)\)\n  (.+)\n?", paragraph
        ).groups()
        entries.append(Entry(number and int(number), name, square, cause, pictures.get(name)))
    return entries


class Sheet:
    def __init__(self, seed, bones, family, facts=()):
        arguments = ["--seed", str(seed), "--bones", str(bones), *family]
        self.bones, self.family, self.facts = bones, family, facts
        with tempfile.NamedTemporaryFile() as file:
            if facts:
                file.write("".join(" | ".join(fact) + "\n" for fact in facts).encode())
                file.flush()
                arguments += ["--household", file.name]
            svg, self.map_warnings = run(*arguments)
            story, self.story_warnings = run("--story", *arguments)
        self.svg, self.story = tree.fromstring(svg), read_story(story, facts)
        self.by_class = collections.defaultdict(list)
        for group in self.svg.iter(SVG + "g"):
            self.by_class[group.get("class")].append(group)
        self.layers = list(self.svg.find(SVG + "g"))
        ground = next(layer for layer in self.layers if layer.get("fill") == "url(#scales)")
        self.width, self.length = numbers(ground.get("d"))[2:4]
        self.tails = self.find_tails()

    def find_tails(self):
        plates = [(plate(name), name) for name in self.groups("name")]
        tails = []
        for group in self.groups("tail"):
            root, tip = points(group[0])
            [name] = [name for box, name in plates if box.has(root)]
            tails.append(Tail(group, name, root, tip))
        return tails

    def tail_of(self, name):
        """Returns the name's tail, or None if it has none."""
        [tail] = [tail for tail in self.tails if tail.name is name] or [None]
        return tail

    def owner(self, number):
        """Returns who flicked this bone, counting back from whoever upsets the tea."""
        last = next((self.family.index(fact[1]) for fact in self.facts if fact[0] == "tea"), self.bones - 1)
        return self.family[(last - (self.bones - number)) % len(self.family)]

    def groups(self, kind):
        return self.by_class[kind]

    def names_of(self, entry):
        """Returns each name on the map that reads as this entry's."""
        wanted = letters(heading(entry))
        return [name for name in self.groups("name") if words(name) in (wanted, wanted.upper())]

    def coast(self):
        [sea] = self.groups("sea")
        shore = sea.find(f"{SVG}defs/{SVG}path[@id='coast']").get("d")
        return [pairs(ring) for ring in shore.split("Z")[:-1]]


def distance_to(line, at):
    least = math.dist(line[0], at)
    for (ax, ay), (bx, by) in zip(line, line[1:]):
        along = ((at[0] - ax) * (bx - ax) + (at[1] - ay) * (by - ay)) / math.dist((ax, ay), (bx, by)) ** 2
        along = min(max(along, 0), 1)
        least = min(least, math.dist((ax + (bx - ax) * along, ay + (by - ay) * along), at))
    return least


def is_at_sea(coast, at):
    x, y = at
    crossings = sum(
        (ay > y) != (by > y) and x < ax + (bx - ax) * (y - ay) / (by - ay)
        for ring in coast
        for (ax, ay), (bx, by) in zip(ring, ring[1:] + ring[:1])
    )
    return crossings % 2 == 1


def around(at, radius):
    return [(at[0] + radius * math.cos(i / 10), at[1] + radius * math.sin(i / 10)) for i in range(63)]
