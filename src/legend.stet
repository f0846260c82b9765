// Prints the words around the map: the title above it, and the gazetteer below.
import markup
import unicode
import ./cloth { border }
import ./gazetteer { Entry, grid_reference, title }
import ./geometry { Point, point }
import ./ink { Ink, Pose, Stamp, block, disc, group, off_register, stamp }
import ./roads { badge }
import ./rug { width }
import ./typeset { Font }

pub const selvedge = 40.0
pub const title_height = 200.0

const column_count = 4
const inset = 34.0
const gutter = 30.0
const icon_width = 46.0
const column_width = (width + 2.0 * (border - inset) + gutter) / F64(column_count) - gutter
const line_height = 22.0
const entry_gap = 13.0
const credit_font = Font { size: 27.0, is_italic: true }
const name_font = Font { size: 19.0 }
const cause_font = Font { size: 16.5, is_italic: true }

// Prints one line in the middle of the sheet, and shrinks it if it's wider than `room`.
fn centered(text: Str, font: Font, baseline: F64, room: F64, ink: Ink) -> Html {
  fitted = Font { ..font, size: font.size * min(1.0, room / font.measure(text)) }
  fitted.print(text, point((width - fitted.measure(text)) / 2.0, baseline), ink)
}

// Wax prints carry their maker's boast along the plain edge of the cloth.
pub fn selvedge_at(corner: Point, length: F64, boast: Str) -> Html {
  words = centered(unicode.upper(boast), Font { size: 18.0 }, corner.y + 26.0, width, :indigo)
  group("selvedge", [block(corner, point(length, selvedge), :cream), words])
}

// Lists the family, or just counts it if the list would have to be printed too small.
fn roll_call(family: [Text]) -> Text {
  [.., last] = family else panic("a family has members")
  names = if family.size == 1 {
    copy last
  } else {
    "{family[..family.size - 1].join(", ")} and {last}"
  }

  if credit_font.measure(names) > 1100.0 { "a family of {family.size}" } else { names }
}

// The title sits just above the border, between the four faces of the bone.
pub fn heading(family: [Text]) -> Html {
  top = -border - title_height
  lettered = Font { size: 92.0 }
  credit = "Faithfully surveyed from the accidents of {roll_call(family)}"
  var marks: List<Html> = [
    off_register(off_register(centered(title, lettered, top + 110.0, 1300.0, :orange))),
    centered(title, lettered, top + 110.0, 1300.0, :cream),
    centered(credit, credit_font, top + 166.0, 1300.0, :gold),
  ]
  for (x, animal) in [
    (-50.0, Stamp.horse),
    (125.0, :camel),
    (width - 125.0, :sheep),
    (width + 50.0, :goat),
  ] {
    at = point(x, top + 96.0)
    pose = Pose { scale: 1.1, is_mirrored: x > width / 2.0 }
    marks += [
      off_register(disc(at, 80.0, :orange)),
      disc(at, 74.0, :indigo),
      disc(at, 70.0, :cream),
      off_register(stamp(animal, at, :orange, pose)),
      stamp(animal, at, :indigo, pose),
    ]
  }

  group("title", marks)
}

// An entry that's been broken into lines.
data Paragraph { entry: read Entry, name: List<Text>, cause: List<Text> }

fn Paragraph.height(self) -> F64 { F64(@name.size + @cause.size) * line_height + entry_gap }

// Ties "bone" to its number by a no-break space, just while the lines are broken. A cause has no
// such space of its own, since the players' names are tidied.
fn wrap_cause(cause: Str, room: F64) -> List<Text> {
  var tied = copy cause
  for digit in 1..=9 { tied = tied.replace(" bone {digit}", " bone\u{a0}{digit}") }
  cause_font.wrap(tied, room).map(line => line.replace("\u{a0}", " "))
}

fn set(entry: Entry) -> Paragraph {
  room = column_width - icon_width
  name = name_font.wrap("{entry.name} ({grid_reference(entry.landmark.at)})", room)
  Paragraph { entry, name, cause: wrap_cause(entry.cause, room) }
}

fn icon(entry: Entry, at: Point) -> Html {
  (picture, scale): (Stamp, F64) = match entry.landmark.feature {
    :road(bone) => return badge(bone, at, 15.0)
    :sea(_) => (:bowl, 0.42)
    :town(_) => (:ger, 0.6)
    :pass(_) => (:arrow, 0.9)
    :range(_) => (:peak, 0.36)
    :hazard(_) => (:knot, 0.38)
  }

  Html.join([disc(at, 18.0, :blue), stamp(picture, at, :cream, Pose { scale })])
}

fn Paragraph.print(self, corner: Point) -> Html {
  var marks: List<Html> = [icon(@entry, corner + point(18.0, 20.0))]
  for i, line in @name + @cause {
    start = corner + point(icon_width, F64(i) * line_height + 17.0)
    marks.push(
      if i < @name.size {
        name_font.print(line, start, :indigo)
      } else {
        cause_font.print(line, start, :blue)
      }
    )
  }

  group("entry", marks)
}

// Returns each paragraph's column and its distance from the top, if no column may be taller than
// `height`. That can take more columns than the panel has.
fn flow(heights: [F64], height: F64) -> List<(Int, F64)> {
  var column = 0, down = 0.0, places = List<(Int, F64)>()
  for next in heights {
    if down > 0.0 and down + next > height {
      column += 1
      down = 0.0
    }

    places.push((column, down))
    down += next
  }

  places
}

// Returns the lowest column height, in whole lines, that holds all the paragraphs.
fn column_height(heights: [F64]) -> F64 {
  var height = heights.max() else 0.0
  while flow(heights, height).any(((column, _)) => column >= column_count) { height += line_height }
  height
}

// Returns the gazetteer's panel, with its top edge at `top`, and the panel's height.
pub fn panel(entries: [Entry], top: F64) -> (Html, F64) {
  paragraphs = entries.map(entry => set(entry))
  heights = paragraphs.map(paragraph => paragraph.height())
  columns = column_height(heights)
  corner = point(-border, top)
  size = point(width + 2.0 * border, columns + 106.0)
  caption = "A GAZETTEER OF THE COUNTRY, WITH CAUSES AND CULPRITS"
  var marks: List<Html> = [
    block(corner, size, :cream),
    off_register(block(corner, point(size.x, 58.0), :orange)),
    block(point(width / 2.0 - 470.0, top + 9.0), point(940.0, 46.0), :indigo),
    centered(caption, Font { size: 25.0 }, top + 41.0, 900.0, :cream),
  ]
  for i, (column, down) in flow(heights, columns) {
    across = inset + F64(column) * (column_width + gutter)
    marks.push(paragraphs[i].print(corner + point(across, 86.0 + down)))
  }

  (group("gazetteer", marks), size.y)
}

expect roll_call(["Ann"]) == "Ann"
expect roll_call(["Ann", "Bo", "Cy"]) == "Ann, Bo and Cy"
expect roll_call(List.filled(7, "Great-Grandmother")) == "a family of 7"

test "the gazetteer's paragraphs stay inside its columns" (line_counts: List<u8>) {
  heights = line_counts.map(lines => F64(lines) * line_height + entry_gap)
  height = column_height(heights)
  for i, (column, down) in flow(heights, height) {
    expect column < column_count and down + heights[i] <= height
  }
}
