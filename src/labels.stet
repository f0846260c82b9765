// Prints a name that has its place, with its tail, on a solid plate that no pattern shows through.
import markup
import ./country { Feature }
import ./geometry { Point, distance, point }
import ./ink { Ink, fill, group, line, number, off_register, outline, stroke }
import ./lettering { leading, style_of }
import ./page { Rect, bottom_right, middle, top_left }
import ./tails { Tail, wedge_half_width, wedge_length }
import ./typeset { Font }

// The plate's tail points at `target`. `cost` is how hard the name is to match to its landmark.
pub data Label {
  feature: Feature,
  font: Font,
  lines: List<Text>,
  plate: Rect,
  target: Point,
  cost: F64,
}

pub fn Label.tail(self) -> Tail? { Tail.of(@feature, @plate, @target) }

// A tail is printed under the roads and the herds, so it hides neither.
pub fn print_tail(label: Label) -> Html {
  Tail { root, tip, .. } = label.tail() else return ""
  toward = (label.target - root).normalize_or_zero()

  // Past a short wedge, a tail is too thin to be mistaken for a road.
  wedge_tip = root + toward * min(distance(root, tip), wedge_length)
  aside = toward.perpendicular() * wedge_half_width
  wedge = outline([root + aside, wedge_tip, root - aside])
  shaft = line([root, tip])
  rim = style_of(label.feature).rim
  group("tail", [
    stroke(shaft, :indigo, 2.0 * tails.half_width),
    stroke(wedge, :indigo, 6.0),
    fill(wedge, rim),
    stroke(shaft, rim, 2.2),
  ])
}

fn rounded(rect: Rect, inset: F64, ink: Ink) -> Html {
  corner = top_left(rect) + point(inset, inset)
  size = bottom_right(rect) - top_left(rect) - point(inset, inset) * 2.0
  """
    <rect x='{number(corner.x)}' y='{number(corner.y)}' width='{number(size.x)}' height='{number(size.y)}'
     rx='{number(15.0 - inset)}' fill='{ink.hex}'/>
    """
}

pub fn print_plate(label: Label) -> Html {
  style = style_of(label.feature)
  var marks: List<Html> = [
    rounded(label.plate, 1.0, :indigo),
    off_register(rounded(label.plate, 4.0, :orange)),
    rounded(label.plate, 4.0, style.rim),
    rounded(label.plate, 6.0, style.plate),
  ]
  for i, text in label.lines {
    lines_down = F64(i) - F64(label.lines.size - 1) / 2.0
    offset = point(-label.font.measure(text) / 2.0, (lines_down * leading + 0.34) * label.font.size)
    marks.push(label.font.print(text, middle(label.plate) + offset, style.text))
  }

  group("name", marks)
}
