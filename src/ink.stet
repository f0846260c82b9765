// The dyes, and the few kinds of mark that everything is printed with.
import markup
import ./geometry { Point }

pub table Ink | hex: Str {
  indigo      | "#141b57"
  blue        | "#24379b"
  sky         | "#86cdf2"
  orange      | "#ff5a0a"
  gold        | "#ffc414"
  pink        | "#ff9dbb"
  cream       | "#fcf0d4"
}

pub fn number(value: F64) -> Text { "{value.round_to(1) + 0.0}" }  // Adding 0 turns -0 into 0.

pub fn pair(at: Point) -> Text { "{number(at.x)} {number(at.y)}" }

// Returns SVG path data for a line through the points.
pub fn line(points: [Point]) -> Text { "M{points.map(at => pair(at)).join(" ")}" }

pub fn outline(points: [Point]) -> Text { "{line(points)}Z" }

pub fn fill(path: Str, ink: Ink) -> Html { "<path d='{path}' fill='{ink.hex}'/>" }

pub fn stroke(path: Str, ink: Ink, width: F64, dashes: Str = "none") -> Html {
  "<path d='{path}' fill='none' stroke='{ink.hex}' stroke-width='{number(width)}' stroke-dasharray='{dashes}'/>"
}

pub fn disc(at: Point, radius: F64, ink: Ink) -> Html {
  "<circle cx='{number(at.x)}' cy='{number(at.y)}' r='{number(radius)}' fill='{ink.hex}'/>"
}

pub fn block(corner: Point, size: Point, ink: Ink) -> Html {
  fill("M{pair(corner)}h{number(size.x)}v{number(size.y)}h{number(-size.x)}Z", ink)
}

pub fn group(class: Str, parts: [Html]) -> Html { "<g class='{class}'>{parts}</g>\n" }

// The orange is printed from a second block, which always lands a little down and to the right.
pub fn off_register(marks: Html) -> Html { "<g transform='translate(4 3)'>{marks}</g>" }

// `middle` is the middle of the capitals, and not the baseline.
pub fn centered_text(text: Str, middle: Point, size: F64, ink: Ink) -> Html {
  baseline = number(middle.y + size * 0.35)
  "<text x='{number(middle.x)}' y='{baseline}' font-size='{number(size)}' text-anchor='middle' fill='{ink.hex}'>{text}</text>"
}

// The carved blocks in stamps.svg and household_stamps.svg, each of which is centered on the
// origin.
pub type Stamp =
  | anklebone
  | bowl
  | knot
  | peak
  | cat
  | slipper
  | dumplings
  | wool
  | hand
  | arrow
  | gate
  | horse
  | camel
  | sheep
  | goat
  | ger
  | dog
  | rabbit
  | glasses
  | book
  | phone
  | teddy
  | parcel

pub const stamps: Html = embed "stamps.svg"
pub const household_stamps: Html = embed "household_stamps.svg"

pub data Pose { scale: F64 = 1.0, degrees: F64 = 0.0, is_mirrored: Bool = false }

// `ink` colors the parts of the stamp that have no color of their own.
pub fn stamp(which: Stamp, at: Point, ink: Ink = :indigo, pose: Pose = Pose {}) -> Html {
  scale = pose.scale.round_to(2)
  across = if pose.is_mirrored { -scale } else { scale }
  transform = "translate({pair(at)}) rotate({number(pose.degrees)}) scale({across} {scale})"
  "<use href='#{which}' fill='{ink.hex}' transform='{transform}'/>"
}

expect number(-0.01) == "0" and number(12.345) == "12.3"
