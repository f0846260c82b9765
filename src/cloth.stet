// The cloth that the map is printed on: its dyed ground, its crackle and its border.
import markup
import random { Rng }
import ./gazetteer { column_letters, grid_square }
import ./geometry { Point, direction, point }
import ./ink {
  Ink, Pose, Stamp, block, centered_text, disc, fill, group, line, number, off_register, stamp,
  stroke,
}
import ./luck
import ./rug { width }

// The border is a stripe with the grid's letters and numbers, and a band of motifs outside that.
const stripe = 32.0
const band = 100.0
pub const border = stripe + band

// Overlapping scales, like the quilting on a felt rug.
pub fn ground(length: F64) -> Html {
  var scales = List<Html>()
  for (x, y) in [(0, 0), (90, 0), (45, 30), (0, 60), (90, 60), (45, 90)] {
    for ring in 0..7 {
      radius = [45.0, 42.0, 35.0, 31.0, 23.0, 19.0, 7.0][ring]
      scales.push(disc(point(F64(x), F64(y)), radius, if ring % 2 == 0 { :blue } else { :indigo }))
    }
  }

  size = "M0 0H{width}V{number(length)}H0Z"
  """
    <pattern id='scales' width='90' height='60' patternUnits='userSpaceOnUse'>{scales}</pattern>
    <path d='{size}' fill='url(#scales)' opacity='0.5'/>
    """
}

// A crack runs in jagged steps, and now and then throws off a branch.
fn add_crack(edit rng: Rng, edit path: Text, start: Point, heading: F64, steps: Int) {
  var points: List<Point> = [start], at = start, course = heading
  for step in 0..steps {
    course += luck.between(edit rng, -0.25, 0.25)
    jag = luck.between(edit rng, -0.6, 0.6)
    at += direction(course + jag) * luck.between(edit rng, 6.0, 26.0)
    points.push(at)
    if steps - step > 3 and rng.chance(0.1) {
      fork = course + luck.sign(edit rng) * luck.between(edit rng, 0.5, 1.3)
      add_crack(edit rng, edit path, at, fork, (steps - step) / 2)
    }
  }

  path.add(line(points))
}

// Returns the veins where the wax cracked, over the area of this size from this corner.
pub fn crackle(edit rng: Rng, corner: Point, size: Point, ink: Ink, opacity: F64) -> Html {
  var veins = List<Html>()
  for (thickness, area_each) in [(0.8, 11_000.0), (1.6, 60_000.0)] {
    var path = ""
    for _ in 0..(size.x * size.y / area_each).to_int_clamped() {
      start = corner + size * point(rng.float(), rng.float())
      heading = luck.angle(edit rng)
      steps = rng.between(6, 22)
      add_crack(edit rng, edit path, start, heading, steps)
    }

    veins.push(stroke(path, ink, thickness))
  }

  "<g class='crackle' opacity='{opacity}'>{veins}</g>\n"
}

// Returns the path around the rug at this distance outside its edge.
fn surround(length: F64, out: F64) -> Text {
  "M{-out} {-out}H{width + out}V{number(length + out)}H{-out}Z"
}

fn frame(length: F64, from: F64, to: F64, ink: Ink) -> Html {
  fill(surround(length, from) + surround(length, to), ink)
}

// Prints motifs from one corner up to the next, alternately on a dark roundel and between them.
fn side(from: Point, to: Point) -> List<Html> {
  pairs = ((to - from).length() / 200.0).round().to_int_clamped()
  is_upright = from.y == to.y
  List.filled_by(2 * pairs, i => {
    at = from.mix(to, F64(i) / F64(2 * pairs))
    if i % 2 == 1 {
      tilt = if i % 4 == 1 { 24.0 } else { -24.0 }
      degrees = tilt + if is_upright { 0.0 } else { 90.0 }
      return stamp(:anklebone, at, :cream, Pose { scale: 1.05, degrees })
    }

    motif: Stamp = if i % 4 == 0 { :knot } else { :bowl }
    roundel = [disc(at, 54.0, :indigo), disc(at, 47.0, :cream), disc(at, 44.0, :blue)]
    "{roundel[..]}{stamp(motif, at, :cream, Pose { scale: 0.92 })}"
  })
}

fn grid_marks(length: F64) -> List<Html> {
  var marks = List<Html>()
  for column in 0..column_letters.size {
    west = F64(column) * grid_square
    for y in [-stripe, length] {
      if column % 2 == 1 {
        marks.push(block(point(west, y), point(grid_square, stripe), :gold))
      }

      middle = point(west + grid_square / 2.0, y + stripe / 2.0)
      marks.push(centered_text(column_letters[column..column + 1], middle, 20.0, :indigo))
    }
  }

  for row in 0..(length / grid_square).ceil().to_int_clamped() {
    north = F64(row) * grid_square
    height = min(grid_square, length - north)
    label = "{row + 1}"
    size = min(20.0, 45.0 / F64(label.size))  // Only two digits fit the stripe at full size.
    for x in [-stripe, width] {
      if row % 2 == 1 {
        marks.push(block(point(x, north), point(stripe, height), :gold))
      }

      middle = point(x + stripe / 2.0, north + height / 2.0)
      marks.push(centered_text(label, middle, size, :indigo))
    }
  }

  marks
}

pub fn border_around(length: F64) -> Html {
  var marks: List<Html> = [
    frame(length, 0.0, border, :cream),
    off_register(frame(length, stripe + 2.0, border - 2.0, :orange)),
  ]
  marks.append(grid_marks(length))
  for out in [0.0, stripe, border] { marks.push(stroke(surround(length, out), :indigo, 4.0)) }
  for out in [stripe + 13.0, border - 12.0] {
    marks.push(stroke(surround(length, out), :indigo, 6.0, "0 13"))
  }

  out = stripe + band / 2.0 + 4.0
  corners = [
    point(-out, -out),
    point(width + out, -out),
    point(width + out, length + out),
    point(-out, length + out),
  ]
  for i, corner in corners { marks.append(side(corner, corners[(i + 1) % 4])) }
  group("border", marks)
}
