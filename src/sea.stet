// Where the tea goes.
import random { Rng }
import ./contour
import ./geometry { Point, angle_of, direction, distance, point }
import ./luck
import ./rug { Rug }
import ./survey { herd_radius }

// The tea closes in a ring this wide around any bone that it reaches.
const moat_radius = herd_radius + 38.0

// No bone that's closer than this to the edge gets wet, so even its moat is inland.
const dry_margin = moat_radius + 24.0

// The tea stays within this distance of the lowland, moats included.
const max_spread = 640.0

data Puddle { at: Point, radius: F64 }

// The coast wanders by the sum of some waves. `pitch` is a wave's direction and frequency.
data Ripple { pitch: Point, phase: F64, height: F64 }

pub type Spill { puddles: List<Puddle>, ripples: List<Ripple> }

// Like `max`, but rounds off the corner where a and b are within `radius` of each other.
fn merge(a: F64, b: F64, radius: F64) -> F64 {
  overlap = max(radius - (a - b).abs(), 0.0)
  max(a, b) + overlap * overlap / (4.0 * radius)
}

fn carve(a: F64, b: F64, radius: F64) -> F64 { -merge(-a, -b, radius) }

fn splash(edit rng: Rng, from: Point, heading: F64) -> List<Puddle> {
  var puddles = List<Puddle>(), at = from + direction(heading) * 170.0, course = heading
  var radius = luck.between(edit rng, 80.0, 120.0)
  for _ in 0..rng.between(1, 3) {
    puddles.push(Puddle { at, radius })
    course += luck.between(edit rng, -0.6, 0.6)
    at += direction(course) * (radius * 0.85)
    radius *= 0.68
  }

  puddles
}

pub fn Spill.new(seed: Int, rug: Rug) -> Spill {
  var rng = luck.stream(seed, :spill)
  var puddles: List<Puddle> = [
    Puddle { at: rug.lowland, radius: 185.0 },
    Puddle { at: rug.lowland.mix(rug.tea(), 0.8), radius: 50.0 },
  ]
  downhill = angle_of(rug.lowland - rug.tea())
  for fan in -2..=2 {
    heading = downhill + F64(fan) * 1.0 + luck.between(edit rng, -0.3, 0.3)
    puddles.append(splash(edit rng, rug.lowland, heading))
  }

  var ripples = List<Ripple>()
  for octave in 1..=6 {
    pitch = direction(luck.angle(edit rng)) * (0.016 * F64(octave + 1))
    ripples.push(Ripple { pitch, phase: luck.angle(edit rng), height: 14.0 / F64(octave + 1) })
  }

  Spill { puddles, ripples }
}

fn Spill.wander(self, at: Point) -> F64 {
  var total = 0.0
  for ripple in @ripples {
    total += ripple.height * (ripple.pitch.dot(at) + ripple.phase).sin()
  }

  total
}

// Returns roughly how far this point is from the shore, or a negative number on dry felt.
fn Spill.depth(self, rug: Rug, at: Point) -> F64 {
  var depth = -max_spread
  for puddle in @puddles {
    depth = merge(depth, puddle.radius - distance(puddle.at, at), 30.0)
  }

  if depth < -100.0 { return depth }

  // The tea runs around every obstacle but its own bowl.
  is_at_bowl = distance(at, rug.tea()) < 130.0
  if not is_at_bowl {
    depth = carve(depth, rug.distance_to_obstacle(at) - 16.0, 30.0)
  }

  min(depth + @wander(at), rug.distance_to_edge(at) - dry_margin)
}

// A bone that's only just ashore gets wet too, or its pasture would look like an island of goats.
pub fn Spill.reaches(self, rug: Rug, at: Point) -> Bool {
  @depth(rug, at) > -herd_radius / 2.0 and rug.distance_to_edge(at) > dry_margin
}

// Returns the rings of the coast. The tea surrounds each of the `islands`, which are left to be
// printed on top of it, and keeps off the `pastures` of the bones that it hasn't reached.
pub fn Spill.coast(self, rug: Rug, islands: [Point], pastures: [Point]) -> List<List<Point>> {
  nearby = pastures.filter(at => distance(at, rug.lowland) < max_spread)
  cells = 160
  contour.trace(rug.lowland - max_spread, 2.0 * max_spread / F64(cells), cells, at => {
    var depth = @depth(rug, at)
    for pasture in nearby {
      depth = carve(depth, distance(pasture, at) - herd_radius - 12.0, 30.0)
    }

    for island in islands {
      depth = merge(depth, moat_radius - distance(island, at), 30.0)
    }

    depth
  })
}

// Whether a point is inside a coast, by the even-odd rule.
pub fn is_at_sea(coast: [List<Point>], at: Point) -> Bool {
  var is_inside = false
  for ring in coast {
    for i, a in ring {
      b = ring[(i + 1) % ring.size]
      if (a.y > at.y) != (b.y > at.y) and at.x < a.mix(b, (at.y - a.y) / (b.y - a.y)).x {
        is_inside = not is_inside
      }
    }
  }

  is_inside
}

test "a hole in the sea is dry" {
  coast = contour.trace(point(-50.0, -50.0), 2.0, 50, at => 10.0 - (at.length() - 30.0).abs())
  expect [0.5, 30.5, 45.5].map(x => is_at_sea(coast, point(x, 0.5))) == [false, true, false]
}
