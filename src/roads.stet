// Prints each bone's road, from the hand that flicked it, with a medallion at every ricochet.
import markup
import math { tau }
import ./country { Event, Feature }
import ./footprints { Stroke }
import ./game { Bone, Game }
import ./geometry { Point, angle_of, direction, distance, point }
import ./ink {
  Ink, Pose, centered_text, disc, fill, group, line, off_register, outline, pair, stamp, stroke,
}
import ./survey { herd_radius, medallion_radius, town_radius }

pub const road_width = 19.0
const arrow_spacing = 130.0
const signpost_radius = 11.0

// Each road has a color and a stitch down its middle, and twelve in a row all differ.
pub fn road_ink(bone: Int) -> Ink { [Ink.cream, :gold, :sky, :pink][bone % 4] }

fn stitch(bone: Int) -> Str? { [none, some("0 11"), some("9 10")][bone % 3] }

// Returns every point of the road, from the flick to the herd.
pub fn route(bone: Bone) -> List<Point> {
  claim result.size >= 1
  claim identical(result[0], bone.start) and identical(result[result.size - 1], bone.place())

  // It takes in every bend and bounce, in order, and goes nowhere else.
  claim identical(result, [bone.start] + bone.legs.flat_map(leg => leg.bends + [leg.to]))

  var points: List<Point> = [bone.start]
  for leg in bone.legs {
    points.extend(leg.bends)
    points.push(leg.to)
  }

  points
}

// Returns where the road last crosses into the pasture of its herd.
pub fn pasture_gate(bone: Bone) -> Point {
  outside = route(bone).last_where(at => distance(at, bone.place()) > herd_radius) else bone.start
  bone.place() + (outside - bone.place()).normalize_or_zero() * (herd_radius + 2.0)
}

// The road's number, as it's repeated at the flick, at each bounce and at the herd.
pub fn badge(bone: Int, at: Point, radius: F64) -> Html {
  label = "{bone + 1}"
  size = radius * min(1.4, 2.3 / F64(label.size))
  Html.join([
    disc(at, radius + 3.0, :indigo),
    disc(at, radius, road_ink(bone)),
    centered_text(label, at, size, :indigo),
  ])
}

pub fn ricochets(bone: Bone) -> List<Point> {
  bone.legs.filter(leg => leg.ending.is_ricochet()).map(leg => leg.to)
}

pub fn star(at: Point, points: Int, inner: F64, outer: F64) -> Text {
  outline(List.filled_by(2 * points, i => {
    at + direction(tau * F64(i) / F64(2 * points)) * if i % 2 == 0 { outer } else { inner }
  }))
}

fn ring(at: Point, radius: F64) -> Text {
  "M{pair(at)}m{-radius} 0a{radius} {radius} 0 0 0 {2.0 * radius} 0a{radius} {radius} 0 0 0 {-2.0 * radius} 0"
}

// The wide rings that a ricochet sends across the ground, underneath everything else.
pub fn shock_wave(at: Point) -> Html {
  group("shock", [
    disc(at, 122.0, :indigo),
    disc(at, 118.0, :blue),
    disc(at, 111.0, :indigo),
    fill(star(at, 32, 92.0, 109.0), :blue),
    off_register(disc(at, 88.0, :orange)),
    disc(at, 81.0, :indigo),
    stroke(ring(at, 88.0), :cream, 1.6),
    stroke(ring(at, 73.0), :gold, 5.0, "0 11.47"),
    disc(at, 65.0, :sky),
    disc(at, 62.0, :blue),
    off_register(fill(star(at, 14, 42.0, 62.0), :orange)),
    stroke(star(at, 14, 42.0, 62.0), :cream, 1.6),
  ])
}

pub fn medallion(at: Point) -> Html {
  var marks: List<Html> = [
    disc(at, medallion_radius + 3.0, :indigo),
    disc(at, medallion_radius, :cream),
    off_register(disc(at, medallion_radius - 6.0, :orange)),
  ]
  for (radius, ink) in [(29.0, Ink.indigo), (26.0, :gold), (22.0, :indigo), (19.5, :cream)] {
    marks.push(disc(at, radius, ink))
  }

  group("medallion", marks)
}

// Spaces arrows evenly along one leg, keeping clear of its ends. Returns the points that get one.
fn arrows(points: [Point]) -> List<Int> {
  var length = 0.0
  for i in 1..points.size { length += distance(points[i - 1], points[i]) }
  spacing = length / max((length / arrow_spacing).round(), 2.0)

  var places = List<Int>(), travelled = 0.0, next = spacing
  for i in 1..points.size {
    travelled += distance(points[i - 1], points[i])
    if travelled >= next and travelled < length - spacing / 2.0 {
      places.push(i)
      next += spacing
    }
  }

  places
}

// A road is one unbroken line, and its dark edge shows which road is on top at a crossing.
pub fn road(number: Int, bone: Bone) -> Html {
  path = line(route(bone))
  ink = road_ink(number)
  var marks: List<Html> = [stroke(path, :indigo, road_width), stroke(path, ink, road_width - 7.0)]
  if stitch(number) is some(dashes) {
    marks.push(stroke(path, :indigo, if dashes.starts_with("0") { 5.0 } else { 2.6 }, dashes))
  }

  for i, leg in bone.legs {
    points = leg.points(bone.leg_start(i))
    for j in arrows(points) {
      degrees = angle_of(points[j] - points[j - 1]).to_degrees()
      marks.push(stamp(:arrow, points[j], ink, Pose { scale: 1.25, degrees }))
    }

    if leg.ending is :over_ruck(_) {
      degrees = angle_of(leg.to - points[points.size - 2]).to_degrees()
      marks.push(stamp(:gate, leg.to, pose: Pose { degrees }))
    }
  }

  for at in ricochets(bone) { marks.push(badge(number, at, 14.0)) }
  group("road", marks)
}

fn ways_out_of_town(bone: Bone) -> List<Point> {
  var posts = List<Point>()
  for i in 1..bone.legs.size {
    if bone.legs[i - 1].ending is not (:into_bone(_) | :at_rest) { continue }
    town = bone.leg_start(i)
    way_out = bone.legs[i].points(town).first_where(at => distance(at, town) >= town_radius)
    toward = ((way_out else bone.legs[i].to) - town).normalize_or_zero()
    posts.push(town + toward * (town_radius - 4.0))
  }

  posts
}

// Numbers the road where it leaves each town, since the other road there may look just like it.
pub fn signposts(number: Int, bone: Bone) -> List<Html> {
  ways_out_of_town(bone).map(at => group("signpost", [badge(number, at, signpost_radius)]))
}

// Returns strokes that cover all that `road` and `signposts` print, apart from on a medallion.
pub fn footprint(number: Int, bone: Bone) -> List<Stroke> {
  owner = Feature.road(number)
  var strokes = ways_out_of_town(bone)
    .map(at => Stroke { owner, from: at, to: at, radius: signpost_radius + 3.0 })
  for i, leg in bone.legs {
    points = leg.points(bone.leg_start(i))
    for j in 1..points.size {
      strokes.push(Stroke { owner, from: points[j - 1], to: points[j], radius: road_width / 2.0 })
    }

    // An arrow's barbs and a gate's two sides stick out from the road. See stamps.svg.
    for j in arrows(points) {
      ahead = (points[j] - points[j - 1]).normalize_or_zero()
      from = points[j] + ahead.rotate(point(-7.0, -11.0))
      to = points[j] + ahead.rotate(point(-7.0, 11.0))
      strokes.push(Stroke { owner, from, to, radius: 8.0 })
    }

    if leg.ending is not :over_ruck(_) { continue }
    ahead = (leg.to - points[points.size - 2]).normalize_or_zero()
    for aside in [-21.0, 21.0] {
      strokes.push(Stroke {
        owner: :pass(Event { bone: number, leg: i }),
        from: leg.to + ahead.rotate(point(-21.0, aside)),
        to: leg.to + ahead.rotate(point(21.0, aside)),
        radius: 6.5,
      })
    }
  }

  strokes
}

// The hand reaches in over the border, square to the edge.
pub fn flick(game: Game, number: Int) -> Html {
  start = game.bones[number].start
  inward = game.rug.inward_from(start)
  pose = if inward.x < 0.0 {
    Pose { scale: 1.3, is_mirrored: true }
  } else {
    Pose { scale: 1.3, degrees: angle_of(inward).to_degrees() }
  }

  hand = stamp(:hand, start, road_ink(number), pose)
  group("flick", [hand, badge(number, start, 21.0)])
}
