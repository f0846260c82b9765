// Prints the herds, and the towns that collisions founded.
import markup
import ./country { Herd }
import ./game { Animal, Bone }
import ./geometry { Point, direction, point }
import ./ink { Pose, Stamp, disc, fill, group, off_register, outline, stamp, stroke }
import ./roads { badge, road_ink, star }
import ./survey { herd_radius, town_radius }

pub const herd_badge_radius = 15.0

table likeness(animal: Animal) -> Stamp {
  :horse => :horse
  :camel => :camel
  :sheep => :sheep
  :goat  => :goat
}

// An island's takes in its beach, give or take the wobble.
pub fn pasture_radius(bone: Bone) -> F64 {
  herd_radius + if bone.is_marooned { 11.0 } else { 0.0 }
}

// A pasture has a rim in its road's color. An island has a ragged beach instead.
fn pasture(number: Int, at: Point, is_island: Bool) -> List<Html> {
  if not is_island {
    return [
      disc(at, herd_radius + 3.0, :indigo),
      disc(at, herd_radius, road_ink(number)),
      disc(at, herd_radius - 7.0, :indigo),
      disc(at, herd_radius - 9.5, :cream),
    ]
  }

  phase = F64(number)
  beach = outline(List.filled_by(72, i => {
    angle = F64(i * 5).to_radians()
    wobble = 3.5 * (5.0 * angle + phase).sin() + 2.5 * (8.0 * angle + 2.0 * phase).sin()
    at + direction(angle) * (herd_radius - 2.0 + wobble)
  }))

  [
    stroke(beach, :cream, 26.0),
    stroke(beach, :indigo, 20.0),
    stroke(beach, road_ink(number), 12.0),
    fill(beach, :cream),
    stroke(beach, :indigo, 2.5, "0 7"),
  ]
}

// One animal leads, with two more behind it. They face the way that the bone was going, and
// `gate` is where its road enters the pasture.
pub fn herd(number: Int, which: Herd, gate: Point, is_island: Bool) -> Html {
  is_mirrored = gate.x > which.at.x
  animal = likeness(which.animal)
  var marks = pasture(number, which.at, is_island)
  for (x, y, scale) in [(-20.0, -31.0, 0.36), (20.0, -31.0, 0.36), (0.0, 18.0, 0.8)] {
    at = which.at + point(x, y)
    pose = Pose { scale, is_mirrored }
    if scale > 0.5 { marks.push(off_register(stamp(animal, at, :orange, pose))) }
    marks.push(stamp(animal, at, :indigo, pose))
  }

  marks.push(badge(number, gate, herd_badge_radius))
  group("herd", marks)
}

// Three felt tents stand in the flash of the collision.
pub fn town(at: Point) -> Html {
  flash = star(at, 12, town_radius - 13.0, town_radius + 3.0)
  var marks: List<Html> = [
    stroke(flash, :indigo, 7.0),
    fill(flash, :gold),
    disc(at, town_radius - 15.0, :indigo),
    disc(at, town_radius - 18.0, :blue),
  ]
  for (x, y) in [(0.0, -15.0), (-17.0, 9.0), (17.0, 9.0)] {
    marks.push(stamp(:ger, at + point(x, y), pose: Pose { scale: 0.85 }))
  }

  group("town", marks)
}
