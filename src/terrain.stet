// Prints the lie of the land: the sea, the mountains and the household hazards.
import markup
import random { Rng }
import ./geometry { Point, angle_of, direction, distance }
import ./household { Picture, Species }
import ./ink { Ink, Pose, Stamp, disc, group, off_register, outline, stamp, stroke }
import ./luck
import ./rug { Clutter, Hazard, Occupant, Rug, hazard_radius }

const foot_width = 132.0

// No part of a range is printed further than this from its spine. A peak may overhang the foot.
pub const range_radius = foot_width / 2.0 + 9.0

fn along_coast(ink: Ink, width: F64) -> Html {
  "<use href='#coast' fill='none' stroke='{ink.hex}' stroke-width='{width}'/>"
}

fn within_coast(ink: Ink) -> Html { "<use href='#coast' fill='{ink.hex}'/>" }

// The sea is hot orange. Stroking the coast ever more thinly leaves lines that echo it, as on an
// old chart.
pub fn sea(coast: [List<Point>]) -> Html {
  var tea: List<Html> = [within_coast(:orange)]
  for offshore in [170.0, 134.0, 104.0, 78.0, 56.0, 38.0, 24.0] {
    tea += [along_coast(:gold, 2.0 * offshore), along_coast(:orange, 2.0 * offshore - 7.0)]
  }

  shore = coast.map(ring => outline(ring)).join("")
  group("sea", [
    "<defs><path id='coast' d='{shore}' clip-rule='evenodd'/></defs>",
    "<clipPath id='shore'><use href='#coast'/></clipPath>",
    along_coast(:blue, 62.0),
    along_coast(:indigo, 52.0),
    along_coast(:sky, 36.0),
    along_coast(:indigo, 31.0),
    along_coast(:cream, 16.0),
    within_coast(:cream),
    off_register("<g clip-path='url(#shore)'>{tea}</g>"),
    along_coast(:indigo, 3.0),
  ])
}

pub data Peak { at: Point, scale: F64 }

// Raises peaks along each ruck, tallest in its middle, and leaves a gap at each of the `passes`.
// They're listed from north to south, which is the order to print them in.
pub fn peaks(edit rng: Rng, rug: Rug, passes: [Point]) -> List<Peak> {
  var all = List<Peak>()
  for ruck in rug.rucks {
    last = 2 * (ruck.spine.size - 1)
    for half_step in 0..=last {
      on_spine = ruck.spine[half_step / 2].mix(ruck.spine[(half_step + 1) / 2], 0.5)
      swell = 1.0 - (2.0 * F64(half_step) / F64(last) - 1.0).powi(2)
      across = (ruck.spine[ruck.spine.size - 1] - ruck.spine[0]).normalize_or_zero().perpendicular()
      stagger = luck.between(edit rng, 10.0, 20.0) * if half_step % 2 == 0 { 1.0 } else { -1.0 }
      at = on_spine + across * stagger
      scale = 0.62 + 0.36 * swell + luck.between(edit rng, -0.1, 0.14)
      if passes.all(pass => distance(pass, at) > 40.0) { all.push(Peak { at, scale }) }
    }
  }

  all.sorted_by(peak => peak.at.y + 26.0 * peak.scale)
}

pub fn mountains(rug: Rug, summits: [Peak]) -> Html {
  var marks = List<Html>()
  for ruck in rug.rucks {
    spine = ink.line(ruck.spine)
    marks += [
      stroke(spine, :blue, foot_width),
      stroke(spine, :indigo, 120.0),
      stroke(spine, :blue, 104.0),
    ]
  }

  for peak in summits {
    marks.push(stamp(:peak, peak.at, pose: Pose { scale: peak.scale }))
  }

  group("mountains", marks)
}

table stock_likeness(clutter: Clutter) -> Stamp {
  :tea       => :bowl
  :cat       => :cat
  :slipper   => :slipper
  :dumplings => :dumplings
  :wool      => :wool
}

table pet_likeness(kind: Species) -> Stamp {
  :cat    => :cat
  :dog    => :dog
  :rabbit => :rabbit
}

table thing_likeness(picture: Picture) -> Stamp {
  :slipper   => :slipper
  :dumplings => :dumplings
  :wool      => :wool
  :glasses   => :glasses
  :book      => :book
  :phone     => :phone
  :teddy     => :teddy
  :parcel    => :parcel
}

fn likeness(occupant: Occupant) -> Stamp {
  match occupant {
    :stock(clutter) => stock_likeness(clutter)
    :pet(pet) => pet_likeness(pet.kind)
    :thing(thing, _) => thing_likeness(thing.picture)
  }
}

fn hazard(rug: Rug, which: Hazard) -> Html {
  var marks = List<Html>()
  for petal in 0..24 {
    at = which.at + direction(F64(petal * 15).to_radians()) * (hazard_radius - 8.0)
    marks += [disc(at, 11.0, :indigo), disc(at, 8.0, :sky)]
  }

  marks.push(disc(which.at, hazard_radius - 8.0, :indigo))
  if which.occupant is :stock(:tea) {
    // The bowl lies with its mouth toward the sea.
    degrees = angle_of(rug.lowland - which.at).to_degrees() + 90.0
    marks.push(disc(which.at, hazard_radius - 12.0, :blue))
    marks.push(stamp(:bowl, which.at, :cream, Pose { scale: 1.55, degrees }))
  } else {
    marks.push(disc(which.at, hazard_radius - 12.0, :cream))
    marks.push(stamp(likeness(which.occupant), which.at, pose: Pose { scale: 1.05 }))
  }

  group("hazard", marks)
}

pub fn hazards(rug: Rug) -> List<Html> { rug.hazards.map(which => hazard(rug, which)) }
