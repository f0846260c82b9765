// The room that the map's marks take up, which names and their tails have to keep clear of.
import ./country { Feature, Landmark }
import ./game { Game }
import ./gazetteer { Entry }
import ./geometry { Point, distance, point }
import ./page { Rect, rect_around, whole }
import ./roads { road_width, route }
import ./rug { hazard_radius }
import ./settlements { herd_badge_radius, pasture_radius }
import ./survey { flick_radius, herd_radius, medallion_radius, pass_radius, town_radius }
import ./terrain { Peak }

// Three rectangles cover a disc closely enough for a plate to tuck in beside it.
fn cover_disc(at: Point, radius: F64) -> List<Rect> {
  [(1.0, 0.5), (0.87, 0.87), (0.5, 1.0)].map(((x, y)) => rect_around(at, radius * x, radius * y))
}

fn cover_line(points: [Point], half_width: F64) -> List<Rect> {
  var rects = List<Rect>()
  for i in 1..points.size {
    steps = 1 + whole(distance(points[i - 1], points[i]) / 30.0)
    for step in 1..=steps {
      at = points[i - 1].mix(points[i], F64(step) / F64(steps))
      rects.push(rect_around(at, half_width, half_width))
    }
  }

  rects
}

// Returns everything that a name mustn't hide.
pub fn marks_of(game: Game, peaks: [Peak]) -> List<Rect> {
  var marks = List<Rect>()
  for bone in game.bones {
    marks += cover_disc(bone.place(), herd_radius + 8.0)
    marks += cover_disc(roads.pasture_gate(bone), 19.0)
    marks += cover_disc(bone.start, flick_radius)
    marks += cover_disc(bone.start - game.rug.inward_from(bone.start) * 50.0, 36.0)
    marks += cover_line(route(bone), road_width / 2.0 + 4.0)
    for leg in bone.legs {
      if leg.ending.is_ricochet() { marks += cover_disc(leg.to, medallion_radius + 8.0) }
      if leg.ending is :into_bone(_) { marks += cover_disc(leg.to, town_radius + 10.0) }
      if leg.ending is :over_ruck(_) { marks += cover_disc(leg.to, pass_radius + 4.0) }
    }
  }

  for hazard in game.rug.hazards { marks += cover_disc(hazard.at, hazard_radius + 4.0) }
  for peak in peaks {
    marks.push(rect_around(peak.at - point(0.0, 6.0), 24.0 * peak.scale, 30.0 * peak.scale))
  }

  marks
}

// All that's within `radius` of a line. It's printed as part of `owner`.
pub data Stroke { owner: Feature, from: Point, to: Point, radius: F64 }

// A medallion has no owner, since even the tail of its own road has to keep clear of it.
pub data Disc { owner: Feature?, at: Point, radius: F64 }

// What's printed over the tails, apart from the names' plates.
pub data Overprint { discs: List<Disc>, strokes: List<Stroke> }

// Returns the herds, flicks, towns, hazards and medallions.
fn discs_of(game: Game, entries: [Entry]) -> List<Disc> {
  var discs = List<Disc>()
  for entry in entries {
    Landmark { feature: owner, at, .. } = entry.landmark
    match owner {
      :road(number) => {
        bone = game.bones[number]
        discs += [
          Disc { owner, at, radius: pasture_radius(bone) },
          Disc { owner, at: roads.pasture_gate(bone), radius: herd_badge_radius },
          Disc { owner, at: bone.start, radius: flick_radius },
        ]
      }
      :town(_) => discs.push(Disc { owner, at, radius: town_radius })
      :hazard(_) => discs.push(Disc { owner, at, radius: hazard_radius })
      :sea(_) | :pass(_) | :range(_) => {}
    }
  }

  for at in game.bones.flat_map(bone => roads.ricochets(bone)) {
    discs.push(Disc { owner: none, at, radius: medallion_radius })
  }

  discs
}

// A road ends in its herd's pasture, so its tail has arrived once it gets there.
fn strokes_of(game: Game) -> List<Stroke> {
  var strokes = List<Stroke>()
  for number, bone in game.bones {
    at = bone.place()
    strokes.push(Stroke { owner: :road(number), from: at, to: at, radius: pasture_radius(bone) })
    strokes += roads.footprint(number, bone)
  }

  strokes
}

pub fn Overprint.of(game: Game, entries: [Entry]) -> Overprint {
  Overprint { discs: discs_of(game, entries), strokes: strokes_of(game) }
}
