// The room that the map's marks take up, which names have to keep clear of.
import ./game { Game }
import ./geometry { Point, distance, point }
import ./page { Rect, rect_around, whole }
import ./roads { road_width, route }
import ./rug { hazard_radius }
import ./survey { flick_radius, herd_radius, medallion_radius, pass_radius, town_radius }
import ./terrain { Peak }

// Three rectangles cover a disc closely enough for a plate to tuck in beside it.
fn cover_disc(at: Point, radius: F64) -> List<Rect> {
  [(1.0, 0.5), (0.87, 0.87), (0.5, 1.0)].map(((x, y)) => rect_around(at, radius * x, radius * y))
}

fn cover_line(points: [Point], half_width: F64) -> List<Rect> {
  var rects = List<Rect>()
  for i in 1..points.size {
    steps = 1 + whole(distance(points[i - 1], points[i]) / 30.0)
    for step in 1..=steps {
      at = points[i - 1].mix(points[i], F64(step) / F64(steps))
      rects.push(rect_around(at, half_width, half_width))
    }
  }

  rects
}

// Returns everything that a name mustn't hide.
pub fn marks_of(game: Game, peaks: [Peak]) -> List<Rect> {
  var marks = List<Rect>()
  for bone in game.bones {
    marks += cover_disc(bone.place(), herd_radius + 8.0)
    marks += cover_disc(roads.pasture_gate(bone), 19.0)
    marks += cover_disc(bone.start, flick_radius)
    marks += cover_disc(bone.start - game.rug.inward_from(bone.start) * 50.0, 36.0)
    marks += cover_line(route(bone), road_width / 2.0 + 4.0)
    for leg in bone.legs {
      if leg.ending.is_ricochet() { marks += cover_disc(leg.to, medallion_radius + 8.0) }
      if leg.ending is :into_bone(_) { marks += cover_disc(leg.to, town_radius + 10.0) }
      if leg.ending is :over_ruck(_) { marks += cover_disc(leg.to, pass_radius + 4.0) }
    }
  }

  for hazard in game.rug.hazards { marks += cover_disc(hazard.at, hazard_radius + 4.0) }
  for peak in peaks {
    marks.push(rect_around(peak.at - point(0.0, 6.0), 24.0 * peak.scale, 30.0 * peak.scale))
  }

  marks
}
