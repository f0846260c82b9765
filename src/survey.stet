// Judges whether a flick would leave roads that a finger can follow.
import ./geometry { Point, distance, distance_to, point }
import ./passes { avoid_passes, is_listed }
import ./rug { Rug }
import ./skid { Ending, Skid }

// These are the sizes at which things are printed.
pub const flick_radius = 26.0
pub const herd_radius = 70.0
pub const town_radius = 54.0
pub const medallion_radius = 40.0
pub const pass_radius = 26.0

const road_clearance = 14.0
const site_gap = 24.0
const herd_gap = 52.0  // Two islands this far apart have open tea between them.

// A ricochet that turns a road by less than about 40 degrees doesn't look like one.
const glancing_cosine = 0.77

// Two roads this close have to cross at more than about 35 degrees, or a finger could change roads.
const lane_width = 30.0
const parallel_cosine = 0.82

pub table site_radius(ending: Ending) -> F64 {
  :at_rest      => herd_radius
  :into_bone(_) => town_radius
  :over_ruck(_) => pass_radius
  :off_hem or :off_ruck(_) or :off_hazard(_) or :into_tea => medallion_radius
}

data Site { at: Point, radius: F64 }

// A skid, with the site at each end, and the corners of a box that holds all the room it needs.
data Track { points: List<Point>, sites: [Site; 2], low: Point, high: Point }

fn Track.of(skid: Skid) -> Track {
  points = skid.leg.points(skid.from)
  var low = skid.from, high = skid.from
  for at in points {
    low = low.min(at)
    high = high.max(at)
  }

  // If something larger than a flick's mark is at the start, the track before this one has it.
  sites = [
    Site { at: skid.from, radius: flick_radius },
    Site { at: skid.leg.to, radius: site_radius(skid.leg.ending) },
  ]
  elbow_room = point(1.0, 1.0) * (herd_radius + herd_gap / 2.0)
  Track { points, sites, low: low - elbow_room, high: high + elbow_room }
}

// Returns the track as it is once its herd has been knocked away, which leaves a smaller town.
fn Track.evicted(take self) -> Track {
  var track = self
  track.sites[1].radius = town_radius
  track
}

fn collisions(skids: [Skid]) -> List<Point> {
  skids.filter(skid => skid.leg.ending is :into_bone(_)).map(skid => skid.leg.to)
}

fn Site.crowds(self, other: Site) -> Bool {
  gap = if min(@radius, other.radius) == herd_radius { herd_gap } else { site_gap }
  distance(@at, other.at) < @radius + other.radius + gap
}

fn Track.ends_at(self, at: Point) -> Bool { @sites.any(site => site.at == at) }

// Whether a site of this track is in the way of a road or a site that it has nothing to do with.
fn Track.obstructs(self, other: Track) -> Bool {
  @sites.any(site => {
    other.sites.any(neighbor => neighbor.at != site.at and site.crowds(neighbor))
      or (not other.ends_at(site.at)
        and distance_to(other.points, site.at) < site.radius + road_clearance)
  })
}

fn heading_into(points: [Point], i: Int) -> Point {
  (points[i] - points[i - 1]).normalize_or_zero()
}

// Whether the step into `points[i]` is close to the other line, and nearly parallel to it.
fn shares_lane(points: [Point], i: Int, other: [Point]) -> Bool {
  for j in 1..other.size {
    is_close = (points[i] - other[j]).length_squared() < lane_width * lane_width
    if is_close and heading_into(points, i).dot(heading_into(other, j)).abs() > parallel_cosine {
      return true
    }
  }

  false
}

// Whether a line that loops comes back alongside itself, so that a finger could miss the loop.
pub fn shadows_itself(points: [Point]) -> Bool {
  for i in 1..points.size {
    behind = points[..i].find_last_where(at => distance(at, points[i]) > lane_width) else continue
    if shares_lane(points, i, points[..behind]) { return true }
  }

  false
}

// Whether the two run side by side anywhere, apart from at a junction where they meet.
fn Track.shadows(self, other: Track) -> Bool {
  for i in 1..@points.size {
    at = @points[i]
    if @sites.any(site => distance(site.at, at) < town_radius and other.ends_at(site.at)) {
      continue
    }

    if shares_lane(@points, i, other.points) { return true }
  }

  false
}

fn Track.is_too_near(self, other: Track) -> Bool {
  is_apart =
    @high.x < other.low.x or other.high.x < @low.x or @high.y < other.low.y or other.high.y < @low.y
  not is_apart and (@obstructs(other) or other.obstructs(self) or @shadows(other))
}

fn Track.barely_turns_into(self, next: Track) -> Bool {
  heading_into(@points, @points.size - 1).dot(heading_into(next.points, 1)) > glancing_cosine
}

fn has_room_to_graze(rug: Rug, at: Point) -> Bool {
  min(rug.distance_to_edge(at), rug.distance_to_obstacle(at)) > herd_radius + 8.0
}

// The roads so far, and the spot of each pass on them.
pub type Survey { tracks: List<Track> = [], pub readonly passes: List<Point> = [] }

pub fn Survey.new() -> Survey { Survey {} }

pub fn Survey.add(edit self, skids: [Skid]) {
  claim @passes.size >= old @passes.size and identical(@passes[..old @passes.size], old @passes)
  claim every skid in skids { is_listed(skid.leg, @passes) }

  for skid in skids {
    @tracks.push(Track.of(skid))
    if skid.leg.ending is :over_ruck(_) { @passes.push(skid.leg.to) }
  }

  towns = collisions(skids)
  for edit track in @tracks {
    if towns.has(track.sites[1].at) { track = track.evicted() }
  }
}

fn Survey.count_tight_spots(self, rug: Rug, skids: [Skid], enough: Int) -> Size {
  var count = skids.count(skid => {
    skid.leg.ending is :at_rest and not has_room_to_graze(rug, skid.leg.to)
  })

  towns = collisions(skids)
  var fresh = List<Track>()
  for i, skid in skids {
    if count >= enough { break }
    track = Track.of(skid)
    follows_ricochet = i > 0 and skids[i - 1].leg.ending.is_ricochet()
    if follows_ricochet and fresh[i - 1].barely_turns_into(track) { count += 1 }
    if track.sites[0].crowds(track.sites[1]) { count += 1 }
    count += fresh.count(other => track.is_too_near(other))
    count += @tracks.count(other => {
      if towns.has(other.sites[1].at) {
        track.is_too_near(other.evicted())
      } else {
        track.is_too_near(other)
      }
    })

    fresh.push(track)
  }

  count
}

// Every bone that climbs the outside of a bend comes to the very same point on the spine. That's no
// tight spot, since tracks that end at one point are taken to meet at a junction.
fn Survey.reuses_pass(self, skids: [Skid]) -> Bool {
  claim result or avoid_passes(skids, @passes)

  for i, skid in skids {
    if skid.leg.ending is not :over_ruck(_) { continue }
    at = skid.leg.to
    if @passes.has(at) or skids[..i].any(earlier => earlier.leg.has_pass_at(at)) { return true }
  }

  false
}

// A flick can be tangled in two ways. A tight spot is a place where its roads or sites would be too
// close to something, or turn too little, to be read.
pub data Verdict { tight_spots: Size, reuses_pass: Bool }

pub fn Verdict.tangles(self) -> Int {
  @tight_spots + if @reuses_pass { 1 } else { 0 }
}

// To save time, this stops counting tight spots soon after it has found `enough`.
pub fn Survey.judge(self, rug: Rug, skids: [Skid], enough: Int = Int.max_value()) -> Verdict {
  claim result.reuses_pass or avoid_passes(skids, @passes)

  Verdict { tight_spots: @count_tight_spots(rug, skids, enough), reuses_pass: @reuses_pass(skids) }
}

// Returns the distance from a point to the closest site.
pub fn Survey.solitude(self, at: Point) -> F64 {
  var least = F64.infinity()
  for track in @tracks { least = min(least, distance(track.sites[1].at, at)) }
  least
}
