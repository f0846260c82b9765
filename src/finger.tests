// Finds what would stop a finger from following a finished game's roads. This shares no logic with
// `survey`, which judges one flick at a time, so a slip there or a turn that settles shows up here.
import ./game { Bone, Game }
import ./geometry { Point, distance, distance_to, point }
import ./roads { road_width }
import ./rug { Hazard, Ruck, Rug, hazard_radius, ruck_radius }
import ./skid { Ending, Leg }
import ./survey { flick_radius, herd_radius, medallion_radius, pass_radius, town_radius }

const dark_edge = 3.0             // Each mark is printed with this much indigo around it.
const shallowest_crossing = 30.0  // This is in degrees, and so is the next.
const slightest_ricochet = 30.0

// A bone that's already heading away from an obstacle doesn't bounce, so one stride past a curved
// edge can take it this far in.
const graze = 2.0

// Roads are numbered from 1, as on the map.
pub type Fault =
  | off_the_rug(road: Int)
  | through_mark(road: Int, owner: Int)
  | marks_overlap(road: Int, other: Int)
  | through_hazard(road: Int)
  | through_range(road: Int)
  | side_by_side(road: Int, other: Int)
  | no_turn(road: Int)

// A flick's badge, a medallion, a pass, a town or a herd.
data Mark { road: Int, at: Point, radius: F64 }

// One leg of a road, with both its ends.
data Stretch { road: Int, points: List<Point>, ending: Ending, is_from_pass: Bool }

fn Stretch.ends(self) -> [Point; 2] { [@points[0], @points[@points.size - 1]] }

fn Stretch.length(self) -> F64 {
  var total = 0.0
  for i in 1..@points.size { total += distance(@points[i - 1], @points[i]) }
  total
}

fn marks_of(game: Game) -> List<Mark> {
  var marks = List<Mark>()
  for number, bone in game.bones {
    marks.push(Mark { road: number + 1, at: bone.start, radius: flick_radius })
    for i, leg in bone.legs {
      radius = match leg.ending {
        :at_rest if i == bone.legs.size - 1 => herd_radius
        :at_rest => continue  // The bone that struck this one has the town.
        :into_bone(_) => town_radius
        :over_ruck(_) => pass_radius
        :off_hem | :off_ruck(_) | :off_hazard(_) | :into_tea => medallion_radius
      }

      marks.push(Mark { road: number + 1, at: leg.to, radius: radius + dark_edge })
    }
  }

  marks
}

fn stretches_of(game: Game) -> List<Stretch> {
  var stretches = List<Stretch>()
  for number, bone in game.bones {
    for i, leg in bone.legs {
      stretches.push(Stretch {
        road: number + 1,
        points: leg.points(bone.leg_start(i)),
        ending: leg.ending,
        is_from_pass: i > 0 and bone.legs[i - 1].ending is :over_ruck(_),
      })
    }
  }

  stretches
}

// Returns the angle between two steps, from 0 to 180 degrees.
fn degrees_between(step: [Point], other: [Point]) -> F64 {
  cosine = (step[1] - step[0]).normalize_or_zero().dot((other[1] - other[0]).normalize_or_zero())
  cosine.clamp(-1.0, 1.0).acos().to_degrees()
}

// Whether the end of this step touches the line at a shallow angle.
fn grazes(step: [Point], line: [Point]) -> Bool {
  for i in 1..line.size {
    if distance_to(line[i - 1..i + 1], step[1]) >= road_width { continue }
    degrees = degrees_between(step, line[i - 1..i + 1])
    if min(degrees, 180.0 - degrees) < shallowest_crossing { return true }
  }

  false
}

// Two stretches may run together under a mark where they both end.
fn Stretch.runs_beside(self, other: Stretch) -> Bool {
  if distance(@points[0], other.points[0]) > @length() + other.length() + road_width {
    return false
  }

  junctions = @ends().filter(end => other.ends().has(end))
  for i in 1..@points.size {
    if junctions.any(junction => distance(junction, @points[i]) < town_radius) { continue }
    if grazes(@points[i - 1..i + 1], other.points) { return true }
  }

  false
}

// A stretch only meets itself after it has got well away, as in the wild flick's loop.
fn Stretch.runs_beside_itself(self) -> Bool {
  for i in 1..@points.size {
    away = @points[..i].find_last_where(at => distance(at, @points[i]) > 2.0 * road_width)
    if away is some(last) and grazes(@points[i - 1..i + 1], @points[..last + 1]) { return true }
  }

  false
}

// Counts the separate times that the stretch touches the mark.
fn Stretch.visits(self, mark: Mark) -> Int {
  var visits = 0, was_touching = false
  for i in 1..@points.size {
    is_touching = distance_to(@points[i - 1..i + 1], mark.at) < mark.radius + road_width / 2.0
    if is_touching and not was_touching { visits += 1 }
    was_touching = is_touching
  }

  visits
}

// A road may only be on a range on its way to or from a pass, or in the air.
fn Stretch.may_climb(self, at: Point) -> Bool {
  [start, end] = @ends()
  @ending is :into_tea
    or (@is_from_pass and distance(at, start) < 2.0 * ruck_radius)
    or (@ending is :over_ruck(_) and at == end)
}

fn Stretch.faults_on(self, game: Game) -> List<Fault> {
  var found = List<Fault>()
  if @points.any(at => game.rug.distance_to_edge(at) < road_width / 2.0) {
    found.push(:off_the_rug(@road))
  }

  if game.rug.hazards.any(hazard => distance_to(@points, hazard.at) < hazard_radius - graze) {
    found.push(:through_hazard(@road))
  }

  for ruck in game.rug.rucks {
    if @points.any(at => distance_to(ruck.spine, at) < ruck_radius - graze and not @may_climb(at)) {
      found.push(:through_range(@road))
    }
  }

  found
}

pub fn faults(game: Game) -> List<Fault> {
  marks = marks_of(game)
  stretches = stretches_of(game)
  var found = List<Fault>()
  for i, mark in marks {
    for other in marks[..i] {
      if distance(mark.at, other.at) < mark.radius + other.radius {
        found.push(:marks_overlap(mark.road, other.road))
      }
    }
  }

  for i, stretch in stretches {
    found += stretch.faults_on(game)
    for mark in marks {
      if stretch.visits(mark) > stretch.ends().count(end => end == mark.at) {
        found.push(:through_mark(stretch.road, mark.road))
      }
    }

    if stretch.runs_beside_itself() { found.push(:side_by_side(stretch.road, stretch.road)) }
    for other in stretches[..i] {
      if stretch.runs_beside(other) { found.push(:side_by_side(stretch.road, other.road)) }
    }

    if stretch.ending.is_ricochet() {
      turn = degrees_between(stretch.points.last_items(2), stretches[i + 1].points)
      if turn < slightest_ricochet { found.push(:no_turn(stretch.road)) }
    }
  }

  found
}

// Returns a bone that slides in straight lines, and rests at the last of the stops.
fn sliding(stops: [(F64, F64)]) -> Bone {
  corners = stops.map(((x, y)) => point(x, y))
  legs = List.filled_by(corners.size - 1, i => Leg {
    bends: List.filled_by(49, step => corners[i].mix(corners[i + 1], F64(step + 1) / 50.0)),
    to: corners[i + 1],
    ending: if i == corners.size - 2 { :at_rest } else { :off_hem },
    turn: 0,
  })

  Bone { player: 0, attempt: 1, start: corners[0], legs, face: :goat }
}

// Road 1 runs east, and bounces at (800, 300). There's a slipper and a ruck to the south.
fn faults_of(second: Bone) -> List<Fault> {
  rug = Rug {
    length: 1440.0,
    lowland: point(900.0, 700.0),
    hazards: [Hazard { occupant: :stock(:slipper), at: point(400.0, 1000.0), culprit: 0 }],
    rucks: [
      Ruck {
        spine: [point(1200.0, 900.0), point(1200.0, 1200.0)],
        origin: :stock(:knee),
        culprit: 0,
      },
    ],
  }

  first = sliding([(100.0, 300.0), (800.0, 300.0), (800.0, 700.0)])
  faults(Game { seed: 0, rug, bones: [first, second] })
}

test "each kind of fault is noticed" {
  expect faults_of(sliding([(400.0, 100.0), (400.0, 600.0)])) == []
  expect faults_of(sliding([(1400.0, 0.0), (1400.0, 600.0)])) == [:off_the_rug(2)]
  expect faults_of(sliding([(1000.0, 100.0), (600.0, 500.0)])) == [:through_mark(2, 1)]
  expect faults_of(sliding([(1400.0, 700.0), (930.0, 700.0)])) == [:marks_overlap(2, 1)]
  expect faults_of(sliding([(100.0, 1000.0), (700.0, 1000.0)])) == [:through_hazard(2)]
  expect faults_of(sliding([(900.0, 1000.0), (1500.0, 1000.0)])) == [:through_range(2)]
  expect faults_of(sliding([(200.0, 200.0), (650.0, 420.0)])) == [:side_by_side(2, 1)]
  expect faults_of(sliding([(1000.0, 100.0), (1300.0, 50.0), (1600.0, 100.0)])) == [:no_turn(2)]
}
