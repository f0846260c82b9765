// How a flicked bone slides over the felt, and what it runs into.
import math { pi, tau }
import random { Rng }
import ./geometry { Point, angle_of, direction, distance, nearest_on, reflect }
import ./luck
import ./rug { Rug, hazard_radius, hem, ruck_radius }

pub const stride = 12.0

// The felt sags under a resting bone, and draws in one that's heading past within this distance.
const sag_radius = 150.0

// A bone gets over a ruck if it has this much reach left, and meets the ruck nearly square on.
const climbing_reach = 260.0
const climbing_cosine = 0.82

// Each number is a position in the rug's rucks or hazards, or in the game's bones.
pub type Ending =
  | off_hem
  | off_ruck(Int)
  | over_ruck(Int)
  | off_hazard(Int)
  | into_bone(Int)
  | into_tea
  | at_rest

pub fn Ending.is_ricochet(self) -> Bool {
  match self {
    :off_hem | :off_ruck(_) | :off_hazard(_) | :into_tea => true
    :over_ruck(_) | :into_bone(_) | :at_rest => false
  }
}

// A stretch of road between two events. It has no start of its own, because it starts where the
// bone's previous leg ended. `turn` is the turn that it was traveled on, which has the same number
// as the bone that was flicked then.
pub data Leg { bends: List<Point>, to: Point, ending: Ending, turn: Int }

pub fn Leg.points(self, from: Point) -> List<Point> { [from] + @bends + [@to] }

pub fn Leg.has_pass_at(self, at: Point) -> Bool { @ending is :over_ruck(_) and @to == at }

pub data Skid { bone: Int, from: Point, leg: Leg }

// `spin` is the turn in each stride, and `reach` is how far the bone would go on flat felt.
pub data Motion { bone: Int, at: Point, heading: F64, spin: F64, reach: F64 }

// `normal` points away from the obstacle.
data Contact { ending: Ending, normal: Point }

fn contact_at(rug: Rug, at: Point, heading: Point) -> Contact? {
  if rug.distance_to_edge(at) < hem {
    return Contact { ending: :off_hem, normal: rug.inward_from(at) }
  }

  for i, hazard in rug.hazards {
    away = at - hazard.at
    if away.length() < hazard_radius and away.dot(heading) < 0.0 {
      return Contact { ending: :off_hazard(i), normal: away.normalize_or_zero() }
    }
  }

  for i, ruck in rug.rucks {
    if not ruck.may_reach(at, ruck_radius) { continue }
    away = at - nearest_on(ruck.spine, at)
    if away.length() < ruck_radius and away.dot(heading) < 0.0 {
      return Contact { ending: :off_ruck(i), normal: away.normalize_or_zero() }
    }
  }

  none
}

// Returns the top of the pass, if the bone gets over the ruck.
fn Motion.pass_over(self, spine: [Point], normal: Point) -> Point? {
  if @reach < climbing_reach or -normal.dot(direction(@heading)) < climbing_cosine { return none }
  top = nearest_on(spine, @at)
  is_near_end = min(distance(top, spine[0]), distance(top, spine[spine.size - 1])) < 50.0
  if is_near_end { none } else { top }
}

fn Motion.rebound(edit self, edit rng: Rng, normal: Point, spring: F64, scatter: F64) {
  clean = reflect(direction(@heading), normal)
  wild = clean.rotate(direction(luck.between(edit rng, -scatter, scatter)))
  @heading = angle_of(if wild.dot(normal) > 0.0 { wild } else { clean })
  @spin = -@spin
  @reach *= spring
}

// Turns the bone away from what it has met, or takes it to the top of a pass.
fn Motion.meet(edit self, edit rng: Rng, rug: Rug, contact: Contact) -> Ending {
  if contact.ending is :off_ruck(i)
      and @pass_over(rug.rucks[i].spine, contact.normal) is some(top) {
    @at = top
    @heading = angle_of(direction(@heading) - contact.normal)
    @reach *= 0.85
    return :over_ruck(i)
  }

  if contact.ending is :off_hazard(i) {
    clutter = rug.hazards[i].occupant.stand_in()
    @rebound(edit rng, contact.normal, clutter.spring, clutter.scatter)
  } else {
    @rebound(edit rng, contact.normal, 0.9, 0.15)
  }

  contact.ending
}

// Returns how far the bone has to turn to face the target, from -pi to pi.
fn Motion.turn_toward(self, target: Point) -> F64 {
  (angle_of(target - @at) - @heading + pi).floor_mod(tau) - pi
}

// Returns the resting bone that this one is sliding toward, and where it lies.
fn Motion.drawn_to(self, lying: [Point?]) -> (Int, Point)? {
  for other, place in lying {
    at = place else continue
    if distance(at, @at) < sag_radius and @turn_toward(at).abs() < 0.6 { return (other, at) }
  }

  none
}

// Slides the bone as far as its next event. Every stride uses up reach, even one that's blocked, so
// a bone that's wedged in a corner still comes to rest.
fn Motion.slide(edit self, edit rng: Rng, rug: Rug, lying: [Point?], turn: Int) -> Leg {
  var trail = List<Point>(), ending = Ending.at_rest
  while @reach > 0.0 {
    @reach -= stride
    if @drawn_to(lying) is some((other, target)) {
      if distance(target, @at) < 2.0 * stride {
        @at = target
        ending = :into_bone(other)
        break
      }

      @heading += @turn_toward(target).clamp(-0.12, 0.12)
    } else {
      @heading += @spin
    }

    next = @at + direction(@heading) * stride
    if contact_at(rug, next, direction(@heading)) is some(contact) {
      ending = @meet(edit rng, rug, contact)
      break
    }

    @at = next
    trail.push(next)
  }

  if trail.last() == @at { _ = trail.pop() }
  Leg { bends: trail, to: @at, ending, turn }
}

// Sends the two bones of a collision off to either side, and returns the struck one's motion.
fn Motion.strike(edit self, edit rng: Rng, other: Int) -> Motion {
  side = luck.sign(edit rng)
  struck = Motion {
    bone: other,
    at: @at,
    heading: @heading + side * luck.between(edit rng, 0.4, 1.0),
    spin: side * luck.between(edit rng, 0.0, 0.03),
    reach: @reach * luck.between(edit rng, 0.5, 0.7),
  }

  @heading -= side * luck.between(edit rng, 0.5, 1.2)
  @reach *= 0.6
  struck
}

// Plays out one flick, and returns every skid that it causes, in order. `resting` has the place of
// each bone that's already on the rug, and the flicked bone is numbered next after those.
pub fn play_out(edit rng: Rng, rug: Rug, resting: [Point], flick: Motion) -> List<Skid> {
  require flick.bone == resting.size
  claim every skid in result { skid.leg.turn == flick.bone }

  var lying: List<Point?> = resting.map(at => some(at)) + [none]
  var moving: List<Motion> = [flick], skids = List<Skid>()
  while moving.pop() is some(next) {
    var motion = next
    from = motion.at
    leg = motion.slide(edit rng, rug, lying, turn: flick.bone)
    if leg.ending is :into_bone(other) {
      lying[other] = none
      moving.push(motion.strike(edit rng, other))
    }

    skids.push(Skid { bone: motion.bone, from, leg })
    if leg.ending is :at_rest { lying[motion.bone] = motion.at } else { moving.push(motion) }
  }

  skids
}
