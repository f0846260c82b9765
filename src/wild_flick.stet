// The last flick of the game, which loops through the air, hits the tea and lands in the lowland.
import math { tau }
import random { Rng }
import ./geometry { Point, distance, on_arc }
import ./luck
import ./rug { Rug, hazard_radius }
import ./skid { Leg, Skid }
import ./survey { shadows_itself }

const flight_steps = 120
const landing_steps = 24
const arrival_radius = 90.0

// The bone hits the bowl at `rim`, and `outward` points from the bowl's middle to there.
data Flight { start: Point, bends: List<Point>, rim: Point, outward: Point }

fn downhill(rug: Rug) -> Point { (rug.lowland - rug.tea()).normalize_or_zero() }

fn propose(edit rng: Rng, rug: Rug) -> Flight {
  start = rug.anywhere_on_hem(edit rng)
  outward = downhill(rug).perpendicular() * luck.sign(edit rng)
  rim = rug.tea() + outward * hazard_radius
  approach = outward * luck.between(edit rng, 120.0, 380.0)
  control = rim + approach - downhill(rug) * luck.between(edit rng, -60.0, 300.0)

  loop_starts = luck.between(edit rng, 0.15, 0.4)
  forward = (control - start).normalize_or_zero() * 62.0
  sideways = forward.perpendicular() * luck.sign(edit rng)
  bends = List.filled_by(flight_steps - 1, i => {
    t = F64(i + 1) / F64(flight_steps)
    into_loop = ((t - loop_starts) / 0.24).clamp(0.0, 1.0)
    turn = tau * into_loop * into_loop * (3.0 - 2.0 * into_loop)
    on_arc(start, control, rim, t) + forward * turn.sin() + sideways * (1.0 - turn.cos())
  })

  Flight { start, bends, rim, outward }
}

// Whether the flight comes close to the rim and then draws away, as it does if it loops there.
fn Flight.arrives_twice(self) -> Bool {
  close = @bends.find_where(at => distance(at, @rim) < arrival_radius) else return false
  not @bends[close..].map(at => -distance(at, @rim)).is_sorted()
}

// A flight looks best if it's long but not endless, and keeps clear of everything until it arrives.
fn Flight.score(self, rug: Rug) -> F64 {
  if @arrives_twice() or shadows_itself(@bends) { return -F64.infinity() }
  var clearance = 60.0
  for at in @bends {
    if distance(at, @rim) < arrival_radius or distance(at, @start) < 70.0 { continue }
    open = min(rug.distance_to_obstacle(at), distance(at, rug.lowland) - 200.0)
    clearance = min(clearance, min(open, rug.distance_to_edge(at) - 40.0))
  }

  clearance - (distance(@start, @rim) - 750.0).abs() / 8.0
}

// Returns the skids of the wild flick. It's in the air until it hits the bowl, so nothing can stop
// it, and that's why every game has a sea.
pub fn plan(edit rng: Rng, rug: Rug, bone: Int) -> List<Skid> {
  claim result.size >= 1 and result[0].bone == bone and result[0].leg.ending is :into_tea
  claim every skid in result {
    skid.leg.turn == bone and skid.leg.ending is not :over_ruck(_)
  }

  tries = 300 + (rug.length / 4.0).to_int_clamped()  // On a long rug, most starts are too far away.
  flight = luck.best_of(edit rng, tries, (edit dice) => propose(edit dice, rug), f => f.score(rug))
  control = flight.rim + downhill(rug) * 150.0 + flight.outward * 50.0
  bends = List.filled_by(landing_steps - 1, i => {
    on_arc(flight.rim, control, rug.lowland, F64(i + 1) / F64(landing_steps))
  })

  [
    Skid {
      bone,
      from: flight.start,
      leg: Leg { bends: flight.bends, to: flight.rim, ending: :into_tea, turn: bone },
    },
    Skid {
      bone,
      from: flight.rim,
      leg: Leg { bends, to: rug.lowland, ending: :at_rest, turn: bone },
    },
  ]
}
