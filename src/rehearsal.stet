// Searches for a flick that's worth retelling, and that the survey finds clear to follow.
import random { Rng }
import ./geometry { Point, angle_of, distance }
import ./luck
import ./passes { avoid_passes }
import ./rug { Rug }
import ./skid { Ending, Motion, Skid, play_out }
import ./survey { Survey }

// A turn is rehearsed until it has a shortlist of clear flicks, or runs out of tries.
table Plan  | shortlist: Int | tries: Int {
  collision | 4              | 3000
  pass      | 4              | 1000
  anything  | 14             | 20_000
}

// A good place to flick from faces the target, at a comfortable distance.
fn vantage(rug: Rug, at: Point, target: Point) -> F64 {
  squareness = (target - at).normalize_or_zero().dot(rug.inward_from(at))
  3000.0 * min(squareness, 0.5) - max((distance(at, target) - 600.0).abs(), 300.0)
}

// Flicks hard at one of the `targets`, or anywhere if there are none.
fn aim(edit rng: Rng, rug: Rug, bone: Int, targets: [Point]) -> Motion {
  target = if targets.is_empty() {
    rug.anywhere(edit rng, 200.0)
  } else {
    luck.pick(edit rng, targets)
  }

  at = luck.best_of(
    edit rng,
    1 + (rug.length / 700.0).to_int_clamped(),
    (edit dice) => rug.anywhere_on_hem(edit dice),
    at => vantage(rug, at, target),
  )
  shortest = if targets.is_empty() { 450.0 } else { distance(at, target) + 300.0 }
  Motion {
    bone,
    at,
    heading: angle_of(target - at) + luck.between(edit rng, -0.5, 0.5),
    spin: luck.sign(edit rng) * luck.between(edit rng, 0.006, 0.03),
    reach: shortest + luck.between(edit rng, 0.0, 800.0),
  }
}

table drama(ending: Ending) -> F64 {
  :into_bone(_)         => 2.2
  :over_ruck(_)         => 1.8
  :off_hazard(_)        => 2.0
  :off_ruck(_)          => 0.9
  :off_hem              => 0.7
  :into_tea or :at_rest => 0.0
}

// A flick is worth retelling if it has accidents, and reaches empty country. The lowland is
// empty too, but a sea that's full of islands isn't much of a sea.
fn appeal(rug: Rug, survey: Survey, skids: [Skid]) -> F64 {
  var accidents = 0.0, solitude = 0.0
  for skid in skids {
    accidents += drama(skid.leg.ending)
    room = min(survey.solitude(skid.leg.to), distance(skid.leg.to, rug.lowland) - 200.0)
    solitude += min(room, 400.0) / F64(skids.size)
  }

  min(accidents, 3.6) + solitude / 100.0
}

table fulfills(ending: Ending, plan: Plan) -> Bool {
  :into_bone(_) | :collision => true
  :over_ruck(_) | :pass      => true
  _             | :anything  => true
  _             | _          => false
}

pub data Rehearsal { skids: List<Skid>, tangles: Int, appeal: F64 }

// Tries many flicks, and returns the best one that's clear to follow, or else the least tangled.
fn rehearse(edit rng: Rng, rug: Rug, resting: [Point], survey: Survey, plan: Plan) -> Rehearsal {
  claim result.tangles > 0 or avoid_passes(result.skids, survey.passes)

  targets: List<Point> = match plan {
    :collision => copy resting
    :pass => rug.rucks.map(ruck => ruck.middle())
    :anything => []
  }

  var best = Rehearsal { skids: [], tangles: Int.max_value(), appeal: 0.0 }, shortlisted = 0
  for _ in 0..plan.tries {
    flick = aim(edit rng, rug, resting.size, targets)
    skids = play_out(edit rng, rug, resting, flick)
    if not skids.any(skid => fulfills(skid.leg.ending, plan)) { continue }
    verdict = survey.judge(rug, skids, enough: max(best.tangles, 1))

    // A flick that reuses a pass still takes a place on the shortlist. Otherwise it would cost more
    // tries, and so change the rest of a seed's game, even where it would never have been chosen.
    if verdict.tight_spots == 0 { shortlisted += 1 }

    tangles = verdict.tangles()
    if tangles == 0 or tangles < best.tangles {
      rehearsal = Rehearsal { skids, tangles, appeal: appeal(rug, survey, skids) }
      if tangles < best.tangles or rehearsal.appeal > best.appeal { best = rehearsal }
    }

    if shortlisted >= plan.shortlist and best.tangles == 0 { break }
  }

  best
}

// Clear collisions and passes are too rare to turn up by luck, so each turn looks for one first.
// `resting` has the place of each bone that's already on the rug.
pub fn choose_flick(edit rng: Rng, rug: Rug, resting: [Point], survey: Survey) -> Rehearsal {
  ambition: Plan = if resting.size >= 2 and rng.chance(0.9) { :collision } else { :pass }
  ambitious = rehearse(edit rng, rug, resting, survey, ambition)
  if ambitious.tangles == 0 { return ambitious }
  rehearse(edit rng, rug, resting, survey, :anything)
}
