// The family's game. Each turn flicks one new bone onto the rug.
import random { Rng }
import ./geometry { Point, angle_of }
import ./luck
import ./rug { Count, Player, Rug, lay_out }
import ./sea { Spill }
import ./skid { Ending, Leg, Motion, Skid, play_out }
import ./survey { Survey }
import ./wild_flick

// A turn is rehearsed until it has this many clear flicks to choose from, or runs out of tries.
const shortlist = 14
const max_rehearsals = 20_000

pub type Animal = horse | camel | sheep | goat

// `attempt` counts this player's flicks from 1. `legs` is the bone's whole road, including what it
// did when later bones struck it.
pub data Bone {
  player: Player,
  attempt: Int,
  start: Point,
  legs: List<Leg>,
  face: Animal,
  is_marooned: Bool = false,
}

pub fn Bone.place(self) -> Point {
  if @legs.last() is some(leg) { leg.to } else { @start }
}

pub fn Bone.leg_start(self, leg: Int) -> Point {
  if leg == 0 { @start } else { @legs[leg - 1].to }
}

pub data Game { seed: Int, rug: Rug, bones: List<Bone>, coast: List<List<Point>> = [] }

// Chooses the face that a bone lands on. The bones are loaded in favor of whichever animals are
// scarce, because a country of nothing but sheep makes a dull map.
fn tumble(edit rng: Rng, bones: [Bone]) -> Animal {
  weights =
    Animal.all.map(animal => 1.0 / F64(1 + bones.count(bone => bone.face == animal)).powi(3))
  Animal.all[rng.weighted(weights) else panic("every weight is positive")]
}

fn aim(edit rng: Rng, rug: Rug, resting: [Point]) -> Motion {
  at = rug.anywhere_on_hem(edit rng)
  target = if resting.size > 0 and rng.chance(0.4) {
    luck.pick(edit rng, resting)
  } else {
    rug.anywhere(edit rng, 200.0)
  }

  Motion {
    bone: resting.size,
    at,
    heading: angle_of(target - at) + luck.between(edit rng, -0.3, 0.3),
    spin: luck.sign(edit rng) * luck.between(edit rng, 0.006, 0.03),
    reach: luck.between(edit rng, 450.0, 1500.0),
  }
}

table drama(ending: Ending) -> F64 {
  :into_bone(_)         => 2.2
  :over_ruck(_)         => 1.8
  :off_hazard(_)        => 2.0
  :off_ruck(_)          => 0.9
  :off_hem              => 0.7
  :into_tea or :at_rest => 0.0
}

// A flick is worth retelling if it has accidents, and reaches empty country.
fn appeal(survey: Survey, skids: [Skid]) -> F64 {
  var accidents = 0.0, solitude = 0.0
  for skid in skids {
    accidents += drama(skid.leg.ending)
    solitude += min(survey.solitude(skid.leg.to), 400.0) / F64(skids.size)
  }

  min(accidents, 4.5) + solitude / 100.0
}

// Tries many flicks, and returns the skids of the best one that's clear to follow. If none is, it
// settles for the least tangled.
fn Game.rehearse(self, edit rng: Rng, survey: Survey) -> List<Skid> {
  resting = @bones.map(bone => bone.place())
  var best = List<Skid>(), best_tangles = Int.max_value(), best_appeal = 0.0, clear_flicks = 0
  for _ in 0..max_rehearsals {
    flick = aim(edit rng, @rug, resting)
    skids = play_out(edit rng, @rug, resting, flick)
    tangles = survey.count_tangles(@rug, skids, enough: max(best_tangles, 1))
    if tangles > 0 and tangles >= best_tangles { continue }

    score = appeal(survey, skids)
    if tangles < best_tangles or score > best_appeal {
      best = skids
      best_tangles = tangles
      best_appeal = score
    }

    if tangles == 0 { clear_flicks += 1 }
    if clear_flicks == shortlist { break }
  }

  best
}

// Adds the next player's bone to the game, and extends the road of each bone that its flick moved.
fn Game.record(edit self, edit rng: Rng, players: Count, skids: [Skid]) {
  turn = @bones.size
  face = tumble(edit rng, @bones)
  start = skids[0].from
  @bones.push(Bone { player: turn % players, attempt: turn / players + 1, start, legs: [], face })
  for skid in skids {
    @bones[skid.bone].legs.push(skid.leg)
    if skid.leg.ending is :into_bone(other) { @bones[other].face = tumble(edit rng, @bones) }
  }
}

// The tea rolls each bone that it reaches onto its camel side, and it always reaches the wild one.
fn Game.upset_tea(edit self) {
  spill = Spill.new(@seed, @rug)
  wild = @bones.size - 1
  for number, edit bone in @bones {
    bone.is_marooned = number == wild or spill.reaches(@rug, bone.place())
    if bone.is_marooned { bone.face = :camel }
  }

  islands = @bones.filter(bone => bone.is_marooned).map(bone => bone.place())
  pastures = @bones.filter(bone => not bone.is_marooned).map(bone => bone.place())
  @coast = spill.coast(@rug, islands, pastures)
}

pub fn play(seed: Int, players: Count, bones: Count) -> Game {
  claim result.bones.size == bones

  var rng = luck.stream(seed, :game)
  var game = Game { seed, rug: lay_out(seed, players, bones), bones: [] }

  // The wild flick comes last, but it's surveyed first, so that the others keep out of its way.
  wild_skids = wild_flick.plan(edit rng, game.rug, bones - 1)
  var survey = Survey.new()
  survey.add(wild_skids)
  for _ in 1..bones {
    skids = game.rehearse(edit rng, survey)
    survey.add(skids)
    game.record(edit rng, players, skids)
  }

  game.record(edit rng, players, wild_skids)
  game.upset_tea()
  game
}
