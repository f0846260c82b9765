// The family's game. Each turn flicks one new bone onto the rug.
import random { Rng }
import ./geometry { Point, angle_of }
import ./luck
import ./rug { Count, Player, Rug, lay_out }
import ./skid { Leg, Motion, Skid, play_out }

pub type Animal = horse | camel | sheep | goat

// `attempt` counts this player's flicks from 1. `legs` is the bone's whole road, including what it
// did when later bones struck it.
pub data Bone { player: Player, attempt: Int, start: Point, legs: List<Leg>, face: Animal }

pub fn Bone.place(self) -> Point {
  if @legs.last() is some(leg) { leg.to } else { @start }
}

pub fn Bone.leg_start(self, leg: Int) -> Point {
  if leg == 0 { @start } else { @legs[leg - 1].to }
}

pub data Game { seed: Int, rug: Rug, bones: List<Bone> }

// Chooses the face that a bone lands on. The bones are loaded in favor of whichever animals are
// scarce, because a country of nothing but sheep makes a dull map.
fn tumble(edit rng: Rng, bones: [Bone]) -> Animal {
  weights =
    Animal.all.map(animal => 1.0 / F64(1 + bones.count(bone => bone.face == animal)).powi(3))
  Animal.all[rng.weighted(weights) else panic("every weight is positive")]
}

fn aim(edit rng: Rng, rug: Rug, resting: [Point]) -> Motion {
  at = rug.anywhere_on_hem(edit rng)
  target = if resting.size > 0 and rng.chance(0.4) {
    luck.pick(edit rng, resting)
  } else {
    rug.anywhere(edit rng, 200.0)
  }

  Motion {
    bone: resting.size,
    at,
    heading: angle_of(target - at) + luck.between(edit rng, -0.3, 0.3),
    spin: luck.sign(edit rng) * luck.between(edit rng, 0.006, 0.03),
    reach: luck.between(edit rng, 450.0, 1500.0),
  }
}

// Adds the next player's bone to the game, and extends the road of each bone that its flick moved.
fn Game.record(edit self, edit rng: Rng, players: Count, skids: [Skid]) {
  turn = @bones.size
  face = tumble(edit rng, @bones)
  start = skids[0].from
  @bones.push(Bone { player: turn % players, attempt: turn / players + 1, start, legs: [], face })
  for skid in skids {
    @bones[skid.bone].legs.push(skid.leg)
    if skid.leg.ending is :into_bone(other) { @bones[other].face = tumble(edit rng, @bones) }
  }
}

pub fn play(seed: Int, players: Count, bones: Count) -> Game {
  claim result.bones.size == bones

  var rng = luck.stream(seed, :game)
  var game = Game { seed, rug: lay_out(seed, players, bones), bones: [] }
  for _ in 0..bones {
    resting = game.bones.map(bone => bone.place())
    flick = aim(edit rng, game.rug, resting)
    skids = play_out(edit rng, game.rug, resting, flick)
    game.record(edit rng, players, skids)
  }

  game
}
