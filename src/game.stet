// The record of the family's game. Each turn flicks one new bone onto the rug.
import random { Rng }
import ./geometry { Point, distance }
import ./household { Household }
import ./luck
import ./passes { are_all_listed, have_own_passes, is_listed, is_new_pass, open_new_passes }
import ./rehearsal { choose_flick }
import ./rug { Count, Player, Rug, is_lived_in, lay_out }
import ./sea { Spill }
import ./skid { Leg, Skid }
import ./survey { Survey }
import ./wild_flick

pub table Animal | plural: Str {
  horse          | "horses"
  camel          | "camels"
  sheep          | "sheep"
  goat           | "goats"
}

// `attempt` counts this player's flicks from 1. `legs` is the bone's whole road, including what it
// did when later bones struck it.
pub data Bone {
  player: Player,
  attempt: Int,
  start: Point,
  legs: List<Leg>,
  face: Animal,
  is_marooned: Bool = false,
}

pub fn Bone.place(self) -> Point {
  if @legs.last() is some(leg) { leg.to } else { @start }
}

pub fn Bone.leg_start(self, leg: Int) -> Point {
  if leg == 0 { @start } else { @legs[leg - 1].to }
}

pub data Game {
  seed: Int,
  rug: Rug,
  bones: List<Bone>,
  starter: Player = 0,
  coast: List<List<Point>> = [],
  tangled_turns: List<Int> = [],  // These found no clear flick, and settled for the least tangled.
}

// Returns the player whose flick sent a bone along this leg, however many bones passed it on.
pub fn Game.flicker(self, leg: Leg) -> Player { @bones[leg.turn].player }

// Chooses the face that a bone lands on. The bones are loaded in favor of whichever animals are
// scarce outside the lowland, because a country of nothing but sheep makes a dull map. Camels get
// less help, since the tea will make more.
fn Game.tumble(self, edit rng: Rng) -> Animal {
  upland =
    @bones.filter(bone => distance(bone.place(), @rug.lowland) > 300.0).map(bone => bone.face)
  weights = Animal.all.map(animal => {
    plenty = upland.count(face => face == animal) + if animal is :camel { 2 } else { 1 }
    1.0 / F64(plenty).powi(5)
  })

  Animal.all[rng.weighted(weights) else panic("every weight is positive")]
}

spec fn are_in_turn(bones: [Bone], players: Count, starter: Player) -> Bool {
  every turn in 0..bones.size { bones[turn].player == (starter + turn) % players }
}

// Adds the next player's bone to the game, and extends the road of each bone that its flick moved.
fn Game.record(edit self, edit rng: Rng, players: Count, skids: [Skid]) {
  // Each leg is put down to the turn that's being played, and so to the player whose turn it is.
  proved require every skid in skids { skid.leg.turn == @bones.size }
  claim if are_in_turn(old @bones, players, @starter) { are_in_turn(@bones, players, @starter) }

  claim if have_own_passes(old @bones, @tangled_turns)
      and (@tangled_turns.has(old @bones.size) or open_new_passes(skids, old @bones)) {
    have_own_passes(@bones, @tangled_turns)
  }

  claim every spots: [Point] {
    if are_all_listed(old @bones, spots) and every skid in skids { is_listed(skid.leg, spots) } {
      are_all_listed(@bones, spots)
    }
  }

  claim @bones.size == old @bones.size + 1 and identical(@rug, old @rug)
  claim if skids[0].bone == old @bones.size {
    @bones[old @bones.size].legs.first()?.ending == skids[0].leg.ending
  }

  turn = @bones.size
  spec is_sound = have_own_passes(@bones, @tangled_turns)
    and (@tangled_turns.has(turn) or open_new_passes(skids, @bones))
  face = @tumble(edit rng)
  start = skids[0].from
  player = (@starter + turn) % players
  @bones.push(Bone { player, attempt: turn / players + 1, start, legs: [], face })
  for i, skid in skids {
    invariant if skids[0].bone == turn {
      @bones[turn].legs.first()?.ending == if i == 0 { none } else { some(skids[0].leg.ending) }
    }

    invariant if is_sound { have_own_passes(@bones, @tangled_turns) }
    invariant if is_sound and not @tangled_turns.has(turn) {
      every j in i..skids.size { is_new_pass(skids[j].leg, @bones) }
    }

    @bones[skid.bone].legs.push(skid.leg)
    if skid.leg.ending is :into_bone(other) { @bones[other].face = @tumble(edit rng) }
  }
}

fn Game.take_turn(edit self, edit rng: Rng, edit survey: Survey, players: Count) {
  claim @bones.size == old @bones.size + 1 and identical(@rug, old @rug)
  claim if are_in_turn(old @bones, players, @starter) { are_in_turn(@bones, players, @starter) }
  claim if have_own_passes(old @bones, old @tangled_turns)
      and are_all_listed(old @bones, old survey.passes) {
    have_own_passes(@bones, @tangled_turns) and are_all_listed(@bones, survey.passes)
  }

  claim any choose_flick(_, _, _, _) returned chosen {
    @tangled_turns
      == if chosen.tangles > 0 {
        old @tangled_turns + [old @bones.size]
      } else {
        old @tangled_turns
      }
  }

  flick = choose_flick(edit rng, @rug, @bones.map(bone => bone.place()), survey)
  if flick.tangles > 0 { @tangled_turns.push(@bones.size) }
  survey.add(flick.skids)
  @record(edit rng, players, flick.skids)
}

// The tea rolls each bone that it reaches onto its camel side, and it always reaches the wild one.
fn Game.upset_tea(edit self) {
  require @bones.size >= 1
  claim @bones.size == old @bones.size and @bones[@bones.size - 1].is_marooned
  claim every i in 0..@bones.size { identical(@bones[i].legs, (old @bones)[i].legs) }
  claim every i in 0..@bones.size { @bones[i].player == (old @bones)[i].player }
  claim every bone in @bones {
    if bone.is_marooned { bone.face is :camel }
  }

  spill = Spill.new(@seed, @rug)
  wild = @bones.size - 1
  for number, edit bone in @bones {
    bone.is_marooned = number == wild or spill.reaches(@rug, bone.place())
    if bone.is_marooned { bone.face = :camel }
  }

  islands = @bones.filter(bone => bone.is_marooned).map(bone => bone.place())
  pastures = @bones.filter(bone => not bone.is_marooned).map(bone => bone.place())
  @coast = spill.coast(@rug, islands, pastures)
}

fn starter_for(players: Count, bones: Count, home: Household) -> Player {
  if home.tea is some(who) { (who - (bones - 1)).floor_mod(players) } else { 0 }
}

// The first flick has no bone to hit, and the last is wild, so only one between can found a town.
pub fn could_found_town(who: Player, players: Count, bones: Count, home: Household) -> Bool {
  starter = starter_for(players, bones, home)
  for turn in 1..bones - 1 {
    if (starter + turn) % players == who { return true }
  }

  false
}

pub fn play(seed: Int, players: Count, bones: Count, home: Household = Household {}) -> Game
    uses nothing {
  claim result.bones.size == bones
  claim are_in_turn(result.bones, players, result.starter)
  claim match home.tea {
    some(who) => if 0 <= who < players { result.bones[bones - 1].player == who }
    none => result.starter == 0
  }

  claim result.bones[bones - 1].legs.first()?.ending == :into_tea
  claim result.bones[bones - 1].is_marooned
  claim every bone in result.bones {
    if bone.is_marooned { bone.face is :camel }
  }

  claim every player in 0..players { result.rug.rucks.any(ruck => ruck.culprit == player) }
  claim is_lived_in(result.rug, players, home)
  claim have_own_passes(result.bones, result.tangled_turns)

  var rng = luck.stream(seed, :game)
  starter = starter_for(players, bones, home)
  var game = Game { seed, rug: lay_out(seed, players, bones, home), bones: [], starter }

  // The wild flick comes last, but it's surveyed first, so that the others keep out of its way.
  wild_skids = wild_flick.plan(edit rng, game.rug, bones - 1)
  var survey = Survey.new()
  survey.add(wild_skids)
  for turn in 0..bones - 1 {
    invariant game.bones.size == turn and are_in_turn(game.bones, players, starter)

    game.take_turn(edit rng, edit survey, players)
  }

  game.record(edit rng, players, wild_skids)
  game.upset_tea()
  game
}
