// The family's game. Each turn flicks one new bone onto the rug.
import random { Rng }
import ./geometry { Point, angle_of, distance }
import ./household { Household }
import ./luck
import ./rug { Count, Player, Rug, is_lived_in, lay_out }
import ./sea { Spill }
import ./skid { Ending, Leg, Motion, Skid, play_out }
import ./survey { Survey }
import ./wild_flick

// A turn is rehearsed until it has a shortlist of clear flicks, or runs out of tries.
table Plan  | shortlist: Int | tries: Int {
  collision | 4              | 3000
  pass      | 4              | 1000
  anything  | 14             | 20_000
}

pub table Animal | plural: Str {
  horse          | "horses"
  camel          | "camels"
  sheep          | "sheep"
  goat           | "goats"
}

// `attempt` counts this player's flicks from 1. `legs` is the bone's whole road, including what it
// did when later bones struck it.
pub data Bone {
  player: Player,
  attempt: Int,
  start: Point,
  legs: List<Leg>,
  face: Animal,
  is_marooned: Bool = false,
}

pub fn Bone.place(self) -> Point {
  if @legs.last() is some(leg) { leg.to } else { @start }
}

pub fn Bone.leg_start(self, leg: Int) -> Point {
  if leg == 0 { @start } else { @legs[leg - 1].to }
}

pub data Game {
  seed: Int,
  rug: Rug,
  bones: List<Bone>,
  starter: Player = 0,
  coast: List<List<Point>> = [],
  tangled_turns: List<Int> = [],  // These found no clear flick, and settled for the least tangled.
}

// Returns the player whose flick sent a bone along this leg, however many bones passed it on.
pub fn Game.flicker(self, leg: Leg) -> Player { @bones[leg.turn].player }

// Chooses the face that a bone lands on. The bones are loaded in favor of whichever animals are
// scarce outside the lowland, because a country of nothing but sheep makes a dull map. Camels get
// less help, since the tea will make more.
fn Game.tumble(self, edit rng: Rng) -> Animal {
  upland =
    @bones.filter(bone => distance(bone.place(), @rug.lowland) > 300.0).map(bone => bone.face)
  weights = Animal.all.map(animal => {
    plenty = upland.count(face => face == animal) + if animal is :camel { 2 } else { 1 }
    1.0 / F64(plenty).powi(5)
  })

  Animal.all[rng.weighted(weights) else panic("every weight is positive")]
}

// A good place to flick from faces the target, at a comfortable distance.
fn vantage(rug: Rug, at: Point, target: Point) -> F64 {
  squareness = (target - at).normalize_or_zero().dot(rug.inward_from(at))
  3000.0 * min(squareness, 0.5) - max((distance(at, target) - 600.0).abs(), 300.0)
}

// Flicks hard at one of the `targets`, or anywhere if there are none.
fn aim(edit rng: Rng, rug: Rug, bone: Int, targets: [Point]) -> Motion {
  target = if targets.is_empty() {
    rug.anywhere(edit rng, 200.0)
  } else {
    luck.pick(edit rng, targets)
  }

  at = luck.best_of(
    edit rng,
    1 + (rug.length / 700.0).to_int_clamped(),
    (edit dice) => rug.anywhere_on_hem(edit dice),
    at => vantage(rug, at, target),
  )
  shortest = if targets.is_empty() { 450.0 } else { distance(at, target) + 300.0 }
  Motion {
    bone,
    at,
    heading: angle_of(target - at) + luck.between(edit rng, -0.5, 0.5),
    spin: luck.sign(edit rng) * luck.between(edit rng, 0.006, 0.03),
    reach: shortest + luck.between(edit rng, 0.0, 800.0),
  }
}

table drama(ending: Ending) -> F64 {
  :into_bone(_)         => 2.2
  :over_ruck(_)         => 1.8
  :off_hazard(_)        => 2.0
  :off_ruck(_)          => 0.9
  :off_hem              => 0.7
  :into_tea or :at_rest => 0.0
}

// A flick is worth retelling if it has accidents, and reaches empty country. The lowland is
// empty too, but a sea that's full of islands isn't much of a sea.
fn appeal(rug: Rug, survey: Survey, skids: [Skid]) -> F64 {
  var accidents = 0.0, solitude = 0.0
  for skid in skids {
    accidents += drama(skid.leg.ending)
    room = min(survey.solitude(skid.leg.to), distance(skid.leg.to, rug.lowland) - 200.0)
    solitude += min(room, 400.0) / F64(skids.size)
  }

  min(accidents, 3.6) + solitude / 100.0
}

table fulfills(ending: Ending, plan: Plan) -> Bool {
  :into_bone(_) | :collision => true
  :over_ruck(_) | :pass      => true
  _             | :anything  => true
  _             | _          => false
}

spec fn share_a_pass(a: Leg, b: Leg) -> Bool {
  a.ending is :over_ruck(_) and b.ending is :over_ruck(_) and a.to == b.to
}

// No two passes are at one spot, unless one of them was opened on a tangled turn.
spec fn have_own_passes(bones: [Bone], tangled_turns: [Int]) -> Bool {
  every i in 0..bones.size, j in 0..bones.size {
    every m, a in bones[i].legs {
      every n, b in bones[j].legs {
        if share_a_pass(a, b) {
          (i == j and m == n) or tangled_turns.has(a.turn) or tangled_turns.has(b.turn)
        }
      }
    }
  }
}

spec fn is_new_pass(leg: Leg, bones: [Bone]) -> Bool {
  every bone in bones {
    every other in bone.legs { not share_a_pass(leg, other) }
  }
}

spec fn open_new_passes(skids: [Skid], bones: [Bone]) -> Bool {
  every i in 0..skids.size {
    is_new_pass(skids[i].leg, bones)
      and every j in 0..i { not share_a_pass(skids[i].leg, skids[j].leg) }
  }
}

// Every bone that climbs the outside of a bend comes to the very same point on the spine, which the
// survey takes for a junction.
fn Game.reuses_pass(self, skids: [Skid]) -> Bool {
  claim result or open_new_passes(skids, @bones)

  for i, skid in skids {
    if skid.leg.ending is not :over_ruck(_) { continue }
    if skids[..i].any(earlier => earlier.leg.has_pass_at(skid.leg.to)) { return true }
    if @bones.any(bone => bone.legs.any(leg => leg.has_pass_at(skid.leg.to))) { return true }
  }

  false
}

data Rehearsal { skids: List<Skid>, tangles: Int, appeal: F64 }

// Tries many flicks, and returns the best one that's clear to follow, or else the least tangled.
fn Game.rehearse(self, edit rng: Rng, survey: Survey, plan: Plan) -> Rehearsal {
  claim result.tangles > 0 or open_new_passes(result.skids, @bones)

  resting = @bones.map(bone => bone.place())
  targets: List<Point> = match plan {
    :collision => copy resting
    :pass => @rug.rucks.map(ruck => ruck.middle())
    :anything => []
  }

  var best = Rehearsal { skids: [], tangles: Int.max_value(), appeal: 0.0 }, shortlisted = 0
  for _ in 0..plan.tries {
    flick = aim(edit rng, @rug, resting.size, targets)
    skids = play_out(edit rng, @rug, resting, flick)
    if not skids.any(skid => fulfills(skid.leg.ending, plan)) { continue }
    var tangles = survey.count_tangles(@rug, skids, enough: max(best.tangles, 1))
    if tangles > 0 and tangles >= best.tangles { continue }

    // A flick that reuses a pass still takes a place on the shortlist. Otherwise it would cost more
    // tries, and so change the rest of a seed's game, even where it would never have been chosen.
    if tangles == 0 { shortlisted += 1 }
    if @reuses_pass(skids) { tangles += 1 }

    rehearsal = Rehearsal { skids, tangles, appeal: appeal(@rug, survey, skids) }
    if tangles < best.tangles or (tangles == 0 and rehearsal.appeal > best.appeal) {
      best = rehearsal
    }

    if shortlisted >= plan.shortlist and best.tangles == 0 { break }
  }

  best
}

// Clear collisions and passes are too rare to turn up by luck, so each turn looks for one first.
fn Game.choose_flick(self, edit rng: Rng, survey: Survey) -> Rehearsal {
  ambition: Plan = if @bones.size >= 2 and rng.chance(0.9) { :collision } else { :pass }
  ambitious = @rehearse(edit rng, survey, ambition)
  if ambitious.tangles == 0 { ambitious } else { @rehearse(edit rng, survey, :anything) }
}

spec fn are_in_turn(bones: [Bone], players: Count, starter: Player) -> Bool {
  every turn in 0..bones.size { bones[turn].player == (starter + turn) % players }
}

// Adds the next player's bone to the game, and extends the road of each bone that its flick moved.
fn Game.record(edit self, edit rng: Rng, players: Count, skids: [Skid]) {
  // Each leg is put down to the turn that's being played, and so to the player whose turn it is.
  proved require every skid in skids { skid.leg.turn == @bones.size }
  claim if are_in_turn(old @bones, players, @starter) { are_in_turn(@bones, players, @starter) }

  claim if have_own_passes(old @bones, @tangled_turns)
      and (@tangled_turns.has(old @bones.size) or open_new_passes(skids, old @bones)) {
    have_own_passes(@bones, @tangled_turns)
  }

  claim @bones.size == old @bones.size + 1 and identical(@rug, old @rug)
  claim if skids[0].bone == old @bones.size {
    @bones[old @bones.size].legs.first()?.ending == skids[0].leg.ending
  }

  turn = @bones.size
  spec is_sound = have_own_passes(@bones, @tangled_turns)
    and (@tangled_turns.has(turn) or open_new_passes(skids, @bones))
  face = @tumble(edit rng)
  start = skids[0].from
  player = (@starter + turn) % players
  @bones.push(Bone { player, attempt: turn / players + 1, start, legs: [], face })
  for i, skid in skids {
    invariant if skids[0].bone == turn {
      @bones[turn].legs.first()?.ending == if i == 0 { none } else { some(skids[0].leg.ending) }
    }

    invariant if is_sound { have_own_passes(@bones, @tangled_turns) }
    invariant if is_sound and not @tangled_turns.has(turn) {
      every j in i..skids.size { is_new_pass(skids[j].leg, @bones) }
    }

    @bones[skid.bone].legs.push(skid.leg)
    if skid.leg.ending is :into_bone(other) { @bones[other].face = @tumble(edit rng) }
  }
}

fn Game.take_turn(edit self, edit rng: Rng, edit survey: Survey, players: Count) {
  claim @bones.size == old @bones.size + 1 and identical(@rug, old @rug)
  claim if are_in_turn(old @bones, players, @starter) { are_in_turn(@bones, players, @starter) }
  claim if have_own_passes(old @bones, old @tangled_turns) {
    have_own_passes(@bones, @tangled_turns)
  }

  claim any Game.choose_flick(_, _, _) returned chosen {
    @tangled_turns
      == if chosen.tangles > 0 {
        old @tangled_turns + [old @bones.size]
      } else {
        old @tangled_turns
      }
  }

  flick = @choose_flick(edit rng, survey)
  if flick.tangles > 0 { @tangled_turns.push(@bones.size) }
  survey.add(flick.skids)
  @record(edit rng, players, flick.skids)
}

// The tea rolls each bone that it reaches onto its camel side, and it always reaches the wild one.
fn Game.upset_tea(edit self) {
  require @bones.size >= 1
  claim @bones.size == old @bones.size and @bones[@bones.size - 1].is_marooned
  claim every i in 0..@bones.size { identical(@bones[i].legs, (old @bones)[i].legs) }
  claim every i in 0..@bones.size { @bones[i].player == (old @bones)[i].player }
  claim every bone in @bones {
    if bone.is_marooned { bone.face is :camel }
  }

  spill = Spill.new(@seed, @rug)
  wild = @bones.size - 1
  for number, edit bone in @bones {
    bone.is_marooned = number == wild or spill.reaches(@rug, bone.place())
    if bone.is_marooned { bone.face = :camel }
  }

  islands = @bones.filter(bone => bone.is_marooned).map(bone => bone.place())
  pastures = @bones.filter(bone => not bone.is_marooned).map(bone => bone.place())
  @coast = spill.coast(@rug, islands, pastures)
}

fn starter_for(players: Count, bones: Count, home: Household) -> Player {
  if home.tea is some(who) { (who - (bones - 1)).floor_mod(players) } else { 0 }
}

// The first flick has no bone to hit, and the last is wild, so only one between can found a town.
pub fn could_found_town(who: Player, players: Count, bones: Count, home: Household) -> Bool {
  starter = starter_for(players, bones, home)
  for turn in 1..bones - 1 {
    if (starter + turn) % players == who { return true }
  }

  false
}

pub fn play(seed: Int, players: Count, bones: Count, home: Household = Household {}) -> Game
    uses nothing {
  claim result.bones.size == bones
  claim are_in_turn(result.bones, players, result.starter)
  claim match home.tea {
    some(who) => if 0 <= who < players { result.bones[bones - 1].player == who }
    none => result.starter == 0
  }

  claim result.bones[bones - 1].legs.first()?.ending == :into_tea
  claim result.bones[bones - 1].is_marooned
  claim every bone in result.bones {
    if bone.is_marooned { bone.face is :camel }
  }

  claim every player in 0..players { result.rug.rucks.any(ruck => ruck.culprit == player) }
  claim is_lived_in(result.rug, players, home)
  claim have_own_passes(result.bones, result.tangled_turns)

  var rng = luck.stream(seed, :game)
  starter = starter_for(players, bones, home)
  var game = Game { seed, rug: lay_out(seed, players, bones, home), bones: [], starter }

  // The wild flick comes last, but it's surveyed first, so that the others keep out of its way.
  wild_skids = wild_flick.plan(edit rng, game.rug, bones - 1)
  var survey = Survey.new()
  survey.add(wild_skids)
  for turn in 0..bones - 1 {
    invariant game.bones.size == turn and are_in_turn(game.bones, players, starter)

    game.take_turn(edit rng, edit survey, players)
  }

  game.record(edit rng, players, wild_skids)
  game.upset_tea()
  game
}
