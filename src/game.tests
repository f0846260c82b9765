import ./finger
import ./geometry { direction, distance, distance_to, point }
import ./rug { Ruck, hazard_radius, hem, ruck_radius }
import ./samples { Few, with_things }
import ./sea { is_at_sea }
import ./skid { stride }
import ./survey { herd_radius }

test "the players take turns" {
  turns = play(7, 3, 5).bones.map(bone => (bone.player, bone.attempt))
  expect turns == [(0, 1), (1, 1), (2, 1), (0, 2), (1, 2)]
}

test "every road runs from the hem to a rest, with no jumps" (seed: Int, players: Few, bones: Few) {
  game = play(seed, players, bones)
  for bone in game.bones {
    expect game.rug.distance_to_edge(bone.start) == hem
    expect bone.legs.last()?.ending == :at_rest
    for i, leg in bone.legs {
      // The longest step is the climb from the foot of a ruck to its pass.
      points = leg.points(bone.leg_start(i))
      for j in 1..points.size {
        expect distance(points[j - 1], points[j]) <= ruck_radius + stride
      }
    }
  }
}

test "a bone only moves again if another one strikes it" (seed: Int, bones: Few) {
  game = play(seed, 4, bones)
  for number, bone in game.bones {
    rests = bone.legs.filter(leg => leg.ending == :at_rest).map(leg => leg.to)
    blows = game.bones.flat_map(other => other.legs.filter(leg => leg.ending == :into_bone(number)))
    expect blows.size == rests.size - 1
    for rest in rests[..rests.size - 1] { expect blows.any(blow => blow.to == rest) }
  }
}

test "no herd is on another herd, or on another bone's road" (seed: Int, players: Few, bones: Few) {
  game = play(seed, players, bones)
  for i, bone in game.bones {
    for j, other in game.bones {
      if i == j { continue }
      expect distance(bone.place(), other.place()) > 2.0 * herd_radius + 50.0
      for k, leg in other.legs {
        expect distance_to(leg.points(other.leg_start(k)), bone.place()) > herd_radius
      }
    }
  }
}

fn expect_clear_roads(game: Game) {
  expect finger.faults(game) == []
  expect game.tangled_turns == []
}

test "every road is clear to follow" (seed: Int, players: Few, bones: Few) {
  expect_clear_roads(play(seed, players, bones))
}

test "every road is clear to follow in a large game or a large family" {
  set_time_limit(120s)
  (seed, players, bones) = each((1, 1, 13), (2, 6, 24), (3, 4, 45), (4, 20, 20), (5, 30, 3))
  expect_clear_roads(play(seed, players, bones))
}

test "the wild flick doesn't loop over the bowl, or close its loop at a slant" {
  (seed, players, bones) = each((2614, 4, 3), (2321, 7, 5), (53749, 1, 1), (56147, 3, 1))
  expect_clear_roads(play(seed, players, bones))
}

test "two roads that climb a range at one bend don't merge at its pass" {
  set_time_limit(120s)
  expect_clear_roads(play(11794, 5, 16))
}

// Every bone that climbs the outside of a bend comes to the same point on the spine, so a sharp one
// makes that common. This one turns by 60 degrees, which is three times what a real ruck can.
test "every road is clear to follow over a range with a sharp bend" (seed: Int) {
  set_time_limit(120s)
  spine: List<Point> = [point(874.0, 675.0), point(900.0, 720.0), point(874.0, 765.0)]
  rucks: List<Ruck> = [Ruck { spine, origin: :stock(:knee), culprit: 0 }]
  rug = Rug { length: 1440.0, lowland: point(300.0, 300.0), hazards: [], rucks }
  var game = Game { seed, rug, bones: [] }, survey = Survey.new(), rng = luck.stream(seed, :game)
  for _ in 0..3 { game.take_turn(edit rng, edit survey, 1) }
  expect_clear_roads(game)
}

test "a road may graze the foot of a range" { expect_clear_roads(play(2434, 3, 7)) }

test "a turn with no clear flick still plays a bone, and is noted" {
  set_time_limit(120s)

  // No herd has room to graze on a strip this narrow. The ruck is only something to aim at.
  ruck = Ruck { spine: [point(0.0, 0.0)], origin: :stock(:knee), culprit: 0 }
  rug = Rug { length: 150.0, lowland: point(900.0, 75.0), hazards: [], rucks: [ruck] }
  var game = Game { seed: 1, rug, bones: [] }, survey = Survey.new(), rng = luck.stream(1, :game)
  game.take_turn(edit rng, edit survey, 1)
  expect game.tangled_turns == [0]
  expect game.bones.size == 1 and game.bones[0].legs.last()?.ending == :at_rest
}

test "a ricochet or a pass is at the very thing that the game records" (
  seed: Int,
  players: Few,
  bones: Few,
) {
  game = play(seed, players, bones)
  for leg in game.bones.flat_map(bone => copy bone.legs) {
    // A bone turns back within one stride of what it hits.
    match leg.ending {
      :off_hem => expect game.rug.distance_to_edge(leg.to) < hem + stride
      :off_ruck(i) => expect distance_to(game.rug.rucks[i].spine, leg.to) < ruck_radius + stride
      :over_ruck(i) => expect distance_to(game.rug.rucks[i].spine, leg.to) < 0.001
      :off_hazard(i) => expect distance(game.rug.hazards[i].at, leg.to) < hazard_radius + stride
      :into_bone(_) | :into_tea | :at_rest => {}  // These have tests of their own.
    }
  }
}

test "two herds keep their distance even if their roads are far apart" {
  places = play(3255, 1, 12).bones.map(bone => bone.place())
  for i, at in places {
    expect places[..i].all(other => distance(at, other) > 2.0 * herd_radius + 50.0)
  }
}

test "the last flick upsets the tea, and no other does" (seed: Int, players: Few, bones: Few) {
  game = play(seed, players, bones)
  for number, bone in game.bones {
    expect bone.legs.count(leg => leg.ending == :into_tea)
      == if number == bones - 1 { 1 } else { 0 }
  }

  wild = game.bones[bones - 1]
  expect distance(wild.legs[0].to, game.rug.tea()).is_near(hazard_radius, 0.001)
  expect wild.legs[0].bends.all(at => game.rug.distance_to_edge(at) > 0.0)
}

test "camels are marooned in an inland sea, and other herds are dry" (
  seed: Int,
  players: Few,
  bones: Few,
) {
  game = play(seed, players, bones)
  expect game.bones.any(bone => bone.is_marooned)
  for ring in game.coast { expect ring.all(at => game.rug.distance_to_edge(at) > 0.0) }
  for bone in game.bones {
    expect is_at_sea(game.coast, bone.place()) == bone.is_marooned
    if not bone.is_marooned { continue }

    expect bone.face == :camel
    for step in 0..63 {
      offshore = bone.place() + direction(F64(step) / 10.0) * (herd_radius + 20.0)
      expect is_at_sea(game.coast, offshore)
    }
  }
}

test "the seed decides the game" {
  expect play(3, 4, 9) == play(3, 4, 9)
  expect play(3, 4, 9).bones != play(4, 4, 9).bones
}

test "whoever upsets the tea, the same game is played in the same order" (
  seed: Int,
  players: Few,
  bones: Few,
  choice: u8,
) {
  who = Int(choice) % players
  (stock, game) = (play(seed, players, bones), play(seed, players, bones, Household { tea: who }))
  expect game.bones[bones - 1].player == who
  for i in 1..bones {
    expect game.bones[i].player == (game.bones[i - 1].player + 1) % players
  }

  for i, bone in game.bones {
    expect Bone { ..bone, player: i % players } == stock.bones[i]
  }

  expect game.rug == stock.rug and game.coast == stock.coast
}

test "just the players who flick between the first bone and the last could found a town" (
  seed: Int,
  players: Few,
  bones: Few,
  choice: u8?,
) {
  set_time_limit(120s)
  home = Household { tea: choice.map(number => Int(number) % players) }
  game = play(seed, players, bones, home)
  blows = game.bones.flat_map(bone => bone.legs.filter(leg => leg.ending is :into_bone(_)))
  for who in 0..players {
    has_middle_flick = bones > 2 and game.bones[1..bones - 1].any(bone => bone.player == who)
    expect could_found_town(who, players, bones, home) == has_middle_flick
    expect has_middle_flick or not blows.any(leg => game.flicker(leg) == who)
  }
}

test "every road is clear to follow among eight things" (seed: Int, players: Few, bones: Few) {
  set_time_limit(120s)
  expect_clear_roads(play(seed, players, bones, with_things(8)))
}

test "bones bounce off further things" {
  game = play(1, 4, 9, with_things(8))
  expect game.bones.any(bone => bone.legs.any(leg => leg.ending is :off_hazard(i) and i >= 4))
}
