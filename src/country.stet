// Reads the finished game as geography.
import ./game { Animal, Bone, Game }
import ./geometry { Point }
import ./rug { Player }

pub data Herd { animal: Animal, at: Point }

// The end of one leg of one bone's road.
pub data Event { bone: Int, leg: Int }

pub fn Event.struck_bone(self, game: Game) -> Int {
  :into_bone(other) =
    game.bones[@bone].legs[@leg].ending else panic("a town comes from a collision")
  other
}

pub fn Event.crossed_ruck(self, game: Game) -> Int {
  :over_ruck(ruck) = game.bones[@bone].legs[@leg].ending else panic("a pass comes from a crossing")
  ruck
}

// What a landmark is, and where to find its cause in the game.
pub type Feature =
  | sea(Event)
  | road(bone: Int)
  | town(Event)
  | pass(Event)
  | range(ruck: Int)
  | hazard(hazard: Int)

pub data Landmark { feature: Feature, at: Point, culprit: Player }

pub fn herds(game: Game) -> List<Herd> {
  claim result.size == game.bones.size
  claim every i in 0..result.size {
    result[i].animal == game.bones[i].face and identical(result[i].at, game.bones[i].place())
  }

  game.bones.map(bone => Herd { animal: bone.face, at: bone.place() })
}

// Returns the landmark that this event leaves, unless it's just a ricochet or a rest.
fn landmark_of(bone: Bone, event: Event, lowland: Point) -> Landmark? {
  leg = bone.legs[event.leg]
  match leg.ending {
    :into_tea => Landmark { feature: :sea(event), at: lowland, culprit: bone.player }
    :into_bone(_) => Landmark { feature: :town(event), at: leg.to, culprit: bone.player }
    :over_ruck(_) => Landmark { feature: :pass(event), at: leg.to, culprit: bone.player }
    :off_hem | :off_ruck(_) | :off_hazard(_) | :at_rest => none
  }
}

spec fn happened(game: Game, event: Event, culprit: Player) -> Bool {
  0 <= event.bone < game.bones.size
    and 0 <= event.leg < game.bones[event.bone].legs.size
    and game.bones[event.bone].player == culprit
}

// The thing that this landmark records did happen, and the culprit did it. A town or a pass is on
// the very spot.
spec fn has_cause(game: Game, landmark: Landmark) -> Bool {
  culprit = landmark.culprit
  match landmark.feature {
    :sea(e) => happened(game, e, culprit) and game.bones[e.bone].legs[e.leg].ending is :into_tea
    :town(e) => happened(game, e, culprit)
      and game.bones[e.bone].legs[e.leg].ending is :into_bone(_)
      and identical(game.bones[e.bone].legs[e.leg].to, landmark.at)
    :pass(e) => happened(game, e, culprit)
      and game.bones[e.bone].legs[e.leg].ending is :over_ruck(_)
      and identical(game.bones[e.bone].legs[e.leg].to, landmark.at)
    :road(i) => 0 <= i < game.bones.size and game.bones[i].player == culprit
    :range(i) => 0 <= i < game.rug.rucks.size and game.rug.rucks[i].culprit == culprit
    :hazard(i) => 0 <= i < game.rug.hazards.size and game.rug.hazards[i].culprit == culprit
  }
}

// A road counts as being at its herd, which is where its name is printed.
pub fn landmarks(game: Game) -> List<Landmark> {
  claim every landmark in result { has_cause(game, landmark) }

  // `play` claims that every player makes a ruck, so this blames them all.
  claim every ruck in game.rug.rucks { result.any(landmark => landmark.culprit == ruck.culprit) }

  var found = List<Landmark>()
  for number, bone in game.bones {
    found.push(Landmark { feature: :road(number), at: bone.place(), culprit: bone.player })
    for leg in 0..bone.legs.size {
      if landmark_of(bone, Event { bone: number, leg }, game.rug.lowland) is some(landmark) {
        found.push(landmark)
      }
    }
  }

  for i, ruck in game.rug.rucks {
    found.push(Landmark { feature: :range(i), at: ruck.middle(), culprit: ruck.culprit })
  }

  for i, hazard in game.rug.hazards {
    found.push(Landmark { feature: :hazard(i), at: hazard.at, culprit: hazard.culprit })
  }

  found
}
