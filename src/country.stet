// Reads the finished game as geography.
import ./game { Animal, Bone, Game }
import ./geometry { Point }
import ./rug { Player }

pub data Herd { animal: Animal, at: Point }

// The end of one leg of one bone's road.
pub data Event { bone: Int, leg: Int }

pub fn Event.struck_bone(self, game: Game) -> Int {
  :into_bone(other) =
    game.bones[@bone].legs[@leg].ending else panic("a town comes from a collision")
  other
}

pub fn Event.crossed_ruck(self, game: Game) -> Int {
  :over_ruck(ruck) = game.bones[@bone].legs[@leg].ending else panic("a pass comes from a crossing")
  ruck
}

// What a landmark is, and where to find its cause in the game.
pub type Feature =
  | sea(Event)
  | road(bone: Int)
  | town(Event)
  | pass(Event)
  | range(ruck: Int)
  | hazard(hazard: Int)

pub data Landmark { feature: Feature, at: Point, culprit: Player }

pub fn herds(game: Game) -> List<Herd> {
  claim result.size == game.bones.size
  claim every i in 0..result.size {
    result[i].animal == game.bones[i].face and identical(result[i].at, game.bones[i].place())
  }

  game.bones.map(bone => Herd { animal: bone.face, at: bone.place() })
}

// Returns the landmark that this event leaves, unless it's just a ricochet or a rest.
fn landmark_of(bone: Bone, event: Event, lowland: Point) -> Landmark? {
  leg = bone.legs[event.leg]
  match leg.ending {
    :into_tea => Landmark { feature: :sea(event), at: lowland, culprit: bone.player }
    :into_bone(_) => Landmark { feature: :town(event), at: leg.to, culprit: bone.player }
    :over_ruck(_) => Landmark { feature: :pass(event), at: leg.to, culprit: bone.player }
    :off_hem | :off_ruck(_) | :off_hazard(_) | :at_rest => none
  }
}

// A road counts as being at its herd, which is where its name is printed.
pub fn landmarks(game: Game) -> List<Landmark> {
  var found = List<Landmark>()
  for number, bone in game.bones {
    found.push(Landmark { feature: :road(number), at: bone.place(), culprit: bone.player })
    for leg in 0..bone.legs.size {
      if landmark_of(bone, Event { bone: number, leg }, game.rug.lowland) is some(landmark) {
        found.push(landmark)
      }
    }
  }

  for i, ruck in game.rug.rucks {
    found.push(Landmark { feature: :range(i), at: ruck.middle(), culprit: ruck.culprit })
  }

  for i, hazard in game.rug.hazards {
    found.push(Landmark { feature: :hazard(i), at: hazard.at, culprit: hazard.culprit })
  }

  found
}
