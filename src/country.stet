// Reads the finished game as geography.
import ./game { Animal, Game }
import ./geometry { Point }
import ./rug { Player }
import ./skid { Leg }

pub data Herd { animal: Animal, at: Point }

// The end of one leg of one bone's road.
pub data Event { bone: Int, leg: Int }

pub fn Event.struck_bone(self, game: Game) -> Int {
  :into_bone(other) =
    game.bones[@bone].legs[@leg].ending else panic("a town comes from a collision")
  other
}

pub fn Event.crossed_ruck(self, game: Game) -> Int {
  :over_ruck(ruck) = game.bones[@bone].legs[@leg].ending else panic("a pass comes from a crossing")
  ruck
}

// What a landmark is, and where to find its cause in the game.
pub type Feature =
  | sea(Event)
  | road(bone: Int)
  | town(Event)
  | pass(Event)
  | range(ruck: Int)
  | hazard(hazard: Int)

pub data Landmark { feature: Feature, at: Point, culprit: Player }

pub fn Landmark.is_town_of(self, founder: Player) -> Bool {
  @feature is :town(_) and @culprit == founder
}

pub fn herds(game: Game) -> List<Herd> {
  claim result.size == game.bones.size
  claim every i in 0..result.size {
    result[i].animal == game.bones[i].face and identical(result[i].at, game.bones[i].place())
  }

  game.bones.map(bone => Herd { animal: bone.face, at: bone.place() })
}

// Returns the landmark that this event leaves, unless it's just a ricochet or a rest.
fn landmark_of(game: Game, event: Event) -> Landmark? {
  bone = game.bones[event.bone]
  leg = bone.legs[event.leg]
  match leg.ending {
    :into_tea => Landmark { feature: :sea(event), at: game.rug.lowland, culprit: bone.player }
    :into_bone(_) => Landmark { feature: :town(event), at: leg.to, culprit: game.flicker(leg) }
    :over_ruck(_) => Landmark { feature: :pass(event), at: leg.to, culprit: game.flicker(leg) }
    :off_hem | :off_ruck(_) | :off_hazard(_) | :at_rest => none
  }
}

// Returns the leg that the event is the end of, if the game has one.
spec fn leg_of(game: Game, event: Event) -> Leg? { game.bones.get(event.bone)?.legs.get(event.leg) }

// Whether the game has the accident or the thing that this feature stands for.
pub spec fn is_in(game: Game, feature: Feature) -> Bool {
  match feature {
    :sea(event) => leg_of(game, event) is some(leg) and leg.ending is :into_tea
    :town(event) => leg_of(game, event) is some(leg) and leg.ending is :into_bone(_)
    :pass(event) => leg_of(game, event) is some(leg) and leg.ending is :over_ruck(_)
    :road(i) => 0 <= i < game.bones.size
    :range(i) => 0 <= i < game.rug.rucks.size
    :hazard(i) => 0 <= i < game.rug.hazards.size
  }
}

// The thing that this landmark records did happen, the culprit did it, and it's on the very spot.
// A town or a pass was done by the player whose turn it was, whoever owns the bone.
pub spec fn has_cause(game: Game, landmark: Landmark) -> Bool {
  (culprit, at) = (landmark.culprit, landmark.at)
  is_in(game, landmark.feature) and match landmark.feature {
    :sea(e) => game.bones[e.bone].player == culprit and identical(game.rug.lowland, at)
    :town(e) | :pass(e) => leg_of(game, e) is some(leg)
      and game.bones.get(leg.turn)?.player == culprit
      and identical(leg.to, at)
    :road(i) => game.bones[i].player == culprit and identical(game.bones[i].place(), at)
    :range(i) => game.rug.rucks[i].culprit == culprit
      and any spot in game.rug.rucks[i].spine { identical(spot, at) }
    :hazard(i) => game.rug.hazards[i].culprit == culprit and identical(game.rug.hazards[i].at, at)
  }
}

// This is the order in which `landmarks` comes to the features.
spec fn rank(feature: Feature) -> (Int, Int, Int) {
  match feature {
    :road(i) => (0, i, -1)
    :sea(e) | :town(e) | :pass(e) => (0, e.bone, e.leg)
    :range(i) => (1, i, 0)
    :hazard(i) => (2, i, 0)
  }
}

// Each of the game's features that comes before `next` is listed once, and nothing else is.
spec fn is_listed_up_to(game: Game, found: [Landmark], next: (Int, Int, Int)) -> Bool {
  every feature: Feature {
    found.count(landmark => landmark.feature == feature)
      == if is_in(game, feature) and rank(feature) < next { 1 } else { 0 }
  }
}

// A road counts as being at its herd, which is where its name is printed.
pub fn landmarks(game: Game) -> List<Landmark> {
  claim every landmark in result { has_cause(game, landmark) }

  // Nothing is left out, and nothing is listed twice.
  claim every feature: Feature {
    if is_in(game, feature) { result.count(landmark => landmark.feature == feature) == 1 }
  }

  var found = List<Landmark>()
  for number, bone in game.bones {
    // Each loop takes the list further through the features, in order of `rank`.
    invariant is_listed_up_to(game, found, (0, number, -1))

    found.push(Landmark { feature: :road(number), at: bone.place(), culprit: bone.player })
    for leg in 0..bone.legs.size {
      invariant is_listed_up_to(game, found, (0, number, leg))

      if landmark_of(game, Event { bone: number, leg }) is some(landmark) { found.push(landmark) }
    }
  }

  for i, ruck in game.rug.rucks {
    invariant is_listed_up_to(game, found, (1, i, 0))

    found.push(Landmark { feature: :range(i), at: ruck.middle(), culprit: ruck.culprit })
  }

  for i, hazard in game.rug.hazards {
    invariant is_listed_up_to(game, found, (2, i, 0))

    found.push(Landmark { feature: :hazard(i), at: hazard.at, culprit: hazard.culprit })
  }

  found
}

pub spec fn has_town_of(game: Game, founder: Player) -> Bool {
  any landmark: Landmark { has_cause(game, landmark) and landmark.is_town_of(founder) }
}

pub fn founds_town(game: Game, founder: Player) -> Bool {
  claim result == has_town_of(game, founder)

  landmarks(game).any(landmark => landmark.is_town_of(founder))
}
