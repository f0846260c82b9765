// The official account: each landmark's name, where to find it, and whose fault it is.
import ./country { Event, Feature, Landmark, has_cause, is_in, landmarks }
import ./family { Family }
import ./game { Game }
import ./geometry { Point }
import ./household { OwnTown }
import ./names { is_as_given, name_all, own_names, reword }
import ./rug { Occupant, Origin, Rug }

pub const title = "The Country on the Rug"
pub const grid_square = 180.0
pub const column_letters = "ABCDEFGHIJ"

pub data Entry { landmark: Landmark, name: Text, cause: Text }

pub fn grid_reference(at: Point) -> Text {
  column = (at.x / grid_square).to_int(0, column_letters.size - 1) else panic("it's off the rug")
  row = (at.y / grid_square).to_int(0) else panic("it's off the rug")
  "{column_letters[column..column + 1]}{row + 1}"
}

// Bones are numbered from 1 on the map. `space` goes between the number and the name.
pub fn Entry.heading(self, space: Str = " ") -> Text {
  if @landmark.feature is :road(bone) { "{bone + 1}.{space}{@name}" } else { @name }
}

// Returns the heading with its grid square.
pub fn Entry.citation(self) -> Text { "{@heading()} ({grid_reference(@landmark.at)})" }

fn full_stop_after(deed: Str) -> Str {
  if deed.ends_with(".") or deed.ends_with("!") or deed.ends_with("?") { "" } else { "." }
}

spec fn quotes_origin(cause: Str, origin: Origin, who: Str) -> Bool {
  match origin {
    :habit(habit, _) => cause.starts_with("Raised when {who} {habit.deed}")
    :pet(pet) => cause.ends_with(" up by {pet.name}, whom {who} let in.")
    :stock(_) => true
  }
}

fn how_raised(origin: Origin, who: Str) -> Text {
  claim result.contains(who)
  claim quotes_origin(result, origin, who)

  match origin {
    :habit(habit, _) => "Raised when {who} {habit.deed}{full_stop_after(habit.deed)}"
    :pet(pet) => {
      "{if pet.kind is :cat { "Kneaded" } else { "Dug" }} up by {pet.name}, whom {who} let in."
    }
    :stock(:cat) => "Kneaded up by the cat, whom {who} let in."
    :stock(:knee) => "Raised when {who} knelt on the felt for a better look."
    :stock(:elbow) => "Raised when {who} leaned on one elbow to give advice."
    :stock(:sitting) => "Raised when {who} sat down all at once."
    :stock(:tugging) => "Raised when {who} tried to pull the rug flat."
    :stock(:sweeping) => "Raised when {who} swept something under the rug."
    :stock(:dancing) => "Raised when {who} danced before the game had begun."
  }
}

spec fn quotes_occupant(cause: Str, occupant: Occupant, who: Str) -> Bool {
  match occupant {
    :thing(thing, _) => cause.starts_with("Left here when {who} {thing.deed}")
    :pet(pet) => cause.starts_with("{who} let in {pet.name} the {pet.kind.name}, ")
    :stock(_) => true
  }
}

fn how_left(occupant: Occupant, who: Str) -> Text {
  claim result.contains(who)
  claim quotes_occupant(result, occupant, who)

  match occupant {
    :thing(thing, _) => "Left here when {who} {thing.deed}{full_stop_after(thing.deed)}"
    :pet(pet) => {
      "{who} let in {pet.name} the {pet.kind.name}, who has not recognized any border since."
    }
    :stock(:cat) => "{who} let the cat in. It has not recognized any border since."
    :stock(:tea) => "{who} put the tea down here, where it would be safe."
    :stock(:slipper) => "Kicked off by {who}, who is still looking for it."
    :stock(:dumplings) => "Set down by {who}, just for a moment."
    :stock(:wool) => "Dropped by {who} in the middle of a row."
  }
}

type Scribe {
  game: read Game,
  family: read Family,
  landmarks: [Landmark],
  names: Map<Feature, Text>,
  own_names: List<Text>,
}

// Returns a landmark's name as it's written in the middle of a sentence.
fn Scribe.mention(self, feature: Feature) -> Text {
  name = @names[feature]

  // The household's own "The" is lowered even if it opens a player's name too.
  spared: [Text] = if @own_names.has(name) { [] } else { @family }
  reword(name, spared, "The", "the") else name
}

// Tells of the collision that moved a bone on from this resting place.
fn Scribe.eviction(self, bone: Int, at: Point) -> Text {
  for landmark in @landmarks {
    if landmark.feature is :town(event) and landmark.at == at and event.struck_bone(@game) == bone {
      return "struck by bone {event.bone + 1} at {@mention(landmark.feature)}"
    }
  }

  panic("only a collision moves a resting bone")
}

fn Scribe.stage(self, event: Event) -> Text {
  bone = @game.bones[event.bone]
  leg = bone.legs[event.leg]
  match leg.ending {
    :off_hem => "off the hem"
    :off_ruck(ruck) => "off {@mention(:range(ruck))}"
    :off_hazard(hazard) => "off {@mention(:hazard(hazard))}"
    :over_ruck(_) => "over {@mention(:pass(event))}"
    :into_bone(other) => "into bone {other + 1} at {@mention(:town(event))}"
    :into_tea => "through the air; into the tea"
    :at_rest if event.leg < bone.legs.size - 1 => @eviction(event.bone, leg.to)
    :at_rest if bone.is_marooned => "{bone.face.plural}, marooned"
    :at_rest => "at rest as {bone.face.plural}"
  }
}

fn Scribe.itinerary(self, number: Int, who: Str) -> Text {
  claim result.contains(who)

  bone = @game.bones[number]
  stages = List.filled_by(bone.legs.size, leg => @stage(Event { bone: number, leg }))
  "Flicked by {who} from {grid_reference(bone.start)}; {stages.join("; ")}."
}

fn Scribe.owned_bone(self, bone: Int) -> Text {
  "{@family[@game.bones[bone].player]}’s bone {bone + 1}"
}

// Tells what the player whose turn it was did to a bone. It's `own_way` that their flicked bone
// goes, and `sent_way` that any other is sent.
fn Scribe.deed(self, event: Event, own_way: Str, sent_way: Str) -> Text {
  if @game.bones[event.bone].legs[event.leg].turn == event.bone {
    "bone {event.bone + 1} {own_way}"
  } else {
    "flick sent {@owned_bone(event.bone)} {sent_way}"
  }
}

// A town's or a pass's cause may name other players too, so it has to open with the culprit.
spec fn accuses(cause: Str, feature: Feature, who: Str) -> Bool {
  match feature {
    :town(_) => cause.starts_with("Founded when {who}’s ")
    :pass(_) => cause.starts_with("Opened when {who}’s ")
    :sea(_) | :road(_) | :range(_) | :hazard(_) => true
  }
}

// If the household had a say in this feature, the cause has its words.
spec fn quotes(cause: Str, rug: Rug, feature: Feature, who: Str) -> Bool {
  match feature {
    :range(i) => rug.rucks.get(i) is some(ruck) and quotes_origin(cause, ruck.origin, who)
    :hazard(i) =>
      rug.hazards.get(i) is some(hazard) and quotes_occupant(cause, hazard.occupant, who)
    :sea(_) | :road(_) | :town(_) | :pass(_) => true
  }
}

fn Scribe.cause(self, landmark: Landmark) -> Text {
  claim result.contains(@family[landmark.culprit])
  claim accuses(result, landmark.feature, @family[landmark.culprit])
  claim quotes(result, @game.rug, landmark.feature, @family[landmark.culprit])

  who = @family[landmark.culprit]
  match landmark.feature {
    :sea(event) => {
      herds = @game.bones.count(bone => bone.is_marooned).with_noun("herd", "herds")
      "Tea, until {who} flicked bone {event.bone + 1}. It maroons {herds} of camels."
    }
    :road(bone) => @itinerary(bone, who)
    :town(event) => {
      struck = @owned_bone(event.struck_bone(@game))
      "Founded when {who}’s {@deed(event, "hit", "into")} {struck}."
    }
    :pass(event) => {
      range = @mention(:range(event.crossed_ruck(@game)))
      "Opened when {who}’s {@deed(event, "went over", "over")} {range}."
    }
    :range(ruck) => how_raised(@game.rug.rucks[ruck].origin, who)
    :hazard(hazard) => how_left(@game.rug.hazards[hazard].occupant, who)
  }
}

table section(feature: Feature) -> Int {
  :road(_)   => 0
  :sea(_)    => 1
  :town(_)   => 2
  :pass(_)   => 3
  :range(_)  => 4
  :hazard(_) => 5
}

// The entry has a cause in the game, and its words name whoever did it.
spec fn is_just(entry: Entry, game: Game, family: [Text]) -> Bool {
  has_cause(game, entry.landmark)
    and family.get(entry.landmark.culprit) is some(who)
    and entry.cause.contains(who)
    and accuses(entry.cause, entry.landmark.feature, who)
    and quotes(entry.cause, game.rug, entry.landmark.feature, who)
    and is_as_given(entry.name, game.rug, entry.landmark.feature)
}

// Each thing in the game has exactly one entry, and there are no others.
pub spec fn accounts_for(entries: [Entry], game: Game, family: [Text]) -> Bool {
  entries.all(entry => is_just(entry, game, family)) and every feature: Feature {
    if is_in(game, feature) {
      entries.count(entry => entry.landmark.feature == feature) == 1
    }
  }
}

// This goes by position too, so that blaming one Jo doesn't let another off.
spec fn blames_everyone(entries: [Entry], family: [Text]) -> Bool {
  every player in 0..family.size {
    entries.any(entry => entry.landmark.culprit == player and entry.cause.contains(family[player]))
  }
}

// If the player founded any town, the first of them has the household's name.
pub spec fn names_first_town(entries: [Entry], town: OwnTown) -> Bool {
  if entries.find_where(entry => entry.landmark.is_town_of(town.who)) is some(i) {
    entries[i].name == town.name
  }
}

// Returns an entry for every landmark, with those of one kind together.
pub fn compile(game: Game, family: Family, town: OwnTown? = none) -> List<Entry> uses nothing {
  claim accounts_for(result, game, family)
  claim if town is some(own) { names_first_town(result, own) }
  claim every i in 0..result.size {
    every j in 0..i { result[i].name != result[j].name }
  }

  found = landmarks(game).sorted_by(landmark => section(landmark.feature))
  var names = Map<Feature, Text>()
  given = name_all(game, family, found, town)
  prove every i in 0..found.size {
    every j in 0..i { found[i].feature != found[j].feature }
  } by {
    prove found.count(landmark => landmark.feature == found[i].feature) == 1
  }

  for i, name in given {
    invariant every j in 0..i { names.get(found[j].feature) == given[j] }

    names[found[i].feature] = name
  }

  ours = own_names(game.rug, found, town).filter_map(name => name)
  scribe = Scribe { game, family, landmarks: found, names, own_names: ours }
  found.map(landmark => {
    Entry { landmark, name: scribe.names[landmark.feature], cause: scribe.cause(landmark) }
  })
}

pub fn as_text(seed: Int, entries: [Entry]) -> Text uses nothing {
  claim every entry in entries { result.contains(entry.cause) }

  var text = "{title}, seed {seed}\n"
  for entry in entries { text.add("\n{entry.citation()}\n  {entry.cause}\n") }

  text
}

// This is what has to be true of any gazetteer that's printed.
pub spec fn is_fit_to_print(entries: [Entry], game: Game, family: [Text]) -> Bool {
  accounts_for(entries, game, family)
    and blames_everyone(entries, family)
    and entries.any(entry => entry.landmark.feature is :sea(_))
}

// `play` claims that everyone makes a ruck, and that the last bone hits the tea.
pub proof fn played_game_is_fit_to_print(entries: [Entry], game: Game, family: [Text]) {
  require accounts_for(entries, game, family)
  require every player in 0..family.size { game.rug.rucks.any(ruck => ruck.culprit == player) }
  require game.bones.last()?.legs.first()?.ending == :into_tea
  claim is_fit_to_print(entries, game, family)

  prove is_in(game, :sea(Event { bone: game.bones.size - 1, leg: 0 }))
  prove every i in 0..game.rug.rucks.size {
    is_in(game, :range(i)) and entries.count(entry => entry.landmark.feature == :range(i)) == 1
  }
}
