// Names that record the damage.
import random { Rng }
import ./country { Feature, Landmark }
import ./family { Family }
import ./game { Game }
import ./household { OwnTown }
import ./luck
import ./rug { Clutter, Habit, Occupant, Origin, Player, Rug, pet_hazard }
import ./sea { is_at_sea }

const ordinals: List<Text> = ["First", "Second", "Third", "Fourth", "Fifth", "Sixth", "Seventh"]

fn range_names(habit: Habit, who: Str) -> List<Text> {
  match habit {
    :knee => ["{who}’s Knee Alps", "Mount {who}’s Knee", "The Bad Knee Range"]
    :elbow => ["{who}’s Elbow Ridge", "The Elbows of {who}", "Sierra Elbow"]
    :sitting => ["The {who} Sat Here Massif", "The Seat of {who}", "The Sitting-Down Hills"]
    :tugging => ["{who}’s Improvements", "The Straightened Mountains", "The Only Helping Range"]
    :sweeping => ["{who}’s Hidden Crumb Hills", "The Nothing-Under-There Range"]
    :dancing => ["{who}’s Victory Highlands", "The Premature Celebrations"]
    :cat => ["The Kneaded Mountains", "The Clawback Range", "The High Purrenees"]
  }
}

fn pass_names(range: Origin, who: Str) -> List<Text> {
  if range is :pet(pet) { return ["Great {pet.name} Pass"] }
  if range is :stock(:cat) { return ["Great Cat Pass"] }
  [
    "{who}’s Leap",
    "{who}’s Shortcut",
    "Too Hard Pass",
    "Meant-to-Do-That Gap",
    "Is That Allowed Pass",
    "Mind Out Saddle",
    "Gently {who} Pass",
  ]
}

fn hazard_names(clutter: Clutter, who: Str) -> List<Text> {
  match clutter {
    :tea => ["{who}’s Empty Bowl", "The Source of the Tea", "Port I’d Only Just Poured That"]
    :cat => ["The Great Cat", "The Immovable Cat", "Sovereign Territory of the Cat"]
    :slipper => ["Cape Slipper", "{who}’s Other Slipper", "The Lost Slipper of {who}"]
    :dumplings => ["The Dumpling Uplands", "{who}’s Supper Plateau", "The Five-Second Dumplings"]
    :wool => ["{who}’s Impenetrable Wool", "The Unfinished Scarf", "The Great Tangle"]
  }
}

fn sea_names(who: Str) -> List<Text> {
  [
    "The Sea of {who}’s Regret",
    "The Lukewarm Sea",
    "The Sea of It Was Already Wobbling",
    "The Gulf of Fetch a Cloth",
    "The Sea of Oh, {who}",
  ]
}

fn town_names(family: Family, flicker: Player, struck: Player) -> List<Text> {
  (who, victim) = (family[flicker], family[struck])
  if flicker == struck { return ["{who}’s Own Fault", "Self-Inflicted", "Nobody Saw"] }
  [
    "{who}-upon-{victim}",
    "{victim}’s Grievance",
    "Fort {victim} Saw That",
    "Not My Fault",
    "Doesn’t Count",
    "Great Clack",
    "Much Arguing",
    "You Jogged Me",
  ]
}

// Whether this bone hit another player's, on the turn that it was flicked.
fn did_harm(game: Game, number: Int) -> Bool {
  bone = game.bones[number]
  bone.legs.any(leg => {
    leg.turn == number
      and leg.ending is :into_bone(other)
      and game.bones[other].player != bone.player
  })
}

fn road_names(game: Game, number: Int, who: Str) -> List<Text> {
  bone = game.bones[number]
  endings = bone.legs.map(leg => leg.ending)
  if endings.has(:into_tea) {
    return ["{who}’s Wild Flick", "{who}’s “Watch This”", "{who}’s Last Turn Ever"]
  }

  var names = List<Text>()
  if bone.attempt == 1 {
    names += ["{who}’s Practice Go", "{who}’s Demonstration"]
  } else {
    ordinal = ordinals.get(bone.attempt - 1) else "Umpteenth"
    names.grow_by(2, "{who}’s {ordinal} Attempt")  // This one is the likeliest.
    if did_harm(game, number) { names.push("{who}’s Revenge") }
  }

  if endings.size >= 4 { names.push("{who}’s Scenic Route") }
  if endings.has(:off_hem) { names.push("{who}’s Overshoot") }
  if endings.any(ending => ending is :into_bone(_)) { names.push("{who}’s So-Called Accident") }
  if endings.count(ending => ending is :at_rest) > 1 { names.push("{who}’s Eviction") }
  if endings.has(:off_hazard(pet_hazard)) {
    animal = if game.rug.hazards[pet_hazard].occupant is :pet(pet) { pet.name } else { "the Cat" }
    names.push("{who}’s Apology to {animal}")
  }

  names
}

fn candidates(game: Game, family: Family, landmark: Landmark) -> List<Text> {
  who = family[landmark.culprit]
  match landmark.feature {
    :sea(_) => sea_names(who)
    :road(bone) => road_names(game, bone, who)
    :town(event) => town_names(family, landmark.culprit, game.bones[event.struck_bone(game)].player)
    :pass(event) => pass_names(game.rug.rucks[event.crossed_ruck(game)].origin, who)
    :range(ruck) => range_names(game.rug.rucks[ruck].origin.stand_in(), who)
    :hazard(hazard) => hazard_names(game.rug.hazards[hazard].occupant.stand_in(), who)
  }
}

fn own_range_name(origin: Origin) -> Text? {
  match origin {
    :habit(habit, _) => habit.name
    :pet(pet) => pet.mountain()
    :stock(_) => none
  }
}

fn own_hazard_name(occupant: Occupant) -> Text? {
  match occupant {
    :thing(thing, _) => thing.name
    :pet(pet) => pet.territory()
    :stock(_) => none
  }
}

// Returns the name that the household file gives each landmark, if it gives one.
pub fn own_names(rug: Rug, landmarks: [Landmark], town: OwnTown?) -> List<Text?> {
  var names: List<Text?> = landmarks.map(landmark => match landmark.feature {
    :range(i) => own_range_name(rug.rucks[i].origin)
    :hazard(i) => own_hazard_name(rug.hazards[i].occupant)
    :sea(_) | :road(_) | :town(_) | :pass(_) => none
  })

  if town is some(own) and landmarks.find_where(it => it.is_town_of(own.who)) is some(first) {
    names[first] = own.name
  }

  names
}

// Returns the name with a new first word, if it opens with this one and that's not a player's.
pub fn reword(name: Str, family: [Text], word: Str, new_word: Str) -> Text? {
  rest = try name.strip_prefix("{word} ")
  if family.any(who => who.starts_with("{word} ") and name.starts_with(who)) { return none }
  "{new_word} {rest}"
}

type Variation = plain | lesser | numbered(Int)

// Which of a landmark's choices it's named by. The same lot can be spelled for other players.
data Lot { choice: Int, variation: Variation }

fn Lot.spell(self, choices: [Text]) -> Text {
  name = choices[@choice]
  match @variation {
    :plain => name
    :lesser => "Lesser {name.trim_prefix("Great ")}"
    :numbered(number) => "{name} No. {number}"
  }
}

// Picks a name that's free. If none is, it adds a word or a number to one, as settlers do.
fn draw_lot(edit rng: Rng, family: [Text], choices: [Text], taken: Set<Text>) -> Lot {
  claim not taken.has(result.spell(choices))

  all = List.filled_by(choices.size, choice => choice)
  free = all.filter(choice => not taken.has(choices[choice]))
  choice = luck.pick(edit rng, if free.is_empty() { all[..] } else { free[..] })
  var lot = Lot { choice, variation: :plain }, number = 1
  while taken.has(lot.spell(choices)) {
    number += 1
    may_be_lesser = number == 2 and reword(choices[choice], family, "Great", "Lesser") is not none
    lot.variation = if may_be_lesser { :lesser } else { :numbered(number) }
  }

  lot
}

fn christen(edit rng: Rng, family: [Text], choices: [Text], taken: Set<Text>) -> Text {
  claim not taken.has(result)

  draw_lot(edit rng, family, choices, taken).spell(choices)
}

// The southernmost town is named for the apology, and so is the northernmost if there are enough.
fn apologies(edit rng: Rng, landmarks: [Landmark]) -> Map<Int, Text> {
  apology = luck.pick(edit rng, ["Sorry", "Sorry", "Sorry", "Oops", "Pardon"])
  var towns = List<Int>(), names = Map<Int, Text>()
  for i, landmark in landmarks {
    if landmark.feature is :town(_) { towns.push(i) }
  }

  towns.sort_by(i => landmarks[i].at.y)
  if towns.last() is some(southernmost) { names[southernmost] = "Lower {apology}" }
  if towns.size >= 4 { names[towns[0]] = "Upper {apology}" }
  names
}

// A town that has an apology has no other choice.
fn choices_for(game: Game, family: Family, landmark: Landmark, apology: Text?) -> List<Text> {
  choices: List<Text> = if apology is some(name) {
    [name]
  } else {
    candidates(game, family, landmark)
  }

  is_under_tea = landmark.feature is :town(_) and is_at_sea(game.coast, landmark.at)
  if is_under_tea { choices.map(name => "{name}-under-Tea") } else { choices }
}

// Returns, for each player, whose name would be on this landmark if the first player had started.
fn stock_family(game: Game, family: Family, landmark: Landmark) -> Family {
  if landmark.feature is :range(_) | :hazard(_) { return family }
  List.filled_by(family.size, player => copy family[(player - game.starter).floor_mod(family.size)])
}

// If the household named this feature, that's its name.
pub spec fn is_as_given(name: Str, rug: Rug, feature: Feature) -> Bool {
  match feature {
    :range(i) if rug.rucks.get(i) is some(ruck) => match ruck.origin {
      :habit(habit, _) => name == habit.name
      :pet(pet) => name == "Mount {pet.name}"
      :stock(_) => true
    }
    :hazard(i) if rug.hazards.get(i) is some(hazard) => match hazard.occupant {
      :thing(thing, _) => name == thing.name
      :pet(pet) => name == "Sovereign Territory of {pet.name}"
      :stock(_) => true
    }
    else => true
  }
}

// What a landmark's names are chosen from. `sorry` has the towns that are named for the apology.
type Namer { game: read Game, family: read Family, landmarks: [Landmark], sorry: Map<Int, Text> }

fn Namer.choices(self, i: Int) -> List<Text> {
  choices_for(@game, @family, @landmarks[i], @sorry.get(i))
}

// Returns the name that each landmark would like. The lots are drawn as if there were no household,
// and only then spelled for it, since any other draw would change the names that come after.
fn Namer.wishes(self, edit rng: Rng, own: [Text?]) -> List<Text> {
  stock_game = Game { ..@game, rug: @game.rug.as_stock() }
  var wished = List<Text>(), taken = Set<Text>()
  for i, given in own {
    landmark = @landmarks[i]
    stock = choices_for(stock_game, stock_family(@game, @family, landmark), landmark, @sorry.get(i))
    lot = draw_lot(edit rng, @family, stock, taken)
    taken.add(lot.spell(stock))
    wished.push(given else lot.spell(@choices(i)))
  }

  wished
}

// Gives each landmark its `own` name if it has one. Any other gets its wish, unless that's the
// household's or an earlier landmark's, and then it gets a name that isn't `spoken_for`.
fn Namer.settle(
  self,
  edit rng: Rng,
  edit spoken_for: Set<Text>,
  wished: [Text],
  own: [Text?],
) -> List<Text> {
  claim result.size == own.size
  claim every i in 0..own.size {
    if own[i] is some(given) { result[i] == given }
  }

  claim every i in 0..result.size {
    every j in 0..i { result[i] != result[j] }
  }

  // A landmark that can't have its wish mustn't take a later one's.
  spoken_for.extend(wished)
  var names = List<Text>()
  for i, given in own {
    invariant every name in names { spoken_for.has(name) }

    name = if given is some(ours) {
      if names.has(ours) { panic("a household doesn't give one name twice") }
      ours
    } else if names.has(wished[i]) or own.has(wished[i]) {
      christen(edit rng, @family, @choices(i), spoken_for)
    } else {
      wished[i]
    }

    spoken_for.add(name)
    names.push(name)
  }

  names
}

// Returns a different name for each landmark, in the same order.
pub fn name_all(
  game: Game,
  family: Family,
  landmarks: [Landmark],
  town: OwnTown? = none,
) -> List<Text> {
  claim result.size == landmarks.size
  claim every i, name in result { is_as_given(name, game.rug, landmarks[i].feature) }
  claim every i in 0..result.size {
    every j in 0..i { result[i] != result[j] }
  }

  claim if town is some(own) and landmarks.find_where(it => it.is_town_of(own.who)) is some(i) {
    result[i] == own.name
  }

  var rng = luck.stream(game.seed, :names)
  namer = Namer { game, family, landmarks, sorry: apologies(edit rng, landmarks) }

  // The names are settled without the household's town first, so that it changes none of those
  // draws, and its old name stays spoken for.
  all_but_town = own_names(game.rug, landmarks, none)
  wished = namer.wishes(edit rng, all_but_town)
  var spoken_for = Set<Text>()
  settled = namer.settle(edit rng, edit spoken_for, wished, all_but_town)
  namer.settle(edit rng, edit spoken_for, settled, own_names(game.rug, landmarks, town))
}
