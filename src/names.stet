// Names that record the damage.
import random { Rng }
import ./country { Landmark }
import ./family { Family }
import ./game { Game }
import ./luck
import ./rug { Clutter, Habit, Player }
import ./sea { is_at_sea }

const ordinals: List<Text> = ["First", "Second", "Third", "Fourth", "Fifth", "Sixth", "Seventh"]

fn range_names(habit: Habit, who: Str) -> List<Text> {
  match habit {
    :knee => ["{who}’s Knee Alps", "Mount {who}’s Knee", "The Bad Knee Range"]
    :elbow => ["{who}’s Elbow Ridge", "The Elbows of {who}", "Sierra Elbow"]
    :sitting => ["The {who} Sat Here Massif", "The Seat of {who}", "The Sitting-Down Hills"]
    :tugging => ["{who}’s Improvements", "The Straightened Mountains", "The Only Helping Range"]
    :sweeping => ["{who}’s Hidden Crumb Hills", "The Nothing-Under-There Range"]
    :dancing => ["{who}’s Victory Highlands", "The Premature Celebrations"]
    :cat => ["The Kneaded Mountains", "The Clawback Range", "The High Purrenees"]
  }
}

fn pass_names(habit: Habit, who: Str) -> List<Text> {
  if habit is :cat { return ["Great Cat Pass"] }
  [
    "{who}’s Leap",
    "{who}’s Shortcut",
    "Too Hard Pass",
    "Meant-to-Do-That Gap",
    "Is That Allowed Pass",
    "Mind Out Saddle",
    "Gently {who} Pass",
  ]
}

fn hazard_names(clutter: Clutter, who: Str) -> List<Text> {
  match clutter {
    :tea => ["{who}’s Empty Bowl", "The Source of the Tea", "Port I’d Only Just Poured That"]
    :cat => ["The Great Cat", "The Immovable Cat", "Sovereign Territory of the Cat"]
    :slipper => ["Cape Slipper", "{who}’s Other Slipper", "The Lost Slipper of {who}"]
    :dumplings => ["The Dumpling Uplands", "{who}’s Supper Plateau", "The Five-Second Dumplings"]
    :wool => ["{who}’s Impenetrable Wool", "The Unfinished Scarf", "The Great Tangle"]
  }
}

fn sea_names(who: Str) -> List<Text> {
  [
    "The Sea of {who}’s Regret",
    "The Lukewarm Sea",
    "The Sea of It Was Already Wobbling",
    "The Gulf of Fetch a Cloth",
    "The Sea of Oh, {who}",
  ]
}

fn town_names(family: Family, flicker: Player, struck: Player) -> List<Text> {
  (who, victim) = (family[flicker], family[struck])
  if flicker == struck { return ["{who}’s Own Fault", "Self-Inflicted", "Nobody Saw"] }
  [
    "{who}-upon-{victim}",
    "{victim}’s Grievance",
    "Fort {victim} Saw That",
    "Not My Fault",
    "Doesn’t Count",
    "Great Clack",
    "Much Arguing",
    "You Jogged Me",
  ]
}

// Whether this bone hit another player's, on the turn that it was flicked.
fn did_harm(game: Game, number: Int) -> Bool {
  bone = game.bones[number]
  bone.legs.any(leg => {
    leg.turn == number
      and leg.ending is :into_bone(other)
      and game.bones[other].player != bone.player
  })
}

fn road_names(game: Game, number: Int, who: Str) -> List<Text> {
  bone = game.bones[number]
  endings = bone.legs.map(leg => leg.ending)
  if endings.has(:into_tea) {
    return ["{who}’s Wild Flick", "{who}’s “Watch This”", "{who}’s Last Turn Ever"]
  }

  var names = List<Text>()
  if bone.attempt == 1 {
    names += ["{who}’s Practice Go", "{who}’s Demonstration"]
  } else {
    ordinal = ordinals.get(bone.attempt - 1) else "Umpteenth"
    names.grow_by(2, "{who}’s {ordinal} Attempt")  // This one is the likeliest.
    if did_harm(game, number) { names.push("{who}’s Revenge") }
  }

  if endings.size >= 4 { names.push("{who}’s Scenic Route") }
  if endings.has(:off_hem) { names.push("{who}’s Overshoot") }
  if endings.any(ending => ending is :into_bone(_)) { names.push("{who}’s So-Called Accident") }
  if endings.count(ending => ending is :at_rest) > 1 { names.push("{who}’s Eviction") }
  if endings.any(ending => ending is :off_hazard(i) and game.rug.hazards[i].clutter is :cat) {
    names.push("{who}’s Apology to the Cat")
  }

  names
}

fn candidates(game: Game, family: Family, landmark: Landmark) -> List<Text> {
  who = family[landmark.culprit]
  match landmark.feature {
    :sea(_) => sea_names(who)
    :road(bone) => road_names(game, bone, who)
    :town(event) => town_names(family, landmark.culprit, game.bones[event.struck_bone(game)].player)
    :pass(event) => pass_names(game.rug.rucks[event.crossed_ruck(game)].habit, who)
    :range(ruck) => range_names(game.rug.rucks[ruck].habit, who)
    :hazard(hazard) => hazard_names(game.rug.hazards[hazard].clutter, who)
  }
}

// Returns the name with a new first word, if it opens with this one and that's not a player's.
pub fn reword(name: Str, family: [Text], word: Str, new_word: Str) -> Text? {
  rest = try name.strip_prefix("{word} ")
  if family.any(who => who.starts_with("{word} ") and name.starts_with(who)) { return none }
  "{new_word} {rest}"
}

// Picks a name that's free. If none is, it adds a word or a number to one, as settlers do.
fn christen(edit rng: Rng, family: [Text], choices: [Text], taken: Set<Text>) -> Text {
  claim not taken.has(result)

  free = choices.filter(name => not taken.has(name))
  wanted = luck.pick(edit rng, if free.is_empty() { choices } else { free[..] })
  var name = copy wanted, number = 1
  while taken.has(name) {
    number += 1
    name = if number == 2 and reword(wanted, family, "Great", "Lesser") is some(lesser) {
      lesser
    } else {
      "{wanted} No. {number}"
    }
  }

  name
}

// The southernmost town is named for the apology, and so is the northernmost if there are enough.
fn apologies(edit rng: Rng, landmarks: [Landmark]) -> Map<Int, Text> {
  apology = luck.pick(edit rng, ["Sorry", "Sorry", "Sorry", "Oops", "Pardon"])
  var towns = List<Int>(), names = Map<Int, Text>()
  for i, landmark in landmarks {
    if landmark.feature is :town(_) { towns.push(i) }
  }

  towns.sort_by(i => landmarks[i].at.y)
  if towns.last() is some(southernmost) { names[southernmost] = "Lower {apology}" }
  if towns.size >= 4 { names[towns[0]] = "Upper {apology}" }
  names
}

// Returns a different name for each landmark, in the same order.
pub fn name_all(game: Game, family: Family, landmarks: [Landmark]) -> List<Text> {
  claim result.size == landmarks.size
  claim every i in 0..result.size {
    every j in 0..i { result[i] != result[j] }
  }

  var rng = luck.stream(game.seed, :names)
  reserved = apologies(edit rng, landmarks)
  var names = List<Text>(), taken = Set<Text>()
  for i, landmark in landmarks {
    var choices: List<Text> = if reserved.get(i) is some(name) {
      [name]
    } else {
      candidates(game, family, landmark)
    }

    if landmark.feature is :town(_) and is_at_sea(game.coast, landmark.at) {
      choices = choices.map(name => "{name}-under-Tea")
    }

    name = christen(edit rng, family, choices, taken)
    taken.add(name)
    names.push(name)
  }

  names
}
