import ./game { play }
import ./geometry { point }
import ./household
import ./samples { Few }

test "grid references count from the northwest corner" {
  expect grid_reference(point(0.0, 0.0)) == "A1"
  expect grid_reference(point(179.0, 180.0)) == "A2"
  expect grid_reference(point(1799.0, 2000.0)) == "J12"
}

test "every entry blames its culprit by name, and everyone is named" (
  seed: Int,
  players: Few,
  bones: Few,
) {
  family = List.filled_by(players, i => "Cousin <{i}>")
  entries = compile(play(seed, players, bones), family)
  for entry in entries { expect entry.cause.contains(family[entry.landmark.culprit]) }
  for name in family { expect entries.any(entry => entry.cause.contains(name)) }
}

// Follows the blows back, by where the bones lay, to the bone whose flick led to this event.
fn first_mover(game: Game, event: Event) -> Int {
  rests = game.bones[event.bone].legs[..event.leg].filter(leg => leg.ending is :at_rest)
  rest = rests.last() else return event.bone
  for bone, striker in game.bones {
    for leg, blow in striker.legs {
      if blow.ending == :into_bone(event.bone) and blow.to == rest.to {
        return first_mover(game, Event { bone, leg })
      }
    }
  }

  panic("only a collision moves a resting bone")
}

fn expect_flickers_blamed(seed: Int, players: Few, bones: Few) {
  game = play(seed, players, bones)
  for entry in compile(game, List.filled_by(players, i => "<{i}>")) {
    (event, opening, hit, sent) = match entry.landmark.feature {
      :town(event) => (event, "Founded", "hit", "into")
      :pass(event) => (event, "Opened", "went over", "over")
      else => continue
    }

    flicked = first_mover(game, event)
    (flicker, owner) = (flicked % players, event.bone % players)
    deed = if flicked == event.bone {
      "bone {event.bone + 1} {hit}"
    } else {
      "flick sent <{owner}>’s bone {event.bone + 1} {sent}"
    }

    expect entry.landmark.culprit == flicker
    expect entry.cause.starts_with("{opening} when <{flicker}>’s {deed} ")
  }
}

test "every town and pass is blamed on the player whose flick led to it" (
  seed: Int,
  players: Few,
  bones: Few,
) {
  expect_flickers_blamed(seed, players, bones)
}

test "the flicker is blamed when the blow comes back, or all the bones are their own" {
  expect_flickers_blamed(each(18, 48, 117, 131), each(1, 4), 5)
}

test "a town is on the itinerary of both its bones, and a pass on its own bone's" {
  game = play(each(1..4), 2, 9)
  entries = compile(game, ["Ann", "Bo"])
  for entry in entries {
    if entry.landmark.feature is :town(event) {
      other = event.struck_bone(game)
      expect entries[event.bone].cause.contains("into bone {other + 1} at {entry.name};")
      expect entries[other].cause.contains("struck by bone {event.bone + 1} at {entry.name};")
    }

    if entry.landmark.feature is :pass(event) {
      expect entries[event.bone].cause.contains("over {entry.name};")
    }
  }

  for i, bone in game.bones {
    expect entries[i].cause.cut_last(';').1?.contains(bone.face.plural) == true
  }
}

test "a Great Aunt isn't made Lesser, and The Anh keeps his capital" {
  story = as_text(2, compile(play(2, 2, 20), ["Great Aunt Bea", "The Anh"]))
  expect not story.contains("Lesser Aunt Bea")
  expect not story.contains("the Anh")
}

// Few players repeat their names more often, and that's when a name gets reworded.
type Couple = Int where 1 <= it <= 2

test "a player's name is printed as given, even if it has one of the map's own words" (
  seed: Int,
  players: Couple,
) {
  game = play(seed, players, 10)
  strangers = List.filled_by(players, i => "<{i}>")
  entries = compile(game, strangers)
  for word in Set.of(entries.flat_map(entry => entry.name.words().list())) {
    if word.contains("<") { continue }
    family = strangers.map(stranger => "{word} {stranger} {word}")
    var expected = as_text(seed, entries)
    for i, stranger in strangers { expected = expected.replace(stranger, family[i]) }
    expect as_text(seed, compile(game, family)) == expected
  }
}

fn entries_at_home(seed: Int, bones: Few, family: Family, facts: Str) -> List<Entry> {
  compile(play(seed, family.size, bones, household.parse(facts, family)), family)
}

test "a habit replaces its player's first range, and not the cat's or a later one" {
  stock = entries_at_home(1, 1, ["Mum"], "")
  entries = entries_at_home(1, 1, ["Mum"], "habit | Mum | Alps | slipped")
  expect entries.size == stock.size
  for i, entry in entries {
    own = Entry { ..stock[i], name: "Alps", cause: "Raised when Mum slipped." }
    expect entry == if entry.landmark.feature == :range(1) { own } else { stock[i] }
  }
}

test "a deed gets a full stop unless it has an ending" {
  (deed, ending) = each(("sat", "."), ("sat.", ""), ("sat!", ""), ("sat?", ""), ("said “Oh!”", "."))
  expect entries_at_home(1, 1, ["Mum"], "habit | Mum | Alps | {deed}")
    .any(entry => entry.cause == "Raised when Mum {deed}{ending}")
}

test "a habit's opening The is lowered in mid-sentence, and nothing else is" {
  (name, mention) = each(
    ("The Alps of The North", "the Alps of The North"),
    ("The Boss’s Alps", "the Boss’s Alps"),
    ("Theatre Hill", "Theatre Hill"),
    ("THE ALPS", "THE ALPS"),
  )
  entries = entries_at_home(17, 5, ["Mum", "The Boss", "Al"], "habit | Mum | {name} | slipped")
  expect entries[3].cause.contains("; off {mention};")
  expect entries.any(entry => entry.name == name)
}

// Puts the first player's first ruck down to this habit, in a game that has been played.
fn give_first_habit(edit game: Game, habit: household.OwnHabit) {
  edit ruck = game.rug.rucks[1]
  ruck.origin = :habit(habit, ruck.origin.stand_in())
}

test "a landmark whose name the household takes gets another, and the rest keep theirs" (
  seed: Int,
  players: Couple,
) {
  set_time_limit(120s)
  family = List.filled_by(players, i => "<{i}>")
  game = play(seed, players, 8)
  stock = compile(game, family)
  for wanted in stock {
    var ours = copy game
    give_first_habit(edit ours, household.OwnHabit { name: wanted.name, deed: "slipped" })
    entries = compile(ours, family)
    expect Set.of(entries.map(entry => copy entry.name)).size == entries.size
    for i, entry in entries {
      if entry.landmark.feature == :range(1) {
        expect entry.name == wanted.name
      } else {
        expect (entry.name == stock[i].name) == (stock[i].name != wanted.name)
      }
    }
  }
}

test "a pet changes the cat's names, and no others" (seed: Int, bones: Few) {
  // This player's name opens the pet's pass, but that can still be made Lesser.
  family: Family = ["Mum", "Great Re"]
  stock = entries_at_home(seed, bones, family, "")
  for i, entry in entries_at_home(seed, bones, family, "pet | Mum | rabbit | Rex") {
    expect entry.name == match entry.landmark.feature {
      :range(0) => "Mount Rex"
      :hazard(1) => "Sovereign Territory of Rex"
      else => stock[i].name.replace("Cat Pass", "Rex Pass").replace("to the Cat", "to Rex")
    }

    expect not entry.cause.lower_ascii().contains(" cat")
  }
}

// Which of the players a fact is about, if it's in the file.
type Who = u8?

test "every fact is told, and with no further things nothing else moves or is renamed" (
  seed: Int,
  players: Few,
  bones: Few,
  pet: Who,
  things: [Who; 2],
  habits: [Bool; 12],
) {
  family: Family = List.filled_by(players, i => "<{i}>")
  var facts = List<Text>(), told = Map<Feature, (Text, Int, Text)>()
  if pet is some(choice) {
    who = Int(choice) % players
    facts.push("pet | <{who}> | dog | Rex")
    told[:range(0)] = ("Mount Rex", who, "Dug up by Rex, whom <{who}> let in.")
    told[:hazard(1)] = (
      "Sovereign Territory of Rex",
      who,
      "<{who}> let in Rex the dog, who has not recognized any border since.",
    )
  }

  for i, choice in things.filter_map(it => it) {
    who = Int(choice) % players
    facts.push("thing | <{who}> | book | Cape {i} | read {i}")
    told[:hazard(2 + i)] = ("Cape {i}", who, "Left here when <{who}> read {i}.")
  }

  for who in 0..players {
    if not habits[who] { continue }
    facts.push("habit | <{who}> | Alp {who} | fell {who}")
    told[:range(1 + who)] = ("Alp {who}", who, "Raised when <{who}> fell {who}.")
  }

  stock = play(seed, players, bones)
  game = play(seed, players, bones, household.parse(facts.join("\n"), family))
  expect game.bones == stock.bones and game.coast == stock.coast
  (before, entries) = (compile(stock, family), compile(game, family))
  expect entries.size == before.size
  expect entries.count(entry => told.has(entry.landmark.feature)) == told.size
  for i, entry in entries {
    expect entry.landmark.at == before[i].landmark.at
    if told.get(entry.landmark.feature) is some(fact) {
      expect (entry.name, entry.landmark.culprit, entry.cause) == fact
    } else {
      expect entry.landmark == before[i].landmark
      expect entry.name.replace("Rex Pass", "Cat Pass").replace("Rex", "the Cat") == before[i].name
    }
  }
}

// Goes by the gazetteer's words.
fn first_town_of(entries: [Entry], who: Str) -> Int? {
  entries.find_where(entry => entry.cause.starts_with("Founded when {who}’s "))
}

test "our town is renamed in its entry and on its two roads, and nothing else changes" (
  seed: Int,
  players: Few,
  bones: Few,
  tea: Who,
) {
  family = List.filled_by(players, i => "<{i}>")
  game = play(seed, players, bones, household.Household { tea: tea.map(it => Int(it) % players) })
  stock = compile(game, family)
  for who, player in family {
    ours = first_town_of(stock, player) else continue
    entries = compile(game, family, OwnTown { who, name: "The Hague", line: 1 })
    expect entries.size == stock.size
    expect entries.count(entry => entry.cause.contains(" at the Hague;")) == 2
    for i, entry in entries {
      name = if i == ours { "The Hague" } else { copy stock[i].name }
      cause = stock[i].cause.replace(" at {stock[ours].name};", " at the Hague;")
      expect entry == Entry { ..stock[i], name, cause }
    }
  }
}

// The habit takes a name too, so that two landmarks may each need another.
fn expect_only_rival_renamed(seed: Int, family: Family, tea: Int, victim: u8) {
  var game = play(seed, family.size, 8, household.Household { tea })
  stock = compile(game, family)
  habit = household.OwnHabit { name: stock[Int(victim) % stock.size].name, deed: "slipped" }
  give_first_habit(edit game, habit)
  before = compile(game, family)
  for who in 0..family.size {
    ours = before.find_where(entry => entry.landmark.is_town_of(who)) else continue
    for wanted in before.filter(entry => entry.name != habit.name) {
      entries = compile(game, family, OwnTown { who, name: wanted.name, line: 1 })
      expect entries[ours].name == wanted.name
      for i, entry in entries {
        if i == ours { continue }
        if before[i].name == wanted.name {
          expect not before.any(other => other.name == entry.name)
        } else {
          expect entry.name == before[i].name
        }
      }
    }
  }
}

test "a landmark that had our town's name takes an unused one, and the rest keep theirs" (
  seed: Int,
  players: Couple,
  victim: u8,
) {
  set_time_limit(120s)
  expect_only_rival_renamed(seed, List.filled_by(players, i => "<{i}>"), 0, victim)
}

test "our town renames no more than that when two players share a name" {
  expect_only_rival_renamed(each(1..4), ["Jo", "Mum", "Jo"], 2, each(7, 10))
}

test "our town's opening The is lowered even if it opens a player's name" {
  (name, mention) = each(("The Boss’s Place", "the Boss’s Place"), ("Thetford", "Thetford"))
  entries = compile(play(2, 3, 6), ["Mum", "The Boss", "Al"], OwnTown { who: 2, name, line: 1 })
  expect entries[7].name == name
  expect entries[1].cause.contains("; struck by bone 3 at {mention};")
  expect entries[2].cause.contains("; into bone 2 at {mention};")
}
