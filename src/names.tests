import ./country { Event, landmarks }
import ./game { play }
import ./gazetteer { compile }
import ./geometry { point }
import ./household { Household }
import ./samples { Few }

fn names_for(seed: Int, family: Family) -> List<Text> {
  game = play(seed, family.size, 9)
  name_all(game, family, landmarks(game))
}

test "no two landmarks share a name, even if two players do" {
  names = names_for(each(1..4), each(["Jo"], ["Jo", "Jo", "Al"]))
  expect Set.of(names).size == names.size
}

test "a name that's taken gets a word or a number" {
  var rng = luck.stream(1, :names)
  cat: List<Text> = ["Great Cat Pass"]
  expect christen(edit rng, [], cat, Set.of(cat)) == "Lesser Cat Pass"
  expect christen(edit rng, [], cat, Set.of(cat + ["Lesser Cat Pass"])) == "Great Cat Pass No. 3"
}

test "the brief's own examples turn up" {
  var seen = Set<Text>()
  for seed in 1..6 {
    seen.extend(names_for(seed, ["Grandmother", "Uncle", "Saraa", "Little Bat"]))
  }

  expect seen.has("Uncle’s Second Attempt")
    and seen.has("Great Cat Pass")
    and seen.has("Lower Sorry")
}

test "Lower is south of Upper" {
  towns = [300.0, 900.0, 100.0, 500.0].map(y => {
    Landmark { feature: :town(Event { bone: 0, leg: 0 }), at: point(0.0, y), culprit: 0 }
  })

  var rng = luck.stream(1, :names)
  names = apologies(edit rng, towns)
  expect names.size == 2 and names[1].starts_with("Lower ") and names[2].starts_with("Upper ")
}

test "one Jo who hits another Jo's bone hasn't hit their own" {
  game = play(4, 2, 9)
  found = landmarks(game)
  town = found.find_where(landmark => {
    landmark.feature is :town(event) and event.bone == 3 and event.struck_bone(game) == 0
  }) else panic("the second Jo's bone 4 hits the first Jo's bone 1")

  name = name_all(game, ["Jo", "Jo"], found)[town]
  expect not ["Jo’s Own Fault", "Self-Inflicted", "Nobody Saw"].has(name)
}

test "a landmark's choice of names depends on who did it, and not on what they're called" (
  seed: Int,
  players: Few,
  bones: Few,
) {
  game = play(seed, players, bones)
  strangers = List.filled_by(players, i => "<{i}>")
  for landmark in landmarks(game) {
    var expected = candidates(game, strangers, landmark)
    for stranger in strangers {
      expected = expected.map(name => name.replace(stranger, "Jo"))
    }

    expect candidates(game, List.filled(players, "Jo"), landmark) == expected
  }
}

test "a town is self-inflicted if a flick sends another's bone into the flicker's own" {
  game = play(117, 4, 5)
  found = landmarks(game)
  town = found.find_where(landmark => {
    landmark.feature is :town(event) and event.bone == 1 and event.struck_bone(game) == 2
  }) else panic("Uncle's bone 2 hits Saraa's bone 3")

  name = name_all(game, ["Grandmother", "Uncle", "Saraa", "Little Bat"], found)[town]
  expect ["Saraa’s Own Fault", "Self-Inflicted", "Nobody Saw"].has(name)
}

test "a bone that bounces off a slipper and stops isn't a Revenge" {
  entries = compile(play(200030, 4, 9), ["Grandmother", "Uncle", "Saraa", "Little Bat"])
  expect entries[7].cause.contains("Slipper")
  expect entries[7].name != "Little Bat’s Revenge"
}

// Goes by the gazetteer's words, which only say that a bone hit another if it had just been
// flicked.
fn expect_revenges_earned(seed: Int, players: Few) {
  game = play(seed, players, 9)
  family = List.filled_by(players, i => "<{i}>")
  entries = compile(game, family)
  for entry in entries {
    :road(bone) = entry.landmark.feature else continue
    who = family[bone % players]
    did_harm = entries.any(town => {
      town.cause.strip_prefix("Founded when {who}’s bone {bone + 1} hit ") is some(victim)
        and not victim.starts_with(who)
    })

    // A player's first bone has nothing to avenge.
    may_be_revenge = candidates(game, family, entry.landmark).any(name => name.contains("Revenge"))
    expect may_be_revenge == (did_harm and bone >= players)
  }
}

test "a Revenge hit another player's bone on its own turn" (seed: Int, players: Few) {
  expect_revenges_earned(seed, players)
}

test "it's no Revenge to hit your own bone, or to be knocked into someone else's" {
  (seed, players) = each((200030, 4), (316, 1), (41, 3), (91, 3))
  expect_revenges_earned(seed, players)
}

test "new turns put the new players into the same names" (seed: Int, players: Few, choice: u8) {
  family: Family = List.filled_by(players, i => "<{i}>")
  game = play(seed, players, 9, Household { tea: Int(choice) % players })
  stock = compile(play(seed, players, 9), family)
  turned = compile(play(seed, players, 9), family[game.starter..] + family[..game.starter])
  for i, entry in compile(game, family) {
    expected = if entry.landmark.feature is :range(_) | :hazard(_) { stock[i] } else { turned[i] }
    expect entry.name == expected.name
  }
}

// The two Jos' landmarks compete for names, and new turns change which landmarks those are.
test "new turns keep the same names when two players share theirs" {
  seed = each(1..7)
  family: Family = ["Jo", "Mum", "Jo"]
  stock = compile(play(seed, 3, 7), family)
  entries = compile(play(seed, 3, 7, Household { tea: 1 }), family)
  expect Set.of(entries.map(entry => copy entry.name)).size == entries.size
  for i, entry in entries {
    if entry.landmark.feature is :range(_) | :hazard(_) { expect entry.name == stock[i].name }
    if entry.landmark.feature is :town(_) { continue }  // A town's name may have two players.

    expected =
      stock[i].name.replace(family[stock[i].landmark.culprit], family[entry.landmark.culprit])
    expect (entry.name == expected) != entries[..i].any(earlier => earlier.name == expected)
  }
}
