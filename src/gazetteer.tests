import ./game { play }
import ./geometry { point }

type Few = Int where 1 <= it <= 10

test "grid references count from the northwest corner" {
  expect grid_reference(point(0.0, 0.0)) == "A1"
  expect grid_reference(point(179.0, 180.0)) == "A2"
  expect grid_reference(point(1799.0, 2000.0)) == "J12"
}

test "every entry blames its culprit by name, and everyone is named" (
  seed: Int,
  players: Few,
  bones: Few,
) {
  family = List.filled_by(players, i => "Cousin <{i}>")
  entries = compile(play(seed, players, bones), family)
  for entry in entries { expect entry.cause.contains(family[entry.landmark.culprit]) }
  for name in family { expect entries.any(entry => entry.cause.contains(name)) }
}

test "a town is on the itinerary of both its bones, and a pass on its own bone's" {
  game = play(each(1..4), 2, 9)
  entries = compile(game, ["Ann", "Bo"])
  for entry in entries {
    if entry.landmark.feature is :town(event) {
      other = event.struck_bone(game)
      expect entries[event.bone].cause.contains("into bone {other + 1} at {entry.name};")
      expect entries[other].cause.contains("struck by bone {event.bone + 1} at {entry.name};")
    }

    if entry.landmark.feature is :pass(event) {
      expect entries[event.bone].cause.contains("over {entry.name};")
    }
  }

  for i, bone in game.bones {
    expect entries[i].cause.cut_last(';').1?.contains(bone.face.plural) == true
  }
}

test "a Great Aunt isn't made Lesser, and The Anh keeps his capital" {
  story = as_text(2, compile(play(2, 2, 20), ["Great Aunt Bea", "The Anh"]))
  expect not story.contains("Lesser Aunt Bea")
  expect not story.contains("the Anh")
}

// Few players repeat their names more often, and that's when a name gets reworded.
type Couple = Int where 1 <= it <= 2

test "a player's name is printed as given, even if it has one of the map's own words" (
  seed: Int,
  players: Couple,
) {
  game = play(seed, players, 10)
  strangers = List.filled_by(players, i => "<{i}>")
  entries = compile(game, strangers)
  for word in Set.of(entries.flat_map(entry => entry.name.words().list())) {
    if word.contains("<") { continue }
    family = strangers.map(stranger => "{word} {stranger} {word}")
    var expected = as_text(seed, entries)
    for i, stranger in strangers { expected = expected.replace(stranger, family[i]) }
    expect as_text(seed, compile(game, family)) == expected
  }
}
