import ./game { Animal, play }
import ./gazetteer { compile }

type Few = Int where 1 <= it <= 10

test "the printed map has a flick, a road and a herd of the right animal for each bone" (
  seed: Int,
  bones: Few,
) {
  game = play(seed, 2, bones)
  svg = draw(game, compile(game, ["Ann", "Bo"]))
  expect svg.count("class='flick'") == bones and svg.count("class='road'") == bones
  printed = svg.split_text("<g class='herd'>").list()[1..].map(rest => rest.cut('\n').0)
  expect printed.size == bones
  for number, bone in game.bones {
    for animal in Animal.all {
      expect printed[number].contains("href='#{animal}'") == (animal == bone.face)
    }
  }

  endings = game.bones.flat_map(bone => bone.legs.map(leg => leg.ending))
  expect svg.count("class='town'") == endings.count(ending => ending is :into_bone(_))
}
