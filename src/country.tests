import ./game { play }
import ./samples { Few }

test "each accident leaves one landmark" (seed: Int, players: Few, bones: Few) {
  game = play(seed, players, bones)
  features = landmarks(game).map(landmark => landmark.feature)
  endings = game.bones.flat_map(bone => bone.legs.map(leg => leg.ending))
  expect features.count(f => f is :town(_)) == endings.count(ending => ending is :into_bone(_))
  expect features.count(f => f is :pass(_)) == endings.count(ending => ending is :over_ruck(_))
  expect features.count(f => f is :range(_)) == game.rug.rucks.size
  expect features.count(f => f is :hazard(_)) == game.rug.hazards.size
  expect features.count(f => f is :road(_)) == bones
  expect features.count(f => f is :sea(_)) == 1
  expect herds(game).size == bones
}

test "everyone is blamed, even with one bone to share" {
  blamed = landmarks(play(1, 9, 1)).map(landmark => landmark.culprit)
  expect blamed.has(each(0..9))
}

test "an ordinary game has towns, passes and every animal" {
  game = play(each(1..6), 4, 9)
  expect landmarks(game).count(landmark => landmark.feature is :town(_)) >= 2
  expect landmarks(game).any(landmark => landmark.feature is :pass(_))
  expect Animal.all.all(animal => herds(game).any(herd => herd.animal == animal))
}
