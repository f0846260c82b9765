type Few = Int where 1 <= it <= 12

test "everyone makes a ruck" (seed: Int, players: Few, bones: Few) {
  rug = lay_out(seed, players, bones)
  for player in 0..players { expect rug.rucks.any(ruck => ruck.culprit == player) }
}

test "rucks and hazards lie on the rug, apart, and clear of the lowland" (
  seed: Int,
  players: Few,
  bones: Few,
) {
  rug = lay_out(seed, players, bones)
  for i, hazard in rug.hazards {
    expect rug.distance_to_edge(hazard.at) > hazard_radius + hem
    expect rug.hazards[..i].all(other => distance(other.at, hazard.at) > 2.0 * hazard_radius)
    expect rug.rucks.all(ruck => distance_to(ruck.spine, hazard.at) > hazard_radius + ruck_radius)
  }

  for ruck in rug.rucks {
    expect ruck.spine.all(at => rug.distance_to_edge(at) > ruck_radius)
  }

  expect rug.distance_to_obstacle(rug.lowland) > 150.0
}

test "a flick starts on the hem" (seed: Int) {
  var rng = luck.stream(seed, :game)
  rug = Rug { length: 2000.0, lowland: point(900.0, 900.0), hazards: [], rucks: [] }
  expect rug.distance_to_edge(rug.anywhere_on_hem(edit rng)) == hem
}

test "a larger game gets a longer rug" {
  expect lay_out(1, 4, 9).length == 1440.0
  expect lay_out(1, 4, 20).length == 3200.0
  expect lay_out(1, 10, 1).length == 3600.0
}
