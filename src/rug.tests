import ./samples { Few, with_things }

test "everyone makes a ruck" (seed: Int, players: Few, bones: Few) {
  rug = lay_out(seed, players, bones)
  for player in 0..players { expect rug.rucks.any(ruck => ruck.culprit == player) }
}

test "rucks and hazards lie on the rug, apart, and clear of the lowland" (
  seed: Int,
  players: Few,
  bones: Few,
) {
  rug = lay_out(seed, players, bones)
  for i, hazard in rug.hazards {
    expect rug.distance_to_edge(hazard.at) > hazard_radius + hem
    expect rug.hazards[..i].all(other => distance(other.at, hazard.at) > 2.0 * hazard_radius)
    expect rug.rucks.all(ruck => distance_to(ruck.spine, hazard.at) > hazard_radius + ruck_radius)
  }

  for ruck in rug.rucks {
    expect ruck.spine.all(at => rug.distance_to_edge(at) > ruck_radius)
  }

  expect rug.distance_to_obstacle(rug.lowland) > 150.0
}

test "a flick starts on the hem" (seed: Int) {
  var rng = luck.stream(seed, :game)
  rug = Rug { length: 2000.0, lowland: point(900.0, 900.0), hazards: [], rucks: [] }
  expect rug.distance_to_edge(rug.anywhere_on_hem(edit rng)) == hem
}

test "a larger game gets a longer rug" {
  expect lay_out(1, 4, 9).length == 1440.0
  expect lay_out(1, 4, 20).length == 3200.0
  expect lay_out(1, 10, 1).length == 3600.0
}

type Things = Int where 0 <= it <= 8

test "things take the stock hazards' spots and bounces, and further ones are clear of the rest" (
  seed: Int,
  players: Few,
  is_large: Bool,
  count: Things,
) {
  bones = if is_large { 13 } else { 12 }
  home = with_things(count)
  (stock, rug) = (lay_out(seed, players, bones), lay_out(seed, players, bones, home))
  expect rug.rucks == stock.rucks and rug.lowland == stock.lowland
  expect rug.hazards.size == max(stock.hazards.size, 2 + count)
  if rug.hazards.size == stock.hazards.size { expect rug.length == stock.length }
  for i, hazard in rug.hazards {
    replaced = stock.hazards.get(i)?.occupant.stand_in()
    expect hazard.occupant.stand_in() == (replaced else :slipper)
    if home.things.get(i - 2) is some(thing) {
      expect hazard.occupant == :thing(thing, replaced) and hazard.culprit == thing.who
    } else {
      expect hazard == stock.hazards[i]
    }

    if stock.hazards.get(i) is some(was) {
      expect hazard.at == was.at
      continue
    }

    // A road and its medallion can pass on any side.
    expect rug.distance_to_edge(hazard.at) > hazard_radius + hem + 100.0
    expect rug.hazards[..i].all(
      other => distance(other.at, hazard.at) > 2.0 * hazard_radius + 100.0
    )
    expect rug.rucks.all(
      ruck => distance_to(ruck.spine, hazard.at) > hazard_radius + ruck_radius + 100.0
    )
    expect distance(rug.lowland, hazard.at) > lowland_radius + hazard_radius
  }
}

test "the rug only grows for things that it has no room for" {
  expect lay_out(1, 4, 9, with_things(8)).length > 1440.0
  expect lay_out(1, 4, 30, with_things(8)).length == lay_out(1, 4, 30).length
}
