import ./geometry { point }
import ./rug { Hazard, Ruck, lay_out }

fn bare_rug() -> Rug {
  Rug { length: 1200.0, lowland: point(900.0, 600.0), hazards: [], rucks: [] }
}

// The ruck runs from north to south, 600 from the west edge.
fn rucked_rug() -> Rug {
  spine = range_of_points(point(600.0, 400.0), point(0.0, 48.0), 9)
  Rug { ..bare_rug(), rucks: [Ruck { spine, origin: :stock(:knee), culprit: 0 }] }
}

fn range_of_points(first: Point, step: Point, count: Size) -> List<Point> {
  List.filled_by(count, i => first + step * F64(i))
}

fn flick(rug: Rug, resting: [Point], at: Point, heading: F64, reach: F64) -> List<Skid> {
  var rng = luck.stream(1, :game)
  play_out(edit rng, rug, resting, Motion { bone: resting.size, at, heading, spin: 0.0, reach })
}

fn endings(skids: [Skid]) -> List<Ending> { skids.map(skid => skid.leg.ending) }

test "on flat felt, a bone goes as far as its reach" {
  skids = flick(bare_rug(), [], point(100.0, 600.0), 0.0, 240.0)
  expect endings(skids) == [:at_rest]
  expect skids[0].leg.to == point(340.0, 600.0)
}

test "the hem turns a bone back" {
  skids = flick(bare_rug(), [], point(200.0, 600.0), pi, 500.0)
  expect endings(skids) == [:off_hem, :at_rest]
  expect skids[1].leg.to.x > 300.0
}

test "a hard, square flick gets over a ruck" {
  skids = flick(rucked_rug(), [], point(300.0, 600.0), 0.0, 800.0)
  expect endings(skids) == [:over_ruck(0), :at_rest]
  expect skids[0].leg.to == point(600.0, 600.0)
  expect skids[1].leg.to.x > 700.0
}

test "a soft or glancing flick comes off a ruck" {
  (heading, reach) = each((0.0, 400.0), (0.9, 800.0))
  skids = flick(rucked_rug(), [], point(450.0 - 150.0 * (0.9 - heading), 500.0), heading, reach)
  expect endings(skids) == [:off_ruck(0), :at_rest]
  expect skids[1].leg.to.x < 560.0
}

test "a bone comes off a hazard" {
  slipper = Hazard { occupant: :stock(:slipper), at: point(600.0, 600.0), culprit: 0 }
  skids = flick(Rug { ..bare_rug(), hazards: [slipper] }, [], point(300.0, 600.0), 0.0, 500.0)
  expect endings(skids) == [:off_hazard(0), :at_rest]
}

test "both bones leave a collision from where the struck one lay" {
  target = point(600.0, 630.0)
  skids = flick(bare_rug(), [target], point(300.0, 600.0), 0.0, 800.0)
  expect endings(skids) == [:into_bone(0), :at_rest, :at_rest]
  expect skids.map(skid => skid.bone) == [1, 1, 0]
  expect skids[0].leg.to == target and skids[1].from == target and skids[2].from == target
}

test "any flick leaves unbroken tracks on the rug, and every bone comes to rest" (seed: Int) {
  rug = lay_out(seed, 4, 9)
  var rng = luck.stream(seed, :game)
  var places = List.filled_by(8, _ => rug.anywhere(edit rng, hem))
  start = rug.anywhere_on_hem(edit rng)
  skids = flick(rug, places, start, luck.angle(edit rng), 4000.0)

  places.push(start)
  var is_moving = List.filled(9, false)
  for skid in skids {
    expect skid.from == places[skid.bone]
    expect skid.leg.points(skid.from).all(at => rug.distance_to_edge(at) >= hem)
    places[skid.bone] = skid.leg.to
    is_moving[skid.bone] = skid.leg.ending != :at_rest
    if skid.leg.ending is :into_bone(other) {
      expect places[other] == skid.leg.to
      is_moving[other] = true
    }
  }

  expect not is_moving.has(true)
}
