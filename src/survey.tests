import ./skid { Leg }

fn straight(from: (F64, F64), to: (F64, F64), ending: Ending = :at_rest) -> Skid {
  start = point(from.0, from.1)
  end = point(to.0, to.1)
  bends = List.filled_by(49, i => start.mix(end, F64(i + 1) / 50.0))
  Skid { bone: 0, from: start, leg: Leg { bends, to: end, ending, turn: 0 } }
}

// One road is already there, running east to a herd at (800, 600).
fn tangles(skids: [Skid]) -> Int {
  var survey = Survey.new()
  survey.add([straight((200.0, 600.0), (800.0, 600.0))])
  rug = Rug { length: 1200.0, lowland: point(900.0, 600.0), hazards: [], rucks: [] }
  survey.judge(rug, skids).tangles()
}

test "roads may cross squarely, but not at a shallow angle" {
  expect tangles([straight((500.0, 300.0), (500.0, 900.0))]) == 0
  expect tangles([straight((200.0, 480.0), (700.0, 740.0))]) == 1
}

test "a road may not run through a herd, nor a herd graze on a road" {
  expect tangles([straight((830.0, 300.0), (830.0, 900.0))]) == 1
  expect tangles([straight((500.0, 200.0), (500.0, 560.0))]) == 1
}

test "a herd needs room from other herds, and from the edge" {
  expect tangles([straight((1400.0, 600.0), (920.0, 600.0))]) == 1
  expect tangles([straight((1400.0, 600.0), (985.0, 600.0))]) == 1
  expect tangles([straight((1400.0, 600.0), (1400.0, 60.0))]) == 1
}

test "roads may meet at a town" {
  blow = straight((800.0, 100.0), (800.0, 600.0), :into_bone(0))
  expect tangles([blow, straight((800.0, 600.0), (1100.0, 900.0))]) == 0
}

test "a ricochet may not double back on its own road" {
  out = straight((1200.0, 900.0), (1200.0, 46.0), :off_hem)
  expect tangles([out, straight((1200.0, 46.0), (1310.0, 700.0))]) == 1
  expect tangles([out, straight((1200.0, 46.0), (1650.0, 400.0))]) == 0
}

test "a ricochet has to turn the road" {
  graze = straight((1000.0, 130.0), (1300.0, 46.0), :off_hem)
  expect tangles([graze, straight((1300.0, 46.0), (1600.0, 130.0))]) == 1
}

test "a town needs less room than the herd that it replaces" {
  blow = straight((800.0, 100.0), (800.0, 600.0), :into_bone(0))
  expect tangles([blow, straight((800.0, 600.0), (920.0, 720.0))]) == 0
}

test "a pass that's used twice is a tangle, though its roads are clear of each other" {
  first = straight((200.0, 600.0), (600.0, 600.0), :over_ruck(0))
  second = straight((600.0, 200.0), (600.0, 600.0), :over_ruck(0))
  rug = Rug { length: 1200.0, lowland: point(900.0, 600.0), hazards: [], rucks: [] }
  var survey = Survey.new()
  expect survey.judge(rug, [first]).tangles() == 0
  expect survey.judge(rug, [first, second]) == Verdict { tight_spots: 0, reuses_pass: true }

  survey.add([first])
  expect survey.judge(rug, [second]) == Verdict { tight_spots: 0, reuses_pass: true }
  expect survey.judge(rug, [second]).tangles() == 1
}
