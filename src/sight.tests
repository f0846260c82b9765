import ./country { Event }

// Returns a stretch of road that crosses the x axis at this angle.
fn crossing(bone: Int, x: F64, degrees: F64) -> Stroke {
  half = point(degrees.to_radians().cos(), degrees.to_radians().sin()) * 400.0
  Stroke { owner: :road(bone), from: point(x, 0.0) - half, to: point(x, 0.0) + half, radius: 9.5 }
}

// The tail of road 0 runs east for 300 units.
fn is_clear_under(strokes: [Stroke]) -> Bool {
  Trail(point(0.0, 0.0), point(300.0, 0.0), :road(0), strokes).is_clear()
}

test "a tail may cross a road, but not run along under it" {
  expect is_clear_under([])
  expect is_clear_under([crossing(1, 150.0, each(90.0, 35.0, -35.0, 145.0))])
  expect not is_clear_under([crossing(1, 150.0, each(25.0, 0.0, 175.0))])
}

test "a tail has to come out before its landmark" {
  expect is_clear_under([crossing(1, each(10.0, 270.0, 315.0), 90.0)])
  expect not is_clear_under([crossing(1, each(280.0, 300.0), 90.0)])
}

test "two roads that are close together hide a tail as one wide one would" {
  expect is_clear_under([crossing(1, 100.0, 90.0), crossing(2, 150.0, 90.0)])
  expect not is_clear_under([crossing(2, 130.0, 90.0), crossing(1, 100.0, 90.0)])
}

test "a road's tail is in view as it meets that road, and from then on" {
  own = crossing(0, 200.0, 90.0)
  expect is_clear_under([own, crossing(1, 150.0, 90.0)])
  expect not is_clear_under([own, crossing(1, each(175.0, 200.0, 300.0), 90.0)])
}

test "a pass's tail hasn't arrived just because it meets the side of its gate" {
  pass = Feature.pass(Event { bone: 0, leg: 0 })
  gate = Stroke { ..crossing(0, 270.0, 90.0), owner: pass }
  expect Trail(point(0.0, 0.0), point(300.0, 0.0), pass, [gate]).is_clear()
  road = crossing(0, 300.0, 90.0)
  expect not Trail(point(0.0, 0.0), point(300.0, 0.0), pass, [gate, road]).is_clear()
}
