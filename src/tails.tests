import ./country { Event }

// Returns a stretch of road that crosses the x axis at this angle.
fn crossing(bone: Int, x: F64, degrees: F64) -> Stroke {
  half = point(degrees.to_radians().cos(), degrees.to_radians().sin()) * 400.0
  Stroke { owner: :road(bone), from: point(x, 0.0) - half, to: point(x, 0.0) + half, radius: 9.5 }
}

// Returns a tail whose plate is too far away to cover any of it.
fn bare_tail(owner: Feature, root: Point, tip: Point) -> Tail {
  Tail(owner, rect_around(point(-500.0, -500.0), 10.0, 10.0), root, tip)
}

// The tail runs east, and meets its landmark after 300 units.
fn is_clear_under(strokes: [Stroke], owner: Feature = :road(0)) -> Bool {
  tail = bare_tail(owner, point(0.0, 0.0), point(300.0 + landmark_radius(owner), 0.0))
  tail.judge([], Overprint { discs: [], strokes }) == :clear
}

test "a tail may cross a road, but not run along under it" {
  expect is_clear_under([])
  expect is_clear_under([crossing(1, 150.0, each(90.0, 35.0, -35.0, 145.0))])
  expect not is_clear_under([crossing(1, 150.0, each(25.0, 0.0, 175.0))])
}

test "a tail has to come out before its landmark" {
  expect is_clear_under([crossing(1, each(10.0, 270.0, 315.0), 90.0)])
  expect not is_clear_under([crossing(1, each(280.0, 300.0), 90.0)])
}

test "two roads that are close together hide a tail as one wide one would" {
  expect is_clear_under([crossing(1, 100.0, 90.0), crossing(2, 150.0, 90.0)])
  expect not is_clear_under([crossing(2, 130.0, 90.0), crossing(1, 100.0, 90.0)])
}

test "a road's tail is in view as it meets that road, and from then on" {
  own = crossing(0, 200.0, 90.0)
  expect is_clear_under([own, crossing(1, 150.0, 90.0)])
  expect not is_clear_under([own, crossing(1, each(175.0, 200.0, 300.0), 90.0)])
}

test "a pass's tail hasn't arrived just because it meets the side of its gate" {
  pass = Feature.pass(Event { bone: 0, leg: 0 })
  gate = Stroke { ..crossing(0, 270.0, 90.0), owner: pass }
  expect is_clear_under([gate], pass)
  expect not is_clear_under([gate, crossing(0, 300.0, 90.0)], pass)
}

test "a tail touches a plate that it crosses or grazes, but not one that it passes" {
  plate = Rect { left: 100, top: 100, right: 200, bottom: 150 }
  (from, to, is_touching) = each(
    ((0.0, 120.0), (300.0, 130.0), true),
    ((0.0, 97.0), (300.0, 97.0), true),
    ((0.0, 90.0), (300.0, 90.0), false),
    ((0.0, 120.0), (90.0, 120.0), false),
    ((0.0, 205.0), (205.0, 0.0), true),
    ((0.0, 180.0), (180.0, 0.0), false),
  )
  expect bare_tail(:road(0), point(from.0, from.1), point(to.0, to.1)).touches(plate) == is_touching
}

test "a tail may go under its own landmark's disc, but not another's or a medallion" {
  (owner, sight): (Feature?, Sight) =
    each((:road(0), :clear), (:road(1), :hidden_by_solid), (none, :hidden_by_solid))
  overprint = Overprint {
    discs: [Disc { owner, at: point(150.0, 0.0), radius: 40.0 }],
    strokes: [],
  }

  expect bare_tail(:road(0), point(0.0, 0.0), point(300.0, 0.0)).judge([], overprint) == sight
}
