import ./game { play }
import ./geometry { point }

test "twelve roads in a row all look different" {
  looks = List.filled_by(12, bone => "{road_ink(bone)} {stitch(bone) else "plain"}")
  expect Set.of(looks).size == 12
}

test "a route visits every bounce in order" {
  bone = play(5, 4, 4).bones[each(0..4)]
  stops = bone.legs.map(leg => leg.to)
  expect route(bone).filter(at => stops.has(at)) == stops
}

test "even a short leg has an arrow" {
  (steps, count) = each((10, 1), (65, 4))
  expect arrows(List.filled_by(steps + 1, i => point(F64(i) * 10.0, 0.0))).size == count
}
