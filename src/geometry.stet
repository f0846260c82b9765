// Points on the rug. x runs east and y runs south, in the units of the printed map.
import vectors

pub type Point = vectors.Vec2<F64>

pub fn point(x: F64, y: F64) -> Point { vectors.vec2(x, y) }

// Returns the vector of length 1 at this angle, in radians clockwise from east.
pub fn direction(angle: F64) -> Point { point(angle.cos(), angle.sin()) }

pub fn angle_of(vector: Point) -> F64 { vector.y.atan2(vector.x) }

pub fn distance(a: Point, b: Point) -> F64 { (a - b).length() }

// Returns the direction in which something leaves a wall whose unit normal is `normal`.
pub fn reflect(heading: Point, normal: Point) -> Point {
  heading - normal * (2.0 * heading.dot(normal))
}

// Returns the closest point to `at` on the line that joins `corners`.
pub fn nearest_on(corners: [Point], at: Point) -> Point {
  require corners.size > 0

  var nearest = corners[0]
  for i in 1..corners.size {
    start = corners[i - 1]
    span = corners[i] - start
    if span.length_squared() == 0.0 { continue }
    candidate = start + span * ((at - start).dot(span) / span.length_squared()).clamp(0.0, 1.0)
    if (candidate - at).length_squared() < (nearest - at).length_squared() { nearest = candidate }
  }

  nearest
}

pub fn distance_to(corners: [Point], at: Point) -> F64 { distance(nearest_on(corners, at), at) }

expect reflect(point(3.0, 4.0), point(0.0, -1.0)) == point(3.0, -4.0)
expect nearest_on([point(0.0, 0.0), point(8.0, 0.0)], point(2.0, 5.0)) == point(2.0, 0.0)
expect distance_to([point(0.0, 0.0), point(8.0, 0.0)], point(11.0, 4.0)) == 5.0
expect distance_to([point(1.0, 1.0), point(1.0, 1.0)], point(1.0, 3.0)) == 2.0

// Returns the point that's the fraction `t` of the way along a quadratic Bezier curve.
pub fn on_arc(from: Point, control: Point, to: Point, t: F64) -> Point {
  from.mix(control, t).mix(control.mix(to, t), t)
}

expect on_arc(point(0.0, 0.0), point(4.0, 4.0), point(8.0, 0.0), 0.5) == point(4.0, 2.0)
