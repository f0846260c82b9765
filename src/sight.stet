// Judges whether a name's tail can still be followed, once narrow things are printed over it.
import ./country { Feature }
import ./geometry { Point, distance, distance_to, point }

const longest_gap = 48  // This is enough to cross a road at 35 degrees, as another road may.
const glimpse = 16      // Less of a tail than this isn't noticed, between two roads or at its end.
pub const half_thread = 3.5

// All that's within `radius` of a line. It's printed as part of `owner`.
pub data Stroke { owner: Feature, from: Point, to: Point, radius: F64 }

// The way from a plate to a landmark, as `length` spots that are one unit apart. It first
// touches the landmark at `arrival`.
pub type Trail { start: Point, heading: Point, length: Int, arrival: Int, hidden: List<Int> = [] }

fn Trail.spots_under(self, stroke: Stroke) -> List<Int> {
  // Here x runs along the trail, and y across it.
  [a, b] = [stroke.from - @start, stroke.to - @start]
  from = point(a.dot(@heading), a.dot(@heading.perpendicular()))
  to = point(b.dot(@heading), b.dot(@heading.perpendicular()))
  reach = stroke.radius + half_thread
  var spots = List<Int>()
  if min(from.y, to.y) > reach or max(from.y, to.y) < -reach { return spots }

  first = (min(from.x, to.x) - reach).to_int_clamped(0, @length)
  for spot in first..(max(from.x, to.x) + reach + 1.0).to_int_clamped(0, @length) {
    if distance_to([from, to], point(F64(spot), 0.0)) < reach { spots.push(spot) }
  }

  spots
}

// The strokes of `own` are the landmark, and the rest hide parts of the trail.
pub fn Trail.new(from: Point, to: Point, own: Feature, strokes: [Stroke]) -> Trail {
  length = distance(from, to).to_int(0) else panic("the map is finite")
  var trail = Trail {
    start: from,
    heading: (to - from).normalize_or_zero(),
    length,
    arrival: length,
  }

  for stroke in strokes {
    spots = trail.spots_under(stroke)
    if stroke.owner != own {
      trail.hidden.extend(spots)
    } else if spots.first() is some(spot) {
      trail.arrival = min(trail.arrival, spot)
    }
  }

  trail
}

pub fn Trail.cover(edit self, strokes: [Stroke]) {
  for stroke in strokes { @hidden += @spots_under(stroke) }
}

// Whether the trail is clear now, and wouldn't be if these were printed over it too.
pub fn Trail.is_spoiled_by(self, strokes: [Stroke]) -> Bool {
  spots = strokes.flat_map(stroke => @spots_under(stroke))
  not spots.is_empty() and @is_clear() and not Trail { ..self, hidden: @hidden + spots }.is_clear()
}

// Whether the tail soon comes out from under each stroke, and is in view from just before it
// arrives to its end.
pub fn Trail.is_clear(self) -> Bool {
  spots = @hidden.sorted()
  var gap_start = 0
  for i, spot in spots {
    if i == 0 or spot - spots[i - 1] > glimpse { gap_start = spot }
    if spot - gap_start >= longest_gap or spot >= @arrival - glimpse { return false }
  }

  true
}
