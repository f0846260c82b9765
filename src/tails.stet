// The tail that leads from a name's plate to its landmark, and whether it can be followed.
import ./country { Feature }
import ./footprints { Disc, Overprint, Stroke }
import ./geometry { Point, distance, distance_to, point }
import ./page { Rect, bottom_right, middle, nearest_in, rect_around }
import ./rug { hazard_radius }
import ./survey { pass_radius, town_radius }

pub const half_width = 3.5
pub const wedge_length = 44.0
pub const wedge_half_width = 11.0
const clearance = 4.0
const longest_gap = 48  // This is enough to cross a road at 35 degrees, as another road may.
const glimpse = 16      // Less of a tail than this isn't noticed, between two roads or at its end.

// A tail runs from `root`, inside its plate, to `tip`. The part between the plate and the landmark
// is `length` spots that are one unit apart, from `start` on.
pub type Tail {
  owner: Feature,
  pub readonly root: Point,
  pub readonly tip: Point,
  start: Point,
  heading: Point,
  length: Int,
  arrival: Int,             // This is the first spot that's known to touch the landmark.
  covered: List<Int> = [],  // These spots are known to be under something else.
}

// How far from its tip a tail meets its landmark.
table landmark_radius(feature: Feature) -> F64 {
  :town(_)                         => town_radius
  :pass(_)                         => pass_radius
  :hazard(_)                       => hazard_radius
  :road(_) or :sea(_) or :range(_) => 0.0
}

fn Tail.new(owner: Feature, plate: Rect, root: Point, tip: Point) -> Tail {
  toward = (tip - root).normalize_or_zero()
  reach = distance(root, tip) - landmark_radius(owner)
  var start = root
  while nearest_in(plate, start) == start and distance(root, start) + 1.0 < reach {
    start += toward
  }

  end = root + toward * reach
  length = distance(start, end).to_int(0) else panic("the map is finite")
  heading = (end - start).normalize_or_zero()
  Tail { owner, root, tip, start, heading, length, arrival: length }
}

// The sea's name has no tail if it lies on the tea.
pub fn Tail.of(owner: Feature, plate: Rect, target: Point) -> Tail? {
  if owner is :sea(_) and distance(nearest_in(plate, target), target) < 40.0 { return none }

  inner = rect_around(
    middle(plate),
    F64(plate.right - plate.left) / 2.0 - 18.0,
    F64(plate.bottom - plate.top) / 2.0 - 18.0,
  )
  root = nearest_in(inner, target)
  toward = (target - root).normalize_or_zero()
  Tail(owner, plate, root, target - toward * if owner is :range(_) { 24.0 } else { 0.0 })
}

// Returns strokes that cover the tail as it's printed, with its wedge in four steps.
pub fn Tail.footprint(self) -> List<Stroke> {
  wedge = (@tip - @root).normalize_or_zero() * min(distance(@root, @tip), wedge_length)
  var strokes: List<Stroke> = [Stroke { owner: @owner, from: @root, to: @tip, radius: half_width }]
  for part in [0.0, 0.25, 0.5, 0.75] {
    radius = 3.0 + wedge_half_width * (1.0 - part)
    strokes.push(Stroke { owner: @owner, from: @root, to: @root + wedge * (part + 0.125), radius })
  }

  strokes
}

// A line misses a rectangle if there's a gap between them along x, along y or across the line.
pub fn Tail.touches(self, plate: Rect) -> Bool {
  half_plate = bottom_right(plate) - middle(plate) + point(clearance, clearance)
  half_line = (@tip - @root) * 0.5
  apart = middle(plate) - (@root + half_line)
  across = half_line.perpendicular()
  apart.x.abs() <= half_plate.x + half_line.x.abs()
    and apart.y.abs() <= half_plate.y + half_line.y.abs()
    and apart.dot(across).abs() <= half_plate.dot(across.abs())
}

fn Tail.runs_under(self, disc: Disc) -> Bool {
  distance_to([@root, @tip], disc.at) < disc.radius + 2.0 * clearance and disc.owner != @owner
}

fn Tail.spots_under(self, stroke: Stroke) -> List<Int> {
  // Here x runs along the tail, and y across it.
  [a, b] = [stroke.from - @start, stroke.to - @start]
  from = point(a.dot(@heading), a.dot(@heading.perpendicular()))
  to = point(b.dot(@heading), b.dot(@heading.perpendicular()))
  reach = stroke.radius + half_width
  var spots = List<Int>()
  if min(from.y, to.y) > reach or max(from.y, to.y) < -reach { return spots }

  first = (min(from.x, to.x) - reach).to_int_clamped(0, @length)
  for spot in first..(max(from.x, to.x) + reach + 1.0).to_int_clamped(0, @length) {
    if distance_to([from, to], point(F64(spot), 0.0)) < reach { spots.push(spot) }
  }

  spots
}

// Notes that these are printed over the tail. Its owner's strokes are the landmark itself.
pub fn Tail.cover(edit self, strokes: [Stroke]) {
  for stroke in strokes {
    spots = @spots_under(stroke)
    if stroke.owner != @owner {
      @covered.extend(spots)
    } else if spots.first() is some(spot) {
      @arrival = min(@arrival, spot)
    }
  }
}

// Whether the tail soon comes out from under each stroke that covers it, and is in view from just
// before it arrives to its end.
fn Tail.shows_through(self) -> Bool {
  spots = @covered.sorted()
  var gap_start = 0
  for i, spot in spots {
    if i == 0 or spot - spots[i - 1] > glimpse { gap_start = spot }
    if spot - gap_start >= longest_gap or spot >= @arrival - glimpse { return false }
  }

  true
}

// A tail may cross a stroke, such as a road or another tail. But its name would seem to belong to
// any solid thing, such as a plate or a herd, that it went under at all.
pub type Sight = clear | hidden_by_stroke | hidden_by_solid

// Judges whether the tail can be followed, once the other names' plates and the overprint are on
// it.
pub fn Tail.judge(self, plates: [Rect], overprint: Overprint) -> Sight {
  if plates.any(plate => @touches(plate)) or overprint.discs.any(disc => @runs_under(disc)) {
    return :hidden_by_solid
  }

  var printed = copy self
  printed.cover(overprint.strokes)
  if printed.shows_through() { :clear } else { :hidden_by_stroke }
}

// Whether the tail shows through what covers it now, and wouldn't with a later tail's footprint
// too.
pub fn Tail.would_be_hidden_by(self, later: [Stroke]) -> Bool {
  spots = later.flat_map(stroke => @spots_under(stroke))
  not spots.is_empty()
    and @shows_through()
    and not Tail { ..self, covered: @covered + spots }.shows_through()
}
