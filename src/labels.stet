// Finds a place for each name, and prints it on a solid plate so that no pattern shows through.
import markup
import ./country { Feature, Landmark }
import ./footprints { marks_of }
import ./game { Game }
import ./gazetteer { Entry }
import ./geometry { Point, direction, distance, distance_to, nearest_on, point }
import ./ink { Ink, fill, group, line, number, off_register, outline, stroke }
import ./lettering { leading, settings, style_of }
import ./page {
  Page, Rect, bottom_right, lies_within, middle, nearest_in, rect_around, share_no_spot, top_left,
  whole,
}
import ./roads { route }
import ./rug { hazard_radius, width }
import ./settlements { herd_badge_radius, pasture_radius }
import ./sight { Stroke, Trail, half_thread }
import ./survey { flick_radius, herd_radius, medallion_radius, pass_radius, town_radius }
import ./terrain { Peak, range_radius }
import ./typeset { Font }

const search_step = 10
const thread_clearance = 4.0
const wedge_length = 44.0
const wedge_half_width = 11.0
const most_rounds = 8

// A range's name pays this for lying on another range. It's more than any distance can cost.
const trespass_cost = 10_000.0

// This is more than any place with a clear tail can cost, even on another range.
const hidden_tail_cost = 100_000.0

// A tail that's hidden in any case is still better under a road than under a herd or another name.
const buried_tail_cost = hidden_tail_cost + 2.0 * trespass_cost

// A place that costs this much has a tail about two grid squares long, or a hidden one, or is on
// the wrong range.
const stranded_cost = 800.0

// The plate's tail points at `target`. `cost` is how hard the name is to match to its landmark.
pub data Label {
  feature: Feature,
  font: Font,
  lines: List<Text>,
  plate: Rect,
  target: Point,
  cost: F64,
}

fn circle(center: Point, radius: F64) -> List<Point> {
  List.filled_by(19, i => center + direction(F64(i * 20).to_radians()) * radius)
}

// Returns the line that a landmark's name may point at. A road's includes its herd's pasture.
fn course_of(game: Game, landmark: Landmark) -> List<Point> {
  match landmark.feature {
    :road(bone) => route(game.bones[bone]) + circle(landmark.at, herd_radius)
    :sea(_) => circle(landmark.at, 140.0)  // This is open tea, just off the wild bone's island.
    :range(ruck) => copy game.rug.rucks[ruck].spine
    :town(_) | :pass(_) | :hazard(_) => [landmark.at]
  }
}

// The line of a tail, from inside its plate to what it names.
data Thread { root: Point, tip: Point }

// The sea's name has no tail if it lies on the tea.
fn thread_of(feature: Feature, plate: Rect, target: Point) -> Thread? {
  if feature is :sea(_) and distance(nearest_in(plate, target), target) < 40.0 { return none }

  inner = rect_around(
    middle(plate),
    F64(plate.right - plate.left) / 2.0 - 18.0,
    F64(plate.bottom - plate.top) / 2.0 - 18.0,
  )
  root = nearest_in(inner, target)
  toward = (target - root).normalize_or_zero()
  Thread { root, tip: target - toward * if feature is :range(_) { 24.0 } else { 0.0 } }
}

// A line misses a rectangle if there's a gap between them along x, along y or across the line.
fn Thread.touches(self, plate: Rect) -> Bool {
  half_plate = bottom_right(plate) - middle(plate) + point(thread_clearance, thread_clearance)
  half_line = (@tip - @root) * 0.5
  apart = middle(plate) - (@root + half_line)
  across = half_line.perpendicular()
  apart.x.abs() <= half_plate.x + half_line.x.abs()
    and apart.y.abs() <= half_plate.y + half_line.y.abs()
    and apart.dot(across).abs() <= half_plate.dot(across.abs())
}

// Something round that's printed over the tails.
data Disc { at: Point, radius: F64 }

// Returns the herds, towns, hazards, medallions and flicks that this tail has to keep clear of.
fn discs_besides(game: Game, entries: [Entry], own: Feature) -> List<Disc> {
  var discs = List<Disc>()
  for entry in entries {
    Landmark { feature, at, .. } = entry.landmark
    if feature == own { continue }
    match feature {
      :road(number) => {
        bone = game.bones[number]
        discs += [
          Disc { at, radius: pasture_radius(bone) },
          Disc { at: roads.pasture_gate(bone), radius: herd_badge_radius },
          Disc { at: bone.start, radius: flick_radius },
        ]
      }
      :town(_) => discs.push(Disc { at, radius: town_radius })
      :hazard(_) => discs.push(Disc { at, radius: hazard_radius })
      :sea(_) | :pass(_) | :range(_) => {}
    }
  }

  for at in game.bones.flat_map(bone => roads.ricochets(bone)) {
    discs.push(Disc { at, radius: medallion_radius })
  }

  discs
}

fn Thread.runs_under(self, disc: Disc) -> Bool {
  distance_to([@root, @tip], disc.at) < disc.radius + 2.0 * thread_clearance
}

// A name would seem to belong to any plate or disc that its tail disappears under.
fn Thread.is_buried(self, plates: [Rect], discs: [Disc]) -> Bool {
  plates.any(plate => @touches(plate)) or discs.any(disc => @runs_under(disc))
}

// How far from its tip a tail meets its landmark.
table landmark_radius(feature: Feature) -> F64 {
  :town(_)                         => town_radius
  :pass(_)                         => pass_radius
  :hazard(_)                       => hazard_radius
  :road(_) or :sea(_) or :range(_) => 0.0
}

// Returns the part of the tail that's between its plate and its landmark.
fn Thread.trail(self, feature: Feature, plate: Rect, strokes: [Stroke]) -> Trail {
  toward = (@tip - @root).normalize_or_zero()
  length = distance(@root, @tip) - landmark_radius(feature)
  var from = @root
  while nearest_in(plate, from) == from and distance(@root, from) + 1.0 < length { from += toward }
  Trail(from, @root + toward * length, feature, strokes)
}

// Returns strokes that cover the tail as it's printed, with its wedge in four steps.
fn Thread.footprint(self, owner: Feature) -> List<Stroke> {
  wedge = (@tip - @root).normalize_or_zero() * min(distance(@root, @tip), wedge_length)
  var strokes: List<Stroke> = [Stroke { owner, from: @root, to: @tip, radius: half_thread }]
  for part in [0.0, 0.25, 0.5, 0.75] {
    radius = 3.0 + wedge_half_width * (1.0 - part)
    strokes.push(Stroke { owner, from: @root, to: @root + wedge * (part + 0.125), radius })
  }

  strokes
}

// A road ends in its herd's pasture, so its tail has arrived once it gets there.
fn footprint_of_roads(game: Game) -> List<Stroke> {
  var strokes = List<Stroke>()
  for number, bone in game.bones {
    at = bone.place()
    strokes.push(Stroke { owner: :road(number), from: at, to: at, radius: pasture_radius(bone) })
    strokes += roads.footprint(number, bone)
  }

  strokes
}

// A tail that has been placed. Any later one is printed over it.
data Tail { thread: Thread, trail: Trail }

// Returns the spines of the ranges that this landmark's name would be taken for, if it lay on them.
fn rival_spines(game: Game, feature: Feature) -> List<List<Point>> {
  :range(own) = feature else return []
  var spines = game.rug.rucks.map(ruck => copy ruck.spine)
  _ = spines.remove(own)
  spines
}

// A spine's steps are shorter than `range_radius`, so one that crosses the plate has a point near
// it.
fn lies_on_range(plate: Rect, spine: [Point]) -> Bool {
  (low, high) = (top_left(plate), bottom_right(plate))
  corners = [low, point(high.x, low.y), high, point(low.x, high.y)]
  spine.any(at => distance(nearest_in(plate, at), at) < range_radius)
    or corners.any(corner => distance_to(spine, corner) < range_radius)
}

// Returns the free place that's closest to the landmark's course, looking up to `range` away for
// one that costs less than `budget`.
fn search(
  page: Page,
  tails: [Tail],
  discs: [Disc],
  strokes: [Stroke],
  rivals: [List<Point>],
  entry: Entry,
  course: [Point],
  range: Int,
  budget: F64,
) -> Label? {
  feature = entry.landmark.feature
  choices = settings(entry.heading(space: "\u{a0}"), style_of(feature))
  longest = choices.map(it => max(it.width, it.height)).max() else panic("a name has a setting")
  reach = F64(range + longest / 2 + search_step)
  window = rect_around(entry.landmark.at, reach, reach)
  nearby = [page.plates[..], page.marks[..]].flat_map(
    rects => rects.filter(rect => not rect.misses(window))
  )

  // A tail may end outside the window, but on a part of the course that's no further from its plate
  // than the landmark is.
  near_strokes = strokes.filter(stroke => distance(stroke.from, entry.landmark.at) < 3.0 * reach)
  near_rivals = rivals.filter(spine => lies_on_range(window, spine))
  var best: Label? = none, least = budget
  for setting in choices {
    for down in -range..=range by search_step {
      top = whole(entry.landmark.at.y) + down - setting.height / 2
      row = Rect { ..window, top, bottom: top + setting.height }
      in_row = nearby.filter(rect => not rect.misses(row))
      for across in -range..=range by search_step {
        left = whole(entry.landmark.at.x) + across - setting.width / 2
        plate = Rect { ..row, left, right: left + setting.width }
        drift = 0.3 * distance(middle(plate), entry.landmark.at)
        if drift + setting.cost >= least { continue }
        if not page.bounds.holds(plate) or not in_row.all(other => plate.misses(other)) { continue }

        target = nearest_on(course, middle(plate))
        gap = distance(nearest_in(plate, target), target)
        var cost = 2.0 * gap + drift + setting.cost
        if cost >= least or tails.any(other => other.thread.touches(plate)) { continue }

        if near_rivals.any(spine => lies_on_range(plate, spine)) { cost += trespass_cost }
        if cost >= least { continue }

        if thread_of(feature, plate, target) is some(thread) {
          if thread.is_buried(page.plates, discs) {
            cost += buried_tail_cost
          } else if not thread.trail(feature, plate, near_strokes).is_clear() {
            cost += hidden_tail_cost
          }

          if cost >= least { continue }
          over = thread.footprint(feature)
          cost += F64(tails.count(other => other.trail.is_spoiled_by(over))) * hidden_tail_cost
        }

        if cost < least {
          least = cost
          best = Label {
            feature,
            font: setting.font,
            lines: copy setting.lines,
            plate,
            target,
            cost,
          }
        }
      }
    }
  }

  best
}

fn bounds_of(game: Game) -> Rect {
  Rect { left: 4, top: 4, right: whole(width) - 4, bottom: whole(game.rug.length) - 4 }
}

// No plate hides another or a mark, or is cut off.
spec fn are_in_the_clear(labels: [Label], game: Game, peaks: [Peak]) -> Bool {
  every i in 0..labels.size {
    lies_within(labels[i].plate, bounds_of(game))
      and (every j in 0..i { share_no_spot(labels[i].plate, labels[j].plate) })
      and every mark in marks_of(game, peaks) { share_no_spot(labels[i].plate, mark) }
  }
}

// Gives each name in turn the best place that's left.
fn place_in_order(game: Game, entries: [Entry], peaks: [Peak]) -> List<Label> {
  claim are_in_the_clear(result, game, peaks)

  var page = Page.new(bounds_of(game), marks_of(game, peaks))
  var labels = List<Label>(), tails = List<Tail>()
  strokes = footprint_of_roads(game)
  for entry in entries {
    invariant labels.size == page.plates.size
    invariant every i in 0..labels.size { labels[i].plate == page.plates[i] }

    course = course_of(game, entry.landmark)
    discs = discs_besides(game, entries, entry.landmark.feature)
    rivals = rival_spines(game, entry.landmark.feature)
    label = search(page, tails, discs, strokes, rivals, entry, course, 400, budget: trespass_cost)
      else search(
        page,
        tails,
        discs,
        strokes,
        rivals,
        entry,
        course,
        whole(width),
        budget: F64.infinity(),
      )
      else continue
    if not page.add(label.plate) { panic("the search only finds free places") }
    if thread_of(label.feature, label.plate, label.target) is some(thread) {
      over = thread.footprint(label.feature)
      for edit earlier in tails { earlier.trail.cover(over) }
      tails.push(Tail { thread, trail: thread.trail(label.feature, label.plate, strokes) })
    }

    labels.push(label)
  }

  labels
}

// Having more names on the map comes before having them well placed.
fn badness(labels: [Label]) -> (Int, F64) { (-labels.size, labels.map(label => label.cost).sum()) }

// Places every name that there's room for. One that fits nowhere is only in the gazetteer.
pub fn place(game: Game, entries: [Entry], peaks: [Peak]) -> List<Label> {
  claim are_in_the_clear(result, game, peaks)

  var order = entries.sorted_by(entry => style_of(entry.landmark.feature).turn)
  var latest = place_in_order(game, order, peaks), best = copy latest
  for _ in 1..most_rounds {
    // A name that was boxed in or crowded out by earlier ones gets to choose first in the next
    // round.
    settled = latest.filter(label => label.cost <= stranded_cost).map(label => label.feature)
    stranded = order.map(entry => entry.landmark.feature).filter(it => not settled.has(it))
    are_first = order[..stranded.size].all(entry => stranded.has(entry.landmark.feature))
    if stranded.is_empty() or are_first { break }
    order.sort_by(entry => not stranded.has(entry.landmark.feature))
    latest = place_in_order(game, order, peaks)
    if badness(latest) < badness(best) { best = copy latest }
  }

  best
}

// Returns the landmarks whose tails can't be followed, once these labels are printed in order.
pub fn hidden_tails(game: Game, entries: [Entry], labels: [Label]) -> List<Feature> {
  var hidden = List<Feature>(), strokes = footprint_of_roads(game)
  for label in reverse labels {
    thread = thread_of(label.feature, label.plate, label.target) else continue
    plates =
      labels.filter_map(it => if it.feature == label.feature { none } else { some(it.plate) })
    is_hidden = thread.is_buried(plates, discs_besides(game, entries, label.feature))
      or not thread.trail(label.feature, label.plate, strokes).is_clear()
    if is_hidden { hidden.push(label.feature) }
    strokes += thread.footprint(label.feature)
  }

  hidden
}

// A tail is printed under the roads and the herds, so it hides neither.
pub fn tail(label: Label) -> Html {
  Thread { root, tip } = thread_of(label.feature, label.plate, label.target) else return ""
  toward = (label.target - root).normalize_or_zero()

  // Past a short wedge, a tail is a thread, which can't be mistaken for a road.
  wedge_tip = root + toward * min(distance(root, tip), wedge_length)
  aside = toward.perpendicular() * wedge_half_width
  wedge = outline([root + aside, wedge_tip, root - aside])
  thread = line([root, tip])
  rim = style_of(label.feature).rim
  group("tail", [
    stroke(thread, :indigo, 2.0 * half_thread),
    stroke(wedge, :indigo, 6.0),
    fill(wedge, rim),
    stroke(thread, rim, 2.2),
  ])
}

fn rounded(rect: Rect, inset: F64, ink: Ink) -> Html {
  corner = top_left(rect) + point(inset, inset)
  size = bottom_right(rect) - top_left(rect) - point(inset, inset) * 2.0
  """
    <rect x='{number(corner.x)}' y='{number(corner.y)}' width='{number(size.x)}' height='{number(size.y)}'
     rx='{number(15.0 - inset)}' fill='{ink.hex}'/>
    """
}

pub fn print(label: Label) -> Html {
  style = style_of(label.feature)
  var marks: List<Html> = [
    rounded(label.plate, 1.0, :indigo),
    off_register(rounded(label.plate, 4.0, :orange)),
    rounded(label.plate, 4.0, style.rim),
    rounded(label.plate, 6.0, style.plate),
  ]
  for i, text in label.lines {
    lines_down = F64(i) - F64(label.lines.size - 1) / 2.0
    offset = point(-label.font.measure(text) / 2.0, (lines_down * leading + 0.34) * label.font.size)
    marks.push(label.font.print(text, middle(label.plate) + offset, style.text))
  }

  group("name", marks)
}
