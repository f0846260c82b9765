// Finds a place for each name on the map.
import ./country { Feature, Landmark }
import ./footprints { Overprint, marks_of }
import ./game { Game }
import ./gazetteer { Entry }
import ./geometry { Point, direction, distance, distance_to, nearest_on, point }
import ./labels { Label }
import ./lettering { Setting, settings, style_of }
import ./page {
  Page, Rect, bottom_right, lies_within, middle, nearest_in, rect_around, share_no_spot, top_left,
  whole,
}
import ./roads { route }
import ./rug { width }
import ./survey { herd_radius }
import ./tails { Sight, Tail }
import ./terrain { Peak, range_radius }

const search_step = 10
const near_range = 400  // A name only looks further than this if it finds no good place.
const most_rounds = 8

// A range's name pays this for lying on another range. It's more than any distance can cost.
const trespass_cost = 10_000.0

// This is more than any place with a clear tail can cost, even on another range.
const hidden_tail_cost = 100_000.0

// A place that costs this much has a tail about two grid squares long, or a hidden one, or is on
// the wrong range.
const stranded_cost = 800.0

// A tail that's hidden in any case is still better under a road than under a herd or another name.
table cost_of(sight: Sight) -> F64 {
  :clear            => 0.0
  :hidden_by_stroke => hidden_tail_cost
  :hidden_by_solid  => hidden_tail_cost + 2.0 * trespass_cost
}

fn circle(center: Point, radius: F64) -> List<Point> {
  List.filled_by(19, i => center + direction(F64(i * 20).to_radians()) * radius)
}

// Returns the line that a landmark's name may point at. A road's includes its herd's pasture.
fn course_of(game: Game, landmark: Landmark) -> List<Point> {
  match landmark.feature {
    :road(bone) => route(game.bones[bone]) + circle(landmark.at, herd_radius)
    :sea(_) => circle(landmark.at, 140.0)  // This is open tea, just off the wild bone's island.
    :range(ruck) => copy game.rug.rucks[ruck].spine
    :town(_) | :pass(_) | :hazard(_) => [landmark.at]
  }
}

// Returns the spines of the ranges that this landmark's name would be taken for, if it lay on them.
fn rival_spines(game: Game, feature: Feature) -> List<List<Point>> {
  :range(own) = feature else return []
  var spines = game.rug.rucks.map(ruck => copy ruck.spine)
  _ = spines.remove(own)
  spines
}

// A spine's steps are shorter than `range_radius`, so one that crosses the plate has a point near
// it.
fn lies_on_range(plate: Rect, spine: [Point]) -> Bool {
  (low, high) = (top_left(plate), bottom_right(plate))
  corners = [low, point(high.x, low.y), high, point(low.x, high.y)]
  spine.any(at => distance(nearest_in(plate, at), at) < range_radius)
    or corners.any(corner => distance_to(spine, corner) < range_radius)
}

// A name that needs a place.
data Request {
  landmark: Landmark,
  settings: List<Setting>,
  course: List<Point>,
  rivals: List<List<Point>>,
}

fn Request.of(game: Game, entry: Entry) -> Request {
  landmark = entry.landmark
  Request {
    landmark,
    settings: settings(entry.heading(space: "\u{a0}"), style_of(landmark.feature)),
    course: course_of(game, landmark),
    rivals: rival_spines(game, landmark.feature),
  }
}

// The map, with the plates and the tails that have been placed so far.
type Layout { page: Page, overprint: Overprint, tails: List<Tail> = [] }

// Returns the free place that's closest to the landmark's course, looking up to `range` away for
// one that costs less than `budget`.
fn Layout.search(self, request: Request, range: Int, budget: F64) -> Label? {
  Landmark { feature, at, .. } = request.landmark
  longest = request.settings.map(it => max(it.width, it.height)).max() else panic("a name is set")
  reach = F64(range + longest / 2 + search_step)
  window = rect_around(at, reach, reach)
  obstacles =
    [@page.plates[..], @page.marks[..]].flat_map(rects => rects.filter(it => not it.misses(window)))
  rivals = request.rivals.filter(spine => lies_on_range(window, spine))

  // A tail may end outside the window, but on a part of the course that's no further from its plate
  // than the landmark is.
  overprint = Overprint {
    discs: @overprint.discs,
    strokes: @overprint.strokes.filter(stroke => distance(stroke.from, at) < 3.0 * reach),
  }

  var best: Label? = none, least = budget
  for setting in request.settings {
    for down in -range..=range by search_step {
      top = whole(at.y) + down - setting.height / 2
      row = Rect { ..window, top, bottom: top + setting.height }
      in_row = obstacles.filter(rect => not rect.misses(row))
      for across in -range..=range by search_step {
        left = whole(at.x) + across - setting.width / 2
        plate = Rect { ..row, left, right: left + setting.width }
        if not @page.bounds.holds(plate) { continue }

        drift = 0.3 * distance(middle(plate), at)
        if drift + setting.cost >= least or not in_row.all(it => plate.misses(it)) { continue }

        target = nearest_on(request.course, middle(plate))
        gap = distance(nearest_in(plate, target), target)
        var cost = 2.0 * gap + drift + setting.cost
        if cost >= least or @tails.any(other => other.touches(plate)) { continue }

        if rivals.any(spine => lies_on_range(plate, spine)) { cost += trespass_cost }
        if cost >= least { continue }

        if Tail.of(feature, plate, target) is some(tail) {
          cost += cost_of(tail.judge(@page.plates, overprint))
          if cost >= least { continue }
          footprint = tail.footprint()
          cost += F64(@tails.count(other => other.would_be_hidden_by(footprint))) * hidden_tail_cost
        }

        if cost < least {
          least = cost
          best = Label { feature, font: setting.font, lines: setting.lines, plate, target, cost }
        }
      }
    }
  }

  best
}

// Each tail is printed over the earlier ones.
fn Layout.add(edit self, label: Label) {
  if not @page.add(label.plate) { panic("the search only finds free places") }
  var tail = label.tail() else return
  footprint = tail.footprint()
  for edit earlier in @tails { earlier.cover(footprint) }
  tail.cover(@overprint.strokes)
  @tails.push(tail)
}

fn bounds_of(game: Game) -> Rect {
  Rect { left: 4, top: 4, right: whole(width) - 4, bottom: whole(game.rug.length) - 4 }
}

// No plate hides another or a mark, or is cut off.
spec fn are_in_the_clear(labels: [Label], game: Game, peaks: [Peak]) -> Bool {
  every i in 0..labels.size {
    lies_within(labels[i].plate, bounds_of(game))
      and (every j in 0..i { share_no_spot(labels[i].plate, labels[j].plate) })
      and every mark in marks_of(game, peaks) { share_no_spot(labels[i].plate, mark) }
  }
}

// Gives each name in turn the best place that's left.
fn place_in_order(
  game: Game,
  peaks: [Peak],
  overprint: Overprint,
  order: [Request],
) -> List<Label> {
  claim are_in_the_clear(result, game, peaks)

  var layout = Layout { page: Page.new(bounds_of(game), marks_of(game, peaks)), overprint }
  var labels = List<Label>()
  for request in order {
    invariant labels.size == layout.page.plates.size
    invariant every i in 0..labels.size { labels[i].plate == layout.page.plates[i] }

    label = layout.search(request, near_range, budget: trespass_cost)
      else layout.search(request, whole(width), budget: F64.infinity())
      else continue
    layout.add(label)
    labels.push(label)
  }

  labels
}

// Having more names on the map comes before having them well placed.
fn badness(labels: [Label]) -> (Int, F64) { (-labels.size, labels.map(label => label.cost).sum()) }

// Places every name that there's room for. One that fits nowhere is only in the gazetteer.
pub fn place(game: Game, entries: [Entry], peaks: [Peak]) -> List<Label> {
  claim are_in_the_clear(result, game, peaks)

  overprint = Overprint.of(game, entries)
  var order = entries.map(entry => Request.of(game, entry))
  order.sort_by(it => style_of(it.landmark.feature).turn)
  var latest = place_in_order(game, peaks, overprint, order), best = copy latest
  for _ in 1..most_rounds {
    // A name that was boxed in or crowded out by earlier ones gets to choose first in the next
    // round.
    settled = latest.filter(label => label.cost <= stranded_cost).map(label => label.feature)
    stranded = order.map(it => it.landmark.feature).filter(it => not settled.has(it))
    are_first = order[..stranded.size].all(it => stranded.has(it.landmark.feature))
    if stranded.is_empty() or are_first { break }
    order.sort_by(it => not stranded.has(it.landmark.feature))
    latest = place_in_order(game, peaks, overprint, order)
    if badness(latest) < badness(best) { best = copy latest }
  }

  best
}

// Returns the landmarks whose tails can't be followed, once these labels are printed in order.
pub fn hidden_tails(game: Game, entries: [Entry], labels: [Label]) -> List<Feature> {
  var hidden = List<Feature>(), overprint = Overprint.of(game, entries)
  for label in reverse labels {
    tail = label.tail() else continue
    plates =
      labels.filter_map(it => if it.feature == label.feature { none } else { some(it.plate) })
    if tail.judge(plates, overprint) != :clear { hidden.push(label.feature) }
    overprint.strokes += tail.footprint()
  }

  hidden
}
