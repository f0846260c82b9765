// Finds a place for each name, and prints it on a solid plate so that no pattern shows through.
import markup
import ./country { Feature, Landmark }
import ./footprints { Overprint, marks_of }
import ./game { Game }
import ./gazetteer { Entry }
import ./geometry { Point, direction, distance, distance_to, nearest_on, point }
import ./ink { Ink, fill, group, line, number, off_register, outline, stroke }
import ./lettering { leading, settings, style_of }
import ./page {
  Page, Rect, bottom_right, lies_within, middle, nearest_in, rect_around, share_no_spot, top_left,
  whole,
}
import ./roads { route }
import ./rug { width }
import ./survey { herd_radius }
import ./tails { Sight, Tail, wedge_half_width, wedge_length }
import ./terrain { Peak, range_radius }
import ./typeset { Font }

const search_step = 10
const most_rounds = 8

// A range's name pays this for lying on another range. It's more than any distance can cost.
const trespass_cost = 10_000.0

// This is more than any place with a clear tail can cost, even on another range.
const hidden_tail_cost = 100_000.0

// A place that costs this much has a tail about two grid squares long, or a hidden one, or is on
// the wrong range.
const stranded_cost = 800.0

// A tail that's hidden in any case is still better under a road than under a herd or another name.
table cost_of(sight: Sight) -> F64 {
  :clear            => 0.0
  :hidden_by_stroke => hidden_tail_cost
  :hidden_by_solid  => hidden_tail_cost + 2.0 * trespass_cost
}

// The plate's tail points at `target`. `cost` is how hard the name is to match to its landmark.
pub data Label {
  feature: Feature,
  font: Font,
  lines: List<Text>,
  plate: Rect,
  target: Point,
  cost: F64,
}

fn Label.tail(self) -> Tail? { Tail.of(@feature, @plate, @target) }

fn circle(center: Point, radius: F64) -> List<Point> {
  List.filled_by(19, i => center + direction(F64(i * 20).to_radians()) * radius)
}

// Returns the line that a landmark's name may point at. A road's includes its herd's pasture.
fn course_of(game: Game, landmark: Landmark) -> List<Point> {
  match landmark.feature {
    :road(bone) => route(game.bones[bone]) + circle(landmark.at, herd_radius)
    :sea(_) => circle(landmark.at, 140.0)  // This is open tea, just off the wild bone's island.
    :range(ruck) => copy game.rug.rucks[ruck].spine
    :town(_) | :pass(_) | :hazard(_) => [landmark.at]
  }
}

// Returns the spines of the ranges that this landmark's name would be taken for, if it lay on them.
fn rival_spines(game: Game, feature: Feature) -> List<List<Point>> {
  :range(own) = feature else return []
  var spines = game.rug.rucks.map(ruck => copy ruck.spine)
  _ = spines.remove(own)
  spines
}

// A spine's steps are shorter than `range_radius`, so one that crosses the plate has a point near
// it.
fn lies_on_range(plate: Rect, spine: [Point]) -> Bool {
  (low, high) = (top_left(plate), bottom_right(plate))
  corners = [low, point(high.x, low.y), high, point(low.x, high.y)]
  spine.any(at => distance(nearest_in(plate, at), at) < range_radius)
    or corners.any(corner => distance_to(spine, corner) < range_radius)
}

// Returns the free place that's closest to the landmark's course, looking up to `range` away for
// one that costs less than `budget`.
fn search(
  page: Page,
  earlier: [Tail],
  overprint: Overprint,
  rivals: [List<Point>],
  entry: Entry,
  course: [Point],
  range: Int,
  budget: F64,
) -> Label? {
  feature = entry.landmark.feature
  choices = settings(entry.heading(space: "\u{a0}"), style_of(feature))
  longest = choices.map(it => max(it.width, it.height)).max() else panic("a name has a setting")
  reach = F64(range + longest / 2 + search_step)
  window = rect_around(entry.landmark.at, reach, reach)
  nearby = [page.plates[..], page.marks[..]].flat_map(
    rects => rects.filter(rect => not rect.misses(window))
  )

  // A tail may end outside the window, but on a part of the course that's no further from its plate
  // than the landmark is.
  strokes = overprint.strokes.filter(it => distance(it.from, entry.landmark.at) < 3.0 * reach)
  near_overprint = Overprint { discs: overprint.discs, strokes }
  near_rivals = rivals.filter(spine => lies_on_range(window, spine))
  var best: Label? = none, least = budget
  for setting in choices {
    for down in -range..=range by search_step {
      top = whole(entry.landmark.at.y) + down - setting.height / 2
      row = Rect { ..window, top, bottom: top + setting.height }
      in_row = nearby.filter(rect => not rect.misses(row))
      for across in -range..=range by search_step {
        left = whole(entry.landmark.at.x) + across - setting.width / 2
        plate = Rect { ..row, left, right: left + setting.width }
        drift = 0.3 * distance(middle(plate), entry.landmark.at)
        if drift + setting.cost >= least { continue }
        if not page.bounds.holds(plate) or not in_row.all(other => plate.misses(other)) { continue }

        target = nearest_on(course, middle(plate))
        gap = distance(nearest_in(plate, target), target)
        var cost = 2.0 * gap + drift + setting.cost
        if cost >= least or earlier.any(other => other.touches(plate)) { continue }

        if near_rivals.any(spine => lies_on_range(plate, spine)) { cost += trespass_cost }
        if cost >= least { continue }

        if Tail.of(feature, plate, target) is some(tail) {
          cost += cost_of(tail.judge(page.plates, near_overprint))
          if cost >= least { continue }
          footprint = tail.footprint()
          cost += F64(earlier.count(other => other.would_be_hidden_by(footprint)))
            * hidden_tail_cost
        }

        if cost < least {
          least = cost
          best = Label {
            feature,
            font: setting.font,
            lines: copy setting.lines,
            plate,
            target,
            cost,
          }
        }
      }
    }
  }

  best
}

fn bounds_of(game: Game) -> Rect {
  Rect { left: 4, top: 4, right: whole(width) - 4, bottom: whole(game.rug.length) - 4 }
}

// No plate hides another or a mark, or is cut off.
spec fn are_in_the_clear(labels: [Label], game: Game, peaks: [Peak]) -> Bool {
  every i in 0..labels.size {
    lies_within(labels[i].plate, bounds_of(game))
      and (every j in 0..i { share_no_spot(labels[i].plate, labels[j].plate) })
      and every mark in marks_of(game, peaks) { share_no_spot(labels[i].plate, mark) }
  }
}

// Gives each name in turn the best place that's left.
fn place_in_order(game: Game, entries: [Entry], peaks: [Peak]) -> List<Label> {
  claim are_in_the_clear(result, game, peaks)

  var page = Page.new(bounds_of(game), marks_of(game, peaks))
  var labels = List<Label>(), earlier = List<Tail>()
  overprint = Overprint.of(game, entries)
  for entry in entries {
    invariant labels.size == page.plates.size
    invariant every i in 0..labels.size { labels[i].plate == page.plates[i] }

    course = course_of(game, entry.landmark)
    rivals = rival_spines(game, entry.landmark.feature)
    label = search(page, earlier, overprint, rivals, entry, course, 400, trespass_cost)
      else search(page, earlier, overprint, rivals, entry, course, whole(width), F64.infinity())
      else continue
    if not page.add(label.plate) { panic("the search only finds free places") }
    if label.tail() is some(tail) {
      footprint = tail.footprint()
      for edit other in earlier { other.cover(footprint) }
      earlier.push(tail)
      earlier[earlier.size - 1].cover(overprint.strokes)
    }

    labels.push(label)
  }

  labels
}

// Having more names on the map comes before having them well placed.
fn badness(labels: [Label]) -> (Int, F64) { (-labels.size, labels.map(label => label.cost).sum()) }

// Places every name that there's room for. One that fits nowhere is only in the gazetteer.
pub fn place(game: Game, entries: [Entry], peaks: [Peak]) -> List<Label> {
  claim are_in_the_clear(result, game, peaks)

  var order = entries.sorted_by(entry => style_of(entry.landmark.feature).turn)
  var latest = place_in_order(game, order, peaks), best = copy latest
  for _ in 1..most_rounds {
    // A name that was boxed in or crowded out by earlier ones gets to choose first in the next
    // round.
    settled = latest.filter(label => label.cost <= stranded_cost).map(label => label.feature)
    stranded = order.map(entry => entry.landmark.feature).filter(it => not settled.has(it))
    are_first = order[..stranded.size].all(entry => stranded.has(entry.landmark.feature))
    if stranded.is_empty() or are_first { break }
    order.sort_by(entry => not stranded.has(entry.landmark.feature))
    latest = place_in_order(game, order, peaks)
    if badness(latest) < badness(best) { best = copy latest }
  }

  best
}

// Returns the landmarks whose tails can't be followed, once these labels are printed in order.
pub fn hidden_tails(game: Game, entries: [Entry], labels: [Label]) -> List<Feature> {
  var hidden = List<Feature>(), overprint = Overprint.of(game, entries)
  for label in reverse labels {
    tail = label.tail() else continue
    plates =
      labels.filter_map(it => if it.feature == label.feature { none } else { some(it.plate) })
    if tail.judge(plates, overprint) != :clear { hidden.push(label.feature) }
    overprint.strokes += tail.footprint()
  }

  hidden
}

// A tail is printed under the roads and the herds, so it hides neither.
pub fn print_tail(label: Label) -> Html {
  Tail { root, tip, .. } = label.tail() else return ""
  toward = (label.target - root).normalize_or_zero()

  // Past a short wedge, a tail is too thin to be mistaken for a road.
  wedge_tip = root + toward * min(distance(root, tip), wedge_length)
  aside = toward.perpendicular() * wedge_half_width
  wedge = outline([root + aside, wedge_tip, root - aside])
  shaft = line([root, tip])
  rim = style_of(label.feature).rim
  group("tail", [
    stroke(shaft, :indigo, 2.0 * tails.half_width),
    stroke(wedge, :indigo, 6.0),
    fill(wedge, rim),
    stroke(shaft, rim, 2.2),
  ])
}

fn rounded(rect: Rect, inset: F64, ink: Ink) -> Html {
  corner = top_left(rect) + point(inset, inset)
  size = bottom_right(rect) - top_left(rect) - point(inset, inset) * 2.0
  """
    <rect x='{number(corner.x)}' y='{number(corner.y)}' width='{number(size.x)}' height='{number(size.y)}'
     rx='{number(15.0 - inset)}' fill='{ink.hex}'/>
    """
}

pub fn print_plate(label: Label) -> Html {
  style = style_of(label.feature)
  var marks: List<Html> = [
    rounded(label.plate, 1.0, :indigo),
    off_register(rounded(label.plate, 4.0, :orange)),
    rounded(label.plate, 4.0, style.rim),
    rounded(label.plate, 6.0, style.plate),
  ]
  for i, text in label.lines {
    lines_down = F64(i) - F64(label.lines.size - 1) / 2.0
    offset = point(-label.font.measure(text) / 2.0, (lines_down * leading + 0.34) * label.font.size)
    marks.push(label.font.print(text, middle(label.plate) + offset, style.text))
  }

  group("name", marks)
}
