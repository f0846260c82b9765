import unicode
import ./chart { raise_peaks }
import ./footprints { Disc }
import ./game { play }
import ./gazetteer { compile }
import ./luck
import ./roads { road_width }
import ./samples { Few }
import ./survey { town_radius }
import ./typeset { Font }

fn place_for(game: Game, entries: [Entry]) -> List<Label> {
  var rng = luck.stream(game.seed, :printing)
  place(game, entries, raise_peaks(edit rng, game, entries))
}

test "every landmark's whole name is on the map, clear of roads, herds and other names" (
  seed: Int,
  bones: Few,
) {
  set_time_limit(120s)
  game = play(seed, 3, bones)
  entries = compile(game, ["Grandmother", "Uncle", "Энхтуяа"])
  labels = place_for(game, entries)
  for entry in entries {
    label = labels.first_where(label => label.feature == entry.landmark.feature)
      else panic("{entry.name} is missing")
    expect unicode.equals_no_case(
      label.lines.join("").replace(" ", ""),
      entry.heading(space: "\u{a0}").replace(" ", ""),
    )
  }

  for i, label in labels {
    expect labels[..i].all(other => other.plate.misses(label.plate))
    for bone in game.bones {
      expect distance(nearest_in(label.plate, bone.place()), bone.place()) > herd_radius
      expect route(bone).all(at => distance(nearest_in(label.plate, at), at) > road_width / 2.0)
    }
  }
}

test "long names all find a place on a crowded map" {
  set_time_limit(120s)
  (seed, players, bones) = each((44, 1, 10), (248, 1, 12), (3267, 4, 9))
  game = play(seed, players, bones)
  entries = compile(game, List.filled_by(players, i => "Grandmother{i}"))
  expect place_for(game, entries).size == entries.size
}

test "a range's name isn't printed on the foot of another" {
  set_time_limit(120s)
  stock: List<Text> = ["Grandmother", "Uncle", "Saraa", "Little Bat"]
  (seed, family): (Int, List<Text>) = each((172, stock), (131, stock), (316, ["Mum"]))
  game = play(seed, family.size, 9)
  for label in place_for(game, compile(game, family)) {
    :range(own) = label.feature else continue
    for i, ruck in game.rug.rucks {
      // The foot is printed 132 wide.
      expect i == own or ruck.spine.all(at => distance(nearest_in(label.plate, at), at) > 66.0)
    }
  }
}

test "a town's tail doesn't vanish under a road" {
  set_time_limit(120s)
  game = play(620468, 4, 9)
  for label in place_for(game, compile(game, ["Grandmother", "Uncle", "Saraa", "Little Bat"])) {
    if label.feature is not :town(_) { continue }
    tail = label.tail() else panic("a town has a tail")
    outskirts = tail.tip + (tail.root - tail.tip).normalize_or_zero() * (town_radius + 8.0)
    expect game.bones.all(bone => distance_to(route(bone), outskirts) > road_width / 2.0)
  }
}

// Returns a small name for a range, whose tail runs between these points.
fn label_between(range: Int, from: (F64, F64), to: (F64, F64)) -> Label {
  (plate, target) = (rect_around(point(from.0, from.1), 18.0, 18.0), point(to.0, to.1))
  Label {
    feature: :range(range),
    font: Font { size: 18.0 },
    lines: ["A"],
    plate,
    target,
    cost: 0.0,
  }
}

test "a later tail may cross an earlier one, but not lie along it or cover its end" {
  game = Game { ..play(1, 1, 1), bones: [] }
  first = label_between(0, (100.0, 500.0), (724.0, 500.0))
  (from, to, hidden): ((F64, F64), (F64, F64), List<Feature>) = each(
    ((400.0, 300.0), (400.0, 700.0), []),
    ((200.0, 470.0), (800.0, 530.0), [:range(0)]),
    ((695.0, 300.0), (695.0, 700.0), [:range(0)]),
  )
  expect hidden_tails(game, [], [first, label_between(1, from, to)]) == hidden
}

// The map is all marks, apart from two clearings that are just big enough for the name. Both are
// south of its range, and the nearer is on the foot of another.
fn place_between_ranges(discs: [Disc]) -> Rect? {
  at = point(900.0, 300.0)
  request = Request {
    landmark: Landmark { feature: :range(0), at, culprit: 0 },
    settings: settings("Alp", style_of(:range(0))),
    course: [at],
    rivals: [[point(970.0, 400.0), point(970.0, 448.0)]],
  }

  bounds = Rect { left: 850, top: 400, right: 950, bottom: 950 }
  page = Page.new(bounds, [Rect { ..bounds, top: 450, bottom: 900 }])
  layout = Layout { page, overprint: Overprint { discs, strokes: [] } }
  layout.search(request, 700, budget: F64.infinity())?.plate
}

test "a range's name only lies on another if no other place has a clear tail" {
  expect place_between_ranges([]) is some(far) and far.top >= 900
  herd = Disc { owner: :road(0), at: point(900.0, 700.0), radius: herd_radius }
  expect place_between_ranges([herd]) is some(near) and near.bottom <= 450
}

test "a name that's too big for the map is left off it, and the rest are placed" {
  game = play(1, 1, 2)
  entries = compile(game, ["Wa ".repeat(2000)])
  labels = place_for(game, entries)
  expect labels.size == entries.count(entry => entry.name.size < 100)
  expect labels.size < entries.size
}
