// Prints the whole sheet, one layer after another. The rug's northwest corner is the origin.
import markup
import random { Rng }
import ./cloth { border }
import ./country
import ./family { Family }
import ./game { Game }
import ./gazetteer { Entry, title }
import ./geometry { Point, point }
import ./ink { block, household_stamps, number, pair, stamps }
import ./labels { Label }
import ./legend { selvedge, title_height }
import ./luck
import ./placement
import ./roads
import ./rug { Rug, width }
import ./settlements
import ./terrain { Peak }

const margin = 22.0
const pixels_per_unit = 0.66

fn herds(game: Game) -> List<Html> {
  claim result.size == game.bones.size

  var printed = List<Html>()
  for i, herd in country.herds(game) {
    bone = game.bones[i]
    printed.push(settlements.herd(i, herd, roads.pasture_gate(bone), bone.is_marooned))
  }

  printed
}

fn ricochets(game: Game) -> List<Point> { game.bones.flat_map(bone => roads.ricochets(bone)) }

// Returns all that stands on the ground, apart from the names themselves.
fn scenery(game: Game, entries: [Entry], peaks: [Peak], names: [Label]) -> List<Html> {
  towns = entries.filter(entry => entry.landmark.feature is :town(_))
  var layers: List<Html> = [
    terrain.sea(game.coast),
    terrain.mountains(game.rug, peaks),
    cloth.border_around(game.rug.length),
  ]
  layers += names.map(name => labels.print_tail(name))
  layers += ricochets(game).map(at => roads.medallion(at))
  layers += terrain.hazards(game.rug)
  for i, bone in game.bones { layers += [roads.road(i, bone), roads.flick(game, i)] }

  layers += towns.map(town => settlements.town(town.landmark.at))
  for i, bone in game.bones { layers += roads.signposts(i, bone) }
  layers + herds(game)
}

// Raises the mountains, with a gap at each pass.
pub fn raise_peaks(edit rng: Rng, game: Game, entries: [Entry]) -> List<Peak> {
  passes = entries.filter(entry => entry.landmark.feature is :pass(_))
  terrain.peaks(edit rng, game.rug, passes.map(pass => pass.landmark.at))
}

// `left_off` has the entries whose names found no room on the map, and `hidden_tails` those whose
// tails can't be followed to their landmarks.
pub data Chart { svg: Text, left_off: List<Entry>, hidden_tails: List<Entry> }

pub fn draw(game: Game, family: Family, entries: [Entry]) -> Chart uses nothing {
  // Each name has a plate or is owned up to, and never both.
  claim any placement.place(_, _, _) returned placed {
    every entry in entries {
      placed.any(label => label.feature == entry.landmark.feature)
        != result.left_off.any(other => identical(other, entry))
    }
  }

  // So is each tail that's found to be hidden, and no other.
  claim any placement.hidden_tails(_, _, _) returned hidden {
    every entry in entries {
      hidden.has(entry.landmark.feature)
        == result.hidden_tails.any(other => identical(other, entry))
    }
  }

  var rng = luck.stream(game.seed, :printing)
  peaks = raise_peaks(edit rng, game, entries)
  names = placement.place(game, entries, peaks)
  left_off = entries.filter(entry => not names.any(name => name.feature == entry.landmark.feature))
  hidden = placement.hidden_tails(game, entries, names)
  hidden_tails = entries.filter(entry => hidden.has(entry.landmark.feature))

  panel_top = game.rug.length + border + margin
  (panel, panel_height) = legend.panel(entries, panel_top)
  corner = point(-border - margin, -border - title_height - selvedge)
  foot = point(corner.x, panel_top + panel_height + margin)
  size = point(width - 2.0 * corner.x, foot.y + selvedge - corner.y)

  cracked = point(size.x, panel_top - corner.y)  // The panel would hide any more.
  var layers: List<Html> = [block(corner, size, :indigo), cloth.ground(game.rug.length)]
  layers += ricochets(game).map(at => roads.shock_wave(at))
  layers.push(cloth.crackle(edit rng, corner, cracked, :sky, 0.4))
  layers += scenery(game, entries, peaks, names)
  layers.push(cloth.crackle(edit rng, corner, cracked, :indigo, 0.45))

  // The words come last, so that nothing is printed over them.
  layers += names.map(name => labels.print_plate(name))
  bones = game.bones.size.with_noun("bone", "bones")
  layers += [
    legend.heading(family),
    panel,
    legend.selvedge_at(
      corner,
      size.x,
      "Guaranteed real felt • Veritable accidents • Colors fast, except in tea",
    ),
    legend.selvedge_at(
      foot,
      size.x,
      "Seed {game.seed} • {bones} • Scale: one rug to the rug • North is toward the stove",
    ),
  ]
  Chart { svg: sheet(corner, size, stamps_for(game.rug), layers).xml(), left_off, hidden_tails }
}

// A map with only the stock hazards doesn't carry the household's pictures.
fn stamps_for(rug: Rug) -> Html {
  is_stock = rug.hazards.all(hazard => hazard.occupant is :stock(_))
  if is_stock { stamps } else { Html.join([stamps, household_stamps]) }
}

// The cloth is cut to size, or the crackle would run on across a viewer's window.
fn sheet(corner: Point, size: Point, carved: Html, layers: [Html]) -> Html {
  shown = size * pixels_per_unit
  """
    <svg xmlns='http://www.w3.org/2000/svg' viewBox='{pair(corner)} {pair(size)}'
      width='{number(shown.x)}' height='{number(shown.y)}'
      font-family="Georgia, 'DejaVu Serif Condensed', 'Liberation Serif', serif" font-weight='bold'
      stroke-linecap='round' stroke-linejoin='round' fill-rule='evenodd'>
    <title>{title}</title>
    <defs>{carved}</defs>
    <clipPath id='cut'>{block(corner, size, :indigo)}</clipPath>
    <g clip-path='url(#cut)'>{layers}</g>
    </svg>

    """
}
