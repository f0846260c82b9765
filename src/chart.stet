// Prints the whole sheet, one layer after another. The rug's northwest corner is the origin.
import markup
import ./cloth { border }
import ./country
import ./game { Game }
import ./gazetteer { Entry, title }
import ./geometry { point }
import ./ink { block, number, pair, stamps }
import ./labels
import ./luck
import ./roads
import ./rug { width }
import ./settlements
import ./terrain

const margin = border + 22.0

fn herds(game: Game) -> List<Html> {
  claim result.size == game.bones.size

  var printed = List<Html>()
  for number, herd in country.herds(game) {
    bone = game.bones[number]
    printed.push(settlements.herd(number, herd, roads.pasture_gate(bone), bone.is_marooned))
  }

  printed
}

pub fn draw(game: Game, entries: [Entry]) -> Text {
  var rng = luck.stream(game.seed, :printing)
  length = game.rug.length
  corner = point(-margin, -margin)
  size = point(width, length) + 2.0 * margin
  passes =
    entries.filter(entry => entry.landmark.feature is :pass(_)).map(entry => entry.landmark.at)
  peaks = terrain.peaks(edit rng, game.rug, passes)
  ricochets = game.bones.flat_map(bone => roads.ricochets(bone))
  towns =
    entries.filter(entry => entry.landmark.feature is :town(_)).map(entry => entry.landmark.at)
  names = labels.place(game, entries, peaks)
  layers: List<Html> = [
    block(corner, size, :indigo),
    cloth.ground(length),
    Html.join(ricochets.map(at => roads.shock_wave(at))),
    cloth.crackle(edit rng, corner, size, :sky, 0.4),
    terrain.sea(game.coast),
    terrain.mountains(game.rug, peaks),
    cloth.border_around(length),
    Html.join(names.map(name => labels.tail(name))),
    Html.join(ricochets.map(at => roads.medallion(at))),
    Html.join(terrain.hazards(game.rug)),
    Html.join(List.filled_by(game.bones.size, i => roads.road(i, game.bones[i]))),
    Html.join(List.filled_by(game.bones.size, i => roads.flick(game, i))),
    Html.join(towns.map(at => settlements.town(at))),
    Html.join(herds(game)),
    cloth.crackle(edit rng, corner, size, :indigo, 0.45),
    Html.join(names.map(name => labels.print(name))),  // Nothing is printed over a name.
  ]
  sheet: Html = """
    <svg xmlns='http://www.w3.org/2000/svg' viewBox='{pair(corner)} {pair(size)}'
      font-family="Georgia, 'DejaVu Serif Condensed', 'Liberation Serif', serif" font-weight='bold'
      stroke-linecap='round' stroke-linejoin='round' fill-rule='evenodd'>
    <title>{title}</title>
    <defs>{stamps}</defs>
    {layers}
    </svg>

    """
  sheet.xml()
}
