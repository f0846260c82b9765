// Prints the whole sheet, one layer after another. The rug's northwest corner is the origin.
import markup
import ./cloth { border }
import ./game { Game }
import ./gazetteer { title }
import ./geometry { point }
import ./ink { block, number, pair, stamps }
import ./luck
import ./rug { width }

const margin = border + 22.0

pub fn draw(game: Game) -> Text {
  var rng = luck.stream(game.seed, :printing)
  length = game.rug.length
  corner = point(-margin, -margin)
  size = point(width, length) + 2.0 * margin
  layers: List<Html> = [
    block(corner, size, :indigo),
    cloth.ground(length),
    cloth.crackle(edit rng, corner, size, :sky, 0.4),
    cloth.border_around(length),
    cloth.crackle(edit rng, corner, size, :indigo, 0.45),
  ]
  sheet: Html = """
    <svg xmlns='http://www.w3.org/2000/svg' viewBox='{pair(corner)} {pair(size)}'
      font-family="Georgia, 'DejaVu Serif Condensed', 'Liberation Serif', serif" font-weight='bold'
      stroke-linecap='round' stroke-linejoin='round' fill-rule='evenodd'>
    <title>{title}</title>
    <defs>{stamps}</defs>
    {layers}
    </svg>

    """
  sheet.xml()
}
