// How each kind of name is lettered, and the ways to set one on a plate.
import unicode
import ./country { Feature }
import ./ink { Ink }
import ./page { whole }
import ./roads { road_ink }
import ./typeset { Font }

const padding = 15.0  // This includes the plate's rim.
pub const leading = 1.14

// Plates are placed in order of `turn`, so the names that have to be closest choose first.
pub data Style { turn: Int, font: Font, is_capitals: Bool = false, text: Ink, plate: Ink, rim: Ink }

pub fn style_of(feature: Feature) -> Style {
  upright = Font { size: 21.0 }
  italic = Font { size: 20.0, is_italic: true }
  match feature {
    :sea(_) => Style {
      turn: 0,
      font: Font { ..italic, size: 25.0 },
      text: :cream,
      plate: :indigo,
      rim: :cream,
    }
    :town(_) => Style {
      turn: 1,
      font: upright,
      is_capitals: true,
      text: :gold,
      plate: :indigo,
      rim: :gold,
    }
    :pass(_) => Style { turn: 2, font: italic, text: :cream, plate: :indigo, rim: :cream }
    :road(bone) => Style {
      turn: 3,
      font: upright,
      text: :indigo,
      plate: road_ink(bone),
      rim: road_ink(bone),
    }
    :hazard(_) => Style { turn: 4, font: italic, text: :cream, plate: :indigo, rim: :sky }
    :range(_) => Style {
      turn: 5,
      font: Font { size: 18.0 },
      is_capitals: true,
      text: :cream,
      plate: :blue,
      rim: :cream,
    }
  }
}

// One way to set a name, and the size of the plate that it needs. `cost` is how much worse it looks
// than a single line at full size.
pub data Setting { font: Font, lines: List<Text>, width: Int, height: Int, cost: F64 }

pub fn settings(name: Str, style: Style) -> List<Setting> {
  text = if style.is_capitals { unicode.upper(name) } else { copy name }
  var all = List<Setting>()
  for (scale, squint) in [(1.0, 0.0), (0.82, 110.0)] {
    font = Font { ..style.font, size: style.font.size * scale }
    for ems in [17.0, 12.0, 9.0, 6.5] {
      // A word is only broken if it's too long for the widest plate.
      lines = font.wrap(text, max(ems * font.size, min(font.narrowest(text), 17.0 * font.size)))
      widest = lines.map(part => font.measure(part)).max() else panic("a name isn't blank")
      all.push_unique(Setting {
        font,
        lines,
        width: whole(widest + 2.0 * padding),
        height: whole(F64(lines.size) * leading * font.size + 20.0),
        cost: squint + 9.0 * F64(lines.size - 1),
      })
    }
  }

  all
}
