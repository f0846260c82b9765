// Measures, wraps and prints lines of text.
import markup
import unicode
import ./geometry { Point }
import ./ink { Ink, number }

pub data Font { size: F64, is_italic: Bool = false }

// These are close to the widths in ems of Georgia Bold and DejaVu Serif Condensed Bold.
fn advance(c: Char) -> F64 {
  match c {
    ' ' | '\u{a0}' | 'i' | 'j' | 'l' | '.' | ',' | ';' | ':' | '!' | '\'' | '’' => 0.32
    'f' | 'r' | 't' | 'I' | 'J' | '-' | '(' | ')' => 0.42
    'm' | 'M' | 'W' => 0.96
    'w' | 'A'..='Z' => 0.74
    'c' | 's' | 'v' | 'x' | 'y' | 'z' => 0.52
    ' '..='~' => 0.61
    else => [0.0, if unicode.is_upper(c) { 0.8 } else { 0.64 }, 1.05][unicode.char_width(c)]
  }
}

pub fn Font.measure(self, text: Str) -> F64 {
  var ems = 0.0
  for c in text.chars { ems += advance(c) }
  ems * @size
}

// A line may break before any piece. A piece that follows a hyphen has no space before it.
data Piece { space: Str, letters: Str }

fn pieces(text: Str) -> List<Piece> {
  var all = List<Piece>()
  for word in text.words() {
    var rest = word, space: Str = " "
    while not rest.is_empty() {
      end = if rest.find('-') is some(hyphen) { hyphen + 1 } else { rest.size }
      all.push(Piece { space, letters: rest[..end] })
      rest = rest[end..]
      space = ""
    }
  }

  all
}

// Returns the least width that the text can be wrapped to without breaking a word.
pub fn Font.narrowest(self, text: Str) -> F64 {
  pieces(text).map(piece => @measure(piece.letters)).max() else 0.0
}

// Breaks text into lines at spaces and hyphens. A word that's too long for any line is broken too.
pub fn Font.wrap(self, text: Str, width: F64) -> List<Text> {
  var lines = List<Text>(), line = ""
  for piece in pieces(text) {
    if not line.is_empty() {
      if @measure("{line}{piece.space}{piece.letters}") <= width {
        line.add(piece.space)
      } else {
        lines.push(replace(edit line, ""))
      }
    }

    for letter in unicode.graphemes(piece.letters) {
      if not line.is_empty() and @measure(line + letter) > width {
        lines.push(replace(edit line, ""))
      }

      line.add(letter)
    }
  }

  if not line.is_empty() { lines.push(line) }
  lines
}

// `start` is the left end of the baseline. The viewer is told to make the line exactly as wide as
// it was measured, so it stays on its plate whichever font stands in.
pub fn Font.print(self, text: Str, start: Point, ink: Ink) -> Html {
  style = if @is_italic { "italic" } else { "normal" }
  fitted = number(@measure(text))
  """
    <text x='{number(start.x)}' y='{number(start.y)}' font-size='{number(@size)}' font-style='{style}'
     fill='{ink.hex}' textLength='{fitted}' lengthAdjust='spacingAndGlyphs'>{text}</text>
    """
}

test "lines break at spaces and hyphens if they can" {
  font = Font { size: 10.0 }
  expect font.wrap("Great Cat Pass", 1000.0) == ["Great Cat Pass"]
  expect font.wrap("Great Cat Pass", 55.0) == ["Great Cat", "Pass"]
  expect font.wrap("Jo-upon-Al", 50.0) == ["Jo-upon-", "Al"]
  expect font.wrap("a Llanfairpwll", 40.0) == ["a", "Llanfai", "rpwll"]
}

test "wrapping loses no letters, and no line is too wide" (text: Text) {
  font = Font { size: 10.0 }
  lines = font.wrap(text, 60.0)
  expect lines.join("").replace(" ", "") == text.words().list().join("")
  for line in lines {
    expect font.measure(line) <= 60.0 or unicode.grapheme_count(line) == 1
  }
}

test "every character can be measured" {
  font = Font { size: 10.0 }
  for code in 0..=0x10_ffff {
    if Char.of(u32(code)) is some(c) { expect 0.0 <= font.measure("{c}") <= 10.5 }
  }
}
