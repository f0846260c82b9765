import ./typeset { Font }

// The rule on each side of the stripe takes 2 from it.
const stripe_room = stripe - 4.0

// Returns each letter and number on the border of a rug with this many rows, and its width.
fn grid_widths(rows: Int) -> Map<Text, F64> {
  var widths = Map<Text, F64>()
  for mark in grid_marks(F64(rows) * grid_square) {
    source = mark.xml()
    (_, some(rest)) = source.cut_text("font-size='") else continue
    size = rest.cut('\'').0.to_float() else panic("a size is a number")
    words = rest.strip_suffix("</text>")?.cut('>').1 else panic("a text has words")
    widths[words] = Font { size }.measure(words)
  }

  widths
}

test "row 100's number fits the stripe" { expect grid_widths(100)["100"] <= stripe_room }

type Rows = Int where 1 <= it <= 2000

test "every letter and number of the grid fits the stripe, however long the rug is" (rows: Rows) {
  widths = grid_widths(rows)
  expect widths.size == column_letters.size + rows
  for _, across in widths { expect across <= stripe_room }
}
