// Traces the line where a smooth function is zero, by marching squares.
import ./geometry { Point, point }

// A grid point, as its column and row.
type Node = (Int, Int)

// A side of a grid cell that the line crosses, from its inside end to its outside end.
type Crossing = (Node, Node)

type Samples { origin: Point, cell: F64, columns: Int, values: List<F64> }

fn Samples.value(self, node: Node) -> F64 { @values[node.1 * @columns + node.0] }

fn Samples.place(self, node: Node) -> Point { @origin + point(F64(node.0), F64(node.1)) * @cell }

fn Samples.zero_on(self, crossing: Crossing) -> Point {
  (inside, outside) = crossing
  @place(inside).mix(@place(outside), @value(inside) / (@value(inside) - @value(outside)))
}

// Going clockwise around the cell, links each way into the region to the next way out of it.
fn Samples.link_cell(self, column: Int, row: Int, edit links: Map<Crossing, Crossing>) {
  corners = [(column, row), (column + 1, row), (column + 1, row + 1), (column, row + 1)]
  is_inside = corners.map(node => @value(node) > 0.0)
  for before in 0..4 {
    first = (before + 1) % 4
    if is_inside[before] or not is_inside[first] { continue }
    var last = first
    while is_inside[(last + 1) % 4] { last = (last + 1) % 4 }
    links[(corners[first], corners[before])] = (corners[last], corners[(last + 1) % 4])
  }
}

// Returns the closed rings around the region where `height` is positive, including those around
// its holes. The region has to lie within a square of `cells` by `cells` from `origin`.
pub fn trace(origin: Point, cell: F64, cells: Size, height: fn(Point) -> F64) -> List<List<Point>> {
  var samples = Samples { origin, cell, columns: cells + 1, values: [] }
  for row in 0..=cells {
    for column in 0..=cells { samples.values.push(height(samples.place((column, row)))) }
  }

  var links = Map<Crossing, Crossing>()
  for row in 0..cells {
    for column in 0..cells { samples.link_cell(column, row, edit links) }
  }

  var rings = List<List<Point>>()
  for first in links.keys() {
    var ring = List<Point>(), crossing = first
    while links.swap_remove(crossing) is some(next) {
      ring.push(samples.zero_on(crossing))
      crossing = next
    }

    if crossing != first { panic("the region runs off the grid") }
    if ring.size > 0 { rings.push(ring) }
  }

  rings
}

test "a disc has one ring, and a moat has two" {
  corner = point(-50.0, -50.0)
  disc = trace(corner, 2.0, 50, at => 30.0 - at.length())
  expect disc.size == 1 and disc[0].all(at => at.length().is_near(30.0, 0.1))
  expect trace(corner, 2.0, 50, at => 10.0 - (at.length() - 30.0).abs()).size == 2
  expect trace(corner, 2.0, 50, _ => -1.0).is_empty()
}
