// Keeps the plates that names are printed on clear of each other, and of the map's own marks.
import ./geometry { Point, point }

// This covers x from left up to right, and y from top up to bottom, in whole units.
pub data Rect { left: Int, top: Int, right: Int, bottom: Int }

pub fn whole(value: F64) -> Int { value.round().to_int() else panic("the map is finite") }

pub fn rect_around(at: Point, half_width: F64, half_height: F64) -> Rect {
  Rect {
    left: whole(at.x - half_width),
    top: whole(at.y - half_height),
    right: whole(at.x + half_width),
    bottom: whole(at.y + half_height),
  }
}

pub fn top_left(rect: Rect) -> Point { point(F64(rect.left), F64(rect.top)) }

pub fn bottom_right(rect: Rect) -> Point { point(F64(rect.right), F64(rect.bottom)) }

pub fn middle(rect: Rect) -> Point { top_left(rect).mix(bottom_right(rect), 0.5) }

pub fn nearest_in(rect: Rect, at: Point) -> Point { at.max(top_left(rect)).min(bottom_right(rect)) }

pub fn Rect.misses(self, other: Rect) -> Bool {
  @right <= other.left or other.right <= @left or @bottom <= other.top or other.bottom <= @top
}

pub fn Rect.holds(self, inner: Rect) -> Bool {
  @left <= inner.left and inner.right <= @right and @top <= inner.top and inner.bottom <= @bottom
}

spec fn covers(rect: Rect, x: Int, y: Int) -> Bool {
  rect.left <= x < rect.right and rect.top <= y < rect.bottom
}

pub spec fn share_no_spot(a: Rect, b: Rect) -> Bool {
  every x: Int, y: Int { not (covers(a, x, y) and covers(b, x, y)) }
}

pub spec fn lies_within(inner: Rect, outer: Rect) -> Bool {
  every x: Int, y: Int {
    if covers(inner, x, y) { covers(outer, x, y) }
  }
}

// `marks` are the parts of the map that no name may hide.
pub type Page {
  pub readonly bounds: Rect,
  pub readonly marks: List<Rect>,
  pub readonly plates: List<Rect>,
}
  // No plate is cut off, hides a mark or hides another plate.
  claim every plate in @plates { lies_within(plate, @bounds) }
  claim every plate in @plates {
    every mark in @marks { share_no_spot(plate, mark) }
  }
  claim every i in 0..@plates.size {
    every j in 0..i { share_no_spot(@plates[i], @plates[j]) }
  }

pub fn Page.new(bounds: Rect, take marks: List<Rect>) -> Page { Page { bounds, marks, plates: [] } }

// Adds the plate if there's room for it.
pub fn Page.add(edit self, plate: Rect) -> Bool {
  claim @plates == if result { old @plates + [plate] } else { old @plates }

  has_room = @bounds.holds(plate)
    and @marks.all(mark => plate.misses(mark))
    and @plates.all(other => plate.misses(other))
  if has_room { @plates.push(plate) }
  has_room
}

test "a plate may touch its neighbors, but not overlap them or the edge" {
  square = Rect { left: 0, top: 0, right: 10, bottom: 10 }
  var page = Page.new(Rect { ..square, right: 30 }, [square])
  expect not page.add(Rect { ..square, left: 9, right: 19 })
  expect page.add(Rect { ..square, left: 10, right: 20 })
  expect not page.add(Rect { ..square, left: 19, right: 29 })
  expect not page.add(Rect { ..square, left: 21, right: 31 })
  expect page.add(Rect { ..square, left: 20, right: 30 })
}
