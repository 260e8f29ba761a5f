// Rectangles of pixels on an endless plane, where x runs right and y runs down.

// `right` and `bottom` are just past the last pixel. A Rect is never empty.
pub data Rect { left: Int, top: Int, right: Int, bottom: Int } where left < right and top < bottom

// Any place on the plane, even one beyond the 64 bits that `every x: Int` covers.
pub spec data Point { x: Int, y: Int }

pub fn Rect.sized(width: Int, height: Int) -> Rect {
  Rect { left: 0, top: 0, right: width, bottom: height }
}

pub fn Rect.width(self) -> Int { @right - @left }
pub fn Rect.height(self) -> Int { @bottom - @top }
pub fn Rect.area(self) -> i128 { i128(@width()) * @height() }

pub spec fn Rect.has(self, x: Int, y: Int) -> Bool { @left <= x < @right and @top <= y < @bottom }

pub spec fn Rect.is_near(self, x: Int, y: Int, radius: Int) -> Bool {
  @left - radius <= x < @right + radius and @top - radius <= y < @bottom + radius
}

pub fn Rect.contains(self, inner: Rect) -> Bool {
  @left <= inner.left and inner.right <= @right and @top <= inner.top and inner.bottom <= @bottom
}

// Scans of many rectangles are quicker with this form, whose first test nearly always fails.
pub fn Rect.overlaps(self, other: Rect) -> Bool {
  max(@left, other.left) < min(@right, other.right)
    and max(@top, other.top) < min(@bottom, other.bottom)
}

pub fn Rect.moved(self, dx: Int, dy: Int) -> Rect {
  Rect { left: @left + dx, top: @top + dy, right: @right + dx, bottom: @bottom + dy }
}

pub fn Rect.grown(self, by: Size) -> Rect {
  Rect { left: @left - by, top: @top - by, right: @right + by, bottom: @bottom + by }
}

pub fn Rect.intersection(self, other: Rect) -> Rect? {
  if not @overlaps(other) { return none }
  Rect {
    left: max(@left, other.left),
    top: max(@top, other.top),
    right: min(@right, other.right),
    bottom: min(@bottom, other.bottom),
  }
}

// Returns the smallest rectangle that contains both.
pub fn Rect.hull(self, other: Rect) -> Rect {
  Rect {
    left: min(@left, other.left),
    top: min(@top, other.top),
    right: max(@right, other.right),
    bottom: max(@bottom, other.bottom),
  }
}

// Whether this has the same columns as the other, and ends where that starts.
pub fn Rect.rests_on(self, below: Rect) -> Bool {
  @left == below.left and @right == below.right and @bottom == below.top
}

// Returns the smallest rectangle that contains them all, if there are any.
pub fn hull_of(rects: [Rect]) -> Rect? {
  claim every rect in rects { result is some(hull) and hull.contains(rect) }

  var hull = try rects.first()
  for rect in rects { hull = hull.hull(rect) }
  hull
}

pub spec fn covers(rects: [Rect], x: Int, y: Int) -> Bool {
  any rect in rects { rect.has(x, y) }
}

pub spec fn are_disjoint(rects: [Rect]) -> Bool {
  every j in 0..rects.size {
    every i in 0..j { not rects[i].overlaps(rects[j]) }
  }
}

pub spec fn are_apart(ones: [Rect], others: [Rect]) -> Bool {
  every one in ones {
    every other in others { not one.overlaps(other) }
  }
}

pub proof fn apart_if_no_pixel_is_shared(ones: [Rect], others: [Rect]) {
  require every x: Int, y: Int { not (covers(ones, x, y) and covers(others, x, y)) }
  claim are_apart(ones, others)

  prove every one in ones {
    every other in others {
      (x, y) = (max(one.left, other.left), max(one.top, other.top))
      if one.overlaps(other) { covers(ones, x, y) and covers(others, x, y) }
    }
  }
}

// Returns what's left around the hole, in at most four pieces.
pub fn Rect.minus(self, hole: Rect) -> List<Rect> {
  claim every x: Int, y: Int { covers(result, x, y) == (@has(x, y) and not hole.has(x, y)) }
  claim every piece in result { @contains(piece) and not piece.overlaps(hole) }
  claim are_disjoint(result)

  cut = @intersection(hole) else return [self]
  var pieces = List<Rect>()
  if @top < cut.top { pieces.push(Rect { ..self, bottom: cut.top }) }
  if @left < cut.left { pieces.push(Rect { ..cut, left: @left, right: cut.left }) }
  if cut.right < @right { pieces.push(Rect { ..cut, left: cut.right, right: @right }) }
  if cut.bottom < @bottom { pieces.push(Rect { ..self, top: cut.bottom }) }
  pieces
}
