// Sets of pixels, kept as rectangles that don't overlap. Two far-apart requests stay two
// rectangles, so the pixels between them are never computed.
import ./rect { Point, Rect, are_disjoint, covers }

// A new rectangle is cut to fit around those that it overlaps, which keeps listings short. But the
// many thin strips that pans leave would shred it, so past this many, they make room for it
// instead.
const max_holes = 32

pub type Region { pub readonly rects: List<Rect> }
  claim are_disjoint(@rects)

pub fn Region.new() -> Region { Region { rects: [] } }

pub fn Region.of(rect: Rect) -> Region { Region { rects: [rect] } }

pub spec fn Region.has(self, x: Int, y: Int) -> Bool { covers(@rects, x, y) }

// Whether the square that reaches `radius` pixels to each side of (x, y) meets the region.
pub spec fn Region.is_near(self, x: Int, y: Int, radius: Int) -> Bool {
  any rect in @rects { rect.is_near(x, y, radius) }
}

pub fn Region.is_empty(self) -> Bool { @rects.is_empty() }

pub fn Region.area(self) -> i128 {
  var total: i128 = 0
  for rect in @rects { total += rect.area() }
  total
}

pub fn Region.add(edit self, rect: Rect) {
  claim every x: Int, y: Int { @has(x, y) == ((old self).has(x, y) or rect.has(x, y)) }

  holes = @rects.filter(held => held.overlaps(rect))
  if holes.size > max_holes {
    @rects = cut_out(@rects, rect)
    push_joined(edit @rects, rect)
    return
  }

  pieces = uncovered(rect, holes)
  for at, piece in pieces {
    invariant every x: Int, y: Int {
      covers(@rects, x, y) == ((old self).has(x, y) or covers(pieces[..at], x, y))
    }

    prove every held in @rects { not held.overlaps(piece) } by {
      spec x = max(held.left, piece.left)
      spec y = max(held.top, piece.top)
      prove if piece.has(x, y) { covers(pieces, x, y) and not covers(pieces[..at], x, y) }
    }

    push_joined(edit @rects, piece)
  }
}

pub fn Region.union(self, other: Region) -> Region {
  claim every x: Int, y: Int { result.has(x, y) == (@has(x, y) or other.has(x, y)) }

  var both = self
  both.add_all(other.rects)
  both
}

fn Region.add_all(edit self, rects: [Rect]) {
  claim every x: Int, y: Int { @has(x, y) == ((old self).has(x, y) or covers(rects, x, y)) }

  for rect in rects { @add(rect) }
}

// A union that takes little time if either region has few rectangles.
pub fn merged(one: Region, other: Region) -> Region {
  claim every p: Point {
    result.has(p.x, p.y) == (one.has(p.x, p.y) or other.has(p.x, p.y))
  }

  if one.rects.size >= other.rects.size { one.union(other) } else { other.union(one) }
}

pub fn Region.moved(self, dx: Int, dy: Int) -> Region {
  claim every p: Point { result.has(p.x, p.y) == @has(p.x - dx, p.y - dy) }

  Region { rects: @rects.map(rect => rect.moved(dx, dy)) }
}

pub fn Region.grown(self, by: Size) -> Region {
  claim every p: Point { result.has(p.x, p.y) == @is_near(p.x, p.y, by) }

  var grown = Region()
  for rect in @rects { grown.add(rect.grown(by)) }

  grown
}

pub fn Region.within(self, bounds: Rect) -> Region {
  claim every x: Int, y: Int { result.has(x, y) == (@has(x, y) and bounds.has(x, y)) }

  var inside = Region()
  for at, rect in @rects {
    invariant every x: Int, y: Int {
      inside.has(x, y) == (covers(@rects[..at], x, y) and bounds.has(x, y))
    }

    if rect.intersection(bounds) is some(part) { inside.add(part) }
  }

  inside
}

pub fn Region.intersection(self, other: Region) -> Region {
  claim every x: Int, y: Int { result.has(x, y) == (@has(x, y) and other.has(x, y)) }

  var both = Region()
  for at, rect in @rects {
    invariant every x: Int, y: Int {
      both.has(x, y) == (covers(@rects[..at], x, y) and other.has(x, y))
    }

    // A rectangle that's all in the other region stays in one piece, to keep listings short.
    both.add_all(uncovered(rect, uncovered(rect, other.rects)))
  }

  both
}

// Returns the parts of `whole` that none of `rects` covers.
pub fn uncovered(whole: Rect, rects: [Rect]) -> List<Rect> {
  claim every x: Int, y: Int {
    covers(result, x, y) == (whole.has(x, y) and not covers(rects, x, y))
  }

  claim are_disjoint(result)

  var pieces: List<Rect> = [whole]
  for at, hole in rects {
    // The pieces are what's left of the whole, once the holes so far are cut out.
    invariant every x: Int, y: Int {
      covers(pieces, x, y) == (whole.has(x, y) and not covers(rects[..at], x, y))
    }

    if pieces.any(piece => piece.overlaps(hole)) { pieces = cut_out(pieces, hole) }
  }

  pieces
}

fn cut_out(pieces: [Rect], hole: Rect) -> List<Rect> {
  proved require are_disjoint(pieces)
  claim every x: Int, y: Int {
    covers(result, x, y) == (covers(pieces, x, y) and not hole.has(x, y))
  }

  claim are_disjoint(result)

  var rest = List<Rect>()
  for at, piece in pieces {
    invariant every kept in rest {
      every later in pieces[at..] { not kept.overlaps(later) }
    }

    if piece.overlaps(hole) { rest.append(piece.minus(hole)) } else { rest.push(piece) }
  }

  rest
}

// Adds a piece, and joins it with any neighbors that it makes a rectangle with.
fn push_joined(edit rects: List<Rect>, piece: Rect) {
  proved require are_disjoint(rects), every rect in rects { not rect.overlaps(piece) }
  claim every x: Int, y: Int {
    covers(rects, x, y) == (covers(old rects, x, y) or piece.has(x, y))
  }

  claim are_disjoint(rects)

  var joined = piece
  loop {
    at = rects.find_where(rect => rect.abuts(joined)) else break
    joined = joined.hull(rects.remove(at))
  }

  rects.push(joined)
}
