// Sets of pixels, kept as rectangles that don't overlap. Two far-apart requests stay two
// rectangles, so the pixels between them are never computed.
import ./rect { Rect, are_disjoint, covers }

pub type Region { pub readonly rects: List<Rect> }
  claim are_disjoint(@rects)

pub fn Region.new() -> Region { Region { rects: [] } }

pub spec fn Region.has(self, x: Int, y: Int) -> Bool { covers(@rects, x, y) }

pub fn Region.is_empty(self) -> Bool { @rects.is_empty() }

pub fn Region.area(self) -> i128 {
  var total: i128 = 0
  for rect in @rects { total += rect.area() }
  total
}

pub fn Region.add(edit self, rect: Rect) {
  claim every x: Int, y: Int { @has(x, y) == ((old self).has(x, y) or rect.has(x, y)) }

  pieces = uncovered(rect, @rects)
  for at, piece in pieces {
    invariant are_disjoint(@rects)
    invariant every x: Int, y: Int {
      covers(@rects, x, y) == ((old self).has(x, y) or covers(pieces[..at], x, y))
    }

    prove every held in @rects { not held.overlaps(piece) } by {
      spec x = max(held.left, piece.left)
      spec y = max(held.top, piece.top)
      prove if piece.has(x, y) { covers(pieces, x, y) and not covers(pieces[..at], x, y) }
      prove if held.has(x, y) { covers(@rects, x, y) }
    }

    push_joined(edit @rects, piece)
  }
}

// Returns the parts of `whole` that none of `rects` covers.
pub fn uncovered(whole: Rect, rects: [Rect]) -> List<Rect> {
  claim every x: Int, y: Int {
    covers(result, x, y) == (whole.has(x, y) and not covers(rects, x, y))
  }

  claim are_disjoint(result)

  var pieces: List<Rect> = [whole]
  for at, hole in rects {
    invariant are_disjoint(pieces)
    invariant every x: Int, y: Int {
      covers(pieces, x, y) == (whole.has(x, y) and not covers(rects[..at], x, y))
    }

    if pieces.any(piece => piece.overlaps(hole)) { pieces = cut_out(pieces, hole) }
  }

  pieces
}

fn cut_out(pieces: [Rect], hole: Rect) -> List<Rect> {
  proved require are_disjoint(pieces)
  claim every x: Int, y: Int {
    covers(result, x, y) == (covers(pieces, x, y) and not hole.has(x, y))
  }

  claim are_disjoint(result)

  var rest = List<Rect>()
  for at, piece in pieces {
    invariant are_disjoint(rest)
    invariant every kept in rest {
      every later in pieces[at..] { not kept.overlaps(later) }
    }

    invariant every x: Int, y: Int {
      covers(rest, x, y) == (covers(pieces[..at], x, y) and not hole.has(x, y))
    }

    rest.append(piece.minus(hole))
  }

  rest
}

// Adds a piece, and joins it with any neighbors that it makes a rectangle with.
fn push_joined(edit rects: List<Rect>, piece: Rect) {
  proved require are_disjoint(rects), every rect in rects { not rect.overlaps(piece) }
  claim every x: Int, y: Int {
    covers(rects, x, y) == (covers(old rects, x, y) or piece.has(x, y))
  }

  claim are_disjoint(rects)

  var joined = piece
  loop {
    invariant are_disjoint(rects) and every rect in rects { not rect.overlaps(joined) }
    invariant every x: Int, y: Int {
      (covers(rects, x, y) or joined.has(x, y)) == (covers(old rects, x, y) or piece.has(x, y))
    }

    at = rects.find_where(rect => rect.abuts(joined)) else break
    joined = joined.hull(rects.remove(at))
  }

  rects.push(joined)
}
