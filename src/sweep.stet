// Cuts what any rectangles cover, or what they leave uncovered, into pieces that don't overlap.
//
// It sweeps down the plane, and stops only where a rectangle starts or ends. Between two stops lies
// a band in which every row is alike, and only the rectangles that cross a band are looked at. Each
// piece is as wide as it can be, and then as tall.
import ./rect { Rect, apart_if_no_pixel_is_shared, are_apart, are_disjoint, covers }

pub fn covered(bounds: Rect, rects: [Rect]) -> List<Rect> { sweep(bounds, rects, is_covered: true) }

pub fn uncovered(bounds: Rect, rects: [Rect]) -> List<Rect> {
  sweep(bounds, rects, is_covered: false)
}

fn sweep(bounds: Rect, rects: [Rect], is_covered: Bool) -> List<Rect> {
  claim every x: Int, y: Int {
    covers(result, x, y) == (bounds.has(x, y) and covers(rects, x, y) == is_covered)
  }

  claim are_disjoint(result)

  var waiting = highest_last(rects, bounds), crossing = List<Rect>()
  var pieces = List<Rect>(), above = List<Size>(), top = bounds.top
  while top < bounds.bottom {
    // Above `top`, the pieces are finished. Below it, the two lists cover what the rectangles do.
    invariant every x: Int, y: Int {
      covers(pieces, x, y) == (bounds.has(x, y) and y < top and covers(rects, x, y) == is_covered)
    }

    invariant every x: Int, y: Int {
      if bounds.has(x, y) and top <= y {
        covers(rects, x, y) == (covers(waiting, x, y) or covers(crossing, x, y))
      }
    }

    band = next_band(edit waiting, edit crossing, Rect { ..bounds, top })
    var runs = gaps(band, crossing)
    if is_covered { runs = gaps(band, runs) }
    proof apart_if_no_pixel_is_shared(pieces, runs)
    above = add_runs(edit pieces, above, runs)
    top = band.bottom
  }

  pieces
}

fn highest_last(rects: [Rect], bounds: Rect) -> List<Rect> {
  claim are_highest_last(result)
  claim every x: Int, y: Int {
    if bounds.has(x, y) { covers(result, x, y) == covers(rects, x, y) }
  }

  var sorted = rects.filter(rect => rect.overlaps(bounds))
  sorted.sort_by(rect => rect.top)
  sorted.reverse()
  sorted
}

spec fn are_highest_last(rects: [Rect]) -> Bool {
  every j in 0..rects.size {
    every i in 0..j { rects[j].top <= rects[i].top }
  }
}

// Whether each rectangle has all of the band's rows, and they run from left to right.
spec fn cross_in_order(rects: [Rect], band: Rect) -> Bool {
  (every rect in rects { rect.top <= band.top and band.bottom <= rect.bottom })
    and every j in 0..rects.size {
      every i in 0..j { rects[i].left <= rects[j].left }
    }
}

// Returns the first band of what's left to sweep, and leaves in `crossing` the rectangles that
// cross it, from left to right.
fn next_band(edit waiting: List<Rect>, edit crossing: List<Rect>, rest: Rect) -> Rect {
  proved require are_highest_last(waiting), every rect in crossing { rect.top <= rest.top }
  claim are_highest_last(waiting) and cross_in_order(crossing, result)
  claim result.left == rest.left and result.right == rest.right and result.top == rest.top
  claim result.bottom <= rest.bottom and every rect in waiting { result.bottom <= rect.top }
  claim every x: Int, y: Int {
    if rest.top <= y {
      (covers(waiting, x, y) or covers(crossing, x, y))
        == (covers(old waiting, x, y) or covers(old crossing, x, y))
    }
  }

  crossing.retain(rect => rect.bottom > rest.top)
  while waiting.last() is some(rect) and rect.top <= rest.top {
    crossing.push(rect)
    _ = waiting.pop()
  }

  crossing.sort_by(rect => rect.left)
  var bottom = min(waiting.last()?.top else rest.bottom, rest.bottom)
  for rect in crossing { bottom = min(bottom, rect.bottom) }
  Rect { ..rest, bottom }
}

// Returns the parts of a band that lie between the rectangles that cross it.
fn gaps(band: Rect, crossing: [Rect]) -> List<Rect> {
  proved require cross_in_order(crossing, band)
  claim cross_in_order(result, band) and are_disjoint(result)
  claim every gap in result { band.contains(gap) }
  claim every x: Int, y: Int {
    covers(result, x, y) == (band.has(x, y) and not covers(crossing, x, y))
  }

  var found = List<Rect>(), left = band.left
  found.reserve(crossing.size + 1)
  for at, rect in crossing {
    invariant band.left <= left and every passed in crossing[..at] { passed.right <= left }
    invariant every gap in found { band.contains(gap) and gap.right <= left }
    invariant every x: Int, y: Int {
      covers(found, x, y) == (band.has(x, y) and x < left and not covers(crossing, x, y))
    }

    right = min(rect.left, band.right)
    if left < right { found.push(Rect { ..band, left, right }) }
    left = max(left, rect.right)
  }

  if left < band.right { found.push(Rect { ..band, left }) }
  found
}

// Adds a band's runs, each of which lengthens the piece above it if that has the same columns.
// `above` has the positions of the last band's pieces, and this returns those of this band's.
fn add_runs(edit pieces: List<Rect>, above: [Size], runs: [Rect]) -> List<Size> {
  proved require are_disjoint(pieces), are_disjoint(runs), are_apart(pieces, runs)
  claim are_disjoint(pieces)
  claim every x: Int, y: Int {
    covers(pieces, x, y) == (covers(old pieces, x, y) or covers(runs, x, y))
  }

  var placed = List<Size>(), next = 0
  placed.reserve(runs.size)
  for done, run in runs {
    invariant are_disjoint(pieces) and are_apart(pieces, runs[done..])

    while next < above.size and pieces[above[next]].left < run.left { next += 1 }
    if above.get(next) is some(at) and pieces[at].rests_on(run) {
      pieces[at].bottom = run.bottom
      placed.push(at)
    } else {
      placed.push(pieces.size)
      pieces.push(run)
    }
  }

  placed
}
