// Cuts what any rectangles cover, or what they leave uncovered, into pieces that don't overlap.
//
// It sweeps down the plane, and stops only where a rectangle starts or ends. Between two stops lies
// a band in which every row is alike, and only the rectangles that cross a band are looked at. Each
// piece is as wide as it can be, and then as tall.
import ./rect { Rect, are_disjoint, covers }

pub fn covered(bounds: Rect, rects: [Rect]) -> List<Rect> { sweep(bounds, rects, is_covered: true) }

pub fn uncovered(bounds: Rect, rects: [Rect]) -> List<Rect> {
  sweep(bounds, rects, is_covered: false)
}

fn sweep(bounds: Rect, rects: [Rect], is_covered: Bool) -> List<Rect> {
  claim every x: Int, y: Int {
    covers(result, x, y) == (bounds.has(x, y) and covers(rects, x, y) == is_covered)
  }

  claim are_disjoint(result)

  var waiting = highest_last(rects, bounds), crossing = List<Rect>()
  var pieces = List<Rect>(), above = List<Size>(), top = bounds.top
  while top < bounds.bottom {
    band = next_band(edit waiting, edit crossing, Rect { ..bounds, top })
    var runs = gaps(band, crossing)
    if is_covered { runs = gaps(band, runs) }
    above = add_runs(edit pieces, above, runs)
    top = band.bottom
  }

  pieces
}

fn highest_last(rects: [Rect], bounds: Rect) -> List<Rect> {
  var sorted = rects.filter(rect => rect.overlaps(bounds))
  sorted.sort_by(rect => rect.top)
  sorted.reverse()
  sorted
}

// Returns the first band of what's left to sweep, and leaves in `crossing` the rectangles that
// cross it, from left to right.
fn next_band(edit waiting: List<Rect>, edit crossing: List<Rect>, rest: Rect) -> Rect {
  crossing.retain(rect => rect.bottom > rest.top)
  while waiting.last() is some(rect) and rect.top <= rest.top {
    crossing.push(rect)
    _ = waiting.pop()
  }

  crossing.sort_by(rect => rect.left)
  var bottom = min(waiting.last()?.top else rest.bottom, rest.bottom)
  for rect in crossing { bottom = min(bottom, rect.bottom) }
  Rect { ..rest, bottom }
}

// Returns the parts of a band that lie between the rectangles that cross it.
fn gaps(band: Rect, crossing: [Rect]) -> List<Rect> {
  var found = List<Rect>(), left = band.left
  found.reserve(crossing.size + 1)
  for rect in crossing {
    if left < rect.left { found.push(Rect { ..band, left, right: rect.left }) }
    left = max(left, rect.right)
  }

  if left < band.right { found.push(Rect { ..band, left }) }
  found
}

// Adds a band's runs, each of which lengthens the piece above it if that has the same columns.
// `above` has the positions of the last band's pieces, and this returns those of this band's.
fn add_runs(edit pieces: List<Rect>, above: [Size], runs: [Rect]) -> List<Size> {
  var placed = List<Size>(), next = 0
  placed.reserve(runs.size)
  for run in runs {
    while next < above.size and pieces[above[next]].left < run.left { next += 1 }
    if above.get(next) is some(at) and pieces[at].rests_on(run) {
      pieces[at].bottom = run.bottom
      placed.push(at)
    } else {
      placed.push(pieces.size)
      pieces.push(run)
    }
  }

  placed
}
