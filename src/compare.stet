// Finds the patches in which two versions of the sources differ. It puts a box around each group of
// changed pixels, and then cuts up the boxes that are largely unchanged, such as a long wire's.
import ./affected { Patches, differ_only_in, is_patched }
import ./image { Image }
import ./meaning { Footage, source_level }
import ./pixel { Channel }
import ./rect { Rect, covers }
import ./region { Region }

// Beyond this, nearby boxes are joined, so that scattered grain doesn't make a rectangle a speck.
// It leaves half of a file's patches for cutting.
const max_boxes = 32
const max_patches = 64
const negligible_waste = 8

// A file that's unchanged has no entry.
pub fn find_patches(before: Footage, after: Footage) -> Patches {
  claim differ_only_in(before, after, result)

  var patches = Patches()
  for file, image in after {
    invariant every done: Text {
      if after.has(done) and not _rest.has(done) { is_covered(before, after, patches, done) }
    }

    region = if before.get(file) is some(earlier) {
      difference(earlier, image)
    } else {
      Region.of(image.rect)
    }

    if not region.is_empty() { patches[file] = region }
  }

  for file, image in before {
    invariant every done: Text {
      if after.has(done) or not _rest.has(done) { is_covered(before, after, patches, done) }
    }

    if not after.has(file) { patches[file] = Region.of(image.rect) }
  }

  patches
}

spec fn is_covered(before: Footage, after: Footage, patches: Patches, file: Str) -> Bool {
  every channel: Channel, x: Int, y: Int {
    is_patched(patches, file, x, y)
      or source_level(before, file, channel, x, y) == source_level(after, file, channel, x, y)
  }
}

pub fn difference(before: Image, after: Image) -> Region {
  claim every x: Int, y: Int { result.has(x, y) or agree_at(before, after, x, y) }

  var boxes = List<Rect>()
  for part in painted_parts(before, after) { absorb_changes(edit boxes, before, after, part) }

  Region.of_patches(cut_up(boxes, before, after))
}

// Returns the box around the pixels that aren't clear, if there are any.
pub fn painted_box(image: Image) -> Rect? {
  claim every channel: Channel, x: Int, y: Int {
    (result is some(box) and box.has(x, y)) or image.level(channel, x, y) == 0
  }

  without_margins(image.rect, Image.blank(Rect.sized(1, 1)), image)
}

// Everywhere else, both versions are clear.
fn painted_parts(before: Image, after: Image) -> List<Rect> {
  before.rect.minus(after.rect) + [after.rect]
}

fn absorb_changes(edit boxes: List<Rect>, before: Image, after: Image, part: Rect) {
  claim every x: Int, y: Int {
    if covers(old boxes, x, y) or (part.has(x, y) and not agree_at(before, after, x, y)) {
      covers(boxes, x, y)
    }
  }

  for y in part.top..part.bottom {
    for x in part.left..part.right {
      invariant every i: Int, j: Int {
        if covers(old boxes, i, j)
            or (part.has(i, j)
              and (j < y or (j == y and i < x))
              and not agree_at(before, after, i, j)) {
          covers(boxes, i, j)
        }
      }

      if before.at(x, y) != after.at(x, y) { absorb(edit boxes, Rect.sized(1, 1).moved(x, y)) }
    }
  }
}

spec fn agree_at(before: Image, after: Image, x: Int, y: Int) -> Bool {
  every channel: Channel { before.level(channel, x, y) == after.level(channel, x, y) }
}

// Adds a changed pixel. If that makes one box too many, the two that are closest become one.
fn absorb(edit boxes: List<Rect>, dot: Rect) {
  claim every x: Int, y: Int {
    if covers(old boxes, x, y) or dot.has(x, y) { covers(boxes, x, y) }
  }

  add_box(edit boxes, dot)
  if boxes.size > max_boxes {
    (earlier, later) = closest_pair(boxes)
    first = boxes.remove(later)
    second = boxes.remove(earlier)
    add_box(edit boxes, first.hull(second))
  }
}

// Adds a box, and joins it with those that it touches.
fn add_box(edit boxes: List<Rect>, new: Rect) {
  claim every x: Int, y: Int {
    if covers(old boxes, x, y) or new.has(x, y) { covers(boxes, x, y) }
  }

  var joined = new
  loop {
    at = boxes.find_last_where(box => box.overlaps(joined.grown(1))) else break
    joined = joined.hull(boxes.remove(at))
  }

  boxes.push(joined)
}

// Returns the positions, in order, of the two boxes whose hull adds the fewest pixels, or of any
// two that add next to none. It tries the newest first, so dense grain needs only a short search.
fn closest_pair(boxes: [Rect]) -> (Int, Int) {
  var closest = (0, 1), least = waste(boxes[0], boxes[1])
  for later in reverse 1..boxes.size {
    for earlier in reverse 0..later {
      added = waste(boxes[earlier], boxes[later])
      if added <= negligible_waste { return (earlier, later) }
      if added < least {
        closest = (earlier, later)
        least = added
      }
    }
  }

  closest
}

fn waste(one: Rect, other: Rect) -> i128 { one.hull(other).area() - one.area() - other.area() }

// A box, and about how many of its pixels could be saved by cutting it up.
data Piece { rect: Rect, saving: i128 }

// Keeps halving the piece that has the most to save, for as long as there are patches to spare.
fn cut_up(boxes: [Rect], before: Image, after: Image) -> List<Rect> {
  claim every x: Int, y: Int {
    if covers(boxes, x, y) and not agree_at(before, after, x, y) { covers(result, x, y) }
  }

  var pieces = boxes.map(box => assess(box, before, after))
  while pieces.size < max_patches {
    // No cut loses a changed pixel.
    invariant every x: Int, y: Int {
      if covers(boxes, x, y) and not agree_at(before, after, x, y) {
        any piece in pieces { piece.rect.has(x, y) }
      }
    }

    at = pieces.find_max_by(piece => piece.saving) else break
    if pieces[at].saving == 0 { break }
    halves = best_halves(pieces.remove(at).rect, before, after)
    pieces.append(halves.map(half => assess(half, before, after)))
  }

  // In light grain, the patches run out long before they've saved enough to pay for themselves.
  rects = pieces.map(piece => piece.rect)
  if 8 * total_area(rects) <= 7 * total_area(boxes) { rects } else { boxes }
}

// One cut saves nothing of a ring or a cross, so this looks ahead, to a grid of 8 by 8. Each patch
// takes some time of its own, so a saving of under a quarter, as in dense grain, counts as none.
fn assess(rect: Rect, before: Image, after: Image) -> Piece {
  claim result.rect == rect

  (width, height) = (rect.width().ceil_div(8), rect.height().ceil_div(8))
  var saving = rect.area()
  for top in rect.top..rect.bottom by height {
    for left in rect.left..rect.right by width {
      cell = Rect {
        left,
        top,
        right: min(left + width, rect.right),
        bottom: min(top + height, rect.bottom),
      }

      if trimmed(cell, before, after) is some(box) { saving -= box.area() }
    }
  }

  is_worthwhile = saving > negligible_waste and 4 * saving >= rect.area()
  Piece { rect, saving: if is_worthwhile { saving } else { 0 } }
}

// Cuts a box in two, whichever way leaves the fewest pixels, or else through its longer side.
fn best_halves(box: Rect, before: Image, after: Image) -> List<Rect> {
  claim every x: Int, y: Int {
    if box.has(x, y) and not agree_at(before, after, x, y) { covers(result, x, y) }
  }

  left = Rect { ..box, right: box.left + box.width().ceil_div(2) }
  top = Rect { ..box, bottom: box.top + box.height().ceil_div(2) }
  (usual, other) = if box.width() >= box.height() { (left, top) } else { (top, left) }
  (one, two) = (cut(box, usual, before, after), cut(box, other, before, after))
  if total_area(two) < total_area(one) { two } else { one }
}

fn cut(box: Rect, half: Rect, before: Image, after: Image) -> List<Rect> {
  claim every x: Int, y: Int {
    if box.has(x, y) and not agree_at(before, after, x, y) { covers(result, x, y) }
  }

  (box.minus(half) + [half]).filter_map(part => trimmed(part, before, after))
}

fn total_area(rects: [Rect]) -> i128 { rects.sum(rect => rect.area()) }

// Returns the box around the changed pixels in a rectangle, if it has any.
fn trimmed(rect: Rect, before: Image, after: Image) -> Rect? {
  claim every x: Int, y: Int {
    if rect.has(x, y) and not agree_at(before, after, x, y) {
      result is some(box) and box.has(x, y)
    }
  }

  var box: Rect? = none
  parts = painted_parts(before, after)
  for at, part in parts {
    invariant every x: Int, y: Int {
      if rect.has(x, y) and covers(parts[..at], x, y) and not agree_at(before, after, x, y) {
        box is some(found) and found.has(x, y)
      }
    }

    inside = part.intersection(rect) else continue
    changed = without_margins(inside, before, after) else continue
    box = changed.hull(box else changed)
  }

  box
}

// This works inward from each side, so it reads next to nothing of a rectangle that's all changed.
fn without_margins(rect: Rect, before: Image, after: Image) -> Rect? {
  claim every x: Int, y: Int {
    if rect.has(x, y) and not agree_at(before, after, x, y) {
      result is some(box) and box.has(x, y)
    }
  }

  var box = rect
  while is_unchanged(Rect { ..box, bottom: box.top + 1 }, before, after) {
    if box.height() == 1 { return none }
    box.top += 1
  }

  while is_unchanged(Rect { ..box, top: box.bottom - 1 }, before, after) { box.bottom -= 1 }
  while is_unchanged(Rect { ..box, right: box.left + 1 }, before, after) { box.left += 1 }
  while is_unchanged(Rect { ..box, left: box.right - 1 }, before, after) { box.right -= 1 }
  box
}

fn is_unchanged(rect: Rect, before: Image, after: Image) -> Bool {
  claim every x: Int, y: Int {
    if result and rect.has(x, y) { agree_at(before, after, x, y) }
  }

  for y in rect.top..rect.bottom {
    for x in rect.left..rect.right {
      if before.at(x, y) != after.at(x, y) { return false }
    }
  }

  true
}
