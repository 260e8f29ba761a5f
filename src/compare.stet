// Finds the patches in which two versions of the sources differ.
import ./affected { Patches, differ_only_in, is_patched }
import ./image { Image }
import ./meaning { Footage, source_level }
import ./pixel { Channel }
import ./rect { Rect, covers }
import ./region { Region }

// Beyond this, nearby patches are joined, so that scattered grain doesn't make a rectangle a speck.
const max_patches = 32
const negligible_waste = 8

// A file that's unchanged has no entry.
pub fn find_patches(before: Footage, after: Footage) -> Patches {
  claim differ_only_in(before, after, result)

  var patches = Patches()
  for file, image in after {
    invariant every done: Text {
      if after.has(done) and not _rest.has(done) { is_covered(before, after, patches, done) }
    }

    region = if before.get(file) is some(earlier) {
      difference(earlier, image)
    } else {
      Region.of(image.rect)
    }

    if not region.is_empty() { patches[file] = region }
  }

  for file, image in before {
    invariant every done: Text {
      if after.has(done) or not _rest.has(done) { is_covered(before, after, patches, done) }
    }

    if not after.has(file) { patches[file] = Region.of(image.rect) }
  }

  patches
}

spec fn is_covered(before: Footage, after: Footage, patches: Patches, file: Str) -> Bool {
  every channel: Channel, x: Int, y: Int {
    is_patched(patches, file, x, y)
      or source_level(before, file, channel, x, y) == source_level(after, file, channel, x, y)
  }
}

fn difference(before: Image, after: Image) -> Region {
  claim every x: Int, y: Int { result.has(x, y) or agree_at(before, after, x, y) }

  var boxes = List<Rect>()
  parts = before.rect.minus(after.rect) + [after.rect]
  for part in parts { absorb_changes(edit boxes, before, after, part) }

  var region = Region()
  for box in boxes { region.add(box) }

  region
}

fn absorb_changes(edit boxes: List<Rect>, before: Image, after: Image, part: Rect) {
  claim every x: Int, y: Int {
    if covers(old boxes, x, y) or (part.has(x, y) and not agree_at(before, after, x, y)) {
      covers(boxes, x, y)
    }
  }

  for y in part.top..part.bottom {
    for x in part.left..part.right {
      invariant every i: Int, j: Int {
        if covers(old boxes, i, j)
            or (part.has(i, j)
              and (j < y or (j == y and i < x))
              and not agree_at(before, after, i, j)) {
          covers(boxes, i, j)
        }
      }

      if before.at(x, y) != after.at(x, y) { absorb(edit boxes, Rect.sized(1, 1).moved(x, y)) }
    }
  }
}

spec fn agree_at(before: Image, after: Image, x: Int, y: Int) -> Bool {
  every channel: Channel { before.level(channel, x, y) == after.level(channel, x, y) }
}

// Adds a changed pixel. If that makes one box too many, the two that are closest become one.
fn absorb(edit boxes: List<Rect>, dot: Rect) {
  claim every x: Int, y: Int {
    if covers(old boxes, x, y) or dot.has(x, y) { covers(boxes, x, y) }
  }

  add_box(edit boxes, dot)
  if boxes.size > max_patches {
    (earlier, later) = closest_pair(boxes)
    first = boxes.remove(later)
    second = boxes.remove(earlier)
    add_box(edit boxes, first.hull(second))
  }
}

// Adds a box, and joins it with those that it touches.
fn add_box(edit boxes: List<Rect>, new: Rect) {
  claim every x: Int, y: Int {
    if covers(old boxes, x, y) or new.has(x, y) { covers(boxes, x, y) }
  }

  var joined = new
  loop {
    at = boxes.find_last_where(box => box.overlaps(joined.grown(1))) else break
    joined = joined.hull(boxes.remove(at))
  }

  boxes.push(joined)
}

// Returns the positions, in order, of the two boxes whose hull adds the fewest pixels, or of any
// two that add next to none. It tries the newest first, so dense grain needs only a short search.
fn closest_pair(boxes: [Rect]) -> (Int, Int) {
  var closest = (0, 1), least = waste(boxes[0], boxes[1])
  for later in reverse 1..boxes.size {
    for earlier in reverse 0..later {
      added = waste(boxes[earlier], boxes[later])
      if added <= negligible_waste { return (earlier, later) }
      if added < least {
        closest = (earlier, later)
        least = added
      }
    }
  }

  closest
}

fn waste(one: Rect, other: Rect) -> i128 { one.hull(other).area() - one.area() - other.area() }
