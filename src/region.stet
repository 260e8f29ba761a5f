// Sets of pixels, kept as rectangles that don't overlap. Two far-apart requests stay two
// rectangles, so the pixels between them are never computed.
import ./rect { Point, Rect, apart_if_no_pixel_is_shared, are_disjoint, covers, hull_of }
import ./sweep { covered, uncovered }

// A sweep slows down where its rectangles pile up, as a long pan's do, so it takes at most this
// many regions at once.
const max_pile = 32

pub type Region { pub readonly rects: List<Rect> }
  claim are_disjoint(@rects)

pub fn Region.new() -> Region { Region { rects: [] } }

pub fn Region.of(rect: Rect) -> Region { Region { rects: [rect] } }

// Only recuts the patches if that doesn't make more of them.
pub fn Region.of_patches(patches: [Rect]) -> Region {
  require every j in 0..patches.size {
    every i in 0..j { not patches[i].overlaps(patches[j]) }
  }

  claim every x: Int, y: Int { result.has(x, y) == covers(patches, x, y) }

  recut = Region.covering(patches)
  if recut.rects.size <= patches.size { recut } else { Region { rects: patches } }
}

fn Region.covering(rects: [Rect]) -> Region {
  claim every x: Int, y: Int { result.has(x, y) == covers(rects, x, y) }

  bounds = hull_of(rects) else return Region()
  Region { rects: covered(bounds, rects) }
}

pub spec fn Region.has(self, x: Int, y: Int) -> Bool { covers(@rects, x, y) }

// Whether the square that reaches `radius` pixels to each side of (x, y) meets the region.
pub spec fn Region.is_near(self, x: Int, y: Int, radius: Int) -> Bool {
  any rect in @rects { rect.is_near(x, y, radius) }
}

pub fn Region.is_empty(self) -> Bool { @rects.is_empty() }

pub fn Region.area(self) -> i128 {
  var total: i128 = 0
  for rect in @rects { total += rect.area() }
  total
}

pub fn Region.union(self, other: Region) -> Region {
  claim every p: Point {
    result.has(p.x, p.y) == (@has(p.x, p.y) or other.has(p.x, p.y))
  }

  if @rects.size >= other.rects.size { @widened(other) } else { other.widened(self) }
}

// Only recuts the rectangles near the other region, so that it's quick to add one layer to many.
fn Region.widened(self, other: Region) -> Region {
  claim every x: Int, y: Int { result.has(x, y) == (@has(x, y) or other.has(x, y)) }

  reach = (hull_of(other.rects) else return self).grown(1)
  (near, far) = split_at(@rects, reach)
  recut = Region.covering(near + other.rects)
  proof apart_if_no_pixel_is_shared(far, recut.rects)
  Region { rects: far + recut.rects }
}

// Returns the rectangles that overlap the bounds, and the others.
fn split_at(rects: [Rect], bounds: Rect) -> (List<Rect>, List<Rect>) {
  proved require are_disjoint(rects)
  claim are_disjoint(result.1)
  claim every x: Int, y: Int {
    covers(rects, x, y) == (covers(result.0, x, y) or covers(result.1, x, y))
  }

  claim every x: Int, y: Int {
    if covers(result.1, x, y) { not bounds.has(x, y) and not covers(result.0, x, y) }
  }

  (rects.filter(rect => rect.overlaps(bounds)), rects.filter(rect => not rect.overlaps(bounds)))
}

pub fn union_of(take regions: List<Region>) -> Region {
  claim every x: Int, y: Int { result.has(x, y) == any_has(old regions, x, y) }

  if regions.size <= 1 { return regions.pop() else Region() }
  var joined = List<Region>(), pile = List<Rect>()
  for at, region in take regions {
    invariant every x: Int, y: Int {
      (any_has(joined, x, y) or covers(pile, x, y)) == any_has((old regions)[..at], x, y)
    }

    if at > 0 and at % max_pile == 0 {
      joined.push(Region.covering(pile))
      pile.clear()
    }

    pile.extend(region.rects)
  }

  joined.push(Region.covering(pile))
  union_of(joined)
}

pub spec fn any_has(regions: [Region], x: Int, y: Int) -> Bool {
  any region in regions { region.has(x, y) }
}

pub fn Region.moved(self, dx: Int, dy: Int) -> Region {
  claim every p: Point { result.has(p.x, p.y) == @has(p.x - dx, p.y - dy) }

  Region { rects: @rects.map(rect => rect.moved(dx, dy)) }
}

// Returns the pixels that are at most `radius` to any side of a rectangle.
pub fn Region.around(rects: [Rect], radius: Size) -> Region {
  claim every p: Point {
    result.has(p.x, p.y) == any rect in rects { rect.is_near(p.x, p.y, radius) }
  }

  union_of(rects.map(rect => Region.of(rect.grown(radius))))
}

pub fn Region.within(self, bounds: Rect) -> Region {
  claim every x: Int, y: Int { result.has(x, y) == (@has(x, y) and bounds.has(x, y)) }

  Region { rects: covered(bounds, @rects) }
}

pub fn Region.intersection(self, other: Region) -> Region {
  claim every x: Int, y: Int { result.has(x, y) == (@has(x, y) and other.has(x, y)) }

  (some(hull), some(other_hull)) = (hull_of(@rects), hull_of(other.rects)) else return Region()
  bounds = hull.intersection(other_hull) else return Region()
  left_out = uncovered(bounds, @rects) + uncovered(bounds, other.rects)
  Region { rects: uncovered(bounds, left_out) }
}
