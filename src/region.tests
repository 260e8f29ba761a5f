import random
import ./model { places }

type Place = Int where 0 <= it <= 7
type Side = Int where 1 <= it <= 5

fn rect_at(left: Int, top: Int, width: Int, height: Int) -> Rect {
  Rect.sized(width, height).moved(left, top)
}

type Drawn = (Place, Place, Side, Side)

fn region_of(rects: [Rect]) -> Region { union_of(rects.map(rect => Region.of(rect))) }

fn rects_of(drawn: [Drawn]) -> List<Rect> {
  drawn.map(((left, top, width, height)) => rect_at(left, top, width, height))
}

fn expect_once_each(region: Region, pixels: Set<(Int, Int)>) {
  expect pixels_in(region) == pixels
  expect region.area() == pixels.size
}

test "a region holds each added pixel exactly once" (added: List<Drawn>) {
  rects = rects_of(added)
  expect_once_each(region_of(rects), Set.of(rects.flat_map(rect => places(rect))))
}

test "so does one that's joined in several rounds" {
  var rng = random.new(1)
  rects = List.filled_by(
    each(max_pile, max_pile + 1, 2 * max_pile, max_pile * max_pile + 1),
    _ => rect_at(rng.below(99), rng.below(99), 1 + rng.below(4), 1 + rng.below(4)),
  )

  expect_once_each(region_of(rects), Set.of(rects.flat_map(rect => places(rect))))
}

test "a sideways or upward pan stays one rectangle" {
  expect region_of(List.filled_by(10, step => rect_at(step, 0, 4, 3))).rects
    == [rect_at(0, 0, 13, 3)]
  expect region_of(List.filled_by(99, step => rect_at(0, -step, 4, 3))).rects
    == [rect_at(0, -98, 4, 101)]
}

test "a margin joins the rectangle inside it" {
  expect region_of([rect_at(2, 2, 3, 3), rect_at(0, 0, 7, 7)]).rects == [rect_at(0, 0, 7, 7)]
}

test "a rectangle that crosses many strips stays whole, and they keep the rest" {
  band = rect_at(0, 4, 100, 1)
  region = region_of(List.filled_by(33, strip => rect_at(2 * strip, 0, 1, 9)) + [band])
  expect region.rects.has(band)
  expect region.area() == 100 + 8 * 33
}

test "rectangles that don't touch aren't cut, whatever rows they share" {
  strips = List.filled_by(50, strip => rect_at(2 * strip, strip, 1, 99))
  expect region_of(strips).rects == strips
}

test "patches are joined, but never cut into more" {
  stairs = [rect_at(0, 0, 1, 4), rect_at(1, 2, 1, 4)]
  expect Region.of_patches(stairs).rects == stairs
  expect Region.of_patches([rect_at(0, 0, 1, 4), rect_at(1, 0, 1, 4)]).rects
    == [rect_at(0, 0, 2, 4)]
}

test "an intersection has just the pixels that both regions have, and a union those of either" (
  ones: [Drawn; 3],
  others: [Drawn; 3],
) {
  (one, other) = (region_of(rects_of(ones)), region_of(rects_of(others)))
  expect_once_each(one.intersection(other), pixels_in(one).intersection(pixels_in(other)))
  expect_once_each(one.union(other), pixels_in(one).union(pixels_in(other)))
}

fn pixels_in(region: Region) -> Set<(Int, Int)> {
  Set.of(region.rects.flat_map(rect => places(rect)))
}
