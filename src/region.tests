import ./model { places }

type Place = Int where 0 <= it <= 7
type Side = Int where 1 <= it <= 5

fn rect_at(left: Int, top: Int, width: Int, height: Int) -> Rect {
  Rect.sized(width, height).moved(left, top)
}

test "a region holds each added pixel exactly once" (added: List<(Place, Place, Side, Side)>) {
  var region = Region(), expected = Set<(Int, Int)>()
  for (left, top, width, height) in added {
    region.add(rect_at(left, top, width, height))
    for y in top..top + height {
      for x in left..left + width { expected.add((x, y)) }
    }
  }

  var held = Set<(Int, Int)>()
  for rect in region.rects {
    for y in rect.top..rect.bottom {
      for x in rect.left..rect.right { held.add((x, y)) }
    }
  }

  expect held == expected
  expect region.area() == expected.size
}

test "a sideways pan stays one rectangle" {
  var region = Region()
  for step in 0..10 { region.add(rect_at(step, 0, 4, 3)) }
  expect region.rects == [rect_at(0, 0, 13, 3)]
}

test "a margin joins the rectangle inside it" {
  var region = Region()
  region.add(rect_at(2, 2, 3, 3))
  region.add(rect_at(0, 0, 7, 7))
  expect region.rects == [rect_at(0, 0, 7, 7)]
}

test "a rectangle that crosses many strips stays whole, and they keep the rest" {
  var region = Region()
  for strip in 0..=max_holes { region.add(rect_at(2 * strip, 0, 1, 9)) }
  band = rect_at(0, 4, 100, 1)
  region.add(band)
  expect region.rects.has(band)
  expect region.area() == 100 + 8 * (max_holes + 1)
}

test "an intersection has just the pixels that both regions have" (
  ones: [(Place, Place, Side, Side); 3],
  others: [(Place, Place, Side, Side); 3],
) {
  var one = Region(), other = Region()
  for (left, top, width, height) in ones { one.add(rect_at(left, top, width, height)) }
  for (left, top, width, height) in others { other.add(rect_at(left, top, width, height)) }
  expect pixels_in(one.intersection(other)) == pixels_in(one).intersection(pixels_in(other))
}

fn pixels_in(region: Region) -> Set<(Int, Int)> {
  Set.of(region.rects.flat_map(rect => places(rect)))
}
