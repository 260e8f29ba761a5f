import random
import ./model { places }
import ./pixel { Pixel }

fn gray(level: u8) -> Pixel { Pixel.from_straight(level, level, level, 255) }

fn flat(width: Int, height: Int) -> Image {
  Image.drawn(Rect.sized(width, height), (_, _) => gray(0))
}

test "each separate stroke gets a tight box" {
  rows = ["...#....#", ".#####...", "#######..", ".........", "..#......"]
  painted = Image.drawn(Rect.sized(9, 5), (x, y) => gray(u8(rows[y][x] == '#')))
  expect difference(flat(9, 5), painted).rects.sorted_by(rect => (rect.top, rect.left))
    == [Rect.sized(7, 3), Rect.sized(1, 1).moved(8, 0), Rect.sized(1, 1).moved(2, 4)]
}

test "a new size changes the pixels that came or went" {
  expect difference(flat(3, 2), flat(5, 2)).rects == [Rect.sized(2, 2).moved(3, 0)]
  expect difference(flat(3, 2), flat(3, 1)).rects == [Rect.sized(3, 1).moved(0, 1)]
}

test "hundreds of specks are covered by a few rectangles" {
  specks = Image.drawn(Rect.sized(60, 60), (x, y) => gray(u8(x % 3 == 0 and y % 3 == 0)))
  rects = difference(flat(60, 60), specks).rects
  expect rects.size <= max_patches
  for (x, y) in places(Rect.sized(20, 20)) {
    expect rects.any(rect => rect.contains(Rect.sized(1, 1).moved(3 * x, 3 * y)))
  }
}

test "only files that differ have patches" {
  before: Footage =
    Map.of_pairs([("same", flat(1, 1)), ("wider", flat(1, 1)), ("gone", flat(1, 1))])
  after: Footage = Map.of_pairs([("same", flat(1, 1)), ("wider", flat(2, 1)), ("new", flat(1, 1))])
  expect find_patches(before, after).keys() == ["wider", "new", "gone"]
}

fn specked(width: Int, height: Int, specks: Set<(Int, Int)>) -> Image {
  Image.drawn(Rect.sized(width, height), (x, y) => gray(u8(specks.has((x, y)))))
}

test "one speck too many doesn't make a patch of the whole picture" {
  var specks = Set.of(List.filled_by(max_patches, i => (2 * i, 0)))
  specks.add((99, 99))
  expect difference(flat(100, 100), specked(100, 100, specks)).area() == max_patches + 2
}

type SpeckCount = Int where 0 <= it <= 40

test "touch-ups in the corners never get a patch that spans the picture" (
  seed: u8,
  counts: [SpeckCount; 4],
) {
  corners = [(0, 0), (120, 0), (0, 120), (120, 120)].map(((x, y)) => Rect.sized(10, 10).moved(x, y))
  var rng = random.new(seed), specks = Set<(Int, Int)>()
  for at, corner in corners {
    for _ in 0..counts[at] {
      specks.add((corner.left + 2 * rng.below(5), corner.top + 2 * rng.below(5)))
    }
  }

  for patch in difference(flat(130, 130), specked(130, 130, specks)).rects {
    expect corners.any(corner => corner.contains(patch))
  }
}

test "a long strip that's turned on its side is compared quickly" {
  expect not difference(flat(1, 200_000), flat(200_000, 1)).is_empty()
}

const shapes = [(1, 1), (300, 300), (1, 100_000), (100_000, 1)]

test "any change of shape is found, in a time that goes by the pixels there are" {
  (one, other) = (each(shapes), each(shapes))
  (before, after) = (flat(one.0, one.1), flat(other.0, other.1))
  patches = difference(before, after).rects
  for changed in before.rect.minus(after.rect) + after.rect.minus(before.rect) {
    expect region.uncovered(changed, patches).is_empty()
  }

  expect patches.is_empty() == (one == other)
}
