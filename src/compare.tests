import math { tau }
import random
import ./model { places }
import ./pixel { Pixel }
import ./sweep { uncovered }

fn gray(level: u8) -> Pixel { Pixel.from_straight(level, level, level, 255) }

fn flat(width: Int, height: Int) -> Image {
  Image.drawn(Rect.sized(width, height), (_, _) => gray(0))
}

test "each separate stroke gets a tight box" {
  rows = ["...#....#", ".#####...", "#######..", ".........", "..#......"]
  painted = Image.drawn(Rect.sized(9, 5), (x, y) => gray(u8(rows[y][x] == '#')))
  expect difference(flat(9, 5), painted).rects.sorted_by(rect => (rect.top, rect.left))
    == [Rect.sized(7, 3), Rect.sized(1, 1).moved(8, 0), Rect.sized(1, 1).moved(2, 4)]
}

test "a new size changes the pixels that came or went" {
  expect difference(flat(3, 2), flat(5, 2)).rects == [Rect.sized(2, 2).moved(3, 0)]
  expect difference(flat(3, 2), flat(3, 1)).rects == [Rect.sized(3, 1).moved(0, 1)]
}

test "hundreds of specks are covered by a few rectangles" {
  specks = Image.drawn(Rect.sized(60, 60), (x, y) => gray(u8(x % 3 == 0 and y % 3 == 0)))
  rects = difference(flat(60, 60), specks).rects
  expect rects.size <= max_patches
  for (x, y) in places(Rect.sized(20, 20)) {
    expect rects.any(rect => rect.contains(Rect.sized(1, 1).moved(3 * x, 3 * y)))
  }
}

test "only files that differ have patches" {
  before: Footage =
    Map.of_pairs([("same", flat(1, 1)), ("wider", flat(1, 1)), ("gone", flat(1, 1))])
  after: Footage = Map.of_pairs([("same", flat(1, 1)), ("wider", flat(2, 1)), ("new", flat(1, 1))])
  expect find_patches(before, after).keys() == ["wider", "new", "gone"]
}

fn specked(width: Int, height: Int, specks: Set<(Int, Int)>) -> Image {
  Image.drawn(Rect.sized(width, height), (x, y) => gray(u8(specks.has((x, y)))))
}

test "one speck too many doesn't make a patch of the whole picture" {
  var specks = Set.of(List.filled_by(max_boxes, i => (2 * i, 0)))
  specks.add((99, 99))
  expect difference(flat(100, 100), specked(100, 100, specks)).area() == max_boxes + 2
}

type SpeckCount = Int where 0 <= it <= 40

test "touch-ups in the corners never get a patch that spans the picture" (
  seed: u8,
  counts: [SpeckCount; 4],
) {
  corners = [(0, 0), (120, 0), (0, 120), (120, 120)].map(((x, y)) => Rect.sized(10, 10).moved(x, y))
  var rng = random.new(seed), specks = Set<(Int, Int)>()
  for at, corner in corners {
    for _ in 0..counts[at] {
      specks.add((corner.left + 2 * rng.below(5), corner.top + 2 * rng.below(5)))
    }
  }

  for patch in difference(flat(130, 130), specked(130, 130, specks)).rects {
    expect corners.any(corner => corner.contains(patch))
  }
}

test "a long strip that's turned on its side is compared quickly" {
  expect not difference(flat(1, 200_000), flat(200_000, 1)).is_empty()
}

const shapes = [(1, 1), (300, 300), (1, 100_000), (100_000, 1)]

test "any change of shape is found, in a time that goes by the pixels there are" {
  (one, other) = (each(shapes), each(shapes))
  (before, after) = (flat(one.0, one.1), flat(other.0, other.1))
  patches = difference(before, after).rects
  for changed in before.rect.minus(after.rect) + after.rect.minus(before.rect) {
    expect uncovered(changed, patches).is_empty()
  }

  expect patches.is_empty() == (one == other)
}

const plate = Rect.sized(480, 270)

// A thin stroke, which may run off the plate.
type Stroke = line(from: (Int, Int), to: (Int, Int)) | ring(center: (Int, Int), radius: Int)

fn any_place(edit rng: random.Rng) -> (Int, Int) {
  (rng.below(plate.width()), rng.below(plate.height()))
}

fn any_stroke(edit rng: random.Rng) -> Stroke {
  if rng.below(3) == 0 { return :ring(any_place(edit rng), rng.below(130)) }
  :line(any_place(edit rng), any_place(edit rng))
}

// Returns the pixels that a pen two pixels wide touches.
fn Stroke.pixels(self) -> List<(Int, Int)> {
  steps = 1000
  path = List.filled_by(steps, step => match self {
    :line((x, y), (end_x, end_y)) =>
      (x + (end_x - x) * step / steps, y + (end_y - y) * step / steps)
    :ring((x, y), radius) => {
      angle = tau * F64(step) / F64(steps)
      (
        x + (F64(radius) * angle.cos()).to_int_clamped(-radius, radius),
        y + (F64(radius) * angle.sin()).to_int_clamped(-radius, radius),
      )
    }
  })

  path.flat_map(((x, y)) => places(Rect.sized(2, 2).moved(x, y)))
}

// Returns the patches for a change to these pixels, which have to cover them in at most 64.
fn patches_for(pixels: [(Int, Int)]) -> Region {
  dots = pixels.filter_map(((x, y)) => Rect.sized(1, 1).moved(x, y).intersection(plate))
  before = flat(plate.width(), plate.height())
  var after = copy before
  for dot in dots { after.paste(Image.drawn(dot, (_, _) => gray(1))) }
  patches = difference(before, after)
  expect patches.rects.size <= 64
  expect dots.all(dot => patches.rects.any(rect => rect.contains(dot)))
  patches
}

test "patches follow any one or two thin strokes, even among specks" (seed: u16) {
  var rng = random.new(seed), pixels = List<(Int, Int)>()
  for _ in 0..=rng.below(2) { pixels.append(any_stroke(edit rng).pixels()) }
  for _ in 0..rng.below(10) { pixels.push(any_place(edit rng)) }
  expect patches_for(pixels).area() * 100 < plate.area() * 15
}

test "a lone solid rectangle is its own patch" (seed: u16) {
  var rng = random.new(seed)
  corners =
    List.filled_by(2, _ => any_place(edit rng)).map(((x, y)) => Rect.sized(1, 1).moved(x, y))
  solid = corners[0].hull(corners[1])
  expect patches_for(places(solid)).rects == [solid]
}

test "dense grain isn't cut into many patches" {
  var rng = random.new(1)
  percent = each(100, 90, 50, 10, 2)
  grain = places(plate).filter(_ => rng.below(100) < percent)
  expect patches_for(grain).rects == [plate]
}

test "a wire across a picture is followed by boxes that step along it" {
  wire = Image.drawn(Rect.sized(640, 640), (x, y) => gray(u8(x == y)))
  expect difference(flat(640, 640), wire).rects.sorted_by(rect => rect.top)
    == List.filled_by(64, step => Rect.sized(10, 10).moved(10 * step, 10 * step))
}

test "each of 64 scattered specks gets a patch of its own" {
  specks = places(Rect.sized(8, 8)).map(((x, y)) => (50 * x + y, 30 * y + x))
  expect patches_for(specks).area() == 64
}

test "cuts that would save little beside a large patch aren't made" {
  solid = Rect.sized(400, 200)
  wire = List.filled_by(40, step => (420 + step, 220 + step))
  expect patches_for(places(solid) + wire).rects == [solid, Rect.sized(40, 40).moved(420, 220)]
}
