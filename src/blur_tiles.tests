import random
import ./model

test "scattered parts blur as they would alone, from just the pixels that they reach" (seed: u16) {
  var rng = random.new(seed)
  whole = Rect.sized(12, 12).moved(-4, -4)
  radius = Size(rng.below(5))
  picture = model.noise(whole.grown(radius), 1)
  specks =
    model.places(whole).filter(_ => rng.below(9) == 0).map(((x, y)) => Rect.sized(1, 1).moved(x, y))
  tiles = Tiles(Region.around(specks, radius).rects.map(rect => picture.cropped(rect)))
  expect blur_tiles(tiles, specks, radius)
    == specks.flat_map(speck => blurred(picture, [speck], radius))
}
