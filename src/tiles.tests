import random
import ./model { noise, places }

const whole = Rect.sized(12, 12).moved(-4, -4)

fn any_part(edit rng: random.Rng) -> Rect {
  corners = List.filled_by(2, _ => Rect.sized(1, 1).moved(rng.below(12) - 4, rng.below(12) - 4))
  corners[0].hull(corners[1])
}

test "a rectangle is pieced together from few tiles or many, however they're cut" (seed: u16) {
  var rng = random.new(seed), pieces: List<Rect> = [whole]
  for _ in 0..rng.below(12) {
    part = any_part(edit rng)
    pieces = pieces.flat_map(piece => piece.minus(part)) + [part]
  }

  (picture, wanted) = (noise(whole, 1), any_part(edit rng))
  image = Tiles(pieces.map(piece => picture.cropped(piece))).gather(wanted)
  expect image.rect == wanted
  for (x, y) in places(wanted) { expect image.at(x, y) == picture.at(x, y) }
}
