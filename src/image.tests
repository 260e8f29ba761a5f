fn gray(level: Int) -> Pixel { Pixel.from_straight(u8(level), u8(level), u8(level), 255) }
fn ramp(rect: Rect) -> Image { Image.drawn(rect, (x, y) => gray(10 * y + x)) }

test "a moved image is clear where it used to be" {
  moved = ramp(Rect.sized(3, 2)).moved(2, -1)
  expect moved.at(3, 0) == gray(11)
  expect moved.at(1, 0) == clear
}

test "a paste only changes the pixels under the tile" {
  var canvas = Image.blank(Rect.sized(3, 3))
  canvas.paste(ramp(Rect.sized(4, 4).moved(2, 1)))
  expect canvas.rows == [[clear, clear, clear], [clear, clear, gray(12)], [clear, clear, gray(22)]]
}

test "a layer shows where its matte is white" {
  rect = Rect.sized(2, 1)
  matte = Image.drawn(Rect.sized(1, 1), (_, _) => gray(255))
  layer = Image.drawn(rect, (_, _) => gray(99))
  expect layer.masked(matte).over(ramp(rect)).rows == [[gray(99), gray(1)]]
}
