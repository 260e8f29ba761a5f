import ./model { places }
import ./pixel { clear }

type Radius = Int where 0 <= it <= 4
type Place = Int where -5 <= it <= 5

test "a dot spreads evenly over its square" {
  dot = Image.drawn(Rect.sized(1, 1), (_, _) => Pixel.from_straight(255, 90, 0, 255))
  soft = blurred(dot, [dot.rect.grown(2)], 1)[0]
  expect soft.at(each(-1..=1), each(-1..=1)) == Pixel { red: 28, green: 10, blue: 0, alpha: 28 }
  expect soft.at(2, 0) == clear and soft.at(0, -2) == clear
}

test "running totals give the same as adding up each square" (
  pixels: [Pixel; 12],
  radius: Radius,
  corners: [(Place, Place); 3],
) {
  image = Image.drawn(Rect.sized(4, 3), (x, y) => pixels[4 * y + x])
  rects = corners.map(((left, top)) => Rect.sized(3, 3).moved(left, top))
  parts = blurred(image, rects, radius)
  expect parts.map(soft => soft.rect) == rects
  for soft in parts {
    for (x, y) in places(soft.rect) {
      for channel in Channel.all {
        var sum = 0.0, count = 0.0
        for j in y - radius..=y + radius {
          for i in x - radius..=x + radius {
            sum += F64(image.at(i, j).level(channel))
            count += 1.0
          }
        }

        expect F64(soft.at(x, y).level(channel)) == (sum / count).round()
      }
    }
  }
}
