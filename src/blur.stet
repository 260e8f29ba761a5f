// A box blur. It keeps running totals, so a pixel costs the same at any radius.
import ./image { Image }
import ./pixel { Channel, Pixel }
import ./rect { Rect, hull_of }

// The sum of one channel over the square that reaches `radius` pixels to each side of (x, y).
pub spec fn box_sum(image: Image, channel: Channel, x: Int, y: Int, radius: Int) -> Int {
  range_list(x - radius, x + radius + 1)
    .sum(i => column_sum(image, channel, i, y - radius, y + radius + 1))
}

pub spec fn column_sum(image: Image, channel: Channel, x: Int, top: Int, bottom: Int) -> Int {
  range_list(top, bottom).sum(y => image.level(channel, x, y))
}

// The mean of such a square, to the nearest whole number.
pub spec fn box_mean(sum: Int, radius: Size) -> Int {
  count = (2 * radius + 1) * (2 * radius + 1)
  (sum + count / 2) / count
}

data Total { red: Int = 0, green: Int = 0, blue: Int = 0, alpha: Int = 0 }

fn Total.of(pixel: Pixel) -> Total {
  Total { red: pixel.red, green: pixel.green, blue: pixel.blue, alpha: pixel.alpha }
}

spec fn Total.level(self, channel: Channel) -> Int {
  match channel {
    :red => @red
    :green => @green
    :blue => @blue
    :alpha => @alpha
  }
}

fn Total.plus(self, other: Total) -> Total {
  Total {
    red: @red + other.red,
    green: @green + other.green,
    blue: @blue + other.blue,
    alpha: @alpha + other.alpha,
  }
}

fn Total.minus(self, other: Total) -> Total {
  Total {
    red: @red - other.red,
    green: @green - other.green,
    blue: @blue - other.blue,
    alpha: @alpha - other.alpha,
  }
}

fn Total.mean(self, radius: Size) -> Pixel {
  claim every channel: Channel { result.level(channel) == box_mean(@level(channel), radius) }

  count = (2 * radius + 1) * (2 * radius + 1)
  Pixel {
    red: u8((@red + count / 2) / count),
    green: u8((@green + count / 2) / count),
    blue: u8((@blue + count / 2) / count),
    alpha: u8((@alpha + count / 2) / count),
  }
}

// Returns the part of the blurred image that's in each rectangle. They share their running totals,
// so they should lie close together.
pub fn blurred(image: Image, rects: [Rect], radius: Size) -> List<Image> {
  claim result.size == rects.size
  claim every at in 0..rects.size {
    result[at].rect == rects[at] and has_box_means(result[at], image, radius)
  }

  hull = hull_of(rects) else return []

  // Each of these is the total of one column, over the rows that the squares now reach.
  left = hull.left - radius
  var columns = List.filled(hull.width() + 2 * radius, Total {})
  for y in hull.top - radius..hull.top + radius {
    invariant columns.size == hull.right - hull.left + 2 * radius
    invariant are_column_sums(columns, image, left, hull.top - radius, y)

    add_row(edit columns, image, left, y)
  }

  var parts = List.filled(rects.size, List<List<Pixel>>())
  for y in hull.top..hull.bottom {
    invariant columns.size == hull.right - hull.left + 2 * radius
    invariant are_column_sums(columns, image, left, y - radius, y + radius)
    invariant parts.size == rects.size
      and every i in 0..rects.size { has_rows_above(parts[i], image, rects[i], y, radius) }

    add_row(edit columns, image, left, y + radius)
    for at, rect in rects {
      invariant parts.size == rects.size and every i in 0..rects.size {
        has_rows_above(parts[i], image, rects[i], if i < at { y + 1 } else { y }, radius)
      }

      if not rect.top <= y < rect.bottom { continue }
      reached = columns[rect.left - hull.left..rect.right - hull.left + 2 * radius]
      row = window_means(reached, radius)
      proof means_are_blurred(row, reached, image, rect, y, radius)
      parts[at].push(row)
    }

    drop_row(edit columns, image, left, y - radius)
  }

  var images = List<Image>()
  for at, rows in take parts {
    invariant images.size == at and every i in 0..at {
      images[i].rect == rects[i] and has_box_means(images[i], image, radius)
    }

    images.push(Image.from_rows(rects[at], rows))
  }

  images
}

// Whether each of the part's pixels is the mean of the image's square around it.
pub spec fn has_box_means(part: Image, image: Image, radius: Size) -> Bool {
  every channel: Channel, x: Int, y: Int {
    if part.rect.has(x, y) {
      part.level(channel, x, y) == box_mean(box_sum(image, channel, x, y, radius), radius)
    }
  }
}

fn add_row(edit columns: [Total], image: Image, left: Int, y: Int) {
  claim every top: Int {
    if top <= y and are_column_sums(old columns, image, left, top, y) {
      are_column_sums(columns, image, left, top, y + 1)
    }
  }

  for i in 0..columns.size {
    columns[i] = columns[i].plus(Total.of(image.at(left + i, y)))
  }
}

fn drop_row(edit columns: [Total], image: Image, left: Int, y: Int) {
  claim every bottom: Int {
    if y < bottom and are_column_sums(old columns, image, left, y, bottom) {
      are_column_sums(columns, image, left, y + 1, bottom)
    }
  }

  for i in 0..columns.size {
    columns[i] = columns[i].minus(Total.of(image.at(left + i, y)))
  }
}

// Slides a square along the columns, and returns its mean at each place.
fn window_means(columns: [Total], radius: Size) -> List<Pixel> {
  require columns.size > 2 * radius
  claim result.size == columns.size - 2 * radius
  claim every i in 0..result.size { is_window_mean(result[i], columns, i, radius) }

  var window = Total {}, means = List<Pixel>()
  for i in 0..2 * radius {
    invariant every channel: Channel { window.level(channel) == window_sum(columns, channel, 0, i) }

    window = window.plus(columns[i])
  }

  for i in 0..columns.size - 2 * radius {
    invariant every channel: Channel {
      window.level(channel) == window_sum(columns, channel, i, i + 2 * radius)
    }

    invariant means.size == i
      and every done in 0..i { is_window_mean(means[done], columns, done, radius) }

    window = window.plus(columns[i + 2 * radius])
    means.push(window.mean(radius))
    window = window.minus(columns[i])
  }

  means
}

spec fn are_column_sums(columns: [Total], image: Image, left: Int, top: Int, bottom: Int) -> Bool {
  every i in 0..columns.size {
    every channel: Channel {
      columns[i].level(channel) == column_sum(image, channel, left + i, top, bottom)
    }
  }
}

spec fn window_sum(columns: [Total], channel: Channel, from: Int, to: Int) -> Int {
  range_list(from, to).sum(i => if 0 <= i < columns.size { columns[i].level(channel) } else { 0 })
}

spec fn is_window_mean(mean: Pixel, columns: [Total], from: Int, radius: Size) -> Bool {
  every channel: Channel {
    mean.level(channel)
      == box_mean(window_sum(columns, channel, from, from + 2 * radius + 1), radius)
  }
}

spec fn is_blurred_row(row: [Pixel], image: Image, rect: Rect, y: Int, radius: Size) -> Bool {
  row.size == rect.right - rect.left and every i in 0..row.size {
    every channel: Channel {
      row[i].level(channel) == box_mean(box_sum(image, channel, rect.left + i, y, radius), radius)
    }
  }
}

// Whether these are all of a rectangle's blurred rows that lie above row y.
spec fn has_rows_above(
  rows: [List<Pixel>],
  image: Image,
  rect: Rect,
  y: Int,
  radius: Size,
) -> Bool {
  rows.size == max(min(y, rect.bottom) - rect.top, 0)
    and every j in 0..rows.size { is_blurred_row(rows[j], image, rect, rect.top + j, radius) }
}

proof fn means_are_blurred(
  row: [Pixel],
  columns: [Total],
  image: Image,
  rect: Rect,
  y: Int,
  radius: Size,
) {
  require row.size == rect.right - rect.left, columns.size == row.size + 2 * radius
  require are_column_sums(columns, image, rect.left - radius, y - radius, y + radius + 1)
  require every i in 0..row.size { is_window_mean(row[i], columns, i, radius) }
  claim is_blurred_row(row, image, rect, y, radius)

  prove every i in 0..row.size {
    every channel: Channel {
      window_sum(columns, channel, i, i + 2 * radius + 1)
        == box_sum(image, channel, rect.left + i, y, radius)
    }
  }
}
