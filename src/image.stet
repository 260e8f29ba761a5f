// A rectangle of pixels at some place on the plane. All around it, the plane is clear.
import ./pixel { Channel, Pixel, clear }
import ./rect { Rect }

pub type Image { pub readonly rect: Rect, rows: List<List<Pixel>> }
  claim @rows.size == @rect.bottom - @rect.top
  claim every row in @rows { row.size == @rect.right - @rect.left }

pub fn Image.from_rows(rect: Rect, take rows: List<List<Pixel>>) -> Image {
  require rows.size == rect.height(), rows.all(row => row.size == rect.width())

  Image { rect, rows }
}

// Makes an image from a function of each pixel's x and y.
pub inline fn Image.drawn(rect: Rect, draw: fn(Int, Int) -> Pixel) -> Image {
  rows = List.filled_by(
    rect.height(),
    row => List.filled_by(rect.width(), column => draw(rect.left + column, rect.top + row)),
  )

  Image { rect, rows }
}

pub fn Image.blank(rect: Rect) -> Image {
  claim result.rect == rect
  claim every x: Int, y: Int { result.at(x, y) == clear }

  Image { rect, rows: List.filled(rect.height(), List.filled(rect.width(), clear)) }
}

pub fn Image.at(self, x: Int, y: Int) -> Pixel {
  is_inside = @rect.left <= x < @rect.right and @rect.top <= y < @rect.bottom
  if is_inside { @rows[y - @rect.top][x - @rect.left] } else { clear }
}

// `at` for claims, where x and y have no limit.
pub spec fn Image.level(self, channel: Channel, x: Int, y: Int) -> Int {
  if @rect.has(x, y) { @rows[y - @rect.top][x - @rect.left].level(channel) } else { 0 }
}

// Replaces the pixels that the tile lies on.
pub fn Image.paste(edit self, tile: Image) {
  claim @rect == old @rect
  claim every channel: Channel, x: Int, y: Int {
    @level(channel, x, y)
      == if @rect.has(x, y) and tile.rect.has(x, y) {
        tile.level(channel, x, y)
      } else {
        (old self).level(channel, x, y)
      }
  }

  both = @rect.intersection(tile.rect) else return
  for y in both.top..both.bottom {
    from = tile.rows[y - tile.rect.top][both.left - tile.rect.left..both.right - tile.rect.left]
    @rows[y - @rect.top][both.left - @rect.left..both.right - @rect.left].copy_from(from)
  }
}

// Replaces the pixels that the tile lies on in one row.
pub fn Image.paste_row(edit self, tile: Image, y: Int) {
  claim @rect == old @rect
  claim every channel: Channel, i: Int, j: Int {
    @level(channel, i, j)
      == if j == y and @rect.has(i, j) and tile.rect.has(i, j) {
        tile.level(channel, i, j)
      } else {
        (old self).level(channel, i, j)
      }
  }

  (left, right) = (max(@rect.left, tile.rect.left), min(@rect.right, tile.rect.right))
  from = tile.rows[y - tile.rect.top][left - tile.rect.left..right - tile.rect.left]
  @rows[y - @rect.top][left - @rect.left..right - @rect.left].copy_from(from)
}

// Returns any rectangle of the plane, with the clear space that it takes in.
pub fn Image.framed(self, rect: Rect) -> Image {
  claim result.rect == rect
  claim every channel: Channel, x: Int, y: Int {
    if rect.has(x, y) { result.level(channel, x, y) == @level(channel, x, y) }
  }

  var image = Image.blank(rect)
  image.paste(self)
  image
}

// The same, but quicker, for a rectangle within the image.
pub fn Image.cropped(self, rect: Rect) -> Image {
  require @rect.contains(rect)
  claim result.rect == rect
  claim every channel: Channel, x: Int, y: Int {
    if rect.has(x, y) { result.level(channel, x, y) == @level(channel, x, y) }
  }

  rows = @rows[rect.top - @rect.top..rect.bottom - @rect.top]
  Image { rect, rows: rows.map(row => copy row[rect.left - @rect.left..rect.right - @rect.left]) }
}

pub fn Image.moved(take self, dx: Int, dy: Int) -> Image {
  claim result.rect == (old @rect).moved(dx, dy)
  claim every channel: Channel, x: Int, y: Int {
    result.level(channel, x, y) == (old self).level(channel, x - dx, y - dy)
  }

  Image { rect: @rect.moved(dx, dy), rows: @rows }
}

pub fn Image.masked(self, matte: Image) -> Image {
  claim result.rect == @rect
  claim every x: Int, y: Int {
    if @rect.has(x, y) { result.at(x, y) == @at(x, y).masked(matte.at(x, y)) }
  }

  Image.drawn(@rect, (x, y) => @at(x, y).masked(matte.at(x, y)))
}

pub fn Image.over(self, below: Image) -> Image {
  claim result.rect == @rect
  claim every x: Int, y: Int {
    if @rect.has(x, y) { result.at(x, y) == @at(x, y).over(below.at(x, y)) }
  }

  Image.drawn(@rect, (x, y) => @at(x, y).over(below.at(x, y)))
}
