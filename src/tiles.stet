// The computed parts of one picture, which may be a great many.
import ./image { Image }
import ./pixel { Channel }
import ./rect { Rect, hull_of }

// It's quicker to look through this many tiles than to index them.
const few_tiles = 8

// `by_row` has the positions of the images that cross each row, from left to right.
pub type Tiles { pub readonly images: List<Image>, by_row: Map<Int, List<Size>> }

pub fn Tiles.new(take images: List<Image>) -> Tiles {
  claim result.images == old images

  var by_row = Map<Int, List<Size>>()
  if images.size > few_tiles {
    var positions = List.filled_by(images.size, at => Size(at))
    positions.sort_by_int(at => images[at].rect.left)
    for at in positions {
      for y in images[at].rect.top..images[at].rect.bottom { by_row.get_or_insert(y, []).push(at) }
    }
  }

  Tiles { images, by_row }
}

// Pieces a rectangle together from the tiles, which have to cover it.
pub fn Tiles.gather(self, rect: Rect) -> Image {
  claim result.rect == rect and @supply(result, rect)

  corner = @images[@find(rect.left, rect.top)]
  if corner.rect.contains(rect) { return corner.cropped(rect) }
  var image = Image.blank(rect)
  @fill(edit image, rect)
  image
}

pub fn Tiles.gather_each(self, rects: [Rect]) -> List<Image> {
  claim result.size == rects.size and every at in 0..rects.size {
    result[at].rect == rects[at] and @supply(result[at], rects[at])
  }

  rects.map(rect => @gather(rect))
}

// Gathers one or more rectangles into an image that's clear between them.
pub fn Tiles.gather_all(self, rects: [Rect]) -> Image {
  claim every rect in rects { @supply(result, rect) }

  if rects is [only] { return @gather(only) }
  var image = Image.blank(hull_of(rects) else panic("there's something to gather"))
  for rect in rects { @fill(edit image, rect) }
  image
}

fn Tiles.fill(self, edit image: Image, rect: Rect) {
  proved require image.rect.contains(rect)
  claim image.rect == old image.rect
  claim every x: Int, y: Int {
    if rect.has(x, y) or @supply_at(old image, x, y) { @supply_at(image, x, y) }
  }

  for y in rect.top..rect.bottom {
    var x = rect.left
    while x < rect.right {
      invariant every i: Int, j: Int {
        if (rect.has(i, j) and (j < y or (j == y and i < x))) or @supply_at(old image, i, j) {
          @supply_at(image, i, j)
        }
      }

      tile = @images[@find(x, y)]
      image.paste_row(tile, y)
      x = tile.rect.right
    }
  }
}

// Whether each of the image's pixels in the rectangle is that of a tile.
pub spec fn Tiles.supply(self, image: Image, rect: Rect) -> Bool {
  every x: Int, y: Int {
    if rect.has(x, y) { @supply_at(image, x, y) }
  }
}

pub spec fn Tiles.supply_at(self, image: Image, x: Int, y: Int) -> Bool {
  any tile in @images {
    tile.rect.has(x, y)
      and every channel: Channel { image.level(channel, x, y) == tile.level(channel, x, y) }
  }
}

// Returns the position of the tile that has this pixel.
fn Tiles.find(self, x: Int, y: Int) -> Size {
  claim result < @images.size and @images[result].rect.has(x, y)

  dot = Rect.sized(1, 1).moved(x, y)
  found = if @by_row.get(y) is some(row) {
    row.get(row.partition_point(at => @images[at].rect.right <= x))
  } else {
    @images.find_where(tile => tile.rect.contains(dot))
  }

  if found is some(at) and @images[at].rect.contains(dot) { return at }
  panic("the plan covers every request")
}
