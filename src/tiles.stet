// The computed parts of one picture, which may be a great many.
import arrays
import ./blur { blurred }
import ./image { Image }
import ./pixel { Channel }
import ./rect { Rect, hull_of }
import ./region { around }

// It's quicker to look through this many tiles than to index them.
const few_tiles = 8

// `by_row` has the positions of the images that cross each row, from left to right.
pub type Tiles { pub readonly images: List<Image>, by_row: Map<Int, List<Size>> }

pub fn Tiles.new(take images: List<Image>) -> Tiles {
  claim result.images == old images

  var by_row = Map<Int, List<Size>>()
  if images.size > few_tiles {
    var positions = List.filled_by(images.size, at => Size(at))
    positions.sort_by_int(at => images[at].rect.left)
    for at in positions {
      for y in images[at].rect.top..images[at].rect.bottom { by_row.get_or_insert(y, []).push(at) }
    }
  }

  Tiles { images, by_row }
}

// Pieces a rectangle together from the tiles, which have to cover it.
pub fn Tiles.gather(self, rect: Rect) -> Image {
  claim result.rect == rect and @supply(result, rect)

  corner = @images[@find(rect.left, rect.top)]
  if corner.rect.contains(rect) { return corner.cropped(rect) }
  var image = Image.blank(rect)
  @fill(edit image, rect)
  image
}

// Returns each rectangle of the blurred picture. A wide blur reads far more than a speck or a thin
// strip holds, so those that read much the same pixels are blurred together.
pub fn Tiles.blurred(self, rects: [Rect], radius: Size) -> List<Image> {
  if rects.size == 1 { return @blurred_together(rects, radius) }
  var done = Map<Rect, Image>()
  for _, group in rects.group_by(rect => rough_place(rect, 2 * radius + 1)) {
    for tile in take @blurred_together(group, radius) { done[tile.rect] = tile }
  }

  rects.map(rect => done.swap_remove(rect) else panic("each rectangle is in one group"))
}

// Two rectangles only have the same if each of their edges is less than `side` from the other's.
fn rough_place(rect: Rect, side: Int) -> [Int; 4] {
  arrays.map([rect.left, rect.top, rect.right, rect.bottom], edge => edge.floor_div(side))
}

fn Tiles.blurred_together(self, rects: [Rect], radius: Size) -> List<Image> {
  blurred(@gather_all(around(rects, radius).rects), rects, radius)
}

// Gathers one or more rectangles into an image that's clear between them.
fn Tiles.gather_all(self, rects: [Rect]) -> Image {
  if rects is [only] { return @gather(only) }
  var image = Image.blank(hull_of(rects) else panic("there's something to gather"))
  for rect in rects { @fill(edit image, rect) }
  image
}

fn Tiles.fill(self, edit image: Image, rect: Rect) {
  for y in rect.top..rect.bottom {
    var x = rect.left
    while x < rect.right {
      tile = @images[@find(x, y)]
      image.paste_row(tile, y)
      x = tile.rect.right
    }
  }
}

// Whether each of the image's pixels in the rectangle is that of a tile.
pub spec fn Tiles.supply(self, image: Image, rect: Rect) -> Bool {
  every x: Int, y: Int {
    if rect.has(x, y) {
      any tile in @images { supplies(tile, image, x, y) }
    }
  }
}

spec fn supplies(tile: Image, image: Image, x: Int, y: Int) -> Bool {
  tile.rect.has(x, y)
    and every channel: Channel { image.level(channel, x, y) == tile.level(channel, x, y) }
}

// Returns the position of the tile that has this pixel.
fn Tiles.find(self, x: Int, y: Int) -> Size {
  claim result < @images.size and @images[result].rect.has(x, y)

  dot = Rect.sized(1, 1).moved(x, y)
  found = if @by_row.get(y) is some(row) {
    row.get(row.partition_point(at => @images[at].rect.right <= x))
  } else {
    @images.find_where(tile => tile.rect.contains(dot))
  }

  if found is some(at) and @images[at].rect.contains(dot) { return at }
  panic("the plan covers every request")
}
