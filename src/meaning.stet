// The value of every pixel of every node, with no regions, plan or reuse. It's never run. The
// claims about nodes are stated against it, and graph.stet proves that it agrees with
// full_render.stet.
part lemmas/meaning

import ./blur { box_mean, box_sum, column_sum }
import ./graph { Node }
import ./image { Image }
import ./pixel { Channel, scaled }
import ./rect { Point }

// The source images, by the names of their files.
pub type Footage = Map<Text, Image>

pub spec fn source_level(footage: Footage, file: Str, channel: Channel, x: Int, y: Int) -> Int {
  if footage.get(file) is some(image) { image.level(channel, x, y) } else { 0 }
}

pub spec fn level(
  nodes: [Node],
  footage: Footage,
  id: Int,
  channel: Channel,
  x: Int,
  y: Int,
) -> Int {
  decreases (id, 0, 0)

  if not (0 <= id < nodes.size and nodes[id].recipe.reads_below(id)) { return 0 }
  match nodes[id].recipe {
    :load(file) => source_level(footage, file, channel, x, y)
    :shift(input, by) => level(nodes, footage, input, channel, x - by.x, y - by.y)
    :blur(input, radius) => {
      side = 2 * radius + 1
      box_mean(
        block_sum(nodes, footage, input, channel, x - radius, y - radius, side, side),
        radius,
      )
    }
    :mask(input, matte) => {
      red = level(nodes, footage, matte, :red, x, y)
      green = level(nodes, footage, matte, :green, x, y)
      blue = level(nodes, footage, matte, :blue, x, y)
      scaled(level(nodes, footage, input, channel, x, y), (red + green + blue) / 3)
    }
    :layer(top, bottom) => {
      share = 255 - level(nodes, footage, top, :alpha, x, y)
      level(nodes, footage, top, channel, x, y)
        + scaled(level(nodes, footage, bottom, channel, x, y), share)
    }
  }
}

// Adds up the levels in a block of pixels, a column at a time.
pub spec fn block_sum(
  nodes: [Node],
  footage: Footage,
  id: Size,
  channel: Channel,
  left: Int,
  top: Int,
  width: Int,
  height: Int,
) -> Int {
  decreases (id, 2, width)

  if width <= 0 { return 0 }
  block_sum(nodes, footage, id, channel, left, top, width - 1, height)
    + strip_sum(nodes, footage, id, channel, left + width - 1, top, height)
}

pub spec fn strip_sum(
  nodes: [Node],
  footage: Footage,
  id: Size,
  channel: Channel,
  x: Int,
  top: Int,
  height: Int,
) -> Int {
  decreases (id, 1, height)

  if height <= 0 { return 0 }
  strip_sum(nodes, footage, id, channel, x, top, height - 1)
    + level(nodes, footage, id, channel, x, top + height - 1)
}

// Whether the image matches the same region of a full render of the node, pixel for pixel.
pub spec fn matches(image: Image, nodes: [Node], footage: Footage, id: Int) -> Bool {
  every channel: Channel, x: Int, y: Int {
    if image.rect.has(x, y) {
      image.level(channel, x, y) == level(nodes, footage, id, channel, x, y)
    }
  }
}

// Whether `whole` has each of the files in `part`, as they are there. It may have any others.
pub spec fn includes(whole: Footage, part: Footage) -> Bool {
  every file: Text, channel: Channel, x: Int, y: Int {
    if part.has(file) {
      source_level(whole, file, channel, x, y) == source_level(part, file, channel, x, y)
    }
  }
}

// A render only loads some of the files, and a full render might read more. This says that the
// image matches whatever is in those.
pub spec fn always_matches(image: Image, nodes: [Node], loaded: Footage, id: Int) -> Bool {
  every footage: Footage {
    if includes(footage, loaded) { matches(image, nodes, footage, id) }
  }
}
