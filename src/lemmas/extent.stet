part of extent

// A blur of a clear square is clear.
proof fn blur_is_clear(
  nodes: [Node],
  footage: Footage,
  id: Size,
  extent: Region,
  channel: Channel,
  x: Int,
  y: Int,
) {
  require id < nodes.size
    and nodes[id].recipe is :blur(input, radius)
    and is_clear_outside(nodes, footage, input, extent)
    and not extent.is_near(x, y, radius)
  claim level(nodes, footage, id, channel, x, y) == 0

  if nodes[id].recipe is :blur(input, radius) {
    side = 2 * radius + 1
    block_is_clear(nodes, footage, input, channel, x - radius, y - radius, side, side)
  }
}

proof fn block_is_clear(
  nodes: [Node],
  footage: Footage,
  id: Size,
  channel: Channel,
  left: Int,
  top: Int,
  width: Int,
  height: Int,
) {
  require every x in left..left + width {
    every y in top..top + height { level(nodes, footage, id, channel, x, y) == 0 }
  }

  decreases width
  claim block_sum(nodes, footage, id, channel, left, top, width, height) == 0

  if width > 0 {
    block_is_clear(nodes, footage, id, channel, left, top, width - 1, height)
  }
}

// A clear layer only leaves what's below it alone because no level is negative. This and the next
// two follow the recursion of `level`.
proof fn level_is_in_range(
  nodes: [Node],
  footage: Footage,
  id: Size,
  channel: Channel,
  x: Int,
  y: Int,
) {
  decreases (id, 0, 0)
  claim 0
    <= level(nodes, footage, id, channel, x, y)
    <= level(nodes, footage, id, :alpha, x, y)
    <= 255

  if id < nodes.size and nodes[id].recipe.reads_below(id) {
    match nodes[id].recipe {
      :load(_) => {}
      :shift(input, by) => level_is_in_range(nodes, footage, input, channel, x - by.x, y - by.y)
      :blur(input, radius) => {
        side = 2 * radius + 1
        block_is_in_range(nodes, footage, input, channel, x - radius, y - radius, side, side)
      }
      :mask(input, matte) => {
        level_is_in_range(nodes, footage, input, channel, x, y)
        level_is_in_range(nodes, footage, matte, :red, x, y)
        level_is_in_range(nodes, footage, matte, :green, x, y)
        level_is_in_range(nodes, footage, matte, :blue, x, y)
      }
      :layer(top, bottom) => {
        level_is_in_range(nodes, footage, top, channel, x, y)
        level_is_in_range(nodes, footage, bottom, channel, x, y)
      }
    }
  }
}

proof fn block_is_in_range(
  nodes: [Node],
  footage: Footage,
  id: Size,
  channel: Channel,
  left: Int,
  top: Int,
  width: Int,
  height: Int,
) {
  require width >= 0, height >= 0
  decreases (id, 2, width)
  claim 0
    <= block_sum(nodes, footage, id, channel, left, top, width, height)
    <= block_sum(nodes, footage, id, :alpha, left, top, width, height)
    <= 255 * width * height

  if width > 0 {
    block_is_in_range(nodes, footage, id, channel, left, top, width - 1, height)
    strip_is_in_range(nodes, footage, id, channel, left + width - 1, top, height)
  }
}

proof fn strip_is_in_range(
  nodes: [Node],
  footage: Footage,
  id: Size,
  channel: Channel,
  x: Int,
  top: Int,
  height: Int,
) {
  require height >= 0
  decreases (id, 1, height)
  claim 0
    <= strip_sum(nodes, footage, id, channel, x, top, height)
    <= strip_sum(nodes, footage, id, :alpha, x, top, height)
    <= 255 * height

  if height > 0 {
    strip_is_in_range(nodes, footage, id, channel, x, top, height - 1)
    level_is_in_range(nodes, footage, id, channel, x, top + height - 1)
  }
}
