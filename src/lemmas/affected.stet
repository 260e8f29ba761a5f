part of affected

// An unlisted pixel only reads unlisted pixels. These three lemmas follow the recursion of `level`.
proof fn level_is_kept(
  nodes: [Node],
  patches: Patches,
  regions: [Region],
  before: Footage,
  after: Footage,
  id: Size,
  channel: Channel,
  x: Int,
  y: Int,
) {
  require is_spread(nodes, patches, regions), differ_only_in(before, after, patches)
  require id < regions.size, not regions[id].has(x, y)
  decreases (id, 0, 0)
  claim level(nodes, before, id, channel, x, y) == level(nodes, after, id, channel, x, y)

  if nodes[id].recipe.reads_below(id) {
    match nodes[id].recipe {
      :load(_) => {}
      :shift(input, by) =>
        level_is_kept(nodes, patches, regions, before, after, input, channel, x - by.x, y - by.y)
      :blur(input, radius) => {
        side = 2 * radius + 1
        block_is_kept(
          nodes,
          patches,
          regions,
          before,
          after,
          input,
          channel,
          x - radius,
          y - radius,
          side,
          side,
        )
      }
      :mask(input, matte) => {
        level_is_kept(nodes, patches, regions, before, after, input, channel, x, y)
        level_is_kept(nodes, patches, regions, before, after, matte, :red, x, y)
        level_is_kept(nodes, patches, regions, before, after, matte, :green, x, y)
        level_is_kept(nodes, patches, regions, before, after, matte, :blue, x, y)
      }
      :layer(top, bottom) => {
        level_is_kept(nodes, patches, regions, before, after, top, channel, x, y)
        level_is_kept(nodes, patches, regions, before, after, top, :alpha, x, y)
        level_is_kept(nodes, patches, regions, before, after, bottom, channel, x, y)
      }
    }
  }
}

proof fn block_is_kept(
  nodes: [Node],
  patches: Patches,
  regions: [Region],
  before: Footage,
  after: Footage,
  id: Size,
  channel: Channel,
  left: Int,
  top: Int,
  width: Int,
  height: Int,
) {
  require is_spread(nodes, patches, regions), differ_only_in(before, after, patches)
  require id < regions.size
  require every x in left..left + width {
    every y in top..top + height { not regions[id].has(x, y) }
  }

  decreases (id, 2, width)
  claim block_sum(nodes, before, id, channel, left, top, width, height)
    == block_sum(nodes, after, id, channel, left, top, width, height)

  if width > 0 {
    block_is_kept(nodes, patches, regions, before, after, id, channel, left, top, width - 1, height)
    strip_is_kept(
      nodes,
      patches,
      regions,
      before,
      after,
      id,
      channel,
      left + width - 1,
      top,
      height,
    )
  }
}

proof fn strip_is_kept(
  nodes: [Node],
  patches: Patches,
  regions: [Region],
  before: Footage,
  after: Footage,
  id: Size,
  channel: Channel,
  x: Int,
  top: Int,
  height: Int,
) {
  require is_spread(nodes, patches, regions), differ_only_in(before, after, patches)
  require id < regions.size, every y in top..top + height { not regions[id].has(x, y) }
  decreases (id, 1, height)
  claim strip_sum(nodes, before, id, channel, x, top, height)
    == strip_sum(nodes, after, id, channel, x, top, height)

  if height > 0 {
    strip_is_kept(nodes, patches, regions, before, after, id, channel, x, top, height - 1)
    level_is_kept(nodes, patches, regions, before, after, id, channel, x, top + height - 1)
  }
}
