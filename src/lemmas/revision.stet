part of revision

// Blocks that agree pixel by pixel have the same sum.
proof fn blocks_agree(
  before: Extents,
  after: Extents,
  pair: Pair,
  region: Region,
  channel: Channel,
  left: Int,
  top: Int,
  width: Int,
  height: Int,
) {
  require agree_outside(before, after, pair, region)
  require every x in left..left + width {
    every y in top..top + height { not region.has(x, y) }
  }

  decreases width
  claim block_sum(
    before.graph.nodes, before.footage, pair.before, channel, left, top, width, height,
  ) == block_sum(after.graph.nodes, after.footage, pair.after, channel, left, top, width, height)

  if width > 0 {
    blocks_agree(before, after, pair, region, channel, left, top, width - 1, height)
    strips_agree(before, after, pair, region, channel, left + width - 1, top, height)
  }
}

proof fn strips_agree(
  before: Extents,
  after: Extents,
  pair: Pair,
  region: Region,
  channel: Channel,
  x: Int,
  top: Int,
  height: Int,
) {
  require agree_outside(before, after, pair, region)
  require every y in top..top + height { not region.has(x, y) }
  decreases height
  claim strip_sum(before.graph.nodes, before.footage, pair.before, channel, x, top, height)
    == strip_sum(after.graph.nodes, after.footage, pair.after, channel, x, top, height)

  if height > 0 {
    strips_agree(before, after, pair, region, channel, x, top, height - 1)
  }
}
