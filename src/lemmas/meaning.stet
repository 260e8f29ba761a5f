part of meaning

// Where an image matches a node, its squares have the same sums as the node's.
pub proof fn box_sum_matches(
  image: Image,
  nodes: [Node],
  footage: Footage,
  id: Size,
  channel: Channel,
  x: Int,
  y: Int,
  radius: Size,
) {
  require matches(image, nodes, footage, id)
  require image.rect.has(x - radius, y - radius), image.rect.has(x + radius, y + radius)
  claim box_sum(image, channel, x, y, radius) == block_sum(
    nodes,
    footage,
    id,
    channel,
    x - radius,
    y - radius,
    2 * radius + 1,
    2 * radius + 1,
  )

  block_matches(
    image,
    nodes,
    footage,
    id,
    channel,
    x - radius,
    y - radius,
    2 * radius + 1,
    2 * radius + 1,
  )
}

proof fn block_matches(
  image: Image,
  nodes: [Node],
  footage: Footage,
  id: Size,
  channel: Channel,
  left: Int,
  top: Int,
  width: Int,
  height: Int,
) {
  require matches(image, nodes, footage, id), width >= 0, height >= 0
  require image.rect.has(left, top),
    left + width <= image.rect.right,
    top + height <= image.rect.bottom
  decreases width
  claim range_list(left, left + width).sum(x => column_sum(image, channel, x, top, top + height))
    == block_sum(nodes, footage, id, channel, left, top, width, height)

  if width > 0 {
    block_matches(image, nodes, footage, id, channel, left, top, width - 1, height)
    strip_matches(image, nodes, footage, id, channel, left + width - 1, top, height)
  }
}

proof fn strip_matches(
  image: Image,
  nodes: [Node],
  footage: Footage,
  id: Size,
  channel: Channel,
  x: Int,
  top: Int,
  height: Int,
) {
  require matches(image, nodes, footage, id), height >= 0
  require image.rect.has(x, top), top + height <= image.rect.bottom
  decreases height
  claim column_sum(image, channel, x, top, top + height)
    == strip_sum(nodes, footage, id, channel, x, top, height)

  if height > 0 {
    strip_matches(image, nodes, footage, id, channel, x, top, height - 1)
  }
}
