part of meaning

// Where an image matches a node, its squares have the same sums as the node's.
pub proof fn box_sum_matches(
  image: Image,
  nodes: [Node],
  footage: Footage,
  id: Size,
  channel: Channel,
  x: Int,
  y: Int,
  radius: Size,
) {
  require every p: Point {
    if x - radius <= p.x <= x + radius and y - radius <= p.y <= y + radius {
      image.level(channel, p.x, p.y) == level(nodes, footage, id, channel, p.x, p.y)
    }
  }

  claim box_sum(image, channel, x, y, radius) == block_sum(
    nodes,
    footage,
    id,
    channel,
    x - radius,
    y - radius,
    2 * radius + 1,
    2 * radius + 1,
  )

  block_matches(
    image,
    nodes,
    footage,
    id,
    channel,
    x - radius,
    y - radius,
    2 * radius + 1,
    2 * radius + 1,
  )
}

proof fn block_matches(
  image: Image,
  nodes: [Node],
  footage: Footage,
  id: Size,
  channel: Channel,
  left: Int,
  top: Int,
  width: Int,
  height: Int,
) {
  require width >= 0, height >= 0
  require every p: Point {
    if left <= p.x < left + width and top <= p.y < top + height {
      image.level(channel, p.x, p.y) == level(nodes, footage, id, channel, p.x, p.y)
    }
  }

  decreases width
  claim range_list(left, left + width).sum(x => column_sum(image, channel, x, top, top + height))
    == block_sum(nodes, footage, id, channel, left, top, width, height)

  if width > 0 {
    block_matches(image, nodes, footage, id, channel, left, top, width - 1, height)
    strip_matches(image, nodes, footage, id, channel, left + width - 1, top, height)
  }
}

proof fn strip_matches(
  image: Image,
  nodes: [Node],
  footage: Footage,
  id: Size,
  channel: Channel,
  x: Int,
  top: Int,
  height: Int,
) {
  require height >= 0
  require every y in top..top + height {
    image.level(channel, x, y) == level(nodes, footage, id, channel, x, y)
  }

  decreases height
  claim column_sum(image, channel, x, top, top + height)
    == strip_sum(nodes, footage, id, channel, x, top, height)

  if height > 0 {
    strip_matches(image, nodes, footage, id, channel, x, top, height - 1)
  }
}
