part of blur_tiles

// The means of an image that was gathered from the tiles are the pixels of the nodes that they
// feed.
proof fn box_means_match_nodes(part: Image, image: Image, tiles: Tiles, radius: Size) {
  require has_box_means(part, image, radius)
  require every p: Point {
    if part.rect.is_near(p.x, p.y, radius) { tiles.supply_at(image, p.x, p.y) }
  }

  claim matches_fed_nodes(part, tiles, radius)

  prove every nodes: List<Node>, footage: Footage, id: Size, channel: Channel, x: Int, y: Int {
    if feeds_node(tiles, radius, nodes, footage, id) and part.rect.has(x, y) {
      part.level(channel, x, y) == level(nodes, footage, id, channel, x, y)
    }
  } by {
    if feeds_node(tiles, radius, nodes, footage, id)
        and part.rect.has(x, y)
        and nodes[id].recipe is :blur(input, _) {
      box_sum_matches(image, nodes, footage, input, channel, x, y, radius)
    }
  }
}
