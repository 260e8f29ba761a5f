// Blurs rectangles of a picture that's held as tiles. blur.stet has the arithmetic.
part lemmas/blur_tiles

import ./blur { blurred, has_box_means }
import ./graph { Node }
import ./image { Image }
import ./meaning { Footage, box_sum_matches, level, matches }
import ./pixel { Channel }
import ./rect { Point, Rect }
import ./region { Region }
import ./tiles { Tiles }

// Returns each rectangle of the blurred picture. A wide blur reads far more than a speck or a thin
// strip holds, so those that read much the same pixels are blurred together.
pub fn blur_tiles(tiles: Tiles, rects: [Rect], radius: Size) -> List<Image> {
  claim result.size == rects.size and every at in 0..rects.size {
    result[at].rect == rects[at] and matches_fed_nodes(result[at], tiles, radius)
  }

  if rects.size == 1 { return blur_together(tiles, rects, radius) }
  var done = Map<Rect, Image>()
  for _, group in rects.group_by(rect => rough_place(rect, 2 * radius + 1)) {
    for image in take blur_together(tiles, group, radius) { done[image.rect] = image }
  }

  var images = List<Image>()
  for at, wanted in rects {
    invariant every rect, part in done {
      part.rect == rect and matches_fed_nodes(part, tiles, radius)
    }

    invariant images.size == at and every i in 0..at {
      images[i].rect == rects[i] and matches_fed_nodes(images[i], tiles, radius)
    }

    images.push(done.swap_remove(wanted) else panic("each rectangle is in one group"))
  }

  images
}

// Rectangles only share a rough place if their matching edges are less than `side` apart.
fn rough_place(rect: Rect, side: Int) -> (Int, Int, Int, Int) {
  (
    rect.left.floor_div(side),
    rect.top.floor_div(side),
    rect.right.floor_div(side),
    rect.bottom.floor_div(side),
  )
}

fn blur_together(tiles: Tiles, rects: [Rect], radius: Size) -> List<Image> {
  claim result.size == rects.size and every at in 0..rects.size {
    result[at].rect == rects[at] and matches_fed_nodes(result[at], tiles, radius)
  }

  image = tiles.gather_all(Region.around(rects, radius).rects)
  parts = blurred(image, rects, radius)
  prove every at in 0..parts.size { matches_fed_nodes(parts[at], tiles, radius) } by {
    box_means_match_nodes(parts[at], image, tiles, radius)
  }

  parts
}

// Whether node `id` blurs by this radius, and the tiles are right for its input.
spec fn feeds_node(tiles: Tiles, radius: Size, nodes: [Node], footage: Footage, id: Size) -> Bool {
  id < nodes.size
    and nodes[id].recipe is :blur(input, by)
    and by == radius
    and input < id
    and every tile in tiles.images { matches(tile, nodes, footage, input) }
}

// Whether the part is right for each node that the tiles feed, in any graph.
pub spec fn matches_fed_nodes(part: Image, tiles: Tiles, radius: Size) -> Bool {
  every nodes: List<Node>, footage: Footage, id: Size {
    if feeds_node(tiles, radius, nodes, footage, id) { matches(part, nodes, footage, id) }
  }
}
