// Carries out a plan. Nodes are computed in the order of their frames, and each one's pixels are
// kept only until the plan's last request for them, so a long shot doesn't pile up in memory.
import ./blur { blurred }
import ./graph { Graph, Node, NodeId }
import ./image { Image }
import ./meaning { Footage, always_matches, box_sum_matches, includes, level, matches }
import ./plan { Need, Request }
import ./pixel { Channel }
import ./rect { Rect, covers }
import ./region { uncovered }

// The computed parts of one node's picture.
data Tiles { images: List<Image>, reads_left: Int }

// `finished` has an item for each node that has had its turn, and `computed` logs all the work.
pub type Renderer {
  pub readonly graph: read Graph,
  pub readonly footage: read Footage,
  needs: [Need],
  finished: List<Tiles>,
  pub readonly computed: List<Request>,
}
  claim @needs.size == @graph.nodes.size
  claim all_match(@finished, @graph.nodes, @footage)

  // Only planned rectangles are computed, and no pixel of any node is computed twice.
  claim every work in @computed { work.node < @finished.size and is_planned(work, @needs) }
  claim every j in 0..@computed.size {
    every i in 0..j {
      @computed[i].node != @computed[j].node or not @computed[i].rect.overlaps(@computed[j].rect)
    }
  }

spec fn all_match(finished: [Tiles], nodes: [Node], footage: Footage) -> Bool {
  every id in 0..finished.size {
    every tile in finished[id].images { always_matches(tile, nodes, footage, id) }
  }
}

spec fn is_planned(work: Request, needs: [Need]) -> Bool {
  work.node < needs.size and needs[work.node].region.rects.has(work.rect)
}

// `footage` has to have each file that the plan loads.
pub fn Renderer.new(graph: Graph, footage: Footage, needs: [Need]) -> Renderer {
  require needs.size == graph.nodes.size

  Renderer { graph, footage, needs, finished: [], computed: [] }
}

// Answers one of the requests that the plan was made for.
pub fn Renderer.render(edit self, request: Request) -> Image {
  claim identical(@graph, old @graph) and identical(@footage, old @footage)
  claim result.rect == request.rect and matches(result, @graph.nodes, @footage, request.node)
  claim always_matches(result, @graph.nodes, @footage, request.node)

  while @finished.size <= request.node { @finish_next_node() }

  gather(edit @finished[request.node], request.rect)
}

fn Renderer.finish_next_node(edit self) {
  claim identical(@graph, old @graph) and identical(@footage, old @footage)

  id = @finished.size
  need = @needs[id]
  var images = List<Image>()
  for at, rect in need.region.rects {
    invariant images.size == at and every i in 0..at { images[i].rect == need.region.rects[i] }

    images.push(compute(@graph.nodes, @footage, edit @finished, id, rect))
  }

  @computed.append(images.map(tile => Request { node: id, rect: tile.rect }))
  @finished.push(Tiles { images, reads_left: need.reads })
}

fn compute(
  nodes: [Node],
  footage: Footage,
  edit finished: [Tiles],
  id: NodeId,
  rect: Rect,
) -> Image {
  proved require id < nodes.size and nodes[id].recipe.reads_below(id)
  proved require all_match(finished, nodes, footage)
  claim all_match(finished, nodes, footage)
  claim result.rect == rect and always_matches(result, nodes, footage, id)

  match nodes[id].recipe {
    :load(file) => {
      var tile = Image.blank(rect)
      tile.paste(footage.get(file) else panic("the plan's files are loaded first"))
      tile
    }
    :shift(input, by) => gather(edit finished[input], rect.moved(-by.x, -by.y)).moved(by.x, by.y)
    :blur(input, radius) => {
      image = gather(edit finished[input], rect.grown(radius))
      tile = blurred(image, rect, radius)
      prove every whole: Footage, channel: Channel, x: Int, y: Int {
        if includes(whole, footage) and rect.has(x, y) {
          tile.level(channel, x, y) == level(nodes, whole, id, channel, x, y)
        }
      } by {
        if includes(whole, footage) and rect.has(x, y) {
          box_sum_matches(image, nodes, whole, input, channel, x, y, radius)
        }
      }

      tile
    }
    :mask(input, matte) => {
      image = gather(edit finished[input], rect)
      image.masked(gather(edit finished[matte], rect))
    }
    :layer(top, bottom) => {
      image = gather(edit finished[top], rect)
      image.over(gather(edit finished[bottom], rect))
    }
  }
}

// Pieces a rectangle together from the tiles, and drops them if this is their last reader.
fn gather(edit tiles: Tiles, rect: Rect) -> Image {
  claim result.rect == rect
  claim tiles.images == old tiles.images or tiles.images.is_empty()
  claim every x: Int, y: Int {
    if rect.has(x, y) {
      any tile in old tiles.images { supplies(tile, result, x, y) }
    }
  }

  var image = Image.blank(rect), pasted = List<Rect>()
  for at, tile in tiles.images {
    invariant every x: Int, y: Int {
      if rect.has(x, y) and covers(pasted, x, y) {
        any done in tiles.images[..at] { supplies(done, image, x, y) }
      }
    }

    if not tile.rect.overlaps(rect) { continue }
    image.paste(tile)
    pasted.push(tile.rect)
  }

  if not uncovered(rect, pasted).is_empty() { panic("the plan covers every request") }
  tiles.reads_left -= 1
  if tiles.reads_left == 0 { tiles.images = [] }
  image
}

spec fn supplies(tile: Image, image: Image, x: Int, y: Int) -> Bool {
  tile.rect.has(x, y)
    and every channel: Channel { image.level(channel, x, y) == tile.level(channel, x, y) }
}
