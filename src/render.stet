// Carries out a plan. Nodes are computed in the order of their frames, and each one's pixels are
// kept only until the plan's last request for them, so a long shot doesn't pile up in memory.
import ./blur { blurred }
import ./graph { Graph, Node, NodeId }
import ./image { Image }
import ./meaning { Footage, always_matches, box_sum_matches, includes, level, matches }
import ./plan { Need, Request }
import ./pixel { Channel }
import ./rect { Rect }
import ./tiles { Tiles }

// What has been computed of one node.
data Picture { tiles: Tiles, reads_left: Int }

// `finished` has an item for each node that has had its turn, and `computed` logs all the work.
pub type Renderer {
  pub readonly graph: read Graph,
  pub readonly footage: read Footage,
  needs: [Need],
  finished: List<Picture>,
  pub readonly computed: List<Request>,
}
  claim @needs.size == @graph.nodes.size
  claim all_match(@finished, @graph.nodes, @footage)

  // Only planned rectangles are computed, and no pixel of any node is computed twice.
  claim every work in @computed { work.node < @finished.size and is_planned(work, @needs) }
  claim every j in 0..@computed.size {
    every i in 0..j {
      @computed[i].node != @computed[j].node or not @computed[i].rect.overlaps(@computed[j].rect)
    }
  }

spec fn all_match(finished: [Picture], nodes: [Node], footage: Footage) -> Bool {
  every id in 0..finished.size {
    every tile in finished[id].tiles.images { always_matches(tile, nodes, footage, id) }
  }
}

spec fn is_planned(work: Request, needs: [Need]) -> Bool {
  work.node < needs.size and needs[work.node].region.rects.has(work.rect)
}

// `footage` has to have each file that the plan loads.
pub fn Renderer.new(graph: Graph, footage: Footage, needs: [Need]) -> Renderer {
  require needs.size == graph.nodes.size

  Renderer { graph, footage, needs, finished: [], computed: [] }
}

// Answers one of the requests that the plan was made for.
pub fn Renderer.render(edit self, request: Request) -> Image {
  claim identical(@graph, old @graph) and identical(@footage, old @footage)
  claim result.rect == request.rect and matches(result, @graph.nodes, @footage, request.node)
  claim always_matches(result, @graph.nodes, @footage, request.node)

  while @finished.size <= request.node { @finish_next_node() }

  @finished[request.node].read(request.rect, is_last: true)
}

fn Renderer.finish_next_node(edit self) {
  claim identical(@graph, old @graph) and identical(@footage, old @footage)

  id = @finished.size
  need = @needs[id]
  var images = List<Image>()
  for at, rect in need.region.rects {
    invariant images.size == at and every i in 0..at { images[i].rect == need.region.rects[i] }

    is_last = at == need.region.rects.size - 1
    images.push(compute(@graph.nodes, @footage, edit @finished, id, rect, is_last))
  }

  @computed.append(images.map(tile => Request { node: id, rect: tile.rect }))
  @finished.push(Picture { tiles: Tiles(images), reads_left: need.reads })
}

fn compute(
  nodes: [Node],
  footage: Footage,
  edit finished: [Picture],
  id: NodeId,
  rect: Rect,
  is_last: Bool,
) -> Image {
  proved require id < nodes.size and nodes[id].recipe.reads_below(id)
  proved require all_match(finished, nodes, footage)
  claim all_match(finished, nodes, footage)
  claim result.rect == rect and always_matches(result, nodes, footage, id)

  match nodes[id].recipe {
    :load(file) => {
      var tile = Image.blank(rect)
      tile.paste(footage.get(file) else panic("the plan's files are loaded first"))
      tile
    }
    :shift(input, by) => finished[input].read(rect.moved(-by.x, -by.y), is_last).moved(by.x, by.y)
    :blur(input, radius) => {
      image = finished[input].read(rect.grown(radius), is_last)
      tile = blurred(image, rect, radius)
      prove every whole: Footage, channel: Channel, x: Int, y: Int {
        if includes(whole, footage) and rect.has(x, y) {
          tile.level(channel, x, y) == level(nodes, whole, id, channel, x, y)
        }
      } by {
        if includes(whole, footage) and rect.has(x, y) {
          box_sum_matches(image, nodes, whole, input, channel, x, y, radius)
        }
      }

      tile
    }
    :mask(input, matte) => {
      image = finished[input].read(rect, is_last)
      image.masked(finished[matte].read(rect, is_last))
    }
    :layer(top, bottom) => {
      image = finished[top].read(rect, is_last)
      image.over(finished[bottom].read(rect, is_last))
    }
  }
}

// `is_last` says that the reader won't ask again. Once they've all said so, the pixels are dropped.
fn Picture.read(edit self, rect: Rect, is_last: Bool) -> Image {
  claim result.rect == rect and (old @tiles).supply(result, rect)
  claim @tiles.images == old @tiles.images or @tiles.images.is_empty()

  image = @tiles.gather(rect)
  if is_last { @reads_left -= 1 }
  if @reads_left == 0 { @tiles = Tiles([]) }
  image
}
