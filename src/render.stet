// Carries out a plan. Nodes are computed in the order of their frames, and each one's pixels are
// kept only until the plan's last request for them, so a long shot doesn't pile up in memory.
import ./blur_tiles { blur_tiles }
import ./graph { Graph, Node, NodeId }
import ./image { Image }
import ./meaning { Footage, always_matches, matches }
import ./plan { Need, Request }
import ./rect { Rect }
import ./tiles { Tiles }

// What has been computed of one node.
data Picture { tiles: Tiles, reads_left: Int }

// `finished` has an item for each node that has had its turn, and `computed` logs all the work.
pub type Renderer {
  pub readonly graph: read Graph,
  pub readonly footage: read Footage,
  needs: [Need],
  finished: List<Picture>,
  pub readonly computed: List<Request>,
}
  claim @needs.size == @graph.nodes.size
  claim all_match(@finished, @graph.nodes, @footage)

  // Only planned rectangles are computed, and no pixel of any node is computed twice.
  claim every work in @computed { work.node < @finished.size and is_planned(work, @needs) }
  claim every j in 0..@computed.size {
    every i in 0..j {
      @computed[i].node != @computed[j].node or not @computed[i].rect.overlaps(@computed[j].rect)
    }
  }

spec fn all_match(finished: [Picture], nodes: [Node], footage: Footage) -> Bool {
  every id in 0..finished.size {
    every tile in finished[id].tiles.images { always_matches(tile, nodes, footage, id) }
  }
}

spec fn is_planned(work: Request, needs: [Need]) -> Bool {
  work.node < needs.size and needs[work.node].region.rects.has(work.rect)
}

// `footage` has to have each file that the plan loads.
pub fn Renderer.new(graph: Graph, footage: Footage, needs: [Need]) -> Renderer {
  require needs.size == graph.nodes.size

  Renderer { graph, footage, needs, finished: [], computed: [] }
}

// Answers one of the requests that the plan was made for.
pub fn Renderer.render(edit self, request: Request) -> Image {
  claim identical(@graph, old @graph) and identical(@footage, old @footage)
  claim result.rect == request.rect

  // A render loads only the files that it needs, so its pixels have to be right whatever is in the
  // others.
  claim always_matches(result, @graph.nodes, @footage, request.node)

  // This is the case of that with no other files, which is the one that an update's proofs use.
  claim matches(result, @graph.nodes, @footage, request.node)

  while @finished.size <= request.node { @finish_next_node() }

  @finished[request.node].read(tiles => tiles.gather(request.rect))
}

fn Renderer.finish_next_node(edit self) {
  claim identical(@graph, old @graph) and identical(@footage, old @footage)

  id = @finished.size
  need = @needs[id]
  images = compute(@graph.nodes, @footage, edit @finished, id, need.region.rects)
  @computed.append(images.map(tile => Request { node: id, rect: tile.rect }))
  @finished.push(Picture { tiles: Tiles(images), reads_left: need.reads })
}

// Returns a tile for each rectangle.
fn compute(
  nodes: [Node],
  footage: Footage,
  edit finished: [Picture],
  id: NodeId,
  rects: [Rect],
) -> List<Image> {
  proved require id < nodes.size and nodes[id].recipe.reads_below(id)
  proved require all_match(finished, nodes, footage)
  claim all_match(finished, nodes, footage)
  claim result.size == rects.size and every at in 0..rects.size {
    result[at].rect == rects[at] and always_matches(result[at], nodes, footage, id)
  }

  if rects.is_empty() { return [] }
  match nodes[id].recipe {
    :load(file) => {
      source = footage.get(file) else panic("the plan's files are loaded first")
      rects.map(rect => source.framed(rect))
    }
    :shift(input, by) => finished[input].read(
      tiles => rects.map(rect => tiles.gather(rect.moved(-by.x, -by.y)).moved(by.x, by.y))
    )
    :blur(input, radius) => finished[input].read(tiles => blur_tiles(tiles, rects, radius))
    :mask(input, matte) => {
      images = finished[input].read(tiles => tiles.gather_each(rects))
      mattes = finished[matte].read(tiles => tiles.gather_each(rects))
      prove every at in 0..rects.size {
        always_matches(images[at], nodes, footage, input)
          and always_matches(mattes[at], nodes, footage, matte)
      }

      List.filled_by(rects.size, at => images[at].masked(mattes[at]))
    }
    :layer(top, bottom) => {
      above = finished[top].read(tiles => tiles.gather_each(rects))
      below = finished[bottom].read(tiles => tiles.gather_each(rects))
      prove every at in 0..rects.size {
        always_matches(above[at], nodes, footage, top)
          and always_matches(below[at], nodes, footage, bottom)
      }

      List.filled_by(rects.size, at => above[at].over(below[at]))
    }
  }
}

// Makes something of the tiles, and then drops them if that was their last read.
fn Picture.read<T: Owned>(edit self, make: fn(Tiles) -> T) -> T {
  made = make(@tiles)
  @reads_left -= 1
  if @reads_left == 0 { @tiles = Tiles([]) }
  made
}
