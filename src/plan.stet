// The backward pass: from the requested frames and rectangles to what each node has to compute.
import ./graph { Graph, Node, NodeId, Recipe }
import ./rect { Rect }
import ./region { Region, any_has, union_of }

// A request for part of a node's picture.
pub data Request { node: NodeId, rect: Rect }

// `reads` counts a node's requests and readers, so that its pixels can be dropped after the last.
pub data Need { region: Region, reads: Int }

// Returns each node's Need.
pub fn plan(graph: Graph, requests: [Request]) -> List<Need> {
  claim result.size == graph.nodes.size

  // A pixel is planned if, and only if, it's requested or a planned pixel is made from it.
  claim every id in 0..result.size {
    every x: Int, y: Int {
      result[id].region.has(x, y)
        == (asks_for(requests, id, x, y) or is_read(graph.nodes, result, 0, id, x, y))
    }
  }

  var needs = List.filled(graph.nodes.size, Need { region: Region(), reads: 0 })
  var asked = List.filled(graph.nodes.size, List<Region>())
  for at, request in requests {
    invariant every id in 0..asked.size {
      every x: Int, y: Int {
        any_has(asked[id], x, y) == asks_for(requests[..at], id, x, y)
      }
    }

    ask(edit asked, request.node, Region.of(request.rect))
  }

  // Readers come after their inputs, so they've all asked for a node by the time that it's reached.
  for reader in reverse 0..graph.nodes.size {
    invariant every id in 0..needs.size {
      every x: Int, y: Int {
        (if id < reader { any_has(asked[id], x, y) } else { needs[id].region.has(x, y) })
          == (asks_for(requests, id, x, y) or is_read(graph.nodes, needs, reader, id, x, y))
      }
    }

    regions = replace(edit asked[reader], [])
    needs[reader] = Need { reads: regions.size, region: union_of(regions) }
    pass_back(edit asked, graph.nodes[reader].recipe, needs[reader].region)
  }

  needs
}

// Adds what a recipe asks of its inputs, to make a region of its own picture.
fn pass_back(edit asked: [List<Region>], recipe: Recipe, region: Region) {
  claim every id in 0..asked.size {
    every x: Int, y: Int {
      any_has(asked[id], x, y)
        == (any_has((old asked)[id], x, y) or region_reads(recipe, region, id, x, y))
    }
  }

  if region.is_empty() { return }
  match recipe {
    :load(_) => {}
    :shift(input, by) => ask(edit asked, input, region.moved(-by.x, -by.y))
    :blur(input, radius) => ask(edit asked, input, Region.around(region.rects, radius))
    :mask(first, second) | :layer(first, second) => {
      ask(edit asked, first, region)
      ask(edit asked, second, region)
    }
  }
}

fn ask(edit asked: [List<Region>], node: NodeId, take region: Region) {
  claim every id in 0..asked.size {
    every x: Int, y: Int {
      any_has(asked[id], x, y)
        == (any_has((old asked)[id], x, y) or (id == node and (old region).has(x, y)))
    }
  }

  asked[node].push(region)
}

pub spec fn asks_for(requests: [Request], id: Int, x: Int, y: Int) -> Bool {
  any request in requests { request.node == id and request.rect.has(x, y) }
}

// Whether the planned pixels of any node from `first` on are made from this pixel of node `id`.
pub spec fn is_read(nodes: [Node], needs: [Need], first: Size, id: Int, x: Int, y: Int) -> Bool {
  any reader in first..min(nodes.size, needs.size) {
    region_reads(nodes[reader].recipe, needs[reader].region, id, x, y)
  }
}

spec fn region_reads(recipe: Recipe, region: Region, id: Int, x: Int, y: Int) -> Bool {
  any rect in region.rects { rect_reads(recipe, rect, id, x, y) }
}

spec fn rect_reads(recipe: Recipe, rect: Rect, id: Int, x: Int, y: Int) -> Bool {
  match recipe {
    :load(_) => false
    :shift(input, by) => id == input and rect.has(x + by.x, y + by.y)
    :blur(input, radius) => id == input and rect.is_near(x, y, radius)
    :mask(first, second) | :layer(first, second) => (id == first or id == second) and rect.has(x, y)
  }
}
