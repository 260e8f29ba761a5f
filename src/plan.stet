// The backward pass: from the requested frames and rectangles to what each node has to compute.
import ./graph { Graph, Node, NodeId, Recipe }
import ./rect { Rect }
import ./region { Region }

// A request for part of a node's picture.
pub data Request { node: NodeId, rect: Rect }

// `reads` counts the requests for a node, so that its pixels can be dropped after the last one.
pub data Need { region: Region, reads: Int }

// Returns each node's Need.
pub fn plan(graph: Graph, requests: [Request]) -> List<Need> {
  claim result.size == graph.nodes.size

  // A pixel is planned if, and only if, it's requested or a planned pixel is made from it.
  claim every id in 0..result.size {
    every x: Int, y: Int {
      result[id].region.has(x, y)
        == (asks_for(requests, id, x, y) or is_read(graph.nodes, result, 0, id, x, y))
    }
  }

  var needs = List.filled(graph.nodes.size, Need { region: Region(), reads: 0 })
  add_requests(edit needs, requests)

  // Readers come after their inputs, so a node's region is complete by the time that it's reached.
  for reader in reverse 0..graph.nodes.size {
    invariant every id in 0..needs.size {
      every x: Int, y: Int {
        needs[id].region.has(x, y)
          == (asks_for(requests, id, x, y) or is_read(graph.nodes, needs, reader, id, x, y))
      }
    }

    add_requests(
      edit needs[..reader],
      passed_back(graph.nodes[reader].recipe, needs[reader].region),
    )
  }

  needs
}

fn add_requests(edit needs: [Need], requests: [Request]) {
  claim every id in 0..needs.size {
    every x: Int, y: Int {
      needs[id].region.has(x, y)
        == ((old needs)[id].region.has(x, y) or asks_for(requests, id, x, y))
    }
  }

  for request in requests {
    needs[request.node].region.add(request.rect)
    needs[request.node].reads += 1
  }
}

// Returns what a recipe asks of its inputs, to make a region of its own picture.
fn passed_back(recipe: Recipe, region: Region) -> List<Request> {
  claim every id: Int, x: Int, y: Int {
    asks_for(result, id, x, y) == region_reads(recipe, region, id, x, y)
  }

  var requests = List<Request>()
  for at, rect in region.rects {
    invariant every id: Int, x: Int, y: Int {
      asks_for(requests, id, x, y)
        == any done in region.rects[..at] { rect_reads(recipe, done, id, x, y) }
    }

    requests.append(inputs(recipe, rect))
  }

  requests
}

fn inputs(recipe: Recipe, rect: Rect) -> List<Request> {
  claim every id: Int, x: Int, y: Int {
    asks_for(result, id, x, y) == rect_reads(recipe, rect, id, x, y)
  }

  match recipe {
    :load(_) => []
    :shift(input, by) => [Request { node: input, rect: rect.moved(-by.x, -by.y) }]
    :blur(input, radius) => [Request { node: input, rect: rect.grown(radius) }]
    :mask(first, second) | :layer(first, second) => [
      Request { node: first, rect },
      Request { node: second, rect },
    ]
  }
}

pub spec fn asks_for(requests: [Request], id: Int, x: Int, y: Int) -> Bool {
  any request in requests { request.node == id and request.rect.has(x, y) }
}

// Whether the planned pixels of any node from `first` on are made from this pixel of node `id`.
pub spec fn is_read(nodes: [Node], needs: [Need], first: Size, id: Int, x: Int, y: Int) -> Bool {
  any reader in first..min(nodes.size, needs.size) {
    region_reads(nodes[reader].recipe, needs[reader].region, id, x, y)
  }
}

spec fn region_reads(recipe: Recipe, region: Region, id: Int, x: Int, y: Int) -> Bool {
  any rect in region.rects { rect_reads(recipe, rect, id, x, y) }
}

spec fn rect_reads(recipe: Recipe, rect: Rect, id: Int, x: Int, y: Int) -> Bool {
  match recipe {
    :load(_) => false
    :shift(input, by) => id == input and rect.has(x + by.x, y + by.y)
    :blur(input, radius) => id == input and rect.is_near(x, y, radius)
    :mask(first, second) | :layer(first, second) => (id == first or id == second) and rect.has(x, y)
  }
}
