// Where each picture can show anything. Everywhere else, it's clear.
part lemmas/extent

import ./compare { painted_box }
import ./graph { Graph, Node, NodeId }
import ./meaning { Footage, block_sum, level, source_level, strip_sum }
import ./pixel { Channel }
import ./rect { Point, Rect }
import ./region { Region }

// `boxes` has each file's extent. A node's is only worked out once it's asked for, since those of a
// tall stack have many rectangles, and most edits need few of them.
pub type Extents {
  pub readonly graph: read Graph,
  pub readonly footage: read Footage,
  boxes: Map<Text, Rect>,
  known: List<Region?>,
}
  claim every file: Text { is_boxed(@footage, @boxes, file) }
  claim every id in 0..@known.size {
    if @known[id] is some(extent) { is_clear_outside(@graph.nodes, @footage, id, extent) }
  }

spec fn is_boxed(footage: Footage, boxes: Map<Text, Rect>, file: Str) -> Bool {
  every channel: Channel, p: Point {
    (boxes.get(file) is some(box) and box.has(p.x, p.y))
      or source_level(footage, file, channel, p.x, p.y) == 0
  }
}

pub spec fn is_clear_outside(nodes: [Node], footage: Footage, id: Int, region: Region) -> Bool {
  every channel: Channel, p: Point {
    region.has(p.x, p.y) or level(nodes, footage, id, channel, p.x, p.y) == 0
  }
}

pub fn Extents.new(graph: Graph, footage: Footage) -> Extents {
  claim identical(result.graph, graph) and identical(result.footage, footage)

  var boxes = Map<Text, Rect>()
  for file, image in footage {
    invariant every done: Text {
      if not _rest.has(done) { is_boxed(footage, boxes, done) }
    }

    if painted_box(image) is some(box) { boxes[file] = box }
  }

  Extents { graph, footage, boxes, known: List<Region?>.filled(graph.nodes.size, none) }
}

// Returns none if the file is all clear.
pub fn Extents.of_file(self, file: Str) -> Rect? { @boxes.get(file) }

// This keeps its own stack, since a script can be deeper than the machine's.
pub fn Extents.of_node(edit self, node: NodeId) -> Region {
  claim identical(@graph, old @graph) and identical(@footage, old @footage)
  claim is_clear_outside(@graph.nodes, @footage, node, result)

  var pending: List<NodeId> = [node]
  while pending.last() is some(next) {
    if @graph.nodes[next].recipe.inputs().first_where(id => @known[id] is none) is some(input) {
      pending.push(input)
    } else {
      if @known[next] is none { @known[next] = @work_out(next) }
      _ = pending.pop()
    }
  }

  @recall(node)
}

// Returns the part of a region that lies in a node's extent.
pub fn Extents.clip(edit self, region: Region, node: NodeId) -> Region {
  claim identical(@graph, old @graph) and identical(@footage, old @footage)
  claim every channel: Channel, p: Point {
    if region.has(p.x, p.y) and not result.has(p.x, p.y) {
      level(@graph.nodes, @footage, node, channel, p.x, p.y) == 0
    }
  }

  if region.is_empty() { region } else { region.intersection(@of_node(node)) }
}

// Returns the extent of what a node adds to one of its inputs. Elsewhere, the two are the same.
pub fn Extents.added_to(edit self, input: NodeId, node: NodeId) -> Region {
  claim identical(@graph, old @graph) and identical(@footage, old @footage)
  claim every channel: Channel, p: Point {
    result.has(p.x, p.y)
      or level(@graph.nodes, @footage, node, channel, p.x, p.y)
        == level(@graph.nodes, @footage, input, channel, p.x, p.y)
  } by {
    level_is_in_range(@graph.nodes, @footage, input, channel, p.x, p.y)
  }

  match @graph.nodes[node].recipe {
    :layer(top, bottom) if bottom == input => @of_node(top)
    :layer(top, bottom) if top == input => @of_node(bottom)
    :shift(from, by) if from == input and by.x == 0 and by.y == 0 => Region()
    :blur(from, 0) if from == input => Region()
    else => panic("only a step that stacks its inputs is read as added or removed")
  }
}

fn Extents.work_out(self, node: NodeId) -> Region {
  claim is_clear_outside(@graph.nodes, @footage, node, result)

  match @graph.nodes[node].recipe {
    :load(file) => if @of_file(file) is some(box) { Region.of(box) } else { Region() }
    :shift(input, by) => @recall(input).moved(by.x, by.y)
    :blur(input, radius) => {
      inner = @recall(input)
      prove every channel: Channel, p: Point {
        inner.is_near(p.x, p.y, radius)
          or level(@graph.nodes, @footage, node, channel, p.x, p.y) == 0
      } by {
        if not inner.is_near(p.x, p.y, radius) {
          blur_is_clear(@graph.nodes, @footage, node, inner, channel, p.x, p.y)
        }
      }

      Region.around(inner.rects, radius)
    }
    :mask(input, _) => @recall(input)
    :layer(top, bottom) => @recall(top).union(@recall(bottom))
  }
}

fn Extents.recall(self, node: NodeId) -> Region {
  claim is_clear_outside(@graph.nodes, @footage, node, result)

  @known[node] else panic("a node's inputs are worked out before it")
}
