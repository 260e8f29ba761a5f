// Where each picture can show anything. Everywhere else, it's clear.
import ./compare { painted_box }
import ./graph { Graph, NodeId }
import ./meaning { Footage }
import ./rect { Rect }
import ./region { Region, merged }

// `boxes` has each file's extent. A node's is only worked out once it's asked for, since those of a
// tall stack have many rectangles, and most edits need few of them.
pub type Extents {
  pub readonly graph: read Graph,
  pub readonly footage: read Footage,
  boxes: Map<Text, Rect>,
  known: List<Region?>,
}

pub fn Extents.new(graph: Graph, footage: Footage) -> Extents {
  var boxes = Map<Text, Rect>()
  for file, image in footage {
    if painted_box(image) is some(box) { boxes[file] = box }
  }

  Extents { graph, footage, boxes, known: List<Region?>.filled(graph.nodes.size, none) }
}

// Returns none if the file is all clear.
pub fn Extents.of_file(self, file: Str) -> Rect? { @boxes.get(file) }

// This keeps its own stack, since a script can be deeper than the machine's.
pub fn Extents.of_node(edit self, node: NodeId) -> Region {
  var pending: List<NodeId> = [node]
  while pending.last() is some(next) {
    if @graph.nodes[next].recipe.inputs().first_where(id => @known[id] is none) is some(input) {
      pending.push(input)
    } else {
      if @known[next] is none { @known[next] = @work_out(next) }
      _ = pending.pop()
    }
  }

  @recall(node)
}

// Returns the part of a region that lies in a node's extent.
pub fn Extents.clip(edit self, region: Region, node: NodeId) -> Region {
  if region.is_empty() { region } else { region.intersection(@of_node(node)) }
}

// Returns the extent of what a node adds to one of its inputs. Elsewhere, the two are the same.
pub fn Extents.added_to(edit self, input: NodeId, node: NodeId) -> Region {
  match @graph.nodes[node].recipe {
    :layer(top, bottom) if bottom == input => @of_node(top)
    :layer(top, bottom) if top == input => @of_node(bottom)
    :shift(from, by) if from == input and by.x == 0 and by.y == 0 => Region()
    :blur(from, 0) if from == input => Region()
    else => panic("only a step that stacks its inputs is read as added or removed")
  }
}

fn Extents.work_out(self, node: NodeId) -> Region {
  match @graph.nodes[node].recipe {
    :load(file) => if @of_file(file) is some(box) { Region.of(box) } else { Region() }
    :shift(input, by) => @recall(input).moved(by.x, by.y)
    :blur(input, radius) => @recall(input).grown(radius)
    :mask(input, _) => @recall(input)
    :layer(top, bottom) => merged(@recall(top), @recall(bottom))
  }
}

fn Extents.recall(self, node: NodeId) -> Region {
  @known[node] else panic("a node's inputs are worked out before it")
}
