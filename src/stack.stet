// A picture seen as a stack of layered elements, and how two stacks line up.
//
// Each layer rounds its result, so it matters how the elements are grouped, as well as their order.
import ./graph { Graph, NodeId, Recipe }
import ./pairing { Pair, Reading }

// `inputs` are positions in the stack's `parts`, and an element has none.
data Part { node: NodeId, inputs: List<Size> }

// The first part is the whole picture, and each part comes before its inputs.
pub type Stack { parts: List<Part> }

pub data Element { node: NodeId, part: Size }

// An element of the old stack, and the one that stands for it in the new.
pub data Match { before: Element, after: Element }

// Whether a recipe only stacks its inputs, or passes one on as it is.
pub fn is_stacking(recipe: Recipe) -> Bool {
  match recipe {
    :load(_) | :mask(_, _) => false
    :shift(_, by) => by.x == 0 and by.y == 0
    :blur(_, radius) => radius == 0
    :layer(_, _) => true
  }
}

// A group that's layered twice doubles the parts, so `keeps_repeats_whole` makes it one element.
pub fn Stack.new(graph: Graph, root: NodeId, keeps_repeats_whole: Bool) -> Stack {
  whole = if keeps_repeats_whole { repeats(graph, root) } else { Set<NodeId>() }
  var parts = List<Part>(), pending: List<(NodeId, Size?)> = [(root, none)]
  while pending.pop() is some((node, reader)) {
    if reader is some(at) { parts[at].inputs.push(parts.size) }
    recipe = graph.nodes[node].recipe
    if is_stacking(recipe) and not whole.has(node) {
      for input in reverse recipe.inputs() { pending.push((input, parts.size)) }
    }

    parts.push(Part { node, inputs: [] })
  }

  Stack { parts }
}

// Readers come after their inputs, so all of a node's uses are waiting by the time that it's last.
fn repeats(graph: Graph, root: NodeId) -> Set<NodeId> {
  var repeated = Set<NodeId>(), uses = Heap.of([root], is_later)
  while uses.pop(is_later) is some(node) {
    if uses.peek() == node { repeated.add(node) }
    recipe = graph.nodes[node].recipe
    if is_stacking(recipe) and not repeated.has(node) {
      for input in recipe.inputs() { uses.push(input, is_later) }
    }
  }

  repeated
}

fn is_later(one: NodeId, other: NodeId) -> Bool { one > other }

// From the top down.
pub fn Stack.elements(self) -> List<Element> {
  var elements = List<Element>()
  for at, part in @parts {
    if part.inputs.is_empty() { elements.push(Element { node: part.node, part: at }) }
  }

  elements
}

// Returns the readings that take every other element out of both stacks, and lead to the matches.
// It's none unless that leaves the matched elements in the same order and the same groups.
pub fn line_up(before: Stack, after: Stack, matches: [Match]) -> List<(Pair, Reading)>? {
  if matches.is_empty() { return none }
  old_marks = before.marks(matches.map(found => found.before))
  new_marks = after.marks(matches.map(found => found.after))
  var readings = List<(Pair, Reading)>(), pending: List<(Size, Size)> = [(0, 0)]
  while pending.pop() is some((was, now)) {
    pair = Pair { before: before.parts[was].node, after: after.parts[now].node }
    old_inputs = before.parts[was].inputs.filter(input => old_marks[input] is not none)
    new_inputs = after.parts[now].inputs.filter(input => new_marks[input] is not none)
    if old_inputs is [rest] {
      readings.push((pair, :removed(before.parts[rest].node)))
      pending.push((rest, now))
    } else if new_inputs is [rest] {
      readings.push((pair, :added(after.parts[rest].node)))
      pending.push((was, rest))
    } else if old_inputs.size != new_inputs.size or old_marks[was] != new_marks[now] {
      return none
    } else if not old_inputs.is_empty() {
      readings.push((pair, :same_step))
      for at, input in old_inputs { pending.push((input, new_inputs[at])) }
    }
  }

  readings
}

// Marks each part that holds any of these elements with the position in `kept` of the topmost.
fn Stack.marks(self, kept: [Element]) -> List<Size?> {
  var marks = List<Size?>.filled(@parts.size, none)
  for at, element in kept { marks[element.part] = at }
  for at, part in reverse @parts {
    for input in part.inputs { marks[at] = marks[at] else marks[input] }
  }

  marks
}
