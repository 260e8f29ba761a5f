// Unrolls a script over its frames, into one node for each distinct picture.
//
// This is where time is dealt with. A hold makes no node, but names one from an earlier frame, and
// a step whose inputs haven't changed since the last frame keeps that frame's node. So everything
// downstream of a held frame or a still is shared too, and later passes only see rectangles.
part lemmas/graph

import ./full_render { frame_level, is_same_picture, step_block_sum, step_level, step_strip_sum }
import ./meaning { Footage, block_sum, level, strip_sum }
import ./notation { Frame, Number, Offset }
import ./pixel { Channel }
import ./script { Script, StepId, file_at, known_file_at }

// A position in `Graph.nodes`.
pub type NodeId = Size

pub type Recipe =
  | load(file: Text)
  | shift(input: NodeId, by: Offset)
  | blur(input: NodeId, radius: Number)
  | mask(input: NodeId, matte: NodeId)
  | layer(top: NodeId, bottom: NodeId)

pub fn Recipe.inputs(self) -> List<NodeId> {
  match self {
    :load(_) => []
    :shift(input, _) | :blur(input, _) => [input]
    :mask(first, second) | :layer(first, second) => [first, second]
  }
}

// The same recipe, with another file or other inputs.
pub fn Recipe.applied_to(self, file: Str, renumber: fn(NodeId) -> NodeId) -> Recipe {
  match self {
    :load(_) => :load(file)
    :shift(input, by) => :shift(renumber(input), by)
    :blur(input, radius) => :blur(renumber(input), radius)
    :mask(input, matte) => :mask(renumber(input), renumber(matte))
    :layer(top, bottom) => :layer(renumber(top), renumber(bottom))
  }
}

// What a recipe does, whatever it does that to.
pub fn Recipe.action(self) -> Recipe { @applied_to("", _ => 0) }

// `frame` is the first frame at which the step has this picture.
pub data Node { step: StepId, frame: Frame, recipe: Recipe }

// `sheet` has a row for each frame, like an animator's exposure sheet, with each step's node.
pub type Graph { pub readonly nodes: List<Node>, first_frame: Frame, sheet: List<List<NodeId>> }
  claim are_in_order(@nodes)
  claim every row in @sheet {
    every id in row { id < @nodes.size }
  }

// Each node comes after the nodes that it reads.
pub spec fn are_in_order(nodes: [Node]) -> Bool {
  every id in 0..nodes.size { nodes[id].recipe.reads_below(id) }
}

pub spec fn Recipe.reads_below(self, id: Int) -> Bool {
  match self {
    :load(_) => true
    :shift(input, _) | :blur(input, _) => input < id
    :mask(first, second) | :layer(first, second) => first < id and second < id
  }
}

pub spec fn Graph.unrolls(self, script: Script) -> Bool {
  @first_frame == script.frames.first
    and @sheet.size == script.frames.last - script.frames.first + 1
    and follow_script(script, @nodes, @sheet)
}

// The node that a step has at a frame. It's 0 outside the sheet, so that claims can ask of any.
pub spec fn Graph.cell(self, step: Int, frame: Int) -> NodeId {
  age = frame - @first_frame
  if 0 <= age < @sheet.size and 0 <= step < @sheet[age].size { @sheet[age][step] } else { 0 }
}

// Whether a node's pixels are those of the script's output at this frame, whatever the sources are.
pub spec fn is_frame(nodes: [Node], id: Int, script: Script, frame: Frame) -> Bool {
  every footage: Footage, channel: Channel, x: Int, y: Int {
    level(nodes, footage, id, channel, x, y) == frame_level(script, footage, frame, channel, x, y)
  }
}

pub fn Graph.new(script: Script) -> Graph {
  claim result.unrolls(script)

  // Frames that have the same picture share one node, so it's only computed once.
  claim every step: StepId, one: Frame, later: Frame {
    if script.frames.first <= one <= later <= script.frames.last
        and is_same_picture(script, step, one, later) {
      result.cell(step, one) == result.cell(step, later)
    }
  } by {
    if script.frames.first <= one <= later <= script.frames.last
        and is_same_picture(script, step, one, later) {
      node_is_shared(result, script, step, one, later)
    }
  }

  var nodes = List<Node>(), sheet = List<List<NodeId>>()
  for frame in script.frames.first..script.frames.last + 1 {
    invariant are_in_order(nodes) and sheet.size == frame - script.frames.first

    sheet.push(unroll_frame(script, edit nodes, sheet))
  }

  Graph { nodes, first_frame: script.frames.first, sheet }
}

pub fn Graph.output_at(self, frame: Frame) -> NodeId {
  claim result < @nodes.size
  claim every script: Script {
    if @unrolls(script) {
      result == @cell(script.steps.size - 1, frame) and is_frame(@nodes, result, script, frame)
    }
  } by {
    if @unrolls(script) { last_step_is_frame(self, script, frame) }
  }

  row = @sheet[frame - @first_frame]
  row[row.size - 1]
}

// Returns the row that follows the `earlier` ones, and adds the nodes that are new in it.
fn unroll_frame(script: Script, edit nodes: List<Node>, earlier: [List<NodeId>]) -> List<NodeId> {
  proved require are_in_order(nodes), follow_script(script, nodes, earlier)
  claim are_in_order(nodes) and (old nodes).is_prefix_of(nodes)
  claim follows_script(script, nodes, earlier, result)

  var row = List<NodeId>()
  for step in 0..script.steps.size {
    invariant are_in_order(nodes) and (old nodes).is_prefix_of(nodes) and row.size == step

    row.push(next_node(script, edit nodes, earlier, row))
  }

  row
}

// Returns the node for the step that comes after those in `row`.
fn next_node(
  script: Script,
  edit nodes: List<Node>,
  earlier: [List<NodeId>],
  row: [NodeId],
) -> NodeId {
  proved require are_in_order(nodes), row.size < script.steps.size
  proved require every id in row { id < nodes.size }
  proved require every past in earlier {
    every id in past { id < nodes.size }
  }

  claim are_in_order(nodes) and (old nodes).is_prefix_of(nodes)
  claim is_right_node(script, nodes, earlier, row, result)

  step = row.size
  age = earlier.size
  frame = Frame(script.frames.first + age)
  recipe: Recipe = match script.steps[step].op {
    :source(pattern) => :load(file_at(pattern, frame))
    :shift(input, start, per_frame) =>
      :shift(row[input], Offset { x: start.x + per_frame.x * age, y: start.y + per_frame.y * age })
    :blur(input, radius) => :blur(row[input], radius)
    :mask(input, matte) => :mask(row[input], row[matte])
    :layer(top, bottom) => :layer(row[top], row[bottom])
    :hold(input, hold) => {
      shown = hold.shown_at(frame)
      return if shown == frame { row[input] } else { earlier[shown - script.frames.first][input] }
    }
  }

  if earlier.last() is some(previous) and nodes[previous[step]].recipe == recipe {
    return previous[step]
  }

  nodes.push(Node { step, frame, recipe })
  nodes.size - 1
}

spec fn follow_script(script: Script, nodes: [Node], sheet: [List<NodeId>]) -> Bool {
  every age in 0..sheet.size { follows_script(script, nodes, sheet[..age], sheet[age]) }
}

spec fn follows_script(
  script: Script,
  nodes: [Node],
  earlier: [List<NodeId>],
  row: [NodeId],
) -> Bool {
  row.size == script.steps.size and every step in 0..row.size {
    is_right_node(script, nodes, earlier, row[..step], row[step])
  }
}

// Whether node `id` does what the script says for the step after those in `row`, at the frame after
// the `earlier` ones. For a hold, it has to be the very node of the frame that's held. Any other
// step has to keep the previous frame's node, if that has the same recipe.
spec fn is_right_node(
  script: Script,
  nodes: [Node],
  earlier: [List<NodeId>],
  row: [NodeId],
  id: NodeId,
) -> Bool {
  age = earlier.size
  frame = Frame.of(script.frames.first + age) else return false
  if row.size >= script.steps.size or id >= nodes.size { return false }
  recipe = nodes[id].recipe
  if script.steps[row.size].op is not :hold(_, _) and earlier.last() is some(previous) {
    kept = previous.get(row.size) else return false
    if kept >= nodes.size or (nodes[kept].recipe == recipe and id != kept) { return false }
  }

  match script.steps[row.size].op {
    :source(pattern) => recipe is :load(file) and known_file_at(pattern, frame) == file
    :shift(input, start, per_frame) => recipe is :shift(from, by)
      and row.get(input) == from
      and by.x == start.x + per_frame.x * age
      and by.y == start.y + per_frame.y * age
    :blur(input, radius) => recipe is :blur(from, by) and row.get(input) == from and by == radius
    :mask(input, matte) =>
      recipe is :mask(from, by) and row.get(input) == from and row.get(matte) == by
    :layer(top, bottom) =>
      recipe is :layer(above, below) and row.get(top) == above and row.get(bottom) == below
    :hold(input, hold) => {
      held_age = hold.shown_at(frame) - script.frames.first
      if held_age == age {
        row.get(input) == id
      } else {
        0 <= held_age < age and earlier[held_age].get(input) == id
      }
    }
  }
}
