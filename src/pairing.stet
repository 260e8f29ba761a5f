// Guesses which pictures of the new script stand for which of the old. It goes by what they're made
// of, and never by names. A poor guess only costs work, since revision.stet is right for any guess.
import ./extent { Extents }
import ./graph { Graph, NodeId, Recipe }
import ./matching { Looks, looks_of }
import ./script { Script }
import ./stack { Stack, is_stacking, line_up }

// A node of the old script, and one of the new.
pub data Pair { before: NodeId, after: NodeId }

// One way to see a pair's new picture as an edit of its old one.
pub type Reading =
  | same_step              // Both do the same thing, each to its own inputs.
  | removed(rest: NodeId)  // The old picture's last step was taken out, leaving this input.
  | added(rest: NodeId)    // The new picture's last step was put in, over this input.

// A pair that has no reading is a replacement.
pub type Readings = Map<Pair, List<Reading>>

// In a stack with more parts than this, a group that's layered twice is compared as a whole.
const many_parts = 1024

// Returns all the pairs that the outputs lead to.
pub fn pair_up(
  earlier: Script,
  before: Extents,
  script: Script,
  after: Extents,
  outputs: [Pair],
) -> Readings {
  var makeups = Map<Recipe, Size>()
  old_looks = looks_of(earlier, before, edit makeups)
  looks = Looks { before: old_looks, after: looks_of(script, after, edit makeups) }
  (was_tall, is_tall) = (tall_stacks(before.graph), tall_stacks(after.graph))
  var readings = Readings(), seen = Set<Pair>(), pending = copy outputs
  while pending.pop() is some(pair) {
    if not seen.add(pair) { continue }
    if not readings.has(pair) { readings[pair] = [] }
    was = before.graph.nodes[pair.before].recipe
    now = after.graph.nodes[pair.after].recipe
    is_remade = looks.before[pair.before].makeup != looks.after[pair.after].makeup
    if is_remade and (is_stacking(was) or is_stacking(now)) {
      keeps_repeats_whole = was_tall[pair.before] or is_tall[pair.after]
      old_stack = Stack(before.graph, pair.before, keeps_repeats_whole)
      new_stack = Stack(after.graph, pair.after, keeps_repeats_whole)
      pending.append(read_stacks(edit readings, looks, old_stack, new_stack))
    } else if was.action() == now.action() {
      readings[pair].push_unique(:same_step)
      for at, input in was.inputs() {
        pending.push(Pair { before: input, after: now.inputs()[at] })
      }
    }
  }

  readings
}

// Adds the readings for each guess that lines up, and returns the pairs of elements that they lead
// to.
fn read_stacks(edit readings: Readings, looks: Looks, before: Stack, after: Stack) -> List<Pair> {
  var elements = List<Pair>()
  for matches in looks.guesses(before, after) {
    steps = line_up(before, after, matches) else continue
    for (pair, reading) in steps { readings.get_or_insert(pair, []).push_unique(reading) }
    for found in matches {
      elements.push(Pair { before: found.before.node, after: found.after.node })
    }
  }

  elements
}

// Returns whether each node's stack has over `many_parts`, and stops counting once it does.
fn tall_stacks(graph: Graph) -> List<Bool> {
  var counts = List<Int>()
  for node in graph.nodes {
    below = if is_stacking(node.recipe) {
      node.recipe.inputs().sum(input => counts[input])
    } else {
      0
    }

    counts.push(min(below, many_parts) + 1)
  }

  counts.map(count => count > many_parts)
}
