// Guesses which pictures of the new script stand for which of the old. It goes by what they're made
// of, and never by names. A poor guess only costs work, since revision.stet is right for any guess.
import ./extent { Extents }
import ./graph { NodeId }

// A node of the old script, and one of the new.
pub data Pair { before: NodeId, after: NodeId }

// One way to see a pair's new picture as an edit of its old one.
pub type Reading =
  | same_step              // Both do the same thing, each to its own inputs.
  | removed(rest: NodeId)  // The old picture's last step was taken out, leaving this input.
  | added(rest: NodeId)    // The new picture's last step was put in, over this input.

// Returns the pairs that the outputs lead to, each with its readings. One that has none is a
// replacement.
pub fn pair_up(before: Extents, after: Extents, outputs: [Pair]) -> Map<Pair, List<Reading>> {
  var readings = Map<Pair, List<Reading>>(), pending = copy outputs
  while pending.pop() is some(pair) {
    if readings.has(pair) { continue }
    readings[pair] = []
    was = before.graph.nodes[pair.before].recipe
    now = after.graph.nodes[pair.after].recipe
    if was.action() == now.action() {
      readings[pair].push(:same_step)
      for at, input in was.inputs() {
        pending.push(Pair { before: input, after: now.inputs()[at] })
      }
    }
  }

  readings
}
