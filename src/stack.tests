import ./parse { parse }

// Nodes 0, 1 and 2 are a, b and c.
fn stack_of(steps: Str, keeps_repeats_whole: Bool = false) -> Stack {
  sources = "a = source a\nb = source b\nc = source c"
  graph = Graph(parse("size 1x1\nframes 1\n{sources}\n{steps.replace("; ", "\n")}"))
  Stack(graph, graph.output_at(1), keeps_repeats_whole)
}

fn Stack.nodes(self) -> List<NodeId> { @elements().map(element => element.node) }

fn Stack.element(self, node: NodeId) -> Element {
  @elements().first_where(element => element.node == node) else panic("{node} isn't in the stack")
}

fn readings_keeping(was: Str, now: Str, nodes: [NodeId]) -> List<Reading>? {
  (before, after) = (stack_of(was), stack_of(now))
  matches = nodes.map(node => Match { before: before.element(node), after: after.element(node) })
  (try line_up(before, after, matches)).map(((_, reading)) => reading)
}

test "a stack's elements are found through groups, and through steps that do nothing" {
  expect stack_of("d = layer c over a; e = shift d by 0,0; f = layer e over b").nodes() == [2, 0, 1]
  expect stack_of("d = layer c over a; e = shift d by 1,0; f = layer e over b").nodes() == [4, 1]
}

test "a group that's layered twice can be kept whole" {
  steps = "d = layer a over b; e = layer c over d; f = layer d over e"
  expect stack_of(steps).nodes() == [0, 1, 2, 0, 1]
  expect stack_of(steps, keeps_repeats_whole: true).nodes() == [3, 2, 3]
}

test "stacks line up once the unmatched elements are taken out" {
  expect readings_keeping("d = layer a over b", "d = layer b over c", [1])
    == [Reading.removed(1), Reading.added(1)]
  expect readings_keeping("d = layer a over c", "d = layer b over c; e = layer a over d", [0, 2])
    == [Reading.same_step, Reading.added(2)]
}

test "elements don't line up in another order, or in other groups" {
  expect readings_keeping("d = layer a over b", "d = layer b over a", [0, 1]) is none
  (was, now) = ("d = layer a over b; e = layer d over c", "d = layer b over c; e = layer a over d")
  expect readings_keeping(was, now, [0, 1, 2]) is none
  expect readings_keeping(was, now, [0, 2]) is not none
}
