import ./parse { parse }

// Lists the frames at which each step has a picture of its own.
fn pictures(steps: Str) -> List<List<Frame>> {
  script = parse("size 4x4\nframes 1-6\n{steps}")
  graph = Graph(script)
  List.filled_by(
    script.steps.size,
    step => graph.nodes.filter(node => node.step == step).map(node => node.frame),
  )
}

test "a still is one picture until it moves" {
  expect pictures("a = source a\nb = blur a by 1\nc = shift b by 0,0 moving 1,0")
    == [[1], [1], [1, 2, 3, 4, 5, 6]]
}

test "steps after a hold are shared among the held frames" {
  expect pictures("a = source #\nb = hold a frames 2-5\nc = blur b by 1")[1..] == [[], [1, 2, 6]]
}

test "a layer is new whenever either side is" {
  steps = "a = source #\nb = hold a frames 1-6 every 2\nc = hold a frames 1-6 every 3"
  expect pictures("{steps}\nd = layer b over c")[3] == [1, 3, 4, 5]
}

fn Graph.node_at(self, step: StepId, frame: Frame) -> NodeId { @sheet[frame - @first_frame][step] }

test "a hold of a hold reaches back to the first one's frame" {
  graph =
    Graph(parse("size 1x1\nframes 1-6\na = source #\nb = hold a frames 1-3\nc = hold b frames 3-5"))
  expect graph.output_at(5) == graph.node_at(0, 1)
  expect graph.output_at(6) == graph.node_at(0, 6)
}
