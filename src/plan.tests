import ./notation
import ./parse { parse }

// Plans one rectangle at each of the frames, and lists the nodes that have work to do.
fn planned(steps: Str, frames: [notation.Frame], rect_text: Str) -> List<Text> {
  script = parse("size 99x99\nframes 1-6\n{steps}")
  graph = Graph(script)
  rect = notation.read_rect(rect_text) else panic("not a rectangle")
  var lines = List<Text>()
  for id, need in plan(graph, frames.map(frame => Request { node: graph.output_at(frame), rect })) {
    if need.region.is_empty() { continue }
    node = graph.nodes[id]
    rects = need.region.rects.map(part => notation.rect_text(part)).join(" ")
    lines.push("{script.steps[node.step].name}{node.frame} {rects}")
  }

  lines
}

test "a request moves back through a shift, and grows through a blur" {
  expect planned("a = source #\nb = blur a by 2\nc = shift b by 10,-1", [3], "4x4+20+20")
    == ["a3 8x8+8+19", "b3 4x4+10+21", "c3 4x4+20+20"]
}

test "a step that the output doesn't use is left out" {
  expect planned("a = source a\nb = blur a by 9\nc = blur a by 0", [1], "1x1+0+0")
    == ["a1 1x1+0+0", "c1 1x1+0+0"]
}

test "the gap between two uses of a step is left out" {
  expect planned("a = source a\nb = shift a by 50,0\nc = layer a over b", [1], "2x2+0+0")[0]
    == "a1 2x2-50+0 2x2+0+0"
}

test "a pan over a held frame asks for that frame once" {
  steps = "a = source #\nb = hold a frames 2-6\nc = shift b by 0,0 moving -1,0"
  expect planned(steps, [4, 5], "4x4+0+0") == ["a2 5x4+3+0", "c4 4x4+0+0", "c5 4x4+0+0"]
}
