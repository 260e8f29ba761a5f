import ./model { Frame, Model, Shot, levels }
import ./parse { parse }
import ./plan { plan }

type Place = Int where -2 <= it <= 5
type Side = Int where 1 <= it <= 4

test "requested regions match the model, which needs exactly the pixels that were computed" (
  shot: Shot,
  asked: [(Frame, Place, Place, Side, Side); 3],
) {
  graph = Graph(parse(shot.text()))
  footage = shot.footage()
  requests = asked.map(((frame, left, top, width, height)) => Request {
    node: graph.output_at(frame),
    rect: Rect.sized(width, height).moved(left, top),
  })

  needs = plan(graph, requests)
  var renderer = Renderer(graph, footage, needs), slow = Model(shot, footage)
  for at, request in requests {
    image = renderer.render(request)
    for (x, y) in model.places(request.rect) {
      expect levels(image.at(x, y)) == slow.output(asked[at].0, x, y)
    }
  }

  var computed = List<model.Spot>()
  for work in renderer.computed {
    node = graph.nodes[work.node]
    for (x, y) in model.places(work.rect) { computed.push(("s{node.step}", node.frame, x, y)) }
  }

  expect computed.sorted() == slow.work()
  expect renderer.finished.all(picture => picture.tiles.images.is_empty())
}

test "a held frame is computed once, however many frames show it" {
  steps = "a = source a#\nb = blur a by 1\nc = hold b frames 1-500\nd = blur c by 2"
  graph = Graph(parse("size 4x4\nframes 1-500\n{steps}"))
  footage: Footage = Map.of_pairs([("a1", model.noise(Rect.sized(4, 4), 1))])
  requests =
    List.filled_by(500, i => Request { node: graph.output_at(i + 1), rect: Rect.sized(4, 4) })
  needs = plan(graph, requests)
  var renderer = Renderer(graph, footage, needs)
  for request in requests { _ = renderer.render(request) }
  expect renderer.computed.map(work => work.rect.width()) == [10, 8, 4]
}
