import ./drawings { Stroke }
import ./model { Model, Shot, first_frame, last_frame, places }
import ./parse { parse }
import ./rect { Rect }

fn lists(region: Region, x: Int, y: Int) -> Bool {
  region.rects.any(rect => rect.left <= x < rect.right and rect.top <= y < rect.bottom)
}

test "every output pixel that a repainted patch alters is listed" (shot: Shot, stroke: Stroke) {
  (file, patch) = (stroke.file(), stroke.patch())
  var repainted = shot.footage()
  repainted[file].paste(model.noise(patch, 9999))
  graph = Graph(parse(shot.text()))
  regions = affected(graph, Map.of_pairs([(file, Region.of(patch))]))
  var before = Model(shot, shot.footage()), after = Model(shot, repainted)
  for frame in first_frame..=last_frame {
    for (x, y) in places(Rect.sized(model.width, model.height)) {
      expect lists(regions[graph.output_at(frame)], x, y)
        or before.output(frame, x, y) == after.output(frame, x, y)
    }
  }
}

test "a change reaches the frames that hold it, and a frame that's never shown reaches none" {
  steps = "a = source a#\nb = hold a frames 2-3\nc = blur b by 1\nd = shift c by 0,0 moving 5,0"
  graph = Graph(parse("size 99x99\nframes 1-4\n{steps}"))
  dot = Region.of(Rect.sized(1, 1))
  regions = affected(graph, Map.of_pairs([("a2", dot), ("a3", dot)]))
  expect List.filled_by(4, i => regions[graph.output_at(i + 1)].rects)
    == [[], [Rect.sized(3, 3).moved(4, -1)], [Rect.sized(3, 3).moved(9, -1)], []]
}
