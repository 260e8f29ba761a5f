import ./image { Image }
import ./notation { rect_text }
import ./parse { parse }
import ./pixel { Pixel, clear }

// The cel is clear but for two faint black pixels, at (2, 1) and (4, 2).
fn extent_of(steps: Str) -> Text {
  faint = Pixel { ..clear, alpha: 1 }
  cel = Image.drawn(Rect.sized(9, 9), (x, y) => if (x, y) is (2, 1) | (4, 2) {
    faint
  } else {
    clear
  })

  footage: Footage = Map.of_pairs([("cel", cel), ("blank", Image.blank(Rect.sized(9, 9)))])
  graph = Graph(parse("size 9x9\nframes 1\ncel = source cel\nblank = source blank\n{steps}"))
  var extents = Extents(graph, footage)
  extents.of_node(graph.output_at(1)).rects.map(rect => rect_text(rect)).join(" ")
}

test "a source's extent is the box around its pixels that aren't clear" {
  expect extent_of("a = source cel") == "3x2+2+1"
  expect extent_of("a = source blank") == ""
}

test "a shift moves an extent, a blur grows it, and a mask keeps that of what it masks" {
  expect extent_of("a = shift cel by -3,20") == "3x2-1+21"
  expect extent_of("a = blur cel by 2") == "7x6+0-1"
  expect extent_of("a = mask cel by blank") == "3x2+2+1"
  expect extent_of("a = mask blank by cel") == ""
}

test "a layer has both of its inputs' extents, and not the space between them" {
  expect extent_of("a = shift cel by 5,5\nb = layer a over cel") == "3x2+7+6 3x2+2+1"
}
