import ./listing
import ./model { Spot, places }
import ./parse { parse }

// With so few regions to choose from, frames often share a row, at all sorts of spacings.
type Shape = nothing | dot | bar | pair

fn Shape.region(self) -> Region {
  dot = Region.of(Rect.sized(1, 1))
  match self {
    :nothing => Region()
    :dot => dot
    :bar => Region.of(Rect.sized(2, 1).moved(-1, -2))
    :pair => dot.union(dot.moved(3, 0))
  }
}

fn expect_to_read_back(shapes: [Shape]) {
  script = parse("size 4x4\nframes 8-{7 + shapes.size}\na = source a\nout = blur a by 1")
  regions = shapes.map(shape => shape.region())
  var given = List<Spot>()
  for at, region in regions {
    for rect in region.rects {
      for (x, y) in places(rect) { given.push(("out", 8 + at, x, y)) }
    }
  }

  expect listing.pixels(affected_output(script, regions.map(region => region)), "affected")
    == given.sorted()
}

test "merged rows read back as the regions of each frame" (shapes: [Shape; 16]) {
  expect_to_read_back(shapes)
}

test "merged rows read back, whichever of ten frames are affected" {
  for chosen in 0..1024 {
    expect_to_read_back(List.filled_by(10, at => if (chosen >> at) % 2 == 1 {
      Shape.dot
    } else {
      :nothing
    }))
  }
}
