// Runs each command on random shots, and compares what it gives with the slow model.
import server/scenarios { read_file_bytes, run_command, write_file }
import ../drawings { Drawings, Edit, Place, Side, Stroke, changed_spots }
import ../image { Image }
import ../listing
import ../main { with_files }
import ../model { Spot }
import ../rect { Rect }
import ./shots { render_shot, update_shot }

pub fn with_drawn_shot(shot: model.Shot, scene: fn()) {
  with_files([("shot/a.comp", shot.text())], scene)
}

pub fn save_sources(drawings: Drawings) {
  for file, contents in drawings.contents() { write_file("shot/{file}", contents) }
}

// Some of the frames, and a rectangle within them.
pub data Part { frames: [model.Frame; 2], left: Place, top: Place, width: Side, height: Side }
  where left + width <= model.width and top + height <= model.height

fn Part.first(self) -> Int { min(@frames[0], @frames[1]) }
fn Part.last(self) -> Int { max(@frames[0], @frames[1]) }
fn Part.region(self) -> Text { "{@width}x{@height}+{@left}+{@top}" }
pub fn Part.options(self) -> Text { "--frames {@first()}-{@last()} --region {@region()}" }

fn Part.spots(self, shot: model.Shot) -> List<Spot> {
  shot.output_spots().filter(
    ((_, frame, x, y)) => @first() <= frame <= @last()
      and @left <= x < @left + @width
      and @top <= y < @top + @height
  )
}

// The table of steps and the count below it have to show just the work that these pixels need.
fn expect_work(printed: Str, shot: model.Shot, outputs: [Spot]) {
  work = shot.work_for(outputs)
  expect listing.pixels(printed, "step") == work
  expect listing.counts(printed) == [work.size, shot.work_for(shot.output_spots()).size]
}

fn expect_changes_listed(
  printed: Str,
  shot: model.Shot,
  before: Map<Text, Image>,
  after: Map<Text, Image>,
) {
  patched = Set.of(listing.pixels(printed, "changed"))
  for file in shot.files_for(shot.output_spots()) {
    changed = changed_spots(file, before[file], after[file])
    expect patched.has_all(Set.of(changed))
    expect patched.any(spot => spot.0 == file) == not changed.is_empty()
  }

  listed = listing.pixels(printed, "affected")
  expect Set.of(listed).has_all(Set.of(shot.altered(before, after)))
  expect_work(printed, shot, listed)
}

fn expect_model_frames(shot: model.Shot, footage: Map<Text, Image>) {
  var slow = model.Model(shot, footage)
  for frame in model.first_frame..=model.last_frame {
    var expected = concat(["P6\n{model.width} {model.height}\n255\n"])
    for (x, y) in model.places(Rect.sized(model.width, model.height)) {
      expected.extend(slow.output(frame, x, y)[..3].map(level => u8(level)))
    }

    expect read_file_bytes("out/000{frame}.ppm") == expected
  }
}

test "plan prints just the pixels that the model needs" (shot: model.Shot, part: Part)
    with scenarios {
  with_drawn_shot(shot, () => {
    expect_work(run_command("plan shot/a.comp {part.options()}").stdout, shot, part.spots(shot))
  })
}

test "affected prints every pixel that a stroke alters, and the work to redo them" (
  shot: model.Shot,
  stroke: Stroke,
) with scenarios {
  with_drawn_shot(shot, () => {
    source = if stroke.walk is some(frame) { "s1 --frames {frame}" } else { "s0" }
    patch = "{stroke.width}x{stroke.height}+{stroke.left}+{stroke.top}"
    printed = run_command("affected shot/a.comp {source} --patch {patch}").stdout
    listed = listing.pixels(printed, "affected")
    var repainted = shot.footage()
    repainted[stroke.file()].paste(model.noise(stroke.patch(), 9000))
    expect Set.of(listed).has_all(Set.of(shot.altered(shot.footage(), repainted)))
    expect_work(printed, shot, listed)
  })
}

test "render prints the model's pixels, from only the files that the model reads" (
  shot: model.Shot,
  part: Part,
) with scenarios {
  with_drawn_shot(shot, () => {
    drawings = Drawings(shot.seed, has_alpha: true)
    contents = drawings.contents()
    for file in shot.files_for(part.spots(shot)) { write_file("shot/{file}", contents[file]) }

    var slow = model.Model(shot, drawings.footage()), expected = ""
    for frame in part.first()..=part.last() {
      expected.add("P3\n# frame {frame}, region {part.region()}\n{part.width} {part.height}\n255\n")
      for y in part.top..part.top + part.height {
        row = List.filled_by(part.width, i => slow.output(frame, part.left + i, y))
        expected.add(row.map(pixel => "{pixel[0]} {pixel[1]} {pixel[2]}").join("  ") + "\n")
      }
    }

    expect run_command("render shot/a.comp {part.options()}").stdout == expected
  })
}

test "after each round of edits, an update lists what's altered and gives the model's frames" (
  shot: model.Shot,
  has_alpha: Bool,
  rounds: [[Edit; 2]; 2],
) with scenarios {
  with_drawn_shot(shot, () => {
    var drawings = Drawings(shot.seed, has_alpha)
    save_sources(drawings)
    render_shot()
    for edits in rounds {
      before = drawings.footage()
      for change in edits { drawings.apply(change) }
      after = drawings.footage()
      save_sources(drawings)
      printed = update_shot()
      expect not printed.contains("rendered")
      expect_changes_listed(printed, shot, before, after)
      expect_model_frames(shot, after)
    }
  })
}

test "after edits to the script and a source, an update lists what's altered and redoes it" (
  earlier: model.Shot,
  rewrites: [(Place, model.Move); 2],
  change: Edit?,
) with scenarios {
  with_drawn_shot(earlier, () => {
    var drawings = Drawings(earlier.seed, has_alpha: true), shot = earlier
    save_sources(drawings)
    render_shot()
    var before = model.Model(earlier, drawings.footage())
    for (at, move) in rewrites { shot.moves[at] = move }
    if change is some(repaint) { drawings.apply(repaint) }
    write_file("shot/a.comp", shot.text())
    save_sources(drawings)
    printed = update_shot()
    expect not printed.contains("rendered")
    listed = listing.pixels(printed, "affected")
    var after = model.Model(shot, drawings.footage())
    for (step, frame, x, y) in shot.output_spots() {
      expect listed.has((step, frame, x, y))
        or before.output(frame, x, y) == after.output(frame, x, y)
    }

    expect_work(printed, shot, listed)
    expect_model_frames(shot, drawings.footage())
  })
}
