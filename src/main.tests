// These tests run the real main on a simulated machine.
import sim
import tasks
import server/scenarios {
  CommandResult, check_concurrent, main_host, read_file_bytes, remove_file, run_command,
  start_command, write_file,
}
import ./commands/machine {
  Saving, expect_fresh_frames, files_in, grays, make_link, printed, refused, rewrite, stat_of,
  with_no_files,
}
import ./commands/shots { render_shot, script_text, update_shot, with_shot, write_still_shot }
import ./drawings { Drawings, Edit, Place, Side, Stroke, changed_spots }
import ./image { Image }
import ./listing
import ./model { Spot }

// Runs a scene on a machine that has these files. Only this file can name main.
pub fn with_files(files: [(Str, [u8])], scene: fn()) {
  scenarios.run(main, autostart: false, files: files, scene)
}

test "mistakes in options and scripts are explained" with scenarios {
  with_shot(() => {
    expect run_command("plan shot/a.comp --frames 4-5")
      == refused(2, "--frames has to be N or FIRST-LAST, within 1-4")
    expect run_command("plan shot/a.comp --region 4x2+1+0")
      == refused(2, "--region has to be WxH+X+Y, within 4x2+0+0")
    expect run_command("plan b.comp") == refused(1, "\"b.comp\": no such file or folder")
    write_file("b.comp", "size 1x1\nframes 1\na = blur b by 1")
    expect run_command("plan b.comp") == refused(1, "b.comp:3: no step above this line is named b")
  })
}

test "an option with a value is refused if it's given twice, and nothing is made" with scenarios {
  with_shot(() => {
    (command, option, first, second) = each(
      ("plan shot/a.comp", "--step", "sky", "dot"),
      ("plan shot/a.comp", "--frames", "1", "2"),
      ("plan shot/a.comp", "--region", "1x1+0+0", "1x1+2+0"),
      ("render shot/a.comp --out out", "--step", "sky", "dot"),
      ("render shot/a.comp --out out", "--frames", "1", "2"),
      ("render shot/a.comp --out out", "--region", "1x1+0+0", "1x1+2+0"),
      ("render shot/a.comp", "--out", "one", "two"),
      ("affected shot/a.comp sky", "--patch", "1x1+0+0", "1x1+2+0"),
      ("affected shot/a.comp sky --patch 1x1+0+0", "--frames", "1", "2"),
      ("update shot/a.comp", "--out", "one", "two"),
      ("update shot/a.comp --dry-run --dry-run", "--out", "one", "two"),
    )

    again = "{option}{each(" ", "=")}{each(first, second)}"
    result = run_command("{command} {option} {first} {again}")
    expect result.exit_code == 2 and result.stdout == ""
    expect result.stderr.starts_with("pixels: {option} was given twice")
    for folder in ["out", "one", "two"] { expect stat_of(folder) is none }
  })
}

test "a flag has no value to lose, so it may be given twice" with scenarios {
  with_shot(() => {
    once = "update shot/a.comp --out out --dry-run"
    expect run_command("{once} --dry-run") == run_command(once)
  })
}

test "a new comment changes nothing, and a new size changes everything" with scenarios {
  with_shot(() => {
    render_shot()
    write_file("shot/a.comp", "// Final.\n{script_text}")
    expect update_shot().contains("(0.0%)")
    write_file("shot/a.comp", "{script_text}\nsoft = blur out by 1")
    expect update_shot().starts_with("The script has changed: soft\n\n")
    expect_fresh_frames()
    write_file("shot/a.comp", script_text.replace("4x2", "3x2"))
    expect update_shot().starts_with("The script has changed, so everything is rendered.")
    expect_fresh_frames()
  })
}

test "frames are matched by number, and one that's new to the shot counts as missing"
    with scenarios {
  with_shot(() => {
    render_shot()
    write_file("shot/dot2.pgm", "P2 1 1 255 100")
    remove_file("shot/dot1.pgm")
    write_file("shot/a.comp", script_text.replace("frames 1-", "frames 2-"))
    result = run_command("update shot/a.comp --out out")
    expect result.stderr == "{leftovers_warning}1\n"
    expect result.stdout.starts_with("""
      The script has changed: held

      No source has changed.

      affected  frames  rectangles
      out       2       2x1+0+1
      out       3       2x1+1+1
      out       4       2x1+2+1

      step
      """)
    expect grays("out/0002.ppm") == [1, 2, 3, 4, 100, 6, 7, 8]

    // Frame 1 is still in the folder, but no longer in the record.
    write_file("shot/dot1.pgm", "P2 1 1 255 50")
    write_file("shot/a.comp", script_text)
    expect update_shot().contains("1 frame is missing or altered")
    expect_fresh_frames()
  })
}

fn with_drawn_shot(shot: model.Shot, scene: fn()) {
  with_files([("shot/a.comp", shot.text())], scene)
}

// The table of steps and the count below it have to show just the work that these pixels need.
fn expect_work(printed: Str, shot: model.Shot, outputs: [Spot]) {
  work = shot.work_for(outputs)
  expect listing.pixels(printed, "step") == work
  expect listing.counts(printed) == [work.size, shot.work_for(shot.output_spots()).size]
}

// Some of the frames, and a rectangle within them.
data Part { frames: [model.Frame; 2], left: Place, top: Place, width: Side, height: Side }
  where left + width <= model.width and top + height <= model.height

fn Part.first(self) -> Int { min(@frames[0], @frames[1]) }
fn Part.last(self) -> Int { max(@frames[0], @frames[1]) }
fn Part.region(self) -> Text { "{@width}x{@height}+{@left}+{@top}" }
fn Part.options(self) -> Text { "--frames {@first()}-{@last()} --region {@region()}" }

fn Part.spots(self, shot: model.Shot) -> List<Spot> {
  shot.output_spots().filter(
    ((_, frame, x, y)) => @first() <= frame <= @last()
      and @left <= x < @left + @width
      and @top <= y < @top + @height
  )
}

test "plan prints just the pixels that the model needs" (shot: model.Shot, part: Part)
    with scenarios {
  with_drawn_shot(shot, () => {
    expect_work(run_command("plan shot/a.comp {part.options()}").stdout, shot, part.spots(shot))
  })
}

test "affected prints every pixel that a stroke alters, and the work to redo them" (
  shot: model.Shot,
  stroke: Stroke,
) with scenarios {
  with_drawn_shot(shot, () => {
    source = if stroke.walk is some(frame) { "s1 --frames {frame}" } else { "s0" }
    patch = "{stroke.width}x{stroke.height}+{stroke.left}+{stroke.top}"
    printed = run_command("affected shot/a.comp {source} --patch {patch}").stdout
    listed = listing.pixels(printed, "affected")
    var repainted = shot.footage()
    repainted[stroke.file()].paste(model.noise(stroke.patch(), 9000))
    expect Set.of(listed).has_all(Set.of(shot.altered(shot.footage(), repainted)))
    expect_work(printed, shot, listed)
  })
}

fn save_sources(drawings: Drawings) {
  for file, contents in drawings.contents() { write_file("shot/{file}", contents) }
}

test "render prints the model's pixels, from only the files that the model reads" (
  shot: model.Shot,
  part: Part,
) with scenarios {
  with_drawn_shot(shot, () => {
    drawings = Drawings(shot.seed, has_alpha: true)
    contents = drawings.contents()
    for file in shot.files_for(part.spots(shot)) { write_file("shot/{file}", contents[file]) }

    var slow = model.Model(shot, drawings.footage()), expected = ""
    for frame in part.first()..=part.last() {
      expected.add("P3\n# frame {frame}, region {part.region()}\n{part.width} {part.height}\n255\n")
      for y in part.top..part.top + part.height {
        row = List.filled_by(part.width, i => slow.output(frame, part.left + i, y))
        expected.add(row.map(pixel => "{pixel[0]} {pixel[1]} {pixel[2]}").join("  ") + "\n")
      }
    }

    expect run_command("render shot/a.comp {part.options()}").stdout == expected
  })
}

test "after each round of edits, an update lists what's altered and gives the model's frames" (
  shot: model.Shot,
  has_alpha: Bool,
  rounds: [[Edit; 2]; 2],
) with scenarios {
  with_drawn_shot(shot, () => {
    var drawings = Drawings(shot.seed, has_alpha)
    save_sources(drawings)
    render_shot()
    for edits in rounds {
      before = drawings.footage()
      for change in edits { drawings.apply(change) }
      after = drawings.footage()
      save_sources(drawings)
      printed = update_shot()
      expect not printed.contains("rendered")
      expect_changes_listed(printed, shot, before, after)
      expect_model_frames(shot, after)
    }
  })
}

fn expect_model_frames(shot: model.Shot, footage: Map<Text, Image>) {
  var slow = model.Model(shot, footage)
  for frame in model.first_frame..=model.last_frame {
    var expected = concat(["P6\n{model.width} {model.height}\n255\n"])
    for (x, y) in model.places(Rect.sized(model.width, model.height)) {
      expected.extend(slow.output(frame, x, y)[..3].map(level => u8(level)))
    }

    expect read_file_bytes("out/000{frame}.ppm") == expected
  }
}

test "after edits to the script and a source, an update lists what's altered and redoes it" (
  earlier: model.Shot,
  rewrites: [(Place, model.Move); 2],
  change: Edit?,
) with scenarios {
  with_drawn_shot(earlier, () => {
    var drawings = Drawings(earlier.seed, has_alpha: true), shot = earlier
    save_sources(drawings)
    render_shot()
    var before = model.Model(earlier, drawings.footage())
    for (at, move) in rewrites { shot.moves[at] = move }
    if change is some(repaint) { drawings.apply(repaint) }
    write_file("shot/a.comp", shot.text())
    save_sources(drawings)
    printed = update_shot()
    expect not printed.contains("rendered")
    listed = listing.pixels(printed, "affected")
    var after = model.Model(shot, drawings.footage())
    for (step, frame, x, y) in shot.output_spots() {
      expect listed.has((step, frame, x, y))
        or before.output(frame, x, y) == after.output(frame, x, y)
    }

    expect_work(printed, shot, listed)
    expect_model_frames(shot, drawings.footage())
  })
}

fn expect_changes_listed(
  printed: Str,
  shot: model.Shot,
  before: Map<Text, Image>,
  after: Map<Text, Image>,
) {
  patched = Set.of(listing.pixels(printed, "changed"))
  for file in shot.files_for(shot.output_spots()) {
    changed = changed_spots(file, before[file], after[file])
    expect patched.has_all(Set.of(changed))
    expect patched.any(spot => spot.0 == file) == not changed.is_empty()
  }

  listed = listing.pixels(printed, "affected")
  expect Set.of(listed).has_all(Set.of(shot.altered(before, after)))
  expect_work(printed, shot, listed)
}

const leftovers_warning = "pixels: the output folder has frames that aren't in the shot: "

test "frames that a shortened shot leaves behind are kept, with a warning" with scenarios {
  with_no_files(() => {
    write_still_shot("1-6")
    expect run_command("render s.comp --out out").exit_code == 0
    write_still_shot("2-4")
    expect run_command("render s.comp --out out") == CommandResult {
      stderr: "Computed 2 of the 2 pixels that a full render computes (100.0%).\n"
        + "{leftovers_warning}1 5-6\n",
    }

    for name in ["0007", "12000", "9", "00009", "0008.1x1+0+0"] {
      write_file("out/{name}.ppm", "P3 1 1 255 1 1 1\n")
    }

    expect run_command("update s.comp --out out{each("", " --dry-run")}") == CommandResult {
      stdout: "No source has changed.\n\nNo output is affected.\n\n"
        + "This takes 0 of the 2 pixels that a full render computes (0.0%).\n",
      stderr: "{leftovers_warning}1 5-7 12000\n",
    }

    expect grays("out/0006.ppm") == [10, 20]
  })
}

test "the warning goes by the script's frames, and needs no record" with scenarios {
  with_shot(() => {
    for name in ["0000", "0002", "0010"] { write_file("out/{name}.ppm", "P3 1 1 255 1 1 1\n") }
    result = run_command("render shot/a.comp --frames 3 --out out")
    expect result.exit_code == 0 and result.stdout == ""
    expect result.stderr.ends_with("\n{leftovers_warning}0 10\n")
  })
}

// These lie on both sides of each point where a frame's name gets longer.
const frame_numbers = [0, 1, 2, 3, 4, 5, 6, 9_998, 9_999, 10_000, 10_001, 99_999, 100_000, 999_999]

const other_names = [
  "9.ppm", "00009.ppm", "010000.ppm", "1000000.ppm", "+009.ppm", "-009.ppm", "0009.PPM", "0009.pgm",
  "0009", ".ppm", "0009.ppm.bak", "0009.ppm.ppm", "0009.1x1+0+0.ppm", "a0009.ppm",
]

// Reads the warning back as a user would. Its runs have to rise, with a gap between each two.
fn warned_frames(stderr: Str) -> List<Int> {
  lines = stderr.lines().filter(line => not line.starts_with("Computed "))
  var frames = List<Int>()
  if lines.is_empty() { return frames }
  expect lines.size == 1 and lines[0].starts_with(leftovers_warning)
  for range in lines[0].trim_prefix(leftovers_warning).split(' ') {
    ends = range.split('-').map(end => end.to_int() else panic("{end} isn't a frame"))
    expect ends.size == 1 or (ends.size == 2 and ends[0] < ends[1])
    expect frames.all(earlier => earlier + 1 < ends[0])
    for frame in ends[0]..=ends[ends.size - 1] { frames.push(frame) }
  }

  frames
}

test "each run names just the frames in its folder that aren't in the shot, and keeps them" (
  is_there: [Bool; 14],
  saving: Saving,
  has_record: Bool,
) with scenarios {
  with_no_files(() => {
    write_still_shot("2-4")
    if has_record { expect run_command("render s.comp --out out").exit_code == 0 }
    var names = List<Text>(), outside = List<Int>()
    for at, frame in frame_numbers {
      if not is_there[at] { continue }
      names.push(other_names[at])
      if 2 <= frame <= 4 { continue }
      names.push("{"{frame}".pad_start(4, '0')}.ppm")
      outside.push(frame)
    }

    for name in names { write_file("out/{name}", "?") }
    result = run_command("{saving.arguments} s.comp --out out")
    expect result.exit_code == 0 and not result.stdout.contains("aren't in the shot")
    expect warned_frames(result.stderr) == outside
    for name in names { expect read_file_bytes("out/{name}") == ['?'] }
  })
}

const bird_script = """
  size 12x3
  frames 1-4
  bg = source bg.pgm
  cels = source cel/#.pam
  held = hold cels frames 1-4 every 2
  bird = shift held by 0,0
  matte = source matte.pgm
  window = shift matte by 0,0
  seen = mask bird by window
  final = layer seen over bg
  """

// A full-frame cel that's clear but for two gray pixels, at (1, 1) and (2, 1).
fn write_cel(frame: Int, left: u8, right: u8) {
  header = "P7\nWIDTH 12\nHEIGHT 3\nDEPTH 2\nMAXVAL 100\nTUPLTYPE GRAYSCALE_ALPHA\nENDHDR\n"
  var samples = List.filled(72, u8(0))
  samples[26..30].copy_from([left, 100, right, 100])
  write_file("cel/{frame}.pam", concat([header, samples]))
}

fn render_bird_shot() {
  write_file("s.comp", bird_script)
  write_file("bg.pgm", "P2 12 3 255\n{"50 ".repeat(36)}")
  write_file("matte.pgm", "P2 12 3 255\n{"255 255 255 255 255 255 255 255 0 0 0 0\n".repeat(3)}")
  write_cel(1, 100, 100)
  write_cel(2, 100, 80)
  write_cel(3, 60, 100)
  write_cel(4, 60, 40)
  expect run_command("render s.comp --out out").exit_code == 0
}

test "each of a night's edits to the script redoes only what it reaches" with scenarios {
  with_no_files(() => {
    render_bird_shot()
    rewrite("held by 0,0", "held by 4,0")
    expect run_command("update s.comp --out out") == printed("""
      The script has changed: bird

      No source has changed.

      affected  frames  rectangles
      final     1-4     2x1+1+1 2x1+5+1

      step    frames  rectangles
      final   1, 3    2x1+1+1 2x1+5+1
      seen    1, 3    2x1+1+1 2x1+5+1
      window  1       2x1+1+1 2x1+5+1
      matte   1       2x1+1+1 2x1+5+1
      bird    1, 3    2x1+1+1 2x1+5+1
      cels    1, 3    2x1-3+1 2x1+1+1
      bg      1       2x1+1+1 2x1+5+1

      This takes 44 of the 396 pixels that a full render computes (11.1%).
      """)

    rewrite("bg = source bg.pgm\n", "")
    rewrite("final =", "sky = source bg.pgm\nspare = blur sky by 3\nfinal =")
    rewrite("over bg", "over sky")
    expect run_command("update s.comp --out out") == printed("""
      The script has changed: sky spare final

      No source has changed.

      No output is affected.

      This takes 0 of the 396 pixels that a full render computes (0.0%).
      """)

    rewrite("1-4 every 2", "1-2")
    expect run_command("update s.comp --out out") == printed("""
      The script has changed: held

      No source has changed.

      affected  frames  rectangles
      final     4       1x1+6+1

      step    frames  rectangles
      final   4       1x1+6+1
      sky     1       1x1+6+1
      seen    4       1x1+6+1
      window  1       1x1+6+1
      matte   1       1x1+6+1
      bird    4       1x1+6+1
      cels    4       1x1+2+1

      This takes 7 of the 540 pixels that a full render computes (1.3%).
      """)

    rewrite("bg.pgm", "bg_v2.pgm")
    write_file("bg_v2.pgm", "P2 12 3 255\n{"50 ".repeat(10)}90 {"50 ".repeat(25)}")
    if each(false, true) { remove_file("bg.pgm") }
    write_cel(3, 80, 100)
    expect run_command("update s.comp --out out") == printed("""
      The script has changed: sky

      changed    rectangles
      cel/3.pam  1x1+1+1

      affected  frames  rectangles
      final     1-2     1x1+10+0
      final     3       1x1+10+0 1x1+5+1
      final     4       1x1+10+0

      step    frames  rectangles
      final   1       1x1+10+0
      final   3       1x1+10+0 1x1+5+1
      final   4       1x1+10+0
      sky     1       1x1+10+0 1x1+5+1
      seen    1       1x1+10+0
      seen    3       1x1+10+0 1x1+5+1
      seen    4       1x1+10+0
      window  1       1x1+10+0 1x1+5+1
      matte   1       1x1+10+0 1x1+5+1
      bird    1       1x1+10+0
      bird    3       1x1+10+0 1x1+5+1
      bird    4       1x1+10+0
      cels    1       1x1+6+0
      cels    3       1x1+6+0 1x1+1+1
      cels    4       1x1+6+0

      This takes 22 of the 540 pixels that a full render computes (4.1%).
      """)

    rewrite("final =", "lamp = source lamp.pgm\nglow = blur lamp by 1\nfinal =")
    rewrite("seen over sky", "seen over lit")
    rewrite("final =", "placed = shift glow by 9,1\nlit = layer placed over sky\nfinal =")
    write_file("lamp.pgm", "P2 1 1 255\n255\n")
    expect run_command("update s.comp --out out") == printed("""
      The script has changed: lamp glow placed lit final

      No source has changed.

      affected  frames  rectangles
      final     1-4     3x3+8+0

      step    frames  rectangles
      final   1, 3    3x3+8+0
      final   4       3x3+8+0
      lit     1       3x3+8+0
      placed  1       3x3+8+0
      glow    1       3x3-1-1
      lamp    1       5x5-2-2
      sky     1       3x3+8+0
      seen    1, 3    3x3+8+0
      seen    4       3x3+8+0
      window  1       3x3+8+0
      matte   1       3x3+8+0
      bird    1, 3    3x3+8+0
      bird    4       3x3+8+0
      cels    1, 3    3x3+4+0
      cels    4       3x3+4+0

      This takes 187 of the 718 pixels that a full render computes (26.0%).
      """)

    rewrite("matte by 0,0", "matte by -6,0")
    expect run_command("update s.comp --out out --dry-run") == printed("""
      The script has changed: window

      No source has changed.

      affected  frames  rectangles
      final     1-4     2x1+5+1

      step    frames  rectangles
      final   1, 3    2x1+5+1
      final   4       2x1+5+1
      lit     1       2x1+5+1
      placed  1       2x1+5+1
      glow    1       2x1-4+0
      lamp    1       4x3-5-1
      sky     1       2x1+5+1
      seen    1, 3    2x1+5+1
      seen    4       2x1+5+1
      window  1       2x1+5+1
      matte   1       2x1+11+1
      bird    1, 3    2x1+5+1
      bird    4       2x1+5+1
      cels    1, 3    2x1+1+1
      cels    4       2x1+1+1

      This takes 48 of the 718 pixels that a full render computes (6.7%).
      """)

    rewrite("matte by -6,0", "matte by 0,0")
    rewrite("frames 1-4", "frames 1-5")
    write_cel(5, 40, 40)
    expect run_command("update s.comp --out out") == printed("""
      The script has changed.

      No source has changed.

      1 frame is missing or altered, and so rendered whole.

      affected  frames  rectangles
      final     5       12x3+0+0

      step    frames  rectangles
      final   5       12x3+0+0
      lit     1       12x3+0+0
      placed  1       12x3+0+0
      glow    1       12x3-9-1
      lamp    1       14x5-10-2
      sky     1       12x3+0+0
      seen    5       12x3+0+0
      window  1       12x3+0+0
      matte   1       12x3+0+0
      bird    5       12x3+0+0
      cels    5       12x3-4+0

      This takes 430 of the 862 pixels that a full render computes (49.9%).
      """)
    expect_fresh_frames("s.comp", last_frame: 5)
  })
}

// A save makes a new file, so this is the same only for a frame that wasn't saved again.
fn inode_of(frame: Int) -> Int? { stat_of("out/000{frame}.ppm")?.inode }

test "a frame that an edit to the script doesn't reach isn't saved again" with scenarios {
  with_no_files(() => {
    render_bird_shot()
    inodes = List.filled_by(4, at => inode_of(at + 1))
    rewrite("1-4 every 2", "1-2")
    expect run_command("update s.comp --out out").exit_code == 0
    expect List.filled_by(4, at => inode_of(at + 1) == inodes[at]) == [true, true, true, false]
  })
}

const glow_script = """
  size 6x2
  frames 1-4
  cels = source cel/#.pgm
  held = hold cels frames 1-4 every 2
  bird = shift held by 1,0
  glow = blur bird by 1
  matte = source matte.pgm
  window = shift matte by 0,0 moving 1,0
  spare = shift glow by 2,1
  seen = mask glow by window
  sky = source sky.pgm
  final = layer seen over sky
  """

fn with_glow_script(scene: fn()) { with_files([("s.comp", glow_script)], scene) }

test "plan --step lists and counts the work for just that step" with scenarios {
  with_glow_script(() => {
    expect run_command("plan s.comp --step glow --frames 2-4 --region 2x1+1+0") == printed("""
      step  frames  rectangles
      glow  1, 3    2x1+1+0
      bird  1, 3    4x3+0-1
      cels  1, 3    4x3-1-1

      This takes 52 of the 152 pixels that a full render computes (34.2%).
      """)
  })
}

test "a step's plan is that of a script that ends with it" (
  shot: model.Shot,
  step: model.Step,
  part: Part,
) with scenarios {
  with_drawn_shot(shot, () => {
    write_file("shot/cut.comp", shot.text_up_to(step))
    result = run_command("plan shot/a.comp --step s{step} {part.options()}")
    expect result.exit_code == 0
    expect result == run_command("plan shot/cut.comp {part.options()}")
  })
}

test "a name that isn't a step is a wrong option, and no folder is made for it" with scenarios {
  with_glow_script(() => {
    name = each("halo", "Glow", "glo", "size", "sky.pgm", "3")
    expect run_command("{each("plan", "render", "render --out look")} s.comp --step {name}")
      == refused(2, "the script has no step named {name}")
    expect stat_of("look") is none
  })
}

test "a malformed line below the chosen step is still refused" with scenarios {
  with_glow_script(() => {
    rewrite("over sky", "under sky")
    expect run_command("{each("plan", "render")} s.comp --step glow")
      == refused(1, "s.comp:12: expected: NAME = layer TOP over BOTTOM")
  })
}

fn write_glow_sources() {
  write_file("cel/1.pgm", "P2 2 1 255\n90 180\n")
  write_file("cel/3.pgm", "P2 2 1 255\n225 45\n")
  write_file("matte.pgm", "P2 2 2 255\n255 128\n64 255\n")
  write_file("sky.pgm", "P2 6 2 255\n{"50 50 50 50 50 50\n".repeat(2)}")
}

fn expect_pixels(options: Str, lines: Str) {
  result = run_command("render s.comp {options}")
  expect (result.exit_code, result.stdout) == (0, "{lines}\n")
}

test "render --step shows a moving matte, and needs no other source" with scenarios {
  with_glow_script(() => {
    write_file("matte.pgm", "P2 2 2 255\n255 128\n64 255\n")
    expect_pixels(
      "--step window --frames 2-3",
      """
        P3
        # frame 2, region 6x2+0+0
        6 2
        255
        0 0 0  255 255 255  128 128 128  0 0 0  0 0 0  0 0 0
        0 0 0  64 64 64  255 255 255  0 0 0  0 0 0  0 0 0
        P3
        # frame 3, region 6x2+0+0
        6 2
        255
        0 0 0  0 0 0  255 255 255  128 128 128  0 0 0  0 0 0
        0 0 0  0 0 0  64 64 64  255 255 255  0 0 0  0 0 0
        """,
    )
  })
}

test "render --step shows a hold, an unused step or the last one" with scenarios {
  with_glow_script(() => {
    write_file("cel/3.pgm", "P2 2 1 255\n225 45\n")
    expect_pixels(
      "--step held --frames 4 --region 3x1+0+0",
      "P3\n# frame 4, region 3x1+0+0\n3 1\n255\n225 225 225  45 45 45  0 0 0",
    )
    write_glow_sources()
    expect_pixels(
      "--step spare --frames 2",
      """
        P3
        # frame 2, region 6x2+0+0
        6 2
        255
        0 0 0  0 0 0  10 10 10  30 30 30  30 30 30  20 20 20
        0 0 0  0 0 0  10 10 10  30 30 30  30 30 30  20 20 20
        """,
    )
    expect_pixels(
      "--step final --frames 2",
      """
        P3
        # frame 2, region 6x2+0+0
        6 2
        255
        50 50 50  69 69 69  59 59 59  50 50 50  50 50 50  50 50 50
        50 50 50  55 55 55  69 69 69  50 50 50  50 50 50  50 50 50
        """,
    )
  })
}

test "a step's region is saved under the usual name" with scenarios {
  with_glow_script(() => {
    write_glow_sources()
    expect run_command("render s.comp --step glow --frames 4 --region 2x1+1+0 --out look")
      == CommandResult {
        stderr: "Computed 26 of the 152 pixels that a full render computes (17.1%).\n",
      }

    expect grays("look/0004.2x1+1+0.ppm") == [30, 30]
  })
}

test "a step's frames, printed or saved, are those of a script that ends with it" (
  shot: model.Shot,
  step: model.Step,
  part: Part?,
) with scenarios {
  with_drawn_shot(shot, () => {
    save_sources(Drawings(shot.seed, has_alpha: true))
    write_file("shot/cut.comp", shot.text_up_to(step))
    options =
      part.map(chosen => chosen.options()) else "--frames {model.first_frame}-{model.last_frame}"
    named = "render shot/a.comp --step s{step} {options}"
    by_hand = "render shot/cut.comp {options}"
    expect run_command(named) == run_command(by_hand)
    result = run_command("{named} --out look")
    expect result.exit_code == 0 and result == run_command("{by_hand} --out cut")
    var expected = files_in("cut")
    if shot.text_up_to(step) != shot.text() { _ = expected.swap_remove("render.record") }
    expect files_in("look") == expected
  })
}

test "naming the last step is the same as leaving the option out, record and all" with scenarios {
  with_glow_script(() => {
    write_glow_sources()
    for command in ["plan", "render"] {
      expect run_command("{command} s.comp --step final") == run_command("{command} s.comp")
    }

    expect run_command("render s.comp --step final --out look")
      == run_command("render s.comp --out out")
    expect files_in("look") == files_in("out") and files_in("look").has("render.record")
  })
}

test "an update never takes a step's frames for the shot's" with scenarios {
  with_shot(() => {
    if each(false, true) { render_shot() }
    record = read_file_bytes("out/render.record")
    options = "--step {each("sky", "held", "slid")}{each("", " --frames 2")}"
    expect run_command("render shot/a.comp --out out {options}").exit_code == 0
    expect read_file_bytes("out/render.record") == record
    expect run_command("update shot/a.comp --out out").exit_code == 0
    expect_fresh_frames()
  })
}

test "a step's frames can't replace or create a source whose line is below it" with scenarios {
  with_glow_script(() => {
    write_glow_sources()
    rewrite("sky.pgm", "plates/####.ppm")
    write_file("plates/{each("0001", "0002")}.ppm", "P3 1 1 255 1 2 3")
    plates = files_in("plates")
    expect run_command("render s.comp --step glow --out plates")
      == refused(1, "the output folder mustn't hold a source, but it would hold plates/0001.ppm")
    expect files_in("plates") == plates
  })
}

test "only plan and render take --step, and their help shows it" with scenarios {
  with_shot(() => {
    expect run_command("--help").stdout.contains("--step")
    for command in ["plan", "render"] {
      expect run_command("{command} --help").stdout.contains("--step NAME")
    }

    for command in ["affected shot/a.comp sky --patch 1x1+0+0", "update shot/a.comp --out out"] {
      result = run_command("{command} --step sky")
      expect result.exit_code == 2 and result.stdout == "" and result.stderr.contains("--step")
    }
  })
}
