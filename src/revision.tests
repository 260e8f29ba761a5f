import ./image { Image }
import ./model { places }
import ./parse { parse }
import ./pixel { Pixel, clear }
import ./rect { Rect }
import ./rewrites { Rewrite }

const width = 12

// Each file is one row of pixels, and a dot is clear. Every script has a source named for each.
const files = [
  ("plate", "pppppppppppp"),
  ("plate2", "ppppppppppqp"),
  ("dog", ".dd........."),
  ("cat", "....ccc....."),
  ("cat2", "....ccc....c"),
  ("smoke", "......ssssss"),
  ("owl", "........o..."),
  ("walk1", "ww.w........"),
  ("walk2", "wx.w........"),
  ("walk3", "wx.y........"),
]

fn drawn_files() -> Footage { Map.of(files, ((name, row)) => (Text(name), drawn_row(row))) }

fn drawn_row(row: Str) -> Image {
  Image.drawn(Rect.sized(width, 1), (x, _) => {
    if row[x] == '.' { clear } else { Pixel.from_straight(row[x], 0, 0, 255) }
  })
}

fn script_of(steps: Str) -> Script {
  sources = files.map(((name, _)) => "{name} = source {name}\n").join("")
  parse("size {width}x1\nframes 1-3\n{sources}walk = source walk#\n{steps.replace("; ", "\n")}")
}

// Draws the pixels of a frame's row that the edit affects.
fn affected_row(was: Str, now: Str, frame: Int = 1) -> Text {
  footage = drawn_files()
  rects = revised(script_of(was), footage, script_of(now), footage, Patches())[frame - 1].rects
  var row = ""
  for x in 0..width {
    row.add(if rects.any(rect => rect.left <= x < rect.right) { "#" } else { "." })
  }

  row
}

test "names, the order of lines and unused steps affect nothing" {
  expect affected_row(
    "a = blur dog by 1; b = shift cat by 1,0; spare = blur plate by 1; c = layer a over b",
    "a = shift cat by 1,0; spare = blur plate by 2; c = blur dog by 1; b = layer c over a",
  ) == "............"
}

test "a changed, inserted or removed step affects its old and new extents" {
  expect affected_row("a = shift dog by 1,0", "a = shift dog by 6,0") == "..##...##..."
  expect affected_row("a = blur owl by 1", "a = blur owl by 2") == "......#####."
  expect affected_row("b = shift dog by 3,0", "a = blur dog by 1; b = shift a by 3,0")
    == "...####....."
  expect affected_row("a = mask cat by plate; b = blur a by 1", "b = blur cat by 1")
    == "...#####...."
}

test "a new speed only affects the frames at which it makes a difference" {
  (slow, fast) = ("a = shift dog by 1,0 moving 1,0", "a = shift dog by 1,0 moving 4,0")
  expect affected_row(slow, fast, frame: 1) == "............"
  expect affected_row(slow, fast, frame: 2) == "...##.##...."
}

test "an edit to a matte only counts within the extent of what it masks" {
  masked = "b = mask cat by a"
  expect affected_row("a = blur plate by 1; {masked}", "a = blur plate by 2; {masked}")
    == "....###....."
  expect affected_row("a = shift dog by 1,0; {masked}", "a = shift dog by 2,0; {masked}")
    == "....#......."
}

test "another file affects the patches in which the two differ" {
  expect affected_row("a = blur plate by 1", "a = blur plate2 by 1") == ".........###"
  expect affected_row("a = source cat", "a = source cat2") == "...........#"
}

test "a new hold affects the patches in which the drawings differ, or whatever has moved" {
  (ones, held) = ("a = source walk#", "a = hold walk frames 2-3")
  expect affected_row(ones, held, frame: each(1, 2)) == "............"
  expect affected_row(ones, held, frame: 3) == "...#........"
  running = "a = shift dog by 1,0 moving 3,0"
  expect affected_row(running, "{running}; b = hold a frames 1-3", frame: 3) == "..##....##.."
}

// Layers these steps, from the top down. Each is either put over those below, or under those above.
fn stacked(names: Str, is_built_down: Bool) -> Text {
  order = if is_built_down { names.words().list() } else { names.words().list().reversed() }
  var steps = "s0 = hold {order[0]} frames 1"
  for at in 1..order.size {
    inputs = if is_built_down { "s{at - 1} over {order[at]}" } else { "{order[at]} over s{at - 1}" }
    steps.add("; s{at} = layer {inputs}")
  }

  steps
}

fn restacked(was: Str, now: Str) -> Text {
  row = affected_row(stacked(was, false), stacked(now, false))
  expect affected_row(stacked(was, true), stacked(now, true)) == row
  expect affected_row(stacked(now, false), stacked(was, false)) == row
  row
}

test "an element that's added, removed or replaced affects its extents, anywhere in the stack" {
  now = each("owl dog cat plate", "dog owl cat plate", "dog cat owl plate", "dog cat plate owl")
  expect restacked("dog cat plate", now) == "........#..."
  expect restacked("plate", "plate dog") == ".##........."
  expect restacked("dog cat plate", "owl cat plate") == ".##.....#..."
  expect restacked("dog cat plate", "cat plate owl") == ".##.....#..."
  expect restacked("owl cat plate", "cat owl cat plate") == "....###....."
}

test "reordering affects at most the elements that changed places" {
  expect restacked("cat smoke owl plate", "smoke owl cat plate") == "......#....."
  expect restacked("dog plate", "plate dog") == ".##........."
  expect restacked("dog plate owl", "owl plate dog") == ".##.....#..."
  expect affected_row(
    "a = layer dog over smoke; b = layer a over plate; c = layer cat over b",
    "a = layer cat over smoke; b = layer a over plate; c = layer dog over b",
  ) == ".##.###....."
}

test "a new take is recognized beside other edits to its stack" {
  expect restacked("plate", each("dog plate2", "plate2 dog")) == ".##.......#."
  expect restacked("cat plate", "owl cat2 plate2") == "........#.##"
  expect restacked("dog plate", "plate2 owl") == ".##.....#.#."
  expect restacked("dog plate owl", "cat owl plate2 dog") == ".##.###.#.#."
}

test "a shift by nothing, or a blur by nothing, affects nothing" {
  step = each("blur a by 0", "shift a by 0,0", "shift a by 0,0 moving 1,0")
  expect affected_row(
    "a = layer dog over cat; c = layer a over plate",
    "a = layer dog over cat; b = {step}; c = layer b over plate",
  ) == "............"
}

test "a group that's doubled again and again is compared once" {
  doubled = List.filled_by(60, at => "s{at + 1} = layer s{at} over s{at}").join("; ")
  was = "s0 = source plate; {doubled}"
  expect affected_row(was, "{was}; top = layer owl over s60") == "........#..."
  expect affected_row(was, "s0 = layer owl over plate2; {doubled}") == "........#.#."
}

test "a new take is told from an added cel, even one whose box is more like the old take's" {
  expect restacked("cat2 plate", each("cat smoke plate", "smoke cat plate")) == "......######"
}

test "one or two drawn edits affect no more than README.md's table of edits allows" {
  rewrite = Rewrite(u64(each(0..300)), edits: each(1, 2))
  (was, now) = rewrite.texts()
  for at, region in revised(parse(was), rewrite.footage, parse(now), rewrite.footage, Patches()) {
    listed = Set.of(region.rects.flat_map(rect => places(rect)))
    expect listed.is_empty() or rewrite.allowed(at + 1).has_all(listed)
  }
}
