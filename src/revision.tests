import ./compare { find_patches }
import ./graph { Graph }
import ./image { Image }
import ./meaning { Footage }
import ./parse { parse }
import ./pixel { Pixel, clear }
import ./rect { Rect }

const width = 12

// Each file is one row of pixels, and a dot is clear. Every script has a source named for each.
const files = [
  ("plate", "pppppppppppp"),
  ("plate2", "ppppppppppqp"),
  ("dog", ".dd........."),
  ("cat", "....ccc....."),
  ("cat2", "....ccc....c"),
  ("owl", "........o..."),
  ("walk1", "ww.w........"),
  ("walk2", "wx.w........"),
  ("walk3", "wx.y........"),
]

fn drawn_files() -> Footage {
  Map.of(
    files,
    ((name, row)) => (
      Text(name),
      Image.drawn(Rect.sized(width, 1), (x, _) => {
        if row[x] == '.' { clear } else { Pixel.from_straight(row[x], row[x], row[x], 255) }
      }),
    ),
  )
}

fn graph_of(steps: Str) -> Graph {
  sources = files.map(((name, _)) => "{name} = source {name}\n").join("")
  Graph(
    parse("size {width}x1\nframes 1-3\n{sources}walk = source walk#\n{steps.replace("; ", "\n")}")
  )
}

// Draws the pixels of a frame's row that the edit affects.
fn affected_row(was: Str, now: Str, frame: Int = 1) -> Text {
  (earlier, later, footage) = (graph_of(was), graph_of(now), drawn_files())
  pair = Pair { before: earlier.output_at(frame), after: later.output_at(frame) }
  patches = find_patches(footage, footage)
  regions = revised(Extents(earlier, footage), Extents(later, footage), patches, [pair])
  List
    .filled_by(width, x => {
      if regions[0].within(Rect.sized(1, 1).moved(x, 0)).is_empty() { "." } else { "#" }
    })
    .join("")
}

test "names, the order of lines and unused steps affect nothing" {
  expect affected_row(
    "a = blur dog by 1; b = shift cat by 1,0; spare = blur plate by 1; c = layer a over b",
    "a = shift cat by 1,0; spare = blur plate by 2; c = blur dog by 1; b = layer c over a",
  ) == "............"
}

test "a changed, inserted or removed step affects its old and new extents" {
  expect affected_row("a = shift dog by 1,0", "a = shift dog by 6,0") == "..##...##..."
  expect affected_row("a = blur owl by 1", "a = blur owl by 2") == "......#####."
  expect affected_row("b = shift dog by 3,0", "a = blur dog by 1; b = shift a by 3,0")
    == "...####....."
  expect affected_row("a = mask cat by plate; b = blur a by 1", "b = blur cat by 1")
    == "...#####...."
}

test "a new speed only affects the frames at which it makes a difference" {
  (slow, fast) = ("a = shift dog by 1,0 moving 1,0", "a = shift dog by 1,0 moving 4,0")
  expect affected_row(slow, fast, frame: 1) == "............"
  expect affected_row(slow, fast, frame: 2) == "...##.##...."
}

test "an edit to a matte only counts within the extent of what it masks" {
  masked = "b = mask cat by a"
  expect affected_row("a = blur plate by 1; {masked}", "a = blur plate by 2; {masked}")
    == "....###....."
  expect affected_row("a = shift dog by 1,0; {masked}", "a = shift dog by 2,0; {masked}")
    == "....#......."
}

test "another file affects the patches in which the two differ" {
  expect affected_row("a = blur plate by 1", "a = blur plate2 by 1") == ".........###"
  expect affected_row("a = source cat", "a = source cat2") == "...........#"
}

test "a new hold affects the patches in which the drawings differ, or whatever has moved" {
  (ones, held) = ("a = source walk#", "a = hold walk frames 2-3")
  expect affected_row(ones, held, frame: each(1, 2)) == "............"
  expect affected_row(ones, held, frame: 3) == "...#........"
  running = "a = shift dog by 1,0 moving 3,0"
  expect affected_row(running, "{running}; b = hold a frames 1-3", frame: 3) == "..##....##.."
}
