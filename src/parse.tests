import ./rect { Rect }

const every_step = """
  // A comment, and then a blank line.

  size 8x4
  frames 10-20
  a = source walk/##.pam  // drawn on ones
  b = shift a by 1,-2
  c = shift b by 0,0 moving -3,4
  d = blur c by 2
  e = mask d by a
  f = layer e over b
  g = hold f frames 12-15
  h = hold g frames 10-20 every 2
  """

test "each kind of step is read" {
  read = parse(every_step)
  expect read.canvas == Rect.sized(8, 4) and read.frames == Frames { first: 10, last: 20 }
  expect read.steps.map(step => step.op) == [
    Op.source("walk/##.pam"),
    Op.shift(0, Offset { x: 1, y: -2 }, Offset { x: 0, y: 0 }),
    Op.shift(1, Offset { x: 0, y: 0 }, Offset { x: -3, y: 4 }),
    Op.blur(2, 2),
    Op.mask(3, 0),
    Op.layer(4, 1),
    Op.hold(5, Hold { frames: Frames { first: 12, last: 15 }, length: 4 }),
    Op.hold(6, Hold { frames: Frames { first: 10, last: 20 }, length: 2 }),
  ]
}

fn problem(text: Str) -> Text {
  _ = parse(text) catch e { return "{e.line}: {e.message}" }
  "none"
}

fn step_problem(line: Str) -> Text { problem("size 2x2\nframes 1-4\na = source a.pgm\n{line}") }

test "a mistake is reported with its line" {
  expect problem("") == "1: a script needs a size, its frames and at least one step"
  expect problem("frames 1\nsize 1x1\na = source a") == "1: expected: size WIDTHxHEIGHT"
  expect problem("size 0x1\nframes 1\na = source a")
    == "1: expected a size, such as 64x36, but found 0x1"
  expect problem("size 1x1\n\nframes 2-1\na = source a")
    == "3: expected frames, such as 1-24, but found 2-1"
  expect step_problem("b = blur b by 1") == "4: no step above this line is named b"
  expect step_problem("a = blur a by 1") == "4: there's already a step named a"
  expect step_problem("b = blur a 1") == "4: expected: NAME = blur STEP by RADIUS"
  expect step_problem("b = blur a by -1") == "4: expected a radius from 0 to 999999, but found -1"
  expect step_problem("b = hold a frames 0-2") == "4: expected frames within 1-4, but found 0-2"
  expect step_problem("b = hold a frames 1-2 every 0").contains("a count of frames")
  expect step_problem("b = spin a").contains("but found spin")
  expect step_problem("b = source #/#.pgm").contains("just one run of #")
  expect step_problem("b = source {each("../a", "/a", "a/", "./a")}")
    .contains("within the script's")
}

test "a damaged script is read or refused, and never panics" (position: u16, byte: u8) {
  var bytes = copy every_step.bytes
  bytes[Int(position) % bytes.size] = byte
  _ = problem(bytes.utf8_lossy())
}

test "a step is rewritten if its words are, wherever its line stands" {
  earlier = "size 2x2\nframes 1-4\na = source a\nb = source b\nc = shift a by 1,0"
  expect rewritten_steps(earlier, "\u{feff}// Final.\n\n{earlier.replace(" ", " \t")} // c") is none
  expect rewritten_steps(earlier, earlier.replace("1,0", "+1,0").replace("b = ", "z = "))
    == ["z", "c"]
  (line, instead) = each(
    ("1-4", "1-5"),
    ("b = source b", ""),
    ("a = source a\nb = source b", "b = source b\na = source a"),
  )
  expect rewritten_steps(earlier, earlier.replace(line, instead)) is some([])
}
